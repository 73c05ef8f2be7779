import ../device { Device, SimulatedDisk }
import ./chunks { Chunks }

const shape = Shape { records: 8, data_blocks: 64 }

with Device = SimulatedDisk(shape.disk_blocks(100))

fn store_with(free_blocks: fn(Int) -> Int) -> Store {
  var store = Store(Chunks.format(shape))
  for chunk in 0..100 {
    _ = store.change_map(chunk, (edit map) => map.take_at(8, 64 - free_blocks(chunk)))
  }

  store
}

fn choose_blocks(edit store: Store, preferred: [Chunk], blocks: Int = 1) -> Chunk {
  choose(edit store, Need { room: Room { blocks } }, preferred)
}

test "a preferred chunk is used until only its last eighth is left" {
  var store = store_with(chunk => chunk % 60)
  expect choose_blocks(edit store, [8, 69, 50]) == 69
  expect choose_blocks(edit store, [68]) == 9
}

test "the search carries on from where it last found room" {
  var store = store_with(chunk => if chunk < 70 { 0 } else { 63 })
  expect choose_blocks(edit store, []) == 70
  store.sync()

  store = Store(Chunks.open())
  before = Device.blocks_read
  expect choose_blocks(edit store, []) == 70
  expect Device.blocks_read - before == shape.map_blocks()
}

test "a crowded disk gives the emptiest chunk nearby, and a tie goes to the preferred one" {
  var store = store_with(chunk => chunk % 5)
  expect choose_blocks(edit store, [1]) == 4
  expect choose_blocks(edit store, [54]) == 54
}

test "the last free block is found wherever it is" {
  var store = store_with(chunk => Int(chunk == 49))
  store.chunks.search_from = 50
  expect choose_blocks(edit store, []) == 49
  expect choose_blocks(edit store, [], 2) fails :no_space
}
