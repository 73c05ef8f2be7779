import ../device { Device, SimulatedDisk }
import ./layout { Shape }
import ./record { root }

const tiny = Shape { records: 4, data_blocks: 4 }

with Device = SimulatedDisk(tiny.disk_blocks(2 * cached_maps))

// Makes a root directory that continues in chunk 5, and then in chunk 9.
fn store_with_chain() -> Store {
  var store = Store(Chunks.format(tiny))
  head = store.add_head(0, Record.directory())
  last = store.add_after(head, 9, Record.directory())
  _ = store.add_before(last, 5, Record.directory())
  store.sync()
  store
}

const middle = Address { chunk: 5, slot: 0 }
const end = Address { chunk: 9, slot: 0 }

test "a synced chain can be followed both ways" {
  _ = store_with_chain()
  var store = Store(Chunks.open())
  expect store.next(root) == middle and store.next(middle) == end and store.next(end) is none
  expect store.previous(end) == middle and store.previous(middle) == root
  expect store.room(5) == Room { records: 3, blocks: 4 }
}

test "removing a record joins its neighbors, and nothing is written until the sync" {
  var store = store_with_chain()
  written = Device.blocks_written
  store.remove(middle)
  expect Device.blocks_written == written

  store.sync()
  store = Store(Chunks.open())
  expect store.next(root) == end and store.previous(end) == root
  expect store.room(5).records == 4
  expect store.get(middle) fails :damaged_chunk(5)
}

test "a change that's undone writes nothing" {
  var store = store_with_chain()
  written = Device.blocks_written
  added = store.add_after(end, 3, Record.directory())
  store.remove(added)
  store.sync()
  expect Device.blocks_written == written
}

test "a full cache keeps what has changed" {
  var store = store_with_chain()
  store.remove(middle)
  for chunk in 0..2 * cached_maps { _ = store.room(chunk) }
  expect store.maps.size <= cached_maps + 4 and store.room(5).records == 4
}
