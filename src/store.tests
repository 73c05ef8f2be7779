import ../device { Device, SimulatedDisk }
import ./chains
import ./layout { Shape }
import ./map_cache { cached_maps }
import ./record { root }

const tiny = Shape { records: 4, data_blocks: 4 }

with Device = SimulatedDisk(tiny.disk_blocks(2 * cached_maps))

// Makes a root directory that continues in chunk 5, and then in chunk 9.
fn store_with_chain() -> Store {
  var store = Store(Chunks.format(tiny))
  head = chains.add_head(edit store, 0, Record.directory())
  last = chains.add_after(edit store, head, 9, Record.directory())
  _ = chains.add_before(edit store, last, 5, Record.directory())
  store.sync()
  store
}

const middle = Address { chunk: 5, slot: 0 }
const end = Address { chunk: 9, slot: 0 }

test "a synced chain can be followed both ways" {
  _ = store_with_chain()
  var store = Store(Chunks.open())
  expect chains.next(edit store, root) == middle
    and chains.next(edit store, middle) == end
    and chains.next(edit store, end) is none
  expect chains.previous(edit store, end) == middle and chains.previous(edit store, middle) == root
  expect store.room(5) == Room { records: 3, blocks: 4 }
}

test "removing a record joins its neighbors, and nothing is written until the sync" {
  var store = store_with_chain()
  written = Device.blocks_written
  chains.remove(edit store, middle)
  expect Device.blocks_written == written

  store.sync()
  store = Store(Chunks.open())
  expect chains.next(edit store, root) == end and chains.previous(edit store, end) == root
  expect store.room(5).records == 4
  expect store.get(middle) fails :damaged_chunk(5)
}

test "a change that's undone writes nothing" {
  var store = store_with_chain()
  written = Device.blocks_written
  added = chains.add_after(edit store, end, 3, Record.directory())
  chains.remove(edit store, added)
  store.sync()
  expect Device.blocks_written == written
}

test "a full cache keeps what has changed" {
  var store = store_with_chain()
  chains.remove(edit store, middle)
  for chunk in 0..2 * cached_maps { _ = store.room(chunk) }
  expect store.maps.size() <= cached_maps + 4 and store.room(5).records == 4
}
