import ../device { SimulatedDisk, block_size }
import ./chains
import ./layout { Shape }
import ./record { Address, Record, Run }
import ./sample_records { chained, file_with }
import ./store { Store }

const tiny = Shape { records: 4, data_blocks: 4 }
const name = Address { chunk: 0, slot: 1 }
const head = Address { chunk: 2, slot: 0 }
const tail = Address { chunk: 4, slot: 0 }

fn one_block_part(edit store: Store, chunk: Chunk, start: Size) -> Record {
  file_with(start, start + block_size, [store.change_map(chunk, (edit map) => map.take_run(1, 0))])
}

// Makes one file, whose name, head and continuation are in three chunks.
fn format_with_file() -> Store {
  var store = Store(Chunks.format(tiny))
  _ = chains.add_head(edit store, 0, Record.directory())
  first = one_block_part(edit store, 2, 0)
  second = one_block_part(edit store, 4, 512)
  _ = chains.add_head(edit store, 2, first)
  _ = chains.add_before(edit store, head, 0, Record.name(0, "a"))
  _ = chains.add_after(edit store, head, 4, second)
  store.sync()
  store
}

const with_file = Survey { chunks: 8, crossings: 2, free_records: 28, free_blocks: 30 }

test "a crossing that a crash left half made is undone" {
  var disk = SimulatedDisk(tiny.disk_blocks(8))
  with Device = edit disk {
    var store = format_with_file()
    third = one_block_part(edit store, 6, 1024)
    _ = chains.add_after(edit store, tail, 6, third)
    store.chunks.mark_dirty([4, 6])
    Device.cut_power_after(3)  // Both ends and the free map are written, but not flushed.
    expect store.sync() fails :device_failed
  }

  lost = layout.front_blocks(8) + each(4, 6) * tiny.chunk_blocks()
  disk.crash_keeping(block => block != lost)
  with Device = edit disk {
    var opened = Chunks.open()
    expected = Recovery { dirty_chunks: [4, 6], far_ends_read: 1, blocks_repaired: 2 }
    expect recover(edit opened) == expected
    expect Chunks.open().dirty.is_empty()
    expect survey(Chunks.open()) == with_file
  }
}

table Damage   | reported: [Chunk] {
  one_way      | [4]
  dangling     | [7]
  no_directory | [0]
  shared_block | [4]
  no_name      | [2]
}

test "records that disagree are reported" with Device = SimulatedDisk(tiny.disk_blocks(8)) {
  var store = format_with_file()
  damage = each(Damage.all)
  match damage {
    :one_way => store.change(head).set_next(none)
    :dangling => store.change(tail).set_next(Address { chunk: 7, slot: 3 })
    :no_directory => store.change(name) = chained(Record.name(2, "a"), head, next: head)
    :no_name => chains.remove(edit store, name)
    :shared_block => {
      part = file_with(1024, 1025, [Run { first: 4, count: 1 }])
      _ = chains.add_after(edit store, tail, 4, part)
    }
  }

  store.sync()
  expect survey(store.chunks) fails :damaged_chunk(_)
  store.chunks.mark_dirty([0, 2, 4])
  expect recover(edit store.chunks).damaged_chunks == damage.reported
  expect Chunks.open().dirty.is_empty()
  expect survey(Chunks.open()) fails :damaged_chunk(_)
}

test "a leaked block in a clean chunk is reported"
    with Device = SimulatedDisk(tiny.disk_blocks(8)) {
  var store = format_with_file()
  _ = store.change_map(7, (edit map) => map.take_run(1, 0))
  store.sync()
  expect survey(store.chunks) fails :damaged_chunk(7)
}
