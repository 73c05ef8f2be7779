import ../device { Device, SimulatedDisk }
import ./layout { Shape }
import ./record { Run, root }
import ./sample_records { chained, file_with }
import ./store { Store }

const tiny = Shape { records: 4, data_blocks: 4 }
const name = Address { chunk: 0, slot: 1 }
const head = Address { chunk: 2, slot: 0 }
const tail = Address { chunk: 4, slot: 0 }

fn one_block_span(edit volume: Store, chunk: Chunk, start: Size) -> Record {
  file_with(start, start + block_size, [volume.change_map(chunk, (edit map) => map.take_run(1, 0))])
}

// Makes one file, whose name, head and continuation are in three chunks.
fn format_with_file() -> Store {
  var volume = Store(Chunks.format(tiny))
  _ = volume.add_head(0, Record.directory())
  first = one_block_span(edit volume, 2, 0)
  second = one_block_span(edit volume, 4, 512)
  _ = volume.add_head(2, first)
  _ = volume.add_before(head, 0, Record.name(0, "a"))
  _ = volume.add_after(head, 4, second)
  volume.sync()
  volume
}

const with_file = Survey { chunks: 8, crossings: 2, free_records: 28, free_blocks: 30 }

test "a crossing that a crash left half made is undone" {
  var disk = SimulatedDisk(tiny.disk_blocks(8))
  with Device = edit disk {
    var volume = format_with_file()
    third = one_block_span(edit volume, 6, 1024)
    _ = volume.add_after(tail, 6, third)
    volume.chunks.mark_dirty([4, 6])
    Device.cut_power_after(3)  // Both ends and the free map are written, but not flushed.
    expect volume.sync() fails :device_failed
  }

  lost = layout.front_blocks(8) + each(4, 6) * tiny.chunk_blocks()
  disk.crash_keeping(block => block != lost)
  with Device = edit disk {
    var opened = Chunks.open()
    expected = Recovery { dirty_chunks: [4, 6], far_ends_read: 1, blocks_repaired: 2 }
    expect recover(edit opened) == expected
    expect Chunks.open().dirty.is_empty()
    expect survey(Chunks.open()) == with_file
  }
}

table Damage   | reported: [Chunk] {
  one_way      | [4]
  dangling     | [7]
  no_directory | [0]
  shared_block | [4]
  no_name      | [2]
}

test "records that disagree are reported" with Device = SimulatedDisk(tiny.disk_blocks(8)) {
  var volume = format_with_file()
  damage = each(Damage.all)
  match damage {
    :one_way => volume.change(head).set_next(none)
    :dangling => volume.change(tail).set_next(Address { chunk: 7, slot: 3 })
    :no_directory => volume.change(name) = chained(Record.name(2, "a"), head, next: head)
    :no_name => volume.remove(name)
    :shared_block => {
      span = file_with(1024, 1025, [Run { first: 4, count: 1 }])
      _ = volume.add_after(tail, 4, span)
    }
  }

  volume.sync()
  expect survey(volume.chunks) fails :damaged_chunk(_)
  volume.chunks.mark_dirty([0, 2, 4])
  expect recover(edit volume.chunks).damaged_chunks == damage.reported
  expect Chunks.open().dirty.is_empty()
  expect survey(Chunks.open()) fails :damaged_chunk(_)
}

test "a leaked block in a clean chunk is reported"
    with Device = SimulatedDisk(tiny.disk_blocks(8)) {
  var volume = format_with_file()
  _ = volume.change_map(7, (edit map) => map.take_run(1, 0))
  volume.sync()
  expect survey(volume.chunks) fails :damaged_chunk(7)
}
