import ../device { SimulatedDisk }

const tiny = Shape { records: 4, data_blocks: 4 }
const sevens: Block = [7; block_size]

// Chunk 5,001 leaves a stale flag in the table's second block.
fn used_disk() -> SimulatedDisk {
  var disk = SimulatedDisk(tiny.disk_blocks(layout.max_chunks))
  with Device = edit disk {
    var chunks = Chunks.format(tiny)
    chunks.write(5001, 0, sevens)
    chunks.commit()
  }

  disk
}

test "wherever the power fails, a chunk that changed is dirty, and no bystander is" {
  var disk = used_disk()
  written: List<Chunk> = [0, 1, 5000, layout.max_chunks - 1]
  with Device = edit disk {
    var chunks = Chunks.open()
    Device.cut_power_after(each(0..20))
    for chunk in written {
      chunks.write(chunk, 2, sevens) catch :device_failed { break }
    }
  }

  disk.crash(each(0..8))
  with Device = edit disk {
    chunks = Chunks.open()
    expect chunks.dirty.all(chunk => written.has(chunk))
    for chunk in written {
      var block = sealed.blank
      chunks.read(chunk, 2, edit block)
      expect block == sealed.blank or chunks.dirty.has(chunk)
    }
  }
}

test "a commit clears every flag" with Device = used_disk() {
  var chunks = Chunks.open()
  chunks.mark_dirty([3, 9000])
  expect Chunks.open().dirty.keys() == [3, 9000]
  chunks.commit()
  expect Chunks.open().dirty.is_empty() and Chunks.open().commits == 2
}

test "a commit can keep the flags" with Device = used_disk() {
  var chunks = Chunks.open()
  chunks.mark_dirty([3, 9000])
  chunks.commit_keeping_flags()
  Device.crash_keeping(_ => false)
  expect Chunks.open().dirty.keys() == [3, 9000] and Chunks.open().commits == 2
}

test "only the flag blocks that have a flag set are read" with Device = used_disk() {
  var chunks = Chunks.open()
  chunks.mark_dirty([3, 4, 9_000_000])
  before = Device.blocks_read
  _ = Chunks.open()
  expect Device.blocks_read - before == 3
}

test "damaged flags are never taken for clean ones" with Device = used_disk() {
  var chunks = Chunks.open()
  chunks.mark_dirty([0])
  (number, at) = each((0, summary_at), (1, 0))
  var block = sealed.blank
  Device.read(number, edit block)
  block[at] = 0
  Device.write(number, block)
  if number == 0 {
    expect Chunks.open() fails :damaged_flags
  } else {
    expect Chunks.open().dirty.keys() == chunks_between(0, bits_per_block)
  }
}

fn chunks_between(first: Chunk, end: Size) -> List<Chunk> {
  List.filled_by(end - first, index => Chunk(first + index))
}

test "a damaged block of flags flags its own chunks and no others, and is written again"
    with Device = SimulatedDisk(tiny.disk_blocks(9000)) {
  var chunks = Chunks.format(tiny)
  chunks.mark_dirty([3, 5000, 8999])
  chunks.commit_keeping_flags()
  for number in [1, 3] { Device.write(number, each(sealed.blank, sevens)) }

  expected = chunks_between(0, 4032) + [5000] + chunks_between(8064, 9000)
  expect Chunks.open().dirty.keys() == expected
  Device.crash_keeping(_ => false)
  written = Device.blocks_written
  expect Chunks.open().dirty.keys() == expected and Device.blocks_written == written
}

type Forgery = no_flag | past_last_chunk | past_table

test "flags that no sync could have written are damaged"
    with Device = SimulatedDisk(tiny.disk_blocks(9)) {
  var chunks = Chunks.format(tiny)
  chunks.write(0, 0, sevens)
  chunks.commit()
  chunks.mark_dirty([0])
  forgery = each(Forgery.all)
  match forgery {
    :no_flag => Device.write(1, FlagTable.of(Set()).encode(0, []))
    :past_last_chunk => Device.write(1, FlagTable.of(Set()).encode(0, [9]))
    :past_table => Device.write(0, encode_root(chunks.root(), [layout.max_chunks - 1]))
  }

  if forgery == :past_table {
    expect Chunks.open() fails :damaged_flags
  } else {
    expect Chunks.open().dirty.keys() == chunks_between(0, 9)
  }
}

test "a disk holds no volume until the first commit" with Device = SimulatedDisk(100) {
  expect Chunks.open() fails :not_formatted
  var chunks = Chunks.format(tiny)
  chunks.write(0, 0, sevens)
  expect Chunks.open() fails :not_formatted
}
