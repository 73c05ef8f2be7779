// Filling a volume has to take work in proportion to its files.

import chunkfs { ChunkCount, Volume }
import chunkfs/device { Device }
import ./repair_kit { new_disk, shape }

// Returns how many files fit, and how many blocks their creates read.
fn fill_with_orders(chunks: ChunkCount) -> (Int, Int) {
  var disk = new_disk(chunks), files = 0
  var volume = with Device = edit disk { Volume.format(shape) }
  with Device = edit disk { volume.make_directory("/orders") }
  start = disk.blocks_read
  loop {
    read = disk.blocks_read - start
    with Device = edit disk {
      volume.create("/orders/{files}") catch :no_space { return (files, read) }
    }

    files += 1
  }
}

test "twice the chunks hold twice the files, for about twice the reads" {
  set_time_limit(300s)
  (few, few_reads) = fill_with_orders(10_000)
  (many, many_reads) = fill_with_orders(20_000)
  expect few == 74_999 and many == 149_999
  expect 2 * many_reads <= 5 * few_reads
}
