// Writes zeros over the blocks that a shredded file had.

import ../device { block_size }
import ./chunks { Chunks }
import ./layout { Chunk }
import ./record { Run }

const blocks_per_write = 128
const zeros = [u8(0); blocks_per_write * block_size]

pub fn wipe(edit disk: Chunks, chunk: Chunk, runs: [Run]) {
  for run in runs {
    for first in run.first..run.end() by blocks_per_write {
      disk.write(chunk, first, zeros.first_items((run.end() - first) * block_size))
    }
  }
}
