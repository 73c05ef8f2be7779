// Writes zeros over the blocks that a shredded file had.

import ../device { Device, block_size }
import ./chunks { Chunks }
import ./layout { Chunk }
import ./record { Run, has_block }

const blocks_per_write = 128
const zeros = [u8(0); blocks_per_write * block_size]

pub fn wipe(edit disk: Chunks, chunk: Chunk, runs: [Run]) {
  // It writes zeros in these blocks and no others, and reads nothing.
  claim before Chunks.write(_, home, first, bytes) {
    home == chunk
      and (every byte in bytes { byte == 0 })
      and every block in first..first + bytes.size / block_size { has_block(runs, block) }
  }

  claim if succeeds {
    every run in runs { is_written(run.first, run.first + run.count) }
  }

  claim never uses Device except [Chunks.write]

  for run in runs {
    var first = run.first
    while first < run.end() {
      count = min(run.end() - first, blocks_per_write)
      disk.write(chunk, first, zeros[..count * block_size])
      first += count
    }
  }
}

spec fn is_written(from: Int, end: Int) -> Bool {
  every block in from..end {
    any Chunks.write(_, _, first, bytes) returned _ {
      first <= block < first + bytes.size / block_size
    }
  }
}
