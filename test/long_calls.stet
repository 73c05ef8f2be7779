// Grows a file through many chunks in one call, which has to take time in proportion to them.

import chunkfs { Shape, Volume }
import chunkfs/device { Device, SimulatedDisk, block_size }

const shape = Shape { records: 4, data_blocks: 1 }

// Both counts fill several blocks of flags. Work that's in proportion takes 16 times as long for
// the larger, and work that goes by the square takes 256 times as long.
const few = 8000
const many = 16 * few
const most_slowdown = 80

fn time_growth(chunks: Size) -> Duration {
  with Device = SimulatedDisk(shape.disk_blocks(chunks)) {
    var volume = Volume.format(shape)
    volume.create("/a")
    start = Clock.monotonic()
    volume.resize("/a", chunks * block_size)
    Clock.monotonic() - start
  }
}

fn main() {
  // A busy machine may hold up any one run.
  for _ in 0..3 {
    (short, long) = (time_growth(few), time_growth(many))
    if long <= short * most_slowdown { return }
    Log.line("{few} chunks took {short}, and {many} took {long}")
  }

  panic("expected the time to be in proportion to the chunks")
}
