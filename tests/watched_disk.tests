// A disk that keeps a copy of itself at every moment when the power could fail, and holds the file
// system to its rule about dirty flags. It has `small_chunks` small chunks.

import chunkfs/device { Device, DeviceFailure, SimulatedDisk, block_size }
import ./kit/format { is_flagged, small, small_chunks }

pub data WatchedDisk {
  disk: SimulatedDisk,
  moments: List<SimulatedDisk> = [],
  blocks_read: List<Int> = [],

  // The flush with this number fails, though the power stays on.
  failing_flush: Int? = none,
  flushes: Int = 0,
}

pub WatchedDisk is Device {
  fn block_count(self) -> Size { small.block(small_chunks, 0) }

  fn read(edit self, first: Size, edit into: [u8]) {
    for index in 0..into.size / block_size { @blocks_read.push(first + index) }
    with Device = edit @disk { Device.read(first, edit into) }
  }

  fn write(edit self, first: Size, bytes: [u8]) {
    if first >= small.front_blocks() {
      chunk = small.chunk_of(first)
      expect small.chunk_of(first + bytes.size / block_size - 1) == chunk
      for survives in [false, true] {
        var crashed = copy @disk
        crashed.crash_keeping(_ => survives)
        expect is_flagged(edit crashed, chunk)
      }
    }

    with Device = edit @disk { Device.write(first, bytes) }
    @moments.push(@disk)
  }

  fn flush(edit self) {
    @flushes += 1
    if @flushes == @failing_flush { fail DeviceFailure {} }
    with Device = edit @disk { Device.flush() }
  }

  fn erase(edit self) {
    with Device = edit @disk { Device.erase() }
  }
}
