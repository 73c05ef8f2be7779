// A disk that keeps a copy of itself at every moment when the power could fail, and holds the file
// system to its rule about dirty flags. It has `small_chunks` small chunks.

import chunkfs { Volume }
import chunkfs/device { Device, DeviceFailure, SimulatedDisk, block_size }
import ./format { is_flagged, neighbors_in, read_block, small, small_chunks }

pub data WatchedDisk {
  disk: SimulatedDisk,
  moments: List<SimulatedDisk> = [],
  blocks_read: List<Int> = [],

  // The flush with this number fails, though the power stays on.
  failing_flush: Int? = none,
  flushes: Int = 0,
}

pub WatchedDisk is Device {
  fn block_count(self) -> Size { small.block(small_chunks, 0) }

  fn read(edit self, first: Size, edit into: [u8]) {
    for index in 0..into.size / block_size { @blocks_read.push(first + index) }
    with Device = edit @disk { Device.read(first, edit into) }
  }

  fn write(edit self, first: Size, bytes: [u8]) {
    if first >= small.front_blocks() {
      chunk = small.chunk_of(first)
      expect small.chunk_of(first + bytes.size / block_size - 1) == chunk
      for survives in [false, true] {
        var crashed = copy @disk
        crashed.crash_keeping(_ => survives)
        expect is_flagged(edit crashed, chunk)
      }
    }

    with Device = edit @disk { Device.write(first, bytes) }
    @moments.push(@disk)
  }

  fn flush(edit self) {
    @flushes += 1
    if @flushes == @failing_flush { fail DeviceFailure {} }
    with Device = edit @disk { Device.flush() }
  }

  fn erase(edit self) {
    with Device = edit @disk { Device.erase() }
  }
}

// Mounts a disk, and expects that to read only the flags, the dirty chunks and their far ends.
// It may report damage only in `damaged`. Returns the moments at which the power could have failed
// again.
pub fn recover_watching_reads(
  edit disk: SimulatedDisk,
  damaged: [Int] = [],
) -> List<SimulatedDisk> {
  chunks = List.filled_by(small_chunks, chunk => chunk)
  dirty = chunks.filter(chunk => is_flagged(edit disk, chunk))
  var watched = WatchedDisk { disk }
  recovery = with Device = edit watched { Volume.mount().recovery }
  expect recovery.damaged_chunks.all(chunk => damaged.has(chunk))
  disk = watched.disk

  far_ends = dirty.flat_map(chunk => neighbor_blocks(edit disk, chunk))
  for block in watched.blocks_read {
    expect block < small.front_blocks() or dirty.has(small.chunk_of(block)) or far_ends.has(block)
  }

  watched.moments
}

// Returns the blocks that the records of a clean chunk point to.
fn neighbor_blocks(edit disk: SimulatedDisk, chunk: Int) -> List<Size> {
  var found = List<Size>()
  for slot in 0..small.records {
    neighbors = neighbors_in(read_block(edit disk, small.block(chunk, slot)))
    found.extend(neighbors.map(at => small.block(at.0, at.1)))
  }

  found
}
