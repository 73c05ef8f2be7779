// A disk that keeps a copy of itself at every moment when the power could fail, and holds the file
// system to its rule about dirty flags. It reads the format by hand, with none of the package's
// code.

import chunkfs/device { Device, SimulatedDisk }

// These tests' volumes have a root block, one block of flags, and then chunks with one block of
// map.
pub const records = 8
pub const data_blocks = 6
pub const chunk_count = 12
pub const chunk_blocks = records + data_blocks + 1
pub const front_blocks = 2

pub fn new_disk() -> SimulatedDisk { SimulatedDisk(front_blocks + chunk_count * chunk_blocks) }

pub fn chunk_of(block: Int) -> Int { (block - front_blocks) / chunk_blocks }

pub fn slot_block(chunk: Int, slot: Int) -> Int { front_blocks + chunk * chunk_blocks + slot }

pub fn read_block(edit disk: SimulatedDisk, number: Size) -> List<u8> {
  var block = List.filled(512, u8(0))
  with Device = edit disk { Device.read(number, edit block) }
  block
}

pub fn commits(edit disk: SimulatedDisk) -> u64 { read_block(edit disk, 0).load_le64(24) }

pub fn is_flagged(edit disk: SimulatedDisk, chunk: Int) -> Bool {
  read_block(edit disk, 0)[32] == 1 and ((read_block(edit disk, 1).load_le64(0) >> chunk) & 1) == 1
}

// Returns the blocks that the records of a clean chunk point to.
pub fn neighbor_blocks(edit disk: SimulatedDisk, chunk: Int) -> List<Int> {
  var found = List<Int>()
  for slot in 0..records {
    block = read_block(edit disk, slot_block(chunk, slot))
    for at in [15, 21] {
      number = Int(block.load_le32(at))
      if number != 0 { found.push(slot_block(number - 1, block.load_le16(at + 4))) }
    }
  }

  found
}

pub data WatchedDisk {
  disk: SimulatedDisk,
  moments: List<SimulatedDisk> = [],
  blocks_read: List<Int> = [],

  // The flush with this number fails, though the power stays on.
  failing_flush: Int? = none,
  flushes: Int = 0,
}

pub WatchedDisk is Device {
  fn block_count(self) -> Size { front_blocks + chunk_count * chunk_blocks }

  fn read(edit self, first: Size, edit into: [u8]) {
    for index in 0..into.size / 512 { @blocks_read.push(first + index) }
    with Device = edit @disk { Device.read(first, edit into) }
  }

  fn write(edit self, first: Size, bytes: [u8]) {
    if first >= front_blocks {
      chunk = chunk_of(first)
      expect chunk_of(first + bytes.size / 512 - 1) == chunk
      for survives in [false, true] {
        var crashed = copy @disk
        crashed.crash_keeping(_ => survives)
        expect is_flagged(edit crashed, chunk)
      }
    }

    with Device = edit @disk { Device.write(first, bytes) }
    @moments.push(@disk)
  }

  fn flush(edit self) {
    @flushes += 1
    if @flushes == @failing_flush { fail device.DeviceFailure {} }
    with Device = edit @disk { Device.flush() }
  }

  fn erase(edit self) {
    with Device = edit @disk { Device.erase() }
  }
}
