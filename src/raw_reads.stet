// Reads a chunk's slots and its map straight from the disk, with no cache. Each function claims how
// much it reads, and the limit on a mount's reads is counted in those.

import ../device { Device, block_size }
import ./chunks { Chunks }
import ./layout { Chunk }
import ./record { Address, Record }
import ./sealed
import ./slots

// Returns the committed record in a slot.
pub fn read_slot(disk: Chunks, at: Address) -> Record {
  claim Device.read.calls.size == 1
  claim before Device.read(_, into) { into.size == block_size }

  var block = sealed.blank
  disk.read(at.chunk, at.slot, edit block)
  slots.decode(block, disk.commits, disk.layout, at.chunk)
}

pub fn read_record_blocks(disk: Chunks, chunk: Chunk) -> List<u8> {
  claim Device.read.calls.size == 1
  claim before Device.read(_, into) { into.size == disk.layout.shape.records * block_size }

  var blocks = List.filled(disk.layout.shape.records * block_size, u8(0))
  disk.read(chunk, 0, edit blocks)
  blocks
}

pub fn read_map_blocks(disk: Chunks, chunk: Chunk) -> List<u8> {
  claim Device.read.calls.size == 1
  claim before Device.read(_, into) { into.size == disk.layout.shape.map_blocks() * block_size }

  shape = disk.layout.shape
  var blocks = List.filled(shape.map_blocks() * block_size, u8(0))
  disk.read(chunk, shape.mapped_blocks(), edit blocks)
  blocks
}
