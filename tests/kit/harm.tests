// Damage that no crash could cause. It's done to the Device that's in use, and outlasts a crash.

import random { Rng }
import chunkfs/device { Device, block_size }
import ./format { Geometry, read_blocks, run_size, runs_at, seal, small, small_chunks }

pub fn overwrite(first: Size, blocks: [u8]) {
  Device.write(first, blocks)
  Device.flush()
}

// Flips one bit of a block, so rotting it again puts it back.
pub fn rot(number: Size) {
  var block = read_blocks(number, 1)
  block[100] ^= 1
  overwrite(number, block)
}

pub fn wipe(first: Size, count: Size = 1) {
  overwrite(first, List.filled(count * block_size, u8(0)))
}

pub fn wipe_chunk(geometry: Geometry, chunk: Int) {
  wipe(geometry.block(chunk, 0), geometry.chunk_blocks())
}

pub fn rot_or_wipe(number: Size, is_wiped: Bool) {
  if is_wiped { wipe(number) } else { rot(number) }
}

// Changes a byte of a block, and mends its checksum to hide that.
pub fn forge(number: Size, at: Size, byte: u8) {
  var block = read_blocks(number, 1)
  block[at] = byte
  seal(edit block)
  overwrite(number, block)
}

// Forges or wipes a record or a free map, in the first three small chunks.
pub fn forge_at_random(edit rng: Rng) {
  is_map = rng.chance(0.2)
  number =
    small.block(rng.below(3), if is_map { small.map_place() } else { rng.below(small.records) })
  byte = u8(rng.below(if rng.chance(0.7) { 8 } else { 256 }))
  forge(number, rng.below(if is_map { 2 } else { runs_at + run_size }), byte)
  if rng.chance(0.1) { wipe(number) }
}

// Rots or wipes some slots and maps of the small chunks, and may wipe a whole chunk. Returns the
// chunk and place of each block, and whether it was wiped.
pub fn rot_or_wipe_at_random(edit rng: Rng) -> Map<(Int, Int), Bool> {
  var harmed = Map<(Int, Int), Bool>()
  for _ in 0..1 + rng.below(1 << rng.below(6)) {
    place = if rng.chance(0.1) { small.map_place() } else { rng.below(small.records) }
    harmed[(rng.below(1 + rng.below(small_chunks)), place)] = rng.chance(0.4)
  }

  if rng.chance(0.2) {
    chunk = rng.below(5)
    for place in 0..small.chunk_blocks() { harmed[(chunk, place)] = true }
  }

  for (chunk, place), is_wiped in harmed { rot_or_wipe(small.block(chunk, place), is_wiped) }
  harmed
}
