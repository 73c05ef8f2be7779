// Every block that isn't a file's data ends in a checksum. Some of them hold a row of bits.

import crc
import chunkfs/device { block_size }

// This is a whole number of 64-bit words.
pub const payload_size = 504
pub const bits_per_block = payload_size * 8

pub type Block = [u8; block_size]

pub const blank: Block = [0; block_size]

pub fn seal(edit block: [u8]) {
  require block.size == block_size

  block.store_le32(payload_size, crc.crc32c(0, block[..payload_size]))
}

// A blank block counts as intact, so that formatting needn't visit any chunk.
pub fn is_intact(block: [u8]) -> Bool {
  require block.size == block_size

  block == blank or block.load_le32(payload_size) == crc.crc32c(0, block[..payload_size])
}

// Returns whether a block from the disk is intact, and has the payload of `expected`.
pub fn holds_the_same(stored: [u8], expected: Block) -> Bool {
  is_intact(stored) and stored[..payload_size] == expected[..payload_size]
}

pub fn set_bit(edit bytes: [u8], bit: Size) { bytes[bit / 8] |= u8(1) << (bit % 8) }

// Returns the positions of the bits that are set, in order.
pub fn set_bits(bytes: [u8]) -> List<Size> {
  var bits = List<Size>()
  for at, byte in bytes {
    var rest = byte
    while rest != 0 {
      bits.push(at * 8 + rest.trailing_zeros())
      rest &= rest - 1
    }
  }

  bits
}
