// Every block that isn't a file's data ends in a checksum. Some of them hold a row of bits.

import crc
import ../device { block_size }

// This is a whole number of 64-bit words.
pub const payload_size = 504
pub const bits_per_block = payload_size * 8

pub type Block = [u8; block_size]

pub const blank: Block = [0; block_size]

pub fn seal(edit block: [u8]) {
  require block.size == block_size

  block.store_le32(payload_size, crc.crc32c(0, block[..payload_size]))
}

// A blank block counts as intact, so that formatting needn't visit any chunk.
pub fn is_intact(block: [u8]) -> Bool {
  require block.size == block_size

  block == blank or block.load_le32(payload_size) == crc.crc32c(0, block[..payload_size])
}

pub fn has_blank(blocks: [u8]) -> Bool {
  claim result
    == any at in 0..blocks.size / block_size { blocks[at * block_size..][..block_size] == blank }

  for at in 0..blocks.size / block_size {
    if blocks[at * block_size..][..block_size] == blank { return true }
  }

  false
}

// Returns whether a block from the disk is intact, and has the payload of `expected`.
pub fn holds_the_same(stored: [u8], expected: Block) -> Bool {
  is_intact(stored) and stored[..payload_size] == expected[..payload_size]
}

pub spec fn has_bit(bytes: [u8], bit: Int) -> Bool {
  0 <= bit < bytes.size * 8 and ((bytes[bit / 8] >> (bit % 8)) & 1) == 1
}

pub fn set_bit(edit bytes: [u8], bit: Size) {
  claim every other: Int {
    has_bit(bytes, other) == (other == bit or has_bit(old bytes, other))
  }

  bytes[bit / 8] |= u8(1) << (bit % 8)
}

// Returns the positions of the bits that are set, in order.
pub fn set_bits(bytes: [u8]) -> List<Size> {
  claim every bit: Size { result.has(bit) == has_bit(bytes, bit) }
  claim every later in 0..result.size {
    every earlier in 0..later { result[earlier] < result[later] }
  }

  var bits = List<Size>()
  for at, byte in bytes {
    var rest = byte
    spec var passed = 0
    while rest != 0 {
      invariant 0 <= passed <= 8 and rest == (u32(byte) >> passed) << passed
      invariant every bit: Size {
        bits.has(bit) == (bit < at * 8 + passed and has_bit(bytes, bit))
      }

      invariant every later in 0..bits.size {
        every earlier in 0..later { bits[earlier] < bits[later] }
      }

      spec lowest = rest.trailing_zeros()
      prove passed <= lowest < 8 and every k in 0..8 {
        if passed <= k <= lowest { (((byte >> k) & 1) == 1) == (k == lowest) }
      } by bits

      spec passed = lowest + 1
      bits.push(at * 8 + rest.trailing_zeros())
      rest &= rest - 1
    }
  }

  bits
}
