// The memory that holds a simulated disk's blocks. Most of a record's block is zeros, so a block
// that's added by itself is packed: a mask says which of its 64 words aren't zero, and only those
// follow.

import masks
import ../device { block_size }

const words_per_block = block_size / 8
const slab_size = 1 << 20

// Where a block is, counted in bytes, times 16, plus how many words it takes. One that takes
// `words_per_block` is whole, and has no mask.
pub type Handle = Size

// A block of zeros, which takes no words.
pub const zeros: Handle = 0

// How far apart the handles of whole blocks are, if they follow each other in memory.
const whole_step = block_size * 16

pub type BlockHeap {
  // A copy of the heap shares each slab until one of the two writes in it.
  slabs: List<Frozen<List<u8>>> = [],

  // The handles that have been released, by how many words they take.
  released: List<List<Handle>> = [],
}
  claim every slab in @slabs { slab.value.size <= slab_size and slab.value.size % 8 == 0 }
  claim every words, handles in @released {
    every handle in handles { words_of(handle) == words }
  }

// A word of the block that a handle stands for, or none if the handle is out of range.
pub spec fn BlockHeap.word(self, handle: Handle, index: Int) -> u64? {
  if handle == zeros { return u64(0) }
  slab = (try @slabs.get(slab_of(handle))).value
  start = offset_of(handle)
  if words_of(handle) >= words_per_block { return word_at(slab, start + index * 8) }
  mask = try word_at(slab, start)
  if has_bit(mask, index) { word_at(slab, start + 8 + bits_below(mask, index) * 8) } else { u64(0) }
}

spec fn word_at(bytes: [u8], at: Int) -> u64? {
  if 0 <= at <= bytes.size - 8 { bytes.load_le64(at) } else { none }
}

spec fn bits_below(mask: u64, index: Int) -> Int {
  decreases max(index, 0)
  claim 0 <= result <= max(index, 0)

  if index <= 0 { 0 } else { bits_below(mask, index - 1) + Int(has_bit(mask, index - 1)) }
}

pub fn BlockHeap.new() -> BlockHeap { BlockHeap {} }

// Adds one block, without its zeros.
pub simd fn BlockHeap.add(edit self, block: [u8]) -> Handle {
  require block.size == block_size
  claim every index in 0..words_per_block { @word(result, index) == block.load_le64(index * 8) }

  mask = masks.bitmask_x64(word => block.load_le64(word * 8) != 0)
  if mask == 0 { return zeros }

  words = min(1 + mask.count_ones(), words_per_block)
  handle = @reuse(words) else @grow(words)
  @slabs[slab_of(handle)].edit_value(slab => {
    edit into = slab[offset_of(handle)..][..words * 8]
    if words == words_per_block { into.copy_from(block) } else { pack(block, mask, edit into) }
  })

  handle
}

// Adds several blocks as they are, and gives `added` each one's index and handle.
pub inline fn BlockHeap.add_whole(edit self, blocks: [u8], added: fn(Size, Handle)) {
  require blocks.size % block_size == 0
  claim before BlockHeap.hand_over(heap, at, handle, _) {
    every index in 0..words_per_block {
      heap.word(handle, index) == word_at(blocks, at * block_size + index * 8)
    }
  }

  var done = 0
  while done < blocks.size {
    invariant done % block_size == 0

    if @reuse(words_per_block) is some(handle) {
      @slabs[slab_of(handle)].edit_value(slab => {
        slab[offset_of(handle)..][..block_size].copy_from(blocks[done..][..block_size])
      })

      @hand_over(done / block_size, handle, added)
      done += block_size
      continue
    }

    first = @handle_at_end(words_per_block)
    count = min(blocks.size - done, slab_size - offset_of(first)) / block_size
    @slabs[slab_of(first)].edit_value(slab => slab.extend(blocks[done..][..count * block_size]))
    for index in 0..count {
      @hand_over(done / block_size + index, first + index * whole_step, added)
    }

    done += count * block_size
  }
}

// A claim can name this call, though not the closure's.
inline fn BlockHeap.hand_over(self, index: Size, handle: Handle, added: fn(Size, Handle)) {
  added(index, handle)
}

pub fn BlockHeap.release(edit self, handle: Handle) {
  if handle == zeros { return }

  @released.grow_to(words_of(handle) + 1, [])
  @released[words_of(handle)].push(handle)
}

// Starts to fetch a block from memory, or at least the ends of a large one.
pub inline fn BlockHeap.prefetch(self, handle: Handle) {
  if handle == zeros { return }

  bytes = @bytes_from(handle)
  bytes.prefetch(0)
  bytes.prefetch(words_of(handle) * 8 - 1)
}

// Copies out a block for each handle.
pub simd fn BlockHeap.read(self, handles: [Handle], edit into: [u8]) {
  require into.size == handles.size * block_size

  claim every at, handle in handles {
    every index in 0..words_per_block {
      @word(handle, index) == into.load_le64(at * block_size + index * 8)
    }
  }

  var done = 0
  while done < handles.size {
    invariant done <= handles.size and every at in 0..done {
      every index in 0..words_per_block {
        @word(handles[at], index) == into.load_le64(at * block_size + index * 8)
      }
    }

    handle = handles[done]
    if words_of(handle) < words_per_block {
      edit block = into[done * block_size..][..block_size]
      block.fill(0)
      if handle != zeros { unpack(@bytes_from(handle), edit block) }
      done += 1
      continue
    }

    bytes = @bytes_from(handle)
    most = min(handles.size - done, bytes.size / block_size)
    var count = 1
    while count < most and handles[done + count] == handle + count * whole_step { count += 1 }
    into[done * block_size..][..count * block_size].copy_from(bytes[..count * block_size])
    done += count
  }
}

inline fn pack(block: [u8], mask: u64, edit into: [u8]) {
  require block.size == block_size and into.size == 8 + mask.count_ones() * 8
  claim into.load_le64(0) == mask and has_words(into, block, mask, words_per_block)

  into.store_le64(0, mask)
  if is_prefix(mask) {
    proof prefix_has_no_gaps(mask)
    return into[8..].copy_from(block[..into.size - 8])
  }

  var rest = mask, at = 8
  spec var passed = 0
  while rest != 0 {
    invariant is_rest(rest, mask, passed) and at == 8 + bits_below(mask, passed) * 8
    invariant into.load_le64(0) == mask and has_words(into, block, mask, passed)

    proof takes_lowest(rest, mask, passed)
    spec passed = rest.trailing_zeros() + 1
    into.store_le64(at, block.load_le64(rest.trailing_zeros() * 8))
    rest &= rest - 1
    at += 8
  }
}

inline fn unpack(packed: [u8], edit block: [u8]) {
  require block.size == block_size
  claim packed.size >= 8 and has_words(packed, block, packed.load_le64(0), words_per_block)
  claim every index in 0..words_per_block {
    has_bit(packed.load_le64(0), index)
      or block.load_le64(index * 8) == (old block).load_le64(index * 8)
  }

  mask = packed.load_le64(0)
  if is_prefix(mask) {
    proof prefix_has_no_gaps(mask)
    size = mask.count_ones() * 8
    return block[..size].copy_from(packed[8..][..size])
  }

  var rest = mask, at = 8
  spec var passed = 0
  while rest != 0 {
    invariant is_rest(rest, mask, passed) and at == 8 + bits_below(mask, passed) * 8
    invariant has_words(packed, block, mask, passed)
    invariant every index in 0..words_per_block {
      has_bit(mask, index) or block.load_le64(index * 8) == (old block).load_le64(index * 8)
    }

    proof takes_lowest(rest, mask, passed)
    spec passed = rest.trailing_zeros() + 1
    block.store_le64(rest.trailing_zeros() * 8, packed.load_le64(at))
    rest &= rest - 1
    at += 8
  }
}

// Of the block's first `count` words, those in the mask follow it in order.
spec fn has_words(packed: [u8], block: [u8], mask: u64, count: Int) -> Bool {
  every index in 0..count {
    if has_bit(mask, index) {
      word_at(packed, 8 + bits_below(mask, index) * 8) == word_at(block, index * 8)
    }
  }
}

// `rest` is the mask without its first `passed` bits.
spec fn is_rest(rest: u64, mask: u64, passed: Int) -> Bool {
  0 <= passed <= 64 and rest == if passed == 64 { 0 } else { (mask >> passed) <<% passed }
}

proof fn takes_lowest(rest: u64, mask: u64, passed: Int) {
  require rest != 0 and is_rest(rest, mask, passed)

  spec lowest = rest.trailing_zeros()
  claim passed <= lowest < 64
    and has_bit(mask, lowest)
    and is_rest(rest & (rest -% 1), mask, lowest + 1)
  claim every index in passed..lowest { not has_bit(mask, index) }
  claim bits_below(mask, lowest) == bits_below(mask, passed)
  claim every index in 0..lowest {
    if has_bit(mask, index) { bits_below(mask, index) < bits_below(mask, lowest) }
  }

  prove every index in 0..64 {
    if passed <= index < lowest { not has_bit(mask, index) }
  } by bits

  prove every index in 0..lowest { bits_below(mask, index + 1) <= bits_below(mask, lowest) }
}

proof fn prefix_has_no_gaps(mask: u64) {
  require is_prefix(mask)
  claim every index in 0..64 { has_bit(mask, index) == (index < mask.count_ones()) }
  claim every index in 0..=mask.count_ones() { bits_below(mask, index) == index }
}

// Returns whether all of a block's zeros are at its end, as in the last block of a file.
fn is_prefix(mask: u64) -> Bool { (mask & (mask +% 1)) == 0 }

inline fn BlockHeap.reuse(edit self, words: Size) -> Handle? {
  if words < @released.size { @released[words].pop() } else { none }
}

fn BlockHeap.grow(edit self, words: Size) -> Handle {
  require words <= words_per_block
  claim words_of(result) == words

  handle = @handle_at_end(words)
  @slabs[slab_of(handle)].edit_value(slab => slab.grow_by(words * 8, 0))
  handle
}

// Returns the handle that a block would have at the end of the last slab, after starting a new slab
// if it wouldn't fit there.
inline fn BlockHeap.handle_at_end(edit self, words: Size) -> Handle {
  if @slabs.last() is not some(last) or last.value.size + words * 8 > slab_size { @add_slab() }

  slab = @slabs.size - 1
  (slab * slab_size + @slabs[slab].value.size) * 16 + words
}

// The first slab grows as it's used, so that a small disk stays small.
fn BlockHeap.add_slab(edit self) {
  var slab = List<u8>()
  if not @slabs.is_empty() { slab.reserve_exact(slab_size) }
  @slabs.push(Frozen.of(slab))
}

inline fn BlockHeap.bytes_from(self, handle: Handle) -> [u8] {
  @slabs[slab_of(handle)].value[offset_of(handle)..]
}

fn words_of(handle: Handle) -> Size { handle % 128 }

fn slab_of(handle: Handle) -> Size { handle / (16 * slab_size) }

fn offset_of(handle: Handle) -> Size { handle / 128 * 8 % slab_size }
