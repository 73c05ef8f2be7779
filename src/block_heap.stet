// The memory that holds a simulated disk's blocks. Most of a record's block is zeros, so a block
// that's added by itself is packed: a mask says which of its 64 words aren't zero, and only those
// follow.

import masks
import ../device { block_size }

const words_per_block = block_size / 8
const slab_size = 1 << 20

// Where a block is, counted in bytes, times 16, plus how many words it takes. One that takes
// `words_per_block` is whole, and has no mask.
pub type Handle = Size

// A block of zeros, which takes no words.
pub const zeros: Handle = 0

// How far apart the handles of whole blocks are, if they follow each other in memory.
const whole_step = block_size * 16

pub type BlockHeap {
  // A copy of the heap shares each slab until one of the two writes in it.
  slabs: List<Frozen<List<u8>>> = [],

  // The handles that have been released, by how many words they take.
  released: List<List<Handle>> = [],
}

pub fn BlockHeap.new() -> BlockHeap { BlockHeap {} }

// Adds one block, without its zeros.
pub simd fn BlockHeap.add(edit self, block: [u8]) -> Handle {
  require block.size == block_size

  mask = masks.bitmask_x64(word => block.load_le64(word * 8) != 0)
  if mask == 0 { return zeros }

  words = min(1 + mask.count_ones(), words_per_block)
  handle = @reuse(words) else @grow(words)
  @slabs[slab_of(handle)].edit_value(slab => {
    edit into = slab[offset_of(handle)..][..words * 8]
    if words == words_per_block { into.copy_from(block) } else { pack(block, mask, edit into) }
  })

  handle
}

// Adds several blocks as they are, and gives `added` each one's index and handle.
pub inline fn BlockHeap.add_whole(edit self, blocks: [u8], added: fn(Size, Handle)) {
  var done = 0
  while done < blocks.size {
    if @reuse(words_per_block) is some(handle) {
      @slabs[slab_of(handle)].edit_value(slab => {
        slab[offset_of(handle)..][..block_size].copy_from(blocks[done..][..block_size])
      })

      added(done / block_size, handle)
      done += block_size
      continue
    }

    first = @handle_at_end(words_per_block)
    count = min(blocks.size - done, slab_size - offset_of(first)) / block_size
    @slabs[slab_of(first)].edit_value(slab => slab.extend(blocks[done..][..count * block_size]))
    for index in 0..count { added(done / block_size + index, first + index * whole_step) }
    done += count * block_size
  }
}

pub fn BlockHeap.release(edit self, handle: Handle) {
  if handle == zeros { return }

  @released.grow_to(words_of(handle) + 1, [])
  @released[words_of(handle)].push(handle)
}

// Starts to fetch a block from memory, or at least the ends of a large one.
pub inline fn BlockHeap.prefetch(self, handle: Handle) {
  if handle == zeros { return }

  bytes = @bytes_from(handle)
  bytes.prefetch(0)
  bytes.prefetch(words_of(handle) * 8 - 1)
}

// Copies out a block for each handle.
pub simd fn BlockHeap.read(self, handles: [Handle], edit into: [u8]) {
  require into.size == handles.size * block_size

  var done = 0
  while done < handles.size {
    handle = handles[done]
    if words_of(handle) < words_per_block {
      edit block = into[done * block_size..][..block_size]
      block.fill(0)
      if handle != zeros { unpack(@bytes_from(handle), edit block) }
      done += 1
      continue
    }

    bytes = @bytes_from(handle)
    most = min(handles.size - done, bytes.size / block_size)
    var count = 1
    while count < most and handles[done + count] == handle + count * whole_step { count += 1 }
    into[done * block_size..][..count * block_size].copy_from(bytes[..count * block_size])
    done += count
  }
}

inline fn pack(block: [u8], mask: u64, edit into: [u8]) {
  into.store_le64(0, mask)
  if is_prefix(mask) { return into[8..].copy_from(block[..into.size - 8]) }

  var rest = mask, at = 8
  while rest != 0 {
    into.store_le64(at, block.load_le64(rest.trailing_zeros() * 8))
    rest &= rest - 1
    at += 8
  }
}

inline fn unpack(packed: [u8], edit block: [u8]) {
  mask = packed.load_le64(0)
  if is_prefix(mask) {
    size = mask.count_ones() * 8
    return block[..size].copy_from(packed[8..][..size])
  }

  var rest = mask, at = 8
  while rest != 0 {
    block.store_le64(rest.trailing_zeros() * 8, packed.load_le64(at))
    rest &= rest - 1
    at += 8
  }
}

// Returns whether all of a block's zeros are at its end, as in the last block of a file.
fn is_prefix(mask: u64) -> Bool { (mask & (mask +% 1)) == 0 }

inline fn BlockHeap.reuse(edit self, words: Size) -> Handle? {
  if words < @released.size { @released[words].pop() } else { none }
}

fn BlockHeap.grow(edit self, words: Size) -> Handle {
  handle = @handle_at_end(words)
  @slabs[slab_of(handle)].edit_value(slab => slab.grow_by(words * 8, 0))
  handle
}

// Returns the handle that a block would have at the end of the last slab, after starting a new slab
// if it wouldn't fit there.
inline fn BlockHeap.handle_at_end(edit self, words: Size) -> Handle {
  if @slabs.last() is not some(last) or last.value.size + words * 8 > slab_size { @add_slab() }

  slab = @slabs.size - 1
  (slab * slab_size + @slabs[slab].value.size) * 16 + words
}

// The first slab grows as it's used, so that a small disk stays small.
fn BlockHeap.add_slab(edit self) {
  var slab = List<u8>()
  if not @slabs.is_empty() { slab.reserve_exact(slab_size) }
  @slabs.push(Frozen.of(slab))
}

inline fn BlockHeap.bytes_from(self, handle: Handle) -> [u8] {
  @slabs[slab_of(handle)].value[offset_of(handle)..]
}

fn words_of(handle: Handle) -> Size { handle % 128 }

fn slab_of(handle: Handle) -> Size { handle / (16 * slab_size) }

fn offset_of(handle: Handle) -> Size { handle / 128 * 8 % slab_size }
