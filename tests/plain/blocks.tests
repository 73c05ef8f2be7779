// Reads and writes bytes that needn't begin or end at the edge of a block.

import chunkfs/device { block_size }
import /src/layout { Chunk }
import ./sealed
import ./store { Store }

// `position` counts bytes from the start of the chunk.
pub fn read(store: Store, chunk: Chunk, position: Size, edit into: [u8]) {
  each_piece(position, into.size, (block, skipped, from, to) => {
    if to - from >= block_size { return store.chunks.read(chunk, block, edit into[from..to]) }

    var whole = sealed.blank
    store.chunks.read(chunk, block, edit whole)
    into[from..to].copy_from(whole[skipped..skipped + to - from])
  })
}

// `fresh_from` is where in `bytes` the file used to end. A block that begins there or later has
// nothing to keep, so it isn't read.
pub fn write(edit store: Store, chunk: Chunk, position: Size, bytes: [u8], fresh_from: Int) {
  each_piece(position, bytes.size, (block, skipped, from, to) => {
    if to - from >= block_size { return store.write_data(chunk, block, bytes[from..to]) }

    var whole = sealed.blank
    if from - skipped < fresh_from { store.chunks.read(chunk, block, edit whole) }
    whole[skipped..skipped + to - from].copy_from(bytes[from..to])
    store.write_data(chunk, block, whole)
  })
}

// Cuts a transfer into at most three pieces: part of a block, whole blocks, and part of a block.
// `visit` gets a piece's first block, how many bytes of that it skips, and its range in the
// transfer.
fn each_piece<E>(position: Size, size: Size, visit: fn(Size, Size, Size, Size) fails E) fails E {
  var done = 0
  while done < size {
    left = size - done
    skipped = (position + done) % block_size
    is_whole = skipped == 0 and left >= block_size
    taken = if is_whole { left - left % block_size } else { min(left, block_size - skipped) }
    visit((position + done) / block_size, skipped, done, done + taken)
    done += taken
  }
}
