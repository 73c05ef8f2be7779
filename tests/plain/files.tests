// The contents of files. A file is known here by the address of its head.

import chunkfs/device { block_size }
import ./blocks
import ./free_map { Room }
import /src/layout { Chunk }
import ./placement
import /src/problem { Problem }
import ./record { Address, Run, Span, blocks_for, max_runs }
import ./store { Store }

const zeros = [u8(0); 1 << 16]

// What a chunk must have for a file to carry on in it with a new part.
const room_to_continue = Room { records: 1, blocks: 1 }

type Continuation { at: Address, start: Size }

// Bytes that are consecutive in both a file and a chunk. They begin at `offset` in the file, and at
// `position` in the chunk.
type Stretch { offset: Size, size: Size, chunk: Chunk, position: Size }

// This indexes the files that have continuations, so that each chain is only walked once.
pub type Files { index: Map<Address, List<Continuation>> = Map() }

pub fn Files.new() -> Files { Files {} }

// Only the last part knows a file's size, so that appending dirties only that part's chunk.
pub fn Files.size(edit self, edit store: Store, head: Address) -> Size {
  last = @last_part(edit store, head)
  span_at(edit store, last).end
}

// Returns up to `limit` bytes, and fewer only where the file ends.
pub fn Files.read(
  edit self,
  edit store: Store,
  head: Address,
  offset: Size,
  limit: Size,
) -> List<u8> {
  end = min(offset + limit, @size(edit store, head))
  if end <= offset { return [] }

  var bytes = List.filled(end - offset, u8(0))
  for stretch in @stretches(edit store, head, offset, end) {
    at = stretch.offset - offset
    blocks.read(store, stretch.chunk, stretch.position, edit bytes[at..at + stretch.size])
  }

  bytes
}

pub fn Files.write(edit self, edit store: Store, head: Address, offset: Size, bytes: [u8]) {
  size = @size(edit store, head)
  if bytes.is_empty() { return }

  end = Size.of(offset + bytes.size) else fail Problem.no_space
  if end > size { @grow(edit store, head, size, end) }
  @write_zeros(edit store, head, size, offset)
  @overwrite(edit store, head, offset, bytes, max(size, offset))
}

pub fn Files.resize(edit self, edit store: Store, head: Address, new_size: Size) {
  size = @size(edit store, head)
  if new_size < size {
    @shrink(edit store, head, new_size)
    last = @last_part(edit store, head)
    store.note_cut(last)
  }

  if new_size > size {
    @grow(edit store, head, size, new_size)
    @write_zeros(edit store, head, size, new_size)
  }
}

// Drops the index of a file that's being removed, since its address will be used again.
pub fn Files.forget(edit self, head: Address) { @index.swap_remove(head) }

// Gives a file the blocks for a larger size, or else none. They hold whatever was left in them, so
// the caller has to write all of the new bytes. This may sync, so it has to be a call's first
// change.
fn Files.grow(edit self, edit store: Store, head: Address, size: Size, new_size: Size) {
  if blocks_for(new_size) > store.chunks.layout.data_blocks() { fail Problem.no_space }

  // The new bytes would go where synced ones were cut off, so the cut is committed first.
  end_part = @last_part(edit store, head)
  if store.has_held_bytes(end_part) { store.sync() }

  loop {
    last = @last_part(edit store, head)
    reached = extend_part(edit store, last, new_size)
    if reached == new_size { return }

    // Held blocks count as room, so they're freed before the file leaves its chunk.
    if not store.room(last.chunk).covers(room_to_continue) and store.has_held_blocks() {
      @shrink(edit store, head, size)
      store.sync()
      continue
    }

    chunk = chunk_to_continue_in(edit store, last.chunk) catch :no_space {
      @shrink(edit store, head, size)
      fail Problem.no_space
    }

    at = store.add_after(last, chunk, :file(Span { start: reached, end: reached }))
    @index.get_or_insert(head, []).push(Continuation { at, start: reached })
  }
}

// A growing file stays in its current chunk while that chunk has room.
fn chunk_to_continue_in(edit store: Store, current: Chunk) -> Chunk {
  if store.room(current).covers(room_to_continue) { return current }
  placement.choose(edit store, [], _ => room_to_continue)
}

// Moves a part's end toward `goal`, until its chunk or its record is full. Returns the new end.
fn extend_part(edit store: Store, at: Address, goal: Size) -> Size {
  var span = span_at(edit store, at)
  var owned = blocks_for(span.end - span.start)
  wanted = blocks_for(goal - span.start)
  edit map = store.change_map(at.chunk)
  if edit span.runs.last() is some(run) {
    added = map.take_at(run.end(), wanted - owned)
    run.count += added
    owned += added
  }

  while owned < wanted and map.room.blocks > 0 and span.runs.size < max_runs {
    run = map.take_run(wanted - owned, headroom: blocks_for(span.end))
    span.runs.push(run)
    owned += run.count
  }

  end = min(goal, span.start + owned * block_size)
  span.end = end
  store.change(at).body = :file(span)
  end
}

fn Files.shrink(edit self, edit store: Store, head: Address, new_size: Size) {
  var last = @last_part(edit store, head)
  while last != head and span_at(edit store, last).start >= new_size {
    store.remove(last)
    _ = @index[head].pop()
    last = @last_part(edit store, head)
  }

  if last == head { @index.swap_remove(head) }
  shorten_part(edit store, last, new_size)
}

fn shorten_part(edit store: Store, at: Address, end: Size) {
  span = span_at(edit store, at)
  var runs = List<Run>(), to_keep = blocks_for(end - span.start)
  edit map = store.change_map(at.chunk)
  for run in span.runs {
    kept = min(run.count, to_keep)
    if kept > 0 { runs.push(Run { first: run.first, count: kept }) }
    map.release_run(Run { first: run.first + kept, count: run.count - kept })
    to_keep -= kept
  }

  store.change(at).body = :file(Span { start: span.start, end, runs })
}

// Fills the gap, if there's one, between a file's old end and `end`.
fn Files.write_zeros(edit self, edit store: Store, head: Address, old_end: Size, end: Size) {
  for offset in old_end..end by zeros.size {
    @overwrite(edit store, head, offset, zeros.first_items(end - offset), offset)
  }
}

// Writes in blocks that the file already has. Those from `old_end` on have nothing to keep.
fn Files.overwrite(
  edit self,
  edit store: Store,
  head: Address,
  offset: Size,
  bytes: [u8],
  old_end: Size,
) {
  for stretch in @stretches(edit store, head, offset, offset + bytes.size) {
    part = bytes[stretch.offset - offset..][..stretch.size]
    blocks.write(edit store, stretch.chunk, stretch.position, part, old_end - stretch.offset)
  }
}

// Finds where a range of a file's bytes is on the disk.
fn Files.stretches(
  edit self,
  edit store: Store,
  head: Address,
  from: Size,
  to: Size,
) -> List<Stretch> {
  var found = List<Stretch>(), offset = from
  while offset < to {
    at = @part_holding(edit store, head, offset)
    span = span_at(edit store, at)
    var run_start = span.start
    for run in span.runs {
      run_end = run_start + run.count * block_size
      size = min(run_end, to) - offset
      if size > 0 {
        position = run.first * block_size + offset - run_start
        found.push(Stretch { offset, size, chunk: at.chunk, position })
        offset += size
      }

      run_start = run_end
    }
  }

  found
}

fn Files.last_part(edit self, edit store: Store, head: Address) -> Address {
  @part_holding(edit store, head, Size.largest())
}

// Returns the last part that starts at or before an offset.
fn Files.part_holding(edit self, edit store: Store, head: Address, offset: Size) -> Address {
  if not @index.has(head) {
    found = read_continuations(edit store, head)
    if found.is_empty() { return head }
    @index[head] = found
  }

  continuations = @index[head]
  earlier = continuations.partition_point(continuation => continuation.start <= offset)
  if earlier == 0 { head } else { continuations[earlier - 1].at }
}

fn read_continuations(edit store: Store, head: Address) -> List<Continuation> {
  var continuations = List<Continuation>(), last = head
  while store.next(last) is some(at) {
    continuations.push(Continuation { at, start: span_at(edit store, at).start })
    last = at
  }

  continuations
}

fn span_at(edit store: Store, at: Address) -> Span {
  :file(span) = store.get(at).body else fail Problem.is_a_directory
  span
}
