// The contents of files. A file is known here by the address of its head.

import ../device { block_size }
import ./blocks
import ./chains
import ./free_map { FreeMap, Room }
import ./layout { Chunk }
import ./need { Need }
import ./placement
import ./problem { Problem }
import ./record { Address, Record, Run, blocks_for, max_runs }
import ./store { Store }

const zeros = [u8(0); 1 << 16]

// What a chunk must have for a file to carry on in it with a new part.
const room_to_continue = Room { records: 1, blocks: 1 }

type Continuation { at: Address, start: Size }

// Bytes that are consecutive in both a file and a chunk. They begin at `position` in the chunk.
type Stretch { size: Size, chunk: Chunk, position: Size }

// This indexes the files that have continuations, so that each chain is only walked once.
pub type Files { index: Map<Address, List<Continuation>> = Map() }

pub fn Files.new() -> Files { Files {} }

// Only the last part knows a file's size, so that appending dirties only that part's chunk.
pub fn Files.size(edit self, edit store: Store, head: Address) -> Size {
  last = @last_part(edit store, head)
  part_at(edit store, last).end()
}

// Returns up to `limit` bytes, and fewer only where the file ends.
pub fn Files.read(
  edit self,
  edit store: Store,
  head: Address,
  offset: Size,
  limit: Size,
) -> List<u8> {
  end = min(offset + limit, @size(edit store, head))
  if end <= offset { return [] }

  var bytes = List.filled(end - offset, u8(0)), done = 0
  while done < bytes.size {
    Stretch { size, chunk, position } = @stretch(edit store, head, offset + done, end)
    blocks.read(store, chunk, position, edit bytes[done..done + size])
    done += size
  }

  bytes
}

pub fn Files.write(edit self, edit store: Store, head: Address, offset: Size, bytes: [u8]) {
  size = @size(edit store, head)
  if bytes.is_empty() { return }

  end = Size.of(offset + bytes.size) else fail Problem.no_space
  if end > size { @grow(edit store, head, size, end) }
  @write_zeros(edit store, head, size, offset)
  @overwrite(edit store, head, offset, bytes, max(size, offset))
}

pub fn Files.resize(edit self, edit store: Store, head: Address, new_size: Size) {
  size = @size(edit store, head)
  if new_size < size {
    @shrink(edit store, head, new_size)
    last = @last_part(edit store, head)
    end = store.get(last).end()
    store.cut_parts.note_cut(store.chunks, last, end)
  }

  if new_size > size {
    @grow(edit store, head, size, new_size)
    @write_zeros(edit store, head, size, new_size)
  }
}

// Drops the index of a file that's being removed, since its address will be used again.
pub fn Files.forget(edit self, head: Address) { @index.swap_remove(head) }

// Gives a file the blocks for a larger size, or else none. They hold whatever was left in them, so
// the caller has to write all of the new bytes. This may sync, so it has to be a call's first
// change.
fn Files.grow(edit self, edit store: Store, head: Address, size: Size, new_size: Size) {
  // A file only carries on in another chunk if, at that moment, its own has no unused block, or
  // else has no slot for the runs that its full record can't list.
  claim before chains.add_after(now, left, chunk) {
    chunk == left.chunk
      or (now.maps.loaded(left.chunk) is some(map)
        and (map.has_every_block_used()
          or (map.has_every_slot_used()
            and last extend(part, _, _) returned _
            and part.run_count() >= max_runs)))
  }

  if blocks_for(new_size) > store.chunks.layout.data_blocks() { fail Problem.no_space }

  // The new bytes would go where synced ones were cut off, so the cut is committed first.
  end_part = @last_part(edit store, head)
  if store.cut_parts.has(end_part) { store.sync() }

  loop {
    last = @last_part(edit store, head)
    reached =
      store.change_part(last, (edit part, edit map) => extend(edit part, edit map, new_size))
    if reached == new_size { return }

    // Held blocks count as room, so they're freed before the file leaves its chunk.
    if not store.room(last.chunk).covers(room_to_continue) and store.maps.has_held_blocks {
      @shrink(edit store, head, size)
      store.sync()
      continue
    }

    chunk = chunk_to_continue_in(edit store, last.chunk) catch :no_space {
      @shrink(edit store, head, size)
      fail Problem.no_space
    }

    // A chunk that the file leaves has no held block, so its counts say that it's full.
    prove chunk == last.chunk
      or (store.maps.loaded(last.chunk) is some(map) and map.held_blocks <= 0)
    proof if store.maps.loaded(last.chunk) is some(map) { free_map.counts_of_zero(map) }
    at = chains.add_after(edit store, last, chunk, Record.file(reached, reached))
    @index.get_or_insert(head, []).push(Continuation { at, start: reached })
  }
}

// A growing file stays in its current chunk while that chunk has room.
fn chunk_to_continue_in(edit store: Store, current: Chunk) -> Chunk {
  claim store.maps.keeps_changes(old store.maps)
  claim if succeeds and result != current and store.maps.changed.has(current) {
    store.maps.loaded(current) is some(map) and (map.room.records <= 0 or map.room.blocks <= 0)
  }

  if store.room(current).covers(room_to_continue) { return current }
  placement.choose(edit store, Need { room: room_to_continue })
}

// Moves a part's end toward `goal`, until its chunk or its record is full. Returns the new end.
fn extend(edit part: Record, edit map: FreeMap, goal: Size) -> Size {
  claim result == goal or map.room.blocks <= 0 or part.run_count() >= max_runs

  start = part.start()
  var owned = blocks_for(part.end() - start)
  wanted = blocks_for(goal - start)
  if owned < wanted and part.run_count() > 0 {
    last = part.run(part.run_count() - 1)
    added = map.take_at(last.end(), wanted - owned)
    part.set_run(part.run_count() - 1, Run { ..last, count: last.count + added })
    owned += added
  }

  while owned < wanted and map.room.blocks > 0 and part.run_count() < max_runs {
    run = map.take_run(wanted - owned, headroom: blocks_for(part.end()))
    part.push_run(run)
    owned += run.count
  }

  part.set_end(min(goal, start + owned * block_size))
  part.end()
}

fn Files.shrink(edit self, edit store: Store, head: Address, new_size: Size) {
  var last = @last_part(edit store, head)
  while last != head and part_at(edit store, last).start() >= new_size {
    chains.remove(edit store, last)
    _ = @index[head].pop()
    last = @last_part(edit store, head)
  }

  if last == head { @index.swap_remove(head) }
  store.change_part(last, (edit part, edit map) => shorten(edit part, edit map, new_size))
}

fn shorten(edit part: Record, edit map: FreeMap, end: Size) {
  var to_release = blocks_for(part.end() - part.start()) - blocks_for(end - part.start())
  while to_release > 0 {
    last = part.run(part.run_count() - 1)
    kept = Run { ..last, count: max(last.count - to_release, 0) }
    map.release_run(Run { first: kept.end(), count: last.count - kept.count })
    if kept.count > 0 { part.set_run(part.run_count() - 1, kept) } else { part.pop_run() }
    to_release -= last.count - kept.count
  }

  part.set_end(end)
}

// Fills the gap, if there's one, between a file's old end and `end`.
fn Files.write_zeros(edit self, edit store: Store, head: Address, old_end: Size, end: Size) {
  for offset in old_end..end by zeros.size {
    @overwrite(edit store, head, offset, zeros.first_items(end - offset), offset)
  }
}

// Writes in blocks that the file already has. Those from `old_end` on have nothing to keep.
fn Files.overwrite(
  edit self,
  edit store: Store,
  head: Address,
  offset: Size,
  bytes: [u8],
  old_end: Size,
) {
  var done = 0
  while done < bytes.size {
    from = offset + done
    Stretch { size, chunk, position } = @stretch(edit store, head, from, offset + bytes.size)
    blocks.write(edit store, chunk, position, bytes[done..done + size], old_end - from)
    done += size
  }
}

// Finds the first stretch of a range of a file's bytes.
fn Files.stretch(edit self, edit store: Store, head: Address, from: Size, to: Size) -> Stretch {
  at = @part_holding(edit store, head, from)
  part = part_at(edit store, at)
  var skipped = from - part.start()
  for index in 0..part.run_count() {
    run = part.run(index)
    if skipped < run.count * block_size {
      size = min(run.count * block_size - skipped, to - from)
      return Stretch { size, chunk: at.chunk, position: run.first * block_size + skipped }
    }

    skipped -= run.count * block_size
  }

  panic("a part's runs hold all of its bytes")
}

fn Files.last_part(edit self, edit store: Store, head: Address) -> Address {
  @part_holding(edit store, head, Size.largest())
}

// Returns the last part that starts at or before an offset.
inline fn Files.part_holding(edit self, edit store: Store, head: Address, offset: Size) -> Address {
  if store.get(head).next() is none { head } else { @search_parts(edit store, head, offset) }
}

fn Files.search_parts(edit self, edit store: Store, head: Address, offset: Size) -> Address {
  continuations = @index.get_or_insert_by(head, () => read_continuations(edit store, head))
  earlier = continuations.partition_point(continuation => continuation.start <= offset)
  if earlier == 0 { head } else { continuations[earlier - 1].at }
}

fn read_continuations(edit store: Store, head: Address) -> List<Continuation> {
  var continuations = List<Continuation>(), last = head
  while chains.next(edit store, last) is some(at) {
    continuations.push(Continuation { at, start: part_at(edit store, at).start() })
    last = at
  }

  continuations
}

inline fn part_at(edit store: Store, at: Address) -> edit Record fails Problem {
  edit part = store.get(at)
  if not part.is_file() { fail Problem.is_a_directory }
  part
}
