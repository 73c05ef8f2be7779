// Lets placement skip the chunks that it has found short of room, until they gain some.
//
// For each need there's a list of the chunks that may meet it. A directory needs less in the chunks
// that it already reaches, so it has lists of its own for those. A list may have chunks that won't
// do, but it never lacks one that would.

import sorted { SortedMap }
import ./free_map { Room }
import ./layout { Chunk, max_chunks }
import ./record { Address }

// Each run of consecutive chunks has an entry, from its last chunk to its first.
type Shortlist { runs: SortedMap<Chunk, Chunk> = SortedMap.new() }

// The head of a directory, or none for the whole volume.
type Scope = Address?

// A chunk has no more than `room`, and has been struck from these lists because of that.
type Shortage { room: Room, struck_from: List<(Scope, Room)> = [] }

pub type Shortlists {
  lists: Map<Scope, Map<Room, Shortlist>> = Map(),
  shortages: Map<Chunk, Shortage> = Map(),
}

pub fn Shortlists.new() -> Shortlists { Shortlists {} }

// Returns the first chunk from `start` on that may meet a need, or `max_chunks` if none does.
pub fn Shortlists.next(edit self, need: Room, start: Size) -> Size {
  @search(none, need, start, () => {
    var all = Shortlist {}
    _ = all.runs.put(max_chunks - 1, 0)
    all
  })
}

// Does the same among the chunks that a directory reaches. It only calls `reached` for a new list.
pub fn Shortlists.next_in(
  edit self,
  directory: Address,
  need: Room,
  start: Size,
  reached: fn() -> List<Chunk>,
) -> Size {
  @search(directory, need, start, () => {
    var own = Shortlist {}
    for chunk in reached() { own.add(chunk) }
    own
  })
}

pub fn Shortlists.note_shortage(edit self, chunk: Chunk, room: Room) {
  @shortages.get_or_insert(chunk, Shortage { room }).room = room
}

// This has to be called whenever a chunk gains a free record or a free block.
pub fn Shortlists.note_gain(edit self, chunk: Chunk) {
  shortage = @shortages.swap_remove(chunk) else return
  for (scope, need) in shortage.struck_from { @lists[scope][need].add(chunk) }
}

// This has to be called once a directory has gained or lost a continuation.
pub fn Shortlists.note_reach(edit self, directory: Address, chunk: Chunk, does_reach: Bool) {
  edit own = @lists.get(directory) else return
  for _, edit list in own {
    if does_reach { list.add(chunk) } else { list.remove(chunk) }
  }
}

// A chunk that's passed over is struck from the list, so that no later search pays for it.
fn Shortlists.search(
  edit self,
  scope: Scope,
  need: Room,
  start: Size,
  new_list: fn() -> Shortlist,
) -> Size {
  edit list = @lists.get_or_insert(scope, Map()).get_or_insert_by(need, new_list)
  loop {
    chunk = list.first_from(start) else return max_chunks
    edit shortage = @shortages.get(chunk) else return chunk
    if shortage.room.covers(need) { return chunk }

    list.remove(chunk)
    shortage.struck_from.push((scope, need))
  }
}

// Returns the first and last chunks of the first run that doesn't end before a chunk.
fn Shortlist.run_from(self, chunk: Chunk) -> (Chunk, Chunk)? {
  var later = @runs.iter().at_least(chunk)
  run = try later.next()
  (run.value, run.key)
}

fn Shortlist.first_from(self, start: Size) -> Chunk? {
  chunk = try Chunk.of(start)
  max(chunk, (try @run_from(chunk)).0)
}

fn Shortlist.add(edit self, chunk: Chunk) {
  if @first_from(chunk) != chunk { _ = @runs.put(chunk, chunk) }
}

fn Shortlist.remove(edit self, chunk: Chunk) {
  (first, last) = @run_from(chunk) else return
  if chunk < first { return }

  _ = if chunk < last { @runs.put(last, chunk + 1) } else { @runs.remove(last) }
  if first < chunk { _ = @runs.put(chunk - 1, first) }
}
