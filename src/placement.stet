// Chooses a chunk for each new record, so as to keep crossings rare.

import ./free_map { Room }
import ./layout { Chunk, Layout, Shape }
import ./need { Need }
import ./problem { Problem }
import ./store { Store }

// Once a search has a chunk that would do, it looks at this many more in hope of a roomy one.
const patience = 16

// New files leave the last eighth of a chunk alone if they can, so that the files already there can
// grow and be linked without crossing.
pub fn is_roomy(room: Room, shape: Shape) -> Bool {
  room.records > shape.records / 8 and room.blocks > shape.data_blocks / 8
}

// The best of the chunks that a search has looked at.
type Choice {
  best: Chunk? = none,
  most_blocks: Int = -1,
  looks_left: Int = patience,
  is_final: Bool = false,
}

// Returns a chunk that has what's needed. That's the first preferred one that's roomy, or the next
// roomy one on the disk, or else the one with the most free blocks of those that it looked at.
pub fn choose(edit store: Store, need: Need, preferred: [Chunk] = []) -> Chunk {
  claim store.maps.keeps_changes(old store.maps)

  var choice = Choice {}
  for chunk in preferred {
    choice.consider(chunk, store.room(chunk), need, store.chunks.layout.shape)
    if choice.is_final { break }
  }

  if not choice.is_final { choice.search_disk(edit store, need) }
  chosen = choice.best else fail Problem.no_space
  if not preferred.has(chosen) { store.chunks.search_from = chosen }
  chosen
}

// Goes once around the disk, from where the last search found room. Until it has a chunk that would
// do, it skips those that are known to be short.
fn Choice.search_disk(edit self, edit store: Store, need: Need) {
  claim store.maps.keeps_changes(old store.maps)

  Layout { shape, chunk_count } = store.chunks.layout
  var passed = 0
  while passed < chunk_count and not @is_final {
    chunk: Chunk = (store.chunks.search_from + passed) % chunk_count
    room = store.room(chunk)
    @consider(chunk, room, need, shape)
    if @best is none {
      store.shortlists.note_shortage(chunk, room)
      passed += min(need.next_hope(edit store.shortlists, chunk + 1), chunk_count) - chunk
    } else {
      passed += 1
    }
  }
}

inline fn Choice.consider(edit self, chunk: Chunk, room: Room, need: Need, shape: Shape) {
  if room.covers(need.room_in(chunk)) {
    if is_roomy(room, shape) {
      (@best, @is_final) = (chunk, true)
      return
    }

    if room.blocks > @most_blocks { (@best, @most_blocks) = (chunk, room.blocks) }
  }

  if @best is not none { @looks_left -= 1 }
  @is_final = @looks_left < 0
}
