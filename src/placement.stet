// Chooses a chunk for each new record, so as to keep crossings rare.

import ./free_map { Room }
import ./layout { Chunk, Shape }
import ./problem { Problem }
import ./shortlists { Shortlists }
import ./store { Store }

// Once a search has a chunk that would do, it looks at this many more in hope of a roomy one.
const patience = 16

// New files leave the last eighth of a chunk alone if they can, so that the files already there can
// grow and be linked without crossing.
pub fn is_roomy(room: Room, shape: Shape) -> Bool {
  room.records > shape.records / 8 and room.blocks > shape.data_blocks / 8
}

// Returns a chunk that has what's needed. That's the first preferred one that's roomy, or the next
// roomy one on the disk, or else the one with the most free blocks of those that it looked at.
// Given a chunk, `next_hope` returns it or a later one, passing over only those that won't do.
pub fn choose(
  edit store: Store,
  preferred: [Chunk],
  need_in: fn(Chunk) -> Room,
  next_hope: fn(edit Shortlists, Size) -> Size,
) -> Chunk {
  claim store.maps.keeps_changes(old store.maps)

  shape = store.chunks.layout.shape
  chunk_count = store.chunks.layout.chunk_count
  var best: Chunk? = none, most_blocks = -1, looks_left = patience, step = 0
  while step < preferred.size + chunk_count {
    is_preferred = step < preferred.size
    chunk: Chunk = if is_preferred {
      preferred[step]
    } else {
      (store.chunks.search_from + step - preferred.size) % chunk_count
    }

    room = store.room(chunk)
    if room.covers(need_in(chunk)) {
      if is_roomy(room, shape) {
        best = chunk
        break
      }

      if room.blocks > most_blocks { (best, most_blocks) = (chunk, room.blocks) }
    }

    if best is not none { looks_left -= 1 }
    if looks_left < 0 { break }

    if best is none and not is_preferred {
      store.shortlists.note_shortage(chunk, room)
      step += min(next_hope(edit store.shortlists, chunk + 1), chunk_count) - chunk
    } else {
      step += 1
    }
  }

  chosen = best else fail Problem.no_space
  if not preferred.has(chosen) { store.chunks.search_from = chosen }
  chosen
}

// Chooses a chunk for something that has no place of its own, and needs at least `least` anywhere.
pub fn choose_anywhere(edit store: Store, least: Room, need_in: fn(Chunk) -> Room) -> Chunk {
  claim store.maps.keeps_changes(old store.maps)

  choose(edit store, [], need_in, (edit lists, start) => lists.next(least, start))
}
