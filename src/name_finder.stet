// Finds the names that belong to a part of a directory. Nothing on the disk lists them, so a chunk
// is searched once, for all of the directories that reach it.
//
// What's found isn't kept up to date. It's only used to index a directory, and a directory's names
// can't change until it has been indexed.

import ./layout { Chunk }
import ./positions { Positions }
import ./problem { Problem }
import ./record { Address, Slot }
import ./store { Store }

// Each slot leads to another, in a ring from a directory's part through its names and back. The
// list ends with the last slot that's in such a ring, so a chunk of a few large files takes little
// memory.
type Rings = List<Slot>

pub type NameFinder { searched: List<Rings> = [], positions: Positions = Positions() }
  // A chunk that has been searched stays so, however many others are.
  claim every method {
    every chunk: Chunk {
      if (old self).has_searched(chunk) { @has_searched(chunk) }
    }
  }

spec fn NameFinder.has_searched(self, chunk: Chunk) -> Bool { @positions.get(chunk) is not none }

pub fn NameFinder.new() -> NameFinder { NameFinder {} }

// Visits each name of a part. On a damaged volume, it may visit other directories' names too.
pub inline fn NameFinder.each_candidate(
  edit self,
  edit store: Store,
  part: Address,
  visit: fn(edit Store, Address) fails Problem,
) {
  position = @positions.get(part.chunk) else @search(edit store, part.chunk)
  rings = @searched[position]
  var slot = rings.get(part.slot) else return
  while slot != part.slot {
    visit(edit store, Address { chunk: part.chunk, slot })
    slot = rings[slot]
  }
}

pub inline fn NameFinder.prefetch(self, part: Address) {
  if @positions.get(part.chunk) is some(position) { @searched[position].prefetch(part.slot) }
}

// A new directory may have the slot of something that was there when its chunk was searched.
pub fn NameFinder.note_new_directory(edit self, head: Address) {
  edit rings = @searched[@positions.get(head.chunk) else return]
  if head.slot < rings.size { rings[head.slot] = head.slot }
}

// Returns the position of the chunk's rings.
fn NameFinder.search(edit self, edit store: Store, chunk: Chunk) -> Size {
  // No chunk is searched twice, unless its search failed.
  proved require not @has_searched(chunk)
  claim if succeeds { @has_searched(chunk) }

  var rings = Rings()
  store.each_record(chunk, (slot, found) => {
    if found.is_name() {
      while rings.size <= max(slot, found.directory_slot()) { rings.push(u16(rings.size)) }
      rings[slot] = rings[found.directory_slot()]
      rings[found.directory_slot()] = slot
    }
  })

  @searched.push(rings)
  @positions.add(chunk)
}
