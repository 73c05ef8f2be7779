// Finds the names that belong to a part of a directory. Nothing on the disk lists them, so a chunk
// is searched once, for all of the directories that reach it.
//
// What's found isn't kept up to date. It's only used to index a directory, and a directory's names
// can't change until it has been indexed.

import ./layout { Chunk }
import ./problem { Problem }
import ./record { Address, Slot }
import ./store { Store }

// Once the searched chunks have this many slots, they're all forgotten.
const remembered_slots = 1 << 24

// Each slot leads to another, in a ring from a directory's part through its names and back.
type Rings = List<Slot>

pub type NameFinder { searched: Map<Chunk, Rings> = Map() }

pub fn NameFinder.new() -> NameFinder { NameFinder {} }

// Visits each name of a part. On a damaged volume, it may visit other directories' names too.
pub fn NameFinder.each_candidate(
  edit self,
  edit store: Store,
  part: Address,
  visit: fn(edit Store, Address) fails Problem,
) {
  if @searched.size * store.chunks.layout.shape.records > remembered_slots { @searched.clear() }

  rings = @searched.get_or_insert_by(part.chunk, () => search(edit store, part.chunk))
  var slot = rings[part.slot]
  while slot != part.slot {
    visit(edit store, Address { chunk: part.chunk, slot })
    slot = rings[slot]
  }
}

// A new directory may have the slot of something that was there when its chunk was searched.
pub fn NameFinder.note_new_directory(edit self, head: Address) {
  if edit @searched.get(head.chunk) is some(rings) { rings[head.slot] = head.slot }
}

fn search(edit store: Store, chunk: Chunk) -> Rings {
  var rings = List.filled_by(store.chunks.layout.shape.records, slot => u16(slot))
  store.each_record(chunk, (slot, found) => {
    if found.is_name() {
      rings[slot] = rings[found.directory_slot()]
      rings[found.directory_slot()] = slot
    }
  })

  rings
}
