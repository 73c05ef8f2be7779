// The records as a repair will leave them. Nothing here touches the disk.

import ../layout { Chunk }
import ../problem { Problem }
import ../record { Address, Record, Slot }
import ./scan { Scan }

pub type Draft {
  pub readonly scan: read Scan,

  // What's to be written in each slot that changes, which may be a free record.
  pub readonly changes: Map<Address, Record> = Map(),
  pub damaged: Set<Chunk>,

  // How many records each chunk has. One that hasn't been read is taken to have none.
  counts: Map<Chunk, Int>,

  // No slot of a chunk before this one is free.
  slot_cursors: Map<Chunk, Slot> = Map(),
}

// Looks for free records in the chunks that have been read, and then in the others. It never goes
// back to a chunk that had too few.
pub type RoomSearch { known: List<Chunk>, passed: Size = 0 }

// Starts with the bad slots cleared.
pub fn Draft.new(found: Scan) -> Draft {
  var draft = Draft { scan: found, damaged: Set.of(found.bad_maps), counts: found.counts }
  for at in found.bad_slots {
    draft.changes[at] = found.records.get(at) else Record.free()
    draft.damaged.add(at.chunk)
  }

  draft
}

pub fn Draft.has(self, at: Address) -> Bool {
  if @changes.get(at) is some(changed) { not changed.is_free() } else { @scan.records.has(at) }
}

pub fn Draft.get(self, at: Address) -> read Record { @changes.get(at) else @scan.records[at] }

pub fn Draft.free_records(self, chunk: Chunk) -> Int {
  @scan.layout.shape.records - (@counts.get(chunk) else 0)
}

pub fn Draft.put(edit self, at: Address, take added: Record) {
  if not @has(at) { @counts.get_or_insert(at.chunk, 0) += 1 }
  @changes[at] = added
}

// Puts a record in a chunk's first free slot.
pub fn Draft.add(edit self, chunk: Chunk, take added: Record) -> Address {
  require @free_records(chunk) > 0
  claim not (old self).has(result)

  var at = Address { chunk, slot: @slot_cursors.get(chunk) else 0 }
  while @has(at) { at.slot += 1 }
  @slot_cursors[chunk] = at.slot
  @put(at, added)
  at
}

pub fn Draft.remove(edit self, at: Address) {
  require @has(at)

  @counts[at.chunk] -= 1
  @slot_cursors.swap_remove(at.chunk)
  @changes[at] = Record.free()
}

pub fn RoomSearch.new(within: Draft) -> RoomSearch { RoomSearch { known: within.scan.chunks() } }

// Returns a chunk that has as many free records as are needed there.
pub fn RoomSearch.choose(
  edit self,
  within: Draft,
  preferred: Chunk,
  need_in: fn(Chunk) -> Int,
) -> Chunk {
  if within.free_records(preferred) >= need_in(preferred) { return preferred }

  while @passed < @known.size + within.scan.layout.chunk_count {
    chunk = @known.get(@passed) else Chunk(@passed - @known.size)
    if within.free_records(chunk) >= need_in(chunk) { return chunk }
    @passed += 1
  }

  fail Problem.no_space
}
