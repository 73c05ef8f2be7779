// The records as a repair will leave them. Nothing here touches the disk.

import ../layout { Chunk }
import ../record { Address, Record }
import ./scan { Scan }

pub type Draft {
  pub readonly scan: read Scan,

  // What's to be written in each slot that changes, which may be a free record.
  pub readonly changes: Map<Address, Record> = Map(),
  pub damaged: Set<Chunk>,
}

// Starts with the bad slots cleared.
pub fn Draft.new(found: Scan) -> Draft {
  var draft = Draft { scan: found, damaged: Set.of(found.bad_maps) }
  for at in found.bad_slots {
    draft.changes[at] = found.records.get(at) else Record.free()
    draft.damaged.add(at.chunk)
  }

  draft
}

pub fn Draft.has(self, at: Address) -> Bool {
  if @changes.get(at) is some(changed) { not changed.is_free() } else { @scan.records.has(at) }
}

pub fn Draft.get(self, at: Address) -> read Record { @changes.get(at) else @scan.records[at] }

pub fn Draft.put(edit self, at: Address, take added: Record) { @changes[at] = added }

pub fn Draft.remove(edit self, at: Address) { @put(at, Record.free()) }
