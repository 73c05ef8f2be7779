// The records as a repair will leave them. Nothing here touches the disk.

import ../layout { Chunk }
import ../record { Address, Record }
import ./scan { Scan }

pub type Draft {
  pub readonly scan: read Scan,

  // What's to be written in each slot that changes, which may be a free record.
  pub readonly changes: Map<Address, Record> = Map(),
  pub damaged: Set<Chunk>,
}

// Starts with the bad slots cleared.
pub fn Draft.new(found: Scan) -> Draft {
  var draft = Draft { scan: found, damaged: Set.of(found.bad_maps) }
  for at in found.bad_slots {
    draft.changes[at] = found.records.get(at) else Record.free()
    draft.damaged.add(at.chunk)
  }

  draft
}
