// The parts of files that have been cut short in the middle of a block since the last commit. A
// crash would bring back the rest of that block, so it has to be left alone until a sync.

import ../device { block_size }
import ./chunks { Chunks }
import ./raw_reads { read_slot }
import ./record { Address }

pub type CutParts { parts: Set<Address> = Set() }

pub fn CutParts.new() -> CutParts { CutParts {} }

// Notes that a part now ends at `end`.
pub fn CutParts.note_cut(edit self, disk: Chunks, at: Address, end: Size) {
  if end % block_size == 0 {
    @parts.swap_remove(at)
    return
  }

  committed = read_slot(disk, at)
  if committed.is_file() and committed.end() > end { @parts.add(at) }
}

pub fn CutParts.has(self, at: Address) -> Bool { @parts.has(at) }

pub fn CutParts.note_commit(edit self) { @parts.clear() }
