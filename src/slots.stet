// How a record is stored in its slot:
//
//   commit number (8 bytes) | new version (248) | old version (248) | checksum
//
// The new version only counts once the root block has reached that commit. So the slots that a sync
// writes, in however many chunks, all change together.
//
// If the old version is a part of a file that was shredded, its last byte is a mark that says so.

import ../device { block_size }
import ./layout { Chunk, Layout }
import ./problem { Problem }
import ./record { Record, record_size }
import ./sealed { Block }

// How many slots are read or encoded together.
pub const slots_per_batch = 16

const new_at = 8
const old_at = new_at + record_size

// No file's record reaches this byte.
const mark_at = old_at + record_size - 1

spec fn holds(block: [u8], commit: Size, before: Record, after: Record) -> Bool {
  block.size == block_size
    and block.load_le64(0) == commit
    and (every at in 0..record_size { block[new_at + at] == after.byte(at) })
    and (every at in 0..record_size { block[old_at + at] == before.byte(at) })
}

// Returns a slot that holds `before` until the given commit, and `after` from then on.
pub fn encode(commit: Size, before: Record, after: Record) -> Block {
  claim holds(result, commit, before, after) and sealed.is_intact(result)

  var block = sealed.blank
  lay_out(commit, before, after, edit block)
  sealed.seal(edit block)
  block
}

// Fills in a blank block as `encode` does, apart from its checksum.
pub inline fn lay_out(commit: Size, before: Record, after: Record, edit block: [u8]) {
  require block.size == block_size
  claim if old block == sealed.blank { holds(block, commit, before, after) }

  block.store_le64(0, u64(commit))
  after.encode(edit block[new_at..])
  before.encode(edit block[old_at..])
}

// Marks the old version of a slot that isn't sealed yet.
pub fn mark_shredded(edit block: [u8]) { block[mark_at] = 1 }

// Returns the part that the latest commit shredded in a slot, if any. A wipe ends with a commit of
// its own, so the blocks of any earlier part may be another file's by now.
pub fn shredded_part(block: [u8], commits: Size, within: Layout) -> Record? {
  require block.size == block_size
  claim if result is not none { block.load_le64(0) == commits }

  if block[mark_at] == 0 or block.load_le64(0) != commits or not sealed.is_intact(block) {
    return none
  }

  part = try Record.decode(block[old_at..][..record_size], within)
  if part.is_file() { part } else { none }
}

pub fn is_committed(block: [u8], commits: Size) -> Bool { block.load_le64(0) <= commits }

// Returns a slot with only its old version, as that was written, even if it's no valid record.
pub fn roll_back(block: [u8], commits: Size) -> Block {
  require block.size == block_size
  claim result.load_le64(0) == commits and sealed.is_intact(result)
  claim every at in 0..record_size { result[new_at + at] == block[old_at + at] }

  var restored = sealed.blank
  restored.store_le64(0, u64(commits))
  restored[new_at..old_at].copy_from(block[old_at..][..record_size])
  sealed.seal(edit restored)
  restored
}

// Returns the committed record in one of a chunk's slots, which may be free.
pub fn decode(block: [u8], commits: Size, within: Layout, chunk: Chunk) -> Record {
  require block.size == block_size

  if not sealed.is_intact(block) { fail Problem.damaged_chunk(chunk) }
  at = if is_committed(block, commits) { new_at } else { old_at }
  Record.decode(block[at..at + record_size], within) else fail Problem.damaged_chunk(chunk)
}

// If a slot reads back at all, it's as the old record until its commit, and then as the new one.
pub proof fn changes_at_its_commit(
  commit: Size,
  before: Record,
  after: Record,
  commits: Size,
  within: Layout,
  chunk: Chunk,
) {
  spec expected = if commit <= commits { after } else { before }
  claim if decode(encode(commit, before, after), commits, within, chunk) returns found {
    found.is_free() == expected.is_free() and (found.is_free() or found.matches(expected))
  }
}

// If a slot that was rolled back reads at all, it's as its old record, whatever is committed later.
pub proof fn stays_rolled_back(
  commit: Size,
  before: Record,
  after: Record,
  commits: Size,
  later: Size,
  within: Layout,
  chunk: Chunk,
) {
  require commits <= later
  claim if decode(
    roll_back(encode(commit, before, after), commits),
    later,
    within,
    chunk,
  ) returns found {
    found.is_free() == before.is_free() and (found.is_free() or found.matches(before))
  }
}

// A bad slot that a repair has written still can't be read before the commit, or once rolled back.
pub proof fn stays_bad(
  commit: Size,
  after: Record,
  commits: Size,
  later: Size,
  within: Layout,
  chunk: Chunk,
) {
  require commits < commit and commits <= later
  claim decode(encode(commit, Record.invalid(), after), commits, within, chunk) fails _
  claim decode(
    roll_back(encode(commit, Record.invalid(), after), commits),
    later,
    within,
    chunk,
  ) fails _
}
