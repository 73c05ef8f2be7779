// The records that a chunk holds, and how they join up.
//
// Each file or directory is one chain of records that point both ways:
//
//   name <-> … <-> name <-> head <-> continuation <-> … <-> continuation
//
// The head and its continuations are the file's *parts*. Neighbors that are in different chunks
// make a *crossing*. All else that a record refers to, its data blocks or its directory, is in its
// own chunk. So a chunk can be checked from its own records and their neighbors alone.

import chunkfs/device { block_size }
import /src/layout { Chunk }

// These are what fits in a record.
pub const max_name_size = 226
pub const max_runs = 26

// The block of its chunk that a record is in.
pub type Slot = u16

pub data Address { chunk: Chunk, slot: Slot }

// The head of the root directory, which alone has no name.
pub const root = Address { chunk: 0, slot: 0 }

// Consecutive blocks of one chunk.
pub data Run { first: Size, count: Size }

pub fn Run.end(self) -> Size { @first + @count }

// A file's bytes from `start` up to `end`, and the blocks that hold them.
pub data Span { start: Size = 0, end: Size = 0, runs: List<Run> = [] }

// An entry in a directory. `directory` is the part of that directory that's in the name's own
// chunk.
pub data Name { directory: Slot, text: Text }

pub type Body = name(Name) | directory | file(Span)

pub data Record {
  // The head of this record's chain, which identifies the file.
  head: Address,
  previous: Address? = none,
  next: Address? = none,
  body: Body,
}

// Returns whether two records point at each other, and may stand in that order in one chain.
pub fn are_joined(left_at: Address, left: Record, right_at: Address, right: Record) -> Bool {
  if left.next != right_at or right.previous != left_at or left.head != right.head { return false }

  is_head = right_at == right.head
  match left.body {
    :name(_) => (right.body is :name(_)) != is_head
    :directory => right.body is :directory and not is_head
    :file(earlier) => right.body is :file(later) and earlier.end == later.start and not is_head
  }
}

pub fn Record.is_head(self, at: Address) -> Bool {
  at == @head and (@body is :directory or (@body is :file(span) and span.start == 0))
}

// Returns whether a record has the neighbors that its kind needs.
pub fn Record.is_attached(self, at: Address) -> Bool {
  match @body {
    :name(_) => @next is not none and at != @head
    :directory => if at == root { @previous is none and at == @head } else { @previous is not none }
    :file(span) => @previous is not none and (at != @head or span.start == 0)
  }
}

// Returns how many blocks it takes to hold this many bytes.
pub fn blocks_for(bytes: Size) -> Size { bytes.ceil_div(block_size) }
