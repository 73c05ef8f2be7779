// All of a chunk's slots as they are on the disk, which both recovery and a repair start from.

import ../device { block_size }
import ./chunks { BlockWrite, Chunks }
import ./layout { Chunk }
import ./raw_reads { read_record_blocks }
import ./record { Address, Record, Run, Slot }
import ./sealed
import ./slots

pub data ChunkSlots {
  chunk: Chunk,
  blocks: List<u8>,

  // The committed record in each slot. One that can't be read is free here.
  records: List<Record>,
  unreadable: List<Slot>,
}

pub fn ChunkSlots.read(disk: Chunks, chunk: Chunk) -> ChunkSlots {
  claim succeeds or fails :device_failed
  claim read_record_blocks.calls.size == 1
  claim if succeeds {
    result.chunk == chunk and result.records.size == disk.layout.shape.records
  }

  claim if succeeds { are_decoded(result.records, chunk) }

  blocks = read_record_blocks(disk, chunk)
  var records = List<Record>(), unreadable = List<Slot>()
  records.reserve(disk.layout.shape.records)
  for block in blocks.chunks(block_size) {
    invariant are_decoded(records, chunk)

    committed = slots.decode(block, disk.commits, disk.layout, chunk) catch _ {
      unreadable.push(u16(records.size))
      Record.free()
    }

    records.push(committed)
  }

  ChunkSlots { chunk, blocks, records, unreadable }
}

// Each record came from one of the chunk's slots.
spec fn are_decoded(records: [Record], chunk: Chunk) -> Bool {
  every kept in records {
    kept.is_free()
      or any slots.decode(_, _, _, home) returned found { home == chunk and found == kept }
  }
}

// Visits the address in each pointer of each record.
pub inline fn ChunkSlots.each_target(self, visit: fn(Address)) {
  for kept in @records {
    if kept.is_free() { continue }
    for pointer in pointers_of(kept, @chunk) { visit(pointer else continue) }
  }
}

// Returns whether one of those targets is a slot of this chunk that's all zeros, and so has lost
// its record. Only a chunk's own pointers show that. Another's may be left over from before the
// whole chunk was wiped and used again.
pub inline fn ChunkSlots.is_wiped(self, target: Address) -> Bool {
  target.chunk == @chunk and @records[target.slot].is_free() and @block(target.slot) == sealed.blank
}

// Returns the slots whose new versions don't count yet.
pub fn ChunkSlots.uncommitted(self, disk: Chunks) -> List<Slot> {
  var found = List<Slot>()
  for slot in 0..@records.size {
    if not slots.is_committed(@block(slot), disk.commits) { found.push(u16(slot)) }
  }

  found
}

// Returns the writes that drop those versions. If one stayed, the next commit would make it count.
pub fn ChunkSlots.rollbacks(self, disk: Chunks) -> List<BlockWrite> {
  @uncommitted(disk)
    .filter(slot => sealed.is_intact(@block(slot)))
    .map(slot => BlockWrite { number: slot, block: slots.roll_back(@block(slot), disk.commits) })
}

// Returns the runs of the parts that the latest commit shredded.
pub fn ChunkSlots.shredded_runs(self, disk: Chunks) -> List<Run> {
  var runs = List<Run>()
  for block in @blocks.chunks(block_size) {
    if slots.shredded_part(block, disk.commits, disk.layout) is some(part) {
      runs.append(part.runs())
    }
  }

  runs
}

inline fn ChunkSlots.block(self, slot: Size) -> [u8] { @blocks.chunk(slot, block_size) }

pub fn pointers_of(from: Record, chunk: Chunk) -> [Address?; 4] {
  directory: Address? = if from.is_name() {
    Address { chunk, slot: from.directory_slot() }
  } else {
    none
  }

  [from.previous(), from.next(), from.head(), directory]
}
