// All of a chunk's slots as they are on the disk, which both recovery and a repair start from.

import ../device { block_size }
import ./chunks { BlockWrite, Chunks }
import ./layout { Chunk }
import ./raw_reads { read_record_blocks }
import ./record { Address, Record, Run, Slot }
import ./sealed
import ./slots

pub data ChunkSlots {
  chunk: Chunk,
  blocks: List<u8>,

  // The committed record in each slot. One that can't be read is free here.
  records: List<Record>,
  unreadable: List<Slot>,

  // The slots whose new versions don't count yet.
  uncommitted: List<Slot>,

  // The parts that the latest commit shredded.
  shredded: List<Record>,
}

// Each block is looked at just once, since a chunk's slots are too many for the processor's cache.
pub fn ChunkSlots.read(disk: Chunks, chunk: Chunk) -> ChunkSlots {
  claim succeeds or fails :device_failed
  claim read_record_blocks.calls.size == 1
  claim if succeeds {
    result.chunk == chunk and result.records.size == disk.layout.shape.records
  }

  claim if succeeds { are_decoded(result.records, chunk) }

  blocks = read_record_blocks(disk, chunk)
  var records = List<Record>(), shredded = List<Record>()
  var unreadable = List<Slot>(), uncommitted = List<Slot>()
  records.reserve(disk.layout.shape.records)
  for block in blocks.chunks(block_size) {
    slot = u16(records.size)
    committed = slots.decode(block, disk.commits, disk.layout, chunk) catch _ {
      unreadable.push(slot)
      Record.free()
    }

    records.push(committed)
    if not slots.is_committed(block, disk.commits) { uncommitted.push(slot) }
    if slots.shredded_part(block, disk.commits, disk.layout) is some(part) { shredded.push(part) }
  }

  ChunkSlots { chunk, blocks, records, unreadable, uncommitted, shredded }
}

// Each record came from one of the chunk's slots.
spec fn are_decoded(records: [Record], chunk: Chunk) -> Bool {
  every kept in records {
    kept.is_free()
      or any slots.decode(_, _, _, home) returned found { home == chunk and found == kept }
  }
}

// Visits each slot that a chunk's records point to.
pub inline fn each_target(chunk: Chunk, records: [Record], visit: fn(Address)) {
  for kept in records {
    if kept.is_free() { continue }

    if kept.previous() is some(previous) { visit(previous) }
    if kept.next() is some(next) { visit(next) }
    visit(kept.head())
    if kept.is_name() { visit(Address { chunk, slot: kept.directory_slot() }) }
  }
}

// Returns whether a target of this chunk's records is one of its own slots that's all zeros, and so
// has lost its record. Only a chunk's own pointers show that. Another's may be left over from
// before the whole chunk was wiped and used again.
pub inline fn ChunkSlots.is_wiped(self, target: Address) -> Bool {
  target.chunk == @chunk and @records[target.slot].is_free() and @block(target.slot) == sealed.blank
}

// Returns the writes that drop the uncommitted versions, which the next commit would make count.
pub fn ChunkSlots.rollbacks(self, disk: Chunks) -> List<BlockWrite> {
  @uncommitted
    .filter(slot => sealed.is_intact(@block(slot)))
    .map(slot => BlockWrite { number: slot, block: slots.roll_back(@block(slot), disk.commits) })
}

pub fn ChunkSlots.shredded_runs(self) -> List<Run> { @shredded.flat_map(part => part.runs()) }

inline fn ChunkSlots.block(self, slot: Size) -> [u8] { @blocks.chunk(slot, block_size) }
