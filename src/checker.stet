// Checks chunks: the dirty ones after a crash, or all of them on request.

import ../device { Device, block_size }
import ./chunk_slots { ChunkSlots }
import ./chunks { BlockWrite, Chunks }
import ./evidence { Evidence }
import ./free_map { FreeMap, Room }
import ./layout { Chunk }
import ./problem { Problem }
import ./raw_reads { read_map_blocks, read_record_blocks, read_slot }
import ./record { Address, Record, Run, Slot, are_joined, has_block, root }
import ./sealed { Block }
import ./slots
import ./wipe { wipe }

// What a mount did to recover from a crash.
pub data Recovery {
  dirty_chunks: List<Chunk> = [],

  // Where it met damage, in order. It only looks in the dirty chunks and at their far ends.
  damaged_chunks: List<Chunk> = [],

  // How many pointers led out of the dirty chunks. Each costs one block's read.
  far_ends_read: Int = 0,

  // How many records were rolled back, and blocks of free maps rebuilt.
  blocks_repaired: Int = 0,
}

// Once the package is installed, a record that holds lists doesn't print without this.
pub Recovery is Shown {
  fn text(self) -> Text {
    "Recovery \{ dirty_chunks: {@dirty_chunks}, damaged_chunks: {@damaged_chunks}, "
      + "far_ends_read: {@far_ends_read}, blocks_repaired: {@blocks_repaired} }"
  }
}

// What a check of every chunk counted.
pub data Survey { chunks: Int, crossings: Int = 0, free_records: Int = 0, free_blocks: Int = 0 }

type Findings {
  rollbacks: List<BlockWrite>,

  // These three are for the map of the records that can be read.
  map_repairs: List<BlockWrite>,
  room: Room,
  to_wipe: List<Run>,

  evidence: Evidence,
  far_ends: Int,

  // What its records point to in the other dirty chunks.
  dirty_targets: List<Address>,
}

// Returns each dirty chunk to how it was at the last commit, wipes what that commit shredded, and
// then clears the flags. If that's cut short, the flags are still set, and it can simply be run
// again. A bad record is left as it is.
pub fn recover(edit disk: Chunks) -> Recovery {
  // Only dirty chunks are written, and only they and their far ends are read.
  claim before Chunks.write(_, chunk) { (old disk.dirty).has(chunk) }
  claim before inspect(_, chunk) { (old disk.dirty).has(chunk) }
  claim never uses Chunks.read except [inspect]
  claim never uses Device except [Chunks.read, Chunks.write, Chunks.commit]

  // No flag is cleared until every dirty chunk has been checked.
  claim before Chunks.commit(_) {
    every chunk in old disk.dirty { inspect(chunk: chunk) returned _ }
  }

  claim if succeeds { disk.dirty.is_empty() }

  // No damage stops it.
  claim succeeds or fails :device_failed

  // Even if it fails, it reads a chunk's records and map once, and at most two far ends a record.
  spec count = old disk.dirty.size
  spec most_far_ends = 2 * old disk.layout.shape.records
  claim read_record_blocks.calls.size <= count and read_map_blocks.calls.size <= count
  claim read_slot.calls.size <= count * most_far_ends
  claim if succeeds {
    read_slot.calls.size == result.far_ends_read and result.dirty_chunks == (old disk.dirty).keys()
  }

  dirty_chunks = disk.dirty.keys()
  var inspected = List<Findings>(), far_ends_read = 0

  // Every volume has a root, even if no record points to it.
  var pointed_at = Map<Chunk, List<Slot>>.of_pairs([(root.chunk, [root.slot])])
  for done, chunk in dirty_chunks {
    invariant read_record_blocks.calls.size <= done and read_map_blocks.calls.size <= done
    invariant read_slot.calls.size == far_ends_read and far_ends_read <= done * most_far_ends

    findings = inspect(disk, chunk)
    for at in findings.dirty_targets { pointed_at.get_or_insert(at.chunk, []).push(at.slot) }
    far_ends_read += findings.far_ends
    inspected.push(findings)
  }

  // No map is written until now, since a later chunk may show that a bad slot is in use.
  var blocks_repaired = 0, damaged = Set<Chunk>()
  for index, chunk in dirty_chunks {
    edit findings = inspected[index]
    for slot in pointed_at.get(chunk) else [] { findings.evidence.note_pointer(slot) }
    damaged.extend(findings.evidence.damaged_chunks())
    repairs = findings.repairs()
    for repair in repairs { disk.write(chunk, repair.number, repair.block) }
    blocks_repaired += repairs.size
    wipe(edit disk, chunk, findings.to_wipe)
  }

  disk.commit()
  Recovery { dirty_chunks, damaged_chunks: damaged.keys().sorted(), far_ends_read, blocks_repaired }
}

fn Findings.repairs(self) -> List<BlockWrite> {
  held_back = @evidence.held_back_map() else return @rollbacks + @map_repairs
  @rollbacks + map_writes(held_back, (_, _) => true)
}

// Checks every chunk of a clean volume, none of which should need a repair.
pub fn survey(disk: Chunks) -> Survey {
  var totals = Survey { chunks: disk.layout.chunk_count }, far_ends = 0
  for chunk in 0..disk.layout.chunk_count {
    findings = inspect(disk, chunk)
    if findings.evidence.first_blamed is some(damaged) { fail Problem.damaged_chunk(damaged) }
    is_sound = findings.rollbacks.is_empty() and findings.map_repairs.is_empty()
    if not is_sound { fail Problem.damaged_chunk(chunk) }

    far_ends += findings.far_ends
    totals.free_records += findings.room.records
    totals.free_blocks += findings.room.blocks
  }

  // Each crossing was seen from both of its ends.
  Survey { ..totals, crossings: far_ends / 2 }
}

// Checks a chunk's committed records, and works out the writes that would undo its other ones.
fn inspect(disk: Chunks, chunk: Chunk) -> Findings {
  // A read outside this chunk is of one block, which a record of this chunk points to.
  claim before Chunks.read(_, other, slot, into) {
    other == chunk
      or (into.size == block_size and any slots.decode(_, _, _, home) returned found {
        home == chunk and points_to(found, other, slot)
      })
  }

  claim read_record_blocks.calls.size <= 1 and read_map_blocks.calls.size <= 1
  claim read_slot.calls.size <= 2 * disk.layout.shape.records
  claim if succeeds { read_slot.calls.size == result.far_ends }

  // No block is to be wiped that the rebuilt map has in use.
  claim if succeeds and not result.to_wipe.is_empty() {
    any FreeMap.of_records(_, _) returned found {
      found is some(map) and every block: Int {
        if has_block(result.to_wipe, block) { not map.is_used(block) }
      }
    }
  }

  claim succeeds or fails :device_failed

  shape = disk.layout.shape
  found = ChunkSlots.read(disk, chunk)
  records = found.records
  var evidence = Evidence(shape, found)
  var far_ends = 0, dirty_targets = List<Address>()
  prove records.size == shape.records
  for slot, checked in records {
    invariant read_slot.calls.size == far_ends and far_ends <= 2 * slot

    if checked.is_free() { continue }
    check_record(disk, records, Address { chunk, slot: u16(slot) }, checked, edit evidence)
    far_ends += Int(leaves(chunk, checked.previous())) + Int(leaves(chunk, checked.next()))
  }

  found.each_target(target => {
    if found.is_wiped(target) {
      evidence.note_wiped(target.slot)
    } else if target.chunk == chunk {
      evidence.note_pointer(target.slot)
    } else if disk.dirty.has(target.chunk) {
      dirty_targets.push(target)
    }
  })

  rebuilt = FreeMap.of_records(shape, records)
  stored = read_map_blocks(disk, chunk)
  evidence.note_map(stored, rebuilt)
  map_repairs = rebuilt.map(map => repairs_for(stored, map, evidence.is_damaged())) else []
  room = rebuilt?.room else Room {}
  to_wipe = rebuilt.map(map => map.unused_among(found.shredded_runs(disk))) else []
  rollbacks = found.rollbacks(disk)
  Findings { rollbacks, map_repairs, room, to_wipe, evidence, far_ends, dirty_targets }
}

spec fn points_to(from: Record, chunk: Chunk, slot: Int) -> Bool {
  (from.previous() is some(left) and left.chunk == chunk and left.slot == slot)
    or (from.next() is some(right) and right.chunk == chunk and right.slot == slot)
}

fn leaves(chunk: Chunk, pointer: Address?) -> Bool { pointer is some(to) and to.chunk != chunk }

// Checks that a record agrees with its neighbors, and a name with its directory. `records` are
// those of its own chunk.
fn check_record(
  disk: Chunks,
  records: [Record],
  at: Address,
  checked: Record,
  edit evidence: Evidence,
) {
  claim before Chunks.read(_, chunk, slot, into) {
    into.size == block_size and points_to(checked, chunk, slot)
  }

  spec far_ends = Int(leaves(at.chunk, checked.previous())) + Int(leaves(at.chunk, checked.next()))
  claim read_slot.calls.size <= far_ends
  claim if succeeds { read_slot.calls.size == far_ends }
  claim succeeds or fails :device_failed

  has_directory = not checked.is_name() or records[checked.directory_slot()].is_directory()
  if not has_directory or not checked.is_attached(at) { evidence.note_disagreement() }

  if checked.previous() is some(previous)
      and neighbor(disk, at.chunk, records, previous, edit evidence) is some(left)
      and not are_joined(previous, left, at, checked) {
    evidence.note_disagreement()
  }

  if checked.next() is some(next)
      and neighbor(disk, at.chunk, records, next, edit evidence) is some(right)
      and not are_joined(at, checked, next, right) {
    evidence.note_disagreement()
  }
}

// Returns the record that another points to, or else notes why not. A far end may be in a dirty
// chunk that hasn't been repaired yet. That's harmless, since only its committed version is read.
fn neighbor(
  disk: Chunks,
  chunk: Chunk,
  records: [Record],
  at: Address,
  edit evidence: Evidence,
) -> Record? {
  found = if at.chunk == chunk {
    records[at.slot]
  } else {
    read_slot(disk, at) catch :damaged_chunk(_) {
      evidence.note_unreadable_neighbor(at.chunk)
      return none
    }
  }

  if not found.is_free() { return found }
  evidence.note_missing_neighbor(at.chunk)
  none
}

// Returns the writes that would turn the stored map into the rebuilt one. A damaged chunk's is left
// with no blank block, since its records couldn't bear that out when it's next read.
pub fn repairs_for(stored: [u8], rebuilt: FreeMap, is_damaged: Bool) -> List<BlockWrite> {
  map_writes(rebuilt, (index, block) => {
    was = stored.chunk(index, block_size)
    not sealed.holds_the_same(was, block) or (is_damaged and was == sealed.blank)
  })
}

fn map_writes(map: FreeMap, is_needed: fn(Size, Block) -> Bool) -> List<BlockWrite> {
  var writes = List<BlockWrite>()
  for index in 0..map.shape.map_blocks() {
    block = map.encode_block(index)
    if is_needed(index, block) {
      writes.push(BlockWrite { number: map.shape.mapped_blocks() + index, block })
    }
  }

  writes
}
