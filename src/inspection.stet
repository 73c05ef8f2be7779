// Checks a chunk against its neighbors, and works out what recovery would write in it.

import ../device { block_size }
import ./chunk_slots { ChunkSlots, each_target }
import ./chunks { BlockWrite, Chunks }
import ./evidence { Evidence }
import ./free_map { FreeMap, Room }
import ./layout { Chunk }
import ./raw_reads { read_map_blocks, read_record_blocks, read_slot }
import ./record { Address, Record, Run, are_joined, has_block, root }
import ./sealed { Block }
import ./slots

pub data Findings {
  rollbacks: List<BlockWrite>,

  // These three are for the map of the records that can be read.
  map_repairs: List<BlockWrite>,
  room: Room,
  to_wipe: List<Run>,

  evidence: Evidence,
  far_ends: Int,

  // What its records point to in the other dirty chunks.
  dirty_targets: List<Address>,
}

// Inspects all of the dirty chunks together, since one may show that another's bad slot is in use.
// Returns their findings, and how many far ends were read.
pub fn inspect_dirty(disk: Chunks) -> (Map<Chunk, Findings>, Int) {
  claim before inspect(_, chunk) { disk.dirty.has(chunk) }
  claim if succeeds {
    every chunk in disk.dirty { inspect(chunk: chunk) returned _ }
  }

  claim succeeds or fails :device_failed

  spec count = disk.dirty.size
  spec most_far_ends = 2 * disk.layout.shape.records
  claim read_record_blocks.calls.size <= count and read_map_blocks.calls.size <= count
  claim read_slot.calls.size <= count * most_far_ends
  claim if succeeds { read_slot.calls.size == result.1 }

  var inspected = Map<Chunk, Findings>(), far_ends_read = 0

  // Every volume has a root, even if no record points to it.
  var targets: List<Address> = [root]
  for done, chunk in disk.dirty.keys() {
    invariant read_slot.calls.size == far_ends_read and far_ends_read <= done * most_far_ends

    findings = inspect(disk, chunk)
    targets.extend(findings.dirty_targets)
    far_ends_read += findings.far_ends
    inspected[chunk] = findings
  }

  for at in targets {
    if edit inspected.get(at.chunk) is some(findings) { findings.evidence.note_pointer(at.slot) }
  }

  (inspected, far_ends_read)
}

// Checks a chunk's committed records, and works out the writes that would undo its other ones.
pub fn inspect(disk: Chunks, chunk: Chunk) -> Findings {
  // A read outside this chunk is of one block, which a record of this chunk points to.
  claim before Chunks.read(_, other, slot, into) {
    other == chunk
      or (into.size == block_size and any slots.decode(_, _, _, home) returned found {
        home == chunk and points_to(found, other, slot)
      })
  }

  claim read_record_blocks.calls.size <= 1 and read_map_blocks.calls.size <= 1
  claim read_slot.calls.size <= 2 * disk.layout.shape.records
  claim if succeeds { read_slot.calls.size == result.far_ends }

  // No block is to be wiped that the rebuilt map has in use.
  claim if succeeds and not result.to_wipe.is_empty() {
    any FreeMap.of_records(_, _) returned found {
      found is some(map) and every block: Int {
        if has_block(result.to_wipe, block) { not map.is_used(block) }
      }
    }
  }

  claim succeeds or fails :device_failed

  found = ChunkSlots.read(disk, chunk)
  var evidence = Evidence(disk.layout.shape, found)
  far_ends = check_records(disk, chunk, found.records, edit evidence)
  dirty_targets = follow_pointers(disk, found, edit evidence)

  rebuilt = FreeMap.of_records(disk.layout.shape, found.records)
  stored = read_map_blocks(disk, chunk)
  evidence.note_map(stored, rebuilt)
  Findings {
    rollbacks: found.rollbacks(disk),
    map_repairs: rebuilt.map(map => repairs_for(stored, map, evidence.is_damaged())) else [],
    room: rebuilt?.room else Room {},
    to_wipe: rebuilt.map(map => map.unused_among(found.shredded_runs())) else [],
    evidence,
    far_ends,
    dirty_targets,
  }
}

// Returns the writes that recover the chunk, apart from its wipe.
pub fn Findings.repairs(self) -> List<BlockWrite> {
  held_back = @evidence.held_back_map() else return @rollbacks + @map_repairs
  @rollbacks + map_writes(held_back, (_, _) => true)
}

// Notes each of a chunk's slots that its own records point to. Returns what they point to in the
// other dirty chunks.
fn follow_pointers(disk: Chunks, found: ChunkSlots, edit evidence: Evidence) -> List<Address> {
  var dirty_targets = List<Address>()
  each_target(found.chunk, found.records, target => {
    if found.is_wiped(target) {
      evidence.note_wiped(target.slot)
    } else if target.chunk == found.chunk {
      evidence.note_pointer(target.slot)
    } else if disk.dirty.has(target.chunk) {
      dirty_targets.push(target)
    }
  })

  dirty_targets
}

// Checks each of a chunk's records, and returns how many far ends that read.
fn check_records(disk: Chunks, chunk: Chunk, records: [Record], edit evidence: Evidence) -> Int {
  claim before Chunks.read(_, other, slot, into) {
    into.size == block_size
      and any checked in records { not checked.is_free() and points_to(checked, other, slot) }
  }

  claim read_slot.calls.size <= 2 * records.size
  claim if succeeds { read_slot.calls.size == result }
  claim succeeds or fails :device_failed

  var far_ends = 0
  for slot, checked in records {
    invariant read_slot.calls.size == far_ends and far_ends <= 2 * slot

    if checked.is_free() { continue }
    check_record(disk, records, Address { chunk, slot: u16(slot) }, checked, edit evidence)
    far_ends += Int(leaves(chunk, checked.previous())) + Int(leaves(chunk, checked.next()))
  }

  far_ends
}

spec fn points_to(from: Record, chunk: Chunk, slot: Int) -> Bool {
  (from.previous() is some(left) and left.chunk == chunk and left.slot == slot)
    or (from.next() is some(right) and right.chunk == chunk and right.slot == slot)
}

fn leaves(chunk: Chunk, pointer: Address?) -> Bool { pointer is some(to) and to.chunk != chunk }

// Checks that a record agrees with its neighbors, and a name with its directory. `records` are
// those of its own chunk.
fn check_record(
  disk: Chunks,
  records: [Record],
  at: Address,
  checked: Record,
  edit evidence: Evidence,
) {
  claim before Chunks.read(_, chunk, slot, into) {
    into.size == block_size and points_to(checked, chunk, slot)
  }

  spec far_ends = Int(leaves(at.chunk, checked.previous())) + Int(leaves(at.chunk, checked.next()))
  claim read_slot.calls.size <= far_ends
  claim if succeeds { read_slot.calls.size == far_ends }
  claim succeeds or fails :device_failed

  has_directory = not checked.is_name() or records[checked.directory_slot()].is_directory()
  if not has_directory or not checked.is_attached(at) { evidence.note_disagreement() }

  if checked.previous() is some(previous)
      and neighbor(disk, at.chunk, records, previous, edit evidence) is some(left)
      and not are_joined(previous, left, at, checked) {
    evidence.note_disagreement()
  }

  if checked.next() is some(next)
      and neighbor(disk, at.chunk, records, next, edit evidence) is some(right)
      and not are_joined(at, checked, next, right) {
    evidence.note_disagreement()
  }
}

// Returns the record that another points to, or else notes why not. A far end may be in a dirty
// chunk that hasn't been repaired yet. That's harmless, since only its committed version is read.
fn neighbor(
  disk: Chunks,
  chunk: Chunk,
  records: [Record],
  at: Address,
  edit evidence: Evidence,
) -> Record? {
  found = if at.chunk == chunk {
    records[at.slot]
  } else {
    read_slot(disk, at) catch :damaged_chunk(_) {
      evidence.note_unreadable_neighbor(at.chunk)
      return none
    }
  }

  if not found.is_free() { return found }
  evidence.note_missing_neighbor(at.chunk)
  none
}

// Returns the writes that would turn the stored map into the rebuilt one. A damaged chunk's is left
// with no blank block, since its records couldn't bear that out when it's next read.
pub fn repairs_for(stored: [u8], rebuilt: FreeMap, is_damaged: Bool) -> List<BlockWrite> {
  map_writes(rebuilt, (index, block) => {
    was = stored.chunk(index, block_size)
    not sealed.holds_the_same(was, block) or (is_damaged and was == sealed.blank)
  })
}

fn map_writes(map: FreeMap, is_needed: fn(Size, Block) -> Bool) -> List<BlockWrite> {
  var writes = List<BlockWrite>()
  for index in 0..map.shape.map_blocks() {
    block = map.encode_block(index)
    if is_needed(index, block) {
      writes.push(BlockWrite { number: map.shape.mapped_blocks() + index, block })
    }
  }

  writes
}
