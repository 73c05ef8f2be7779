// Checks chunks: the dirty ones after a crash, or all of them on request.

import ../device { Device, block_size }
import ./chunks { Chunks }
import ./free_map { FreeMap, Room }
import ./layout { Chunk }
import ./problem { Problem }
import ./record { Address, Record, are_joined }
import ./sealed { Block }
import ./slots
import ./store { read_map_blocks, read_record_blocks, read_slot }

// What a mount did to recover from a crash.
pub data Recovery {
  dirty_chunks: List<Chunk> = [],

  // How many pointers led out of the dirty chunks. Each costs one block's read.
  far_ends_read: Int = 0,

  // How many records were rolled back, and blocks of free maps rebuilt.
  blocks_repaired: Int = 0,
}

// What a check of every chunk counted.
pub data Survey { chunks: Int, crossings: Int = 0, free_records: Int = 0, free_blocks: Int = 0 }

type BlockWrite { number: Size, block: Block }

type Findings { repairs: List<BlockWrite>, far_ends: Int, room: Room }

// Returns each dirty chunk to how it was at the last commit, and then clears the flags. If that's
// cut short, the flags are still set, and it can simply be run again.
pub fn recover(edit disk: Chunks) -> Recovery {
  // Only dirty chunks are written, and only they and their far ends are read.
  claim before Chunks.write(_, chunk) { (old disk.dirty).has(chunk) }
  claim before inspect(_, chunk) { (old disk.dirty).has(chunk) }
  claim never uses Chunks.read except [inspect]
  claim never uses Device except [Chunks.read, Chunks.write, Chunks.commit]

  // No flag is cleared until every dirty chunk has been checked.
  claim before Chunks.commit(_) {
    every chunk in old disk.dirty { inspect(chunk: chunk) returned _ }
  }

  claim if succeeds { disk.dirty.is_empty() }

  // Even if it fails, it reads a chunk's records and map once, and at most two far ends a record.
  spec count = old disk.dirty.size
  spec most_far_ends = 2 * old disk.layout.shape.records
  claim read_record_blocks.calls.size <= count and read_map_blocks.calls.size <= count
  claim read_slot.calls.size <= count * most_far_ends
  claim if succeeds {
    read_slot.calls.size == result.far_ends_read and result.dirty_chunks == (old disk.dirty).keys()
  }

  dirty_chunks = disk.dirty.keys()
  var far_ends_read = 0, blocks_repaired = 0
  for done, chunk in dirty_chunks {
    invariant read_record_blocks.calls.size <= done and read_map_blocks.calls.size <= done
    invariant read_slot.calls.size == far_ends_read and far_ends_read <= done * most_far_ends

    findings = inspect(disk, chunk)
    for repair in findings.repairs { disk.write(chunk, repair.number, repair.block) }
    far_ends_read += findings.far_ends
    blocks_repaired += findings.repairs.size
  }

  disk.commit()
  Recovery { dirty_chunks, far_ends_read, blocks_repaired }
}

// Checks every chunk of a clean volume, none of which should need a repair.
pub fn survey(disk: Chunks) -> Survey {
  var totals = Survey { chunks: disk.layout.chunk_count }, far_ends = 0
  for chunk in 0..disk.layout.chunk_count {
    findings = inspect(disk, chunk)
    if not findings.repairs.is_empty() { fail Problem.damaged_chunk(chunk) }
    far_ends += findings.far_ends
    totals.free_records += findings.room.records
    totals.free_blocks += findings.room.blocks
  }

  // Each crossing was seen from both of its ends.
  Survey { ..totals, crossings: far_ends / 2 }
}

// Verifies a chunk's committed records, and works out the writes that would undo all else in it.
fn inspect(disk: Chunks, chunk: Chunk) -> Findings {
  // A read outside this chunk is of one block, which a record of this chunk points to.
  claim before Chunks.read(_, other, slot, into) {
    other == chunk
      or (into.size == block_size and any slots.decode(_, _, _, home) returned found {
        home == chunk and points_to(found, other, slot)
      })
  }

  claim read_record_blocks.calls.size <= 1 and read_map_blocks.calls.size <= 1
  claim read_slot.calls.size <= 2 * disk.layout.shape.records
  claim if succeeds { read_slot.calls.size == result.far_ends }

  shape = disk.layout.shape
  blocks = read_record_blocks(disk, chunk)
  var records = List<Record>(), repairs = List<BlockWrite>()
  for block in blocks.chunks(block_size) {
    invariant every kept in records {
      any slots.decode(_, _, _, home) returned found { home == chunk and found == kept }
    }

    committed = slots.decode(block, disk.commits, disk.layout, chunk)

    // If the new version stayed, the next commit would make it count.
    if not slots.is_committed(block, disk.commits) {
      restored = slots.encode(disk.commits, Record.free(), committed)
      repairs.push(BlockWrite { number: records.size, block: restored })
    }

    records.push(committed)
  }

  var far_ends = 0
  prove records.size == shape.records
  for slot, checked in records {
    invariant read_slot.calls.size == far_ends and far_ends <= 2 * slot

    if checked.is_free() { continue }
    at = Address { chunk, slot: u16(slot) }
    if not is_sound(disk, records, at, checked) { fail Problem.damaged_chunk(chunk) }
    far_ends += Int(leaves(chunk, checked.previous())) + Int(leaves(chunk, checked.next()))
  }

  map = FreeMap.of_records(shape, records) else fail Problem.damaged_chunk(chunk)
  repairs.append(map_repairs(disk, chunk, map))
  Findings { repairs, far_ends, room: map.room }
}

spec fn points_to(from: Record, chunk: Chunk, slot: Int) -> Bool {
  (from.previous() is some(left) and left.chunk == chunk and left.slot == slot)
    or (from.next() is some(right) and right.chunk == chunk and right.slot == slot)
}

fn leaves(chunk: Chunk, pointer: Address?) -> Bool { pointer is some(to) and to.chunk != chunk }

// Returns whether a record agrees with its neighbors, and a name with its directory. `records` are
// those of its own chunk.
fn is_sound(disk: Chunks, records: [Record], at: Address, checked: Record) -> Bool {
  claim before Chunks.read(_, chunk, slot, into) {
    into.size == block_size and points_to(checked, chunk, slot)
  }

  spec far_ends = Int(leaves(at.chunk, checked.previous())) + Int(leaves(at.chunk, checked.next()))
  claim read_slot.calls.size <= far_ends
  claim if succeeds and result { read_slot.calls.size == far_ends }

  if not checked.is_attached(at) { return false }
  if checked.is_name() and not records[checked.directory_slot()].is_directory() { return false }

  if checked.previous() is some(previous) {
    left = neighbor(disk, at.chunk, records, previous)
    if left.is_free() or not are_joined(previous, left, at, checked) { return false }
  }

  if checked.next() is some(next) {
    right = neighbor(disk, at.chunk, records, next)
    if right.is_free() or not are_joined(at, checked, next, right) { return false }
  }

  true
}

// A far end may be in a dirty chunk that hasn't been repaired yet. That's harmless, since only its
// committed version is read.
fn neighbor(disk: Chunks, chunk: Chunk, records: [Record], at: Address) -> Record {
  if at.chunk == chunk { records[at.slot] } else { read_slot(disk, at) }
}

fn map_repairs(disk: Chunks, chunk: Chunk, rebuilt: FreeMap) -> List<BlockWrite> {
  shape = disk.layout.shape
  stored = read_map_blocks(disk, chunk)
  var repairs = List<BlockWrite>()
  for index in 0..shape.map_blocks() {
    block = rebuilt.encode_block(index)
    if not sealed.holds_the_same(stored[index * block_size..(index + 1) * block_size], block) {
      repairs.push(BlockWrite { number: shape.mapped_blocks() + index, block })
    }
  }

  repairs
}
