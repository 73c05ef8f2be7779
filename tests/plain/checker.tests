// Checks chunks: the dirty ones after a crash, or all of them on request.

import chunkfs/device { Device, block_size }
import ./chunks { Chunks }
import ./free_map { FreeMap, Room }
import /src/layout { Chunk, Shape }
import /src/problem { Problem }
import ./record { Address, Record, Run, are_joined }
import ./sealed
import ./slots
import ./store { BlockWrite, read_map_blocks, read_slot }

// What a mount did to recover from a crash.
pub data Recovery {
  dirty_chunks: List<Chunk> = [],
  damaged_chunks: List<Chunk> = [],

  // How many pointers led out of the dirty chunks. Each costs one block's read.
  far_ends_read: Int = 0,

  // How many records were rolled back, and blocks of free maps rebuilt.
  blocks_repaired: Int = 0,
}

// What a check of every chunk counted.
pub data Survey { chunks: Int, crossings: Int = 0, free_records: Int = 0, free_blocks: Int = 0 }

type Findings { repairs: List<BlockWrite>, far_ends: Int, room: Room }

// Returns each dirty chunk to how it was at the last commit, and then clears the flags. If that's
// cut short, the flags are still set, and it can simply be run again.
pub fn recover(edit disk: Chunks) -> Recovery {
  dirty_chunks = disk.dirty.keys()
  var far_ends_read = 0, blocks_repaired = 0
  for chunk in dirty_chunks {
    findings = inspect(disk, chunk)
    for repair in findings.repairs { disk.write(chunk, repair.number, repair.block) }
    far_ends_read += findings.far_ends
    blocks_repaired += findings.repairs.size
  }

  disk.commit()
  Recovery { dirty_chunks, far_ends_read, blocks_repaired }
}

// Checks every chunk of a clean volume, none of which should need a repair.
pub fn survey(disk: Chunks) -> Survey {
  var totals = Survey { chunks: disk.layout.chunk_count }, far_ends = 0
  for chunk in 0..disk.layout.chunk_count {
    findings = inspect(disk, chunk)
    if not findings.repairs.is_empty() { fail Problem.damaged_chunk(chunk) }
    far_ends += findings.far_ends
    totals.free_records += findings.room.records
    totals.free_blocks += findings.room.blocks
  }

  // Each crossing was seen from both of its ends.
  Survey { ..totals, crossings: far_ends / 2 }
}

// Verifies a chunk's committed records, and works out the writes that would undo all else in it.
fn inspect(disk: Chunks, chunk: Chunk) -> Findings {
  shape = disk.layout.shape
  var blocks = List.filled(shape.records * block_size, u8(0))
  disk.read(chunk, 0, edit blocks)

  var records = List<Record?>(), repairs = List<BlockWrite>()
  for block in blocks.chunks(block_size) {
    committed = slots.decode(block, disk.commits, disk.layout, chunk)

    // If the new version stayed, the next commit would make it count.
    if not slots.is_committed(block, disk.commits) {
      restored = slots.encode(disk.commits, none, committed)
      repairs.push(BlockWrite { chunk, number: records.size, block: restored })
    }

    records.push(committed)
  }

  var far_ends = 0
  for slot, contents in records {
    checked = contents else continue
    at = Address { chunk, slot: u16(slot) }
    if not is_sound(disk, records, at, checked) { fail Problem.damaged_chunk(chunk) }
    far_ends += Int(leaves(chunk, checked.previous)) + Int(leaves(chunk, checked.next))
  }

  map = rebuild_map(shape, records) else fail Problem.damaged_chunk(chunk)
  repairs.append(map_repairs(disk, chunk, map))
  Findings { repairs, far_ends, room: map.room }
}

fn leaves(chunk: Chunk, pointer: Address?) -> Bool { pointer is some(to) and to.chunk != chunk }

// Returns whether a record agrees with its neighbors, and a name with its directory. `records` are
// those of its own chunk.
fn is_sound(disk: Chunks, records: [Record?], at: Address, checked: Record) -> Bool {
  if not checked.is_attached(at) { return false }
  if checked.body is :name(name) and records[name.directory]?.body is not some(:directory) {
    return false
  }

  if checked.previous is some(previous) {
    left = neighbor(disk, at.chunk, records, previous) else return false
    if not are_joined(previous, left, at, checked) { return false }
  }

  if checked.next is some(next) {
    right = neighbor(disk, at.chunk, records, next) else return false
    if not are_joined(at, checked, next, right) { return false }
  }

  true
}

// A far end may be in a dirty chunk that hasn't been repaired yet. That's harmless, since only its
// committed version is read.
fn neighbor(disk: Chunks, chunk: Chunk, records: [Record?], at: Address) -> Record? {
  if at.chunk == chunk { records[at.slot] } else { read_slot(disk, at) }
}

// Works out a chunk's free map from its records. Returns none if two of them claim one block.
pub fn rebuild_map(shape: Shape, records: [Record?]) -> FreeMap? {
  var map = FreeMap(shape)
  for slot, contents in records {
    counted = contents else continue
    _ = map.take_at(slot, 1)
    :file(span) = counted.body else continue
    for run in span.runs {
      if map.take_at(run.first, run.count) < run.count { return none }
    }
  }

  map
}

pub fn map_repairs(disk: Chunks, chunk: Chunk, rebuilt: FreeMap) -> List<BlockWrite> {
  shape = disk.layout.shape
  stored = read_map_blocks(disk, chunk)
  var repairs = List<BlockWrite>()
  for index in 0..shape.map_blocks() {
    block = rebuilt.encode_block(index)
    if not sealed.holds_the_same(stored[index * block_size..(index + 1) * block_size], block) {
      repairs.push(BlockWrite { chunk, number: shape.mapped_blocks() + index, block })
    }
  }

  repairs
}
