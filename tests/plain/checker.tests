// Checks chunks: the dirty ones after a crash, or all of them on request.

import chunkfs/device { Device, block_size }
import ./chunks { Chunks }
import ./free_map { FreeMap }
import /src/layout { Chunk, Shape }
import /src/problem { Problem }
import ./record { Address, Record, are_joined, root }
import ./sealed { bits_per_block }
import ./slots
import ./store { BlockWrite, read_map_blocks, read_slot, wipe }

// What a mount did to recover from a crash.
pub data Recovery {
  dirty_chunks: List<Chunk> = [],
  damaged_chunks: List<Chunk> = [],

  // How many pointers led out of the dirty chunks. Each costs one block's read.
  far_ends_read: Int = 0,

  // How many records were rolled back, and blocks of free maps rebuilt.
  blocks_repaired: Int = 0,
}

// What a check of every chunk counted.
pub data Survey { chunks: Int, crossings: Int = 0, free_records: Int = 0, free_blocks: Int = 0 }

// What a slot was found to hold.
type Contents = record(Record) | free | unreadable

// A dirty chunk as it was read, with the far ends of its crossings.
type Scan {
  chunk: Chunk,
  blocks: List<u8>,
  records: List<Record?> = [],
  seen: Map<Address, Contents> = Map(),
  far_ends: Int = 0,
  stored_map: List<u8>,
}

// Returns each dirty chunk to how it was at the last commit, and then clears the flags. If that's
// cut short, the flags are still set, and it can simply be run again.
pub fn recover(edit disk: Chunks) -> Recovery {
  dirty_chunks = disk.dirty.keys()
  scans = dirty_chunks.map(chunk => scan(disk, chunk))
  targets = Set.of(scans.flat_map(found => found.targets()) + [root])
  var damaged = Set<Chunk>(), blocks_repaired = 0
  for found in scans {
    for at, contents in found.seen {
      if contents is :unreadable or (contents is :free and targets.has(at)) {
        damaged.add(at.chunk)
      }
    }

    repairs = found.rollbacks(disk) + found.map_writes(disk.layout.shape, targets, edit damaged)
    for repair in repairs { disk.write(found.chunk, repair.number, repair.block) }
    blocks_repaired += repairs.size

    map = rebuild_map(disk.layout.shape, found.records) else continue
    for block in found.blocks.chunks(block_size) {
      span = slots.shredded_span(block, disk.commits, disk.layout) else continue
      wipe(edit disk, found.chunk, span, number => not map.is_used(number))
    }
  }

  disk.commit()
  Recovery {
    dirty_chunks,
    damaged_chunks: damaged.keys().sorted(),
    far_ends_read: scans.sum(found => found.far_ends),
    blocks_repaired,
  }
}

// Checks every chunk of a clean volume, none of which should need a repair.
pub fn survey(disk: Chunks) -> Survey {
  var totals = Survey { chunks: disk.layout.chunk_count }, far_ends = 0
  for chunk in 0..disk.layout.chunk_count {
    found = scan(disk, chunk)
    for at, contents in found.seen {
      if contents is :unreadable and at.chunk == chunk { fail Problem.damaged_chunk(chunk) }
    }

    for slot, contents in found.records {
      checked = contents else continue
      at = Address { chunk, slot: u16(slot) }
      if not found.is_sound(at, checked, true) { fail Problem.damaged_chunk(chunk) }
    }

    map = rebuild_map(disk.layout.shape, found.records) else fail Problem.damaged_chunk(chunk)
    if not (found.rollbacks(disk) + map_repairs(disk, chunk, map)).is_empty() {
      fail Problem.damaged_chunk(chunk)
    }

    far_ends += found.far_ends
    totals.free_records += map.room.records
    totals.free_blocks += map.room.blocks
  }

  // Each crossing was seen from both of its ends.
  Survey { ..totals, crossings: far_ends / 2 }
}

fn contents_of(load: fn() -> Record? fails Problem) -> Contents {
  found = load() catch :damaged_chunk(_) { return :unreadable }
  :record(found else return :free)
}

// A far end may be in a dirty chunk that hasn't been repaired yet. That's harmless, since only its
// committed version is read.
fn scan(disk: Chunks, chunk: Chunk) -> Scan {
  var blocks = List.filled(disk.layout.shape.records * block_size, u8(0))
  disk.read(chunk, 0, edit blocks)
  var found = Scan { chunk, blocks, stored_map: read_map_blocks(disk, chunk) }
  for slot in 0..disk.layout.shape.records {
    block = blocks.chunk(slot, block_size)
    contents = contents_of(() => slots.decode(block, disk.commits, disk.layout, chunk))
    found.seen[Address { chunk, slot: u16(slot) }] = contents
    found.records.push(if contents is :record(held) { held } else { none })
  }

  for contents in found.records {
    for pointer in [contents?.previous, contents?.next] {
      at = pointer else continue
      if at.chunk == chunk { continue }
      found.seen[at] = contents_of(() => read_slot(disk, at))
      found.far_ends += 1
    }
  }

  found
}

// Returns every slot that the chunk's records point to.
fn Scan.targets(self) -> List<Address> {
  var targets = List<Address>()
  for contents in @records {
    from = contents else continue
    targets.push(from.head)
    if from.previous is some(at) { targets.push(at) }
    if from.next is some(at) { targets.push(at) }
    if from.body is :name(name) {
      targets.push(Address { chunk: @chunk, slot: name.directory })
    }
  }

  targets
}

// If a new version stayed, the next commit would make it count.
fn Scan.rollbacks(self, disk: Chunks) -> List<BlockWrite> {
  var writes = List<BlockWrite>()
  for number in 0..@records.size {
    block = @blocks.chunk(number, block_size)
    if slots.is_committed(block, disk.commits) or not sealed.is_intact(block) { continue }
    writes.push(BlockWrite { chunk: @chunk, number, block: slots.roll_back(block, disk.commits) })
  }

  writes
}

// Returns whether a record agrees with its neighbors, and a name with its directory. A neighbor
// that isn't there only counts against it if `needs_neighbors`.
fn Scan.is_sound(self, at: Address, checked: Record, needs_neighbors: Bool) -> Bool {
  if not checked.is_attached(at) { return false }
  if checked.body is :name(name) and @records[name.directory]?.body is not some(:directory) {
    return false
  }

  for pointer in [checked.previous, checked.next].filter_map(pointer => pointer) {
    if needs_neighbors and @seen[pointer] is :unreadable {
      fail Problem.damaged_chunk(pointer.chunk)
    }

    if needs_neighbors and @seen[pointer] is :free { return false }
  }

  if checked.previous is some(previous) and @seen[previous] is :record(left) {
    if not are_joined(previous, left, at, checked) { return false }
  }

  if checked.next is some(next) and @seen[next] is :record(right) {
    if not are_joined(at, checked, next, right) { return false }
  }

  true
}

// Returns the writes that leave the chunk with a safe map. `targets` are what the records of all
// the dirty chunks point to.
fn Scan.map_writes(
  self,
  shape: Shape,
  targets: Set<Address>,
  edit damaged: Set<Chunk>,
) -> List<BlockWrite> {
  rebuilt = rebuild_map(shape, @records)
  stored = List.filled_by(shape.map_blocks(), index => copy @stored_map.chunk(index, block_size))
  var is_map_bad = false
  for index, block in stored {
    fits = rebuilt is some(map) and sealed.holds_the_same(block, map.encode_block(index))
    if not sealed.is_intact(block) or (block == sealed.blank and not fits) { is_map_bad = true }
  }

  near_targets = Set.of(@targets())
  var in_use = List<Size>(), has_bad_slot = false, is_sure = rebuilt is not none, is_unknown = true
  for slot in 0..shape.records {
    at = Address { chunk: @chunk, slot: u16(slot) }
    (block, bit) = (stored[slot / bits_per_block], slot % bits_per_block)
    is_mapped = is_map_bad or block == sealed.blank or ((block[bit / 8] >> (bit % 8)) & 1) == 1
    is_wiped = near_targets.has(at) and @blocks.chunk(slot, block_size) == sealed.blank
    (is_certain, is_used, is_clear) = match @seen[at] {
      :record(checked) => (true, true, @is_sound(at, checked, false))
      :unreadable =>
        (targets.has(at), targets.has(at) or is_mapped, not targets.has(at) and not is_mapped)
      :free => (is_wiped, is_wiped or (targets.has(at) and is_mapped), not targets.has(at))
    }

    if is_used { in_use.push(slot) }
    if @seen[at] is :unreadable { has_bad_slot = true }
    if not is_clear { is_sure = false }
    if is_certain or not is_mapped { is_unknown = false }
  }

  var map = rebuilt else FreeMap(shape)
  if not is_sure {
    map = FreeMap(shape)
    for number in 0..shape.mapped_blocks() {
      if is_unknown or number >= shape.records or in_use.has(number) { _ = map.take_at(number, 1) }
    }
  }

  is_damaged = is_map_bad or has_bad_slot or not is_sure
  if is_damaged { damaged.add(@chunk) }
  var writes = List<BlockWrite>()
  for index, was in stored {
    block = map.encode_block(index)
    if not is_sure
        or not sealed.holds_the_same(was, block)
        or (is_damaged and was == sealed.blank) {
      writes.push(BlockWrite { chunk: @chunk, number: shape.mapped_blocks() + index, block })
    }
  }

  writes
}

// Works out a chunk's free map from its records. Returns none if two of them claim one block.
pub fn rebuild_map(shape: Shape, records: [Record?]) -> FreeMap? {
  var map = FreeMap(shape)
  for slot, contents in records {
    counted = contents else continue
    _ = map.take_at(slot, 1)
    :file(span) = counted.body else continue
    for run in span.runs {
      if map.take_at(run.first, run.count) < run.count { return none }
    }
  }

  map
}

pub fn map_repairs(disk: Chunks, chunk: Chunk, rebuilt: FreeMap) -> List<BlockWrite> {
  shape = disk.layout.shape
  stored = read_map_blocks(disk, chunk)
  var repairs = List<BlockWrite>()
  for index in 0..shape.map_blocks() {
    block = rebuilt.encode_block(index)
    if not sealed.holds_the_same(stored[index * block_size..(index + 1) * block_size], block) {
      repairs.push(BlockWrite { chunk, number: shape.mapped_blocks() + index, block })
    }
  }

  repairs
}
