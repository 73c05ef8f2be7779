// Reads what's left of a volume: the records of each chunk that's in use, named or pointed into.

import ../../device { block_size }
import ../checker
import ../chunks { Chunks }
import ../free_map { FreeMap }
import ../layout { Chunk, Layout }
import ../record { Address, Record, root }
import ../sealed
import ../slots
import ../store { read_map_blocks, read_record_blocks }

pub data Scan {
  layout: Layout,

  // The records that survive, and how many each chunk that has been read has.
  records: Map<Address, Record> = Map(),
  counts: Map<Chunk, Int> = Map(),

  // These have to be written again, even if nothing points to them.
  bad_slots: List<Address> = [],
  bad_maps: List<Chunk> = [],
}

pub fn Scan.new(disk: Chunks, suspects: [Chunk]) -> Scan {
  var scan = Scan { layout: disk.layout }
  scan.include(disk, suspects + [root.chunk])
  for chunk in 0..disk.layout.chunk_count {
    if not scan.has_read(chunk) and looks_used(disk, chunk) { scan.include(disk, [chunk]) }
  }

  scan
}

pub fn Scan.has_read(self, chunk: Chunk) -> Bool { @counts.has(chunk) }

// Returns the chunks that have been read, sorted.
pub fn Scan.chunks(self) -> List<Chunk> { @counts.keys().sorted() }

// Reads some chunks, and all that their records lead into.
pub fn Scan.include(edit self, disk: Chunks, take waiting: List<Chunk>) {
  while waiting.pop() is some(chunk) {
    if @has_read(chunk) { continue }

    found = @read_chunk(disk, chunk)
    @counts[chunk] = found.count(kept => not kept.is_free())
    for slot, kept in take found {
      if kept.is_free() { continue }
      for pointer in checker.pointers_of(kept, chunk) {
        if pointer is some(target) and target.chunk != chunk { waiting.push(target.chunk) }
      }

      @records[Address { chunk, slot: u16(slot) }] = kept
    }
  }
}

// A chunk's slots are taken from the first on, so its first sync wrote this block of its map.
fn looks_used(disk: Chunks, chunk: Chunk) -> Bool {
  var block = sealed.blank
  disk.read(chunk, disk.layout.shape.mapped_blocks(), edit block)
  block != sealed.blank
}

// Returns what survives in each of a chunk's slots.
fn Scan.read_chunk(edit self, disk: Chunks, chunk: Chunk) -> List<Record> {
  blocks = read_record_blocks(disk, chunk)
  var found = List<Record>()
  for block in blocks.chunks(block_size) {
    at = Address { chunk, slot: u16(found.size) }
    committed: Record? = slots.decode(block, disk.commits, disk.layout, chunk) catch _ { none }
    if committed is none or not slots.is_committed(block, disk.commits) { @bad_slots.push(at) }
    found.push(committed else Record.free())
  }

  stored = read_map_blocks(disk, chunk)
  is_map_right = FreeMap.of_records(disk.layout.shape, found) is some(rebuilt)
    and checker.repairs_for(stored, rebuilt, is_damaged: false).is_empty()
  if not is_map_right { @bad_maps.push(chunk) }
  found
}
