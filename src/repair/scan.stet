// Reads what's left of a volume: the records of each chunk that's in use, named or pointed into.

import ../chunk_slots { ChunkSlots, each_target }
import ../chunks { Chunks }
import ../free_map { FreeMap }
import ../inspection
import ../layout { Chunk, Layout }
import ../path
import ../raw_reads { read_map_blocks }
import ../record { Address, Record, Run, Slot, root }
import ../sealed

pub data Scan {
  layout: Layout,

  // The records that survive, and how many each chunk that has been read has.
  records: Map<Address, Record> = Map(),
  counts: Map<Chunk, Int> = Map(),

  // These have to be written again, even if nothing points to them.
  bad_slots: List<Address> = [],
  bad_maps: List<Chunk> = [],

  // The slots that are zeros, though a record in their own chunk points to them. Recovery takes
  // those for bad slots in use, and has to go on doing so if a repair is cut short.
  wiped_slots: Set<Address> = Set(),
}

pub fn Scan.new(disk: Chunks, suspects: [Chunk]) -> Scan {
  var scan = Scan { layout: disk.layout }
  scan.include(disk, suspects + [root.chunk])
  for chunk in 0..disk.layout.chunk_count {
    if not scan.has_read(chunk) and looks_used(disk, chunk) { scan.include(disk, [chunk]) }
  }

  scan
}

pub fn Scan.has_read(self, chunk: Chunk) -> Bool { @counts.has(chunk) }

// Returns the chunks that have been read, sorted.
pub fn Scan.chunks(self) -> List<Chunk> { @counts.keys().sorted() }

// Reads some chunks, and all that their records lead into.
pub fn Scan.include(edit self, disk: Chunks, take waiting: List<Chunk>) {
  while waiting.pop() is some(chunk) {
    if @has_read(chunk) { continue }

    found = @read_chunk(disk, chunk)
    @counts[chunk] = found.count(kept => not kept.is_free())
    each_target(chunk, found, target => {
      if target.chunk != chunk { waiting.push(target.chunk) }
    })

    for slot, kept in take found {
      if not kept.is_free() { @records[Address { chunk, slot: u16(slot) }] = kept }
    }
  }
}

// A chunk's slots are taken from the first on, so its first sync wrote this block of its map.
fn looks_used(disk: Chunks, chunk: Chunk) -> Bool {
  var block = sealed.blank
  disk.read(chunk, disk.layout.shape.mapped_blocks(), edit block)
  block != sealed.blank
}

// Returns what survives in each of a chunk's slots.
fn Scan.read_chunk(edit self, disk: Chunks, chunk: Chunk) -> List<Record> {
  on_disk = ChunkSlots.read(disk, chunk)
  for slot in (on_disk.unreadable + on_disk.uncommitted).sorted() {
    @bad_slots.push(Address { chunk, slot })
  }

  each_target(chunk, on_disk.records, target => {
    if on_disk.is_wiped(target) { @wiped_slots.add(target) }
  })

  var found = take on_disk.records
  for slot in misfits(chunk, found) + sharing_blocks(found) {
    found[slot] = Record.free()
    @bad_slots.push(Address { chunk, slot })
  }

  stored = read_map_blocks(disk, chunk)
  is_map_right = FreeMap.of_records(disk.layout.shape, found) is some(rebuilt)
    and inspection.repairs_for(stored, rebuilt, is_damaged: false).is_empty()
  if not is_map_right { @bad_maps.push(chunk) }
  found
}

// Returns the slots whose records couldn't be there in any volume.
fn misfits(chunk: Chunk, records: [Record]) -> List<Slot> {
  var found = List<Slot>()
  for slot, checked in records {
    at = Address { chunk, slot: u16(slot) }
    if not checked.is_free() and not fits(at, checked, records) { found.push(at.slot) }
  }

  found
}

fn fits(at: Address, checked: Record, records: [Record]) -> Bool {
  if not checked.is_attached(at) or (at == root and not checked.is_directory()) { return false }
  if not checked.is_name() { return true }

  directory = records[checked.directory_slot()]
  is_spelled_right = path.last_name_at(checked.text()) == 0
  is_spelled_right and checked.head() != root and (directory.is_directory() or directory.is_free())
}

// Returns the slots of the parts that list a block which is listed twice. Nothing shows whose bytes
// it has, so neither part is believed.
fn sharing_blocks(records: [Record]) -> List<Slot> {
  var runs = List<(Run, Slot)>(), found = List<Slot>()
  for slot, part in records {
    if not part.is_file() { continue }
    for index in 0..part.run_count() { runs.push((part.run(index), u16(slot))) }
  }

  runs.sort_by_int(((run, _)) => run.first)
  var reached = 0, furthest: Slot = 0
  for (run, slot) in runs {
    if run.first < reached { found.extend([furthest, slot]) }
    if run.end() > reached { (reached, furthest) = (run.end(), slot) }
  }

  found
}
