// The records and free maps of a mounted volume. They're read as they're needed, changed in memory,
// and written together by `sync`.

import ../device { block_size }
import ./chunks { Chunks }
import ./cut_parts { CutParts }
import ./free_map { FreeMap, Room }
import ./layout { Chunk }
import ./map_cache { MapCache }
import ./problem { Problem }
import ./raw_reads { read_slot }
import ./record { Address, Record, Run, Slot }
import ./record_cache { RecordCache }
import ./sealed
import ./shortlists { Shortlists }
import ./shreds { Shreds }
import ./slots { slots_per_batch }
import ./wipe { wipe }

pub unique type Store {
  pub chunks: Chunks,
  pub cache: RecordCache,
  pub readonly maps: MapCache = MapCache(),
  pub shortlists: Shortlists = Shortlists(),
  pub cut_parts: CutParts = CutParts(),
  shreds: Shreds = Shreds(),
}

pub fn Store.new(take opened: Chunks) -> Store {
  Store { cache: RecordCache(opened.layout.shape.records), chunks: opened }
}

// Forgets the records and maps that it has read.
pub fn Store.forget_all(edit self) {
  require @maps.changed.is_empty()

  @cache = RecordCache(@chunks.layout.shape.records)
  (@maps, @shortlists) = (MapCache(), Shortlists())
}

// Returns a record that something refers to, so its chunk is damaged if it isn't there. This
// only lends it to be read: an edit that isn't made through `change` would never be synced.
pub inline fn Store.get(edit self, at: Address) -> edit Record fails Problem {
  position = @position(at)
  @cache.record(position)
}

// Returns a record that an index says is a name. It may have been read again since it was indexed.
pub inline fn Store.get_name(edit self, at: Address) -> edit Record fails Problem {
  edit name = @get(at)
  if not name.is_name() { fail Problem.damaged_chunk(at.chunk) }
  name
}

pub inline fn Store.change(edit self, at: Address) -> edit Record fails Problem {
  position = @position(at)
  @maps.note_changed(at.chunk)
  @cache.note_change(at, position)
  @cache.record(position)
}

pub inline fn Store.change_map<R: Plain>(
  edit self,
  chunk: Chunk,
  work: fn(edit FreeMap) -> R,
) -> R {
  @maps.change(@chunks, chunk, edit @shortlists, work)
}

// Lets a file's part and its chunk's free map be changed together.
pub inline fn Store.change_part<R: Plain>(
  edit self,
  at: Address,
  work: fn(edit Record, edit FreeMap) -> R,
) -> R {
  position = @position(at)
  @cache.note_change(at, position)
  @maps.change(@chunks, at.chunk, edit @shortlists, (edit map) => {
    work(edit @cache.record(position), edit map)
  })
}

pub fn Store.room(edit self, chunk: Chunk) -> Room {
  claim if succeeds { @maps.loaded(chunk) is some(map) and result == map.room }
  claim @maps.keeps_changes(old @maps)

  @maps.ask(@chunks, chunk, map => map.room)
}

// Visits each of a chunk's records, in order.
pub inline fn Store.each_record(edit self, chunk: Chunk, visit: fn(Slot, Record)) {
  used = @maps.used_slots(@chunks, chunk)
  records = @chunks.layout.shape.records
  var blocks = [u8(0); slots_per_batch * block_size], first = 0, end = 0
  for slot in used {
    at = Address { chunk, slot }
    position = @cache.make_place(at)
    if @cache.records[position].is_free() {
      if slot >= end {
        (first, end) = (slot, min(Int(slot) + slots_per_batch, records))
        @chunks.read(chunk, first, edit blocks[..(end - first) * block_size])
      }

      @keep_loaded(at, position, blocks[(slot - first) * block_size..][..block_size])
    }

    visit(slot, @cache.records[position])
  }
}

// Returns a free slot, and its position in the cache, where it has been noted as changed.
pub fn Store.take_slot(edit self, chunk: Chunk) -> (Address, Size) {
  at = Address { chunk, slot: @change_map(chunk, (edit map) => map.take_slot()) }
  position = @cache.make_place(at)

  // A damaged free map mustn't cost another file its record.
  is_free = @cache.records[position].is_free()
    and (@cache.is_changed(position) or read_slot(@chunks, at).is_free())
  if not is_free { fail Problem.damaged_chunk(chunk) }

  @cache.note_change(at, position)
  (at, position)
}

// Returns a record's position in the cache, which is good until another record is loaded.
pub inline fn Store.position(edit self, at: Address) -> Size {
  claim if succeeds { @cache.position_of(@cache.number_of(at)) == result }

  @cache.find(at) else @load_record(at)
}

// A file's data isn't cached, and goes straight to the disk.
pub fn Store.write_data(edit self, chunk: Chunk, first: Size, blocks: [u8]) {
  @maps.note_changed(chunk)
  @chunks.write(chunk, first, blocks)
}

// Has the blocks of a part that has just been removed wiped, by the end of the next sync.
pub fn Store.wipe_removed(edit self, at: Address, runs: [Run]) {
  @shreds.start(edit @chunks, edit @maps, at, runs)
}

// Commits every change at once. A chunk whose changes were all undone isn't touched.
pub fn Store.sync(edit self) {
  // Freed blocks stay held until no crash could bring their files back.
  claim before FreeMap.note_commit(_) { Chunks.commit returned _ }

  // Nor are they wiped until then, and the wipe is over before they're freed.
  claim before wipe(_, _, _) {
    Chunks.commit_keeping_flags returned _ and Chunks.commit never called
  }

  claim if succeeds { Chunks.commit returned _ }

  @write_changes()
  @shreds.finish(edit @chunks, edit @maps, @cache.changes)
  @chunks.commit()

  @maps.note_commit(edit @shortlists)
  @cache.note_commit()
  @cut_parts.note_commit()
}

// Flags the chunks whose records or maps differ from the last commit's, and then writes those.
fn Store.write_changes(edit self) {
  @cache.drop_undone_changes()
  map_blocks = @maps.blocks_to_write(@chunks.layout.shape)
  var written = @cache.changes.map(change => change.at.chunk)
  for (chunk, _) in map_blocks { written.push(chunk) }
  written.dedup()
  @chunks.mark_dirty(written)

  @write_changed_records()
  for (chunk, number) in map_blocks {
    block = @maps.ask(@chunks, chunk, map => map.encode_block(number))
    @chunks.write(chunk, @chunks.layout.shape.mapped_blocks() + number, block)
  }
}

// Each step is done for a batch of slots, since the processor stalls if it reads a whole block just
// after writing its fields.
fn Store.write_changed_records(edit self) {
  var blocks = [u8(0); slots_per_batch * block_size]
  for first in 0..@cache.changes.size by slots_per_batch {
    batch = @cache.changes[first..].first_items(slots_per_batch)
    if first > 0 { blocks[..batch.size * block_size].fill(0) }
    for index, change in batch {
      after = @cache.records[change.position]
      slots.lay_out(@chunks.commits + 1, change.before, after, edit blocks.chunk(index, block_size))
    }

    @shreds.mark(batch, edit blocks)
    for index in 0..batch.size { sealed.seal(edit blocks.chunk(index, block_size)) }
    for index, change in batch {
      @chunks.write(change.at.chunk, change.at.slot, blocks.chunk(index, block_size))
    }
  }
}

fn Store.load_record(edit self, at: Address) -> Size {
  // Loading one record never loses another's change.
  claim @cache.keeps_changes(old @cache)
  claim if succeeds { @cache.position_of(@cache.number_of(at)) == result }

  var block = sealed.blank
  @chunks.read(at.chunk, at.slot, edit block)
  position = @cache.make_place(at)
  @keep_loaded(at, position, block)
  position
}

inline fn Store.keep_loaded(edit self, at: Address, position: Size, block: [u8]) {
  claim @cache.keeps_changes(old @cache)
  claim every number: Size {
    @cache.position_of(number) == (old @cache).position_of(number)
  }

  loaded = slots.decode(block, @chunks.commits, @chunks.layout, at.chunk)
  has_been_removed = @cache.is_changed(position)
  if loaded.is_free() or has_been_removed { fail Problem.damaged_chunk(at.chunk) }
  @cache.record(position) = loaded
}
