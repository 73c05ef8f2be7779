// The records and free maps of a mounted volume. They're read as they're needed, changed in memory,
// and written together by `sync`.

import ../device { Device, block_size }
import ./chunks { Chunks }
import ./free_map { FreeMap, Room }
import ./layout { Chunk, Shape }
import ./positions { Positions }
import ./problem { Problem }
import ./raw_reads { read_map_blocks, read_slot }
import ./record { Address, Record, Run, Slot, has_block }
import ./record_cache { RecordCache }
import ./sealed
import ./shortlists { Shortlists }
import ./slots
import ./wipe { wipe }

// Past this many, the maps that haven't changed are forgotten.
const cached_maps = 1 << 10

// How many slots are read or encoded together.
const slots_per_batch = 16

// `has_blanks` says that some of the map's blocks are all zeros on the disk.
type CachedMap { chunk: Chunk, map: FreeMap, has_blanks: Bool }

pub unique type Store {
  pub chunks: Chunks,
  pub cache: RecordCache,
  pub shortlists: Shortlists = Shortlists(),
  maps: List<CachedMap> = [],
  map_positions: Positions = Positions(),
  pub readonly changed: Set<Chunk> = Set(),

  // Most changes are in the same chunk as the one before.
  last_changed: Chunk? = none,

  // Whether a sync would free any blocks.
  pub readonly has_held_blocks: Bool = false,

  // The parts that end in a block whose later bytes a crash would bring back.
  cut_parts: Set<Address> = Set(),

  // The slots whose committed parts have been shredded. The next sync wipes their blocks.
  shredded: Set<Address> = Set(),
}
  claim if @last_changed is some(chunk) { @changed.has(chunk) }
  claim is_indexed(@maps, @map_positions)
  claim every cached in @maps {
    cached.map.held_blocks <= 0 or (@has_held_blocks and @changed.has(cached.chunk))
  }

// Each map is found by its own chunk, and by no other.
spec fn is_indexed(maps: [CachedMap], positions: Positions) -> Bool {
  positions.size == maps.size
    and (every at, cached in maps { positions.get(cached.chunk) == at })
    and every key: Size {
      if positions.get(key) is some(at) { at < maps.size and maps[at].chunk == key }
    }
}

// A chunk's free map as it is now, if that's in memory.
pub spec fn Store.loaded_map(self, chunk: Chunk) -> FreeMap? {
  (try @maps.get(try @map_positions.get(chunk))).map
}

// No map that has changes has been forgotten or altered.
pub spec fn Store.keeps_changed_maps(self, before: Store) -> Bool {
  identical(@changed, before.changed) and every chunk in @changed {
    before.loaded_map(chunk) is none or identical(@loaded_map(chunk), before.loaded_map(chunk))
  }
}

pub fn Store.new(take opened: Chunks) -> Store {
  Store { cache: RecordCache(opened.layout.shape.records), chunks: opened }
}

// Forgets the records and maps that it has read.
pub fn Store.forget_all(edit self) {
  require @changed.is_empty()

  @cache = RecordCache(@chunks.layout.shape.records)
  (@maps, @map_positions, @shortlists) = ([], Positions(), Shortlists())
}

// Returns a record that something refers to, so its chunk is damaged if it isn't there. This
// only lends it to be read: an edit that isn't made through `change` would never be synced.
pub inline fn Store.get(edit self, at: Address) -> edit Record fails Problem {
  position = @position(at)
  @cache.record(position)
}

// Returns a record that an index says is a name. It may have been read again since it was indexed.
pub inline fn Store.get_name(edit self, at: Address) -> edit Record fails Problem {
  edit name = @get(at)
  if not name.is_name() { fail Problem.damaged_chunk(at.chunk) }
  name
}

pub inline fn Store.change(edit self, at: Address) -> edit Record fails Problem {
  position = @position(at)
  @note_changed(at.chunk)
  @cache.note_change(at, position)
  @cache.record(position)
}

pub inline fn Store.change_map<R: Plain>(
  edit self,
  chunk: Chunk,
  work: fn(edit FreeMap) -> R,
) -> R {
  @note_changed(chunk)
  position = @map_position(chunk)
  had = @maps[position].map.room
  answer = work(edit @maps[position].map)
  if not had.covers(@maps[position].map.room) { @shortlists.note_gain(chunk) }
  if @maps[position].map.held_blocks > 0 { @has_held_blocks = true }
  answer
}

// Lets a file's part and its chunk's free map be changed together.
pub inline fn Store.change_part<R: Plain>(
  edit self,
  at: Address,
  work: fn(edit Record, edit FreeMap) -> R,
) -> R {
  position = @position(at)
  @note_changed(at.chunk)
  map_position = @map_position(at.chunk)
  @cache.note_change(at, position)
  had = @maps[map_position].map.room
  answer = work(edit @cache.record(position), edit @maps[map_position].map)
  if not had.covers(@maps[map_position].map.room) { @shortlists.note_gain(at.chunk) }
  if @maps[map_position].map.held_blocks > 0 { @has_held_blocks = true }
  answer
}

pub fn Store.room(edit self, chunk: Chunk) -> Room {
  claim if succeeds { @loaded_map(chunk) is some(map) and result == map.room }
  claim @keeps_changed_maps(old self)

  @map(chunk).room
}

// Visits each of a chunk's records, in order.
pub inline fn Store.each_record(edit self, chunk: Chunk, visit: fn(Slot, Record)) {
  used = @used_slots(chunk)
  records = @chunks.layout.shape.records
  var blocks = [u8(0); slots_per_batch * block_size], first = 0, end = 0
  for slot in used {
    at = Address { chunk, slot }
    position = @cache.make_place(at)
    if @cache.records[position].is_free() {
      if slot >= end {
        (first, end) = (slot, min(Int(slot) + slots_per_batch, records))
        @chunks.read(chunk, first, edit blocks[..(end - first) * block_size])
      }

      @keep_loaded(at, position, blocks[(slot - first) * block_size..][..block_size])
    }

    visit(slot, @cache.records[position])
  }
}

// Returns a free slot, and its position in the cache, where it has been noted as changed.
pub fn Store.take_slot(edit self, chunk: Chunk) -> (Address, Size) {
  at = Address { chunk, slot: @change_map(chunk, (edit map) => map.take_slot()) }
  position = @cache.make_place(at)

  // A damaged free map mustn't cost another file its record.
  is_free = @cache.records[position].is_free()
    and (@cache.is_changed(position) or read_slot(@chunks, at).is_free())
  if not is_free { fail Problem.damaged_chunk(chunk) }

  @cache.note_change(at, position)
  (at, position)
}

// Returns a record's position in the cache, which is good until another record is loaded.
pub inline fn Store.position(edit self, at: Address) -> Size {
  claim if succeeds { @cache.position_of(@cache.number_of(at)) == result }

  @cache.find(at) else @load_record(at)
}

// Notes that a file's part has been cut short.
pub fn Store.note_cut(edit self, at: Address) {
  end = @get(at).end()
  if end % block_size == 0 {
    @cut_parts.swap_remove(at)
    return
  }

  committed = read_slot(@chunks, at)
  if committed.is_file() and committed.end() > end { @cut_parts.add(at) }
}

// Returns whether the rest of a part's last block has to be left alone until a sync.
pub fn Store.has_held_bytes(self, at: Address) -> Bool { @cut_parts.has(at) }

// A file's data isn't cached, and goes straight to the disk.
pub fn Store.write_data(edit self, chunk: Chunk, first: Size, blocks: [u8]) {
  @note_changed(chunk)
  @chunks.write(chunk, first, blocks)
}

// Wipes the blocks of a part that has just been removed. Those that it gained since the last commit
// could go to another file at any time, so they're wiped now. The rest are held, and have to wait
// until no crash could bring the part back.
pub fn Store.wipe_removed(edit self, at: Address, runs: [Run]) {
  // It writes in no block that a file has, or would get back after a crash.
  claim before wipe(_, chunk, wiped) {
    chunk == at.chunk
      and if (old self).loaded_map(chunk) is some(map) {
        every block: Int {
          if has_block(wiped, block) { not map.is_used(block) and not map.was_used(block) }
        }
      }
  }

  unsynced = @map(at.chunk).free_among(runs)
  wipe(edit @chunks, at.chunk, unsynced)
  if unsynced.sum(run => run.count) < runs.sum(run => run.count) { @shredded.add(at) }
}

// Commits every change at once. A chunk whose changes were all undone isn't touched.
pub fn Store.sync(edit self) {
  // Freed blocks stay held until no crash could bring their files back.
  claim before FreeMap.note_commit(_) { Chunks.commit returned _ }

  // Nor are they wiped until then, and the wipe is over before they're freed.
  claim before wipe(_, _, _) {
    Chunks.commit_keeping_flags returned _ and Chunks.commit never called
  }

  claim if succeeds { Chunks.commit returned _ }

  @cache.drop_undone_changes()
  var written = @cache.changes.map(change => change.at.chunk), map_blocks = List<(Chunk, Size)>()
  for chunk in @changed {
    position = @map_positions.get(chunk) else continue
    for number in @maps[position].blocks_to_write(@chunks.layout.shape) {
      written.push(chunk)
      map_blocks.push((chunk, number))
    }
  }

  written.dedup()
  @chunks.mark_dirty(written)
  @write_changed_records()
  for (chunk, number) in map_blocks {
    block = @map(chunk).encode_block(number)
    @chunks.write(chunk, @chunks.layout.shape.mapped_blocks() + number, block)
  }

  // The flags stay set during the wipe, so that recovery finishes one that's cut short.
  if not @shredded.is_empty() {
    @chunks.commit_keeping_flags()
    @wipe_shredded()
  }

  @chunks.commit()

  for chunk in @changed {
    invariant every cached in @maps { cached.map.held_blocks <= 0 or _rest.has(cached.chunk) }

    position = @map_positions.get(chunk) else continue
    if @maps[position].map.held_blocks > 0 { @shortlists.note_gain(chunk) }
    @maps[position].map.note_commit()
  }

  @cache.note_commit()
  @has_held_blocks = false
  @cut_parts.clear()
  @changed.clear()
  @last_changed = none
}

fn Store.wipe_shredded(edit self) {
  for change in @cache.changes.filter(change => @shredded.has(change.at)) {
    @wipe_unused(change.at.chunk, change.before.runs())
  }

  @shredded.clear()
}

fn Store.wipe_unused(edit self, chunk: Chunk, runs: [Run]) {
  // It wipes just those of the blocks that no file has.
  claim before wipe(_, home, wiped) {
    home == chunk
      and if (old self).loaded_map(chunk) is some(map) {
        every block: Int {
          has_block(wiped, block) == (has_block(runs, block) and not map.is_used(block))
        }
      }
  }

  unused = @map(chunk).unused_among(runs)
  wipe(edit @chunks, chunk, unused)
}

// A map with blanks is written whole when it first changes, so that it needn't be checked again.
fn CachedMap.blocks_to_write(edit self, shape: Shape) -> List<Size> {
  changed = @map.changed_blocks()
  if changed.is_empty() or not @has_blanks { return changed }

  @has_blanks = false
  List.filled_by(shape.map_blocks(), number => Size(number))
}

// Each step is done for a batch of slots, since the processor stalls if it reads a whole block just
// after writing its fields.
fn Store.write_changed_records(edit self) {
  var blocks = [u8(0); slots_per_batch * block_size]
  for first in 0..@cache.changes.size by slots_per_batch {
    batch = @cache.changes[first..].first_items(slots_per_batch)
    if first > 0 { blocks[..batch.size * block_size].fill(0) }
    for index, change in batch {
      after = @cache.records[change.position]
      slots.lay_out(@chunks.commits + 1, change.before, after, edit blocks.chunk(index, block_size))
    }

    if not @shredded.is_empty() {
      for index, change in batch {
        if @shredded.has(change.at) { slots.mark_shredded(edit blocks.chunk(index, block_size)) }
      }
    }

    for index in 0..batch.size { sealed.seal(edit blocks.chunk(index, block_size)) }
    for index, change in batch {
      @chunks.write(change.at.chunk, change.at.slot, blocks.chunk(index, block_size))
    }
  }
}

inline fn Store.note_changed(edit self, chunk: Chunk) {
  if @last_changed == chunk { return }

  @changed.add(chunk)
  @last_changed = chunk
}

fn Store.load_record(edit self, at: Address) -> Size {
  // Loading one record never loses another's change.
  claim @cache.keeps_changes(old @cache)
  claim if succeeds { @cache.position_of(@cache.number_of(at)) == result }

  var block = sealed.blank
  @chunks.read(at.chunk, at.slot, edit block)
  position = @cache.make_place(at)
  @keep_loaded(at, position, block)
  position
}

inline fn Store.keep_loaded(edit self, at: Address, position: Size, block: [u8]) {
  claim @cache.keeps_changes(old @cache)
  claim every number: Size {
    @cache.position_of(number) == (old @cache).position_of(number)
  }

  loaded = slots.decode(block, @chunks.commits, @chunks.layout, at.chunk)
  has_been_removed = @cache.is_changed(position)
  if loaded.is_free() or has_been_removed { fail Problem.damaged_chunk(at.chunk) }
  @cache.record(position) = loaded
}

// Searching a chunk is no reason to keep its map.
fn Store.used_slots(self, chunk: Chunk) -> List<Slot> {
  position = @map_positions.get(chunk) else return read_map(@chunks, chunk).map.used_slots()
  @maps[position].map.used_slots()
}

inline fn Store.map(edit self, chunk: Chunk) -> edit FreeMap fails Problem {
  position = @map_position(chunk)
  @maps[position].map
}

inline fn Store.map_position(edit self, chunk: Chunk) -> Size {
  @map_positions.get(chunk) else @load_map(chunk)
}

fn Store.load_map(edit self, chunk: Chunk) -> Size {
  proved require @map_positions.get(chunk) is none
  claim if succeeds { @map_positions.get(chunk) == result }
  claim @keeps_changed_maps(old self)

  loaded = read_map(@chunks, chunk)
  if @maps.size > @changed.size + cached_maps { @forget_unchanged_maps() }
  @maps.push(loaded)
  @map_positions.add(chunk)
}

fn Store.forget_unchanged_maps(edit self) {
  claim @keeps_changed_maps(old self)
  claim every key: Size {
    if (old @map_positions).get(key) is none { @map_positions.get(key) is none }
  }

  @map_positions = Positions()
  all = @maps.take()
  spec listed = all
  for done, cached in take all {
    invariant is_indexed(@maps, @map_positions)
    invariant every key: Size {
      if (old @map_positions).get(key) is some(was)
          and was < done
          and @changed.has(listed[was].chunk) {
        @map_positions.get(key) is some(now) and identical(@maps[now], listed[was])
      } else {
        @map_positions.get(key) is none
      }
    }

    if not @changed.has(cached.chunk) { continue }
    _ = @map_positions.add(cached.chunk)
    @maps.push(cached)
  }
}

// A blank block may never have been written, or may have been wiped. Only the records can tell.
fn read_map(disk: Chunks, chunk: Chunk) -> CachedMap {
  claim if succeeds { result.chunk == chunk }

  // A map with a block of zeros is only used once the records have borne it out.
  claim if succeeds {
    (any read_map_blocks(_, _) returned blocks { not sealed.has_blank(blocks) })
      or is_rebuilt(result.map)
  }

  blocks = read_map_blocks(disk, chunk)
  map = FreeMap.decode(disk.layout.shape, blocks) else fail Problem.damaged_chunk(chunk)
  has_blanks = sealed.has_blank(blocks)
  if has_blanks and not agrees_with_records(disk, chunk, map) { fail Problem.damaged_chunk(chunk) }
  CachedMap { chunk, map, has_blanks }
}

spec fn is_rebuilt(map: FreeMap) -> Bool {
  any FreeMap.of_records(_, _) returned found {
    found is some(rebuilt) and every block: Int { map.is_used(block) == rebuilt.is_used(block) }
  }
}

fn agrees_with_records(disk: Chunks, chunk: Chunk, map: FreeMap) -> Bool {
  claim if succeeds and result { is_rebuilt(map) }

  shape = disk.layout.shape
  var records = List<Record>(), blocks = [u8(0); slots_per_batch * block_size]
  for first in 0..shape.records by slots_per_batch {
    edit batch = blocks[..min(slots_per_batch, shape.records - first) * block_size]
    disk.read(chunk, first, edit batch)
    for block in batch.chunks(block_size) {
      records.push(slots.decode(block, disk.commits, disk.layout, chunk))
    }
  }

  FreeMap.of_records(shape, records) is some(rebuilt) and rebuilt.has_same_bits(map)
}
