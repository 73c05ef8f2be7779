// The free maps that are in memory, and the chunks that have changed since the last commit. The map
// of such a chunk is never forgotten.

import ../device { block_size }
import ./chunks { Chunks }
import ./free_map { FreeMap }
import ./layout { Chunk, Shape }
import ./positions { Positions }
import ./problem { Problem }
import ./raw_reads { read_map_blocks }
import ./record { Record, Slot }
import ./sealed
import ./shortlists { Shortlists }
import ./slots { slots_per_batch }

// Past this many, the maps that haven't changed are forgotten.
pub const cached_maps = 1 << 10

// `has_blanks` says that some of the map's blocks are all zeros on the disk.
type CachedMap { chunk: Chunk, map: FreeMap, has_blanks: Bool }

pub type MapCache {
  kept: List<CachedMap> = [],
  positions: Positions = Positions(),
  pub readonly changed: Set<Chunk> = Set(),

  // Most changes are in the same chunk as the one before.
  last_changed: Chunk? = none,

  // Whether a sync would free any blocks.
  pub readonly has_held_blocks: Bool = false,
}
  claim if @last_changed is some(chunk) { @changed.has(chunk) }
  claim is_indexed(@kept, @positions)
  claim every cached in @kept {
    cached.map.held_blocks <= 0 or (@has_held_blocks and @changed.has(cached.chunk))
  }

// Each map is found by its own chunk, and by no other.
spec fn is_indexed(maps: [CachedMap], positions: Positions) -> Bool {
  positions.size == maps.size
    and (every at, cached in maps { positions.get(cached.chunk) == at })
    and every key: Size {
      if positions.get(key) is some(at) { at < maps.size and maps[at].chunk == key }
    }
}

// A chunk's free map as it is now, if that's in memory.
pub spec fn MapCache.loaded(self, chunk: Chunk) -> FreeMap? {
  (try @kept.get(try @positions.get(chunk))).map
}

// No map that has changes has been forgotten or altered.
pub spec fn MapCache.keeps_changes(self, before: MapCache) -> Bool {
  identical(@changed, before.changed) and every chunk in @changed {
    before.loaded(chunk) is none or identical(@loaded(chunk), before.loaded(chunk))
  }
}

pub fn MapCache.new() -> MapCache { MapCache {} }

// How many maps are in memory.
pub fn MapCache.size(self) -> Size { @kept.size }

// Returns the answer to a question about a chunk's map, which is loaded if it has to be.
pub inline fn MapCache.ask<R: Owned>(
  edit self,
  disk: Chunks,
  chunk: Chunk,
  question: fn(FreeMap) -> R,
) -> R {
  position = @position(disk, chunk)
  question(@kept[position].map)
}

// Searching a chunk is no reason to keep its map.
pub fn MapCache.used_slots(self, disk: Chunks, chunk: Chunk) -> List<Slot> {
  position = @positions.get(chunk) else return read_map(disk, chunk).map.used_slots()
  @kept[position].map.used_slots()
}

pub inline fn MapCache.note_changed(edit self, chunk: Chunk) {
  if @last_changed == chunk { return }

  @changed.add(chunk)
  @last_changed = chunk
}

// Every change to a map is made through this, which tells `shortlists` if the chunk gains room.
pub inline fn MapCache.change<R: Plain>(
  edit self,
  disk: Chunks,
  chunk: Chunk,
  edit shortlists: Shortlists,
  work: fn(edit FreeMap) -> R,
) -> R {
  @note_changed(chunk)
  position = @position(disk, chunk)
  had = @kept[position].map.room
  answer = work(edit @kept[position].map)
  if not had.covers(@kept[position].map.room) { shortlists.note_gain(chunk) }
  if @kept[position].map.held_blocks > 0 { @has_held_blocks = true }
  answer
}

// Returns each block of a map that a sync has to write, by its chunk and its number in the map.
pub fn MapCache.blocks_to_write(edit self, shape: Shape) -> List<(Chunk, Size)> {
  var blocks = List<(Chunk, Size)>()
  for chunk in @changed {
    position = @positions.get(chunk) else continue
    for number in @kept[position].blocks_to_write(shape) { blocks.push((chunk, number)) }
  }

  blocks
}

// Frees the held blocks, and tells `shortlists` of the chunks that gain them.
pub fn MapCache.note_commit(edit self, edit shortlists: Shortlists) {
  for chunk in @changed {
    invariant every cached in @kept { cached.map.held_blocks <= 0 or _rest.has(cached.chunk) }

    position = @positions.get(chunk) else continue
    if @kept[position].map.held_blocks > 0 { shortlists.note_gain(chunk) }
    @kept[position].map.note_commit()
  }

  @has_held_blocks = false
  @changed.clear()
  @last_changed = none
}

// A map with blanks is written whole when it first changes, so that it needn't be checked again.
fn CachedMap.blocks_to_write(edit self, shape: Shape) -> List<Size> {
  changed = @map.changed_blocks()
  if changed.is_empty() or not @has_blanks { return changed }

  @has_blanks = false
  List.filled_by(shape.map_blocks(), number => Size(number))
}

inline fn MapCache.position(edit self, disk: Chunks, chunk: Chunk) -> Size {
  @positions.get(chunk) else @load(disk, chunk)
}

fn MapCache.load(edit self, disk: Chunks, chunk: Chunk) -> Size {
  proved require @positions.get(chunk) is none
  claim if succeeds { @positions.get(chunk) == result }
  claim @keeps_changes(old self)

  loaded = read_map(disk, chunk)
  if @kept.size > @changed.size + cached_maps { @forget_unchanged() }
  @kept.push(loaded)
  @positions.add(chunk)
}

fn MapCache.forget_unchanged(edit self) {
  claim @keeps_changes(old self)
  claim every key: Size {
    if (old @positions).get(key) is none { @positions.get(key) is none }
  }

  @positions = Positions()
  all = @kept.take()
  spec listed = all
  for done, cached in take all {
    invariant is_indexed(@kept, @positions)
    invariant every key: Size {
      if (old @positions).get(key) is some(was) and was < done and @changed.has(listed[was].chunk) {
        @positions.get(key) is some(now) and identical(@kept[now], listed[was])
      } else {
        @positions.get(key) is none
      }
    }

    if not @changed.has(cached.chunk) { continue }
    _ = @positions.add(cached.chunk)
    @kept.push(cached)
  }
}

// A blank block may never have been written, or may have been wiped. Only the records can tell.
fn read_map(disk: Chunks, chunk: Chunk) -> CachedMap {
  claim if succeeds { result.chunk == chunk }

  // A map with a block of zeros is only used once the records have borne it out.
  claim if succeeds {
    (any read_map_blocks(_, _) returned blocks { not sealed.has_blank(blocks) })
      or is_rebuilt(result.map)
  }

  blocks = read_map_blocks(disk, chunk)
  map = FreeMap.decode(disk.layout.shape, blocks) else fail Problem.damaged_chunk(chunk)
  has_blanks = sealed.has_blank(blocks)
  if has_blanks and not agrees_with_records(disk, chunk, map) { fail Problem.damaged_chunk(chunk) }
  CachedMap { chunk, map, has_blanks }
}

spec fn is_rebuilt(map: FreeMap) -> Bool {
  any FreeMap.of_records(_, _) returned found {
    found is some(rebuilt) and every block: Int { map.is_used(block) == rebuilt.is_used(block) }
  }
}

fn agrees_with_records(disk: Chunks, chunk: Chunk, map: FreeMap) -> Bool {
  claim if succeeds and result { is_rebuilt(map) }

  shape = disk.layout.shape
  var records = List<Record>(), blocks = [u8(0); slots_per_batch * block_size]
  for first in 0..shape.records by slots_per_batch {
    edit batch = blocks[..min(slots_per_batch, shape.records - first) * block_size]
    disk.read(chunk, first, edit batch)
    for block in batch.chunks(block_size) {
      records.push(slots.decode(block, disk.commits, disk.layout, chunk))
    }
  }

  FreeMap.of_records(shape, records) is some(rebuilt) and rebuilt.has_same_bits(map)
}
