// A chunk's free map, which has a bit for each of its slots and data blocks.

import ../device { block_size }
import ./bit_row {
  clear_among, clear_bits, count_clear, counts_follow_run, first_clear, first_set, is_set,
}
import ./layout { Shape }
import ./record { Record, Run, Slot, has_block }
import ./sealed { Block, bits_per_block, payload_size }

const words_per_block = payload_size / 8

pub data Room { records: Int = 0, blocks: Int = 0 }

pub fn Room.covers(self, need: Room) -> Bool { @records >= need.records and @blocks >= need.blocks }

// A data block that's released is *held* until the next commit. A crash before then would bring its
// file back, so no other file may write in it yet.
pub type FreeMap {
  pub readonly shape: Shape,
  used: List<u64>,
  committed: List<u64>,

  // This has a bit for each block of the map, which is set if that may differ from `committed`.
  touched: List<u64>,

  // What can be taken now, which leaves out the held blocks.
  pub readonly room: Room,
  pub readonly held_blocks: Int = 0,

  // Where the search for the next new run starts.
  cursor: Size,

  // No slot before this one is free.
  slot_cursor: Size = 0,
}
  claim @used.size == @shape.map_blocks() * words_per_block and @committed.size == @used.size

  // The counts are those of the bits.
  claim @room.records == clear_bits(@used, @used, 0, @shape.records)
  claim @room.blocks == clear_bits(@used, @committed, @shape.records, @shape.mapped_blocks())
  claim @room.blocks + @held_blocks
    == clear_bits(@used, @used, @shape.records, @shape.mapped_blocks())

  // The shortcuts skip nothing.
  claim @shape.records <= @cursor <= @shape.mapped_blocks()
  claim @slot_cursor <= @shape.records and every slot in 0..@slot_cursor { is_set(@used, slot) }
  claim every index in 0..@used.size {
    is_set(@touched, index / words_per_block) or @used[index] == @committed[index]
  }

// These take a slot or a data block, by its place in the chunk.
pub spec fn FreeMap.is_used(self, block: Int) -> Bool { is_set(@used, block) }

pub spec fn FreeMap.was_used(self, block: Int) -> Bool { is_set(@committed, block) }

pub spec fn FreeMap.has_every_block_used(self) -> Bool {
  every block in @shape.records..@shape.mapped_blocks() { @is_used(block) }
}

pub spec fn FreeMap.has_every_slot_used(self) -> Bool {
  every slot in 0..@shape.records { @is_used(slot) }
}

// A map only reports that it has no room if it has none.
pub proof fn counts_of_zero(map: FreeMap) {
  claim map.room.records >= 0 and map.room.blocks >= 0
  claim (map.room.records == 0) == map.has_every_slot_used()
  claim if map.room.blocks == 0 and map.held_blocks <= 0 { map.has_every_block_used() }
}

pub fn FreeMap.new(shape: Shape) -> FreeMap {
  FreeMap.of_words(shape, List.filled(shape.map_blocks() * words_per_block, u64(0)))
}

// Returns a map whose data blocks are all used, and whose slots are as given.
pub fn FreeMap.with_no_free_block(shape: Shape, is_slot_used: [Bool]) -> FreeMap {
  require is_slot_used.size == shape.records
  claim result.has_every_block_used()
  claim every slot, is_used in is_slot_used {
    if is_used { result.is_used(slot) }
  }

  var words = List.filled(shape.map_blocks() * words_per_block, u64(0))
  bit_row.fill(edit words, shape.records, shape.mapped_blocks(), true)
  for slot, is_used in is_slot_used {
    invariant words.size == shape.map_blocks() * words_per_block

    bit_row.fill(edit words, slot, slot + 1, is_used)
  }

  FreeMap.of_words(shape, words)
}

// Returns none if the map is damaged.
pub fn FreeMap.decode(shape: Shape, blocks: [u8]) -> FreeMap? {
  require blocks.size == shape.map_blocks() * block_size

  var words = List<u64>()
  for block in blocks.chunks(block_size) {
    if not sealed.is_intact(block) { return none }
    for index in 0..words_per_block { words.push(block.load_le64(index * 8)) }
  }

  FreeMap.of_words(shape, words)
}

// Works out a chunk's free map from the record in each slot. Returns none if two of them claim one
// block.
pub fn FreeMap.of_records(shape: Shape, records: [Record]) -> FreeMap? {
  // No block that a file lists is left free for another.
  claim if result is some(map) {
    every counted in records { map.covers_runs(counted, record.max_runs) }
  }

  var map = FreeMap(shape)
  for slot, counted in records {
    if counted.is_free() { continue }
    _ = map.take_at(slot, 1)
    if not counted.is_file() { continue }
    for index in 0..counted.run_count() {
      invariant every earlier in records[..slot] { map.covers_runs(earlier, record.max_runs) }
      invariant map.covers_runs(counted, index)

      run = counted.run(index)
      if map.take_at(run.first, run.count) < run.count { return none }
    }
  }

  map
}

// If the record is a file's, each block of its first `count` runs is used.
pub spec fn FreeMap.covers_runs(self, listed: Record, count: Int) -> Bool {
  not listed.is_file() or every index in 0..min(count, listed.run_count()) {
    if listed.run(index) returns run {
      every block in run.first..run.first + run.count { @is_used(block) }
    }
  }
}

fn FreeMap.of_words(shape: Shape, take words: List<u64>) -> FreeMap {
  require words.size == shape.map_blocks() * words_per_block

  room = Room {
    records: count_clear(words, words, 0, shape.records),
    blocks: count_clear(words, words, shape.records, shape.mapped_blocks()),
  }

  touched = List.filled(shape.map_blocks().ceil_div(64), u64(0))
  FreeMap { shape, used: words, committed: words, touched, room, cursor: shape.records }
}

pub fn FreeMap.has_same_bits(self, other: FreeMap) -> Bool { @used == other.used }

pub fn FreeMap.encode_block(self, number: Size) -> Block {
  var block = sealed.blank
  for index, word in words_of_block(@used, number) { block.store_le64(index * 8, word) }
  sealed.seal(edit block)
  block
}

// Returns the blocks of the map that have changed since the last commit.
pub fn FreeMap.changed_blocks(self) -> List<Size> {
  claim every index in 0..@used.size {
    @used[index] == @committed[index] or result.has(index / words_per_block)
  }

  var changed = bit_row.set_bits(@touched, @shape.map_blocks())
  changed.retain(number => words_of_block(@used, number) != words_of_block(@committed, number))
  changed
}

pub fn FreeMap.note_commit(edit self) {
  claim @used == old @used and @committed == @used and @held_blocks == 0

  count = @shape.map_blocks()
  var number = first_set(@touched, @touched, 0, count)
  while number < count {
    // Only the touched blocks that are still to come can differ.
    invariant every index in 0..@used.size {
      (index / words_per_block >= number and is_set(@touched, index / words_per_block))
        or @used[index] == @committed[index]
    }

    words_of_block(edit @committed, number).copy_from(words_of_block(@used, number))
    number = first_set(@touched, @touched, number + 1, count)
  }

  @touched.fill(0)
  @room.blocks += replace(edit @held_blocks, 0)
}

pub fn FreeMap.used_slots(self) -> List<Slot> {
  claim every slot: Slot {
    result.has(slot) == (slot < @shape.records and @is_used(slot))
  }

  bit_row.set_bits(@used, @shape.records).map(slot => u16(slot))
}

pub fn FreeMap.take_slot(edit self) -> Slot {
  require @room.records > 0
  claim result < @shape.records and not (old self).is_used(result)
  claim every block: Int {
    @is_used(block) == (block == result or (old self).is_used(block))
  }

  slot = first_clear(@used, @used, @slot_cursor, @shape.records)
  @mark_used(Run { first: slot, count: 1 })
  @slot_cursor = slot + 1
  u16(slot)
}

// A slot keeps its old version until the commit, so it can be used again at once.
pub fn FreeMap.release_slot(edit self, slot: Slot) {
  require slot < @shape.records
  claim every block: Int {
    @is_used(block) == (block != slot and (old self).is_used(block))
  }

  run = Run { first: slot, count: 1 }
  @room.records += 1 - count_clear(@used, @used, run.first, run.end())
  change_run(edit @used, edit @touched, run, false)
  @slot_cursor = min(@slot_cursor, slot)
  proof counts_follow_run(old @used, @used, @committed, run, 0, @shape.records)
  proof counts_follow_run(old @used, @used, @committed, run, @shape.records, @shape.mapped_blocks())
}

// Takes up to `wanted` blocks from exactly `first` on, and returns how many it got.
pub fn FreeMap.take_at(edit self, first: Size, wanted: Size) -> Size {
  require @shape.records <= first <= @shape.mapped_blocks() or first + wanted <= @shape.records
  claim result <= wanted and @has_taken(old self, Run { first, count: result })
  claim result == wanted
    or first + result == @shape.mapped_blocks()
    or not (old self).is_free(first + result)

  count = @available_from(first, wanted)
  @mark_used(Run { first, count })
  count
}

// Takes a run of up to `wanted` blocks. The next run starts up to `headroom` blocks further on, so
// that files which grow side by side don't take turns block by block.
pub fn FreeMap.take_run(edit self, wanted: Size, headroom: Size) -> Run {
  require @room.blocks > 0 and wanted > 0
  claim result.first >= @shape.records
    and 1 <= result.count <= wanted
    and @has_taken(old self, result)

  end = @shape.mapped_blocks()
  var first = first_clear(@used, @committed, @cursor, end)
  if first == end { first = first_clear(@used, @committed, @shape.records, end) }
  run = Run { first, count: @take_at(first, wanted) }
  @cursor = run.end() + @available_from(run.end(), 2 * headroom) / 2
  run
}

// No file has the block now, or would get it back after a crash.
spec fn FreeMap.is_free(self, block: Int) -> Bool { not @is_used(block) and not @was_used(block) }

// The run was all free and inside the chunk. It's now used, and no other bit has changed.
spec fn FreeMap.has_taken(self, before: FreeMap, run: Run) -> Bool {
  run.first + run.count <= @shape.mapped_blocks()
    and @committed == before.committed
    and every block: Int {
      if run.first <= block < run.first + run.count {
        before.is_free(block) and @is_used(block)
      } else {
        @is_used(block) == before.is_used(block)
      }
    }
}

pub fn FreeMap.release_run(edit self, run: Run) {
  require @shape.records <= run.first and run.end() <= @shape.mapped_blocks()
  claim @committed == old @committed
  claim every block: Int {
    @is_used(block) == ((old self).is_used(block) and not run.first <= block < run.end())
  }

  released = run.count - count_clear(@used, @used, run.first, run.end())
  free_before = count_clear(@used, @committed, run.first, run.end())
  change_run(edit @used, edit @touched, run, false)
  freed = count_clear(@used, @committed, run.first, run.end()) - free_before
  @room.blocks += freed
  @held_blocks += released - freed
  proof counts_follow_run(old @used, @used, @committed, run, @shape.records, @shape.mapped_blocks())
}

// Returns those of the blocks that no file has now.
pub fn FreeMap.unused_among(self, runs: [Run]) -> List<Run> {
  claim every block: Int {
    has_block(result, block) == (has_block(runs, block) and not @is_used(block))
  }

  clear_among(@used, @used, runs)
}

// Returns those of the blocks that no file has now, or would get back after a crash.
pub fn FreeMap.free_among(self, runs: [Run]) -> List<Run> {
  claim every block: Int {
    has_block(result, block) == (has_block(runs, block) and @is_free(block))
  }

  clear_among(@used, @committed, runs)
}

fn FreeMap.mark_used(edit self, run: Run) {
  proved require run.first + run.count
    <= if run.first < @shape.records { @shape.records } else { @shape.mapped_blocks() }
  proved require every block in run.first..run.first + run.count {
    not @is_used(block) and (block < @shape.records or not @was_used(block))
  }

  claim every block: Int {
    @is_used(block) == ((old self).is_used(block) or run.first <= block < run.first + run.count)
  }

  change_run(edit @used, edit @touched, run, true)
  if run.first < @shape.records { @room.records -= run.count } else { @room.blocks -= run.count }
  proof counts_follow_run(old @used, @used, @committed, run, 0, @shape.records)
  proof counts_follow_run(old @used, @used, @committed, run, @shape.records, @shape.mapped_blocks())
}

// Counts the consecutive blocks that could be taken from `first` on, up to a limit.
fn FreeMap.available_from(self, first: Size, limit: Size) -> Size {
  first_set(@used, @committed, first, min(first + limit, @shape.mapped_blocks())) - first
}

// Sets or clears a run's bits, and notes the blocks of the map that have them.
inline fn change_run(edit used: List<u64>, edit touched: List<u64>, run: Run, is_used: Bool) {
  claim used.size == old used.size
  claim every bit: Int {
    is_set(used, bit)
      == if run.first <= bit < run.first + run.count { is_used } else { is_set(old used, bit) }
  }

  claim every number: Int {
    if is_set(old touched, number) { is_set(touched, number) }
  }

  claim every index in 0..used.size {
    is_set(touched, index / words_per_block) or used[index] == (old used)[index]
  }

  if run.count == 0 { return }
  bit_row.fill(edit used, run.first, run.end(), is_used)
  bit_row.fill(edit touched, run.first / bits_per_block, run.end().ceil_div(bits_per_block), true)
}

fn words_of_block(words: [u64], number: Size) -> edit [u64] {
  words[number * words_per_block..(number + 1) * words_per_block]
}
