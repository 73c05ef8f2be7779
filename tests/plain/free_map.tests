// A chunk's free map, which has a bit for each of its slots and data blocks.

import chunkfs/device { block_size }
import /src/layout { Shape }
import ./record { Run, Slot }
import ./sealed { Block, payload_size }

const words_per_block = payload_size / 8

pub data Room { records: Int = 0, blocks: Int = 0 }

pub fn Room.covers(self, need: Room) -> Bool { @records >= need.records and @blocks >= need.blocks }

// A data block that's released is *held* until the next commit. A crash before then would bring its
// file back, so no other file may write in it yet.
pub type FreeMap {
  shape: Shape,
  used: List<u64>,
  committed: List<u64>,

  // What can be taken now, which leaves out the held blocks.
  pub readonly room: Room,
  pub readonly held_blocks: Int = 0,

  // Where the search for the next new run starts.
  cursor: Size,
}

pub fn FreeMap.new(shape: Shape) -> FreeMap {
  FreeMap.of_words(shape, List.filled(shape.map_blocks() * words_per_block, u64(0)))
}

// Returns none if the map is damaged.
pub fn FreeMap.decode(shape: Shape, blocks: [u8]) -> FreeMap? {
  require blocks.size == shape.map_blocks() * block_size

  var words = List<u64>()
  for block in blocks.chunks(block_size) {
    if not sealed.is_intact(block) { return none }
    for index in 0..words_per_block { words.push(block.load_le64(index * 8)) }
  }

  FreeMap.of_words(shape, words)
}

fn FreeMap.of_words(shape: Shape, take words: List<u64>) -> FreeMap {
  room = Room {
    records: count_clear(words, Run { first: 0, count: shape.records }),
    blocks: count_clear(words, Run { first: shape.records, count: shape.data_blocks }),
  }

  FreeMap { shape, used: words, committed: words, room, cursor: shape.records }
}

pub fn FreeMap.encode_block(self, number: Size) -> Block {
  var block = sealed.blank
  for index, word in words_of_block(@used, number) { block.store_le64(index * 8, word) }
  sealed.seal(edit block)
  block
}

// Returns the blocks of the map that have changed since the last commit.
pub fn FreeMap.changed_blocks(self) -> List<Size> {
  List
    .filled_by(@shape.map_blocks(), number => Size(number))
    .filter(number => words_of_block(@used, number) != words_of_block(@committed, number))
}

pub fn FreeMap.note_commit(edit self) {
  @committed.copy_from(@used)
  @room.blocks += replace(edit @held_blocks, 0)
}

pub fn FreeMap.used_slots(self) -> List<Slot> {
  var slots = List<Slot>(), slot = 0
  loop {
    slot = first_set(slot, @shape.records, index => @used[index])
    if slot == @shape.records { return slots }
    slots.push(u16(slot))
    slot += 1
  }
}

pub fn FreeMap.is_used(self, block: Size) -> Bool { ((@used[block / 64] >> (block % 64)) & 1) == 1 }

pub fn FreeMap.was_used(self, block: Size) -> Bool {
  ((@committed[block / 64] >> (block % 64)) & 1) == 1
}

pub fn FreeMap.take_slot(edit self) -> Slot {
  require @room.records > 0

  slot = first_set(0, @shape.records, index => ~@used[index])
  @mark_used(Run { first: slot, count: 1 })
  u16(slot)
}

// A slot keeps its old version until the commit, so it can be used again at once.
pub fn FreeMap.release_slot(edit self, slot: Slot) {
  each_word(Run { first: slot, count: 1 }, (index, mask) => {
    @room.records += (@used[index] & mask).count_ones()
    @used[index] &= ~mask
  })
}

// Takes up to `wanted` blocks from exactly `first` on, and returns how many it got.
pub fn FreeMap.take_at(edit self, first: Size, wanted: Size) -> Size {
  count = @available_from(first, wanted)
  @mark_used(Run { first, count })
  count
}

// Takes a run of up to `wanted` blocks. The next run starts up to `headroom` blocks further on, so
// that files which grow side by side don't take turns block by block.
pub fn FreeMap.take_run(edit self, wanted: Size, headroom: Size) -> Run {
  require @room.blocks > 0 and wanted > 0

  var first = @first_available(@cursor)
  if first == @shape.mapped_blocks() { first = @first_available(@shape.records) }
  run = Run { first, count: @take_at(first, wanted) }
  @cursor = run.end() + @available_from(run.end(), 2 * headroom) / 2
  run
}

pub fn FreeMap.release_run(edit self, run: Run) {
  each_word(run, (index, mask) => {
    released = @used[index] & mask
    @held_blocks += (released & @committed[index]).count_ones()
    @room.blocks += (released & ~@committed[index]).count_ones()
    @used[index] &= ~mask
  })
}

fn FreeMap.mark_used(edit self, run: Run) {
  each_word(run, (index, mask) => { @used[index] |= mask })
  if run.first < @shape.records { @room.records -= run.count } else { @room.blocks -= run.count }
}

fn FreeMap.first_available(self, from: Size) -> Size {
  first_set(from, @shape.mapped_blocks(), index => ~(@used[index] | @committed[index]))
}

// Counts the consecutive blocks that could be taken from `first` on, up to a limit.
fn FreeMap.available_from(self, first: Size, limit: Size) -> Size {
  end = min(first + limit, @shape.mapped_blocks())
  first_set(first, end, index => @used[index] | @committed[index]) - first
}

fn words_of_block(words: [u64], number: Size) -> [u64] {
  words[number * words_per_block..(number + 1) * words_per_block]
}

// Returns the first bit in from..end that's set, or else `end`.
fn first_set(from: Size, end: Size, word_at: fn(Int) -> u64) -> Size {
  var bit: Int = from
  while bit < end {
    rest = word_at(bit / 64) >> (bit % 64)
    if rest != 0 { return min(bit + rest.trailing_zeros(), end) }
    bit += 64 - bit % 64
  }

  end
}

// Visits each word that a run has bits in, with a mask of those bits.
fn each_word(run: Run, visit: fn(Int, u64)) {
  var bit: Int = run.first
  while bit < run.end() {
    width = min(64 - bit % 64, run.end() - bit)
    visit(bit / 64, (~u64(0) >> (64 - width)) << (bit % 64))
    bit += width
  }
}

fn count_clear(words: [u64], run: Run) -> Int {
  var count = 0
  each_word(run, (index, mask) => { count += (~words[index] & mask).count_ones() })
  count
}
