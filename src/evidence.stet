// All the damage that a check of one chunk has found. It decides which chunks are reported, and
// what space recovery has to hold back.
//
// The map on the disk may be from a sync that was never committed, so it can show a bad record's
// slot and blocks as free. It's therefore never a reason to give out a block.

import ../device { block_size }
import ./chunk_slots { ChunkSlots }
import ./free_map { FreeMap }
import ./layout { Chunk, Shape }
import ./record { Slot }
import ./sealed { bits_per_block }

type SlotState =
  | unused
  | filled
  | unreadable

  // It reads as free, though a record points to it. Either of the two may be wrong.
  | disputed

  // It had a record, which is gone.
  | lost

// Recovery keeps one of these for every dirty chunk, so it has nothing about single data blocks.
pub type Evidence {
  chunk: Chunk,
  shape: Shape,
  states: List<SlotState>,

  // Whether the stored map has each slot in use, or can't be trusted about it.
  mapped: List<Bool>,
  is_map_bad: Bool = false,

  // Whether each record agrees with those of its neighbors that are there, and lists its own
  // blocks.
  do_records_agree: Bool = true,

  // The chunk of each neighbor that can't be read, or that has no record.
  lost_neighbors: List<Chunk> = [],

  // The chunk that `check_all` reports for the first bad record or join. That's this one, unless a
  // far end couldn't be read.
  pub readonly first_blamed: Chunk? = none,
} where states.size == shape.records and mapped.size == shape.records

// Starts from what each slot holds. Until `note_map`, the map isn't trusted about any of them.
pub fn Evidence.new(shape: Shape, found: ChunkSlots) -> Evidence {
  var states = List.filled(shape.records, SlotState.unused)
  for slot, kept in found.records {
    if not kept.is_free() { states[slot] = :filled }
  }

  for slot in found.unreadable { states[slot] = :unreadable }
  first_blamed: Chunk? = if found.unreadable.is_empty() { none } else { found.chunk }
  Evidence {
    chunk: found.chunk,
    shape,
    states,
    mapped: List.filled(shape.records, true),
    first_blamed,
  }
}

// Notes a record that doesn't fit its neighbors or its directory, or that lists another's block.
pub fn Evidence.note_disagreement(edit self) {
  @do_records_agree = false
  @blame(@chunk)
}

pub fn Evidence.note_unreadable_neighbor(edit self, home: Chunk) {
  @lost_neighbors.push(home)
  @blame(home)
}

pub fn Evidence.note_missing_neighbor(edit self, home: Chunk) {
  @lost_neighbors.push(home)
  @blame(@chunk)
}

// Notes that a record points to one of the chunk's slots.
pub inline fn Evidence.note_pointer(edit self, slot: Slot) {
  @states[slot] = when_pointed_at(@states[slot])
}

pub fn Evidence.note_wiped(edit self, slot: Slot) { @states[slot] = :lost }

// `stored` is the map that's on the disk, and `rebuilt` is that of the records that can be read.
// There's none if two of them list one block.
pub fn Evidence.note_map(edit self, stored: [u8], rebuilt: FreeMap?) {
  claim every slot, is_mapped in @mapped {
    is_mapped
      or not sealed.has_bit(stored, slot / bits_per_block * block_size * 8 + slot % bits_per_block)
  }

  if rebuilt is none { @note_disagreement() }
  @is_map_bad = is_bad(stored, rebuilt)
  @mapped.fill(true)
  if @is_map_bad { return }

  for number in 0..@mapped.size.ceil_div(bits_per_block) {
    // A blank block may have been wiped, and a bad slot can't bear it out.
    if stored.chunk(number, block_size) == sealed.blank { continue }

    first = number * bits_per_block
    for bit in 0..min(bits_per_block, @mapped.size - first) {
      @mapped[first + bit] = ((stored[number * block_size + bit / 8] >> (bit % 8)) & 1) == 1
    }
  }
}

// Returns the chunks that a mount reports because of this one.
pub fn Evidence.damaged_chunks(self) -> List<Chunk> {
  if @is_damaged() { @lost_neighbors + [@chunk] } else { @lost_neighbors }
}

// Returns whether the chunk itself is damaged.
pub fn Evidence.is_damaged(self) -> Bool {
  @is_map_bad
    or not @do_records_agree
    or @states.any(state => state is :unreadable | :disputed | :lost)
}

// If a record is gone or may be wrong, any block may be its file's. This then returns a map with
// none free, to use in place of the rebuilt one.
pub fn Evidence.held_back_map(self) -> FreeMap? {
  claim if result is some(map) { map.has_every_block_used() }
  claim every slot, state in @states {
    if state is :lost or (state is :unreadable and @mapped[slot]) {
      result is some(map) and map.is_used(slot)
    }
  }

  // A sound chunk loses no space, and nor does one whose bad slots are unused.
  claim if @do_records_agree
      and (every slot, state in @states {
        state is :unused | :filled or (state is :unreadable and not @mapped[slot])
      }) {
    result is none
  }

  if @do_records_agree and not @has_doubtful_slot() { return none }

  // The chunk may never have been used. Even so, a name that's put beside a bad slot in use could
  // never be looked up, so none of it is given out.
  is_unknown = not @mapped.has(false) and not @states.has(:filled) and not @states.has(:lost)
  in_use =
    List.filled_by(@states.size, slot => is_unknown or is_in_use(@states[slot], @mapped[slot]))
  FreeMap.with_no_free_block(@shape, in_use)
}

fn Evidence.blame(edit self, chunk: Chunk) { @first_blamed = @first_blamed else chunk }

// What a slot is, once a record has been found to point to it.
table when_pointed_at(state: SlotState) -> SlotState {
  :unused or :disputed => :disputed
  :unreadable or :lost => :lost
  :filled              => :filled
}

table is_in_use(state: SlotState, is_mapped: Bool) -> Bool {
  :filled or :lost         | _    => true
  :unreadable or :disputed | true => true
  _                        | _    => false
}

// Returns whether a slot may have had a record that's now gone.
fn Evidence.has_doubtful_slot(self) -> Bool {
  for slot, state in @states {
    if state is :disputed | :lost or (state is :unreadable and @mapped[slot]) { return true }
  }

  false
}

// Returns whether a block of a stored map is rotted, or is blank where the records need a bit.
fn is_bad(stored: [u8], rebuilt: FreeMap?) -> Bool {
  for number in 0..stored.size / block_size {
    block = stored.chunk(number, block_size)
    if not sealed.is_intact(block) { return true }
    if block != sealed.blank { continue }
    map = rebuilt else return true
    if not sealed.holds_the_same(block, map.encode_block(number)) { return true }
  }

  false
}
