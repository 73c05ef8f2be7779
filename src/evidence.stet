// What recovery knows of a chunk's space, and the free map that's safe to leave it with.
//
// The map on the disk may be from a sync that was never committed, so it can show a bad record's
// slot and blocks as free. It's therefore never a reason to give out a block.

import ../device { block_size }
import ./free_map { FreeMap }
import ./layout { Shape }
import ./sealed { bits_per_block }

pub type SlotState =
  | unused
  | filled
  | unreadable

  // It reads as free, though a record points to it. Either of the two may be wrong.
  | disputed

  // It had a record, which is gone.
  | lost

pub data Evidence {
  shape: Shape,
  states: List<SlotState>,

  // The map of the records that can be read, or none if two of them list one block.
  rebuilt: FreeMap?,

  // The blocks of the map that's on the disk.
  stored: List<u8>,

  // Whether each record agrees with those of its neighbors that are there.
  do_records_agree: Bool,
}

// What a slot is, once a record has been found to point to it.
pub table when_pointed_at(state: SlotState) -> SlotState {
  :unused or :disputed => :disputed
  :unreadable or :lost => :lost
  :filled              => :filled
}

// Returns the map to leave on the disk. If a record is gone or may be wrong, any block may be its
// file's, so none is free.
pub fn Evidence.safe_map(self) -> FreeMap {
  mapped = @mapped_slots()
  is_sure = @do_records_agree and not @has_doubtful_slot(mapped)
  if is_sure and @rebuilt is some(map) { return map }

  // The chunk may never have been used. Even so, a name that's put beside a bad slot in use could
  // never be looked up, so none of it is given out.
  is_unknown = not mapped.has(false) and not @states.has(:filled) and not @states.has(:lost)

  var map = FreeMap(@shape)
  _ = map.take_at(@shape.records, @shape.data_blocks)
  for slot, state in @states {
    if is_unknown or is_in_use(state, mapped[slot]) { _ = map.take_at(slot, 1) }
  }

  map
}

pub fn Evidence.shows_damage(self) -> Bool {
  @rebuilt is none
    or not @do_records_agree
    or @states.any(state => state is :unreadable | :disputed | :lost)
    or @is_map_bad()
}

pub fn Evidence.stored_block(self, number: Size) -> [u8] { @stored.chunk(number, block_size) }

table is_in_use(state: SlotState, is_mapped: Bool) -> Bool {
  :filled or :lost         | _    => true
  :unreadable or :disputed | true => true
  _                        | _    => false
}

// Returns whether a slot may have had a record that's now gone.
fn Evidence.has_doubtful_slot(self, mapped: [Bool]) -> Bool {
  for slot, state in @states {
    if state is :disputed | :lost or (state is :unreadable and mapped[slot]) { return true }
  }

  false
}

// Says for each slot whether the stored map has it in use, or can't be trusted about it. A blank
// block can't, since it may have been wiped.
fn Evidence.mapped_slots(self) -> List<Bool> {
  var mapped = List.filled(@shape.records, true)
  if @is_map_bad() { return mapped }

  for first in 0..mapped.size by bits_per_block {
    block = @stored_block(first / bits_per_block)
    if block == sealed.blank { continue }
    for bit in 0..min(bits_per_block, mapped.size - first) {
      mapped[first + bit] = ((block[bit / 8] >> (bit % 8)) & 1) == 1
    }
  }

  mapped
}

// Returns whether a block of the stored map is rotted, or is blank where the records need a bit.
fn Evidence.is_map_bad(self) -> Bool {
  for number in 0..@shape.map_blocks() {
    block = @stored_block(number)
    if not sealed.is_intact(block) { return true }
    if block != sealed.blank { continue }
    map = @rebuilt else return true
    if not sealed.holds_the_same(block, map.encode_block(number)) { return true }
  }

  false
}
