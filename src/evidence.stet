// What recovery knows of a chunk's space, and the free map that's safe to leave it with.
//
// The map on the disk may be from a sync that was never committed, so it can show a bad record's
// slot and blocks as free. It's therefore never a reason to give out a block.

import ../device { block_size }
import ./free_map { FreeMap }
import ./layout { Shape }
import ./sealed { bits_per_block }

pub type SlotState =
  | unused
  | filled
  | unreadable

  // It reads as free, though a record points to it. Either of the two may be wrong.
  | disputed

  // It had a record, which is gone.
  | lost

pub data Evidence {
  shape: Shape,
  states: List<SlotState>,

  // The map of the records that can be read, or none if two of them list one block.
  rebuilt: FreeMap?,

  // The blocks of the map that's on the disk.
  stored: List<u8>,

  // Whether each record agrees with those of its neighbors that are there.
  do_records_agree: Bool,
} where states.size == shape.records

// What a slot is, once a record has been found to point to it.
pub table when_pointed_at(state: SlotState) -> SlotState {
  :unused or :disputed => :disputed
  :unreadable or :lost => :lost
  :filled              => :filled
}

// Returns the map to leave on the disk. If a record is gone or may be wrong, any block may be its
// file's, so none is free.
pub fn Evidence.safe_map(self) -> FreeMap {
  // Either the map is just that of the records, or it has no block for another file to take.
  claim identical(@rebuilt, result) or result.has_every_block_used()

  // Nothing that a missing record had is given out.
  claim every slot, state in @states {
    if state is :lost { result.is_used(slot) and result.has_every_block_used() }
  }

  // Nor is it if the record is only unreadable, and the stored map has its slot in use.
  claim every slot, state in @states {
    if state is :unreadable and @is_on_stored_map(slot) {
      result.is_used(slot) and result.has_every_block_used()
    }
  }

  mapped = @mapped_slots()
  is_sure = @do_records_agree and not @has_doubtful_slot(mapped)
  if is_sure and @rebuilt is some(map) { return map }

  // The chunk may never have been used. Even so, a name that's put beside a bad slot in use could
  // never be looked up, so none of it is given out.
  is_unknown = not mapped.has(false) and not @states.has(:filled) and not @states.has(:lost)
  in_use =
    List.filled_by(@states.size, slot => is_unknown or is_in_use(@states[slot], mapped[slot]))
  FreeMap.with_no_free_block(@shape, in_use)
}

pub fn Evidence.shows_damage(self) -> Bool {
  @rebuilt is none
    or not @do_records_agree
    or @states.any(state => state is :unreadable | :disputed | :lost)
    or @is_map_bad()
}

pub fn Evidence.stored_block(self, number: Size) -> [u8] { @stored.chunk(number, block_size) }

spec fn Evidence.is_on_stored_map(self, slot: Int) -> Bool {
  sealed.has_bit(@stored, slot / bits_per_block * block_size * 8 + slot % bits_per_block)
}

table is_in_use(state: SlotState, is_mapped: Bool) -> Bool {
  :filled or :lost         | _    => true
  :unreadable or :disputed | true => true
  _                        | _    => false
}

// Returns whether a slot may have had a record that's now gone.
fn Evidence.has_doubtful_slot(self, mapped: [Bool]) -> Bool {
  claim every slot, state in @states {
    if state is :lost or (state is :unreadable and mapped.get(slot) == true) { result }
  }

  for slot, state in @states {
    if state is :disputed | :lost or (state is :unreadable and mapped[slot]) { return true }
  }

  false
}

// Says for each slot whether the stored map has it in use, or can't be trusted about it. A blank
// block can't, since it may have been wiped.
fn Evidence.mapped_slots(self) -> List<Bool> {
  claim result.size == @shape.records
  claim every slot, is_mapped in result { is_mapped or not @is_on_stored_map(slot) }

  if @is_map_bad() { return List.filled(@shape.records, true) }

  is_blank = List.filled_by(@shape.map_blocks(), number => @stored_block(number) == sealed.blank)
  List.filled_by(@shape.records, slot => {
    (number, bit) = (slot / bits_per_block, slot % bits_per_block)
    is_blank[number] or ((@stored[number * block_size + bit / 8] >> (bit % 8)) & 1) == 1
  })
}

// Returns whether a block of the stored map is rotted, or is blank where the records need a bit.
fn Evidence.is_map_bad(self) -> Bool {
  for number in 0..@shape.map_blocks() {
    block = @stored_block(number)
    if not sealed.is_intact(block) { return true }
    if block != sealed.blank { continue }
    map = @rebuilt else return true
    if not sealed.holds_the_same(block, map.encode_block(number)) { return true }
  }

  false
}
