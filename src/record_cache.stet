// The records that are in memory, and what each changed one was at the last commit.

import ./bit_row { is_set }
import ./layout { RecordCount }
import ./positions { Positions }
import ./record { Address, Record }

// Records are kept in pages of consecutive slots, so that a file's records lie together.
const slots_per_page = 64

// Once it has gained this many pages, the cache forgets the records that haven't changed.
const default_pages = 1 << 14

// It may gain this many more records for each name that's indexed, since an index needs its names'
// records and their heads.
const records_per_name = 3

pub data Change { at: Address, position: Size, before: Record }

pub type RecordCache {
  slots_per_chunk: RecordCount,
  most_pages: Size,
  pages: Positions = Positions(),

  // How many pages were left when the cache last forgot.
  kept_pages: Size = 0,
  indexed_names: Int = 0,

  // A record that hasn't been loaded is free here.
  pub readonly records: List<Record> = [],

  // These are in the order that they were first made. `changed_slots` has a word for each page,
  // with a bit for each of them.
  pub readonly changes: List<Change> = [],
  changed_slots: List<u64> = [],
}
  claim @records.size == @pages.size * slots_per_page and @changed_slots.size == @pages.size

  // A sync writes `changes`, so that lists each changed record once, by its right place.
  claim every change in @changes { @position_of(@number_of(change.at)) == change.position }
  claim lists_each_once(@changes, @changed_slots)

spec fn lists_each_once(changes: [Change], changed_slots: [u64]) -> Bool {
  (every position: Size {
    is_set(changed_slots, position) == any change in changes { change.position == position }
  })
    and every later in 0..changes.size {
      every earlier in 0..later { changes[earlier].position != changes[later].position }
    }
}

// Where a slot's record is kept, if its page is here.
pub spec fn RecordCache.position_of(self, number: Size) -> Int? {
  (try @pages.get(number / slots_per_page)) * slots_per_page + number % slots_per_page
}

// Every change is still listed with its old record, and still has its new one.
pub spec fn RecordCache.keeps_changes(self, before: RecordCache) -> Bool {
  @changes.size == before.changes.size and every index, was in before.changes {
    now = @changes[index]
    now.at == was.at
      and now.before == was.before
      and @records.get(now.position) == before.records.get(was.position)
  }
}

// No slot has come to hold a record that it didn't.
spec fn RecordCache.invents_nothing(self, before: RecordCache) -> Bool {
  every number: Size {
    if @position_of(number) is some(now)
        and @records.get(now) is some(found)
        and not found.is_free() {
      before.position_of(number) is some(was) and before.records.get(was) == found
    }
  }
}

pub fn RecordCache.new(
  slots_per_chunk: RecordCount,
  most_pages: Size = default_pages,
) -> RecordCache {
  RecordCache { slots_per_chunk, most_pages }
}

pub inline fn RecordCache.count_names(edit self, gained: Int) { @indexed_names += gained }

// Returns a record's position, if it's here.
pub inline fn RecordCache.find(self, at: Address) -> Size? {
  claim result
    == if @position_of(@number_of(at)) is some(position) and not @records[position].is_free() {
      position
    } else {
      none
    }

  number = @number_of(at)
  page = try @pages.get(number / slots_per_page)
  position = page * slots_per_page + number % slots_per_page
  if @records[position].is_free() { none } else { position }
}

// Starts to fetch a record from memory, along with those beside it. A name usually comes right
// after its head, or after its directory's part.
pub inline fn RecordCache.prefetch(self, at: Address) {
  number = @number_of(at)
  page = @pages.get(number / slots_per_page) else return
  position = page * slots_per_page + number % slots_per_page
  for nearby in -1..=1 { @records.prefetch(position + nearby) }
}

// Returns the position for a slot's record. This may change every other position.
pub inline fn RecordCache.make_place(edit self, at: Address) -> Size {
  claim @position_of(@number_of(at)) == result
  claim @keeps_changes(old self) and @invents_nothing(old self)

  number = @number_of(at)
  page = @pages.get(number / slots_per_page) else @make_page(number / slots_per_page)
  page * slots_per_page + number % slots_per_page
}

// An edit is only synced if `note_change` came first.
pub inline fn RecordCache.record(self, position: Size) -> edit Record { @records[position] }

pub inline fn RecordCache.note_change(edit self, at: Address, position: Size) {
  proved require @position_of(@number_of(at)) == position

  // The first change since the commit is the one that keeps the old record.
  claim @changes
    == if (old @changes).any(change => change.position == position) {
      old @changes
    } else {
      old @changes + [Change { at, position, before: @records[position] }]
    }

  if not @is_changed(position) { @add_change(at, position) }
}

pub inline fn RecordCache.is_changed(self, position: Size) -> Bool {
  is_changed_in(@changed_slots, position)
}

pub fn RecordCache.drop_undone_changes(edit self) {
  claim @changes == (old @changes).filter(change => not is_undone(change, @records))

  for done, change in @changes {
    invariant every position: Size {
      if is_set(@changed_slots, position) { is_set(old @changed_slots, position) }
    }

    invariant every index, listed in @changes {
      is_set(@changed_slots, listed.position) == (index >= done or not is_undone(listed, @records))
    }

    if change.before.is_same_as(@records[change.position]) {
      set_changed(edit @changed_slots, change.position, false)
    }
  }

  @changes.retain(change => is_changed_in(@changed_slots, change.position))
}

spec fn is_undone(change: Change, records: [Record]) -> Bool {
  records.get(change.position) is some(now) and change.before.matches(now)
}

pub fn RecordCache.note_commit(edit self) {
  claim @changes.is_empty()

  for done, change in @changes {
    invariant @changed_slots.size == @pages.size
    invariant every position: Size {
      if is_set(@changed_slots, position) {
        any index in done..@changes.size { @changes[index].position == position }
      }
    }

    set_changed(edit @changed_slots, change.position, false)
  }

  @changes.clear()
}

fn RecordCache.add_change(edit self, at: Address, position: Size) {
  proved require @position_of(@number_of(at)) == position and not is_set(@changed_slots, position)
  claim @changes == old @changes + [Change { at, position, before: @records[position] }]

  set_changed(edit @changed_slots, position, true)
  @changes.push(Change { at, position, before: @records[position] })
}

fn RecordCache.make_page(edit self, key: Size) -> Size {
  proved require @pages.get(key) is none
  claim @pages.get(key) == result and @keeps_changes(old self) and @invents_nothing(old self)

  for_names = @indexed_names * records_per_name / slots_per_page
  if @pages.size >= @kept_pages + @most_pages + for_names { @forget_unchanged() }
  @add_page(key)
}

fn RecordCache.add_page(edit self, key: Size) -> Size {
  proved require @pages.get(key) is none
  claim @pages.get(key) == result and result == old @pages.size
  claim every other: Size { other == key or @pages.get(other) == (old @pages).get(other) }
  claim every position, kept in @records {
    if position < old @records.size { kept == (old @records)[position] } else { kept.is_free() }
  }

  @records.grow_by(slots_per_page, Record.free())
  @changed_slots.push(0)
  @pages.add(key)
}

fn RecordCache.forget_unchanged(edit self) {
  claim @keeps_changes(old self) and @invents_nothing(old self)
  claim every key: Size {
    if (old @pages).get(key) is none { @pages.get(key) is none }
  }

  var kept = RecordCache {
    slots_per_chunk: @slots_per_chunk,
    most_pages: @most_pages,
    indexed_names: @indexed_names,
  }

  for done, change in @changes {
    invariant kept.slots_per_chunk == @slots_per_chunk and kept.changes.size == done
    invariant every index, now in kept.changes {
      was = @changes[index]
      now.at == was.at
        and now.before == was.before
        and kept.records.get(now.position) == @records.get(was.position)
    }

    invariant kept.invents_nothing(self)
    invariant every key: Size {
      if @pages.get(key) is none { kept.pages.get(key) is none }
    }

    number = @number_of(change.at)
    prove every earlier in kept.changes { kept.number_of(earlier.at) != number }
    page = kept.pages.get(number / slots_per_page) else kept.add_page(number / slots_per_page)
    position = page * slots_per_page + number % slots_per_page
    prove every earlier in kept.changes { earlier.position != position }
    kept.records[position] = change.before
    kept.add_change(change.at, position)
    kept.records[position] = @records[change.position]
  }

  kept.kept_pages = kept.pages.size
  self = kept
}

// Counts the slots of the whole volume.
pub inline fn RecordCache.number_of(self, at: Address) -> Size {
  at.chunk * @slots_per_chunk + at.slot
}

inline fn is_changed_in(slots: [u64], position: Size) -> Bool {
  claim result == is_set(slots, position)

  (slots[position / slots_per_page] & bit_of(position)) != 0
}

inline fn set_changed(edit slots: [u64], position: Size, is_changed: Bool) {
  claim every other: Size {
    is_set(slots, other) == if other == position { is_changed } else { is_set(old slots, other) }
  }

  edit word = slots[position / slots_per_page]
  word = if is_changed { word | bit_of(position) } else { word & ~bit_of(position) }
}

inline fn bit_of(position: Size) -> u64 { u64(1) << (position % slots_per_page) }
