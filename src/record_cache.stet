// The records that are in memory, and what each changed one was at the last commit.

import ./layout { RecordCount }
import ./positions { Positions }
import ./record { Address, Record }

// Records are kept in pages of consecutive slots, so that a file's records lie together.
const slots_per_page = 64

// Once it has gained this many pages, the cache forgets the records that haven't changed.
const default_pages = 1 << 14

// It may gain this many more records for each name that's indexed, since an index needs its names'
// records and their heads.
const records_per_name = 3

pub data Change { at: Address, position: Size, before: Record }

pub type RecordCache {
  slots_per_chunk: RecordCount,
  most_pages: Size,
  pages: Positions = Positions(),

  // How many pages were left when the cache last forgot.
  kept_pages: Size = 0,
  pub indexed_names: Int = 0,

  // A record that hasn't been loaded is free here.
  pub records: List<Record> = [],

  // These are in the order that they were first made. `changed_slots` has a word for each page,
  // with a bit for each of them.
  pub readonly changes: List<Change> = [],
  changed_slots: List<u64> = [],
}

pub fn RecordCache.new(
  slots_per_chunk: RecordCount,
  most_pages: Size = default_pages,
) -> RecordCache {
  RecordCache { slots_per_chunk, most_pages }
}

// Returns a record's position, if it's here.
pub inline fn RecordCache.find(self, at: Address) -> Size? {
  number = @number_of(at)
  page = try @pages.get(number / slots_per_page)
  position = page * slots_per_page + number % slots_per_page
  if @records[position].is_free() { none } else { position }
}

// Starts to fetch a record from memory, along with those beside it. A name usually comes right
// after its head, or after its directory's part.
pub inline fn RecordCache.prefetch(self, at: Address) {
  number = @number_of(at)
  page = @pages.get(number / slots_per_page) else return
  position = page * slots_per_page + number % slots_per_page
  for nearby in -1..=1 { @records.prefetch(position + nearby) }
}

// Returns the position for a slot's record. This may change every other position.
pub inline fn RecordCache.make_place(edit self, at: Address) -> Size {
  number = @number_of(at)
  page = @pages.get(number / slots_per_page) else @make_page(number / slots_per_page)
  page * slots_per_page + number % slots_per_page
}

pub inline fn RecordCache.change(edit self, at: Address, position: Size) -> edit Record {
  if not @is_changed(position) { @add_change(at, position) }
  @records[position]
}

pub inline fn RecordCache.is_changed(self, position: Size) -> Bool {
  (@changed_slots[position / slots_per_page] & bit_of(position)) != 0
}

pub fn RecordCache.drop_undone_changes(edit self) {
  @changes.retain(change => {
    is_undone = change.before.is_same_as(@records[change.position])
    if is_undone {
      @changed_slots[change.position / slots_per_page] &= ~bit_of(change.position)
    }

    not is_undone
  })
}

pub fn RecordCache.note_commit(edit self) {
  for change in @changes { @changed_slots[change.position / slots_per_page] = 0 }
  @changes.clear()
}

fn RecordCache.add_change(edit self, at: Address, position: Size) {
  @changed_slots[position / slots_per_page] |= bit_of(position)
  @changes.push(Change { at, position, before: @records[position] })
}

fn RecordCache.make_page(edit self, key: Size) -> Size {
  for_names = @indexed_names * records_per_name / slots_per_page
  if @pages.size >= @kept_pages + @most_pages + for_names { @forget_unchanged() }
  @add_page(key)
}

fn RecordCache.add_page(edit self, key: Size) -> Size {
  for _ in 0..slots_per_page { @records.push(Record.free()) }
  @changed_slots.push(0)
  @pages.add(key)
}

fn RecordCache.forget_unchanged(edit self) {
  var changes = @changes.take()
  changed = changes.map(change => replace(edit @records[change.position], Record.free()))
  @pages = Positions()
  @records.clear()
  @changed_slots.clear()
  for index, kept in take changed {
    edit change = changes[index]
    number = @number_of(change.at)
    page = @pages.get(number / slots_per_page) else @add_page(number / slots_per_page)
    change.position = page * slots_per_page + number % slots_per_page
    @records[change.position] = kept
    @changed_slots[page] |= bit_of(change.position)
  }

  @changes = changes
  @kept_pages = @pages.size
}

// Counts the slots of the whole volume.
pub inline fn RecordCache.number_of(self, at: Address) -> Size {
  at.chunk * @slots_per_chunk + at.slot
}

inline fn bit_of(position: Size) -> u64 { u64(1) << (position % slots_per_page) }
