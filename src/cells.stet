// A hash table whose entries take eight bytes: a key of 24 bits and a value of 40. Several entries
// may have the same key.

pub type Key = Int where 0 <= it < 1 << 24
pub type Value = Int where 1 <= it < 1 << 40

// An entry is in the first free cell from its key's home on, and a free cell is 0. Homes are in the
// order of their keys, so the keys have to be spread evenly.
pub type Cells { cells: List<u64> = [], pub readonly size: Size = 0 }
  claim (@cells.size & (@cells.size - 1)) == 0 and is_searchable(@cells)
  claim @size == @cells.size - @cells.count_of(0) and 3 * @size <= 2 * @cells.size

// No free cell lies between an entry and its home.
spec fn is_searchable(cells: [u64]) -> Bool {
  every at in 0..cells.size {
    every before in 0..cells.size {
      if cells[at] != 0 and is_on_the_way(cells.size, key_of(cells[at]), at, before) {
        cells[before] != 0
      }
    }
  }
}

// A search for the key comes to `before` earlier than to `at`.
spec fn is_on_the_way(size: Size, key: Key, at: Int, before: Int) -> Bool {
  steps(size, home_of(key, size), before) < steps(size, home_of(key, size), at)
}

spec fn steps(size: Int, from: Int, to: Int) -> Int {
  if to >= from { to - from } else { to - from + size }
}

// How many times the table has an entry.
pub spec fn Cells.times(self, key: Key, value: Value) -> Int { @cells.count_of(entry(key, value)) }

// The cell has this entry.
pub spec fn Cells.has_at(self, at: Int, key: Key, value: Value) -> Bool {
  @cells.get(at) == entry(key, value)
}

pub spec fn Cells.is_taken(self, at: Int) -> Bool { @cells.get(at) is some(cell) and cell != 0 }

pub fn Cells.new() -> Cells { Cells {} }

// Gives `is_wanted` each value that has this key, and returns where the first one that it accepts
// is, or else the free cell that ended the search. It also returns how many cells it passed.
pub inline fn Cells.search<E>(self, key: Key, is_wanted: fn(Value) -> Bool fails E) -> Search
    fails E {
  // It finds an entry that was accepted, unless each one with this key was turned down.
  claim if succeeds and result.value is some(value) {
    @has_at(result.at, key, value) and ask(value) returned true
  }

  claim if succeeds and result.value is none {
    every value: Value { @times(key, value) == 0 or ask(value) returned false }
  }

  if @cells.is_empty() { return Search { at: 0, value: none, passed: 0 } }

  var at = home_of(key, @cells.size), passed = 0
  loop {
    invariant at < @cells.size
    invariant every before in 0..@cells.size {
      if is_on_the_way(@cells.size, key, at, before) {
        every value: Value {
          @cells[before] != entry(key, value) or ask(value) returned false
        }
      }
    }

    cell = @cells[at]
    if cell == 0 { return Search { at, value: none, passed } }
    if key_of(cell) == key and ask(value_of(cell), is_wanted) {
      return Search { at, value: value_of(cell), passed }
    }

    at = after(at, @cells.size)
    passed += 1
  }
}

// A claim can name this call, though not the closure's.
inline fn ask<E>(value: Value, is_wanted: fn(Value) -> Bool fails E) -> Bool fails E {
  is_wanted(value)
}

pub data Search { at: Size, value: Value?, passed: Int }

pub inline fn Cells.prefetch(self, key: Key) { @cells.prefetch(home_of(key, @cells.size)) }

pub inline fn Cells.add(edit self, key: Key, value: Value) {
  claim every k: Key {
    every v: Value {
      @times(k, v) == (old self).times(k, v) + Int(k == key and v == value)
    }
  }

  if 3 * (@size + 1) > 2 * @cells.size { @grow() }
  put(edit @cells, entry(key, value))
  @size += 1
}

// Changes an entry that a search found.
pub inline fn Cells.set_value(edit self, at: Size, value: Value) {
  require @cells[at] != 0
  claim @cells == (old @cells).with_item_at(at, entry(key_of((old @cells)[at]), value))

  @cells[at] = entry(key_of(@cells[at]), value)
}

// Removes an entry that a search found. Later ones move back, so that no search stops at the gap.
pub fn Cells.remove(edit self, at: Size) {
  require @cells[at] != 0
  claim every k: Key {
    every v: Value {
      @times(k, v) == (old self).times(k, v) - Int((old self).has_at(at, k, v))
    }
  }

  size = @cells.size
  spec free = @cells.find(0) else 0
  var gap = at, next = after(at, size)
  while @cells[next] != 0 {
    invariant @cells.size == size and gap < size and next < size and gap != next
    invariant @cells[gap] != 0 and @cells[free] == 0 and is_searchable(@cells)

    // The entries that stayed where they were don't need the gap.
    invariant every stayed in 0..size {
      if 0 < steps(size, gap, stayed) < steps(size, gap, next) {
        @cells[stayed] != 0 and not is_on_the_way(size, key_of(@cells[stayed]), stayed, gap)
      }
    }

    if distance(home_of(key_of(@cells[next]), size), next, size) >= distance(gap, next, size) {
      @cells[gap] = @cells[next]
      gap = next
    }

    next = after(next, size)
  }

  prove every other in 0..size {
    if @cells[other] != 0 { not is_on_the_way(size, key_of(@cells[other]), other, gap) }
  }

  @cells[gap] = 0
  @size -= 1
}

pub fn Cells.keys(self) -> List<Key> {
  @cells.filter_map(cell => if cell == 0 { none } else { key_of(cell) })
}

pub fn Cells.values(self) -> List<Value> {
  @cells.filter_map(cell => if cell == 0 { none } else { value_of(cell) })
}

// Doubles the table.
fn Cells.grow(edit self) {
  claim @size == old @size and 3 * (@size + 1) <= 2 * @cells.size
  claim every cell: u64 {
    cell == 0 or @cells.count_of(cell) == (old @cells).count_of(cell)
  }

  var grown = List.filled(max(2 * @cells.size, 4), u64(0))
  for done, cell in @cells {
    invariant grown.size - grown.count_of(0) == done - @cells[..done].count_of(0)
    invariant every other: u64 {
      other == 0 or grown.count_of(other) == @cells[..done].count_of(other)
    }

    if cell != 0 { put(edit grown, cell) }
  }

  @cells = grown
}

inline fn put(edit cells: [u64], cell: u64) {
  proved require cell != 0
    and (cells.size & (cells.size - 1)) == 0
    and is_searchable(cells)
    and cells.count_of(0) > 0
  claim is_searchable(cells)
  claim every other: u64 {
    cells.count_of(other) == (old cells).count_of(other) + Int(other == cell) - Int(other == 0)
  }

  var at = home_of(key_of(cell), cells.size)
  while cells[at] != 0 {
    invariant every before in 0..cells.size {
      if is_on_the_way(cells.size, key_of(cell), at, before) { cells[before] != 0 }
    }

    at = after(at, cells.size)
  }

  cells[at] = cell
}

inline fn home_of(key: Key, size: Size) -> Size {
  claim result < size or size == 0

  Size((u64(key) << 40).mul_high(u64(size)))
}

// The number of cells is a power of two, and the first comes after the last.
inline fn after(at: Size, size: Size) -> Size {
  claim if at < size and (size & (size - 1)) == 0 {
    result == if at + 1 == size { 0 } else { at + 1 }
  }

  (at + 1) & (size - 1)
}

inline fn distance(from: Size, to: Size, size: Size) -> Size {
  claim if from < size and to < size and (size & (size - 1)) == 0 {
    result == steps(size, from, to)
  }

  (to - from) & (size - 1)
}

inline fn entry(key: Key, value: Value) -> u64 {
  claim result == key * (1 << 40) + value

  (u64(key) << 40) | u64(value)
}

inline fn key_of(cell: u64) -> Key { Key(cell >> 40) }

inline fn value_of(cell: u64) -> Value { Value(cell & ((1 << 40) - 1)) }
