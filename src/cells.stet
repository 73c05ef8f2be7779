// A hash table whose entries take eight bytes: a key of 24 bits and a value of 40. Several entries
// may have the same key.

pub type Key = Int where 0 <= it < 1 << 24
pub type Value = Int where 1 <= it < 1 << 40

// An entry is in the first free cell from its key's home on, and a free cell is 0. Homes are in the
// order of their keys, so the keys have to be spread evenly.
pub type Cells { cells: List<u64> = [], pub readonly size: Size = 0 }

pub fn Cells.new() -> Cells { Cells {} }

// Gives `is_wanted` each value that has this key, and returns where the first one that it accepts
// is, or else the free cell that ended the search. It also returns how many cells it passed.
pub inline fn Cells.search<E>(self, key: Key, is_wanted: fn(Value) -> Bool fails E) -> Search
    fails E {
  if @cells.is_empty() { return Search { at: 0, value: none, passed: 0 } }

  var at = @home_of(key), passed = 0
  loop {
    cell = @cells[at]
    if cell == 0 { return Search { at, value: none, passed } }
    if key_of(cell) == key and is_wanted(value_of(cell)) {
      return Search { at, value: value_of(cell), passed }
    }

    at = @after(at)
    passed += 1
  }
}

pub data Search { at: Size, value: Value?, passed: Int }

pub inline fn Cells.prefetch(self, key: Key) { @cells.prefetch(@home_of(key)) }

pub inline fn Cells.add(edit self, key: Key, value: Value) {
  if 3 * (@size + 1) > 2 * @cells.size { @grow() }
  @put((u64(key) << 40) | u64(value))
  @size += 1
}

// Changes an entry that a search found.
pub inline fn Cells.set_value(edit self, at: Size, value: Value) {
  @cells[at] = (u64(key_of(@cells[at])) << 40) | u64(value)
}

// Removes an entry that a search found. Later ones move back, so that no search stops at the gap.
pub fn Cells.remove(edit self, at: Size) {
  var gap = at, next = @after(at)
  while @cells[next] != 0 {
    if @distance(@home_of(key_of(@cells[next])), next) >= @distance(gap, next) {
      @cells[gap] = @cells[next]
      gap = next
    }

    next = @after(next)
  }

  @cells[gap] = 0
  @size -= 1
}

pub fn Cells.values(self) -> List<Value> {
  @cells.filter_map(cell => if cell == 0 { none } else { value_of(cell) })
}

// Makes room for this many entries in all.
pub fn Cells.reserve(edit self, count: Size) {
  var capacity = max(@cells.size, 4)
  while 3 * count > 2 * capacity { capacity *= 2 }
  if capacity == @cells.size { return }

  for cell in replace(edit @cells, List.filled(capacity, u64(0))) {
    if cell != 0 { @put(cell) }
  }
}

fn Cells.grow(edit self) { @reserve(@size + 1) }

inline fn Cells.put(edit self, cell: u64) {
  var at = @home_of(key_of(cell))
  while @cells[at] != 0 { at = @after(at) }
  @cells[at] = cell
}

inline fn Cells.home_of(self, key: Key) -> Size {
  Size((u64(key) << 40).mul_high(u64(@cells.size)))
}

// The number of cells is a power of two, and the first comes after the last.
inline fn Cells.after(self, at: Size) -> Size { (at + 1) & (@cells.size - 1) }

inline fn Cells.distance(self, from: Size, to: Size) -> Size { (to - from) & (@cells.size - 1) }

inline fn key_of(cell: u64) -> Key { Key(cell >> 40) }

inline fn value_of(cell: u64) -> Value { Value(cell & ((1 << 40) - 1)) }
