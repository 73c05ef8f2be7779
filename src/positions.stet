// A hash table that gives each number a position, counting from 0. It's for the numbers of pages
// and chunks, which are looked up so often that a Map's calls would be a large part of the time.

type Cell { key: Int = -1, position: Size = 0 }

// A key is in the first free cell from its home on. Fewer than half of the cells are used.
pub type Positions { cells: List<Cell>, pub readonly size: Size = 0 }

pub fn Positions.new() -> Positions { Positions { cells: List.filled(8, Cell {}) } }

pub inline fn Positions.get(self, key: Size) -> Size? {
  cell = @cells[@find(key)]
  if cell.key == key { cell.position } else { none }
}

// Gives the next position to a key that has none.
pub fn Positions.add(edit self, key: Size) -> Size {
  if 2 * (@size + 1) >= @cells.size {
    for cell in replace(edit @cells, List.filled(2 * @cells.size, Cell {})) {
      if cell.key >= 0 { @cells[@find(cell.key)] = cell }
    }
  }

  @cells[@find(key)] = Cell { key, position: @size }
  @size += 1
  @size - 1
}

// Returns the cell that has a key, or else the free one where it would go.
inline fn Positions.find(self, key: Size) -> Size {
  mixed = u64(key) *% 0x9e37_79b9_7f4a_7c15
  var at = Size(((mixed ^ (mixed >> 32)) *% 0xd6e8_feb8_6659_fd93).mul_high(u64(@cells.size)))
  while @cells[at].key != key and @cells[at].key >= 0 {
    at = if at + 1 == @cells.size { 0 } else { at + 1 }
  }

  at
}

test "positions agree with a Map's" (keys: List<Size>) {
  var positions = Positions(), plain = Map<Size, Size>()
  for key in keys {
    expect positions.get(key) == plain.get(key)
    if not plain.has(key) {
      expect positions.add(key) == plain.position_or_insert(key, plain.size)
    }
  }

  expect plain.all((key, position) => positions.get(key) == position)
}
