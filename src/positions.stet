// Gives each number a position, counting from 0. It's for the numbers of pages and chunks, which
// are looked up all the time, and are mostly low because a volume fills from its start.

// The table of low keys may have this many entries, and `spread` more for each key.
const least_low_keys = 1 << 16
const spread = 64

pub type Positions {
  // This has a key's position plus one, or else 0.
  low: List<u32> = [],
  high: Map<Size, Size> = Map(),
  pub readonly size: Size = 0,
}
  // No two keys share a position.
  claim every key: Size {
    if @get(key) is some(position) { position < @size }
  }
  claim every a: Size {
    every b: Size { a == b or @get(a) is none or @get(a) != @get(b) }
  }

pub fn Positions.new() -> Positions {
  claim result.size == 0 and every key: Size { result.get(key) is none }

  Positions {}
}

pub inline fn Positions.get(self, key: Size) -> Size? {
  if key < @low.size and @low[key] != 0 { return @low[key] - 1 }
  if @high.is_empty() { none } else { @get_high(key) }
}

// Gives the next position to a key that has none.
pub fn Positions.add(edit self, key: Size) -> Size {
  claim result == old @size and @size == result + 1
  claim if (old self).get(key) is none { @get(key) == result }
  claim every other: Size { other == key or @get(other) == (old self).get(other) }

  if key < least_low_keys + spread * @size and u32.of(@size + 1) is some(entry) {
    @low.grow_to(key + 1, 0)
    @low[key] = entry
  } else {
    @high[key] = @size
  }

  @size += 1
  @size - 1
}

fn Positions.get_high(self, key: Size) -> Size? { @high.get(key) }

test "positions agree with a Map's" (keys: List<Size>) {
  var positions = Positions(), plain = Map<Size, Size>()
  for key in keys {
    expect positions.get(key) == plain.get(key)
    if not plain.has(key) {
      expect positions.add(key) == plain.position_or_insert(key, plain.size)
    }
  }

  expect plain.all((key, position) => positions.get(key) == position)
}
