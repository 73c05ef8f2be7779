import ./layout { Shape }

const largest = Layout { shape: Shape { records: 1 << 16 }, chunk_count: layout.max_chunks }

fn longest_name() -> Body {
  :name(Name { directory: 65_535, text: "é".repeat(max_name_size / 2) })
}

fn fullest_span() -> Body {
  runs = List.filled_by(max_runs, index => Run { first: 70_000 + 3 * index, count: 2 })
  :file(Span { start: 1 << 50, end: (1 << 50) + max_runs * 1024 - 1, runs })
}

test "a slot holds the old record until its commit, and then the new one" (
  head: Address,
  previous: Address?,
  next: Address?,
  commits: u32,
) {
  before = Record { head, previous, next, body: each(longest_name(), fullest_span(), :directory) }
  after = Record {
    head,
    previous: next,
    next: previous,
    body: each(longest_name(), fullest_span()),
  }

  block = encode(Int(commits) + 1, before, after)
  expect decode(block, commits, largest, 0) == before
  expect decode(block, Int(commits) + 1, largest, 0) == after
}

test "a blank slot is free, and so is one whose record isn't committed yet" {
  expect decode(sealed.blank, 0, largest, 0) is none
  block = encode(2, none, Record { head: record.root, body: :directory })
  expect decode(block, 1, largest, 0) is none
}

test "any flipped bit is noticed" {
  block = encode(1, none, Record { head: record.root, body: longest_name() })
  for bit in 0..(payload_size + 4) * 8 {
    var flipped = copy block
    flipped[bit / 8] ^= u8(1) << (bit % 8)
    expect decode(flipped, 1, largest, 9) fails :damaged_chunk(9)
  }
}

test "a record that points outside its chunk or its disk is damaged" {
  small = Layout { shape: Shape { records: 4, data_blocks: 4 }, chunk_count: 2 }
  sound = Record { head: record.root, body: :directory }
  bad = each(
    Record { ..sound, next: Address { chunk: 2, slot: 0 } },
    Record { ..sound, previous: Address { chunk: 1, slot: 4 } },
    Record { ..sound, body: :name(Name { directory: 4, text: "a" }) },
    Record { ..sound, body: :file(Span { end: 1, runs: [Run { first: 3, count: 1 }] }) },
    Record { ..sound, body: :file(Span { end: 1, runs: [Run { first: 8, count: 1 }] }) },
    Record { ..sound, body: :file(Span { end: 513, runs: [Run { first: 4, count: 1 }] }) },
  )

  expect decode(encode(1, none, bad), 1, small, 0) fails :damaged_chunk(0)
}
