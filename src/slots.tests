import random
import /tests/plain/slots as plain_slots
import ./layout { Shape }
import ./record { Address, Run, max_name_size, max_runs, root }
import ./sample_records { chained, file_with }
import ./sealed { payload_size }

const largest = Layout { shape: Shape { records: 1 << 16 }, chunk_count: layout.max_chunks }

fn longest_name() -> Record { Record.name(65_535, "é".repeat(max_name_size / 2)) }

fn fullest_part() -> Record {
  runs = List.filled_by(max_runs, index => Run { first: 70_000 + 3 * index, count: 2 })
  file_with(1 << 50, (1 << 50) + max_runs * 1024 - 1, runs)
}

test "a slot holds the old record until its commit, and then the new one" (
  head: Address,
  previous: Address?,
  next: Address?,
  commits: u32,
) {
  before = chained(each(longest_name(), fullest_part(), Record.directory()), head, previous, next)
  after = chained(each(longest_name(), fullest_part()), head, previous: next, next: previous)
  block = encode(Int(commits) + 1, before, after)
  expect decode(block, commits, largest, 0) == before
  expect decode(block, Int(commits) + 1, largest, 0) == after
}

test "a blank slot is free, and so is one whose record isn't committed yet" {
  expect decode(sealed.blank, 0, largest, 0).is_free()
  block = encode(2, Record.free(), chained(Record.directory(), root))
  expect decode(block, 1, largest, 0).is_free()
}

test "a bad slot that's being repaired stays bad until its commit, and if it's rolled back" {
  block = encode(2, Record.invalid(), chained(Record.directory(), root))
  expect decode(block, 1, largest, 9) fails :damaged_chunk(9)
  expect decode(roll_back(block, 1), 2, largest, 9) fails :damaged_chunk(9)
  expect decode(block, 2, largest, 9).is_directory()
}

test "any flipped bit is noticed" {
  block = encode(1, Record.free(), chained(longest_name(), root))
  for bit in 0..(payload_size + 4) * 8 {
    var flipped = copy block
    flipped[bit / 8] ^= u8(1) << (bit % 8)
    expect decode(flipped, 1, largest, 9) fails :damaged_chunk(9)
  }
}

test "a record that points outside its chunk or its disk is damaged" {
  small = Layout { shape: Shape { records: 4, data_blocks: 4 }, chunk_count: 2 }
  bad = each(
    chained(Record.directory(), root, next: Address { chunk: 2, slot: 0 }),
    chained(Record.directory(), root, previous: Address { chunk: 1, slot: 4 }),
    chained(Record.name(4, "a"), root),
    chained(file_with(0, 1, [Run { first: 3, count: 1 }]), root),
    chained(file_with(0, 1, [Run { first: 8, count: 1 }]), root),
    chained(file_with(0, 513, [Run { first: 4, count: 1 }]), root),
  )

  expect decode(encode(1, Record.free(), bad), 1, small, 0) fails :damaged_chunk(0)
}

test "a forged record is refused exactly when the plain version refuses it" (seed: Int) {
  within = Layout { shape: Shape { records: 4, data_blocks: 4 }, chunk_count: 2 }
  var rng = random.new(seed)
  runs = [Run { first: 4, count: 1 }, Run { first: 6, count: 2 }]
  for body in [Record.directory(), Record.name(1, "né"), file_with(512, 2000, runs)] {
    for at in 0..64 {
      var block = encode(1, Record.free(), chained(body, root, root, root))
      block[at] = u8(rng.below(if rng.chance(0.7) { 9 } else { 256 }))
      sealed.seal(edit block)
      is_free: Bool? = decode(block, 1, within, 0).is_free() catch _ { none }
      expect is_free == ((plain_slots.decode(block, 1, within, 0) is none) catch _ { none })
    }
  }
}
