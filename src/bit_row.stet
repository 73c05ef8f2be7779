// A row of bits, kept in 64-bit words.

import ./record { Run, has_block }

pub spec fn is_set(words: [u64], bit: Int) -> Bool {
  0 <= bit < words.size * 64 and has_bit(words[bit / 64], bit % 64)
}

// How many of the bits in from..end are clear in both rows.
pub spec fn clear_bits(a: [u64], b: [u64], from: Int, end: Int) -> Int {
  decreases max(end - from, 0)
  claim 0 <= result <= max(end - from, 0)
  claim (result == 0) == every bit in from..end { is_set(a, bit) or is_set(b, bit) }
  claim if from <= end and (every bit in from..end { not is_set(a, bit) and not is_set(b, bit) }) {
    result == end - from
  }

  if end <= from { return 0 }
  clear_bits(a, b, from, end - 1) + Int(not is_set(a, end - 1) and not is_set(b, end - 1))
}

pub fn count_clear(a: [u64], b: [u64], from: Size, end: Size) -> Int {
  claim result == clear_bits(a, b, from, end)

  var count = 0, bit: Int = from
  while bit < end {
    width = min(64 - bit % 64, end - bit)
    count += (~(a[bit / 64] | b[bit / 64]) & mask(bit % 64, width)).count_ones()
    proof word_counts(a, b, bit, width)
    proof counts_add_up(a, b, from, bit, bit + width)
    bit += width
  }

  count
}

// Sets or clears the bits in from..end.
pub inline fn fill(edit words: [u64], from: Size, end: Size, value: Bool) {
  claim every other: Int {
    is_set(words, other) == if from <= other < end { value } else { is_set(old words, other) }
  }

  claim every index in 0..words.size {
    from / 64 <= index and index * 64 < end or words[index] == (old words)[index]
  }

  var bit: Int = from
  while bit < end {
    invariant from <= bit <= max(from, end)

    width = min(64 - bit % 64, end - bit)
    words[bit / 64] = filled(words[bit / 64], bit % 64, width, value)
    bit += width
  }
}

// Returns the first bit in from..end that's set in either row, or else `end`.
pub fn first_set(a: [u64], b: [u64], from: Size, end: Size) -> Size {
  claim min(from, end) <= result <= end
  claim every bit in from..result { not is_set(a, bit) and not is_set(b, bit) }
  claim result == end or is_set(a, result) or is_set(b, result)

  var bit: Int = from
  while bit < end {
    invariant from <= bit
      and every passed in from..bit { not is_set(a, passed) and not is_set(b, passed) }

    (x, y) = (a[bit / 64], b[bit / 64])
    found = first_in_word(x | y, bit % 64)
    if found < 64 { return min(bit - bit % 64 + found, end) }
    bit += 64 - bit % 64
  }

  end
}

// Returns the first bit in from..end that's clear in both rows, or else `end`.
pub fn first_clear(a: [u64], b: [u64], from: Size, end: Size) -> Size {
  claim min(from, end) <= result <= end
  claim every bit in from..result { is_set(a, bit) or is_set(b, bit) }
  claim result == end or (not is_set(a, result) and not is_set(b, result))

  var bit: Int = from
  while bit < end {
    invariant from <= bit and every passed in from..bit { is_set(a, passed) or is_set(b, passed) }

    (x, y) = (a[bit / 64], b[bit / 64])
    found = first_in_word(~(x | y), bit % 64)
    if found < 64 { return min(bit - bit % 64 + found, end) }
    bit += 64 - bit % 64
  }

  end
}

// Returns the bits before `end` that are set, in order.
pub fn set_bits(words: [u64], end: Size) -> List<Size> {
  claim every bit: Size { result.has(bit) == (bit < end and is_set(words, bit)) }

  var bits = List<Size>(), next = first_set(words, words, 0, end)
  while next < end {
    invariant next <= end and (next == end or is_set(words, next))
    invariant every bit: Size { bits.has(bit) == (bit < next and is_set(words, bit)) }

    bits.push(next)
    next = first_set(words, words, next + 1, end)
  }

  bits
}

// Returns those bits of the runs that are clear in both rows.
pub fn clear_among(a: [u64], b: [u64], runs: [Run]) -> List<Run> {
  claim every bit: Int {
    has_block(result, bit) == (has_block(runs, bit) and not is_set(a, bit) and not is_set(b, bit))
  }

  var found = List<Run>()
  for done, run in runs {
    var from = run.first
    while from < run.end() {
      invariant run.first <= from <= run.first + run.count
      invariant every bit: Int {
        is_passed = has_block(runs[..done], bit) or run.first <= bit < from
        has_block(found, bit) == (is_passed and not is_set(a, bit) and not is_set(b, bit))
      }

      first = first_clear(a, b, from, run.end())
      from = first_set(a, b, first, run.end())
      if first < from { found.push(Run { first, count: from - first }) }
    }
  }

  found
}

// Returns a word's first bit from `from` on that's set, or else 64 or more.
inline fn first_in_word(word: u64, from: Int) -> Int {
  require 0 <= from < 64
  claim from <= result and (result >= 64 or has_bit(word, result))
  claim every k in 0..64 {
    if from <= k < result { not has_bit(word, k) }
  }

  from + (word >> from).trailing_zeros()
}

inline fn filled(word: u64, from: Int, width: Int, value: Bool) -> u64 {
  require 0 <= from < from + width <= 64
  claim every k in 0..64 {
    has_bit(result, k) == if from <= k < from + width { value } else { has_bit(word, k) }
  }

  if value { word | mask(from, width) } else { word & ~mask(from, width) }
}

inline fn mask(from: Int, width: Int) -> u64 { (~u64(0) >> (64 - width)) << from }

pub proof fn counts_add_up(a: [u64], b: [u64], from: Int, middle: Int, end: Int) {
  require from <= middle <= end
  claim clear_bits(a, b, from, end)
    == clear_bits(a, b, from, middle) + clear_bits(a, b, middle, end)
}

// A count only depends on which of its own bits are clear in both rows.
pub proof fn same_counts(a: [u64], b: [u64], c: [u64], d: [u64], from: Int, end: Int) {
  require every bit in from..end {
    (is_set(a, bit) or is_set(b, bit)) == (is_set(c, bit) or is_set(d, bit))
  }

  claim clear_bits(a, b, from, end) == clear_bits(c, d, from, end)
}

// If only the bits of a run change, each count around it changes as the run's own does.
pub proof fn counts_follow_run(
  was: [u64],
  now: [u64],
  other: [u64],
  run: Run,
  from: Int,
  end: Int,
) {
  require every bit: Int {
    run.first <= bit < run.first + run.count or is_set(now, bit) == is_set(was, bit)
  }

  require 0 <= from <= end <= 1 << 56

  spec (first, last) = (run.first, run.first + run.count)
  claim if last <= from or end <= first {
    clear_bits(now, now, from, end) == clear_bits(was, was, from, end)
      and clear_bits(now, other, from, end) == clear_bits(was, other, from, end)
  }

  claim if from <= first and last <= end {
    clear_bits(now, now, from, end) - clear_bits(now, now, first, last)
        == clear_bits(was, was, from, end) - clear_bits(was, was, first, last)
      and clear_bits(now, other, from, end) - clear_bits(now, other, first, last)
        == clear_bits(was, other, from, end) - clear_bits(was, other, first, last)
  }

  if from <= first and last <= end {
    same_around(now, now, was, was, from, first, last, end)
    same_around(now, other, was, other, from, first, last, end)
  }
}

proof fn same_around(
  a: [u64],
  b: [u64],
  c: [u64],
  d: [u64],
  from: Int,
  first: Int,
  last: Int,
  end: Int,
) {
  require from <= first <= last <= end
  require every bit in from..end {
    first <= bit < last or (is_set(a, bit) or is_set(b, bit)) == (is_set(c, bit) or is_set(d, bit))
  }

  claim clear_bits(a, b, from, end) - clear_bits(a, b, first, last)
    == clear_bits(c, d, from, end) - clear_bits(c, d, first, last)

  // The bits before the run count the same.
  same_counts(a, b, c, d, from, first)

  // So do those after it.
  same_counts(a, b, c, d, last, end)
  counts_add_up(a, b, from, first, end)
  counts_add_up(a, b, first, last, end)
  counts_add_up(c, d, from, first, end)
  counts_add_up(c, d, first, last, end)
}

proof fn word_counts(a: [u64], b: [u64], bit: Int, width: Int) {
  require 0 <= bit, bit / 64 < a.size, bit / 64 < b.size, 1 <= width <= 64 - bit % 64
  decreases width
  claim (~(a[bit / 64] | b[bit / 64]) & mask(bit % 64, width)).count_ones()
    == clear_bits(a, b, bit, bit + width)

  one_more_bit(a[bit / 64], b[bit / 64], bit % 64, width)
  if width > 1 { word_counts(a, b, bit, width - 1) }
}

proof fn one_more_bit(x: u64, y: u64, from: Int, width: Int) {
  require 0 <= from < 64, 1 <= width <= 64 - from
  claim (~(x | y) & mask(from, width)).count_ones()
    == (if width == 1 { 0 } else { (~(x | y) & mask(from, width - 1)).count_ones() })
      + Int(not has_bit(x, from + width - 1) and not has_bit(y, from + width - 1)) by bits
}
