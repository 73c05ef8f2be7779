// With so few keys, entries share them, and run from the table's end round to its start.
type Step = add(u8) | remove(u8)

test "a table holds what a list does" (steps: List<Step>) {
  var table = Cells(), plain = List<(Key, Value)>()
  for index, step in steps {
    match step {
      :add(number) => {
        key = Key(Int(number | 0xc3) << 16)
        table.add(key, index + 1)
        plain.push((key, index + 1))
      }
      :remove(which) => if not plain.is_empty() {
        (key, value) = plain.remove(Int(which) % plain.size)
        table.remove(table.search(key, found => found == value).at)
        expect table.search(key, found => found == value).value is none
      }
    }

    expect table.size == plain.size
    expect plain.all(((key, value)) => table.search(key, found => found == value).value == value)
  }

  expect table.values().sorted() == plain.map(((_, value)) => value)
}
