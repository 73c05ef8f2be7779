import ./sample_records { chained, file_with }

const near = Address { chunk: 1, slot: 2 }
const far = Address { chunk: 7, slot: 0 }

fn head() -> Record { chained(Record.file(0, 512), near, next: far) }

fn rest() -> Record { chained(Record.file(512, 600), near, previous: near) }

fn name() -> Record { chained(Record.name(0, "a"), far, next: far) }

test "a crossing has to point both ways" {
  expect are_joined(near, head(), far, rest())
  expect not are_joined(near, chained(head(), near), far, rest())
  expect not are_joined(near, head(), far, chained(rest(), near, previous: root))
}

test "a continuation has to carry on the same file from the same byte" {
  expect not are_joined(near, head(), far, chained(rest(), root, previous: near))
  expect not are_joined(near, head(), far, chained(Record.directory(), near, previous: near))
  expect not are_joined(near, head(), far, chained(Record.file(1024, 0), near, previous: near))
}

test "a name leads to a head, and never to a continuation" {
  expect are_joined(near, name(), far, chained(Record.directory(), far, previous: near))
  continuation = chained(Record.directory(), root, previous: near)
  expect not are_joined(near, chained(name(), root, next: far), far, continuation)
}

test "a name needs a file, and only the root goes without a name" {
  expect name().is_attached(near) and not chained(name(), far).is_attached(near)
  expect rest().is_attached(far) and not head().is_attached(near)
  expect chained(Record.directory(), root).is_attached(root)
  expect not chained(Record.directory(), far).is_attached(far)
}

test "a file that gains a run and loses it is the same as before" {
  before = file_with(0, 1, [Run { first: 9, count: 1 }])
  var after = copy before
  after.push_run(Run { first: 20, count: 3 })
  expect not after.is_same_as(before) and after.run(0) == before.run(0)
  after.pop_run()
  expect after.is_same_as(before)
}
