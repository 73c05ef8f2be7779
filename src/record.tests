const near = Address { chunk: 1, slot: 2 }
const far = Address { chunk: 7, slot: 0 }
const head = Record { head: near, next: far, body: :file(Span { end: 512 }) }
const rest = Record { head: near, previous: near, body: :file(Span { start: 512, end: 600 }) }
const name = Record { head: far, next: far, body: :name(Name { directory: 0, text: "a" }) }

test "a crossing has to point both ways" {
  expect are_joined(near, head, far, rest)
  expect not are_joined(near, Record { ..head, next: none }, far, rest)
  expect not are_joined(near, head, far, Record { ..rest, previous: root })
}

test "a continuation has to carry on the same file from the same byte" {
  expect not are_joined(near, head, far, Record { ..rest, head: root })
  expect not are_joined(near, head, far, Record { ..rest, body: :directory })
  expect not are_joined(near, head, far, Record { ..rest, body: :file(Span { start: 1024 }) })
}

test "a name leads to a head, and never to a continuation" {
  expect are_joined(near, name, far, Record { head: far, previous: near, body: :directory })
  continuation = Record { head: root, previous: near, body: :directory }
  expect not are_joined(near, Record { ..name, head: root }, far, continuation)
}

test "a name needs a file, and only the root goes without a name" {
  expect name.is_attached(near) and not Record { ..name, next: none }.is_attached(near)
  expect rest.is_attached(far) and not head.is_attached(near)
  expect Record { head: root, body: :directory }.is_attached(root)
  expect not Record { head: far, body: :directory }.is_attached(far)
}
