// Follows and changes the chains of records, and keeps each join pointing both ways.

import ./layout { Chunk }
import ./problem { Problem }
import ./record { Address, Record, are_joined }
import ./store { Store }

// Follows a chain one step. Checking each step means that even a damaged chain can only loop back
// to where the walk began, and never to a head.
pub inline fn next(edit store: Store, at: Address) -> Address? {
  right = try store.get(at).next()
  verify_join(edit store, at, right)
  right
}

pub inline fn previous(edit store: Store, at: Address) -> Address? {
  left = try store.get(at).previous()
  verify_join(edit store, left, at)
  left
}

// Starts a chain, in a chunk that has a free slot.
pub fn add_head(edit store: Store, chunk: Chunk, take added: Record) -> Address {
  (head, position) = store.take_slot(chunk)
  edit kept = store.cache.record(position)
  kept = added
  kept.set_chain(head, none, none)
  head
}

pub fn add_before(edit store: Store, right: Address, chunk: Chunk, take added: Record) -> Address {
  head = store.get(right).head()
  left = previous(edit store, right)
  add_joined(edit store, chunk, added, head, left, right)
}

pub fn add_after(edit store: Store, left: Address, chunk: Chunk, take added: Record) -> Address {
  head = store.get(left).head()
  right = next(edit store, left)
  add_joined(edit store, chunk, added, head, left, right)
}

// Frees a record and its blocks, and joins its neighbors to each other.
pub fn remove(edit store: Store, at: Address) {
  left = previous(edit store, at)
  right = next(edit store, at)
  if left is some(before) { store.change(before).set_next(right) }
  if right is some(after) { store.change(after).set_previous(left) }

  store.change_part(at, (edit removed, edit map) => {
    map.release_slot(at.slot)
    if removed.is_file() {
      for index in 0..removed.run_count() { map.release_run(removed.run(index)) }
    }

    removed = Record.free()
  })
}

inline fn add_joined(
  edit store: Store,
  chunk: Chunk,
  take added: Record,
  head: Address,
  left: Address?,
  right: Address?,
) -> Address {
  (at, position) = store.take_slot(chunk)
  edit kept = store.cache.record(position)
  kept = added
  kept.set_chain(head, left, right)
  if left is some(before) { store.change(before).set_next(at) }
  if right is some(after) { store.change(after).set_previous(at) }
  at
}

fn verify_join(edit store: Store, left_at: Address, right_at: Address) {
  left = store.position(left_at)
  are_neighbors = if store.cache.find(right_at) is some(right) {
    are_joined(left_at, store.cache.records[left], right_at, store.cache.records[right])
  } else {
    // Loading one may make the cache forget the other.
    kept = copy store.cache.records[left]
    are_joined(left_at, kept, right_at, store.get(right_at))
  }

  if not are_neighbors { fail Problem.damaged_chunk(right_at.chunk) }
}
