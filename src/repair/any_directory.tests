// Which chunk the root continues in, when no directory that has a path reaches a free record.

import ../layout { Layout, Shape }
import ../record { Record }
import ./draft { Draft }
import ./forest { Chain }
import ./scan { Scan }

const records = 8

// Names some orphans in chunks that have these free records, and returns how many are left. They
// all begin in chunk 0, and the first is a directory that goes on in `reached`.
fn records_left(orphans: Size, free: [Int], reached: [Chunk]) -> Int {
  var found = Scan { layout: Layout { shape: Shape { records }, chunk_count: free.size } }
  for chunk, count in free {
    found.counts[chunk] = records - count
    for slot in 0..records - count {
      found.records[Address { chunk, slot: u16(slot) }] = Record.directory()
    }
  }

  var mended = Forest { draft: Draft(found) }
  for slot in 0..=orphans {
    head = Address { chunk: 0, slot: u16(slot) }
    var whole = Chain { parts: [head], is_directory: slot <= 1 }
    if slot == 1 {
      whole.parts.extend(reached.map(chunk => Address { chunk, slot: 0 }))
    }

    if whole.is_directory {
      for part in whole.parts { mended.owners[part] = slot }
    }

    _ = mended.add(whole)
  }

  _ = name_orphans(edit mended)
  found.chunks().sum(chunk => mended.draft.free_records(chunk))
}

test "it's the one with the most room" {
  free = each([0, 2, 4], [0, 4, 2])
  expect records_left(3, free, []) == 2 and records_left(4, free, []) == 0
  expect records_left(5, free, []) fails :no_space
}

test "it's one that no orphan reaches, if there is one" {
  expect records_left(4, [0, 2, 3], [2]) == 0
  expect records_left(3, [0, 1, 3], [1, 2]) == 0
  expect records_left(4, [0, 1, 3], [1, 2]) fails :no_space
}
