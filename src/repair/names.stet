// Drops the names that contradict each other. What they named keeps its others, or is an orphan.

import ../record { Address }
import ./forest { Forest, Node }

pub fn drop_contradictions(edit mended: Forest) {
  drop_names(edit mended, repeated(mended))
  drop_names(edit mended, of_one_directory(mended))
  drop_names(edit mended, in_circles(mended))
}

fn drop_names(edit mended: Forest, dropped: Set<Address>) {
  for edit whole in mended.chains { whole.names.retain(name => not dropped.has(name)) }
  for name in dropped {
    mended.draft.remove(name)
    mended.draft.damaged.add(name.chunk)
  }
}

// Returns the names that are the same as another in their directory.
fn repeated(mended: Forest) -> Set<Address> {
  var firsts = Map<(Node, Text), Address>(), found = Set<Address>()
  for whole in mended.chains {
    for name in whole.names {
      first = firsts.get_or_insert((mended.parent(name), mended.text(name)), name)
      if first != name { found.extend([first, name]) }
    }
  }

  found
}

// Returns the names of each directory that has more than one.
fn of_one_directory(mended: Forest) -> Set<Address> {
  var found = Set<Address>()
  for whole in mended.chains {
    if whole.is_directory and whole.names.size > 1 { found.extend(whole.names) }
  }

  found
}

// Returns the names of the directories that are inside themselves.
fn in_circles(mended: Forest) -> Set<Address> {
  var is_visited = List.filled(mended.chains.size, false), found = Set<Address>()
  for start, whole in mended.chains {
    if not whole.is_directory { continue }

    var node: Node = start, climbed = List<Node>()
    while not is_visited[node] and mended.chains[node].names.first() is some(name) {
      is_visited[node] = true
      climbed.push(node)
      node = mended.parent(name)
    }

    closed_at = climbed.find(node) else continue
    for member in climbed[closed_at..] { found.extend(mended.chains[member].names) }
  }

  found
}
