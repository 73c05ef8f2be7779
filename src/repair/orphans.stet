// An *orphan* is a file or a directory that has no name left. This is what the two ways of naming
// them share, which are in lost_found.stet and any_directory.stet.

import ../problem { Problem }
import ../record { Address, max_name_size, root }
import ./forest { Forest, Node }

pub fn orphans_of(mended: Forest) -> List<Node> {
  var orphans = List<Node>()
  for node, whole in mended.chains {
    if whole.names.is_empty() and whole.parts.first() is some(head) and head != root {
      orphans.push(node)
    }
  }

  orphans
}

// What each name leads to, by its directory and its text. The orphans' new names needn't be added,
// since no two of them begin in the same slot.
pub type TakenNames { named: Map<(Node, Text), Node> = Map() }

// Gathers the names in the directories that are wanted.
pub fn TakenNames.new(mended: Forest, is_wanted: fn(Node) -> Bool) -> TakenNames {
  var taken = TakenNames {}
  for node, whole in mended.chains {
    for name in whole.names {
      directory = mended.parent(name)
      if is_wanted(directory) { taken.named[(directory, mended.text(name))] = node }
    }
  }

  taken
}

pub fn TakenNames.get(self, directory: Node, text: Str) -> Node? {
  @named.get((directory, Text(text)))
}

// An orphan is named for the chunk and slot where it begins.
pub fn TakenNames.text_for_orphan(self, directory: Node, head: Address) -> Text {
  first_that_will_do("{head.chunk}.{head.slot}", tried => @get(directory, tried) is none)
}

// Adds a "+" to a name until it will do.
pub fn first_that_will_do(take text: Text, will_do: fn(Str) -> Bool) -> Text {
  while not will_do(text) { text += "+" }
  if text.size > max_name_size { fail Problem.name_too_long }
  text
}
