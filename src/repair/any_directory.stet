// Names each orphan in a directory that exists, when there are too few records for /lost+found.
//
// A name only goes in a directory that has a path by then, so nothing ends up inside itself. It
// takes as few records as it can, since a repair that's refused may leave no way out.

import ../layout { Chunk }
import ../problem { Problem }
import ../record { Address, root }
import ./forest { Forest, Node }
import ./orphans { TakenNames, orphans_of }

// Where the next name can go.
type Openings {
  // The parts of the directories at or under the root and each orphan.
  trees: Map<Node, List<Address>>,
  taken: TakenNames,

  // A chunk is *open* once a directory that has a path has a part there, to put names in.
  open_parts: Map<Chunk, Address> = Map(),
  open: Deque<Chunk> = Deque(),

  // Where the root could be given a part and a name, with the best chunk last.
  reserves: List<Chunk>,
}

// Returns the new names.
pub fn name_orphans(edit mended: Forest) -> List<Address> {
  orphans = orphans_of(mended)
  var openings = Openings(mended, orphans), added = List<Address>(), later = List<Node>()

  // A directory that opens a chunk with room gives back the record that it takes, so it goes first.
  for orphan in orphans {
    openings.make_room(edit mended)
    if openings.trees[orphan].any(part => openings.would_add_room(mended, part)) {
      added.push(openings.name_orphan(edit mended, orphan))
    } else {
      later.push(orphan)
    }
  }

  for orphan in later {
    openings.make_room(edit mended)
    added.push(openings.name_orphan(edit mended, orphan))
  }

  added
}

fn Openings.new(mended: Forest, orphans: [Node]) -> Openings {
  var subdirectories = Map<Node, List<Node>>()
  for node, whole in mended.chains {
    if not whole.is_directory { continue }
    for name in whole.names {
      subdirectories.get_or_insert(mended.parent(name), []).push(node)
    }
  }

  top = mended.owners[root]
  trees = Map.of([top] + orphans, node => (node, parts_under(mended, node, subdirectories)))
  var openings = Openings {
    trees,
    taken: TakenNames(mended, _ => true),
    reserves: reserves(mended),
  }

  openings.open_tree(mended, top)
  openings
}

// The parts of the directories that are nearest the top come first.
fn parts_under(mended: Forest, top: Node, subdirectories: Map<Node, List<Node>>) -> List<Address> {
  var parts = List<Address>(), waiting = Deque<Node>()
  if mended.chains[top].is_directory { waiting.push_back(top) }
  while waiting.pop_front() is some(node) {
    parts.extend(mended.chains[node].parts)
    for inner in subdirectories.get(node) else [] { waiting.push_back(inner) }
  }

  parts
}

// A chunk that has an orphan's part is the last resort, since it would open later at no cost.
fn reserves(mended: Forest) -> List<Chunk> {
  draft = mended.draft
  with_parts = Set.of(mended.owners.keys().filter(at => draft.has(at)).map(at => at.chunk))
  var chunks = List.filled_by(draft.scan.layout.chunk_count, chunk => Chunk(chunk))
  chunks.retain(chunk => draft.free_records(chunk) >= 2)
  chunks.sorted_by(chunk => (not with_parts.has(chunk), draft.free_records(chunk), -chunk))
}

fn Openings.would_add_room(self, mended: Forest, part: Address) -> Bool {
  not @open_parts.has(part.chunk) and mended.draft.free_records(part.chunk) > 0
}

fn Openings.open_tree(edit self, mended: Forest, top: Node) {
  for part in copy @trees[top] { @open_chunk(mended, part) }
}

fn Openings.open_chunk(edit self, mended: Forest, part: Address) {
  if not @would_add_room(mended, part) { return }

  @open_parts[part.chunk] = part
  @open.push_back(part.chunk)
}

// Sees to it that the first open chunk has a free record.
fn Openings.make_room(edit self, edit mended: Forest) {
  while @open.first() is some(chunk) and mended.draft.free_records(chunk) == 0 {
    _ = @open.pop_front()
  }

  while @open.is_empty() {
    chunk = @reserves.pop() else fail Problem.no_space
    if @open_parts.has(chunk) { continue }

    part = mended.add_part(mended.owners[root], chunk)
    @open_chunk(mended, part)
  }
}

// Names an orphan, in the chunk where it begins if that's open and has room.
fn Openings.name_orphan(edit self, edit mended: Forest, orphan: Node) -> Address {
  head = mended.chains[orphan].parts[0]
  is_near = @open_parts.has(head.chunk) and mended.draft.free_records(head.chunk) > 0
  part = @open_parts[if is_near { head.chunk } else { @open[0] }]
  name = mended.add_name(orphan, part, @taken.text_for_orphan(mended.owners[part], head))
  @open_tree(mended, orphan)
  name
}
