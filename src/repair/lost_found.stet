// Names each orphan in /lost+found, which is made if it isn't there.

import ../layout { Chunk }
import ../need
import ../record { Address, root }
import ./draft { Draft, RoomSearch }
import ./forest { Chain, Forest, Node }
import ./orphans { TakenNames, first_that_will_do, orphans_of }

// A directory that names are being added to, with its part in each chunk that it reaches.
type Folder { node: Node, parts: Map<Chunk, Address> }

// Returns the new names.
pub fn name_orphans(edit mended: Forest) -> List<Address> {
  orphans = orphans_of(mended)
  first = orphans.first() else return []

  var folder = find_or_make(edit mended, near: mended.chains[first].parts[0].chunk)
  taken = TakenNames(mended, directory => directory == folder.node)
  var search = RoomSearch(mended.draft), added = List<Address>()
  for orphan in orphans {
    head = mended.chains[orphan].parts[0]
    text = taken.text_for_orphan(folder.node, head)
    chunk = search.choose(mended.draft, head.chunk, other => folder.records_for_name(other))
    added.push(folder.add_name(edit mended, orphan, chunk, text))
  }

  added
}

fn find_or_make(edit mended: Forest, near: Chunk) -> Folder {
  var top = Folder(mended, mended.owners[root])
  taken = TakenNames(mended, directory => directory == top.node)
  text = first_that_will_do("lost+found", tried => {
    existing = taken.get(top.node, tried) else return true
    mended.chains[existing].is_directory
  })

  if taken.get(top.node, text) is some(existing) { return Folder(mended, existing) }

  // Its name is placed first, since that can use a record which no entry could.
  node = mended.add(Chain { is_directory: true })
  _ = top.add_name(edit mended, node, top.cheapest_chunk(mended.draft), text)
  var search = RoomSearch(mended.draft)
  _ = mended.add_part(node, search.choose(mended.draft, near, _ => 2))
  Folder(mended, node)
}

fn Folder.new(mended: Forest, node: Node) -> Folder {
  Folder { node, parts: Map.of(mended.chains[node].parts, at => (at.chunk, at)) }
}

fn Folder.records_for_name(self, chunk: Chunk) -> Int {
  need.records_for_name(is_reached: @parts.has(chunk))
}

// Returns the chunk where one more name would leave the most room for a new directory's entries.
fn Folder.cheapest_chunk(self, within: Draft) -> Chunk {
  roomy =
    within.scan.chunks().filter(chunk => within.free_records(chunk) >= @records_for_name(chunk))
  cheapest = roomy.min_by(chunk => {
    records = @records_for_name(chunk)
    entries_displaced = min(records, within.free_records(chunk) - 1)
    (entries_displaced, records)
  })

  var search = RoomSearch(within)
  cheapest else search.choose(within, root.chunk, chunk => @records_for_name(chunk))
}

fn Folder.add_name(
  edit self,
  edit mended: Forest,
  named: Node,
  chunk: Chunk,
  text: Str,
) -> Address {
  part = @parts.get_or_insert_by(chunk, () => mended.add_part(@node, chunk))
  mended.add_name(named, part, text)
}
