// Gives a name in /lost+found to each file and directory that has none.

import ../layout { Chunk }
import ../problem { Problem }
import ../record { Address, Record, Slot, max_name_size, root }
import ./draft { Draft, RoomSearch }
import ./forest { Chain, Forest, Node }

// A directory that names are being added to.
type Folder { node: Node, parts: Map<Chunk, Slot>, entries: Map<Text, Node> }

// Returns the new names.
pub fn adopt_orphans(edit mended: Forest) -> List<Address> {
  orphans = orphans_of(mended)
  first = orphans.first() else return []

  var folder = find_or_make(edit mended, near: mended.chains[first].parts[0].chunk)
  var search = RoomSearch(mended.draft), added = List<Address>()
  for orphan in orphans {
    head = mended.chains[orphan].parts[0]
    text = entry_name(head, tried => not folder.entries.has(tried))
    chunk = search.choose(mended.draft, head.chunk, other => folder.records_for_name(other))
    name = folder.add_name(edit mended, chunk, text)
    mended.chains[orphan].names.push(name)
    added.push(name)
  }

  added
}

// An entry is named for the chunk and slot where it begins.
pub fn entry_name(head: Address, will_do: fn(Str) -> Bool) -> Text {
  first_that_will_do("{head.chunk}.{head.slot}", will_do)
}

// Returns the files and directories that have no name.
pub fn orphans_of(mended: Forest) -> List<Node> {
  var orphans = List<Node>()
  for node, whole in mended.chains {
    if whole.names.is_empty() and whole.parts.first() is some(head) and head != root {
      orphans.push(node)
    }
  }

  orphans
}

fn find_or_make(edit mended: Forest, near: Chunk) -> Folder {
  var top = Folder(mended, mended.owners[root])
  text = first_that_will_do("lost+found", tried => {
    existing = top.entries.get(tried) else return true
    mended.chains[existing].is_directory
  })

  if top.entries.get(text) is some(existing) { return Folder(mended, existing) }

  // Its name is placed first, since that can use a record which no entry could.
  name = top.add_name(edit mended, top.cheapest_chunk(mended.draft), text)
  var search = RoomSearch(mended.draft)
  chunk = search.choose(mended.draft, near, _ => 2)
  head = mended.draft.add(chunk, Record.directory())
  node = mended.add(Chain { names: [name], parts: [head], is_directory: true })
  mended.owners[head] = node
  Folder(mended, node)
}

fn first_that_will_do(take text: Text, will_do: fn(Str) -> Bool) -> Text {
  while not will_do(text) { text += "+" }
  if text.size > max_name_size { fail Problem.name_too_long }
  text
}

fn Folder.new(mended: Forest, node: Node) -> Folder {
  var entries = Map<Text, Node>()
  for named, whole in mended.chains {
    for name in whole.names {
      if mended.parent(name) == node { entries[mended.text(name)] = named }
    }
  }

  Folder { node, parts: Map.of(mended.chains[node].parts, at => (at.chunk, at.slot)), entries }
}

// A name takes a second record in a chunk that its directory doesn't reach yet.
fn Folder.records_for_name(self, chunk: Chunk) -> Int {
  if @parts.has(chunk) { 1 } else { 2 }
}

// Returns the chunk where one more name would leave the most room for a new directory's entries.
fn Folder.cheapest_chunk(self, within: Draft) -> Chunk {
  roomy =
    within.scan.chunks().filter(chunk => within.free_records(chunk) >= @records_for_name(chunk))
  cheapest = roomy.min_by(chunk => {
    need = @records_for_name(chunk)
    entries_displaced = min(need, within.free_records(chunk) - 1)
    (entries_displaced, need)
  })

  var search = RoomSearch(within)
  cheapest else search.choose(within, root.chunk, chunk => @records_for_name(chunk))
}

// Adds a name, which the caller has to give to a chain.
fn Folder.add_name(edit self, edit mended: Forest, chunk: Chunk, text: Str) -> Address {
  if not @parts.has(chunk) { @parts[chunk] = mended.add_part(@node, chunk).slot }
  mended.draft.add(chunk, Record.name(@parts[chunk], text))
}
