// Puts the pieces of chains together again, as whole files and directories.

import ../layout { Chunk }
import ../record { Address, Record, root }
import ./draft { Draft, RoomSearch }
import ./piece { Piece, pieces }
import ./scan { Scan }

// A whole file or directory, as the repair will leave it. The first part is its head.
pub data Chain {
  names: List<Address> = [],
  parts: List<Address> = [],
  is_directory: Bool = false,

  // Whether it's a file that has lost its end, or all of its bytes.
  is_cut: Bool = false,
}

// A file or a directory, by its position in `chains`.
pub type Node = Size

pub data Forest {
  draft: Draft,
  chains: List<Chain> = [],

  // The directory that each part of one belongs to.
  owners: Map<Address, Node> = Map(),

  // The chains whose heads are lost, by where those were.
  headless: Map<Address, Node> = Map(),
}

pub fn Forest.new(found: Scan) -> Forest {
  var forest = Forest { draft: Draft(found) }
  bordering = forest.gather(pieces(found))
  forest.restore_parts(bordering)
  forest.restore_directory_heads()
  forest.assign_parts()
  forest
}

// Returns the directory that a name is in.
pub fn Forest.parent(self, name: Address) -> Node { @owners[part_of(name, @draft.get(name))] }

pub fn Forest.text(self, name: Address) -> Text {
  @draft.get(name).text().utf8() else panic("a name is checked when it's read")
}

pub fn Forest.path(self, name: Address) -> Text {
  var texts = List<Text>(), next: Address? = name
  while next is some(at) {
    texts.push("/{@text(at)}")
    next = @chains[@parent(at)].names.first()
  }

  texts.reversed().join("")
}

// A directory's continuation goes with its last name.
pub fn Forest.drop_empty_parts(edit self) {
  needed = Set.of(@parts_with_names())
  for edit directory in @chains {
    if not directory.is_directory { continue }
    for part in directory.parts.split_off(1) {
      if needed.has(part) { directory.parts.push(part) } else { @draft.remove(part) }
    }
  }
}

// Names that lead to nothing become an empty file.
pub fn Forest.restore_file_heads(edit self) {
  var search = RoomSearch(@draft)
  for head, node in @headless {
    edit file = @chains[node]
    if file.is_directory or file.names.is_empty() { continue }

    chunk = search.choose(@draft, head.chunk, _ => 1)
    file.parts.push(@draft.add(chunk, Record.file(0, 0)))
    file.is_cut = true
  }
}

// Points each record to its head and its neighbors. Until now, only the chains have said those.
pub fn Forest.relink(edit self) {
  for whole in @chains {
    members = whole.names + whole.parts
    for index, at in members {
      var linked = copy @draft.get(at)
      linked.set_chain(whole.parts[0], members.get(index - 1), members.get(index + 1))
      if not linked.is_same_as(@draft.get(at)) { @draft.put(at, linked) }
    }
  }
}

// Gives each piece to its file or directory. Returns the directories that point to each gap.
fn Forest.gather(edit self, take all: List<Piece>) -> Map<Address, Set<Node>> {
  // `broken` has each piece that has both a head and a gap, with its chain.
  var broken = Map<Address, (Piece, Node)>(), bordering = Map<Address, Set<Node>>()
  all.sort_by_int(piece => Int(not piece.has_head()))
  for piece in take all {
    (head, gaps, is_directory) = (piece.head, piece.gaps(), piece.is_directory)
    node = if piece.has_head() {
      if not gaps.is_empty() { broken[head] = (piece, @chains.size) }
      is_cut = not is_directory and piece.lost_after is not none
      @add(Chain { names: piece.names, parts: piece.parts, is_directory, is_cut })
    } else if is_directory or piece.parts.is_empty() {
      @rejoin(piece, broken)
    } else {
      @add_stretch(piece)
    }

    for gap in gaps {
      @draft.damaged.add(gap.chunk)
      if is_directory { bordering.get_or_insert(gap, Set()).add(node) }
    }

    if not @draft.scan.records.has(head) { @draft.damaged.add(head.chunk) }
  }

  bordering
}

pub fn Forest.add(edit self, take added: Chain) -> Node {
  @chains.push(added)
  @chains.size - 1
}

// Continues a directory in a chunk that it doesn't reach yet.
pub fn Forest.add_part(edit self, directory: Node, chunk: Chunk) -> Address {
  part = @draft.add(chunk, Record.directory())
  @chains[directory].parts.push(part)
  @owners[part] = directory
  part
}

// Gives a file or a directory a name, in a directory's part.
pub fn Forest.add_name(edit self, node: Node, part: Address, text: Str) -> Address {
  name = @draft.add(part.chunk, Record.name(part.slot, text))
  @chains[node].names.push(name)
  name
}

// Adds some names, or some parts of a directory, to the chain that they came off.
fn Forest.rejoin(edit self, piece: Piece, broken: Map<Address, (Piece, Node)>) -> Node {
  node = if broken.get(piece.head) is some((first, owner)) and first.has_lost(piece, @draft.scan) {
    owner
  } else {
    @headless_at(piece.head)
  }

  edit whole = @chains[node]
  whole.names.extend(piece.names)
  whole.parts.extend(piece.parts)
  if piece.is_directory { whole.is_directory = true }
  node
}

// Makes a file of its own from parts that come after a lost one.
fn Forest.add_stretch(edit self, take piece: Piece) -> Node {
  skipped = @draft.get(piece.parts[0]).start()
  for at in piece.parts {
    part = @draft.get(at)
    var moved = Record.file(part.start() - skipped, part.end() - skipped)
    for index in 0..part.run_count() { moved.push_run(part.run(index)) }
    @draft.put(at, moved)
  }

  @add(Chain { names: piece.names, parts: piece.parts })
}

fn Forest.headless_at(edit self, head: Address) -> Node {
  if @headless.get(head) is some(known) { return known }

  node = @add(Chain {})
  @headless[head] = node
  @draft.damaged.add(head.chunk)
  node
}

// Makes each lost part of a directory again in its own slot, if a name needs it. It's taken to
// be a head, unless exactly one directory points to it.
fn Forest.restore_parts(edit self, bordering: Map<Address, Set<Node>>) {
  for part in [root] + @parts_with_names() {
    if @draft.has(part) { continue }

    node = if part != root and bordering.get(part)?.keys() is some([owner]) {
      owner
    } else {
      @headless_at(part)
    }

    is_head = @headless.get(part) == node
    edit directory = @chains[node]
    directory.is_directory = true
    directory.parts.insert(if is_head { 0 } else { directory.parts.size }, part)
    @draft.put(part, Record.directory())
    @draft.damaged.add(part.chunk)
  }
}

// If another record has the slot of a directory's head, its first surviving part serves.
fn Forest.restore_directory_heads(edit self) {
  for head, node in @headless {
    if not @chains[node].is_directory or @draft.has(head) { continue }

    @draft.put(head, Record.directory())
    @chains[node].parts.insert(0, head)
  }
}

// Fills in `owners`. A directory has one part in a chunk, so any other becomes a directory itself.
fn Forest.assign_parts(edit self) {
  for node in 0..@chains.size {
    if not @chains[node].is_directory { continue }

    var reached = Set<Chunk>()
    for part in @chains[node].parts.take() {
      var owner: Node = node
      if reached.has(part.chunk) {
        owner = @add(Chain { is_directory: true })
        @draft.damaged.add(part.chunk)
      }

      reached.add(part.chunk)
      @chains[owner].parts.push(part)
      @owners[part] = owner
    }
  }
}

fn Forest.parts_with_names(self) -> List<Address> {
  @chains.flat_map(whole => whole.names.map(name => part_of(name, @draft.get(name))))
}

fn part_of(at: Address, name: Record) -> Address {
  Address { chunk: at.chunk, slot: name.directory_slot() }
}
