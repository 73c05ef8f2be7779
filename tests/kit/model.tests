// A plain file system with no disk and no chunks, and random calls to make on it and on a Volume.

import chunkfs { Problem, Volume }
import random { Rng }

pub type Call =
  | create(Text)
  | make_directory(Text)
  | write(Text, Size, List<u8>)
  | append(Text, List<u8>)
  | resize(Text, Size)
  | link(Text, Text)
  | rename(Text, Text)
  | remove(Text)
  | shred(Text)
  | sync

pub type Node = directory | file(Int)

// The root's path is "" here.
pub data Model { nodes: Map<Text, Node>, contents: List<List<u8>> = [] }

pub fn Model.new() -> Model { Model { nodes: Map.of_pairs([("", Node.directory)]) } }

pub fn Model.apply(edit self, call: Call) {
  match call {
    :create(path) => {
      @add(path, :file(@contents.size))
      @contents.push([])
    }
    :make_directory(path) => @add(path, :directory)
    :write(path, offset, bytes) => {
      edit file = @contents[@file_at(path)]
      if bytes.is_empty() { return }
      if file.size < offset + bytes.size { file.grow_to(offset + bytes.size, 0) }
      file[offset..offset + bytes.size].copy_from(bytes)
    }
    :append(path, bytes) => @contents[@file_at(path)].extend(bytes)
    :resize(path, size) => {
      edit file = @contents[@file_at(path)]
      if size < file.size { file.truncate(size) } else { file.grow_to(size, 0) }
    }
    :link(existing, path) => @add(path, :file(@file_at(existing)))
    :rename(from, to) => @rename(from, to)
    :remove(path) => @remove(path)
    :shred(path) => {
      id = @file_at(path)
      if @nodes.count((_, node) => node == :file(id)) > 1 { fail Problem.has_other_name }
      @remove(path)
    }
    :sync => {}
  }
}

pub fn Model.blocks_used(self) -> Int {
  files = Set.of(@nodes.filter_map((_, node) => if node is :file(id) { id } else { none }))
  files.keys().sum(id => @contents[id].size.ceil_div(512))
}

fn Model.find(self, path: Str) -> Node? {
  if path != "" and @node_at(path.cut_last('/').0) != :directory { fail Problem.not_a_directory }
  @nodes.get(path)
}

fn Model.node_at(self, path: Str) -> Node { @find(path) else fail Problem.not_found }

fn Model.file_at(self, path: Str) -> Int {
  :file(id) = @node_at(path) else fail Problem.is_a_directory
  id
}

fn Model.add(edit self, path: Str, node: Node) {
  if @find(path) is not none { fail Problem.already_exists }
  @nodes[path] = node
}

fn Model.remove(edit self, path: Str) {
  _ = @node_at(path)
  if @nodes.any((other, _) => other.starts_with("{path}/")) { fail Problem.not_empty }
  @nodes.swap_remove(path)
}

fn Model.rename(edit self, from: Str, to: Str) {
  moved = @node_at(from)
  replaced = @find(to)
  if from == to or (moved != :directory and replaced == moved) { return }
  if to.starts_with("{from}/") { fail Problem.into_itself }
  if replaced is some(node) {
    if moved == :directory and node != :directory { fail Problem.not_a_directory }
    if moved != :directory and node == :directory { fail Problem.is_a_directory }
    @remove(to)
  }

  @nodes = Map.of_pairs(@nodes.map((path, node) => {
    (if "{path}/".starts_with("{from}/") { to + path.trim_prefix(from) } else { path }, node)
  }))
}

pub fn apply(edit volume: Volume, call: Call) {
  match call {
    :create(path) => volume.create(path)
    :make_directory(path) => volume.make_directory(path)
    :write(path, offset, bytes) => volume.write(path, offset, bytes)
    :append(path, bytes) => volume.append(path, bytes)
    :resize(path, size) => volume.resize(path, size)
    :link(existing, path) => volume.link(existing, path)
    :rename(from, to) => volume.rename(from, to)
    :remove(path) => volume.remove(path)
    :shred(path) => volume.shred(path)
    :sync => volume.sync()
  }
}

// Every path, with its bytes if it's a file.
pub type Picture = Map<Text, List<u8>?>

pub fn Model.picture(self) -> Picture {
  var found = Picture()
  for path, node in @nodes {
    found[path] = if node is :file(id) { @contents[id] } else { none }
  }

  found
}

pub fn picture_of(edit volume: Volume) -> Picture {
  var found = Picture(), waiting: List<Text> = [""]
  while waiting.pop() is some(path) {
    if volume.info("{path}/") == :directory {
      found[path] = none
      for name in volume.list("{path}/") { waiting.push("{path}/{name}") }
    } else {
      found[path] = volume.read(path)
    }
  }

  found
}

// Most of these calls name paths that exist. No size or offset is over `largest`.
pub fn Model.random_call(self, edit rng: Rng, largest: Size) -> Call {
  fresh = "{rng.choice(@nodes.keys()) else ""}/{rng.below(9)}"
  known = rng.choice(@nodes.keys().filter(path => path != "")) else fresh
  path = if rng.chance(0.95) { known } else { fresh }
  directories = @nodes.filter((_, node) => node == :directory).keys()
  other = if rng.chance(0.9) { "{rng.choice(directories) else ""}/{rng.below(9)}" } else { fresh }
  size = random_size(edit rng, largest)
  match rng.below(21) {
    0..=2 => :create(other)
    3 => :make_directory(other)
    4 | 5 => :write(path, random_size(edit rng, largest), rng.bytes(size))
    6..=9 => :append(path, rng.bytes(size))
    10 | 11 => :resize(path, size)
    12 => :link(path, other)
    13..=15 => :rename(path, other)
    16..=18 => :remove(path)
    19 => :shred(path)
    else => :sync
  }
}

// Returns a sync, or a call that changes the bytes of a file.
pub fn random_edit(edit rng: Rng, path: Str, largest: Size) -> Call {
  match rng.below(6) {
    0 => :write(path, random_size(edit rng, largest), rng.bytes(rng.below(700)))
    1 | 2 => :append(path, rng.bytes(rng.below(700)))
    3 | 4 => :resize(path, random_size(edit rng, largest))
    else => :sync
  }
}

// Half of these sizes are at the edge of a block, or one byte past it.
fn random_size(edit rng: Rng, largest: Size) -> Size {
  size = rng.below(largest)
  if rng.chance(0.5) { size - size % 512 + rng.below(2) } else { size }
}
