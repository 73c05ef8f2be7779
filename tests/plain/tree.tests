// The tree of files and directories, by path. A call that's refused leaves it as it was.

import ./chunks { Chunks }
import ./directories { Directories, Entry }
import ./files { Files }
import /src/layout { Chunk }
import ./path { is_inside, split }
import /src/problem { Problem }
import ./record { Address, Body, root }
import ./store { Store }

pub unique type Tree { pub store: Store, directories: Directories, files: Files }

// A file comes with its size in bytes.
pub type Info = file(Size) | directory

// A name in a directory, which may or may not be taken.
type Place { directory: Address, name: Str }

pub fn Tree.new(take opened: Chunks) -> Tree {
  Tree { store: Store(take opened), directories: Directories(), files: Files() }
}

// Makes the root directory, which is the first record on a disk that has just been erased.
pub fn Tree.make_root(edit self) { _ = @store.add_head(root.chunk, :directory) }

pub fn Tree.create(edit self, path: Str, take body: Body) {
  Place { directory, name } = @place(path) catch :is_the_root { fail Problem.already_exists }
  @directories.create(edit @store, directory, name, body)
}

pub fn Tree.list(edit self, path: Str) -> List<Text> {
  directory = @resolve(split(path))
  var names = @directories.names(edit @store, directory)
  names.sort()
  names
}

pub fn Tree.read(edit self, path: Str, offset: Size, limit: Size) -> List<u8> {
  head = @resolve(split(path))
  @files.read(edit @store, head, offset, limit)
}

// With no offset, this writes at the end.
pub fn Tree.write(edit self, path: Str, offset: Size?, bytes: [u8]) {
  head = @resolve(split(path))
  start = offset else @files.size(edit @store, head)
  @files.write(edit @store, head, start, bytes)
}

pub fn Tree.resize(edit self, path: Str, size: Size) {
  head = @resolve(split(path))
  @files.resize(edit @store, head, size)
}

pub fn Tree.info(edit self, path: Str) -> Info {
  head = @resolve(split(path))
  if @is_directory(head) { :directory } else { :file(@files.size(edit @store, head)) }
}

pub fn Tree.chunks_of(edit self, path: Str) -> List<Chunk> {
  head = @resolve(split(path))
  var found = @parts(head).map(part => part.chunk)
  found.dedup()
  found
}

pub fn Tree.link(edit self, existing: Str, path: Str) {
  head = @resolve(split(existing))
  if @is_directory(head) { fail Problem.is_a_directory }
  place = @place(path) catch :is_the_root { fail Problem.already_exists }
  if @find(place) is not none { fail Problem.already_exists }

  chunk = @directories.place_link(edit @store, place.directory, head, [])
  @directories.link(edit @store, place.directory, chunk, place.name, head)
}

pub fn Tree.remove(edit self, path: Str) {
  place = @place(path)
  @remove_at(place)
}

pub fn Tree.shred(edit self, path: Str) {
  head = @resolve(split(path))
  if @is_directory(head) { fail Problem.is_a_directory }
  place = @place(path)
  name = @entry(place).name
  is_only_name = @store.previous(name) is none and @store.next(name) == head
  if not is_only_name { fail Problem.has_other_name }

  parts = @parts(head)
  bodies = parts.map(at => @store.get(at).body)
  @remove_at(place)
  for index, body in bodies {
    if body is :file(span) { @store.shred_span(parts[index], span) }
  }
}

pub fn Tree.rename(edit self, from: Str, to: Str) {
  source = @place(from)
  moved = @entry(source)
  target = @place(to)
  replaced = @find(target)
  if replaced?.head == moved.head { return }
  if is_inside(to, from) { fail Problem.into_itself }

  var vacated: List<Address> = [moved.name]
  if replaced is some(entry) {
    @verify_same_kind(moved.head, entry.head)
    vacated.push(entry.name)
  }

  chunk = @directories.place_link(edit @store, target.directory, moved.head, vacated)

  // This is the first change, and the last step that can be refused.
  if replaced is not none { @remove_at(target) }
  @directories.unlink(edit @store, source.directory, source.name)
  @directories.link(edit @store, target.directory, chunk, target.name, moved.head)
}

fn Tree.verify_same_kind(edit self, moved: Address, replaced: Address) {
  moves_directory = @is_directory(moved)
  if moves_directory == @is_directory(replaced) { return }
  fail if moves_directory { Problem.not_a_directory } else { Problem.is_a_directory }
}

// Removes a name, and with the last name the file itself.
fn Tree.remove_at(edit self, place: Place) {
  head = @entry(place).head
  if @is_directory(head) and not @directories.is_empty(edit @store, head) { fail Problem.not_empty }

  @directories.unlink(edit @store, place.directory, place.name)
  if @store.previous(head) is not none { return }

  parts = @parts(head)
  for part in reverse parts { @store.remove(part) }
  @directories.forget(head)
  @files.forget(head)
}

fn Tree.parts(edit self, head: Address) -> List<Address> {
  var parts: List<Address> = [head]
  while @store.next(parts[parts.size - 1]) is some(next) { parts.push(next) }
  parts
}

fn Tree.is_directory(edit self, head: Address) -> Bool { @store.get(head).body is :directory }

// Returns the head that these names lead to.
fn Tree.resolve(edit self, names: [Str]) -> Address {
  var head = root
  for name in names { head = @entry(Place { directory: head, name }).head }
  head
}

fn Tree.place(edit self, path: Str) -> Place {
  var names = split(path)
  name = names.pop() else fail Problem.is_the_root
  Place { directory: @resolve(names), name }
}

fn Tree.find(edit self, place: Place) -> Entry? {
  entry = try @directories.find(edit @store, place.directory, place.name)
  @store.verify_head(entry.head)

  // A name has to lead into its head's chunk by pointers that go both ways.
  var at = entry.name
  while at.chunk != entry.head.chunk {
    at = @store.next(at) else fail Problem.damaged_chunk(at.chunk)
    if at == entry.name { fail Problem.damaged_chunk(at.chunk) }
  }

  entry
}

fn Tree.entry(edit self, place: Place) -> Entry { @find(place) else fail Problem.not_found }
