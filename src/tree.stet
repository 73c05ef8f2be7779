// The tree of files and directories, by path. A call that's refused leaves it as it was.

import ./chunks { Chunks }
import ./directories { Directories, Entry }
import ./files { Files }
import ./layout { Chunk }
import ./path { split }
import ./problem { Problem }
import ./record { Address, Body, root }
import ./store { Store }

pub unique type Tree { pub store: Store, directories: Directories, files: Files }

// A file comes with its size in bytes.
pub type Info = file(Size) | directory

// A name in a directory, which may or may not be taken.
type Place { directory: Address, name: Str }

pub fn Tree.new(take opened: Chunks) -> Tree {
  Tree { store: Store(take opened), directories: Directories(), files: Files() }
}

// Makes the root directory, which is the first record on a disk that has just been erased.
pub fn Tree.make_root(edit self) { _ = @store.add_head(root.chunk, :directory) }

pub fn Tree.create(edit self, path: Str, take body: Body) {
  Place { directory, name } = @place(path) catch :is_the_root { fail Problem.already_exists }
  @directories.create(edit @store, directory, name, body)
}

pub fn Tree.list(edit self, path: Str) -> List<Text> {
  directory = @resolve(split(path))
  var names = @directories.names(edit @store, directory)
  names.sort()
  names
}

pub fn Tree.read(edit self, path: Str, offset: Size, limit: Size) -> List<u8> {
  head = @resolve(split(path))
  @files.read(edit @store, head, offset, limit)
}

// With no offset, this writes at the end.
pub fn Tree.write(edit self, path: Str, offset: Size?, bytes: [u8]) {
  head = @resolve(split(path))
  start = offset else @files.size(edit @store, head)
  @files.write(edit @store, head, start, bytes)
}

pub fn Tree.resize(edit self, path: Str, size: Size) {
  head = @resolve(split(path))
  @files.resize(edit @store, head, size)
}

pub fn Tree.info(edit self, path: Str) -> Info {
  head = @resolve(split(path))
  if @is_directory(head) { :directory } else { :file(@files.size(edit @store, head)) }
}

pub fn Tree.chunks_of(edit self, path: Str) -> List<Chunk> {
  var found = List<Chunk>(), next: Address? = @resolve(split(path))
  while next is some(at) {
    if found.last() != at.chunk { found.push(at.chunk) }
    next = @store.next(at)
  }

  found
}

fn Tree.is_directory(edit self, head: Address) -> Bool { @store.get(head).body is :directory }

// Returns the head that these names lead to.
fn Tree.resolve(edit self, names: [Str]) -> Address {
  var head = root
  for name in names { head = @entry(Place { directory: head, name }).head }
  head
}

fn Tree.place(edit self, path: Str) -> Place {
  var names = split(path)
  name = names.pop() else fail Problem.is_the_root
  Place { directory: @resolve(names), name }
}

fn Tree.entry(edit self, place: Place) -> Entry {
  @directories.find(edit @store, place.directory, place.name) else fail Problem.not_found
}
