// The tree of files and directories, by path. A call that's refused leaves it as it was.

import ./chains
import ./chunks { Chunks }
import ./directories { Directories, Directory, Entry }
import ./files { Files }
import ./layout { Chunk }
import ./name_index { Name }
import ./path { is_inside, last_name_at, split }
import ./problem { Problem }
import ./record { Address, Record, root }
import ./store { Store }

pub unique type Tree {
  pub store: Store,
  pub directories: Directories,
  files: Files,

  // The names that `verify_far_name` has followed, so that a chain is only walked once. Any name
  // that later takes one of these slots is new, and so is sound too.
  verified_names: Set<Address> = Set(),
}

// A file comes with its size in bytes.
pub type Info = file(Size) | directory

// A name in a directory, which may or may not be taken.
type Place { directory: Directory, name: Name }

pub fn Tree.new(take opened: Chunks) -> Tree {
  Tree { store: Store(take opened), directories: Directories(), files: Files() }
}

// Makes the root directory, which is the first record on a disk that has just been erased.
pub fn Tree.make_root(edit self) {
  _ = chains.add_head(edit @store, root.chunk, Record.directory())
}

// Forgets all that it has read, since a repair has changed the disk. It has to be synced.
pub fn Tree.forget_all(edit self) {
  @store.forget_all()
  (@directories, @files, @verified_names) = (Directories(), Files(), Set())
}

pub fn Tree.create(edit self, path: Str, take first_part: Record) {
  Place { directory, name } = @place(path) catch :is_the_root { fail Problem.already_exists }
  @directories.create(edit @store, directory, name, first_part)
}

pub fn Tree.list(edit self, path: Str) -> List<Text> {
  head = @resolve(path)
  directory = @directories.open(edit @store, head)
  var names = @directories.names(edit @store, directory)
  names.sort()
  names
}

pub fn Tree.read(edit self, path: Str, offset: Size, limit: Size) -> List<u8> {
  head = @resolve(path)
  @files.read(edit @store, head, offset, limit)
}

// With no offset, this writes at the end.
pub fn Tree.write(edit self, path: Str, offset: Size?, bytes: [u8]) {
  head = @resolve(path)
  start = offset else @files.size(edit @store, head)
  @files.write(edit @store, head, start, bytes)
}

pub fn Tree.resize(edit self, path: Str, size: Size) {
  head = @resolve(path)
  @files.resize(edit @store, head, size)
}

pub fn Tree.info(edit self, path: Str) -> Info {
  head = @resolve(path)
  if @is_directory(head) { :directory } else { :file(@files.size(edit @store, head)) }
}

pub fn Tree.chunks_of(edit self, path: Str) -> List<Chunk> {
  head = @resolve(path)
  var found = @parts(head).map(part => part.chunk)
  found.dedup()
  found
}

pub fn Tree.link(edit self, existing: Str, path: Str) {
  head = @resolve(existing)
  if @is_directory(head) { fail Problem.is_a_directory }
  place = @place(path) catch :is_the_root { fail Problem.already_exists }
  @directories.prefetch(@store, place.directory, head.chunk)
  if @find(place) is not none { fail Problem.already_exists }

  chunk = @directories.place_link(edit @store, place.directory, head, [])
  @directories.link(edit @store, place.directory, chunk, place.name, head)
}

pub fn Tree.remove(edit self, path: Str) {
  place = @place(path)
  @remove_at(place)
}

pub fn Tree.shred(edit self, path: Str) {
  claim never uses Store.sync

  place = @place(path) catch :is_the_root { fail Problem.is_a_directory }
  Entry { name, head } = @entry(place)
  if @is_directory(head) { fail Problem.is_a_directory }
  if chains.previous(edit @store, name) is not none or chains.next(edit @store, name) != head {
    fail Problem.has_other_name
  }

  parts = @parts(head).map(at => (at, @store.get(at).runs()))
  @remove_at(place)
  for (at, runs) in parts { @store.wipe_removed(at, runs) }
}

pub fn Tree.rename(edit self, from: Str, to: Str) {
  claim before Directories.unlink(directories, _, _, _, at) {
    leaves_no_stale_path(directories, at)
  }

  source = @place(from)
  moved = @entry(source)
  target = @place(to)
  replaced = @find(target)
  if replaced?.head == moved.head { return }

  moves_directory = @is_directory(moved.head)
  if moves_directory and source.directory != target.directory and is_inside(to, from) {
    fail Problem.into_itself
  }

  var vacated = [moved.name; 2], vacated_count = 1
  if replaced is some(entry) {
    @verify_same_kind(moved.head, entry.head)
    (vacated[1], vacated_count) = (entry.name, 2)
  }

  chunk =
    @directories.place_link(edit @store, target.directory, moved.head, vacated[..vacated_count])

  // This is the first change, and the last step that can be refused.
  if replaced is not none { @remove_at(target) }
  if moves_directory { @directories.forget_paths() }
  @directories.unlink(edit @store, source.directory, source.name, moved.name)
  @directories.link(edit @store, target.directory, chunk, target.name, moved.head)
}

fn Tree.verify_same_kind(edit self, moved: Address, replaced: Address) {
  moves_directory = @is_directory(moved)
  if moves_directory == @is_directory(replaced) { return }
  fail if moves_directory { Problem.not_a_directory } else { Problem.is_a_directory }
}

// Removes a name, and with the last name the file itself.
fn Tree.remove_at(edit self, place: Place) {
  claim before Directories.unlink(directories, _, _, _, at) {
    leaves_no_stale_path(directories, at)
  }

  Entry { name, head } = @entry(place)
  if @is_directory(head) {
    directory = @directories.open(edit @store, head)
    if not @directories.is_empty(directory) { fail Problem.not_empty }
    @directories.forget_paths()
  }

  @directories.unlink(edit @store, place.directory, place.name, name)
  if chains.previous(edit @store, head) is not none { return }

  parts = @parts(head)
  for part in reverse parts { chains.remove(edit @store, part) }
  @directories.forget(@store, head)
  @files.forget(head)
}

// The name that's about to go is a file's, or else the cache of paths is empty.
spec fn leaves_no_stale_path(directories: Directories, name: Address) -> Bool {
  directories.knows_no_path()
    or any Tree.entry(_, _) returned found {
      found.name == name and Tree.is_directory(head: found.head) returned false
    }
}

fn Tree.parts(edit self, head: Address) -> List<Address> {
  var parts: List<Address> = [head]
  while chains.next(edit @store, parts[parts.size - 1]) is some(next) { parts.push(next) }
  parts
}

fn Tree.is_directory(edit self, head: Address) -> Bool { @store.get(head).is_directory() }

// Returns the head that a path leads to.
fn Tree.resolve(edit self, path: Str) -> Address {
  place = @place(path) catch :is_the_root { return root }
  @entry(place).head
}

inline fn Tree.place(edit self, path: Str) -> Place {
  from path

  at = last_name_at(path) else return @walk_to(path)
  name = Name(path.bytes[at..])
  directory = @directories.open_by_path(path.bytes[..at], name) else return @walk_to(path)
  Place { directory, name }
}

// Checks all of a path, and follows it from the root.
fn Tree.walk_to(edit self, path: Str) -> Place {
  from path

  var names = split(path)
  last = names.pop() else fail Problem.is_the_root
  var directory = @directories.open(edit @store, root)
  for name in names {
    head = @entry(Place { directory, name: Name(name) }).head
    directory = @directories.open(edit @store, head)
  }

  has_extra_slash = path.ends_with("/") or path.contains("//")
  if not has_extra_slash {
    @directories.note_path(directory, path.bytes[..path.size - last.size])
  }

  Place { directory, name: Name(last) }
}

fn Tree.find(edit self, place: Place) -> Entry? {
  entry = try @directories.find(edit @store, place.directory, place.name)
  if not @store.get(entry.head).is_head(entry.head) { fail Problem.damaged_chunk(entry.head.chunk) }
  if entry.name.chunk != entry.head.chunk { @verify_far_name(entry) }
  entry
}

// A head doesn't point back to each of its names, and its chunk may have been wiped and used again.
// So a name that's elsewhere has to lead into that chunk by pointers that go both ways.
fn Tree.verify_far_name(edit self, entry: Entry) {
  var at = entry.name, passed = List<Address>()
  while at.chunk != entry.head.chunk and not @verified_names.has(at) {
    passed.push(at)
    at = chains.next(edit @store, at) else fail Problem.damaged_chunk(at.chunk)
    if at == entry.name { fail Problem.damaged_chunk(at.chunk) }
  }

  @verified_names.extend(passed)
}

fn Tree.entry(edit self, place: Place) -> Entry { @find(place) else fail Problem.not_found }
