// The names in directories. A directory has one part in each chunk that holds any of its names.

import ./free_map { Room }
import ./layout { Chunk }
import ./name_finder { NameFinder }
import ./placement
import ./problem { Problem }
import ./record { Address, Record }
import ./store { Store }

// Where a name's record is, and the head of the file that it names.
pub data Entry { name: Address, head: Address }

type Part { at: Address, name_count: Int = 0 }

// A directory's index, which is built when the directory is first used.
type Listing {
  head: Address,
  entries: Map<Text, Entry> = Map(),
  parts: Map<Chunk, Part> = Map(),

  // The chunk that the newest name went to.
  latest: Chunk,
}

pub type Directories { listings: Map<Address, Listing> = Map(), finder: NameFinder }

pub fn Directories.new() -> Directories { Directories { finder: NameFinder() } }

pub fn Directories.find(edit self, edit store: Store, directory: Address, name: Str) -> Entry? {
  @listing(edit store, directory).entries.get(name)
}

pub fn Directories.names(edit self, edit store: Store, directory: Address) -> List<Text> {
  @listing(edit store, directory).entries.keys()
}

pub fn Directories.is_empty(edit self, edit store: Store, directory: Address) -> Bool {
  @listing(edit store, directory).entries.is_empty()
}

// Makes a file or a directory, in the same chunk as its name if there's room.
pub fn Directories.create(
  edit self,
  edit store: Store,
  directory: Address,
  name: Str,
  take first_part: Record,
) {
  edit listing = @listing(edit store, directory)
  if listing.entries.has(name) { fail Problem.already_exists }

  (name_chunk, head_chunk) = listing.place_new_file(edit store)
  is_directory = first_part.is_directory()
  head = store.add_head(head_chunk, first_part)
  listing.add_name(edit store, name_chunk, name, head)
  if is_directory { @finder.note_new_directory(head) }
}

// Returns the chunk for a further name of a file. The file's own is best, even if the directory has
// to continue there, since that one crossing serves all of that chunk's files. `vacated` are the
// names that will be removed before this one is added.
pub fn Directories.place_link(
  edit self,
  edit store: Store,
  directory: Address,
  head: Address,
  vacated: [Address],
) -> Chunk {
  edit listing = @listing(edit store, directory)
  if store.room(head.chunk).covers(listing.room_for_link(head.chunk, vacated)) { return head.chunk }
  placement.choose(edit store, listing.preferred(), chunk => listing.room_for_link(chunk, vacated))
}

// Adds a name that isn't taken, in the chunk that `place_link` chose.
pub fn Directories.link(
  edit self,
  edit store: Store,
  directory: Address,
  chunk: Chunk,
  name: Str,
  head: Address,
) {
  edit listing = @listing(edit store, directory)
  listing.add_name(edit store, chunk, name, head)
}

// Removes a name, but not its file. A continuation goes with its last name.
pub fn Directories.unlink(edit self, edit store: Store, directory: Address, name: Str) {
  edit listing = @listing(edit store, directory)
  entry = listing.entries.swap_remove(name) else fail Problem.not_found
  store.remove(entry.name)

  edit part = listing.parts[entry.name.chunk]
  part.name_count -= 1
  if part.name_count == 0 and part.at != directory {
    store.remove(part.at)
    listing.parts.swap_remove(entry.name.chunk)
  }
}

// Drops the index of a directory that's being removed, since its address will be used again.
pub fn Directories.forget(edit self, directory: Address) { @listings.swap_remove(directory) }

fn Directories.listing(edit self, edit store: Store, directory: Address) -> edit Listing
    fails Problem {
  @listings.get_or_insert_by(directory, () => read_listing(edit store, edit @finder, directory))
}

fn read_listing(edit store: Store, edit finder: NameFinder, directory: Address) -> Listing {
  if not store.get(directory).is_directory() { fail Problem.not_a_directory }

  var listing = Listing {
    head: directory,
    latest: store.next(directory)?.chunk else directory.chunk,
  }

  var next: Address? = directory
  while next is some(at) {
    listing.read_part(edit store, edit finder, at)
    next = store.next(at)
  }

  listing
}

fn Listing.read_part(edit self, edit store: Store, edit finder: NameFinder, at: Address) {
  if @parts.has(at.chunk) { fail Problem.damaged_chunk(at.chunk) }

  var part = Part { at }
  finder.each_candidate(edit store, at, (edit same_store, candidate) => {
    found = same_store.get(candidate)
    if found.is_name() and found.directory_slot() == at.slot {
      text = found.text().utf8() else panic("a name is checked when it's read")
      if @entries.has(text) { fail Problem.damaged_chunk(at.chunk) }
      @entries[text] = Entry { name: candidate, head: found.head() }
      part.name_count += 1
    }
  })

  @parts[at.chunk] = part
}

// A name takes a second record in a chunk that its directory doesn't reach yet.
fn Listing.records_for_name(self, chunk: Chunk) -> Int {
  if @parts.has(chunk) { 1 } else { 2 }
}

fn Listing.room_for_link(self, chunk: Chunk, vacated: [Address]) -> Room {
  Room { records: @records_for_name(chunk) - vacated.count(at => at.chunk == chunk) }
}

fn Listing.preferred(self) -> [Chunk; 2] { [@head.chunk, @latest] }

// Returns a chunk with room for a name and `extra` more records.
fn Listing.place_name(self, edit store: Store, extra: Int) -> Chunk {
  placement.choose(edit store, @preferred(), chunk => {
    Room { records: @records_for_name(chunk) + extra }
  })
}

// Returns the chunks for a new file's name and its head. They only differ if no chunk can take
// both.
fn Listing.place_new_file(self, edit store: Store) -> (Chunk, Chunk) {
  chunk = @place_name(edit store, 1) catch :no_space { return @place_apart(edit store) }
  (chunk, chunk)
}

fn Listing.place_apart(self, edit store: Store) -> (Chunk, Chunk) {
  name_chunk = @place_name(edit store, 0)
  head_chunk = placement.choose(edit store, [], chunk => {
    Room { records: if chunk == name_chunk { @records_for_name(chunk) + 1 } else { 1 } }
  })

  (name_chunk, head_chunk)
}

fn Listing.add_name(edit self, edit store: Store, chunk: Chunk, text: Str, head: Address) {
  edit part = @parts.get_or_insert_by(chunk, () => Part {
    at: store.add_after(@head, chunk, Record.directory()),
  })

  name = store.add_before(head, chunk, Record.name(part.at.slot, text))
  part.name_count += 1
  @entries[text] = Entry { name, head }
  @latest = chunk
}
