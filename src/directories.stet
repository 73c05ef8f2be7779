// The names in directories. A directory has one part in each chunk that holds any of its names.

import ./cells { Cells }
import ./chains
import ./directory_parts { DirectoryParts, Part }
import ./free_map { Room }
import ./layout { Chunk }
import ./name_finder { NameFinder }
import ./name_index { Name, NameIndex }
import ./need { Need }
import ./placement
import ./positions { Positions }
import ./problem { Problem }
import ./record { Address, Record }
import ./store { Store }

const room_for_head = Room { records: 1 }

// Where a name's record is, and the head of the file that it names.
pub data Entry { name: Address, head: Address }

// A directory's index, which is built when the directory is first used.
type Listing {
  names: NameIndex = NameIndex(),
  parts: DirectoryParts,

  // The chunk that the newest name went to.
  latest: Chunk,

  // This is only a guess at the part after the head, which changes when another part is added.
  newest_part: Address,

  // What `by_path` knows the directory by, if it does.
  path: List<u8> = [],
}

// A directory that has been opened. It's good until that directory is removed.
pub type Directory = Size

// `positions` says where in `listings` a directory's is, by the address of its head.
pub type Directories {
  listings: List<Listing?> = [],
  positions: Positions = Positions(),
  finder: NameFinder = NameFinder(),

  // Directories by the hashes of their paths, so that most calls needn't walk down from the root.
  by_path: Cells = Cells(),
}

pub fn Directories.new() -> Directories { Directories {} }

// Indexes a directory, unless that has been done.
pub inline fn Directories.open(edit self, edit store: Store, head: Address) -> Directory {
  if @positions.get(store.cache.number_of(head)) is some(known) and @listings[known] is not none {
    return known
  }

  @load_listing(edit store, head)
}

// Returns the directory that a path was last noted to lead to. `name` is about to be looked up in
// it.
pub inline fn Directories.open_by_path(edit self, path: [u8], name: Name) -> Directory? {
  // Another path with the same hash is never taken for this one.
  claim if result is some(directory) {
    @listings.get(directory) is some(some(found))
      and found.path == path
      and not (old self).knows_no_path()
  }

  search = @by_path.search(Name(path).key, value => {
    @listings.prefetch(value - 1)
    listing = @listing(value - 1)
    listing.names.prefetch(name)
    listing.path == path
  })

  if search.passed > name_index.longest_search { @forget_paths() }
  (try search.value) - 1
}

// Notes a path that `open_by_path` didn't know. No directory may be noted with two spellings.
pub fn Directories.note_path(edit self, directory: Directory, path: [u8]) {
  @listing(directory).path.clear()
  @listing(directory).path.extend(path)
  @by_path.add(Name(path).key, directory + 1)
}

// This has to be called whenever a directory loses its name.
pub fn Directories.forget_paths(edit self) { @by_path = Cells() }

pub spec fn Directories.knows_no_path(self) -> Bool { @by_path.size == 0 }

// Starts to fetch from memory all that a new name in a chunk will change.
pub inline fn Directories.prefetch(self, store: Store, directory: Directory, chunk: Chunk) {
  listing = @listing(directory)
  listing.parts.prefetch(chunk)
  store.cache.prefetch(listing.parts.head)
  store.cache.prefetch(listing.newest_part)
}

pub inline fn Directories.find(
  edit self,
  edit store: Store,
  directory: Directory,
  name: Name,
) -> Entry? {
  at = try @listing(directory).names.find(edit store, name)
  Entry { name: at, head: store.get(at).head() }
}

pub fn Directories.names(self, edit store: Store, directory: Directory) -> List<Text> {
  addresses = @listing(directory).names.addresses()
  for at in addresses.first_items(256) { store.cache.prefetch(at) }
  addresses.map(
    at => store.get_name(at).text().utf8() else panic("a name is checked when it's read")
  )
}

pub fn Directories.is_empty(self, directory: Directory) -> Bool {
  @listing(directory).names.is_empty()
}

// Makes a file or a directory, in the same chunk as its name if there's room.
pub fn Directories.create(
  edit self,
  edit store: Store,
  directory: Directory,
  name: Name,
  take first_part: Record,
) {
  edit listing = @listing(directory)
  if listing.names.find(edit store, name) is not none { fail Problem.already_exists }

  (name_chunk, head_chunk) = listing.place_new_file(edit store)
  is_directory = first_part.is_directory()
  head = chains.add_head(edit store, head_chunk, first_part)
  listing.add_name(edit store, name_chunk, name, head)
  if is_directory { @finder.note_new_directory(head) }
}

// Returns the chunk for a further name of a file. The file's own is best, even if the directory has
// to continue there, since that one crossing serves all of that chunk's files. `vacated` are the
// names that will be removed before this one is added.
pub fn Directories.place_link(
  self,
  edit store: Store,
  directory: Directory,
  head: Address,
  vacated: [Address],
) -> Chunk {
  listing = @listing(directory)
  need = Need { name_in: listing.parts, vacated }
  if store.room(head.chunk).covers(need.room_in(head.chunk)) { return head.chunk }
  listing.place(edit store, need)
}

// Adds a name that isn't taken, in the chunk that `place_link` chose.
pub fn Directories.link(
  edit self,
  edit store: Store,
  directory: Directory,
  chunk: Chunk,
  name: Name,
  head: Address,
) {
  edit listing = @listing(directory)
  listing.add_name(edit store, chunk, name, head)
}

// Removes a name that `find` found, but not its file. A continuation goes with its last name.
pub fn Directories.unlink(
  edit self,
  edit store: Store,
  directory: Directory,
  name: Name,
  at: Address,
) {
  edit listing = @listing(directory)
  listing.names.remove(name, at)
  store.cache.count_names(-1)
  chains.remove(edit store, at)

  lookup = listing.parts.look_up(at.chunk)
  Part { slot, name_count } = lookup.part() else panic("a name's chunk has a part")
  part = Address { chunk: at.chunk, slot }
  if name_count == 1 and part != listing.parts.head {
    chains.remove(edit store, part)
    listing.parts.remove(lookup)
    store.shortlists.note_reach(listing.parts.head, at.chunk, false)
  } else {
    listing.parts.replace(lookup, Part { slot, name_count: name_count - 1 })
  }
}

// Drops the index of a directory that's being removed, since its address will be used again.
pub fn Directories.forget(edit self, store: Store, directory: Address) {
  if @positions.get(store.cache.number_of(directory)) is some(position) {
    @listings[position] = none
  }
}

inline fn Directories.listing(self, directory: Directory) -> edit Listing {
  edit listing = @listings[directory] else panic("a directory isn't used once it has been removed")
  listing
}

fn Directories.load_listing(edit self, edit store: Store, directory: Address) -> Directory {
  listing = read_listing(edit store, edit @finder, directory)
  position = @positions.get(store.cache.number_of(directory))
    else @positions.add(store.cache.number_of(directory))
  if position == @listings.size { @listings.push(listing) } else { @listings[position] = listing }
  position
}

fn read_listing(edit store: Store, edit finder: NameFinder, directory: Address) -> Listing {
  if not store.get(directory).is_directory() { fail Problem.not_a_directory }

  newest_part = chains.next(edit store, directory) else directory
  var listing = Listing { parts: DirectoryParts(directory), latest: newest_part.chunk, newest_part }
  var next: Address? = directory
  while next is some(at) {
    if store.get(at).next() is some(later) {
      store.cache.prefetch(later)
      finder.prefetch(later)
    }

    listing.read_part(edit store, edit finder, at)
    next = chains.next(edit store, at)
  }

  listing
}

fn Listing.read_part(edit self, edit store: Store, edit finder: NameFinder, at: Address) {
  if @parts.reaches(at.chunk) { fail Problem.damaged_chunk(at.chunk) }

  var name_count = 0
  finder.each_candidate(edit store, at, (edit same_store, candidate) => {
    found = copy same_store.get(candidate)
    if found.is_name() and found.directory_slot() == at.slot {
      name = Name(found.text())
      if @names.find(edit same_store, name) is not none { fail Problem.damaged_chunk(at.chunk) }
      @names.add(name, candidate)
      name_count += 1
    }
  })

  store.cache.count_names(name_count)
  @parts.add(at.chunk, Part { slot: at.slot, name_count })
}

// Returns a chunk for a new name, and for whatever else is needed with it.
fn Listing.place(self, edit store: Store, need: Need) -> Chunk {
  placement.choose(edit store, need, preferred: [@parts.head.chunk, @latest])
}

// Returns the chunks for a new file's name and its head. They only differ if no chunk can take
// both.
fn Listing.place_new_file(self, edit store: Store) -> (Chunk, Chunk) {
  both = Need { room: room_for_head, name_in: @parts }
  chunk = @place(edit store, both) catch :no_space { return @place_apart(edit store) }
  (chunk, chunk)
}

fn Listing.place_apart(self, edit store: Store) -> (Chunk, Chunk) {
  name = Need { name_in: @parts }
  name_chunk = @place(edit store, name)
  head = Need { room: room_for_head, reserved: (name_chunk, name.room_in(name_chunk).records) }
  (name_chunk, placement.choose(edit store, head))
}

fn Listing.add_name(edit self, edit store: Store, chunk: Chunk, name: Name, head: Address) {
  lookup = @parts.look_up(chunk)
  var part = lookup.part() else @continue_in(edit store, chunk)
  @names.add(name, chains.add_before(edit store, head, chunk, Record.name(part.slot, name.text)))
  store.cache.count_names(1)
  part.name_count += 1
  if lookup.part() is none { @parts.add(chunk, part) } else { @parts.replace(lookup, part) }
  @latest = chunk
}

fn Listing.continue_in(edit self, edit store: Store, chunk: Chunk) -> Part {
  @newest_part = chains.add_after(edit store, @parts.head, chunk, Record.directory())
  store.shortlists.note_reach(@parts.head, chunk, true)
  Part { slot: @newest_part.slot, name_count: 0 }
}
