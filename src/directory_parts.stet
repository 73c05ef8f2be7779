// The parts of one directory, by their chunks. It has one in each chunk that it *reaches*.

import ./cells { Cells, Key, Search, Value }
import ./layout { Chunk }
import ./record { Address, Slot }

pub data Part { slot: Slot, name_count: Int }

pub type DirectoryParts { pub readonly head: Address, cells: Cells = Cells() }

// What a chunk was found to have. It's good until a part is added or removed.
pub type Lookup { search: Search }

pub fn DirectoryParts.new(head: Address) -> DirectoryParts { DirectoryParts { head } }

pub inline fn DirectoryParts.prefetch(self, chunk: Chunk) { @cells.prefetch(key_of(chunk)) }

pub inline fn DirectoryParts.look_up(self, chunk: Chunk) -> Lookup {
  Lookup { search: @cells.search(key_of(chunk), _ => true) }
}

pub inline fn Lookup.part(self) -> Part? { part_of(try @search.value) }

pub inline fn DirectoryParts.reaches(self, chunk: Chunk) -> Bool {
  @look_up(chunk).search.value is not none
}

pub fn DirectoryParts.chunks(self) -> List<Chunk> { @cells.keys().map(key => Chunk(chunk_of(key))) }

// Adds a part in a chunk that the directory doesn't reach yet.
pub inline fn DirectoryParts.add(edit self, chunk: Chunk, part: Part) {
  @cells.add(key_of(chunk), part.value())
}

// These two change a part that was found.
pub inline fn DirectoryParts.replace(edit self, found: Lookup, part: Part) {
  @cells.set_value(found.search.at, part.value())
}

pub inline fn DirectoryParts.remove(edit self, found: Lookup) { @cells.remove(found.search.at) }

// Multiplying by an odd number spreads the keys, and no two chunks get the same one.
inline fn key_of(chunk: Chunk) -> Key { chunk * 0x9e_3779 % (1 << 24) }

// This undoes `key_of`.
fn chunk_of(key: Key) -> Size { key * 0xb3_82c9 % (1 << 24) }

inline fn Part.value(self) -> Value {
  claim part_of(result) == self

  ((@name_count + 1) << 16) + @slot
}

inline fn part_of(value: Value) -> Part {
  Part { slot: u16(value & 0xffff), name_count: (value >> 16) - 1 }
}

// `look_up` and `chunks` trust a key alone.
pub proof fn chunks_have_their_own_keys(a: Chunk, b: Chunk) {
  claim a == b or key_of(a) != key_of(b)
  claim chunk_of(key_of(a)) == a
}
