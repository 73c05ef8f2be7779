// Finds the record of a name in one directory. Only a hash of each name is kept here, since the
// text is in the record.

import ./cells { Cells, Key, Value }
import ./record { Address }
import ./store { Store }

// Chance almost never makes a search pass this many cells, but names can be chosen to.
pub const longest_search = 512

// Once its names have collided too often, a directory is indexed by a Map.
pub type NameIndex { hashed: Cells = Cells(), by_text: Box<Map<List<u8>, Address>>? = none }

pub fn NameIndex.new() -> NameIndex { NameIndex {} }

// A name, with its hash.
pub data Name { text: [u8], key: Key }

pub inline fn Name.new(text: [u8]) -> Name {
  var hash = u64(text.size), rest = text
  while rest.size > 8 {
    hash = mix(hash ^ rest.load_le64(0))
    rest = rest[8..]
  }

  Name { text, key: Key(mix(hash ^ rest.load_le64_padded()) >> 40) }
}

pub inline fn NameIndex.find(edit self, edit store: Store, name: Name) -> Address? {
  // Another name with the same hash is never taken for this one.
  claim if succeeds and old @by_text is none and result is some(at) {
    has_text(_, at, name.text) returned true
  }

  if @by_text is some(map) { return map.value.get(name.text) }

  search = @hashed.search(name.key, value => has_text(edit store, address_of(value), name.text))

  if search.passed > longest_search { @stop_hashing(edit store) }
  address_of(try search.value)
}

inline fn has_text(edit store: Store, at: Address, text: [u8]) -> Bool {
  store.cache.prefetch(at)
  store.get_name(at).text() == text
}

pub inline fn NameIndex.prefetch(self, name: Name) { @hashed.prefetch(name.key) }

// Adds a name that `find` didn't find.
pub inline fn NameIndex.add(edit self, name: Name, at: Address) {
  if edit @by_text is some(map) {
    map.value[name.text] = at
  } else {
    @hashed.add(name.key, value_of(at))
  }
}

// Removes a name that `find` found.
pub fn NameIndex.remove(edit self, name: Name, at: Address) {
  if edit @by_text is some(map) {
    map.value.swap_remove(name.text)
  } else {
    @hashed.remove(@hashed.search(name.key, value => value == value_of(at)).at)
  }
}

pub fn NameIndex.is_empty(self) -> Bool {
  if @by_text is some(map) { map.value.is_empty() } else { @hashed.size == 0 }
}

// Returns where the names' records are. They're sorted, since those are faster to read in order.
pub fn NameIndex.addresses(self) -> List<Address> {
  var values = if @by_text is some(map) {
    map.value.map((_, at) => value_of(at))
  } else {
    @hashed.values()
  }

  values.sort_by_int(value => value)
  values.map(address_of)
}

fn NameIndex.stop_hashing(edit self, edit store: Store) {
  var map = Map<List<u8>, Address>()
  for at in @addresses() { map[store.get_name(at).text()] = at }
  self = NameIndex { by_text: Box.of(map) }
}

inline fn mix(word: u64) -> u64 {
  ((word *% 0x9e37_79b9_7f4a_7c15) ^ word.mul_high(0x9e37_79b9_7f4a_7c15)) *% 0xd6e8_feb8_6659_fd93
}

inline fn value_of(at: Address) -> Value {
  claim address_of(result) == at

  ((at.chunk + 1) << 16) + at.slot
}

inline fn address_of(value: Value) -> Address {
  Address { chunk: (value >> 16) - 1, slot: u16(value & 0xffff) }
}
