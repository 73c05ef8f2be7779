// The records that a chunk holds, and how they join up.
//
// Each file or directory is one chain of records that point both ways:
//
//   name <-> … <-> name <-> head <-> continuation <-> … <-> continuation
//
// The head and its continuations are the file's *parts*. Neighbors that are in different chunks
// make a *crossing*. All else that a record refers to, its data blocks or its directory, is in its
// own chunk. So a chunk can be checked from its own records and their neighbors alone.

import ../device { block_size }
import ./layout { Chunk, Layout }

// These are what fits in a record.
pub const max_name_size = 226
pub const max_runs = 26

// The block of its chunk that a record is in.
pub type Slot = u16

pub data Address { chunk: Chunk, slot: Slot }

// The head of the root directory, which alone has no name.
pub const root = Address { chunk: 0, slot: 0 }

// Consecutive blocks of one chunk.
pub data Run { first: Size, count: Size }

pub fn Run.end(self) -> Size { @first + @count }

pub spec fn has_block(runs: [Run], block: Int) -> Bool {
  any run in runs { run.first <= block < run.first + run.count }
}

// A record has a tag, three addresses of six bytes, and a body.
pub const record_size = 248
const head_at = 1
const previous_at = 7
const next_at = 13
const body_at = 19

const free_tag = 0
const name_tag = 1
const directory_tag = 2
const file_tag = 3
const invalid_tag = 0xff

// A name's body has its directory (2 bytes), its size (1) and its text.
const directory_at = 19
const text_size_at = 21
const text_at = 22

// A file's body has its start (8 bytes), its end (8), a count (1) and that many runs (8 each).
const start_at = 19
const end_at = 27
const run_count_at = 35
const runs_at = 36

// This holds a file of one run, or a name of up to 25 bytes.
const short_size = 47

// A record is kept as the bytes that it has on the disk. Most are short, and zeros from there on.
pub type Record = short([u8; short_size]) | long(Box<[u8; record_size]>)

// The byte that a record has at a place on the disk.
pub spec fn Record.byte(self, at: Int) -> u8 {
  match self {
    :short(bytes) => bytes.get(at) else 0
    :long(bytes) => bytes.value.get(at) else 0
  }
}

// No byte outside from..end has changed.
spec fn Record.differs_only_in(self, before: Record, from: Int, end: Int) -> Bool {
  every at in 0..record_size { from <= at < end or @byte(at) == before.byte(at) }
}

// The two agree in each byte that's in use.
pub spec fn Record.matches(self, other: Record) -> Bool {
  used = match @byte(0) {
    record.name_tag => text_at + @byte(text_size_at)
    record.file_tag => runs_at + @byte(run_count_at) * 8
    else => body_at
  }

  every at in 0..used { @byte(at) == other.byte(at) }
}

// The bytes that the record uses are these ones.
pub spec fn Record.is_stored_as(self, bytes: [u8]) -> Bool {
  bytes.size == record_size
    and if bytes[0] == free_tag {
      @is_free()
    } else {
      size_of(bytes) <= record_size and every at in 0..size_of(bytes) { @byte(at) == bytes[at] }
    }
}

// What a slot holds if it has no record.
pub inline fn Record.free() -> Record { :short([0; short_size]) }

// A slot with this in it can't be read. It's the old version of a bad slot that's being repaired.
pub fn Record.invalid() -> Record { Record.with_tag(invalid_tag, short_size) }

pub inline fn Record.directory() -> Record { Record.with_tag(directory_tag, short_size) }

// An entry in a directory. `directory` is the part of that directory that's in the name's own
// chunk.
pub inline fn Record.name(directory: Slot, text: [u8]) -> Record {
  claim result.is_name() and result.directory_slot() == directory and result.text() == text

  var name = Record.with_tag(name_tag, text_at + text.size)
  name.front().store_le16(directory_at, directory)
  name.front()[text_size_at] = u8(text.size)
  name.bytes()[text_at..][..text.size].copy_from(text)
  name
}

// A part of a file, which has the file's bytes from `start` up to `end`. It has no runs yet.
pub inline fn Record.file(start: Size, end: Size) -> Record {
  claim result.is_file()
    and result.start() == start
    and result.end() == end
    and result.run_count() == 0

  var file = Record.with_tag(file_tag, short_size)
  file.front().store_le64(start_at, u64(start))
  file.set_end(end)
  file
}

inline fn Record.with_tag(tag: u8, size: Size) -> Record {
  var tagged = if size <= short_size { Record.free() } else { :long(Box.of([u8(0); record_size])) }
  tagged.front()[0] = tag
  tagged
}

pub inline fn Record.is_free(self) -> Bool { @front()[0] == free_tag }

pub inline fn Record.is_name(self) -> Bool { @front()[0] == name_tag }

pub inline fn Record.is_directory(self) -> Bool { @front()[0] == directory_tag }

pub inline fn Record.is_file(self) -> Bool { @front()[0] == file_tag }

// The head of this record's chain, which identifies the file.
pub inline fn Record.head(self) -> Address {
  @address(head_at) else panic("a record that's in a slot has a head")
}

pub inline fn Record.previous(self) -> Address? { @address(previous_at) }

pub inline fn Record.next(self) -> Address? { @address(next_at) }

pub inline fn Record.set_previous(edit self, previous: Address?) {
  claim @previous() == previous and @differs_only_in(old self, previous_at, next_at)

  @set_address(previous_at, previous)
}

pub inline fn Record.set_next(edit self, next: Address?) {
  claim @next() == next and @differs_only_in(old self, next_at, body_at)

  @set_address(next_at, next)
}

pub inline fn Record.set_chain(edit self, head: Address, previous: Address?, next: Address?) {
  claim @address(head_at) == head and @previous() == previous and @next() == next
  claim @differs_only_in(old self, head_at, body_at)

  @set_address(head_at, head)
  @set_previous(previous)
  @set_next(next)
}

// These two are a name's.
pub inline fn Record.directory_slot(self) -> Slot { @front().load_le16(directory_at) }

pub inline fn Record.text(self) -> [u8] { @bytes()[text_at..][..@front()[text_size_at]] }

// These are a file's.
pub inline fn Record.start(self) -> Size { Size(@front().load_le64(start_at)) }

pub inline fn Record.end(self) -> Size { Size(@front().load_le64(end_at)) }

pub inline fn Record.set_end(edit self, end: Size) {
  claim @end() == end and @run_count() == (old self).run_count()
  claim @differs_only_in(old self, end_at, run_count_at)

  @front().store_le64(end_at, u64(end))
}

pub inline fn Record.run_count(self) -> Size { @front()[run_count_at] }

pub inline fn Record.run(self, index: Size) -> Run { run_in(@bytes(), index) }

pub fn Record.runs(self) -> List<Run> { List.filled_by(@run_count(), index => @run(index)) }

pub inline fn Record.set_run(edit self, index: Size, run: Run) {
  claim @run(index) == run
    and @differs_only_in(old self, runs_at + index * 8, runs_at + index * 8 + 8)

  @bytes().store_le32(runs_at + index * 8, u32(run.first))
  @bytes().store_le32(runs_at + index * 8 + 4, u32(run.count))
}

pub fn Record.push_run(edit self, run: Run) {
  spec added = (old self).run_count()
  claim @run_count() == added + 1 and @run(added) == run
  claim every at in 0..runs_at + added * 8 {
    at == run_count_at or @byte(at) == (old self).byte(at)
  }

  count = @run_count()
  if runs_at + (count + 1) * 8 > @bytes().size {
    var bytes = [u8(0); record_size]
    bytes[..short_size].copy_from(@front())
    self = :long(Box.of(bytes))
  }

  @set_run(count, run)
  @front()[run_count_at] += 1
}

pub fn Record.pop_run(edit self) {
  claim @run_count() == (old self).run_count() - 1
  claim every at in 0..runs_at + @run_count() * 8 {
    at == run_count_at or @byte(at) == (old self).byte(at)
  }

  @set_run(@run_count() - 1, Run { first: 0, count: 0 })
  @front()[run_count_at] -= 1
}

// A long record may have become short enough to be the same as a short one.
pub inline fn Record.is_same_as(self, other: Record) -> Bool {
  claim result == @matches(other)

  @front()[0] == other.front()[0]
    and @bytes()[..size_of(@front())] == other.bytes()[..size_of(other.front())]
}

// `into` has to be zeros.
pub inline fn Record.encode(self, edit into: [u8]) {
  claim if into.size >= record_size and (every at in 0..record_size { (old into)[at] == 0 }) {
    every at in 0..record_size { into[at] == @byte(at) }
  }

  claim every at in record_size..into.size { into[at] == (old into)[at] }

  match self {
    :short(bytes) => into[..short_size].copy_from(bytes)
    :long(bytes) => into[..record_size].copy_from(bytes.value)
  }
}

// Returns none if the bytes are no record, or point outside their chunk or their disk.
pub inline fn Record.decode(bytes: [u8], within: Layout) -> Record? {
  require bytes.size == record_size
  claim if result is some(found) { found.is_stored_as(bytes) and found.stays_inside(within) }

  if bytes[0] == free_tag { return Record.free() }
  if not is_valid(bytes, within) { return none }

  // The bytes that it doesn't use may have a slot's mark, which mustn't be written again with it.
  size = size_of(bytes)
  var decoded = Record.with_tag(bytes[0], size)
  decoded.front().copy_from(bytes[..short_size])
  if edit decoded is :long(long) { long.value[..size].copy_from(bytes[..size]) }
  decoded
}

// Its pointers lead to slots that the disk has.
pub spec fn Record.stays_inside(self, within: Layout) -> Bool {
  is_slot(@previous(), within) and is_slot(@next(), within) and is_slot(@address(head_at), within)
}

spec fn is_slot(pointer: Address?, within: Layout) -> Bool {
  if pointer is some(to) {
    to.chunk < within.chunk_count and to.slot < within.shape.records
  }
}

inline fn is_valid(bytes: [u8], within: Layout) -> Bool {
  require bytes.size == record_size

  has_valid_body = match bytes[0] {
    record.name_tag => is_valid_name(bytes, within)
    record.directory_tag => true
    record.file_tag => is_valid_file(bytes, within)
    else => false
  }

  has_valid_body
    and bytes.load_le32(head_at) != 0
    and is_valid_address(bytes[head_at..], within)
    and is_valid_address(bytes[previous_at..], within)
    and is_valid_address(bytes[next_at..], within)
}

inline fn is_valid_address(bytes: [u8], within: Layout) -> Bool {
  number = bytes.load_le32(0)
  number == 0 or (number <= within.chunk_count and bytes.load_le16(4) < within.shape.records)
}

inline fn is_valid_name(bytes: [u8], within: Layout) -> Bool {
  size = Int(bytes[text_size_at])
  bytes.load_le16(directory_at) < within.shape.records
    and 1 <= size <= max_name_size
    and bytes[text_at..][..size].utf8() is not none
}

inline fn is_valid_file(bytes: [u8], within: Layout) -> Bool {
  start = Size.of(bytes.load_le64(start_at)) else return false
  end = Size.of(bytes.load_le64(end_at)) else return false
  if start % block_size != 0 or end < start or bytes[run_count_at] > max_runs { return false }

  var blocks = 0
  for index in 0..Int(bytes[run_count_at]) {
    run = run_in(bytes, index)
    if not within.shape.records <= run.first < run.end() <= within.shape.mapped_blocks() {
      return false
    }

    blocks += run.count
  }

  blocks == blocks_for(end - start)
}

inline fn run_in(bytes: [u8], index: Size) -> Run {
  at = runs_at + index * 8
  Run { first: bytes.load_le32(at), count: bytes.load_le32(at + 4) }
}

// Returns how many of a record's bytes are in use.
inline fn size_of(bytes: [u8]) -> Size {
  match bytes[0] {
    record.name_tag => text_at + Int(bytes[text_size_at])
    record.file_tag => runs_at + Int(bytes[run_count_at]) * 8
    else => body_at
  }
}

inline fn Record.front(self) -> edit [u8] {
  match edit self {
    :short(bytes) => bytes[..short_size]
    :long(bytes) => bytes.value[..short_size]
  }
}

inline fn Record.bytes(self) -> edit [u8] {
  match edit self {
    :short(bytes) => bytes[..]
    :long(bytes) => bytes.value[..]
  }
}

// Chunks are numbered from 1 here, so that zeros mean no address.
inline fn Record.address(self, at: Size) -> Address? {
  chunk = try Chunk.of(Int(@front().load_le32(at)) - 1)
  Address { chunk, slot: @front().load_le16(at + 4) }
}

inline fn Record.set_address(edit self, at: Size, address: Address?) {
  claim @address(at) == address and @differs_only_in(old self, at, at + 6)

  @front().store_le32(at, if address is some(to) { u32(to.chunk + 1) } else { 0 })
  @front().store_le16(at + 4, address?.slot else 0)
}

// Returns whether two records point at each other, and may stand in that order in one chain.
pub inline fn are_joined(left_at: Address, left: Record, right_at: Address, right: Record) -> Bool {
  if left.next() != right_at or right.previous() != left_at or left.head() != right.head() {
    return false
  }

  is_head = right_at == right.head()
  if left.is_name() { return right.is_name() != is_head }
  if left.is_directory() { return right.is_directory() and not is_head }
  right.is_file() and left.end() == right.start() and not is_head
}

pub inline fn Record.is_head(self, at: Address) -> Bool {
  at == @head() and (@is_directory() or (@is_file() and @start() == 0))
}

// Returns whether a record has the neighbors that its kind needs.
pub fn Record.is_attached(self, at: Address) -> Bool {
  if @is_name() { return @next() is not none and at != @head() }
  if @is_file() {
    return @previous() is not none and (at != @head() or @start() == 0)
  }

  if at == root { @previous() is none and at == @head() } else { @previous() is not none }
}

// Returns how many blocks it takes to hold this many bytes.
pub fn blocks_for(bytes: Size) -> Size { bytes.ceil_div(block_size) }

// A record's fields are all in the bytes that it uses.
pub proof fn matching_records_read_the_same(a: Record, b: Record, index: Size) {
  require a.matches(b)
  claim a.front()[0] == b.front()[0] and a.address(head_at) == b.address(head_at)
  claim a.previous() == b.previous() and a.next() == b.next()
  claim if a.is_name() { a.directory_slot() == b.directory_slot() }
  claim if a.is_name() and a.text() returns left and b.text() returns right { left == right }
  claim if a.is_file() { a.run_count() == b.run_count() }
  claim if a.is_file() and a.start() returns left and b.start() returns right { left == right }
  claim if a.is_file() and a.end() returns left and b.end() returns right { left == right }
  claim if a.is_file()
      and index < a.run_count()
      and a.run(index) returns left
      and b.run(index) returns right {
    left == right
  }
}
