// The format of the disk. It's spelled out by hand, with none of the package's code, so that a
// mistake there can't hide itself.

import chunkfs { Shape }
import crc
import chunkfs/device { Device, SimulatedDisk, block_size }

pub const root_block = 0
pub const first_flags_block = 1
const flags_per_block = 4032

// Where the root block has its fields. The summary has a bit for each block of flags that counts.
pub const chunk_count_at = 16
pub const commits_at = 24
pub const summary_at = 32

// Where a slot has its commit number, and the fields that every record has in its new version.
pub const slot_commit_at = 0
pub const tag_at = 8
pub const head_at = 9
pub const previous_at = 15
pub const next_at = 21

pub const free_tag = 0
pub const name_tag = 1
pub const directory_tag = 2

// A pointer has its chunk plus one, or else zeros, and then its slot.
pub const pointer_slot_at = 4

// These are a name's.
pub const directory_at = 27
pub const text_size_at = 29
pub const text_at = 30

// These are a file's. A run has its first block and then its count, in four bytes each.
pub const start_at = 27
pub const end_at = 35
pub const run_count_at = 43
pub const runs_at = 44
pub const run_size = 8

pub const shred_mark_at = 503

// Every block that isn't a file's data has a checksum of the bytes before this.
pub const checksum_at = 504

// Where a volume's blocks are. A *place* counts from a chunk's start, where the slots are.
pub data Geometry {
  records: Size,
  data_blocks: Size,

  // One is enough for 4,032 chunks.
  flag_blocks: Size = 1,
}

// Most of the tests that are written out by hand use this.
pub const medium = Geometry { records: 16, data_blocks: 100 }

// Most of the random tests use this many small chunks, so that files often cross a border.
pub const small = Geometry { records: 8, data_blocks: 6 }
pub const small_chunks = 12

pub fn Geometry.shape(self) -> Shape { Shape { records: @records, data_blocks: @data_blocks } }

pub fn Geometry.new_disk(self, chunks: Size) -> SimulatedDisk {
  SimulatedDisk(first_flags_block + chunks.ceil_div(flags_per_block) + chunks * @chunk_blocks())
}

pub fn Geometry.front_blocks(self) -> Size { first_flags_block + @flag_blocks }

pub fn Geometry.map_place(self) -> Size { @records + @data_blocks }

pub fn Geometry.chunk_blocks(self) -> Size { @map_place() + @map_place().ceil_div(checksum_at * 8) }

// Returns the number on the disk of a chunk's block.
pub fn Geometry.block(self, chunk: Int, place: Int) -> Size {
  @front_blocks() + chunk * @chunk_blocks() + place
}

pub fn Geometry.map_block(self, chunk: Int) -> Size { @block(chunk, @map_place()) }

pub fn Geometry.chunk_of(self, block: Int) -> Int { (block - @front_blocks()) / @chunk_blocks() }

pub fn Geometry.is_data(self, block: Int) -> Bool {
  block >= @front_blocks() and @records <= block - @block(@chunk_of(block), 0) < @map_place()
}

pub fn seal(edit block: [u8]) {
  block.store_le32(checksum_at, crc.crc32c(0, block[..checksum_at]))
}

// A chunk and a slot.
pub type Address = (Int, Int)

pub fn pointer_in(slot: [u8], at: Size) -> Address? {
  chunk = Int(slot.load_le32(at)) - 1
  if chunk < 0 { none } else { (chunk, slot.load_le16(at + pointer_slot_at)) }
}

pub fn neighbors_in(slot: [u8]) -> List<Address> {
  [previous_at, next_at].filter_map(at => pointer_in(slot, Size(at)))
}

pub fn text_in(slot: [u8]) -> Text { slot[text_at..][..slot[text_size_at]].utf8_lossy() }

// These four read the Device that's in use.
pub fn read_blocks(first: Size, count: Size) -> List<u8> {
  var blocks = List.filled(count * block_size, u8(0))
  Device.read(first, edit blocks)
  blocks
}

pub fn whole_disk() -> List<u8> { read_blocks(0, Device.block_count()) }

pub fn blocks_holding(text: Str) -> Int {
  whole_disk().chunks(block_size).list().count(block => block.contains(text))
}

// Counts the data blocks that aren't all zeros.
pub fn Geometry.blocks_with_bytes(self) -> Int {
  var count = 0
  for chunk in 0..Device.block_count() / @chunk_blocks() {
    blocks = read_blocks(@block(chunk, @records), @data_blocks)
    count += blocks.chunks(block_size).list().count(block => block.any(byte => byte != 0))
  }

  count
}

// The rest read a disk that they're given.
pub fn read_block(edit disk: SimulatedDisk, number: Size) -> List<u8> {
  with Device = edit disk { read_blocks(number, 1) }
}

pub fn commits(edit disk: SimulatedDisk) -> u64 {
  read_block(edit disk, root_block).load_le64(commits_at)
}

// This only knows the first 64 chunks.
pub fn is_flagged(edit disk: SimulatedDisk, chunk: Int) -> Bool {
  read_block(edit disk, root_block)[summary_at] == 1
    and ((read_block(edit disk, first_flags_block).load_le64(0) >> chunk) & 1) == 1
}
