// Where everything is on the disk:
//
//   disk:   root block | table of dirty flags | chunk 0 | chunk 1 | …
//   chunk:  records, one to a block | data blocks | free map

import ./problem { Problem }
import ./sealed { bits_per_block, payload_size }

// From here on, the root block has one bit for each block of the flag table.
pub const summary_at = 32
pub const max_chunks = (payload_size - summary_at) * 8 * bits_per_block

pub type Chunk = Int where 0 <= it < max_chunks
pub type ChunkCount = Int where 1 <= it <= max_chunks

// A file needs up to three records in one chunk: its own, its name's and its directory's.
pub type RecordCount = Int where 3 <= it <= 1 << 16
pub type DataBlockCount = Int where 1 <= it <= 1 << 30

// The size of each chunk. The default holds 64 MiB, in up to about 2,000 files.
pub data Shape { records: RecordCount = 4096, data_blocks: DataBlockCount = 131_072 }

// Returns how many of a chunk's blocks its free map covers. The map comes right after them.
pub fn Shape.mapped_blocks(self) -> Size { @records + @data_blocks }

pub fn Shape.map_blocks(self) -> Size { @mapped_blocks().ceil_div(bits_per_block) }

pub fn Shape.chunk_blocks(self) -> Size { @mapped_blocks() + @map_blocks() }

// Returns the size of the smallest disk that holds this many chunks.
pub fn Shape.disk_blocks(self, chunks: ChunkCount) -> Size {
  front_blocks(chunks) + chunks * @chunk_blocks()
}

// Returns the size of the root block and the flag table together.
pub fn front_blocks(chunks: ChunkCount) -> Size { 1 + chunks.ceil_div(bits_per_block) }

pub data Layout { shape: Shape, chunk_count: ChunkCount }

// Fits as many whole chunks as it can on a disk.
pub fn Layout.fit(shape: Shape, disk_blocks: Size) -> Layout {
  // Each block of the flag table makes a group with the chunks whose flags it has.
  after_root = disk_blocks - 1
  flag_blocks = after_root.ceil_div(1 + bits_per_block * shape.chunk_blocks())
  chunk_count = (after_root - flag_blocks) / shape.chunk_blocks()
  if chunk_count < 1 { fail Problem.disk_too_small }
  if chunk_count > max_chunks { fail Problem.too_many_chunks }
  Layout { shape, chunk_count }
}

pub fn Layout.data_blocks(self) -> Size { @chunk_count * @shape.data_blocks }

pub fn Layout.chunk_start(self, chunk: Chunk) -> Size {
  front_blocks(@chunk_count) + chunk * @shape.chunk_blocks()
}

pub spec fn Layout.is_inside(self, chunk: Chunk, first: Int, blocks: Int) -> Bool {
  @chunk_start(chunk) <= first and first + blocks <= @chunk_start(chunk) + @shape.chunk_blocks()
}

pub proof fn chunks_never_overlap(layout: Layout, earlier: Chunk, later: Chunk) {
  require earlier < later
  claim layout.chunk_start(earlier) + layout.shape.chunk_blocks() <= layout.chunk_start(later)
}

test "a disk holds as many chunks as fit" (shape: Shape, chunks: ChunkCount) {
  expect Layout.fit(shape, shape.disk_blocks(chunks)).chunk_count == chunks
  if chunks > 1 {
    expect Layout.fit(shape, shape.disk_blocks(chunks) - 1).chunk_count == chunks - 1
  }
}

expect Layout.fit(Shape {}, each(0, 1, Shape {}.disk_blocks(1) - 1)) fails :disk_too_small
expect Layout.fit(Shape {}, 1 << 56) fails :too_many_chunks
