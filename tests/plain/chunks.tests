// The chunks of a disk, and their dirty flags. No other module calls the device, and this one never
// writes in a chunk until its flag is safely on the disk.
//
// A block of the flag table only counts while its bit is set in the root block's summary. So
// finding the dirty chunks never reads the rest of the table, and one write of the root block both
// commits a set of changes and clears every flag.

import chunkfs/device { Device, block_size }
import /src/layout {
  Chunk, ChunkCount, DataBlockCount, Layout, RecordCount, Shape, front_blocks, summary_at,
}
import /src/problem { Problem }
import ./sealed { Block, bits_per_block, payload_size }

const magic = "chunkfs1"

pub unique type Chunks {
  pub readonly layout: Layout,

  // How many sets of changes have been committed.
  pub readonly commits: Size = 0,
  pub readonly dirty: Set<Chunk> = Set(),

  // Where placement last found room. It's saved so that a new mount needn't search from the start.
  pub search_from: Chunk = 0,
}

// Erases the disk. It holds no volume until the first commit.
pub fn Chunks.format(shape: Shape) -> Chunks {
  fitted = Layout.fit(shape, Device.block_count())
  Device.erase() catch _ { fail Problem.device_failed }
  chunks = Chunks { layout: fitted }

  // The root block comes before any flag, so that flags without one can only mean damage.
  write_device(0, chunks.encode_root(0, []))
  flush_device()
  chunks
}

// Reads the root block and the flags.
pub fn Chunks.open() -> Chunks {
  if Device.block_count() == 0 { fail Problem.not_formatted }

  // If the last mount's final flush failed, a crash could still take back the flags that are read
  // here.
  flush_device()
  root = read_block(0)
  if not root.starts_with(magic) {
    flags = if Device.block_count() < 2 { sealed.blank } else { read_block(1) }
    if flags != sealed.blank and sealed.is_intact(flags) { fail Problem.damaged_flags }
    fail Problem.not_formatted
  }

  var chunks = decode_root(root) else fail Problem.damaged_flags
  if chunks.commits == 0 { fail Problem.not_formatted }

  Layout { shape, chunk_count } = chunks.layout
  if shape.disk_blocks(chunk_count) > Device.block_count() { fail Problem.disk_too_small }
  for page in sealed.set_bits(root[summary_at..payload_size]) {
    first = page * bits_per_block
    if first >= chunk_count { fail Problem.damaged_flags }
    flags = read_block(1 + page)
    var flagged = sealed.set_bits(flags[..payload_size]).map(bit => Chunk(first + bit))

    // A damaged block counts as flagging every chunk that it covers.
    if flagged.is_empty() or not sealed.is_intact(flags) or flagged.any(at => at >= chunk_count) {
      flagged = List.filled_by(min(bits_per_block, chunk_count - first), bit => Chunk(first + bit))
      write_device(1 + page, encode_flags(flagged, page))
      flush_device()
    }

    chunks.dirty.extend(flagged)
  }

  chunks
}

// Reads blocks of a chunk. `first` counts from the chunk's start.
pub fn Chunks.read(self, chunk: Chunk, first: Size, edit into: [u8]) {
  require @holds(chunk, first, into.size)

  read_device(@layout.chunk_start(chunk) + first, edit into)
}

// Writes blocks of a chunk, after marking it dirty if it's clean.
pub fn Chunks.write(edit self, chunk: Chunk, first: Size, bytes: [u8]) {
  require @holds(chunk, first, bytes.size)

  if not @dirty.has(chunk) { @mark_dirty([chunk]) }
  write_device(@layout.chunk_start(chunk) + first, bytes)
}

// Marks several chunks dirty, for no more flushes than one would take.
pub fn Chunks.mark_dirty(edit self, chunks: [Chunk]) {
  require chunks.all(chunk => chunk < @layout.chunk_count)

  clean = chunks.filter(chunk => not @dirty.has(chunk))
  if clean.is_empty() { return }

  flagged = @dirty.keys() + clean
  pages = Set.of(clean.map(flag_page)).keys()
  for done, page in pages { write_device(1 + page, encode_flags(flagged, page)) }

  flush_device()

  // The summary comes second, or a crash could revive the stale flags of an earlier commit.
  if pages.any(page => not @dirty.any(chunk => flag_page(chunk) == page)) {
    write_device(0, @encode_root(@commits, flagged))
    flush_device()
  }

  @dirty.extend(clean)
}

// Makes all that has been written permanent, and marks every chunk clean.
pub fn Chunks.commit(edit self) {
  if @dirty.is_empty() { return }

  // This comes first, since the flags on the disk may be cleared even if a call below fails.
  @dirty.clear()
  flush_device()
  write_device(0, @encode_root(@commits + 1, []))
  flush_device()
  @commits += 1
}

// Makes all that has been written permanent, and leaves the flags set.
pub fn Chunks.commit_keeping_flags(edit self) {
  flush_device()
  write_device(0, @encode_root(@commits + 1, @dirty.keys()))
  flush_device()
  @commits += 1
}

// Returns whether a transfer is of whole blocks, all inside one of the disk's chunks.
pub fn Chunks.holds(self, chunk: Chunk, first: Size, bytes: Size) -> Bool {
  bytes % block_size == 0
    and chunk < @layout.chunk_count
    and first + bytes / block_size <= @layout.shape.chunk_blocks()
}

fn read_device(first: Size, edit into: [u8]) {
  Device.read(first, edit into) catch _ { fail Problem.device_failed }
}

fn write_device(first: Size, bytes: [u8]) {
  Device.write(first, bytes) catch _ { fail Problem.device_failed }
}

fn flush_device() {
  Device.flush() catch _ { fail Problem.device_failed }
}

fn read_block(number: Size) -> Block {
  var block = sealed.blank
  read_device(number, edit block)
  block
}

// Returns which block of the flag table has a chunk's flag.
fn flag_page(chunk: Chunk) -> Size { chunk / bits_per_block }

fn encode_flags(dirty: [Chunk], page: Size) -> Block {
  var block = sealed.blank
  for chunk in dirty {
    if flag_page(chunk) == page { sealed.set_bit(edit block, chunk % bits_per_block) }
  }

  sealed.seal(edit block)
  block
}

fn Chunks.encode_root(self, commits: Size, dirty: [Chunk]) -> Block {
  var block = sealed.blank
  block[..8].copy_from(magic)
  block.store_le32(8, u32(@layout.shape.records))
  block.store_le32(12, u32(@layout.shape.data_blocks))
  block.store_le32(16, u32(@layout.chunk_count))
  block.store_le32(20, u32(@search_from))
  block.store_le64(24, u64(commits))
  for chunk in dirty {
    sealed.set_bit(edit block, summary_at * 8 + flag_page(chunk))
  }

  sealed.seal(edit block)
  block
}

fn decode_root(block: Block) -> Chunks? {
  if not sealed.is_intact(block) { return none }
  records = try RecordCount.of(block.load_le32(8))
  data_blocks = try DataBlockCount.of(block.load_le32(12))
  chunk_count = try ChunkCount.of(block.load_le32(16))
  Chunks {
    layout: Layout { shape: Shape { records, data_blocks }, chunk_count },
    search_from: try Chunk.of(block.load_le32(20)),
    commits: try Size.of(block.load_le64(24)),
  }
}
