// The chunks of a disk, and their dirty flags. Every call on the device comes from here, and
// nothing is written in a chunk until its flag is safely on the disk.
//
// A block of the flag table only counts while its bit is set in the root block's summary. So
// finding the dirty chunks never reads the rest of the table, and one write of the root block both
// commits a set of changes and clears every flag. If a block that counts is damaged, any of its
// chunks may be dirty, so it's taken to flag them all.

import ../device { Device, block_size }
import ./disk { Disk }
import ./flag_table { FlagTable, all_flagged, flag_bit, flag_page, has_a_flag, is_sound }
import ./layout {
  Chunk, ChunkCount, DataBlockCount, Layout, RecordCount, Shape, front_blocks, summary_at,
}
import ./problem { Problem }
import ./sealed { Block, bits_per_block, has_bit, payload_size }

const magic = "chunkfs1"

pub unique type Chunks {
  pub readonly layout: Layout,

  // How many sets of changes have been committed.
  pub readonly commits: Size = 0,
  pub readonly dirty: Set<Chunk> = Set(),
  table: FlagTable = FlagTable.of(Set()),

  // Where placement last found room. It's saved so that a new mount needn't search from the start.
  pub search_from: Chunk = 0,
  disk: Disk = Disk(),
}
  // A dirty chunk's flag would outlast any crash, even after a call that failed partway.
  claim every chunk in @dirty { chunk < @layout.chunk_count and is_marked(@disk, chunk) }
  claim @table.matches(@dirty)

  // Only a commit makes a chunk clean.
  claim every method except [commit] {
    every chunk in old @dirty { @dirty.has(chunk) }
  }

// Where a chunk's two bits are. It's flagged if the root block's and its own are both set.
spec fn summary_bit(chunk: Chunk) -> Int { summary_at * 8 + chunk / bits_per_block }

spec fn flag_block(chunk: Chunk) -> Int { 1 + chunk / bits_per_block }

// Every crash would leave the chunk flagged.
spec fn is_marked(on: Disk, chunk: Chunk) -> Bool {
  on.durable(0, summary_bit(chunk)) == true
    and on.durable(flag_block(chunk), flag_bit(chunk)) == true
}

// No crash would leave the chunk flagged.
spec fn is_clear(on: Disk, chunk: Chunk) -> Bool {
  on.durable(0, summary_bit(chunk)) == false
    or on.durable(flag_block(chunk), flag_bit(chunk)) == false
}

// The chunk counts as flagged on a disk that begins with these blocks.
spec fn is_flagged(blocks: [Block], chunk: Chunk, chunk_count: ChunkCount) -> Bool {
  blocks.get(0) is some(root)
    and has_bit(root, summary_bit(chunk))
    and blocks.get(flag_block(chunk)) is some(flags)
    and counts_as_set(flags, chunk, chunk_count)
}

spec fn counts_as_set(flags: Block, chunk: Chunk, chunk_count: ChunkCount) -> Bool {
  if is_sound(flags, flag_page(chunk), chunk_count) {
    has_bit(flags, flag_bit(chunk))
  } else {
    chunk < chunk_count
  }
}

// Each read so far gave what `blocks` has there.
spec fn device_holds(blocks: [Block]) -> Bool {
  every Device.read(at, into) returned _ { blocks.get(at) is some(block) and block == into }
}

// A block that's to be written in a chunk. `number` counts from the chunk's start.
pub data BlockWrite { number: Size, block: Block }

// What the root block holds, apart from its summary.
type Root { layout: Layout, commits: Size, search_from: Chunk }

// Erases the disk. It holds no volume until the first commit.
pub fn Chunks.format(shape: Shape) -> Chunks {
  claim before Disk.write(_, at, blocks) { at == 0 and blocks.size == block_size }

  fitted = Layout.fit(shape, Device.block_count())
  Device.erase() catch _ { fail Problem.device_failed }

  // The root block comes before any flag, so that flags without one can only mean damage.
  var erased = Disk()
  erased.write(0, encode_root(Root { layout: fitted, commits: 0, search_from: 0 }, []))
  erased.flush()
  Chunks { layout: fitted, disk: erased }
}

// Reads the root block and the flags, and writes again any block of those flags that's damaged.
pub fn Chunks.open() -> Chunks {
  claim succeeds or fails :device_failed | :damaged_flags | :not_formatted | :disk_too_small

  // It finds exactly the chunks that count as flagged.
  claim never uses Device.write except [read_flags]
  claim every blocks: List<Block> {
    if succeeds and device_holds(blocks) {
      every chunk: Chunk {
        result.dirty.has(chunk) == is_flagged(blocks, chunk, result.layout.chunk_count)
      }
    }
  }

  claim if succeeds {
    every chunk: Chunk { result.dirty.has(chunk) or is_clear(result.disk, chunk) }
  }

  // It reads the root block, and no more blocks of flags than there are dirty chunks.
  claim if succeeds { Disk.read_block.calls.size <= 1 + result.dirty.size }
  claim never uses Device.read except [Disk.read_block]
  claim before Device.read(at, into) {
    into.size == block_size
      and (at <= 1 or any decode_root(_) returned root {
        root is some(found) and at < front_blocks(found.layout.chunk_count)
      })
  }

  if Device.block_count() == 0 { fail Problem.not_formatted }

  // If the last mount's final flush failed, a crash could still take back the flags that are read
  // here.
  var opened = Disk()
  opened.flush()
  root = opened.read_block(0)
  if not root.starts_with(magic) {
    fail if has_flag_table(edit opened) { Problem.damaged_flags } else { Problem.not_formatted }
  }

  Root { layout: found, commits, search_from } = decode_root(root) else fail Problem.damaged_flags
  if commits == 0 { fail Problem.not_formatted }
  if found.shape.disk_blocks(found.chunk_count) > Device.block_count() {
    fail Problem.disk_too_small
  }

  var dirty = Set<Chunk>()
  pages = sealed.set_bits(root[summary_at..payload_size])
  for done, page in pages {
    invariant opened.is_flushed() and Disk.read_block.calls.size <= 1 + dirty.size
    invariant every bit: Int { opened.durable(0, bit) == has_bit(root, bit) }
    invariant every chunk in dirty { chunk < found.chunk_count and is_marked(opened, chunk) }
    invariant every chunk: Chunk {
      if pages[..done].has(flag_page(chunk)) {
        dirty.has(chunk) or is_clear(opened, chunk)
      } else {
        not dirty.has(chunk)
      }
    }

    invariant every blocks: List<Block> {
      if device_holds(blocks) {
        blocks.get(0) == root and every chunk: Chunk {
          dirty.has(chunk)
            == (pages[..done].has(flag_page(chunk))
              and is_flagged(blocks, chunk, found.chunk_count))
        }
      }
    }

    if 1 + page >= front_blocks(found.chunk_count) { fail Problem.damaged_flags }
    flags = read_flags(edit opened, page, found.chunk_count)
    add_flagged(edit dirty, flags, page)
  }

  table = FlagTable.of(dirty)
  Chunks { layout: found, commits, dirty, table, search_from, disk: opened }
}

// Every volume has written the table's first block, since its root directory is in chunk 0.
fn has_flag_table(edit on: Disk) -> Bool {
  if Device.block_count() < 2 { return false }
  flags = on.read_block(1)
  flags != sealed.blank and sealed.is_intact(flags)
}

// Returns a block of the table that counts. Recovery may write in any chunk of a damaged one, so
// that's first replaced on the disk by one that flags them all.
fn read_flags(edit on: Disk, page: Size, chunk_count: ChunkCount) -> Block {
  proved require on.is_flushed() and page * bits_per_block < chunk_count
  claim succeeds or fails :device_failed
  claim Disk.read_block.calls.size == 1
  claim before Device.read(at, into) { at == 1 + page and into.size == block_size }
  claim before Disk.write(_, at, blocks) {
    at == 1 + page and blocks.size == block_size and is_sound(_, _, _) returned false
  }

  claim if succeeds { on.is_flushed() and has_a_flag(result) }
  claim every chunk: Chunk {
    if succeeds and flag_page(chunk) == page {
      on.durable(flag_block(chunk), flag_bit(chunk)) == has_bit(result, flag_bit(chunk))
        and if has_bit(result, flag_bit(chunk)) { chunk < chunk_count }
    }
  }

  claim every block: Int {
    every bit: Int {
      was = (old on).durable(block, bit)
      if block != 1 + page and was is not none { on.durable(block, bit) == was }
    }
  }

  claim every blocks: List<Block> {
    if succeeds and device_holds(blocks) {
      blocks.get(1 + page) is some(stored) and every chunk: Chunk {
        if flag_page(chunk) == page {
          has_bit(result, flag_bit(chunk)) == counts_as_set(stored, chunk, chunk_count)
        }
      }
    }
  }

  stored = on.read_block(1 + page)
  if is_sound(stored, page, chunk_count) { return stored }

  flags = all_flagged(page, chunk_count)
  on.write(1 + page, flags)
  on.flush()
  flags
}

// Adds the chunks that are flagged in one block of the table.
fn add_flagged(edit dirty: Set<Chunk>, flags: Block, page: Size) {
  claim every chunk: Chunk {
    is_new = flag_page(chunk) == page and has_bit(flags, flag_bit(chunk))
    dirty.has(chunk) == (is_new or (old dirty).has(chunk))
  }

  claim if has_a_flag(flags) and (every chunk in old dirty { flag_page(chunk) != page }) {
    dirty.size > old dirty.size
  }

  bits = sealed.set_bits(flags[..payload_size])
  for done, bit in bits {
    invariant if every chunk in old dirty { flag_page(chunk) != page } {
      dirty.size >= old dirty.size + min(done, 1)
    }

    invariant every chunk: Chunk {
      is_new = flag_page(chunk) == page and bits[..done].has(flag_bit(chunk))
      dirty.has(chunk) == (is_new or (old dirty).has(chunk))
    }

    dirty.add(page * bits_per_block + bit)
  }
}

// Reads blocks of a chunk. `first` counts from the chunk's start.
pub fn Chunks.read(self, chunk: Chunk, first: Size, edit into: [u8]) {
  require @holds(chunk, first, into.size)
  claim before Device.read(at, blocks) { @layout.is_inside(chunk, at, blocks.size / block_size) }
  claim Device.read.calls.size == 1
  claim before Device.read(_, blocks) { blocks.size == old into.size }

  disk.read(@layout.chunk_start(chunk) + first, edit into)
}

// Writes blocks of a chunk, after marking it dirty if it's clean.
pub fn Chunks.write(edit self, chunk: Chunk, first: Size, bytes: [u8]) {
  require @holds(chunk, first, bytes.size)

  // Apart from flags, only this chunk is written, and only once no crash could lose its flag.
  claim before Disk.write(on, at, blocks) {
    at + blocks.size / block_size <= front_blocks(old @layout.chunk_count)
      or ((old @layout).is_inside(chunk, at, blocks.size / block_size) and is_marked(on, chunk))
  }

  claim if succeeds { @dirty.has(chunk) }
  claim succeeds or fails :device_failed

  // No other chunk gets flagged, wherever the power fails.
  claim every other in 0..@layout.chunk_count {
    if other != chunk and is_clear(old @disk, other) { is_clear(@disk, other) }
  }

  if not @dirty.has(chunk) { @mark_dirty([chunk]) }
  @disk.write(@layout.chunk_start(chunk) + first, bytes)
}

// Marks several chunks dirty, for no more flushes than one would take.
pub fn Chunks.mark_dirty(edit self, chunks: [Chunk]) {
  require chunks.all(chunk => chunk < @layout.chunk_count)
  claim succeeds or fails :device_failed

  claim every chunk: Chunk {
    @dirty.has(chunk) == ((old @dirty).has(chunk) or (succeeds and chunks.has(chunk)))
  }

  claim before Disk.write(_, at, blocks) {
    at + blocks.size / block_size <= front_blocks(old @layout.chunk_count)
  }

  // No other chunk gets flagged, wherever the power fails.
  claim every other: Chunk {
    if not chunks.has(other) and is_clear(old @disk, other) { is_clear(@disk, other) }
  }

  clean = chunks.filter(chunk => not @dirty.has(chunk))
  if clean.is_empty() { return }

  spec flagged = @dirty.keys() + clean
  pages = Set.of(clean.map(flag_page)).keys()
  prove every chunk in clean { flagged.has(chunk) and pages.has(flag_page(chunk)) }
  prove every page in pages { 1 + page < front_blocks(@layout.chunk_count) }
  prove every chunk: Chunk {
    flagged.has(chunk) == (@dirty.has(chunk) or chunks.has(chunk))
  }

  for done, page in pages {
    invariant every bit: Int { @disk.durable(0, bit) == (old @disk).durable(0, bit) }
    invariant every chunk in @dirty { is_marked(@disk, chunk) }
    invariant every chunk: Chunk {
      if not flagged.has(chunk) and is_clear(old @disk, chunk) { is_clear(@disk, chunk) }
    }

    invariant every chunk: Chunk {
      if pages[..done].has(flag_page(chunk)) {
        @disk.current(flag_block(chunk), flag_bit(chunk)) == flagged.has(chunk)
      }
    }

    @disk.write(1 + page, @table.encode(page, clean))
  }

  @disk.flush()

  // Each chunk's own bit is now safe, and only the root block's may be missing.
  prove every chunk in @dirty { is_marked(@disk, chunk) }
  prove every chunk in clean { @disk.durable(flag_block(chunk), flag_bit(chunk)) == true }

  // The summary comes second, or a crash could revive the stale flags of an earlier commit.
  if pages.any(page => not @table.has_page(page)) {
    @disk.write(0, encode_root(@root(), @dirty.keys() + clean))
    @disk.flush()
    prove every chunk in flagged { @disk.durable(0, summary_bit(chunk)) == true }

    // Writing the root block left the table alone.
    prove every chunk in @dirty { @disk.durable(flag_block(chunk), flag_bit(chunk)) == true }
  } else {
    prove every page in pages {
      any chunk in @dirty { flag_page(chunk) == page }
    }

    prove every page in pages { @disk.durable(0, summary_at * 8 + page) == true }
  }

  prove every chunk in clean { is_marked(@disk, chunk) }
  prove every chunk in @dirty { is_marked(@disk, chunk) }
  @dirty.extend(clean)
  @table.extend(clean)
}

// Makes all that has been written permanent, and marks every chunk clean.
pub fn Chunks.commit(edit self) {
  // Only the root block is written, and not before everything else is safe.
  claim before Disk.write(on, at, blocks) {
    at == 0 and blocks.size == block_size and on.is_flushed()
  }

  claim if succeeds { @dirty.is_empty() }
  claim succeeds or fails :device_failed
  claim if not Disk.write called { @dirty == old @dirty }

  // No flag is left, and no other is set on the way.
  claim every chunk: Chunk {
    if is_clear(old @disk, chunk) or (succeeds and not (old @dirty).is_empty()) {
      is_clear(@disk, chunk)
    }
  }

  if @dirty.is_empty() { return }

  @disk.flush()

  // This comes before the write, since that may clear the flags on the disk even if it fails.
  @dirty.clear()
  @table = FlagTable.of(@dirty)
  @disk.write(0, encode_root(Root { ..@root(), commits: @commits + 1 }, []))
  @disk.flush()
  @commits += 1
}

// Makes all that has been written permanent, but leaves the dirty chunks to be recovered.
pub fn Chunks.commit_keeping_flags(edit self) {
  // Only the root block is written, and not before everything else is safe.
  claim before Disk.write(on, at, blocks) {
    at == 0 and blocks.size == block_size and on.is_flushed()
  }

  claim succeeds or fails :device_failed

  @disk.flush()
  @disk.write(0, encode_root(Root { ..@root(), commits: @commits + 1 }, @dirty.keys()))
  @disk.flush()
  @commits += 1
}

// Returns whether a transfer is of whole blocks, all inside one of the disk's chunks.
pub fn Chunks.holds(self, chunk: Chunk, first: Size, bytes: Size) -> Bool {
  bytes % block_size == 0
    and chunk < @layout.chunk_count
    and first + bytes / block_size <= @layout.shape.chunk_blocks()
}

fn Chunks.root(self) -> Root {
  Root { layout: @layout, commits: @commits, search_from: @search_from }
}

fn encode_root(root: Root, dirty: [Chunk]) -> Block {
  claim result.starts_with(magic) and decode_root(result) == root
  claim every chunk: Chunk {
    has_bit(result, summary_bit(chunk)) == dirty.any(other => flag_page(other) == flag_page(chunk))
  }

  var block = sealed.blank
  block[..8].copy_from(magic)
  block.store_le32(8, u32(root.layout.shape.records))
  block.store_le32(12, u32(root.layout.shape.data_blocks))
  block.store_le32(16, u32(root.layout.chunk_count))
  block.store_le32(20, u32(root.search_from))
  block.store_le64(24, u64(root.commits))
  spec fields = block
  for done, chunk in dirty {
    invariant every at in 0..summary_at { block[at] == fields[at] }
    invariant every asked: Chunk {
      has_bit(block, summary_bit(asked))
        == dirty[..done].any(other => flag_page(other) == flag_page(asked))
    }

    sealed.set_bit(edit block, summary_at * 8 + flag_page(chunk))
  }

  sealed.seal(edit block)
  block
}

fn decode_root(block: Block) -> Root? {
  if not sealed.is_intact(block) { return none }
  records = try RecordCount.of(block.load_le32(8))
  data_blocks = try DataBlockCount.of(block.load_le32(12))
  chunk_count = try ChunkCount.of(block.load_le32(16))
  Root {
    layout: Layout { shape: Shape { records, data_blocks }, chunk_count },
    search_from: try Chunk.of(block.load_le32(20)),
    commits: try Size.of(block.load_le64(24)),
  }
}
