// The records and free maps of a mounted volume. They're read as they're needed, changed in memory,
// and written together by `sync`.

import chunkfs/device { block_size }
import ./checker
import ./chunks { Chunks }
import ./free_map { FreeMap, Room }
import /src/layout { Chunk }
import /src/problem { Problem }
import ./record { Address, Body, Record, Slot, Span, are_joined }
import ./sealed { Block }
import ./slots

// Past these sizes, the caches forget what hasn't changed.
const cached_records = 1 << 18
const cached_maps = 1 << 10

pub unique type Store {
  pub chunks: Chunks,
  records: Map<Address, Record> = Map(),
  maps: Map<Chunk, FreeMap> = Map(),

  // The chunks whose maps have a block of zeros on the disk. Such a map is written whole.
  with_blanks: Set<Chunk> = Set(),

  // What each changed slot held at the last commit.
  originals: Map<Address, Record?> = Map(),
  pub readonly changed: Set<Chunk> = Set(),

  // The parts that end in a block whose later bytes a crash would bring back.
  cut_parts: Set<Address> = Set(),

  // The slots of the shredded parts that a crash would bring back.
  shredded: Set<Address> = Set(),
}

pub data BlockWrite { chunk: Chunk, number: Size, block: Block }

pub fn Store.new(take opened: Chunks) -> Store { Store { chunks: opened } }

// Returns a record that something refers to, so its chunk is damaged if it isn't there.
pub fn Store.get(edit self, at: Address) -> Record {
  position = @records.position(at) else @load_record(at)
  @records.value_at(position)
}

pub fn Store.change(edit self, at: Address) -> edit Record fails Problem {
  position = @records.position(at) else @load_record(at)
  if not @originals.has(at) {
    @originals[at] = @records.value_at(position)
    @changed.add(at.chunk)
  }

  @records.value_at(position)
}

pub fn Store.change_map(edit self, chunk: Chunk) -> edit FreeMap fails Problem {
  @changed.add(chunk)
  @map(chunk)
}

pub fn Store.room(edit self, chunk: Chunk) -> Room { @map(chunk).room }

pub fn Store.used_slots(edit self, chunk: Chunk) -> List<Slot> { @map(chunk).used_slots() }

// Returns whether a sync would free any blocks.
pub fn Store.has_held_blocks(self) -> Bool {
  @changed.any(chunk => @maps.get(chunk) is some(map) and map.held_blocks > 0)
}

// Notes that a file's part has been cut short.
pub fn Store.note_cut(edit self, at: Address) {
  @cut_parts.swap_remove(at)
  :file(now) = @get(at).body else return
  if now.end % block_size == 0 { return }
  if read_slot(@chunks, at)?.body is some(:file(was)) and was.end > now.end { @cut_parts.add(at) }
}

// Returns whether the rest of a part's last block has to be left alone until a sync.
pub fn Store.has_held_bytes(self, at: Address) -> Bool { @cut_parts.has(at) }

// A file's data isn't cached, and goes straight to the disk.
pub fn Store.write_data(edit self, chunk: Chunk, first: Size, blocks: [u8]) {
  @changed.add(chunk)
  @chunks.write(chunk, first, blocks)
}

// Checks the record that a name says is its file's head.
pub fn Store.verify_head(edit self, at: Address) {
  position = @records.position(at) else @load_record(at)
  if not @records.value_at(position).is_head(at) { fail Problem.damaged_chunk(at.chunk) }
}

// Follows a chain one step. Checking each step means that even a damaged chain can't loop.
pub fn Store.next(edit self, at: Address) -> Address? {
  next = try @get(at).next
  @verify_join(at, next)
  next
}

pub fn Store.previous(edit self, at: Address) -> Address? {
  previous = try @get(at).previous
  @verify_join(previous, at)
  previous
}

// Starts a chain, in a chunk that has a free slot.
pub fn Store.add_head(edit self, chunk: Chunk, take body: Body) -> Address {
  head = @take_slot(chunk)
  @records[head] = Record { head, body }
  head
}

pub fn Store.add_before(edit self, next: Address, chunk: Chunk, take body: Body) -> Address {
  head = @get(next).head
  previous = @previous(next)
  @add_joined(chunk, Record { head, previous, next, body })
}

pub fn Store.add_after(edit self, previous: Address, chunk: Chunk, take body: Body) -> Address {
  head = @get(previous).head
  next = @next(previous)
  @add_joined(chunk, Record { head, previous, next, body })
}

// Frees a record and its blocks, and joins its neighbors to each other.
pub fn Store.remove(edit self, at: Address) {
  previous = @previous(at)
  next = @next(at)
  if previous is some(left) { @change(left).next = next }
  if next is some(right) { @change(right).previous = previous }

  _ = @change(at)
  removed = @records.swap_remove(at) else panic("a changed record stays in memory")
  edit map = @change_map(at.chunk)
  map.release_slot(at.slot)
  if removed.body is :file(span) {
    for run in span.runs { map.release_run(run) }
  }
}

// Wipes the blocks of a removed part that aren't held, and leaves the others for the sync.
pub fn Store.shred_span(edit self, at: Address, span: Span) {
  map = copy @map(at.chunk)
  wipe(edit @chunks, at.chunk, span, block => not map.is_used(block) and not map.was_used(block))
  for run in span.runs {
    for block in run.first..run.end() {
      if map.was_used(block) { @shredded.add(at) }
    }
  }
}

// Writes zeros in some of a span's blocks. Those that follow each other go together, up to 128.
pub fn wipe(edit disk: Chunks, chunk: Chunk, span: Span, is_wiped: fn(Size) -> Bool) {
  for run in span.runs {
    var first = run.first
    while first < run.end() {
      var count = 0
      while count < 128 and first + count < run.end() and is_wiped(first + count) { count += 1 }
      if count > 0 {
        disk.write(chunk, first, List.filled(count * block_size, u8(0)))
      }

      first += max(count, 1)
    }
  }
}

// Commits every change at once. A chunk whose changes were all undone isn't touched.
pub fn Store.sync(edit self) {
  writes = @pending_writes()
  @chunks.mark_dirty(Set.of(writes.map(write => write.chunk)).keys())
  for write in writes { @chunks.write(write.chunk, write.number, write.block) }
  if not @shredded.is_empty() { @chunks.commit_keeping_flags() }
  for at, before in @originals {
    if @shredded.has(at) and before?.body is some(:file(span)) {
      wipe(edit @chunks, at.chunk, span, block => not @maps[at.chunk].is_used(block))
    }
  }

  @chunks.commit()

  for chunk in @changed {
    if edit @maps.get(chunk) is some(map) { map.note_commit() }
  }

  @originals = Map()
  @cut_parts.clear()
  @shredded.clear()
  @changed.clear()
}

fn Store.pending_writes(edit self) -> List<BlockWrite> {
  var writes = List<BlockWrite>()
  for at, before in @originals {
    after: Record? = @records.get(at)
    if after == before { continue }
    block = slots.encode(@chunks.commits + 1, before, after, @shredded.has(at))
    writes.push(BlockWrite { chunk: at.chunk, number: at.slot, block })
  }

  map_start = @chunks.layout.shape.mapped_blocks()
  for chunk in @changed {
    map = @maps.get(chunk) else continue
    var numbers = map.changed_blocks()
    if not numbers.is_empty() and @with_blanks.has(chunk) {
      @with_blanks.swap_remove(chunk)
      numbers = List.filled_by(@chunks.layout.shape.map_blocks(), number => Size(number))
    }

    for number in numbers {
      writes.push(BlockWrite { chunk, number: map_start + number, block: map.encode_block(number) })
    }
  }

  writes
}

fn Store.add_joined(edit self, chunk: Chunk, take added: Record) -> Address {
  at = @take_slot(chunk)
  if added.previous is some(previous) { @change(previous).next = at }
  if added.next is some(next) { @change(next).previous = at }
  @records[at] = added
  at
}

fn Store.take_slot(edit self, chunk: Chunk) -> Address {
  at = Address { chunk, slot: @change_map(chunk).take_slot() }
  if not @originals.has(at) {
    // A damaged free map mustn't cost another file its record.
    if read_slot(@chunks, at) is not none { fail Problem.damaged_chunk(chunk) }
    @originals[at] = none
  }

  at
}

fn Store.verify_join(edit self, left_at: Address, right_at: Address) {
  left = @get(left_at)
  if not are_joined(left_at, left, right_at, @get(right_at)) {
    fail Problem.damaged_chunk(right_at.chunk)
  }
}

// Returns the record's position in the cache.
fn Store.load_record(edit self, at: Address) -> Int {
  if @originals.has(at) { fail Problem.damaged_chunk(at.chunk) }  // It has been removed.
  loaded = read_slot(@chunks, at) else fail Problem.damaged_chunk(at.chunk)
  if @records.size > @originals.size + cached_records {
    @records.retain((cached, _) => @originals.has(cached))
  }

  @records.position_or_insert(at, loaded)
}

fn Store.map(edit self, chunk: Chunk) -> edit FreeMap fails Problem {
  position = @maps.position(chunk) else @load_map(chunk)
  @maps.value_at(position)
}

// Returns the map's position in the cache.
fn Store.load_map(edit self, chunk: Chunk) -> Int {
  shape = @chunks.layout.shape
  blocks = read_map_blocks(@chunks, chunk)
  loaded = FreeMap.decode(shape, blocks) else fail Problem.damaged_chunk(chunk)
  if blocks.chunks(block_size).any(block => block == sealed.blank) {
    records =
      List.filled_by(shape.records, slot => read_slot(@chunks, Address { chunk, slot: u16(slot) }))
    rebuilt = checker.rebuild_map(shape, records) else fail Problem.damaged_chunk(chunk)
    if not checker.map_repairs(@chunks, chunk, rebuilt).is_empty() {
      fail Problem.damaged_chunk(chunk)
    }

    @with_blanks.add(chunk)
  }

  if @maps.size > @changed.size + cached_maps { @maps.retain((cached, _) => @changed.has(cached)) }
  @maps.position_or_insert(chunk, loaded)
}

// Reads the committed record in a slot, straight from the disk.
pub fn read_slot(disk: Chunks, at: Address) -> Record? {
  var block = sealed.blank
  disk.read(at.chunk, at.slot, edit block)
  slots.decode(block, disk.commits, disk.layout, at.chunk)
}

pub fn read_map_blocks(disk: Chunks, chunk: Chunk) -> List<u8> {
  shape = disk.layout.shape
  var blocks = List.filled(shape.map_blocks() * block_size, u8(0))
  disk.read(chunk, shape.mapped_blocks(), edit blocks)
  blocks
}
