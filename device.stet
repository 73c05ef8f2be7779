// What the file system needs from a disk, and a simulated disk whose power can be cut.

pub module

import random
import ./src/block_heap { BlockHeap, Handle }
import ./src/positions { Positions }

// How a device reports that it has lost power, or can't do what it was asked.
pub data DeviceFailure {}

pub const block_size = 512

const blocks_per_page = 256

// If the power fails, any of the blocks that were written since the last flush may be lost, in any
// combination. But each block is written whole or not at all.
pub port Device {
  block_count() readonly -> Size

  // Reads consecutive blocks.
  read(first: Size, edit into: [u8]) fails DeviceFailure
    require into.size % block_size == 0

  // Writes consecutive blocks.
  write(first: Size, bytes: [u8]) fails DeviceFailure
    require bytes.size % block_size == 0

  // Returns once every earlier write would survive a power failure.
  flush() fails DeviceFailure

  // Turns every block to zeros for good, as discarding a whole drive does.
  erase() fails DeviceFailure
}

// What a block held before a write that hasn't been flushed.
type Overwritten { number: Size, contents: Handle }

// Only blocks that have been written take memory, and a copy of a disk shares them.
pub type SimulatedDisk {
  size: Size,
  heap: BlockHeap = BlockHeap(),

  // Each page of blocks that has been written in has a position, and there a handle for each block.
  pages: Positions = Positions(),
  handles: List<Handle> = [],
  unflushed: List<Overwritten> = [],
  steps_left: Size? = none,
  has_power: Bool = true,
  pub readonly blocks_read: Int = 0,
  pub readonly blocks_written: Int = 0,
}

pub fn SimulatedDisk.new(blocks: Size) -> SimulatedDisk { SimulatedDisk { size: blocks } }

// Lets this many more writes and flushes succeed. The next one fails, and so does every call after
// it, until the disk is restarted by `crash` or `crash_keeping`.
pub fn SimulatedDisk.cut_power_after(edit self, steps: Size) { @steps_left = steps }

// Cuts the power and restores it. The seed chooses which unflushed blocks are lost.
pub fn SimulatedDisk.crash(edit self, seed: Int) {
  var rng = random.new(seed)
  @crash_keeping(_ => rng.chance(0.5))
}

// Cuts the power and restores it. `survives` is given the block's number for each unflushed write,
// newest first, and a block is left with the newest write that survives.
pub fn SimulatedDisk.crash_keeping(edit self, survives: fn(Int) -> Bool) {
  var settled = Set<Int>()
  while @unflushed.pop() is some(write) {
    if settled.has(write.number) or survives(write.number) {
      settled.add(write.number)
      @heap.release(write.contents)
    } else {
      at = @place_of(write.number)
      @heap.release(replace(edit @handles[at], write.contents))
    }
  }

  @steps_left = none
  @has_power = true
}

fn SimulatedDisk.take_step(edit self) {
  if @steps_left is some(left) {
    if left == 0 { @has_power = false } else { @steps_left = left - 1 }
  }

  if not @has_power { fail DeviceFailure {} }
}

// Returns where a block is in `handles`, after adding its page if that's new.
inline fn SimulatedDisk.place_of(edit self, number: Size) -> Size {
  position = @pages.get(number / blocks_per_page) else @add_page(number / blocks_per_page)
  position * blocks_per_page + number % blocks_per_page
}

fn SimulatedDisk.add_page(edit self, page: Size) -> Size {
  @handles.grow_by(blocks_per_page, block_heap.zeros)
  @pages.add(page)
}

// Cuts a transfer where its pages meet. `visit` gets a piece's first block, and its range of bytes.
inline fn each_page(first: Size, bytes: Size, visit: fn(Size, Size, Size)) {
  var done = 0
  while done < bytes {
    number = first + done / block_size
    end = min(bytes, done + (blocks_per_page - number % blocks_per_page) * block_size)
    visit(number, done, end)
    done = end
  }
}

pub SimulatedDisk is Device {
  fn block_count(self) -> Size { @size }

  fn read(edit self, first: Size, edit into: [u8]) {
    count = into.size / block_size
    if not @has_power or first + count > @size { fail DeviceFailure {} }
    each_page(first, into.size, (number, from, to) => {
      position = @pages.get(number / blocks_per_page) else return into[from..to].fill(0)
      at = position * blocks_per_page + number % blocks_per_page
      end = at + (to - from) / block_size

      // The block after these is often read next.
      if end - at > 1 {
        for handle in @handles[at..].first_items(min(end - at + 1, 64)) { @heap.prefetch(handle) }
      }

      @heap.read(@handles[at..end], edit into[from..to])
    })

    @blocks_read += count
  }

  fn write(edit self, first: Size, bytes: [u8]) {
    count = bytes.size / block_size
    if first + count > @size { fail DeviceFailure {} }
    @take_step()
    if count == 1 {
      at = @place_of(first)
      contents = replace(edit @handles[at], @heap.add(bytes))
      @unflushed.push(Overwritten { number: first, contents })
    } else {
      each_page(first, bytes.size, (number, from, to) => {
        at = @place_of(number)
        @heap.add_whole(bytes[from..to], (index, handle) => {
          contents = replace(edit @handles[at + index], handle)
          @unflushed.push(Overwritten { number: number + index, contents })
        })
      })
    }

    @blocks_written += count
  }

  fn flush(edit self) {
    @take_step()
    for write in @unflushed { @heap.release(write.contents) }
    @unflushed.clear()
  }

  fn erase(edit self) {
    @take_step()
    (@heap, @pages, @handles) = (BlockHeap(), Positions(), [])
    @unflushed.clear()
  }
}
