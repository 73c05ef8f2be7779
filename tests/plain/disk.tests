// The plain version of the simulated disk.

import random
import chunkfs/device { Device, DeviceFailure, block_size }

type Block = [u8; block_size]

// What a block held before a write that hasn't been flushed.
type Overwritten { number: Int, contents: Frozen<Block>? }

// Only blocks that have been written take memory, and a copy of a disk shares them.
pub type SimulatedDisk {
  size: Size,
  blocks: Map<Int, Frozen<Block>> = Map(),
  unflushed: List<Overwritten> = [],
  steps_left: Size? = none,
  has_power: Bool = true,
  pub readonly blocks_read: Int = 0,
  pub readonly blocks_written: Int = 0,
}

pub fn SimulatedDisk.new(blocks: Size) -> SimulatedDisk { SimulatedDisk { size: blocks } }

// Lets this many more writes and flushes succeed. The next one fails, and so does every call after
// it, until the disk is restarted by `crash` or `crash_keeping`.
pub fn SimulatedDisk.cut_power_after(edit self, steps: Size) { @steps_left = steps }

// Cuts the power and restores it. The seed chooses which unflushed blocks are lost.
pub fn SimulatedDisk.crash(edit self, seed: Int) {
  var rng = random.new(seed)
  @crash_keeping(_ => rng.chance(0.5))
}

// Cuts the power and restores it. `survives` is given the block's number for each unflushed write,
// newest first, and a block is left with the newest write that survives.
pub fn SimulatedDisk.crash_keeping(edit self, survives: fn(Int) -> Bool) {
  var settled = Set<Int>()
  while @unflushed.pop() is some(write) {
    if settled.has(write.number) { continue }
    if survives(write.number) {
      settled.add(write.number)
    } else if write.contents is some(contents) {
      @blocks[write.number] = contents
    } else {
      @blocks.swap_remove(write.number)
    }
  }

  @steps_left = none
  @has_power = true
}

fn SimulatedDisk.take_step(edit self) {
  if @steps_left is some(left) {
    if left == 0 { @has_power = false } else { @steps_left = left - 1 }
  }

  if not @has_power { fail DeviceFailure {} }
}

pub SimulatedDisk is Device {
  fn block_count(self) -> Size { @size }

  fn read(edit self, first: Size, edit into: [u8]) {
    count = into.size / block_size
    if not @has_power or first + count > @size { fail DeviceFailure {} }
    for index in 0..count {
      edit target = into[index * block_size..(index + 1) * block_size]
      if @blocks.get(first + index) is some(block) {
        target.copy_from(block.value)
      } else {
        target.fill(0)
      }
    }

    @blocks_read += count
  }

  fn write(edit self, first: Size, bytes: [u8]) {
    count = bytes.size / block_size
    if first + count > @size { fail DeviceFailure {} }
    @take_step()
    var block = [u8(0); block_size]
    for index in 0..count {
      number = first + index
      block.copy_from(bytes[index * block_size..(index + 1) * block_size])
      @unflushed.push(Overwritten { number, contents: @blocks.put(number, Frozen.of(block)) })
    }

    @blocks_written += count
  }

  fn flush(edit self) {
    @take_step()
    @unflushed.clear()
  }

  fn erase(edit self) {
    @take_step()
    @blocks.clear()
    @unflushed.clear()
  }
}
