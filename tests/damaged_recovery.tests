// A crash on a volume that also has damage inside a chunk.

import chunkfs { Shape, Volume }
import chunkfs/device { Device, SimulatedDisk, block_size }
import ./kit/format { medium }
import ./kit/harm { rot }
import ./kit/samples { blocks_of, keep_one_sled, open_shop }

with Device = medium.new_disk(4)

test "a rotted unused slot and a crash don't stop a mount" {
  var volume = keep_one_sled()
  volume.append("/keep/a", ", two")
  rot(medium.block(0, 15))
  Device.crash(0)

  before = Device.blocks_read
  volume = Volume.mount()
  expect Device.blocks_read - before == 19
  expect volume.recovery.dirty_chunks == [0] and volume.recovery.damaged_chunks == [0]
  expect volume.read("/keep/a") == "one sled".bytes

  volume.append("/keep/a", ", three")
  volume.sync()
  volume = Volume.mount()
  expect volume.read("/keep/a") == "one sled, three".bytes
  expect volume.check_all() fails :damaged_chunk(0)
}

test "a rotted far end and a crash don't stop a mount, and its chunk isn't written" {
  var volume = Volume.format(medium.shape())
  for path in ["/big", "/log"] { volume.create(path) }
  volume.append("/log", "a")
  volume.append("/big", blocks_of("B", 150))
  volume.sync()
  volume.append("/log", "b")
  rot(medium.block(1, 0))
  Device.crash(0)

  written = Device.blocks_written
  volume = Volume.mount()
  expect Device.blocks_written - written == 1  // That's the root block.
  expect volume.recovery.dirty_chunks == [0] and volume.recovery.damaged_chunks == [1]
  expect volume.read("/log") == "a".bytes
  expect volume.read("/big") fails :damaged_chunk(1)
}

fn expect_only_one_sled(edit volume: Volume) {
  expect volume.list("/keep") == ["a"] and volume.read("/keep/a") == "one sled".bytes
}

test "a sync that's cut short in a damaged chunk is undone for good" {
  var volume = keep_one_sled()
  volume.append("/keep/a", ", two")
  rot(medium.block(0, 15))
  volume.create("/keep/new")

  // The sync writes three records and the map, flushes, and only then commits.
  Device.cut_power_after(each(0..=5))
  expect volume.sync() fails :device_failed
  Device.crash(each(0..8))

  volume = Volume.mount()
  expect_only_one_sled(edit volume)
  volume.create("/other")
  volume.sync()
  Device.crash(0)

  volume = Volume.mount()
  expect_only_one_sled(edit volume)
  expect volume.list("/") == ["keep", "other"]
}

// This leaves chunk 3 dirty.
fn change_an_order() {
  var volume = open_shop()
  volume.append("/orders/24", "x")
}

test "a rotted unused slot hides none of its chunk's names" with Device = medium.new_disk(20) {
  change_an_order()
  rot(medium.block(3, 15))
  Device.crash(0)

  var volume = Volume.mount()
  expect volume.recovery.dirty_chunks == [3] and volume.recovery.damaged_chunks == [3]
  for number in 0..40 {
    expect volume.read("/orders/{number}") == "order {number}".bytes
  }

  volume.create("/orders/new")
}

test "a rotted name is reported, and isn't dropped" with Device = medium.new_disk(20) {
  change_an_order()
  rot(medium.block(3, 2))
  Device.crash(0)

  var volume = Volume.mount()
  expect volume.recovery.dirty_chunks == [3] and volume.recovery.damaged_chunks == [3]
  expect volume.read("/orders/18") fails :damaged_chunk(3)
  expect volume.list("/orders") fails :damaged_chunk(3)

  volume.append("/logs/day", "open")
  volume.sync()
  volume = Volume.mount()
  expect volume.read("/logs/day") == "open".bytes
}

// Returns how many blocks fit.
fn fill_log(edit volume: Volume) -> Int {
  var count = 0
  loop {
    volume.append("/log", blocks_of("L", 1)) catch :no_space { break }
    count += 1
  }

  volume.sync()
  count
}

// /big goes on in slot 0 of chunk 1.
fn big_and_log() -> Volume {
  var volume = Volume.format(medium.shape())
  for path in ["/big", "/log"] { volume.create(path) }
  volume.append("/big", blocks_of("B", 150))
  volume.append("/log", "a")
  volume.sync()
  volume
}

fn expect_big_once_the_rot_is_undone() {
  rot(medium.block(1, 0))
  var volume = Volume.mount()
  expect volume.read("/big") == blocks_of("B", 150)
}

test "a rotted record's blocks aren't given to another file" {
  var volume = big_and_log()
  volume.append("/log", "b")
  rot(medium.block(1, 0))
  Device.crash(0)

  volume = Volume.mount()
  expect volume.recovery.dirty_chunks == [1] and volume.recovery.damaged_chunks == [1]
  expect volume.read("/log") == "a".bytes
  expect fill_log(edit volume) == 200
  expect_big_once_the_rot_is_undone()
}

test "a rotted record that an unfinished sync had freed is kept for the chunk that points to it" {
  var volume = big_and_log()
  volume.append("/log", "b")
  volume.resize("/big", 0)
  Device.cut_power_after(7)  // It has flagged chunk 0, and written three records and two maps.
  expect volume.sync() fails :device_failed
  Device.crash_keeping(number => number != medium.block(1, 0))
  rot(medium.block(1, 0))

  volume = Volume.mount()
  expect volume.recovery.dirty_chunks == [0, 1] and volume.recovery.damaged_chunks == [1]
  expect fill_log(edit volume) == 200
  expect_big_once_the_rot_is_undone()
}

test "a rotted slot counts as in use if the map is bad too" {
  var volume = big_and_log()
  volume.append("/log", "b")
  rot(medium.block(1, 0))
  Device.write(medium.map_block(1), [each(u8(0), 0xee); block_size])

  volume = Volume.mount()
  expect fill_log(edit volume) == 200
  expect_big_once_the_rot_is_undone()
}

test "a rotted unused slot costs no blocks" {
  var volume = big_and_log()
  volume.append("/log", "b")
  rot(medium.block(1, 15))

  volume = Volume.mount()
  expect fill_log(edit volume) == 249
}

test "a rotted slot in a chunk that was never synced sends new files elsewhere"
    with Device = medium.new_disk(3) {
  var volume = Volume.format(medium.shape())
  volume.create("/log")
  volume.sync()
  volume.append("/log", blocks_of("L", 101))
  rot(medium.block(1, 15))

  volume = Volume.mount()
  expect fill_log(edit volume) == 200
  for number in 0..13 { volume.create("/{number}") }
  expect volume.create("/one more") fails :no_space
  volume.sync()
  volume = Volume.mount()
  expect volume.list("/").size == 14
}

test "damaged chunks are reported in order and once each, and only where recovery looks" {
  var volume = Volume.format(medium.shape())
  volume.create("/big")
  volume.append("/big", blocks_of("B", 350))
  volume.sync()
  volume.write("/big", 250 * block_size, "x")
  for (chunk, slot) in [(0, 15), (1, 0), (2, 14), (2, 15), (3, 0)] {
    rot(medium.block(chunk, slot))
  }

  recovery = Volume.mount().recovery
  expect recovery.dirty_chunks == [2] and recovery.damaged_chunks == [1, 2, 3]
}

test "in a full-size chunk, a rotted slot counts as in use only if the map has it"
    with Device = SimulatedDisk(Shape {}.disk_blocks(2)) {
  var volume = Volume.format()
  for number in 0..2040 { volume.create("/{number}") }
  for number in 0..1000 { volume.link("/0", "/link {number}") }
  volume.remove("/link 500")  // It had slot 4085, whose bit is in the map's second block.
  volume.sync()
  volume.append("/0", "lost")
  slot = each(4084, 4085)
  rot(medium.block(0, slot))

  volume = Volume.mount()
  expect volume.recovery.damaged_chunks == [0]
  if slot == 4085 {
    volume.append("/0", "x")
    expect volume.read("/0") == "x".bytes and volume.chunks_of("/0") == [0]
  } else {
    expect volume.read("/0") fails :damaged_chunk(0)
  }
}
