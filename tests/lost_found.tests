// What a repair puts in /lost+found, and the records that this takes.

import chunkfs { Cut, Repair, Volume }
import chunkfs/device { Device }
import ./kit/checked_repair { checked_repair }
import ./kit/format { Geometry, medium }
import ./kit/harm { rot, wipe }
import ./kit/samples { blocks_of, expect_orders, keep_one_sled, open_shop, use_every_record }

with Device = medium.new_disk(4)

test "a file that lost its only name is found, and can be put back"
    with Device = medium.new_disk(20) {
  _ = open_shop()
  rot(medium.block(3, 2))

  var volume = Volume.mount()
  expect checked_repair(edit volume) == Repair { damaged_chunks: [3], found: ["/lost+found/3.0"] }
  expect_orders(edit volume, "/orders", number => number != 18)
  expect volume.read("/lost+found/3.0") == "order 18".bytes
  volume.rename("/lost+found/3.0", "/orders/18")
  expect_orders(edit volume, "/orders", _ => true)
}

test "a chunk that was never used costs a repair one block" with Device = medium.new_disk(100_000) {
  _ = open_shop()
  rot(Geometry { ..medium, flag_blocks: 25 }.block(3, 2))

  var volume = Volume.mount()
  before = Device.blocks_read
  expect volume.repair() == Repair { damaged_chunks: [3], found: ["/lost+found/3.0"] }
  expect Device.blocks_read - before < 101_000
}

test "the names of a lost part that no directory points to stay together"
    with Device = medium.new_disk(20) {
  _ = open_shop()
  for chunk in 2..=4 { rot(medium.block(chunk, 1)) }

  var volume = Volume.mount()
  expect checked_repair(edit volume)
    == Repair { damaged_chunks: [2, 3, 4], found: ["/lost+found/3.1"] }
  expect_orders(edit volume, "/lost+found/3.1", number => 18 <= number <= 24)
  expect_orders(edit volume, "/orders", number => not 18 <= number <= 24)
}

test "a file is cut at its first lost byte, and the later ones are found" {
  var volume = Volume.format(medium.shape())
  volume.create("/big")
  volume.append("/big", blocks_of("A", 100) + blocks_of("B", 100) + blocks_of("C", 50))
  volume.link("/big", "/also")
  volume.sync()
  rot(medium.block(1, 0))

  volume = Volume.mount()
  cut = ["/also", "/big"].map(path => Cut { path, size: 51_200 })
  expect checked_repair(edit volume)
    == Repair { damaged_chunks: [1], cut, found: ["/lost+found/2.0"] }
  for file in cut { expect volume.read(file.path) == blocks_of("A", 100) }
  expect volume.read("/lost+found/2.0") == blocks_of("C", 50)
  expect volume.check_all().free_blocks == 250
}

test "the names on both sides of a lost one are still one file's" {
  var volume = keep_one_sled()
  for path in ["/b", "/c"] { volume.link("/keep/a", path) }
  volume.sync()
  for slot in [2, 5] { rot(medium.block(0, slot)) }

  volume = Volume.mount()
  expect checked_repair(edit volume) == Repair { damaged_chunks: [0], found: ["/lost+found/0.1"] }
  expect volume.list("/") == ["c", "lost+found"]
  volume.append("/c", "!")
  expect volume.read("/lost+found/0.1/a") == "one sled!".bytes
}

test "a + is added to a name until it will do" {
  var volume = keep_one_sled()
  for path in ["/lost+found", "/lost+found+"] { volume.create(path) }
  is_there = each(false, true)
  if is_there {
    for path in ["", "/0.3", "/0.3+"] { volume.make_directory("/lost+found++{path}") }
  }

  volume.sync()
  rot(medium.block(0, 4))

  path = if is_there { "/lost+found++/0.3++" } else { "/lost+found++/0.3" }
  expect checked_repair(edit volume).found == [path] and volume.read(path) == "one sled".bytes
}

test "a repair is refused if no name that's short enough will do"
    with Device = medium.new_disk(40) {
  var volume = keep_one_sled()
  names = List.filled_by(chunkfs.max_name_size - 9, count => "/lost+found" + "+".repeat(count))
  for path in names { volume.create(path) }
  volume.sync()
  rot(medium.block(0, 4))

  expect volume.repair() fails :name_too_long
  longest = names[names.size - 1]
  volume.remove(longest)
  volume.sync()
  expect checked_repair(edit volume).found == ["{longest}/0.3"]
}

test "three records are enough for one entry, and no block is needed"
    with Device = medium.new_disk(1) {
  use_every_record()
  var volume = Volume.mount()
  volume.remove("/6")
  volume.append("/1", blocks_of("A", 100))
  volume.sync()
  rot(medium.block(0, 4))

  expect checked_repair(edit volume).found == ["/lost+found/0.3"]
  expect volume.check_all().free_records == 0 and volume.check_all().free_blocks == 0
}

test "a chunk's one free record is used for the name of /lost+found"
    with Device = medium.new_disk(2) {
  var volume = keep_one_sled()
  for number in 0..26 { volume.link("/keep/a", "/{number}") }
  for path in ["/0", "/25"] { volume.remove(path) }  // That's one in each chunk.
  expect volume.check_all().free_records == 2
  rot(medium.block(0, 2))

  expect checked_repair(edit volume).found == ["/lost+found/0.1"]
}

test "a chunk that was never used takes the new names if the others are full" {
  var volume = keep_one_sled()
  for number in 0..11 { volume.link("/keep/a", "/{number}") }
  volume.sync()
  rot(medium.block(0, 2))

  expect checked_repair(edit volume) == Repair { damaged_chunks: [0], found: ["/lost+found/0.1"] }
  expect volume.chunks_of("/lost+found") == [1]
}

test "new names don't overwrite a chunk that only looks unused" {
  var volume = keep_one_sled()
  for number in 0..11 { volume.link("/keep/a", "/{number}") }
  volume.write("/keep/a", 51_200, "the rest")
  volume.sync()
  for slot in [2, 3] { rot(medium.block(0, slot)) }
  wipe(medium.map_block(1))

  report = checked_repair(edit volume)
  expect report.damaged_chunks == [0, 1] and report.found == ["/lost+found/0.1", "/lost+found/1.0"]
  expect volume.read("/lost+found/1.0") == "the rest".bytes
}
