// Repairs of records that can be read, but contradict each other.

import chunkfs { Cut, Repair, Volume }
import chunkfs/device { Device }
import ./kit/checked_repair { checked_repair }
import ./kit/format { directory_at, medium, runs_at, text_at }
import ./kit/harm { forge, rot, wipe_chunk }
import ./kit/samples { blocks_of, keep_one_sled }

with Device = medium.new_disk(4)

// The name "/far" is in chunk 0, its file begins at 1.0, and that goes on at 2.0. Chunk 1 is then
// wiped, and /q/new takes slots 1.0 to 1.2.
fn wipe_and_use_again() -> Volume {
  var volume = Volume.format(medium.shape())
  for path in ["/p", "/q"] { volume.make_directory(path) }
  for number in 0..5 { volume.create("/{number}") }
  volume.create("/p/a")
  volume.append("/p/a", blocks_of("A", 100) + blocks_of("B", 1))
  for number in 0..13 { volume.link("/p/a", "/p/{number}") }
  volume.link("/p/a", "/far")
  volume.sync()
  wipe_chunk(medium, 1)

  volume = Volume.mount()
  volume.resize("/0", 299 * 512)  // This leaves chunk 1 as the only roomy one.
  volume.create("/q/new")
  volume.append("/q/new", "secret")
  volume.sync()
  expect volume.chunks_of("/q/new") == [1]
  volume
}

test "an old name isn't given to the file that took its head's slot" {
  var volume = wipe_and_use_again()
  loses_its_name = each(false, true)
  if loses_its_name { rot(medium.block(1, 2)) }

  report = checked_repair(edit volume)
  expect report.damaged_chunks == [1] and report.cut == [Cut { path: "/far", size: 0 }]
  expect volume.read("/far").is_empty() and volume.read("/lost+found/2.0") == blocks_of("B", 1)
  expect volume.read(if loses_its_name { "/lost+found/1.0" } else { "/q/new" }) == "secret".bytes
  expect volume.list("/p").is_empty()
}

test "a block that two files list goes to neither" {
  var volume = keep_one_sled()
  volume.create("/b")
  volume.append("/b", "two skis")
  volume.sync()
  forge(medium.block(0, 5), runs_at, 16)

  cut = ["/b", "/keep/a"].map(path => Cut { path, size: 0 })
  expect checked_repair(edit volume) == Repair { damaged_chunks: [0], cut }
  expect volume.check_all().free_blocks == 400
}

test "a name that two files have goes to neither" {
  var volume = keep_one_sled()
  volume.create("/keep/b")
  volume.sync()
  forge(medium.block(0, 6), text_at, 'a')

  expect checked_repair(edit volume).found == ["/lost+found/0.3", "/lost+found/0.5"]
  expect volume.list("/keep").is_empty() and volume.read("/lost+found/0.3") == "one sled".bytes
}

test "a directory whose name is inside itself, or in a file, is found" {
  var volume = keep_one_sled()
  forge(medium.block(0, 2), directory_at, each(u8(1), 3))

  expect checked_repair(edit volume) == Repair { damaged_chunks: [0], found: ["/lost+found/0.1"] }
  expect volume.read("/lost+found/0.1/a") == "one sled".bytes
}

test "a file whose name no path could spell is found" {
  var volume = keep_one_sled()
  forge(medium.block(0, 4), text_at, each(u8(0), '/', '.'))

  expect checked_repair(edit volume) == Repair { damaged_chunks: [0], found: ["/lost+found/0.3"] }
}
