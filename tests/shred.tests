import chunkfs { Cut, Problem, Recovery, Repair, Volume }
import chunkfs/device { Device, block_size }
import ./kit/checked_repair { checked_repair }
import ./kit/format { blocks_holding, medium, read_blocks, root_block, whole_disk }
import ./kit/harm { rot }
import ./kit/samples {
  add_file, blocks_of, expect_orders, free_space, keep_one_sled, open_shop, use_every_record,
}

with Device = medium.new_disk(4)

// Passes calls on to the device around it, but allows no read of a data block.
type NoDataReads {}

NoDataReads is Device {
  fn block_count(self) -> Size { Device.block_count() }

  fn read(self, first: Size, edit into: [u8]) {
    for number in first..first + into.size / block_size { expect not medium.is_data(number) }
    Device.read(first, edit into)
  }

  fn write(self, first: Size, bytes: [u8]) { Device.write(first, bytes) }

  fn flush(self) { Device.flush() }

  fn erase(self) { panic("expected no erase") }
}

test "a shredded order is gone from the disk, and the others stay"
    with Device = medium.new_disk(20) {
  var volume = open_shop()
  volume.shred("/orders/18")
  volume.sync()
  Device.crash_keeping(_ => false)
  expect blocks_holding("order 18") == 0

  expect_orders(edit volume, "/orders", number => number != 18)
  expect Volume.mount().recovery.dirty_chunks.is_empty()
  expect free_space(edit volume) == (229, 1961)
}

test "every order can be shredded in a row" with Device = medium.new_disk(20) {
  var volume = open_shop()
  for number in 0..40 { volume.shred("/orders/{number}") }
  volume.sync()
  expect blocks_holding("order ") == 0
  expect free_space(edit volume) == (313, 2000)
}

test "removing, resizing and renaming over a file wipe nothing" with Device = medium.new_disk(20) {
  var volume = open_shop()
  if each(false, true) { volume.shred("/orders/19") }
  match each(0..3) {
    0 => volume.remove("/orders/18")
    1 => volume.resize("/orders/18", 0)
    else => volume.rename("/orders/20", "/orders/18")
  }

  volume.sync()
  expect blocks_holding("order 18") == 1
  _ = volume.check_all()
}

test "a file is wiped in each of its chunks, and none of it is read" {
  var volume = Volume.format(medium.shape())
  add_file(edit volume, "/big", blocks_of("A", 250))
  volume.sync()
  with Device = NoDataReads {} {
    if each(false, true) { volume = Volume.mount() }
    volume.shred("/big")
    volume.sync()
  }

  expect medium.blocks_with_bytes() == 0 and volume.check_all().free_blocks == 400
}

test "the rest of a file's last block is wiped too" {
  var volume = Volume.format(medium.shape())
  add_file(edit volume, "/card", "S".repeat(1000))
  volume.sync()
  volume.resize("/card", 520)
  if each(true, false) { volume.sync() }
  expect medium.blocks_with_bytes() == 2

  volume.shred("/card")
  volume.sync()
  expect medium.blocks_with_bytes() == 0
  _ = volume.check_all()
}

test "a file with another name, a directory and a bad path are refused" {
  var volume = keep_one_sled()
  volume.link("/keep/a", "/b")
  volume.sync()
  before = whole_disk()
  for path in ["/keep/a", "/b"] { expect volume.shred(path) fails :has_other_name }
  for path in ["/keep", "/", "//"] { expect volume.shred(path) fails :is_a_directory }
  expect volume.shred("/none") fails :not_found
  expect volume.shred("/b/c") fails :not_a_directory
  for path in ["", "b", "/keep/.."] { expect volume.shred(path) fails :invalid_path }
  expect volume.shred("/" + "x".repeat(227)) fails :name_too_long
  volume.sync()
  expect whole_disk() == before

  volume.remove("/b")
  volume.shred("/keep/a")
  volume.sync()
  expect blocks_holding("one sled") == 0
  expect volume.shred("/keep") fails :is_a_directory
  _ = volume.check_all()
}

test "a file that's given the shredded blocks keeps its bytes" with Device = medium.new_disk(1) {
  var volume = Volume.format(medium.shape())
  add_file(edit volume, "/old", blocks_of("A", 100))
  if each(true, false) { volume.sync() }
  volume.shred("/old")
  add_file(edit volume, "/new", blocks_of("B", 60))
  volume.sync()

  volume = Volume.mount()
  expect volume.read("/new") == blocks_of("B", 60)
  expect medium.blocks_with_bytes() == 60 and volume.check_all().free_blocks == 40
}

test "files that were never synced can be shredded" {
  var volume = Volume.format(medium.shape())
  add_file(edit volume, "/t", "card 4111")
  volume.create("/e")
  for path in ["/t", "/e"] { volume.shred(path) }
  volume.sync()
  Device.crash_keeping(_ => false)
  expect blocks_holding("card 4111") == 0
  expect free_space(edit volume) == (63, 400)
}

test "a shred in a removed file's slot doesn't wipe that file" with Device = medium.new_disk(1) {
  var volume = keep_one_sled()
  volume.remove("/keep/a")
  add_file(edit volume, "/keep/a", "card 4111")
  volume.shred("/keep/a")
  volume.sync()
  expect blocks_holding("card 4111") == 0 and blocks_holding("one sled") == 1
}

test "a shred works with no free record and no free block" with Device = medium.new_disk(1) {
  use_every_record()
  var volume = Volume.mount()
  volume.append("/1", blocks_of("A", 100))
  expect free_space(edit volume) == (0, 0)

  volume.shred("/1")
  volume.create("/again")
  expect free_space(edit volume) == (0, 100) and medium.blocks_with_bytes() == 0
}

test "a shred of a file that a repair cut leaves its lost blocks, and what was found" {
  var volume = Volume.format(medium.shape())
  add_file(edit volume, "/big", blocks_of("A", 100) + blocks_of("B", 100) + blocks_of("C", 50))
  volume.sync()
  rot(medium.block(1, 0))

  volume = Volume.mount()
  report = checked_repair(edit volume)
  expect report.cut == [Cut { path: "/big", size: 51_200 }] and report.found == ["/lost+found/2.0"]

  volume.shred("/big")
  volume.sync()
  expect blocks_holding("AAAA") == 0 and volume.read("/lost+found/2.0") == blocks_of("C", 50)

  volume.shred("/lost+found/2.0")
  volume.sync()
  expect blocks_holding("CCCC") == 0 and blocks_holding("BBBB") == 100
  expect free_space(edit volume) == (61, 400)
}

test "a shred that isn't synced is undone if a later change meets damage"
    with Device = medium.new_disk(20) {
  _ = open_shop()
  rot(medium.block(6, 3))

  var volume = Volume.mount()
  volume.shred("/orders/18")
  expect volume.create("/orders/40") fails :damaged_chunk(6)
  expect volume.sync() fails :needs_mount

  volume = Volume.mount()
  expect volume.recovery == Recovery {} and volume.read("/orders/18") == "order 18".bytes
  expect checked_repair(edit volume) == Repair { damaged_chunks: [6] }
  volume.create("/orders/40")
  _ = volume.check_all()
}

// Gets rid of each order, and returns those before which the volume synced by itself.
fn orders_that_synced(get_rid: fn(edit Volume, Str) fails Problem) -> List<Int> {
  var volume = open_shop(), synced = List<Int>()
  volume.sync_after_chunks = 4
  for number in 0..40 {
    before = read_blocks(root_block, 1)
    get_rid(edit volume, "/orders/{number}")
    if read_blocks(root_block, 1) != before { synced.push(number) }
  }

  synced
}

test "a shred syncs only when a remove would, and those syncs wipe"
    with Device = medium.new_disk(20) {
  synced = orders_that_synced((edit volume, path) => volume.remove(path))
  expect synced.size > 1
  expect orders_that_synced((edit volume, path) => volume.shred(path)) == synced
  expect blocks_holding("order ") == 40 - synced[synced.size - 1]
}
