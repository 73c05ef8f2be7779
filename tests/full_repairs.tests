// Repairs of volumes that have too few records for /lost+found.

import chunkfs { Cut, Repair, Volume }
import chunkfs/device { Device }
import ./kit/checked_repair { checked_repair }
import ./kit/format { medium, whole_disk }
import ./kit/harm { rot, wipe_chunk }
import ./kit/model { picture_of }
import ./kit/samples { blocks_of, full_volume, full_volume_orders, use_every_record }

with Device = medium.new_disk(20)

const orders = List.filled_by(full_volume_orders, number => "{number}").sorted()

test "with no free record, a file that lost its name goes in a directory that has room" {
  _ = full_volume()
  rot(medium.block(3, 2))

  var volume = Volume.mount()
  expect checked_repair(edit volume) == Repair { damaged_chunks: [3], found: ["/orders/3.0"] }
  expect volume.list("/orders") == (orders.filter(name => name != "20") + ["3.0"]).sorted()
  expect volume.list("/") == ["orders"]
}

test "with a few free records, it goes in /lost+found" {
  var volume = full_volume()
  for number in 70..73 {
    expect volume.chunks_of("/orders/{number}") == [10]
    volume.remove("/orders/{number}")
  }

  volume.sync()
  rot(medium.block(3, 2))

  volume = Volume.mount()
  expect checked_repair(edit volume) == Repair { damaged_chunks: [3], found: ["/lost+found/3.0"] }
}

test "with no free record, a directory that lost its name isn't put inside itself" {
  _ = full_volume()
  rot(medium.block(0, 2))

  var volume = Volume.mount()
  expect checked_repair(edit volume) == Repair { damaged_chunks: [0], found: ["/0.1"] }
  expect volume.list("/0.1") == orders
}

test "whichever slot of a volume with no free record is rotted, the repair keeps every file" {
  _ = full_volume()
  chunk = each(0..20)
  rot(medium.block(chunk, each(0..16)))

  var volume = Volume.mount()
  expect checked_repair(edit volume).damaged_chunks == [chunk]
  expect picture_of(edit volume).count((_, bytes) => bytes is not none) == orders.size
}

test "a directory that lost its name can hold a file that lost its own" {
  _ = full_volume()
  for chunk in [0, 3] { rot(medium.block(chunk, 2)) }

  var volume = Volume.mount()
  expect checked_repair(edit volume).found == ["/0.1", "/0.1/3.0"]
}

test "a + is added to a name that the directory already has" with Device = medium.new_disk(1) {
  use_every_record()
  var volume = Volume.mount()
  volume.rename("/6", "/0.3")
  volume.sync()
  rot(medium.block(0, 4))

  expect checked_repair(edit volume).found == ["/0.3+"]
}

test "with no record for an entry, a repair is refused and changes nothing"
    with Device = medium.new_disk(2) {
  var volume = Volume.format(medium.shape())
  volume.create("/big")
  volume.append("/big", blocks_of("A", 101))
  for number in 0..27 { volume.link("/big", "/{number}") }
  expect volume.check_all().free_records == 0

  // The empty file takes the lost head's slot, and the rest of /big needs a name too.
  rot(medium.block(0, 1))
  volume = Volume.mount()
  before = whole_disk()
  expect volume.preview_repair() fails :no_space and volume.repair() fails :no_space
  volume.sync()
  expect whole_disk() == before
}

test "the one record that the root can use goes to a directory that brings more room"
    with Device = medium.new_disk(2) {
  var volume = Volume.format(medium.shape())
  volume.create("/f")
  volume.make_directory("/d")
  volume.create("/other")
  for number in 0..23 { volume.link("/other", "/d/{number}") }
  volume.link("/f", "/d/last")
  volume.remove("/f")
  volume.link("/other", "/another")
  expect volume.check_all().free_records == 0
  rot(medium.block(0, 4))   // This is the name /d.
  rot(medium.block(1, 15))  // And this is /d/last.

  volume = Volume.mount()
  expect checked_repair(edit volume).found == ["/0.3", "/0.3/0.1"]
}

test "a repair with no free record that loses power is all there or not at all" {
  _ = full_volume()
  for chunk in [0, 3] { rot(medium.block(chunk, 2)) }

  var volume = Volume.mount()
  Device.cut_power_after(each(0..=14))
  _ = volume.repair() catch :device_failed {}
  Device.crash(each(0..4))

  volume = Volume.mount()
  expect volume.list("/") fails :damaged_chunk(0) or volume.info("/0.1/3.0") == :file(0)
  _ = checked_repair(edit volume)
  expect volume.list("/0.1") == (orders.filter(name => name != "20") + ["3.0"]).sorted()
}

test "a volume that was found full uses the records that a repair frees" {
  var volume = full_volume()
  expect volume.create("/orders/new") fails :no_space
  wipe_chunk(medium, 10)

  expect checked_repair(edit volume)
    == Repair { damaged_chunks: [10], cut: [Cut { path: "/orders/144", size: 0 }] }
  gone = List.filled_by(7, index => "{69 + index}")
  expect volume.list("/orders") == orders.filter(name => not gone.has(name))
  expect volume.check_all().free_records == 15

  for number in 0..7 {
    volume.create("/orders/new {number}")
    expect volume.chunks_of("/orders/new {number}") == [10]
  }

  expect volume.create("/orders/new 7") fails :no_space
  _ = volume.check_all()
}
