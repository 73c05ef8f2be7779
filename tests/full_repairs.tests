// Repairs of volumes that have too few records for /lost+found.

import chunkfs { Repair, Volume }
import chunkfs/device { Device }
import ./model { picture_of }
import ./repair_kit { checked_repair, flip, new_disk, shape }

with Device = new_disk(20)

const orders = List.filled_by(149, number => "{number}").sorted()

// Slot 2 has the name /orders in chunk 0, and the name /orders/20 in chunk 3.
fn full_volume() -> Volume {
  var volume = Volume.format(shape)
  volume.make_directory("/orders")
  for number in 0..orders.size { volume.create("/orders/{number}") }
  expect volume.check_all().free_records == 0
  volume
}

test "with no free record, a file that lost its name goes in a directory that has room" {
  _ = full_volume()
  flip(3, 2)

  var volume = Volume.mount()
  expect checked_repair(edit volume) == Repair { damaged_chunks: [3], found: ["/orders/3.0"] }
  expect volume.list("/orders") == (orders.filter(name => name != "20") + ["3.0"]).sorted()
  expect volume.list("/") == ["orders"]
}

test "with a few free records, it goes in /lost+found" {
  var volume = full_volume()
  for number in 70..73 {
    expect volume.chunks_of("/orders/{number}") == [10]
    volume.remove("/orders/{number}")
  }

  volume.sync()
  flip(3, 2)

  volume = Volume.mount()
  expect checked_repair(edit volume) == Repair { damaged_chunks: [3], found: ["/lost+found/3.0"] }
}

test "with no free record, a directory that lost its name isn't put inside itself" {
  _ = full_volume()
  flip(0, 2)

  var volume = Volume.mount()
  expect checked_repair(edit volume) == Repair { damaged_chunks: [0], found: ["/0.1"] }
  expect volume.list("/0.1") == orders
}

test "whichever slot of a volume with no free record is rotted, the repair keeps every file" {
  _ = full_volume()
  chunk = each(0..20)
  flip(chunk, each(0..16))

  var volume = Volume.mount()
  expect checked_repair(edit volume).damaged_chunks == [chunk]
  expect picture_of(edit volume).count((_, bytes) => bytes is not none) == orders.size
}
