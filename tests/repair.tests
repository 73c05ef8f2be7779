// Repairs of slots and maps that are rotted or wiped.

import chunkfs { Cut, Repair, Volume }
import chunkfs/device { Device }
import ./kit/checked_repair { checked_repair }
import ./kit/format { medium }
import ./kit/harm { rot, rot_or_wipe, wipe, wipe_chunk }
import ./kit/samples { expect_orders, open_shop, use_every_record }

with Device = medium.new_disk(20)

test "a repair of a sound volume only syncs" {
  var volume = open_shop()
  volume.append("/logs/day", "open")
  expect (if each(false, true) { volume.repair() } else { volume.preview_repair() }) == Repair {}

  Device.crash_keeping(_ => false)
  volume = Volume.mount()
  expect volume.read("/logs/day") == "open".bytes
}

test "naming a chunk that the volume doesn't have is refused" {
  var volume = open_shop()
  volume.create("/unsynced")
  (chunk, written) = (each(-1, 20, 1 << 40), Device.blocks_written)
  expect volume.preview_repair([3, chunk]) fails :no_such_chunk
  expect volume.repair([3, chunk]) fails :no_such_chunk
  expect Device.blocks_written == written and volume.info("/unsynced") == :file(0)
}

test "bad unused slots and bad maps are cleared" {
  _ = open_shop()
  rot(medium.block(2, 15))
  rot(medium.map_block(3))
  for chunk in [0, 4, 5] { wipe(medium.map_block(chunk)) }

  var volume = Volume.mount()
  expect checked_repair(edit volume) == Repair { damaged_chunks: [0, 2, 3, 4, 5] }
  expect_orders(edit volume, "/orders", _ => true)
  expect volume.check_all().free_records == 227 and volume.check_all().free_blocks == 1960
}

test "a chunk that looks unused is only mended if it's named" {
  _ = open_shop()
  rot(medium.block(19, 0))

  var volume = Volume.mount()
  expect volume.repair() == Repair {} and volume.check_all() fails :damaged_chunk(19)
  expect checked_repair(edit volume, [19, 18, 19]) == Repair { damaged_chunks: [19] }
}

test "what recovery held back is free again" {
  var volume = open_shop()
  volume.append("/orders/24", "x")
  rot(medium.block(3, 2))
  volume = Volume.mount()
  rot(medium.block(3, 2))

  expect volume.repair(volume.recovery.damaged_chunks) == Repair { damaged_chunks: [3] }
  expect volume.check_all().free_blocks == 1960
}

test "a lost root and a lost part of a directory cost nothing" {
  _ = open_shop()
  is_wiped = each(false, true)
  for (chunk, slot) in [(0, 0), (3, 1)] { rot_or_wipe(medium.block(chunk, slot), is_wiped) }

  var volume = Volume.mount()
  expect checked_repair(edit volume) == Repair { damaged_chunks: [0, 3] }
  expect_orders(edit volume, "/orders", _ => true)
  expect volume.list("/") == ["logs", "orders"]
  expect volume.check_all().free_records == 227 and volume.check_all().free_blocks == 1960
}

test "a name that leads to a lost record becomes an empty file" {
  _ = open_shop()
  rot(medium.block(3, 0))

  var volume = Volume.mount()
  expect checked_repair(edit volume)
    == Repair { damaged_chunks: [3], cut: [Cut { path: "/orders/18", size: 0 }] }
  expect volume.info("/orders/18") == :file(0) and volume.list("/") == ["logs", "orders"]
  expect volume.check_all().free_blocks == 1961
  volume.remove("/orders/18")
  expect_orders(edit volume, "/orders", number => number != 18)
}

test "a wiped chunk loses only its own files" {
  _ = open_shop()
  wipe_chunk(medium, 3)
  rot(medium.block(19, 0))

  var volume = Volume.mount()
  expect volume.repair([20]) fails :no_such_chunk
  expect checked_repair(edit volume, [19]) == Repair { damaged_chunks: [3, 19] }
  expect_orders(edit volume, "/orders", number => not 18 <= number <= 24)
  expect volume.check_all().free_blocks == 1967
}

test "a volume that was damaged while it was mounted forgets what it had read" {
  var volume = open_shop()
  wipe_chunk(medium, 3)

  expect checked_repair(edit volume) == Repair { damaged_chunks: [3] }
  expect_orders(edit volume, "/orders", number => not 18 <= number <= 24)
  volume.resize("/logs/day", 1967 * 512)
  expect volume.check_all().free_blocks == 0
}

test "a file that lost one name keeps its other, even on a full volume"
    with Device = medium.new_disk(1) {
  use_every_record()
  rot(medium.block(0, 15))

  var volume = Volume.mount()
  expect checked_repair(edit volume) == Repair { damaged_chunks: [0] }
  expect volume.list("/") == ["0", "1", "2", "3", "4", "5", "6"]
}
