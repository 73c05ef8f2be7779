// Repairs of slots and maps that are rotted or wiped.

import chunkfs { Repair, Volume }
import chunkfs/device { Device }
import ./repair_kit { checked_repair, expect_orders, flip, map_place, new_disk, open_shop, wipe }

with Device = new_disk(20)

test "a repair of a sound volume only syncs" {
  var volume = open_shop()
  volume.append("/logs/day", "open")
  expect (if each(false, true) { volume.repair() } else { volume.preview_repair() }) == Repair {}

  Device.crash_keeping(_ => false)
  volume = Volume.mount()
  expect volume.read("/logs/day") == "open".bytes
}

test "naming a chunk that the volume doesn't have is refused" {
  var volume = open_shop()
  volume.create("/unsynced")
  (chunk, written) = (each(-1, 20, 1 << 40), Device.blocks_written)
  expect volume.preview_repair([3, chunk]) fails :no_such_chunk
  expect volume.repair([3, chunk]) fails :no_such_chunk
  expect Device.blocks_written == written and volume.info("/unsynced") == :file(0)
}

test "bad unused slots and bad maps are cleared" {
  _ = open_shop()
  flip(2, 15)
  flip(3, map_place)
  for chunk in [0, 4, 5] { wipe(chunk, map_place) }

  var volume = Volume.mount()
  expect checked_repair(edit volume) == Repair { damaged_chunks: [0, 2, 3, 4, 5] }
  expect_orders(edit volume, "/orders", _ => true)
  expect volume.check_all().free_records == 227 and volume.check_all().free_blocks == 1960
}

test "a chunk that looks unused is only mended if it's named" {
  _ = open_shop()
  flip(19, 0)

  var volume = Volume.mount()
  expect volume.repair() == Repair {} and volume.check_all() fails :damaged_chunk(19)
  expect checked_repair(edit volume, [19, 18, 19]) == Repair { damaged_chunks: [19] }
}

test "what recovery held back is free again" {
  var volume = open_shop()
  volume.append("/orders/24", "x")
  flip(3, 2)
  volume = Volume.mount()
  flip(3, 2)

  expect volume.repair(volume.recovery.damaged_chunks) == Repair { damaged_chunks: [3] }
  expect volume.check_all().free_blocks == 1960
}
