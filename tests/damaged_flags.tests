// A crash on a volume whose dirty flags are rotted or wiped.

import chunkfs { ChunkCount, Recovery, Volume }
import chunkfs/device { Device, SimulatedDisk }
import ./damaged_crashes { spoil }
import ./repair_kit { expect_orders, new_disk, open_shop }

fn crashed_shop(chunks: ChunkCount) -> SimulatedDisk {
  var disk = new_disk(chunks)
  with Device = edit disk {
    var volume = open_shop()
    volume.append("/orders/1", "x")
  }

  disk.crash(0)
  disk
}

// Mounts the shop, which has to be sound and as it was synced, and then to mount as usual.
fn recover_shop() -> Recovery {
  var volume = Volume.mount()
  expect volume.recovery.damaged_chunks.is_empty()
  expect_orders(edit volume, "/orders", _ => true)
  expect volume.check_all().free_records == 227 and volume.check_all().free_blocks == 1960
  expect Volume.mount().recovery.dirty_chunks.is_empty()
  volume.recovery
}

fn first_chunks(count: Size) -> List<Int> { List.filled_by(count, chunk => chunk) }

test "a rotted or wiped block of flags counts as flagging all of its chunks" {
  var disk = crashed_shop(20)
  spoil(edit disk, 1, is_wiped: each(false, true))
  with Device = edit disk { expect recover_shop().dirty_chunks == first_chunks(20) }
}

test "with rotted flags, a sync that was cut short is undone, even if that's cut short too" {
  var disk = new_disk(20)
  with Device = edit disk {
    var volume = open_shop()
    volume.remove("/orders/18")

    // It flags the chunk in four steps, writes two records and the map, flushes, and then commits.
    Device.cut_power_after(each(0..=8))
    expect volume.sync() fails :device_failed
  }

  seed = each(0..4)
  disk.crash(seed)
  spoil(edit disk, 1, is_wiped: false)
  disk.cut_power_after(each(0..=10))
  with Device = edit disk {
    _ = Volume.mount() catch :device_failed {}
  }

  disk.crash(seed)
  with Device = edit disk { _ = recover_shop() }
}

test "recovery from damaged flags reads no more on a larger disk" {
  reads = [10_000, 100_000].map(chunks => {
    var disk = crashed_shop(ChunkCount(chunks))
    spoil(edit disk, 1, is_wiped: false)
    before = disk.blocks_read
    recovery = with Device = edit disk { Volume.mount().recovery }
    expect recovery.dirty_chunks == first_chunks(4032) and recovery.damaged_chunks.is_empty()
    disk.blocks_read - before
  })

  expect reads[0] == reads[1]
}
