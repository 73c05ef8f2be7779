// A crash leaves a shredded file as it was synced, or else gone and wiped.

import chunkfs { Volume }
import random
import chunkfs/device { Device, SimulatedDisk }
import ./kit/format {
  blocks_holding, commits, first_flags_block, medium, read_blocks, shred_mark_at,
}
import ./kit/harm { forge, rot }
import ./kit/samples { add_file, blocks_of, expect_orders, free_space, keep_one_sled, open_shop }

with Device = medium.new_disk(1)

test "a crash in a shred, and in its recovery, leaves the file whole or wiped" (seed: Int) {
  set_time_limit(120s)
  var rng = random.new(seed), synced = medium.new_disk(2), outcomes = Set<(Bool, Bool)>()
  with Device = edit synced {
    var volume = keep_one_sled()
    add_file(edit volume, "/card", blocks_of("S", 120))
    volume.sync()
  }

  for steps in 0..Size.largest() {
    var disk = copy synced
    disk.cut_power_after(steps)
    has_synced = with Device = edit disk {
      var volume = Volume.mount()
      volume.append("/card", blocks_of("U", 2))
      volume.shred("/card")
      volume.create("/next")  // This takes the shredded file's slots.
      volume.sync()
      true
    } catch :device_failed {
      false
    }

    disk.crash(rng.below(1 << 30))
    if has_synced {
      with Device = edit disk { expect medium.blocks_with_bytes() == 1 }
    }

    disk.cut_power_after(rng.below(8))
    with Device = edit disk { _ = Volume.mount() } catch :device_failed {}
    disk.crash(rng.below(1 << 30))
    with Device = edit disk {
      var volume = Volume.mount()
      Device.crash_keeping(_ => false)
      is_gone = volume.list("/") == ["keep", "next"]
      expect if is_gone {
        medium.blocks_with_bytes() == 1
      } else {
        volume.read("/card") == blocks_of("S", 120)
      }

      expect volume.read("/keep/a") == "one sled".bytes
      expect volume.check_all().free_blocks == if is_gone { 199 } else { 79 }
      outcomes.add((has_synced, is_gone))
    }

    if has_synced { break }
  }

  expect outcomes == Set.of([(false, false), (false, true), (true, true)])
}

// Syncs a shred, but loses power just after the commit that removes the file.
fn cut_off_before_wipe(take synced: SimulatedDisk, path: Str) -> SimulatedDisk {
  for steps in 0..Size.largest() {
    var disk = copy synced
    with Device = edit disk {
      var volume = Volume.mount()
      volume.shred(path)
      Device.cut_power_after(steps)
      expect volume.sync() fails :device_failed
    }

    disk.crash_keeping(_ => true)
    if commits(edit disk) > commits(edit synced) { return disk }
  }

  panic("a sync commits")
}

fn sled_before_its_wipe() -> SimulatedDisk {
  var disk = medium.new_disk(1)
  with Device = edit disk { _ = keep_one_sled() }
  disk = cut_off_before_wipe(disk, "/keep/a")
  with Device = edit disk { expect blocks_holding("one sled") == 1 }
  disk
}

test "a wipe is finished though the flags have rotted" {
  var disk = medium.new_disk(20)
  with Device = edit disk { _ = open_shop() }
  with Device = cut_off_before_wipe(disk, "/orders/18") {
    expect blocks_holding("order 18") == 1
    rot(first_flags_block)

    var volume = Volume.mount()
    expect volume.recovery.dirty_chunks == List.filled_by(20, chunk => chunk)
    expect volume.recovery.damaged_chunks.is_empty() and blocks_holding("order 18") == 0
    expect_orders(edit volume, "/orders", number => number != 18)
    expect free_space(edit volume) == (229, 1961)
  }
}

test "a wipe is finished in a chunk that's damaged too" with Device = sled_before_its_wipe() {
  rot(medium.block(0, each(1, 4, 9, medium.map_place())))
  expect Volume.mount().recovery.damaged_chunks == [0]
  expect blocks_holding("one sled") == 0
}

test "a wipe whose own slot has rotted is lost, and the damage is reported"
    with Device = sled_before_its_wipe() {
  rot(medium.block(0, 3))
  expect Volume.mount().recovery.damaged_chunks == [0]
  expect blocks_holding("one sled") == 1
}

test "a later crash doesn't wipe the blocks again" {
  var volume = Volume.format(medium.shape())
  volume.create("/new")
  add_file(edit volume, "/old", blocks_of("A", 100))
  volume.sync()
  volume.shred("/old")
  volume.append("/new", blocks_of("B", 100))
  volume.sync()
  volume.write("/new", 0, "B")

  // Even with its record unreadable, the new file's bytes are left alone.
  rot(medium.block(0, 1))
  expect Volume.mount().recovery.dirty_chunks == [0]
  rot(medium.block(0, 1))
  volume = Volume.mount()
  expect volume.read("/new") == blocks_of("B", 100)
}

test "a shred that a crash undid leaves no mark for a later remove" {
  var volume = Volume.format(medium.shape())
  add_file(edit volume, "/a", "one sled")
  add_file(edit volume, "/b", "in between")
  volume.append("/a", blocks_of("A", 1))  // With two runs, it's a long record.
  volume.sync()
  volume.shred("/a")
  Device.cut_power_after(7)
  expect volume.sync() fails :device_failed
  Device.crash_keeping(_ => true)
  expect read_blocks(medium.block(0, 1), 1)[shred_mark_at] == 1

  volume = Volume.mount()
  volume.remove("/a")
  volume.sync()
  volume.write("/b", 0, "I")
  expect Volume.mount().recovery.dirty_chunks == [0]
  expect blocks_holding("one sled") == 1
}

test "the last byte of a long name isn't taken for a mark" {
  var volume = keep_one_sled()
  path = "/" + "\u{1}".repeat(chunkfs.max_name_size)
  volume.link("/keep/a", path)
  volume.sync()
  volume.remove(path)
  volume.sync()
  expect read_blocks(medium.block(0, 5), 1)[shred_mark_at] == 1

  volume.write("/keep/a", 0, "O")
  volume = Volume.mount()
  expect volume.recovery.dirty_chunks == [0] and volume.read("/keep/a") == "One sled".bytes
}

test "a forged mark doesn't get a file's bytes wiped" {
  var volume = keep_one_sled()
  volume.append("/keep/a", "!")
  volume.sync()
  volume.write("/keep/a", 0, "O")

  forge(medium.block(0, 3), shred_mark_at, 1)
  volume = Volume.mount()
  expect volume.recovery.dirty_chunks == [0] and volume.read("/keep/a") == "One sled!".bytes
}
