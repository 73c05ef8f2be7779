// A crash on a volume whose dirty flags are rotted or wiped.

import chunkfs { ChunkCount, Recovery, Repair, Volume }
import random { Rng }
import chunkfs/device { Device, SimulatedDisk, block_size }
import ./kit/checked_repair { checked_repair }
import ./kit/format { checksum_at, first_flags_block, medium, read_block, seal }
import ./kit/harm { overwrite, rot, rot_or_wipe }
import ./kit/model { picture_of }
import ./kit/random_volumes { random_story }
import ./kit/samples { expect_orders, open_shop }
import ./kit/watched_disk { WatchedDisk }

fn crashed_shop(chunks: ChunkCount) -> SimulatedDisk {
  var disk = medium.new_disk(chunks)
  with Device = edit disk {
    var volume = open_shop()
    volume.append("/orders/1", "x")
  }

  disk.crash(0)
  disk
}

// Mounts the shop, which has to be sound and as it was synced, and then to mount as usual.
fn recover_shop() -> Recovery {
  var volume = Volume.mount()
  expect volume.recovery.damaged_chunks.is_empty()
  expect_orders(edit volume, "/orders", _ => true)
  expect volume.check_all().free_records == 227 and volume.check_all().free_blocks == 1960
  expect Volume.mount().recovery.dirty_chunks.is_empty()
  volume.recovery
}

fn first_chunks(count: Size) -> List<Int> { List.filled_by(count, chunk => chunk) }

test "a rotted or wiped block of flags counts as flagging all of its chunks" {
  var disk = crashed_shop(20)
  with Device = edit disk { rot_or_wipe(first_flags_block, is_wiped: each(false, true)) }
  with Device = edit disk { expect recover_shop().dirty_chunks == first_chunks(20) }
}

test "a block of flags that rots while no chunk is dirty does no harm"
    with Device = medium.new_disk(20) {
  _ = open_shop()
  rot(first_flags_block)

  before = Device.blocks_read
  var volume = Volume.mount()
  expect Device.blocks_read - before == 1 and volume.recovery == Recovery {}

  volume.append("/orders/24", "x")
  Device.crash(0)
  expect recover_shop().dirty_chunks == [3]
}

test "with rotted flags and a rotted name, only the name's chunk is damaged"
    with Device = crashed_shop(20) {
  rot(first_flags_block)
  rot(medium.block(3, 2))

  var volume = Volume.mount()
  expect volume.recovery.dirty_chunks == first_chunks(20) and volume.recovery.damaged_chunks == [3]
  expect checked_repair(edit volume) == Repair { damaged_chunks: [3], found: ["/lost+found/3.0"] }
  expect volume.read("/lost+found/3.0") == "order 18".bytes
  expect volume.check_all().free_blocks == 1960
}

test "with rotted flags, a sync that was cut short is undone, even if that's cut short too" {
  var disk = medium.new_disk(20)
  with Device = edit disk {
    var volume = open_shop()
    volume.remove("/orders/18")

    // It flags the chunk in four steps, writes two records and the map, flushes, and then commits.
    Device.cut_power_after(each(0..=8))
    expect volume.sync() fails :device_failed
  }

  seed = each(0..4)
  disk.crash(seed)
  with Device = edit disk { rot(first_flags_block) }
  disk.cut_power_after(each(0..=10))
  with Device = edit disk {
    _ = Volume.mount() catch :device_failed {}
  }

  disk.crash(seed)
  with Device = edit disk { _ = recover_shop() }
}

test "recovery from damaged flags reads no more on a larger disk" {
  reads = [10_000, 100_000].map(chunks => {
    var disk = crashed_shop(ChunkCount(chunks))
    with Device = edit disk { rot(first_flags_block) }
    before = disk.blocks_read
    recovery = with Device = edit disk { Volume.mount().recovery }
    expect recovery.dirty_chunks == first_chunks(4032) and recovery.damaged_chunks.is_empty()
    disk.blocks_read - before
  })

  expect reads[0] == reads[1]
}

// The last two kinds have a good checksum, but no flag, or one for a chunk that isn't there.
type Harm = wiped | noise | flipped | no_flag | no_such_chunk

fn harm_flags(edit disk: SimulatedDisk, edit rng: Rng) {
  var block = read_block(edit disk, first_flags_block)
  harm = Harm.all[rng.below(Harm.all.size)]
  match harm {
    :wiped | :no_flag => block.fill(0)
    :noise => block = rng.bytes(block_size)
    :flipped => block[rng.below(1 << rng.below(10))] ^= u8(1) << rng.below(8)
    :no_such_chunk => block[2 + rng.below(checksum_at - 2)] = 1
  }

  if harm is :no_flag | :no_such_chunk { seal(edit block) }
  with Device = edit disk { overwrite(first_flags_block, block) }
}

test "whatever becomes of the flags, a crash leaves a sound volume as it was synced" (seed: Int) {
  set_time_limit(300s)
  var rng = random.new(seed), story = random_story(edit rng)
  for _ in 0..12 {
    var disk = story.random_crash(edit rng)

    // The power often fails during the recovery too, and the flags may be harmed again.
    harm_flags(edit disk, edit rng)
    loop {
      var watched = WatchedDisk { disk }
      with Device = edit watched { expect Volume.mount().recovery.damaged_chunks.is_empty() }
      disk = watched.disk
      if rng.chance(0.4) { break }

      disk = rng.choice(watched.moments) else break
      disk.crash(rng.below(1 << 30))
      if rng.chance(0.5) { harm_flags(edit disk, edit rng) }
    }

    with Device = edit disk {
      var volume = Volume.mount()
      expect volume.recovery.dirty_chunks.is_empty()
      _ = volume.check_all()
      expect picture_of(edit volume) == story.plain.picture()
    }
  }
}
