// Damage that no crash could cause, such as a rotted block.

import chunkfs { Volume }
import random
import chunkfs/device { Device, SimulatedDisk }
import ./kit/format {
  chunk_count_at, end_at, next_at, pointer_slot_at, previous_at, read_block, root_block, small,
  small_chunks, start_at,
}
import ./kit/harm { forge, forge_at_random, wipe }
import ./kit/model { apply }
import ./kit/random_volumes { random_disk }

with Device = small.new_disk(small_chunks)

test "damage in one clean chunk leaves the others usable" {
  var volume = Volume.format(small.shape())
  volume.create("/near")
  volume.append("/near", "safe")
  volume.create("/long")
  volume.resize("/long", 8000)
  volume.sync()
  Device.write(small.block(2, 0), [u8(0xee); 512])

  volume = Volume.mount()
  expect volume.read("/long") fails :damaged_chunk(2)
  expect volume.check_all() fails :damaged_chunk(2)
  volume.append("/near", "!")
  expect volume.read("/near") == "safe!".bytes
}

test "a file that doesn't start at its first byte is damaged" {
  var volume = Volume.format(small.shape())
  volume.create("/a")
  volume.sync()
  forge(small.block(0, 1), start_at + 1, 2)  // The file now starts and ends at byte 512.
  forge(small.block(0, 1), end_at + 1, 2)

  volume = Volume.mount()
  expect volume.resize("/a", 0) fails :damaged_chunk(0)
}

test "a name that's its own neighbor is damaged" {
  var volume = Volume.format(small.shape())
  volume.create("/a")
  for number in 0..6 { volume.link("/a", "/{number}") }  // The last is in chunk 1, at slot 1.
  volume.sync()
  for pointer in [previous_at, next_at] {
    forge(small.block(1, 1), pointer, 2)
    forge(small.block(1, 1), pointer + pointer_slot_at, 1)
  }

  volume = Volume.mount()
  expect volume.info("/5") fails :damaged_chunk(1)
}

test "a wiped free map doesn't get a record overwritten" {
  _ = Volume.format(small.shape())
  wipe(small.map_block(0))

  var volume = Volume.mount()
  expect volume.create("/a") fails :damaged_chunk(0)
}

test "a wrong free map doesn't get a record overwritten just after that has changed" {
  var volume = Volume.format(small.shape())
  volume.create("/a")
  volume.sync()
  forge(small.map_block(0), 0, 0b101)  // The file's head now looks free.

  volume = Volume.mount()
  volume.append("/a", "x")
  expect volume.create("/b") fails :damaged_chunk(0)
}

test "a rotted free map is reported" {
  _ = Volume.format(small.shape())
  Device.write(small.map_block(0), [u8(0xee); 512])

  var volume = Volume.mount()
  expect volume.create("/a") fails :damaged_chunk(0)
}

test "a volume with a damaged root block isn't taken for an empty disk" {
  _ = Volume.format(small.shape())
  var root = [u8(0); 512]
  Device.read(root_block, edit root)
  if each(false, true) { root.fill(0) } else { root[2] ^= 1 }
  Device.write(root_block, root)
  expect Volume.mount() fails :damaged_flags
}

test "only the root block's damage stops a mount, and it never looks unformatted" (seed: Int) {
  set_time_limit(120s)
  var rng = random.new(seed), disk = small.new_disk(small_chunks)
  with Device = edit disk {
    var volume = Volume.format(small.shape())
    volume.create("/a")
    volume.resize("/a", rng.below(5000))
    if rng.chance(0.5) { volume.sync() }
  }

  for number in 0..small.block(2, 0) {
    var damaged = copy disk, block = read_block(edit disk, number)
    match rng.below(3) {
      0 => block.fill(0)
      1 => block = rng.bytes(512)
      else => block[rng.below(1 << rng.below(10))] ^= u8(1) << rng.below(8)
    }

    with Device = edit damaged {
      Device.write(number, block)
      _ = Volume.mount() catch failure { expect failure == :damaged_flags and number == root_block }
    }
  }
}

test "a disk that never held a volume is unformatted, whatever is on it" (seed: Int) {
  var rng = random.new(seed)
  blocks = rng.below(5)
  with Device = SimulatedDisk(blocks) {
    for number in 0..blocks {
      if rng.chance(0.5) { Device.write(number, rng.bytes(512)) }
    }

    expect Volume.mount() fails :not_formatted
  }
}

test "a volume with more chunks than its disk holds isn't mounted" {
  _ = Volume.format(small.shape())
  forge(root_block, chunk_count_at, small_chunks + 1)
  expect Volume.mount() fails :disk_too_small
}

test "no call panics or hangs on a forged volume" (seed: Int) {
  set_time_limit(120s)
  var rng = random.new(seed)
  (disk, plain) = random_disk(edit rng, chunks: small_chunks, calls: 80, largest: 3000)
  for _ in 0..30 {
    var forged = copy disk
    with Device = edit forged {
      forge_at_random(edit rng)
      var volume = Volume.mount()
      _ = volume.check_all() catch :damaged_chunk(_) {}
      for _ in 0..30 {
        apply(edit volume, plain.random_call(edit rng, 3000)) catch failure {
          if failure.is_fault() { break }
        }
      }
    }
  }
}
