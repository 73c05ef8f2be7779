// Blocks that have been wiped to zeros, which is also what a block holds until it's first written.

import chunkfs { Problem, Volume }
import random { Rng }
import chunkfs/device { Device, SimulatedDisk, block_size }
import ./kit/format { Geometry, small }
import ./kit/harm { wipe, wipe_chunk }
import ./kit/model { Model, apply, picture_of }
import ./kit/random_volumes { disk_after_calls, random_disk }
import ./kit/samples { fill_with_strangers }

// The map takes three blocks, and only the first has the bits of the records.
const large = Geometry { records: 16, data_blocks: 9000 }
const map_start = large.map_block(0)

with Device = large.new_disk(2)

fn format_with_files(blocks_in_full: Size) {
  var volume = Volume.format(large.shape())
  for path in ["/full", "/other"] { volume.create(path) }
  volume.append("/full", "f".repeat(blocks_in_full * block_size))
  volume.sync()
}

test "a wiped block of a free map doesn't get a file's bytes overwritten" {
  format_with_files(8500)
  wipe(map_start + each(0..3))

  var volume = Volume.mount()
  expect volume.append("/other", "x") fails :damaged_chunk(0)
}

test "a wiped free map doesn't hide a directory's names" {
  format_with_files(1)
  wipe(map_start, each(1, 3))

  var volume = Volume.mount()
  expect volume.list("/") fails :damaged_chunk(0)
  expect volume.read("/full") fails :damaged_chunk(0)
}

test "a blank block of a map is accepted if the records agree, and is checked only until a sync" {
  format_with_files(1)
  wipe(map_start + 1, 2)  // An earlier version of the package left its disks like this.

  var reads = List<Int>()
  for _ in 0..2 {
    var volume = Volume.mount()
    before = Device.blocks_read
    expect volume.list("/") == ["full", "other"]
    reads.push(Device.blocks_read - before)
    volume.append("/other", "x")
    volume.sync()
  }

  expect reads[0] - reads[1] == large.records
}

test "recovery rebuilds a wiped map in a dirty chunk" {
  format_with_files(1)
  var volume = Volume.mount()
  volume.append("/other", "lost")
  wipe(map_start)

  volume = Volume.mount()
  expect volume.recovery.damaged_chunks == [0]
  volume.append("/other", "x")
  expect volume.read("/full") == "f".repeat(block_size).bytes and volume.read("/other") == "x".bytes
}

test "a rotted unused slot doesn't spoil a map that an earlier version left with blank blocks" {
  format_with_files(1)
  wipe(map_start + 1, 2)
  var volume = Volume.mount()
  volume.append("/other", "lost")
  Device.write(large.block(0, 15), [u8(0xee); block_size])

  volume = Volume.mount()
  volume.append("/other", "x")
  expect volume.list("/") == ["full", "other"] and volume.chunks_of("/other") == [0]
}

test "a crash doesn't lock up the files in a wiped chunk that's used again" {
  tiny = Geometry { records: 8, data_blocks: 4 }
  with Device = tiny.new_disk(2) {
    var volume = Volume.format(tiny.shape())
    for path in ["/a", "/b", "/c"] { volume.create(path) }
    volume.resize("/a", 4 * block_size)
    for path in ["/b", "/c"] { volume.append(path, "x") }  // They go on in slots 0 and 1.
    volume.sync()
    wipe_chunk(tiny, 1)

    volume = Volume.mount()
    volume.append("/a", "y")
    volume.sync()
    for offset in [0, 4 * block_size] { volume.write("/a", offset, "z") }

    // /c still points to slot 1, which is blank.
    volume = Volume.mount()
    expect volume.recovery.dirty_chunks == [0, 1]
    volume.create("/d")
    volume.sync()
    volume = Volume.mount()
    expect volume.list("/") == ["a", "b", "c", "d"] and volume.chunks_of("/d") == [1]
    expect volume.read("/c") fails :damaged_chunk(1)
  }
}

test "a link into a wiped chunk doesn't lead to a file that's made there later" {
  tiny = Geometry { records: 8, data_blocks: 4 }
  with Device = tiny.new_disk(3) {
    var volume = Volume.format(tiny.shape())
    for path in ["/p", "/q"] { volume.make_directory(path) }
    for path in ["/f", "/p/a"] { volume.create(path) }
    for number in 0..5 { volume.link("/p/a", "/p/{number}") }
    volume.link("/p/a", "/far")  // The file's chunk is full, so this name is in another.
    volume.sync()
    expect volume.chunks_of("/far") == [1]
    wipe_chunk(tiny, 1)

    volume = Volume.mount()
    for number in 0..4 {
      volume.create("/q/{number}")
      volume.append("/q/{number}", "secret")
    }

    expect volume.read("/far") fails :damaged_chunk(1)
    expect volume.write("/far", 0, "x") fails :damaged_chunk(1)
  }
}

// Makes random calls until one reports damage. Until then, the volume has to agree with the model.
fn carry_on(take plain: Model, seed: Int) fails Problem {
  var rng = random.new(seed), volume = Volume.mount()
  for _ in 0..15 {
    call = plain.random_call(edit rng, 2000)
    var changed = copy plain
    changed.apply(call) catch _ { continue }
    apply(edit volume, call) catch :no_space { continue }
    plain = changed
  }

  found = picture_of(edit volume)
  expect found == plain.picture()
}

test "wiping any one record or free map is either reported or harmless" (seed: Int) {
  set_time_limit(120s)
  var rng = random.new(seed)
  (disk, plain) = random_disk(edit rng, chunks: 4, calls: 40, largest: 2000)
  for chunk in 0..4 {
    for block in 0..small.chunk_blocks() {
      if small.records <= block < small.map_place() { continue }
      var wiped = copy disk
      with Device = edit wiped {
        wipe(small.block(chunk, block))
        carry_on(plain, seed) catch :damaged_chunk(_) {}
      }
    }
  }
}

// Returns a synced disk where many names aren't in their files' chunks, and the model of it.
fn disk_with_far_names(tiny: Geometry, edit rng: Rng) -> (SimulatedDisk, Model) {
  disk_after_calls(tiny, chunks: 8, calls: 60, next_call: (plain, step) => {
    if step < 40 { return plain.random_call(edit rng, 600) }

    known = rng.choice(plain.nodes.keys()) else ""
    if step % 2 == 0 { :link(known, "/far {step}") } else { :rename(known, "/far {step}") }
  })
}

// Expects a path to lead to a directory, or to a file's bytes, as it does in the model.
fn expect_unchanged(edit volume: Volume, plain: Model, path: Str) fails Problem {
  info = volume.info("{path}/")
  if plain.nodes[path] is :file(id) {
    expect info == :file(plain.contents[id].size)
    bytes = volume.read(path)
    expect bytes == plain.contents[id]
  } else {
    expect info == :directory
  }
}

test "a path leads where it did or reports damage, once a wiped chunk is used again" (seed: Int) {
  set_time_limit(120s)
  var rng = random.new(seed)
  tiny = Geometry { records: 4 + rng.below(5), data_blocks: 8 }
  (disk, plain) = disk_with_far_names(tiny, edit rng)
  for chunk in 1..8 {
    var wiped = copy disk
    with Device = edit wiped {
      wipe_chunk(tiny, chunk)
      for path, node in plain.nodes {
        if node == :directory {
          fill_with_strangers(path) catch :damaged_chunk(_) | :no_space {}
        }
      }

      var volume = Volume.mount()
      for path, _ in plain.nodes {
        expect_unchanged(edit volume, plain, path) catch :damaged_chunk(_) {}
      }
    }
  }
}
