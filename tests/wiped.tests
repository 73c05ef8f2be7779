// Blocks that have been wiped to zeros, which is also what a block holds until it's first written.

import chunkfs { Problem, Shape, Volume }
import random
import chunkfs/device { Device, SimulatedDisk, block_size }
import ./model { Model, apply, picture_of }

// The map takes three blocks, and only the first has the bits of the records.
const shape = Shape { records: 16, data_blocks: 9000 }
const front_blocks = 2
const map_start = front_blocks + shape.mapped_blocks()

with Device = SimulatedDisk(shape.disk_blocks(2))

fn wipe(first: Size, count: Size = 1) {
  Device.write(first, List.filled(count * block_size, u8(0)))
}

fn format_with_files(blocks_in_full: Size) {
  var volume = Volume.format(shape)
  for path in ["/full", "/other"] { volume.create(path) }
  volume.append("/full", "f".repeat(blocks_in_full * block_size))
  volume.sync()
}

test "a wiped block of a free map doesn't get a file's bytes overwritten" {
  format_with_files(8500)
  wipe(map_start + each(0..3))

  var volume = Volume.mount()
  expect volume.append("/other", "x") fails :damaged_chunk(0)
}

test "a wiped free map doesn't hide a directory's names" {
  format_with_files(1)
  wipe(map_start, each(1, 3))

  var volume = Volume.mount()
  expect volume.list("/") fails :damaged_chunk(0)
  expect volume.read("/full") fails :damaged_chunk(0)
}

test "a blank block of a map is accepted if the records agree, and is checked only until a sync" {
  format_with_files(1)
  wipe(map_start + 1, 2)  // An earlier version of the package left its disks like this.

  var reads = List<Int>()
  for _ in 0..2 {
    var volume = Volume.mount()
    before = Device.blocks_read
    expect volume.list("/") == ["full", "other"]
    reads.push(Device.blocks_read - before)
    volume.append("/other", "x")
    volume.sync()
  }

  expect reads[0] - reads[1] == shape.records
}

test "recovery rebuilds a wiped map in a dirty chunk" {
  format_with_files(1)
  var volume = Volume.mount()
  volume.append("/other", "lost")
  wipe(map_start)

  volume = Volume.mount()
  volume.append("/other", "x")
  expect volume.read("/full") == "f".repeat(block_size).bytes and volume.read("/other") == "x".bytes
}

test "a link into a wiped chunk doesn't lead to a file that's made there later" {
  small = Shape { records: 8, data_blocks: 4 }
  with Device = SimulatedDisk(small.disk_blocks(3)) {
    var volume = Volume.format(small)
    for path in ["/p", "/q"] { volume.make_directory(path) }
    for path in ["/f", "/p/a"] { volume.create(path) }
    for number in 0..5 { volume.link("/p/a", "/p/{number}") }
    volume.link("/p/a", "/far")  // The file's chunk is full, so this name is in another.
    volume.sync()
    expect volume.chunks_of("/far") == [1]
    wipe(front_blocks + small.chunk_blocks(), small.chunk_blocks())

    volume = Volume.mount()
    for number in 0..4 {
      volume.create("/q/{number}")
      volume.append("/q/{number}", "secret")
    }

    expect volume.read("/far") fails :damaged_chunk(1)
    expect volume.write("/far", 0, "x") fails :damaged_chunk(1)
  }
}

// Makes random calls until one reports damage. Until then, the volume has to agree with the model.
fn carry_on(take plain: Model, seed: Int) fails Problem {
  var rng = random.new(seed), volume = Volume.mount()
  for _ in 0..15 {
    call = plain.random_call(edit rng, 2000)
    var changed = copy plain
    changed.apply(call) catch _ { continue }
    apply(edit volume, call) catch :no_space { continue }
    plain = changed
  }

  found = picture_of(edit volume)
  expect found == plain.picture()
}

test "wiping any one record or free map is either reported or harmless" (seed: Int) {
  set_time_limit(120s)
  small = Shape { records: 8, data_blocks: 6 }
  var rng = random.new(seed), plain = Model(), disk = SimulatedDisk(small.disk_blocks(4))
  with Device = edit disk {
    var volume = Volume.format(small)
    for _ in 0..40 {
      call = plain.random_call(edit rng, 2000)
      apply(edit volume, call) catch _ { continue }
      plain.apply(call)
    }

    volume.sync()
  }

  for chunk in 0..4 {
    for block in 0..small.chunk_blocks() {
      if small.records <= block < small.mapped_blocks() { continue }
      var wiped = copy disk
      with Device = edit wiped {
        wipe(front_blocks + chunk * small.chunk_blocks() + block)
        carry_on(plain, seed) catch :damaged_chunk(_) {}
      }
    }
  }
}
