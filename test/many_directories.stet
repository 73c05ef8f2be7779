// Uses each directory of a large volume for the first time after a mount. They all reach the same
// 4,191 chunks, which have to be searched only once.

import chunkfs { Volume }
import chunkfs/device { Device, SimulatedDisk, block_size }

const stores = 100
const files = 7_300_000
const most_blocks = 30_000_000

fn fill() {
  var volume = Volume.format()
  for store in 0..stores { volume.make_directory("/store{store}") }
  for number in 0..files { volume.create("/store{number % stores}/{number}") }
  volume.sync()
}

fn main() {
  var disk = SimulatedDisk((1 << 40) / block_size)
  with Device = edit disk { fill() }

  var volume = with Device = edit disk { Volume.mount() }
  (read_before, start) = (disk.blocks_read, Clock.monotonic())
  with Device = edit disk {
    for store in 0..stores { volume.create("/store{store}/new") }
  }

  blocks = disk.blocks_read - read_before
  Log.line("the creates read {blocks} blocks in {Clock.monotonic() - start}")
  if blocks > most_blocks { panic("expected at most {most_blocks} blocks to be read") }
}
