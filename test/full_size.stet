// Crashes a volume of the largest size, with full-size chunks and more records than the cache
// holds.

import chunkfs { Shape, Volume }
import chunkfs/device { Device, SimulatedDisk }

const files = 600_000
const large_size = 150 << 20

fn confirm(holds: Bool, what: Str) {
  if not holds { panic("expected that {what}") }
}

fn fill_and_start_a_change() {
  var volume = Volume.format()
  for name in ["orders", "samples"] { volume.make_directory("/{name}") }
  for number in 0..files {
    volume.create("/orders/{number}")
    volume.append("/orders/{number}", "order {number}")
    if number % 1000 == 0 { volume.link("/orders/{number}", "/samples/{number}") }
  }

  volume.create("/large")
  volume.write("/large", large_size - 3, "end")
  volume.sync()
  volume.append("/large", "lost")
}

fn main() {
  shape = Shape {}
  var disk = SimulatedDisk(shape.disk_blocks(chunkfs.max_chunks))
  with Device = edit disk { fill_and_start_a_change() }

  disk.crash(seed: 0)
  read_before = disk.blocks_read
  var volume = with Device = edit disk { Volume.mount() }
  one_chunk = 2 + shape.records + shape.map_blocks() + 1
  confirm(disk.blocks_read - read_before == one_chunk, "one chunk and one far end were read")

  with Device = edit disk {
    // This change has to stay in the cache while it overflows, as it does because a few names
    // are looked for in every chunk.
    volume.rename("/large", "/moved")
    confirm(volume.list("/samples").size == files / 1000, "the samples survived")
    for number in 0..files {
      confirm(volume.read("/orders/{number}") == "order {number}".bytes, "file {number} survived")
    }

    volume.sync()
    volume = Volume.mount()
    confirm(volume.read("/moved", large_size - 3) == "end".bytes, "the large file ends as synced")
    confirm(volume.chunks_of("/moved").size == 3, "the large file takes three chunks")
  }
}
