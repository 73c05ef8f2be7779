// Crashes a volume of the largest size, with full-size chunks and more records than the cache
// holds. Then it shreds the files.

import chunkfs { Shape, Volume }
import chunkfs/device { Device, SimulatedDisk, block_size }

const files = 600_000
const large_size = 150 << 20

fn confirm(holds: Bool, what: Str) {
  if not holds { panic("expected that {what}") }
}

fn fill_and_start_a_change() {
  var volume = Volume.format()
  for name in ["orders", "samples"] { volume.make_directory("/{name}") }
  for number in 0..files {
    volume.create("/orders/{number}")
    volume.append("/orders/{number}", "order {number}")
    if number % 1000 == 0 { volume.link("/orders/{number}", "/samples/{number}") }
  }

  volume.create("/large")
  volume.write("/large", large_size - 3, "end")
  volume.sync()
  volume.append("/large", "lost")
}

// Counts the data blocks that aren't all zeros in some chunks.
fn blocks_with_bytes(chunks: [chunkfs.Chunk]) -> Int {
  shape = Shape {}
  var blocks = List.filled(shape.data_blocks * block_size, u8(0)), count = 0
  for chunk in chunks {
    start = Device.block_count() - (chunkfs.max_chunks - chunk) * shape.chunk_blocks()
    Device.read(start + shape.records, edit blocks)
    for block in blocks.chunks(block_size) { count += Int(block != [u8(0); block_size]) }
  }

  count
}

fn shred_every_file(edit volume: Volume) {
  // These chunks have the large file, and the first and the last of the orders.
  chunks = ["/moved", "/orders/0", "/orders/{files - 1}"].flat_map(path => volume.chunks_of(path))
  confirm(blocks_with_bytes(chunks) > 2000, "the files' bytes are on the disk")

  start = Clock.monotonic()
  for name in volume.list("/samples") { volume.remove("/samples/{name}") }
  for number in 0..files { volume.shred("/orders/{number}") }
  volume.shred("/moved")
  volume.sync()
  Log.line("shredding took {Clock.monotonic() - start}")
  confirm(blocks_with_bytes(chunks) == 0, "the files were wiped")
}

fn main() {
  shape = Shape {}
  var disk = SimulatedDisk(shape.disk_blocks(chunkfs.max_chunks))
  with Device = edit disk { fill_and_start_a_change() }

  disk.crash(seed: 0)
  read_before = disk.blocks_read
  var volume = with Device = edit disk { Volume.mount() }
  one_chunk = 2 + shape.records + shape.map_blocks() + 1
  confirm(disk.blocks_read - read_before == one_chunk, "one chunk and one far end were read")

  with Device = edit disk {
    // This change has to stay in the cache while it overflows, as it does because a few names
    // are looked for in every chunk.
    volume.rename("/large", "/moved")
    confirm(volume.list("/samples").size == files / 1000, "the samples survived")
    for number in 0..files {
      confirm(volume.read("/orders/{number}") == "order {number}".bytes, "file {number} survived")
    }

    volume.sync()
    volume = Volume.mount()
    confirm(volume.read("/moved", large_size - 3) == "end".bytes, "the large file ends as synced")
    confirm(volume.chunks_of("/moved").size == 3, "the large file takes three chunks")
    shred_every_file(edit volume)
  }
}
