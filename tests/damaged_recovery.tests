// A crash on a volume that also has damage inside a chunk.

import chunkfs { ChunkCount, Shape, Volume }
import chunkfs/device { Device, SimulatedDisk, block_size }

const shape = Shape { records: 16, data_blocks: 100 }
const front_blocks = 2

with Device = new_disk(4)

fn new_disk(chunks: ChunkCount) -> SimulatedDisk { SimulatedDisk(shape.disk_blocks(chunks)) }

// Flips one bit of a slot, in a way that outlasts a crash.
fn flip(chunk: Size, slot: Size) {
  number = front_blocks + chunk * shape.chunk_blocks() + slot
  var block = [u8(0); block_size]
  Device.read(number, edit block)
  block[100] ^= 1
  Device.write(number, block)
  Device.flush()
}

fn blocks_of(letter: Str, count: Size) -> List<u8> {
  letter.repeat(count * block_size).into_bytes()
}

// Slots 0 to 4 of chunk 0 are then in use.
fn keep_one_sled() -> Volume {
  var volume = Volume.format(shape)
  volume.make_directory("/keep")
  volume.create("/keep/a")
  volume.append("/keep/a", "one sled")
  volume.sync()
  volume.append("/keep/a", ", two")
  volume
}

test "a rotted unused slot and a crash don't stop a mount" {
  _ = keep_one_sled()
  flip(0, 15)
  Device.crash(0)

  before = Device.blocks_read
  var volume = Volume.mount()
  expect Device.blocks_read - before == 19
  expect volume.recovery.dirty_chunks == [0]
  expect volume.read("/keep/a") == "one sled".bytes

  volume.append("/keep/a", ", three")
  volume.sync()
  volume = Volume.mount()
  expect volume.read("/keep/a") == "one sled, three".bytes
  expect volume.check_all() fails :damaged_chunk(0)
}

test "a rotted far end and a crash don't stop a mount, and its chunk isn't written" {
  var volume = Volume.format(shape)
  for path in ["/big", "/log"] { volume.create(path) }
  volume.append("/log", "a")
  volume.append("/big", blocks_of("B", 150))
  volume.sync()
  volume.append("/log", "b")
  flip(1, 0)
  Device.crash(0)

  written = Device.blocks_written
  volume = Volume.mount()
  expect Device.blocks_written - written == 1  // That's the root block.
  expect volume.recovery.dirty_chunks == [0]
  expect volume.read("/log") == "a".bytes
  expect volume.read("/big") fails :damaged_chunk(1)
}
