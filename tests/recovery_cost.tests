import chunkfs { ChunkCount, Shape, Volume }
import chunkfs/device { Device, SimulatedDisk, block_size }

const shape = Shape { records: 8, data_blocks: 4 }
const chunk_bytes = 4 * block_size

test "recovery reads the same few blocks, whatever the size of the disk or the file" {
  chunk_count: ChunkCount = each(5001, 15_000_000)
  full_chunks = each(1, 5000)
  with Device = SimulatedDisk(shape.disk_blocks(chunk_count)) {
    var volume = Volume.format(shape)
    volume.create("/log")
    volume.resize("/log", full_chunks * chunk_bytes + 1)
    volume.sync()
    volume.append("/log", "lost")
    Device.crash(0)

    before = Device.blocks_read
    volume = Volume.mount()
    expect volume.recovery.dirty_chunks == [full_chunks] and volume.recovery.far_ends_read == 1

    // These are the root block, a block of flags, the chunk's records, its map and the far end.
    expect Device.blocks_read - before == 1 + 1 + 8 + 1 + 1
  }
}

test "mounting a clean volume reads one block"
    with Device = SimulatedDisk(shape.disk_blocks(9999)) {
  _ = Volume.format(shape)
  (read, written) = (Device.blocks_read, Device.blocks_written)
  _ = Volume.mount()
  expect Device.blocks_read == read + 1 and Device.blocks_written == written
}

test "a program that never syncs still leaves few dirty chunks" {
  with Device = SimulatedDisk(shape.disk_blocks(100)) {
    var volume = Volume.format(shape)
    volume.create("/log")
    appends = each(15, 16, 17, 99)
    for _ in 0..appends { volume.append("/log", "x".repeat(chunk_bytes)) }
    Device.crash(0)

    volume = Volume.mount()
    expect 1 <= volume.recovery.dirty_chunks.size <= 16
  }
}
