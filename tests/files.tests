import chunkfs { Shape, Volume }
import random
import chunkfs/device { Device, SimulatedDisk, block_size }

const shape = Shape { records: 16, data_blocks: 128 }
const chunk_bytes = 128 * block_size

with Device = SimulatedDisk(shape.disk_blocks(4))

fn volume_with(paths: [Str]) -> Volume {
  var volume = Volume.format(shape)
  for path in paths { volume.create(path) }
  volume
}

fn noise(size: Size) -> List<u8> {
  var rng = random.new(size)
  rng.bytes(size)
}

test "a file reads back across blocks and chunks" {
  var volume = volume_with(["/a"])
  bytes = noise(2 * chunk_bytes + 700)
  volume.append("/a", bytes[..100])
  volume.append("/a", bytes[100..])
  volume.sync()

  volume = Volume.mount()
  expect volume.chunks_of("/a") == [0, 1, 2] and volume.info("/a") == :file(bytes.size)
  expect volume.read("/a") == bytes
  expect volume.read("/a", chunk_bytes - 3, 1100) == bytes[chunk_bytes - 3..][..1100]
  expect volume.read("/a", bytes.size + 1).is_empty()
}

test "a growing file takes its chunk's very last byte before it leaves" {
  var volume = volume_with(["/a"])
  for _ in 0..chunk_bytes / 256 { volume.append("/a", noise(256)) }
  expect volume.chunks_of("/a") == [0]
  volume.append("/a", "x")
  expect volume.chunks_of("/a") == [0, 1]
}

test "files that grow side by side fill their chunk without a continuation" {
  var volume = volume_with(["/a", "/b"])
  for _ in 0..64 {
    volume.append("/a", noise(block_size))
    volume.append("/b", noise(block_size))
  }

  expect volume.check_all().free_records == 4 * 16 - 5
}

test "a file with too many runs for one record still stays in its chunk" {
  var volume = Volume.format(Shape { records: 160, data_blocks: 80 })
  for number in 0..60 {
    volume.create("/{number}")
    volume.append("/{number}", "x")
  }

  for number in 0..60 by 2 { volume.remove("/{number}") }
  volume.create("/a")
  before = volume.check_all()
  volume.append("/a", noise(50 * block_size))
  expect volume.check_all().free_records == before.free_records - 1

  volume = Volume.mount()
  expect before.chunks == 2 and volume.chunks_of("/a") == [0]
  expect volume.read("/a") == noise(50 * block_size)
}

test "space that was freed since the last sync counts as room" {
  var volume = volume_with(["/a", "/b"])
  volume.resize("/a", chunk_bytes)
  volume.sync()
  volume.resize("/a", 0)
  volume.resize("/b", chunk_bytes)
  expect volume.chunks_of("/b") == [0]
}

test "a gap reads as zeros, whatever was there before" {
  var volume = volume_with(["/a"])
  volume.append("/a", "x".repeat(3 * chunk_bytes))
  volume.resize("/a", 2)
  volume.write("/a", 70_000, "y")
  volume.resize("/a", 70_005)
  expect volume.read("/a") == concat(["xx", List.filled(69_998, u8(0)), "y\0\0\0\0"])
}

test "a crash after a file is cut short and grown again doesn't mix the two versions" {
  var volume = volume_with(["/a"])
  volume.append("/a", "total: 100 sleds")
  volume.sync()
  volume.resize("/a", 7)
  match each(0..3) {
    0 => volume.append("/a", "99")
    1 => volume.resize("/a", 16)
    else => volume.write("/a", 9, "x")
  }

  Device.crash_keeping(_ => true)
  volume = Volume.mount()
  expect volume.read("/a").utf8_lossy() is "total: 100 sleds" | "total: "
}

test "growing a file only syncs a cut that left synced bytes in its last block" {
  var volume = volume_with(["/a"])
  volume.append("/a", noise(700))
  volume.sync()
  volume.append("/a", noise(100))
  (cut_to, size_after_crash) = each((699, 699), (700, 700), (750, 700), (block_size, 700))
  volume.resize("/a", cut_to)
  volume.append("/a", "x")
  Device.crash_keeping(_ => true)
  volume = Volume.mount()
  expect volume.read("/a") == noise(700)[..size_after_crash]
}

test "writing nothing past the end doesn't grow a file" {
  var volume = volume_with(["/a"])
  volume.write("/a", 99, "")
  expect volume.info("/a") == :file(0)
}

test "a write that doesn't fit changes nothing, and one that just fits succeeds" {
  var volume = volume_with(["/a", "/b"])
  volume.append("/a", "kept")
  volume.append("/b", "b")
  before = volume.check_all()
  expect volume.write("/a", 0, noise(4 * chunk_bytes - 511)) fails :no_space
  expect volume.write("/a", Size.largest(), "x") fails :no_space
  expect volume.resize("/a", Size.largest()) fails :no_space
  expect volume.read("/a") == "kept".bytes and volume.check_all() == before

  volume.write("/a", 0, noise(4 * chunk_bytes - 512))
  expect volume.check_all().free_blocks == 0
}

test "a file isn't a directory" {
  var volume = volume_with(["/a"])
  expect volume.read("/") fails :is_a_directory
  expect volume.append("/", "") fails :is_a_directory
  expect volume.list("/a") fails :not_a_directory
  expect volume.create("/a/b") fails :not_a_directory
  expect volume.info("/") == :directory
}
