import chunkfs { Shape, Volume }
import chunkfs/device { Device, SimulatedDisk }

const shape = Shape { records: 16, data_blocks: 16 }

with Device = SimulatedDisk(shape.disk_blocks(10))

test "directories are still there after a sync and a mount" {
  var volume = Volume.format(shape)
  longest = "x".repeat(chunkfs.max_name_size)
  for path in ["/b", "/a", "/a/{longest}"] { volume.make_directory(path) }
  volume.sync()

  volume = Volume.mount()
  expect volume.recovery.dirty_chunks.is_empty()
  expect volume.list("/") == ["a", "b"] and volume.list("/a") == [longest]
  expect volume.check_all().crossings == 0
}

test "a directory needs a free name in a directory that exists" {
  var volume = Volume.format(shape)
  volume.make_directory("/a")
  expect volume.make_directory(each("/", "/a")) fails :already_exists
  expect volume.make_directory("/b/c") fails :not_found
  expect volume.list("/b") fails :not_found
}

test "a large directory crosses once for each chunk, and not for each name" {
  var volume = Volume.format(shape)
  for number in 0..28 { volume.make_directory("/{number}") }
  expect volume.check_all().crossings == 3

  volume = Volume.mount()
  expect volume.list("/").size == 28
}

test "a volume that a fault has stopped refuses every call" {
  var volume = Volume.format(shape)
  volume.make_directory("/a")
  Device.cut_power_after(5)
  expect volume.sync() fails :device_failed

  Device.crash_keeping(_ => true)
  expect volume.list("/") fails :needs_mount
  expect volume.sync() fails :needs_mount
  expect volume.make_directory("/b") fails :needs_mount

  volume = Volume.mount()
  expect volume.recovery.dirty_chunks == [0] and volume.list("/").is_empty()
}

test "a new directory is empty, whatever had its slot when the chunk was searched" {
  var volume = Volume.format(shape)
  for path in ["/a", "/a/b", "/a/c"] { volume.make_directory(path) }
  volume.sync()

  volume = Volume.mount()
  for path in ["/a/b", "/a/c", "/a"] { volume.remove(path) }
  volume.create("/file")
  if each(false, true) { volume.link("/file", "/shifts the slots") }
  for path in ["/x", "/y", "/z"] { volume.make_directory(path) }
  expect volume.list(each("/x", "/y", "/z")).is_empty()
}
