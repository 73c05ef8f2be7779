// Repairs of files that have lost nothing but names.

import chunkfs { Repair, Volume }
import chunkfs/device { Device }
import ./repair_kit { checked_repair, flip, new_disk, shape, wipe }

// The file's names are /f, /d/a, /b and /d/c, in that order. Those in /d are in chunk 1, and the
// others are in chunk 0 with its head. /b is then dropped, and /x takes its slot.
test "a file keeps its bytes when two of its other names are lost" with Device = new_disk(20) {
  var volume = Volume.format(shape)
  volume.create("/f")
  volume.append("/f", "one sled")
  for number in 0..=4 { volume.create("/{number}") }
  volume.make_directory("/d")
  volume.link("/0", "/x")
  volume.link("/f", "/d/a")
  volume.remove("/x")
  for path in ["/b", "/d/c"] { volume.link("/f", path) }
  volume.sync()
  volume.append("/0", "lost")
  Device.crash(0)
  wipe(0, 15)

  volume = Volume.mount()
  volume.link("/0", "/x")
  volume.sync()
  flip(1, 2)
  volume = Volume.mount()
  expect volume.read("/f") == "one sled".bytes

  expect checked_repair(edit volume) == Repair { damaged_chunks: [0, 1] }
  for path in ["/f", "/d/a"] { expect volume.read(path) == "one sled".bytes }
  volume.append("/x", "two skis")
  expect volume.read("/0") == "two skis".bytes
}
