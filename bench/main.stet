// Times everyday calls, and shows that recovery doesn't slow down as the disk grows or fills.

import chunkfs { Volume }
import chunkfs/device { Device, SimulatedDisk, block_size }

const blocks_per_gib = (1 << 30) / block_size

fn time<E>(label: Str, work: fn() fails E) fails E {
  start = Clock.monotonic()
  work()
  Console.print("{label}: {Clock.monotonic() - start}")
}

fn add_files(edit volume: Volume, count: Int) {
  for number in 0..count {
    volume.create("/{number}")
    volume.append("/{number}", "one sled")
  }

  volume.sync()
}

fn time_recovery(gib: Size, files: Int) {
  var disk = SimulatedDisk(gib * blocks_per_gib)
  with Device = edit disk {
    var volume = Volume.format()
    add_files(edit volume, files)
    for number in [0, 3000, 6000] { volume.append("/{number}", ", gift wrapped") }
  }

  disk.crash(seed: 0)
  before = disk.blocks_read
  with Device = edit disk {
    time("recover {gib} GiB with {files} files", () => { _ = Volume.mount() })
  }

  Console.print("  {disk.blocks_read - before} blocks read")
}

fn time_small_files() {
  var volume = Volume.format()
  time("make 1,000,000 small files", () => add_files(edit volume, 1_000_000))
  volume = Volume.mount()
  time("first lookup among them after a mount", () => { _ = volume.info("/0") })
  time("read them", () => {
    for number in 0..1_000_000 { _ = volume.read("/{number}") }
  })

  time("check all of 1 TiB", () => { _ = volume.check_all() })
  time("remove them", () => {
    for number in 0..1_000_000 { volume.remove("/{number}") }
    volume.sync()
  })
}

fn time_large_files() {
  var volume = Volume.format()
  mib = List.filled(1 << 20, u8(7))
  volume.create("/large")
  time("write 2 GiB", () => {
    for _ in 0..2048 { volume.append("/large", mib) }
    volume.sync()
  })

  time("read 2 GiB", () => {
    for index in 0..2048 { _ = volume.read("/large", index * mib.size, mib.size) }
  })

  volume.create("/log")
  time("append 100 bytes and sync, 100,000 times", () => {
    for _ in 0..100_000 {
      volume.append("/log", mib[..100])
      volume.sync()
    }
  })
}

fn main() {
  for gib in [1, 1 << 10, 900 << 10] { time_recovery(gib, 10_000) }
  time_recovery(1 << 10, 1_000_000)
  with Device = SimulatedDisk(1024 * blocks_per_gib) { time_small_files() }
  with Device = SimulatedDisk(1024 * blocks_per_gib) { time_large_files() }
}
