// Times each kind of work that can reach many chunks, which has to take time in proportion to them.

import chunkfs { Problem, Shape, Volume }
import chunkfs/device { Device, SimulatedDisk, block_size }

const shape = Shape { records: 4, data_blocks: 1 }

// Both counts fill several blocks of flags. Work that's in proportion takes 16 times as long for
// the larger, and work that goes by the square takes 256 times as long.
const few = 8000
const many = 16 * few
const most_slowdown = 80

type Times = Map<Text, Duration>

fn time(edit times: Times, label: Str, work: fn() fails Problem) {
  start = Clock.monotonic()
  work()
  times[label] = Clock.monotonic() - start
}

fn time_one_file(edit times: Times, chunks: Size) {
  bytes = List.filled(chunks * block_size, u8(7))
  var volume = Volume.format(shape)
  volume.create("/a")
  time(edit times, "growing", () => volume.resize("/a", bytes.size))
  time(edit times, "syncing", () => volume.sync())
  time(edit times, "overwriting", () => volume.write("/a", 0, bytes))
  time(edit times, "recovering", () => { volume = Volume.mount() })
  time(edit times, "reading", () => { _ = volume.read("/a") })
  time(edit times, "shrinking", () => volume.resize("/a", 1))
  time(edit times, "reusing the space", () => volume.append("/a", bytes[1..]))
  time(edit times, "removing", () => volume.remove("/a"))

  volume.create("/b")
  volume.append("/b", bytes)
  volume.sync()
  time(edit times, "shredding", () => volume.shred("/b"))
  time(edit times, "wiping", () => volume.sync())
}

fn time_many_calls(edit times: Times, chunks: Size) {
  var volume = Volume.format(shape)
  volume.sync_after_chunks = Size.largest()
  volume.create("/a")
  time(edit times, "appending with no sync", () => {
    for _ in 0..chunks { volume.append("/a", [u8(7); block_size]) }
  })

  time(edit times, "creating with no sync", () => {
    for number in 1..chunks { volume.create("/{number}") }
  })

  time(edit times, "small syncs after a large one", () => {
    for _ in 0..chunks {
      volume.write("/a", 0, "x")
      volume.sync()
    }
  })

  for number in 1..chunks { volume.append("/{number}", "x") }
  volume.sync()
  time(edit times, "shredding with no sync", () => {
    for number in 1..chunks / 2 { volume.shred("/{number}") }
  })

  time(edit times, "small wipes after a large one", () => {
    for number in chunks / 2..chunks {
      volume.shred("/{number}")
      volume.sync()
    }
  })
}

// Each directory is given files in turn, until as many creates have been refused.
fn fill(directories: Size) {
  var volume = Volume.format(shape), number = 0, refusals = 0
  for directory in 0..directories { volume.make_directory("/{directory}") }
  while refusals < directories {
    volume.create("/{number % directories}/{number}") catch :no_space { refusals += 1 }
    number += 1
  }
}

fn time_all(chunks: Size) -> Times {
  var times = Times()
  with Device = SimulatedDisk(shape.disk_blocks(chunks)) { time_one_file(edit times, chunks) }
  with Device = SimulatedDisk(shape.disk_blocks(2 * chunks)) { time_many_calls(edit times, chunks) }
  with Device = SimulatedDisk(shape.disk_blocks(chunks)) {
    time(edit times, "filling one directory", () => fill(1))
    time(edit times, "filling two directories", () => fill(2))
    time(edit times, "filling many directories", () => fill(chunks / 8))
  }

  times
}

fn main() {
  // A busy machine may hold up any one run, so each kind of work only has to pass once.
  var passed = Set<Text>()
  for _ in 0..3 {
    (short, long) = (time_all(few), time_all(many))
    for label, taken in long {
      if taken <= short[label] * most_slowdown {
        passed.add(label)
      } else {
        Log.line("{label}: {few} chunks took {short[label]}, and {many} took {taken}")
      }
    }

    if passed.size == long.size { return }
  }

  panic("expected each time to be in proportion to the chunks")
}
