// Volumes that random calls have made, each with the model of what's on it.

import chunkfs { Volume }
import random { Rng }
import chunkfs/device { Device, SimulatedDisk }
import ./format { Geometry, commits, small, small_chunks }
import ./model { Call, Model, apply }
import ./watched_disk { WatchedDisk }

// Formats the Device that's in use, makes some calls, and syncs. `next_call` is given the model and
// the number of the call.
fn format_and_call(
  geometry: Geometry,
  calls: Size,
  next_call: fn(Model, Size) -> Call,
) -> (Volume, Model) {
  var volume = Volume.format(geometry.shape()), plain = Model()
  for step in 0..calls {
    call = next_call(plain, step)
    apply(edit volume, call) catch _ { continue }
    plain.apply(call)
  }

  volume.sync()
  (volume, plain)
}

// Does the same on a new disk.
pub fn disk_after_calls(
  geometry: Geometry,
  chunks: Size,
  calls: Size,
  next_call: fn(Model, Size) -> Call,
) -> (SimulatedDisk, Model) {
  var disk = geometry.new_disk(chunks)
  (_, plain) = with Device = edit disk { format_and_call(geometry, calls, next_call) }
  (disk, plain)
}

// Returns a synced disk of small chunks. No call's size or offset is over `largest`.
pub fn random_disk(
  edit rng: Rng,
  chunks: Size,
  calls: Size,
  largest: Size,
) -> (SimulatedDisk, Model) {
  disk_after_calls(small, chunks, calls, (plain, _) => plain.random_call(edit rng, largest))
}

// Returns a synced disk whose files have many names and parts.
pub fn tangled_disk(edit rng: Rng) -> (SimulatedDisk, Model) {
  calls = 20 + rng.below(100)
  disk_after_calls(small, small_chunks, calls, (plain, _) => {
    call = plain.random_call(edit rng, 7000)
    if call is :rename(from, to) and rng.chance(0.6) { :link(from, to) } else { call }
  })
}

// A synced disk, its model, and each moment from then until the next commit.
pub data Story { synced: SimulatedDisk, plain: Model, moments: List<SimulatedDisk> }

pub fn random_story(edit rng: Rng) -> Story {
  var watched = WatchedDisk { disk: small.new_disk(small_chunks) }
  calls = 20 + rng.below(80)
  var (volume, plain) = with Device = edit watched.disk {
    format_and_call(small, calls, (model, _) => model.random_call(edit rng, 3000))
  }

  var synced = copy watched.disk
  with Device = edit watched {
    for _ in 0..8 {
      // A crash may keep what's overwritten in place.
      call = plain.random_call(edit rng, 3000)
      if call is :write(_, _, _) | :sync { continue }
      apply(edit volume, call) catch failure { expect not failure.is_fault() }
    }

    volume.sync()
  }

  var moments: List<SimulatedDisk> = [synced]
  for edit moment in watched.moments {
    if commits(edit moment) == commits(edit synced) { moments.push(moment) }
  }

  Story { synced, plain, moments }
}

// Most of these crashes are late in the sync, when records and maps are being written.
pub fn Story.random_crash(self, edit rng: Rng) -> SimulatedDisk {
  var disk = copy @moments[@moments.size - 1 - rng.below(1 + rng.below(@moments.size))]
  disk.crash(rng.below(1 << 30))
  disk
}
