// Random calls with many shreds, and a crash at every write. Just before its shred, a file is
// filled with a byte of its own, which shows wherever a block of it is left.

import chunkfs { Volume }
import random { Rng }
import chunkfs/device { Device, SimulatedDisk }
import ./kit/format { commits, read_block, small, small_chunks }
import ./kit/model { Call, Model, apply, picture_of }
import ./kit/watched_disk { WatchedDisk }

// No other call writes a byte this large.
const first_secret = 128

fn secrets_on(edit disk: SimulatedDisk) -> Set<u8> {
  var found = Set<u8>()
  for chunk in 0..small_chunks {
    for place in small.records..small.records + small.data_blocks {
      found.extend(
        read_block(edit disk, small.block(chunk, place)).filter(byte => byte >= first_secret)
      )
    }
  }

  found
}

// `shredded` has the secret of each file that has been shredded.
type Trial {
  watched: WatchedDisk,
  volume: Volume,
  plain: Model = Model(),
  shredded: Set<u8> = Set(),
}

// Makes a call, and returns whether it was accepted. A commit comes before the call's own change.
fn Trial.call(edit self, call: Call, edit rng: Rng) -> Bool {
  commits_before = commits(edit @watched.disk)
  is_accepted = with Device = edit @watched {
    apply(edit @volume, call)
    true
  } catch failure {
    expect not failure.is_fault()
    false
  }

  var moments = @watched.moments.take()
  for edit moment in moments {
    moment.crash(rng.below(1 << 30))
    if commits(edit moment) == commits_before { continue }
    with Device = edit moment { _ = Volume.mount() }
    moment.crash_keeping(_ => false)
    expect not secrets_on(edit moment).has_any(@shredded)
  }

  if call is :sync or commits(edit @watched.disk) > commits_before {
    var crashed = copy @watched.disk
    crashed.crash_keeping(_ => false)
    expect not secrets_on(edit crashed).has_any(@shredded)
  }

  if is_accepted { @plain.apply(call) }
  is_accepted
}

test "once a shred is committed, none of the file is left, and every other file is whole" (
  seed: Int,
) {
  set_time_limit(300s)
  var rng = random.new(seed), watched = WatchedDisk { disk: small.new_disk(small_chunks) }
  volume = with Device = edit watched.disk { Volume.format(small.shape()) }
  var trial = Trial { watched, volume }
  trial.volume.sync_after_chunks = 2 + rng.below(12)
  for step in 0..100 {
    call: Call = match trial.plain.random_call(edit rng, 8000) {
      :write(path, offset, bytes) => :write(path, offset, bytes.map(byte => byte % first_secret))
      :append(path, bytes) => :append(path, bytes.map(byte => byte % first_secret))
      other => other
    }

    _ = trial.call(call, edit rng)
    if rng.chance(0.2)
        and rng.choice(trial.plain.nodes.keys()) is some(path)
        and trial.plain.nodes[path] is :file(id) {
      secret = u8(first_secret + step)
      filling = List.filled(trial.plain.contents[id].size, secret)
      expect trial.call(:write(path, 0, filling), edit rng)
      if trial.call(:shred(path), edit rng) { trial.shredded.add(secret) }
    }
  }

  expect trial.call(:sync, edit rng)
  with Device = edit trial.watched.disk {
    var mounted = Volume.mount()
    expect picture_of(edit mounted) == trial.plain.picture()
    _ = mounted.check_all()
  }
}
