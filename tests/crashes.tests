import chunkfs { Volume }
import random { Rng }
import chunkfs/device { Device, SimulatedDisk }
import ./kit/format { commits, small, small_chunks }
import ./kit/model { Call, Model, Picture, apply, picture_of }
import ./kit/watched_disk { WatchedDisk, recover_watching_reads }

// Crashes a disk, and often its recovery too. Returns what's on it once every chunk has been
// checked.
fn crash_and_recover(edit disk: SimulatedDisk, edit rng: Rng) -> Picture {
  loop {
    disk.crash(rng.below(1 << 30))
    moments = recover_watching_reads(edit disk)
    if rng.chance(0.5) { break }
    disk = rng.choice(moments) else break
  }

  with Device = edit disk {
    var volume = Volume.mount()
    expect volume.recovery.dirty_chunks.is_empty()
    _ = volume.check_all()
    picture_of(edit volume)
  }
}

// Returns each value that a byte of a file has had, from the commit until it was first cut off.
fn values_in_place(history: [Model], id: Int, at: Size) -> List<u8> {
  var values = List<u8>()
  for state in history { values.push(state.contents[id].get(at) else break) }
  values
}

// `history` begins with what was committed. A byte may differ from that only if it has been
// overwritten since.
fn expect_committed(found: Picture, history: [Model]) {
  committed = history[0]
  expect Set.of(found.keys()) == Set.of(committed.nodes.keys())
  for path, node in committed.nodes {
    expect (found[path] is none) == (node == :directory)
    :file(id) = node else continue
    bytes = found[path] else continue
    if bytes == committed.contents[id] { continue }

    expect bytes.size == committed.contents[id].size
    for at, byte in bytes { expect values_in_place(history, id, at).has(byte) }
  }
}

fn is_accepted(edit volume: Volume, call: Call) -> Bool {
  apply(edit volume, call) catch failure {
    expect not failure.is_fault()
    return false
  }

  true
}

fn crash_after_each_write(seed: Int, calls: Size, next_call: fn(Model, edit Rng) -> Call) {
  var rng = random.new(seed), plain = Model(), history: List<Model> = [Model()]
  var watched = WatchedDisk { disk: small.new_disk(small_chunks) }
  var volume = with Device = edit watched { Volume.format(small.shape()) }
  volume.sync_after_chunks = 2 + rng.below(8)
  watched.moments.clear()

  for _ in 0..calls {
    commits_before = commits(edit watched.disk)
    before = copy plain
    call = next_call(plain, edit rng)
    with Device = edit watched {
      if is_accepted(edit volume, call) { plain.apply(call) }
    }

    history.push(plain)

    // A call that commits does so before it changes anything.
    for edit moment in watched.moments {
      moment.crash(rng.below(1 << 30))
      has_committed = commits(edit moment) > commits_before
      found = crash_and_recover(edit moment, edit rng)
      expect_committed(found, if has_committed { history.last_items(2) } else { history[..] })
    }

    watched.moments.clear()
    if call is :sync or commits(edit watched.disk) > commits_before { history = [before, plain] }
    var idle = copy watched.disk
    expect_committed(crash_and_recover(edit idle, edit rng), history)
  }
}

test "a crash after any write leaves the volume as it was at the last commit" (seed: Int) {
  set_time_limit(300s)
  crash_after_each_write(seed, 120, (plain, edit rng) => plain.random_call(edit rng, 4000))
}

test "a crash only changes the synced bytes that were overwritten" (seed: Int) {
  set_time_limit(300s)
  crash_after_each_write(seed, 40, (plain, edit rng) => {
    path = "/{rng.below(2)}"
    if plain.nodes.has(path) { model.random_edit(edit rng, path, 4000) } else { :create(path) }
  })
}

test "a crash while formatting leaves no volume, or an empty one" (seed: Int) {
  var watched = WatchedDisk { disk: small.new_disk(small_chunks) }
  with Device = edit watched { _ = Volume.format(small.shape()) }
  for edit moment in watched.moments {
    moment.crash(seed)
    with Device = edit moment {
      var volume = Volume.mount() catch :not_formatted { continue }
      expect volume.list("/").is_empty() and volume.check_all().crossings == 0
    }
  }
}

test "a mount after a failed flush doesn't trust what that left unflushed" {
  var rng = random.new(each(0..40)), watched = WatchedDisk { disk: small.new_disk(small_chunks) }
  with Device = edit watched {
    var volume = Volume.format(small.shape())
    volume.create("/long")
    volume.resize("/long", 4000)  // Its end is in chunk 1.
    volume.sync()
  }

  watched.moments.clear()
  with Device = edit watched {
    var volume = Volume.mount()
    Device.failing_flush = Device.flushes + each(1..=4)
    volume.create("/a")
    expect volume.sync() fails :device_failed

    volume = Volume.mount()
    volume.append("/long", "x")
    volume.sync()
  }

  for edit moment in watched.moments { _ = crash_and_recover(edit moment, edit rng) }
  expect crash_and_recover(edit watched.disk, edit rng)["/long"]?.size == 4001
}
