// A device that fails one call, and then works again without losing power.

import chunkfs { Volume }
import random { Rng }
import chunkfs/device { Device, DeviceFailure, SimulatedDisk }
import ./kit/format { small }
import ./kit/model { Model, Picture, apply, picture_of }
import ./kit/random_volumes { random_disk }

const chunks = 6

// The call with the number `failing` fails. If that's a write, it may land all the same.
type FlakyDisk { disk: SimulatedDisk, failing: Int, write_lands: Bool = false, calls: Int = 0 }

fn FlakyDisk.count_call(edit self) {
  @calls += 1
  if @calls == @failing { fail DeviceFailure {} }
}

FlakyDisk is Device {
  fn block_count(self) -> Size { small.block(chunks, 0) }

  fn read(edit self, first: Size, edit into: [u8]) {
    into.fill(0xee)
    @count_call()
    with Device = edit @disk { Device.read(first, edit into) }
  }

  fn write(edit self, first: Size, bytes: [u8]) {
    if not @write_lands { @count_call() }
    with Device = edit @disk { Device.write(first, bytes) }
    if @write_lands { @count_call() }
  }

  fn flush(edit self) {
    @count_call()
    with Device = edit @disk { Device.flush() }
  }

  fn erase(edit self) { @count_call() }
}

fn used_disk(edit rng: Rng) -> (SimulatedDisk, Model) {
  random_disk(edit rng, chunks, calls: 40, largest: 2000)
}

fn sizes(picture: Picture) -> Map<Text, Int?> {
  Map.of_pairs(picture.map((path, bytes) => (path, bytes?.size)))
}

// Makes calls until the device fails. Returns each state since the last sync that was asked for.
fn change_until_fault(edit flaky: FlakyDisk, take plain: Model, edit rng: Rng) -> List<Model> {
  var states: List<Model> = [plain]
  var volume = with Device = edit flaky {
    Volume.mount() catch :device_failed { return states }
  }

  loop {
    call = plain.random_call(edit rng, 2000)
    with Device = edit flaky { apply(edit volume, call) } catch failure {
      expect (failure == :device_failed) == (flaky.calls >= flaky.failing)
      if failure.is_fault() { break } else { continue }
    }

    expect flaky.calls < flaky.failing
    plain.apply(call)
    if call is :sync { states.clear() }
    states.push(plain)
  }

  with Device = edit flaky {
    for _ in 0..5 {
      expect apply(edit volume, plain.random_call(edit rng, 2000)) fails :needs_mount
    }

    expect volume.list("/") fails :needs_mount and volume.check_all() fails :needs_mount
  }

  expect flaky.calls == flaky.failing
  states
}

test "a failure in a change is reported, stops the volume, and loses nothing synced" (seed: Int) {
  set_time_limit(120s)
  var rng = random.new(seed)
  (disk, plain) = used_disk(edit rng)
  for failing in 1..80 {
    var flaky = FlakyDisk { disk, failing, write_lands: rng.chance(0.5) }
    states = change_until_fault(edit flaky, plain, edit rng)
    if rng.chance(0.5) { flaky.disk.crash(rng.below(1000)) }
    with Device = edit flaky {
      var volume = Volume.mount()
      _ = volume.check_all()
      found = sizes(picture_of(edit volume))
      expect states.any(state => sizes(state.picture()) == found)
    }
  }
}

test "a lookup that a failed read cut short can be made again" (seed: Int) {
  set_time_limit(120s)
  var rng = random.new(seed)
  (disk, plain) = used_disk(edit rng)
  for failing in 3..40 {
    with Device = FlakyDisk { disk, failing } {
      var volume = Volume.mount()
      found = picture_of(edit volume) catch :device_failed { picture_of(edit volume) }
      expect found == plain.picture()
    }
  }
}

test "a format fails if its device does" {
  with Device = FlakyDisk { disk: small.new_disk(chunks), failing: each(1..=14) } {
    expect Volume.format(small.shape()) fails :device_failed
  }
}

test "a failure in a repair is never taken for damage, and stops the volume" {
  var rng = random.new(1)
  (disk, plain) = used_disk(edit rng)
  for failing in 1..Size.largest() {
    var flaky = FlakyDisk { disk, failing, write_lands: rng.chance(0.5) }
    var volume = with Device = edit flaky.disk {
      Device.write(small.block(0, 0), [u8(0xee); 512])  // This is the root directory's slot.
      Volume.mount()
    }

    is_repaired = with Device = edit flaky {
      volume.repair().damaged_chunks == [0]
    } catch :device_failed {
      false
    }

    expect is_repaired == (flaky.calls < failing)
    if is_repaired { return }

    with Device = edit flaky.disk {
      expect volume.list("/") fails :needs_mount and volume.repair() fails :needs_mount
      volume = Volume.mount()
      _ = volume.repair()
      expect picture_of(edit volume) == plain.picture()
    }
  }
}
