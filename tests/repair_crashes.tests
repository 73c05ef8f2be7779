// A repair that's cut short by a power failure.

import chunkfs { Problem, Repair, Volume }
import random
import chunkfs/device { Device }
import ./kit/checked_repair { checked_repair }
import ./kit/format { commits, medium, read_blocks, small }
import ./kit/harm { forge_at_random, rot, rot_or_wipe_at_random, wipe }
import ./kit/model { picture_of }
import ./kit/random_volumes { tangled_disk }
import ./kit/samples { keep_one_sled }
import ./kit/watched_disk { WatchedDisk }

test "a repair that loses power is all there or not at all" with Device = medium.new_disk(4) {
  var volume = keep_one_sled()
  volume.append("/keep/a", ", two")
  rot(medium.block(0, 4))
  Device.crash(0)

  volume = Volume.mount()
  steps = each(0..=15)  // A whole repair makes nine writes and six flushes.
  Device.cut_power_after(steps)
  if steps < 15 { expect volume.repair() fails :device_failed } else { _ = volume.repair() }
  Device.crash(each(0..8))

  volume = Volume.mount()
  expect volume.list("/") fails :damaged_chunk(0) or volume.info("/lost+found/0.3") == :file(8)
  _ = checked_repair(edit volume)
  expect volume.list("/keep").is_empty() and volume.list("/lost+found") == ["0.3"]
  expect volume.read("/lost+found/0.3") == "one sled".bytes
  expect volume.check_all().free_blocks == 399
}

test "a repair that loses power doesn't hide that a slot was wiped"
    with Device = medium.new_disk(4) {
  _ = Volume.format(medium.shape())
  first_map = read_blocks(medium.map_block(0), 1)
  var volume = keep_one_sled()
  wipe(medium.block(0, 3))
  Device.write(medium.map_block(0), first_map)

  // It has flagged the chunk, and put an empty file in the wiped slot.
  Device.cut_power_after(5)
  expect volume.repair() fails :device_failed
  Device.crash_keeping(_ => true)
  volume = Volume.mount()
  expect volume.list("/") fails :damaged_chunk(0)
}

type Answer = names(List<Text>) | bytes(List<u8>) | refused(Problem)

fn answers(edit volume: Volume, paths: [Text]) -> List<Answer> {
  paths.map(path => answer(edit volume, "{path}/") catch failure { Answer.refused(failure) })
}

fn answer(edit volume: Volume, path: Str) -> Answer {
  if volume.info(path) == :directory {
    :names(volume.list(path))
  } else {
    :bytes(volume.read(path))
  }
}

test "a crash leaves all of a repair or none, and another leaves the same files" (seed: Int) {
  set_time_limit(300s)
  var rng = random.new(seed)
  (sound, plain) = tangled_disk(edit rng)
  var watched = WatchedDisk { disk: sound }
  suspects = with Device = edit watched.disk {
    for _ in 0..rng.below(2) * rng.below(6) { forge_at_random(edit rng) }
    rot_or_wipe_at_random(edit rng).map((at, _) => at.0) + [0, 1, 2]
  }

  commits_before = commits(edit watched.disk)
  var volume = with Device = edit watched.disk { Volume.mount() }
  _ = with Device = edit watched { volume.repair(suspects) } catch :no_space { return }

  expect not watched.blocks_read.any(block => small.is_data(block))
  repaired = with Device = edit watched.disk { picture_of(edit volume) }

  // The first two writes only flag chunks, so that's a crash with nothing repaired.
  var flagged = copy (watched.moments.get(1) else return)
  paths = plain.nodes.keys() + repaired.keys()
  unrepaired = with Device = edit flagged {
    volume = Volume.mount()
    answers(edit volume, paths)
  }

  for edit moment in watched.moments[2..] {
    moment.crash(rng.below(1 << 30))
    is_done = commits(edit moment) > commits_before
    with Device = edit moment {
      volume = Volume.mount()
      if not is_done { expect answers(edit volume, paths) == unrepaired }
      again = checked_repair(edit volume, suspects)
      expect not is_done or again == Repair {}
      expect picture_of(edit volume) == repaired
    }
  }
}
