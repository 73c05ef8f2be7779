// Repairs of random damage to random volumes.

import chunkfs { Repair, Shape, Volume }
import random { Rng }
import chunkfs/device { Device, SimulatedDisk }
import ./damaged_crashes { random_story, spoil }
import ./model { Model, apply, picture_of }
import ./repair_kit { checked_repair }
import ./repair_model { Wreck }
import ./watched_disk {
  chunk_blocks, chunk_count, data_blocks, new_disk, read_block, records, slot_block,
}

const shape = Shape { records, data_blocks }
const map_place = chunk_blocks - 1

// Returns a synced disk whose files have many names and parts, and its model.
pub fn tangled_disk(edit rng: Rng) -> (SimulatedDisk, Model) {
  var disk = new_disk(), plain = Model()
  with Device = edit disk {
    var volume = Volume.format(shape)
    for _ in 0..20 + rng.below(100) {
      var call = plain.random_call(edit rng, 7000)
      if call is :rename(from, to) and rng.chance(0.6) { call = :link(from, to) }
      apply(edit volume, call) catch _ { continue }
      plain.apply(call)
    }

    volume.sync()
  }

  (disk, plain)
}

// Rots or wipes some slots and maps, and may wipe a whole chunk. Returns which of them were wiped.
pub fn spoil_at_random(edit disk: SimulatedDisk, edit rng: Rng) -> Map<(Int, Int), Bool> {
  var spoiled = Map<(Int, Int), Bool>()
  for _ in 0..1 + rng.below(1 << rng.below(6)) {
    place = if rng.chance(0.1) { map_place } else { rng.below(records) }
    spoiled[(rng.below(1 + rng.below(chunk_count)), place)] = rng.chance(0.4)
  }

  if rng.chance(0.2) {
    chunk = rng.below(5)
    for place in 0..chunk_blocks { spoiled[(chunk, place)] = true }
  }

  for (chunk, place), is_wiped in spoiled { spoil(edit disk, slot_block(chunk, place), is_wiped) }
  spoiled
}

// Removes all that the volume has, which has to free every record and block.
pub fn expect_no_lost_space(edit volume: Volume) {
  paths = picture_of(edit volume).keys().sorted()
  for path in reverse paths[1..] { volume.remove(path) }
  survey = volume.check_all()
  expect survey.free_records == chunk_count * records - 1
  expect survey.free_blocks == chunk_count * data_blocks
}

// Returns none if the repair was rightly refused.
fn repair_like_the_model(wreck: Wreck, suspects: [Int]) -> Repair? {
  var volume = Volume.mount()
  expected = wreck.expected()
  report = checked_repair(edit volume, suspects) catch :no_space {
    expect not expected.found.is_empty() and wreck.spare_records() < expected.found.size + 2
    return none
  }

  expect report.cut == expected.cut and report.found == expected.found
  expect picture_of(edit volume) == expected.picture
  expect volume.check_all().free_blocks == chunk_count * data_blocks - expected.blocks_used
  expect_no_lost_space(edit volume)
  report
}

test "a repair saves and reports exactly what the model does" (seed: Int) {
  set_time_limit(300s)
  var rng = random.new(seed)
  (sound, _) = tangled_disk(edit rng)
  var wreck = Wreck(sound)
  for _ in 0..10 {
    var disk = copy sound
    spoiled = spoil_at_random(edit disk, edit rng)
    wreck.lost = Set.of(spoiled.keys())

    // A damaged chunk is only named if it looks unused.
    all = List.filled_by(chunk_count, chunk => chunk)
    hidden = spoiled.map((at, _) => at.0).filter(chunk => {
      read_block(edit disk, slot_block(chunk, map_place)).all(byte => byte == 0)
    })

    report = (with Device = edit disk { repair_like_the_model(wreck, hidden) }) else continue
    expect report.damaged_chunks == all.filter(chunk => {
      spoiled.any((at, is_wiped) => at.0 == chunk and not is_wiped)
        or wreck.shows_wipe(chunk, spoiled.get((chunk, map_place)) == true)
    })
  }
}

test "after a crash in a sync, a repair saves just what it would have of the synced files" (
  seed: Int,
) {
  set_time_limit(300s)
  var rng = random.new(seed), story = random_story(edit rng), wreck = Wreck(story.synced)
  for _ in 0..10 {
    var disk = story.random_crash(edit rng)
    wreck.lost = Set.of(spoil_at_random(edit disk, edit rng).keys())
    with Device = edit disk { _ = repair_like_the_model(wreck, wreck.lost.map(at => at.0)) }
  }
}
