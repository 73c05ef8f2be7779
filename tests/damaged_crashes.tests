// Random damage together with a crash at a random write. The volume is held to what was synced, and
// to a twin that has the same damage and no crash.

import chunkfs { Volume }
import random { Rng }
import chunkfs/device { Device, SimulatedDisk }
import ./kit/format {
  commits, free_tag, is_flagged, neighbors_in, read_block, slot_commit_at, small, small_chunks,
  tag_at,
}
import ./kit/harm { forge_at_random, overwrite, rot_or_wipe }
import ./kit/model { Model }
import ./kit/random_volumes { random_story }
import ./kit/samples { fill_with_strangers }
import ./kit/watched_disk { recover_watching_reads }

// The power often fails during the recovery too.
fn recover(edit disk: SimulatedDisk, damaged: [Int], edit rng: Rng) {
  loop {
    moments = recover_watching_reads(edit disk, damaged)
    if rng.chance(0.5) { return }
    disk = rng.choice(moments) else return
    disk.crash(rng.below(1 << 30))
  }
}

type Answer = right | missing | damaged

// Looks at each path of the model. Its bytes are never wrong, and no name has come back.
fn answers(take disk: SimulatedDisk, plain: Model) -> List<Answer> {
  with Device = edit disk {
    var volume = Volume.mount()
    plain.nodes.keys().map(path => answer(edit volume, plain, path) catch failure {
      expect failure is :damaged_chunk(_) | :not_found
      if failure == :not_found { Answer.missing } else { Answer.damaged }
    })
  }
}

fn answer(edit volume: Volume, plain: Model, path: Str) -> Answer {
  if plain.nodes[path] is :file(id) {
    bytes = volume.read(path)
    expect bytes == plain.contents[id]
    return :right
  }

  names = volume.list("{path}/").filter(name => not name.starts_with("stranger"))
  expect names.all(name => plain.nodes.has("{path}/{name}"))
  count = plain.nodes.count((other, _) => other != "" and other.cut_last('/').0 == path)
  if names.size == count { :right } else { :missing }
}

// Gives out all the space that it can to new files, and then crashes.
fn use_up(edit disk: SimulatedDisk, plain: Model) {
  with Device = edit disk {
    for path, node in plain.nodes {
      if node != :directory { continue }
      fill_with_strangers(path) catch :damaged_chunk(_) | :no_space | :not_found {}
      var volume = Volume.mount()
      loop {
        volume.append("{path}/stranger 1", [u8('s'); 512]) catch _ { break }
        volume.sync()
      }
    }
  }

  disk.crash(0)
}

fn is_mapped(edit disk: SimulatedDisk, chunk: Int, slot: Int) -> Bool {
  ((read_block(edit disk, small.map_block(chunk))[0] >> slot) & 1) == 1
}

// Returns whether a record is in use, and has no neighbor in its own chunk.
fn is_alone(edit synced: SimulatedDisk, chunk: Int, slot: Int) -> Bool {
  block = read_block(edit synced, small.block(chunk, slot))
  block[tag_at] != free_tag and neighbors_in(block).all(at => at.0 != chunk)
}

// It's usually a dirty one.
fn random_chunk(edit disk: SimulatedDisk, edit rng: Rng) -> Int {
  dirty = List.filled_by(small_chunks, chunk => chunk).filter(chunk => is_flagged(edit disk, chunk))
  if rng.chance(0.2) { rng.below(small_chunks) } else { rng.choice(dirty) else 0 }
}

test "a crash costs nothing that a rotted or wiped slot hadn't" (seed: Int) {
  set_time_limit(300s)
  var rng = random.new(seed), story = random_story(edit rng)
  for _ in 0..12 {
    var disk = story.random_crash(edit rng), twin = copy story.synced
    (chunk, slot, is_wiped) =
      (random_chunk(edit disk, edit rng), rng.below(small.records), rng.chance(0.4))
    number = small.block(chunk, slot)
    was_used = is_mapped(edit twin, chunk, slot)
    newly_counts = not is_wiped and not was_used and is_mapped(edit disk, chunk, slot)
    may_be_dropped = is_wiped and is_flagged(edit disk, chunk) and is_alone(edit twin, chunk, slot)
    with Device = edit disk { rot_or_wipe(number, is_wiped) }
    with Device = edit twin { rot_or_wipe(number, is_wiped) }

    harmed = read_block(edit disk, number)
    recover(edit disk, [chunk], edit rng)
    expect read_block(edit disk, number) == harmed
    if was_used or not is_wiped {
      with Device = edit disk {
        var volume = Volume.mount()
        expect volume.check_all() fails :damaged_chunk(_)
      }
    }

    expected = answers(twin, story.plain)
    for index, found in answers(disk, story.plain) {
      expect found == expected[index]
        or (newly_counts and found == :damaged)
        or (may_be_dropped and expected[index] == :damaged)
    }

    // Whatever is written afterward, the slot only has to be put back for every file to read.
    use_up(edit disk, story.plain)
    _ = answers(disk, story.plain)
    if newly_counts or may_be_dropped or (is_wiped and not was_used) { continue }
    with Device = edit disk { overwrite(number, read_block(edit story.synced, number)) }
    expect answers(disk, story.plain).all(found => found == :right)
  }
}

test "with many rotted blocks, a path gives what was synced or reports damage" (seed: Int) {
  set_time_limit(300s)
  var rng = random.new(seed), story = random_story(edit rng)
  for _ in 0..12 {
    var disk = story.random_crash(edit rng)
    damaged = List.filled_by(2 + rng.below(5), _ => random_chunk(edit disk, edit rng))
    for chunk in damaged {
      is_map = rng.chance(0.3)
      place = if is_map { small.map_place() } else { rng.below(small.records) }
      with Device = edit disk {
        rot_or_wipe(small.block(chunk, place), is_map and rng.chance(0.5))
      }
    }

    recover(edit disk, damaged, edit rng)
    _ = answers(disk, story.plain)
    use_up(edit disk, story.plain)
    _ = answers(disk, story.plain)
  }
}

test "a forged volume mounts after a crash, and keeps no unsynced record" (seed: Int) {
  set_time_limit(300s)
  var rng = random.new(seed), story = random_story(edit rng)
  for _ in 0..30 {
    var disk = story.random_crash(edit rng)
    synced_commits = commits(edit disk)
    with Device = edit disk {
      for _ in 0..1 + rng.below(4) { forge_at_random(edit rng) }
    }

    dirty = with Device = edit disk { Volume.mount().recovery.dirty_chunks }
    for chunk in dirty {
      for slot in 0..small.records {
        expect read_block(edit disk, small.block(chunk, slot)).load_le64(slot_commit_at)
          <= synced_commits
      }
    }
  }
}
