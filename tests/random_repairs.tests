// Repairs of random damage to random volumes.

import chunkfs { Cut, Repair, Volume }
import random { Rng }
import chunkfs/device { Device, SimulatedDisk }
import ./kit/checked_repair { checked_repair }
import ./kit/format { read_block, small, small_chunks }
import ./kit/harm { forge_at_random, rot_or_wipe_at_random, wipe_chunk }
import ./kit/model { Model, Picture, picture_of }
import ./kit/random_volumes { random_story, tangled_disk }
import ./kit/repair_model { Wreck }
import ./kit/samples { fill_with_strangers }

// Removes all that the volume has, which has to free every record and block.
fn expect_no_lost_space(edit volume: Volume) {
  paths = picture_of(edit volume).keys().sorted()
  for path in reverse paths[1..] { volume.remove(path) }
  survey = volume.check_all()
  expect survey.free_records == small_chunks * small.records - 1
  expect survey.free_blocks == small_chunks * small.data_blocks
}

// Returns what a path would be if every entry that was found were in /lost+found.
fn gathered(path: Str, report: Repair) -> Text {
  above = report.found.filter(entry => "{path}/".starts_with("{entry}/"))
  entry = above.max_by(found => found.size) else return path
  "/lost+found" + path.trim_prefix(entry.cut_last('/').0)
}

fn gathered_picture(edit volume: Volume, report: Repair) -> Picture {
  var all = Picture()
  for path, bytes in picture_of(edit volume) {
    expect all.put(gathered(path, report), bytes) is none
  }

  if not report.found.is_empty() { all["/lost+found"] = none }
  all
}

// Returns none if the repair was rightly refused.
fn repair_like_the_model(wreck: Wreck, suspects: [Int]) -> Repair? {
  var volume = Volume.mount()
  expected = wreck.expected()
  is_short = not expected.found.is_empty() and wreck.spare_records() < expected.found.size + 2
  report = checked_repair(edit volume, suspects) catch :no_space {
    expect is_short and not wreck.has_a_way_out()
    return none
  }

  // The entries are all in /lost+found, or else it wasn't made.
  if is_short and not volume.list("/").has("lost+found") {
    cut = report.cut.map(file => Cut { ..file, path: gathered(file.path, report) })
    expect cut.sorted_by(file => file.path[..]) == expected.cut and wreck.has_a_way_out()
    expect report.found.map(path => gathered(path, report)).sorted() == expected.found
    expect gathered_picture(edit volume, report) == expected.picture
  } else {
    expect report.cut == expected.cut and report.found == expected.found
    expect picture_of(edit volume) == expected.picture
  }

  expect volume.check_all().free_blocks == small_chunks * small.data_blocks - expected.blocks_used
  expect_no_lost_space(edit volume)
  report
}

fn harm_and_repair(edit wreck: Wreck, edit rng: Rng) {
  wreck.lost = Set.of(rot_or_wipe_at_random(edit rng).keys())
  _ = repair_like_the_model(wreck, wreck.lost.map(at => at.0))
}

test "a repair saves and reports exactly what the model does" (seed: Int) {
  set_time_limit(300s)
  var rng = random.new(seed)
  (sound, _) = tangled_disk(edit rng)
  var wreck = Wreck(sound)
  for _ in 0..10 {
    var disk = copy sound
    harmed = with Device = edit disk { rot_or_wipe_at_random(edit rng) }
    wreck.lost = Set.of(harmed.keys())

    // A damaged chunk is only named if it looks unused.
    all = List.filled_by(small_chunks, chunk => chunk)
    hidden = harmed.map((at, _) => at.0).filter(chunk => {
      read_block(edit disk, small.map_block(chunk)).all(byte => byte == 0)
    })

    report = (with Device = edit disk { repair_like_the_model(wreck, hidden) }) else continue
    expect report.damaged_chunks == all.filter(chunk => {
      harmed.any((at, is_wiped) => at.0 == chunk and not is_wiped)
        or wreck.shows_wipe(chunk, harmed.get((chunk, small.map_place())) == true)
    })
  }
}

test "after a crash in a sync, a repair saves just what it would have of the synced files" (
  seed: Int,
) {
  set_time_limit(300s)
  var rng = random.new(seed), story = random_story(edit rng), wreck = Wreck(story.synced)
  for _ in 0..10 {
    var disk = story.random_crash(edit rng)
    with Device = edit disk { harm_and_repair(edit wreck, edit rng) }
  }
}

test "a volume that's nearly out of records is repaired if it has enough" (seed: Int) {
  set_time_limit(300s)
  var rng = random.new(seed), sound = tangled_disk(edit rng).0
  with Device = edit sound {
    var volume = Volume.mount(), count = 0
    loop {
      volume.create("/filler {count}") catch :no_space { break }
      count += 1
    }

    for number in 0..count {
      if rng.chance(0.1) { volume.remove("/filler {number}") }
    }

    volume.sync()
  }

  var wreck = Wreck(sound)
  for _ in 0..5 {
    var disk = copy sound
    with Device = edit disk { harm_and_repair(edit wreck, edit rng) }
  }
}

// Fills a volume with a tree of many directories, and then frees a few of its records.
fn crowded_disk(edit rng: Rng) -> SimulatedDisk {
  var disk = small.new_disk(small_chunks)
  with Device = edit disk {
    var volume = Volume.format(small.shape()), directories: List<Text> = [""], files = List<Text>()
    for number in 0..120 {
      path =
        "{directories[directories.size - 1 - rng.below(1 + rng.below(directories.size))]}/{number}"
      {
        match rng.below(6) {
          0 => {
            volume.make_directory(path)
            directories.push(path)
          }
          1 => volume.link(rng.choice(files) else continue, path)
          2 => volume.append(rng.choice(files) else continue, rng.bytes(rng.below(6000)))
          else => {
            volume.create(path)
            files.push(path)
          }
        }
      } catch :no_space {}
    }

    rng.shuffle(edit files)
    for path in files.first_items(rng.below(4)) { volume.remove(path) }
    volume.sync()
  }

  disk
}

test "a repair is only refused if there's no way to fit its names" (seed: Int) {
  set_time_limit(300s)
  var rng = random.new(seed), sound = crowded_disk(edit rng), wreck = Wreck(sound)
  for _ in 0..10 {
    var disk = copy sound
    with Device = edit disk { harm_and_repair(edit wreck, edit rng) }
  }
}

// Copies a slot from another place, or from the same place on another volume.
fn misplace(edit disk: SimulatedDisk, edit other: SimulatedDisk, edit rng: Rng) {
  (from, to) = (
    small.block(rng.below(3), rng.below(small.records)),
    small.block(rng.below(3), rng.below(small.records)),
  )
  block = if rng.chance(0.5) { read_block(edit disk, from) } else { read_block(edit other, to) }
  with Device = edit disk { Device.write(to, block) }
}

test "a repair makes any forged volume sound" (seed: Int) {
  set_time_limit(300s)
  var rng = random.new(seed), other = tangled_disk(edit rng).0
  (sound, _) = tangled_disk(edit rng)
  for _ in 0..20 {
    var disk = copy sound
    for _ in 0..rng.below(1 << rng.below(5)) { misplace(edit disk, edit other, edit rng) }
    with Device = edit disk {
      for _ in 0..rng.below(1 << rng.below(6)) { forge_at_random(edit rng) }
      var volume = Volume.mount()
      report = checked_repair(edit volume, [0, 1, 2]) catch :no_space { continue }
      for file in report.cut { expect volume.info(file.path) == :file(file.size) }
      for path in report.found { _ = volume.info(path) }
      expect_no_lost_space(edit volume)
    }
  }
}

// Adds new files wherever it still can. Returns their paths.
fn add_strangers(plain: Model) -> List<Text> {
  var added = List<Text>()
  for path, node in plain.nodes {
    if node != :directory { continue }

    fill_with_strangers(path, most: 5) catch :damaged_chunk(_) | :no_space {}
    var volume = Volume.mount()
    names = volume.list("{path}/") catch :damaged_chunk(_) { continue }
    added.extend(names.filter(name => name.starts_with("stranger")).map(name => "{path}/{name}"))
  }

  added
}

test "using a wiped chunk again costs neither the old files nor the new ones a byte" (seed: Int) {
  set_time_limit(300s)
  var rng = random.new(seed)
  (sound, plain) = tangled_disk(edit rng)
  var wreck = Wreck(sound)
  for chunk in 1..8 {
    wreck.lost = Set.of(List.filled_by(small.records, slot => (chunk, slot)))
    with Device = copy sound {
      wipe_chunk(small, chunk)
      strangers = add_strangers(plain)
      var volume = Volume.mount()
      report = checked_repair(edit volume) catch :no_space { continue }

      var found = gathered_picture(edit volume, report)
      for path in strangers {
        expect found.swap_remove(path) is some(bytes) and (bytes is none or bytes == path.bytes)
      }

      expect unnumbered(found) == unnumbered(wreck.expected().picture)
    }
  }
}

// Leaves out the names of the entries of /lost+found, since a stranger may have a directory's slot.
fn unnumbered(picture: Picture) -> List<(Text, Bool, List<u8>)> {
  picture
    .map((path, bytes) => {
      names = path.split('/').filter(name => not name.has('.'))
      (names.join("/"), bytes is none, copy (bytes else []))
    })
    .sorted()
}
