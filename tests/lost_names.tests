// Repairs of files that have lost nothing but names.

import chunkfs { Cut, Repair, Volume }
import random { Rng }
import chunkfs/device { Device, SimulatedDisk }
import ./kit/checked_repair { checked_repair }
import ./kit/format {
  Address, first_flags_block, head_at, medium, name_tag, neighbors_in, pointer_in, read_block,
  root_block, small, small_chunks, summary_at, tag_at, text_at, text_in,
}
import ./kit/harm { forge, rot, rot_or_wipe, wipe }
import ./kit/model { picture_of }

// The file's names are /f, /d/a, /b and /d/c, in that order. Those in /d are in chunk 1, and the
// others are in chunk 0 with its head. /b is then dropped, and /x takes its slot.
fn lose_two_names(has_near_name: Bool) -> Volume {
  var volume = Volume.format(medium.shape())
  volume.create("/f")
  volume.append("/f", "one sled")
  for number in 0..=4 { volume.create("/{number}") }
  volume.make_directory("/d")
  volume.link("/0", "/x")
  volume.link("/f", "/d/a")
  volume.remove("/x")
  for path in ["/b", "/d/c"] { volume.link("/f", path) }
  if not has_near_name { volume.remove("/f") }
  volume.sync()
  volume.append("/0", "lost")
  wipe(medium.block(0, 15))

  volume = Volume.mount()
  volume.link("/0", "/x")
  if not has_near_name { volume.link("/0", "/y") }  // Then /x has taken the slot of /f.
  volume.sync()
  rot(medium.block(1, 2))
  Volume.mount()
}

test "a file keeps its bytes when two of its other names are lost"
    with Device = medium.new_disk(20) {
  var volume = lose_two_names(has_near_name: true)
  expect volume.read("/f") == "one sled".bytes

  expect checked_repair(edit volume) == Repair { damaged_chunks: [0, 1] }
  for path in ["/f", "/d/a"] { expect volume.read(path) == "one sled".bytes }
  volume.append("/x", "two skis")
  expect volume.read("/0") == "two skis".bytes
}

test "a far name that looks like one from before a wipe becomes an empty file"
    with Device = medium.new_disk(20) {
  var volume = lose_two_names(has_near_name: false)
  report = checked_repair(edit volume)
  expect report.cut == [Cut { path: "/d/a", size: 0 }] and report.found == ["/lost+found/0.1"]
  expect volume.read("/lost+found/0.1") == "one sled".bytes
}

// Below, a name such as "b17" is the only one with its text, and is of the file that holds "b".
const letters = ["a", "b", "c"]
const directories = ["", "/0", "/1"]

type Name { text: Text, head: Address, neighbors: List<Address> }

// Reads the files' names by hand.
fn names_on(edit disk: SimulatedDisk) -> Map<Address, Name> {
  var names = Map<Address, Name>()
  for chunk in 0..small_chunks {
    for slot in 0..small.records {
      block = read_block(edit disk, small.block(chunk, slot))
      if block[tag_at] != name_tag or not block[text_at].is_letter() { continue }
      names[(chunk, slot)] = Name {
        text: text_in(block),
        head: pointer_in(block, head_at) else panic("a sound record has a head"),
        neighbors: neighbors_in(block),
      }
    }
  }

  names
}

// Adds and removes names, so that each file's are spread over several chunks.
fn churn(edit paths: List<Text>, edit rng: Rng, calls: Size) {
  var volume = Volume.mount()
  for _ in 0..calls {
    known = rng.choice(paths) else return
    path = "{rng.choice(directories) else ""}/{last_name(known)[..1]}{paths.size}"
    {
      if rng.chance(0.6) {
        volume.link(known, path)
        paths.push(path)
      } else {
        volume.remove(known)
      }

      volume.sync()
    } catch _ {
      volume = Volume.mount()
    }
  }
}

// Leaves a chunk dirty, as a crash would just after a write in it.
fn flag(chunk: Int) {
  forge(root_block, summary_at, 1)
  wipe(first_flags_block)
  forge(first_flags_block, chunk / 8, u8(1) << (chunk % 8))
}

// Wipes a name whose neighbors are all elsewhere while its chunk is dirty, so recovery drops it.
fn drop_a_name(edit disk: SimulatedDisk, edit rng: Rng) {
  alone = names_on(edit disk).filter((at, name) => name.neighbors.all(other => other.0 != at.0))
  near = alone.filter((at, name) => at.0 == name.head.0)
  (chunk, slot) = rng.choice(near.keys()) else rng.choice(alone.keys()) else return
  with Device = edit disk {
    flag(chunk)
    wipe(small.block(chunk, slot))
    _ = Volume.mount()
  }
}

// Returns the names that are in their file's own chunk or in `read`, or are joined to such a one.
fn names_to_keep(names: Map<Address, Name>, read: [Text]) -> List<Text> {
  var kept = names.filter((at, name) => at.0 == name.head.0 or read.has(name.text)).keys(), done = 0
  while kept.get(done) is some(at) {
    for other in names[at].neighbors {
      if names.get(other) is some(name) and name.neighbors.has(at) { kept.push_unique(other) }
    }

    done += 1
  }

  kept.map(at => names[at].text)
}

fn last_name(path: Str) -> Text { path.cut_last('/').1 else "" }

test "however many names are lost, a file keeps its bytes where they could be read" (seed: Int) {
  set_time_limit(300s)
  var rng = random.new(seed), used = small.new_disk(small_chunks)
  var paths = letters.map(letter => "/{letter}")
  with Device = edit used {
    var volume = Volume.format(small.shape())
    for path in paths {
      volume.create(path)
      volume.append(path, path[1..])
    }

    for path in directories[1..] { volume.make_directory(path) }
    volume.sync()
    churn(edit paths, edit rng, 100)
  }

  for _ in 0..rng.below(4) {
    drop_a_name(edit used, edit rng)
    with Device = edit used { churn(edit paths, edit rng, 10) }
  }

  for _ in 0..10 {
    var disk = copy used, names = names_on(edit disk)
    for _ in 0..rng.below(6) {
      (chunk, slot) = rng.choice(names.keys()) else break
      names.swap_remove((chunk, slot))
      with Device = edit disk {
        rot_or_wipe(small.block(chunk, slot), is_wiped: rng.chance(0.3))
      }
    }

    with Device = edit disk {
      var volume = Volume.mount()
      read = paths.filter(path => (volume.read(path) catch _ { [] }).size > 0).map(last_name)
      kept = names_to_keep(names, read)
      report = checked_repair(edit volume)
      found = picture_of(edit volume)

      // Every name is still there. Any that isn't kept may be empty, but is then reported.
      for path in paths {
        text = last_name(path)
        if not names.any((_, name) => name.text == text) { continue }
        is_cut = not kept.has(text) and report.cut.any(file => file.path == path)
        expect found[path] == if is_cut { "".bytes } else { text[..1].bytes }
      }
    }
  }
}
