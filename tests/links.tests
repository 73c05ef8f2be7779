import chunkfs { Shape, Volume }
import chunkfs/device { Device, SimulatedDisk }

const shape = Shape { records: 16, data_blocks: 16 }

with Device = SimulatedDisk(shape.disk_blocks(4))

fn volume_with(paths: [Str]) -> Volume {
  var volume = Volume.format(shape)
  for path in paths {
    if path.ends_with("/") {
      volume.make_directory(path)
    } else {
      volume.create(path)
      volume.append(path, path)
    }
  }

  volume
}

// Links /a as /0, /1 and so on until the volume is full, and returns how many links it made.
fn fill_with_links(edit volume: Volume) -> Int {
  var count = 0
  loop {
    volume.link("/a", "/{count}") catch :no_space { return count }
    count += 1
  }
}

test "links spill into other chunks, and the file goes with the last of them" {
  var volume = volume_with([])
  empty = volume.check_all()
  volume.create("/a")
  volume.append("/a", "x".repeat(20_000))
  links = fill_with_links(edit volume)
  expect volume.check_all().free_records == 0

  volume = Volume.mount()
  volume.remove("/a")
  for number in 0..links {
    expect volume.read("/{number}", 19_999) == "x".bytes
    volume.remove("/{number}")
  }

  expect volume.check_all() == empty
}

test "a full volume can still rename within a directory, and over another file" {
  var volume = volume_with(["/a", "/d/", "/d/b"])
  links = fill_with_links(edit volume)
  expect volume.rename("/{links - 1}", "/d/c") fails :no_space
  volume.rename("/{links - 1}", "/z")
  volume.rename("/z", "/d/b")
  expect volume.read("/d/b") == "/a".bytes
}

test "moving a chunk's files to a far directory makes one crossing between them" {
  var volume = volume_with(["/a", "/b", "/c", "/big"])
  volume.resize("/big", 13 * 512)
  volume.make_directory("/far")
  expect volume.chunks_of("/far") == [1]

  before = volume.check_all().crossings
  for name in ["a", "b", "c"] { volume.rename("/{name}", "/far/{name}") }
  expect volume.check_all().crossings == before + 1
}

test "a directory moves with all that's in it" {
  var volume = volume_with(["/d/", "/d/a", "/empty/"])
  volume.rename("/d", "/empty")
  expect volume.list("/") == ["empty"] and volume.read("/empty/a") == "/d/a".bytes
}

test "what would break the tree is refused" {
  var volume = volume_with(["/a", "/d/", "/d/b", "/e/"])
  expect volume.remove("/") fails :is_the_root
  expect volume.remove("/d") fails :not_empty
  expect volume.link("/d", "/f") fails :is_a_directory
  expect volume.link("/a", "/d/b") fails :already_exists
  expect volume.rename("/d", "/d/f") fails :into_itself
  expect volume.rename("/e", "/d") fails :not_empty
  expect volume.rename("/e", "/a") fails :not_a_directory
  expect volume.rename("/a", "/e") fails :is_a_directory
  expect volume.rename("/e", "/") fails :is_the_root
  expect volume.list("/") == ["a", "d", "e"] and volume.list("/d") == ["b"]
}

test "a path that was used no longer leads anywhere once a directory on it has gone" {
  var volume = volume_with(["/d/", "/d/e/", "/d/e/a", "/f/", "/g/"])
  expect volume.info(each("/f/a", "/g/a")) fails :not_found
  volume.rename("/d", "/f")
  expect volume.read("/d/e/a") fails :not_found
  expect volume.read("/f/e/a") == "/d/e/a".bytes

  expect volume.info("/g/a") fails :not_found
  volume.remove("/g")
  volume.make_directory("/h")
  expect volume.create("/g/a") fails :not_found
}
