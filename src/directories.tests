import ../device { Device, SimulatedDisk }
import ./cells { Key }
import ./chunks { Chunks }
import ./layout { Shape }
import ./tree { Tree }

with Device = SimulatedDisk(1 << 20)

fn empty_tree(shape: Shape) -> Tree {
  var made = Tree(Chunks.format(shape))
  made.make_root()
  made
}

// Makes a directory with one file, whose name is the directory's own.
fn add_labeled(edit tree: Tree, name: Str) {
  tree.create("/{name}", Record.directory())
  tree.create("/{name}/{name}", Record.file(0, 0))
}

// Returns two numbers whose spellings have the same hash.
fn same_hash(spell: fn(Int) -> Text) -> (Int, Int) {
  var seen = Map<Key, Int>(), number = 0
  loop {
    if seen.put(Name(spell(number)).key, number) is some(earlier) { return (earlier, number) }
    number += 1
  }
}

test "two paths or two names with the same hash are told apart" {
  (first, second) = each(same_hash(number => "/{number}/"), same_hash(number => "{number}"))
  var tree = empty_tree(Shape {})
  for number in [first, second] { add_labeled(edit tree, "{number}") }
  expect tree.list("/{first}") == ["{first}"] and tree.list("/{second}") == ["{second}"]
  expect tree.info("/{second}/{first}") fails :not_found

  tree.remove("/{second}/{second}")
  tree.remove("/{second}")
  expect tree.list("/") == ["{first}"] and tree.info("/{first}/{first}") == :file(0)
}

test "paths that are chosen to collide empty the cache of paths, and are all still found" {
  var tree = empty_tree(Shape {}), names = List<Text>()
  for number in 0..24 * name_index.longest_search {
    if Name("/{number}/").key >= 1 << 20 { continue }
    add_labeled(edit tree, "{number}")
    names.push("{number}")
  }

  expect tree.directories.by_path.size < names.size
  for name in names { expect tree.info("/{name}/{name}") == :file(0) }

  tree.rename("/{names[0]}", "/moved")
  expect tree.info("/{names[0]}/{names[0]}") fails :not_found
}

test "one search of a chunk serves each directory there, whatever has changed since" {
  shape = Shape { records: 16, data_blocks: 4 }
  var tree = empty_tree(shape)
  for number in 0..20 { add_labeled(edit tree, "{number}") }
  tree.store.sync()

  tree = Tree(Chunks.open())
  tree.remove("/0/0")
  tree.create("/0/new", Record.directory())
  for number in 1..20 { expect tree.list("/{number}") == ["{number}"] }
  expect tree.list("/0") == ["new"] and tree.list("/0/new").is_empty()
  expect tree.chunks_of("/").size > 2
}

test "a directory with two parts in one chunk is damaged" {
  var tree = empty_tree(Shape {})
  _ = chains.add_after(edit tree.store, record.root, 0, Record.directory())
  expect tree.list("/") fails :damaged_chunk(0)
}
