// What a repair should leave, worked out from the disk as it was before the damage. So it knows
// each whole chain, where a repair has to piece them together.

import chunkfs { Cut }
import chunkfs/device { SimulatedDisk }
import ./format {
  Address, directory_at, end_at, head_at, next_at, pointer_in, previous_at, read_block,
  run_count_at, run_size, runs_at, small, small_chunks, start_at, tag_at, text_in,
}
import ./model { Picture }

const root: Address = (0, 0)

type Body = name(Address, Text) | directory | file(List<u8>)
type Stored { head: Address, previous: Address?, next: Address?, body: Body }

// A file has bytes, and a directory has none.
type Survivor { names: List<Address> = [], bytes: List<u8>? = none, is_cut: Bool = false }

pub data Expected {
  picture: Picture = Picture(),
  cut: List<Cut> = [],
  found: List<Text> = [],
  blocks_used: Int = 0,
}

pub type Wreck { stored: Map<Address, Stored>, pub lost: Set<Address> = Set() }

pub fn Wreck.new(take sound: SimulatedDisk) -> Wreck {
  var stored = Map<Address, Stored>()
  for chunk in 0..small_chunks {
    for slot in 0..small.records {
      block = read_block(edit sound, small.block(chunk, slot))
      body: Body = match block[tag_at] {
        format.free_tag => continue
        format.name_tag => :name((chunk, block.load_le16(directory_at)), text_in(block))
        format.directory_tag => :directory
        else => :file(bytes_of(edit sound, chunk, block))
      }

      head = pointer_in(block, head_at) else panic("a sound record has a head")
      stored[(chunk, slot)] = Stored {
        head,
        previous: pointer_in(block, previous_at),
        next: pointer_in(block, next_at),
        body,
      }
    }
  }

  Wreck { stored }
}

fn bytes_of(edit disk: SimulatedDisk, chunk: Int, part: [u8]) -> List<u8> {
  var bytes = List<u8>()
  for run in part[runs_at..][..Int(part[run_count_at]) * run_size].chunks(run_size) {
    for index in 0..Int(run.load_le32(4)) {
      bytes.extend(read_block(edit disk, small.block(chunk, run.load_le32(0) + index)))
    }
  }

  bytes[..Int(part.load_le64(end_at) - part.load_le64(start_at))]
}

// Counts the slots that were free or had a lost name, less one in each chunk.
pub fn Wreck.spare_records(self) -> Int {
  needed = @stored.filter((at, entry) => not (@lost.has(at) and entry.body is :name(_, _)))
  List
    .filled_by(small_chunks, chunk => needed.count((at, _) => at.0 == chunk))
    .sum(count => max(small.records - 1 - count, 0))
}

// Returns whether a chunk's wiped slots or wiped map can be told from unused ones.
pub fn Wreck.shows_wipe(self, chunk: Int, is_map_wiped: Bool) -> Bool {
  @stored.any((at, _) => {
    at.0 == chunk and if @lost.has(at) { not is_map_wiped or @is_missed(at) } else { is_map_wiped }
  })
}

// Every volume has a root, so that's missed even if no record points to it.
fn Wreck.is_missed(self, target: Address) -> Bool {
  target == root or @stored.any((at, from) => {
    not @lost.has(at) and (from.head == target or from.previous == target or from.next == target)
  })
}

// Returns whether there's any way to name every entry in the directories that exist, and to give
// each empty file a record. It tries every order of naming a directory and reaching another chunk.
pub fn Wreck.has_a_way_out(self) -> Bool {
  survivors = @survivors()
  entries = survivors.filter((at, survivor) => survivor.names.is_empty() and at != root).keys()
  empty_files = survivors.count((at, survivor) => @lost.has(at) and survivor.bytes is not none)
  var free = List.filled(small_chunks, Int(small.records))
  var tops = List.filled(small_chunks, List<Address>())
  for at, entry in @stored {
    if entry.body != :directory {
      free[at.0] -= Int(not @lost.has(at))
    } else if @has_names(at) or (survivors.get(at) is some(kept) and kept.bytes is none) {
      free[at.0] -= 1
      tops[at.0].push(@top_of(at, survivors))
    }
  }

  // A try has the chunks where the root was given a part, and the directories that were named.
  var tries: List<(List<Int>, List<Address>)> = [([], [])], seen = Set<(List<Int>, List<Address>)>()
  while tries.pop() is some((reached, named)) {
    if seen.has((reached, named)) { continue }
    seen.add((reached, named))
    if free.sum() < reached.size + entries.size + empty_files { continue }

    var room = -reached.size
    for chunk in 0..small_chunks {
      if reached.has(chunk) or tops[chunk].any(top => top == root or named.has(top)) {
        room += free[chunk]
      } else if free[chunk] > 0 {
        tries.push(((reached + [chunk]).sorted(), named))
      }
    }

    if room >= entries.size { return true }
    for entry in entries {
      if room > named.size and survivors[entry].bytes is none and not named.has(entry) {
        tries.push((reached, (named + [entry]).sorted()))
      }
    }
  }

  false
}

// Returns the root or the entry that a directory's part is under.
fn Wreck.top_of(self, part: Address, survivors: Map<Address, Survivor>) -> Address {
  name = survivors[@directory_of(part)].names.first() else return @directory_of(part)
  :name(home, _) = @stored[name].body else panic("only names are listed")
  @top_of(home, survivors)
}

fn Wreck.survivors(self) -> Map<Address, Survivor> {
  var survivors = Map<Address, Survivor>()
  for at, first in @stored {
    if at != first.head { continue }
    if first.body == :directory {
      @save_directory(at, edit survivors)
    } else {
      @save_file(at, edit survivors)
    }
  }

  survivors
}

// This has every entry in /lost+found.
pub fn Wreck.expected(self) -> Expected {
  survivors = @survivors()
  var all = Expected {}
  for at, survivor in survivors {
    paths = @paths(at, survivors)
    size = survivor.bytes?.size else 0
    for path in paths { all.picture[path] = survivor.bytes }
    if survivor.is_cut { all.cut.extend(paths.map(path => Cut { path, size })) }
    if survivor.names.is_empty() and at != root { all.found.extend(paths) }
    all.blocks_used += size.ceil_div(512)
  }

  if not all.found.is_empty() { all.picture["/lost+found"] = none }
  all.cut.sort_by(file => file.path[..])
  all.found.sort()
  all
}

fn Wreck.save_file(self, head: Address, edit survivors: Map<Address, Survivor>) {
  (names, parts) = (@names_of(head), @parts_of(head))
  if not names.is_empty() or not @lost.has(head) {
    survivors[head] = Survivor { names, bytes: List<u8>(), is_cut: parts.any(at => @lost.has(at)) }
  }

  for stretch in parts.split_where(at => @lost.has(at)) {
    first = stretch.first() else continue
    survivors.get_or_insert(first, Survivor {}).bytes = stretch.flat_map(at => {
      if @stored[at].body is :file(bytes) { bytes } else { panic("a file's parts have bytes") }
    })
  }
}

fn Wreck.save_directory(self, head: Address, edit survivors: Map<Address, Survivor>) {
  var is_known = head == root
  for part in @parts_of(head) {
    if @lost.has(part) and not @has_names(part) { continue }
    if @directory_of(part) == head { is_known = true } else { survivors[part] = Survivor {} }
  }

  names = @names_of(head)
  if is_known {
    survivors[head] = Survivor { names }
  } else if not names.is_empty() {
    survivors[head] = Survivor { names, bytes: List<u8>(), is_cut: true }
  }
}

fn Wreck.has_names(self, part: Address) -> Bool {
  @stored.any((at, entry) => not @lost.has(at) and entry.body is :name(home, _) and home == part)
}

// A lost part stays in its directory if a part beside it survived.
fn Wreck.directory_of(self, part: Address) -> Address {
  witnesses: [Address?; 3] = [part, @stored[part].previous, @stored[part].next]
  if witnesses.any(witness => witness is some(at) and not @lost.has(at)) {
    @stored[part].head
  } else {
    part
  }
}

fn Wreck.names_of(self, head: Address) -> List<Address> {
  @stored
    .filter((at, entry) => entry.head == head and entry.body is :name(_, _) and not @lost.has(at))
    .keys()
}

fn Wreck.parts_of(self, head: Address) -> List<Address> {
  var parts: List<Address> = [head]
  while @stored[parts[parts.size - 1]].next is some(next) { parts.push(next) }
  parts
}

fn Wreck.paths(self, at: Address, survivors: Map<Address, Survivor>) -> List<Text> {
  if at == root { return [""] }
  if survivors[at].names.is_empty() { return ["/lost+found/{at.0}.{at.1}"] }

  survivors[at].names.map(name => {
    :name(part, text) = @stored[name].body else panic("only names are listed")
    "{@paths(@directory_of(part), survivors)[0]}/{text}"
  })
}
