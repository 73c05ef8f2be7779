// A repair is worked out in memory, and then written as one commit. A preview stops in between.

import ../../device { Device, block_size }
import ../checker
import ../chunks { Chunks }
import ../layout { Chunk }
import ../raw_reads { read_slot }
import ../record { Address, Record }
import ../slots
import ./any_directory
import ./forest { Forest }
import ./lost_found
import ./names
import ./scan { Scan }

// A path of a file that lost a part, and the size that the file has now.
pub data Cut { path: Text, size: Size }

// What a repair did, or would do. Each list is sorted.
pub data Repair {
  damaged_chunks: List<Chunk> = [],
  cut: List<Cut> = [],

  // The paths that were given to what had no name left. They're in /lost+found if that fits.
  found: List<Text> = [],
}

// Once the package is installed, neither record prints without these.
pub Cut is Shown {
  fn text(self) -> Text { "{@path} to {@size} bytes" }
}

pub Repair is Shown {
  fn text(self) -> Text {
    "Repair \{ damaged_chunks: {@damaged_chunks}, cut: {@cut}, found: {@found} }"
  }
}

pub type Plan {
  pub readonly report: Repair = Repair {},
  changes: Map<Address, Record> = Map(),
  wiped_slots: Set<Address> = Set(),
}

// Works out the repair of a volume that's synced.
pub fn Plan.new(disk: Chunks, suspects: [Chunk]) -> Plan {
  // It writes nothing, and reads no file's bytes.
  claim never uses Device except [Chunks.read]
  claim before Chunks.read(_, _, first, into) {
    shape = disk.layout.shape
    first + into.size / block_size <= shape.records or first >= shape.mapped_blocks()
  }

  var scanned = Scan(disk, suspects)
  loop {
    planned = mend(scanned)

    // New records may need a chunk that looks unused. If its map was wiped, it isn't.
    unread = planned.changes.map((at, _) => at.chunk).filter(chunk => not scanned.has_read(chunk))
    if unread.is_empty() { return planned }
    scanned.include(disk, unread)
  }
}

pub fn Plan.carry_out(self, edit disk: Chunks) {
  claim if @report.damaged_chunks.is_empty() { Device.write never called }
  claim never uses Chunks.write except [Plan.commit_and_recover]

  if not @report.damaged_chunks.is_empty() { @commit_and_recover(edit disk) }
}

// The records are committed first, and then recovery rebuilds the maps, as it would after a crash.
// A map that was written any sooner could outlast a crash, and hide a slot that's still bad.
fn Plan.commit_and_recover(self, edit disk: Chunks) {
  require @changes.all((at, _) => at.slot < disk.layout.shape.records)

  // Until that commit, it only writes slots, and their new versions wait for it.
  claim before Chunks.write(_, _, first, bytes) {
    Chunks.commit_keeping_flags returned _
      or (first < old disk.layout.shape.records
        and bytes.size == block_size
        and not slots.is_committed(bytes, old disk.commits))
  }

  disk.mark_dirty(Set.of(@report.damaged_chunks + @changes.map((at, _) => at.chunk)).keys())
  for at, after in @changes {
    before = @old_version(disk, at)
    disk.write(at.chunk, at.slot, slots.encode(disk.commits + 1, before, after))
  }

  disk.commit_keeping_flags()
  _ = checker.recover(edit disk)
}

// A bad slot stays bad until the commit.
fn Plan.old_version(self, disk: Chunks, at: Address) -> Record {
  if @wiped_slots.has(at) { return Record.invalid() }
  read_slot(disk, at) catch :damaged_chunk(_) { Record.invalid() }
}

// Where the orphans are named.
type Destination = lost_found | any_directory

// /lost+found is where a user looks, but it takes records of its own: to make it, and to continue
// it in each chunk that has an entry. Whether those fit depends on where each one goes, so only a
// try can tell. One that fails leaves its draft half made, so the next starts again from the scan.
fn mend(scanned: Scan) -> Plan {
  mend_into(scanned, :lost_found) catch :no_space { mend_into(scanned, :any_directory) }
}

fn mend_into(scanned: Scan, destination: Destination) -> Plan {
  var mended = Forest(scanned)
  names.drop_contradictions(edit mended)
  if mended.draft.damaged.is_empty() { return Plan {} }

  mended.drop_empty_parts()
  new_names = add_records(edit mended, destination)
  mended.relink()

  report = Repair {
    damaged_chunks: mended.draft.damaged.keys().sorted(),
    cut: cuts(mended),
    found: new_names.map(name => mended.path(name)).sorted(),
  }

  Plan { report, changes: mended.draft.changes, wiped_slots: scanned.wiped_slots }
}

// Adds the empty files' records and the orphans' names, and returns those names.
fn add_records(edit mended: Forest, destination: Destination) -> List<Address> {
  match destination {
    :lost_found => {
      mended.restore_file_heads()
      lost_found.name_orphans(edit mended)
    }

    // An empty file can use any record, so the names choose first.
    :any_directory => {
      new_names = any_directory.name_orphans(edit mended)
      mended.restore_file_heads()
      new_names
    }
  }
}

fn cuts(mended: Forest) -> List<Cut> {
  var all = List<Cut>()
  for file in mended.chains {
    if not file.is_cut { continue }

    size = mended.draft.get(file.parts[file.parts.size - 1]).end()
    for name in file.names { all.push(Cut { path: mended.path(name), size }) }
  }

  all.sort_by(file => file.path[..])
  all
}
