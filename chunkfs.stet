// A file system that's divided into self-contained chunks, so that recovery from a crash only has
// to check the chunks that were being changed.

pub module

import ./device { Device }
import ./src/checker
import ./src/chunks { Chunks }
import ./src/directories { Directories }
import ./src/disk { Disk }
import ./src/free_map { FreeMap }
import ./src/layout
import ./src/problem
import ./src/raw_reads { read_map_blocks, read_record_blocks, read_slot }
import ./src/record { Record }
import ./src/repair/plan { Plan }
import ./src/store { Store }
import ./src/tree { Tree }
import ./src/wipe { wipe }

pub type Problem = problem.Problem
pub type Shape = layout.Shape
pub type RecordCount = layout.RecordCount
pub type DataBlockCount = layout.DataBlockCount
pub type Chunk = layout.Chunk
pub type ChunkCount = layout.ChunkCount
pub type Info = tree.Info
pub type Recovery = checker.Recovery
pub type Survey = checker.Survey
pub type Repair = plan.Repair
pub type Cut = plan.Cut

// The longest name that a file can have, in bytes.
pub const max_name_size = record.max_name_size

// The most chunks that a volume can have.
pub const max_chunks = layout.max_chunks

// No write gets around the dirty flags.
claim never uses Device.write except [Disk.write]

claim never uses Disk.write except [
  Chunks.format,
  chunks.read_flags,
  Chunks.write,
  Chunks.mark_dirty,
  Chunks.commit,
  Chunks.commit_keeping_flags,
]

claim never uses Device.erase except [Volume.format]

// Only a sync lets freed blocks be used again.
claim never uses FreeMap.note_commit except [Store.sync]

// Only a shred has blocks wiped, either at once, or by the sync or the recovery that follows.
claim never uses wipe except [Store.wipe_removed, Store.sync, checker.recover]
claim never uses Store.wipe_removed except [Volume.shred]

// These two are the ones that claim to keep the cache of paths fresh.
claim never uses Directories.unlink except [Tree.rename, Tree.remove_at]

// A mounted file system. Make every call on it with the same Device, and mount that only once at a
// time. After a crash, drop the Volume and mount again.
pub unique type Volume {
  tree: Tree,

  // What the mount had to do.
  pub readonly recovery: Recovery = Recovery {},

  // Once this many chunks have unsynced changes, the next change syncs first. So a crash leaves
  // fewer dirty chunks than this, besides those of the last call.
  pub sync_after_chunks: Size = 16,

  // A fault has left a change half made in memory, and it must never be committed or seen.
  is_stopped: Bool = false,
}

// Erases the device, and makes an empty volume of as many chunks as fit.
pub fn Volume.format(shape: Shape = Shape {}) -> Volume fails Problem uses Device {
  var volume = Volume { tree: Tree(Chunks.format(shape)) }
  volume.tree.make_root()
  volume.sync()
  volume
}

// Opens the device's volume, after recovering its dirty chunks if it has any.
pub fn Volume.mount() -> Volume fails Problem uses Device {
  // Damage inside a chunk never stops a mount.
  claim succeeds or fails :device_failed | :damaged_flags | :not_formatted | :disk_too_small

  // What it reads depends on the dirty chunks and their crossings, and not on the disk's size.
  claim if succeeds {
    shape = result.tree.store.chunks.layout.shape
    dirty = result.recovery.dirty_chunks.size
    far_ends = result.recovery.far_ends_read
    blocks_read(shape) <= 1 + dirty * (1 + shape.records + shape.map_blocks()) + far_ends
      and far_ends <= dirty * 2 * shape.records
  }

  claim never uses Device.read except [
    Disk.read_block,
    read_slot,
    read_record_blocks,
    read_map_blocks,
  ]

  var opened = Chunks.open()
  recovery = checker.recover(edit opened)
  Volume { tree: Tree(take opened), recovery }
}

// Each of these four claims that it makes one read, of this many blocks.
spec fn blocks_read(shape: Shape) -> Int {
  Disk.read_block.calls.size
    + read_slot.calls.size
    + read_record_blocks.calls.size * shape.records
    + read_map_blocks.calls.size * shape.map_blocks()
}

// Makes every change so far safe from a crash, and leaves every chunk clean.
pub fn Volume.sync(edit self) fails Problem uses Device {
  @stop_on_fault((edit tree) => tree.store.sync())
}

// Syncs, and then checks every chunk, which takes time in proportion to the disk. A crash never
// calls for this, but it finds damage in the clean chunks.
pub fn Volume.check_all(edit self) -> Survey fails Problem uses Device {
  @sync()
  checker.survey(@tree.store.chunks)
}

// Syncs, and then mends all damage in the suspect chunks, in those that are in use, and in any that
// their records point into. A crash leaves all of that done, or none of it.
pub fn Volume.repair(edit self, take suspects: List<Int> = []) -> Repair fails Problem uses Device {
  named = @sync_for_repair(suspects)
  var report = Repair {}
  @stop_on_fault((edit tree) => {
    planned = Plan(tree.store.chunks, named)
    planned.carry_out(edit tree.store.chunks)
    tree.forget_all()
    report = planned.report
  })

  report
}

// Syncs, and then gives the report or the refusal that `repair` would, but writes nothing more.
pub fn Volume.preview_repair(edit self, take suspects: List<Int> = []) -> Repair fails Problem
    uses Device {
  claim never uses Device.write except [Volume.sync]

  named = @sync_for_repair(suspects)
  Plan(@tree.store.chunks, named).report
}

// Makes an empty directory, in one that exists.
pub fn Volume.make_directory(edit self, path: Str) fails Problem uses Device {
  @change((edit tree) => tree.create(path, Record.directory()))
}

// Returns the names in a directory, sorted by their bytes.
pub fn Volume.list(edit self, path: Str) -> List<Text> fails Problem uses Device {
  @running_tree().list(path)
}

// Makes an empty file, in a directory that exists.
pub fn Volume.create(edit self, path: Str) fails Problem uses Device {
  @change((edit tree) => tree.create(path, Record.file(0, 0)))
}

// Returns a file's bytes from `offset` on, up to `limit` of them.
pub fn Volume.read(edit self, path: Str, offset: Size = 0, limit: Size = Size.largest()) -> List<u8>
    fails Problem uses Device {
  @running_tree().read(path, offset, limit)
}

// Writes at an offset, and grows the file if it needs to. A gap is filled with zeros. Bytes that
// the file already had are overwritten in place, so a crash may leave each block of those old or
// new.
pub fn Volume.write(edit self, path: Str, offset: Size, bytes: [u8]) fails Problem uses Device {
  @change((edit tree) => tree.write(path, offset, bytes))
}

// Adds bytes to the end of a file. A crash keeps all of them or none.
pub fn Volume.append(edit self, path: Str, bytes: [u8]) fails Problem uses Device {
  @change((edit tree) => tree.write(path, none, bytes))
}

// Cuts a file short, or pads it with zeros.
pub fn Volume.resize(edit self, path: Str, size: Size) fails Problem uses Device {
  @change((edit tree) => tree.resize(path, size))
}

// Gives a file another name, as a hard link does.
pub fn Volume.link(edit self, existing: Str, path: Str) fails Problem uses Device {
  @change((edit tree) => tree.link(existing, path))
}

// Moves a file or a directory in one step. It replaces a file, or an empty directory, that's at
// `to`.
pub fn Volume.rename(edit self, from: Str, to: Str) fails Problem uses Device {
  @change((edit tree) => tree.rename(from, to))
}

// Removes an empty directory, or one of a file's names. A file goes with its last name.
pub fn Volume.remove(edit self, path: Str) fails Problem uses Device {
  @change((edit tree) => tree.remove(path))
}

// Removes a file that has no other name, and wipes the blocks that it has. They're zeros by the
// time the next sync returns, unless another file has been given them.
pub fn Volume.shred(edit self, path: Str) fails Problem uses Device {
  claim never uses Store.sync except [Volume.change]

  @change((edit tree) => tree.shred(path))
}

// Says whether a path is a directory or a file, and a file's size.
pub fn Volume.info(edit self, path: Str) -> Info fails Problem uses Device {
  @running_tree().info(path)
}

// Returns the chunks that a file or a directory runs through, in order.
pub fn Volume.chunks_of(edit self, path: Str) -> List<Chunk> fails Problem uses Device {
  @running_tree().chunks_of(path)
}

fn Volume.running_tree(edit self) -> edit Tree fails Problem {
  if @is_stopped { fail :needs_mount }
  @tree
}

// Returns the suspects as chunks. They're checked first, so that a refusal changes nothing.
fn Volume.sync_for_repair(edit self, suspects: [Int]) -> List<Chunk> {
  count = @running_tree().store.chunks.layout.chunk_count
  if not suspects.all(chunk => 0 <= chunk < count) { fail Problem.no_such_chunk }

  @sync()
  suspects.map(chunk => Chunk(chunk))
}

fn Volume.change(edit self, work: fn(edit Tree) fails Problem) {
  if @tree.store.maps.changed.size >= @sync_after_chunks { @sync() }
  @stop_on_fault(work)
}

// Does some work, and stops the volume if a fault cuts it short.
fn Volume.stop_on_fault(edit self, work: fn(edit Tree) fails Problem) {
  work(edit @running_tree()) catch failure {
    @is_stopped = failure.is_fault()
    fail failure
  }
}
