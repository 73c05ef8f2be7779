// The plain version of the package, as it was before it was tuned. The tests compare the two, so
// change this folder only when an answer or the format is meant to change.

import chunkfs/device { Device }
import /src/layout { Chunk, Shape }
import /src/problem { Problem }
import ./checker { Recovery, Survey }
import ./chunks { Chunks }
import ./record { Span }
import ./tree { Info, Tree }

// A mounted file system. Make every call on it with the same Device, and mount that only once at a
// time. After a crash, drop the Volume and mount again.
pub unique type Volume {
  tree: Tree,

  // What the mount had to do.
  pub readonly recovery: Recovery = Recovery {},

  // Once this many chunks have unsynced changes, the next change syncs first. So a crash leaves
  // fewer dirty chunks than this, besides those of the last call.
  pub sync_after_chunks: Size = 16,

  // A fault has left a change half made in memory, and it must never be committed or seen.
  is_stopped: Bool = false,
}

// Erases the device, and makes an empty volume of as many chunks as fit.
pub fn Volume.format(shape: Shape = Shape {}) -> Volume fails Problem uses Device {
  var volume = Volume { tree: Tree(Chunks.format(shape)) }
  volume.tree.make_root()
  volume.sync()
  volume
}

// Opens the device's volume, after recovering its dirty chunks if it has any.
pub fn Volume.mount() -> Volume fails Problem uses Device {
  var opened = Chunks.open()
  recovery = checker.recover(edit opened)
  Volume { tree: Tree(take opened), recovery }
}

// Makes every change so far safe from a crash, and leaves every chunk clean.
pub fn Volume.sync(edit self) fails Problem uses Device {
  @stop_on_fault((edit tree) => tree.store.sync())
}

// Syncs, and then checks every chunk, which takes time in proportion to the disk. A crash never
// calls for this, but it finds damage in the clean chunks.
pub fn Volume.check_all(edit self) -> Survey fails Problem uses Device {
  @sync()
  checker.survey(@tree.store.chunks)
}

// Makes an empty directory, in one that exists.
pub fn Volume.make_directory(edit self, path: Str) fails Problem uses Device {
  @change((edit tree) => tree.create(path, :directory))
}

// Returns the names in a directory, sorted by their bytes.
pub fn Volume.list(edit self, path: Str) -> List<Text> fails Problem uses Device {
  @running_tree().list(path)
}

// Makes an empty file, in a directory that exists.
pub fn Volume.create(edit self, path: Str) fails Problem uses Device {
  @change((edit tree) => tree.create(path, :file(Span {})))
}

// Returns a file's bytes from `offset` on, up to `limit` of them.
pub fn Volume.read(edit self, path: Str, offset: Size = 0, limit: Size = Size.largest()) -> List<u8>
    fails Problem uses Device {
  @running_tree().read(path, offset, limit)
}

// Writes at an offset, and grows the file if it needs to. A gap is filled with zeros. Bytes that
// the file already had are overwritten in place, so a crash may leave each block of those old or
// new.
pub fn Volume.write(edit self, path: Str, offset: Size, bytes: [u8]) fails Problem uses Device {
  @change((edit tree) => tree.write(path, offset, bytes))
}

// Adds bytes to the end of a file. A crash keeps all of them or none.
pub fn Volume.append(edit self, path: Str, bytes: [u8]) fails Problem uses Device {
  @change((edit tree) => tree.write(path, none, bytes))
}

// Cuts a file short, or pads it with zeros.
pub fn Volume.resize(edit self, path: Str, size: Size) fails Problem uses Device {
  @change((edit tree) => tree.resize(path, size))
}

// Gives a file another name, as a hard link does.
pub fn Volume.link(edit self, existing: Str, path: Str) fails Problem uses Device {
  @change((edit tree) => tree.link(existing, path))
}

// Moves a file or a directory in one step. It replaces a file, or an empty directory, that's at
// `to`.
pub fn Volume.rename(edit self, from: Str, to: Str) fails Problem uses Device {
  @change((edit tree) => tree.rename(from, to))
}

// Removes an empty directory, or one of a file's names. A file goes with its last name.
pub fn Volume.remove(edit self, path: Str) fails Problem uses Device {
  @change((edit tree) => tree.remove(path))
}

// Removes a file that has no other name, and wipes its blocks by the next sync.
pub fn Volume.shred(edit self, path: Str) fails Problem uses Device {
  @change((edit tree) => tree.shred(path))
}

// Says whether a path is a directory or a file, and a file's size.
pub fn Volume.info(edit self, path: Str) -> Info fails Problem uses Device {
  @running_tree().info(path)
}

// Returns the chunks that a file or a directory runs through, in order.
pub fn Volume.chunks_of(edit self, path: Str) -> List<Chunk> fails Problem uses Device {
  @running_tree().chunks_of(path)
}

fn Volume.running_tree(edit self) -> edit Tree fails Problem {
  if @is_stopped { fail :needs_mount }
  @tree
}

fn Volume.change(edit self, work: fn(edit Tree) fails Problem) {
  if @tree.store.changed.size >= @sync_after_chunks { @sync() }
  @stop_on_fault(work)
}

// Does some work, and stops the volume if a fault cuts it short.
fn Volume.stop_on_fault(edit self, work: fn(edit Tree) fails Problem) {
  work(edit @running_tree()) catch failure {
    @is_stopped = failure.is_fault()
    fail failure
  }
}
