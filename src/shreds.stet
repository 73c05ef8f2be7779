// Wipes the blocks of shredded files, each as soon as no crash could bring its file back.
//
// A block that a file gained since the last commit is wiped at once. The others wait for the sync,
// which marks their parts' slots, commits the removal, and then wipes them.

import ../device { block_size }
import ./chunks { Chunks }
import ./layout { Chunk }
import ./map_cache { MapCache }
import ./record { Address, Run, has_block }
import ./record_cache { Change }
import ./slots
import ./wipe { wipe }

// `waiting` has the slots whose committed parts have been shredded.
pub type Shreds { waiting: Set<Address> = Set() }

pub fn Shreds.new() -> Shreds { Shreds {} }

// Starts on a part that has just been removed. The blocks that it gained since the last commit
// could go to another file at any time, so they're wiped now. The rest are held until the sync.
pub fn Shreds.start(edit self, edit disk: Chunks, edit maps: MapCache, at: Address, runs: [Run]) {
  // It writes in no block that a file has, or would get back after a crash.
  claim before wipe(_, chunk, wiped) {
    chunk == at.chunk
      and if (old maps).loaded(chunk) is some(map) {
        every block: Int {
          if has_block(wiped, block) { not map.is_used(block) and not map.was_used(block) }
        }
      }
  }

  unsynced = maps.ask(disk, at.chunk, map => map.free_among(runs))
  wipe(edit disk, at.chunk, unsynced)
  if unsynced.sum(run => run.count) < runs.sum(run => run.count) { @waiting.add(at) }
}

// Marks the slots of the shredded parts, so that recovery can find them. `blocks` has a slot for
// each change, which isn't sealed yet.
pub inline fn Shreds.mark(self, changes: [Change], edit blocks: [u8]) {
  if @waiting.is_empty() { return }

  for index, change in changes {
    if @waiting.has(change.at) { slots.mark_shredded(edit blocks.chunk(index, block_size)) }
  }
}

// Commits the changes that a sync has written, and wipes the blocks that were waiting for that. The
// flags stay set, so that recovery finishes a wipe that's cut short.
pub fn Shreds.finish(edit self, edit disk: Chunks, edit maps: MapCache, changes: [Change]) {
  if @waiting.is_empty() { return }

  disk.commit_keeping_flags()
  for change in changes {
    if not @waiting.has(change.at) { continue }
    wipe_unused(edit disk, edit maps, change.at.chunk, change.before.runs())
  }

  @waiting.clear()
}

fn wipe_unused(edit disk: Chunks, edit maps: MapCache, chunk: Chunk, runs: [Run]) {
  // It wipes just those of the blocks that no file has.
  claim before wipe(_, home, wiped) {
    home == chunk
      and if (old maps).loaded(chunk) is some(map) {
        every block: Int {
          has_block(wiped, block) == (has_block(runs, block) and not map.is_used(block))
        }
      }
  }

  unused = maps.ask(disk, chunk, map => map.unused_among(runs))
  wipe(edit disk, chunk, unused)
}
