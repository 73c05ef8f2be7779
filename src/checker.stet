// Checks chunks: the dirty ones after a crash, or all of them on request.

import ../device { Device }
import ./chunks { Chunks }
import ./inspection { inspect, inspect_dirty }
import ./layout { Chunk }
import ./problem { Problem }
import ./raw_reads { read_map_blocks, read_record_blocks, read_slot }
import ./wipe { wipe }

// What a mount did to recover from a crash.
pub data Recovery {
  dirty_chunks: List<Chunk> = [],

  // Where it met damage, in order. It only looks in the dirty chunks and at their far ends.
  damaged_chunks: List<Chunk> = [],

  // How many pointers led out of the dirty chunks. Each costs one block's read.
  far_ends_read: Int = 0,

  // How many records were rolled back, and blocks of free maps rebuilt.
  blocks_repaired: Int = 0,
}

// Once the package is installed, a record that holds lists doesn't print without this.
pub Recovery is Shown {
  fn text(self) -> Text {
    "Recovery \{ dirty_chunks: {@dirty_chunks}, damaged_chunks: {@damaged_chunks}, "
      + "far_ends_read: {@far_ends_read}, blocks_repaired: {@blocks_repaired} }"
  }
}

// What a check of every chunk counted.
pub data Survey { chunks: Int, crossings: Int = 0, free_records: Int = 0, free_blocks: Int = 0 }

// Returns each dirty chunk to how it was at the last commit, wipes what that commit shredded, and
// then clears the flags. If that's cut short, the flags are still set, and it can simply be run
// again. A bad record is left as it is.
pub fn recover(edit disk: Chunks) -> Recovery {
  // Only dirty chunks are written, and only they and their far ends are read.
  claim before Chunks.write(_, chunk) { (old disk.dirty).has(chunk) }
  claim before inspect(_, chunk) { (old disk.dirty).has(chunk) }
  claim never uses Chunks.read except [inspect]
  claim never uses Device except [Chunks.read, Chunks.write, Chunks.commit]

  // No flag is cleared until every dirty chunk has been checked.
  claim before Chunks.commit(_) {
    every chunk in old disk.dirty { inspect(chunk: chunk) returned _ }
  }

  claim if succeeds { disk.dirty.is_empty() }

  // No damage stops it.
  claim succeeds or fails :device_failed

  // Even if it fails, it reads a chunk's records and map once, and at most two far ends a record.
  spec count = old disk.dirty.size
  spec most_far_ends = 2 * old disk.layout.shape.records
  claim read_record_blocks.calls.size <= count and read_map_blocks.calls.size <= count
  claim read_slot.calls.size <= count * most_far_ends
  claim if succeeds {
    read_slot.calls.size == result.far_ends_read and result.dirty_chunks == (old disk.dirty).keys()
  }

  dirty_chunks = disk.dirty.keys()
  (inspected, far_ends_read) = inspect_dirty(disk)
  var blocks_repaired = 0, damaged = Set<Chunk>()
  for chunk in dirty_chunks {
    findings = inspected[chunk]
    damaged.extend(findings.evidence.damaged_chunks())
    repairs = findings.repairs()
    for repair in repairs { disk.write(chunk, repair.number, repair.block) }
    blocks_repaired += repairs.size
    wipe(edit disk, chunk, findings.to_wipe)
  }

  disk.commit()
  Recovery { dirty_chunks, damaged_chunks: damaged.keys().sorted(), far_ends_read, blocks_repaired }
}

// Checks every chunk of a clean volume, none of which should need a repair.
pub fn survey(disk: Chunks) -> Survey {
  var totals = Survey { chunks: disk.layout.chunk_count }, far_ends = 0
  for chunk in 0..disk.layout.chunk_count {
    findings = inspect(disk, chunk)
    if findings.evidence.first_blamed is some(damaged) { fail Problem.damaged_chunk(damaged) }
    is_sound = findings.rollbacks.is_empty() and findings.map_repairs.is_empty()
    if not is_sound { fail Problem.damaged_chunk(chunk) }

    far_ends += findings.far_ends
    totals.free_records += findings.room.records
    totals.free_blocks += findings.room.blocks
  }

  // Each crossing was seen from both of its ends.
  Survey { ..totals, crossings: far_ends / 2 }
}
