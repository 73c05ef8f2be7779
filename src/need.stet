// What a chunk must have free for something new to go in it. Both the test of one chunk and the
// skip to the next that may do are worked out from this, so they can't disagree.

import ./directory_parts { DirectoryParts }
import ./free_map { Room }
import ./layout { Chunk }
import ./record { Address }
import ./shortlists { Shortlists }

pub data Need {
  // What it takes in any chunk, apart from a name.
  room: Room = Room {},

  // The directory that's to have a new name in the chunk, if any.
  name_in: read DirectoryParts? = none,

  // The records that will be removed first.
  vacated: [Address] = [],

  // A chunk where the same call will take some other records, and how many.
  reserved: (Chunk, Int)? = none,
}

// A name takes a second record in a chunk that its directory doesn't reach yet.
pub fn records_for_name(is_reached: Bool) -> Int {
  if is_reached { 1 } else { 2 }
}

pub inline fn Need.room_in(self, chunk: Chunk) -> Room {
  var room = @usual_room(is_reached: @name_in is some(directory) and directory.reaches(chunk))
  room.records -= @vacated.count(at => at.chunk == chunk)
  if @reserved is some((home, records)) and home == chunk { room.records += records }
  room
}

// Returns the first chunk from `start` on that may have the room. It skips none that would do.
pub fn Need.next_hope(self, edit lists: Shortlists, start: Size) -> Size {
  var next = lists.next(@usual_room(is_reached: false), start)

  // Most directories then never need lists of their own.
  if next == start { return next }

  if @name_in is some(directory) {
    room = @usual_room(is_reached: true)
    next = min(next, lists.next_in(directory.head, room, start, () => directory.chunks()))
  }

  for at in @vacated {
    if at.chunk >= start { next = min(next, at.chunk) }
  }

  next
}

// What it takes in a chunk where nothing is vacated or reserved.
inline fn Need.usual_room(self, is_reached: Bool) -> Room {
  if @name_in is none { return @room }
  Room { ..@room, records: @room.records + records_for_name(is_reached) }
}
