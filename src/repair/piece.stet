// The unbroken pieces that lost records have left of the chains. A sound chain is one piece.

import ../record { Address, are_joined }
import ./scan { Scan }

pub data Piece {
  // Where its records say that the head is, which may be in another piece or lost.
  head: Address,
  names: List<Address> = [],
  parts: List<Address> = [],
  is_directory: Bool = false,

  // Where its two ends point, if that's to a lost record or to one that doesn't answer.
  lost_before: Address? = none,
  lost_after: Address? = none,
}

pub fn Piece.has_head(self) -> Bool { @parts.first() == @head }

pub fn Piece.gaps(self) -> List<Address> { [@lost_before, @lost_after].filter_map(gap => gap) }

// Returns whether a piece that names this one's head came off it. If not, that piece is from an
// earlier file, whose head was wiped from the same slot.
pub fn Piece.has_lost(self, piece: Piece, found: Scan) -> Bool {
  // A directory has only one name, so if that survived, it's still joined.
  if piece.is_directory != @is_directory { return false }

  gap = (if @is_directory { @lost_after } else { @lost_before }) else return false

  // A head's slot is never used again while a name in its own chunk points to it. So such a name is
  // this file's, as a lookup takes it to be, and so are those that it's joined to.
  if piece.names.any(name => name.chunk == @head.chunk) { return true }
  not piece.gaps().any(at => at != gap and at.chunk == @head.chunk and found.records.has(at))
}

// Returns the unbroken pieces. Their order doesn't depend on how the chunks came to be read.
pub fn pieces(found: Scan) -> List<Piece> {
  var addresses = found.records.keys(), seen = Set<Address>(), all = List<Piece>()
  addresses.sort_by_int(at => at.chunk * found.layout.shape.records + at.slot)
  for at in addresses {
    if seen.has(at) { continue }

    piece = piece_from(found, start_of_piece(found, at))
    seen.extend(piece.names)
    seen.extend(piece.parts)
    all.push(piece)
  }

  all
}

// Records that make a ring start at the one that was given.
fn start_of_piece(found: Scan, member: Address) -> Address {
  var at = member
  while found.records[at].previous() is some(previous) and is_join(found, previous, at) {
    at = previous
    if at == member { break }
  }

  at
}

fn piece_from(found: Scan, start: Address) -> Piece {
  first = found.records[start]
  var piece = Piece { head: first.head(), lost_before: first.previous() }, at = start
  loop {
    member = found.records[at]
    if member.is_name() { piece.names.push(at) } else { piece.parts.push(at) }
    (piece.is_directory, piece.lost_after) = (member.is_directory(), member.next())

    next = member.next() else return piece
    if next == start or not is_join(found, at, next) { return piece }
    at = next
  }
}

fn is_join(found: Scan, left_at: Address, right_at: Address) -> Bool {
  found.records.get(left_at) is some(left)
    and found.records.get(right_at) is some(right)
    and are_joined(left_at, left, right_at, right)
}
