// Finds the broken ends that may be right under a jacket's plaster. Its block is drawn with rock
// beyond them, but that rock may have left the ground with the bone across the break.
import bytes { Bytes }
import json { Json }
import ./blocks { Block }
import ./convex { Direction, HalfPlane }
import ./geometry
import ./pieces { Piece, PieceId }

// A piece, and the side that it's on of one of its breaks.
pub data BareEnd { piece: PieceId, side: HalfPlane }

pub BareEnd is Json, Bytes

// `bone` is all the pieces of one bone, and `held` is what's in the block.
pub fn of_bone(bone: [Piece], block: Block, held: Set<PieceId>) -> List<BareEnd> {
  var ends = List<BareEnd>()
  for piece in bone {
    if not held.has(piece.id) { continue }

    for side in piece.broken_sides() {
      if not block.is_split_at(side) and not met_across(piece, side, bone).all(id => held.has(id)) {
        ends.push(BareEnd { piece: piece.id, side })
      }
    }
  }

  ends
}

// The pieces that lie against this one across a break. A corner isn't enough, unless this piece
// only comes to a point there, and then it's the nearest that count.
fn met_across(piece: Piece, side: HalfPlane, bone: [Piece]) -> List<PieceId> {
  (far_side, along) = (side.flipped(), side.outward.turned_left())
  own = stretches_on(piece, side, along)

  var overlaps = List<(PieceId, Int)>()
  for other in bone {
    if not other.breaks.any(crack => crack.side == far_side) { continue }

    theirs = stretches_on(other, far_side, along)
    longest = own.filter_map(a => theirs.map(b => a.overlap(b)).max()).max() else continue
    overlaps.push((other.id, longest))
  }

  most = overlaps.map(((_, overlap)) => overlap).max() else return []
  overlaps.filter_map(((id, overlap)) => if overlap > 0 or overlap == most { id } else { none })
}

// Part of a line, by how far its ends reach along that line.
data Stretch { start: Int, stop: Int }

// It's negative if there's a gap between them.
fn Stretch.overlap(self, other: Stretch) -> Int {
  min(@stop, other.stop) - max(@start, other.start)
}

// Where a piece's outline runs along a break's line, or has a corner on it.
fn stretches_on(piece: Piece, side: HalfPlane, along: Direction) -> List<Stretch> {
  var stretches = List<Stretch>()
  for i, corner in piece.outline {
    if not side.is_reached_by(corner) { continue }

    next = geometry.corner_after(piece.outline, i)
    from = along.reach(corner)
    to = if side.is_reached_by(next) { along.reach(next) } else { from }
    stretches.push(Stretch { start: min(from, to), stop: max(from, to) })
  }

  stretches
}
