// Divides a jacket's pieces between the two sides of a line.
import ./convex { HalfPlane }
import ./lines { Line, Side }
import ./pieces { Piece, PieceId }
import ./refusal { Refusal }

// The side that a piece is on, or none if it has to be broken. `left` is the line's left half.
fn side_of(piece: Piece, left: HalfPlane) -> Side? {
  claim (result is none) == is_crossed(piece, left)
  claim if result is some(side) { lies_on(piece, side, left) }

  // A break's corners are rounded, and may be just over its line.
  if piece.breaks.any(crack => crack.side == left) { return :left }
  if piece.breaks.any(crack => crack.side == left.flipped()) { return :right }

  if piece.outline.all(corner => left.excess(corner) <= 0) { return :left }
  if piece.outline.all(corner => left.excess(corner) >= 0) { return :right }
  none
}

// Whether a piece has corners on both sides of a line that it hasn't been broken along.
pub spec fn is_crossed(piece: Piece, left: HalfPlane) -> Bool {
  not lies_on(piece, :left, left) and not lies_on(piece, :right, left)
}

// Whether a piece was broken off on this side of the line, or has no corner on the other.
pub spec fn lies_on(piece: Piece, side: Side, left: HalfPlane) -> Bool {
  sign = if side is :left { 1 } else { -1 }
  was_broken_off = any crack in piece.breaks {
    crack.side.outward.x == sign * left.outward.x
      and crack.side.outward.y == sign * left.outward.y
      and crack.side.limit == sign * left.limit
  }

  was_broken_off or every corner in piece.outline { sign * left.exact_excess(corner) <= 0 }
}

// All or part of the piece that was called `origin`.
pub data Part { origin: PieceId, side: Side, piece: Piece }

// Both lists are in the order of the pieces that were divided.
pub data Division { line: Line, parts: List<Part>, broken: List<PieceId> }

// `break_piece` returns a piece's left and right parts.
pub fn divide(
  pieces: [Piece],
  line: Line,
  break_piece: fn(Piece) -> (Piece, Piece) fails Refusal,
) -> Division {
  // Only a piece that the line crosses is broken.
  claim if succeeds {
    every id in result.broken {
      any piece in pieces { piece.id == id and is_crossed(piece, line.half(:left)) }
    }
  }

  // No piece is lost. One that's crossed has a part on each side, and any other is whole on its
  // own.
  claim if succeeds {
    every piece in pieces { result.accounts_for(piece, line.half(:left)) }
  }

  claim if succeeds { result.has_part_on(:left) and result.has_part_on(:right) }

  half = line.half(:left)
  var parts = List<Part>(), broken = List<PieceId>()
  for piece in pieces {
    if side_of(piece, half) is some(side) {
      parts.push(Part { origin: piece.id, side, piece })
    } else {
      (left, right) = break_piece(piece)
      parts.push(Part { origin: piece.id, side: :left, piece: left })
      parts.push(Part { origin: piece.id, side: :right, piece: right })
      broken.push(piece.id)
    }
  }

  if parts.all(part => part.side is :left) or parts.all(part => part.side is :right) {
    fail Refusal(:bad, "that line leaves nothing on one side")
  }

  Division { line, parts, broken }
}

pub spec fn Division.accounts_for(self, piece: Piece, left: HalfPlane) -> Bool {
  if is_crossed(piece, left) {
    @broken.has(piece.id)
      and (any part in @parts { part.origin == piece.id and part.side is :left })
      and any part in @parts { part.origin == piece.id and part.side is :right }
  } else {
    any part in @parts { part.piece == piece and lies_on(piece, part.side, left) }
  }
}

pub spec fn Division.has_part_on(self, side: Side) -> Bool {
  any part in @parts { part.side == side }
}

pub fn Division.pieces_on(self, side: Side) -> List<Piece> {
  claim every part in @parts {
    if part.side == side { result.has(part.piece) }
  }

  @parts.filter_map(part => if part.side == side { part.piece } else { none })
}

// The first piece that keeps a block from ending at a break along the line, by its old name.
pub fn Division.spoiler(self, margin: Size) -> PieceId? {
  broken_sides = Side.all.filter(
    side => @parts.any(part => part.side == side and part.piece.is_broken_at(@line.half(side)))
  )
  @parts.first_where(
    part => broken_sides.has(part.side)
      and not part.piece.allows_face(@line.half(part.side), margin)
  )?.origin
}
