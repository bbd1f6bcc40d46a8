import ./helpers { piece, points }

fn left_part(whole: Piece, line: Str) -> Piece {
  ends = points(line)
  whole.part_left_of(ends[0], ends[1], 1) else panic("the line crosses it")
}

// The piece as the first release saved it.
fn without_ends(saved: Piece) -> Piece {
  Piece { ..saved, breaks: saved.breaks.map(crack => Break { ..crack, ends: none }) }
}

test "a break that was saved without its ends excuses only the corners on its line" {
  horseshoe = piece("u", "0,0 1000,0 1000,100 100,100 100,500 495,500 495,600 0,600")
  west = without_ends(left_part(horseshoe, "500,0 500,100"))
  side = west.breaks[0].side
  expect west.is_broken_at(side) and west.allows_face(side, 5) and not west.allows_face(side, 6)

  north = left_part(west, "0,300 100,300")
  expect not north.is_broken_at(side) and not north.allows_face(side, 6)
}
