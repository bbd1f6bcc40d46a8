import ./helpers { piece, points }
import ./parameters { Parameters }
import ./plans

fn left_part(whole: Piece, line: Str) -> Piece {
  ends = points(line)
  whole.part_left_of(Line { from: ends[0], to: ends[1] }, 1) else panic("the line crosses it")
}

// The piece as the first release saved it.
fn without_ends(saved: Piece) -> Piece {
  Piece { ..saved, breaks: saved.breaks.map(crack => Break { ..crack, ends: none }) }
}

test "a break that was saved without its ends excuses only the corners on its line" {
  horseshoe = piece("u", "0,0 1000,0 1000,100 100,100 100,500 495,500 495,600 0,600")
  west = without_ends(left_part(horseshoe, "500,0 500,100"))
  side = west.breaks[0].side
  expect west.is_broken_at(side) and west.allows_face(side, 5) and not west.allows_face(side, 6)

  north = left_part(west, "0,300 100,300")
  expect not north.is_broken_at(side) and not north.allows_face(side, 6)
}

fn slab() -> Piece { piece("slab", "0,0 2000,0 2000,477 0,477", 100, 101) }

// A piece from below the slab's diagonal, as an earlier release saved it. That kept no lines, so
// each of these cuts rounded a new corner a little further over the first.
fn crept_piece() -> Piece {
  var part = left_part(slab(), "2000,477 0,0")
  for line in [
    "1239,0 1239,1", "810,1 810,0", "972,0 972,1", "916,1 916,0", "940,0 940,1", "930,0 930,1",
  ] {
    part = left_part(Piece { ..part, lines: [] }, line)
  }

  expect part.outline == points("916,0 930,0 930,224 916,220")
  part
}

fn disturbs(chosen: Piece, other: Piece) -> Bool {
  plans.grow([chosen], [], Parameters {}).block.disturbs(other)
}

test "a far piece whose rounded corners creep into a block is no longer excused by its break" {
  expect disturbs(left_part(slab(), "0,0 2000,477"), crept_piece())
}

test "a block isn't split off at a break that its own piece has crept over" {
  expect disturbs(crept_piece(), piece("tooth", "930,222 928,240 920,240", 50, 60))
}
