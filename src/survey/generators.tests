// Random bones, settings and commands for the digs.
import random
import ../geometry { Point }
import ../helpers { middle_of }
import ../parameters { Parameter }
import ../pieces { Piece }
import ../quarry { Quarry }

pub fn point_near(edit rng: random.Rng, center: Point, reach: Int) -> Point {
  Point {
    x: center.x - reach + rng.below(2 * reach + 1),
    y: center.y - reach + rng.below(2 * reach + 1),
  }
}

// It opens to the east, and its northern arm is the shorter.
pub fn random_horseshoe(edit rng: random.Rng) -> List<Point> {
  (arm, gap, short) = (rng.between(5, 80), rng.between(5, 300), rng.between(100, 400))
  long = short + rng.between(50, 300)
  south = [(0, 0), (long, 0), (long, arm), (arm, arm)]
  north = [(arm, arm + gap), (short, arm + gap), (short, 2 * arm + gap), (0, 2 * arm + gap)]
  (south[..] + north).map(((x, y)) => Point { x, y })
}

// Its stem points east from x = 0, and the arms of its crossbar are swept back by different
// amounts.
pub fn random_hammer(edit rng: random.Rng) -> List<Point> {
  (stem, arm) = (rng.between(5, 80), rng.between(100, 1_000))
  (south, north) = (rng.below(arm / 3), rng.below(arm / 3))
  handle = [(-south, -arm), (0, -stem), (400, -stem), (400, stem), (0, stem), (-north, arm)]
  (handle[..] + [(-500, 0)]).map(((x, y)) => Point { x, y })
}

// A long bone that lies any way round, with up to 32 corners on each of its two curved sides.
pub fn random_lens(edit rng: random.Rng) -> List<Point> {
  (length, bearing) = (F64(rng.between(300, 2_000)), F64(rng.below(360)).to_radians())
  var corners = List<Point>()
  for side in [1.0, -1.0] {
    (count, bulge) = (rng.between(2, 32), F64(rng.between(10, 200)))
    for i in 0..count {
      share = 2.0 * F64(i) / F64(count) - 1.0
      (along, aside) = (side * share * length / 2.0, side * (1.0 - share * share) * bulge)
      corners.push(Point {
        x: (along * bearing.sin() + aside * bearing.cos()).to_int_clamped(-9_999, 9_999),
        y: (along * bearing.cos() - aside * bearing.sin()).to_int_clamped(-9_999, 9_999),
      })
    }
  }

  corners
}

pub fn random_outline(edit rng: random.Rng, center: Point, reach: Int) -> Text {
  geometry.list_points(List.filled_by(rng.between(3, 6), _ => point_near(edit rng, center, reach)))
}

fn random_bone(edit rng: random.Rng) -> Text {
  center = point_near(edit rng, Point { x: 0, y: 0 }, 900)
  reach = [4, 4, 60, 60, 300, 300, 500, 1_500][rng.below(8)]
  top = rng.below(600)
  outline = random_outline(edit rng, center, reach)
  "BONE b{rng.below(40)} {top} {top + 1 + rng.below(100)} {outline}"
}

// It's now and then at an end of its range, but mostly one that lets jackets be closed.
pub fn random_setting(edit rng: random.Rng, parameter: Parameter) -> Text {
  usual_most = if parameter is :density | :limit { 3_000 } else { 200 }
  value = match rng.below(12) {
    0 => parameter.least
    1 => parameter.most
    else => rng.between(1, usual_most)
  }

  "SET {parameter.name} {value}"
}

pub fn random_break(edit rng: random.Rng, piece: Piece) -> Text {
  middle = middle_of(piece)
  "BREAK {piece.id} {middle} {point_near(edit rng, middle, 40)}"
}

// A line through the middle of a piece, or near it.
pub fn random_line(edit rng: random.Rng, piece: Piece) -> Text {
  from = point_near(edit rng, middle_of(piece), [0, 30, 300][rng.below(3)])
  "{from} {point_near(edit rng, from, 40)}"
}

pub fn random_command(edit rng: random.Rng, quarry: Quarry) -> Text {
  pieces = quarry.all_pieces()
  piece = rng.choice(pieces) else return random_bone(edit rng)
  jacket = "j{rng.below(8)}"
  match rng.below(29) {
    0..=5 => random_bone(edit rng)
    6..=8 => random_break(edit rng, piece)
    9..=11 => "OPEN {jacket}"
    12..=15 => "ADD {jacket} {piece.id}"
    16..=17 => "DROP {quarry.holder(piece.id) else "j0"} {piece.id}"
    18 => "CLOSE {jacket}"
    19 => "LIFT {jacket}"
    20 => "DISCARD {jacket}"
    21..=23 => random_setting(edit rng, Parameter.all[rng.below(Parameter.all.size)])
    24..=26 => "SPLIT {quarry.holder(piece.id) else "j0"} {random_line(edit rng, piece)} {jacket}"
    27 => "UNLIFT {jacket}"
    else => "ERASE {piece.id.bone}"
  }
}
