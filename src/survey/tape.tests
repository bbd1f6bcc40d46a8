// The surveyor's tape measure. It works in floats, and uses none of the planner's geometry, so that
// one slip can't be in both.
import ../blocks { Block }
import ../convex { HalfPlane }
import ../geometry { Point }
import ../helpers { points }
import ../pieces { Break, Piece }

// Corners are rounded to the millimeter, and so are the walls that they lie between.
pub const rounding = 2.0

pub data Spot { x: F64, y: F64 }

pub fn spot(point: Point) -> Spot { Spot { x: F64(point.x), y: F64(point.y) } }

pub fn mix(a: Spot, b: Spot, share: F64) -> Spot {
  Spot { x: a.x + (b.x - a.x) * share, y: a.y + (b.y - a.y) * share }
}

pub fn distance(a: Spot, b: Spot) -> F64 { ((a.x - b.x).powi(2) + (a.y - b.y).powi(2)).sqrt() }

pub fn edges(polygon: [Point]) -> List<(Spot, Spot)> {
  List.filled_by(polygon.size, i => (spot(polygon[i]), spot(polygon[(i + 1) % polygon.size])))
}

pub fn spots_along(polygon: [Point]) -> List<Spot> {
  edges(polygon).flat_map(((a, b)) => List.filled_by(16, i => mix(a, b, F64(i) / 16.0)))
}

pub fn share_along(at: Spot, a: Spot, b: Spot) -> F64 {
  ((at.x - a.x) * (b.x - a.x) + (at.y - a.y) * (b.y - a.y)) / distance(a, b).powi(2)
}

pub fn distance_to_edge(at: Spot, a: Spot, b: Spot) -> F64 {
  distance(at, mix(a, b, share_along(at, a, b).clamp(0.0, 1.0)))
}

pub fn distance_to_outline(at: Spot, polygon: [Point]) -> F64 {
  var least = F64.infinity()
  for (a, b) in edges(polygon) { least = min(least, distance_to_edge(at, a, b)) }
  least
}

pub fn distance_right_of(at: Spot, a: Spot, b: Spot) -> F64 {
  ((b.y - a.y) * (at.x - a.x) - (b.x - a.x) * (at.y - a.y)) / distance(a, b)
}

pub fn distance_past(at: Spot, crack: Break) -> F64 {
  distance_right_of(at, spot(crack.from), spot(crack.to))
}

// Adds up the angles that the edges make, which come to a whole turn from inside.
pub fn is_inside(at: Spot, polygon: [Point]) -> Bool {
  turned = edges(polygon).sum(((a, b)) => {
    cross = (a.x - at.x) * (b.y - at.y) - (a.y - at.y) * (b.x - at.x)
    cross.atan2((a.x - at.x) * (b.x - at.x) + (a.y - at.y) * (b.y - at.y))
  })

  turned.abs() > 4.0
}

// ## Blocks and trenches

pub fn girth(block: Block) -> F64 { edges(block.corners).sum(((a, b)) => distance(a, b)) }

fn distance_outside(at: Spot, wall: HalfPlane) -> F64 {
  (x, y) = (F64(wall.outward.x), F64(wall.outward.y))
  (x * at.x + y * at.y - F64(wall.limit)) / (x * x + y * y).sqrt()
}

// The corners of a block's trench, which are what its walls leave of a huge square.
fn trench_corners(block: Block) -> List<Spot> {
  var corners = points("-99999,-99999 99999,-99999 99999,99999 -99999,99999").map(spot)
  for wall in block.trench.walls {
    var kept = List<Spot>()
    for i, from in corners {
      to = corners[(i + 1) % corners.size]
      (start, end) = (distance_outside(from, wall), distance_outside(to, wall))
      if start <= 0.0 { kept.push(from) }
      if start * end < 0.0 { kept.push(mix(from, to, start / (start - end))) }
    }

    corners = kept
  }

  corners
}

fn deepest(spots: [Spot], distance_out: fn(Spot) -> F64) -> F64 {
  var most = -F64.infinity()
  for at in spots { most = max(most, -distance_out(at)) }
  most
}

// How far one block's trench cuts into another block, which is how far that would have to move to
// be out of it. The shortest way is straight down, or square to a wall of either.
pub fn depth_of_cut(digger: Block, other: Block) -> F64 {
  (dug, corners) = (trench_corners(digger), other.corners.map(spot))
  var least = F64(digger.trench.floor - other.depths.top)
  for wall in digger.trench.walls {
    least = min(least, deepest(corners, at => distance_outside(at, wall)))
  }

  for (a, b) in edges(other.corners) {
    least = min(least, deepest(dug, at => distance_right_of(at, a, b)))
  }

  least
}

// Whether a jacket's trench comes within rounding of a piece.
pub fn is_near_trench(piece: Piece, block: Block) -> Bool {
  covers_corner = block.corners.any(corner => is_inside(spot(corner), piece.outline))
  piece.depths.top <= block.trench.floor
    and (covers_corner or edges(piece.outline).any(((a, b)) => {
      var first = 0.0, last = 1.0
      for wall in block.trench.walls {
        (start, end) = (distance_outside(a, wall) - rounding, distance_outside(b, wall) - rounding)
        if start > 0.0 and end > 0.0 { last = -1.0 }
        if start > 0.0 and end <= 0.0 { first = max(first, start / (start - end)) }
        if start <= 0.0 and end > 0.0 { last = min(last, start / (start - end)) }
      }

      first <= last
    }))
}
