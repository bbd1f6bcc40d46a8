// A bone's shape seen from above: a polygon that may be concave, but doesn't cross itself.
import ./convex { Edge, HalfPlane }
import ./geometry { Point, turn }

pub type Outline = List<Point> where it.size >= 3

// Returns none unless the corners enclose one area.
pub fn from_corners(corners: [Point]) -> Outline? {
  if corners.size < 3 or geometry.twice_area(corners) == 0 or touches_itself(corners) {
    return none
  }

  copy corners
}

// The part on one side of a line. Returns none unless the line crosses the bone in just one place.
pub fn part_within(edges: [Edge], side: HalfPlane) -> List<Edge>? {
  var runs = edges.map(edge => side.excess(edge.from).sign()).filter(sign => sign != 0)
  runs.dedup()

  // There's a third run if the outline begins and ends on the same side.
  if not 2 <= runs.size <= 3 { return none }
  convex.clip(edges, side)
}

// The two ends of the cut, for a line that crosses the bone in just one place.
pub fn ends_of_cut(edges: [Edge], side: HalfPlane) -> (Point, Point) {
  entries = points_of_exit(edges, side.flipped())
  points_of_exit(edges, side)
      .flat_map(exit => entries.map(entry => (exit, entry)))
      .min_by(((exit, entry)) => geometry.squared_distance(exit, entry))
    else panic("the outline goes out and comes back")
}

// Where the outline leaves a half-plane. That's several corners if it first runs along the line.
fn points_of_exit(edges: [Edge], side: HalfPlane) -> List<Point> {
  start = edges.find_where(edge => side.excess(edge.from) < 0) else return []
  walk = edges[start..] + edges[..start]
  first_out = walk.find_where(edge => side.excess(edge.from) > 0) else return []
  last_in = walk[..first_out].find_last_where(edge => side.excess(edge.from) < 0) else return []
  if first_out > last_in + 1 { return convex.corners_of(walk[last_in + 1..first_out]) }

  [walk[last_in].crossing(walk[first_out].from, side)]
}

fn touches_itself(corners: [Point]) -> Bool {
  count = corners.size
  spans = List.filled_by(count, i => geometry.bounds_of([corners[i], corners[(i + 1) % count]]))
  for i, span in spans {
    for j in i + 2..count {
      if not span.overlaps(spans[j]) { continue }

      after_j = (j + 1) % count
      if after_j != i and edges_meet(corners[i], corners[i + 1], corners[j], corners[after_j]) {
        return true
      }
    }
  }

  false
}

// This is only right for edges whose bounds overlap.
fn edges_meet(a: Point, b: Point, c: Point, d: Point) -> Bool {
  turn(a, b, c).sign() * turn(a, b, d).sign() <= 0
    and turn(c, d, a).sign() * turn(c, d, b).sign() <= 0
}
