// Plane geometry in whole millimeters. x runs east and y runs north.
import bytes { Bytes }
import json { Json }

pub data Point { x: Int, y: Int }

pub Point is Json, Bytes

pub Point is Shown {
  fn text(self) -> Text { "{@x},{@y}" }
}

pub fn list_points(points: [Point]) -> Text { points.map(point => "{point}").join(" ") }

// Positive if the path from a through b to c turns left, and 0 if it's straight.
pub fn turn(a: Point, b: Point, c: Point) -> Int {
  claim result == exact_turn(a, b, c)

  (b.x - a.x) * (c.y - a.y) - (b.y - a.y) * (c.x - a.x)
}

// Twice the triangle's area by the shoelace formula, which is negative if it runs clockwise.
pub spec fn exact_turn(a: Point, b: Point, c: Point) -> Int {
  shoelace(a, b) + shoelace(b, c) + shoelace(c, a)
}

spec fn shoelace(from: Point, to: Point) -> Int { from.x * to.y - to.x * from.y }

pub fn squared_distance(from: Point, to: Point) -> Int {
  (to.x - from.x) * (to.x - from.x) + (to.y - from.y) * (to.y - from.y)
}

// The point that's `part / whole` of the way along an edge, to the nearest millimeter.
pub fn along(from: Point, to: Point, part: Int, whole: Int) -> Point {
  Point { x: between(from.x, to.x, part, whole), y: between(from.y, to.y, part, whole) }
}

fn between(from: Int, to: Int, part: Int, whole: Int) -> Int {
  from + ((to - from).mul_div(part, whole, :half_even) else panic("the point is on the edge"))
}

// ## Polygons

pub fn corner_after(polygon: [Point], index: Int) -> Point {
  polygon[if index + 1 == polygon.size { 0 } else { index + 1 }]
}

// The corner that a walk around a polygon has come to after this many edges.
pub spec fn walked(polygon: [Point], edges: Int) -> Point {
  require 0 <= edges <= polygon.size, polygon.size > 0

  polygon[if edges == polygon.size { 0 } else { edges }]
}

pub fn corner_before(polygon: [Point], index: Int) -> Point {
  polygon[if index == 0 { polygon.size - 1 } else { index - 1 }]
}

pub fn moved(polygon: [Point], step: Point) -> List<Point> {
  claim is_moved(polygon, step, result)

  polygon.map(corner => Point { x: corner.x + step.x, y: corner.y + step.y })
}

pub spec fn is_moved(polygon: [Point], step: Point, later: [Point]) -> Bool {
  later.size == polygon.size and every i, corner in polygon {
    later[i].x - corner.x == step.x and later[i].y - corner.y == step.y
  }
}

pub fn twice_area(polygon: [Point]) -> Int {
  claim result == exact_twice_area(polygon)

  var total = 0
  for i in 2..polygon.size {
    invariant if polygon.size >= 2 {
      total == swept(polygon, i - 1) + shoelace(polygon[i - 1], polygon[0])
    }

    total += turn(polygon[0], polygon[i - 1], polygon[i])
  }

  total.abs()
}

pub spec fn exact_twice_area(polygon: [Point]) -> Int {
  max(swept(polygon, polygon.size), -swept(polygon, polygon.size))
}

// The shoelace formula, over a polygon's first edges.
spec fn swept(polygon: [Point], count: Int) -> Int {
  if not 0 < count <= polygon.size { return 0 }
  swept(polygon, count - 1) + shoelace(polygon[count - 1], walked(polygon, count))
}

// Each edge is rounded down to the millimeter.
pub fn perimeter(polygon: [Point]) -> Int {
  claim result == paced(polygon, polygon.size)

  var total = 0
  for i, corner in polygon {
    total += squared_distance(corner, corner_after(polygon, i)).isqrt()
  }

  total
}

// The whole millimeters in each of a polygon's first edges, added up.
pub spec fn paced(polygon: [Point], count: Int) -> Int {
  if not 0 < count <= polygon.size { return 0 }
  (from, to) = (polygon[count - 1], walked(polygon, count))
  paced(polygon, count - 1)
    + whole_root((to.x - from.x) * (to.x - from.x) + (to.y - from.y) * (to.y - from.y))
}

spec fn whole_root(square: Int) -> Int {
  claim result >= 0 and result * result <= max(square, 0) < (result + 1) * (result + 1)

  if square <= 0 { return 0 }
  root = whole_root(square - 1)
  if (root + 1) * (root + 1) <= square { root + 1 } else { root }
}

// Whether a ray to the east crosses an odd number of edges. A point on an edge gets either answer.
pub fn encloses(polygon: [Point], point: Point) -> Bool {
  claim result == is_inside(polygon, point)
    or any i in 0..polygon.size { runs_through(polygon[i], corner_after(polygon, i), point) }

  var is_odd = false
  for i, from in polygon {
    to = corner_after(polygon, i)
    if (from.y > point.y) != (to.y > point.y) and (turn(from, to, point) > 0) == (to.y > from.y) {
      is_odd = not is_odd
    }
  }

  is_odd
}

pub spec fn is_inside(polygon: [Point], point: Point) -> Bool {
  crossings(polygon, point, polygon.size) % 2 == 1
}

// How many of a polygon's first edges pass to the east of a point.
pub spec fn crossings(polygon: [Point], point: Point, count: Int) -> Int {
  claim result >= 0

  if not 0 < count <= polygon.size { return 0 }
  to = walked(polygon, count)
  crossings(polygon, point, count - 1)
    + if passes_east(polygon[count - 1], to, point) { 1 } else { 0 }
}

pub spec fn passes_east(from: Point, to: Point, point: Point) -> Bool {
  (from.y <= point.y < to.y and exact_turn(from, to, point) > 0)
    or (to.y <= point.y < from.y and exact_turn(from, to, point) < 0)
}

pub spec fn runs_through(from: Point, to: Point, point: Point) -> Bool {
  (from.y > point.y) != (to.y > point.y) and exact_turn(from, to, point) == 0
}

// ## Bounds

pub data Bounds { west: Int, east: Int, south: Int, north: Int }

pub Bounds is Json, Bytes

pub Bounds is Shown {
  fn text(self) -> Text { "x {@west}..{@east} y {@south}..{@north}" }
}

pub fn bounds_of(points: [Point]) -> Bounds {
  require points.size > 0
  claim every point in points { result.holds(point) }

  first = points[0]
  var bounds = Bounds { west: first.x, east: first.x, south: first.y, north: first.y }
  for point in points {
    bounds.west = min(bounds.west, point.x)
    bounds.east = max(bounds.east, point.x)
    bounds.south = min(bounds.south, point.y)
    bounds.north = max(bounds.north, point.y)
  }

  bounds
}

pub fn Bounds.holds(self, point: Point) -> Bool {
  @west <= point.x <= @east and @south <= point.y <= @north
}

pub fn Bounds.overlaps(self, other: Bounds) -> Bool {
  @west <= other.east and other.west <= @east and @south <= other.north and other.south <= @north
}

pub fn Bounds.widened(self, distance: Int) -> Bounds {
  Bounds {
    west: @west - distance,
    east: @east + distance,
    south: @south - distance,
    north: @north + distance,
  }
}

pub fn Bounds.corners(self) -> List<Point> {
  [(@west, @south), (@east, @south), (@east, @north), (@west, @north)].map(((x, y)) => Point {
    x,
    y,
  })
}
