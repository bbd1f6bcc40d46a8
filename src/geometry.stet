// Plane geometry in whole millimeters. x runs east and y runs north.
import bytes { Bytes }
import json { Json }

pub data Point { x: Int, y: Int }

pub Point is Json, Bytes

pub Point is Shown {
  fn text(self) -> Text { "{@x},{@y}" }
}

pub fn list_points(points: [Point]) -> Text { points.map(point => "{point}").join(" ") }

// Positive if the path from a through b to c turns left, and 0 if it's straight.
pub fn turn(a: Point, b: Point, c: Point) -> Int {
  (b.x - a.x) * (c.y - a.y) - (b.y - a.y) * (c.x - a.x)
}

pub fn squared_distance(from: Point, to: Point) -> Int {
  (to.x - from.x) * (to.x - from.x) + (to.y - from.y) * (to.y - from.y)
}

// The point that's `part / whole` of the way along an edge, to the nearest millimeter.
pub fn along(from: Point, to: Point, part: Int, whole: Int) -> Point {
  Point { x: between(from.x, to.x, part, whole), y: between(from.y, to.y, part, whole) }
}

fn between(from: Int, to: Int, part: Int, whole: Int) -> Int {
  from + ((to - from).mul_div(part, whole, :half_even) else panic("the point is on the edge"))
}

// ## Polygons

pub fn corner_after(polygon: [Point], index: Int) -> Point {
  polygon[if index + 1 == polygon.size { 0 } else { index + 1 }]
}

pub fn corner_before(polygon: [Point], index: Int) -> Point {
  polygon[if index == 0 { polygon.size - 1 } else { index - 1 }]
}

pub fn twice_area(polygon: [Point]) -> Int {
  var total = 0
  for i in 2..polygon.size { total += turn(polygon[0], polygon[i - 1], polygon[i]) }
  total.abs()
}

// Each edge is rounded down to the millimeter.
pub fn perimeter(polygon: [Point]) -> Int {
  var total = 0
  for i, corner in polygon {
    total += squared_distance(corner, corner_after(polygon, i)).isqrt()
  }

  total
}

// Counts the edges that a ray to the east crosses. A point on an edge may get either answer.
pub fn encloses(polygon: [Point], point: Point) -> Bool {
  var is_inside = false
  for i, from in polygon {
    to = corner_after(polygon, i)
    if (from.y > point.y) != (to.y > point.y) and (turn(from, to, point) > 0) == (to.y > from.y) {
      is_inside = not is_inside
    }
  }

  is_inside
}

// ## Bounds

pub data Bounds { west: Int, east: Int, south: Int, north: Int }

pub Bounds is Json, Bytes

pub Bounds is Shown {
  fn text(self) -> Text { "x {@west}..{@east} y {@south}..{@north}" }
}

pub fn bounds_of(points: [Point]) -> Bounds {
  require points.size > 0

  first = points[0]
  var bounds = Bounds { west: first.x, east: first.x, south: first.y, north: first.y }
  for point in points {
    bounds.west = min(bounds.west, point.x)
    bounds.east = max(bounds.east, point.x)
    bounds.south = min(bounds.south, point.y)
    bounds.north = max(bounds.north, point.y)
  }

  bounds
}

pub fn Bounds.overlaps(self, other: Bounds) -> Bool {
  @west <= other.east and other.west <= @east and @south <= other.north and other.south <= @north
}

pub fn Bounds.widened(self, distance: Int) -> Bounds {
  Bounds {
    west: @west - distance,
    east: @east + distance,
    south: @south - distance,
    north: @north + distance,
  }
}

pub fn Bounds.corners(self) -> List<Point> {
  [(@west, @south), (@east, @south), (@east, @north), (@west, @north)].map(((x, y)) => Point {
    x,
    y,
  })
}
