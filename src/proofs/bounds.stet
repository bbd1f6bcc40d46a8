// Why a polygon misses a region if it misses a larger one, such as the region's bounds.
part of convex

pub proof fn apart_bounds_miss(region: [HalfPlane], outer: Bounds, polygon: [Point], box: Bounds) {
  require is_bounded(region, outer), not box.overlaps(outer), polygon.size > 0
  require every corner in polygon { box.holds(corner) }
  claim not overlaps(region, polygon)

  prove any side in region {
    every corner in polygon { side.exact_excess(corner) > 0 }
  }

  prove every point: Point {
    if is_within(region, point) { not is_inside(polygon, point) }
  } by {
    crossings_from_outside(polygon, box, point, polygon.size)
  }
}

// A ray from the west crosses every edge that passes its level, and any other ray crosses none.
proof fn crossings_from_outside(polygon: [Point], box: Bounds, point: Point, count: Int) {
  require every corner in polygon { box.holds(corner) }
  require not box.holds(point), 0 <= count <= polygon.size, polygon.size > 0
  claim (geometry.crossings(polygon, point, count) % 2 == 1)
    == (point.x < box.west and (polygon[0].y > point.y) != (walked(polygon, count).y > point.y))
  decreases count

  if count == 0 { return }
  crossings_from_outside(polygon, box, point, count - 1)
  edge_from_outside(polygon[count - 1], walked(polygon, count), box, point)
}

proof fn edge_from_outside(a: Point, b: Point, box: Bounds, p: Point) {
  require box.holds(a), box.holds(b), not box.holds(p)
  claim passes_east(a, b, p) == (p.x < box.west and (a.y > p.y) != (b.y > p.y))
}

pub proof fn stretching_keeps_overlap(
  region: [HalfPlane],
  point: Point,
  wider: [HalfPlane],
  polygon: [Point],
) {
  require is_stretched(region, point, wider)
  claim if overlaps(region, polygon) { overlaps(wider, polygon) }
}
