// Why one point settles whether a polygon covers a convex region that none of its edges meets.
part of convex

pub proof fn one_point_settles(region: [HalfPlane], polygon: [Point], inner: Point) {
  require not meets_outline(region, polygon), is_within(region, inner)
  claim overlaps(region, polygon) == is_inside(polygon, inner)
  claim every i, corner in polygon {
    not geometry.runs_through(corner, walked(polygon, i + 1), inner)
  }

  prove every i, corner in polygon {
    not geometry.runs_through(corner, walked(polygon, i + 1), inner)
  } by {
    if geometry.runs_through(corner, walked(polygon, i + 1), inner) {
      edge_through_point_meets(region, corner, walked(polygon, i + 1), inner)
    }
  }

  prove every point: Point {
    if is_within(region, point) { is_inside(polygon, point) == is_inside(polygon, inner) }
  } by {
    covers_all_or_none(region, polygon, point, inner)
  }
}

proof fn covers_all_or_none(region: [HalfPlane], polygon: [Point], p: Point, q: Point) {
  require not meets_outline(region, polygon), is_within(region, p), is_within(region, q)
  claim is_inside(polygon, p) == is_inside(polygon, q)

  if polygon.size == 0 { return }
  if p.y <= q.y {
    crossings_agree(region, polygon, p, q, polygon.size)
  } else {
    crossings_agree(region, polygon, q, p, polygon.size)
  }
}

// The band that lies east of the step from p up to q, between the two points' rays.
spec fn is_in_band(p: Point, q: Point, corner: Point) -> Bool {
  p.y < corner.y <= q.y and exact_turn(p, q, corner) < 0
}

// The outline enters the band as often as it leaves, and can only do either across a ray.
proof fn crossings_agree(region: [HalfPlane], polygon: [Point], p: Point, q: Point, count: Int) {
  require not meets_outline(region, polygon), is_within(region, p), is_within(region, q)
  require p.y <= q.y, 0 <= count <= polygon.size, polygon.size > 0
  claim (geometry.crossings(polygon, p, count) % 2 == geometry.crossings(polygon, q, count) % 2)
    == (is_in_band(p, q, polygon[0]) == is_in_band(p, q, walked(polygon, count)))
  decreases count

  if count == 0 { return }
  crossings_agree(region, polygon, p, q, count - 1)
  edge_crosses_band(region, polygon[count - 1], walked(polygon, count), p, q)
}

proof fn edge_crosses_band(region: [HalfPlane], a: Point, b: Point, p: Point, q: Point) {
  require not meets(region, a, b), is_within(region, p), is_within(region, q), p.y <= q.y
  claim (passes_east(a, b, p) == passes_east(a, b, q))
    == (is_in_band(p, q, a) == is_in_band(p, q, b))

  // Which side of the step each end of the edge is on, and the other way around.
  (sa, sb) = (exact_turn(p, q, a), exact_turn(p, q, b))
  (tp, tq) = (exact_turn(a, b, p), exact_turn(a, b, q))
  if are_crossed(sa, sb, tp, tq) { crossed_edge_meets(region, a, b, p, q) }
  signs_agree(a.y, b.y, p.y, q.y, sa, sb, tp, tq)
}

// Each edge has one end on either side of the other's line, and they aren't parallel.
spec fn are_crossed(sa: Int, sb: Int, tp: Int, tq: Int) -> Bool {
  sa != sb and ((sa <= 0 <= sb and tq <= 0 <= tp) or (sb <= 0 <= sa and tp <= 0 <= tq))
}

proof fn crossed_edge_meets(region: [HalfPlane], a: Point, b: Point, p: Point, q: Point) {
  require is_within(region, p), is_within(region, q)
  require are_crossed(
    exact_turn(p, q, a),
    exact_turn(p, q, b),
    exact_turn(a, b, p),
    exact_turn(a, b, q),
  )
  claim meets(region, a, b)

  (sa, sb) = (exact_turn(p, q, a), exact_turn(p, q, b))
  (tp, tq) = (exact_turn(a, b, p), exact_turn(a, b, q))
  prove every side in region {
    side.exact_excess(a) * sb - side.exact_excess(b) * sa
      == side.exact_excess(q) * tp - side.exact_excess(p) * tq
  }

  if sa < sb {
    prove meets_at(region, a, b, Share { part: -sa, whole: sb - sa })
  } else {
    prove meets_at(region, a, b, Share { part: sa, whole: sa - sb })
  }
}

// The claim of `edge_crosses_band`, where a, b, p and q are just those points' y.
proof fn signs_agree(a: Int, b: Int, p: Int, q: Int, sa: Int, sb: Int, tp: Int, tq: Int) {
  require p <= q, not are_crossed(sa, sb, tp, tq)
  require sb - sa == tp - tq, a * sb - b * sa == q * tp - p * tq
  claim (((a <= p < b and tp > 0) or (b <= p < a and tp < 0))
      == ((a <= q < b and tq > 0) or (b <= q < a and tq < 0)))
    == ((p < a <= q and sa < 0) == (p < b <= q and sb < 0))
}

// A point that's in a region isn't on an edge that misses it.
proof fn edge_through_point_meets(region: [HalfPlane], a: Point, b: Point, p: Point) {
  require is_within(region, p), geometry.runs_through(a, b, p)
  claim meets(region, a, b)

  prove every side in region {
    side.exact_excess(a) * (b.y - p.y) + side.exact_excess(b) * (p.y - a.y)
      == side.exact_excess(p) * (b.y - a.y) + side.outward.x * exact_turn(a, b, p)
  }

  if a.y < b.y {
    prove meets_at(region, a, b, Share { part: p.y - a.y, whole: b.y - a.y })
  } else {
    prove meets_at(region, a, b, Share { part: a.y - p.y, whole: a.y - b.y })
  }
}
