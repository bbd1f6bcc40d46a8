// Facts about distances, which are compared by their squares.
part of convex

proof fn distances_add(outward: Direction, gap: Int, distance: Int, extra_gap: Int, extra: Int) {
  require outward.is_at_least(gap, distance), outward.is_at_least(extra_gap, extra)
  require distance >= 0, extra >= 0
  claim outward.is_at_least(gap + extra_gap, distance + extra)

  square = outward.squared_length()
  products_compare(
    distance * distance * square,
    gap * gap,
    extra * extra * square,
    extra_gap * extra_gap,
  )
  leg_is_bounded(distance * extra * square, 0, gap * extra_gap)
}

// A polygon overlaps a region if one of its corners is within 2 mm of a point that's that far in.
pub proof fn deep_corner_stays_in(region: [HalfPlane], deep: Point, polygon: [Point], at: Int) {
  require 0 <= at < polygon.size, every side in region { side.clears(deep, 2) }
  require (polygon[at].x - deep.x) * (polygon[at].x - deep.x)
      + (polygon[at].y - deep.y) * (polygon[at].y - deep.y)
    <= 4
  claim overlaps(region, polygon)

  corner = polygon[at]
  prove every side in region { side.exact_excess(corner) <= 0 } by {
    reach_is_bounded(
      side.outward.x,
      side.outward.y,
      corner.x - deep.x,
      corner.y - deep.y,
      4,
      -side.exact_excess(deep),
    )
  }

  prove meets_at(region, corner, walked(polygon, at + 1), Share { part: 0, whole: 1 })
}

proof fn products_compare(a: Int, above_a: Int, b: Int, above_b: Int) {
  require 0 <= a <= above_a, 0 <= b <= above_b
  claim a * b <= above_a * above_b
}

// The Cauchy-Schwarz inequality, for a direction (a, b) and a step (x, y).
proof fn reach_is_bounded(a: Int, b: Int, x: Int, y: Int, squared_step: Int, bound: Int) {
  require x * x + y * y <= squared_step
  require bound >= 0 and bound * bound >= squared_step * (a * a + b * b)
  claim a * x + b * y <= bound

  along = a * x + b * y
  across = a * y - b * x

  // This is Pythagoras, with the step taken along the direction and across it.
  prove along * along + across * across == (x * x + y * y) * (a * a + b * b)
  leg_is_bounded(along, across, bound)
}

proof fn leg_is_bounded(leg: Int, other_leg: Int, bound: Int) {
  require bound >= 0 and leg * leg + other_leg * other_leg <= bound * bound
  claim leg <= bound
}
