// Why the points that a hull leaves out can't stick out of a wall.
part of convex

// Whether two points are in the order of the half of the hull that faces this side.
spec fn is_in_order(a: Point, b: Point, side: HalfPlane) -> Bool {
  if side.outward.y <= 0 {
    a.x < b.x or (a.x == b.x and a.y <= b.y)
  } else {
    b.x < a.x or (a.x == b.x and b.y <= a.y)
  }
}

spec fn runs_past(points: [Point], side: HalfPlane) -> Bool {
  every j in 0..points.size {
    every i in 0..j { is_in_order(points[i], points[j], side) }
  }
}

// Whether a wall that holds the chain holds the first `count` points, which it was made from.
spec fn stands_for(chain: [Point], sorted: [Point], count: Int) -> Bool {
  opaque
  0 <= count <= sorted.size
    and (every corner in chain {
      any i in 0..count { sorted[i] == corner }
    })
    and every side: HalfPlane {
      if runs_past(sorted, side) {
        runs_past(chain, side)
          and if side.holds_all(chain) { side.holds_all(sorted[..count]) } else { true }
      }
    }
}

// A corner where the chain doesn't turn left is held by any wall that holds its two neighbors.
proof fn may_pop(chain: [Point], next: Point, sorted: [Point], count: Int) {
  require chain.size >= 2, stands_for(chain + [next], sorted, count)
  require exact_turn(chain[chain.size - 2], chain[chain.size - 1], next) <= 0
  claim stands_for(chain[..chain.size - 1] + [next], sorted, count)

  (a, b) = (chain[chain.size - 2], chain[chain.size - 1])
  longer = chain + [next]
  shorter = chain[..chain.size - 1] + [next]

  prove every side: HalfPlane {
    if runs_past(longer, side) and side.holds_all(shorter) { side.holds_all(longer) }
  } by {
    dent_is_held(a, b, next, side)
  }
}

proof fn dent_is_held(a: Point, b: Point, c: Point, side: HalfPlane) {
  require is_in_order(a, b, side), is_in_order(b, c, side), exact_turn(a, b, c) <= 0
  require side.exact_excess(a) <= 0, side.exact_excess(c) <= 0
  claim side.exact_excess(b) <= 0

  prove side.exact_excess(b) * (c.x - a.x)
    == side.exact_excess(a) * (c.x - b.x)
      + side.exact_excess(c) * (b.x - a.x)
      - side.outward.y * exact_turn(a, b, c)
}
