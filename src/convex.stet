// Convex regions, each the overlap of some half-planes. Whether something touches a region is
// decided exactly. Only the corners that `clip` makes are rounded.
import ./geometry { Bounds, Point, exact_turn, is_inside, passes_east, turn, walked }

part proofs/bounds, proofs/distances, proofs/enclosure, proofs/hull

// How many millimeters a rounded corner may be from the line that it was cut along.
const rounding = 2

// The direction (x, y), of any length.
pub data Direction { x: Int, y: Int }

// The points that reach no further than `limit` in the direction `outward`, including its line.
pub data HalfPlane { outward: Direction, limit: Int }

// The direction on the right of someone who walks from one point to the other. It's in lowest
// terms, so that parallel lines get equal ones.
pub fn right_of(from: Point, to: Point) -> Direction {
  require from != to

  x = to.y - from.y
  y = from.x - to.x
  divisor = x.gcd(y)
  Direction { x: x / divisor, y: y / divisor }
}

// How far a point is in this direction, times the direction's length.
pub fn Direction.reach(self, point: Point) -> Int { @x * point.x + @y * point.y }

pub spec fn Direction.squared_length(self) -> Int { @x * @x + @y * @y }

// These compare the gap between two reaches with a distance in millimeters. The second rounds the
// distance up to a whole reach, which adds less than a millimeter.
pub spec fn Direction.is_at_least(self, gap: Int, distance: Int) -> Bool {
  gap >= 0 and gap * gap >= distance * distance * @squared_length()
}

pub spec fn Direction.is_at_most(self, gap: Int, distance: Int) -> Bool {
  gap <= 0 or not @is_at_least(gap - 1, distance)
}

pub fn Direction.turned_left(self) -> Direction { Direction { x: -@y, y: @x } }

pub fn Direction.opposite(self) -> Direction { Direction { x: -@x, y: -@y } }

// The tightest half-plane that faces this way and holds all the points.
pub fn enclose(points: [Point], outward: Direction) -> HalfPlane {
  require points.size > 0
  claim result.outward == outward
  claim every point in points { outward.reach(point) <= result.limit }
  claim any point in points { outward.reach(point) == result.limit }

  var limit = outward.reach(points[0])
  for point in points { limit = max(limit, outward.reach(point)) }
  HalfPlane { outward, limit }
}

// What's on the left of someone who walks from one point to the other.
pub fn left_of(from: Point, to: Point) -> HalfPlane { enclose([from], right_of(from, to)) }

// Positive outside, 0 on the line and negative inside.
pub fn HalfPlane.excess(self, point: Point) -> Int {
  claim result == @exact_excess(point)

  @outward.reach(point) - @limit
}

pub spec fn HalfPlane.exact_excess(self, point: Point) -> Int {
  @outward.x * point.x + @outward.y * point.y - @limit
}

// The other side of the same line.
pub fn HalfPlane.flipped(self) -> HalfPlane {
  claim result.outward.squared_length() == @outward.squared_length()
  claim every point: Point { result.exact_excess(point) == -@exact_excess(point) }

  HalfPlane { outward: @outward.opposite(), limit: -@limit }
}

// Moves the line outward by at least this distance, and by less than a millimeter more.
pub fn HalfPlane.widened(self, distance: Size) -> HalfPlane {
  claim result.outward == @outward
  claim every point: Point {
    every room: Size {
      if @clears(point, room) { result.clears(point, room + distance) }
    }
  }

  claim if @outward.x.abs() + @outward.y.abs() == 1 { result.limit == @limit + distance }
  claim every point: Point {
    (result.exact_excess(point) <= 0) == @outward.is_at_most(@exact_excess(point), distance)
  }

  slack = @outward.scaled_length(distance)

  prove every point: Point {
    every room: Size {
      if @clears(point, room) {
        @outward.is_at_least(slack - @exact_excess(point), room + distance)
      }
    }
  } by {
    distances_add(@outward, -@exact_excess(point), room, slack, distance)
  }

  HalfPlane { ..self, limit: @limit + slack }
}

// The points that are at least this distance short of the line.
pub fn HalfPlane.narrowed(self, distance: Size) -> HalfPlane {
  claim every point: Point {
    (result.exact_excess(point) <= 0) == @clears(point, distance)
  }

  slack = @outward.scaled_length(distance)
  HalfPlane { ..self, limit: @limit - slack }
}

pub spec fn HalfPlane.clears(self, point: Point, distance: Int) -> Bool {
  @outward.is_at_least(-@exact_excess(point), distance)
}

// Whether a corner goes no further than the line, allowing for its rounding.
pub fn HalfPlane.nearly_holds(self, corner: Point) -> Bool {
  claim result == @outward.is_at_most(@exact_excess(corner), 2)

  @widened(rounding).excess(corner) <= 0
}

// Whether a corner gets as far as the line, allowing for its rounding.
pub fn HalfPlane.is_reached_by(self, corner: Point) -> Bool {
  claim result == @is_nearly_reached_by(corner)

  @flipped().nearly_holds(corner)
}

pub spec fn HalfPlane.is_nearly_reached_by(self, corner: Point) -> Bool {
  @outward.is_at_most(-@exact_excess(corner), 2)
}

// A wall that's drawn around some points and then widened has a whole disc around each one.
pub proof fn wall_leaves_margin(
  points: [Point],
  outward: Direction,
  margin: Size,
  at: Size,
  near: Point,
) {
  require at < points.size
  require geometry.squared_distance(points[at], near) <= margin * margin
  claim enclose(points, outward).widened(margin).excess(near) <= 0

  corner = points[at]
  slack = outward.scaled_length(margin)
  reach_is_bounded(
    outward.x,
    outward.y,
    near.x - corner.x,
    near.y - corner.y,
    margin * margin,
    slack,
  )
}

fn Direction.scaled_length(self, factor: Int) -> Int {
  claim @is_at_least(result, factor) and @is_at_most(result, factor)

  square = factor * factor * (@x * @x + @y * @y)
  root = square.isqrt()
  if root * root == square { root } else { root + 1 }
}

pub spec fn is_within(region: [HalfPlane], point: Point) -> Bool {
  every side in region { side.exact_excess(point) <= 0 }
}

pub fn holds(region: [HalfPlane], point: Point) -> Bool {
  claim result == is_within(region, point)

  region.all(side => side.excess(point) <= 0)
}

// Moves out each side that a point is beyond, just as far as that point.
pub fn stretch(region: [HalfPlane], point: Point) -> List<HalfPlane> {
  claim is_stretched(region, point, result) and is_within(result, point)

  region.map(side => HalfPlane { ..side, limit: side.limit + max(side.excess(point), 0) })
}

pub spec fn is_stretched(region: [HalfPlane], point: Point, wider: [HalfPlane]) -> Bool {
  wider.size == region.size and every i, side in region {
    wider[i].outward == side.outward
      and wider[i].limit == side.limit + max(side.exact_excess(point), 0)
  }
}

// Whether a region has a side that keeps it within each of the four bounds.
pub spec fn is_bounded(region: [HalfPlane], bounds: Bounds) -> Bool {
  has_side(region, 1, 0, bounds.east)
    and has_side(region, -1, 0, -bounds.west)
    and has_side(region, 0, 1, bounds.north)
    and has_side(region, 0, -1, -bounds.south)
}

spec fn has_side(region: [HalfPlane], x: Int, y: Int, most: Int) -> Bool {
  any side in region {
    side.outward.x == x and side.outward.y == y and side.limit <= most
  }
}

// A position along an edge, from 0 at its start to 1 at its end.
data Fraction { part: Int, whole: Int }

fn Fraction.is_after(self, other: Fraction) -> Bool {
  i128(@part) * other.whole > i128(other.part) * @whole
}

// The same for claims, at any precision.
pub spec data Share { part: Int, whole: Int }

// Whether the point that's this share of the way along an edge is in a region. A side's excess
// changes evenly along the edge.
pub spec fn meets_at(region: [HalfPlane], from: Point, to: Point, at: Share) -> Bool {
  0 <= at.part <= at.whole and at.whole > 0 and every side in region {
    side.exact_excess(from) * (at.whole - at.part) + side.exact_excess(to) * at.part <= 0
  }
}

pub spec fn meets(region: [HalfPlane], from: Point, to: Point) -> Bool {
  any at: Share { meets_at(region, from, to, at) }
}

pub spec fn meets_outline(region: [HalfPlane], polygon: [Point]) -> Bool {
  any i, corner in polygon { meets(region, corner, walked(polygon, i + 1)) }
}

// Whether a polygon's outline, or the area within it, has any point in a region.
pub spec fn overlaps(region: [HalfPlane], polygon: [Point]) -> Bool {
  meets_outline(region, polygon)
    or any point: Point { is_within(region, point) and is_inside(polygon, point) }
}

pub fn touches_outline(region: [HalfPlane], polygon: [Point]) -> Bool {
  claim result == meets_outline(region, polygon)

  for i, corner in polygon {
    if touches_edge(region, corner, geometry.corner_after(polygon, i)) { return true }
  }

  false
}

pub fn touches_edge(region: [HalfPlane], from: Point, to: Point) -> Bool {
  claim result == meets(region, from, to)

  var enters = Fraction { part: 0, whole: 1 }, leaves = Fraction { part: 1, whole: 1 }
  for i, side in region {
    invariant enters.whole > 0 and leaves.whole > 0
    invariant 0 <= enters.part <= enters.whole and 0 <= leaves.part <= leaves.whole
    invariant every at: Share {
      meets_at(region[..i], from, to, at) == is_between(enters, at, leaves)
    }

    start = side.excess(from)
    end = side.excess(to)
    if start > 0 and end > 0 { return false }

    if start > 0 {
      crossing = Fraction { part: start, whole: start - end }
      if crossing.is_after(enters) { enters = crossing }
    } else if end > 0 {
      crossing = Fraction { part: -start, whole: end - start }
      if leaves.is_after(crossing) { leaves = crossing }
    }
  }

  spec first = Share { part: enters.part, whole: enters.whole }
  prove meets_at(region, from, to, first) == not enters.is_after(leaves)
  not enters.is_after(leaves)
}

spec fn is_between(first: Fraction, at: Share, last: Fraction) -> Bool {
  at.whole > 0
    and first.part * at.whole <= at.part * first.whole
    and at.part * last.whole <= last.part * at.whole
}

// One edge of a polygon, which runs to where the next one starts. It keeps the line that it was
// drawn or cut along, so that cutting it again doesn't add to the rounding of its corners.
pub data Edge { from: Point, line: HalfPlane }

pub fn edges_of(polygon: [Point]) -> List<Edge> {
  List.filled_by(polygon.size, i => Edge {
    from: polygon[i],
    line: left_of(polygon[i], geometry.corner_after(polygon, i)),
  })
}

pub fn corners_of(edges: [Edge]) -> List<Point> { edges.map(edge => edge.from) }

// Where an edge crosses a line that has its ends on either side, to the nearest millimeter.
pub fn Edge.crossing(self, to: Point, side: HalfPlane) -> Point {
  // If only rounding took one end over the line, that end is as good as on it.
  if @side_beside(@from, side) * @side_beside(to, side) >= 0 {
    return if side.excess(@from).abs() <= side.excess(to).abs() { @from } else { to }
  }

  (own, other) = (@line.outward, side.outward)
  (own_excess, other_excess) = (i128(@line.excess(@from)), i128(side.excess(@from)))
  slant = i128(own.x) * other.y - i128(own.y) * other.x
  (some(east), some(north)) = (
    (other_excess * own.y - own_excess * other.y).div_round(slant, :half_even),
    (own_excess * other.x - other_excess * own.x).div_round(slant, :half_even),
  ) else panic("lines that cross aren't parallel")

  Point { x: @from.x + Int(east), y: @from.y + Int(north) }
}

// The sign of a half-plane's excess, at the point on the edge's line that's nearest to a corner.
fn Edge.side_beside(self, corner: Point, side: HalfPlane) -> i128 {
  (own, other) = (@line.outward, side.outward)
  at_corner = i128(side.excess(corner)) * (own.x * own.x + own.y * own.y)
  (at_corner - i128(@line.excess(corner)) * (own.x * other.x + own.y * other.y)).sign()
}

// The part of a polygon that's in a half-plane. New corners are rounded to the millimeter.
pub fn clip(edges: [Edge], side: HalfPlane) -> List<Edge> {
  var kept = List<Edge>()
  for i, edge in edges {
    to = edges[(i + 1) % edges.size].from
    start = side.excess(edge.from)
    end = side.excess(to)

    // A corner on the line needs an edge that leads inside, or it would be the tip of a spike.
    if start < 0 or (start == 0 and end < 0) {
      kept.push(edge)
    } else if start == 0 and side.excess(edges[(i - 1).floor_mod(edges.size)].from) < 0 {
      kept.push(Edge { ..edge, line: side })
    }

    if start.sign() * end.sign() < 0 {
      onward = if start < 0 { side } else { edge.line }
      kept.push(Edge { from: edge.crossing(to, side), line: onward })
    }
  }

  without_empty_edges(kept)
}

fn without_empty_edges(edges: [Edge]) -> List<Edge> {
  var kept = List<Edge>()
  for i, edge in edges {
    if edge.from != edges[(i + 1) % edges.size].from { kept.push(edge) }
  }

  kept
}

// The corners of the convex hull, counterclockwise. The points mustn't all be the same.
pub fn hull(points: [Point]) -> List<Point> {
  require points.size >= 2
  claim result.size >= 2 and every corner in result { points.has(corner) }

  // No wall can hold all the corners and leave out a point.
  claim every side: HalfPlane {
    if side.holds_all(result) { side.holds_all(points) }
  }

  sorted = points.sorted_by(point => (point.x, point.y))
  reversed = sorted.reversed()
  prove every side: HalfPlane {
    if side.outward.y <= 0 { runs_past(sorted, side) } else { runs_past(reversed, side) }
  }

  half_hull(sorted) + half_hull(reversed)
}

pub spec fn HalfPlane.holds_all(self, points: [Point]) -> Bool {
  every point in points { @exact_excess(point) <= 0 }
}

// Leaves out the last corner, which is the other half's first.
fn half_hull(sorted: [Point]) -> List<Point> {
  require sorted.size >= 2
  claim result.size >= 1 and result[0] == sorted[0]
  claim every corner in result { sorted.has(corner) }
  claim every side: HalfPlane {
    if runs_past(sorted, side) and side.holds_all(result + [sorted[sorted.size - 1]]) {
      side.holds_all(sorted)
    }
  }

  var chain = List<Point>()
  for i, point in sorted {
    invariant if i > 0 {
      chain[0] == sorted[0] and chain[chain.size - 1] == sorted[i - 1]
    }

    invariant stands_for(chain, sorted, i)

    while chain[..] is [.., a, b] and turn(a, b, point) <= 0 {
      proof may_pop(chain, point, sorted, i + 1)
      _ = chain.pop()
    }

    chain.push(point)
  }

  _ = chain.pop()
  chain
}
