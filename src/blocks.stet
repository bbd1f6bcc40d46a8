// The block of rock around some pieces, the trench around that block, and the block's weight.
// In names, a trench `disturbs` a piece, `cuts` another block and `overlaps` a polygon.
import bytes { Bytes }
import json { Json }
import ./convex { Direction, HalfPlane }
import ./geometry { Bounds, Point }
import ./parameters { Parameters }
import ./pieces { Depths, Piece }

// A block has walls along its contents' sides, so that a long bone gets a narrow block whichever
// way it lies. The compass's eight walls take off the sharp corners.
const max_fitted_walls = 32
const compass = [(1, 0), (1, 1), (0, 1), (-1, 1), (-1, 0), (-1, -1), (0, -1), (1, -1)]

// Whichever way a wall faces, one of these steps leads away from it by 1.4 to 2 mm.
const nudges = [
  Point { x: 2, y: 0 },
  Point { x: 0, y: 2 },
  Point { x: -2, y: 0 },
  Point { x: 0, y: -2 },
]

// What a block has to enclose.
pub type Contents {
  pub readonly parameters: Parameters,
  pub readonly pieces: List<Piece>,
  pub readonly hull: List<Point>,
  depths: Depths,

  // The breaks at which the block is split off, with no margin and no trench beyond them.
  faces: List<HalfPlane>,
}
  claim @pieces.size > 0 and @hull.size >= 2

  // The hull and the depths are just large enough for the pieces.
  claim every side: HalfPlane {
    side.holds_all(@hull) == every piece in @pieces { side.holds_all(piece.outline) }
  }
  claim every piece in @pieces {
    @depths.top <= piece.depths.top and piece.depths.bottom <= @depths.bottom
  }
  claim any piece in @pieces { piece.depths.top == @depths.top }
  claim any piece in @pieces { piece.depths.bottom == @depths.bottom }

  // The block ends at each break where it may, and nowhere else.
  claim every side: HalfPlane {
    @faces.has(side) == may_split_at(side, @pieces, @parameters.margin)
  }

// One piece has to be broken there, and none may lose a margin except at its own break.
pub spec fn may_split_at(side: HalfPlane, pieces: [Piece], margin: Int) -> Bool {
  (any piece in pieces { piece.ends_at_break(side) })
    and every piece in pieces { piece.keeps_margin(side, margin) }
}

pub fn Contents.new(first: Piece, parameters: Parameters) -> Contents {
  claim result.pieces == [first] and result.parameters == parameters

  faces = first.broken_sides().filter(side => first.allows_face(side, parameters.margin))
  Contents {
    parameters,
    pieces: [first],
    hull: convex.hull(first.outline),
    depths: first.depths,
    faces,
  }
}

// The same as adding the pieces one at a time, but it only has to find one hull.
pub fn Contents.of(pieces: [Piece], parameters: Parameters) -> Contents {
  require pieces.size > 0
  claim result.pieces == pieces and result.parameters == parameters

  hull = convex.hull(pieces.flat_map(piece => piece.outline))

  faces = faces_of(pieces, hull, parameters.margin)

  var depths = pieces[0].depths
  for piece in pieces { depths = depths.joined(piece.depths) }
  Contents { parameters, pieces, hull, depths, faces }
}

fn faces_of(pieces: [Piece], hull: [Point], margin: Size) -> List<HalfPlane> {
  proved require every corner in hull {
    any piece in pieces { piece.outline.has(corner) }
  }

  claim every side: HalfPlane { result.has(side) == may_split_at(side, pieces, margin) }

  sides = broken_sides_of(pieces)
  var faces = List<HalfPlane>()
  for i, side in sides {
    invariant every face in faces { may_split_at(face, pieces, margin) }
    invariant every j in 0..i {
      if may_split_at(sides[j], pieces, margin) { faces.has(sides[j]) }
    }

    if all_allow_face(pieces, hull, side, margin) { faces.push(side) }
  }

  faces
}

fn broken_sides_of(pieces: [Piece]) -> List<HalfPlane> {
  claim every side: HalfPlane {
    result.has(side) == any piece in pieces { piece.ends_at_break(side) }
  }

  var sides = Set<HalfPlane>()
  for piece in pieces { sides.extend(piece.broken_sides()) }
  sides.keys()
}

// The pieces' hull quickly rules out a break that has bone on both sides.
fn all_allow_face(pieces: [Piece], hull: [Point], side: HalfPlane, margin: Size) -> Bool {
  proved require every corner in hull {
    any piece in pieces { piece.outline.has(corner) }
  }

  claim result == every piece in pieces { piece.keeps_margin(side, margin) }

  hull.all(corner => side.nearly_holds(corner))
    and pieces.all(piece => piece.allows_face(side, margin))
}

pub fn Contents.add(edit self, piece: Piece) {
  claim @pieces == old @pieces + [piece] and @parameters == old @parameters

  margin = @parameters.margin
  var faces = @faces.filter(face => piece.allows_face(face, margin))
  faces.extend(
    piece.broken_sides().filter(
      side => not faces.has(side) and piece.allows_face(side, margin) and @allows_face(side)
    )
  )

  @faces = faces
  @pieces.push(piece)
  @hull = convex.hull(@hull + piece.outline)
  @depths = @depths.joined(piece.depths)
}

pub fn Contents.allows_face(self, side: HalfPlane) -> Bool {
  claim result == every piece in @pieces { piece.keeps_margin(side, @parameters.margin) }

  @pieces.all(piece => piece.allows_face(side, @parameters.margin))
}

// A convex prism with upright walls.
pub data Block { corners: List<Point>, depths: Depths, kilograms: Int, trench: Trench }

// All the ground that's dug or lifted to free a block. It reaches from the surface to `floor`, and
// takes in the block itself and the rock above it.
pub type Trench {
  pub readonly walls: List<HalfPlane>,
  faces: List<HalfPlane>,
  pub readonly floor: Int,
  bounds: Bounds,
}
  claim convex.is_bounded(@walls, @bounds)
  claim @faces.size <= @walls.size and @walls[@walls.size - @faces.size..] == @faces

pub Trench is Json, Bytes, Equal

// These are rounded to the millimeter, so a sliver of a trench may have none.
pub fn Trench.corners(self) -> List<Point> {
  var edges = convex.edges_of(@bounds.corners())
  for wall in @walls { edges = convex.clip(edges, wall) }
  convex.corners_of(edges)
}

pub fn Contents.draw_block(self) -> Block {
  claim result.frees(@pieces, @parameters)
  claim every face in @faces { result.trench.walls.has(face) }
  claim is_estimate(result.kilograms, result.corners, result.depths, @parameters)

  parameters = @parameters
  margin = parameters.margin
  walls = @walls()
  bounds = geometry.bounds_of(@hull).widened(margin)
  depths = Depths { top: @depths.top - margin, bottom: @depths.bottom + margin }

  var edges = convex.edges_of(bounds.corners())
  for wall in walls + @faces { edges = convex.clip(edges, wall) }

  // This evens out the dents that rounding leaves.
  corners = convex.hull(convex.corners_of(edges) + @hull)

  outer_walls = walls.map(wall => wall.widened(parameters.trench)) + @faces

  prove every wall in @faces { nearly_holds_all(wall, @pieces) }
  prove every wall in outer_walls { nearly_holds_all(wall, @pieces) }

  // The north, east, south and west walls keep the trench within its bounds.
  prove outer_walls[0].outward == Direction { x: 1, y: 0 }
    and outer_walls[0].limit <= bounds.east + parameters.trench
  prove outer_walls[2].outward == Direction { x: 0, y: 1 }
    and outer_walls[2].limit <= bounds.north + parameters.trench
  prove outer_walls[4].outward == Direction { x: -1, y: 0 }
    and outer_walls[4].limit <= -bounds.west + parameters.trench
  prove outer_walls[6].outward == Direction { x: 0, y: -1 }
    and outer_walls[6].limit <= -bounds.south + parameters.trench
  trench = Trench {
    walls: outer_walls,
    faces: @faces,
    floor: depths.bottom + parameters.undercut,
    bounds: bounds.widened(parameters.trench),
  }

  Block { corners, depths, kilograms: weigh(corners, depths, parameters), trench }
}

// The block that these pieces get now, with today's weight, or none if it hasn't this one's shape.
// That may be so if an earlier release drew this one. The pieces join in order, and
// `before_joining` is shown the contents that each one after the first is about to join.
pub fn Block.drawn_again(
  self,
  pieces: [Piece],
  parameters: Parameters,
  before_joining: fn(Contents),
) -> Block? {
  require pieces.size > 0
  claim if result is some(block) {
    block.has_shape_of(self)
      and block.frees(pieces, parameters)
      and is_estimate(block.kilograms, block.corners, block.depths, parameters)
  }

  var contents = Contents(pieces[0], parameters)
  for i, piece in pieces[1..] {
    invariant contents.pieces == pieces[..i + 1] and contents.parameters == parameters

    before_joining(contents)
    contents.add(piece)
  }

  block = contents.draw_block()
  if block.has_shape_of(self) { block } else { none }
}

// Whether drawing it again would change nothing, not even its weight.
pub fn Block.is_drawn_around(self, pieces: [Piece], parameters: Parameters) -> Bool {
  require pieces.size > 0
  claim if result {
    @frees(pieces, parameters) and is_estimate(@kilograms, @corners, @depths, parameters)
  }

  @drawn_again(pieces, parameters, _ => {}) == self
}

pub fn Block.has_shape_of(self, other: Block) -> Bool {
  @corners == other.corners and @depths == other.depths and @trench == other.trench
}

// Whether a block holds these pieces, with the margin above and below them, and its trench has room
// for both a margin and a trench beside them, except where they may be split off at a break. Even
// there, none of them stands out of the trench, where it could hide a neighbor from it.
pub spec fn Block.frees(self, pieces: [Piece], parameters: Parameters) -> Bool {
  margin = parameters.margin
  is_held = every side: HalfPlane {
    if side.holds_all(@corners) {
      every piece in pieces { side.holds_all(piece.outline) }
    }
  }

  is_deep_enough = every piece in pieces {
    @depths.top <= piece.depths.top - margin and piece.depths.bottom + margin <= @depths.bottom
  }

  is_wide_enough = every wall in @trench.walls {
    clears_all(wall, pieces, margin + parameters.trench) or may_split_at(wall, pieces, margin)
  }

  is_within_trench = every wall in @trench.walls { nearly_holds_all(wall, pieces) }

  is_held
    and is_within_trench
    and is_deep_enough
    and is_wide_enough
    and @trench.floor == @depths.bottom + parameters.undercut
}

spec fn clears_all(wall: HalfPlane, pieces: [Piece], distance: Int) -> Bool {
  every piece in pieces {
    every corner in piece.outline { wall.clears(corner, distance) }
  }
}

spec fn nearly_holds_all(wall: HalfPlane, pieces: [Piece]) -> Bool {
  every piece in pieces {
    every i in 0..piece.outline.size {
      wall.outward.is_at_most(wall.exact_excess(piece.outline[i]), 2)
    }
  }
}

// The block's walls, other than its faces.
fn Contents.walls(self) -> List<HalfPlane> {
  claim every wall in result { clears_all(wall, @pieces, @parameters.margin) }

  // The compass's walls come first, and the trench's bounds rely on four of them.
  claim result.size >= compass.size and every i, point in compass {
    result[i].outward.x == point.0 and result[i].outward.y == point.1
  }

  claim every i in 0..compass.size by 2 {
    any corner in @hull { result[i].exact_excess(corner) == -@parameters.margin }
  }

  tight = wall_directions(@hull).map(outward => convex.enclose(@hull, outward))
  prove every wall in tight { clears_all(wall, @pieces, 0) }
  tight.map(wall => wall.widened(@parameters.margin))
}

fn wall_directions(hull: [Point]) -> List<Direction> {
  claim result.size >= compass.size
  claim every i, point in compass { result[i].x == point.0 and result[i].y == point.1 }

  // If there are too many sides for each to have a wall, the walls are spaced evenly around them.
  spacing = if hull.size > max_fitted_walls {
    geometry.perimeter(hull) / max_fitted_walls
  } else {
    0
  }

  var directions = compass.map(((x, y)) => Direction { x, y }), unwalled = 0
  for i, from in hull {
    to = geometry.corner_after(hull, i)
    unwalled += geometry.squared_distance(from, to).isqrt()
    if unwalled > spacing {
      directions.push_unique(convex.right_of(from, to))
      unwalled = 0
    }
  }

  directions
}

// The rock, plus plaster on every side. Each is rounded up.
fn weigh(corners: [Point], depths: Depths, parameters: Parameters) -> Int {
  claim is_estimate(result, corners, depths, parameters)

  height = depths.bottom - depths.top
  twice_area = geometry.twice_area(corners)
  surface = twice_area + geometry.perimeter(corners) * height

  rock = twice_area.mul_div(height * parameters.density, 2_000_000_000, :ceiling)
    else panic("the whole grid weighs less than an Int holds")
  rock + (surface * parameters.plaster).ceil_div(1_000_000)
}

// Whether a figure is no less than a block's weight, and less than 2 kg more.
pub spec fn is_estimate(
  kilograms: Int,
  corners: [Point],
  depths: Depths,
  parameters: Parameters,
) -> Bool {
  height = depths.bottom - depths.top
  lid_and_base = geometry.exact_twice_area(corners)
  sides = geometry.paced(corners, corners.size) * height

  // A kilogram per cubic meter is a microgram per cubic millimeter, and one per square meter is a
  // thousand per square millimeter. Both are doubled here, since the area is.
  rock = lid_and_base * height * parameters.density
  plaster = 2 * (lid_and_base + sides) * 1_000 * parameters.plaster
  kilogram = 2 * 1_000_000_000
  (kilograms - 2) * kilogram < rock + plaster <= kilograms * kilogram
}

pub fn Block.is_split_at(self, side: HalfPlane) -> Bool { @trench.faces.has(side) }

// Whether an edge of the block is on one of its breaks.
pub fn Block.is_split_along(self, from: Point, to: Point) -> Bool {
  @trench.faces.any(face => face.is_reached_by(from) and face.is_reached_by(to))
}

// Whether freeing this block would damage a piece, if that piece weren't part of it.
pub fn Block.disturbs(self, piece: Piece) -> Bool {
  // A piece that the trench reaches is always found, unless it's only met at its own break.
  claim if @trench.reaches(piece) and not result {
    any wall in @trench.walls { piece.stops_at(wall) }
  }

  // No other piece is, nor one that's beyond a break.
  claim if result {
    @trench.reaches(piece)
      or (piece.depths.top <= @trench.floor and @is_rounded_onto(piece.outline))
  }

  claim if result {
    every face in @trench.faces { not piece.is_beyond(face) }
  }

  if piece.depths.top > @trench.floor { return false }
  if not piece.bounds.overlaps(@trench.bounds) {
    proof convex.apart_bounds_miss(@trench.walls, @trench.bounds, piece.outline, piece.bounds)
    return false
  }

  // The far side of a break touches the block, and is the one place where that's allowed.
  if @trench.faces.any(face => piece.is_beyond(face)) { return false }

  @trench_overlaps(piece.outline)
}

// Whether the trench and a polygon have any point in common, as seen from above.
fn Block.trench_overlaps(self, polygon: [Point]) -> Bool {
  require polygon.size > 0
  claim if convex.overlaps(@trench.walls, polygon) { result }
  claim if result {
    convex.overlaps(@trench.walls, polygon) or @is_rounded_onto(polygon)
  }

  walls = @trench.walls
  if convex.touches_outline(walls, polygon) { return true }

  // No edge reaches the trench, but the whole trench may lie within a broad polygon.
  if @corners.first_where(corner => convex.holds(walls, corner)) is some(inner) {
    proof convex.one_point_settles(walls, polygon, inner)
    return geometry.encloses(polygon, inner)
  }

  // Every corner is on a break and was rounded over it, so the trench is taken as far as one.
  stretched = convex.stretch(walls, @corners[0])
  proof convex.stretching_keeps_overlap(walls, @corners[0], stretched, polygon)
  if convex.touches_outline(stretched, polygon) { return true }

  // That corner is within the stretched trench, so it settles the matter as above.
  proof convex.one_point_settles(stretched, polygon, @corners[0])
  geometry.encloses(polygon, @corners[0])
}

pub spec fn Trench.reaches(self, piece: Piece) -> Bool {
  piece.depths.top <= @floor and convex.overlaps(@walls, piece.outline)
}

// Whether all the corners are outside the trench, which would reach a polygon if it took one in.
pub spec fn Block.is_rounded_onto(self, polygon: [Point]) -> Bool {
  is_all_outside = every corner in @corners { not convex.is_within(@trench.walls, corner) }
  is_all_outside and any corner in @corners {
    any region: List<HalfPlane> {
      convex.is_stretched(@trench.walls, corner, region) and convex.overlaps(region, polygon)
    }
  }
}

// Whether freeing either of two blocks would cut the other.
pub fn Block.clashes_with(self, other: Block) -> Bool {
  claim if @shares_break_with(other) { not result }
  claim if @trench.cuts_deeply(other) or other.trench.cuts_deeply(self) {
    result or @shares_break_with(other)
  }

  // No corner of either block is dug away.
  claim if @trench.takes_corner_of(other) or other.trench.takes_corner_of(self) {
    result or @shares_break_with(other)
  }

  // Their corners were rounded, perhaps by an earlier release, so the break itself decides this.
  if @trench.faces.any(face => other.trench.faces.has(face.flipped())) { return false }

  @cuts(other) or other.cuts(self)
}

// Corners and walls are rounded, so a trench that's meant just to touch a block can graze it. It
// counts as a cut only if no nudge would take the block out of the trench.
fn Block.cuts(self, other: Block) -> Bool {
  claim if @trench.cuts_deeply(other) or @trench.takes_corner_of(other) { result }

  if other.depths.top >= @trench.floor { return false }

  for step in nudges {
    nudged = geometry.moved(other.corners, step)
    proof corner_stays_in(@trench, other, step, nudged)

    bounds = geometry.bounds_of(nudged)
    if not bounds.overlaps(@trench.bounds) {
      proof convex.apart_bounds_miss(@trench.walls, @trench.bounds, nudged, bounds)
      return false
    }

    if not @trench_overlaps(nudged) { return false }
  }

  true
}

// Whether two blocks are split off on opposite sides of one line.
pub spec fn Block.shares_break_with(self, other: Block) -> Bool {
  any near in @trench.faces {
    any far in other.trench.faces {
      far.outward.x == -near.outward.x
        and far.outward.y == -near.outward.y
        and far.limit == -near.limit
    }
  }
}

// Whether a block would have to move 3 mm or more to be out of the trench.
pub spec fn Trench.cuts_deeply(self, block: Block) -> Bool {
  block.depths.top + 3 <= @floor and every step: Point {
    every later: List<Point> {
      is_short = step.x * step.x + step.y * step.y < 3 * 3
      if is_short and geometry.is_moved(block.corners, step, later) {
        convex.overlaps(@walls, later)
      }
    }
  }
}

pub spec fn Trench.takes_corner_of(self, block: Block) -> Bool {
  block.depths.top < @floor and any corner in block.corners {
    every wall in @walls { wall.clears(corner, 2) }
  }
}

proof fn corner_stays_in(trench: Trench, block: Block, step: Point, later: [Point]) {
  require geometry.is_moved(block.corners, step, later), step.x * step.x + step.y * step.y == 4
  claim if trench.takes_corner_of(block) { convex.overlaps(trench.walls, later) }

  prove every i, corner in block.corners {
    if (every wall in trench.walls { wall.clears(corner, 2) }) {
      convex.overlaps(trench.walls, later)
    }
  } by {
    if (every wall in trench.walls { wall.clears(corner, 2) }) {
      convex.deep_corner_stays_in(trench.walls, corner, later, i)
    }
  }
}
