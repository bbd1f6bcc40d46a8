// The block of rock around some pieces, the trench around that block, and the block's weight.
import bytes { Bytes }
import json { Json }
import ./convex { Direction, HalfPlane }
import ./geometry { Bounds, Point }
import ./parameters { Parameters }
import ./pieces { Depths, Piece }

// A block has a wall along each of its contents' longest sides, so that a long bone gets a narrow
// block whichever way it lies. The compass's eight walls take off the sharp corners.
const max_fitted_walls = 16
const compass = [(1, 0), (1, 1), (0, 1), (-1, 1), (-1, 0), (-1, -1), (0, -1), (1, -1)]

// What a block has to enclose.
pub type Contents {
  parameters: Parameters,
  pieces: List<Piece> = [],
  hull: List<Point> = [],
  depths: Depths,

  // The breaks at which the block is split off, with no margin and no trench beyond them.
  faces: List<HalfPlane> = [],
}
  // No break takes away the margin of a bone that isn't broken there.
  claim every face in @faces {
    every piece in @pieces { piece.allows_face(face, @parameters.margin) }
  }

pub fn Contents.new(first: Piece, parameters: Parameters) -> Contents {
  var contents = Contents { parameters, depths: first.depths }
  contents.add(first)
  contents
}

pub fn Contents.add(edit self, piece: Piece) {
  @pieces.push(piece)
  @hull = convex.hull(@hull + piece.outline)
  @depths = Depths {
    top: min(@depths.top, piece.depths.top),
    bottom: max(@depths.bottom, piece.depths.bottom),
  }

  margin = @parameters.margin
  @faces.retain(face => piece.allows_face(face, margin))
  for side in piece.broken_sides() {
    if not @faces.has(side) and @allows_face(side) { @faces.push(side) }
  }
}

pub fn Contents.allows_face(self, side: HalfPlane) -> Bool {
  @pieces.all(piece => piece.allows_face(side, @parameters.margin))
}

// A convex prism with upright walls.
pub data Block { corners: List<Point>, depths: Depths, kilograms: Int, trench: Trench }

// All the ground that's dug or lifted to free a block. It reaches from the surface to `floor`, and
// takes in the block itself and the rock above it.
pub type Trench {
  pub readonly walls: List<HalfPlane>,
  faces: List<HalfPlane>,
  pub readonly floor: Int,
  bounds: Bounds,
}

pub Trench is Json, Bytes, Equal

pub fn Contents.draw_block(self) -> Block {
  parameters = @parameters
  margin = parameters.margin
  walls = wall_directions(@hull).map(outward => convex.enclose(@hull, outward).widened(margin))
  bounds = geometry.bounds_of(@hull).widened(margin)
  depths = Depths { top: @depths.top - margin, bottom: @depths.bottom + margin }

  var corners = bounds.corners()
  for wall in walls + @faces { corners = convex.clip(corners, wall) }

  // This evens out the dents that rounding leaves.
  corners = convex.hull(corners + @hull)

  trench = Trench {
    walls: walls.map(wall => wall.widened(parameters.trench)) + @faces,
    faces: @faces,
    floor: depths.bottom + parameters.undercut,
    bounds: bounds.widened(parameters.trench),
  }

  Block { corners, depths, kilograms: weigh(corners, depths, parameters), trench }
}

fn wall_directions(hull: [Point]) -> List<Direction> {
  var edges = List.filled_by(hull.size, i => (hull[i], geometry.corner_after(hull, i)))
  edges.sort_by_int(((from, to)) => -geometry.squared_distance(from, to))

  var directions = compass.map(((x, y)) => Direction { x, y })
  for (from, to) in edges.first_items(max_fitted_walls) {
    directions.push_unique(convex.right_of(from, to))
  }

  directions
}

// The rock, plus plaster on every side. Each is rounded up.
fn weigh(corners: [Point], depths: Depths, parameters: Parameters) -> Int {
  height = depths.bottom - depths.top
  twice_area = geometry.twice_area(corners)
  surface = twice_area + geometry.perimeter(corners) * height

  rock = twice_area.mul_div(height * parameters.density, 2_000_000_000, :ceiling)
    else panic("the whole grid weighs less than an Int holds")
  rock + (surface * parameters.plaster).ceil_div(1_000_000)
}

// Whether an edge of the block is on one of its breaks.
pub fn Block.is_split_along(self, from: Point, to: Point) -> Bool {
  @trench.faces.any(face => face.is_reached_by(from) and face.is_reached_by(to))
}

// Whether freeing this block would damage a piece, if that piece weren't part of it.
pub fn Block.disturbs(self, piece: Piece) -> Bool {
  if piece.depths.top > @trench.floor or not piece.bounds.overlaps(@trench.bounds) { return false }

  // The far side of a break touches the block, and is the one place where that's allowed.
  if @trench.faces.any(face => piece.is_beyond(face)) { return false }

  for i, corner in piece.outline {
    if convex.touches_edge(@trench.walls, corner, geometry.corner_after(piece.outline, i)) {
      return true
    }
  }

  // No edge reaches the trench, but the whole trench may lie within a broad bone's outline.
  @corners.any(corner => geometry.encloses(piece.outline, corner))
}
