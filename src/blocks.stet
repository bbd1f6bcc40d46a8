// The block of rock around some pieces, the trench around that block, and the block's weight.
import bytes { Bytes }
import json { Json }
import ./convex { Direction, HalfPlane }
import ./geometry { Bounds, Point }
import ./parameters { Parameters }
import ./pieces { Depths, Piece }

// A block has a wall along each of its contents' longest sides, so that a long bone gets a narrow
// block whichever way it lies. The compass's eight walls take off the sharp corners.
const max_fitted_walls = 16
const compass = [(1, 0), (1, 1), (0, 1), (-1, 1), (-1, 0), (-1, -1), (0, -1), (1, -1)]

// What a block has to enclose.
pub type Contents { hull: List<Point>, depths: Depths }

pub fn Contents.new(first: Piece) -> Contents {
  Contents { hull: convex.hull(first.outline), depths: first.depths }
}

pub fn Contents.add(edit self, piece: Piece) {
  @hull = convex.hull(@hull + piece.outline)
  @depths = Depths {
    top: min(@depths.top, piece.depths.top),
    bottom: max(@depths.bottom, piece.depths.bottom),
  }
}

// A convex prism with upright walls.
pub data Block { corners: List<Point>, depths: Depths, kilograms: Int, trench: Trench }

// All the ground that's dug or lifted to free a block. It reaches from the surface to `floor`, and
// takes in the block itself and the rock above it.
pub type Trench { pub readonly walls: List<HalfPlane>, pub readonly floor: Int, bounds: Bounds }

pub Trench is Json, Bytes, Equal

pub fn Contents.draw_block(self, parameters: Parameters) -> Block {
  margin = parameters.margin
  walls = wall_directions(@hull).map(outward => convex.enclose(@hull, outward).widened(margin))
  bounds = geometry.bounds_of(@hull).widened(margin)
  depths = Depths { top: @depths.top - margin, bottom: @depths.bottom + margin }

  var corners = bounds.corners()
  for wall in walls { corners = convex.clip(corners, wall) }

  // This evens out the dents that rounding leaves.
  corners = convex.hull(corners + @hull)

  trench = Trench {
    walls: walls.map(wall => wall.widened(parameters.trench)),
    floor: depths.bottom + parameters.undercut,
    bounds: bounds.widened(parameters.trench),
  }

  Block { corners, depths, kilograms: weigh(corners, depths, parameters), trench }
}

fn wall_directions(hull: [Point]) -> List<Direction> {
  var edges = List.filled_by(hull.size, i => (hull[i], geometry.corner_after(hull, i)))
  edges.sort_by_int(((from, to)) => -geometry.squared_distance(from, to))

  var directions = compass.map(((x, y)) => Direction { x, y })
  for (from, to) in edges.first_items(max_fitted_walls) {
    directions.push_unique(convex.right_of(from, to))
  }

  directions
}

// The rock, plus plaster on every side. Each is rounded up.
fn weigh(corners: [Point], depths: Depths, parameters: Parameters) -> Int {
  height = depths.bottom - depths.top
  twice_area = geometry.twice_area(corners)
  surface = twice_area + geometry.perimeter(corners) * height

  rock = twice_area.mul_div(height * parameters.density, 2_000_000_000, :ceiling)
    else panic("the whole grid weighs less than an Int holds")
  rock + (surface * parameters.plaster).ceil_div(1_000_000)
}

// Whether freeing this block would damage a piece, if that piece weren't part of it.
pub fn Block.disturbs(self, piece: Piece) -> Bool {
  if piece.depths.top > @trench.floor or not piece.bounds.overlaps(@trench.bounds) { return false }

  for i, corner in piece.outline {
    if convex.touches_edge(@trench.walls, corner, geometry.corner_after(piece.outline, i)) {
      return true
    }
  }

  // No edge reaches the trench, but the whole trench may lie within a broad bone's outline.
  @corners.any(corner => geometry.encloses(piece.outline, corner))
}
