// Weighs one side of a split much more quickly than a plan can be grown for it.
import ./blocks { Block, Contents }
import ./convex { Direction }
import ./effort { Budget }
import ./geometry
import ./parameters { Parameters }
import ./pieces { Piece, PieceId }
import ./plans

// Millimeters to spare for the rounding of a trench's corners.
const slack = 10

// No corner of the piece reaches less than `nearest` in its band's direction.
data Neighbor { piece: Piece, nearest: Int }

// The neighbors are nearest first.
data Band { outward: Direction, neighbors: List<Neighbor> }

// The pieces in the ground outside a jacket, and those of them that no jacket holds. Each is filed
// behind a wall of the jacket's trench. A side's trench seldom goes far past those walls, so it has
// to be compared with few pieces.
pub type Surroundings { bands: List<Band>, free: Set<PieceId> }

pub fn Surroundings.new(
  block: Block,
  take ground: List<Piece>,
  take free: Set<PieceId>,
) -> Surroundings {
  walls = block.trench.walls
  var bands = walls.map(wall => Band { outward: wall.outward, neighbors: [] })
  for piece in take ground {
    // Any band gives the right answers, so one that's behind no wall can go in the first.
    at = walls.find_where(wall => piece.outline.all(corner => wall.excess(corner) > 0)) else 0
    nearest = -convex.enclose(piece.outline, walls[at].outward.opposite()).limit
    bands[at].neighbors.push(Neighbor { piece, nearest })
  }

  for edit band in bands { band.neighbors.sort_by_int(neighbor => neighbor.nearest) }
  Surroundings { bands, free }
}

// The pieces that a block disturbs, other than those that it has pulled in.
fn Surroundings.disturbed_by(
  self,
  block: Block,
  pulled: Set<PieceId>,
  edit budget: Budget,
) -> List<Piece> {
  corners = block.trench.corners() + block.corners
  bounds = geometry.bounds_of(corners).widened(slack)
  var disturbed = List<Piece>()
  for band in @bands {
    reach = convex.enclose(corners, band.outward).widened(slack).limit
    for neighbor in band.neighbors {
      if neighbor.nearest > reach { break }

      piece = neighbor.piece
      is_near = piece.depths.top <= block.trench.floor
        and piece.bounds.overlaps(bounds)
        and not pulled.has(piece.id)
      budget.spend(if is_near { effort.steps_to_compare(piece) } else { effort.steps_to_pass_over })
      if is_near and block.disturbs(piece) { disturbed.push(piece) }
    }
  }

  disturbed
}

pub data Forecast { kilograms: Int, pulled: Set<PieceId> }

// What `plans.grow` would give for the chosen pieces, or none if it would pull in one that isn't
// free. This stops at that piece, and doesn't find what each chosen piece adds. It fails if the
// budget runs out, which is only spent on neighbors.
pub fn Surroundings.forecast(
  self,
  chosen: [Piece],
  other_side: [Piece],
  parameters: Parameters,
  edit budget: Budget,
) -> Forecast? {
  var contents = Contents.of(chosen, parameters), block = contents.draw_block()
  var pulled = Set<PieceId>()
  loop {
    var in_the_way = @disturbed_by(block, pulled, edit budget)
    in_the_way.append(other_side.filter(piece => block.disturbs(piece)))
    if in_the_way.is_empty() { return Forecast { kilograms: block.kilograms, pulled } }

    // The store's order settles which of two equals is pulled first.
    in_the_way.sort_by(piece => piece.id.key())
    for piece in plans.in_pulling_order(in_the_way, contents, parameters.margin) {
      if not block.disturbs(piece) { continue }
      if not @free.has(piece.id) { return none }

      budget.spend(effort.steps_to_pull(contents.hull.size))
      contents.add(piece)
      block = contents.draw_block()
      pulled.add(piece.id)
    }
  }
}
