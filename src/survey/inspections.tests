// What a surveyor would check in a quarry, whatever command came last. It's written from the spec's
// words.
import ../blocks { Block }
import ../geometry { Point }
import ../parameters { Parameters }
import ../pieces { Break, Name, Piece, PieceId }
import ../plans { Plan }
import ../quarry { Quarry }
import ../reports
import ./tape {
  Spot, depth_of_cut, distance, distance_past, distance_right_of, distance_to_edge,
  distance_to_outline, edges, girth, is_inside, mix, rounding, share_along, spot, spots_along,
}

fn inspect_trench(plan: Plan, inside: [Piece], other: Piece, parameters: Parameters) {
  if other.depths.top > plan.block.depths.bottom + parameters.undercut { return }

  walls = edges(plan.block.corners)
  splits = inside
    .flat_map(piece => piece.breaks)
    .filter(crack => walls.all(((corner, _)) => distance_past(corner, crack) < rounding))
  covered = walls.map(((corner, _)) => corner).filter(corner => is_inside(corner, other.outline))
  for at in spots_along(other.outline) + covered {
    is_dug = walls.all(((a, b)) => distance_right_of(at, a, b) < 0.0)
      or walls.any(((a, b)) => distance_to_edge(at, a, b) < F64(parameters.trench) - rounding)
    expect not is_dug or splits.any(crack => distance_past(at, crack) > -rounding)
  }
}

fn is_across(piece: Piece, crack: Break) -> Bool {
  piece.breaks.any(other => other.from == crack.to and other.to == crack.from)
}

// Whether the same bone goes on from the far side of a break, straight ahead of this spot or no
// further than `aside` from there.
fn is_behind_crack(at: Spot, crack: Break, bone: [Piece], aside: F64 = 0.0) -> Bool {
  (a, b) = (spot(crack.from), spot(crack.to))
  ahead = mix(a, b, share_along(at, a, b))
  bone.any(piece => {
    is_across(piece, crack) and distance_to_outline(ahead, piece.outline) < aside + 2.0 * rounding
  })
}

// Whether a corner is behind a break, or on a side that slopes toward it.
fn leads_to_crack(piece: Piece, index: Int, crack: Break, bone: [Piece]) -> Bool {
  at = spot(piece.outline[index])
  is_behind_crack(at, crack, bone) or [-1, 1].any(step => {
    next = (index + step).floor_mod(piece.outline.size)
    distance_past(spot(piece.outline[next]), crack) > distance_past(at, crack)
      and leads_to_crack(piece, next, crack, bone)
  })
}

// `bone` is all the pieces of the same bone.
fn inspect_margin(block: Block, piece: Piece, bone: [Piece], margin: Int) {
  expect block.depths.top <= piece.depths.top - margin
  expect block.depths.bottom >= piece.depths.bottom + margin

  for (a, b) in edges(block.corners) {
    splits = piece.breaks.filter(
      crack => min(distance_past(a, crack), distance_past(b, crack)) > -rounding
    )
    for i, corner in piece.outline {
      expect distance_right_of(spot(corner), a, b) <= 0.0
      expect distance_to_edge(spot(corner), a, b) > F64(margin) - rounding
        or splits.any(crack => leads_to_crack(piece, i, crack, bone))
    }

    // However its sides slope, a bone only loses its margin close to a crack.
    for at in spots_along(piece.outline) {
      expect distance_to_edge(at, a, b) > F64(margin) - rounding
        or splits.any(crack => is_behind_crack(at, crack, bone, aside: 5.0 * F64(margin)))
    }
  }
}

// How far straight walls may stray from a string around the bones, if they're meant to be `gap`
// from it. An octagon's corners are 9% further out than its sides, and a curve takes a little more.
fn loosely(gap: Int, block: Block) -> F64 { 1.09 * F64(gap) + girth(block) / 100.0 + rounding }

// A block has no more rock than it needs, so each corner is near a line between two of the bones'.
fn inspect_fit(block: Block, inside: [Piece], margin: Int) {
  corners = inside.flat_map(piece => piece.outline.map(spot))
  most = loosely(margin, block)
  for at in block.corners.map(spot) {
    expect corners.any(a => distance(at, a) <= most)
      or corners.any(a => corners.any(b => a != b and distance_to_edge(at, a, b) <= most))
  }
}

// How far each corner is along a compass bearing.
fn distances_along(bearing: F64, pieces: [Piece]) -> List<F64> {
  corners = pieces.flat_map(piece => piece.outline.map(spot))
  corners.map(corner => corner.x * bearing.sin() + corner.y * bearing.cos())
}

// A pulled piece has to be within a trench's reach of the pieces that are listed before it.
fn inspect_pull(block: Block, earlier: [Piece], pulled: Piece, parameters: Parameters) {
  depth = parameters.margin + parameters.undercut
  expect earlier.any(piece => pulled.depths.top <= piece.depths.bottom + depth)

  gap = parameters.margin + parameters.trench
  for degrees in 0..360 by 9 {
    reach = if degrees % 45 == 0 { F64(gap) + rounding } else { loosely(gap, block) }
    bearing = F64(degrees).to_radians()
    limits = distances_along(bearing, earlier).map(furthest => furthest + reach)
    expect distances_along(bearing, [pulled]).any(at => limits.any(limit => at <= limit))
  }
}

// The estimate rounds the rock and the plaster up to a kilogram each, and each wall's length down
// to a millimeter.
fn inspect_weight(block: Block, parameters: Parameters) {
  walls = edges(block.corners)
  area = walls.sum(((a, b)) => (a.x - b.x) * (a.y + b.y) / 2.0) / 1e6
  height = F64(block.depths.bottom - block.depths.top) / 1e3
  sides = girth(block) / 1e3 * height
  plaster = F64(parameters.plaster)
  weight = area * height * F64(parameters.density) + (2.0 * area + sides) * plaster

  unmeasured_plaster = F64(walls.size) / 1e3 * height * plaster
  expect weight - unmeasured_plaster - 1e-6 <= F64(block.kilograms) < weight + 2.0
}

// However often a bone is broken, its pieces have the sides that were mapped, and end at its
// breaks.
pub fn inspect_pieces(mapped: [Point], bone: [Piece]) {
  for at in spots_along(mapped) {
    expect bone.any(piece => distance_to_outline(at, piece.outline) < 1.0)
  }

  for piece in bone {
    for at in piece.outline.map(spot) {
      expect piece.breaks.all(crack => distance_past(at, crack) < 1.0)
      expect distance_to_outline(at, mapped) < 1.0
        or piece.breaks.any(crack => distance_past(at, crack) > -1.0)
    }
  }
}

// Whether two pieces lie against each other along a break, for more than rounding could explain.
fn lie_together(piece: Piece, other: Piece, crack: Break) -> Bool {
  [own, theirs] = [piece, other].map(
    part => edges(part.outline)
      .filter(((a, b)) => max(distance_past(a, crack).abs(), distance_past(b, crack).abs()) < 1.0)
  )[..] else panic("there are two pieces")

  shared = (spots_along(piece.outline) + spots_along(other.outline)).filter(
    at => [own, theirs].all(sides => sides.any(((a, b)) => distance_to_edge(at, a, b) < 1.5))
  )
  shared.any(a => shared.any(b => distance(a, b) > 3.0 * rounding))
}

fn has_corner_near(piece: Piece, other: Piece) -> Bool {
  piece.outline.any(corner => distance_to_outline(spot(corner), other.outline) < 4.0 * rounding)
}

// A map shows no rock beyond a break without a warning, unless the bone across it is there too. It
// gives no other warning.
fn inspect_warnings(quarry: Quarry, name: Name, block: Block, inside: [Piece]) {
  map = reports.map(quarry, name)
  var found = 0
  for piece in inside {
    for crack in piece.breaks {
      listing = "\n{piece.id} is broken along {crack.from} {crack.to}\n"
      warning = "{piece.id} may be right under the plaster at that break\n"
      across = quarry.pieces_of(piece.id.bone).filter(other => is_across(other, crack))
      gone = across.filter(other => not inside.has(other))

      if map.contains("{listing}{warning}") {
        found += 1
        expect not block.trench.walls.has(crack.side)
        expect gone.any(other => has_corner_near(piece, other) or has_corner_near(other, piece))
      } else if block.corners.any(corner => distance_past(spot(corner), crack) > rounding) {
        expect not gone.any(other => lie_together(piece, other, crack))
        expect not (map.contains(listing) and gone == across)
      }
    }
  }

  expect map.count("may be right under") == found
}

// For each other jacket that's closed and in the ground, the deeper of the cuts between it and this
// one.
pub fn cuts_with_closed(quarry: Quarry, name: Name) -> List<(Name, F64)> {
  own = quarry.jacket(name).plan?.block else return []
  quarry.jacket_names().filter_map(other => {
    jacket = quarry.jacket(other)
    if other == name or jacket.stage is not :closed(_) { return none }
    block = try jacket.plan?.block
    (other, max(depth_of_cut(own, block), depth_of_cut(block, own)))
  })
}

// An open jacket waits for each one with a cut of 3 mm, and for none that's only touched.
fn inspect_wait(quarry: Quarry, name: Name) {
  last_line = reports.show(quarry, name).lines().last() else panic("there's a heading")
  listed = last_line.strip_prefix("waits for ")?.strip_suffix(" to be lifted") else ""
  named = listed.words().map(word => word.trim_suffix(","))

  cuts = cuts_with_closed(quarry, name)
  is_open = quarry.jacket(name).stage is :open
  expected =
    cuts.filter(((other, cut)) => is_open and (cut >= 3.0 or (cut > 0.01 and named.has(other))))
  expect listed == expected.map(((other, _)) => other).join(", ")
}

// What the surveyor wrote down when a jacket was closed.
pub data Closing { parameters: Parameters, map: Text }

// A jacket that has just been closed clashes with no other that's closed.
pub fn inspect_closing(quarry: Quarry, name: Name) -> Closing {
  for (_, cut) in cuts_with_closed(quarry, name) { expect cut < 3.0 }
  Closing { parameters: quarry.parameters, map: map_body(quarry, name) }
}

// Leaves out the heading, which changes from "closed" to "lifted".
fn map_body(quarry: Quarry, name: Name) -> Text {
  reports.map(quarry, name).lines()[1..].join("\n")
}

pub fn inspect(quarry: Quarry, closings: Map<Text, Closing>) {
  for name, closing in closings { expect map_body(quarry, name) == closing.map }

  jackets = quarry.jacket_names().map(name => quarry.jacket(name))
  var held = Set<PieceId>(), lifted = Set<PieceId>()
  for jacket in jackets {
    for member in jacket.members() {
      expect held.add(member.id)
      if jacket.stage is :lifted(_) { lifted.add(member.id) }
    }
  }

  for name in quarry.jacket_names() {
    jacket = quarry.jacket(name)
    plan = jacket.plan else continue
    parameters = closings.get(name)?.parameters else quarry.parameters
    inside = plan.members.map(member => quarry.piece(member.id))
    for piece in inside {
      inspect_margin(plan.block, piece, quarry.pieces_of(piece.id.bone), parameters.margin)
    }

    for i, member in plan.members {
      if member.role is :pulled { inspect_pull(plan.block, inside[..i], inside[i], parameters) }
    }

    inspect_fit(plan.block, inside, parameters.margin)
    inspect_weight(plan.block, parameters)
    inspect_wait(quarry, name)
    inspect_warnings(quarry, name, plan.block, inside)
    expect plan.members.sum(member => member.added_kilograms) == plan.block.kilograms
    expect jacket.stage is :open or plan.block.kilograms <= parameters.limit
    if jacket.stage is :lifted(_) { continue }

    for other in quarry.all_pieces() {
      if not inside.has(other) and not lifted.has(other.id) {
        inspect_trench(plan, inside, other, parameters)
      }
    }
  }
}
