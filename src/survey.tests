// Random digs, inspected after each command as a surveyor would do it, with a tape measure. The
// inspection is written from the spec's words, in floats, and uses none of the planner's geometry.
import random
import ./blocks { Block }
import ./convex { HalfPlane }
import ./geometry { Point }
import ./helpers { ask, give, points, quarry_after, rectangle, row_for }
import ./jackets { Jacket }
import ./parameters { Parameter, Parameters }
import ./pieces { Break, Name, Piece, PieceId }
import ./plans { Plan }
import ./quarry { Quarry }
import ./reports

// Corners are rounded to the millimeter, and so are the walls that they lie between.
const rounding = 2.0

// ## The tape measure

data Spot { x: F64, y: F64 }

fn spot(point: Point) -> Spot { Spot { x: F64(point.x), y: F64(point.y) } }

fn mix(a: Spot, b: Spot, share: F64) -> Spot {
  Spot { x: a.x + (b.x - a.x) * share, y: a.y + (b.y - a.y) * share }
}

fn distance(a: Spot, b: Spot) -> F64 { ((a.x - b.x).powi(2) + (a.y - b.y).powi(2)).sqrt() }

fn edges(polygon: [Point]) -> List<(Spot, Spot)> {
  List.filled_by(polygon.size, i => (spot(polygon[i]), spot(polygon[(i + 1) % polygon.size])))
}

fn spots_along(polygon: [Point]) -> List<Spot> {
  edges(polygon).flat_map(((a, b)) => List.filled_by(16, i => mix(a, b, F64(i) / 16.0)))
}

fn share_along(at: Spot, a: Spot, b: Spot) -> F64 {
  ((at.x - a.x) * (b.x - a.x) + (at.y - a.y) * (b.y - a.y)) / distance(a, b).powi(2)
}

fn distance_to_edge(at: Spot, a: Spot, b: Spot) -> F64 {
  distance(at, mix(a, b, share_along(at, a, b).clamp(0.0, 1.0)))
}

fn distance_to_outline(at: Spot, polygon: [Point]) -> F64 {
  var least = F64.infinity()
  for (a, b) in edges(polygon) { least = min(least, distance_to_edge(at, a, b)) }
  least
}

fn distance_right_of(at: Spot, a: Spot, b: Spot) -> F64 {
  ((b.y - a.y) * (at.x - a.x) - (b.x - a.x) * (at.y - a.y)) / distance(a, b)
}

fn distance_past(at: Spot, crack: Break) -> F64 {
  distance_right_of(at, spot(crack.from), spot(crack.to))
}

// Adds up the angles that the edges make, which come to a whole turn from inside.
fn is_inside(at: Spot, polygon: [Point]) -> Bool {
  turned = edges(polygon).sum(((a, b)) => {
    cross = (a.x - at.x) * (b.y - at.y) - (a.y - at.y) * (b.x - at.x)
    cross.atan2((a.x - at.x) * (b.x - at.x) + (a.y - at.y) * (b.y - at.y))
  })

  turned.abs() > 4.0
}

// ## The inspection

fn inspect_trench(plan: Plan, inside: [Piece], other: Piece, parameters: Parameters) {
  if other.depths.top > plan.block.depths.bottom + parameters.undercut { return }

  walls = edges(plan.block.corners)
  splits = inside
    .flat_map(piece => piece.breaks)
    .filter(crack => walls.all(((corner, _)) => distance_past(corner, crack) < rounding))
  covered = walls.map(((corner, _)) => corner).filter(corner => is_inside(corner, other.outline))
  for at in spots_along(other.outline) + covered {
    is_dug = walls.all(((a, b)) => distance_right_of(at, a, b) < 0.0)
      or walls.any(((a, b)) => distance_to_edge(at, a, b) < F64(parameters.trench) - rounding)
    expect not is_dug or splits.any(crack => distance_past(at, crack) > -rounding)
  }
}

fn is_across(piece: Piece, crack: Break) -> Bool {
  piece.breaks.any(other => other.from == crack.to and other.to == crack.from)
}

// Whether the same bone goes on from the far side of a break, straight ahead of this spot or no
// further than `aside` from there.
fn is_behind_crack(at: Spot, crack: Break, bone: [Piece], aside: F64 = 0.0) -> Bool {
  (a, b) = (spot(crack.from), spot(crack.to))
  ahead = mix(a, b, share_along(at, a, b))
  bone.any(piece => {
    is_across(piece, crack) and distance_to_outline(ahead, piece.outline) < aside + 2.0 * rounding
  })
}

// Whether a corner is behind a break, or on a side that slopes toward it.
fn leads_to_crack(piece: Piece, index: Int, crack: Break, bone: [Piece]) -> Bool {
  at = spot(piece.outline[index])
  is_behind_crack(at, crack, bone) or [-1, 1].any(step => {
    next = (index + step).floor_mod(piece.outline.size)
    distance_past(spot(piece.outline[next]), crack) > distance_past(at, crack)
      and leads_to_crack(piece, next, crack, bone)
  })
}

// `bone` is all the pieces of the same bone.
fn inspect_margin(block: Block, piece: Piece, bone: [Piece], margin: Int) {
  expect block.depths.top <= piece.depths.top - margin
  expect block.depths.bottom >= piece.depths.bottom + margin

  for (a, b) in edges(block.corners) {
    splits = piece.breaks.filter(
      crack => min(distance_past(a, crack), distance_past(b, crack)) > -rounding
    )
    for i, corner in piece.outline {
      expect distance_right_of(spot(corner), a, b) <= 0.0
      expect distance_to_edge(spot(corner), a, b) > F64(margin) - rounding
        or splits.any(crack => leads_to_crack(piece, i, crack, bone))
    }

    // However its sides slope, a bone only loses its margin close to a crack.
    for at in spots_along(piece.outline) {
      expect distance_to_edge(at, a, b) > F64(margin) - rounding
        or splits.any(crack => is_behind_crack(at, crack, bone, aside: 5.0 * F64(margin)))
    }
  }
}

fn girth(block: Block) -> F64 { edges(block.corners).sum(((a, b)) => distance(a, b)) }

// How far straight walls may stray from a string around the bones, if they're meant to be `gap`
// from it. An octagon's corners are 9% further out than its sides, and a curve takes a little more.
fn loosely(gap: Int, block: Block) -> F64 { 1.09 * F64(gap) + girth(block) / 100.0 + rounding }

// A block has no more rock than it needs, so each corner is near a line between two of the bones'.
fn inspect_fit(block: Block, inside: [Piece], margin: Int) {
  corners = inside.flat_map(piece => piece.outline.map(spot))
  most = loosely(margin, block)
  for at in block.corners.map(spot) {
    expect corners.any(a => distance(at, a) <= most)
      or corners.any(a => corners.any(b => a != b and distance_to_edge(at, a, b) <= most))
  }
}

// How far each corner is along a compass bearing.
fn distances_along(bearing: F64, pieces: [Piece]) -> List<F64> {
  corners = pieces.flat_map(piece => piece.outline.map(spot))
  corners.map(corner => corner.x * bearing.sin() + corner.y * bearing.cos())
}

// A pulled piece has to be within a trench's reach of the pieces that are listed before it.
fn inspect_pull(block: Block, earlier: [Piece], pulled: Piece, parameters: Parameters) {
  depth = parameters.margin + parameters.undercut
  expect earlier.any(piece => pulled.depths.top <= piece.depths.bottom + depth)

  gap = parameters.margin + parameters.trench
  for degrees in 0..360 by 9 {
    reach = if degrees % 45 == 0 { F64(gap) + rounding } else { loosely(gap, block) }
    bearing = F64(degrees).to_radians()
    limits = distances_along(bearing, earlier).map(furthest => furthest + reach)
    expect distances_along(bearing, [pulled]).any(at => limits.any(limit => at <= limit))
  }
}

// The estimate rounds the rock and the plaster up to a kilogram each, and each wall's length down
// to a millimeter.
fn inspect_weight(block: Block, parameters: Parameters) {
  walls = edges(block.corners)
  area = walls.sum(((a, b)) => (a.x - b.x) * (a.y + b.y) / 2.0) / 1e6
  height = F64(block.depths.bottom - block.depths.top) / 1e3
  sides = girth(block) / 1e3 * height
  plaster = F64(parameters.plaster)
  weight = area * height * F64(parameters.density) + (2.0 * area + sides) * plaster

  unmeasured_plaster = F64(walls.size) / 1e3 * height * plaster
  expect weight - unmeasured_plaster - 1e-6 <= F64(block.kilograms) < weight + 2.0
}

// However often a bone is broken, its pieces have the sides that were mapped, and end at its
// breaks.
fn inspect_pieces(mapped: [Point], bone: [Piece]) {
  for at in spots_along(mapped) {
    expect bone.any(piece => distance_to_outline(at, piece.outline) < 1.0)
  }

  for piece in bone {
    for at in piece.outline.map(spot) {
      expect piece.breaks.all(crack => distance_past(at, crack) < 1.0)
      expect distance_to_outline(at, mapped) < 1.0
        or piece.breaks.any(crack => distance_past(at, crack) > -1.0)
    }
  }
}

// Whether two pieces lie against each other along a break, for more than rounding could explain.
fn lie_together(piece: Piece, other: Piece, crack: Break) -> Bool {
  [own, theirs] = [piece, other].map(
    part => edges(part.outline)
      .filter(((a, b)) => max(distance_past(a, crack).abs(), distance_past(b, crack).abs()) < 1.0)
  )[..] else panic("there are two pieces")

  shared = (spots_along(piece.outline) + spots_along(other.outline)).filter(
    at => [own, theirs].all(sides => sides.any(((a, b)) => distance_to_edge(at, a, b) < 1.5))
  )
  shared.any(a => shared.any(b => distance(a, b) > 3.0 * rounding))
}

fn has_corner_near(piece: Piece, other: Piece) -> Bool {
  piece.outline.any(corner => distance_to_outline(spot(corner), other.outline) < 4.0 * rounding)
}

// A map shows no rock beyond a break without a warning, unless the bone across it is there too. It
// gives no other warning.
fn inspect_warnings(quarry: Quarry, name: Name, block: Block, inside: [Piece]) {
  map = reports.map(quarry, name)
  var found = 0
  for piece in inside {
    for crack in piece.breaks {
      listing = "\n{piece.id} is broken along {crack.from} {crack.to}\n"
      warning = "{piece.id} may be right under the plaster at that break\n"
      across = quarry.pieces_of(piece.id.bone).filter(other => is_across(other, crack))
      gone = across.filter(other => not inside.has(other))

      if map.contains("{listing}{warning}") {
        found += 1
        expect not block.trench.walls.has(crack.side)
        expect gone.any(other => has_corner_near(piece, other) or has_corner_near(other, piece))
      } else if block.corners.any(corner => distance_past(spot(corner), crack) > rounding) {
        expect not gone.any(other => lie_together(piece, other, crack))
        expect not (map.contains(listing) and gone == across)
      }
    }
  }

  expect map.count("may be right under") == found
}

fn distance_outside(at: Spot, wall: HalfPlane) -> F64 {
  (x, y) = (F64(wall.outward.x), F64(wall.outward.y))
  (x * at.x + y * at.y - F64(wall.limit)) / (x * x + y * y).sqrt()
}

// The corners of a block's trench, which are what its walls leave of a huge square.
fn trench_corners(block: Block) -> List<Spot> {
  var corners = points("-99999,-99999 99999,-99999 99999,99999 -99999,99999").map(spot)
  for wall in block.trench.walls {
    var kept = List<Spot>()
    for i, from in corners {
      to = corners[(i + 1) % corners.size]
      (start, end) = (distance_outside(from, wall), distance_outside(to, wall))
      if start <= 0.0 { kept.push(from) }
      if start * end < 0.0 { kept.push(mix(from, to, start / (start - end))) }
    }

    corners = kept
  }

  corners
}

fn deepest(spots: [Spot], distance_out: fn(Spot) -> F64) -> F64 {
  var most = -F64.infinity()
  for at in spots { most = max(most, -distance_out(at)) }
  most
}

// How far one block's trench cuts into another block, which is how far that would have to move to
// be out of it. The shortest way is straight down, or square to a wall of either.
fn depth_of_cut(digger: Block, other: Block) -> F64 {
  (dug, corners) = (trench_corners(digger), other.corners.map(spot))
  var least = F64(digger.trench.floor - other.depths.top)
  for wall in digger.trench.walls {
    least = min(least, deepest(corners, at => distance_outside(at, wall)))
  }

  for (a, b) in edges(other.corners) {
    least = min(least, deepest(dug, at => distance_right_of(at, a, b)))
  }

  least
}

// For each other jacket that's closed and in the ground, the deeper of the cuts between it and this
// one.
fn cuts_with_closed(quarry: Quarry, name: Name) -> List<(Name, F64)> {
  own = quarry.jacket(name).plan?.block else return []
  quarry.jacket_names().filter_map(other => {
    jacket = quarry.jacket(other)
    if other == name or jacket.stage is not :closed(_) { return none }
    block = try jacket.plan?.block
    (other, max(depth_of_cut(own, block), depth_of_cut(block, own)))
  })
}

// An open jacket waits for each one with a cut of 3 mm, and for none that's only touched.
fn inspect_wait(quarry: Quarry, name: Name) {
  last_line = reports.show(quarry, name).lines().last() else panic("there's a heading")
  listed = last_line.strip_prefix("waits for ")?.strip_suffix(" to be lifted") else ""
  named = listed.words().map(word => word.trim_suffix(","))

  cuts = cuts_with_closed(quarry, name)
  is_open = quarry.jacket(name).stage is :open
  expected =
    cuts.filter(((other, cut)) => is_open and (cut >= 3.0 or (cut > 0.01 and named.has(other))))
  expect listed == expected.map(((other, _)) => other).join(", ")
}

// All the bone that was in a jacket is on its own side of the line in one of the two, and the only
// pieces that are gone are the ones that the line crossed and the reply names.
fn inspect_split(before: Quarry, after: Quarry, order: Str, reply: Str) {
  [_, name, from, to, new] = order.words().list()[..] else panic("the split was accepted")
  [a, b] = points("{from} {to}").map(spot)[..] else panic("a line has two points")
  divided = before.jacket(name).members().map(member => before.piece(member.id))
  [left, right] = [name, new].map(
    half => after.jacket(half).chosen().map(id => after.piece(id))
  )[..] else panic("there are two halves")

  expect left.all(piece => piece.outline.all(at => distance_right_of(spot(at), a, b) < 1.0))
  expect right.all(piece => piece.outline.all(at => distance_right_of(spot(at), a, b) > -1.0))

  (earlier, later, halves) = (before.all_pieces(), after.all_pieces(), left + right)
  gone = divided.filter(piece => not later.has(piece))
  expect earlier.all(piece => later.has(piece) or gone.has(piece))
  expect later.all(piece => earlier.has(piece) or halves.has(piece))
  expect halves.size == divided.size + gone.size

  named = if gone.is_empty() { "no bone" } else { gone.map(piece => "{piece.id}").join(", ") }
  expect reply.starts_with("OK split {name}, breaking {named}\n")

  for piece in divided {
    parts = halves.filter(part => part.id.bone == piece.id.bone)
    for at in spots_along(piece.outline) {
      expect parts.any(part => distance_to_outline(at, part.outline) < rounding)
    }
  }
}

// SEAMS foretells a split's weights and breaks, or its refusal.
fn inspect_forecast(take before: Quarry, order: Str, reply: Str) {
  if reply.starts_with("ERR exists") { return }

  [_, name, from, to, _] = order.words().list()[..] else panic("a split has four arguments")
  expect ask(edit before, "SEAMS {name} {from} {to}")
    == if reply.starts_with("ERR") { reply } else { "OK 1 seam\n{row_for("{from} {to}", reply)}" }
}

// Whether a jacket's trench comes within rounding of a piece.
fn is_near_trench(piece: Piece, block: Block) -> Bool {
  covers_corner = block.corners.any(corner => is_inside(spot(corner), piece.outline))
  piece.depths.top <= block.trench.floor
    and (covers_corner or edges(piece.outline).any(((a, b)) => {
      var first = 0.0, last = 1.0
      for wall in block.trench.walls {
        (start, end) = (distance_outside(a, wall) - rounding, distance_outside(b, wall) - rounding)
        if start > 0.0 and end > 0.0 { last = -1.0 }
        if start > 0.0 and end <= 0.0 { first = max(first, start / (start - end)) }
        if start <= 0.0 and end > 0.0 { last = min(last, start / (start - end)) }
      }

      first <= last
    }))
}

// UNLIFT is only refused for something that's in the ground, and really in the way.
fn inspect_unlift(quarry: Quarry, name: Name, reply: Str) {
  cuts = cuts_with_closed(quarry, name)
  if reply.strip_prefix("ERR conflict {name} would clash with closed ") is some(listed) {
    for named in listed.split_text(", ") {
      expect cuts.any(((other, cut)) => other == named and cut > 0.01)
    }

    return
  }

  expect cuts.all(((_, cut)) => cut < 3.0)
  if reply.starts_with("OK") { return }

  [_, _, _, _, _, digger, _, _, named, ..] =
    reply.words().list()[..] else panic("a trench is named")
  piece = quarry.all_pieces().first_where(piece => "{piece.id}" == named.trim_suffix(","))
    else panic("a piece is named")
  block = quarry.jacket(Name(digger)).plan?.block else panic("that jacket has a trench")
  expect is_near_trench(piece, block)

  // One of the two is this jacket's, and the other hasn't been lifted.
  expect (digger == name) != (quarry.holder(piece.id) == name)
  other = if digger == name { quarry.holder(piece.id) } else { Name(digger) }
  expect other is not some(jacket) or quarry.jacket(jacket).stage is not :lifted(_)
}

// Everything that's saved, and so all that a later command's answer could depend on.
fn saved_parts(quarry: Quarry) -> (Parameters, List<Piece>, List<(Name, Jacket)>) {
  jackets = quarry.jacket_names().map(name => (name, quarry.jacket(name)))
  (quarry.parameters, quarry.all_pieces(), jackets)
}

// A LIFT can be taken back at once, and then leaves no trace.
fn inspect_lift(before: Quarry, take after: Quarry, name: Str) {
  give(edit after, ["UNLIFT {name}"])
  expect saved_parts(after) == saved_parts(before)
}

// A setting that moves no trench is always accepted, and changes nothing in a jacket but weights.
fn inspect_setting(before: Quarry, after: Quarry, order: Str, reply: Str) {
  [_, word, value] = order.words().list()[..] else panic("a setting has a name and a value")
  parameter = Parameter.from_name(word) else panic("there's such a setting")
  is_same = value.to_int() == before.parameters.get(parameter)
  if parameter is :margin | :trench | :undercut and not is_same { return }

  var expected: Text = "OK {word} {value}"
  for name in before.jacket_names() {
    (was, now) = (before.jacket(name), after.jacket(name))
    if is_same or parameter is :limit { expect now == was }
    expect now.members().map(member => (member.id, member.role))
      == was.members().map(member => (member.id, member.role))

    (some(earlier), some(later)) = (was.plan?.block, now.plan?.block) else continue
    expect Block { ..later, kilograms: earlier.kilograms } == earlier
    if was.stage is :open { expected.add("\nredrew {reports.summary(after, name)}") }
  }

  expect reply == expected
}

// What the surveyor wrote down when a jacket was closed.
data Closing { parameters: Parameters, map: Text }

fn inspect(quarry: Quarry, closings: Map<Text, Closing>) {
  jackets = quarry.jacket_names().map(name => quarry.jacket(name))
  var held = Set<PieceId>(), lifted = Set<PieceId>()
  for jacket in jackets {
    for member in jacket.members() {
      expect held.add(member.id)
      if jacket.stage is :lifted(_) { lifted.add(member.id) }
    }
  }

  for name in quarry.jacket_names() {
    jacket = quarry.jacket(name)
    plan = jacket.plan else continue
    parameters = closings.get(name)?.parameters else quarry.parameters
    inside = plan.members.map(member => quarry.piece(member.id))
    for piece in inside {
      inspect_margin(plan.block, piece, quarry.pieces_of(piece.id.bone), parameters.margin)
    }

    for i, member in plan.members {
      if member.role is :pulled { inspect_pull(plan.block, inside[..i], inside[i], parameters) }
    }

    inspect_fit(plan.block, inside, parameters.margin)
    inspect_weight(plan.block, parameters)
    inspect_wait(quarry, name)
    inspect_warnings(quarry, name, plan.block, inside)
    expect plan.members.sum(member => member.added_kilograms) == plan.block.kilograms
    expect jacket.stage is :open or plan.block.kilograms <= parameters.limit
    if jacket.stage is :lifted(_) { continue }

    for other in quarry.all_pieces() {
      if not inside.has(other) and not lifted.has(other.id) {
        inspect_trench(plan, inside, other, parameters)
      }
    }
  }
}

// ## The dig

fn point_near(edit rng: random.Rng, center: Point, reach: Int) -> Point {
  Point {
    x: center.x - reach + rng.below(2 * reach + 1),
    y: center.y - reach + rng.below(2 * reach + 1),
  }
}

// It opens to the east, and its northern arm is the shorter.
fn random_horseshoe(edit rng: random.Rng) -> List<Point> {
  (arm, gap, short) = (rng.between(5, 80), rng.between(5, 300), rng.between(100, 400))
  long = short + rng.between(50, 300)
  south = [(0, 0), (long, 0), (long, arm), (arm, arm)]
  north = [(arm, arm + gap), (short, arm + gap), (short, 2 * arm + gap), (0, 2 * arm + gap)]
  (south[..] + north).map(((x, y)) => Point { x, y })
}

// Its stem points east from x = 0, and the arms of its crossbar are swept back by different
// amounts.
fn random_hammer(edit rng: random.Rng) -> List<Point> {
  (stem, arm) = (rng.between(5, 80), rng.between(100, 1_000))
  (south, north) = (rng.below(arm / 3), rng.below(arm / 3))
  handle = [(-south, -arm), (0, -stem), (400, -stem), (400, stem), (0, stem), (-north, arm)]
  (handle[..] + [(-500, 0)]).map(((x, y)) => Point { x, y })
}

// A long bone that lies any way round, with up to 32 corners on each of its two curved sides.
fn random_lens(edit rng: random.Rng) -> List<Point> {
  (length, bearing) = (F64(rng.between(300, 2_000)), F64(rng.below(360)).to_radians())
  var corners = List<Point>()
  for side in [1.0, -1.0] {
    (count, bulge) = (rng.between(2, 32), F64(rng.between(10, 200)))
    for i in 0..count {
      share = 2.0 * F64(i) / F64(count) - 1.0
      (along, aside) = (side * share * length / 2.0, side * (1.0 - share * share) * bulge)
      corners.push(Point {
        x: (along * bearing.sin() + aside * bearing.cos()).to_int_clamped(-9_999, 9_999),
        y: (along * bearing.cos() - aside * bearing.sin()).to_int_clamped(-9_999, 9_999),
      })
    }
  }

  corners
}

fn random_outline(edit rng: random.Rng, center: Point, reach: Int) -> Text {
  geometry.list_points(List.filled_by(rng.between(3, 6), _ => point_near(edit rng, center, reach)))
}

fn random_bone(edit rng: random.Rng) -> Text {
  center = point_near(edit rng, Point { x: 0, y: 0 }, 900)
  reach = [4, 4, 60, 60, 300, 300, 500, 1_500][rng.below(8)]
  top = rng.below(600)
  outline = random_outline(edit rng, center, reach)
  "BONE b{rng.below(40)} {top} {top + 1 + rng.below(100)} {outline}"
}

// It's now and then at an end of its range, but mostly one that lets jackets be closed.
fn random_setting(edit rng: random.Rng, parameter: Parameter) -> Text {
  usual_most = if parameter is :density | :limit { 3_000 } else { 200 }
  value = match rng.below(12) {
    0 => parameter.least
    1 => parameter.most
    else => rng.between(1, usual_most)
  }

  "SET {parameter.name} {value}"
}

fn random_break(edit rng: random.Rng, piece: Piece) -> Text {
  bounds = piece.bounds
  middle = Point { x: (bounds.west + bounds.east) / 2, y: (bounds.south + bounds.north) / 2 }
  "BREAK {piece.id} {middle} {point_near(edit rng, middle, 40)}"
}

// A line through the middle of a piece, or near it.
fn random_line(edit rng: random.Rng, piece: Piece) -> Text {
  bounds = piece.bounds
  middle = Point { x: (bounds.west + bounds.east) / 2, y: (bounds.south + bounds.north) / 2 }
  from = point_near(edit rng, middle, [0, 30, 300][rng.below(3)])
  "{from} {point_near(edit rng, from, 40)}"
}

fn random_command(edit rng: random.Rng, quarry: Quarry) -> Text {
  pieces = quarry.all_pieces()
  piece = rng.choice(pieces) else return random_bone(edit rng)
  jacket = "j{rng.below(8)}"
  match rng.below(29) {
    0..=5 => random_bone(edit rng)
    6..=8 => random_break(edit rng, piece)
    9..=11 => "OPEN {jacket}"
    12..=15 => "ADD {jacket} {piece.id}"
    16..=17 => "DROP {quarry.holder(piece.id) else "j0"} {piece.id}"
    18 => "CLOSE {jacket}"
    19 => "LIFT {jacket}"
    20 => "DISCARD {jacket}"
    21..=23 => random_setting(edit rng, Parameter.all[rng.below(Parameter.all.size)])
    24..=26 => "SPLIT {quarry.holder(piece.id) else "j0"} {random_line(edit rng, piece)} {jacket}"
    27 => "UNLIFT {jacket}"
    else => "ERASE {piece.id.bone}"
  }
}

type Dig { quarry: Quarry = Quarry(), closings: Map<Text, Closing> = Map() }

// Gives a command, and inspects the quarry if it's accepted.
fn Dig.order(edit self, line: Str) {
  before = copy @quarry
  reply = ask(edit @quarry, line)
  if line.starts_with("SPLIT") { inspect_forecast(copy before, line, reply) }
  if line.starts_with("SET") { inspect_setting(before, @quarry, line, reply) }
  if line.strip_prefix("UNLIFT ") is some(name)
      and before.jacket_names().has(Name(name))
      and before.jacket(Name(name)).stage is :lifted(_) {
    inspect_unlift(before, Name(name), reply)
  }

  expect not reply.contains("earlier release")
  if reply.starts_with("ERR") { return }
  if line.starts_with("SPLIT") { inspect_split(before, @quarry, line, reply) }
  if line.strip_prefix("LIFT ") is some(name) { inspect_lift(before, copy @quarry, name) }

  for name in @quarry.jacket_names() {
    if @quarry.jacket(name).stage is :open or @closings.has(name) { continue }
    for (_, cut) in cuts_with_closed(@quarry, name) { expect cut < 3.0 }
    @closings[name] = Closing { parameters: @quarry.parameters, map: map_body(@quarry, name) }
  }

  inspect(@quarry, @closings)
}

// Leaves out the heading, which changes from "closed" to "lifted".
fn map_body(quarry: Quarry, name: Name) -> Text {
  reports.map(quarry, name).lines()[1..].join("\n")
}

test "every rule holds throughout a random dig" (seed: u64) {
  var rng = random.new(seed), dig = Dig {}
  for parameter in Parameter.all { dig.order(random_setting(edit rng, parameter)) }
  for _ in 0..100 { dig.order(random_command(edit rng, dig.quarry)) }

  for name, closing in dig.closings { expect map_body(dig.quarry, name) == closing.map }
}

// A whole dig seldom puts a tip or a neighbor within a margin of a break, so these aim for that.
test "every rule holds when a tip and some neighbors crowd a break" (seed: u64) {
  var rng = random.new(seed)
  for _ in 0..10 {
    var dig = Dig {}
    margin = rng.between(10, 100)
    outline = random_horseshoe(edit rng)
    tip = outline[5]
    from = Point { x: tip.x + rng.below(2 * margin), y: tip.y }
    to = Point { x: from.x + rng.between(-30, 30), y: 0 }

    dig.order("SET margin {margin}")
    dig.order("BONE u 100 200 {geometry.list_points(outline)}")
    dig.order("BREAK u {to} {from}")
    dig.order("OPEN j")
    dig.order("ADD j u/1")
    dig.order("BREAK u/1 0,{tip.y - 2} 1,{tip.y - 2}")
    dig.order("DROP j u/{rng.between(3, 4)}")
    for i in 0..3 {
      center = Point { x: to.x - rng.below(margin + 20), y: -rng.between(20, 200) }
      dig.order("BONE n{i} 100 200 {random_outline(edit rng, center, 15)}")
    }
  }
}

test "every rule holds when a bone's sides run close beside a break" (seed: u64) {
  var rng = random.new(seed)
  for _ in 0..10 {
    var dig = Dig {}
    margin = rng.between(10, 100)
    from = Point { x: rng.between(1, margin), y: 0 }

    dig.order("SET margin {margin}")
    dig.order("BONE t 100 200 {geometry.list_points(random_hammer(edit rng))}")
    dig.order("BREAK t {from} {from.x + rng.between(-10, 10)},100")
    dig.order("OPEN j")
    dig.order("ADD j t/1")
  }
}

test "every rule holds around a bone that has many corners" (seed: u64) {
  var rng = random.new(seed)
  for _ in 0..5 {
    var dig = Dig {}
    dig.order("BONE lens 100 200 {geometry.list_points(random_lens(edit rng))}")
    dig.order("OPEN j")
    dig.order("ADD j lens")
    for i in 0..3 {
      center = point_near(edit rng, Point { x: 0, y: 0 }, 700)
      dig.order("BONE n{i} 100 200 {random_outline(edit rng, center, 15)}")
    }
  }
}

// A whole dig seldom closes two jackets side by side, so this gives every piece one of its own.
test "every rule holds when a crowded bonebed is jacketed before much is lifted" (seed: u64) {
  var rng = random.new(seed), dig = Dig {}
  for i in 0..10 {
    center = point_near(edit rng, Point { x: 0, y: 0 }, 700)
    outline = random_outline(edit rng, center, [4, 60, 200][rng.below(3)])
    top = rng.below(600)
    dig.order("BONE b{i} {top} {top + 1 + rng.below(100)} {outline}")
  }

  for piece in dig.quarry.all_pieces().first_items(3) { dig.order(random_break(edit rng, piece)) }

  var pieces = dig.quarry.all_pieces()
  rng.shuffle(edit pieces)
  for i, piece in pieces {
    if rng.below(3) == 0 {
      parameter = [Parameter.margin, Parameter.trench, Parameter.undercut][rng.below(3)]
      dig.order("SET {parameter.name} {rng.between(1, 200)}")
    }

    if rng.below(6) == 0 { dig.order("LIFT j{rng.below(pieces.size)}") }
    for line in ["OPEN j{i}", "ADD j{i} {piece.id}", "CLOSE j{i}"] { dig.order(line) }
  }
}

// A whole dig seldom goes on where a jacket was, and then takes its LIFT back.
test "every rule holds when the dig goes on between a LIFT and its UNLIFT" (seed: u64) {
  var rng = random.new(seed)
  for _ in 0..10 {
    var dig = Dig {}
    for i in 0..3 {
      center = point_near(edit rng, Point { x: 0, y: 0 }, 250)
      outline = random_outline(edit rng, center, [4, 60, 100][rng.below(3)])
      top = [100, 100, 500][rng.below(3)]
      dig.order("BONE b{i} {top} {top + 1 + rng.below(100)} {outline}")
      if rng.below(3) == 0 {
        dig.order("BREAK b{i} {center} {point_near(edit rng, center, 40)}")
      }

      if rng.below(3) == 0 { dig.order("SET trench {rng.between(1, 200)}") }

      steps = ["OPEN j{i}", "ADD j{i} b{i}", "CLOSE j{i}", "LIFT j{i}"]
      for line in steps.first_items(if i == 0 { 4 } else { rng.between(1, 4) }) { dig.order(line) }
    }

    for verb in ["UNLIFT", "LIFT", "UNLIFT"] {
      first = rng.below(3)
      for i in 0..3 { dig.order("{verb} j{(first + i) % 3}") }
    }

    for name, closing in dig.closings { expect map_body(dig.quarry, name) == closing.map }
  }
}

// A whole dig seldom lifts part of a bone, and then maps another beside what's left of it.
test "every rule holds when a broken bone leaves the ground a piece at a time" (seed: u64) {
  var rng = random.new(seed)
  for _ in 0..4 {
    var dig = Dig {}
    outline = match rng.below(3) {
      0 => geometry.list_points(random_horseshoe(edit rng))
      1 => "0,0 900,0 900,300 0,300"
      else => random_outline(edit rng, Point { x: 0, y: 0 }, [60, 500][rng.below(2)])
    }

    dig.order("SET limit 1000000")
    dig.order("BONE b 100 200 {outline}")
    for i in 0..8 {
      free = dig.quarry.all_pieces().filter(piece => dig.quarry.holder(piece.id) is none)
      piece = rng.choice(free) else break
      if i < 3 or rng.below(3) == 0 {
        dig.order(random_break(edit rng, piece))
        continue
      }

      if rng.below(4) > 0 and i > 3 {
        corner = rng.choice(piece.outline) else panic("an outline has corners")
        dig.order("BONE n{i} 100 200 {random_outline(edit rng, corner, 15)}")
      }

      for line in ["OPEN j{i}", "ADD j{i} {piece.id}", "CLOSE j{i}", "LIFT j{i}"] {
        dig.order(line)
      }
    }

    for name, closing in dig.closings { expect map_body(dig.quarry, name) == closing.map }
  }
}

// A whole dig seldom has a jacket that would come out differently if it were drawn again. The twin
// has the new density and plaster from the start, so its rows are the right ones.
test "every rule holds when the settings change after bones are mapped past a break" (seed: u64) {
  var rng = random.new(seed)
  for _ in 0..5 {
    weights = [Parameter.density, Parameter.plaster].map(kind => random_setting(edit rng, kind))
    var dig = Dig {}, twin = quarry_after(weights.map(line => line[..]))

    var planning = List<Text>()
    for i in 0..4 {
      east = if rng.below(3) == 0 { 400 } else { -rng.between(40, 150) }
      planning.push("BONE w{i} 0 100 {rectangle(-400, 200 * i, 400 + east, rng.between(20, 100))}")
      planning.push("BREAK w{i} 0,0 0,9")
    }

    planning.extend(["OPEN jw", "ADD jw w{rng.below(4)}", "OPEN je"])
    for i in 0..2 {
      outline = rectangle(rng.between(1, 200), rng.below(700), rng.between(20, 300), 50)
      planning.push("BONE e{i} 0 100 {outline}")
    }

    planning.push("ADD je e0 w{rng.below(4)}/2")
    for line in planning {
      dig.order(line)
      _ = ask(edit twin, line)
    }

    for line in weights { dig.order(line) }
    expect saved_parts(dig.quarry) == saved_parts(twin)

    dig.order(random_setting(edit rng, :limit))
    for kind in Parameter.all {
      dig.order("SET {kind.name} {dig.quarry.parameters.get(kind)}")
    }
  }
}

// A whole dig seldom has both a line that works and a name to spare.
test "every rule holds while a jacket is split again and again" (seed: u64) {
  var rng = random.new(seed), dig = Dig {}
  dig.order("SET margin {rng.between(1, 50)}")
  dig.order("SET trench {rng.between(1, 150)}")
  dig.order("OPEN j")
  for i in 0..6 {
    center = point_near(edit rng, Point { x: 0, y: 0 }, 900)
    outline = random_outline(edit rng, center, [60, 300, 900][rng.below(3)])
    dig.order("BONE b{i} 100 {rng.between(101, 400)} {outline}")
    if rng.below(2) == 0 { dig.order("ADD j b{i}") }
  }

  for i in 0..20 {
    piece = rng.choice(dig.quarry.all_pieces()) else return
    line = random_line(edit rng, piece)
    if rng.below(4) == 0 { dig.order("BREAK {piece.id} {line}") }
    dig.order("SPLIT {dig.quarry.holder(piece.id) else "j"} {line} j{i}")
    if rng.below(4) == 0 { dig.order("CLOSE j{i}") }
  }
}

test "every rule holds when a trench just reaches a closed block, whichever way they lie" (
  seed: u64,
) {
  var rng = random.new(seed), dig = Dig {}
  dig.order("SET trench 1")
  for name in ["a", "b"] {
    center = point_near(edit rng, Point { x: 0, y: 0 }, 400)
    outline = random_outline(edit rng, center, [4, 60, 200][rng.below(3)])
    for line in ["BONE {name} 100 200 {outline}", "OPEN {name}", "ADD {name} {name}"] {
      dig.order(line)
    }
  }

  dig.order("CLOSE a")
  [(_, cut)] = cuts_with_closed(dig.quarry, "b")[..] else return
  touching = 1 - cut.to_int_clamped(-2_000, 2_000)
  for trench in touching - 2..=touching + 4 { dig.order("SET trench {trench}") }
}

test "the two sides of any break can both be closed before either is lifted" (seed: u64) {
  var rng = random.new(seed)
  for _ in 0..10 {
    var quarry = quarry_after(["SET limit 1000000", "OPEN left", "OPEN right"])
    outline = random_outline(edit rng, Point { x: 0, y: 0 }, [8, 60, 1_500][rng.below(3)])
    if ask(edit quarry, "BONE b 100 200 {outline}").starts_with("ERR") { continue }

    // Where the bone's sides are too flat, one jacket takes in both pieces.
    planning = [random_break(edit rng, quarry.all_pieces()[0]), "ADD left b/1", "ADD right b/2"]
    if planning.any(line => ask(edit quarry, line).starts_with("ERR")) { continue }
    give(edit quarry, ["CLOSE left", "CLOSE right"])
  }
}

test "a bone keeps its shape however it's broken" (seed: u64) {
  var rng = random.new(seed), quarry = Quarry()
  outline = random_outline(edit rng, Point { x: 0, y: 0 }, [8, 60, 1_500, 900_000][rng.below(4)])
  if ask(edit quarry, "BONE b 100 200 {outline}").starts_with("ERR") { return }

  for _ in 0..80 {
    piece = rng.choice(quarry.all_pieces()) else panic("the bone is mapped")
    _ = ask(edit quarry, random_break(edit rng, piece))
  }

  inspect_pieces(points(outline), quarry.all_pieces())
}
