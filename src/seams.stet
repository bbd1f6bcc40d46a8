// Finds the lines along which a jacket can be split.
import tasks
import ./convex { Direction }
import ./effort { Budget, Busy, Effort, OverBudget, Round, in_time }
import ./forecasts { Surroundings }
import ./geometry { Bounds, Point }
import ./lines { Line }
import ./pieces { Name, Piece, PieceId }
import ./quarry { Quarry }
import ./refusal { Refusal }
import ./splits

const max_rows = 5
const max_batches = 100
const line_spacing = 25

// x, y, x + y and x - y, in the order that settles a tie.
const directions = [
  Direction { x: 1, y: 0 },
  Direction { x: 0, y: 1 },
  Direction { x: 1, y: 1 },
  Direction { x: 1, y: -1 },
]

// A forecast only needs a new part to come after its bone's other pieces.
const part_number = Int.max_value() - 1

// A line that SPLIT accepts, the kilograms on each side of it and the pieces that it breaks.
pub data Seam { line: Line, left: Int, right: Int, broken: List<PieceId> }

// The least is the best.
fn Seam.rank(self, limit: Int) -> (Int, Int, Int) {
  (@left.ceil_div(limit) + @right.ceil_div(limit), @broken.size, max(@left, @right))
}

// Splits a copy of the quarry, so the seam or the refusal is just what SPLIT would give.
pub fn try_line(quarry: Quarry, name: Name, line: Line) -> Seam {
  claim if succeeds { result.line == line }

  new = unused_jacket_name(quarry)
  var draft = copy quarry

  // allow(lost-edit): this is a dry run.
  split = draft.split(name, line, new)
  Seam { line, left: weight(draft, name), right: weight(draft, new), broken: split.broken }
}

fn unused_jacket_name(quarry: Quarry) -> Name {
  var number = 0
  while quarry.has_jacket(Name("{number}")) { number += 1 }
  Name("{number}")
}

fn weight(quarry: Quarry, name: Name) -> Int {
  quarry.jacket(name).plan?.block.kilograms else panic("a split leaves neither jacket empty")
}

// The best seam for each set of broken pieces, best first. A real split takes too long to try on
// every line, so the lines are ranked by a forecast, and then tried in that order.
pub fn find_best(quarry: Quarry, name: Name, limits: Effort = Effort {}) -> List<Seam> {
  claim if succeeds {
    result.size <= 5 and every seam in result { is_real(quarry, name, seam) }
  }

  pieces = quarry.pieces_in(quarry.plan_to_split(name))
  quarry.check_room_for_jacket()

  found = tasks.limit_waits(limits.time_in_all, () => {
    likely = tasks.limit_waits(
      limits.time_on_forecasts,
      () => likely_seams(quarry, name, pieces, limits.on_neighbors),
    )
    confirm(quarry, name, likely, pieces.size, limits.on_splits)
  }) catch Busy(_) {
    fail refusal.busy()
  }

  if tasks.is_canceled() { fail refusal.busy() }
  found
}

// Whether a real split along its line isn't refused, and has its weights and breaks.
pub spec fn is_real(quarry: Quarry, name: Name, seam: Seam) -> Bool {
  try_line(quarry, name, seam.line) never fails
    and if try_line(quarry, name, seam.line) returns real { seam == real }
}

// Tries the likeliest first. `size` is how many pieces the jacket holds.
fn confirm(quarry: Quarry, name: Name, likely: [Seam], size: Int, steps: Int) -> List<Seam> {
  claim if succeeds {
    result.size <= 5 and every seam in result { is_real(quarry, name, seam) }
  }

  var best = List<Seam>(), spent = 0
  for seam in likely.sorted_by(seam => seam.rank(quarry.parameters.limit)) {
    invariant every row in best { is_real(quarry, name, row) }

    if best.size == max_rows or spent >= steps { break }
    if best.any(better => better.broken == seam.broken) { continue }

    spent += effort.steps_to_read(quarry.piece_count()) + effort.steps_to_draw(size)
    trial = in_time(() => try_line(quarry, name, seam.line)) catch Refusal(_) {
      // It reached another jacket, and may have redrawn that too.
      spent += effort.steps_to_draw(largest_open_size(quarry))
      continue
    }

    best.push(trial else break)
  }

  best
}

// How many pieces the largest open jacket holds.
fn largest_open_size(quarry: Quarry) -> Int {
  open = quarry.jackets_where(jacket => jacket.stage is :open)
  open.map(name => quarry.jacket(name).members().size).max()
    else panic("the jacket that's searched is open")
}

// ## Forecasting

// What's known of a line. It stays unknown if the budget or the time runs out.
type Outlook = unknown(Line) | refused | likely(Seam)

// The jacket that's searched, by its pieces and what lies around them.
data Site { quarry: read Quarry, pieces: [Piece], surroundings: read Surroundings }

// The seams that are forecast before the steps or the time run out, in the order of their lines.
fn likely_seams(quarry: Quarry, name: Name, pieces: [Piece], steps: Int) -> List<Seam> {
  surroundings = in_time(() => Frozen.of(surroundings_of(quarry, name))) else return []
  lines = lines_across(pieces)
  if lines.is_empty() { return [] }

  site = Site { quarry, pieces, surroundings }
  var outlooks = lines.map(line => Outlook.unknown(line))
  for round in effort.rounds(steps, lines.size) { outlooks = site.run_round(outlooks, round) }
  outlooks.filter_map(outlook => if outlook is :likely(seam) { seam } else { none })
}

fn surroundings_of(quarry: Quarry, name: Name) -> Surroundings {
  var ground = quarry.pieces_in_ground()
  ground.retain(piece => quarry.holder(piece.id) != name)
  free = Set.of(ground.map(piece => piece.id).filter(id => quarry.holder(id) is none))
  Surroundings(quarry.plan_to_split(name).block, ground, free)
}

// Works through the lines a batch at a time, so that only one batch is lost if the time runs out.
fn Site.run_round(self, outlooks: [Outlook], round: Round) -> List<Outlook> {
  var batches = outlooks.chunks(outlooks.size / max_batches + 1).map(batch => copy batch)
  var budget = Budget { steps: round.pooled }
  for edit batch in batches {
    (batch, budget) = in_time(() => @settle(batch, budget, round.per_line)) else break
  }

  batches.flatten()
}

// Forecasts each unknown line that the budget allows. It also returns what's left of the budget.
fn Site.settle(
  self,
  outlooks: [Outlook],
  take budget: Budget,
  steps_per_line: Int,
) -> (List<Outlook>, Budget) {
  settled = outlooks.map(outlook => {
    budget.steps += steps_per_line
    :unknown(line) = outlook else return outlook
    @outlook_for(line, edit budget) catch OverBudget(_) { outlook }
  })

  (settled, budget)
}

// The seam that a line would be, unless SPLIT would refuse it. This doesn't notice a new corner
// that's rounded into another jacket's trench.
fn Site.outlook_for(self, line: Line, edit budget: Budget) -> Outlook {
  division = splits.divide(@pieces, line, piece => piece.parts_along(line, part_number)) catch _ {
    return :refused
  }

  if not @quarry.has_room_to_break(division.broken) { return :refused }

  (on_left, on_right) = (division.pieces_on(:left), division.pieces_on(:right))
  parameters = @quarry.parameters
  left = @surroundings.forecast(on_left, on_right, parameters, edit budget) else return :refused
  right = @surroundings.forecast(on_right, on_left, parameters, edit budget) else return :refused
  if left.pulled.has_any(right.pulled) { return :refused }

  :likely(Seam { line, left: left.kilograms, right: right.kilograms, broken: division.broken })
}

// ## The lines to try

// Those that have a corner on each side, in the order that settles a tie. If there would be too
// many, they're spaced further apart.
fn lines_across(pieces: [Piece]) -> List<Line> {
  corners = pieces.flat_map(piece => piece.outline)
  bounds = geometry.bounds_of(corners)
  spans = directions.map(
    direction => (
      -convex.enclose(corners, direction.opposite()).limit,
      convex.enclose(corners, direction).limit,
    )
  )

  allowed = effort.lines_allowed(pieces.size)
  spacing = spans.sum(((least, most)) => most - least).ceil_div(allowed).round_up(line_spacing)

  var lines = List<Line>()
  for i, (least, most) in spans {
    for multiple in least.floor_div(spacing) + 1..most.ceil_div(spacing) {
      lines.push(line_within(bounds, directions[i], multiple * spacing))
    }
  }

  lines
}

// The points that reach this far in a direction, from the southern end or else from the western.
fn line_within(bounds: Bounds, direction: Direction, reach: Int) -> Line {
  if direction.x == 0 {
    return Line { from: Point { x: bounds.west, y: reach }, to: Point { x: bounds.east, y: reach } }
  }

  (south, north) = match direction.y {
    0 => (bounds.south, bounds.north)
    1 => (max(bounds.south, reach - bounds.east), min(bounds.north, reach - bounds.west))
    else => (max(bounds.south, bounds.west - reach), min(bounds.north, bounds.east - reach))
  }

  Line {
    from: Point { x: reach - direction.y * south, y: south },
    to: Point { x: reach - direction.y * north, y: north },
  }
}
