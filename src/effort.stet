// How much work a search for seams may do, and what each kind of work costs.
//
// Work is counted in steps, and a step was measured to take about 10 ns. With the limit on lines,
// the steps end a search within a few seconds in an ordinary bonebed, and always at the same place.
// But they're only estimates, so it's the times that keep it within ten seconds in any quarry.
import cores
import tasks
import ./pieces { Piece }

// The steps are for following the sides as they pull in neighbors, and for real splits.
pub data Effort {
  on_neighbors: Int = 250_000_000,
  on_splits: Int = 150_000_000,
  time_on_forecasts: Duration = 7s,
  time_in_all: Duration = 9s,
}

// ## Lines

// A line takes time for each piece. These allow every line across 10 m by 10 m, for 100 pieces.
const max_lines = 2_400
const max_pieces_for_all_lines = 100

pub fn lines_allowed(piece_count: Int) -> Int {
  max_lines * max_pieces_for_all_lines / max(piece_count, max_pieces_for_all_lines)
}

// ## Costs

// A neighbor that's plainly out of a trench's reach.
pub const steps_to_pass_over = 1

pub fn steps_to_compare(piece: Piece) -> Int { 2 * piece.outline.size + 8 * piece.breaks.size }

// A side's block is drawn again for each neighbor that it pulls in.
pub fn steps_to_pull(hull_corners: Int) -> Int { 2_000 + 6 * hull_corners }

// A real split reads every piece in the quarry, and draws a block for each one in its jackets.
pub fn steps_to_read(piece_count: Int) -> Int { 100 * piece_count }

pub fn steps_to_draw(piece_count: Int) -> Int { 20_000 * piece_count }

// ## Budgets

// The steps that may still be spent.
pub data Budget { steps: Int }

pub data OverBudget {}

// Spends nothing if too little is left.
pub fn Budget.spend(edit self, steps: Int) {
  if steps > @steps { fail OverBudget {} }
  @steps -= steps
}

// One pass over the lines that aren't settled yet. It starts with `pooled` steps, and gains
// `per_line` as it comes to each line. What a line doesn't spend is left for those after it.
pub data Round { pooled: Int, per_line: Int }

// A line that pulls in a whole bonebed mustn't starve the rest, of time or of steps. So every line
// first gets a few steps, and only then are the costly ones tried in full. Even then, half of the
// steps are handed out line by line.
pub fn rounds(steps: Int, line_count: Int) -> List<Round> {
  half = steps / 2
  brief = Round { pooled: 0, per_line: half / max_lines }
  full = Round { pooled: half, per_line: half / line_count }
  [brief, full]
}

// ## Time

// The server has too much other work waiting.
pub data Busy {}

// Does some work while other consoles are answered. It's dropped, and this returns none, as soon as
// the time is up.
pub inline fn in_time<R: Copy + Owned, E: Copy>(work: pure fn() -> R fails E) -> R? {
  done = cores.compute(work)
  if done is none and not tasks.is_canceled() { fail Busy {} }
  done
}
