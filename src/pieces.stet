// A bone as it lies in the ground. It's one piece until the mapper declares a break in it.
import bytes { Bytes }
import json { Json }
import ./convex { Edge, HalfPlane }
import ./geometry { Bounds, Point }
import ./lines { Line }
import ./outlines { Outline }
import ./refusal { Refusal }

// A side that leaves a break's line more gently than this would go too far without its margin.
const max_run_per_rise = 5

// The name of a bone or a jacket.
pub type Name = Text where is_name(it)

fn is_name(text: Str) -> Bool {
  1 <= text.size <= 32 and text.bytes.all(c => c is 'a'..='z' | '0'..='9' | '-' | '_' | '.')
}

// A whole bone has the number 0, and the pieces of a broken one count from 1.
pub data PieceId { bone: Name, number: Int = 0 }

// In the store, a bone's pieces are next to each other.
pub type PieceKey = (Name, Int)

pub fn PieceId.key(self) -> PieceKey { (@bone, @number) }

pub PieceId is Json, Bytes

pub PieceId is Shown {
  fn text(self) -> Text {
    if @number == 0 { "{@bone}" } else { "{@bone}/{@number}" }
  }
}

// Millimeters below the quarry's datum, so the top is the smaller number.
pub data Depths { top: Int, bottom: Int } where top < bottom

pub Depths is Json, Bytes

pub Depths is Shown {
  fn text(self) -> Text { "depth {@top}..{@bottom}" }
}

pub fn Depths.joined(self, other: Depths) -> Depths {
  Depths { top: min(@top, other.top), bottom: max(@bottom, other.bottom) }
}

// An upright crack along the line through two points. `side` is the one that the piece is on.
// `ends` is where the crack itself starts and stops, which the first release didn't save.
pub data Break { from: Point, to: Point, side: HalfPlane, ends: (Point, Point)? = none }

// Whether a corner is on the crack or straight behind it, and not further along its line.
fn Break.spans(self, corner: Point) -> Bool {
  claim result == @is_ahead_of(corner)

  (first, last) = @ends else return @side.is_reached_by(corner)
  along = @side.outward.turned_left()
  start = convex.enclose([first], along)
  stop = convex.enclose([last], along)

  (start.is_reached_by(corner) or stop.is_reached_by(corner))
    and (start.flipped().is_reached_by(corner) or stop.flipped().is_reached_by(corner))
}

// Whether a corner is between the crack's ends, or within rounding of one, along its line.
pub spec fn Break.is_ahead_of(self, corner: Point) -> Bool {
  (first, last) = @ends else return @side.is_nearly_reached_by(corner)
  outward = @side.outward
  to_first = outward.x * (first.y - corner.y) - outward.y * (first.x - corner.x)
  to_last = outward.x * (last.y - corner.y) - outward.y * (last.x - corner.x)
  (outward.is_at_most(to_first, 2) or outward.is_at_most(to_last, 2))
    and (outward.is_at_most(-to_first, 2) or outward.is_at_most(-to_last, 2))
}

// Whether the bone's side between two corners may do without its margin.
fn Break.excuses_side(self, corner: Point, next: Point) -> Bool {
  claim result == @is_left_quickly(corner, next)

  step = Point { x: next.x - corner.x, y: next.y - corner.y }
  rise = @side.outward.reach(step).abs()
  run = @side.outward.turned_left().reach(step).abs()
  run <= max_run_per_rise * rise or (@spans(corner) and @spans(next))
}

// Whether the side between two corners is wholly behind the crack, or else leaves its line at a
// slope of at least 1 in 5, and so has its margin back within five margins.
pub spec fn Break.is_left_quickly(self, corner: Point, next: Point) -> Bool {
  outward = @side.outward
  rise = outward.x * (next.x - corner.x) + outward.y * (next.y - corner.y)
  run = outward.x * (next.y - corner.y) - outward.y * (next.x - corner.x)
  5 * max(rise, -rise) >= max(run, -run) or (@is_ahead_of(corner) and @is_ahead_of(next))
}

pub type Piece {
  pub readonly id: PieceId,
  pub readonly outline: Outline,
  pub readonly bounds: Bounds,
  pub readonly depths: Depths,
  pub readonly breaks: List<Break> = [],

  // The line that each edge was mapped or broken along. It's empty for a whole bone, and for a
  // piece that an earlier release saved.
  lines: List<HalfPlane> = [],
}
  claim every corner in @outline { @bounds.holds(corner) }

pub Piece is Json, Bytes, Equal

pub fn Piece.new(id: PieceId, outline: Outline, depths: Depths) -> Piece {
  Piece { id, outline, bounds: geometry.bounds_of(outline), depths }
}

// A piece that was broken off another inherits its breaks, and may not touch them all.
pub fn Piece.touches(self, crack: Break) -> Bool {
  claim result == @has_corner_on(crack)

  @outline.any(corner => crack.side.is_reached_by(corner) and crack.spans(corner))
}

pub spec fn Piece.has_corner_on(self, crack: Break) -> Bool {
  any corner in @outline {
    crack.side.is_nearly_reached_by(corner) and crack.is_ahead_of(corner)
  }
}

pub spec fn Piece.ends_at_break(self, side: HalfPlane) -> Bool {
  any crack in @breaks { crack.side == side and @has_corner_on(crack) }
}

// Whether the piece ends at a declared break along this line, and is on its inner side.
pub fn Piece.is_broken_at(self, side: HalfPlane) -> Bool {
  @breaks.any(crack => crack.side == side and @touches(crack))
}

// Whether the piece is on the far side of the break at a block's face. Its corners are measured,
// since an earlier release cut them from other rounded corners, and they could creep over the line.
pub fn Piece.is_beyond(self, face: HalfPlane) -> Bool {
  claim if result { @stops_at(face) }

  @is_broken_at(face.flipped()) and @lies_past(face)
}

// Whether the whole piece is on a line or outside it, allowing for rounding.
pub fn Piece.lies_past(self, side: HalfPlane) -> Bool {
  @outline.all(corner => side.is_reached_by(corner))
}

// Whether the piece was broken off along a wall's line, and is inside it by no more than rounding.
pub spec fn Piece.stops_at(self, wall: HalfPlane) -> Bool {
  is_declared = any crack in @breaks {
    crack.side.outward.x == -wall.outward.x
      and crack.side.outward.y == -wall.outward.y
      and crack.side.limit == -wall.limit
  }

  is_declared and every corner in @outline { wall.is_nearly_reached_by(corner) }
}

pub fn Piece.broken_sides(self) -> List<HalfPlane> {
  claim every side: HalfPlane { result.has(side) == @ends_at_break(side) }

  @breaks.filter(crack => @touches(crack)).map(crack => crack.side)
}

// Whether a block that holds this piece may end at a line. Each tip that points at the line has to
// be a full margin short of it, unless the bone's own break is straight ahead of that tip. The
// sides that lead to that break have to do so steeply.
pub fn Piece.allows_face(self, side: HalfPlane, margin: Size) -> Bool {
  claim result == @keeps_margin(side, margin)

  clear = side.narrowed(margin)
  for i, corner in @outline {
    invariant every j in 0..i { @keeps_margin_at(j, side, margin) }

    if clear.excess(corner) <= 0 { continue }

    before = geometry.corner_before(@outline, i)
    after = geometry.corner_after(@outline, i)
    is_tip = max(side.excess(before), side.excess(after)) <= side.excess(corner)
    is_excused = side.nearly_holds(corner) and @breaks.any(crack => {
      crack.side == side
        and (not is_tip or crack.spans(corner))
        and crack.excuses_side(corner, before)
        and crack.excuses_side(corner, after)
    })

    if not is_excused { return false }
  }

  true
}

pub spec fn Piece.keeps_margin(self, wall: HalfPlane, margin: Int) -> Bool {
  every i in 0..@outline.size { @keeps_margin_at(i, wall, margin) }
}

// A corner may be short of its margin only if the bone was broken along that wall, and the corner
// is behind the crack or on a side that slopes toward the wall. A slope ends at a corner that isn't
// on one, so each leads to the crack. No side may linger beside the wall, and no corner may be past
// it by more than rounding.
pub spec fn Piece.keeps_margin_at(self, index: Int, wall: HalfPlane, margin: Int) -> Bool {
  require 0 <= index < @outline.size

  corner = @outline[index]
  before = @outline[if index == 0 { @outline.size - 1 } else { index - 1 }]
  after = geometry.walked(@outline, index + 1)
  is_on_slope = max(wall.exact_excess(before), wall.exact_excess(after)) > wall.exact_excess(corner)
  is_excused = wall.outward.is_at_most(wall.exact_excess(corner), 2) and any crack in @breaks {
    crack.side == wall
      and (is_on_slope or crack.is_ahead_of(corner))
      and crack.is_left_quickly(corner, before)
      and crack.is_left_quickly(corner, after)
  }

  wall.clears(corner, margin) or is_excused
}

// The left and right parts of a break along a line, which get this number and the next.
pub fn Piece.parts_along(self, line: Line, number: Int) -> (Piece, Piece) {
  (some(left), some(right)) = (
    @part_left_of(line, number),
    @part_left_of(line.reversed(), number + 1),
  ) else fail Refusal(:bad, "that line doesn't cut {@id} into exactly two pieces")

  (left, right)
}

pub fn Piece.part_left_of(self, line: Line, number: Int) -> Piece? {
  side = line.half(:left)

  // A rounded corner may be just past a break, so the same line could shave off a sliver.
  if @breaks.any(crack => crack.side == side or crack.side == side.flipped()) { return none }

  edges = @edges()
  kept = try outlines.part_within(edges, side)
  outline = try outlines.from_corners(convex.corners_of(kept))
  var left = Piece(PieceId { bone: @id.bone, number }, outline, @depths)
  ends = outlines.ends_of_cut(edges, side)
  left.breaks = @breaks + [Break { from: line.from, to: line.to, side, ends }]
  left.lines = kept.map(edge => edge.line)
  left
}

fn Piece.edges(self) -> List<Edge> {
  if @lines.is_empty() { return convex.edges_of(@outline) }
  List.filled_by(@outline.size, i => Edge { from: @outline[i], line: @lines[i] })
}
