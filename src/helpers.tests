import server/saved_state
import ./commands
import ./geometry { Point }
import ./lines { Line }
import ./pieces { Depths, Piece, PieceId }
import ./protocol
import ./quarry { Quarry }
import ./reports

// Reads points such as "0,0 5,9".
pub fn points(text: Str) -> List<Point> {
  text.words().map(word => {
    [x, y] = word.split(',').filter_map(number => number.to_int())[..] else panic("not a point")
    Point { x, y }
  })
}

pub fn piece(bone: Str, outline: Str, top: Int = 100, bottom: Int = 300) -> Piece {
  Piece(PieceId { bone }, points(outline), Depths { top, bottom })
}

// The outline of a rectangle whose southwest corner is at x,y.
pub fn rectangle(x: Int, y: Int, length: Int, width: Int) -> Text {
  "{x},{y} {x + length},{y} {x + length},{y + width} {x},{y + width}"
}

pub fn slab(bone: Str, x: Int, y: Int, length: Int, width: Int) -> Piece {
  piece(bone, rectangle(x, y, length, width))
}

pub fn middle_of(whole: Piece) -> Point {
  bounds = whole.bounds
  Point { x: (bounds.west + bounds.east) / 2, y: (bounds.south + bounds.north) / 2 }
}

// Breaks a piece along a line that runs north, and returns its western and eastern parts.
pub fn broken_at(whole: Piece, x: Int, number: Int = 1) -> (Piece, Piece) {
  line = Line { from: Point { x, y: 0 }, to: Point { x, y: whole.bounds.north + 1 } }
  whole.parts_along(line, number) catch _ { panic("the line crosses it") }
}

// Answers a line as the server does, but with no disk or network. It panics if a rule is broken.
pub fn ask(edit quarry: Quarry, line: Str) -> Text {
  var draft = copy quarry
  answer = respond(edit draft, line) catch refusal { return refusal.reply() }

  if not is_allowed(quarry, draft) { panic("a command broke one of the quarry's rules") }
  quarry = draft
  "OK {answer}"
}

fn respond(edit quarry: Quarry, line: Str) -> Text {
  match protocol.parse(line) {
    :query(query) => reports.run(quarry, query)
    :search(jacket) => reports.search(quarry, jacket)
    :command(command) => commands.run(edit quarry, command)
  }
}

pub fn is_allowed(before: Quarry, after: Quarry) -> Bool {
  var tx = saved_state.fake_tx("", Moment.epoch())
  saved_state.run_rules(before, after, edit tx)
  tx.broken_rule is none
}

// Gives these lines, each of which has to be accepted.
pub fn give(edit quarry: Quarry, lines: [Str]) {
  for line in lines {
    reply = ask(edit quarry, line)
    expect reply.starts_with("OK")
  }
}

pub fn quarry_after(lines: [Str]) -> Quarry {
  var quarry = Quarry()
  give(edit quarry, lines)
  quarry
}

// The row that SEAMS should have shown for a line, given what SPLIT then replied.
pub fn row_for(line: Str, split_reply: Str) -> Text {
  lines = split_reply.lines()
  broken = lines[0].cut_text(", breaking ").1 else panic("the split was accepted")
  weights = lines[1..3].map(summary => summary.split_text(", ").list()[2])
  "{line}  {weights[0]} + {weights[1]}  breaks {broken}"
}
