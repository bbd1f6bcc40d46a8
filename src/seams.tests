import random
import tasks
import ./refusal { Refusal }
import ./fixtures { femur_jacket, map_a, map_b }
import ./helpers { ask, give, middle_of, points, quarry_after, rectangle, row_for, slab }

// ## One line

test "one line gets its row, with the points that were given and its own left side first" {
  var quarry = quarry_after(femur_jacket)
  expect ask(edit quarry, "SEAMS j1 660,0 660,300")
    == "OK 1 seam\n660,0 660,300  288 kg + 257 kg  breaks femur"
  expect ask(edit quarry, "SEAMS j1 660,300 660,0")
    == "OK 1 seam\n660,300 660,0  257 kg + 288 kg  breaks femur"
  expect ask(edit quarry, "SEAMS j1 659,0 659,300")
    == "ERR conflict rib would lose its margin at that line"
}

test "a line can be tried whatever the other jackets are called" {
  var quarry = quarry_after(femur_jacket[..] + ["OPEN 0", "OPEN 1"])
  expect ask(edit quarry, "SEAMS j1 660,0 660,300").starts_with("OK 1 seam")
}

// ## The best lines

test "the best seam for each set of broken pieces is listed, by the loads that it needs" {
  var quarry = quarry_after(femur_jacket)
  expect ask(edit quarry, "SEAMS j1") == """
    OK 3 seams
    450,0 950,500  274 kg + 275 kg  breaks femur
    975,0 475,500  317 kg + 308 kg  breaks femur, rib
    0,475 1600,475  10 kg + 633 kg  breaks rib
    """
}

test "fewer loads beat an even split" {
  long_jacket = ["BONE long 100 300 0,0 4000,0 4000,200 0,200", "OPEN j1", "ADD j1 long"]
  var quarry = quarry_after(long_jacket)
  expect ask(edit quarry, "SEAMS j1") == "OK 1 seam\n1600,0 1600,200  395 kg + 585 kg  breaks long"
  give(edit quarry, ["SPLIT j1 1600,0 1600,200 j2"])
  expect ask(edit quarry, "SEAMS j2")
    == "OK 1 seam\n2825,0 2825,200  296 kg + 294 kg  breaks long/2"

  quarry = quarry_after(long_jacket[..] + ["SET limit 500"])
  expect ask(edit quarry, "SEAMS j1") == "OK 1 seam\n2000,0 2000,200  490 kg + 490 kg  breaks long"
}

test "for the same loads, fewer breaks come first" {
  var quarry = quarry_after([map_a, map_b, "OPEN j1", "ADD j1 a b"])
  expect ask(edit quarry, "SEAMS j1") == """
    OK 4 seams
    0,100 600,100  80 kg + 80 kg  breaks no bone
    0,75 600,75  145 kg + 53 kg  breaks a
    0,325 600,325  54 kg + 145 kg  breaks b
    300,0 300,401  99 kg + 99 kg  breaks a, b
    """
}

// Four small bones are in the way of x = 0 and y = 0, and the diagonals are equally good.
test "a tie between the diagonals goes to x + y" {
  var quarry = quarry_after(["BONE hub 0 99 {rectangle(-100, -100, 200, 200)}", "OPEN j"])
  for i, (x, y) in [(-10, 250), (250, -10), (-10, -270), (-270, -10)] {
    give(edit quarry, ["BONE n{i} 0 99 {rectangle(x, y, 20, 20)}"])
  }

  expect ask(edit quarry, "ADD j hub").starts_with("OK j open, 5 pieces")
  expect ask(edit quarry, "SEAMS j").starts_with("OK 5 seams\n270,-270 -270,270  ")
  expect_best_seams(edit quarry, "j")
}

test "a bone that has been lifted is in no seam's way" {
  var quarry = quarry_after([
    "BONE above 0 50 {rectangle(0, 0, 400, 100)}",
    "BONE below 300 400 {rectangle(0, 0, 400, 100)}",
    "OPEN first",
    "ADD first above",
    "CLOSE first",
    "LIFT first",
    "OPEN j",
    "ADD j below",
  ])
  expect ask(edit quarry, "SEAMS j").starts_with("OK 1 seam")
  expect_best_seams(edit quarry, "j")
}

test "a jacket that can't be split is refused, and one that no line crosses has no seams" {
  var quarry = quarry_after(["BONE t 100 110 5012,1 5020,1 5016,3", "OPEN j"])
  line = each("", " 5016,0 5016,9")
  expect ask(edit quarry, "SEAMS k{line}") == "ERR missing there's no jacket k"
  expect ask(edit quarry, "SEAMS j{line}") == "ERR state j is empty"
  give(edit quarry, ["ADD j t"])
  expect ask(edit quarry, "SEAMS j") == "OK 0 seams"
  give(edit quarry, ["CLOSE j"])
  expect ask(edit quarry, "SEAMS j{line}") == "ERR frozen j is closed"
}

test "with no room for another jacket, there's no seam to look for" {
  var quarry = quarry_after(femur_jacket)
  for i in 2..2_000 { quarry.open(Name("j{i}")) }
  expect ask(edit quarry, "SEAMS j1").starts_with("OK 3 seams")

  quarry.open("last")
  line = each("SEAMS j1", "SEAMS j1 1600,0 1600,9", "SPLIT j1 1600,0 1600,9 extra")
  expect ask(edit quarry, line) == "ERR full a quarry holds 2000 jackets"
}

test "a row at the edge of the grid has points that SPLIT accepts" {
  (x, y) = each((999_000, 999_800), (-1_000_000, -1_000_000))
  var quarry = quarry_after(["BONE b 0 99 {rectangle(x, y, 1_000, 200)}", "OPEN j1", "ADD j1 b"])
  line = "{x + 500},{y} {x + 500},{y + 200}"
  expect ask(edit quarry, "SEAMS j1").starts_with("OK 1 seam\n{line}  ")
  give(edit quarry, ["SPLIT j1 {line} j2"])
}

// ## Limits

fn count_lines(size: Int, count: Int) -> Int {
  lines_across(List.filled(count, slab("b", 1, 2, size, size))).size
}

test "every line is tried for 100 pieces that are 10 m across, and fewer beyond that" {
  expect count_lines(10_000, 100) == 400 + 400 + 800 + 800
  expect count_lines(10_001, 1) == 200 + 200 + 400 + 400
  expect count_lines(10_000, 101) == 200 + 200 + 400 + 400
  expect count_lines(100, 10_000) == 4 + 4 + 8 + 8
  expect 20 <= count_lines(999_000, 10_000) <= 28
}

// The jacket ends at a's break. Any side that has b's north end and not a/1 pulls in a row of
// bones.
fn with_row_past_a_break() -> Quarry {
  var quarry = quarry_after([
    "SET margin 10",
    "SET trench 30",
    "BONE a 0 99 {rectangle(-200, 0, 300, 20)}",
    "BREAK a 0,0 0,9",
    "BONE b 0 99 {rectangle(-30, 100, 20, 200)}",
  ])
  for i in 0..12 {
    give(edit quarry, ["BONE row{i} 0 99 {rectangle(20 + 50 * i, 280, 20, 20)}"])
  }

  give(edit quarry, ["OPEN j", "ADD j a/1 b"])
  quarry
}

test "a search that's short of steps keeps the lines that pull in nothing" {
  var quarry = with_row_past_a_break()
  expect_best_seams(edit quarry, "j")

  all = find_best(quarry, "j")
  cramped = find_best(quarry, "j", Effort { on_neighbors: 20_000 })
  expect cramped != all and not cramped.is_empty()
  for seam in cramped {
    var draft = copy quarry
    _ = draft.split("j", seam.line, "k")
    expect draft.holder(PieceId { bone: "row0" }) is none
  }

  expect find_best(quarry, "j", Effort { on_splits: 1 }) == all[..1]
}

test "a search that has no time lists nothing, but one that's stopped says so" {
  quarry = with_row_past_a_break()
  expect find_best(quarry, "j", each(Effort { time_on_forecasts: 0s }, Effort { time_in_all: 0s }))
    == []
  expect tasks.limit_waits(0s, () => find_best(quarry, "j")) fails Refusal { code: :down, .. }
}

// ## A slow model

// The rows that README.md describes, found by giving SPLIT every line within 900 mm of the origin.
// A row names its line, as in "x - y = 450", since any two of its points will do.
fn rows_by_splitting(quarry: Quarry, name: Str) -> List<Text> {
  var accepted = List<((Int, Int, Int, Int, Int), Text, Text)>()
  for kind in 0..4 {
    for at in -900..=900 by 25 {
      line = ["{at},0 {at},1", "0,{at} 1,{at}", "{at},0 {at - 1},1", "{at},0 {at + 1},1"][kind]
      var draft = copy quarry

      // allow(lost-edit): this is a dry run.
      reply = ask(edit draft, "SPLIT {name} {line} spare")
      if reply.starts_with("ERR") { continue }

      row = row_for(line, reply)
      [_, weights, breaks] = row.split_text("  ").list()[..] else panic("a row has three parts")
      [left, right] = weights.words().filter_map(word => word.to_int())[..] else panic("two sides")
      limit = quarry.parameters.limit
      loads = (left + limit - 1) / limit + (right + limit - 1) / limit
      count = if breaks == "breaks no bone" { 0 } else { breaks.count(",") + 1 }
      accepted.push(((loads, count, max(left, right), kind, at), breaks, with_line_named(row)))
    }
  }

  var seen = Set<Text>(), rows = List<Text>()
  for (_, breaks, row) in accepted.sorted() {
    if seen.add(breaks) and rows.size < 5 { rows.push(row) }
  }

  rows
}

fn with_line_named(row: Str) -> Text {
  (line, some(rest)) = row.cut_text("  ") else panic("a row has three parts")
  [a, b] = points(line)[..] else panic("a line has two points")
  expect a.y < b.y or (a.y == b.y and a.x < b.x)

  if a.x == b.x { return "x = {a.x}  {rest}" }
  if a.y == b.y { return "y = {a.y}  {rest}" }
  if a.x + a.y == b.x + b.y { return "x + y = {a.x + a.y}  {rest}" }
  expect a.x - a.y == b.x - b.y
  "x - y = {a.x - a.y}  {rest}"
}

fn expect_best_seams(edit quarry: Quarry, name: Str) {
  expected = rows_by_splitting(quarry, name)
  reply = ask(edit quarry, "SEAMS {name}")
  expect reply.starts_with("OK {expected.size} seam")
  expect reply.lines()[1..].map(with_line_named) == expected
}

// A rectangle or any other shape, within 450 mm of each axis.
fn random_outline(edit rng: random.Rng) -> Text {
  (x, y, size) = (rng.between(-250, 150), rng.between(-250, 150), [20, 100, 300][rng.below(3)])
  if rng.below(3) == 0 {
    return rectangle(x, y, rng.between(5, size), rng.between(5, 60))
  }

  List.filled_by(rng.between(3, 5), _ => "{x + rng.below(size)},{y + rng.below(size)}").join(" ")
}

// Any of these may be refused. Some breaks are along lines that SEAMS tries.
fn random_order(edit rng: random.Rng, quarry: Quarry) -> Text {
  piece = rng.choice(quarry.all_pieces()) else return "OPEN j"
  middle = middle_of(piece)
  (x, y) = (middle.x.floor_div(25) * 25, middle.y)
  match rng.below(10) {
    0..=2 => "BREAK {piece.id} {x},{y} {x + rng.below(2) * rng.between(-9, 9)},{y + 9}"
    3..=5 => "ADD j {piece.id}"
    6 => "DROP j {piece.id}"
    7 => "ADD k {piece.id}"
    8 => "CLOSE k"
    else => "LIFT k"
  }
}

test "SEAMS lists just what splitting along every line would find" (seed: u64) {
  var rng = random.new(seed), quarry = quarry_after(["OPEN j", "OPEN k"])
  for (setting, most) in [("margin", 20), ("trench", 60), ("undercut", 100), ("limit", 40)] {
    give(edit quarry, ["SET {setting} {rng.between(1, most)}"])
  }

  for i in 0..8 {
    top = rng.below(200)
    _ = ask(edit quarry, "BONE b{i} {top} {top + rng.between(1, 80)} {random_outline(edit rng)}")
  }

  for _ in 0..10 { _ = ask(edit quarry, random_order(edit rng, quarry)) }
  if quarry.jacket("j").plan is not none { expect_best_seams(edit quarry, "j") }
}
