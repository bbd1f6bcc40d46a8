import ./fixtures { femur_jacket }
import ./helpers { ask, give, quarry_after, rectangle }
import ./quarry { Quarry }

// A jacket's pieces as SHOW lists them, as in "femur chosen, rib pulled".
fn members(edit quarry: Quarry, jacket: Str) -> Text {
  rows = ask(edit quarry, "SHOW {jacket}").lines()[2..].map(row => row.words().list())
  rows.map(words => "{words[0]} {words[1]}").join(", ")
}

// A jacket j1 for which these bones are chosen in this order. Each is a name and an outline.
fn jacket_of(bones: [(Str, Str)]) -> Quarry {
  mapping = bones.map(((name, outline)) => "BONE {name} 100 200 {outline}")
  adding = "ADD j1 {bones.map(((name, _)) => name).join(" ")}"
  quarry_after((mapping + ["OPEN j1", adding]).map(line => line[..]))
}

test "a split breaks only the jacket's own bones, and both halves close with no lift" {
  var quarry =
    quarry_after(femur_jacket[..] + ["BONE far 100 200 {rectangle(700, 2_000, 200, 100)}"])
  expect ask(edit quarry, "SPLIT j1 800,0 800,300 j2") == """
    OK split j1, breaking femur
    j1 open, 2 pieces, 330 kg, within the 400 kg limit
    j2 open, 1 piece, 222 kg, within the 400 kg limit
    """
  expect members(edit quarry, "j1") == "femur/1 chosen, rib chosen"
  expect ask(edit quarry, "OUTLINE far").starts_with("OK 1 piece\nfar  ")
  give(edit quarry, ["CLOSE j1", "CLOSE j2"])
}

test "a half can be split again, until it's closed" {
  var quarry = quarry_after(femur_jacket)
  expect ask(edit quarry, "SPLIT j1 500,0 500,300 j2") == """
    OK split j1, breaking femur, rib
    j1 open, 2 pieces, 225 kg, within the 400 kg limit
    j2 open, 2 pieces, 400 kg, within the 400 kg limit
    """
  expect ask(edit quarry, "SPLIT j2 1000,0 1000,300 j3") == """
    OK split j2, breaking femur/2
    j2 open, 2 pieces, 163 kg, within the 400 kg limit
    j3 open, 1 piece, 171 kg, within the 400 kg limit
    """
  expect members(edit quarry, "j2") == "femur/3 chosen, rib/2 chosen"
  expect members(edit quarry, "j3") == "femur/4 chosen"

  give(edit quarry, ["CLOSE j1", "CLOSE j2", "CLOSE j3"])
  expect ask(edit quarry, each("SPLIT j1 200,0 200,300 j4", "SEAMS j1"))
    == "ERR frozen j1 is closed"
}

test "a split that's refused says why" {
  var quarry = quarry_after(femur_jacket[..] + ["OPEN bare"])
  (arguments, refusal) = each(
    ("j9 1600,0 1600,300 j1", "missing there's no jacket j9"),
    ("bare 1600,0 1600,300 j1", "state bare is empty"),
    ("j1 1600,0 1600,300 j1", "exists there's already a jacket j1"),
    ("j1 1600,0 1600,300 j2", "bad that line leaves nothing on one side"),
    ("j1 1600,300 1600,0 j2", "bad that line leaves nothing on one side"),
    ("j1 0,30 100,30 j2", "bad that line doesn't cut femur into exactly two pieces"),
    ("j1 659,0 659,300 j2", "conflict rib would lose its margin at that line"),
    ("j1 659,300 659,0 j2", "conflict rib would lose its margin at that line"),
    ("j1 800,0 800,0 j2", "bad a line needs two different points"),
    ("j1 800,0 800,300", "bad usage: SPLIT jacket x,y x,y new"),
  )
  expect ask(edit quarry, "SPLIT {arguments}") == "ERR {refusal}"
}

test "a piece that's already broken along the line isn't broken again" {
  var quarry = quarry_after(femur_jacket[..] + ["BREAK femur 750,0 851,200"])
  expect ask(edit quarry, "SPLIT j1 851,200 750,0 j2") == """
    OK split j1, breaking no bone
    j1 open, 1 piece, 216 kg, within the 400 kg limit
    j2 open, 2 pieces, 338 kg, within the 400 kg limit
    """
  expect members(edit quarry, "j1") == "femur/2 chosen"
  expect members(edit quarry, "j2") == "femur/1 chosen, rib chosen"
  expect ask(edit quarry, each("SPLIT j1 750,0 851,200 j3", "SPLIT j2 750,0 851,200 j3"))
    == "ERR bad that line leaves nothing on one side"
}

test "a split between two bones needs room for a trench, and one half may have to wait" {
  var quarry = jacket_of([("a", rectangle(0, 0, 600, 100)), ("b", rectangle(0, 301, 600, 100))])
  expect ask(edit quarry, "SPLIT j1 0,200 100,200 j2").starts_with("OK split j1, breaking no bone")
  expect members(edit quarry, "j1") == "b chosen" and members(edit quarry, "j2") == "a chosen"
  give(edit quarry, ["CLOSE j1"])
  expect ask(edit quarry, "CLOSE j2") == "ERR conflict j2 waits for j1 to be lifted"

  // Nothing is broken at either line, so a's margin isn't what's wrong at the second.
  quarry = jacket_of([("a", rectangle(0, 0, 600, 100)), ("b", rectangle(0, 300, 600, 100))])
  y = each(200, 110)
  expect ask(edit quarry, "SPLIT j1 0,{y} 100,{y} j2")
    == "ERR conflict a can't be in both the new jacket and j1"
}

test "a piece that would lose its own margin is named as it was before the break" {
  var quarry = jacket_of([("b", "0,0 1000,0 1000,100 490,100 480,110 480,120 0,120")])
  expect ask(edit quarry, "SPLIT j1 500,0 500,100 j2")
    == "ERR conflict b would lose its margin at that line"
}

test "of the pieces that would lose their margins, the first in SHOW is named, on either side" {
  (long, west, east) =
    (rectangle(0, 0, 1_000, 100), rectangle(400, 200, 90, 20), rectangle(510, 200, 90, 20))
  (first, second) = each((west, east), (east, west))
  var quarry = jacket_of([("long", long), ("z", first), ("a", second)])
  expect ask(edit quarry, "SPLIT j1 500,0 500,100 j2")
    == "ERR conflict z would lose its margin at that line"
}

test "the pieces of one bone are broken and numbered in the order of SHOW" {
  var quarry = quarry_after([
    "BONE b 100 200 {rectangle(0, 0, 1_000, 400)}",
    "BREAK b 0,200 9,200",
    "OPEN j1",
    "ADD j1 b/2 b/1",
  ])
  expect ask(edit quarry, "SPLIT j1 500,0 500,9 j2").starts_with("OK split j1, breaking b/2, b/1\n")
  expect members(edit quarry, "j1") == "b/3 chosen, b/5 chosen"
  expect members(edit quarry, "j2") == "b/4 chosen, b/6 chosen"
}

// The jacket ends at a's break. Without a/1, b's trench goes past that line and reaches c,
// which lies too high for its own trench to reach b.
fn with_bone_past_a_break() -> Quarry {
  quarry_after([
    "BONE a 100 200 {rectangle(0, 0, 1_000, 100)}",
    "BONE b 100 200 {rectangle(0, 1_000, 450, 100)}",
    "BONE c -300 -200 {rectangle(640, 1_000, 100, 100)}",
    "BREAK a 500,0 500,9",
    "OPEN j1",
    "ADD j1 a/1 b",
  ])
}

test "a half pulls in what its own trench would cut, unless another jacket needs that" {
  var quarry = with_bone_past_a_break()
  give(edit quarry, ["SPLIT j1 9,500 0,500 j2"])
  expect members(edit quarry, "j2") == "b chosen, c pulled"

  quarry = with_bone_past_a_break()
  give(edit quarry, ["OPEN j3", "ADD j3 c"])
  expect ask(edit quarry, "SPLIT j1 9,500 0,500 j2")
    == "ERR conflict the trench of the new jacket would cut c, which j3 needs"
}

test "a split is refused if it would leave a bone in too many pieces" {
  var quarry = jacket_of([("b", rectangle(0, 0, 6_300, 400))])
  for i in 1..63 {
    piece = if i == 1 { "b" } else { "b/{2 * i - 2}" }
    give(edit quarry, ["BREAK {piece} {i * 100},0 {i * 100},9"])
  }

  expect ask(edit quarry, "SPLIT j1 0,200 9,200 j2") == "ERR full a bone has at most 64 pieces"
  expect ask(edit quarry, "SEAMS j1").starts_with("OK 5 seams")
  expect ask(edit quarry, "SPLIT j1 50,0 50,9 j2").starts_with("OK split j1, breaking b/1\n")
}
