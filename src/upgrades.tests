// What becomes of the jackets that an earlier release drew or closed.
import ./fixtures { bare_femur, map_a, map_b, map_femur, two_open_jackets }
import ./helpers { ask, give, is_allowed, quarry_after, rectangle }
import ./parameters { Parameter, Parameters }
import ./plans
import ./quarry { Quarry, close_blindly, put_plan }

// ## Closed jackets

test "jackets that an earlier release closed in each other's way don't stop the dig" {
  var quarry = quarry_after(two_open_jackets)
  for name in ["ja", "jb"] { close_blindly(edit quarry, name) }
  maps = ["ja", "jb"].map(name => ask(edit quarry, "MAP {name}"))

  expect ask(edit quarry, "SET margin 60") == "OK margin 60"
  give(edit quarry, [
    "BONE far 100 200 {rectangle(5_000, 0, 600, 100)}",
    "OPEN j",
    "ADD j far",
    "CLOSE j",
  ])

  for i, name in ["ja", "jb"] {
    expect ask(edit quarry, "MAP {name}") == maps[i]
    expect not ask(edit quarry, "SHOW {name}").contains("waits")
  }

  for name in each(["ja", "jb"], ["jb", "ja"]) {
    expect ask(edit quarry, "LIFT {name}").starts_with("OK {name} lifted")
  }
}

test "a clash that an earlier release allowed isn't brought back by UNLIFT" {
  var quarry = quarry_after(two_open_jackets)
  for name in ["ja", "jb"] { close_blindly(edit quarry, name) }
  give(edit quarry, ["LIFT ja"])
  expect ask(edit quarry, "UNLIFT ja") == "ERR conflict ja would clash with closed jb"
}

test "a jacket that an earlier release closed keeps its map, with no warning" {
  var quarry = quarry_after(bare_femur)
  close_blindly(edit quarry, "j2")
  printed = ask(edit quarry, "MAP j2")
  expect printed.contains("femur/2 is broken along") and not printed.contains("may be")

  give(edit quarry, ["LIFT j2"])
  expect ask(edit quarry, "MAP j2") == printed.replace("j2 closed", "j2 lifted")
  give(edit quarry, ["UNLIFT j2"])
  expect ask(edit quarry, "MAP j2") == printed
}

// ## Open jackets

// An open jacket whose saved block isn't the one that would be drawn today, as after an upgrade.
fn with_block_drawn_by(earlier: Parameters, mapping: [Str] = [map_femur]) -> Quarry {
  var quarry = quarry_after(mapping + ["OPEN j"])
  put_plan(edit quarry, "j", plans.grow(quarry.all_pieces(), [], earlier))
  quarry
}

test "a block that an earlier release drew without its margin can't be closed until it's redrawn" {
  var quarry = with_block_drawn_by(Parameters { margin: 1 })
  expect ask(edit quarry, "CLOSE j")
    == "ERR state an earlier release drew j; ADD one of its pieces again to redraw it"
  give(edit quarry, ["ADD j femur"])
  expect ask(edit quarry, "CLOSE j").contains("\nblock x -50..1050 ")
}

test "a saved block around several pieces has to be redrawn too" {
  var quarry = with_block_drawn_by(Parameters { margin: 1 }, [map_a, map_b])
  expect ask(edit quarry, "CLOSE j").starts_with("ERR state")
  give(edit quarry, ["ADD j a"])
  expect ask(edit quarry, "CLOSE j").contains("\nblock x -50..650 y -50..451 depth 50..250\n")
}

// The first release ended `j1` at the break, though a tip is within a margin of it. So did a
// margin of 10 mm.
test "a block that an earlier release drew holds up no SET, and still can't be closed" {
  var quarry = quarry_after([
    "BONE b 100 200 0,0 1000,0 1000,100 490,100 480,110 480,120 0,120",
    "BREAK b 500,0 500,100",
    "OPEN j1",
    "OPEN j2",
    "ADD j2 b/2",
  ])
  put_plan(edit quarry, "j1", plans.grow(quarry.pieces_of("b")[..1], [], Parameters { margin: 10 }))
  saved = quarry.jacket("j1")
  expect ask(edit quarry, "ADD j1 b/1").starts_with("ERR conflict")

  for setting in ["limit 500", "density 2400", "margin 50"] {
    expect ask(edit quarry, "SET {setting}").starts_with("OK {setting}\nredrew j1 open")
  }

  expect quarry.jacket("j1") == saved
  expect ask(edit quarry, "CLOSE j1").starts_with("ERR state")
  expect ask(edit quarry, "CLOSE j2").starts_with("OK j2 closed, 1 piece, 66 kg")
}

// The first release overlooked a far piece whose rounded corners had crept over a break.
test "a jacket with a piece left in its trench can be reweighed, but not moved or closed" {
  var quarry = quarry_after([map_femur, "BONE rib 100 300 {rectangle(0, 398, 100, 30)}", "OPEN j"])
  femur = quarry.pieces_of("femur")
  put_plan(edit quarry, "j", plans.grow(femur, [], Parameters {}))
  expect ask(edit quarry, "SET density 2400").contains("\nredrew j open, 1 piece, 274 kg")

  var moved = copy quarry, closed = copy quarry
  put_plan(edit moved, "j", plans.grow(femur, [], Parameters { trench: 149 }))
  closed.close("j")
  expect not is_allowed(quarry, moved) and not is_allowed(quarry, closed)
}

type Figure = Int where 1 <= it <= 1_000

test "however a saved block was drawn, it's closed only if it's today's" (figure: Figure) {
  var earlier = Parameters {}
  earlier.set(each(Parameter.all), figure)
  mapping = each([map_femur][..], [map_a, map_b][..], [map_a, map_b, "BREAK b 300,0 300,1"][..])
  var saved = with_block_drawn_by(earlier, mapping)
  is_todays = saved.jacket("j") == with_block_drawn_by(Parameters {}, mapping).jacket("j")
  expect ask(edit saved, "CLOSE j").starts_with("OK") == is_todays
}
