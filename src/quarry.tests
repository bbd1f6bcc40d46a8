// These tests break each of the store's rules on purpose, which the commands never do.
import error
import system { FakeDisk }
import server/rules
import ./fixtures { bare_femur, lift_ja, map_a, map_b, map_femur, two_open_jackets }
import ./helpers { ask, give, is_allowed, quarry_after, rectangle, slab }

// Whether the rules allow this edit of a quarry with one closed jacket and one open one.
fn allows(make_edit: fn(edit Quarry) fails Refusal) -> Bool {
  before = quarry_after([
    map_femur,
    "BONE tibia 100 300 {rectangle(0, 1_000, 800, 200)}",
    "OPEN shut",
    "ADD shut femur",
    "CLOSE shut",
    "OPEN ajar",
    "ADD ajar tibia",
  ])
  var after = copy before
  make_edit(edit after)
  is_allowed(before, after)
}

fn Quarry.put_piece(edit self, piece: Piece) { @pieces.put(piece.id.key(), piece) }

test "a bone can't be put in a trench" {
  expect allows(quarry => quarry.put_piece(slab("rib", 0, 500, 100, 30)))
  y = each(300, 900)
  expect not allows(quarry => quarry.put_piece(slab("rib", 0, y, 100, 30)))
}

test "a trench can't be drawn through a bone" {
  expect not allows(quarry => {
    blind = plans.grow(quarry.pieces_of("tibia"), [], Parameters { trench: 900 })
    quarry.set_plan("ajar", blind)
  })
}

test "a jacket can't be closed under a higher limit than the quarry's" {
  expect allows(quarry => quarry.close("ajar"))
  expect not allows(quarry => {
    quarry.close("ajar")
    quarry.parameters.limit = 10
  })
}

// Closes a jacket as an earlier release did, whatever is in its way and with no warnings.
fn Quarry.close_blindly(edit self, name: Name) {
  var jacket = @jacket(name)
  jacket.close(name, @parameters.limit, [])
  @jackets.put(name, jacket)
}

test "two jackets that clash can't both be closed, in one change or in two" {
  neither = quarry_after(two_open_jackets)
  var first = copy neither
  first.close_blindly("ja")
  var both = copy first
  both.close_blindly("jb")
  expect is_allowed(neither, first)
    and not is_allowed(first, both)
    and not is_allowed(neither, both)
}

test "jackets that an earlier release closed in each other's way don't stop the dig" {
  var quarry = quarry_after(two_open_jackets)
  for name in ["ja", "jb"] { quarry.close_blindly(name) }
  maps = ["ja", "jb"].map(name => ask(edit quarry, "MAP {name}"))

  expect ask(edit quarry, "SET margin 60") == "OK margin 60"
  give(edit quarry, [
    "BONE far 100 200 {rectangle(5_000, 0, 600, 100)}",
    "OPEN j",
    "ADD j far",
    "CLOSE j",
  ])

  for i, name in ["ja", "jb"] {
    expect ask(edit quarry, "MAP {name}") == maps[i]
    expect not ask(edit quarry, "SHOW {name}").contains("waits")
  }

  for name in each(["ja", "jb"], ["jb", "ja"]) {
    expect ask(edit quarry, "LIFT {name}").starts_with("OK {name} lifted")
  }
}

test "a clash that an earlier release allowed isn't brought back by UNLIFT" {
  var quarry = quarry_after(two_open_jackets)
  for name in ["ja", "jb"] { quarry.close_blindly(name) }
  give(edit quarry, ["LIFT ja"])
  expect ask(edit quarry, "UNLIFT ja") == "ERR conflict ja would clash with closed jb"
}

test "a jacket that an earlier release closed keeps its map, with no warning" {
  var quarry = quarry_after(bare_femur)
  quarry.close_blindly("j2")
  printed = ask(edit quarry, "MAP j2")
  expect printed.contains("femur/2 is broken along") and not printed.contains("may be")

  give(edit quarry, ["LIFT j2"])
  expect ask(edit quarry, "MAP j2") == printed.replace("j2 closed", "j2 lifted")
  give(edit quarry, ["UNLIFT j2"])
  expect ask(edit quarry, "MAP j2") == printed
}

test "a closed jacket can't gain or lose a warning" {
  var warned = quarry_after(bare_femur), silent = quarry_after(bare_femur)
  warned.close("j2")
  silent.close_blindly("j2")

  var gained = copy silent, lost = copy warned
  gained.jackets.put("j2", warned.jacket("j2"))
  lost.jackets.put("j2", silent.jacket("j2"))
  expect not is_allowed(silent, gained) and not is_allowed(warned, lost)
}

test "a closed jacket can't be removed or reopened, and its bones can't be moved or erased" {
  expect not allows(quarry => quarry.jackets.remove("shut"))
  expect not allows(quarry => quarry.jackets.put("shut", Jacket()))
  expect not allows(quarry => quarry.put_piece(slab("femur", 1, 0, 999, 200)))
  expect not allows(quarry => quarry.pieces.remove(("femur", 0)))
}

test "a jacket can be lifted and go back in the ground, but can't take another limit" {
  closed = quarry_after(["BONE femur 100 300 0,0 900,0 0,200", "OPEN j", "ADD j femur", "CLOSE j"])
  var lifted = copy closed
  lifted.lift("j")
  expect is_allowed(closed, lifted) and is_allowed(lifted, closed)

  var reclosed = Jacket()
  reclosed.replan("j", copy closed.jacket("j").plan)
  reclosed.close("j", 999, [])
  var relaxed = copy closed
  relaxed.jackets.put("j", reclosed)
  expect not is_allowed(closed, relaxed) and not is_allowed(lifted, relaxed)
}

// Whether the rules let `ja` go back in the ground, if it was lifted before these lines.
fn allows_unlift_after(lines: [Str]) -> Bool {
  before = quarry_after(lift_ja + lines)
  var after = copy before, jacket = before.jacket("ja")
  jacket.unlift("ja")
  after.jackets.put("ja", jacket)
  is_allowed(before, after)
}

test "a lifted jacket can go back in the ground under a lower limit, or beside an open jacket" {
  expect allows_unlift_after(["SET limit 50"])
  expect allows_unlift_after([map_b, "OPEN jb", "ADD jb b"])
}

test "a lifted jacket can't go back around a new bone, into a trench or beside a closed jacket" {
  expect not allows_unlift_after(["BONE rib 100 200 0,200 600,200 600,220"])
  expect not allows_unlift_after(["BONE deep 600 700 0,0 400,0 200,90", "OPEN jb", "ADD jb deep"])
  expect not allows_unlift_after([map_b, "OPEN jb", "ADD jb b", "CLOSE jb"])
}

// The index refuses this when the change is saved, so it takes a real store.
test "a change can't leave a piece in two jackets"
    with Fs, Disk, FileInfo, FileControl = FakeDisk.new() {
  with saved_state.Store = database.open_in("data") {
    database.change(rules.no_caller(), (quarry, _) => {
      quarry.put_piece(slab("femur", 0, 0, 1_000, 200))
      quarry.open("first")
      quarry.open("twin")
      quarry.add("first", [PieceId { bone: "femur" }])
    })

    expect database.change(rules.no_caller(), (quarry, _) => {
      quarry.set_plan("twin", copy quarry.jacket("first").plan)
    }) fails error.Error { status: 409, .. }

    expect database.state().jacket("twin").plan is none
  }
}

// An open jacket whose saved block isn't the one that would be drawn today, as after an upgrade.
fn with_block_drawn_by(earlier: Parameters, mapping: [Str] = [map_femur]) -> Quarry {
  var quarry = quarry_after(mapping + ["OPEN j"])
  quarry.set_plan("j", plans.grow(quarry.all_pieces(), [], earlier))
  quarry
}

test "a block that an earlier release drew without its margin can't be closed until it's redrawn" {
  var quarry = with_block_drawn_by(Parameters { margin: 1 })
  expect ask(edit quarry, "CLOSE j")
    == "ERR state an earlier release drew j; ADD one of its pieces again to redraw it"
  give(edit quarry, ["ADD j femur"])
  expect ask(edit quarry, "CLOSE j").contains("\nblock x -50..1050 ")
}

test "a saved block around several pieces has to be redrawn too" {
  var quarry = with_block_drawn_by(Parameters { margin: 1 }, [map_a, map_b])
  expect ask(edit quarry, "CLOSE j").starts_with("ERR state")
  give(edit quarry, ["ADD j a"])
  expect ask(edit quarry, "CLOSE j").contains("\nblock x -50..650 y -50..451 depth 50..250\n")
}

// The first release ended `j1` at the break, though a tip is within a margin of it. So did a
// margin of 10 mm.
test "a block that an earlier release drew holds up no SET, and still can't be closed" {
  var quarry = quarry_after([
    "BONE b 100 200 0,0 1000,0 1000,100 490,100 480,110 480,120 0,120",
    "BREAK b 500,0 500,100",
    "OPEN j1",
    "OPEN j2",
    "ADD j2 b/2",
  ])
  quarry.set_plan("j1", plans.grow(quarry.pieces_of("b")[..1], [], Parameters { margin: 10 }))
  saved = quarry.jacket("j1")
  expect ask(edit quarry, "ADD j1 b/1").starts_with("ERR conflict")

  for setting in ["limit 500", "density 2400", "margin 50"] {
    expect ask(edit quarry, "SET {setting}").starts_with("OK {setting}\nredrew j1 open")
  }

  expect quarry.jacket("j1") == saved
  expect ask(edit quarry, "CLOSE j1").starts_with("ERR state")
  expect ask(edit quarry, "CLOSE j2").starts_with("OK j2 closed, 1 piece, 66 kg")
}

// The first release overlooked a far piece whose rounded corners had crept over a break.
test "a jacket with a piece left in its trench can be reweighed, but not moved or closed" {
  var quarry = quarry_after([map_femur, "BONE rib 100 300 {rectangle(0, 398, 100, 30)}", "OPEN j"])
  femur = quarry.pieces_of("femur")
  quarry.set_plan("j", plans.grow(femur, [], Parameters {}))
  expect ask(edit quarry, "SET density 2400").contains("\nredrew j open, 1 piece, 274 kg")

  var moved = copy quarry, closed = copy quarry
  moved.set_plan("j", plans.grow(femur, [], Parameters { trench: 149 }))
  closed.close("j")
  expect not is_allowed(quarry, moved) and not is_allowed(quarry, closed)
}

type Figure = Int where 1 <= it <= 1_000

test "however a saved block was drawn, it's closed only if it's today's" (figure: Figure) {
  var earlier = Parameters {}
  earlier.set(each(Parameter.all), figure)
  mapping = each([map_femur][..], [map_a, map_b][..], [map_a, map_b, "BREAK b 300,0 300,1"][..])
  var saved = with_block_drawn_by(earlier, mapping)
  is_todays = saved.jacket("j") == with_block_drawn_by(Parameters {}, mapping).jacket("j")
  expect ask(edit saved, "CLOSE j").starts_with("OK") == is_todays
}

// The trench of j3 passes a tenth of a millimeter from b's sloping side, where a break at x = 550
// gets a corner that's rounded into it. It was drawn with the default settings, whatever today's
// are.
fn with_trench_grazing_a_bone(trench_today: Int = 150) -> Quarry {
  var quarry = quarry_after([
    "SET trench {trench_today}",
    "BONE b -300 -200 -6,0 994,0 994,200 -6,100",
    "BONE n 100 200 -8,301 992,401 992,500 -8,500",
    "OPEN j1",
    "ADD j1 b",
    "OPEN j3",
  ])
  quarry.set_plan("j3", plans.grow(quarry.pieces_of("n"), [], Parameters {}))
  expect is_allowed(Quarry(), quarry)
  quarry
}

test "a split is refused if a new corner would be rounded into a neighbor's trench" {
  var quarry = with_trench_grazing_a_bone()
  expect ask(edit quarry, "SPLIT j1 550,0 550,9 j2")
    == "ERR conflict the trench of j3 would cut b/1, which j1 needs"
  give(edit quarry, ["CLOSE j3"])
  expect ask(edit quarry, "SPLIT j1 550,0 550,9 j2")
    == "ERR frozen b/1 would be within the trench of j3, which is closed"
  give(edit quarry, ["SPLIT j1 548,0 548,9 j2"])
}

test "SEAMS passes over a line whose new corner would be rounded into a neighbor's trench" {
  var quarry = with_trench_grazing_a_bone()
  match each("open", "closed", "gone") {
    "closed" => quarry.close("j3")
    "gone" => quarry.discard("j3")
    else => {}
  }

  line = if quarry.jacket_names().has("j3") { "625,0 425,200" } else { "550,0 550,200" }
  expect ask(edit quarry, "SEAMS j1").starts_with("OK 1 seam\n{line}  ")
}

test "a split tells of a neighbor that it redrew" {
  var quarry = with_trench_grazing_a_bone(trench_today: 140)
  expect ask(edit quarry, "SPLIT j1 550,0 550,9 j2").lines().map(line => line.cut(',').0)
    == ["OK split j1", "j1 open", "j2 open", "redrew j3 open"]
}

test "SEAMS lists the lines that break no more pieces than the quarry has room for" {
  var quarry = quarry_after(two_open_jackets)
  quarry.discard("jb")
  quarry.add("ja", [PieceId { bone: "b" }])

  (room, count) = each((0, "1 seam"), (1, "3 seams"), (2, "4 seams"))
  for i in 2..10_000 - room { quarry.put_piece(slab("far{i}", 9_000, 0, 10, 10)) }
  expect ask(edit quarry, "SEAMS ja").starts_with("OK {count}\n")
}
