// Splits in quarries that are hard to reach by commands. splits.tests and seams.tests have the
// rest.
import ../fixtures { two_open_jackets }
import ../helpers { ask, give, is_allowed, quarry_after, slab }

// The trench of j3 passes a tenth of a millimeter from b's sloping side, where a break at x = 550
// gets a corner that's rounded into it. It was drawn with the default settings, whatever today's
// are.
fn with_trench_grazing_a_bone(trench_today: Int = 150) -> Quarry {
  var quarry = quarry_after([
    "SET trench {trench_today}",
    "BONE b -300 -200 -6,0 994,0 994,200 -6,100",
    "BONE n 100 200 -8,301 992,401 992,500 -8,500",
    "OPEN j1",
    "ADD j1 b",
    "OPEN j3",
  ])
  quarry.set_plan("j3", plans.grow(quarry.pieces_of("n"), [], Parameters {}))
  expect is_allowed(Quarry(), quarry)
  quarry
}

test "a split is refused if a new corner would be rounded into a neighbor's trench" {
  var quarry = with_trench_grazing_a_bone()
  expect ask(edit quarry, "SPLIT j1 550,0 550,9 j2")
    == "ERR conflict the trench of j3 would cut b/1, which j1 needs"
  give(edit quarry, ["CLOSE j3"])
  expect ask(edit quarry, "SPLIT j1 550,0 550,9 j2")
    == "ERR frozen b/1 would be within the trench of j3, which is closed"
  give(edit quarry, ["SPLIT j1 548,0 548,9 j2"])
}

test "SEAMS passes over a line whose new corner would be rounded into a neighbor's trench" {
  var quarry = with_trench_grazing_a_bone()
  match each("open", "closed", "gone") {
    "closed" => quarry.close("j3")
    "gone" => quarry.discard("j3")
    else => {}
  }

  line = if quarry.jacket_names().has("j3") { "625,0 425,200" } else { "550,0 550,200" }
  expect ask(edit quarry, "SEAMS j1").starts_with("OK 1 seam\n{line}  ")
}

test "a split tells of a neighbor that it redrew" {
  var quarry = with_trench_grazing_a_bone(trench_today: 140)
  expect ask(edit quarry, "SPLIT j1 550,0 550,9 j2").lines().map(line => line.cut(',').0)
    == ["OK split j1", "j1 open", "j2 open", "redrew j3 open"]
}

test "SEAMS lists the lines that break no more pieces than the quarry has room for" {
  var quarry = quarry_after(two_open_jackets)
  quarry.discard("jb")
  quarry.add("ja", [PieceId { bone: "b" }])

  (room, count) = each((0, "1 seam"), (1, "3 seams"), (2, "4 seams"))
  for i in 2..10_000 - room { quarry.put_piece(slab("far{i}", 9_000, 0, 10, 10)) }
  expect ask(edit quarry, "SEAMS ja").starts_with("OK {count}\n")
}
