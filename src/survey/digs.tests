// Random digs, inspected after each command as a surveyor would do it, with a tape measure.
import random
import ../geometry { Point }
import ../helpers { ask, give, points, quarry_after, rectangle }
import ../parameters { Parameter }
import ../quarry { Quarry }
import ./generators {
  point_near, random_break, random_command, random_hammer, random_horseshoe, random_lens,
  random_line, random_outline, random_setting,
}
import ./inspections { Closing, cuts_with_closed, inspect, inspect_closing, inspect_pieces }
import ./replies { inspect_accepted, inspect_any_reply, saved_parts }

type Dig { quarry: Quarry = Quarry(), closings: Map<Text, Closing> = Map() }

fn Dig.order(edit self, line: Str) {
  before = copy @quarry
  reply = ask(edit @quarry, line)
  inspect_any_reply(before, @quarry, line, reply)

  // A refusal leaves the quarry as it was when it was last inspected.
  if reply.starts_with("ERR") { return }

  inspect_accepted(before, @quarry, line, reply)
  @record_closings()
  inspect(@quarry, @closings)
}

fn Dig.record_closings(edit self) {
  for name in @quarry.jacket_names() {
    if @quarry.jacket(name).stage is :open or @closings.has(name) { continue }
    @closings[name] = inspect_closing(@quarry, name)
  }
}

test "every rule holds throughout a random dig" (seed: u64) {
  var rng = random.new(seed), dig = Dig {}
  for parameter in Parameter.all { dig.order(random_setting(edit rng, parameter)) }
  for _ in 0..100 { dig.order(random_command(edit rng, dig.quarry)) }
}

// A whole dig seldom puts a tip or a neighbor within a margin of a break, so these aim for that.
test "every rule holds when a tip and some neighbors crowd a break" (seed: u64) {
  var rng = random.new(seed)
  for _ in 0..10 {
    var dig = Dig {}
    margin = rng.between(10, 100)
    outline = random_horseshoe(edit rng)
    tip = outline[5]
    from = Point { x: tip.x + rng.below(2 * margin), y: tip.y }
    to = Point { x: from.x + rng.between(-30, 30), y: 0 }

    dig.order("SET margin {margin}")
    dig.order("BONE u 100 200 {geometry.list_points(outline)}")
    dig.order("BREAK u {to} {from}")
    dig.order("OPEN j")
    dig.order("ADD j u/1")
    dig.order("BREAK u/1 0,{tip.y - 2} 1,{tip.y - 2}")
    dig.order("DROP j u/{rng.between(3, 4)}")
    for i in 0..3 {
      center = Point { x: to.x - rng.below(margin + 20), y: -rng.between(20, 200) }
      dig.order("BONE n{i} 100 200 {random_outline(edit rng, center, 15)}")
    }
  }
}

test "every rule holds when a bone's sides run close beside a break" (seed: u64) {
  var rng = random.new(seed)
  for _ in 0..10 {
    var dig = Dig {}
    margin = rng.between(10, 100)
    from = Point { x: rng.between(1, margin), y: 0 }

    dig.order("SET margin {margin}")
    dig.order("BONE t 100 200 {geometry.list_points(random_hammer(edit rng))}")
    dig.order("BREAK t {from} {from.x + rng.between(-10, 10)},100")
    dig.order("OPEN j")
    dig.order("ADD j t/1")
  }
}

test "every rule holds around a bone that has many corners" (seed: u64) {
  var rng = random.new(seed)
  for _ in 0..5 {
    var dig = Dig {}
    dig.order("BONE lens 100 200 {geometry.list_points(random_lens(edit rng))}")
    dig.order("OPEN j")
    dig.order("ADD j lens")
    for i in 0..3 {
      center = point_near(edit rng, Point { x: 0, y: 0 }, 700)
      dig.order("BONE n{i} 100 200 {random_outline(edit rng, center, 15)}")
    }
  }
}

// A whole dig seldom closes two jackets side by side, so this gives every piece one of its own.
test "every rule holds when a crowded bonebed is jacketed before much is lifted" (seed: u64) {
  var rng = random.new(seed), dig = Dig {}
  for i in 0..10 {
    center = point_near(edit rng, Point { x: 0, y: 0 }, 700)
    outline = random_outline(edit rng, center, [4, 60, 200][rng.below(3)])
    top = rng.below(600)
    dig.order("BONE b{i} {top} {top + 1 + rng.below(100)} {outline}")
  }

  for piece in dig.quarry.all_pieces().first_items(3) { dig.order(random_break(edit rng, piece)) }

  var pieces = dig.quarry.all_pieces()
  rng.shuffle(edit pieces)
  for i, piece in pieces {
    if rng.below(3) == 0 {
      parameter = [Parameter.margin, Parameter.trench, Parameter.undercut][rng.below(3)]
      dig.order("SET {parameter.name} {rng.between(1, 200)}")
    }

    if rng.below(6) == 0 { dig.order("LIFT j{rng.below(pieces.size)}") }
    for line in ["OPEN j{i}", "ADD j{i} {piece.id}", "CLOSE j{i}"] { dig.order(line) }
  }
}

// A whole dig seldom goes on where a jacket was, and then takes its LIFT back.
test "every rule holds when the dig goes on between a LIFT and its UNLIFT" (seed: u64) {
  var rng = random.new(seed)
  for _ in 0..10 {
    var dig = Dig {}
    for i in 0..3 {
      center = point_near(edit rng, Point { x: 0, y: 0 }, 250)
      outline = random_outline(edit rng, center, [4, 60, 100][rng.below(3)])
      top = [100, 100, 500][rng.below(3)]
      dig.order("BONE b{i} {top} {top + 1 + rng.below(100)} {outline}")
      if rng.below(3) == 0 {
        dig.order("BREAK b{i} {center} {point_near(edit rng, center, 40)}")
      }

      if rng.below(3) == 0 { dig.order("SET trench {rng.between(1, 200)}") }

      steps = ["OPEN j{i}", "ADD j{i} b{i}", "CLOSE j{i}", "LIFT j{i}"]
      for line in steps.first_items(if i == 0 { 4 } else { rng.between(1, 4) }) { dig.order(line) }
    }

    for verb in ["UNLIFT", "LIFT", "UNLIFT"] {
      first = rng.below(3)
      for i in 0..3 { dig.order("{verb} j{(first + i) % 3}") }
    }
  }
}

// A whole dig seldom lifts part of a bone, and then maps another beside what's left of it.
test "every rule holds when a broken bone leaves the ground a piece at a time" (seed: u64) {
  var rng = random.new(seed)
  for _ in 0..4 {
    var dig = Dig {}
    outline = match rng.below(3) {
      0 => geometry.list_points(random_horseshoe(edit rng))
      1 => "0,0 900,0 900,300 0,300"
      else => random_outline(edit rng, Point { x: 0, y: 0 }, [60, 500][rng.below(2)])
    }

    dig.order("SET limit 1000000")
    dig.order("BONE b 100 200 {outline}")
    for i in 0..8 {
      free = dig.quarry.all_pieces().filter(piece => dig.quarry.holder(piece.id) is none)
      piece = rng.choice(free) else break
      if i < 3 or rng.below(3) == 0 {
        dig.order(random_break(edit rng, piece))
        continue
      }

      if rng.below(4) > 0 and i > 3 {
        corner = rng.choice(piece.outline) else panic("an outline has corners")
        dig.order("BONE n{i} 100 200 {random_outline(edit rng, corner, 15)}")
      }

      for line in ["OPEN j{i}", "ADD j{i} {piece.id}", "CLOSE j{i}", "LIFT j{i}"] {
        dig.order(line)
      }
    }
  }
}

// A whole dig seldom has a jacket that would come out differently if it were drawn again. The twin
// has the new density and plaster from the start, so its rows are the right ones.
test "every rule holds when the settings change after bones are mapped past a break" (seed: u64) {
  var rng = random.new(seed)
  for _ in 0..5 {
    weights = [Parameter.density, Parameter.plaster].map(kind => random_setting(edit rng, kind))
    var dig = Dig {}, twin = quarry_after(weights.map(line => line[..]))

    var planning = List<Text>()
    for i in 0..4 {
      east = if rng.below(3) == 0 { 400 } else { -rng.between(40, 150) }
      planning.push("BONE w{i} 0 100 {rectangle(-400, 200 * i, 400 + east, rng.between(20, 100))}")
      planning.push("BREAK w{i} 0,0 0,9")
    }

    planning.extend(["OPEN jw", "ADD jw w{rng.below(4)}", "OPEN je"])
    for i in 0..2 {
      outline = rectangle(rng.between(1, 200), rng.below(700), rng.between(20, 300), 50)
      planning.push("BONE e{i} 0 100 {outline}")
    }

    planning.push("ADD je e0 w{rng.below(4)}/2")
    for line in planning {
      dig.order(line)
      _ = ask(edit twin, line)
    }

    for line in weights { dig.order(line) }
    expect saved_parts(dig.quarry) == saved_parts(twin)

    dig.order(random_setting(edit rng, :limit))
    for kind in Parameter.all {
      dig.order("SET {kind.name} {dig.quarry.parameters.get(kind)}")
    }
  }
}

// A whole dig seldom has both a line that works and a name to spare.
test "every rule holds while a jacket is split again and again" (seed: u64) {
  var rng = random.new(seed), dig = Dig {}
  dig.order("SET margin {rng.between(1, 50)}")
  dig.order("SET trench {rng.between(1, 150)}")
  dig.order("OPEN j")
  for i in 0..6 {
    center = point_near(edit rng, Point { x: 0, y: 0 }, 900)
    outline = random_outline(edit rng, center, [60, 300, 900][rng.below(3)])
    dig.order("BONE b{i} 100 {rng.between(101, 400)} {outline}")
    if rng.below(2) == 0 { dig.order("ADD j b{i}") }
  }

  for i in 0..20 {
    piece = rng.choice(dig.quarry.all_pieces()) else return
    line = random_line(edit rng, piece)
    if rng.below(4) == 0 { dig.order("BREAK {piece.id} {line}") }
    dig.order("SPLIT {dig.quarry.holder(piece.id) else "j"} {line} j{i}")
    if rng.below(4) == 0 { dig.order("CLOSE j{i}") }
  }
}

test "every rule holds when a trench just reaches a closed block, whichever way they lie" (
  seed: u64,
) {
  var rng = random.new(seed), dig = Dig {}
  dig.order("SET trench 1")
  for name in ["a", "b"] {
    center = point_near(edit rng, Point { x: 0, y: 0 }, 400)
    outline = random_outline(edit rng, center, [4, 60, 200][rng.below(3)])
    for line in ["BONE {name} 100 200 {outline}", "OPEN {name}", "ADD {name} {name}"] {
      dig.order(line)
    }
  }

  dig.order("CLOSE a")
  [(_, cut)] = cuts_with_closed(dig.quarry, "b")[..] else return
  touching = 1 - cut.to_int_clamped(-2_000, 2_000)
  for trench in touching - 2..=touching + 4 { dig.order("SET trench {trench}") }
}

// A full inspection would leave time for far fewer breaks, so this one isn't a Dig.
test "the two sides of any break can both be closed before either is lifted" (seed: u64) {
  var rng = random.new(seed)
  for _ in 0..10 {
    var quarry = quarry_after(["SET limit 1000000", "OPEN left", "OPEN right"])
    outline = random_outline(edit rng, Point { x: 0, y: 0 }, [8, 60, 1_500][rng.below(3)])
    if ask(edit quarry, "BONE b 100 200 {outline}").starts_with("ERR") { continue }

    // Where the bone's sides are too flat, one jacket takes in both pieces.
    planning = [random_break(edit rng, quarry.all_pieces()[0]), "ADD left b/1", "ADD right b/2"]
    if planning.any(line => ask(edit quarry, line).starts_with("ERR")) { continue }

    printed = ask(edit quarry, "CLOSE left")
    give(edit quarry, ["CLOSE right"])
    expect printed.starts_with("OK") and ask(edit quarry, "MAP left") == printed
  }
}

test "a bone keeps its shape however it's broken" (seed: u64) {
  var rng = random.new(seed), quarry = Quarry()
  outline = random_outline(edit rng, Point { x: 0, y: 0 }, [8, 60, 1_500, 900_000][rng.below(4)])
  if ask(edit quarry, "BONE b 100 200 {outline}").starts_with("ERR") { return }

  for _ in 0..80 {
    piece = rng.choice(quarry.all_pieces()) else panic("the bone is mapped")
    _ = ask(edit quarry, random_break(edit rng, piece))
  }

  inspect_pieces(points(outline), quarry.all_pieces())
}
