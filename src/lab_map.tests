import ./blocks { Contents }
import ./fixtures {
  bare_femur, broken_femur, femur_and_rib, lift_first, map_femur, map_tooth_by_break,
}
import ./helpers { ask, give, piece, quarry_after, slab }
import ./parameters { Parameters }
import ./quarry { Quarry }

fn map_of(bones: [Piece]) -> Text {
  var contents = Contents(bones[0], Parameters {})
  for bone in bones[1..] { contents.add(bone) }
  draw(contents.draw_block(), bones, Set())
}

test "closing a jacket prints its map, and MAP prints it again" {
  var quarry =
    quarry_after(femur_and_rib[..] + ["BREAK femur 800,0 800,300", "OPEN j1", "ADD j1 femur/1"])
  printed = ask(edit quarry, "CLOSE j1")
  expect printed == """
    OK j1 closed, 2 pieces, 330 kg, within the 400 kg limit
    block x -50..800 y -50..550 depth 50..350
    seen from above, north is up; a column is 15 mm, a row 30 mm
                        ###############
                 #######....BBBBB......#########
           ######.....BBBBBBBBBBBBBBBBBBBB......###
          #.....BBBBBBBBBBBBBBBBBBBBBBBBBBBBBBBBB..##
        ##...BBBBBBBBBBBBB...........BBBBBBBBBBB.....##
       #.....BBBBB.............................B.......##
      #.................................................##
    ##....................................................##
    #.......................................................#
    #..AAAAAAAAA............................................!
    #..AAAAAAAAAAAAAAAAA....................................!
    #..AAAAAAAAAAAAAAAAAAAAAAAAAAAAAAAAAAAAAAAAAAAAAAAAAAAAAA
    #..AAAAAAAAAAAAAAAAAAAAAAAAAAAAAAAAAAAAAAAAAAAAAAAAAAAAAA
    #..AAAAAAAAAAAAAAAAAAAAAAAAAAAAAAAAAAAAAAAAAAAAAAAAAAAAAA
    #..AAAAAAAAAAAAAAAAAAAAAAAAAAAAAAAAAAAAAAAAAAAAAAAAAAAAAA
    #..AAAAAAAAAAAAAAAAAAAAAAAAAAAAAAAAAAAAAAAAAAAAAAAAAAAAAA
    #..AAAAAAAAAAAAAAAAAAAAAAAAAAAAAAAAAAAAAAAAAAAAAAAAAAAAAA
    #..AAAAAAAAAAAA.........................................!
    #..AAA.........................#########################!
    #...###########################
     ###
    # plaster   . rock   ! split at a break, bone right under the plaster
    A  femur/1  x 0..800 y 0..280     50..250 mm below the top
    B  rib      x 90..610 y 380..500  100..140 mm below the top
    femur/1 is broken along 800,0 800,300
    block corners -50,-21 -21,-50 2,-50 800,10 800,297 645,476 635,486 356,550 342,550 63,464 51,452 -50,295
    """

  give(edit quarry, ["SET margin 80", "BREAK femur/2 1200,0 1200,300"])

  expect ask(edit quarry, "MAP j1") == printed
}

test "a tiny bone shows on top of a broad one, and is listed as hidden under it" {
  ilium = slab("ilium", 0, 0, 3_000, 3_000)
  above = map_of([ilium, piece("tooth", "900,900 902,900 901,903", 90, 95)])
  expect above.contains("ABA") and not above.contains("hidden")

  below = map_of([ilium, piece("tooth", "900,900 902,900 901,903", 310, 315)])
  expect below.contains("260..265 mm below the top  (hidden)")
}

test "a sketch of any shape fits a page, and has no empty line to end the reply early" {
  sizes = [1, 260, 1_340, 1_000_000]
  lines = map_of([slab("bone", 0, 0, each(sizes), each(sizes))]).lines().map(line => line.size)
  expect lines.size <= 36 + 5
  expect lines[2..lines.size - 3].all(size => 1 <= size <= 72)
}

test "the legend lists every piece, even when the marks run out" {
  map = map_of(List.filled_by(70, i => slab("scute-{i}", 100 * i, 0, 50, 50)))
  expect map.count("mm below the top") == 70 and map.contains("\n*  scute-69  x 6900..6950")
}

test "a map names only the breaks that its pieces touch" {
  var quarry = quarry_after([
    map_femur,
    "BREAK femur 300,0 300,200",
    "BREAK femur/2 700,0 730,200",
    "OPEN j1",
    "ADD j1 femur/4",
  ])
  expect ask(edit quarry, "MAP j1").lines().filter(line => line.contains("is broken"))
    == ["femur/4 is broken along 730,200 700,0"]
}

test "a map doesn't call a tip broken because it reaches the line of a break elsewhere" {
  var quarry = quarry_after([
    "BONE u 100 200 0,0 1000,0 1000,100 100,100 100,500 499,500 499,600 0,600",
    "BREAK u 500,0 500,100",
    "BREAK u/1 0,300 100,300",
    "OPEN j1",
    "ADD j1 u/3",
  ])
  expect ask(edit quarry, "MAP j1").lines().filter(line => line.contains("is broken"))
    == ["u/3 is broken along 0,300 100,300"]
}

// ## A broken end that may be bare

// The quarry after these lines, once one piece has left in `j1`, and with `j2` open and empty.
fn after_lifting(id: Str, lines: [Str]) -> Quarry { quarry_after(lines + lift_first(id)) }

// What a map says of its breaks.
fn breaks_on(map: Str) -> Text {
  map.lines().filter(line => line.contains("is broken") or line.contains("may be")).join("\n")
}

test "a map warns of a broken end whose rock left with the other half" {
  var quarry = quarry_after(bare_femur)
  expect ask(edit quarry, "SHOW j2")
    .starts_with("OK j2 open, 2 pieces, 262 kg, within the 400 kg limit\nblock x 750..1650 ")

  planned = ask(edit quarry, "MAP j2")
  expect breaks_on(planned) == """
    femur/2 is broken along 800,200 800,0
    femur/2 may be right under the plaster at that break
    """
  expect ask(edit quarry, "CLOSE j2") == planned.replace("j2 open", "j2 closed")
  give(edit quarry, ["LIFT j2", "UNLIFT j1"])
  expect ask(edit quarry, "MAP j2") == planned.replace("j2 open", "j2 lifted")
  expect breaks_on(ask(edit quarry, "MAP j1")) == "femur/1 is broken along 800,0 800,200"
}

test "the warning comes when a new bone keeps the block from ending at the break" {
  var quarry = after_lifting("femur/1", broken_femur)
  give(edit quarry, ["ADD j2 femur/2"])
  expect ask(edit quarry, "MAP j2").count("may be") == 0
  give(edit quarry, [map_tooth_by_break])
  expect ask(edit quarry, "MAP j2").count("may be") == 1
}

test "there's no warning where the other half is in the jacket, or the block is split off" {
  var quarry = quarry_after(broken_femur[..] + [map_tooth_by_break, "OPEN j2"])
  expect ask(edit quarry, "ADD j2 femur/2").starts_with("OK j2 open, 3 pieces")
  expect ask(edit quarry, "MAP j2").count("may be") == 0

  quarry = after_lifting(
    "femur/1",
    broken_femur[..] + [map_tooth_by_break, "BREAK femur/2 1200,0 1200,200"],
  )
  expect ask(edit quarry, "ADD j2 femur/3").starts_with("OK j2 open, 2 pieces, 138 kg")
  expect breaks_on(ask(edit quarry, "MAP j2")) == """
    femur/3 is broken along 800,200 800,0
    femur/3 may be right under the plaster at that break
    femur/3 is broken along 1200,0 1200,200
    """
}

test "a piece is warned of if only some of the bone that met it is in the jacket" {
  var quarry =
    after_lifting("femur/4", broken_femur[..] + [map_tooth_by_break, "BREAK femur/1 0,100 800,100"])
  expect ask(edit quarry, "ADD j2 femur/2").starts_with("OK j2 open, 3 pieces, 453 kg")
  expect breaks_on(ask(edit quarry, "MAP j2")) == """
    femur/2 is broken along 800,200 800,0
    femur/2 may be right under the plaster at that break
    femur/3 is broken along 800,0 800,200
    femur/3 is broken along 0,100 800,100
    femur/3 may be right under the plaster at that break
    """
}

// The map's warnings, each as the line that it follows.
fn warned_of(edit quarry: Quarry, choice: Str) -> List<Text> {
  give(edit quarry, ["ADD j2 {choice}"])
  lines = ask(edit quarry, "MAP j2").lines()
  var warned = List<Text>()
  for i, line in lines {
    if line.contains("may be") { warned.push(lines[i - 1]) }
  }

  warned
}

test "bone that has gone from further along gives no warning" {
  var quarry =
    after_lifting("femur/3", broken_femur[..] + [map_tooth_by_break, "BREAK femur/1 400,0 400,9"])
  expect warned_of(edit quarry, "femur/2 femur/4") == []
}

// The southwestern quarter has gone, and the northeastern one is `femur/5`.
test "pieces that touch at a corner didn't meet, but ones that share a millimeter did" {
  y = each(101, 100, 99)
  quarters = ["BREAK femur/1 0,100 800,100", "BREAK femur/2 0,{y} 800,{y}"]
  var quarry = after_lifting("femur/4", broken_femur[..] + quarters)
  warned = warned_of(edit quarry, "femur/3 femur/5 femur/6")
  expect warned.has("femur/5 is broken along 800,200 800,0") == (y < 100)
  expect not warned.has("femur/3 is broken along 800,0 800,200")
  expect warned.has("femur/6 is broken along 800,200 800,0")
}

test "a piece that only comes to a point at a break is warned of too" {
  wedges = ["BREAK femur/2 800,100 900,200", "BREAK femur/4 800,100 900,0"]
  var quarry = after_lifting("femur/1", broken_femur[..] + wedges + [map_tooth_by_break])
  expect warned_of(edit quarry, "femur/5 tooth").has("femur/5 is broken along 800,200 800,0")
}

test "two breaks along one line are told apart" {
  var quarry = after_lifting("u/4", [
    "BONE u 100 200 0,0 1000,0 1000,100 100,100 100,500 1000,500 1000,600 0,600",
    "BREAK u 0,300 100,300",
    "BREAK u/1 500,0 500,100",
    "BREAK u/2 500,0 500,100",
  ])
  expect warned_of(edit quarry, "u/3 u/5 u/6") == ["u/3 is broken along 500,0 500,100"]
}

// The western piece's side runs on along the break's line, so it has no corner at the crack's
// northern end. That's where the piece that has gone met it.
test "a break is measured along a piece's side, and not only at its corners" {
  var quarry = after_lifting("l/3", [
    "BONE l 100 200 0,0 1000,0 1000,200 500,200 500,600 0,600",
    "BREAK l 500,0 500,100",
    "BREAK l/2 500,100 1000,100",
  ])
  expect warned_of(edit quarry, "l/1 l/4").has("l/1 is broken along 500,0 500,100")
}
