import ./fixtures {
  broken_femur, close_ja, ja_closed, jacket_a_and_b, lift_ja, map_a, map_b, map_femur,
  map_long_femur, map_rib, map_tooth_past_rib, rib_jacket, two_open_jackets,
}
import ./helpers { ask, give, quarry_after, rectangle }

// ## Mapping

test "a new quarry has no bones or jackets, and a new jacket has no map" {
  var quarry = Quarry()
  expect ask(edit quarry, "BONES") == "OK 0 pieces"
  expect ask(edit quarry, "JACKETS") == "OK 0 jackets"
  expect ask(edit quarry, "OPEN j") == "OK j open, empty"
  expect ask(edit quarry, "MAP j") == "OK j open, empty"
}

test "mapped bones are listed by name, whatever case they were typed in" {
  var quarry = quarry_after(["bone Rib-1 -20 40 -5,0 90,10 40,70", map_femur])
  expect ask(edit quarry, "BONES") == """
    OK 2 pieces
    femur  x 0..1000 y 0..200  depth 100..300
    rib-1  x -5..90 y 0..70    depth -20..40
    """
  expect ask(edit quarry, "OUTLINE RIB-1") == "OK 1 piece\nrib-1  -5,0 90,10 40,70"
  expect ask(edit quarry, "OUTLINE rib") == "ERR missing rib isn't mapped"
}

test "a malformed bone is refused" {
  var quarry = Quarry()
  arguments = each(
    "a/1 0 9 0,0 9,0 0,9",
    "a 9 9 0,0 9,0 0,9",
    "a 0 9 0,0 9,0",
    "a 0 9 0,0 9,0 0;9",
    "a 0 9 0,0 9,0 0,1000001",
    "a 0 9 0,0 9,9 9,0 0,20",
    "a 0 9 {List.filled_by(65, i => "{i},{i * i}").join(" ")}",
  )
  expect ask(edit quarry, "BONE {arguments}").starts_with("ERR bad")
}

test "a command with the wrong arguments gets its usage, and HELP lists them all" {
  var quarry = Quarry()
  expect ask(edit quarry, "OUTLINE") == "ERR bad usage: OUTLINE bone"
  expect ask(edit quarry, "DIG") == "ERR unknown no such command; try HELP"
  expect ask(edit quarry, "HELP").contains("\nOUTLINE bone ")
}

// ## Planning

test "adding a bone shows which neighbors force the block to grow" {
  var quarry = quarry_after([map_femur, map_rib, map_tooth_past_rib])
  expect ask(edit quarry, "OPEN j1") == "OK j1 open, empty"
  expect ask(edit quarry, "ADD j1 femur") == """
    OK j1 open, 3 pieces, 461 kg, 61 kg over the 400 kg limit
    block x -50..1050 y -50..630 depth 50..350, trench down to 450
    femur  chosen  +264 kg  = 264 kg
    rib    pulled  +137 kg  = 401 kg  <- passes the limit
    tooth  pulled  +60 kg   = 461 kg
    """
  expect ask(edit quarry, "BONES").count("in j1") == 3
}

test "a bone that's mapped in an open jacket's trench is pulled in" {
  var quarry = quarry_after([map_femur, "OPEN j1", "ADD j1 femur femur"])
  expect ask(edit quarry, map_tooth_past_rib) == "OK mapped tooth"
  expect ask(edit quarry, map_rib).starts_with("OK mapped rib\nredrew j1 open, 3 pieces")
}

test "a piece can't be chosen for a second jacket, or pulled into one" {
  var quarry = quarry_after([
    map_femur,
    map_tooth_past_rib,
    "OPEN j1",
    "ADD j1 femur",
    "OPEN j2",
    "ADD j2 tooth",
  ])
  expect ask(edit quarry, "ADD j2 femur") == "ERR conflict femur can't be in both j2 and j1"
  expect ask(edit quarry, map_rib) == "ERR conflict tooth can't be in both j2 and j1"

  expect ask(edit quarry, "BONE claw 150 170 500,-400 540,-400 520,-380") == "OK mapped claw"
  expect ask(edit quarry, "ADD j2 claw")
    == "ERR conflict the trench of j2 would cut femur, which j1 needs"
}

test "a name that's unknown or in use is refused" {
  var quarry = quarry_after([map_femur, "OPEN j1"])
  expect ask(edit quarry, "OPEN j1") == "ERR exists there's already a jacket j1"
  expect ask(edit quarry, "ADD j2 femur") == "ERR missing there's no jacket j2"
  expect ask(edit quarry, "ADD j1 rib") == "ERR missing rib isn't mapped"
  expect ask(edit quarry, "ADD j1 femur/1")
    == "ERR missing femur/1 isn't a piece; that bone is femur"
  expect ask(edit quarry, "ADD j1 femur/0").starts_with("ERR bad")
}

test "a name has 32 letters at most" {
  var quarry = Quarry()
  longest = "j".repeat(32)
  expect ask(edit quarry, "OPEN {longest}") == "OK {longest} open, empty"
  expect ask(edit quarry, "OPEN {longest}j")
    == "ERR bad a name is 1 to 32 of a-z, 0-9, '-', '_' and '.'"
}

// ## Closing

fn closed_femur() -> Quarry {
  quarry_after([map_femur, "OPEN j1", "ADD j1 femur", "CLOSE j1"])
}

test "a jacket that's empty or too heavy can't be closed or lifted" {
  var quarry = quarry_after([map_femur, map_rib, "OPEN j1"])
  expect ask(edit quarry, "CLOSE j1") == "ERR state j1 is empty"
  expect ask(edit quarry, "ADD j1 femur").starts_with("OK j1 open, 2 pieces, 401 kg, 1 kg over")
  expect ask(edit quarry, "CLOSE j1") == "ERR heavy j1 is 401 kg, and the limit is 400 kg"
  expect ask(edit quarry, "LIFT j1") == "ERR state j1 is open, not closed"
}

test "a closed jacket takes nothing more, chosen or pulled" {
  var quarry = closed_femur()
  expect ask(edit quarry, map_tooth_past_rib) == "OK mapped tooth"
  expect ask(edit quarry, each("ADD j1 tooth", "CLOSE j1")) == "ERR frozen j1 is closed"
  expect ask(edit quarry, map_rib)
    == "ERR frozen rib would be within the trench of j1, which is closed"
}

test "a bone under a closed jacket can be jacketed once that's lifted" {
  var quarry = closed_femur()
  expect ask(edit quarry, "BONE skull 600 700 0,0 400,0 200,300") == "OK mapped skull"
  expect ask(edit quarry, "OPEN j2") == "OK j2 open, empty"
  expect ask(edit quarry, "ADD j2 skull")
    == "ERR conflict the trench of j2 would cut femur, which j1 needs"

  expect ask(edit quarry, "LIFT j1") == "OK j1 lifted, 1 piece, 264 kg, within the 400 kg limit"
  expect ask(edit quarry, "ADD j2 skull").starts_with("OK j2 open, 1 piece,")
  expect ask(edit quarry, "ADD j2 femur") == "ERR conflict femur can't be in both j2 and j1"
  expect ask(edit quarry, "JACKETS").lines().map(line => line.cut(',').0)
    == ["OK 2 jackets", "j1 lifted", "j2 open"]
}

// ## Second thoughts

test "dropping a bone lets go of what it pulled in, but one that's in the trench stays" {
  var quarry = quarry_after([map_femur, map_rib, "OPEN j1", "ADD j1 femur rib"])
  expect ask(edit quarry, "DROP j1 rib").contains("\nrib    pulled")
  expect ask(edit quarry, "DROP j1 rib") == "ERR state rib wasn't chosen for j1"
  expect ask(edit quarry, "DROP j1 femur") == "OK j1 open, empty"
}

test "a bone's name drops whichever of its pieces were chosen" {
  var quarry = quarry_after([map_long_femur, "BREAK femur 400,0 400,200", "OPEN j1"])
  expect ask(edit quarry, "ADD j1 femur/1").starts_with("OK j1 open, 1 piece, 111 kg,")
  expect ask(edit quarry, "DROP j1 femur") == "OK j1 open, empty"
  expect ask(edit quarry, "DROP j1 femur") == "ERR state femur wasn't chosen for j1"
}

test "erasing a broken bone empties each of its jackets, and its pieces are numbered afresh" {
  var quarry =
    quarry_after(broken_femur[..] + ["OPEN j1", "ADD j1 femur/1", "OPEN j2", "ADD j2 femur/2"])
  expect ask(edit quarry, "ERASE femur")
    == "OK erased femur\nredrew j1 open, empty\nredrew j2 open, empty"
  expect ask(edit quarry, map_long_femur) == "OK mapped femur"
  expect ask(edit quarry, "BREAK femur 400,0 400,200") == """
    OK 2 pieces
    femur/1  0,0 400,0 400,200 0,200
    femur/2  400,0 1600,0 1600,200 400,200
    """
}

test "erasing a bone shrinks its jacket, and discarding the jacket frees the rest" {
  var quarry = quarry_after([map_femur, map_rib, map_tooth_past_rib, "OPEN j1", "ADD j1 femur rib"])
  expect ask(edit quarry, "ERASE rib")
    == "OK erased rib\nredrew j1 open, 1 piece, 264 kg, within the 400 kg limit"
  expect ask(edit quarry, "DISCARD j1") == "OK discarded j1"
  expect not ask(edit quarry, "BONES").contains("j1")
}

test "nothing can be taken out of a closed or lifted jacket" {
  var quarry = closed_femur()
  line = each("DROP j1 femur", "ERASE femur", "DISCARD j1")
  expect ask(edit quarry, line) == "ERR frozen j1 is closed"
  give(edit quarry, ["LIFT j1"])
  expect ask(edit quarry, line) == "ERR frozen j1 is lifted"
}

// ## Settings

test "SETTINGS lists each setting with its default and its meaning" {
  var quarry = Quarry()
  expect ask(edit quarry, "SETTINGS") == """
    OK settings
    margin    50    mm of rock left around each bone
    trench    150   mm of trench around the block
    undercut  100   mm that the trench goes below the block
    density   2300  kg per cubic meter of rock and bone
    plaster   25    kg per square meter of wrapping
    limit     400   kg that the crew can lift
    """
}

test "an unknown setting is refused, and the undercut and the plaster may be 0, but not the margin" {
  var quarry = Quarry()
  expect ask(edit quarry, "SET colour 1") == "ERR bad no such setting; try SETTINGS"
  expect ask(edit quarry, "SET margin 0") == "ERR bad the margin is a whole number from 1 to 1000"
  expect ask(edit quarry, "SET undercut 0") == "OK undercut 0"
  expect ask(edit quarry, "SET plaster 0") == "OK plaster 0"
}

test "a deeper undercut pulls in a lower bone, which is reweighed with the rest and then let go" {
  var quarry = quarry_after([map_a, "BONE low 351 400 0,0 600,0 600,100 0,100", "OPEN j"])
  expect ask(edit quarry, "ADD j a").starts_with("OK j open, 1 piece, 80 kg,")
  expect ask(edit quarry, "SET undercut 101")
    == "OK undercut 101\nredrew j open, 2 pieces, 153 kg, within the 400 kg limit"

  give(edit quarry, ["SET limit 160", "SET density 4000"])

  expect ask(edit quarry, "SHOW j") == """
    OK j open, 2 pieces, 247 kg, 87 kg over the 160 kg limit
    block x -50..650 y -50..150 depth 50..450, trench down to 551
    a    chosen  +127 kg  = 127 kg
    low  pulled  +120 kg  = 247 kg  <- passes the limit
    """
  expect ask(edit quarry, "SET undercut 100")
    == "OK undercut 100\nredrew j open, 1 piece, 127 kg, within the 160 kg limit"
}

test "a trench isn't widened if two jackets would then need the same piece" {
  var quarry = quarry_after(two_open_jackets)
  expect ask(edit quarry, "SET trench 151") == "ERR conflict b can't be in both jb and ja"
  expect ask(edit quarry, "SETTINGS").contains("\ntrench    150 ")
}

test "a new density reweighs a jacket that waits, and not the closed one that it waits for" {
  var quarry = quarry_after(two_open_jackets)
  give(edit quarry, ["CLOSE ja"])
  expect ask(edit quarry, "SET density 2400")
    == "OK density 2400\nredrew jb open, 1 piece, 83 kg, within the 400 kg limit"
  expect ask(edit quarry, "SHOW ja").starts_with("{ja_closed}\n")
  expect ask(edit quarry, "SHOW jb").ends_with("\nwaits for ja to be lifted")
}

test "a setting applies to open jackets, and not to closed ones" {
  var quarry = quarry_after([map_femur, map_rib, "OPEN j1", "ADD j1 femur"])
  expect ask(edit quarry, "SET trench 99")
    == "OK trench 99\nredrew j1 open, 1 piece, 264 kg, within the 400 kg limit"
  give(edit quarry, ["SET limit 264"])
  expect ask(edit quarry, "CLOSE j1").starts_with("OK j1 closed")

  as_closed = ask(edit quarry, "SHOW j1")
  expect ask(edit quarry, "SET limit 100") == "OK limit 100"
  expect ask(edit quarry, "SET margin 500") == "OK margin 500"
  expect ask(edit quarry, "SHOW j1") == as_closed
}

test "a new limit, or a setting's own value, leaves a jacket as it was" {
  var quarry = quarry_after(rib_jacket)
  shown = ask(edit quarry, "SHOW j1")
  setting =
    each("limit 400", "margin 50", "trench 150", "undercut 100", "density 2300", "plaster 25")
  expect ask(edit quarry, "SET {setting}")
    == "OK {setting}\nredrew j1 open, 3 pieces, 135 kg, within the 400 kg limit"
  expect ask(edit quarry, "SHOW j1") == shown

  give(edit quarry, ["SET limit 200"])
  expect ask(edit quarry, "CLOSE j1").starts_with("OK j1 closed, 3 pieces, 135 kg")
}

test "a new margin draws a jacket afresh, and may pull in more" {
  var quarry = quarry_after(rib_jacket)
  expect ask(edit quarry, "SET margin 60")
    == "OK margin 60\nredrew j1 open, 5 pieces, 308 kg, within the 400 kg limit"
}

test "a new density or plaster reweighs each row, and meets no conflict" {
  var quarry = quarry_after(rib_jacket[..] + ["OPEN empty", "OPEN j2", "ADD j2 rib/2 c"])
  give(edit quarry, ["SET limit 500"])
  expect ask(edit quarry, "SET density 2400") == """
    OK density 2400
    redrew j1 open, 3 pieces, 140 kg, within the 500 kg limit
    redrew j2 open, 2 pieces, 140 kg, within the 500 kg limit
    """
  expect ask(edit quarry, "SHOW j1").lines()[2..].join("\n") == """
    a      chosen  +53 kg  = 53 kg
    b      pulled  +48 kg  = 101 kg
    rib/1  pulled  +39 kg  = 140 kg
    """

  expect ask(edit quarry, "SET plaster 30").count("145 kg") == 2
  expect quarry.jacket("j1").members().map(member => member.added_kilograms) == [55, 50, 40]
}

test "each setting is kept under its own name, within its range" {
  var quarry = Quarry()
  name = each("margin", "trench", "undercut", "density", "plaster", "limit")
  expect ask(edit quarry, "SET {name} 777") == "OK {name} 777"
  expect ask(edit quarry, "SET {name} {each(-1, 1_000_001)}").starts_with("ERR bad")

  listing = ask(edit quarry, "SETTINGS")
  expect listing.lines().filter(line => line.contains("777")).map(line => line.cut(' ').0) == [name]
}

// ## Breaks

test "a break numbers its two pieces, and a piece can be broken again" {
  var quarry = quarry_after([map_femur, "BREAK femur 400,0 400,200"])
  expect ask(edit quarry, "BREAK femur/2 700,0 701,3") == """
    OK 3 pieces
    femur/1  0,0 400,0 400,200 0,200
    femur/3  400,0 700,0 767,200 400,200
    femur/4  700,0 1000,0 1000,200 767,200
    """
  expect ask(edit quarry, "BREAK femur/1 {each("500,0 500,9", "400,0 400,9", "5,5 5,5")}")
    .starts_with("ERR bad")
  expect ask(edit quarry, map_femur) == "ERR exists femur is already mapped"
}

test "a bone that's broken in an open jacket stays in it, and one in a closed jacket can't be" {
  var quarry = quarry_after([map_femur, "OPEN j1", "ADD j1 femur", "BREAK femur 400,0 400,200"])
  expect ask(edit quarry, "SHOW j1").count("chosen") == 2
  expect ask(edit quarry, "CLOSE j1").starts_with("OK j1 closed, 2 pieces, 264 kg")
  expect ask(edit quarry, "BREAK femur/1 200,0 200,200") == "ERR frozen j1 is closed"
}

test "a bone has at most 64 pieces" {
  var quarry = quarry_after([map_femur, "BREAK femur 10,0 10,1"])
  for i in 2..64 {
    give(edit quarry, ["BREAK femur/{2 * i - 2} {10 * i},0 {10 * i},1"])
  }

  expect ask(edit quarry, "BREAK femur/126 900,0 900,1") == "ERR full a bone has at most 64 pieces"
}

test "a bone that's too heavy comes out in two jackets that meet at a slanted break" {
  var quarry = quarry_after([map_femur, "SET limit 150", "OPEN west", "ADD west femur"])
  expect ask(edit quarry, "CLOSE west").starts_with("ERR heavy")
  give(edit quarry, ["BREAK femur 470,0 473,11", "DROP west femur/2", "CLOSE west", "OPEN east"])

  expect ask(edit quarry, "BREAK femur/2 470,0 473,11").starts_with("ERR bad")
  expect ask(edit quarry, "ADD east femur/2").starts_with("OK east open, 1 piece")
  expect ask(edit quarry, "CLOSE east").starts_with("OK east closed")
}

// Its short arm ends at `tip`, well to the north of the break in its long arm at x = 500.
fn broken_horseshoe(tip: Int) -> Quarry {
  quarry_after([
    "BONE u 100 200 0,0 1000,0 1000,100 100,100 100,500 {tip},500 {tip},600 0,600",
    "BREAK u 500,0 500,100",
    "OPEN j",
  ])
}

test "an unbroken tip keeps its margin across the line of a break that its piece doesn't touch" {
  tip = each(451, 495, 499, 500)
  var quarry = broken_horseshoe(tip)
  give(edit quarry, ["BREAK u/1 0,300 100,300"])
  expect ask(edit quarry, "ADD j u/3").contains("\nblock x -50..{tip + 50} y 300..650 ")
}

test "a piece isn't split off at its own break if that would take an unbroken tip's margin" {
  var clear = broken_horseshoe(450)
  expect ask(edit clear, "ADD j u/1").contains("\nblock x -50..500 ")

  var tight = broken_horseshoe(each(451, 495, 499, 500))
  expect ask(edit tight, "ADD j u/1").contains("\nu/2  pulled")
  give(edit tight, ["BREAK u/1 0,300 100,300"])
  expect ask(edit tight, "DROP j u/3").contains("\nblock x -50..500 y -50..300 ")
}

test "a block still ends at a break that's very slanted, or has another just behind it" {
  var quarry = quarry_after([map_femur, "BREAK femur 100,0 900,200", "OPEN j", "ADD j femur/1"])
  expect ask(edit quarry, "SHOW j").starts_with("OK j open, 1 piece")

  quarry = quarry_after([map_femur, "BREAK femur 400,0 400,200", "OPEN j", "ADD j femur/1"])
  expect ask(edit quarry, "BREAK femur/1 390,0 390,200").contains("redrew j open, 2 pieces")
  expect ask(edit quarry, "SHOW j").contains("\nblock x -50..400 ")
}

test "a far piece can be broken again and again beside a closed jacket" {
  var quarry = quarry_after([
    "BONE slab 100 101 0,0 2000,0 2000,477 0,477",
    "BREAK slab 0,0 2000,477",
    "OPEN j",
    "ADD j slab/1",
    "CLOSE j",
    "BREAK slab/2 1239,0 1239,1",
    "BREAK slab/3 810,0 810,1",
    "BREAK slab/6 972,0 972,1",
    "BREAK slab/7 916,0 916,1",
    "BREAK slab/10 940,0 940,1",
  ])
  expect ask(edit quarry, "BREAK slab/11 930,0 930,1")
    .contains("\nslab/13  916,0 930,0 930,222 916,218\n")
}

test "a tip that touches a closed jacket's trench can't be parted from the break that excuses it" {
  var quarry = broken_horseshoe(500)
  give(edit quarry, ["SET trench 500", "ADD j u/2", "CLOSE j"])

  expect ask(edit quarry, "BREAK u/1 0,300 100,300")
    == "ERR frozen u/3 would be within the trench of j, which is closed"
}

// The rib's northern side rises so gently that no one slice takes it up by half a millimeter.
test "a trench still finds the side of a bone that has been broken many times" {
  var quarry = quarry_after([
    "BONE rib 100 200 0,0 2000,0 2000,116 0,100",
    "BONE tooth 100 200 1000,305 1100,305 1050,350",
    "BREAK rib 30,0 30,1",
    "OPEN j",
  ])
  for i in 2..=35 {
    give(edit quarry, ["BREAK rib/{2 * i - 2} {30 * i},0 {30 * i},1"])
  }

  expect ask(edit quarry, "ADD j tooth").contains("\nrib/70 ")
  expect ask(edit quarry, "OUTLINE rib").ends_with("1050,0 2000,0 2000,116 1050,108")
}

// The break goes square across its 40 mm stem, and its 2 m crossbar is 1 or 2 mm short of the line.
test "a side that runs on beside a break's line keeps its margin, even if it slopes a little" {
  var quarry = quarry_after([
    "BONE t 100 200 0,-1000 98,-1000 99,-20 500,-20 500,20 99,20 98,1000 0,1000",
    "BREAK t 100,0 100,1",
    "OPEN j",
  ])
  expect ask(edit quarry, "ADD j t/1").contains("\nt/2  pulled")
}

test "a block ends at a break that meets the bone's sides at 1 in 5, and at none that's flatter" {
  var steep = quarry_after([map_femur, "BREAK femur 0,100 500,200", "OPEN j"])
  expect ask(edit steep, "ADD j femur/2").starts_with("OK j open, 1 piece")

  var flat = quarry_after([map_femur, "BREAK femur 0,100 501,200", "OPEN j"])
  expect ask(edit flat, "ADD j femur/2").contains("\nfemur/1  pulled")
}

test "a neighbor that's broken three times still gives up only its nearest piece" {
  var quarry = quarry_after([
    "BONE skull 0 100 0,0 100,0 100,100 0,100",
    "BONE rib 0 100 -37,67 -621,-69 -614,-98 -30,38",
    "BREAK rib -194,31 -201,-2",
    "BREAK rib/2 -228,23 -219,-6",
    "BREAK rib/1 -167,37 -173,5",
    "OPEN j",
  ])
  expect ask(edit quarry, "ADD j skull").starts_with("OK j open, 2 pieces, 35 kg")
}

// The trench around `a` reaches both neighbors, but misses the western one once `d/2` has joined.
// That one lies across the line of the break in `d`. Their names mustn't decide which goes first.
test "a neighbor that would spoil another's break is pulled in last, and may then be left" {
  west = each("c", "e")
  var quarry = quarry_after([
    "BONE a 100 200 0,0 200,0 200,200 0,200",
    "BONE {west} 100 200 -250,250 -200,250 -200,950 -250,950",
    "BREAK {west} 0,850 100,850",
    "BONE d 100 200 150,250 200,250 200,1150 150,1150",
    "BREAK d 0,550 100,550",
    "OPEN j",
  ])
  reply = ask(edit quarry, "ADD j a")
  expect reply.starts_with("OK j open, 2 pieces, 87 kg,")
  expect reply.lines()[2..].map(line => line.cut(' ').0) == ["a", "d/2"]
}

// ## Jackets in each other's way

test "a jacket isn't closed until a closed one that its trench would cut has been lifted" {
  var quarry = quarry_after([map_b][..] + close_ja + ["OPEN jb", "ADD jb b"])
  expect ask(edit quarry, "CLOSE jb") == "ERR conflict jb waits for ja to be lifted"
  give(edit quarry, ["LIFT ja"])
  expect ask(edit quarry, "CLOSE jb").starts_with("OK jb closed, 1 piece, 80 kg")
}

test "a jacket can be planned while it waits, and says so until the other is lifted" {
  var quarry = quarry_after([map_b][..] + close_ja + ["OPEN jb"])
  planned = """
    OK jb open, 1 piece, 80 kg, within the 400 kg limit
    block x -50..650 y 251..451 depth 50..250, trench down to 350
    b  chosen  +80 kg  = 80 kg
    """
  waiting = "{planned}\nwaits for ja to be lifted"
  expect ask(edit quarry, "ADD jb b") == waiting
  expect ask(edit quarry, "SHOW jb") == waiting
  expect not ask(edit quarry, "SHOW ja").contains("waits")

  give(edit quarry, ["BONE c 100 200 0,700 50,700 0,750"])
  expect ask(edit quarry, "ADD jb c").ends_with("\nwaits for ja to be lifted")
  expect ask(edit quarry, "DROP jb c") == waiting

  give(edit quarry, ["LIFT ja"])
  expect ask(edit quarry, "SHOW jb") == planned
}

// The quarry after these lines, with `a` chosen for `ja` and `b` for `jb`.
fn jacketed_after(lines: [Str]) -> Quarry { quarry_after(lines + jacket_a_and_b) }

// Closes `ja` and `jb` in each order, and returns whether the second had to wait for the first.
fn second_waits(take quarry: Quarry) -> Bool {
  (first, second) = each(("ja", "jb"), ("jb", "ja"))
  for name in [first, second] { expect not ask(edit quarry, "SHOW {name}").contains("waits") }
  give(edit quarry, ["CLOSE {first}"])

  delay = "waits for {first} to be lifted"
  waits = ask(edit quarry, "SHOW {second}").ends_with("\n{delay}")
  reply = ask(edit quarry, "CLOSE {second}")
  expect if waits { reply == "ERR conflict {second} {delay}" } else { reply.starts_with("OK") }
  waits
}

fn map_b_at(y: Int, top: Int = 100, bottom: Int = 200) -> Text {
  "BONE b {top} {bottom} {rectangle(0, y, 600, 100)}"
}

test "a trench may touch a closed block, but not cut 3 mm of it" {
  y = each(350, 347, 346)
  expect second_waits(jacketed_after([map_a, map_b_at(y)])) == (y < 350)
}

test "two closed blocks can't hold the same rock" {
  expect second_waits(jacketed_after(["SET trench 20", map_a, map_b_at(171)]))
}

test "a deep jacket's trench cuts a shallow block, though the shallow one's stops above it" {
  expect second_waits(jacketed_after([map_a, map_b_at(301, 401, 500)]))
}

test "a closed jacket keeps its wide trench when the setting is narrowed" {
  var quarry = quarry_after(two_open_jackets)
  give(edit quarry, ["CLOSE ja", "SET trench 90"])
  expect ask(edit quarry, "CLOSE jb") == "ERR conflict jb waits for ja to be lifted"

  expect not second_waits(jacketed_after(["SET trench 90", map_a, map_b]))
}

test "a wide trench may pass over a deep closed block, but not cut 3 mm off its top" {
  top = each(400, 397)
  var quarry = jacketed_after(["SET trench 90", map_a, map_b_at(301, top, 500)])
  give(edit quarry, ["CLOSE jb", "SET trench 150"])
  expect ask(edit quarry, "CLOSE ja")
    .starts_with(if top == 400 { "OK" } else { "ERR conflict ja waits for jb" })
}

test "a trench can't be sunk through the middle of a closed block, clear of its walls and bones" {
  horseshoe = "BONE a 100 110 0,0 900,0 900,50 50,50 50,850 900,850 900,900 0,900"
  expect second_waits(jacketed_after([horseshoe, "BONE b 900 950 440,440 460,440 450,460"]))
}

test "both sides of a break can be closed before either is lifted" {
  expect not second_waits(quarry_after([
    map_long_femur,
    "BREAK femur 750,0 851,200",
    "OPEN ja",
    "ADD ja femur/1",
    "OPEN jb",
    "ADD jb femur/2",
  ]))
}

test "a refusal names every jacket in the way, unless there's another reason for it" {
  var quarry = jacketed_after([map_a, map_b, "BONE c 100 200 0,602 600,602 600,702 0,702"])
  give(edit quarry, ["OPEN jc", "ADD jc c", "CLOSE jc", "CLOSE ja"])

  expect ask(edit quarry, "CLOSE jb") == "ERR conflict jb waits for ja, jc to be lifted"
  give(edit quarry, ["SET limit 79"])
  expect ask(edit quarry, "CLOSE jb") == "ERR heavy jb is 80 kg, and the limit is 79 kg"
  give(edit quarry, ["SET limit 400", "LIFT ja"])
  expect ask(edit quarry, "CLOSE jb") == "ERR conflict jb waits for jc to be lifted"
}

// ## Taking back a LIFT

fn lifted_ja_and(lines: [Str]) -> Quarry { quarry_after(lift_ja + lines) }

test "a LIFT can be taken back, again and again" {
  var quarry = quarry_after(close_ja)
  queries = ["JACKETS", "BONES", "SHOW ja", "MAP ja"]
  before = queries.map(line => ask(edit quarry, line))
  for order in ["UNLIFT ja", "unlift JA"] {
    expect ask(edit quarry, "LIFT ja") == "OK ja lifted, 1 piece, 80 kg, within the 400 kg limit"
    expect ask(edit quarry, order) == ja_closed
    expect queries.map(line => ask(edit quarry, line)) == before
  }
}

test "only a lifted jacket can be taken back" {
  var quarry = quarry_after(close_ja[..] + ["OPEN jb"])
  expect ask(edit quarry, "UNLIFT ja") == "ERR state ja is closed, not lifted"
  expect ask(edit quarry, "UNLIFT jb") == "ERR state jb is open, not lifted"
  expect ask(edit quarry, "UNLIFT j9") == "ERR missing there's no jacket j9"
  expect ask(edit quarry, each("UNLIFT", "UNLIFT ja jb")) == "ERR bad usage: UNLIFT jacket"
}

test "HELP lists UNLIFT straight after LIFT" {
  var quarry = Quarry()
  verbs = ask(edit quarry, "HELP").lines().map(line => line.cut(' ').0).join(" ")
  expect verbs.contains(" LIFT UNLIFT ")
}

test "a jacket that's taken back is frozen as it was closed, whatever the settings are now" {
  var quarry = quarry_after(close_ja[..3])
  printed = ask(edit quarry, "CLOSE ja")
  give(edit quarry, ["LIFT ja", "SET limit 50", "SET margin 80"])

  expect ask(edit quarry, "UNLIFT ja") == ja_closed
  expect ask(edit quarry, "MAP ja") == printed
  expect ask(edit quarry, each("DISCARD ja", "DROP ja a", "ERASE a")) == "ERR frozen ja is closed"
}

test "an open jacket waits again for one that's taken back" {
  var quarry = quarry_after(close_ja[..] + [map_b, "OPEN jb", "ADD jb b"])
  expect ask(edit quarry, "SHOW jb").ends_with("\nwaits for ja to be lifted")
  give(edit quarry, ["LIFT ja"])
  expect not ask(edit quarry, "SHOW jb").contains("waits")
  expect ask(edit quarry, "UNLIFT ja") == ja_closed
  expect ask(edit quarry, "SHOW jb").ends_with("\nwaits for ja to be lifted")
}

test "both halves of a split can be taken back, in either order" {
  var quarry = quarry_after([
    "BONE long 100 300 0,0 2000,0 2000,200 0,200",
    "OPEN j1",
    "ADD j1 long",
    "SPLIT j1 1000,0 1000,200 j2",
    "CLOSE j1",
    "CLOSE j2",
    "LIFT j1",
    "LIFT j2",
  ])
  for name in each(["j1", "j2"], ["j2", "j1"]) {
    expect ask(edit quarry, "UNLIFT {name}")
      == "OK {name} closed, 1 piece, 253 kg, within the 400 kg limit"
  }
}

test "a jacket isn't taken back while a bone is mapped in the trench that it was closed with" {
  var quarry = lifted_ja_and(["SET trench 10", "BONE b 100 200 {rectangle(0, 300, 600, 100)}"])
  expect ask(edit quarry, "UNLIFT ja") == "ERR conflict the trench of ja would cut b"
  give(edit quarry, ["OPEN jb", "ADD jb b"])
  expect ask(edit quarry, "UNLIFT ja")
    == "ERR conflict the trench of ja would cut b, which jb needs"

  give(edit quarry, each(["ERASE b", map_b], ["CLOSE jb", "LIFT jb"]))

  expect ask(edit quarry, "UNLIFT ja") == ja_closed
}

test "a jacket isn't taken back while another's trench would cut its bones" {
  var quarry = lifted_ja_and(["BONE deep 600 700 0,0 400,0 200,90", "OPEN jb", "ADD jb deep"])
  expect ask(edit quarry, "UNLIFT ja")
    == "ERR conflict the trench of jb would cut a, which ja needs"
  give(edit quarry, [each("DROP jb deep", "DISCARD jb")])
  expect ask(edit quarry, "UNLIFT ja") == ja_closed
}

test "of two jackets that clash, only one can be back in the ground" {
  var quarry = lifted_ja_and([map_b, "OPEN jb", "ADD jb b", "CLOSE jb"])
  expect ask(edit quarry, "UNLIFT ja") == "ERR conflict ja would clash with closed jb"
  give(edit quarry, ["LIFT jb"])
  expect ask(edit quarry, "UNLIFT ja") == ja_closed
  expect ask(edit quarry, "UNLIFT jb") == "ERR conflict jb would clash with closed ja"
}

test "a refused UNLIFT names every closed jacket that clashes, before any bone" {
  var quarry = lifted_ja_and([
    map_b,
    "BONE c 100 200 {rectangle(0, -301, 600, 100)}",
    "BONE tooth 100 200 780,40 790,40 790,50",
    "OPEN jc",
    "ADD jc c",
    "CLOSE jc",
    "OPEN jb",
    "ADD jb b",
    "CLOSE jb",
  ])
  expect ask(edit quarry, "UNLIFT ja") == "ERR conflict ja would clash with closed jb, jc"
  give(edit quarry, ["LIFT jb", "LIFT jc"])
  expect ask(edit quarry, "UNLIFT ja") == "ERR conflict the trench of ja would cut tooth"
}
