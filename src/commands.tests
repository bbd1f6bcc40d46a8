import ./helpers { ask, quarry_after }

const map_femur = "BONE femur 100 300 0,0 1000,0 1000,200 0,200"

// ## Mapping

test "mapped bones are listed by name, whatever case they were typed in" {
  var quarry = quarry_after(["bone Rib-1 -20 40 -5,0 90,10 40,70", map_femur])
  expect ask(edit quarry, "BONES") == """
    OK 2 pieces
    femur  x 0..1000 y 0..200  depth 100..300
    rib-1  x -5..90 y 0..70    depth -20..40
    """
  expect ask(edit quarry, "OUTLINE RIB-1") == "OK 1 piece\nrib-1  -5,0 90,10 40,70"
  expect ask(edit quarry, "OUTLINE rib") == "ERR missing rib isn't mapped"
}

test "a malformed bone is refused" {
  var quarry = Quarry()
  arguments = each(
    "a/1 0 9 0,0 9,0 0,9",
    "a 9 9 0,0 9,0 0,9",
    "a 0 9 0,0 9,0",
    "a 0 9 0,0 9,0 0;9",
    "a 0 9 0,0 9,0 0,1000001",
    "a 0 9 0,0 9,9 9,0 0,20",
    "a 0 9 {List.filled_by(65, i => "{i},{i * i}").join(" ")}",
  )
  expect ask(edit quarry, "BONE {arguments}").starts_with("ERR bad")
}

test "a command with the wrong arguments gets its usage, and HELP lists them all" {
  var quarry = Quarry()
  expect ask(edit quarry, "OUTLINE") == "ERR bad usage: OUTLINE bone"
  expect ask(edit quarry, "DIG") == "ERR unknown no such command; try HELP"
  expect ask(edit quarry, "HELP").contains("\nOUTLINE bone ")
}
