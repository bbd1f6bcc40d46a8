import ./helpers { ask, femur_jacket, quarry_after }

// ## One line

test "one line gets its row, with the points that were given and its own left side first" {
  var quarry = quarry_after(femur_jacket)
  expect ask(edit quarry, "SEAMS j1 660,0 660,300")
    == "OK 1 seam\n660,0 660,300  288 kg + 257 kg  breaks femur"
  expect ask(edit quarry, "SEAMS j1 660,300 660,0")
    == "OK 1 seam\n660,300 660,0  257 kg + 288 kg  breaks femur"
  expect ask(edit quarry, "SEAMS j1 659,0 659,300")
    == "ERR conflict rib would lose its margin at that line"
}

test "a line can be tried whatever the other jackets are called" {
  var quarry = quarry_after(femur_jacket[..] + ["OPEN 0", "OPEN 1"])
  expect ask(edit quarry, "SEAMS j1 660,0 660,300").starts_with("OK 1 seam")
}
