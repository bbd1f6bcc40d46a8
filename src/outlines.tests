import ./helpers { points }

test "an outline may be concave, and may run either way round" {
  hook = points("0,0 30,0 30,30 20,30 20,10 0,10")
  expect from_corners(hook) == hook
  expect from_corners(hook.reversed()) is not none
  expect from_corners(points("0,0 10,0 20,0 30,0 30,30")) is not none
}

test "an outline that's flat, crosses itself or doubles back is refused" {
  corners = each(
    "0,0 5,5",
    "0,0 5,5 9,9",
    "0,0 20,10 20,0 0,30",
    "0,0 20,0 10,0 10,10",
    "0,0 10,0 10,0 10,10",
    "0,0 20,0 20,20 10,0 0,20",
  )
  expect from_corners(points(corners)) is none
}
