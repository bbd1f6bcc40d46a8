import ./helpers { points }

test "an outline may be concave, and may run either way round" {
  hook = points("0,0 30,0 30,30 20,30 20,10 0,10")
  expect from_corners(hook) == hook
  expect from_corners(hook.reversed()) is not none
  expect from_corners(points("0,0 10,0 20,0 30,0 30,30")) is not none
}

test "an outline that's flat, crosses itself or doubles back is refused" {
  corners = each(
    "0,0 5,5",
    "0,0 5,5 9,9",
    "0,0 20,10 20,0 0,30",
    "0,0 20,0 10,0 10,10",
    "0,0 10,0 10,0 10,10",
    "0,0 20,0 20,20 10,0 0,20",
  )
  expect from_corners(points(corners)) is none
}

fn part_left_of(outline: Str, line: Str) -> Outline? {
  ends = points(line)
  kept = try part_within(convex.edges_of(points(outline)), convex.left_of(ends[0], ends[1]))
  from_corners(convex.corners_of(kept))
}

test "a break may pass through corners, or carry on from an edge" {
  expect part_left_of("0,0 9,0 9,9 0,9", "0,0 9,9") == points("0,0 9,9 0,9")

  hook = "0,0 30,0 30,30 20,30 20,10 0,10"
  expect part_left_of(hook, "0,10 1,10") == points("30,10 30,30 20,30 20,10")
  expect part_left_of(hook, "1,10 0,10") == points("0,0 30,0 30,10 0,10")
}

test "a line that misses a bone, grazes it or crosses it twice doesn't part it" {
  horseshoe = "0,0 30,0 30,30 20,30 20,10 10,10 10,30 0,30"
  expect part_left_of(horseshoe, each("0,-5 1,-5", "0,0 1,0", "0,20 30,21", "30,21 0,20")) is none
}

fn cut_along(outline: Str, line: Str) -> Text {
  ends = points(line)
  (first, last) = ends_of_cut(convex.edges_of(points(outline)), convex.left_of(ends[0], ends[1]))
  geometry.list_points([first, last].sorted_by(end => (end.x, end.y)))
}

test "a cut ends where the line leaves the bone, however it was drawn" {
  expect cut_along("0,0 9,0 9,9 0,9", each("4,-50 4,-49", "4,3 4,2")) == "4,0 4,9"
  expect cut_along("0,0 9,0 9,9 0,9", each("0,0 1,1", "1,1 0,0")) == "0,0 9,9"
}

test "a cut leaves out an edge that it carries on from, and a tip that grazes its line" {
  hook = "0,0 30,0 30,30 20,30 20,10 0,10"
  expect cut_along(hook, each("0,10 1,10", "1,10 0,10")) == "20,10 30,10"

  horseshoe = "0,0 90,0 90,10 10,10 10,50 50,50 50,60 0,60"
  expect cut_along(horseshoe, each("50,0 50,1", "50,1 50,0")) == "50,0 50,10"
}
