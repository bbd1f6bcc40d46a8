import ./helpers { points }

type Small = Int where -12 <= it <= 12

fn sides_of(polygon: [Point]) -> List<HalfPlane> {
  List.filled_by(
    polygon.size,
    i => enclose([polygon[i]], right_of(polygon[i], geometry.corner_after(polygon, i))),
  )
}

fn touches_square(edge: Str) -> Bool {
  ends = points(edge)
  touches_edge(sides_of(points("0,0 10,0 10,10 0,10")), ends[0], ends[1])
}

test "an edge touches a region that it crosses, grazes or lies in" {
  expect touches_square(each("-5,5 15,5", "5,15 15,5", "2,2 3,3", "10,-5 10,50"))
}

test "an edge that passes just outside a corner doesn't touch" {
  expect not touches_square(each("5,16 15,5", "11,0 11,10", "-999979,1000000 1000000,-999979"))
}

test "widening a slanted line rounds outward" {
  expect enclose(points("0,0"), Direction { x: 3, y: 4 }).widened(10).limit == 50
  expect enclose(points("0,0"), Direction { x: 1, y: 1 }).widened(10).limit == 15
}

fn clipped(polygon: Str, side: HalfPlane) -> List<Point> {
  corners_of(clip(edges_of(points(polygon)), side))
}

test "clipping adds a corner where an edge crosses the line" {
  side = HalfPlane { outward: Direction { x: 1, y: 0 }, limit: 4 }
  expect clipped("0,0 10,0 0,11", side) == points("0,0 4,0 4,7 0,11")
  expect clipped("0,0 4,0 9,5 4,9", side) == points("0,0 4,0 4,9")
}

test "a hull holds every point, and its corners are among them" (pairs: List<(Small, Small)>) {
  cloud = points("0,0 1,0 0,1") + pairs.map(((x, y)) => Point { x, y })
  corners = hull(cloud)
  expect corners.size >= 3 and corners.all(corner => cloud.has(corner))
  expect sides_of(corners).all(side => cloud.all(point => side.excess(point) <= 0))
}
