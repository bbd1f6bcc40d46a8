import random
import ./geometry { Point }
import ./helpers { broken_at, piece, slab }
import ./lines { Line }

// Chooses the first piece, and returns the names of the plan's members.
fn members_from(ground: [Piece]) -> Text {
  grow(ground[..1], ground, Parameters {}).members.map(member => "{member.id}").join(" ")
}

test "a pulled neighbor pulls in its own neighbors, as far as the first gap" {
  ground = [
    slab("a", 0, 0, 100, 100),
    slab("apart", 901, 0, 100, 100),
    slab("c", 600, 0, 100, 100),
    slab("b", 300, 0, 100, 100),
  ]
  expect members_from(ground) == "a b c"
}

test "a neighbor that deepens the block brings the trench down to lower bones" {
  chosen = slab("a", 0, 0, 100, 100)
  under = piece("under", "0,0 100,0 0,100", 600, 700)
  steep = piece("steep", "200,0 300,0 200,100", 200, 500)
  expect members_from([chosen, under]) == "a"
  expect members_from([chosen, under, steep]) == "a steep under"
}

test "a bone between two chosen ones is pulled in, and the members account for the whole weight" {
  ground = [
    slab("west", 0, 0, 100, 100),
    slab("east", 2_000, 0, 100, 100),
    slab("mid", 1_000, 20, 50, 50),
  ]
  plan = grow(ground[..2], ground, Parameters {})
  expect plan.members[2] == Member { id: ground[2].id, role: :pulled, added_kilograms: 0 }
  expect plan.members.sum(member => member.added_kilograms) == plan.block.kilograms
}

test "a block ends at a break, and leaves the far piece in the ground" {
  (west, east) = broken_at(slab("femur", 0, 0, 1_000, 200), 400)
  expect members_from([west, east]) == "femur/1"
  expect members_from([east, west]) == "femur/2"

  plan = grow([west], [west, east], Parameters {})
  expect "{geometry.bounds_of(plan.block.corners)}" == "x -50..400 y -50..250"
}

test "a neighbor that lies across a break's line spoils it, unless it's broken there too" {
  (west, east) = broken_at(slab("femur", 0, 0, 1_000, 200), 400)
  rib = slab("rib", 300, 250, 200, 30)
  expect members_from([west, east, rib]) == "femur/1 rib femur/2"

  (rib_west, rib_east) = broken_at(rib, 400)
  expect members_from([west, east, rib_west, rib_east]) == "femur/1 rib/1"
}

test "a break isn't used if it would take another bone's margin" {
  (west, east) = broken_at(slab("femur", 0, 0, 1_000, 200), 400)
  expect members_from([west, east, slab("tooth", 330, 250, 20, 20)]) == "femur/1 tooth"
  expect members_from([west, east, slab("tooth", 331, 250, 20, 20)]) == "femur/1 tooth femur/2"
}

test "of a broken neighbor, only the nearest piece is pulled in" {
  (near, rest) = broken_at(slab("rib", 150, 0, 2_000, 30), 200)
  (middle, far) = broken_at(rest, 250, 3)
  beyond = slab("beyond", 260, 60, 20, 20)
  expect members_from([slab("a", 0, 0, 100, 100), beyond, far, middle, near]) == "a rib/1"
}

// A rib that runs east from x = 150, in pieces from west to east. Its breaks slant either way.
fn random_rib(edit rng: random.Rng) -> List<Piece> {
  var rest = slab("rib", 150, rng.between(-50, 100), 600, 30), parts = List<Piece>(), x = 150
  for i in 0..rng.between(1, 5) {
    x += rng.between(5, 60)
    south = Point { x, y: rest.bounds.south }
    north = Point { x: x + rng.between(-25, 25), y: rest.bounds.north }
    if rest.outline.any(corner => corner.x < 750 and corner.x >= min(x, north.x)) { continue }

    line = Line { from: south, to: north }
    parts.push(rest.part_left_of(line, 2 * i + 1) else panic("the line crosses it"))
    rest = rest.part_left_of(line.reversed(), 2 * i + 2) else panic("the line crosses it")
  }

  parts + [rest]
}

test "a block takes no more of a broken neighbor than if its nearest pieces were chosen" (
  seed: u64,
) {
  var rng = random.new(seed)
  for _ in 0..20 {
    skull = slab("skull", 0, 0, 100, 100)
    rib = random_rib(edit rng)
    var ground = rib + [skull]
    rng.shuffle(edit ground)

    pulled = grow([skull], ground, Parameters {})
    for count in 1..rib.size {
      chosen = grow([skull] + rib[..count], ground, Parameters {})
      expect pulled.members.size <= chosen.members.size
    }
  }
}
