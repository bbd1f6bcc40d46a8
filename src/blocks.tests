import ./helpers { piece, points, slab }
import ./lines { Line }

fn block_around(bone: Piece) -> Block { Contents(bone, Parameters {}).draw_block() }

// Its trench reaches x -200..1200 and y -200..400, and goes down to 450.
fn femur_block() -> Block { block_around(slab("femur", 0, 0, 1_000, 200)) }

test "a block has the margin on every side, above and below" {
  block = femur_block()
  expect "{geometry.bounds_of(block.corners)} {block.depths}"
    == "x -50..1050 y -50..250 depth 50..350"
}

// By hand, 1.1 by 0.3 m less four corners is 0.3283 square meters, so 0.3 m of rock is 226.5 kg.
// The perimeter is 2.73 m, so the surface is 1.476 square meters, and its plaster is 36.9 kg.
expect femur_block().kilograms == 227 + 37

test "a bone's block weighs about the same whichever way it lies" {
  slanted = block_around(piece("femur", "0,0 960,280 904,472 -56,192"))
  expect (slanted.kilograms - femur_block().kilograms).abs() <= 2
}

// It's 2 m long and lies to the north-northeast. Its western side has a few more corners.
fn unevenly_traced_rib() -> Piece {
  east = List.filled_by(17, i => (120 * i, -i * (17 - i)))
  west = List.filled_by(20, i => (2_040 - 102 * i, i * (20 - i)))
  corners = (east + west).map(((along, aside)) => Point {
    x: (5 * along - 12 * aside) / 13,
    y: (12 * along + 5 * aside) / 13,
  })

  piece("rib", geometry.list_points(corners))
}

test "a block follows both sides of a bone, however finely each was traced" {
  block = block_around(unevenly_traced_rib())

  // The nearer tooth is 167 mm from the rib, and the other is 373 mm from it.
  expect block.disturbs(slab("near", 130, 1_030, 10, 10))
  expect not block.disturbs(slab("far", -60, 1_110, 10, 10))
}

test "the trench disturbs what it touches, and nothing a millimeter further" {
  block = femur_block()
  expect block.disturbs(slab("rib", 0, 400, 500, 30))
  expect not block.disturbs(slab("rib", 0, 401, 500, 30))
  expect not block.disturbs(slab("past-the-corner", 1_150, 350, 40, 40))
}

test "a bone above the block is in the way, and one below the undercut isn't" {
  block = femur_block()
  outline = "400,50 500,50 500,150"
  expect block.disturbs(piece("above", outline, -900, -800))
  expect block.disturbs(piece("in-the-undercut", outline, 450, 500))
  expect not block.disturbs(piece("below", outline, 451, 500))
}

test "a rib that curves around the trench is left alone" {
  rib = piece("rib", "-300,-300 1300,-300 1300,500 1250,500 1250,-250 -250,-250 -250,500 -300,500")
  expect not femur_block().disturbs(rib)
}

test "a trench that lies wholly within a broad bone disturbs it" {
  expect block_around(slab("tooth", 0, 0, 30, 10)).disturbs(slab("ilium", -900, -900, 2_000, 2_000))
}

test "a bone as large as the grid can be weighed" {
  giant = piece("giant", "-1000000,-1000000 1000000,-999999 999999,1000000", -1_000_000, 1_000_000)
  heavy = Parameters { margin: 1_000, trench: 1_000, density: 10_000, plaster: 1_000 }
  expect Contents(giant, heavy).draw_block().kilograms / 1_000_000_000_000 == 40
}

// The block around what's left of a broad bone, after a break along each side of this triangle.
fn block_split_on_all_sides(triangle: Str) -> Block {
  corners = points(triangle)
  var part = slab("ilium", -2_000, -2_000, 4_000, 4_000)
  for i, from in corners {
    side = Line { from, to: geometry.corner_after(corners, i) }
    part = part.part_left_of(side, i + 1) else panic("it's cut")
  }

  block_around(part)
}

test "a block that's split off on all sides disturbs a bone over it, and not one beside it" {
  block = block_split_on_all_sides("0,0 901,{each(1..30)} 300,703")
  expect block.disturbs(piece("over", "-900,-900 1900,-900 500,1900", 0, 50))
  expect not block.disturbs(slab("beside", 800, 600, 20, 20))
}
