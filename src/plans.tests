import ./helpers { piece, slab }

// Chooses the first piece, and returns the names of the plan's members.
fn members_from(ground: [Piece]) -> Text {
  grow(ground[..1], ground, Parameters {}).members.map(member => "{member.id}").join(" ")
}

test "a pulled neighbor pulls in its own neighbors, as far as the first gap" {
  ground = [
    slab("a", 0, 0, 100, 100),
    slab("apart", 901, 0, 100, 100),
    slab("c", 600, 0, 100, 100),
    slab("b", 300, 0, 100, 100),
  ]
  expect members_from(ground) == "a b c"
}

test "a neighbor that deepens the block brings the trench down to lower bones" {
  chosen = slab("a", 0, 0, 100, 100)
  under = piece("under", "0,0 100,0 0,100", 600, 700)
  steep = piece("steep", "200,0 300,0 200,100", 200, 500)
  expect members_from([chosen, under]) == "a"
  expect members_from([chosen, under, steep]) == "a steep under"
}

test "a bone between two chosen ones is pulled in, and the members account for the whole weight" {
  ground = [
    slab("west", 0, 0, 100, 100),
    slab("east", 2_000, 0, 100, 100),
    slab("mid", 1_000, 20, 50, 50),
  ]
  plan = grow(ground[..2], ground, Parameters {})
  expect plan.members[2] == Member { id: ground[2].id, role: :pulled, added_kilograms: 0 }
  expect plan.members.sum(member => member.added_kilograms) == plan.block.kilograms
}
