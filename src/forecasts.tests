import random
import ./helpers { broken_at, quarry_after, rectangle, slab }

// Small slabs in the store's order. Some are broken, often along the same line as others.
fn random_ground(edit rng: random.Rng) -> List<Piece> {
  "abcdefghij".char_list().flat_map(letter => {
    (x, y) = (100 * rng.below(10), rng.below(1_000))
    whole = slab("{letter}", x, y, rng.between(101, 300), rng.between(10, 60))
    if rng.below(3) == 0 { return [whole] }

    (west, east) = broken_at(whole, x + 100)
    [west, east]
  })
}

test "a forecast has the weight and the pulls of the plan that's grown" (seed: u64) {
  var rng = random.new(seed)
  for _ in 0..20 {
    ground = random_ground(edit rng)
    parameters = Parameters { margin: rng.between(1, 50), trench: rng.between(1, 150) }
    var shuffled = copy ground
    rng.shuffle(edit shuffled)
    count = rng.between(1, 3)
    (chosen, other_side) = (shuffled[..count], shuffled[count..count + 2])
    free = Set.of(shuffled[count + 3..].map(piece => piece.id))
    whole = Contents.of(shuffled[..count + 2], parameters).draw_block()
    surroundings = Surroundings(whole, copy shuffled[count + 2..], free)

    plan = plans.grow(chosen, ground, parameters)
    pulled = Set.of(plan.members[count..].map(member => member.id))
    expected: Forecast? = if free.has_all(pulled) {
      Forecast { kilograms: plan.block.kilograms, pulled }
    } else {
      none
    }

    var budget = Budget { steps: 1_000_000 }
    expect surroundings.forecast(chosen, other_side, parameters, edit budget) == expected
    expect Contents.of(chosen, parameters).draw_block().is_drawn_around(chosen, parameters)
  }
}

// Each neighbor lies past the other's break, so the first to be pulled keeps the other out.
test "a forecast pulls in the first of two equal neighbors by name, as a plan does" {
  (north, east) = each(("b", "c"), ("c", "b"))
  var quarry = quarry_after([
    "BONE a 100 200 {rectangle(0, 0, 200, 200)}",
    "BONE {north} 100 200 {rectangle(0, 300, 600, 20)}",
    "BREAK {north} 280,0 280,9",
    "BONE {east} 100 200 {rectangle(300, 0, 20, 600)}",
    "BREAK {east} 9,280 0,280",
  ])
  ground = quarry.all_pieces()
  plan = plans.grow(ground[..1], ground, Parameters {})
  expect plan.members.map(member => "{member.id}") == ["a", "b/1"]

  free = Set.of(ground[1..].map(piece => piece.id))
  surroundings = Surroundings(plan.block, copy ground[1..], free)
  var budget = Budget { steps: 1_000_000 }
  expect surroundings.forecast(ground[..1], [], Parameters {}, edit budget)?.pulled
    == Set.of([plan.members[1].id])
}
