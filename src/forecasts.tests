import random
import ./helpers { broken_at, slab }

// Small slabs in the store's order. Some are broken, often along the same line as others.
fn random_ground(edit rng: random.Rng) -> List<Piece> {
  "abcdefghij".char_list().flat_map(letter => {
    (x, y) = (100 * rng.below(10), rng.below(1_000))
    whole = slab("{letter}", x, y, rng.between(101, 300), rng.between(10, 60))
    if rng.below(3) == 0 { return [whole] }

    (west, east) = broken_at(whole, x + 100)
    [west, east]
  })
}

test "a forecast has the weight and the pulls of the plan that's grown" (seed: u64) {
  var rng = random.new(seed)
  for _ in 0..20 {
    ground = random_ground(edit rng)
    parameters = Parameters { margin: rng.between(1, 50), trench: rng.between(1, 150) }
    var shuffled = copy ground
    rng.shuffle(edit shuffled)
    count = rng.between(1, 3)
    (chosen, other_side) = (shuffled[..count], shuffled[count..count + 2])
    free = Set.of(shuffled[count + 3..].map(piece => piece.id))
    whole = Contents.of(shuffled[..count + 2], parameters).draw_block()
    surroundings = Surroundings(whole, copy shuffled[count + 2..], free)

    plan = plans.grow(chosen, ground, parameters)
    pulled = Set.of(plan.members[count..].map(member => member.id))
    expected: Forecast? = if free.has_all(pulled) {
      Forecast { kilograms: plan.block.kilograms, pulled }
    } else {
      none
    }

    var budget = Budget { steps: 1_000_000 }
    expect surroundings.forecast(chosen, other_side, parameters, edit budget) == expected
    expect Contents.of(chosen, parameters).draw_block().is_drawn_around(chosen, parameters)
  }
}
