import random { Rng }
import ./negation { negation }
import ./region { Region }
import ./worlds { any_holds, random_alternatives, restricting, world_of }

fn random_pairs(edit rng: Rng, counts: [Size], count: Size) -> List<Alternative> {
  List.filled_by(count, _ => {
    restricting(List.filled_by(2, _ => {
      attribute = rng.below(counts.size)
      (attribute, [rng.below(counts[attribute])])
    }))
  })
}

// Small worlds seldom run long enough to come here by themselves, so this asks for every piece.
test "each piece adds a case, and lets no obstacle in" (seed: Int) {
  var rng = random.new(seed)
  counts = List.filled_by(5, _ => Size(2 + rng.below(2)))
  world = world_of(counts, random_pairs(edit rng, counts, 6))
  obstacles = random_pairs(edit rng, counts, 4) + random_alternatives(edit rng, counts, 2)
  var found = List<Alternative>()
  while find_gap(world.space, Alternative.anything(), obstacles, found) is some(case) {
    next = piece(world.space, Alternative.anything(), case, obstacles, found)
    expect world.possible.any(each => next.holds(each) and not any_holds(found, each))
    expect world.possible.all(each => not (next.holds(each) and any_holds(obstacles, each)))
    found.push(next)
  }
}

// Attribute 0 is the kind, and each of its first twenty values is the only one that may have a
// pair.
test "a piece takes in all the values that the rules keep clear" {
  pairs = List.filled_by(20, n => restricting([(2 * n + 1, [1]), (2 * n + 2, [1])]))
  rules = List.filled_by(20, n => (copy pairs[n]).narrowed(0, BitSet.of([n]).complement(1000)))
  space = Space { cases: Region.whole([Size(1000)] + List.filled(40, Size(2))), rules }
  expect simplify.simplified(space, negation(space, pairs)).size == 40
}
