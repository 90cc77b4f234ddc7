import random
import ./conjunction { conjunction }
import ./region { Region }
import ./worlds { any_holds, random_alternatives, random_world, restricting }

test "a conjunction holds where both sides do, and a negation where its operand doesn't" (
  seed: Int,
) {
  var rng = random.new(seed)
  for _ in 0..5 {
    world = random_world(edit rng)
    left = random_alternatives(edit rng, world.value_counts, 8)
    right = random_alternatives(edit rng, world.value_counts, 8)
    both = conjunction(world.space, left, right)
    opposite = negation(world.space, left)
    for case in world.possible {
      expect any_holds(both, case) == (any_holds(left, case) and any_holds(right, case))
      expect any_holds(opposite, case) != any_holds(left, case)
    }
  }
}

test "a short negation is found, though multiplying it out would give 2^60 alternatives" {
  space = Space { cases: Region.whole(List.filled(61, Size(2))), rules: [] }
  alternatives = List.filled_by(60, attribute => restricting([(attribute, [1]), (60, [1])]))
  expect negation(space, alternatives).size == 2
}
