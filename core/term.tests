import random { Rng }
import ./worlds { World, any_holds, random_alternatives, random_world }

fn random_term(edit rng: Rng, world: World) -> List<Item> {
  var term = List<Item>(), depth = 0
  for _ in 0..rng.below(12) {
    kind = rng.below(4)
    if kind == 0 {
      term.push(:open)
      depth += 1
    } else if kind == 1 and depth > 0 {
      term.push(:close)
      depth -= 1
    } else {
      alternatives = random_alternatives(edit rng, world.value_counts, 6)
      term.push(:operand(Operand { alternatives, is_negated: rng.below(3) == 0 }))
    }
  }

  term + List.filled(depth, Item.close)
}

fn is_true(operand: Operand, case: [Size]) -> Bool {
  any_holds(operand.alternatives, case) != operand.is_negated
}

// Small terms never run out of their first allowance, so this also begins with far less.
test "a term's product and opposite are right, however little work is allowed" (seed: Int) {
  var rng = random.new(seed)
  world = random_world(edit rng)
  term = random_term(edit rng, world)

  var opposites = [false, true].map(is_inside_not => opposite(world.space, term, is_inside_not))
  for power in 0..16 {
    alternatives = opposite_by_parts(world.space, term, 1 << power) else continue
    opposites.push(Operand { alternatives, is_negated: false })
  }

  whole = product(world.space, term)
  for case in world.possible {
    expected = term.all(item => item is not :operand(operand) or is_true(operand, case))
    expect any_holds(whole, case) == expected
    expect opposites.all(each => is_true(each, case) != expected)
  }
}
