import random
import ./region { Region }
import ./worlds { World, any_holds, random_alternatives, random_world, restricting, world_of }

fn changed(case: [Size], attribute: Size, value: Size) -> List<Size> {
  copy case[..attribute] + [value] + case[attribute + 1..]
}

test "a removal holds where some possible value of the attribute would" (seed: Int) {
  var rng = random.new(seed)
  world = random_world(edit rng)
  alternatives = random_alternatives(edit rng, world.value_counts, 6)
  matching = Set.of(world.possible.filter(case => any_holds(alternatives, case)))
  for attribute, count in world.value_counts {
    removed = removal(world.space, alternatives, attribute)
    expect removed.all(each => each.values_of(attribute) is none)
    for case in world.possible {
      neighbors = List.filled_by(count, value => changed(case, attribute, value))
      expect any_holds(removed, case) == neighbors.any(neighbor => matching.has(neighbor))
    }
  }
}

test "an impossible case doesn't count in a removal" {
  world = world_of([2, 2], [restricting([(0, [1]), (1, [0])])])
  removed = removal(world.space, [restricting([(0, [1])])], 0)
  expect world.possible.filter(case => any_holds(removed, case)) == [[0, 1], [1, 1]]
}

// Attributes 2 and up are in pairs, and each pair rules out one of attribute 0's two values.
test "removing an attribute that isn't mentioned leaves one alternative as one" {
  rules = List.filled_by(12, pair => {
    restricting([(0, [pair % 2]), (2 * pair + 2, [0]), (2 * pair + 3, [0])])
  })

  space = Space { cases: Region.whole(List.filled(26, Size(2))), rules }
  expect removal(space, [restricting([(1, [0])])], 0).size == 1
}

// Whether the alternative's restriction on the attribute can just be deleted, because it has none,
// or allows a value that's possible wherever its other restrictions hold.
fn is_unhindered(world: World, alternative: Alternative, attribute: Size) -> Bool {
  allowed = alternative.values_of(attribute) else return true
  rest = alternative.without(attribute)
  cases = world.possible.filter(case => any_holds([rest], case))
  allowed.list()
    .any(value => cases.all(case => world.possible.has(changed(case, attribute, value))))
}

test "a removal is no longer than its operand, where deleting restrictions would do" (seed: Int) {
  var rng = random.new(seed)
  counts = List.filled_by(4, _ => Size(2 + rng.below(2)))
  world = world_of(counts, random_alternatives(edit rng, counts, 8))
  alternatives = random_alternatives(edit rng, counts, 3)
  for attribute in 0..counts.size {
    unhindered = alternatives.filter(each => is_unhindered(world, each, attribute))
    deleted = unhindered.map(each => each.without(attribute))
    if world.possible.all(case => any_holds(deleted, case) or not any_holds(alternatives, case)) {
      expect removal(world.space, alternatives, attribute).size <= alternatives.size
    }
  }
}

// Attributes 3 and 4 can't both be 0, though that's declared for one value of another at a time.
test "a removal doesn't restrict attributes that have nothing to do with it" (seed: Int) {
  var rng = random.new(seed)
  counts = List.filled_by(3, _ => Size(2 + rng.below(2)))
  attribute = rng.below(3)
  unrelated = List.filled_by(counts[attribute], value => {
    restricting([(attribute, [value]), (3, [0]), (4, [0])])
  })

  world = world_of(counts + [2, 2], random_alternatives(edit rng, counts, 4) + unrelated)
  for piece in removal(world.space, random_alternatives(edit rng, counts, 4), attribute) {
    expect piece.restrictions.all(each => each.attribute < 3)
  }
}

// Attribute 0 is removed. Each pair after it rules out one of its values, which gives the quick way
// 2^5 pieces, so these are the smallest worlds in which the shortcut is tried.
test "a removal is right where the shortcut is tried" (seed: Int) {
  var rng = random.new(seed)
  counts = [Size(3)] + List.filled(10, Size(2))
  var rules = List<Alternative>()
  for pair in 0..5 {
    (a, b) = (2 * pair + 1, 2 * pair + 2)
    rules.push(restricting([(0, [0, 1]), (a, [1]), (b, [1])]))
    if rng.below(4) > 0 { rules.push(restricting([(a, [1]), (b, [0])])) }
  }

  rules.push(restricting([(0, [2]), (1 + rng.below(10), [rng.below(2)]), (1 + rng.below(10), [1])]))
  world = world_of(counts, rules)
  alternatives = [restricting([(0, [rng.below(2)])])] + random_alternatives(edit rng, counts, 2)
  matching = Set.of(world.possible.filter(case => any_holds(alternatives, case)))
  removed = removal(world.space, alternatives, 0)
  for case in world.possible {
    neighbors = List.filled_by(3, value => changed(case, 0, value))
    expect any_holds(removed, case) == neighbors.any(neighbor => matching.has(neighbor))
  }
}
