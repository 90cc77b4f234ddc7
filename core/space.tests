import random
import ./worlds { restricting, world_of }

test "merging rules changes no case's possibility" (seed: Int) {
  var rng = random.new(seed)
  counts: List<Size> = [9, 9, 8]
  rules = List.filled_by(150, _ => {
    restricting(List.filled_by(if rng.below(20) == 0 { 2 } else { 3 }, attribute => {
      (attribute, List.filled_by(1 + rng.below(2), _ => rng.below(counts[attribute])))
    }))
  })

  var space = Space { cases: Region.whole(counts), rules: [] }
  for rule in rules { space.rule_out(rule) }
  expect world_of(counts, space.rules).possible == world_of(counts, rules).possible
}

test "two rules for each of many values come down to a few rules" {
  var space = Space { cases: Region.whole([200, 3]), rules: [] }
  for value in 0..200 {
    for other in 0..2 { space.rule_out(restricting([(0, [value]), (1, [other])])) }
  }

  expect space.rules.size <= few_rules
}
