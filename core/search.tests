import random
import ./worlds {
  any_holds, random_alternative, random_alternatives, random_world, restricting, world_of,
}

test "a gap is found exactly when there is one" (seed: Int) {
  var rng = random.new(seed)
  for _ in 0..10 {
    world = random_world(edit rng)
    var within = Alternative.anything()
    if rng.below(2) == 0 { within = random_alternative(edit rng, world.value_counts) }
    cover = random_alternatives(edit rng, world.value_counts, 20)
    more_cover = random_alternatives(edit rng, world.value_counts, 3)
    gaps = world.possible.filter(case => {
      any_holds([within], case) and not any_holds(cover + more_cover, case)
    })

    match find_gap(world.space, within, cover, more_cover) {
      some(gap) => expect gaps.has(gap)
      none => expect gaps.is_empty()
    }
  }
}

// In the small worlds above, the guess finds nearly every gap. With this many alternatives there
// are few gaps or none, so the search has to go back.
test "a gap is found where it's hard to guess" (seed: Int) {
  var rng = random.new(seed)
  world = world_of([2, 2, 2, 2, 2, 3, 3], [])
  cover = List.filled_by(50, _ => {
    restricting(List.filled_by(3, _ => {
      attribute = rng.below(7)
      (attribute, [rng.below(world.value_counts[attribute])])
    }))
  })

  match find_gap(world.space, Alternative.anything(), cover, []) {
    some(gap) => expect not any_holds(cover, gap)
    none => expect world.possible.all(case => any_holds(cover, case))
  }
}

// Without its reasons, the search would try 2^60 ways through the pairs.
test "choices that have nothing to do with the answer aren't tried again" {
  var cover = List<Alternative>()
  for pair in 0..60 {
    for value in 0..2 {
      cover.push(restricting([(2 * pair, [value]), (2 * pair + 1, [value])]))
    }
  }

  for bits in 0..8 {
    cover.push(restricting([(120, [bits & 1]), (121, [(bits >> 1) & 1]), (122, [bits >> 2])]))
  }

  space = Space { cases: Region.whole(List.filled(123, Size(2))), rules: [] }
  expect find_gap(space, Alternative.anything(), cover, []) is none
  expect find_gap(space, Alternative.anything(), cover[..127], []) is some(gap)
    and gap[120..] == [1, 1, 1]
}

test "the one value that's left out of a thousand is found" {
  missing = each(0, 63, 64, 999)
  var cover = List.filled_by(1000, value => restricting([(0, [value])]))
  _ = cover.remove(missing)
  space = Space { cases: Region.whole([1000]), rules: [] }
  expect find_gap(space, Alternative.anything(), cover, []) == [missing]
}

// No value is below the one before it. There are over 10^10 ways to go up from 1 in twenty steps.
test "a dead end isn't searched again, however many ways lead to it" {
  var rules = List<Alternative>()
  for at in 1..20 {
    for value in 1..20 {
      rules.push(restricting([(at - 1, [value]), (at, List.filled_by(value, lower => lower))]))
    }
  }

  space = Space { cases: Region.whole(List.filled(20, Size(20))), rules }
  expect find_gap(space, restricting([(0, [1]), (19, [0])]), [], []) is none
  expect find_gap(space, restricting([(0, [9]), (19, [9])]), [], []) == List.filled(20, Size(9))
}
