import random
import ./worlds { World, any_holds, random_alternatives, random_world, restricting, world_of }

fn answers(world: World, alternatives: [Alternative]) -> List<Bool> {
  world.possible.map(case => any_holds(alternatives, case))
}

test "simplifying keeps the meaning, and leaves nothing to remove" (seed: Int) {
  var rng = random.new(seed)
  for _ in 0..5 {
    world = random_world(edit rng)
    tangle = random_alternatives(edit rng, world.value_counts, 12)
    simple = simplified(world.space, tangle)
    meaning = answers(world, tangle)
    expect answers(world, simple) == meaning

    for at, alternative in simple {
      others = copy simple[..at] + simple[at + 1..]
      expect answers(world, others) != meaning
      for restriction in alternative.restrictions {
        expect answers(world, others + [alternative.without(restriction.attribute)]) != meaning
      }
    }
  }
}

test "simplifying never lengthens, and changes nothing the second time" (seed: Int) {
  var rng = random.new(seed)
  for _ in 0..5 {
    world = random_world(edit rng)
    tangle = random_alternatives(edit rng, world.value_counts, 12)
    simple = simplified(world.space, tangle)
    expect complexity(world.space, simple) <= complexity(world.space, tangle)
    expect listed(simplified(world.space, simple)) == listed(simple)
  }
}

test "complexity counts the alternatives, then the restrictions, then their smaller sides" {
  space = world_of([6, 6], []).space
  alternatives = [restricting([(0, [0, 1]), (1, [0, 1, 2])]), restricting([(0, [1, 2, 3, 4, 5])])]
  expect complexity(space, alternatives) == (2, 3, 2 + 3 + 1)
}

fn listed(alternatives: [Alternative]) -> List<List<(Size, List<Size>)>> {
  alternatives.map(each => each.restrictions.map(part => (part.attribute, part.values.list())))
}

test "alternatives that differ in one attribute are merged" {
  space = world_of([4, 4], []).space
  tangle = [restricting([(0, [0]), (1, [2])]), restricting([(0, [1]), (1, [2])])]
  expect listed(simplified(space, tangle)) == [[(0, [0, 1]), (1, [2])]]
}

test "an alternative that two others cover between them is dropped" {
  space = world_of([2, 2, 2], []).space
  tangle = [
    restricting([(1, [1]), (2, [1])]),
    restricting([(0, [1]), (1, [1])]),
    restricting([(0, [0]), (2, [1])]),
  ]

  expect listed(simplified(space, tangle)) == listed(tangle[1..])
}

test "a rule lets a restriction go" {
  space = world_of([2, 2], [restricting([(0, [1]), (1, [0])])]).space
  expect listed(simplified(space, [restricting([(0, [1]), (1, [1])])])) == [[(0, [1])]]
}

test "a value that adds nothing isn't left in by widening" {
  space = world_of([5, 5, 2], [restricting([(0, [4]), (1, [0])])]).space
  tangle = [
    restricting([(0, [0]), (1, [0]), (2, [0])]),
    restricting([(0, [0]), (1, [0]), (2, [1])]),
  ]
  expect listed(simplified(space, tangle)) == [[(0, [0]), (1, [0])]]
}
