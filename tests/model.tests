// Edits conditions at random beside a model that's written from the spec's words. The model keeps
// the set of possible cases that each condition should match.
import conditions { Case, Condition }
import random { Rng }
import ./world {
  Cases, World, all_but, as_case, cases_of, cases_where, random_spelling, random_world,
}

// A condition, the cases that it should match, and an unsimplified text for it if there is one.
data Filter { condition: Condition, cases: Cases, tangle: Text }

fn random_test(edit rng: Rng, world: World) -> Filter {
  at = rng.below(world.attributes.size)
  attribute = world.attributes[at]
  values = attribute.values.filter(_ => rng.below(2) == 0)
  listed = values.map(value => random_spelling(edit rng, value))
  Filter {
    condition: world.schema.one_of(attribute.name, values),
    cases: cases_where(world, row => values.has(row[at])),
    tangle: "{random_spelling(edit rng, attribute.name)} in ({listed.join(", ")})",
  }
}

fn random_edit(edit rng: Rng, world: World, first: Filter, second: Filter) -> Filter {
  match rng.below(8) {
    0..=2 => Filter {
      condition: first.condition.and(second.condition),
      cases: first.cases.intersection(second.cases),
      tangle: "({first.tangle}) and ({second.tangle})",
    }
    3..=5 => Filter {
      condition: first.condition.or(second.condition),
      cases: first.cases.union(second.cases),
      tangle: "{first.tangle} or {second.tangle}",
    }
    6 => Filter {
      condition: first.condition.not(),
      cases: world.possible.difference(first.cases),
      tangle: "not ({first.tangle})",
    }
    else => {
      at = rng.below(world.attributes.size)
      name = world.attributes[at].name
      condition = first.condition.without(name)
      expect condition.alternatives().all(each => each.all(part => part.attribute != name))

      rests = Set.of(first.cases.map(row => all_but(row, at)))
      Filter {
        condition,
        cases: cases_where(world, row => rests.has(all_but(row, at))),
        tangle: "{condition}",
      }
    }
  }
}

fn check_filter(world: World, filter: Filter) {
  condition = filter.condition
  for row in world.possible {
    expect condition.matches(as_case(world, row)) == filter.cases.has(row)
  }

  for row in world.impossible {
    expect condition.matches(as_case(world, row)) fails :impossible_case
  }

  alternatives = condition.alternatives()
  expect cases_of(world, alternatives) == filter.cases
  for at in 0..alternatives.size {
    expect cases_of(world, all_but(alternatives, at)) != filter.cases
  }

  expect world.schema.parse("{condition}").alternatives() == alternatives
  expect cases_of(world, world.schema.parse(filter.tangle).alternatives()) == filter.cases
  check_supplied(world, condition.example(), filter.cases)
}

fn check_supplied(world: World, supplied: Case?, candidates: Cases) {
  match supplied {
    some(case) => expect candidates.any(row => as_case(world, row) == case)
    none => expect candidates.is_empty()
  }
}

test "any run of edits agrees with the model" (seed: Int) {
  var rng = random.new(seed)
  world = random_world(edit rng)
  var filters = List<Filter>()
  for _ in 0..5 { filters.push(random_test(edit rng, world)) }
  for _ in 0..12 {
    first = filters[filters.size - 1 - rng.below(3)]
    second = filters[rng.below(filters.size)]
    edited = random_edit(edit rng, world, first, second)
    check_filter(world, edited)

    comparison = edited.condition.compare(second.condition)
    check_supplied(world, comparison.only_first, edited.cases.difference(second.cases))
    check_supplied(world, comparison.only_second, second.cases.difference(edited.cases))
    expect comparison.is_same() == (edited.cases == second.cases)
    filters.push(edited)
  }
}
