// Moves random conditions between random schemas, beside a model that lists each case's origins by
// following README.md's words.
import conditions { Attribute, Case, Changes, Condition, Move, Rename, Restriction, Sources }
import random { Rng }
import ./world {
  Cases, World, all_but, as_case, cases_of, cases_where, random_restriction, rule_out, whole_world,
}

fn origins(before: World, after: World, changes: Changes, case: Case) -> List<List<Text>> {
  strict = cases_where(before, row => could_have_been(before, after, changes, [], case, row))
  if not strict.is_empty() { return strict.keys() }
  cases_where(before, row => could_have_been(before, after, changes, changes.loosened, case, row))
    .keys()
}

fn could_have_been(
  before: World,
  after: World,
  changes: Changes,
  free: [Text],
  case: Case,
  row: [Text],
) -> Bool {
  every at, was in before.attributes {
    free.has(was.name) or every now in after.attributes {
      not are_matched(changes, was.name, now.name)
        or sources_of(changes, was, now.name, case[now.name]).has(row[at])
    }
  }
}

fn are_matched(changes: Changes, from: Str, to: Str) -> Bool {
  changes.renamed.has(Rename { from, to })
    or from == to and changes.renamed.all(each => each.from != from and each.to != to)
}

fn sources_of(changes: Changes, was: Attribute, attribute: Str, value: Str) -> List<Text> {
  for listed in changes.sources {
    if listed.attribute == attribute and listed.value == value { return listed.from }
  }

  if was.values.has(value) { [value] } else { was.values }
}

const digits: List<Text> = ["1", "2", "3", "4"]

// Both schemas draw on the same few names, so that most of them match.
fn some_of(edit rng: Rng, names: [Text]) -> List<Text> {
  var drawn = copy names
  rng.shuffle(edit drawn)
  copy drawn[..names.size - rng.below(3)]
}

fn random_schema(edit rng: Rng) -> World {
  attributes = some_of(edit rng, ["a", "b", "c", "d"]).map(name => {
    Attribute { name, values: some_of(edit rng, digits[..3 + rng.below(2)]) }
  })

  var world = whole_world(attributes)
  for _ in 0..rng.below(7) { rule_out(edit world, random_alternative(edit rng, world, 2)) }
  world
}

fn random_alternative(edit rng: Rng, world: World, least: Size) -> List<Restriction> {
  List.filled_by(least + rng.below(2), _ => random_restriction(edit rng, world))
}

fn random_changes(edit rng: Rng, before: World, after: World) -> Changes {
  var changes = Changes {}, targets = after.attributes.map(each => each.name)
  rng.shuffle(edit targets)
  for was in before.attributes {
    if rng.below(5) == 0 and targets.pop() is some(to) {
      changes.renamed.push(Rename { from: was.name, to })
    }

    if rng.below(3) == 0 { changes.loosened.push(was.name) }
  }

  for now in after.attributes {
    was = before.attributes.first_where(each => are_matched(changes, each.name, now.name))
      else continue
    for value in now.values {
      if rng.below(5) > 0 { continue }
      from = was.values.filter(_ => rng.below(2) == 0)
      changes.sources.push(Sources { attribute: now.name, value, from })
    }
  }

  changes
}

// It matches just these cases, has no alternative or restriction to spare, and reads back as it is.
fn check_moved(world: World, moved: Condition, cases: Cases) {
  expect cases_where(world, row => moved.matches(as_case(world, row)) catch _ { panic("refused") })
    == cases
  alternatives = moved.alternatives()
  for at, alternative in alternatives {
    others = all_but(alternatives, at)
    expect cases_of(world, others) != cases
    for i in 0..alternative.size {
      expect cases_of(world, others + [all_but(alternative, i)]) != cases
    }
  }

  expect world.schema.parse("{moved}").alternatives() == alternatives
}

test "narrow and wide are what each case's origins say" (seed: Int) {
  var rng = random.new(seed)
  before = random_schema(edit rng)
  after = random_schema(edit rng)
  changes = random_changes(edit rng, before, after)
  move = Move.new(before.schema, after.schema, changes)
  origins_of = Map.of(
    after.possible.keys(),
    row => (row, origins(before, after, changes, as_case(after, row))),
  )

  for _ in 0..6 {
    given = List.filled_by(rng.below(5), _ => random_alternative(edit rng, before, 1))
    matched = cases_of(before, given)
    moved = move.apply(before.schema.of_alternatives(given))
    check_moved(after, moved.narrow, cases_where(after, row => {
      not origins_of[row].is_empty() and origins_of[row].all(each => matched.has(each))
    }))

    check_moved(after, moved.wide, cases_where(after, row => {
      origins_of[row].is_empty() or origins_of[row].any(each => matched.has(each))
    }))
  }
}
