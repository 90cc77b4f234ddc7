// Random small schemas, each with a list of all its cases, for the tests that compare the package
// with a plain model.
import conditions { Attribute, Case, Restriction, Schema }
import random { Rng }

// Each case is a value for each attribute, in the order of the attributes.
pub type Cases = Set<List<Text>>

pub data World { schema: Schema, attributes: List<Attribute>, possible: Cases, impossible: Cases }

// Some of these begin like a keyword, or differ from one only in case.
const bare_names: List<Text> = [
  "a", "A", "v1", "-1.5", "Zürich", "東京", "note", "or_", "in.", "AND",
]

const awkward_names: List<Text> = [
  "always",
  "and",
  "in",
  "is",
  "never",
  "not",
  "or",
  "",
  " ",
  "a or b",
  "(",
  ")",
  ",",
  "\"",
  "\\",
  "\\u\{61}",
  "two\nlines",
  "🎁",
]

pub fn random_world(edit rng: Rng) -> World {
  attributes =
    random_names(edit rng, 4).map(name => { Attribute { name, values: random_names(edit rng, 5) } })

  var world = whole_world(attributes)
  for _ in 0..rng.below(4) {
    rule = [random_restriction(edit rng, world), random_restriction(edit rng, world)]
    rule_out(edit world, rule)
  }

  world
}

fn random_names(edit rng: Rng, most: Size) -> List<Text> {
  var names = bare_names + awkward_names
  rng.shuffle(edit names)
  copy names[..1 + rng.below(most)]
}

pub fn whole_world(attributes: [Attribute]) -> World {
  var rows: List<List<Text>> = [[]]
  for attribute in attributes {
    rows = rows.flat_map(start => attribute.values.map(value => start + [value]))
  }

  World { schema: Schema.new(attributes), attributes, possible: Set.of(rows), impossible: Set() }
}

// Does nothing if that would leave no possible case.
pub fn rule_out(edit world: World, rule: List<Restriction>) {
  ruled_out = cases_of(world, [rule])
  if ruled_out == world.possible { return }
  world.schema = world.schema.ruling_out(world.schema.of_alternatives([rule]))
  world.possible.remove_all(ruled_out)
  world.impossible.add_all(ruled_out)
}

pub fn random_restriction(edit rng: Rng, world: World) -> Restriction {
  attribute = world.attributes[rng.below(world.attributes.size)]
  Restriction { attribute: attribute.name, values: attribute.values.filter(_ => rng.below(2) == 0) }
}

// Spells a name in any of the ways that README.md allows.
pub fn random_spelling(edit rng: Rng, name: Str) -> Text {
  if bare_names.has(name) and rng.below(4) > 0 { return name }

  var inside = ""
  for c in name.chars {
    if rng.below(8) == 0 {
      code = Int(c).hex(rng.below(7))
      inside.add("\\u\{{if rng.below(2) == 0 { code.upper_ascii() } else { code }}}")
    } else {
      inside.add(if c is '"' | '\\' { "\\{c}" } else { "{c}" })
    }
  }

  "\"{inside}\""
}

pub fn cases_where(world: World, keep: fn(List<Text>) -> Bool) -> Cases {
  Set.of(world.possible.keys().filter(row => keep(row)))
}

pub fn cases_of(world: World, alternatives: [List<Restriction>]) -> Cases {
  cases_where(world, row => {
    case = as_case(world, row)
    alternatives.any(each => each.all(part => part.values.has(case[part.attribute])))
  })
}

pub fn as_case(world: World, row: [Text]) -> Case {
  var case = Map<Text, Text>()
  for at, attribute in world.attributes { case[attribute.name] = row[at] }
  case
}

pub fn all_but<T: Copy + Owned>(items: [T], at: Size) -> List<T> {
  copy items[..at] + items[at + 1..]
}
