// Makes up texts from the grammar in README.md, with every form of test, spelling and spacing, and
// works out beside each one which cases it should match.
import conditions { Attribute }
import random { Rng }
import ./world { Cases, World, cases_of, cases_where, random_spelling, random_world, whole_world }

data Phrase { text: Text, cases: Cases }

// The phrase has this many tests.
fn random_condition(edit rng: Rng, world: World, size: Int) -> Phrase {
  first_size = 1 + rng.below(size)
  first = random_term(edit rng, world, first_size)
  if first_size == size { return first }

  rest = random_condition(edit rng, world, size - first_size)
  Phrase {
    text: spaced(edit rng, [first.text, "or", rest.text]),
    cases: first.cases.union(rest.cases),
  }
}

fn random_term(edit rng: Rng, world: World, size: Int) -> Phrase {
  first_size = 1 + rng.below(size)
  first = random_operand(edit rng, world, first_size)
  if first_size == size { return first }

  rest = random_term(edit rng, world, size - first_size)
  Phrase {
    text: spaced(edit rng, [first.text, "and", rest.text]),
    cases: first.cases.intersection(rest.cases),
  }
}

fn random_operand(edit rng: Rng, world: World, size: Int) -> Phrase {
  if rng.below(3) == 0 {
    inner = random_operand(edit rng, world, size)
    return Phrase {
      text: spaced(edit rng, ["not", inner.text]),
      cases: world.possible.difference(inner.cases),
    }
  }

  if size == 1 and rng.below(3) > 0 { return random_test(edit rng, world) }
  inner = random_condition(edit rng, world, size)
  Phrase { text: spaced(edit rng, ["(", inner.text, ")"]), cases: inner.cases }
}

fn random_test(edit rng: Rng, world: World) -> Phrase {
  if rng.below(20) == 0 { return Phrase { text: "always", cases: world.possible } }
  if rng.below(20) == 0 { return Phrase { text: "never", cases: Set() } }

  at = rng.below(world.attributes.size)
  attribute = world.attributes[at]
  is_single = rng.below(2) == 0
  is_negated = rng.below(2) == 0

  // A list may be empty, out of order or repeat a value.
  values = List.filled_by(if is_single { 1 } else { rng.below(4) }, _ => {
    attribute.values[rng.below(attribute.values.size)]
  })

  var pieces: List<Text> = [random_spelling(edit rng, attribute.name)]
  if is_single { pieces.push("is") }
  if is_negated { pieces.push("not") }
  if not is_single { pieces.extend(["in", "("]) }
  for i, value in values {
    if i > 0 { pieces.push(",") }
    pieces.push(random_spelling(edit rng, value))
  }

  if not is_single { pieces.push(")") }
  Phrase {
    text: spaced(edit rng, pieces),
    cases: cases_where(world, row => values.has(row[at]) != is_negated),
  }
}

const spaces: List<Text> = [" ", " ", "  ", "\t", "\n", "\r\n"]

// Joins the pieces with any whitespace, which may be none beside a quote or a mark.
fn spaced(edit rng: Rng, pieces: [Text]) -> Text {
  var text = ""
  for piece in pieces {
    can_touch = text.is_empty() or is_mark(text[text.size - 1]) or is_mark(piece[0])
    if not can_touch or rng.below(2) == 0 { text.add(spaces[rng.below(spaces.size)]) }
    text.add(piece)
  }

  text
}

fn is_mark(byte: u8) -> Bool { byte is '(' | ')' | ',' | '"' }

fn check_phrases(edit rng: Rng, world: World) {
  for size in 1..=8 {
    phrase = random_condition(edit rng, world, size)
    condition = world.schema.parse(phrase.text)
    expect cases_of(world, condition.alternatives()) == phrase.cases
    expect world.schema.parse("{condition}").alternatives() == condition.alternatives()
  }
}

test "any text in the grammar is read as what it says" (seed: Int) {
  var rng = random.new(seed)
  check_phrases(edit rng, random_world(edit rng))
}

// With more attributes and nothing impossible, one test's answer is seldom hidden by the others.
test "each part of a deeply nested text counts" (seed: Int) {
  var rng = random.new(seed)
  attributes = List.filled_by(6, number => Attribute { name: "a{number}", values: ["a", "A"] })
  check_phrases(edit rng, whole_world(attributes))
}
