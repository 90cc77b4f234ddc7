// Reads and writes lists of numbers at random, beside a model that's written from README.md's words
// and counts with Ints.
import conditions { Attribute, Schema }
import random { Rng }

const other_names: List<Text> = ["x", "-1", "00", "02", "1.0", "1-3", "2-5", "8-10", "9-11", "4-2"]

// The numbers are mostly there and mostly in order, so that there are runs.
fn random_values(edit rng: Rng) -> List<Text> {
  var values = List.filled_by(13, number => "{number}").filter(_ => rng.below(10) > 0)
  for _ in 0..rng.below(3) {
    if values.size > 0 { values.swap(rng.below(values.size), rng.below(values.size)) }
  }

  for name in other_names {
    if rng.below(3) == 0 { values.insert(rng.below(values.size + 1), name) }
  }

  values + ["spare"]
}

fn number_in(value: Str) -> Int? {
  number = try value.to_int()
  if number >= 0 and "{number}" == value { number } else { none }
}

fn model_items(values: [Text], listed: [Text]) -> List<Text> {
  var runs = List<List<Text>>()
  for at, value in listed {
    if at > 0 and number_in(listed[at - 1]) is some(before) and value == "{before + 1}" {
      runs[runs.size - 1].push(value)
    } else {
      runs.push([value])
    }
  }

  runs.flat_map(run => {
    range = "{run[0]}-{run[run.size - 1]}"
    if run.size >= 3 and not values.has(range) { [range] } else { copy run }
  })
}

fn model_text(values: [Text], allowed: [Text]) -> Text {
  others = values.filter(value => not allowed.has(value))
  if allowed.is_empty() { return "never" }
  if others.is_empty() { return "always" }

  (plain, negated) = (model_items(values, allowed), model_items(values, others))
  if (negated.size, others.size) < (plain.size, allowed.size) {
    if others is [only] { "n is not {only}" } else { "n not in ({negated.join(", ")})" }
  } else {
    if allowed is [only] { "n is {only}" } else { "n in ({plain.join(", ")})" }
  }
}

test "any restriction is written as the model says, and read back" (seed: Int) {
  var rng = random.new(seed)
  values = random_values(edit rng)
  schema = Schema.new([Attribute { name: "n", values }])
  for _ in 0..20 {
    var is_allowed = rng.below(2) == 0, allowed = List<Text>()
    for value in values {
      if rng.below(4) == 0 { is_allowed = not is_allowed }
      if is_allowed { allowed.push(value) }
    }

    condition = schema.one_of("n", allowed)
    expect "{condition}" == model_text(values, allowed)
    expect schema.parse("{condition}").alternatives() == condition.alternatives()
  }
}

test "any list of ranges selects what listing their numbers would, or is refused" (seed: Int) {
  var rng = random.new(seed)
  values = random_values(edit rng)
  schema = Schema.new([Attribute { name: "n", values }])
  for _ in 0..20 { check_random_list(edit rng, schema, values) }
}

fn check_random_list(edit rng: Rng, schema: Schema, values: [Text]) {
  is_negated = rng.below(2) == 0
  var text: Text = if is_negated { "n not in (" } else { "n in (" }, listed = List<Text>()
  for _ in 0..1 + rng.below(3) {
    first = rng.below(13)
    last = max(first + rng.below(7) - 1, 0)
    word = if rng.below(4) == 0 { values[rng.below(values.size)] } else { "{first}-{last}" }
    meant: List<Text> = if values.has(word) {
      [word]
    } else {
      List.filled_by(last - first + 1, at => "{first + at}")
    }

    if refusal_of(values, meant) is some(message) {
      _ = schema.parse("{text}{word})") catch error {
        expect error.message == message and error.offset == text.size
        return
      }

      panic("the list wasn't refused")
    }

    text.add("{word},")
    listed.append(meant)
  }

  allowed = values.filter(value => listed.has(value) != is_negated)
  condition = schema.parse("{text.trim_suffix(",")})")
  expect condition.alternatives() == schema.one_of("n", allowed).alternatives()
}

fn refusal_of(values: [Text], meant: [Text]) -> Text? {
  if meant.is_empty() { return "this range runs backwards" }
  missing = try meant.first_where(number => not values.has(number))
  "\"n\" has no value called \"{missing}\""
}
