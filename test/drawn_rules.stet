// How long a call takes mustn't hang on how a schema was written down. So this draws the order of
// the attributes, values and rules, and the rules' wording, and expects a short answer in time.
import conditions { Attribute, Schema }
import random { Rng }
import ./support/trials { expect_text, in_time, numbered, ruled }

fn main() {
  for seed in 0..12 {
    var rng = random.new(seed)
    numbers_in_order(edit rng, "numbers {seed}")
  }
}

fn drawn_order<T: Copy + Owned>(edit rng: Rng, take items: List<T>) -> List<T> {
  match rng.below(3) {
    0 => {}
    1 => items.reverse()
    else => rng.shuffle(edit items)
  }

  items
}

fn drawn_schema(edit rng: Rng, attributes: [Attribute], rules: List<Text>) -> Schema {
  reordered =
    attributes.map(each => Attribute { ..each, values: drawn_order(edit rng, each.values) })
  ruled(drawn_order(edit rng, reordered), drawn_order(edit rng, rules))
}

// No number is below the one before it, and each pair of neighbors says so in its own way.
fn numbers_in_order(edit rng: Rng, job: Str) {
  (count, top) = [(8, 99), (12, 23), (20, 39)][rng.below(3)]
  var rules = List<Text>()
  for at in 1..count {
    wording = rng.below(3)
    for n in 1..=top {
      before = if wording == 0 { "is {n}" } else { "in ({n}-{top})" }
      after = if wording == 1 { "is {n - 1}" } else { "in (0-{n - 1})" }
      rules.push("t{at - 1} {before} and t{at} {after}")
    }
  }

  values = numbered(top + 1, "N")
  attributes = numbered(count, "tN").map(name => Attribute { name, values })
  schema = drawn_schema(edit rng, attributes, rules)

  (low, high) = (1 + rng.below(top / 2), top - 1 - rng.below(top / 2))
  rising = "t0 is {low} and t{count - 1} is {high}"
  as_typed = "{Schema.new(schema.attributes()).parse(rising)}"
  expect_text(job, in_time(job, () => schema.parse(rising)), as_typed)

  falling = "t0 is {high} and t{count - 1} is {low}"
  expect_text(job, in_time(job, () => schema.parse(falling)), "never")
}
