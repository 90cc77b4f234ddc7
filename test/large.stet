// Runs each operation on conditions far larger than people write, checks the results, and prints
// how long they took.
import conditions { Attribute, Case, Condition, Restriction, Schema }
import random { Rng }
import ./support/checks { Failure, expect_same, expect_text, expect_true, in_time }
import ./support/inputs { numbered, numbered_attributes }

// For work that takes a small part of a second, unless it grows far faster than it should.
const limit = 2s

fn main() {
  var rng = random.new(1)
  random_filters(edit rng, attribute_count: 30, value_count: 8)
  random_filters(edit rng, attribute_count: 10, value_count: 250)
  exploding_negation()
  many_attributes()
  many_values()
  long_ranges()
  long_texts()
  removals_among_many_rules()
  many_rules(edit rng)
}

fn random_filters(edit rng: Rng, attribute_count: Size, value_count: Size) {
  Console.print("{attribute_count} attributes of {value_count} values")
  schema = uniform_schema(attribute_count, value_count)
  tangle = random_alternatives(edit rng, schema, 100, 4)
  short_tangle = random_alternatives(edit rng, schema, 5, 3)
  short = schema.of_alternatives(short_tangle)

  long = timed("simplify 100", () => schema.of_alternatives(tangle))
  both = timed("100 and 5", () => long.and(short))
  opposite = timed("not 5", () => short.not())
  removed = timed("remove from 100", () => long.without("a0"))
  reread = timed("read 100", () => schema.parse("{long}"))
  expect_same("read", reread, long)

  for _ in 0..300 {
    var case = Map<Text, Text>()
    for attribute in schema.attributes() {
      case[attribute.name] = attribute.values[rng.below(value_count)]
    }

    expect_true("simplify", long.matches(case) == holds(tangle, case))
    expect_true("and", both.matches(case) == (holds(tangle, case) and holds(short_tangle, case)))
    expect_true("not", opposite.matches(case) != holds(short_tangle, case))
    others = tangle.map(each => each.filter(restriction => restriction.attribute != "a0"))
    expect_true("remove", removed.matches(case) == holds(others, case))
  }
}

// The shortest negation of n separate pairs has 2^n alternatives.
fn exploding_negation() {
  Console.print("10 separate pairs")
  pairs = uniform_schema(20, 2).of_alternatives(separate_pairs(10))
  opposite = timed("not", () => pairs.not())
  expect_true("not", opposite.alternatives().size == 1024)
  expect_same("not not", timed("not not", () => opposite.not()), pairs)
}

// There are 2^1000 cases, so nothing here can be visiting them.
fn many_attributes() {
  Console.print("1,000 attributes of 2 values")
  schema = uniform_schema(1000, 2)
  pairs = timed("simplify 500", () => schema.of_alternatives(separate_pairs(500)))
  fewer = schema.of_alternatives(separate_pairs(499))
  comparison = pairs.compare(fewer)
  case = comparison.only_first else fail Failure { job: "compare", why: "it supplied no case" }
  expect_true(
    "compare",
    pairs.matches(case) and not fewer.matches(case) and comparison.only_second is none,
  )
}

fn many_values() {
  Console.print("1 attribute of 10,000 values")
  schema = uniform_schema(1, 10_000)
  tangle = List.filled_by(2000, at => alternative_of([(0, 5 * at)]))
  merged = timed("simplify 2,000", () => schema.of_alternatives(tangle))
  expect_true("simplify", merged.alternatives() is [[only]] and only.values.size == 2000)
}

fn long_ranges() {
  Console.print("The numbers 0 to 9,999")
  schema = Schema.new([Attribute { name: "n", values: numbered(10_000, "N") }])
  text = "n in (100-8999)"
  range = repeated("read and write a range", () => {
    condition = schema.parse(text)
    expect_text("write a range", condition, text)
    condition
  })

  expect_true("read a range", range.alternatives() is [[only]] and only.values.size == 8900)

  job = "refuse a range of a million digits"
  _ = in_time(job, limit, () => timed(job, () => {
    _ = schema.parse("n in (0-{"9".repeat(1_000_000)})") catch error {
      expect_true(job, error.message == `"n" has no value called "10000"`)
      return range
    }

    fail Failure { job, why: "it was accepted" }
  }))
}

// Multiplied out, the run would have 4^60 alternatives, so it's read under limits.
fn long_texts() {
  Console.print("Long texts")
  schema = uniform_schema(62, 2)
  groups = List.filled_by(60, at => "(a0 is v0 or a1 is v0 or a{at + 2} is v0 or a0 is v0)")
  job = "read 60 groups"
  run = in_time(job, limit, () => timed(job, () => schema.parse(groups.join(" and "))))
  expect_true(job, run.alternatives().map(each => each.size).sorted() == [1, 1, 60])

  tests = List.filled(100_000, `a0 in (v0, "v1") and not (a1 is v0)`).join(" and ")
  expect_text("read tests", timed("read 200,000 tests", () => schema.parse(tests)), "a1 is v1")
}

// There are 2^20 ways to avoid the pairs that go with one value, and no answer here needs them.
fn removals_among_many_rules() {
  Console.print("100 rules")
  plain = uniform_schema(123, 3)
  var schema = plain
  for pair in 0..60 {
    // A pair rules out v0, or v1, or each of the three values in turn.
    values: List<Int> = if pair < 40 { [pair % 2] } else { [0, 1, 2] }
    for value in values {
      rule = alternative_of([(0, value), (2 * pair + 3, 0), (2 * pair + 4, 0)])
      schema = schema.ruling_out(plain.of_alternatives([rule]))
    }
  }

  for (text, expected) in [
    ("always", "always"),
    ("a1 is v0", "a1 is v0"),
    ("a0 in (v0, v2) and a1 is v0", "a1 is v0"),
    ("(a0 is v0 and a1 is v0 and a2 is v0) or (a0 is v2 and a1 is v0)", "a1 is v0"),
  ] {
    removed = in_time(text, limit, () => timed("remove", () => schema.parse(text).without("a0")))
    expect_text(text, removed, expected)
  }
}

fn many_rules(edit rng: Rng) {
  Console.print("1,000 rules")
  plain = uniform_schema(100, 8)
  rules = List.filled_by(1000, _ => {
    alternative_of([
      (rng.below(30), rng.below(8)),
      (30 + rng.below(30), rng.below(8)),
      (60 + rng.below(30), rng.below(8)),
    ])
  })

  job = "declare one by one"
  schema = in_time(job, limit, () => timed(job, () => declared(plain, rules).always())).schema
  rebuilt = declared(uniform_schema(100, 8), rules)
  earlier = declared(plain, rules[..999])

  // Each call that's given a condition has to check its schema, and that shouldn't be the slow
  // part.
  first = schema.parse("a98 is v0")
  for second in [schema.parse("a99 is v0"), rebuilt.parse("a99 is v0")] {
    expect_text("and", repeated("and", () => first.and(second)), "a98 is v0 and a99 is v0")
    expect_text("or", repeated("or", () => first.or(second)), "a98 is v0 or a99 is v0")
    _ = repeated("compare", () => {
      expect_true("compare", not first.compare(second).is_same())
      first
    })
  }

  older = earlier.parse("a99 is v0")
  expect_text("adopt", repeated("adopt", () => schema.adopt(older)), "a99 is v0")
  ruled_out = repeated("rule out", () => schema.ruling_out(older).adopt(older))
  expect_text("rule out", ruled_out, "never")
}

fn declared(take schema: Schema, rules: [List<Restriction>]) -> Schema {
  for each in rules { schema = schema.ruling_out(schema.of_alternatives([each])) }
  schema
}

fn uniform_schema(attribute_count: Size, value_count: Size) -> Schema {
  Schema.new(numbered_attributes(attribute_count, "aN", numbered(value_count, "vN")))
}

// Each alternative restricts `width` different attributes to about a quarter of their values.
fn random_alternatives(
  edit rng: Rng,
  schema: Schema,
  count: Size,
  width: Size,
) -> List<List<Restriction>> {
  var attributes = copy schema.attributes()
  List.filled_by(count, _ => {
    rng.shuffle(edit attributes)
    attributes[..width].map(attribute => {
      sure = attribute.values[rng.below(attribute.values.size)]
      values = attribute.values.filter(value => value == sure or rng.below(4) == 0)
      Restriction { attribute: attribute.name, values }
    })
  })
}

fn separate_pairs(count: Size) -> List<List<Restriction>> {
  List.filled_by(count, pair => alternative_of([(2 * pair, 0), (2 * pair + 1, 0)]))
}

fn alternative_of(tests: [(Int, Int)]) -> List<Restriction> {
  tests.map(((attribute, value)) => Restriction { attribute: "a{attribute}", values: ["v{value}"] })
}

fn holds(alternatives: [List<Restriction>], case: Case) -> Bool {
  alternatives.any(each => each.all(part => part.values.has(case[part.attribute])))
}

// Prints how long the work takes.
fn timed<E>(job: Str, work: fn() -> Condition fails E) -> Condition fails E {
  start = Clock.monotonic()
  condition = work()
  time = Clock.monotonic() - start
  Console.print(
    "  {job}: {condition.alternatives().size.with_noun("alternative", "alternatives")} in {time}"
  )
  condition
}

// All 200 runs have to fit in the limit.
fn repeated<E: Copy + Owned>(job: Str, work: fn() -> Condition fails E) -> Condition {
  in_time(job, limit, () => timed("{job} 200 times", () => {
    for _ in 1..200 { _ = work() }
    work()
  }))
}
