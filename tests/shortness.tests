// NOTES.md's rule on rewording. What it counts is counted here from the names that a user sees, and
// not by the simplifier's own measure.
import conditions { Attribute, Restriction, Schema }
import random { Rng }
import ./world { World, all_but, cases_of, random_restriction, random_world, rule_out, whole_world }

type Alternatives = List<List<Restriction>>

// The alternatives, then their restrictions, then the values on each one's smaller side.
fn complexity(world: World, alternatives: Alternatives) -> (Int, Int, Int) {
  restrictions = alternatives.flat_map(each => copy each)
  (
    alternatives.size,
    restrictions.size,
    restrictions.sum(each => values_on_smaller_side(world, each)),
  )
}

// The values that it allows or those that it doesn't, whichever are fewer, however it's written.
fn values_on_smaller_side(world: World, restriction: Restriction) -> Int {
  attribute = world.attributes.first_where(each => each.name == restriction.attribute)
    else panic("the restriction is from this world")

  others = attribute.values.filter(value => not restriction.values.has(value))
  min(restriction.values.size, others.size)
}

// Its attributes and values are in the schema's order, so one that's kept comes back equal.
fn random_alternative(edit rng: Rng, world: World) -> List<Restriction> {
  drawn = List.filled_by(1 + rng.below(4), _ => random_restriction(edit rng, world))
  world.attributes.filter_map(attribute => {
    copy drawn.first_where(each => each.attribute == attribute.name)
  })
}

test "alternatives are only reworded if that's shorter, and then have nothing to spare" (
  seed: Int,
) {
  var rng = random.new(seed)
  world = random_world(edit rng)
  for _ in 0..10 {
    given = List.filled_by(1 + rng.below(4), _ => random_alternative(edit rng, world))
    condition = world.schema.of_alternatives(given)
    simple = condition.alternatives()
    expect complexity(world, simple) <= complexity(world, given)
    expect world.schema.adopt(condition).alternatives() == simple
    if simple.all(each => given.has(each)) { continue }

    expect complexity(world, simple) < complexity(world, given)
    for at in 0..simple.size { check_nothing_to_spare(world, simple, at) }
  }
}

// None of the alternative's restrictions can go, and a value that adds no possible case is only
// there if the restriction's smaller side would grow without it.
fn check_nothing_to_spare(world: World, alternatives: Alternatives, at: Size) {
  cases = cases_of(world, alternatives)
  for i, restriction in alternatives[at] {
    others = all_but(alternatives[at], i)
    expect cases_of(world, all_but(alternatives, at) + [others]) != cases

    needed = restriction.values.filter(value => {
      fewer = Restriction {
        ..restriction,
        values: restriction.values.filter(each => each != value),
      }

      cases_of(world, all_but(alternatives, at) + [others + [fewer]]) != cases
    })

    trimmed = Restriction { ..restriction, values: needed }
    expect trimmed == restriction
      or values_on_smaller_side(world, trimmed) > values_on_smaller_side(world, restriction)
  }
}

const digits: List<Text> = ["0", "1", "2", "3", "4", "5"]

// Each bit of the number says whether a digit is in the restriction.
fn digits_in(bits: Int) -> Restriction {
  values = digits.filter(digit => (bits >> (digit[0] - '0')) & 1 == 1)
  Restriction { attribute: "digit", values }
}

test "a single restriction is as short as any that means the same" {
  count = each(5, 6)
  var world = whole_world([Attribute { name: "digit", values: digits[..count] }])
  rule_out(edit world, [digits_in(each(0b00000, 0b00100, 0b10001, 0b01101))])

  restrictions = List.filled_by(1 << count, digits_in)
  meanings = restrictions.map(each => cases_of(world, [[each]]))
  for at, given in restrictions {
    simple = complexity(world, world.schema.of_alternatives([[given]]).alternatives())
    for other, rival in restrictions {
      if meanings[other] == meanings[at] { expect simple <= complexity(world, [[rival]]) }
    }
  }
}

fn tidied_with_rule(rule: Str, text: Str) -> Text {
  schema =
    Schema.new([Attribute { name: "a", values: digits }, Attribute { name: "b", values: digits }])
  "{schema.ruling_out(schema.parse(rule)).parse(text)}"
}

test tidied_with_rule {
  // An impossible value is left out, or taken in, whichever is shorter.
  "a is 3", "a in (3, 5)"                               => "a is 5"
  "a in (2, 3, 5)", "a in (1, 4)"                       => "a is not 0"
  "a is 3 and b is 0", "a in (3, 5) and b is 0"         => "a is 5 and b is 0"
  "a in (2, 3, 5) and b is 0", "a in (1, 4) and b is 0" => "a is not 0 and b is 0"

  // Where the two have as many values on their smaller sides, the user's own values are kept.
  "a in (2, 3)", "a in (0, 1)"                          => "a not in (2-5)"
  "a in (2, 3)", "a not in (4, 5)"                      => "a in (0-3)"
}
