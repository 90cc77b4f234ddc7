// How long a call takes mustn't hang on how a schema was written down. So this draws the order of
// the attributes, values and rules, and the rules' wording, and expects a short answer in time.
import conditions { Attribute, Changes, Move, Schema }
import random { Rng }
import ./support/checks { expect_meaning, expect_short, expect_text, in_time }
import ./support/geography { Geography, Wording }
import ./support/inputs {
  all_of, any_of, flag_pairs, free_or_like_it, kinds, numbered, numbered_attributes, plans, ruled,
}

const limit = 5s

fn main() {
  for seed in 0..12 {
    var rng = random.new(seed)
    numbers_in_order(edit rng, "numbers {seed}")
  }

  for seed in 0..20 {
    var rng = random.new(seed)
    negating(edit rng, "negate {seed}")
    adding_a_trial(edit rng, "add a trial {seed}")
    removing(edit rng, "remove {seed}")
  }

  for seed, wording in Wording.all {
    var rng = random.new(seed)
    a_city_changes_country(edit rng, wording)
  }
}

fn drawn_order<T: Copy + Owned>(edit rng: Rng, take items: List<T>) -> List<T> {
  match rng.below(3) {
    0 => {}
    1 => items.reverse()
    else => rng.shuffle(edit items)
  }

  items
}

fn drawn_schema(edit rng: Rng, attributes: [Attribute], rules: List<Text>) -> Schema {
  reordered =
    attributes.map(each => Attribute { ..each, values: drawn_order(edit rng, each.values) })
  ruled(drawn_order(edit rng, reordered), drawn_order(edit rng, rules))
}

// Each rule is given for every N, as it is or in pieces. Any flag may have a third value.
fn repeating(edit rng: Rng, count: Size, others: [Attribute], patterns: [Text]) -> Schema {
  var rules = List<Text>()
  for pattern in patterns {
    for rule in numbered(count, pattern) {
      match rng.below(4) {
        0 => rules.extend(["{rule} and gift is yes", "{rule} and gift is no"])
        1 => rules.append(numbered(3, "{rule} and tier is N"))
        else => rules.push(rule)
      }
    }
  }

  unrelated = [
    Attribute { name: "gift", values: ["no", "yes"] },
    Attribute { name: "tier", values: numbered(3, "N") },
  ]

  flags = flag_pairs(count, ["no", "yes"]).map(each => {
    if rng.below(4) == 0 { Attribute { ..each, values: each.values + ["maybe"] } } else { each }
  })

  drawn_schema(edit rng, copy others + unrelated + flags, rules)
}

const ties_to_kinds: List<List<Text>> = [
  ["aN is yes and bN is yes and kind is not kN"],
  ["aN is yes and kind is not kN"],
  ["aN is yes and kind is not kN", "bN is yes and kind is not kN"],
  ["aN is yes and bN is not yes", "bN is yes and kind is not kN"],
  ["aN is yes and bN is yes and line is not kN", "line is kN and kind is not kN"],
]

fn negating(edit rng: Rng, job: Str) {
  count = 14 + rng.below(17)
  others = [kinds(count), Attribute { ..kinds(count), name: "line" }]
  schema = repeating(edit rng, count, others, ties_to_kinds[rng.below(ties_to_kinds.size)])
  filter = any_of(count, "kind is kN and aN is yes and bN is yes")
  opposite = any_of(count, "kind is kN and (aN is not yes or bN is not yes)")
  expect_short(job, in_time(job, limit, () => schema.parse(filter).not()), opposite, 2 * count)
  expect_short(job, in_time(job, limit, () => schema.parse("not {filter}")), opposite, 2 * count)
  expect_short(job, in_time(job, limit, () => schema.parse(opposite).not()), filter, count)
}

// There may be several free plans and several pro ones, which share their rules.
fn removing(edit rng: Rng, job: Str) {
  count = 14 + rng.below(9)
  copies = 1 + rng.below(3)
  (free, pro) = (numbered(copies, "freeN"), numbered(copies, "proN"))
  (is_free, is_pro) = ("plan in ({free.join(", ")})", "plan in ({pro.join(", ")})")
  others = [plans(free + pro)]
  unset = all_of(count, "aN is not yes")

  backed_up = repeating(edit rng, count, others, [
    "{is_free} and bN is yes",
    "{is_pro} and aN is yes and bN is not yes",
  ])

  from_pro = in_time(job, limit, () => backed_up.parse(is_pro).without("plan"))
  expect_short(job, from_pro, "{any_of(count, "bN is yes")} or {unset}", count + 1)

  paired = repeating(edit rng, count, others, [
    "aN is yes and bN is not yes",
    "{is_free} and aN is yes and bN is yes",
  ])

  expect_short(job, in_time(job, limit, () => paired.parse(is_free).without("plan")), unset, 1)
}

fn adding_a_trial(edit rng: Rng, job: Str) {
  count = 14 + rng.below(17)
  rules: List<Text> = [
    "aN is yes and bN is not yes and kind is not kN",
    "plan is free and aN is yes and bN is yes",
  ]

  // Drawing alike gives the flags the same values in both schemas.
  var twin = copy rng
  from = repeating(edit twin, count, [plans(["free", "pro"]), kinds(count)], rules)
  to = repeating(edit rng, count, [plans(["free", "pro", "trial"]), kinds(count)], rules)
  moved = in_time(job, limit, () => Move.new(from, to).apply(from.parse("plan is free")))
  expect_text(job, moved.narrow, "plan is free")
  expect_short(job, moved.wide, free_or_like_it(count), count + 1)
}

// No number is below the one before it, and each pair of neighbors says so in its own way.
fn numbers_in_order(edit rng: Rng, job: Str) {
  (count, top) = [(8, 99), (12, 23), (20, 39)][rng.below(3)]
  var rules = List<Text>()
  for at in 1..count {
    wording = rng.below(3)
    for n in 1..=top {
      before = if wording == 0 { "is {n}" } else { "in ({n}-{top})" }
      after = if wording == 1 { "is {n - 1}" } else { "in (0-{n - 1})" }
      rules.push("t{at - 1} {before} and t{at} {after}")
    }
  }

  attributes = numbered_attributes(count, "tN", numbered(top + 1, "N"))
  schema = drawn_schema(edit rng, attributes, rules)

  (low, high) = (1 + rng.below(top / 2), top - 1 - rng.below(top / 2))
  rising = "t0 is {low} and t{count - 1} is {high}"
  as_typed = "{Schema.new(schema.attributes()).parse(rising)}"
  expect_text(job, in_time(job, limit, () => schema.parse(rising)), as_typed)

  falling = "t0 is {high} and t{count - 1} is {low}"
  expect_text(job, in_time(job, limit, () => schema.parse(falling)), "never")
}

// One of 4,000 cities goes from country 0 to country 1.
fn a_city_changes_country(edit rng: Rng, wording: Wording) {
  job = "cities {wording}"
  var geography = Geography(numbered(160, "N"), cities_each: 25)
  from = drawn_schema(edit rng, geography.attributes(), geography.rules(wording, edit rng))
  city = rng.below(25)
  geography.country_of[city] = 1
  to = drawn_schema(edit rng, geography.attributes(), geography.rules(wording, edit rng))

  move = in_time(job, limit, () => Move.new(from, to, Changes { loosened: ["country"] }))
  for (text, expected) in [
    ("country is 7", "country is 7"),
    ("country is 0", "country is 0 or city is c{city}"),
    ("country is 1", "country is 1 and city is not c{city}"),
  ] {
    moved = in_time(job, limit, () => move.apply(from.parse(text)))
    expect_meaning(job, moved.narrow, expected)
    expect_meaning(job, moved.wide, expected)
  }
}
