// Small jobs with short answers, in schemas that have many rules. Each call has a CPU limit, and
// would take minutes if it were worked out the wrong way.
import conditions { Attribute, Changes, Move, Schema }
import ./support/checks { expect_alternatives, expect_meaning, expect_short, expect_text, in_time }
import ./support/geography { Geography }
import ./support/inputs {
  any_of, flag_pairs, free_or_like_it, kinds, numbered, numbered_attributes, plans, ruled,
}

const limit = 5s

// The order of each pair's values, and the order in which the rules are declared.
data Order { flag: List<Text> = ["no", "yes"], is_reversed: Bool }

fn main() {
  for is_reversed in [false, true] {
    numbers_in_order(Order { is_reversed })
    for order in [Order { is_reversed }, Order { flag: ["yes", "no"], is_reversed }] {
      for count in [12, 30] {
        negating(order, count, "aN is yes and bN is yes and kind is not kN")
      }

      for count in [15, 30] {
        negating(order, count, "aN is yes and kind is not kN")
        adding_a_trial(order, count)
      }

      for count in [14, 30] {
        removing_pro(order, count)
        removing_free(order, count)
      }
    }
  }

  one_city_changes_country()
}

fn Order.schema(self, attributes: [Attribute], rules: List<Text>) -> Schema {
  ruled(attributes, if @is_reversed { rules.reversed() } else { rules })
}

fn negating(order: Order, count: Size, rule: Str) {
  job = "negate, ruling out {rule} for {count} kinds"
  schema = order.schema([kinds(count)] + flag_pairs(count, order.flag), numbered(count, rule))
  filter = any_of(count, "kind is kN and aN is yes and bN is yes")
  opposite = any_of(count, "kind is kN and (aN is no or bN is no)")
  expect_short(job, in_time(job, limit, () => schema.parse(filter).not()), opposite, 2 * count)
  expect_short(job, in_time(job, limit, () => schema.parse("not {filter}")), opposite, 2 * count)
}

fn removing_pro(order: Order, count: Size) {
  job = "remove the pro plan, with {count} pairs"
  rules = numbered(count, "plan is free and bN is yes")
    + numbered(count, "plan is pro and aN is yes and bN is no")

  schema = order.schema([plans(["free", "pro"])] + flag_pairs(count, order.flag), rules)
  removed = in_time(job, limit, () => schema.parse("plan is pro").without("plan"))
  unset = numbered(count, "aN is no").join(" and ")
  expect_alternatives(job, removed, numbered(count, "bN is yes") + [unset])
}

fn removing_free(order: Order, count: Size) {
  job = "remove the free plan, with {count} pairs"
  rules = numbered(count, "aN is yes and bN is no")
    + numbered(count, "plan is free and aN is yes and bN is yes")

  schema = order.schema([plans(["free", "pro"])] + flag_pairs(count, order.flag), rules)
  removed = in_time(job, limit, () => schema.parse("plan is free").without("plan"))
  expect_text(job, removed, numbered(count, "aN is no").join(" and "))
}

fn adding_a_trial(order: Order, count: Size) {
  job = "add a trial, with {count} kinds"
  others = [kinds(count)] + flag_pairs(count, order.flag)
  rules = numbered(count, "aN is yes and bN is no and kind is not kN")
    + numbered(count, "plan is free and aN is yes and bN is yes")

  from = order.schema([plans(["free", "pro"])] + others, rules)
  to = order.schema([plans(["free", "pro", "trial"])] + others, rules)
  moved = in_time(job, limit, () => Move.new(from, to).apply(from.parse("plan is free")))
  expect_text(job, moved.narrow, "plan is free")
  expect_short(job, moved.wide, free_or_like_it(count), count + 1)
}

// No number is below the one before it.
fn Order.rising(self, count: Size, value_count: Size) -> Schema {
  var rules = List<Text>()
  for at in 1..count {
    for n in 1..value_count { rules.push("t{at - 1} is {n} and t{at} in (0-{n - 1})") }
  }

  @schema(numbered_attributes(count, "tN", numbered(value_count, "N")), rules)
}

fn numbers_in_order(order: Order) {
  ages = order.rising(8, 100)
  text = "t0 is 18 and t7 is 30"
  expect_text("read ages", in_time("read ages", limit, () => ages.parse(text)), text)

  first = in_time("read t0", limit, () => ages.parse("t0 is 18"))
  last = in_time("read t7", limit, () => ages.parse("t7 is 30"))
  expect_text("join ages", in_time("join ages", limit, () => first.and(last)), text)

  falling = in_time("read falling ages", limit, () => ages.parse("t0 is 20 and t7 is 18"))
  expect_text("read falling ages", falling, "never")

  hours = order.rising(12, 24)
  route = "t0 is 1 and t11 is 2"
  expect_text("read hours", in_time("read hours", limit, () => hours.parse(route)), route)
}

// One of 5,000 cities goes from k0 to k1.
fn one_city_changes_country() {
  var geography = Geography(numbered(200, "kN"), cities_each: 25)
  from = geography.schema(:by_city)
  geography.country_of[24] = 1
  to = geography.schema(:by_city)

  move = in_time("describe", limit, () => Move.new(from, to, Changes { loosened: ["country"] }))
  for (text, expected) in [
    ("country is k7", "country is k7"),
    ("country is k0", "country is k0 or city is c24"),
    ("country is k1", "country is k1 and city is not c24"),
  ] {
    filter = in_time("read {text}", limit, () => from.parse(text))
    moved = in_time("move {text}", limit, () => move.apply(filter))
    for form in [moved.narrow, moved.wide] {
      expect_meaning("move {text}", form, expected)
      if text == expected { expect_text("move {text}", form, text) }
    }
  }
}
