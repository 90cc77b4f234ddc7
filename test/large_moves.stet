// Moves conditions between large schemas, under a CPU limit, and checks what comes back. Most take
// some milliseconds, and would never end if they were worked out the wrong way.
import conditions { Attribute, Changes, Condition, Move, Schema }
import random
import tasks

data WrongMove { text: Text, why: Text }

fn main() {
  a_filter_with_a_long_opposite()
  many_attributes_gain_a_value()
  cities_in_countries()
  cities_are_loosened()
  lifted_rules_with_no_bearing()
  kept_rules_with_no_bearing()
  loosening_that_no_case_needs()
  a_web_of_rules_goes()
}

const plans: List<Text> = ["free", "pro", "team"]
const with_trial: List<Text> = ["free", "pro", "team", "trial"]

// Its opposite has 2^50 alternatives.
fn pairs(also: Str) -> Text { numbered(50, "(aN is yes and bN is yes{also})").join(" or ") }

fn accounts(values: List<Text>) -> List<Attribute> {
  [Attribute { name: "plan", values }] + flags(100, "aN") + flags(100, "bN")
}

fn a_filter_with_a_long_opposite() {
  from = Schema.new(accounts(plans))
  trial = described(from, Schema.new(accounts(with_trial)), Changes {}, 1s)
  filter = "plan is pro or {pairs("")}"
  trial.check(filter, filter, "plan in (pro, trial) or {pairs("")}")
  moved = trial.move.apply(from.parse(filter))
  if moved.narrow.alternatives().size != 51 or moved.wide.alternatives().size != 51 {
    fail WrongMove { text: filter, why: "it was reworded" }
  }

  // Every alternative bears on the new plan.
  trial.check(
    "plan is not pro or {pairs(" and plan is pro")}",
    "plan in (free, team) or {pairs("")}",
    "plan is not pro or {pairs("")}",
  )

  fewer = Schema.new(accounts(plans).filter(each => not each.name.starts_with("b")))
  retired = described(from, fewer, Changes {}, 1s)
  retired.check(filter, "plan is pro", "plan is pro or {numbered(50, "aN is yes").join(" or ")}")
}

// Sixty rules that tie a pair of flags to one of a depot's six values. There are 10^6 ways to rule
// them all out.
fn depot_rules() -> List<Text> {
  List.filled_by(60, n => "depot is d{n % 6} and x{n} is yes and y{n} is yes")
}

fn pair_flags() -> List<Attribute> { flags(60, "xN") + flags(60, "yN") }

fn depots(count: Size) -> List<Attribute> {
  pair_flags() + [Attribute { name: "depot", values: numbered(count, "dN") }]
}

fn check_only_trial_matters(from: Schema, to: Schema, changes: Changes) {
  filter = "plan is pro or {pairs("")}"
  described(from, to, changes, 1s).check(filter, filter, "plan in (pro, trial) or {pairs("")}")
}

fn lifted_rules_with_no_bearing() {
  to = Schema.new(accounts(with_trial) + pair_flags())
  loosened = Changes { loosened: pair_flags().map(each => each.name) }
  separate = ruled(accounts(plans) + pair_flags(), numbered(60, "xN is yes and yN is yes"))
  check_only_trial_matters(separate, to, loosened)
  check_only_trial_matters(ruled(accounts(plans) + depots(6), depot_rules()), to, loosened)
}

fn kept_rules_with_no_bearing() {
  // The depot is loosened for the sake of just one of its rules.
  from = ruled(accounts(plans) + depots(6), depot_rules() + ["depot is d0 and a99 is yes"])
  to = ruled(accounts(with_trial) + depots(6), depot_rules())
  check_only_trial_matters(from, to, Changes { loosened: ["depot", "a99"] })

  // Each new depot has the rules of an old one.
  shared =
    depot_rules().map(rule => rule.replace("is d3", "in (d3, d6)").replace("is d5", "in (d5, d7)"))
  more = ruled(accounts(with_trial) + depots(8), shared)
  check_only_trial_matters(ruled(accounts(plans) + depots(6), depot_rules()), more, Changes {})
}

// Every case keeps its own origin. With any depot instead, narrow would have 10^6 alternatives.
fn loosening_that_no_case_needs() {
  schema = Schema.new(depots(6))
  filter = depot_rules().join(" or ")
  described(schema, schema, Changes { loosened: ["depot"] }, 1s).check(filter, filter, filter)
}

// A thousand rules tie ninety attributes together, and those are all retired, or all loosened.
fn a_web_of_rules_goes() {
  var rng = random.new(1)
  names = numbered(90, "wN")
  web = names.map(name => Attribute { name, values: numbered(8, "vN") })
  rules = List.filled_by(1000, _ => {
    List.filled_by(3, third => "w{30 * third + rng.below(30)} is v{rng.below(8)}").join(" and ")
  })

  from = ruled(accounts(plans) + web, rules)
  retired = Schema.new(accounts(with_trial))
  check_only_trial_matters(from, retired, Changes {})
  check_only_trial_matters(from, Schema.new(accounts(with_trial) + web), Changes {
    loosened: names,
  })

  described(from, retired, Changes {}, 1s).check(
    "(w5 is v0 and a0 is yes) or (w5 is not v0 and b0 is yes)",
    "a0 is yes and b0 is yes",
    "a0 is yes or b0 is yes",
  )
}

// A trip has fifty stops, and each can now be in Spain.
fn many_attributes_gain_a_value() {
  continents =
    numbered(50, "continentN").map(name => Attribute { name, values: ["europe", "america"] })
  rules = numbered(50, "countryN in (us, ca) and continentN is europe")
    + numbered(50, "countryN not in (us, ca) and continentN is america")

  from = ruled(stops(["de", "fr", "us", "ca"]) + continents, rules)
  to = ruled(stops(["de", "fr", "us", "ca", "es"]) + continents, rules)
  europe = numbered(50, "continentN is europe").join(" and ")
  filter = numbered(50, "countryN in (de, fr)").join(" and ")
  described(from, to, Changes {}, 2s).check(filter, europe, europe)
}

fn stops(values: List<Text>) -> List<Attribute> {
  numbered(50, "countryN").map(name => Attribute { name, values })
}

// Each of the ways to declare that a country has ten cities. Any city after those is in k0.
type Wording = by_city | by_country | by_foreign_cities

fn places(city_count: Size) -> List<Attribute> {
  flags(1, "gift") + flags(50, "aN") + [
    Attribute { name: "city", values: numbered(city_count, "cN") },
    Attribute { name: "country", values: numbered(200, "kN") },
  ]
}

fn geography(city_count: Size, wording: Wording) -> Schema {
  cities = numbered(city_count, "cN")
  var rules = List<Text>()
  for k in 0..200 {
    own = copy cities[10 * k..10 * k + 10] + cities[if k == 0 { 2000 } else { city_count }..]
    match wording {
      :by_city => rules.append(own.map(city => "city is {city} and country is not k{k}"))
      :by_country => rules.push("city in ({own.join(", ")}) and country is not k{k}")
      :by_foreign_cities => rules.push("city not in ({own.join(", ")}) and country is k{k}")
    }
  }

  ruled(places(city_count), rules)
}

fn cities_in_countries() {
  filter = "(city is c3 and gift is yes) or country is k7"
  for wording in Wording.all {
    from = geography(2000, wording)
    added = described(from, geography(2001, wording), Changes {}, 5s)
    added.check(filter, filter, "(city in (c3, c2000) and gift is yes) or country is k7")

    no_cities = Schema.new(places(2000).filter(each => each.name != "city"))
    retired = described(from, no_cities, Changes {}, 5s)
    retired.check(filter, "country is k7", "(country is k0 and gift is yes) or country is k7")
  }
}

// A city that's now in the wrong country could have been any of that country's own.
fn cities_are_loosened() {
  loosened = Changes { loosened: ["city"] }
  lifted = described(geography(2000, :by_country), Schema.new(places(2000)), loosened, 5s)
  wide = List.filled_by(50, k => {
    others = List.filled_by(9, n => "c{10 * k + n + 1}").join(", ")
    "(country is k{k} and city not in ({others}) and a{k} is yes)"
  })

  filter =
    List.filled_by(50, k => "(city is c{10 * k} and country is k{k} and a{k} is yes)").join(" or ")
  lifted.check(filter, filter, wide.join(" or "))
}

fn numbered(count: Size, pattern: Str) -> List<Text> {
  List.filled_by(count, number => pattern.replace("N", "{number}"))
}

fn flags(count: Size, pattern: Str) -> List<Attribute> {
  numbered(count, pattern).map(name => Attribute { name, values: ["yes", "no"] })
}

fn ruled(attributes: [Attribute], rules: [Text]) -> Schema {
  plain = Schema.new(attributes)
  var schema = plain
  for rule in rules { schema = schema.ruling_out(plain.parse(rule)) }
  schema
}

// Describing the move, and each time that it's applied, may take this much CPU time.
data Described { from: Schema, move: Move, limit: Duration }

fn described(from: Schema, to: Schema, changes: Changes, limit: Duration) -> Described {
  move = tasks.isolated(limits: limits(limit), () => Move.new(from, to, changes))
  Described { from, move, limit }
}

fn Described.check(self, text: Str, narrow: Str, wide: Str) {
  condition = @from.parse(text)
  moved = tasks.isolated(limits: limits(@limit), () => @move.apply(condition))
  check_same(text, moved.narrow, narrow)
  check_same(text, moved.wide, wide)
}

fn limits(time: Duration) -> tasks.Limits { tasks.Limits { cpu: :total(time), memory: 256 << 20 } }

fn check_same(text: Str, found: Condition, expected: Str) {
  if not found.compare(found.schema.parse(expected)).is_same() {
    fail WrongMove { text, why: "it gave {found}" }
  }
}
