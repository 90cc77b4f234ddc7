// Moves conditions between large schemas, under a CPU limit, and checks what comes back. Most take
// some milliseconds, and would never end if they were worked out the wrong way.
import conditions { Attribute, Changes, Move, Schema }
import random
import ./support/checks { Failure, expect_meaning, in_time }
import ./support/geography { Geography, Wording }
import ./support/inputs { flags, numbered, numbered_attributes, plans, ruled }

fn main() {
  a_filter_with_a_long_opposite()
  many_attributes_gain_a_value()
  cities_in_countries()
  cities_are_loosened()
  lifted_rules_with_no_bearing()
  kept_rules_with_no_bearing()
  loosening_that_no_case_needs()
  a_web_of_rules_goes()
}

const without_trial: List<Text> = ["free", "pro", "team"]
const with_trial: List<Text> = ["free", "pro", "team", "trial"]

// Its opposite has 2^50 alternatives.
fn any_pair(also: Str) -> Text { numbered(50, "(aN is yes and bN is yes{also})").join(" or ") }

fn accounts(values: List<Text>) -> List<Attribute> {
  [plans(values)] + flags(100, "aN") + flags(100, "bN")
}

fn a_filter_with_a_long_opposite() {
  from = Schema.new(accounts(without_trial))
  trial = TimedMove(from, Schema.new(accounts(with_trial)), Changes {}, 1s)
  filter = "plan is pro or {any_pair("")}"
  trial.check(filter, filter, "plan in (pro, trial) or {any_pair("")}")
  moved = trial.move.apply(from.parse(filter))
  if moved.narrow.alternatives().size != 51 or moved.wide.alternatives().size != 51 {
    fail Failure { job: filter, why: "it was reworded" }
  }

  // Every alternative bears on the new plan.
  trial.check(
    "plan is not pro or {any_pair(" and plan is pro")}",
    "plan in (free, team) or {any_pair("")}",
    "plan is not pro or {any_pair("")}",
  )

  fewer = Schema.new(accounts(without_trial).filter(each => not each.name.starts_with("b")))
  retired = TimedMove(from, fewer, Changes {}, 1s)
  retired.check(filter, "plan is pro", "plan is pro or {numbered(50, "aN is yes").join(" or ")}")
}

// Sixty rules that tie a pair of flags to one of a depot's six values. There are 10^6 ways to rule
// them all out.
fn depot_rules() -> List<Text> {
  List.filled_by(60, n => "depot is d{n % 6} and x{n} is yes and y{n} is yes")
}

fn xy_flags() -> List<Attribute> { flags(60, "xN") + flags(60, "yN") }

fn depots(count: Size) -> List<Attribute> {
  xy_flags() + [Attribute { name: "depot", values: numbered(count, "dN") }]
}

fn check_only_trial_matters(from: Schema, to: Schema, changes: Changes) {
  filter = "plan is pro or {any_pair("")}"
  TimedMove(from, to, changes, 1s).check(filter, filter, "plan in (pro, trial) or {any_pair("")}")
}

fn lifted_rules_with_no_bearing() {
  to = Schema.new(accounts(with_trial) + xy_flags())
  loosened = Changes { loosened: xy_flags().map(each => each.name) }
  separate = ruled(accounts(without_trial) + xy_flags(), numbered(60, "xN is yes and yN is yes"))
  check_only_trial_matters(separate, to, loosened)
  check_only_trial_matters(ruled(accounts(without_trial) + depots(6), depot_rules()), to, loosened)
}

fn kept_rules_with_no_bearing() {
  // The depot is loosened for the sake of just one of its rules.
  from = ruled(accounts(without_trial) + depots(6), depot_rules() + ["depot is d0 and a99 is yes"])
  to = ruled(accounts(with_trial) + depots(6), depot_rules())
  check_only_trial_matters(from, to, Changes { loosened: ["depot", "a99"] })

  // Each new depot has the rules of an old one.
  shared =
    depot_rules().map(rule => rule.replace("is d3", "in (d3, d6)").replace("is d5", "in (d5, d7)"))
  more = ruled(accounts(with_trial) + depots(8), shared)
  check_only_trial_matters(
    ruled(accounts(without_trial) + depots(6), depot_rules()),
    more,
    Changes {},
  )
}

// Every case keeps its own origin. With any depot instead, narrow would have 10^6 alternatives.
fn loosening_that_no_case_needs() {
  schema = Schema.new(depots(6))
  filter = depot_rules().join(" or ")
  TimedMove(schema, schema, Changes { loosened: ["depot"] }, 1s).check(filter, filter, filter)
}

// A thousand rules tie ninety attributes together, and those are all retired, or all loosened.
fn a_web_of_rules_goes() {
  var rng = random.new(1)
  web = numbered_attributes(90, "wN", numbered(8, "vN"))
  rules = List.filled_by(1000, _ => {
    List.filled_by(3, third => "w{30 * third + rng.below(30)} is v{rng.below(8)}").join(" and ")
  })

  from = ruled(accounts(without_trial) + web, rules)
  retired = Schema.new(accounts(with_trial))
  check_only_trial_matters(from, retired, Changes {})
  check_only_trial_matters(from, Schema.new(accounts(with_trial) + web), Changes {
    loosened: web.map(each => each.name),
  })

  TimedMove(from, retired, Changes {}, 1s).check(
    "(w5 is v0 and a0 is yes) or (w5 is not v0 and b0 is yes)",
    "a0 is yes and b0 is yes",
    "a0 is yes or b0 is yes",
  )
}

// A trip has fifty stops, and each can now be in Spain.
fn many_attributes_gain_a_value() {
  continents = numbered_attributes(50, "continentN", ["europe", "america"])
  rules = numbered(50, "countryN in (us, ca) and continentN is europe")
    + numbered(50, "countryN not in (us, ca) and continentN is america")

  from = ruled(stops(["de", "fr", "us", "ca"]) + continents, rules)
  to = ruled(stops(["de", "fr", "us", "ca", "es"]) + continents, rules)
  europe = numbered(50, "continentN is europe").join(" and ")
  filter = numbered(50, "countryN in (de, fr)").join(" and ")
  TimedMove(from, to, Changes {}, 2s).check(filter, europe, europe)
}

fn stops(values: List<Text>) -> List<Attribute> { numbered_attributes(50, "countryN", values) }

fn two_thousand_cities() -> Geography { Geography(numbered(200, "kN"), cities_each: 10) }

fn trip_flags() -> List<Attribute> { flags(1, "gift") + flags(50, "aN") }

fn cities_in_countries() {
  filter = "(city is c3 and gift is yes) or country is k7"
  geography = two_thousand_cities()
  with_new_city = Geography { ..geography, country_of: geography.country_of + [0] }
  for wording in [Wording.by_city, :by_country, :by_foreign_cities] {
    from = geography.schema(wording, trip_flags())
    added = TimedMove(from, with_new_city.schema(wording, trip_flags()), Changes {}, 5s)
    added.check(filter, filter, "(city in (c3, c2000) and gift is yes) or country is k7")

    no_cities = Schema.new(from.attributes().filter(each => each.name != "city"))
    retired = TimedMove(from, no_cities, Changes {}, 5s)
    retired.check(filter, "country is k7", "(country is k0 and gift is yes) or country is k7")
  }
}

// A city that's now in the wrong country could have been any of that country's own.
fn cities_are_loosened() {
  from = two_thousand_cities().schema(:by_country, trip_flags())
  lifted = TimedMove(from, Schema.new(from.attributes()), Changes { loosened: ["city"] }, 5s)
  wide = List.filled_by(50, k => {
    others = List.filled_by(9, n => "c{10 * k + n + 1}").join(", ")
    "(country is k{k} and city not in ({others}) and a{k} is yes)"
  })

  filter =
    List.filled_by(50, k => "(city is c{10 * k} and country is k{k} and a{k} is yes)").join(" or ")
  lifted.check(filter, filter, wide.join(" or "))
}

// Describing the move, and each time that it's applied, may take this much CPU time.
data TimedMove { from: Schema, move: Move, limit: Duration }

fn TimedMove.new(from: Schema, to: Schema, changes: Changes, limit: Duration) -> TimedMove {
  TimedMove { from, move: in_time("describe", limit, () => Move.new(from, to, changes)), limit }
}

fn TimedMove.check(self, text: Str, narrow: Str, wide: Str) {
  condition = @from.parse(text)
  moved = in_time(text, @limit, () => @move.apply(condition))
  expect_meaning(text, moved.narrow, narrow)
  expect_meaning(text, moved.wide, wide)
}
