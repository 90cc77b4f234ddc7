import conditions { Attribute, Case, Condition, Restriction, Schema }
import ./shop { order, shop }

fn huge_in(schema: Schema, regions: [Text]) -> Condition {
  schema.one_of("size", ["huge"]).and(schema.one_of("region", regions))
}

// Huge orders only go north.
fn strict_shop() -> Schema { shop().ruling_out(huge_in(shop(), ["south", "west"])) }

test "what's impossible makes a condition shorter" {
  huge: List<List<Restriction>> = [[Restriction { attribute: "size", values: ["huge"] }]]
  expect huge_in(strict_shop(), ["north"]).alternatives() == huge
  expect strict_shop().adopt(huge_in(shop(), ["north"])).alternatives() == huge
  expect huge_in(strict_shop(), ["west"]).alternatives() == []
}

test "an impossible case gets no answer" {
  huge = huge_in(strict_shop(), ["north"])
  expect huge.matches(order("huge", "north", "no"))
  expect huge.matches(order("huge", "west", "no")) fails :impossible_case
}

test "conditions that differ only in impossible cases are the same" {
  schema = strict_shop()
  expect schema.one_of("size", ["huge"]).compare(huge_in(schema, ["north"])).is_same()
}

test "a removal remembers a restriction that was simplified away" {
  expect huge_in(strict_shop(), ["north"]).without("size").alternatives()
    == [[Restriction { attribute: "region", values: ["north"] }]]
}

test "a case still needs a value for an attribute that was removed" {
  plain = Schema.new([
    Attribute { name: "channel", values: ["web", "shop"] },
    Attribute { name: "hour", values: List.filled_by(24, hour => "{hour}") },
  ])

  schema = plain.ruling_out(plain.parse("channel is shop and hour not in (9-17)"))
  open = schema.parse("channel is shop").without("channel")
  expect "{open}" == "hour in (9-17)"
  expect open.matches(Case.of_pairs([("hour", "10"), ("channel", "web")]))
  expect ("{open.matches(Case.of_pairs([("hour", "10")]))}" catch e { "{e}" })
    == `the case has no value for "channel"`
}

test "a condition can't be used where a case that it has forgotten is possible" {
  huge = huge_in(strict_shop(), ["north"])
  expect shop().adopt(huge) fails :different_schemas
  expect shop().ruling_out(huge) fails :different_schemas
  expect shop().always().and(huge) fails :different_schemas
  expect huge.or(shop().never()) fails :different_schemas
}

test "schemas that rule out the same cases in different steps are the same" {
  stepwise = shop().ruling_out(huge_in(shop(), ["west"])).ruling_out(huge_in(shop(), ["south"]))
  expect stepwise.always().compare(strict_shop().always()).is_same()
}

test "schemas that begin alike differ if a later rule does" {
  with_gifts = strict_shop().ruling_out(shop().parse("size is small and gift is no"))
  without_gifts = strict_shop().ruling_out(shop().parse("size is small and gift is yes"))
  expect with_gifts.always().compare(without_gifts.always()) fails :different_schemas
  expect with_gifts.adopt(without_gifts.always()) fails :different_schemas
}

// Each of the four countries has 25 cities, in order. That's enough rules for some to be merged.
fn cities_ruled_by(rules: [Text]) -> Schema {
  plain = Schema.new([
    Attribute { name: "city", values: List.filled_by(100, n => "c{n}") },
    Attribute { name: "country", values: List.filled_by(4, n => "k{n}") },
  ])

  var schema = plain
  for rule in rules { schema = schema.ruling_out(plain.parse(rule)) }
  schema
}

fn rules_by_city() -> List<Text> {
  List.filled_by(100, n => "city is c{n} and country is not k{n / 25}")
}

fn rules_by_country() -> List<Text> {
  List.filled_by(4, k => {
    "city in ({List.filled_by(25, n => "c{25 * k + n}").join(", ")}) and country is not k{k}"
  })
}

fn last_city_abroad() -> Case { Case.of_pairs([("city", "c99"), ("country", "k0")]) }

test "schemas with many rules are the same, in whatever order and wording those were declared" {
  city = cities_ruled_by(rules_by_city()).parse("city is c99")
  other = cities_ruled_by(each(rules_by_city().reversed(), rules_by_country()))
  country = other.parse("country is k3")
  expect "{city.and(country)}" == "city is c99" and "{country.and(city)}" == "city is c99"
  expect ("{city.matches(last_city_abroad())}" catch e { "{e}" })
    == "the case was declared impossible"
}

test "a schema that lacks just the last of many rules is different" {
  (all, fewer) = (cities_ruled_by(rules_by_city()), cities_ruled_by(rules_by_city()[..99]))
  abroad = fewer.parse("city is c99 and country is k0")
  expect abroad.matches(last_city_abroad())
  expect "{all.adopt(abroad)}" == "never"

  city = all.parse("city is c99")
  expect abroad.and(city) fails :different_schemas
  expect city.and(abroad) fails :different_schemas
  expect fewer.adopt(city) fails :different_schemas
}

test "ruling out every case is refused" {
  gift = shop().one_of("gift", ["yes"])
  expect shop().ruling_out(gift).ruling_out(gift.not()) fails :nothing_possible
}

// Ignoring the rules gives 64 pieces, which come down to 7. Leaning on them gives 12.
test "a small opposite is the shorter of the two that can be found" {
  (also, count) = each(("", 7), (" and bN is yes", 12))
  var attributes: List<Attribute> = [
    Attribute { name: "kind", values: List.filled_by(6, n => "k{n}") },
  ]
  for n in 0..6 {
    for name in ["a", "b"] {
      attributes.push(Attribute { name: "{name}{n}", values: ["no", "yes"] })
    }
  }

  plain = Schema.new(attributes)
  var schema = plain
  for n in 0..6 {
    rule = "aN is yes{also} and kind is not kN".replace("N", "{n}")
    schema = schema.ruling_out(plain.parse(rule))
  }

  filter = schema.parse(List.filled_by(6, n => "a{n} is yes and b{n} is yes").join(" or "))
  expect filter.not().alternatives().size == count
}
