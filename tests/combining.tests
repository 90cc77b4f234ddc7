import conditions { Attribute, Restriction, Schema }
import ./shop { order, shop }

test "and, or and not give the expected answers" {
  small = shop().one_of("size", ["small"])
  north = shop().one_of("region", ["north"])
  size = each("small", "huge")
  region = each("north", "west")
  case = order(size, region, "no")
  expect small.and(north).matches(case) == (size == "small" and region == "north")
  expect small.or(north).matches(case) == (size == "small" or region == "north")
  expect small.not().matches(case) == (size != "small")
}

test "a result is simplified as it's made" {
  small = shop().one_of("size", ["small"])
  north = shop().one_of("region", ["north"])
  expect small.and(north).or(small.and(north.not())).alternatives()
    == [[Restriction { attribute: "size", values: ["small"] }]]
  expect small.or(small.not()).alternatives() == [[]]
  expect small.and(small.not()).alternatives() == []
}

test "no values means never, and all of them means always" {
  expect shop().one_of("gift", []).alternatives() == shop().never().alternatives()
  expect shop().one_of("gift", ["no", "yes", "no"]).alternatives() == shop().always().alternatives()
}

test "two restrictions on one attribute both apply" {
  both = [
    Restriction { attribute: "size", values: ["large", "small"] },
    Restriction { attribute: "size", values: ["large", "huge"] },
  ]

  expect shop().of_alternatives([both]).alternatives()
    == [[Restriction { attribute: "size", values: ["large"] }]]
}

test "a schema with no attributes has one case" {
  empty = Schema.new([])
  expect empty.always().matches(Map()) and not empty.always().not().matches(Map())
  expect empty.never().not().matches(Map())
}

test "a schema that's ambiguous or has no cases is refused" {
  size = Attribute { name: "size", values: ["small"] }
  expect Schema.new([size, size]) fails :repeated_attribute("size")
  expect Schema.new([Attribute { ..size, values: ["a", "b", "a"] }]) fails :repeated_value(
    "size",
    "a",
  )
  expect Schema.new([Attribute { ..size, values: [] }]) fails :no_values("size")
}

test "a name that the schema doesn't have is refused" {
  expect shop().one_of("color", ["red"]) fails :unknown_attribute("color")
  expect shop().one_of("size", ["north"]) fails :unknown_value("size", "north")
  expect shop().always().matches(order("Small", "north", "no")) fails :unknown_value(
    "size",
    "Small",
  )
}

test "a case needs every attribute, and may have other keys" {
  var case = order("small", "north", "no")
  case["customer"] = "Ann"
  expect shop().always().matches(case)
  _ = case.swap_remove("gift")
  expect shop().always().matches(case) fails :missing_attribute("gift")
}

test "conditions whose values are numbered differently can't be combined" {
  first = Schema.new([Attribute { name: "gift", values: ["yes", "no"] }]).one_of("gift", ["yes"])
  second = Schema.new([Attribute { name: "gift", values: ["no", "yes"] }]).one_of("gift", ["yes"])
  expect first.and(second) fails :different_schemas
  expect first.or(second) fails :different_schemas
  expect first.compare(second) fails :different_schemas
}

test "removing an attribute keeps what the others say" {
  small = shop().one_of("size", ["small"])
  north = shop().one_of("region", ["north"])
  expect small.and(north).without("size").alternatives() == north.alternatives()
  expect small.or(north).without("size").alternatives() == [[]]
  expect north.without("size").alternatives() == north.alternatives()
  expect small.and(small.not()).without("size").alternatives() == []
  expect small.without("color") fails :unknown_attribute("color")
}
