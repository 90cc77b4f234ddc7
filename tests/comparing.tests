import conditions { Attribute, Schema }
import ./shop { order, shop }

test "conditions that are built differently can be the same" {
  small = shop().one_of("size", ["small"])
  north = shop().one_of("region", ["north"])
  expect small.and(north).not().compare(north.not().or(small.not())).is_same()
}

test "a narrower condition has no case of its own" {
  small = shop().one_of("size", ["small"])
  narrower =
    small.and(shop().one_of("region", ["north", "south"]).or(shop().one_of("gift", ["no"])))
  comparison = narrower.compare(small)
  expect not comparison.is_same()
  expect comparison.only_first is none
  expect comparison.only_second == order("small", "west", "yes")
}

test "overlapping conditions each have a case of their own" {
  first = shop().one_of("size", ["small", "medium"])
  second = shop().one_of("size", ["medium", "large"])
  comparison = first.compare(second)
  expect comparison.only_first is some(case) and case.get("size") == "small"
  expect comparison.only_second is some(case) and case.get("size") == "large"
}

test "a condition has an example unless it never matches" {
  gift = shop().one_of("gift", ["no"])
  expect gift.example() is some(case) and gift.matches(case)
  expect gift.and(gift.not()).example() is none
}

test "a filter is simplified, edited and compared, as README.md shows" {
  orders = Schema.new([
    Attribute { name: "size", values: ["small", "medium", "large"] },
    Attribute { name: "region", values: ["north", "south", "west"] },
  ])

  schema = orders.ruling_out(orders.parse("size is large and region is not north"))
  filter = schema.parse("(size is large and region is north) or size is medium")
  expect "{filter}" == "size is not small"

  edited = filter.and(schema.one_of("region", ["north", "south"]))
  expect "{edited.not()}" == "size is small or region is west"

  lost = filter.compare(edited).only_first else panic("the edit lost a case")
  expect (lost["size"], lost["region"]) == ("medium", "west")
  expect filter.matches(lost) and not edited.matches(lost)
}
