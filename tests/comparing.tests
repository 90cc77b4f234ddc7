import ./shop { order, shop }

test "conditions that are built differently can be the same" {
  small = shop().one_of("size", ["small"])
  north = shop().one_of("region", ["north"])
  expect small.and(north).not().compare(north.not().or(small.not())).is_same()
}

test "a narrower condition has no case of its own" {
  small = shop().one_of("size", ["small"])
  narrower =
    small.and(shop().one_of("region", ["north", "south"]).or(shop().one_of("gift", ["no"])))
  comparison = narrower.compare(small)
  expect not comparison.is_same()
  expect comparison.only_first is none
  expect comparison.only_second == order("small", "west", "yes")
}

test "overlapping conditions each have a case of their own" {
  first = shop().one_of("size", ["small", "medium"])
  second = shop().one_of("size", ["medium", "large"])
  comparison = first.compare(second)
  expect comparison.only_first is some(case) and case.get("size") == "small"
  expect comparison.only_second is some(case) and case.get("size") == "large"
}

test "a condition has an example unless it never matches" {
  gift = shop().one_of("gift", ["no"])
  expect gift.example() is some(case) and gift.matches(case)
  expect gift.and(gift.not()).example() is none
}
