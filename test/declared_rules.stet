// Small jobs with short answers, in schemas that have many rules. Each call has a CPU limit, and
// would take minutes if it were worked out the wrong way.
import conditions { Attribute, Schema }
import ./support/trials { expect_text, in_time, numbered, ruled }

// The order in which the rules are declared.
data Order { is_reversed: Bool }

fn main() {
  for is_reversed in [false, true] { numbers_in_order(Order { is_reversed }) }
}

fn Order.schema(self, attributes: [Attribute], rules: List<Text>) -> Schema {
  ruled(attributes, if @is_reversed { rules.reversed() } else { rules })
}

// No number is below the one before it.
fn Order.rising(self, count: Size, value_count: Size) -> Schema {
  values = numbered(value_count, "N")
  var rules = List<Text>()
  for at in 1..count {
    for n in 1..value_count { rules.push("t{at - 1} is {n} and t{at} in (0-{n - 1})") }
  }

  @schema(numbered(count, "tN").map(name => Attribute { name, values }), rules)
}

fn numbers_in_order(order: Order) {
  ages = order.rising(8, 100)
  text = "t0 is 18 and t7 is 30"
  expect_text("read ages", in_time("read ages", () => ages.parse(text)), text)

  first = in_time("read t0", () => ages.parse("t0 is 18"))
  last = in_time("read t7", () => ages.parse("t7 is 30"))
  expect_text("join ages", in_time("join ages", () => first.and(last)), text)

  falling = in_time("read falling ages", () => ages.parse("t0 is 20 and t7 is 18"))
  expect_text("read falling ages", falling, "never")

  hours = order.rising(12, 24)
  route = "t0 is 1 and t11 is 2"
  expect_text("read hours", in_time("read hours", () => hours.parse(route)), route)
}
