// Worked examples of reading and writing ranges of numbers.
import conditions { Attribute, Move, Restriction, Schema }

fn numbers(first: Int, last: Int) -> List<Text> {
  List.filled_by(last - first + 1, at => "{first + at}")
}

fn building() -> Schema {
  floors: List<Text> = ["basement"] + numbers(1, 12) + numbers(14, 20) + ["roof"]
  Schema.new([
    Attribute { name: "hour", values: numbers(0, 23) },
    Attribute { name: "age", values: numbers(0, 99) },
    Attribute { name: "month", values: List.filled_by(12, at => (at + 1).zero_pad(2)) },
    Attribute { name: "floor", values: floors },
  ])
}

// Its one attribute is n.
fn schema_of(values: Str) -> Schema {
  Schema.new([Attribute { name: "n", values: values.words().map(word => "{word}") }])
}

// The values that a text allows, or why it's refused.
fn read_in(schema: Schema, text: Str) -> Text {
  condition = schema.parse(text) catch e { return "{e.line}:{e.column} {e.message}" }
  [[only]] = condition.alternatives() else panic("the text has one restriction")
  only.values.join(" ")
}

test "a range is the same as listing its numbers" {
  schema = building()
  hours = schema.parse("hour in (9-17)")
  expect hours.compare(schema.parse("hour in (9, 10, 11, 12, 13, 14, 15, 16, 17)")).is_same()
  expect hours.alternatives() == [[Restriction { attribute: "hour", values: numbers(9, 17) }]]

  (hour, is_inside) = each(("8", false), ("9", true), ("17", true), ("18", false))
  case = Map<Text, Text>.of_pairs([("hour", hour), ("age", "0"), ("month", "01"), ("floor", "1")])
  expect hours.matches(case) == is_inside
}

fn read(text: Str) -> Text { read_in(building(), text) }

test read {
  "hour in (9-9)"                       => "9"
  "hour in (22, 23, 0-5, 3-6)"          => "0 1 2 3 4 5 6 22 23"
  "hour not in (2-21)"                  => "0 1 22 23"
  "floor in (roof, 18-20)"              => "18 19 20 roof"
  "month in (10-12)"                    => "10 11 12"

  "floor in (10-16)"                    => `1:11 "floor" has no value called "13"`
  "floor in (1-3,\n  0-30)"             => `2:3 "floor" has no value called "0"`
  "month in (01-03)"                    => `1:11 "month" has no value called "01-03"`
  "month in (9-12)"                     => `1:11 "month" has no value called "9"`
  "hour in (17-9)"                      => "1:10 this range runs backwards"
  "hour in (100-99)"                    => "1:10 this range runs backwards"
  "hour in (99999999999999999999999-0)" => "1:10 this range runs backwards"
  "hour in (20-30)"                     => `1:10 "hour" has no value called "24"`
  "hour in (0-99999999999999999999999)" => `1:10 "hour" has no value called "24"`
  "hour is 9-17"                        => `1:9 "hour" has no value called "9-17"`
  "hour is not 9-17"                    => `1:13 "hour" has no value called "9-17"`
  `hour in ("9-17")`                    => `1:10 "hour" has no value called "9-17"`
  `hour in ("9"-"17")`                  => "1:13 expected a comma or )"
  "hour in (9 - 17)"                    => "1:12 expected a comma or )"
  "hour in (9- 17)"                     => `1:10 "hour" has no value called "9-"`
}

test "the calls that take values as data know nothing of ranges" {
  schema = building()
  expect schema.one_of("hour", ["9-17"]) fails :unknown_value("hour", "9-17")
  expect schema.of_alternatives([
    [Restriction { attribute: "hour", values: ["9-17"] }],
  ]) fails :unknown_value("hour", "9-17")
}

fn read_among(values: Str, text: Str) -> Text { read_in(schema_of(values), text) }

test read_among {
  // The schema's order doesn't matter.
  "5 4 3 2 1 0", "n in (3-5)"           => "5 4 3"
  "1 7 x 3 02 2", "n in (1-3)"          => "1 3 2"

  // A value that's named like a range is read as it always was.
  "0-17 18-65 66-99", "n in (18-65)"    => "18-65"
  "1 2 3 4 1-3", "n in (1-3)"           => "1-3"
  "1 2 3 4 1-3", "n not in (1-3)"       => "1 2 3 4"
  "1 2 3 4 1-3", "n in (1-2, 1-3, 4-4)" => "1 2 4 1-3"
  "1-0 2-1 3-1", "n in (2-1, 1-0)"      => "1-0 2-1"
}

test "a range's numbers may be too large for an Int" {
  long = "99999999999999999998 99999999999999999999 100000000000000000000"
  expect read_among("{long} x", "n in (99999999999999999998-100000000000000000000)") == long
  expect read_among("{long} x", "n in (99999999999999999998-100000000000000000005)")
    == `1:7 "n" has no value called "100000000000000000001"`
}

// A text is also checked to load as the very same alternatives.
fn written_in(schema: Schema, text: Str) -> Text {
  condition = schema.parse(text)
  expect schema.parse("{condition}").alternatives() == condition.alternatives()
  "{condition}"
}

fn written(text: Str) -> Text { written_in(building(), text) }

test written {
  "hour in (9-17)"                              => "hour in (9-17)"
  "hour in (9, 10, 11, 12, 13, 14, 15, 16, 17)" => "hour in (9-17)"
  "hour in (9-17) and age in (18-65)"           => "hour in (9-17) and age in (18-65)"
  "hour in (9-17) and hour not in (12-13)"      => "hour in (9-11, 14-17)"
  "hour in (9-10)"                              => "hour in (9, 10)"
  "hour in (9-9)"                               => "hour is 9"
  "hour in (0-23)"                              => "always"

  "floor in (16, 15, 14, 12, 11, 10)"           => "floor in (10-12, 14-16)"
  "floor in (roof, 18-20)"                      => "floor in (18-20, roof)"
  "month in (01, 02, 03)"                       => "month in (01, 02, 03)"
  "month in (10-12)"                            => "month in (10-12)"
  "month in (09, 10, 11)"                       => "month in (09, 10, 11)"

  // The side with fewer items is listed, then the one with fewer values, and then the allowed one.
  "hour in (22, 23, 0-5, 3-6)"                  => "hour not in (7-21)"
  "not hour in (22, 23, 0-5, 3-6)"              => "hour in (7-21)"
  "hour not in (0, 1)"                          => "hour in (2-23)"
  "hour in (0, 1)"                              => "hour not in (2-23)"
  "hour in (1-23)"                              => "hour is not 0"
  "age in (18-99)"                              => "age not in (0-17)"
  "hour not in (0-11)"                          => "hour in (12-23)"
}

fn written_among(values: Str, text: Str) -> Text { written_in(schema_of(values), text) }

test written_among {
  // A range is of neighbors in the list, which needn't be neighbors in the schema.
  "5 4 3 2 1 0", "n in (3-5)"            => "n in (5, 4, 3)"
  "1 a 2 b 3 c", "n in (1-3)"            => "n in (1-3)"
  "1 a 2 3 v w x y z", "n in (1-3, a)"   => "n in (1, a, 2, 3)"
  "-1 0 1 2 x y z", "n in (-1, 0-2)"     => "n in (-1, 0-2)"

  // A range is never written if it would be read as the value with that name.
  "1 2 3 4 1-3 x y", "n in (1-3)"        => "n is 1-3"
  "1 2 3 4 1-3 x y", "n in (1, 2, 3)"    => "n in (1, 2, 3)"
  "1 2 3 4 1-3 x y", "n in (1, 2, 3, 4)" => "n in (1-4)"
  "1 2 3 4 1-3 x y", "n in (1-3, x)"     => "n in (1-3, x)"
  "1 2 3 1-3", "n in (1, 2, 3)"          => "n is not 1-3"
}

test "a range of numbers too large for an Int is written too" {
  values = "99999999999999999998 99999999999999999999 100000000000000000000 x y"
  text = "n in (99999999999999999998-100000000000000000000)"
  expect written_among(values, text) == text
}

test "a moved range is written for the new schema" {
  var attributes = copy building().attributes()
  attributes[0].values.push("24")
  moved = Move.new(building(), Schema.new(attributes)).apply(building().parse("hour in (9-17)"))
  expect "{moved.narrow}" == "hour in (9-17)"
  expect "{moved.wide}" == "hour in (9-17, 24)"
}

test "a saved range only survives a new value with its name if it's moved" {
  before = schema_of("1 2 3 4 5 6")
  after = schema_of("1 2 3 4 5 6 1-3")
  expect read_in(after, "n in (1-3)") == "1-3"

  moved = Move.new(before, after).apply(before.parse("n in (1-3)"))
  expect read_in(after, "{moved.narrow}") == "1 2 3"
}

test "a saved range that has lost a number is refused, but can be moved" {
  before = Schema.new([Attribute { name: "hour", values: numbers(0, 23) }])
  after = Schema.new([Attribute { name: "hour", values: numbers(0, 12) + numbers(14, 23) }])
  saved = "hour in (9-17)"
  expect ("{after.parse(saved)}" catch e { "{e}" })
    == `"hour" has no value called "13", on line 1, column 10`

  moved = Move.new(before, after).apply(before.parse(saved))
  expect "{moved.narrow}" == "hour in (9-12, 14-17)" and "{moved.wide}" == "hour in (9-12, 14-17)"
}
