// How a refusal's message spells the names that it was given.
import conditions { Attribute, Case, ParseError, Problem, Schema }

fn sizes() -> Schema {
  Schema.new([Attribute { name: "size", values: ["small", "large"] }])
}

fn problem_in<T>(call: fn() -> T fails Problem) -> Problem {
  _ = call() catch problem { return problem }
  panic("the call wasn't refused")
}

fn error_in(schema: Schema, text: Str) -> ParseError {
  _ = schema.parse(text) catch error { return error }
  panic("the text wasn't refused")
}

test "an escape code in a case is written as a code, and held as it was given" {
  case: Case = Map<Text, Text>.of_pairs([("size", "\u{1b}[2J")])
  problem = problem_in(() => sizes().always().matches(case))
  expect "{problem}" == `"size" has no value called "\u{1b}[2J"`
  expect problem == :unknown_value("size", "\u{1b}[2J")
}

test "a quote and a backslash are escaped once, by a call and by reading" {
  message = `"size" has no value called "5\" \\ wide"`
  expect "{problem_in(() => sizes().one_of("size", [`5" \ wide`]))}" == message

  error = error_in(sizes(), `size is "5\" \\ wide"`)
  expect error.message == message and error.line == 1 and error.column == 9
  expect "{error}" == "{message}, on line 1, column 9"
}

fn refused_removal(name: Str) -> Text { "{problem_in(() => sizes().always().without(name))}" }

test refused_removal {
  "a\nb"  => `there's no attribute called "a\u{a}b"`
  "größe" => `there's no attribute called "größe"`
}

test "both of a message's names are escaped" {
  attribute = Attribute { name: "x\u{202e}", values: ["\u{7}", "\u{7}"] }
  expect "{problem_in(() => Schema.new([attribute]))}" == `"x\u{202e}" has the value "\u{7}" twice`
}
