// How a refusal's message spells the names that it was given.
import conditions { Attribute, Case, ParseError, Problem, Schema }

fn sizes() -> Schema {
  Schema.new([Attribute { name: "size", values: ["small", "large"] }])
}

fn problem_in<T>(call: fn() -> T fails Problem) -> Problem {
  _ = call() catch problem { return problem }
  panic("the call wasn't refused")
}

fn error_in(schema: Schema, text: Str) -> ParseError {
  _ = schema.parse(text) catch error { return error }
  panic("the text wasn't refused")
}

test "an escape code in a case is written as a code, and held as it was given" {
  case: Case = Map<Text, Text>.of_pairs([("size", "\u{1b}[2J")])
  problem = problem_in(() => sizes().always().matches(case))
  expect "{problem}" == `"size" has no value called "\u{1b}[2J"`
  expect problem == :unknown_value("size", "\u{1b}[2J")
}

test "a quote and a backslash are escaped once, by a call and by reading" {
  message = `"size" has no value called "5\" \\ wide"`
  expect "{problem_in(() => sizes().one_of("size", [`5" \ wide`]))}" == message

  error = error_in(sizes(), `size is "5\" \\ wide"`)
  expect error.message == message and error.line == 1 and error.column == 9
  expect "{error}" == "{message}, on line 1, column 9"
}

fn refused_removal(name: Str) -> Text { "{problem_in(() => sizes().always().without(name))}" }

test refused_removal {
  "a\nb"  => `there's no attribute called "a\u{a}b"`
  "größe" => `there's no attribute called "größe"`
}

test "both of a message's names are escaped" {
  attribute = Attribute { name: "x\u{202e}", values: ["\u{7}", "\u{7}"] }
  expect "{problem_in(() => Schema.new([attribute]))}" == `"x\u{202e}" has the value "\u{7}" twice`
}

// A name in quotes, as README.md says that a text has it.
fn in_quotes(name: Str) -> Text {
  inside = name.char_list().map(c => {
    if c.is_unsafe_to_print() { return "\\u\{{Int(c).hex(1)}}" }
    if c is '"' | '\\' { "\\{c}" } else { "{c}" }
  })

  "\"{inside.join("")}\""
}

const awkward: List<Text> = ["", "\"", "\\", "\\u\{1b}", "\u{0}\r\n\u{7f}\u{9b}\u{2028}\u{2066}"]

test "every message has its names in quotes as a text does" (start: Text, end: Text) {
  name = start + awkward[each(0..awkward.size)]
  value = name + end
  a = in_quotes(name)
  v = in_quotes(value)
  expect "{Problem.repeated_attribute(name)}" == "there are two attributes called {a}"
  expect "{Problem.repeated_value(name, value)}" == "{a} has the value {v} twice"
  expect "{Problem.no_values(name)}" == "{a} has no values"
  expect "{Problem.unknown_attribute(name)}" == "there's no attribute called {a}"
  expect "{Problem.unknown_value(name, value)}" == "{a} has no value called {v}"
  expect "{Problem.missing_attribute(name)}" == "the case has no value for {a}"
}

test "a move's refusals have their names in quotes too" (start: Text, end: Text) {
  name = start + awkward[each(0..awkward.size)]
  value = name + end
  a = in_quotes(name)
  v = in_quotes(value)
  expect "{Problem.unknown_old_attribute(name)}" == "the old schema has no attribute called {a}"
  expect "{Problem.unknown_new_attribute(name)}" == "the new schema has no attribute called {a}"
  expect "{Problem.unknown_old_value(name, value)}"
    == "the old schema's {a} has no value called {v}"
  expect "{Problem.unknown_new_value(name, value)}"
    == "the new schema's {a} has no value called {v}"
  expect "{Problem.repeated_old_name(name)}" == "{a} is renamed twice"
  expect "{Problem.repeated_new_name(name)}" == "two attributes are renamed to {a}"
  expect "{Problem.repeated_sources(name, value)}" == "{a} has two lists of sources for {v}"
  expect "{Problem.sources_in_added_attribute(name, value)}"
    == "{a} was added, so its value {v} can't have sources"
}

test "reading spells an unknown name as it was written" (start: Text, end: Text) {
  name = start + awkward[each(0..awkward.size)]
  a = in_quotes(name)
  v = in_quotes(name + end)
  schema = Schema.new([Attribute { name, values: [name + end + "2"] }])
  for (error, message) in [
    (error_in(Schema.new([]), "\n  {a} is {v}"), "there's no attribute called {a}"),
    (error_in(schema, "{a} is\n  {v}"), "{a} has no value called {v}"),
  ] {
    expect error.message == message
    expect "{error}" == "{message}, on line 2, column 3"
  }
}

test "printing a ParseError doesn't escape a code again" {
  error = error_in(sizes(), `size is "\u{1b}[2J"`)
  expect error.message == `"size" has no value called "\u{1b}[2J"`
  expect "{error}" == `"size" has no value called "\u{1b}[2J", on line 1, column 9`
}

test "no text is refused with a message that's unsafe to print" (middle: Text) {
  start = each("", "\"", "size ", "size is ", "size is \"", "size in (\"\\", "size is small ")
  text = start + middle + "\u{1b}\u{202e}" + each("", "\"")
  expect error_in(sizes(), text).message.char_list().all(c => not c.is_unsafe_to_print())
}
