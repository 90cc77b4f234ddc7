import conditions { Attribute, ParseError, Schema }
import ./shop { shop }

fn tidied(text: Str) -> Text { "{shop().parse(text)}" }

test tidied {
  "always"                                        => "always"
  "not always or never"                           => "never"
  "size in ()"                                    => "never"
  "size not in ()"                                => "always"
  "size in(large,small)"                          => "size in (small, large)"
  "\n  \"size\" is not \"huge\"\n"                => "size is not huge"
  "not not not gift is yes"                       => "gift is no"
  "size is small or size is large and gift is no" => "size is small or (size is large and gift is no)"
  "(size is small or size is large) and gift is no" => "size in (small, large) and gift is no"
  "not size is small and gift is no"              => "size is not small and gift is no"
  "not (size is not small or region not in (west))" => "size is small and region is west"
  "(((gift is yes or not (size is small))))"      => "gift is yes or size is not small"
}

fn refusal(text: Str) -> Text {
  schema = shop()
  _ = schema.parse(text) catch e { return "{e.line}:{e.column} {e.message}" }
  "accepted"
}

test refusal {
  ""                             => "1:1 expected a condition"
  "()"                           => "1:2 expected a condition"
  "gift is no or"                => "1:14 expected a condition"
  "gift is no or\n color is red" => `2:2 there's no attribute called "color"`
  "notgift is no"                => `1:1 there's no attribute called "notgift"`
  "size in (small, tiny)"        => `1:17 "size" has no value called "tiny"`
  "size = small"                 => `1:6 expected "is", "in" or "not in"`
  "size is"                      => "1:8 expected a value"
  "size in (small large)"        => "1:16 expected a comma or )"
  "gift is no gift is yes"       => `1:12 expected "and" or "or"`
  "(gift is no"                  => `1:12 expected "and", "or" or )`
  "gift is no)"                  => "1:11 this ) has no ("
  "size in small"                => "1:9 expected `(`"
  "size in (small,)"             => "1:16 expected a value"
  "size not is small"            => `1:10 expected "is", "in" or "not in"`
  `gift is no "and" gift is no`  => `1:12 expected "and" or "or"`
  `gift is no "n\o"`             => `1:12 expected "and" or "or"`
  `color is "no`                 => `1:1 there's no attribute called "color"`
  `gift is "é\u{}"`              => "1:11 this escape isn't valid"
  `gift is "no`                  => "1:9 this quote is never closed"
  `gift is "n\o"`                => "1:11 this escape isn't valid"
  `gift is "\u{6eo"`             => "1:10 this escape isn't valid"
  `gift is "\u{d800}"`           => "1:10 this escape isn't valid"
  `gift is "\u{100000041}"`      => "1:10 this escape isn't valid"
}

// The proofs take the code's word for which characters are whitespace.
test "only ASCII whitespace separates words" {
  separators =
    List.filled_by(256, code => Char(u8(code))).filter(c => refusal("not{c}never") == "accepted")
  expect separators == ['\t', '\n', '\u{c}', '\r', ' ']
}

test "an error's offset counts bytes, and its column counts characters" {
  schema = Schema.new([Attribute { name: "größe", values: ["東"] }])
  expect schema.parse("größe is 東 東") fails ParseError { offset: 15, line: 1, column: 12, .. }
}

test "a value that's a keyword needs no quotes where it can only be a value" {
  schema = Schema.new([Attribute { name: "in", values: ["never", "or", "not"] }])
  expect "{schema.parse("in is never or in in (or)")}" == `"in" is not "not"`
}

test "parentheses can be nested to any depth" {
  expect tidied("not (".repeat(20_001) + "gift is yes" + ")".repeat(20_001)) == "gift is no"
}

test "any name is read back as it was written" (name: Text, value: Text) {
  schema = Schema.new([Attribute { name, values: [value, value + "2", value + "3"] }])
  for condition in [schema.one_of(name, [value]), schema.one_of(name, [value]).not()] {
    expect schema.parse("{condition}").alternatives() == condition.alternatives()
  }
}

const tokens: List<Text> = [
  "size is small", "gift is not no", "region", "north", "is", "in", "not", "and", "or", "always",
  "(", ")", ",", "\"", "\\", "é",
]

test "any run of tokens is either read or refused at a place in it" (picks: List<u8>) {
  text = picks.map(pick => tokens[Int(pick) % tokens.size]).join(" ")
  schema = shop()
  condition = schema.parse(text) catch e {
    expect e.offset <= text.size
    return
  }

  expect tidied("{condition}") == "{condition}"
}

// The text as it's written back, or why it's refused.
fn reread(attribute: Attribute, text: Str) -> Text {
  schema = Schema.new([attribute])
  "{schema.parse(text)}" catch e { "{e}" }
}

fn with_keywords(text: Str) -> Text {
  reread(Attribute { name: "always", values: ["yes", "no", "not"] }, text)
}

test with_keywords {
  `"always" is "not"` => `"always" is "not"`
  `"always" in (not)` => `"always" is "not"`
  "always is yes"     => `expected "and" or "or", on line 1, column 8`
  `"always" is not`   => "expected a value, on line 1, column 16"
}

test "an accent that's a combining mark makes a different name, which needs quotes" {
  (composed, combining) = ("caf\u{e9}", "cafe\u{301}")
  shops = Attribute { name: "shop", values: [composed, combining, "bar"] }
  schema = Schema.new([shops])
  (first, second) = (schema.one_of("shop", [composed]), schema.one_of("shop", [combining]))
  expect "{first}" == "shop is {composed}"
  expect "{second}" == "shop is \"{combining}\""
  expect "{first.and(second)}" == "never"
  expect reread(shops, "shop is {combining}")
    == `"shop" has no value called "cafe", on line 1, column 9`
}
