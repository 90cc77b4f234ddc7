import conditions { Attribute, Problem, Schema }
import ./shop { shop }

fn size_text(values: [Text]) -> Text {
  schema = Schema.new([Attribute { name: "size", values: ["xs", "s", "m", "l", "xl"] }])
  "{schema.one_of("size", values)}"
}

test size_text {
  []                          => "never"
  ["m"]                       => "size is m"
  ["l", "s"]                  => "size in (s, l)"
  ["s", "m", "l"]             => "size not in (xs, xl)"
  ["s", "m", "l", "xl"]       => "size is not xs"
  ["xs", "s", "m", "l", "xl"] => "always"
}

test "alternatives get parentheses where and meets or" {
  both = shop().one_of("gift", ["no"]).and(shop().one_of("size", ["small"]))
  expect "{both}" == "size is small and gift is no"
  expect "{shop().one_of("region", ["west"]).or(both)}"
    == "region is west or (size is small and gift is no)"
}

fn name_text(name: Str) -> Text {
  "{Schema.new([Attribute { name: "a", values: [name, "other"] }]).one_of("a", [name])}"
}

test name_text {
  "Zürich"      => "a is Zürich"
  "東京٣"       => "a is 東京٣"
  "5€"          => `a is "5€"`
  "a\u{202e}b"  => `a is "a\u{202e}b"`
  "-1.5"        => "a is -1.5"
  ""            => `a is ""`
  "not"         => `a is "not"`
  "x or a is y" => `a is "x or a is y"`
  `5" \ 2`      => `a is "5\" \\ 2"`
  "two\nlines"  => `a is "two\u{a}lines"`
}

// The proofs take the code's word for which characters make up a bare name.
test "an ASCII name is only bare if it has just letters, digits, _, - and ." {
  bare = "abcdefghijklmnopqrstuvwxyzABCDEFGHIJKLMNOPQRSTUVWXYZ0123456789_-."
  for code in 0..128 {
    c = Char(u8(code))
    expect (name_text("x{c}") == "a is x{c}") == bare.contains("{c}")
  }
}

test "a name can't put anything in the text that's unsafe to print" (name: Text) {
  expect name_text("{name}\u{1b}\u{202e}").char_list().all(c => not c.is_unsafe_to_print())
}

fn problem_text(problem: Problem) -> Text { "{problem}" }

test problem_text {
  :repeated_attribute("size")   => `there are two attributes called "size"`
  :repeated_value("size", "xl") => `"size" has the value "xl" twice`
  :no_values("size")            => `"size" has no values`
  :missing_attribute("size")    => `the case has no value for "size"`
  :impossible_case              => "the case was declared impossible"
  :nothing_possible             => "that would make every case impossible"
  :different_schemas            => "the schemas differ in their attributes or in what's impossible"
}
