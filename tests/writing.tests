import conditions { Attribute, Schema }
import ./shop { shop }

fn size_text(values: [Text]) -> Text {
  schema = Schema.new([Attribute { name: "size", values: ["xs", "s", "m", "l", "xl"] }])
  "{schema.one_of("size", values)}"
}

test size_text {
  []                          => "never"
  ["m"]                       => "size is m"
  ["l", "s"]                  => "size in (s, l)"
  ["s", "m", "l"]             => "size not in (xs, xl)"
  ["s", "m", "l", "xl"]       => "size is not xs"
  ["xs", "s", "m", "l", "xl"] => "always"
}

test "alternatives get parentheses where and meets or" {
  both = shop().one_of("gift", ["no"]).and(shop().one_of("size", ["small"]))
  expect "{both}" == "size is small and gift is no"
  expect "{shop().one_of("region", ["west"]).or(both)}"
    == "region is west or (size is small and gift is no)"
}

fn name_text(name: Str) -> Text {
  "{Schema.new([Attribute { name: "a", values: [name, "other"] }]).one_of("a", [name])}"
}

test name_text {
  "Zürich"      => "a is Zürich"
  "-1.5"        => "a is -1.5"
  ""            => `a is ""`
  "not"         => `a is "not"`
  "x or a is y" => `a is "x or a is y"`
  `5" \ 2`      => `a is "5\" \\ 2"`
  "two\nlines"  => `a is "two\u{a}lines"`
}
