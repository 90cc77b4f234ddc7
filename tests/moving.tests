// Worked examples of moving a condition to a changed schema.
import conditions { Attribute, Changes, Move, Rename, Schema, Sources }

// Each line has an attribute's name and then its values.
fn schema_of(lines: [Text], rule: Str) -> Schema {
  plain = Schema.new(lines.map(line => {
    words = line.words().map(word => "{word}")
    Attribute { name: words[0], values: words[1..] }
  }))

  plain.ruling_out(plain.parse(rule))
}

const plans = "plan free pro team"
const sizes = "size small medium large"
const regions = "region north south west"
const gifts = "gift yes no"
const large_goes_north = "size is large and region is not north"

fn orders() -> Schema { schema_of([plans, sizes, regions, gifts], large_goes_north) }

fn zoned() -> Schema {
  schema_of(
    ["channel web shop", "gift no yes", "zone west southeast southwest north", sizes, plans],
    "size is large and zone is not north",
  )
}

const to_zone = Rename { from: "region", to: "zone" }

fn zoned_by(renamed: List<Rename>, sources: List<Sources> = []) -> Move {
  Move.new(orders(), zoned(), Changes { renamed, sources })
}

fn value_from(attribute: Str, value: Str, from: List<Text>) -> Sources {
  Sources { attribute, value, from }
}

// Narrow and wide mean what these texts do in the new schema.
fn check(to: Schema, changes: Changes, text: Str, narrow: Str, wide: Str) {
  check_from(orders(), to, changes, text, narrow, wide)
}

fn check_from(from: Schema, to: Schema, changes: Changes, text: Str, narrow: Str, wide: Str) {
  moved = Move.new(from, to, changes).apply(from.parse(text))
  expect moved.narrow.compare(to.parse(narrow)).is_same()
  expect moved.wide.compare(to.parse(wide)).is_same()
}

fn with_plans(line: Str) -> Schema { schema_of([line, sizes, regions, gifts], large_goes_north) }

fn plan_from(value: Str, from: List<Text>) -> Changes {
  Changes { sources: [value_from("plan", value, from)] }
}

test "a value is added" {
  to = with_plans("plan free pro team trial")
  paid = "plan in (pro, team)"
  north = "region is north"
  check(to, Changes {}, "plan is not free", paid, "plan is not free")
  check(to, Changes {}, north, north, north)
  check(to, plan_from("trial", ["free"]), "plan is not free", paid, paid)
  check(
    to,
    plan_from("trial", []),
    north,
    "{north} and plan is not trial",
    "{north} or plan is trial",
  )
}

test "an attribute is renamed, and a value is split" {
  sources = ["southeast", "southwest"].map(value => value_from("zone", value, ["south"]))
  both = "gift is yes and zone in (southeast, southwest)"
  check(
    zoned(),
    Changes { renamed: [to_zone], sources },
    "region is south and gift is yes",
    both,
    both,
  )
}

test "two values swap" {
  sources = [value_from("plan", "pro", ["team"]), value_from("plan", "team", ["pro"])]
  check(orders(), Changes { sources }, "plan is pro", "plan is team", "plan is team")
}

test "two attributes swap, or one takes the name of another that's retired" {
  schema = schema_of(["a yes no", "b yes no"], "never")
  to_b = Rename { from: "a", to: "b" }
  swapped = Changes { renamed: [to_b, Rename { from: "b", to: "a" }] }
  text = "a is yes and b is no"
  check_from(schema, schema, swapped, text, "b is yes and a is no", "b is yes and a is no")
  check_from(schema, schema, Changes { renamed: [to_b] }, text, "never", "b is yes")
}

test "a value is retired, or merged into another" {
  to = with_plans("plan free pro")
  team_gifts = "plan is team and gift is yes"
  merged = plan_from("pro", ["pro", "team"])
  check(to, Changes {}, team_gifts, "never", "never")
  check(to, merged, team_gifts, "never", "plan is pro and gift is yes")
  check(to, merged, "plan is not free", "plan is pro", "plan is pro")
}

test "an attribute is retired" {
  to = schema_of([plans, sizes, gifts], "never")
  check(to, Changes {}, "region is north", "size is large", "always")
  check(
    to,
    Changes {},
    "region is south and gift is yes",
    "never",
    "size is not large and gift is yes",
  )
}

test "renaming an attribute to itself, or loosening one that's retired, changes nothing" {
  from = schema_of([sizes, "region north south"], "size is large and region is south")
  move = Move.new(
    from,
    schema_of([sizes], "never"),
    each(
      Changes {},
      Changes { renamed: [Rename { from: "size", to: "size" }], loosened: ["region"] },
    ),
  )

  north = move.apply(from.parse("region is north"))
  expect "{north.narrow}" == "size is large" and "{north.wide}" == "always"

  small = move.apply(from.parse("size is small"))
  expect "{small.narrow}" == "size is small" and "{small.wide}" == "size is small"
}

test "a rule is lifted" {
  to = schema_of([plans, sizes, regions, gifts], "never")
  gift = "gift is yes"
  bigger = "size is not small"
  check(
    to,
    Changes {},
    gift,
    "gift is yes and (size is not large or region is north)",
    "gift is yes or (size is large and region is not north)",
  )

  both = Changes { loosened: ["size", "region"] }
  check(to, both, gift, gift, gift)
  check(to, both, bigger, "size is medium or (size is large and region is north)", bigger)
  check(to, Changes { loosened: ["region"] }, bigger, bigger, bigger)
}

test "a value is added under a rule" {
  continents = "continent europe america"
  misplaced = "country in (us, ca) and continent is europe or country not in (us, ca) and continent is america"
  from = schema_of(["country de fr us ca", continents], misplaced)
  to = schema_of(["country de fr us ca es", continents], misplaced)
  europe = "continent is europe"
  check_from(from, to, Changes {}, "country is us", "country is us", "country is us")
  check_from(from, to, Changes {}, "country is de", "country is de", "country in (de, es)")
  check_from(from, to, Changes {}, europe, europe, europe)
  check_from(from, to, Changes {}, "country in (de, fr)", europe, europe)

  asking = Changes { sources: [value_from("country", "es", [])] }
  check_from(from, to, asking, "country in (de, fr)", "country in (de, fr)", europe)
}

test "a saved text is carried through a move, as README.md shows" {
  from = schema_of([plans, "region north south"], "never")
  to = schema_of(["plan free pro team trial", "zone north southeast southwest"], "never")
  sources = ["southeast", "southwest"].map(value => value_from("zone", value, ["south"]))
  move = Move.new(from, to, Changes { renamed: [to_zone], sources })

  south = move.apply(from.parse("region is south"))
  expect south.wide.compare(south.narrow).is_same() and "{south.narrow}" == "zone is not north"

  paid = move.apply(from.parse("plan is not free"))
  expect "{paid.narrow}" == "plan in (pro, team)" and "{paid.wide}" == "plan is not free"
  expect paid.wide.compare(paid.narrow).only_first is some(case) and case["plan"] == "trial"
}

test "a schema with no attributes can be moved to and from" {
  empty = Schema.new([])
  check(empty, Changes {}, "gift is yes", "never", "always")
  check_from(empty, orders(), Changes {}, "always", "always", "always")
  check_from(empty, orders(), Changes {}, "never", "never", "never")
}

test "a move only applies to a condition of the old schema, however that was declared" {
  sources = ["southeast", "southwest"].map(value => value_from("zone", value, ["south"]))
  move = zoned_by([to_zone], sources)
  lines: List<Text> = [plans, sizes, regions, gifts]
  expect move.apply(zoned().always()) fails :different_schemas
  expect move.apply(schema_of(lines, "never").always()) fails :different_schemas
  expect move.apply(
    orders().ruling_out(orders().parse("gift is no")).always()
  ) fails :different_schemas

  half = schema_of(lines, "size is large and region is west")
  stepwise = half.ruling_out(half.parse("size is large and region is south"))
  expect "{move.apply(stepwise.parse("size is large and region is north")).wide}" == "size is large"
}

test "a move can't name what the schema in question lacks" {
  expect zoned_by([Rename { from: "colour", to: "zone" }]) fails :unknown_old_attribute("colour")
  expect zoned_by([Rename { from: "size", to: "region" }]) fails :unknown_new_attribute("region")
  expect zoned_by([to_zone], [value_from("region", "west", [])]) fails :unknown_new_attribute(
    "region"
  )
  expect zoned_by([to_zone], [value_from("zone", "south", [])]) fails :unknown_new_value(
    "zone",
    "south",
  )
  expect zoned_by([to_zone], [value_from("zone", "southeast", ["east"])]) fails :unknown_old_value(
    "region",
    "east",
  )
  expect Move.new(orders(), zoned(), Changes {
    renamed: [to_zone],
    loosened: ["zone"],
  }) fails :unknown_old_attribute("zone")
}

test "two renames can't share a name" {
  expect zoned_by([to_zone, Rename { from: "size", to: "zone" }]) fails :repeated_new_name("zone")
  expect zoned_by([to_zone, Rename { from: "region", to: "channel" }]) fails :repeated_old_name(
    "region"
  )
  expect zoned_by([to_zone, to_zone]) fails :repeated_old_name("region")
}

test "a value's sources can't be listed twice" {
  south = value_from("zone", "southeast", ["south"])
  expect zoned_by([to_zone], [south, south]) fails :repeated_sources("zone", "southeast")
}

test "a value of an added attribute can't have sources, even none" {
  for from in [List<Text>(), ["north"]] {
    expect zoned_by(
      [to_zone],
      [value_from("channel", "web", from)],
    ) fails :sources_in_added_attribute("channel", "web")
  }

  // The old size went elsewhere, so the new one is added.
  expect zoned_by(
    [Rename { from: "size", to: "zone" }],
    [value_from("size", "small", [])],
  ) fails :sources_in_added_attribute("size", "small")
}

test "repeating a source or a loosened attribute is harmless" {
  sources = [value_from("zone", "southeast", ["south", "south"])]
  changes = Changes { renamed: [to_zone], sources, loosened: ["size", "size"] }
  check(zoned(), changes, "region is west", "zone is west", "zone in (west, southwest)")
}
