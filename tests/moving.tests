// Worked examples of moving a condition to a changed schema.
import conditions { Attribute, Changes, Move, Rename, Schema, Sources }

// Each line has an attribute's name and then its values.
fn schema_of(lines: [Text], impossible: Str) -> Schema {
  plain = Schema.new(lines.map(line => {
    words = line.words().map(word => "{word}")
    Attribute { name: words[0], values: words[1..] }
  }))

  plain.ruling_out(plain.parse(impossible))
}

const plans = "plan free pro team"
const sizes = "size small medium large"
const regions = "region north south west"
const gifts = "gift yes no"
const large_goes_north = "size is large and region is not north"

fn orders() -> Schema { schema_of([plans, sizes, regions, gifts], large_goes_north) }

fn zoned() -> Schema {
  schema_of(
    ["channel web shop", "gift no yes", "zone west southeast southwest north", sizes, plans],
    "size is large and zone is not north",
  )
}

const to_zone = Rename { from: "region", to: "zone" }

fn zoned_by(renamed: List<Rename>, sources: List<Sources> = []) -> Move {
  Move.new(orders(), zoned(), Changes { renamed, sources })
}

fn value_from(attribute: Str, value: Str, from: List<Text>) -> Sources {
  Sources { attribute, value, from }
}

test "a move can't name what the schema in question lacks" {
  expect zoned_by([Rename { from: "colour", to: "zone" }]) fails :unknown_old_attribute("colour")
  expect zoned_by([Rename { from: "size", to: "region" }]) fails :unknown_new_attribute("region")
  expect zoned_by([to_zone], [value_from("region", "west", [])]) fails :unknown_new_attribute(
    "region"
  )
  expect zoned_by([to_zone], [value_from("zone", "south", [])]) fails :unknown_new_value(
    "zone",
    "south",
  )
  expect zoned_by([to_zone], [value_from("zone", "southeast", ["east"])]) fails :unknown_old_value(
    "region",
    "east",
  )
  expect Move.new(orders(), zoned(), Changes {
    renamed: [to_zone],
    loosened: ["zone"],
  }) fails :unknown_old_attribute("zone")
}

test "two renames can't share a name" {
  expect zoned_by([to_zone, Rename { from: "size", to: "zone" }]) fails :repeated_new_name("zone")
  expect zoned_by([to_zone, Rename { from: "region", to: "channel" }]) fails :repeated_old_name(
    "region"
  )
  expect zoned_by([to_zone, to_zone]) fails :repeated_old_name("region")
}

test "a value's sources can't be listed twice" {
  south = value_from("zone", "southeast", ["south"])
  expect zoned_by([to_zone], [south, south]) fails :repeated_sources("zone", "southeast")
}

test "a value of an added attribute can't have sources, even none" {
  for from in [List<Text>(), ["north"]] {
    expect zoned_by(
      [to_zone],
      [value_from("channel", "web", from)],
    ) fails :sources_in_added_attribute("channel", "web")
  }

  // The old size went elsewhere, so the new one is added.
  expect zoned_by(
    [Rename { from: "size", to: "zone" }],
    [value_from("size", "small", [])],
  ) fails :sources_in_added_attribute("size", "small")
}

test "repeating a source or a loosened attribute is harmless" {
  sources = [value_from("zone", "southeast", ["south", "south"])]
  _ = Move.new(orders(), zoned(), Changes {
    renamed: [to_zone],
    sources,
    loosened: ["size", "size"],
  })
}
