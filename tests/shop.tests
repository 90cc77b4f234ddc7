// The schema that the examples in these tests share.
import conditions { Attribute, Case, Schema }

pub fn shop() -> Schema {
  Schema.new([
    Attribute { name: "size", values: ["small", "medium", "large", "huge"] },
    Attribute { name: "region", values: ["north", "south", "west"] },
    Attribute { name: "gift", values: ["yes", "no"] },
  ])
}

pub fn order(size: Str, region: Str, gift: Str) -> Case {
  Map<Text, Text>.of_pairs([("size", size), ("region", region), ("gift", gift)])
}
