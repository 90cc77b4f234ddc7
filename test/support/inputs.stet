// The attributes, schemas and texts that the scripts share.
import conditions { Attribute, Schema }

// Returns the pattern with 0, 1, 2 and so on in place of N.
pub fn numbered(count: Size, pattern: Str) -> List<Text> {
  List.filled_by(count, number => pattern.replace("N", "{number}"))
}

// Declares the rules one by one.
pub fn ruled(attributes: [Attribute], rules: [Text]) -> Schema {
  plain = Schema.new(attributes)
  var schema = plain
  for rule in rules { schema = schema.ruling_out(plain.parse(rule)) }
  schema
}

pub fn numbered_attributes(count: Size, pattern: Str, values: List<Text>) -> List<Attribute> {
  numbered(count, pattern).map(name => Attribute { name, values })
}

pub fn flags(count: Size, pattern: Str) -> List<Attribute> {
  numbered_attributes(count, pattern, ["yes", "no"])
}

// The attributes a0, b0, a1, b1 and so on.
pub fn flag_pairs(count: Size, values: List<Text>) -> List<Attribute> {
  List
    .filled_by(count, n => ["a", "b"].map(name => Attribute { name: "{name}{n}", values }))
    .join([])
}

pub fn kinds(count: Size) -> Attribute { Attribute { name: "kind", values: numbered(count, "kN") } }

pub fn plans(values: List<Text>) -> Attribute { Attribute { name: "plan", values } }

pub fn any_of(count: Size, pattern: Str) -> Text { "({numbered(count, pattern).join(" or ")})" }

pub fn all_of(count: Size, pattern: Str) -> Text { "({numbered(count, pattern).join(" and ")})" }

// The free cases, and the trial cases in which no pair is both yes, if only kind N may have aN
// without bN. It's spelled out, so that reading it takes no negation.
pub fn free_or_like_it(count: Size) -> Text {
  unset = numbered(count, "aN is not yes")
  ways = List.filled_by(
    count,
    n => (copy unset[..n] + ["b{n} is not yes"] + unset[n + 1..]).join(" and "),
  )
  "plan is free or plan is trial and ({unset.join(" and ")} or {ways.join(" or ")})"
}
