// What the scripts on declared rules share: building schemas, and checking calls under a CPU limit.
import conditions { Attribute, Condition, Schema }
import tasks

data Failure { job: Text, why: Text }

pub fn numbered(count: Size, pattern: Str) -> List<Text> {
  List.filled_by(count, number => pattern.replace("N", "{number}"))
}

// Declares the rules one by one.
pub fn ruled(attributes: [Attribute], rules: [Text]) -> Schema {
  plain = Schema.new(attributes)
  var schema = plain
  for rule in rules { schema = schema.ruling_out(plain.parse(rule)) }
  schema
}

pub fn in_time<R: Copy + Owned, E: Copy + Owned>(job: Str, work: fn() -> R fails E) -> R {
  limits = tasks.Limits { cpu: :total(5s), memory: 256 << 20 }
  tasks.isolated(limits: limits, () => work()) catch tasks.StopReport(report) {
    fail Failure { job, why: "{report}" }
  }
}

pub fn expect_text(job: Str, found: Condition, expected: Str) {
  if "{found}" != expected { fail Failure { job, why: "it gave {found}" } }
}

pub fn expect_same(job: Str, found: Condition, expected: Str) {
  if not found.compare(found.schema.parse(expected)).is_same() {
    fail Failure { job, why: "it gave {found}" }
  }
}

// The alternatives may come in any order.
pub fn expect_alternatives(job: Str, found: Condition, expected: [Text]) {
  plain = Schema.new(found.schema.attributes())
  texts = found.alternatives().map(each => "{plain.of_alternatives([each])}")
  if texts.sorted() != expected.sorted() { fail Failure { job, why: "it gave {found}" } }
}

// It means what the text does, and has no more than this many alternatives.
pub fn expect_short(job: Str, found: Condition, expected: Str, most: Size) {
  count = found.alternatives().size
  if count > most { fail Failure { job, why: "it gave {count} alternatives" } }
  expect_same(job, found, expected)
}

// The attributes a0, b0, a1, b1 and so on.
pub fn pairs(count: Size, values: List<Text>) -> List<Attribute> {
  List
    .filled_by(count, n => ["a", "b"].map(name => Attribute { name: "{name}{n}", values }))
    .join([])
}

pub fn kinds(count: Size) -> Attribute { Attribute { name: "kind", values: numbered(count, "kN") } }

pub fn plans(values: List<Text>) -> Attribute { Attribute { name: "plan", values } }

pub fn any_of(count: Size, pattern: Str) -> Text { "({numbered(count, pattern).join(" or ")})" }

pub fn all_of(count: Size, pattern: Str) -> Text { "({numbered(count, pattern).join(" and ")})" }

// The free cases, and the trial cases in which no pair is both yes, if only kind N may have aN
// without bN. It's spelled out, so that reading it takes no negation.
pub fn free_or_like_it(count: Size) -> Text {
  unset = numbered(count, "aN is not yes")
  ways = List.filled_by(
    count,
    n => (copy unset[..n] + ["b{n} is not yes"] + unset[n + 1..]).join(" and "),
  )
  "plan is free or plan is trial and ({unset.join(" and ")} or {ways.join(" or ")})"
}
