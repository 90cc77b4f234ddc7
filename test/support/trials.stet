// What the scripts on declared rules share: building schemas, and checking calls under a CPU limit.
import conditions { Attribute, Condition, Schema }
import tasks

data Failure { job: Text, why: Text }

pub fn numbered(count: Size, pattern: Str) -> List<Text> {
  List.filled_by(count, number => pattern.replace("N", "{number}"))
}

// Declares the rules one by one.
pub fn ruled(attributes: [Attribute], rules: [Text]) -> Schema {
  plain = Schema.new(attributes)
  var schema = plain
  for rule in rules { schema = schema.ruling_out(plain.parse(rule)) }
  schema
}

pub fn in_time<R: Copy + Owned, E: Copy + Owned>(job: Str, work: fn() -> R fails E) -> R {
  limits = tasks.Limits { cpu: :total(5s), memory: 256 << 20 }
  tasks.isolated(limits: limits, () => work()) catch tasks.StopReport(report) {
    fail Failure { job, why: "{report}" }
  }
}

pub fn expect_text(job: Str, found: Condition, expected: Str) {
  if "{found}" != expected { fail Failure { job, why: "it gave {found}" } }
}

pub fn expect_same(job: Str, found: Condition, expected: Str) {
  if not found.compare(found.schema.parse(expected)).is_same() {
    fail Failure { job, why: "it gave {found}" }
  }
}
