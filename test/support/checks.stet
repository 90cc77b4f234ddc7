// How the scripts check a result, and limit the time that it takes. `job` names it in a failure.
import conditions { Condition, Schema }
import tasks

pub data Failure { job: Text, why: Text }

// Fails if the work takes more CPU time than the limit, or more than 256 MiB.
pub fn in_time<R: Copy + Owned, E: Copy + Owned>(
  job: Str,
  limit: Duration,
  work: fn() -> R fails E,
) -> R {
  limits = tasks.Limits { cpu: :total(limit), memory: 256 << 20 }
  tasks.isolated(limits: limits, () => work()) catch tasks.StopReport(report) {
    fail Failure { job, why: "{report}" }
  }
}

pub fn expect_true(job: Str, is_right: Bool) {
  if not is_right { fail Failure { job, why: "the answer is wrong" } }
}

pub fn expect_text(job: Str, found: Condition, expected: Str) {
  if "{found}" != expected { fail Failure { job, why: "it gave {found}" } }
}

pub fn expect_same(job: Str, found: Condition, expected: Condition) {
  if not found.compare(expected).is_same() { fail Failure { job, why: "it gave {found}" } }
}

// It means what the text does, however it's worded.
pub fn expect_meaning(job: Str, found: Condition, expected: Str) {
  expect_same(job, found, found.schema.parse(expected))
}

// It means what the text does, and has no more than this many alternatives.
pub fn expect_short(job: Str, found: Condition, expected: Str, most: Size) {
  count = found.alternatives().size
  if count > most { fail Failure { job, why: "it gave {count} alternatives" } }
  expect_meaning(job, found, expected)
}

// The alternatives may come in any order.
pub fn expect_alternatives(job: Str, found: Condition, expected: [Text]) {
  plain = Schema.new(found.schema.attributes())
  texts = found.alternatives().map(each => "{plain.of_alternatives([each])}")
  if texts.sorted() != expected.sorted() { fail Failure { job, why: "it gave {found}" } }
}
