// Reads texts that have "not" before a group of "and"s, under a CPU limit. Each takes some
// milliseconds if it's worked out the right way, and would never end if it's worked out the wrong
// one.
import conditions { Attribute, Condition, Schema }
import tasks

data Misread { text: Text, why: Text }

fn main() {
  failed_checks()
  a_long_choice_that_is_cut_down()
}

fn failed_checks() {
  checks = numbered(50, "(aN is yes or bN is yes)").join(" and ")
  failures = numbered(50, "aN is no and bN is no")
  expect_read("not ({checks})", failures)
  expect_read(
    "not ({numbered(50, "(aN is yes or bN is yes or cN is yes)").join(" and ")})",
    numbered(50, "aN is no and bN is no and cN is no"),
  )

  expect_read("plan is pro and not ({checks})", failures.map(each => "{each} and plan is pro"))
  expect_read("not (plan is pro and {checks})", failures + ["plan is free"])
  expect_read(
    "not ((a0 is yes or b0 is yes) and (a0 is no or b0 is yes) and (a1 is yes or b1 is yes))",
    ["b0 is no", "a1 is no and b1 is no"],
  )
}

// The choice's own opposite has 2^30 alternatives.
fn a_long_choice_that_is_cut_down() {
  choice = numbered(30, "(aN is yes and bN is yes)").join(" or ")
  expect_read("not (a0 is yes and b0 is yes and ({choice}))", ["a0 is no", "b0 is no"])
}

fn numbered(count: Size, pattern: Str) -> List<Text> {
  List.filled_by(count, number => pattern.replace("N", "{number}"))
}

fn eligibility() -> Schema {
  names = numbered(50, "aN") + numbered(50, "bN") + numbered(50, "cN")
  plan = Attribute { name: "plan", values: ["free", "pro"] }
  Schema.new(names.map(name => Attribute { name, values: ["yes", "no"] }) + [plan])
}

// The alternatives may come in any order.
fn expect_read(text: Str, expected: [Text]) {
  schema = eligibility()
  found = read_in_time(schema, text).alternatives().map(each => "{schema.of_alternatives([each])}")
  if found.sorted() != expected.sorted() { fail Misread { text, why: "it was read as {found}" } }
}

fn read_in_time(schema: Schema, text: Str) -> Condition {
  limits = tasks.Limits { cpu: :total(1s), memory: 256 << 20 }
  tasks.isolated(limits: limits, () => schema.parse(text)) catch tasks.StopReport(report) {
    fail Misread { text, why: "{report}" }
  }
}
