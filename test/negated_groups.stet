// Reads texts that have "not" before a group of "and"s, under a CPU limit. Each takes some
// milliseconds if it's worked out the right way, and would never end if it's worked out the wrong
// one.
import conditions { Schema }
import random { Rng }
import ./support/checks { expect_alternatives, expect_same, in_time }
import ./support/inputs { any_of, flags, numbered, plans }

const limit = 1s

fn main() {
  failed_checks()
  a_long_choice_that_is_cut_down()
  for seed in 0..100 {
    var rng = random.new(seed)
    quick_part_by_part(edit rng)
    quick_when_multiplied_out(edit rng)
  }

  long_groups()
}

fn failed_checks() {
  checks = numbered(50, "(aN is yes or bN is yes)").join(" and ")
  failures = numbered(50, "aN is no and bN is no")
  expect_read("not ({checks})", failures)
  expect_read(
    "not ({numbered(50, "(aN is yes or bN is yes or cN is yes)").join(" and ")})",
    numbered(50, "aN is no and bN is no and cN is no"),
  )

  expect_read("plan is pro and not ({checks})", failures.map(each => "{each} and plan is pro"))
  expect_read("not (plan is pro and {checks})", failures + ["plan is free"])
  expect_read(
    "not ((a0 is yes or b0 is yes) and (a0 is no or b0 is yes) and (a1 is yes or b1 is yes))",
    ["b0 is no", "a1 is no and b1 is no"],
  )
}

// The choice's own opposite has 2^30 alternatives.
fn a_long_choice_that_is_cut_down() {
  expect_read("not (a0 is yes and b0 is yes and {choice(30, "")})", ["a0 is no", "b0 is no"])
}

const kinds_of_check: List<Text> = [
  "aN is yes",
  "(aN is yes or bN is yes)",
  "(aN is yes or bN is no or cN is yes)",
  "(aN is yes or (bN is yes and cN is yes))",
  "(aN is yes or bN is yes or plan is pro)",
  "not (aN is no and bN is no)",
  "not (aN is no or bN is no and cN is no)",
]

// Each of these leaves the short answer short.
const surroundings: List<Text> = [
  "not TERM",
  "not not not TERM",
  "plan is pro and not TERM",
  "not TERM or c0 is yes",
  "(c0 is no or (not TERM and c1 is no)) and c2 is no",
  "not (not (not TERM))",
  "not (c0 is yes and not (not TERM or c1 is yes))",
]

// If each part is quick to negate, so is the whole, however it's grouped and wherever it stands.
fn quick_part_by_part(edit rng: Rng) {
  var parts = List.filled_by(28, at => pick(edit rng, kinds_of_check).replace("N", "{22 + at}"))
  parts.push(pick(edit rng, [
    "never",
    "not {choice(20, "")}",
    "not (c3 is yes and {choice(20, "")})",
    grouped(edit rng, cut_down_choice(edit rng)),
  ]))

  rng.shuffle(edit parts)
  around = pick(edit rng, surroundings)
  by_parts = around.replace("not TERM", "({parts.map(part => "not {part}").join(" or ")})")
  schema = eligibility()
  expected = in_time(by_parts, limit, () => schema.parse(by_parts))
  text = around.replace("TERM", grouped(edit rng, parts))
  expect_same(text, in_time(text, limit, () => schema.parse(text)), expected)
}

// If the parts cut each other down, it doesn't matter that one of them can't be negated by itself.
fn quick_when_multiplied_out(edit rng: Rng) {
  parts = cut_down_choice(edit rng)
  schema = eligibility()
  var whole = schema.always()
  for part in parts { whole = whole.and(schema.parse(part)) }
  text = "not {grouped(edit rng, parts)}"
  expect_same(text, in_time(text, limit, () => schema.parse(text)), whole.not())
}

// Parts whose product is short, among which is a choice whose opposite has 2^20 alternatives.
fn cut_down_choice(edit rng: Rng) -> List<Text> {
  cut = match rng.below(3) {
    0 => "a7 is yes and b7 is yes"
    1 => "c4 is no"
    else => choice(20, " and c4 is no")
  }

  var parts: List<Text> = [choice(20, " and c4 is yes"), "({cut})", "(a20 is yes or b20 is yes)"]
  rng.shuffle(edit parts)
  parts
}

// A group may repeat itself, and each edit may have wrapped it in more parentheses.
fn long_groups() {
  checks = numbered(50, "(aN is yes or bN is yes)").join(" and ")
  failures = numbered(50, "aN is no and bN is no")
  expect_read("not ({checks}{" and a0 is yes".repeat(1000)})", failures[1..] + ["a0 is no"])
  expect_read("not {"(always and ".repeat(1000)}{checks}{")".repeat(1000)}", failures)
  expect_read("not {"(".repeat(1000)}{checks}{" and always)".repeat(1000)}", failures)
}

// Joins the parts with "and" in parentheses, with more of them around some runs of parts.
fn grouped(edit rng: Rng, take parts: List<Text>) -> Text {
  for _ in 0..rng.below(2) * rng.below(parts.size) {
    start = rng.below(parts.size)
    end = min(parts.size, start + 1 + rng.below(8))
    parts[start] = "({parts[start..end].join(" and ")})"
    parts.remove_range(start + 1, end)
  }

  "({parts.join(" and ")})"
}

fn choice(count: Size, also: Str) -> Text { any_of(count, "(aN is yes and bN is yes{also})") }

fn pick(edit rng: Rng, texts: [Text]) -> Text { texts[rng.below(texts.size)] }

fn eligibility() -> Schema {
  Schema.new(flags(50, "aN") + flags(50, "bN") + flags(50, "cN") + [plans(["free", "pro"])])
}

fn expect_read(text: Str, alternatives: [Text]) {
  schema = eligibility()
  expect_alternatives(text, in_time(text, limit, () => schema.parse(text)), alternatives)
}
