// Harms that must never happen, stated with only the calls that a user makes. Each function returns
// true if no harm was done. A call that a user's input may make fail is caught, and the claim then
// says that no other call fails.
//
// This file has no "pub module" line, so the package's users can't import it.
import ./conditions {
  Attribute, Case, Changes, Condition, Move, Schema, unchanged_is_its_own_origin,
}
import ./text/grammar { Facts }
import ./text/joining { are_writable, joined, name_token }
import ./text/range_lemmas { a_range_means_its_numbers }
import ./text/tokens { Token }

// Someone who tries the case that a comparison supplied sees the difference for themselves.
pub fn a_supplied_case_shows_the_difference(first: Condition, second: Condition) -> Bool {
  claim succeeds and result

  comparison = first.compare(second) catch _ { return true }
  if comparison.only_first is some(case) and (second.matches(case) or not first.matches(case)) {
    return false
  }

  case = comparison.only_second else return true
  second.matches(case) and not first.matches(case)
}

// Replacing a filter with one that was called the same never changes what it selects.
pub fn the_same_never_disagree(first: Condition, second: Condition, case: Case) -> Bool {
  claim succeeds and result

  comparison = first.compare(second) catch _ { return true }
  answer = first.matches(case) catch _ { return true }
  not comparison.is_same() or second.matches(case) == answer
}

// No case is lost between a filter and its opposite, and none is in both.
pub fn opposites_split_every_case(condition: Condition, case: Case) -> Bool {
  claim succeeds and result

  answer = condition.matches(case) catch _ { return true }
  condition.not().matches(case) != answer
}

// Removing an attribute never hides a case that the filter selected.
pub fn a_removal_loses_nothing(condition: Condition, attribute: Str, case: Case) -> Bool {
  claim succeeds and result

  wider = condition.without(attribute) catch _ { return true }
  answer = condition.matches(case) catch _ { return true }
  wider.matches(case) or not answer
}

// An attribute that was removed is gone from the alternatives, so a program can stop offering it.
pub fn a_removed_attribute_is_gone(condition: Condition, attribute: Str) -> Bool {
  claim succeeds and result

  wider = condition.without(attribute) catch _ { return true }
  wider.alternatives().all(each => each.all(restriction => restriction.attribute != attribute))
}

// Adding rules never changes an answer that's still given.
pub fn adopting_changes_no_answer(schema: Schema, condition: Condition, case: Case) -> Bool {
  claim succeeds and result

  adopted = schema.adopt(condition) catch _ { return true }
  answer = adopted.matches(case) catch _ { return true }
  condition.matches(case) == answer
}

// A filter that's saved as its text always loads, and then selects what it did before. The schema
// may have been built again since, with other rules.
pub fn a_saved_filter_selects_the_same(condition: Condition, schema: Schema, case: Case) -> Bool {
  claim succeeds and result

  if schema.attributes() != condition.schema.attributes() { return true }
  answer = condition.matches(case) catch _ { return true }
  _ = schema.always().matches(case) catch _ { return true }
  schema.parse("{condition}").matches(case) == answer
}

// No condition is written in a way that its own schema refuses to load.
pub fn a_saved_filter_always_loads(condition: Condition) -> Bool {
  claim succeeds and result

  condition.schema.parse("{condition}").compare(condition).is_same()
}

// Shortening "hour in (9, 10, 11)" to "hour in (9-11)" never changes what a filter selects, and the
// range is refused just when the list would be. A value with the range's name is the one exception.
pub fn a_range_selects_what_its_numbers_would(
  schema: Schema,
  attribute: Size,
  first: Size,
  last: Size,
) -> Bool {
  require attribute < schema.attributes().size, first <= last
  claim succeeds and result

  Attribute { name, values } = schema.attributes()[attribute]
  word = "{first}-{last}"
  if values.has(word) { return true }

  numbers = List.filled_by(last - first + 1, at => "{first + at}")
  tokens: List<Token> = [name_token(name), :word("in"), :open, :word(copy word), :close]
  proof a_range_means_its_numbers(
    schema.attributes(),
    attribute,
    first,
    last,
    word,
    numbers,
    tokens,
  )
  ranged = spelled_and_parsed(schema, tokens)
  listed = schema.one_of(name, numbers) catch _ { return ranged is none }
  ranged is some(condition) and condition.compare(listed).is_same()
}

fn spelled_and_parsed(schema: Schema, tokens: [Token]) -> Condition? {
  proved require are_writable(tokens)
  claim if result is some(condition) { identical(condition.schema, schema) }
  claim every case: List<Size> {
    if schema.is_possible(case) {
      Facts { attributes: schema.attributes(), case }.answer(tokens)
        == if result is some(condition) { condition.accepts(case) } else { none }
    }
  }

  schema.parse(joined(tokens)) catch _ { none }
}

// Keeping the narrow form never selects anyone whom the wide form would leave out.
pub fn narrow_is_inside_wide(move: Move, condition: Condition, case: Case) -> Bool {
  claim succeeds and result

  moved = move.apply(condition) catch _ { return true }
  answer = moved.narrow.matches(case) catch _ { return true }
  moved.wide.matches(case) or not answer
}

// A move takes no side. If a filter and its opposite are both moved, a case is left out of one's
// narrow form just when it's in the other's wide form.
pub fn a_move_takes_no_side(move: Move, condition: Condition, case: Case) -> Bool {
  claim succeeds and result

  moved = move.apply(condition) catch _ { return true }
  answer = moved.narrow.matches(case) catch _ { return true }
  move.apply(condition.not()).wide.matches(case) != answer
}

// A move that only changes the rules asks about nobody who's possible both before and after it.
pub fn new_rules_change_no_answer(
  condition: Condition,
  schema: Schema,
  loosened: List<Text>,
  case: Case,
) -> Bool {
  claim succeeds and result

  if schema.attributes() != condition.schema.attributes() { return true }
  changes = Changes { loosened }
  move = Move.new(condition.schema, schema, changes) catch _ { return true }
  answer = condition.matches(case) catch _ { return true }
  _ = schema.always().matches(case) catch _ { return true }
  proof unchanged_is_its_own_origin(condition.schema, schema, changes)
  moved = move.apply(condition)
  moved.narrow.matches(case) == answer and moved.wide.matches(case) == answer
}
