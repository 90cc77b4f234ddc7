// What a condition's tokens say about one case. Reading and writing are both proved against this.
// None of it runs, and it shares no code with them.
//
//     condition = term { "or" term }
//     term      = operand { "and" operand }
//     operand   = "not" operand | "(" condition ")" | test
//     test      = "always" | "never"
//               | attribute "is" [ "not" ] value
//               | attribute [ "not" ] "in" "(" [ item { "," item } ] ")"
//     item      = value | range
//
// Each function reads its part from the start of the tokens, and returns none if it isn't there.
import ../names { Attribute, Names }
import ./tokens { Token }

// The attributes that a text may mention, and the number of each one's value in the case.
pub spec data Facts { attributes: List<Attribute>, case: List<Size> }

// Whether a part of the text is true of the case, and the tokens that come after it.
pub spec data Part { is_true: Bool, rest: List<Token> }

pub spec fn Facts.of(names: Names, case: [Size]) -> Facts {
  Facts { attributes: names.attributes, case }
}

// Whether the tokens are true of the case, or none if they aren't a condition.
pub spec fn Facts.answer(self, tokens: [Token]) -> Bool? {
  whole = try @condition(tokens)
  if whole.rest.size == 0 { whole.is_true } else { none }
}

pub spec fn Facts.condition(self, tokens: [Token]) -> Part? {
  decreases (tokens.size, 2)
  claim if result is some(part) { part.rest.size < tokens.size }

  @more_terms(try @term(tokens))
}

pub spec fn Facts.more_terms(self, so_far: Part) -> Part? {
  decreases (so_far.rest.size, 0)
  claim if result is some(part) { part.rest.size <= so_far.rest.size }

  if not has_keyword(so_far.rest, "or") { return so_far }
  next = try @term(so_far.rest[1..])
  @more_terms(Part { is_true: so_far.is_true or next.is_true, rest: next.rest })
}

pub spec fn Facts.term(self, tokens: [Token]) -> Part? {
  decreases (tokens.size, 1)
  claim if result is some(part) { part.rest.size < tokens.size }

  @more_operands(try @operand(tokens))
}

pub spec fn Facts.more_operands(self, so_far: Part) -> Part? {
  decreases (so_far.rest.size, 0)
  claim if result is some(part) { part.rest.size <= so_far.rest.size }

  if not has_keyword(so_far.rest, "and") { return so_far }
  next = try @operand(so_far.rest[1..])
  @more_operands(Part { is_true: so_far.is_true and next.is_true, rest: next.rest })
}

pub spec fn Facts.operand(self, tokens: [Token]) -> Part? {
  decreases (tokens.size, 0)
  claim if result is some(part) { part.rest.size < tokens.size }

  if has_keyword(tokens, "not") { return opposite(@operand(tokens[1..])) }
  if tokens.first() is some(:open) { return closed(@condition(tokens[1..])) }
  @simple_test(tokens)
}

pub spec fn Facts.simple_test(self, tokens: [Token]) -> Part? {
  opaque

  claim if result is some(part) { part.rest.size < tokens.size }

  if has_keyword(tokens, "always") { return Part { is_true: true, rest: tokens[1..] } }
  if has_keyword(tokens, "never") { return Part { is_true: false, rest: tokens[1..] } }

  attribute = try @attributes.find_where(each => has_name(tokens, each.name))
  allowed_values(@attributes[attribute].values, try @case.get(attribute), tokens[1..])
}

// What follows the attribute in a test. `actual` is the number of its value in the case.
pub spec fn allowed_values(values: [Text], actual: Int, tokens: [Token]) -> Part? {
  claim if result is some(part) { part.rest.size < tokens.size }

  if has_keyword(tokens, "is") {
    if has_keyword(tokens[1..], "not") { return opposite(value(values, actual, tokens[2..])) }
    return value(values, actual, tokens[1..])
  }

  if has_keyword(tokens, "in") { return value_list(values, actual, tokens[1..]) }
  if not (has_keyword(tokens, "not") and has_keyword(tokens[1..], "in")) { return none }
  opposite(value_list(values, actual, tokens[2..]))
}

pub spec fn value(values: [Text], actual: Int, tokens: [Token]) -> Part? {
  claim if result is some(part) { part.rest.size < tokens.size }

  number = try values.find_where(each => has_name(tokens, each))
  Part { is_true: number == actual, rest: tokens[1..] }
}

pub spec fn value_list(values: [Text], actual: Int, tokens: [Token]) -> Part? {
  claim if result is some(part) { part.rest.size < tokens.size }

  if tokens.first() is not some(:open) { return none }
  if tokens.get(1) is some(:close) { return Part { is_true: false, rest: tokens[2..] } }
  closed(more_values(values, actual, try item(values, actual, tokens[1..])))
}

pub spec fn more_values(values: [Text], actual: Int, so_far: Part) -> Part? {
  decreases so_far.rest.size
  claim if result is some(part) { part.rest.size <= so_far.rest.size }

  if so_far.rest.first() is not some(:comma) { return so_far }
  next = try item(values, actual, so_far.rest[1..])
  more_values(values, actual, Part { is_true: so_far.is_true or next.is_true, rest: next.rest })
}

// A value that's named like a range, such as 18-25, is still that value.
pub spec fn item(values: [Text], actual: Int, tokens: [Token]) -> Part? {
  claim if result is some(part) { part.rest.size < tokens.size }

  value(values, actual, tokens) else range(values, actual, tokens)
}

pub spec fn range(values: [Text], actual: Int, tokens: [Token]) -> Part? {
  claim if result is some(part) { part.rest.size < tokens.size }

  some(:word(word)) = tokens.first() else return none
  (first, last) = try range_ends(word)
  if first > last or not has_numbers(values, first, last) { return none }
  Part { is_true: is_between(values, actual, first, last), rest: tokens[1..] }
}

// Two whole numbers joined by "-".
pub spec fn range_ends(word: [u8]) -> (Int, Int)? {
  (before, after) = word.cut('-')
  (try whole_number(before), try whole_number(try after))
}

// Each number from the first to the last is one of the values.
pub spec fn has_numbers(values: [Text], first: Int, last: Int) -> Bool {
  every number in first..=last { has_number(values, number) }
}

pub spec fn has_number(values: [Text], number: Int) -> Bool {
  any each in values { whole_number(each) == number }
}

pub spec fn is_between(values: [Text], actual: Int, first: Int, last: Int) -> Bool {
  0 <= actual < values.size
    and whole_number(values[actual]) is some(number)
    and first <= number <= last
}

// ASCII digits, with no leading zero unless it's just 0.
pub spec fn whole_number(text: [u8]) -> Int? {
  if text.size == 0 or text.size > 1 and text[0] == '0' { return none }
  if every c in text { '0' <= c <= '9' } { value_of_digits(text, 10) } else { none }
}

pub spec fn opposite(found: Part?) -> Part? {
  part = try found
  Part { is_true: not part.is_true, rest: part.rest }
}

// The part has to be followed by a ")".
pub spec fn closed(found: Part?) -> Part? {
  part = try found
  if part.rest.first() is not some(:close) { return none }
  Part { is_true: part.is_true, rest: part.rest[1..] }
}

pub spec fn has_keyword(tokens: [Token], keyword: Str) -> Bool {
  tokens.first() is some(:word(word)) and word == keyword
}

pub spec fn has_name(tokens: [Token], name: Str) -> Bool {
  has_keyword(tokens, name) or tokens.first() is some(:quoted(text)) and text == name
}
