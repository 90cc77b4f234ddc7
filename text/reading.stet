// Reads a condition's text, whose grammar is in grammar.stet.
import bitset { BitSet }
import scan
import ../core/alternative { Alternative, covers }
import ../core/logic
import ../core/search { Space }
import ../core/simplify
import ../names { Names }
import ../problem { ParseError, Problem }
import ./grammar {
  Facts, Part, allowed_values, closed, has_keyword, has_name, more_values, opposite, value_list,
}
import ./tokens { Flaw, Token, split }

// What has been read inside one pair of parentheses, or outside them all. It means `finished` or
// `term`, where `term` is the run of "and"s that's still being read.
type Group {
  is_negated: Bool,
  finished: List<Alternative> = [],
  term: List<Alternative> = [Alternative.anything()],
}

// The tokens that haven't been read yet.
type Input { rest: [Token] }

// Why some tokens were refused. `left` counts the one at fault and those after it.
type Mistake = unexpected(left: Size, message: Text) | misquoted(Flaw)

pub fn parsed(names: Names, space: Space, text: Str) -> List<Alternative> {
  claim every case: List<Size> {
    if is_case_of(names, space, case) {
      Facts.of(names, case).answer(split(text).tokens)
        == if succeeds { covers(result, case) } else { none }
    }
  }

  parts = split(text)
  read_condition(names, space, parts.tokens) catch mistake {
    fail error_in(text, parts.starts, mistake)
  }
}

fn error_in(text: Str, starts: [Size], mistake: Mistake) -> ParseError {
  chars = text.char_list()
  flaw = match mistake {
    :unexpected(left, message) => Flaw {
      at: starts.get(starts.size - left) else chars.size,
      message,
    }
    :misquoted(found) => found
  }

  offset = chars[..flaw.at].sum(c => c.utf8_size())
  position = scan.position(text, offset)
  ParseError { message: flaw.message, offset, line: position.line, column: position.column }
}

// Each edit of a saved filter may wrap it in more parentheses, so the open groups are kept in a
// list, where their depth needs no limit.
fn read_condition(names: Names, space: Space, tokens: [Token]) -> List<Alternative> {
  claim every case: List<Size> {
    if is_case_of(names, space, case) {
      Facts.of(names, case).answer(tokens) == if succeeds { covers(result, case) } else { none }
    }
  }

  var input = Input { rest: tokens }, group = Group { is_negated: false }, outer = List<Group>()
  loop {
    invariant every case: List<Size> {
      if is_case_of(names, space, case) {
        facts = Facts.of(names, case)
        facts.answer(tokens) == group.ending(facts, outer, facts.operand(input.rest))
      }
    }

    is_negated = input.read_nots()
    if input.eat(:open) {
      outer.push(replace(edit group, Group { is_negated }))
      continue
    }

    group.add_operand(space, input.read_test(names), is_negated)
    while input.eat(:close) {
      invariant every case: List<Size> {
        if is_case_of(names, space, case) {
          facts = Facts.of(names, case)
          facts.answer(tokens)
            == group.ending(facts, outer, Part { is_true: true, rest: input.rest })
        }
      }

      enclosing = outer.pop() else fail Mistake.unexpected(input.rest.size + 1, "this ) has no (")
      inner = replace(edit group, enclosing)
      group.add_operand(space, inner.finished + inner.term, inner.is_negated)
    }

    if input.eat_keyword("or") {
      group.finished.append(replace(edit group.term, [Alternative.anything()]))
    } else if not input.eat_keyword("and") {
      break
    }
  }

  if not outer.is_empty() { fail input.expected(`"and", "or" or )`) }
  if not input.rest.is_empty() { fail input.expected(`"and" or "or"`) }
  group.finished + group.term
}

fn Group.add_operand(edit self, space: Space, take operand: List<Alternative>, is_negated: Bool) {
  claim @is_negated == old @is_negated and identical(@finished, old @finished)
  claim every case: List<Size> {
    if space.is_possible(case) {
      covers(@term, case) == (covers(old @term, case) and covers(old operand, case) != is_negated)
    }
  }

  if is_negated { operand = logic.negation(space, operand) }
  can_multiply = @term.size > 1 and operand.size > 1
  @term = logic.conjunction(space, @term, operand)

  // Simplifying any sooner could reword a text that's already in its simplest form.
  if can_multiply { @term = simplify.simplified(space, @term) }
}

// Returns whether there's an odd number of them.
fn Input.read_nots(edit self) -> Bool {
  claim not has_keyword(@rest, "not")
  claim every facts: Facts {
    facts.operand(old @rest) == opposite_if(result, facts.operand(@rest))
  }

  var is_odd = false
  while @eat_keyword("not") { is_odd = not is_odd }
  is_odd
}

// Reads "always", "never" or a test of one attribute.
fn Input.read_test(edit self, names: Names) -> List<Alternative> {
  claim every case: List<Size> {
    if names.has_case(case) {
      Facts.of(names, case).simple_test(old @rest)
        == if succeeds { Part { is_true: covers(result, case), rest: @rest } } else { none }
    }
  }

  if @eat_keyword("always") { return [Alternative.anything()] }
  if @eat_keyword("never") { return [] }

  attribute = @read_attribute(names)
  [Alternative.anything().narrowed(attribute, @read_allowed(names, attribute))]
}

fn Input.read_allowed(edit self, names: Names, attribute: Size) -> BitSet {
  require attribute < names.attributes.size
  claim every actual in 0..names.attributes[attribute].values.size {
    allowed_values(names.attributes[attribute].values, actual, old @rest)
      == if succeeds { Part { is_true: result.has(actual), rest: @rest } } else { none }
  }

  is_single = @eat_keyword("is")
  is_negated = @eat_keyword("not")
  var values = BitSet.new()
  if is_single {
    values.add(@read_value(names, attribute))
  } else {
    if not @eat_keyword("in") { fail @expected(`"is", "in" or "not in"`) }
    values = @read_list(names, attribute)
  }

  if is_negated { values.complement(names.attributes[attribute].values.size) } else { values }
}

fn Input.read_list(edit self, names: Names, attribute: Size) -> BitSet {
  require attribute < names.attributes.size
  claim every actual: Size {
    value_list(names.attributes[attribute].values, actual, old @rest)
      == if succeeds { Part { is_true: result.has(actual), rest: @rest } } else { none }
  }

  var values = BitSet.new()
  if not @eat(:open) { fail @expected("`(`") }
  if @eat(:close) { return values }
  values.add(@read_value(names, attribute))
  while @eat(:comma) {
    invariant every actual: Size {
      all = names.attributes[attribute].values
      value_list(all, actual, old @rest)
        == closed(more_values(all, actual, Part { is_true: values.has(actual), rest: @rest }))
    }

    values.add(@read_value(names, attribute))
  }

  if not @eat(:close) { fail @expected("a comma or )") }
  values
}

fn Input.read_attribute(edit self, names: Names) -> Size {
  claim names.attributes.find_where(each => has_name(old @rest, each.name))
    == if succeeds { result } else { none }
  claim if succeeds { old @rest.size > 0 and @rest == (old @rest)[1..] }

  attribute = names.attribute_number(@next_name("a condition")) catch Problem(problem) {
    fail Mistake.unexpected(@rest.size, "{problem}")
  }

  @rest = @rest[1..]
  attribute
}

fn Input.read_value(edit self, names: Names, attribute: Size) -> Size {
  require attribute < names.attributes.size
  claim every actual: Size {
    grammar.value(names.attributes[attribute].values, actual, old @rest)
      == if succeeds { Part { is_true: result == actual, rest: @rest } } else { none }
  }

  value = names.value_number(attribute, @next_name("a value")) catch Problem(problem) {
    fail Mistake.unexpected(@rest.size, "{problem}")
  }

  @rest = @rest[1..]
  value
}

// `what` says what the name should be, for the error if there's none.
fn Input.next_name(self, what: Str) -> Str {
  from self

  match @rest.first() {
    some(:word(name)) | some(:quoted(name)) => name
    some(:misquoted(flaw)) => fail Mistake.misquoted(flaw)
    else => fail @expected(what)
  }
}

fn Input.expected(self, what: Str) -> Mistake { :unexpected(@rest.size, "expected {what}") }

fn Input.eat_keyword(edit self, keyword: Str) -> Bool {
  if not (@rest.first() is some(:word(word)) and word == keyword) { return false }
  @rest = @rest[1..]
  true
}

fn Input.eat(edit self, mark: Token) -> Bool {
  if @rest.first() != mark { return false }
  @rest = @rest[1..]
  true
}

spec fn is_case_of(names: Names, space: Space, case: [Size]) -> Bool {
  names.has_case(case) and space.is_possible(case)
}

// The grammar's answer for the whole text, if this group is open inside the outer ones, and its
// term goes on with this operand.
spec fn Group.ending(self, facts: Facts, outer: [Group], operand: Part?) -> Bool? {
  decreases outer.size

  next = try operand
  term = try facts.more_operands(Part {
    is_true: covers(@term, facts.case) and next.is_true,
    rest: next.rest,
  })

  inside = try facts.more_terms(Part {
    is_true: covers(@finished, facts.case) or term.is_true,
    rest: term.rest,
  })

  enclosing = outer.last() else return if inside.rest.size == 0 { inside.is_true } else { none }
  enclosing.ending(facts, outer[..outer.size - 1], opposite_if(@is_negated, closed(inside)))
}

spec fn opposite_if(is_negated: Bool, found: Part?) -> Part? {
  if is_negated { opposite(found) } else { found }
}
