// Reads a condition's text, whose grammar is in grammar.stet.
import bitset { BitSet }
import scan
import ../core/alternative { Alternative, covers }
import ../core/space { Space }
import ../core/term { Item, Operand, all_hold }
import ../names { Names }
import ../problem { ParseError, Problem }
import ./grammar {
  Facts, Part, allowed_values, closed, has_keyword, has_name, has_numbers, is_between, more_values,
  opposite, value_list, whole_number,
}
import ./numbers { Range, a_number_has_one_name, count_up }
import ./tokens { Flaw, Token, split }

// What has been read inside one pair of parentheses, or outside them all. It means `finished` or
// its term, which is the run of "and"s that's still being read. The terms of all the open groups
// are in one list of items, and this group's begins at `start`.
type Group {
  is_negated: Bool = false,
  is_inside_not: Bool = false,
  start: Size = 0,
  finished: List<Alternative> = [],
}

// The tokens that haven't been read yet.
type Input { rest: [Token] }

// Why some tokens were refused. `left` counts the one at fault and those after it.
type Mistake = unexpected(left: Size, message: Text) | misquoted(Flaw)

pub fn parsed(names: Names, space: Space, text: Str) -> List<Alternative> {
  claim every case: List<Size> {
    if is_case_of(names, space, case) {
      Facts.of(names, case).answer(split(text).tokens)
        == if succeeds { covers(result, case) } else { none }
    }
  }

  parts = split(text)
  read_condition(names, space, parts.tokens) catch mistake {
    fail error_in(text, parts.starts, mistake)
  }
}

fn error_in(text: Str, starts: [Size], mistake: Mistake) -> ParseError {
  chars = text.char_list()
  flaw = match mistake {
    :unexpected(left, message) => Flaw {
      at: starts.get(starts.size - left) else chars.size,
      message,
    }
    :misquoted(found) => found
  }

  offset = chars[..flaw.at].sum(c => c.utf8_size())
  position = scan.position(text, offset)
  ParseError { message: flaw.message, offset, line: position.line, column: position.column }
}

// Each edit of a saved filter may wrap it in more parentheses, so the open groups are kept in a
// list, where their depth needs no limit.
fn read_condition(names: Names, space: Space, tokens: [Token]) -> List<Alternative> {
  claim every case: List<Size> {
    if is_case_of(names, space, case) {
      Facts.of(names, case).answer(tokens) == if succeeds { covers(result, case) } else { none }
    }
  }

  var input = Input { rest: tokens }, group = Group {}, outer = List<Group>(), items = List<Item>()
  loop {
    invariant are_nested(outer, group.start) and group.start <= items.size
    invariant every case: List<Size> {
      if is_case_of(names, space, case) {
        facts = Facts.of(names, case)
        facts.answer(tokens) == group.ending(facts, outer, items, facts.operand(input.rest))
      }
    }

    is_negated = input.read_nots()
    if input.eat(:open) {
      items.push(:open)
      is_inside_not = group.is_negated or group.is_inside_not
      outer.push(replace(edit group, Group { is_negated, is_inside_not, start: items.size }))
      continue
    }

    items.push(:operand(Operand { alternatives: input.read_test(names), is_negated }))
    while input.eat(:close) {
      invariant are_nested(outer, group.start) and group.start <= items.size
      invariant every case: List<Size> {
        if is_case_of(names, space, case) {
          facts = Facts.of(names, case)
          facts.answer(tokens)
            == group.ending(facts, outer, items, Part { is_true: true, rest: input.rest })
        }
      }

      enclosing = outer.pop() else fail Mistake.unexpected(input.rest.size + 1, "this ) has no (")
      replace(edit group, enclosing).close(space, edit items)
    }

    if input.eat_keyword("or") {
      group.finish_term(space, edit items)
    } else if not input.eat_keyword("and") {
      break
    }
  }

  if not outer.is_empty() { fail input.expected(`"and", "or" or )`) }
  if not input.rest.is_empty() { fail input.expected(`"and" or "or"`) }
  group.finish_term(space, edit items)
  group.finished
}

fn Group.finish_term(edit self, space: Space, edit items: List<Item>) {
  require @start <= items.size
  claim identical(self, Group { ..old self, finished: @finished })
  claim identical(items, (old items)[..@start])
  claim every case: List<Size> {
    if space.is_possible(case) { covers(@finished, case) == (old self).holds(old items, case) }
  }

  @finished.append(term.product(space, items[@start..]))
  items.truncate(@start)
}

// Makes the group a part of the term around it.
fn Group.close(take self, space: Space, edit items: List<Item>) {
  require 0 < @start <= items.size and items[@start - 1] is :open

  // A plain run of "and"s isn't multiplied out yet, since a "not" further out may not need that.
  if @finished.is_empty() and not @is_negated { return items.push(:close) }

  operand = if @finished.is_empty() {
    term.opposite(space, items[@start..], @is_inside_not)
  } else {
    @finish_term(space, edit items)
    Operand { alternatives: @finished, is_negated: @is_negated }
  }

  items.truncate(@start - 1)
  items.push(:operand(operand))
}

// Returns whether there's an odd number of them.
fn Input.read_nots(edit self) -> Bool {
  claim not has_keyword(@rest, "not")
  claim every facts: Facts {
    facts.operand(old @rest) == opposite_if(result, facts.operand(@rest))
  }

  var is_odd = false
  while @eat_keyword("not") { is_odd = not is_odd }
  is_odd
}

// Reads "always", "never" or a test of one attribute.
fn Input.read_test(edit self, names: Names) -> List<Alternative> {
  claim every case: List<Size> {
    if names.has_case(case) {
      Facts.of(names, case).simple_test(old @rest)
        == if succeeds { Part { is_true: covers(result, case), rest: @rest } } else { none }
    }
  }

  if @eat_keyword("always") { return [Alternative.anything()] }
  if @eat_keyword("never") { return [] }

  attribute = @read_attribute(names)
  [Alternative.anything().narrowed(attribute, @read_allowed(names, attribute))]
}

fn Input.read_allowed(edit self, names: Names, attribute: Size) -> BitSet {
  require attribute < names.attributes.size
  claim every actual in 0..names.attributes[attribute].values.size {
    allowed_values(names.attributes[attribute].values, actual, old @rest)
      == if succeeds { Part { is_true: result.has(actual), rest: @rest } } else { none }
  }

  is_single = @eat_keyword("is")
  is_negated = @eat_keyword("not")
  var values = BitSet.new()
  if is_single {
    values.add(@read_value(names, attribute))
  } else {
    if not @eat_keyword("in") { fail @expected(`"is", "in" or "not in"`) }
    values = @read_list(names, attribute)
  }

  if is_negated { values.complement(names.attributes[attribute].values.size) } else { values }
}

fn Input.read_list(edit self, names: Names, attribute: Size) -> BitSet {
  require attribute < names.attributes.size
  claim every actual: Size {
    value_list(names.attributes[attribute].values, actual, old @rest)
      == if succeeds { Part { is_true: result.has(actual), rest: @rest } } else { none }
  }

  var values = BitSet.new()
  if not @eat(:open) { fail @expected("`(`") }
  if @eat(:close) { return values }
  @read_item(names, attribute, edit values)
  while @eat(:comma) {
    invariant every actual: Size {
      all = names.attributes[attribute].values
      value_list(all, actual, old @rest)
        == closed(more_values(all, actual, Part { is_true: values.has(actual), rest: @rest }))
    }

    @read_item(names, attribute, edit values)
  }

  if not @eat(:close) { fail @expected("a comma or )") }
  values
}

// Reads a value or a range, and adds what it stands for to the values.
fn Input.read_item(edit self, names: Names, attribute: Size, edit values: BitSet) {
  require attribute < names.attributes.size
  claim every actual: Size {
    match grammar.item(names.attributes[attribute].values, actual, old @rest) {
      some(item) => succeeds
        and @rest == item.rest
        and values.has(actual) == ((old values).has(actual) or item.is_true)
      none => fails
    }
  }

  // A saved text may list a value that's named like a range, and has to keep its meaning.
  if @rest.first() is some(:word(word))
      and Range.of(word) is some(range)
      and not names.has_value_called(attribute, word) {
    add_range(edit values, names, attribute, range) catch Problem(problem) {
      message = if range.runs_backwards() { "this range runs backwards" } else { "{problem}" }
      fail Mistake.unexpected(@rest.size, message)
    }

    @rest = @rest[1..]
  } else {
    values.add(@read_value(names, attribute))
  }
}

// Fails at the lowest number that's missing, so it never counts further than there are values. A
// range that runs backwards fails too, since counting never reaches its last number.
fn add_range(edit values: BitSet, names: Names, attribute: Size, range: Range) {
  require attribute < names.attributes.size
  proved require whole_number(range.first) is not none and whole_number(range.last) is not none

  spec all = names.attributes[attribute].values
  spec first = whole_number(range.first) else 0
  spec last = whole_number(range.last) else 0
  claim succeeds == (first <= last and has_numbers(all, first, last))
  claim if succeeds {
    every actual: Size {
      values.has(actual) == ((old values).has(actual) or is_between(all, actual, first, last))
    }
  }

  var number: Text = range.first
  spec var next = first
  loop {
    invariant whole_number(number) == next and first <= next and not first <= last < next
    invariant has_numbers(all, first, next - 1)
    invariant every actual: Size {
      values.has(actual) == ((old values).has(actual) or is_between(all, actual, first, next - 1))
    }

    proof a_number_has_one_name(number, range.last)
    prove every each in all {
      if whole_number(each) == next { each == number }
    } by {
      a_number_has_one_name(each, number)
    }

    values.add(names.value_number(attribute, number))
    if number == range.last { return }
    count_up(edit number)
    spec next += 1
  }
}

fn Input.read_attribute(edit self, names: Names) -> Size {
  claim names.attributes.find_where(each => has_name(old @rest, each.name))
    == if succeeds { result } else { none }
  claim if succeeds { old @rest.size > 0 and @rest == (old @rest)[1..] }

  attribute = names.attribute_number(@next_name("a condition")) catch Problem(problem) {
    fail Mistake.unexpected(@rest.size, "{problem}")
  }

  @rest = @rest[1..]
  attribute
}

fn Input.read_value(edit self, names: Names, attribute: Size) -> Size {
  require attribute < names.attributes.size
  claim every actual: Size {
    grammar.value(names.attributes[attribute].values, actual, old @rest)
      == if succeeds { Part { is_true: result == actual, rest: @rest } } else { none }
  }

  value = names.value_number(attribute, @next_name("a value")) catch Problem(problem) {
    fail Mistake.unexpected(@rest.size, "{problem}")
  }

  @rest = @rest[1..]
  value
}

// `what` says what the name should be, for the error if there's none.
fn Input.next_name(self, what: Str) -> Str {
  from self

  match @rest.first() {
    some(:word(name)) | some(:quoted(name)) => name
    some(:misquoted(flaw)) => fail Mistake.misquoted(flaw)
    else => fail @expected(what)
  }
}

fn Input.expected(self, what: Str) -> Mistake { :unexpected(@rest.size, "expected {what}") }

fn Input.eat_keyword(edit self, keyword: Str) -> Bool {
  if not (@rest.first() is some(:word(word)) and word == keyword) { return false }
  @rest = @rest[1..]
  true
}

fn Input.eat(edit self, mark: Token) -> Bool {
  if @rest.first() != mark { return false }
  @rest = @rest[1..]
  true
}

spec fn is_case_of(names: Names, space: Space, case: [Size]) -> Bool {
  names.has_case(case) and space.is_possible(case)
}

// The grammar's answer for the whole text, if this group is open inside the outer ones, and its
// term goes on with this operand.
spec fn Group.ending(self, facts: Facts, outer: [Group], items: [Item], operand: Part?) -> Bool? {
  decreases outer.size

  if @start > items.size { return none }
  next = try operand
  run = try facts.more_operands(Part {
    is_true: all_hold(items[@start..], facts.case) and next.is_true,
    rest: next.rest,
  })

  inside = try facts.more_terms(Part {
    is_true: covers(@finished, facts.case) or run.is_true,
    rest: run.rest,
  })

  enclosing = outer.last() else return if inside.rest.size == 0 { inside.is_true } else { none }
  enclosing.ending(
    facts,
    outer[..outer.size - 1],
    items[..max(@start - 1, 0)],
    opposite_if(@is_negated, closed(inside)),
  )
}

spec fn Group.holds(self, items: [Item], case: [Size]) -> Bool {
  covers(@finished, case) or @start <= items.size and all_hold(items[@start..], case)
}

spec fn are_nested(outer: [Group], start: Int) -> Bool {
  enclosing = outer.last() else return true
  enclosing.start < start and are_nested(outer[..outer.size - 1], enclosing.start)
}

spec fn opposite_if(is_negated: Bool, found: Part?) -> Part? {
  if is_negated { opposite(found) } else { found }
}
