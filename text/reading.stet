// Reads a condition's text. "not" binds tightest, then "and", then "or".
import bitset { BitSet }
import scan
import ../core/alternative { Alternative }
import ../core/logic
import ../core/search { Space }
import ../core/simplify
import ../names { Names }
import ../problem { Problem }
import ./tokens { Flaw, Token, split }

// What has been read inside one pair of parentheses, or outside them all. It means `finished` or
// `term`, where `term` is the run of "and"s that's still being read.
type Group {
  is_negated: Bool,
  finished: List<Alternative> = [],
  term: List<Alternative> = [Alternative.anything()],
}

// The tokens that haven't been read yet.
type Input { rest: [Token] }

// Why some tokens were refused. `left` counts the one at fault and those after it.
type Mistake = unexpected(left: Size, message: Text) | misquoted(Flaw)

pub fn parsed(names: Names, space: Space, text: Str) -> List<Alternative> {
  parts = split(text)
  read_condition(names, space, parts.tokens) catch mistake {
    fail error_in(text, parts.starts, mistake)
  }
}

fn error_in(text: Str, starts: [Size], mistake: Mistake) -> scan.ParseError {
  chars = text.char_list()
  flaw = match mistake {
    :unexpected(left, message) => Flaw {
      at: starts.get(starts.size - left) else chars.size,
      message,
    }
    :misquoted(found) => found
  }

  scan.new(text).error_at(chars[..flaw.at].sum(c => c.utf8_size()), flaw.message)
}

// Each edit of a saved filter may wrap it in more parentheses, so the open groups are kept in a
// list, where their depth needs no limit.
fn read_condition(names: Names, space: Space, tokens: [Token]) -> List<Alternative> {
  var input = Input { rest: tokens }, group = Group { is_negated: false }, outer = List<Group>()
  loop {
    var is_negated = false
    while input.eat_keyword("not") { is_negated = not is_negated }
    if input.eat(:open) {
      outer.push(replace(edit group, Group { is_negated }))
      continue
    }

    group.add_operand(space, input.read_test(names), is_negated)
    while input.eat(:close) {
      enclosing = outer.pop() else fail Mistake.unexpected(input.rest.size + 1, "this ) has no (")
      inner = replace(edit group, enclosing)
      group.add_operand(space, inner.finished + inner.term, inner.is_negated)
    }

    if input.eat_keyword("or") {
      group.finished.append(replace(edit group.term, [Alternative.anything()]))
    } else if not input.eat_keyword("and") {
      break
    }
  }

  if not outer.is_empty() { fail input.expected(`"and", "or" or )`) }
  if not input.rest.is_empty() { fail input.expected(`"and" or "or"`) }
  group.finished + group.term
}

fn Group.add_operand(edit self, space: Space, take operand: List<Alternative>, is_negated: Bool) {
  if is_negated { operand = logic.negation(space, operand) }
  can_multiply = @term.size > 1 and operand.size > 1
  @term = logic.conjunction(space, @term, operand)

  // Simplifying any sooner could reword a text that's already in its simplest form.
  if can_multiply { @term = simplify.simplified(space, @term) }
}

// Reads "always", "never" or a test of one attribute.
fn Input.read_test(edit self, names: Names) -> List<Alternative> {
  if @eat_keyword("always") { return [Alternative.anything()] }
  if @eat_keyword("never") { return [] }

  attribute = @read_attribute(names)
  is_single = @eat_keyword("is")
  is_negated = @eat_keyword("not")
  var values = BitSet.new()
  if is_single {
    values.add(@read_value(names, attribute))
  } else {
    if not @eat_keyword("in") { fail @expected(`"is", "in" or "not in"`) }
    values = @read_list(names, attribute)
  }

  if is_negated {
    values = values.complement(names.attributes[attribute].values.size)
  }

  [Alternative.anything().narrowed(attribute, values)]
}

fn Input.read_list(edit self, names: Names, attribute: Size) -> BitSet {
  var values = BitSet.new()
  if not @eat(:open) { fail @expected("`(`") }
  if @eat(:close) { return values }
  loop {
    values.add(@read_value(names, attribute))
    if @eat(:close) { return values }
    if not @eat(:comma) { fail @expected("a comma or )") }
  }
}

fn Input.read_attribute(edit self, names: Names) -> Size {
  attribute = names.attribute_number(@next_name("a condition")) catch Problem(problem) {
    fail Mistake.unexpected(@rest.size, "{problem}")
  }

  @rest = @rest[1..]
  attribute
}

fn Input.read_value(edit self, names: Names, attribute: Size) -> Size {
  value = names.value_number(attribute, @next_name("a value")) catch Problem(problem) {
    fail Mistake.unexpected(@rest.size, "{problem}")
  }

  @rest = @rest[1..]
  value
}

// `what` says what the name should be, for the error if there's none.
fn Input.next_name(self, what: Str) -> Str {
  from self

  match @rest.first() {
    some(:word(name)) | some(:quoted(name)) => name
    some(:misquoted(flaw)) => fail Mistake.misquoted(flaw)
    else => fail @expected(what)
  }
}

fn Input.expected(self, what: Str) -> Mistake { :unexpected(@rest.size, "expected {what}") }

fn Input.eat_keyword(edit self, keyword: Str) -> Bool {
  if not (@rest.first() is some(:word(word)) and word == keyword) { return false }
  @rest = @rest[1..]
  true
}

fn Input.eat(edit self, mark: Token) -> Bool {
  if @rest.first() != mark { return false }
  @rest = @rest[1..]
  true
}
