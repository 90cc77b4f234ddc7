// Reads a condition's text. "not" binds tightest, then "and", then "or".
import bitset { BitSet }
import scan { Scanner }
import ../core/alternative { Alternative }
import ../core/logic
import ../core/search { Space }
import ../core/simplify
import ../names { Names }
import ../problem { Problem }
import ./words { eat_keyword, read_name }

// What has been read inside one pair of parentheses, or outside them all. It means `finished` or
// `term`, where `term` is the run of "and"s that's still being read.
type Group {
  is_negated: Bool,
  finished: List<Alternative> = [],
  term: List<Alternative> = [Alternative.anything()],
}

// Each edit of a saved filter may wrap it in more parentheses, so the open groups are kept in a
// list, where their depth needs no limit.
pub fn parsed(names: Names, space: Space, text: Str) -> List<Alternative> {
  var input = scan.new(text), group = Group { is_negated: false }, outer = List<Group>()
  loop {
    var is_negated = false
    while eat_keyword(edit input, "not") { is_negated = not is_negated }
    if input.eat_token("(") {
      outer.push(replace(edit group, Group { is_negated }))
      continue
    }

    group.add_operand(space, read_test(edit input, names), is_negated)
    while input.eat_token(")") {
      enclosing = outer.pop() else fail input.error_at(input.offset() - 1, "this ) has no (")
      inner = replace(edit group, enclosing)
      group.add_operand(space, inner.finished + inner.term, inner.is_negated)
    }

    if eat_keyword(edit input, "or") {
      group.finished.append(replace(edit group.term, [Alternative.anything()]))
    } else if not eat_keyword(edit input, "and") {
      break
    }
  }

  if not outer.is_empty() { fail input.error(`expected "and", "or" or )`) }
  if not input.is_at_end() { fail input.error(`expected "and" or "or"`) }
  group.finished + group.term
}

fn Group.add_operand(edit self, space: Space, take operand: List<Alternative>, is_negated: Bool) {
  if is_negated { operand = logic.negation(space, operand) }
  can_multiply = @term.size > 1 and operand.size > 1
  @term = logic.conjunction(space, @term, operand)

  // Simplifying any sooner could reword a text that's already in its simplest form.
  if can_multiply { @term = simplify.simplified(space, @term) }
}

// Reads "always", "never" or a test of one attribute.
fn read_test(edit input: Scanner, names: Names) -> List<Alternative> {
  if eat_keyword(edit input, "always") { return [Alternative.anything()] }
  if eat_keyword(edit input, "never") { return [] }

  start = input.offset()
  attribute = names.attribute_number(read_name(edit input, "a condition")) catch Problem(problem) {
    fail input.error_at(start, "{problem}")
  }

  is_single = eat_keyword(edit input, "is")
  is_negated = eat_keyword(edit input, "not")
  var values = BitSet.new()
  if is_single {
    values.add(read_value(edit input, names, attribute))
  } else {
    if not eat_keyword(edit input, "in") { fail input.error(`expected "is", "in" or "not in"`) }
    values = read_list(edit input, names, attribute)
  }

  if is_negated {
    values = values.complement(names.attributes[attribute].values.size)
  }

  [Alternative.anything().narrowed(attribute, values)]
}

fn read_list(edit input: Scanner, names: Names, attribute: Size) -> BitSet {
  var values = BitSet.new()
  input.expect_token("(")
  if input.eat_token(")") { return values }
  loop {
    values.add(read_value(edit input, names, attribute))
    if input.eat_token(")") { return values }
    if not input.eat_token(",") { fail input.error("expected a comma or )") }
  }
}

fn read_value(edit input: Scanner, names: Names, attribute: Size) -> Size {
  _ = input.skip_to_token()
  start = input.offset()
  names.value_number(attribute, read_name(edit input, "a value")) catch Problem(problem) {
    fail input.error_at(start, "{problem}")
  }
}
