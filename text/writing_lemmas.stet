// How the grammar reads tokens that are put together from smaller parts.
part of writing

// The tokens say that one of the alternatives holds.
spec fn says_any(names: Names, tokens: [Token], alternatives: [Alternative]) -> Bool {
  every case: List<Size> {
    if names.has_case(case) {
      is_condition(Facts.of(names, case), tokens, covers(alternatives, case))
    }
  }
}

// The tokens say that all the restrictions hold.
spec fn says_all(names: Names, tokens: [Token], restrictions: [Restriction]) -> Bool {
  every case: List<Size> {
    if names.has_case(case) {
      is_term(Facts.of(names, case), tokens, all_hold(restrictions, case))
    }
  }
}

spec fn says_one(names: Names, tokens: [Token], restriction: Restriction) -> Bool {
  restriction.attribute < names.attributes.size and every case: List<Size> {
    if names.has_case(case) {
      is_operand(Facts.of(names, case), tokens, restriction.values.has(case[restriction.attribute]))
    }
  }
}

spec fn begins_list(values: [Text], tokens: [Token], items: [Item]) -> Bool {
  every actual in 0..values.size {
    is_open_list(values, actual, tokens, any_selects(values, items, actual))
  }
}

// Any tokens that could come after a part of the text.
spec data After { tokens: List<Token> }

// Each of these says that the tokens are read as that part of the grammar, with that answer,
// whatever comes after them.

spec fn is_condition(facts: Facts, tokens: [Token], is_true: Bool) -> Bool {
  opaque
  every after: After {
    if not has_keyword(after.tokens, "and") {
      facts.condition(tokens + after.tokens)
        == facts.more_terms(Part { is_true, rest: after.tokens })
    }
  }
}

spec fn is_term(facts: Facts, tokens: [Token], is_true: Bool) -> Bool {
  opaque
  every after: After {
    facts.term(tokens + after.tokens) == facts.more_operands(Part { is_true, rest: after.tokens })
  }
}

spec fn is_operand(facts: Facts, tokens: [Token], is_true: Bool) -> Bool {
  opaque
  every after: After {
    facts.operand(tokens + after.tokens) == Part { is_true, rest: after.tokens }
  }
}

// A list of values that lacks only its ")".
spec fn is_open_list(values: [Text], actual: Int, tokens: [Token], is_true: Bool) -> Bool {
  opaque
  every after: After {
    value_list(values, actual, tokens + after.tokens)
      == closed(more_values(values, actual, Part { is_true, rest: after.tokens }))
  }
}

spec fn is_value(values: [Text], actual: Int, token: Token, is_true: Bool) -> Bool {
  every after: After {
    grammar.value(values, actual, [token] + after.tokens) == Part { is_true, rest: after.tokens }
  }
}

spec fn is_item(values: [Text], actual: Int, token: Token, is_true: Bool) -> Bool {
  every after: After {
    grammar.item(values, actual, [token] + after.tokens) == Part { is_true, rest: after.tokens }
  }
}

proof fn nothing_follows(names: Names, tokens: [Token], alternatives: [Alternative]) {
  require says_any(names, tokens, alternatives)
  claim every case: List<Size> {
    if names.has_case(case) {
      Facts.of(names, case).answer(tokens) == covers(alternatives, case)
    }
  } by {
    facts = Facts.of(names, case)
    nothing = After { tokens: [] }
    prove facts.condition(tokens + nothing.tokens)
      == facts.more_terms(Part { is_true: covers(alternatives, case), rest: nothing.tokens })
  }
}

proof fn one_more_alternative(
  names: Names,
  tokens: [Token],
  term: [Token],
  alternatives: [Alternative],
  at: Int,
) {
  require 0 <= at < alternatives.size, says_all(names, term, alternatives[at].restrictions)
  require at == 0 or says_any(names, tokens, alternatives[..at])

  spec all = if at == 0 { term } else { tokens + [Token.word("or")] + term }
  claim says_any(names, all, alternatives[..at + 1])

  prove every case: List<Size> {
    if names.has_case(case) {
      is_condition(Facts.of(names, case), all, covers(alternatives[..at + 1], case))
    }
  } by {
    before = covers(alternatives[..at], case)
    last = alternatives[at].accepts(case)
    if at > 0 { or_joins(Facts.of(names, case), tokens, before, term, last) }
  }
}

proof fn one_more_restriction(
  names: Names,
  tokens: [Token],
  operand: [Token],
  restrictions: [Restriction],
  at: Int,
) {
  require 0 <= at < restrictions.size, says_one(names, operand, restrictions[at])
  require at == 0 or says_all(names, tokens, restrictions[..at])

  spec all = if at == 0 { operand } else { tokens + [Token.word("and")] + operand }
  claim says_all(names, all, restrictions[..at + 1])

  prove every case: List<Size> {
    if names.has_case(case) {
      is_term(Facts.of(names, case), all, all_hold(restrictions[..at + 1], case))
    }
  } by {
    before = all_hold(restrictions[..at], case)
    last = restrictions[at].values.has(case[restrictions[at].attribute])
    if at > 0 {
      and_joins(Facts.of(names, case), tokens, before, operand, last)
    }
  }
}

proof fn one_more_item(values: [Text], tokens: [Token], token: Token, items: [Item], at: Int) {
  require 0 <= at < items.size, token is :word(_) | :quoted(_)
  require every actual: Int {
    is_item(values, actual, token, items[at].selects(values, actual))
  }

  require at == 0 or begins_list(values, tokens, items[..at])

  spec all = if at == 0 { [Token.open, token] } else { tokens + [Token.comma, token] }
  claim begins_list(values, all, items[..at + 1])

  prove every actual in 0..values.size {
    is_open_list(values, actual, all, any_selects(values, items[..at + 1], actual))
  } by {
    before = any_selects(values, items[..at], actual)
    if at > 0 {
      list_grows(values, actual, tokens, before, token, items[at].selects(values, actual))
    }
  }
}

proof fn parentheses_say_the_same(names: Names, term: [Token], restrictions: [Restriction]) {
  require says_all(names, term, restrictions)

  spec all = [Token.open] + term + [Token.close]
  claim says_all(names, all, restrictions)

  prove every case: List<Size> {
    if names.has_case(case) {
      is_term(Facts.of(names, case), all, all_hold(restrictions, case))
    }
  } by {
    parentheses_keep(Facts.of(names, case), term, all_hold(restrictions, case))
  }
}

proof fn or_joins(facts: Facts, left: [Token], a: Bool, right: [Token], b: Bool) {
  require is_condition(facts, left, a), is_term(facts, right, b)
  claim is_condition(facts, left + [Token.word("or")] + right, a or b)

  prove every after: After {
    if not has_keyword(after.tokens, "and") {
      facts.condition(left + [Token.word("or")] + right + after.tokens)
        == facts.more_terms(Part { is_true: a or b, rest: after.tokens })
    }
  } by {
    next = After { tokens: [Token.word("or")] + right + after.tokens }
    prove facts.condition(left + next.tokens)
      == facts.more_terms(Part { is_true: a, rest: next.tokens })
    prove next.tokens[1..] == right + after.tokens
    prove facts.term(right + after.tokens) == Part { is_true: b, rest: after.tokens }
  }
}

proof fn and_joins(facts: Facts, left: [Token], a: Bool, right: [Token], b: Bool) {
  require is_term(facts, left, a), is_operand(facts, right, b)
  claim is_term(facts, left + [Token.word("and")] + right, a and b)

  prove every after: After {
    facts.term(left + [Token.word("and")] + right + after.tokens)
      == facts.more_operands(Part { is_true: a and b, rest: after.tokens })
  } by {
    next = After { tokens: [Token.word("and")] + right + after.tokens }
    prove facts.term(left + next.tokens)
      == facts.more_operands(Part { is_true: a, rest: next.tokens })
    prove next.tokens[1..] == right + after.tokens
    prove facts.operand(right + after.tokens) == Part { is_true: b, rest: after.tokens }
  }
}

proof fn parentheses_keep(facts: Facts, term: [Token], is_true: Bool) {
  require is_term(facts, term, is_true)
  claim is_term(facts, [Token.open] + term + [Token.close], is_true)

  prove every after: After {
    facts.operand([Token.open] + term + [Token.close] + after.tokens)
      == Part { is_true, rest: after.tokens }
  } by {
    next = After { tokens: [Token.close] + after.tokens }
    prove facts.term(term + next.tokens) == facts.more_operands(Part { is_true, rest: next.tokens })
    prove facts.condition(term + next.tokens) == Part { is_true, rest: next.tokens }
    prove ([Token.open] + term + [Token.close] + after.tokens)[1..] == term + next.tokens
  }
}

proof fn list_grows(values: [Text], actual: Int, list: [Token], a: Bool, token: Token, b: Bool) {
  require is_open_list(values, actual, list, a), is_item(values, actual, token, b)
  claim is_open_list(values, actual, list + [Token.comma, token], a or b)

  prove every after: After {
    value_list(values, actual, list + [Token.comma, token] + after.tokens)
      == closed(more_values(values, actual, Part { is_true: a or b, rest: after.tokens }))
  } by {
    next = After { tokens: [Token.comma, token] + after.tokens }
    prove value_list(values, actual, list + next.tokens)
      == closed(more_values(values, actual, Part { is_true: a, rest: next.tokens }))
    prove next.tokens[1..] == [token] + after.tokens
  }
}

proof fn list_closes(values: [Text], list: [Token], items: [Item]) {
  require begins_list(values, list, items)
  claim every actual in 0..values.size {
    every after: After {
      value_list(values, actual, list + [Token.close] + after.tokens)
        == Part { is_true: any_selects(values, items, actual), rest: after.tokens }
    }
  } by {
    next = After { tokens: [Token.close] + after.tokens }
    prove value_list(values, actual, list + next.tokens)
      == closed(more_values(values, actual, Part {
        is_true: any_selects(values, items, actual),
        rest: next.tokens,
      }))
  }
}

spec fn all_hold(restrictions: [Restriction], case: [Size]) -> Bool {
  every attribute in 0..case.size { all_permit(restrictions, attribute, case[attribute]) }
}
