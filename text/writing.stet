// Writes alternatives as text for people, such as "(size is small and gift is no) or size is huge".
part writing_lemmas

import bitset { BitSet }
import ../core/alternative { Alternative, Restriction, all_permit, covers }
import ../names { Names, are_distinct }
import ./grammar { Facts, Part, allowed_values, closed, has_keyword, more_values, value_list }
import ./joining { are_writable, is_writable, joined, name_token }
import ./tokens { Token, split }

pub fn written(names: Names, alternatives: [Alternative]) -> Text {
  claim every case: List<Size> {
    if names.has_case(case) {
      Facts.of(names, case).answer(split(result).tokens) == covers(alternatives, case)
    }
  }

  joined(condition_tokens(names, alternatives))
}

fn condition_tokens(names: Names, alternatives: [Alternative]) -> List<Token> {
  claim are_writable(result)
  claim every case: List<Size> {
    if names.has_case(case) {
      Facts.of(names, case).answer(result) == covers(alternatives, case)
    }
  }

  if alternatives.is_empty() { return [:word("never")] }

  var tokens = List<Token>()
  for at, alternative in alternatives {
    invariant if at == 0 { tokens.size == 0 } else { says_any(names, tokens, alternatives[..at]) }

    var term = alternative_tokens(names, alternative)
    if alternative.restrictions.size > 1 and alternatives.size > 1 {
      proof parentheses_say_the_same(names, term, alternative.restrictions)
      term = [Token.open] + term + [:close]
    }

    proof one_more_alternative(names, tokens, term, alternatives, at)
    if at > 0 { tokens.push(:word("or")) }
    tokens.append(term)
  }

  proof nothing_follows(names, tokens, alternatives)
  tokens
}

fn alternative_tokens(names: Names, alternative: Alternative) -> List<Token> {
  claim are_writable(result)
  claim says_all(names, result, alternative.restrictions)

  restrictions = alternative.restrictions
  if restrictions.is_empty() { return [:word("always")] }

  var tokens = List<Token>()
  for at, restriction in restrictions {
    invariant if at == 0 { tokens.size == 0 } else { says_all(names, tokens, restrictions[..at]) }

    operand = restriction_tokens(names, restriction)
    proof one_more_restriction(names, tokens, operand, restrictions, at)
    if at > 0 { tokens.push(:word("and")) }
    tokens.append(operand)
  }

  tokens
}

fn restriction_tokens(names: Names, restriction: Restriction) -> List<Token> {
  require restriction.attribute < names.attributes.size
  claim are_writable(result)
  claim says_one(names, result, restriction)

  attribute = names.attributes[restriction.attribute]
  [name_token(attribute.name)] + allowed_tokens(attribute.values, restriction.values)
}

// Lists the values that aren't allowed, if there are fewer of those.
fn allowed_tokens(values: [Text], numbers: BitSet) -> List<Token> {
  proved require are_distinct(values)
  claim are_writable(result)
  claim every actual in 0..values.size {
    every after: After {
      allowed_values(values, actual, result + after.tokens)
        == Part { is_true: numbers.has(actual), rest: after.tokens }
    }
  }

  allowed = numbers.list()
  others = numbers.complement(values.size).list()
  is_negated = 0 < others.size < allowed.size
  match (is_negated, if is_negated { others } else { allowed }) {
    (false, [only]) => [:word("is"), value_token(values, only)]
    (true, [only]) => [:word("is"), :word("not"), value_token(values, only)]
    (false, listed) => [Token.word("in")] + list_tokens(values, listed)
    (true, listed) => [Token.word("not"), :word("in")] + list_tokens(values, listed)
  }
}

fn list_tokens(values: [Text], numbers: [Size]) -> List<Token> {
  proved require are_distinct(values)
  claim are_writable(result)
  claim every actual in 0..values.size {
    every after: After {
      value_list(values, actual, result + after.tokens)
        == Part { is_true: numbers.has(actual), rest: after.tokens }
    }
  }

  if numbers.is_empty() { return [:open, :close] }

  var tokens = List<Token>()
  for at, number in numbers {
    // Once it's begun, the list names the values so far, and lacks only its ")".
    invariant if at == 0 { tokens.size == 0 } else { begins_list(values, tokens, numbers[..at]) }

    value = value_token(values, number)
    proof one_more_value(values, tokens, value, numbers, at)
    tokens.push(if at == 0 { :open } else { :comma })
    tokens.push(value)
  }

  proof list_closes(values, tokens, numbers)
  tokens + [:close]
}

fn value_token(values: [Text], number: Size) -> Token {
  proved require are_distinct(values)
  claim is_writable(result) and result != :word("not") and result is :word(_) | :quoted(_)
  claim every actual: Int { is_value(values, actual, result, number == actual) }

  name_token(values[number])
}
