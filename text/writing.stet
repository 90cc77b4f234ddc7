// Writes alternatives as text for people, such as "(size is small and gift is no) or size is huge".
part writing_lemmas

import bitset { BitSet }
import ../core/alternative { Alternative, Restriction, all_permit, covers }
import ../names { Names, are_distinct }
import ./grammar { Facts, Part, allowed_values, closed, has_keyword, more_values, value_list }
import ./items { Item, Listing, any_selects, shorter_listing }
import ./joining { are_writable, is_writable, joined, name_token }
import ./numbers { range_word }
import ./tokens { Token, split }

pub fn written(names: Names, alternatives: [Alternative]) -> Text {
  claim every case: List<Size> {
    if names.has_case(case) {
      Facts.of(names, case).answer(split(result).tokens) == covers(alternatives, case)
    }
  }

  joined(condition_tokens(names, alternatives))
}

fn condition_tokens(names: Names, alternatives: [Alternative]) -> List<Token> {
  claim are_writable(result)
  claim every case: List<Size> {
    if names.has_case(case) {
      Facts.of(names, case).answer(result) == covers(alternatives, case)
    }
  }

  if alternatives.is_empty() { return [:word("never")] }

  var tokens = List<Token>()
  for at, alternative in alternatives {
    invariant if at == 0 { tokens.size == 0 } else { says_any(names, tokens, alternatives[..at]) }

    var term = alternative_tokens(names, alternative)
    if alternative.restrictions.size > 1 and alternatives.size > 1 {
      proof parentheses_say_the_same(names, term, alternative.restrictions)
      term = [Token.open] + term + [:close]
    }

    proof one_more_alternative(names, tokens, term, alternatives, at)
    if at > 0 { tokens.push(:word("or")) }
    tokens.append(term)
  }

  proof nothing_follows(names, tokens, alternatives)
  tokens
}

fn alternative_tokens(names: Names, alternative: Alternative) -> List<Token> {
  claim are_writable(result)
  claim says_all(names, result, alternative.restrictions)

  restrictions = alternative.restrictions
  if restrictions.is_empty() { return [:word("always")] }

  var tokens = List<Token>()
  for at, restriction in restrictions {
    invariant if at == 0 { tokens.size == 0 } else { says_all(names, tokens, restrictions[..at]) }

    operand = restriction_tokens(names, restriction)
    proof one_more_restriction(names, tokens, operand, restrictions, at)
    if at > 0 { tokens.push(:word("and")) }
    tokens.append(operand)
  }

  tokens
}

fn restriction_tokens(names: Names, restriction: Restriction) -> List<Token> {
  require restriction.attribute < names.attributes.size
  claim are_writable(result)
  claim says_one(names, result, restriction)

  name = name_token(names.attributes[restriction.attribute].name)
  [name] + allowed_tokens(names, restriction.attribute, restriction.values)
}

fn allowed_tokens(names: Names, attribute: Size, numbers: BitSet) -> List<Token> {
  require attribute < names.attributes.size
  claim are_writable(result)
  claim every actual in 0..names.attributes[attribute].values.size {
    every after: After {
      allowed_values(names.attributes[attribute].values, actual, result + after.tokens)
        == Part { is_true: numbers.has(actual), rest: after.tokens }
    }
  }

  values = names.attributes[attribute].values
  allowed = numbers.list()
  others = numbers.complement(values.size).list()
  Listing { is_negated, items } = shorter_listing(names, attribute, allowed, others)
  match (is_negated, items) {
    (false, [:value(only)]) => [:word("is"), value_token(values, only)]
    (true, [:value(only)]) => [:word("is"), :word("not"), value_token(values, only)]
    (false, listed) => [Token.word("in")] + list_tokens(values, listed)
    (true, listed) => [Token.word("not"), :word("in")] + list_tokens(values, listed)
  }
}

fn list_tokens(values: [Text], items: [Item]) -> List<Token> {
  proved require are_distinct(values), every item in items { item.is_valid(values) }
  claim are_writable(result)
  claim every actual in 0..values.size {
    every after: After {
      value_list(values, actual, result + after.tokens)
        == Part { is_true: any_selects(values, items, actual), rest: after.tokens }
    }
  }

  if items.is_empty() { return [:open, :close] }

  var tokens = List<Token>()
  for at, item in items {
    // Once it's begun, the list has the items so far, and lacks only its ")".
    invariant if at == 0 { tokens.size == 0 } else { begins_list(values, tokens, items[..at]) }

    token = item_token(values, item)
    proof one_more_item(values, tokens, token, items, at)
    tokens.push(if at == 0 { :open } else { :comma })
    tokens.push(token)
  }

  proof list_closes(values, tokens, items)
  tokens + [:close]
}

fn item_token(values: [Text], item: Item) -> Token {
  proved require are_distinct(values), item.is_valid(values)
  claim is_writable(result) and result is :word(_) | :quoted(_)
  claim every actual: Int {
    is_item(values, actual, result, item.selects(values, actual))
  }

  match item {
    :value(number) => value_token(values, number)
    :range(first, last) => :word(range_word(values[first], values[last]))
  }
}

fn value_token(values: [Text], number: Size) -> Token {
  proved require are_distinct(values)
  claim is_writable(result) and result != :word("not") and result is :word(_) | :quoted(_)
  claim every actual: Int { is_value(values, actual, result, number == actual) }

  name_token(values[number])
}
