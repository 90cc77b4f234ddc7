// How the grammar reads a range, in terms of its numbers as they're printed. A law in proved.stet
// rests on this, and so checks the grammar's own definition of a range.
import ../names { Attribute, are_valid }
import ./grammar {
  Facts, Part, has_name, has_number, has_numbers, is_between, range_ends, value_list, whole_number,
}
import ./joining { is_writable }
import ./tokens { Token }

pub proof fn a_range_means_its_numbers(
  attributes: [Attribute],
  attribute: Size,
  first: Size,
  last: Size,
  word: Text,
  numbers: [Text],
  tokens: [Token],
) {
  require are_valid(attributes), attribute < attributes.size, are_printed(numbers, first, last)
  require word == signed_decimal(first) + "-" + signed_decimal(last)
  require not attributes[attribute].values.has(word)
  require tokens.size == 5, tokens[1..] == [Token.word("in"), :open, :word(word), :close]
  require has_name(tokens, attributes[attribute].name)
  require tokens[0] != :word("not"), tokens[0] != :word("always"), tokens[0] != :word("never")

  spec values = attributes[attribute].values
  claim is_writable(:word(word))
  claim every case: List<Size> {
    if attribute < case.size and case[attribute] < values.size {
      Facts { attributes, case }.answer(tokens)
        == if every number in numbers { values.has(number) } {
          numbers.has(values[case[attribute]])
        } else {
          none
        }
    }
  } by {
    facts = Facts { attributes, case }
    selected_if_listed(values, case[attribute], numbers, first, last)
    part = if has_numbers(values, first, last) {
      some(Part { is_true: is_between(values, case[attribute], first, last), rest: [] })
    } else {
      none
    }

    prove value_list(values, case[attribute], tokens[2..]) == part
    prove facts.simple_test(tokens) == part
  }

  prove range_ends(word) == (first, last)
  known_if_listed(values, numbers, first, last)
}

proof fn known_if_listed(values: [Text], numbers: [Text], first: Int, last: Int) {
  require are_printed(numbers, first, last)
  claim has_numbers(values, first, last) == every number in numbers { values.has(number) }

  prove every at, number in numbers { values.has(number) == has_number(values, first + at) } by {
    known_by_name(values, first + at, number)
  }
}

proof fn known_by_name(values: [Text], number: Int, name: Text) {
  require number >= 0, name == signed_decimal(number)
  claim has_number(values, number) == values.has(name)

  prove every each in values { (whole_number(each) == number) == (each == name) } by {
    named_in_decimal(each, number)
  }
}

proof fn selected_if_listed(values: [Text], actual: Int, numbers: [Text], first: Int, last: Int) {
  require are_printed(numbers, first, last), 0 <= actual < values.size
  claim is_between(values, actual, first, last) == numbers.has(values[actual])

  if whole_number(values[actual]) is some(number) and first <= number <= last {
    named_in_decimal(values[actual], number)
  }
}

proof fn named_in_decimal(text: [u8], number: Int) {
  require number >= 0
  claim (whole_number(text) == number) == (text == signed_decimal(number))

  one_decimal(text)
}

// The texts are the numbers from the first to the last.
pub spec fn are_printed(numbers: [Text], first: Int, last: Int) -> Bool {
  0 <= first <= last
    and numbers.size == last - first + 1
    and every at, number in numbers { number == signed_decimal(first + at) }
}
