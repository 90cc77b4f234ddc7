// Whole numbers, and ranges of them such as 9-17. A value may have more digits than an Int holds,
// so each number is kept as its text.
import ./grammar { range_ends, whole_number }
import ./joining { is_writable }

pub data Range { first: Str, last: Str }

// Returns none unless the word is two whole numbers joined by "-".
pub fn Range.of(word: Str) -> Range? {
  claim (result is none) == (range_ends(word) is none)
  claim if result is some(range) {
    range_ends(word) is some((low, high))
      and whole_number(range.first) == low
      and whole_number(range.last) == high
  }

  (first, after) = word.cut('-')
  last = try after
  if is_whole(first) and is_whole(last) { Range { first, last } } else { none }
}

pub fn range_word(first: Str, last: Str) -> Text {
  claim if whole_number(first) is some(low) and whole_number(last) is some(high) {
    range_ends(result) == (low, high) and is_writable(:word(result))
  }

  "{first}-{last}"
}

pub fn Range.runs_backwards(self) -> Bool { (@first.size, @first) > (@last.size, @last) }

pub fn is_whole(text: Str) -> Bool {
  claim result == (whole_number(text) is not none)

  text.size > 0 and text.bytes.all(c => c.is_digit()) and (text[0] != '0' or text.size == 1)
}

// Adds one to a whole number.
pub fn count_up(edit number: Text) {
  proved require whole_number(number) is not none
  claim whole_number(old number) is some(before) and whole_number(number) == before + 1

  var end = number.size
  while end > 0 and number[end - 1] == '9' { end -= 1 }

  nines = number.size - end
  raised = if end == 0 { '1' } else { number[end - 1] + 1 }
  number.truncate(max(end - 1, 0))
  number.push(raised)
  spec front = number
  for count in 0..nines {
    invariant number == front + repeated_byte('0', count)

    number.push('0')
  }

  proof carrying_adds_one(old number, end, front)
}

proof fn carrying_adds_one(number: [u8], end: Int, front: [u8]) {
  require 0 <= end <= number.size, every i in end..number.size { number[i] == '9' }
  require value_of_digits(front, 10) == value_of_digits(number[..end], 10) + 1
  claim value_of_digits(front + repeated_byte('0', number.size - end), 10)
    == value_of_digits(number, 10) + 1

  if end < number.size { carrying_adds_one(number[..number.size - 1], end, front) }
}

pub proof fn a_number_has_one_name(first: [u8], second: [u8]) {
  claim if whole_number(first) is some(number) and whole_number(second) == number {
    first == second
  }

  one_decimal(first)
  one_decimal(second)
}
