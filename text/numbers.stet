// Whole numbers, and ranges of them such as 9-17. A value may have more digits than an Int holds,
// so each number is kept as its text.

pub data Range { first: Str, last: Str }

// Returns none unless the word is two whole numbers joined by "-".
pub fn Range.of(word: Str) -> Range? {
  (first, after) = word.cut('-')
  last = try after
  if is_whole(first) and is_whole(last) { Range { first, last } } else { none }
}

pub fn range_word(first: Str, last: Str) -> Text { "{first}-{last}" }

pub fn Range.runs_backwards(self) -> Bool { (@first.size, @first) > (@last.size, @last) }

pub fn is_whole(text: Str) -> Bool {
  text.size > 0 and text.bytes.all(c => c.is_digit()) and (text[0] != '0' or text.size == 1)
}

// Adds one to a whole number.
pub fn count_up(edit number: Text) {
  var end = number.size
  while end > 0 and number[end - 1] == '9' { end -= 1 }

  nines = number.size - end
  raised = if end == 0 { '1' } else { number[end - 1] + 1 }
  number.truncate(max(end - 1, 0))
  number.push(raised)
  for _ in 0..nines { number.push('0') }
}
