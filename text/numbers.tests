fn next(number: Str) -> Text {
  require is_whole(number)

  var digits: Text = number
  count_up(edit digits)
  digits
}

test next {
  "0"                       => "1"
  "9"                       => "10"
  "909"                     => "910"
  "1899"                    => "1900"
  "9223372036854775807"     => "9223372036854775808"
  "99999999999999999999999" => "100000000000000000000000"
}

test "numbers count up and compare as integers do" (first: u32, last: u32) {
  expect next("{first}") == "{Int(first) + 1}"
  expect Range.of("{first}-{last}")?.runs_backwards() == (first > last)
}

test "a range is two whole numbers and nothing else" {
  expect Range.of("0-10") == Range { first: "0", last: "10" }
  word = each("", "-", "9", "9-", "-9", "-1-2", "1--2", "1-2-3", "01-3", "1-03", "00-1", "+1-2")
  expect Range.of(word) is none
  expect Range.of(each("1.0-2", "1_0-20", "1-2a", "a-f", "١-٣", "1–3")) is none
}
