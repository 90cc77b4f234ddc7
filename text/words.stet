// How a name is spelled in a condition's text: as a bare word if it can be, and otherwise in
// quotes.
import scan { Scanner }
import unicode

const keywords: List<Text> = ["always", "and", "in", "is", "never", "not", "or"]

const hex_digits = ascii_set("0123456789abcdefABCDEF")

fn is_word_char(c: Char) -> Bool {
  c is '_' | '-' | '.' or unicode.is_letter(c) or unicode.is_digit(c)
}

pub fn spelled(name: Str) -> Text {
  if not name.is_empty() and name.char_list().all(c => is_word_char(c)) and not keywords.has(name) {
    return name
  }

  var quoted = "\""
  for c in name.chars {
    if c is '"' | '\\' {
      quoted.add("\\{c}")
    } else if c.is_unsafe_to_print() {
      quoted.add("\\u\{{Int(c).hex(1)}}")
    } else {
      quoted.push_char(c)
    }
  }

  quoted + "\""
}

// Consumes the keyword if it comes next as a whole word.
pub fn eat_keyword(edit input: Scanner, keyword: Str) -> Bool {
  _ = input.skip_to_token()
  var ahead = input
  if ahead.eat_chars_while(is_word_char) != keyword { return false }
  input = ahead
  true
}

// Reads a bare or quoted name. `expected` says what it should be, for the error if there's none.
pub fn read_name(edit input: Scanner, expected: Str) -> Text {
  if input.eat_token("\"") { return read_quoted(edit input) }
  word = input.eat_chars_while(is_word_char)
  if word.is_empty() { fail input.error("expected {expected}") }
  word
}

// Reads what follows an opening quote.
fn read_quoted(edit input: Scanner) -> Text {
  opening = input.offset() - 1
  var name = ""
  loop {
    name.add(input.eat_chars_while(c => c is not '"' | '\\'))
    if input.eat("\"") { return name }
    if input.is_at_end() { fail input.error_at(opening, "this quote is never closed") }
    start = input.offset()
    name.push_char(
      read_escape(edit input) else fail input.error_at(start, "this escape isn't valid")
    )
  }
}

fn read_escape(edit input: Scanner) -> Char? {
  if input.eat(`\"`) { return '"' }
  if input.eat(`\\`) { return '\\' }
  if not input.eat(`\u{`) { return none }
  code = try input.eat_while(hex_digits).parse_digits(16)
  if input.eat("}") { Char.of(try u32.of(code)) } else { none }
}
