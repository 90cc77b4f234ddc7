// How a name is spelled in a condition's text: as a bare word if it can be, and otherwise in
// quotes.
import unicode

const keywords: List<Text> = ["always", "and", "in", "is", "never", "not", "or"]

pub fn is_word_char(c: Char) -> Bool {
  c is '_' | '-' | '.' or unicode.is_letter(c) or unicode.is_digit(c)
}

pub fn spelled(name: Str) -> Text {
  if not name.is_empty() and name.char_list().all(c => is_word_char(c)) and not keywords.has(name) {
    return name
  }

  var quoted = "\""
  for c in name.chars {
    if c is '"' | '\\' {
      quoted.add("\\{c}")
    } else if c.is_unsafe_to_print() {
      quoted.add("\\u\{{Int(c).hex(1)}}")
    } else {
      quoted.push_char(c)
    }
  }

  quoted + "\""
}
