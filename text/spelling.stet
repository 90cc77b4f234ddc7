// Which tokens a text's characters spell. Splitting and joining are both proved against this. None
// of it runs, and all that it shares with them is which characters are spaces or make up words.
import ./tokens { Token, is_space, is_word_char }

// Some characters that were read, and those that come after them.
pub spec data Taken { chars: List<Char>, rest: List<Char> }

// The characters are these tokens, with any whitespace around each.
pub spec fn spells(chars: [Char], tokens: [Token]) -> Bool {
  decreases (tokens.size, chars.size)

  if chars.first() is some(c) and is_space(c) { return spells(chars[1..], tokens) }
  token = tokens.first() else return chars.size == 0
  after_token(chars, token) is some(rest) and spells(rest, tokens[1..])
}

// What follows the token, or none if the characters don't begin with it.
pub spec fn after_token(chars: [Char], token: Token) -> List<Char>? {
  match token {
    :word(word) => {
      size = chars.find_where(c => not is_word_char(c)) else chars.size
      if size > 0 and chars[..size] == chars_of(word) { chars[size..] } else { none }
    }
    :quoted(name) => {
      inside = try up_to_quote(try after_char(chars, '"'))
      if inside.chars == chars_of(name) { inside.rest } else { none }
    }
    :open => after_char(chars, '(')
    :close => after_char(chars, ')')
    :comma => after_char(chars, ',')
    :stray | :misquoted(_) => none
  }
}

// The name that follows an opening quote, and what comes after the closing one.
pub spec fn up_to_quote(chars: [Char]) -> Taken? {
  decreases chars.size

  if after_char(chars, '"') is some(rest) { return Taken { chars: [], rest } }
  first = try quoted_char(chars)
  others = try up_to_quote(first.rest)
  Taken { chars: first.chars + others.chars, rest: others.rest }
}

pub spec fn quoted_char(chars: [Char]) -> Taken? {
  claim if result is some(taken) { taken.rest.size < chars.size }

  first = try chars.first()
  if first != '\\' { return Taken { chars: [first], rest: chars[1..] } }
  second = try chars.get(1)
  if second is '"' | '\\' { return Taken { chars: [second], rest: chars[2..] } }
  if second != 'u' or chars.get(2) != '{' or chars.get(3) == '}' { return none }
  coded_char(0, chars[3..])
}

// The character whose code is given in hexadecimal, up to a "}", after digits that came to `code`.
pub spec fn coded_char(code: Int, chars: [Char]) -> Taken? {
  decreases chars.size
  claim if result is some(taken) { taken.rest.size < chars.size }

  if not 0 <= code <= 0x10_ffff { return none }
  first = try chars.first()
  if first == '}' {
    return Taken { chars: [try Char.of(u32(code))], rest: chars[1..] }
  }

  coded_char(code * 16 + try first.to_digit(16), chars[1..])
}

pub spec fn after_char(chars: [Char], c: Char) -> List<Char>? {
  if chars.first() == c { chars[1..] } else { none }
}

pub spec fn chars_of(text: Str) -> List<Char> { text.chars.remaining() }
