// Joins tokens into text. A name is spelled as a bare word if it can be, and otherwise in quotes.
import ./spelling { Taken, after_token, chars_of, coded_char, quoted_char, spells, up_to_quote }
import ./tokens { Token, is_word_char, text_of }

const keywords: List<Text> = ["always", "and", "in", "is", "never", "not", "or"]

pub fn name_token(name: Str) -> Token {
  claim result == :quoted(name) or result == :word(name) and not keywords.has(name)
  claim is_writable(result)

  for c in name.chars {
    invariant chars_of(name).all(is_word_char) == chars_of(_rest).all(is_word_char)

    if not is_word_char(c) { return :quoted(name) }
  }

  if name.is_empty() or keywords.has(name) { :quoted(name) } else { :word(name) }
}

pub fn joined(tokens: [Token]) -> Text {
  proved require are_writable(tokens)
  claim spells(chars_of(result), tokens)

  var chars = List<Char>()
  for at, token in tokens {
    // The loop writes `all_spelled(tokens)`, which the lemma below shows to be read back.
    invariant chars + all_spelled(tokens[at..]) == all_spelled(tokens)

    add_token(edit chars, token)
    if tokens.get(at + 1) is some(next) and has_space_between(token, next) { chars.push(' ') }
  }

  proof tokens_read_back(tokens)
  text_of(chars)
}

// Spells a name in quotes, whether or not it needs them.
pub fn quoted(name: Str) -> Text {
  claim every c in chars_of(result) { not c.is_unsafe_to_print() }

  var chars = List<Char>()
  add_token(edit chars, :quoted(name))
  text_of(chars)
}

fn has_space_between(first: Token, second: Token) -> Bool {
  first is not :open and second is not :close | :comma
}

fn add_token(edit chars: List<Char>, token: Token) {
  claim chars == old chars + spelled(token)

  match token {
    :word(word) => {
      for c in word.chars {
        invariant chars + chars_of(_rest) == old chars + chars_of(word)

        chars.push(c)
      }
    }
    :quoted(name) => {
      chars.push('"')
      inside = name.char_list()
      for at, c in inside {
        invariant chars == old chars + ['"'] + inside[..at].flat_map(escaped)

        add_escaped(edit chars, c)
      }

      chars.push('"')
    }
    :open => chars.push('(')
    :close => chars.push(')')
    :comma => chars.push(',')
    :stray | :misquoted(_) => panic("only reading makes these")
  }
}

fn add_escaped(edit chars: List<Char>, c: Char) {
  claim chars == old chars + escaped(c)

  if c is '"' | '\\' {
    chars.extend(['\\', c])
  } else if c.is_unsafe_to_print() {
    chars.extend(['\\', 'u', '{'])
    add_hex(edit chars, u32(c))
    chars.push('}')
  } else {
    chars.push(c)
  }
}

// `Int.hex` has no claim about its digits.
fn add_hex(edit chars: List<Char>, number: u32) {
  claim chars == old chars + hex(number)

  // allow(may-not-terminate): each call drops a digit, and a u32 has eight.
  if number >= 16 { add_hex(edit chars, number / 16) }
  chars.push(hex_digit(number % 16))
}

fn hex_digit(digit: u32) -> Char {
  require digit < 16

  Char(u8(if digit < 10 { '0' + digit } else { 'a' + digit - 10 }))
}

pub spec fn are_writable(tokens: [Token]) -> Bool {
  every token in tokens { is_writable(token) }
}

pub spec fn is_writable(token: Token) -> Bool {
  match token {
    :word(word) => chars_of(word).size > 0 and every c in chars_of(word) { is_word_char(c) }
    :quoted(_) | :open | :close | :comma => true
    :stray | :misquoted(_) => false
  }
}

// What the functions above write, and why it's read back.

spec fn all_spelled(tokens: [Token]) -> List<Char> {
  token = tokens.first() else return []
  has_space = tokens.get(1) is some(next) and has_space_between(token, next)
  spelled(token) + (if has_space { [' '] } else { [] }) + all_spelled(tokens[1..])
}

spec fn spelled(token: Token) -> List<Char> {
  match token {
    :word(word) => chars_of(word)
    :quoted(name) => ['"'] + chars_of(name).flat_map(escaped) + ['"']
    :open => ['(']
    :close => [')']
    :comma => [',']
    :stray | :misquoted(_) => []
  }
}

spec fn escaped(c: Char) -> List<Char> {
  if c is '"' | '\\' { return ['\\', c] }
  if c.is_unsafe_to_print() { ['\\', 'u', '{'] + hex(u32(c)) + ['}'] } else { [c] }
}

spec fn hex(number: u32) -> List<Char> {
  claim result.size > 0 and result[0] != '}'
  claim every c in result { not c.is_unsafe_to_print() }

  (if number >= 16 { hex(number / 16) } else { [] }) + [hex_digit(number % 16)]
}

proof fn tokens_read_back(tokens: [Token]) {
  require are_writable(tokens)
  claim spells(all_spelled(tokens), tokens)

  token = tokens.first() else return
  tokens_read_back(tokens[1..])
  has_space = tokens.get(1) is some(next) and has_space_between(token, next)
  rest = (if has_space { [' '] } else { [] }) + all_spelled(tokens[1..])
  token_reads_back(token, rest)
}

proof fn token_reads_back(token: Token, rest: [Char]) {
  require is_writable(token)
  require token is not :word(_) or rest.size == 0 or not is_word_char(rest[0])
  claim after_token(spelled(token) + rest, token) == rest

  if token is :quoted(name) { name_reads_back(chars_of(name), rest) }
}

proof fn name_reads_back(name: [Char], rest: [Char]) {
  claim up_to_quote(name.flat_map(escaped) + ['"'] + rest) == Taken { chars: name, rest }

  c = name.first() else return
  name_reads_back(name[1..], rest)
  prove name.flat_map(escaped) == escaped(c) + name[1..].flat_map(escaped)
  char_reads_back(c, name[1..].flat_map(escaped) + ['"'] + rest)
}

proof fn char_reads_back(c: Char, rest: [Char]) {
  claim quoted_char(escaped(c) + rest) == Taken { chars: [c], rest }

  hex_reads_back(u32(c), ['}'] + rest)
}

proof fn hex_reads_back(number: u32, rest: [Char]) {
  require number <= 0x10_ffff
  claim coded_char(0, hex(number) + rest) == coded_char(number, rest)

  if number >= 16 { hex_reads_back(number / 16, [hex_digit(number % 16)] + rest) }
}
