// Splits a condition's text into tokens. spelling.stet says how each one is spelled.
import unicode
import ./spelling { Taken, after_token, chars_of, coded_char, quoted_char, spells, up_to_quote }

pub type Token =
  | word(Text)  // A keyword, or a name that has no quotes.
  | quoted(Text)
  | open
  | close
  | comma
  | stray  // A character that no token begins with.
  | misquoted(Flaw)

// What's wrong with a text, and how many of its characters come before that.
pub data Flaw { at: Size, message: Text }

// `starts` says how many characters come before each token.
pub data Split { tokens: List<Token>, starts: List<Size> }

// The characters that haven't been read yet, of a text that has `size` in all.
type Input { rest: [Char], size: Size } where rest.size <= size

pub fn is_space(c: Char) -> Bool { c is ' ' | '\t' | '\n' | '\r' | '\u{c}' }

pub fn is_word_char(c: Char) -> Bool {
  if Int(c) < 128 {
    return c is 'a'..='z' | 'A'..='Z' | '0'..='9' | '_' | '-' | '.'
  }

  unicode.is_letter(c) or unicode.is_digit(c)
}

// It stops at a token that's stray or misquoted, and leaves that for the reader to report, since
// there may be an earlier mistake.
pub fn split(text: Str) -> Split {
  claim never panics
  claim terminates
  claim every spelled: List<Token> {
    if spells(chars_of(text), spelled) { result.tokens == spelled }
  }

  claim spells(chars_of(text), result.tokens)
    or result.tokens.last() is some(:stray | :misquoted(_))

  chars = text.char_list()
  var input = Input { rest: chars, size: chars.size }, tokens = List<Token>(), starts = List<Size>()
  while input.rest.first() is some(c) {
    decreases input.rest.size
    invariant every spelled: List<Token> {
      spells(chars, spelled)
        == (tokens.is_prefix_of(spelled) and spells(input.rest, spelled[tokens.size..]))
    }

    if is_space(c) {
      input.rest = input.rest[1..]
      continue
    }

    starts.push(input.position())
    token = input.read_token()
    is_last = token is :stray | :misquoted(_)
    tokens.push(token)
    if is_last { break }
  }

  Split { tokens, starts }
}

fn Input.read_token(edit self) -> Token {
  claim result is :stray or @rest.size < old @rest.size
  claim every token: Token {
    after_token(old @rest, token)
      == if result == token and token is not :stray | :misquoted(_) { @rest } else { none }
  }

  if @eat('(') { return :open }
  if @eat(')') { return :close }
  if @eat(',') { return :comma }
  if @eat('"') { return @read_quoted() }

  size = @rest.find_where(c => not is_word_char(c)) else @rest.size
  if size == 0 { return :stray }
  word = text_of(@rest[..size])
  @rest = @rest[size..]
  :word(word)
}

// Reads what follows an opening quote.
fn Input.read_quoted(edit self) -> Token {
  claim @rest.size <= old @rest.size
  claim match result {
    :quoted(name) => up_to_quote(old @rest) == Taken { chars: chars_of(name), rest: @rest }
    :misquoted(_) => up_to_quote(old @rest) is none
    else => false
  }

  opening = @position() - 1
  var name = List<Char>()
  while not @eat('"') {
    invariant up_to_quote(old @rest)
      == up_to_quote(@rest).map(others => Taken { chars: name + others.chars, rest: others.rest })

    if @rest.is_empty() {
      return :misquoted(Flaw { at: opening, message: "this quote is never closed" })
    }

    at = @position()
    c = @read_char() else return :misquoted(Flaw { at, message: "this escape isn't valid" })
    name.push(c)
  }

  :quoted(text_of(name))
}

// Reads a character inside quotes, which may be an escape.
fn Input.read_char(edit self) -> Char? {
  claim quoted_char(old @rest)
    == if result is some(c) { Taken { chars: [c], rest: @rest } } else { none }

  if not @eat('\\') { return @next() }
  if @eat('"') { return '"' }
  if @eat('\\') { return '\\' }
  if not (@eat('u') and @eat('{')) { return none }

  var code = try @next()?.to_digit(16)
  while not @eat('}') {
    invariant 0 <= code <= 0x10_ffff and quoted_char(old @rest) == coded_char(code, @rest)

    code = code * 16 + try @next()?.to_digit(16)
    if code > 0x10_ffff { return none }
  }

  Char.of(u32(code))
}

fn Input.next(edit self) -> Char? {
  c = try @rest.first()
  @rest = @rest[1..]
  c
}

fn Input.eat(edit self, c: Char) -> Bool {
  if @rest.first() != c { return false }
  @rest = @rest[1..]
  true
}

fn Input.position(self) -> Size { @size - @rest.size }

pub fn text_of(chars: [Char]) -> Text {
  claim chars_of(result) == chars by { codes_tell_chars_apart(result.char_list(), chars) }
  claim every other: Text {
    if chars_of(other) == chars { other == result }
  } by {
    chars_tell_texts_apart(other, result)
  }

  Text.from_chars(chars)
}

proof fn chars_tell_texts_apart(first: Str, second: Str) {
  claim if chars_of(first) == chars_of(second) { first == second }

  prove chars_of(first) == first.char_list() and chars_of(second) == second.char_list()

  utf8_back(first, second)
}

proof fn codes_tell_chars_apart(first: [Char], second: [Char]) {
  claim if first.map(c => Int(u32(c))) == second.map(c => Int(u32(c))) { first == second }
}
