// Splits a condition's text into tokens, and joins tokens into text. A name is spelled as a bare
// word if it can be, and otherwise in quotes.
import unicode

pub type Token =
  | word(Text)  // A keyword, or a name that has no quotes.
  | quoted(Text)
  | open
  | close
  | comma
  | stray  // A character that no token begins with.
  | misquoted(Flaw)

// What's wrong with a text, and how many of its characters come before that.
pub data Flaw { at: Size, message: Text }

// `starts` says how many characters come before each token.
pub data Split { tokens: List<Token>, starts: List<Size> }

// The characters that haven't been read yet, of a text that has `size` in all.
type Input { rest: [Char], size: Size }

const keywords: List<Text> = ["always", "and", "in", "is", "never", "not", "or"]

fn is_space(c: Char) -> Bool { c is ' ' | '\t' | '\n' | '\r' | '\u{c}' }

fn is_word_char(c: Char) -> Bool {
  if Int(c) < 128 {
    return c is 'a'..='z' | 'A'..='Z' | '0'..='9' | '_' | '-' | '.'
  }

  unicode.is_letter(c) or unicode.is_digit(c)
}

// It stops at a token that's stray or misquoted, and leaves that for the reader to report, since
// there may be an earlier mistake.
pub fn split(text: Str) -> Split {
  chars = text.char_list()
  var input = Input { rest: chars, size: chars.size }, tokens = List<Token>(), starts = List<Size>()
  while input.rest.first() is some(c) {
    if is_space(c) {
      input.rest = input.rest[1..]
      continue
    }

    starts.push(input.position())
    token = input.read_token()
    is_last = token is :stray | :misquoted(_)
    tokens.push(token)
    if is_last { break }
  }

  Split { tokens, starts }
}

fn Input.read_token(edit self) -> Token {
  if @eat('(') { return :open }
  if @eat(')') { return :close }
  if @eat(',') { return :comma }
  if @eat('"') { return @read_quoted() }

  size = @rest.find_where(c => not is_word_char(c)) else @rest.size
  if size == 0 { return :stray }
  word = Text.from_chars(@rest[..size])
  @rest = @rest[size..]
  :word(word)
}

// Reads what follows an opening quote.
fn Input.read_quoted(edit self) -> Token {
  unclosed = Flaw { at: @position() - 1, message: "this quote is never closed" }
  var name = List<Char>()
  while not @eat('"') {
    if @rest.is_empty() { return :misquoted(unclosed) }
    at = @position()
    c = @read_char() else return :misquoted(Flaw { at, message: "this escape isn't valid" })
    name.push(c)
  }

  :quoted(Text.from_chars(name))
}

// Reads a character inside quotes, which may be an escape.
fn Input.read_char(edit self) -> Char? {
  if not @eat('\\') { return @next() }
  if @eat('"') { return '"' }
  if @eat('\\') { return '\\' }
  if not (@eat('u') and @eat('{')) { return none }

  var code = try @next()?.to_digit(16)
  while not @eat('}') {
    code = code * 16 + try @next()?.to_digit(16)
    if code > 0x10_ffff { return none }
  }

  Char.of(u32(code))
}

fn Input.next(edit self) -> Char? {
  c = try @rest.first()
  @rest = @rest[1..]
  c
}

fn Input.eat(edit self, c: Char) -> Bool {
  if @rest.first() != c { return false }
  @rest = @rest[1..]
  true
}

fn Input.position(self) -> Size { @size - @rest.size }

pub fn name_token(name: Str) -> Token {
  claim result == :quoted(name) or result == :word(name) and not keywords.has(name)

  is_bare = not name.is_empty() and name.char_list().all(c => is_word_char(c))
  if is_bare and not keywords.has(name) { :word(name) } else { :quoted(name) }
}

// Puts a space between tokens, except inside a parenthesis or before a comma.
pub fn joined(tokens: [Token]) -> Text {
  var chars = List<Char>()
  for at, token in tokens {
    if at > 0 and tokens[at - 1] is not :open and token is not :close | :comma { chars.push(' ') }
    add_token(edit chars, token)
  }

  Text.from_chars(chars)
}

fn add_token(edit chars: List<Char>, token: Token) {
  match token {
    :word(word) => chars.append(word.char_list())
    :quoted(name) => {
      chars.push('"')
      for c in name.char_list() { add_escaped(edit chars, c) }
      chars.push('"')
    }
    :open => chars.push('(')
    :close => chars.push(')')
    :comma => chars.push(',')
    :stray | :misquoted(_) => panic("only reading makes these")
  }
}

fn add_escaped(edit chars: List<Char>, c: Char) {
  if c is '"' | '\\' {
    chars.extend(['\\', c])
  } else if c.is_unsafe_to_print() {
    chars.extend(['\\', 'u', '{'])
    chars.append(Int(c).hex(1).char_list())
    chars.push('}')
  } else {
    chars.push(c)
  }
}
