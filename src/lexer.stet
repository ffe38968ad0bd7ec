// Splits a formula's text into tokens. Line breaks are ordinary space, so a formula may fill pages.
import unicode
import ./mistake { Mistake }

pub type Token =
  | number
  | name
  | label  // A name that's followed by =, which starts a definition.
  | plus
  | minus
  | times
  | slash
  | caret
  | open
  | close
  | semicolon
  | end

const spaces = ascii_set(" \t\r\n")
const digits = ascii_set("0123456789")
const name_bytes = ascii_set_where(c => c is 'a'..='z' | 'A'..='Z' | '0'..='9' | '_')

// A comment stops at anything that an editor may show as a line break. Only CR and LF are spaces,
// so the others are then refused like any stray character.
const ascii_line_breaks = ascii_set("\r\n\u{b}\u{c}")
const other_line_breaks = ["\u{85}", "\u{2028}", "\u{2029}"]

// This looks like ^, but Unicode counts it as a letter.
const false_caret: Char = '\u{2c6}'

pub type Lexer {
  pub readonly source: Str,
  pub readonly token: Token = :end,
  pub readonly start: Size = 0,
  end: Size = 0,
  next_start: Size = 0,
}

pub fn Lexer.new(source: Str) -> Lexer {
  var lexer = Lexer { source }
  lexer.next_start = lexer.skip_space(0)
  lexer.advance()
  lexer
}

// The current token's text. A label's is just its name.
pub fn Lexer.text(self) -> Str { @source[@start..@end] }

// The current name or label, in one encoding for all the ways to store its accents.
pub fn Lexer.name(self) -> Text { unicode.nfc(@text()) }

pub fn Lexer.error(self, message: Str) -> Mistake { @error_at(@start, message) }

pub fn Lexer.error_at(self, offset: Size, message: Str) -> Mistake {
  Mistake(@source, offset, :notation(message))
}

pub fn Lexer.advance(edit self) {
  @start = @next_start
  (@token, @end) = @read_token()
  @next_start = @skip_space(@end)
  if @token is :name and @source.get(@next_start) == '=' {
    @token = :label
    @next_start = @skip_space(@next_start + 1)
  }
}

// Returns the token at `start`, and where it ends.
fn Lexer.read_token(self) -> (Token, Size) {
  byte = @source.get(@start) else return (:end, @start)
  next = @start + 1
  match byte {
    '+' => (:plus, next)
    '-' => (:minus, next)
    '*' if @source.get(next) == '*' => (:caret, next + 1)
    '*' => (:times, next)
    '/' => (:slash, next)
    '^' => (:caret, next)
    '(' => (:open, next)
    ')' => (:close, next)
    ';' => (:semicolon, next)
    '=' => fail @error("only a name can come before =")
    '0'..='9' => (:number, @number_end())
    '.' if @has_digit_at(next) => (:number, @number_end())
    else => (:name, @name_end() else fail @stray_character())
  }
}

// Every character that starts no token is refused with this.
fn Lexer.stray_character(self) -> Mistake {
  (char, _) = @source.decode_char(@start) else panic("a token starts at a character")
  @error("unexpected character {char} (U+{Int(char).hex(4).upper_ascii()})")
}

fn Lexer.skip_space(self, from: Size) -> Size {
  var at = @source.skip(from, spaces)
  while @source.get(at) == '#' {
    at = @source.skip(at + first_line(@source[at..]).size, spaces)
  }

  at
}

fn first_line(text: Str) -> Str {
  var line = text[..(text.find_in(ascii_line_breaks) else text.size)]
  if line.is_ascii() { return line }

  for line_break in other_line_breaks { line = line.cut_text(line_break).0 }
  line
}

fn Lexer.has_digit_at(self, at: Size) -> Bool { @source.get(at) is some('0'..='9') }

fn Lexer.number_end(self) -> Size {
  var at = @source.skip(@start, digits)
  if @source.get(at) == '.' { at = @source.skip(at + 1, digits) }
  if @source.get(at) is not some('e' | 'E') { return at }

  exponent = if @source.get(at + 1) is some('+' | '-') { at + 2 } else { at + 1 }
  if @has_digit_at(exponent) { @source.skip(exponent, digits) } else { at }
}

// Returns none if no name starts here.
fn Lexer.name_end(self) -> Size? {
  var at = @source.skip(@start, name_bytes)
  while @source.decode_char(at) is some((char, size)) {
    if size == 1 or not fits_in_name(char, is_first: at == @start) { break }
    at = @source.skip(at + size, name_bytes)
  }

  if at > @start { at } else { none }
}

// Many alphabets write a vowel or an accent as a mark on the letter before it.
fn fits_in_name(char: Char, is_first: Bool) -> Bool {
  if char == false_caret { return false }

  is_mark = unicode.category(char) is :nonspacing_mark | :spacing_mark | :enclosing_mark
  (unicode.is_letter(char) or (is_mark and not is_first)) and not unicode.is_default_ignorable(char)
}
