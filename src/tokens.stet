// Reads the words and quoted texts of one line of a script.
import codec
import scan { Scanner }

const blank = ascii_set(" \t")
const printable = ascii_set_where(c => c is ' '..='~')
const word_end = ascii_set(" \t#\"")
const text_end = ascii_set("\"\\")

// What's wrong with a line, in words for the script's author.
pub data Mistake { message: Text }

pub fn mistake(message: Str) -> Mistake { Mistake { message } }

pub type Tokens { scanner: Scanner }

pub fn Tokens.new(line: Str) -> Tokens { Tokens { scanner: scan.new(line) } }

// Whether nothing but a comment is left.
pub fn Tokens.is_at_end(edit self) -> Bool {
  @scanner.skip_while(blank)
  @scanner.peek_byte() is none | some('#')
}

// Checks that nothing is left, and returns the line without its comment.
pub fn Tokens.finish(edit self) -> Text {
  if not @is_at_end() { fail mistake("expected the end of the line") }
  check_comment(@scanner.rest)
  @scanner.text_since(0).trim()
}

// An editor may show a new line after any of these, though the script's line goes on.
table line_break_name(char: Char) -> Str? {
  '\r'       => "a carriage return"
  '\u{b}'    => "a vertical tab (U+000B)"
  '\u{c}'    => "a form feed (U+000C)"
  '\u{85}'   => "a next-line character (U+0085)"
  '\u{2028}' => "a line separator (U+2028)"
  '\u{2029}' => "a paragraph separator (U+2029)"
  else       => none
}

// Fails if the comment would hide what looks like a later line.
fn check_comment(comment: Str) {
  var first_break: Str? = none
  for char in comment[comment.skip(0, printable)..].chars {
    if line_break_name(char) is some(name) {
      first_break = first_break else name
    } else if first_break is some(name) and char is not ' ' | '\t' {
      fail mistake("{name} in a comment hides the rest of the line; end lines with LF or CR LF")
    }
  }
}

// `wanted` describes the word, for the message if there's none.
pub fn Tokens.word(edit self, wanted: Str) -> Text {
  @scanner.skip_while(blank)
  word = @scanner.eat_until_one_of(word_end)
  if word.is_empty() { fail mistake("expected {wanted}") }
  word
}

pub fn Tokens.eat(edit self, symbol: Str) -> Bool {
  @scanner.skip_while(blank)
  @scanner.eat(symbol)
}

// Takes the next word only if it's this one.
pub fn Tokens.eat_word(edit self, word: Str) -> Bool {
  @scanner.skip_while(blank)
  var ahead = copy @scanner
  ahead.eat_until_one_of(word_end) == word and @scanner.eat(word)
}

pub fn Tokens.quoted(edit self) -> List<u8> {
  if not @eat("\"") { fail mistake("expected text in double quotes") }
  var bytes = List<u8>()
  loop {
    plain = @scanner.eat_until_one_of(text_end)

    // Lines are shown as they were written, so they mustn't be able to control the terminal.
    if plain.char_list().any(char => char.is_unsafe_to_print()) {
      fail mistake(`write a control character as an escape, such as \t or \x1b`)
    }

    bytes.extend(plain)
    if @scanner.eat("\"") { return bytes }
    if not @scanner.eat("\\") { fail mistake("the text has no closing quote") }
    bytes.push(
      @escape() else fail mistake(`the escapes are \n, \t, \\, \" and \x with two hex digits`)
    )
  }
}

// Reads what follows a backslash.
fn Tokens.escape(edit self) -> u8? {
  match try @scanner.next() {
    'n' => '\n'
    't' => '\t'
    '\\' => '\\'
    '"' => '"'
    'x' => {
      high = try @scanner.next()
      low = try @scanner.next()
      (try codec.from_hex("{high}{low}")).first()
    }
    else => none
  }
}
