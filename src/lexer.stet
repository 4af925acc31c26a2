// Splits a show's source into tokens.
import scan
import unicode
import ./source { Mistake }

// Keywords and punctuation. A mark has to come before any shorter one that it starts with.
pub table Mark  | spelling: Str {
  word_and      | "and"
  word_at       | "at"
  word_else     | "else"
  word_false    | "false"
  word_fire     | "fire"
  word_fn       | "fn"
  word_for      | "for"
  word_if       | "if"
  word_in       | "in"
  word_let      | "let"
  word_match    | "match"
  word_not      | "not"
  word_on       | "on"
  word_or       | "or"
  word_show     | "show"
  word_true     | "true"
  underscore    | "_"
  arrow         | "->"
  fat_arrow     | "=>"
  dots          | ".."
  equal         | "=="
  unequal       | "!="
  at_most       | "<="
  at_least      | ">="
  less          | "<"
  greater       | ">"
  assign        | "="
  plus          | "+"
  minus         | "-"
  star          | "*"
  slash         | "/"
  percent       | "%"
  dot           | "."
  comma         | ","
  colon         | ":"
  semicolon     | ";"
  open_paren    | "("
  close_paren   | ")"
  open_bracket  | "["
  close_bracket | "]"
  open_brace    | "\{"
  close_brace   | "}"
}

// A time is in milliseconds.
pub type Kind = mark(Mark) | name(Text) | number(Int) | time(Int) | text(Text) | end

pub data Token { kind: Kind, at: Size, starts_line: Bool }

const digits = ascii_set("0123456789")
pub const name_bytes = ascii_set_where(c => c is 'a'..='z' | 'A'..='Z' | '0'..='9' | '_')
const marks: Map<Text, Mark> = Map.of(Mark.all, mark => (copy mark.spelling, mark))

// The last token is always `:end`.
pub fn tokenize(text: Str) -> List<Token> {
  var input = scan.new(text, scan.Comments { line: "#" }), tokens = List<Token>()
  loop {
    gap = input.offset()
    first = input.skip_to_token()
    at = input.offset()
    skipped = input.text_since(gap)
    check_line_ends(skipped, gap)
    starts_line = skipped.has('\n')
    kind: Kind = match first {
      none => :end
      some('0'..='9') => read_number(edit input)
      some('"') => read_text(edit input)
      some(byte) => if name_bytes.has(byte) { read_word(edit input) } else { read_mark(edit input) }
    }

    tokens.push(Token { kind, at, starts_line })
    if first is none { return tokens }
  }
}

// An editor can show these as new lines, and then a comment would hide what looks like code.
pub fn check_line_ends(skipped: Str, start: Size) {
  for (offset, c) in unicode.char_indices(skipped) {
    is_break = c is '\r' | '\u{b}' | '\u{c}' | '\u{85}' | '\u{2028}' | '\u{2029}'
    if is_break and not skipped[offset..].starts_with("\r\n") {
      fail Mistake {
        at: start + offset,
        message: "a line has to end with LF or CR LF, and this one doesn't",
      }
    }
  }
}

fn read_word(edit input: scan.Scanner) -> Kind {
  word = input.eat_while(name_bytes)
  if marks.get(word) is some(mark) { :mark(mark) } else { :name(word) }
}

fn read_mark(edit input: scan.Scanner) -> Kind {
  for mark in Mark.all {
    if input.eat(mark.spelling) { return :mark(mark) }
  }

  fail Mistake { at: input.offset(), message: "this character means nothing here" }
}

fn read_text(edit input: scan.Scanner) -> Kind {
  at = input.offset()
  _ = input.eat("\"")
  text = input.eat_chars_while(c => c != '"' and not c.is_unsafe_to_print() and Int(c) >= 32)
  if input.eat("\"") { return :text(text) }
  if input.peek_byte() is none | some('\n' | '\r') {
    fail Mistake { at, message: "this text has no closing quote on its line" }
  }

  fail Mistake { at: input.offset(), message: "a text can't hold a control character" }
}

table milliseconds_in(unit: Str) -> Int? {
  "ms" => 1
  "s"  => 1000
  "m"  => 60_000
  else => none
}

// Reads a whole number such as 12, or a time such as 250ms, 1.5s or 2m.
fn read_number(edit input: scan.Scanner) -> Kind {
  at = input.offset()
  whole = input.eat_while(digits)
  has_fraction = input.rest.get(1) is some('0'..='9') and input.eat(".")
  fraction = if has_fraction { input.eat_while(digits) } else { "" }
  unit = input.eat_while(name_bytes)
  too_large = Mistake { at, message: "this number is too large" }
  if unit.is_empty() and not has_fraction { return :number(whole.to_int() else fail too_large) }

  scale = milliseconds_in(unit) else fail Mistake {
    at,
    message: "expected a whole number, or a time such as 250ms, 1.5s or 2m",
  }

  part = fraction_of(scale, fraction)
    else fail Mistake { at, message: "a time has to be a whole number of milliseconds" }

  :time(whole.to_int()?.checked_mul(scale)?.checked_add(part) else fail too_large)
}

// Multiplies `scale` by the decimal 0.DIGITS. Returns none unless that gives a whole number.
fn fraction_of(scale: Int, decimals: Str) -> Int? {
  var carry = 0
  for digit in reverse decimals.bytes {
    tenfold = carry + Int(digit - '0') * scale
    if tenfold % 10 != 0 { return none }
    carry = tenfold / 10
  }

  carry
}
