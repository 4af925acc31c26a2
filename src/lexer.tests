fn kinds(text: Str) -> List<Kind> { tokenize(text).map(token => token.kind) }

fn mistake_in(text: Str) -> Text {
  _ = tokenize(text) catch e { return "{e.at}: {e.message}" }
  "none"
}

test "a line is split into names, marks and literals" {
  expect kinds("fire \"gold é\" on n1 # a comment")
    == [:mark(:word_fire), :text("gold é"), :mark(:word_on), :name("n1"), :end]
  expect kinds("0..9") == [:number(0), :mark(:dots), :number(9), :end]
  expect kinds("fired _x") == [:name("fired"), :name("_x"), :end]
}

test "every mark is read whole" (mark: Mark) { expect kinds(mark.spelling) == [:mark(mark), :end] }

test "a token knows whether it starts a line" {
  expect tokenize("a b # c\r\n d").map(token => (token.at, token.starts_line))
    == [(0, false), (2, false), (10, true), (11, false)]
}

test "times are exact milliseconds" {
  expect kinds("250ms 1.5s 2m 0.00005m 1.250000000000000000000s")
    == [:time(250), :time(1500), :time(120_000), :time(3), :time(1250), :end]
}

test "any time that's written in seconds is read back" (milliseconds: Size) {
  text = "{milliseconds / 1000}.{(milliseconds % 1000).zero_pad(3)}s"
  expect kinds(text) == [:time(milliseconds), :end]
}

test "bad tokens are pointed at" {
  expect mistake_in("a $") == "2: this character means nothing here"
  expect mistake_in(" \"abc\n\"") == "1: this text has no closing quote on its line"
  expect mistake_in("\"a\u{1b}\"") == "2: a text can't hold a control character"
  expect mistake_in(each("1.5", "3h"))
    == "0: expected a whole number, or a time such as 250ms, 1.5s or 2m"
  expect mistake_in("0.0005s") == "0: a time has to be a whole number of milliseconds"
  expect mistake_in(each("9223372036854775808", "9223372036854775.808s"))
    == "0: this number is too large"
}

test "a comment can't hide the line after a lone carriage return" {
  expect mistake_in("# first\rfire a\nfire b")
    == "7: a line has to end with LF or CR LF, and this one doesn't"
}

test "wherever an editor shows a new line, one starts or the show is refused" {
  text = "a # b c\n- \"d e\" (f)\n# g"
  at = each(0..=text.size)
  line_break = each("\r\n", "\r", "\u{b}", "\u{c}", "\u{85}", "\u{2028}", "\u{2029}")
  (written, shown) = (text[..at] + line_break + text[at..], text[..at] + "\n" + text[at..])
  if mistake_in(written) == "none" {
    expect tokenize(written).map(token => (copy token.kind, token.starts_line))
      == tokenize(shown).map(token => (copy token.kind, token.starts_line))
  } else {
    expect line_break != "\r\n" or mistake_in(shown) != "none"
  }
}
