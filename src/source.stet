// Places in a show's source text, and the messages that point at them.
import scan
import unicode

// Something that's wrong with a show. `at` is a byte offset into its source.
pub data Mistake { at: Size, message: Text }

// Finds many places in one text, without counting along their lines, which can be very long.
pub type Lines {
  starts: List<Size> = [0],
  extra_bytes: List<Size> = [],  // the offsets of the bytes that don't start a character
}

pub fn Lines.new(text: Str) -> Lines {
  var lines = Lines {}
  for at, byte in text.bytes {
    if byte == '\n' { lines.starts.push(at + 1) }
    if byte is 0x80..=0xbf { lines.extra_bytes.push(at) }
  }

  lines
}

fn Lines.chars_before(self, at: Size) -> Int {
  at - @extra_bytes.partition_point(extra => extra < at)
}

pub fn Lines.position(self, at: Size) -> scan.Position {
  line = @starts.partition_point(start => start <= at)
  scan.Position { line, column: @chars_before(at) - @chars_before(@starts[line - 1]) + 1 }
}

// Describes a mistake as "FILE:LINE:COLUMN: message", over its line and a caret.
pub fn describe(mistake: Mistake, file_name: Str, text: Str) -> Text {
  (start, end) = (text[..mistake.at].cut_last('\n'), text[mistake.at..].cut('\n'))
  laid_out(mistake, file_name, scan.position(text, mistake.at), start.1 else start.0, end.0)
}

// How much of a line a brief description quotes on each side of its mistake.
const brief_bytes = 100

// Like `describe`, but its time and its size don't grow with the text or the line, so that a
// million mistakes can be described.
pub fn describe_briefly(mistake: Mistake, file_name: Str, text: Str, lines: Lines) -> Text {
  start = text[..mistake.at].last_bytes(2 * brief_bytes).cut_last('\n')
  after = text[mistake.at..].first_bytes(2 * brief_bytes).cut('\n').0.trim_end()
  before = start.1 else start.0
  laid_out(
    mistake,
    file_name,
    lines.position(mistake.at),
    if before.size > brief_bytes { "...{before.last_bytes(brief_bytes)}" } else { before },
    if after.size > brief_bytes { "{after.first_bytes(brief_bytes)}..." } else { after },
  )
}

// `before` and `after` are the parts of the line on each side of the mistake.
fn laid_out(
  mistake: Mistake,
  file_name: Str,
  position: scan.Position,
  before: Str,
  after: Str,
) -> Text {
  line = "{before}{after}".trim_end().replace("\t", " ")
  caret = "^".pad_start(unicode.display_width(before.replace("\t", " ")) + 1)
  "{file_name}:{position.line}:{position.column}: {mistake.message}\n  {line}\n  {caret}"
}

expect describe(Mistake { at: 7, message: "no" }, "a.fuse", "one\n\té two\r\nthree")
  == "a.fuse:2:3: no\n   é two\n    ^"

expect describe(Mistake { at: 0, message: "no" }, "a.fuse", "") == "a.fuse:1:1: no\n  \n  ^"

// Each of these characters is two columns wide.
expect describe(Mistake { at: 7, message: "no" }, "a.fuse", "花火 x")
  == "a.fuse:1:4: no\n  花火 x\n       ^"

test "a brief description is the full one, unless its line is long" {
  mistake = Mistake { at: 301, message: "no" }
  short = "{"-".repeat(200)}\n\t{"é".repeat(49)} {"x".repeat(100)}{each("", "\n", "\r\nmore")}"
  expect describe_briefly(mistake, "a", short, Lines.new(short)) == describe(mistake, "a", short)

  long = "-{"花".repeat(200)}"
  expect describe_briefly(mistake, "a", long, Lines.new(long))
    == "a:1:102: no\n  ...{"花".repeat(66)}...\n  {" ".repeat(69)}^"
}

test "every place is where counting from the start finds it" (pieces: List<Text>) {
  text = pieces.join(each("\n", "é\r\n花🎆"))
  lines = Lines.new(text)
  for (at, _) in unicode.char_indices(text) { expect lines.position(at) == scan.position(text, at) }
  expect lines.position(text.size) == scan.position(text, text.size)
}
