// Places in a show's source text, and the messages that point at them.
import scan
import unicode

// Something that's wrong with a show. `at` is a byte offset into its source.
pub data Mistake { at: Size, message: Text }

// Finds many places in one text, without counting along their lines, which can be very long.
pub type Lines {
  starts: List<Size> = [0],
  extra_bytes: List<Size> = [],  // the offsets of the bytes that don't start a character
}

pub fn Lines.new(text: Str) -> Lines {
  var lines = Lines {}
  for at, byte in text.bytes {
    if byte == '\n' { lines.starts.push(at + 1) }
    if byte is 0x80..=0xbf { lines.extra_bytes.push(at) }
  }

  lines
}

fn Lines.chars_before(self, at: Size) -> Int {
  at - @extra_bytes.partition_point(extra => extra < at)
}

pub fn Lines.position(self, at: Size) -> scan.Position {
  line = @starts.partition_point(start => start <= at)
  scan.Position { line, column: @chars_before(at) - @chars_before(@starts[line - 1]) + 1 }
}

// Describes a mistake as "FILE:LINE:COLUMN: message", over its line and a caret.
pub fn describe(mistake: Mistake, file_name: Str, text: Str) -> Text {
  position = scan.position(text, mistake.at)
  (start, end) = (text[..mistake.at].cut_last('\n'), text[mistake.at..].cut('\n'))
  before = start.1 else start.0
  line = "{before}{end.0}".trim_end().replace("\t", " ")
  caret = "^".pad_start(unicode.display_width(before.replace("\t", " ")) + 1)
  "{file_name}:{position.line}:{position.column}: {mistake.message}\n  {line}\n  {caret}"
}

expect describe(Mistake { at: 7, message: "no" }, "a.fuse", "one\n\té two\r\nthree")
  == "a.fuse:2:3: no\n   é two\n    ^"

expect describe(Mistake { at: 0, message: "no" }, "a.fuse", "") == "a.fuse:1:1: no\n  \n  ^"

// Each of these characters is two columns wide.
expect describe(Mistake { at: 7, message: "no" }, "a.fuse", "花火 x")
  == "a.fuse:1:4: no\n  花火 x\n       ^"

test "every place is where counting from the start finds it" (pieces: List<Text>) {
  text = pieces.join(each("\n", "é\r\n花🎆"))
  lines = Lines.new(text)
  for (at, _) in unicode.char_indices(text) { expect lines.position(at) == scan.position(text, at) }
  expect lines.position(text.size) == scan.position(text, text.size)
}
