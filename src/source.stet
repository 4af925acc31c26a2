// Places in a show's source text, and the messages that point at them.
import scan
import unicode

// Something that's wrong with a show. `at` is a byte offset into its source.
pub data Mistake { at: Size, message: Text }

// Describes a mistake as "FILE:LINE:COLUMN: message", over its line and a caret.
pub fn describe(mistake: Mistake, file_name: Str, text: Str) -> Text {
  position = scan.position(text, mistake.at)
  (start, end) = (text[..mistake.at].cut_last('\n'), text[mistake.at..].cut('\n'))
  before = start.1 else start.0
  line = "{before}{end.0}".trim_end().replace("\t", " ")
  caret = "^".pad_start(unicode.display_width(before.replace("\t", " ")) + 1)
  "{file_name}:{position.line}:{position.column}: {mistake.message}\n  {line}\n  {caret}"
}

expect describe(Mistake { at: 7, message: "no" }, "a.fuse", "one\n\té two\r\nthree")
  == "a.fuse:2:3: no\n   é two\n    ^"

expect describe(Mistake { at: 0, message: "no" }, "a.fuse", "") == "a.fuse:1:1: no\n  \n  ^"

// Each of these characters is two columns wide.
expect describe(Mistake { at: 7, message: "no" }, "a.fuse", "花火 x")
  == "a.fuse:1:4: no\n  花火 x\n       ^"
