// Gives a mistake's line, column and message.
fn mistake_in(text: Str) -> Text {
  _ = parse(text) catch e {
    position = scan.position(text, e.at)
    return "{position.line}:{position.column}: {e.message}"
  }

  "none"
}

test "a rig is read in any order, with comments and either line ending" {
  lines: List<Text> = [
    `effect "red peony" lift 2.2s stock 40`,
    "  # The lake site.",
    "channel 9 pins 4  # memory 1K",
    "",
    "\tmemory 64K # preroll 1s",
    `effect "gold # comet"`,
    "preroll 3s",
    "channel 1..5 pins 12 gap 100ms",
  ]

  line_end = each("\n", "\r\n")
  rig = parse(each(lines, lines.reversed()).join(line_end) + each("", line_end))
  expect rig.memory == BoxSize { bytes: 65_536 } and rig.preroll == 3000
  expect rig.channels.values() == [
    Channels { first: 1, last: 4, pins: 12, gap: 100 },
    Channels { first: 9, last: 9, pins: 4, gap: 0 },
  ]
  expect rig.effects.size == 2 and rig.effects.get("red peony") == Effect { lift: 2200, stock: 40 }
  expect rig.effects.get("gold # comet") == Effect { lift: 0, stock: none }
}

test "an empty rig has nothing" {
  rig = parse("")
  expect rig.memory is none and rig.preroll == 0 and rig.channel(0) is none
}

test "memory is written as on the command line" {
  (written, bytes) =
    each(("680", 680), ("1.5Ki", 1536), ("2 mb", 2 << 20), ("1e3", 1000), ("4G", 4 << 30))
  expect parse("memory {written}{each("", " \r\n", "# big")}").memory == BoxSize { bytes }
}

test "a range can be any length, and the highest channel can be declared" {
  rig = parse("channel 0..9223372036854775807 pins 1\nchannel 9223372036854775807 pins 0")
  expect rig.channel(each(0, Int.max_value() - 1))?.pins == 1
  expect rig.channel(Int.max_value())?.pins == 0
}

test mistake_in {
  "Channel 1 pins 1"                     => "1:1: expected `memory`, `preroll`, `channel` or `effect`"
  "memory64K"                            => "1:1: expected `memory`, `preroll`, `channel` or `effect`"
  "memory\n64K"                          => "1:7: expected a size of at most 4G, such as 64K"
  "memory 4097M"                         => "1:8: expected a size of at most 4G, such as 64K"
  "memory -1"                            => "1:8: expected a size of at most 4G, such as 64K"
  "memory 1K preroll 1s"                 => "1:8: expected a size of at most 4G, such as 64K"
  "memory 1K\n memory 1K"                => "2:2: the memory is already declared"
  "preroll 0"                            => "1:9: expected a time such as 0s, 250ms or 1.5s"
  "preroll -1s"                          => "1:9: expected a time such as 0s, 250ms or 1.5s"
  "preroll 1s + 1s"                      => "1:12: expected the end of the line"
  "preroll 1s; preroll 1s"               => "1:11: expected the end of the line"
  "preroll 0s\npreroll 0s\n$"            => "2:1: the preroll is already declared"
  "\nchannel 1\r\npins 1"                => "2:10: expected `pins`"
  "channel 1 gap 1s pins 1"              => "1:11: expected `pins`"
  "channel -1 pins 1"                    => "1:9: expected a whole number, 0 or more"
  "channel 1.. pins 1"                   => "1:13: expected a whole number, 0 or more"
  "channel 1 pins 1s"                    => "1:16: expected a whole number, 0 or more"
  "channel 3..3 pins 1"                  => "1:9: this range has no channel in it"
  "channel 3..0 pins 1"                  => "1:9: this range has no channel in it"
  "channel 1 pins 1 gap 1s gap 1s"       => "1:25: expected the end of the line"
  "\nchannel 9223372036854775808 pins 1" => "2:9: this number is too large"
  "effect mine"                          => "1:8: expected an effect's name in quotes"
  "effect \"a\nb\""                      => "1:8: this text has no closing quote on its line"
  "effect \"a\" stock 1 lift 1s"         => "1:20: expected the end of the line"
  "effect \"a\" lift 0.0001s"            => "1:17: a time has to be a whole number of milliseconds"
  "effect \"é\"\neffect \"é\" stock 1"   => "2:8: \"é\" is already declared"
}

test "no line break but LF and CR LF can hide a declaration" {
  line = each("", "# a", "memory", "memory 1K", "memory 1K # a", "preroll 1s", "preroll 1s # a")
  line_break = each("\r", "\u{b}", "\u{c}", "\u{85}", "\u{2028}", "\u{2029}")
  expect mistake_in(line + line_break + each("", "\r\n", "memory 2K"))
    .starts_with("1:{line.size + 1}: ")
}

type Few = Int where 0 <= it < 24
type Length = Int where 1 <= it <= 5

test "channels are found, and clashes refused, as by a list of every channel" (
  ranges: List<(Few, Length)>,
) {
  var text = "", pins_of = Map<Int, Int>()
  for index, (first, length) in ranges {
    text.add("channel {first}..{first + length} pins {index}\n")
    for number in first..first + length {
      if pins_of.has(number) {
        expect mistake_in(text) == "{index + 1}:9: channel {number} is already declared"
        return
      }

      pins_of[number] = index
    }

    rig = parse(text)
    for number in 0..30 { expect rig.channel(number)?.pins == pins_of.get(number) }
  }
}
