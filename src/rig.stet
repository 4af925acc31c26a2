// Reads a rig: the box, the channels and the effects that a site has.
import scan
import sorted { SortedMap }
import ./box/size { BoxSize }
import ./lexer { Kind, Token }
import ./source { Mistake }

// A count, a channel's number or a time in milliseconds.
pub type Amount = Int where it >= 0

// A range includes `last`, so that it can hold the highest channel.
pub data Channels { first: Amount, last: Amount, pins: Amount, gap: Amount }

// With no `stock`, there's no limit.
pub data Effect { lift: Amount = 0, stock: Amount? = none }

pub data Rig {
  memory: BoxSize? = none,
  preroll: Amount = 0,
  channels: SortedMap<Int, Channels> = SortedMap(),  // by their last, and they never overlap
  effects: Map<Text, Effect> = Map(),                // in the rig's order
}

pub fn Rig.channel(self, number: Int) -> Channels? { @lowest_overlap(number, number) }

fn Rig.lowest_overlap(self, first: Int, last: Int) -> Channels? {
  var later = @channels.iter().at_least(first)
  range = (try later.next()).value
  if range.first <= last { range } else { none }
}

// Fails with the first mistake in the text.
pub fn parse(text: Str) -> Rig {
  var reader = Reader {}, start = 0
  while start < text.size {
    rest = text[start..]
    line = rest[..if rest.find('\n') is some(end) { end + 1 } else { rest.size }]
    reader.read_line(line) catch mistake { fail Mistake { ..mistake, at: start + mistake.at } }
    start += line.size
  }

  reader.rig
}

// Its places count from the start of the line that it's reading.
type Reader {
  rig: Rig = Rig {},
  has_preroll: Bool = false,
  tokens: List<Token> = [],
  next: Size = 0,
}

fn Reader.read_line(edit self, line: Str) {
  // A size such as 64K or 1.5Gi isn't one of a show's tokens.
  var input = scan.new(line)
  if input.eat_keyword("memory", lexer.name_bytes) { return @read_memory(line, input.offset()) }

  @tokens = lexer.tokenize(line.trim_suffix("\r\n").trim_suffix("\n"))
  @next = 0
  at = @at()
  if @eat("preroll") {
    if @has_preroll { fail declared_again(at, "the preroll") }
    @rig.preroll = @time()
    @has_preroll = true
  } else if @eat("channel") {
    @read_channels()
  } else if @eat("effect") {
    @read_effect()
  } else if @peek() is not :end {
    fail @wanted("`memory`, `preroll`, `channel` or `effect`")
  }

  if @peek() is not :end { fail @wanted("the end of the line") }
}

fn Reader.read_memory(edit self, line: Str, after_word: Size) {
  lexer.check_line_ends(line, 0)
  if @rig.memory is not none {
    fail declared_again(after_word - "memory".size, "the memory")
  }

  at = line.skip(after_word, blanks)
  @rig.memory = size.parse(line[at..].cut('#').0.trim_end())
    else fail Mistake { at, message: "expected a size of at most 4G, such as 64K" }
}

const blanks = ascii_set(" \t")

fn Reader.read_channels(edit self) {
  at = @at()
  first = @number()
  var last = first
  if @peek() is :mark(:dots) {
    @next += 1
    end = @number()
    if end <= first {
      fail Mistake { at, message: "this range has no channel in it" }
    }

    last = end - 1
  }

  if @rig.lowest_overlap(first, last) is some(earlier) {
    fail declared_again(at, "channel {max(first, earlier.first)}")
  }

  if not @eat("pins") { fail @wanted("`pins`") }
  pins = @number()
  gap = if @eat("gap") { @time() } else { 0 }
  _ = @rig.channels.put(last, Channels { first, last, pins, gap })
}

fn Reader.read_effect(edit self) {
  :text(name) = copy @peek() else fail @wanted("an effect's name in quotes")
  if @rig.effects.has(name) { fail declared_again(@at(), "\"{name}\"") }

  @next += 1
  lift = if @eat("lift") { @time() } else { 0 }
  stock: Amount? = if @eat("stock") { @number() } else { none }
  @rig.effects[name] = Effect { lift, stock }
}

fn declared_again(at: Size, what: Str) -> Mistake {
  Mistake { at, message: "{what} is already declared" }
}

fn Reader.peek(self) -> read Kind { @tokens[@next].kind }
fn Reader.at(self) -> Size { @tokens[@next].at }
fn Reader.wanted(self, what: Str) -> Mistake { Mistake { at: @at(), message: "expected {what}" } }

fn Reader.eat(edit self, word: Str) -> Bool {
  is_next = @peek() is :name(name) and name == word
  if is_next { @next += 1 }
  is_next
}

fn Reader.number(edit self) -> Amount {
  :number(number) = @peek() else fail @wanted("a whole number, 0 or more")
  @next += 1
  number
}

fn Reader.time(edit self) -> Amount {
  :time(time) = @peek() else fail @wanted("a time such as 0s, 250ms or 1.5s")
  @next += 1
  time
}
