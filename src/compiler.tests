// The later passes trust the checker. So these tests give it programs that are nearly right, and
// each has to be refused with a message or else run just as the plain interpreter does.
import random
import scan
import ./generator { BadArm }
import ./lexer { Kind, Token }
import ./listing
import ./source { Lines, Mistake }
import ./trial

type Verdict = refused(Mistake) | no_show | ran(trial.Ending)

fn verdict(text: Str, max_steps: Size? = none) -> Verdict {
  program = compile(text) catch mistake {
    expect source.describe(mistake, "a.fuse", text).contains(": {mistake.message}\n")
    return :refused(mistake)
  }

  _ = listing.listing(program, Lines.new(text))
  if not program.routines.any(routine => routine.kind is :show) { return :no_show }
  :ran(trial.checked_run(text, max_steps))
}

fn slip_verdict(seed: u64) -> Verdict {
  text = generator.program(seed, generator.random_slip(seed))
  slip = text.find('\t') else panic("there's no slip")
  found = verdict(text)
  if found is :refused(mistake) {
    expect scan.position(text, mistake.at).line == scan.position(text, slip).line
    expect lexer.tokenize(text).any(token => token.at == mistake.at)
  }

  found
}

test "a value of nearly the right type is reported on its own line, or does no harm" (seed: u64) {
  expect slip_verdict(seed) is :refused(_) | :ran(:fired(_) | :faulted(_))
}

test "most of a fixed set of such slips are refused" {
  set_time_limit(120s)
  verdicts = List.filled_by(600, seed => slip_verdict(u64(seed)))
  expect verdicts.all(each => each is :refused(_) | :ran(:fired(_) | :faulted(_)))
  expect verdicts.count(each => each is :refused(_)) > 540
}

// Returns whether the program had a bad arm.
fn check_arms(seed: u64, kind: BadArm) -> Bool {
  text = generator.program(seed, :bad_arms(kind))
  found = verdict(text)
  tab = text.find('\t') else {
    expect found is :ran(:fired(_))
    return false
  }

  advice = if kind is :reused_name { "`==` compares values" } else { "matches everything" }
  expect found is :refused(mistake) and mistake.at == tab + 1 and mistake.message.contains(advice)
  true
}

test "a program is refused at its first bad arm, and runs if it has none" (seed: u64) {
  _ = check_arms(seed, each(BadArm.all))
}

test "of a fixed set of such programs, plenty have a bad arm and plenty don't" {
  set_time_limit(120s)
  kind = each(BadArm.all)
  refused = List.filled_by(150, seed => check_arms(u64(seed), kind)).count(is_bad => is_bad)
  expect 15 < refused < 135
}

test "a program whose types are inferred runs as the plain interpreter does" (seed: u64) {
  expect verdict(generator.program(seed, :inferred_types)) is :refused(_) | :ran(:fired(_))
}

test "a random program that takes over 100,000 steps is run to its end" {
  text = generator.program(4674362211713399397, :inferred_types)
  expect verdict(text, max_steps: 100_000) is :ran(:unfinished)
  expect verdict(text) is :ran(:fired(_))
}

test "most of a fixed set of programs whose types are inferred are accepted" {
  set_time_limit(120s)
  verdicts = List.filled_by(200, seed => verdict(generator.program(u64(seed), :inferred_types)))
  expect verdicts.all(each => each is :refused(_) | :ran(:fired(_)))
  expect verdicts.count(each => each is :ran(:fired(_))) > 100
}

// Words that are easily written for one another.
const families: List<Text> = [
  "0 1 2 50 9223372036854775807 1ms 2s 9223372036854775807ms",
  "+ - * / %",
  "== != < <= > >=",
  "and or",
  "true false",
  "effect channel time",
  "Int Time Bool Text Cue a",
]

// A word to mistake for the one at `index`: one of its family, or a name from nearby.
fn look_alike(edit rng: random.Rng, tokens: [Token], words: [Text], index: Size) -> Text? {
  key: Text = if tokens[index].kind is :number(_) | :time(_) { "0" } else { words[index] }
  if families.first_where(family => family.words().has(key)) is some(family) {
    return try rng.choice(family.words().map(word => copy word))
  }

  other = max(index - rng.below(40), 0)
  if tokens[index].kind is :name(_) and tokens[other].kind is :name(_) {
    words[other]
  } else {
    none
  }
}

// Changes a token or two, as a slip of the hand might.
fn mistyped(text: Str, edit rng: random.Rng) -> Text {
  tokens = lexer.tokenize(text)
  count = tokens.size - 1
  pieces = List.filled_by(count, index => copy text[tokens[index].at..tokens[index + 1].at])
  words = pieces.map(piece => copy piece.cut('#').0.trim_end())
  var edited = copy words
  is_subtle = rng.chance(0.8)
  while edited == words {
    (index, other) = (rng.below(count), rng.below(count))
    match if is_subtle { 0 } else { rng.between(1, 4) } {
      0 => if look_alike(edit rng, tokens, words, index) is some(word) { edited[index] = word }
      1 => edited[index] = ""
      2 => edited[index] = words[other]
      3 => edited[index] = "{words[other]} {words[index]}"
      else => edited.swap(index, min(index + 1, count - 1))
    }
  }

  List.filled_by(count, index => edited[index] + pieces[index][words[index].size..]).join("")
}

const opener: Str = embed "../shows/opener.fuse"
const finale: Str = embed "../shows/finale.fuse"

fn typo_verdict(seed: u64) -> Verdict {
  var rng = random.new(seed)
  original: Text = match rng.below(8) {
    0 => opener
    1 => finale.replace("30", "2")
    else => generator.program(seed)
  }

  verdict(mistyped(original, edit rng), max_steps: 100_000)
}

test "a mistyped program is refused, or runs as the plain interpreter does" (seed: u64) {
  _ = typo_verdict(seed)
}

test "of a fixed set of mistyped programs, plenty are refused, plenty run and some fault" {
  set_time_limit(120s)
  verdicts = List.filled_by(1000, seed => typo_verdict(u64(seed)))
  expect verdicts.count(each => each is :refused(_)) > 300
  expect verdicts.count(each => each is :ran(:fired(_))) > 200
  expect verdicts.count(each => each is :ran(:faulted(_))) > 2
  expect verdicts.count(each => each is :ran(:unfinished)) < 20
}
