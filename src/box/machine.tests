import ../compiler
import ../generator
import ../plain
import ../trial { Ending, checked_run, run_of }

const finale: Str = embed "../../shows/finale.fuse"

const lists = `
  fn upto(n: Int) -> [Int] { if n == 0 { [] } else { [n, ..upto(n - 1)] } }
  fn sum(xs: [Int]) -> Int { match xs { [] => 0, [x, ..rest] => x + sum(rest) } }
  fn map(xs: [a], f: fn(a) -> b) -> [b] { match xs { [] => [], [x, ..rest] => [f(x), ..map(rest, f)] } }
  fn chain(f: fn(a) -> b, g: fn(b) -> c) -> fn(a) -> c { fn(x) { g(f(x)) } }
  fn adder(n: Int) -> fn(Int) -> Int { let xs = upto(n); fn(m) { m + sum(xs) } }
  fn ping(n: Int) { fire "ping" on n at 0s }
  `

fn in_show(body: Str) -> Ending { checked_run("{lists}\nshow s \{ {body} }") }

test "lists, loops and recursion fire what the plain interpreter does" {
  expect in_show(`for c in map(upto(5), fn(n) { "a" on n at 9s - n % 2 * 1s }) { fire c }`)
    == :fired(5)
  expect in_show(`for i in -2..2 { for (a, b) in [(i, "x"), (9, "y")] { fire b on a * a at 0s } }`)
    == :fired(8)
  expect in_show(`for i in 3..3 { ping(i) }; for i in [] { ping(i) }`) == :fired(0)
  expect in_show(`if false and 1 / 0 == 0 { ping(1) } else if true or 1 / 0 == 0 { ping(2) }`)
    == :fired(1)
}

// Returns the numbers that a show's body passes to `note`, in order.
fn noted(body: Str) -> Text {
  note = `fn note(n: Int, value: a) -> a { fire "note" on n at 0s; value }`
  text = "{note} fn two(a: Int, b: Int) \{} show s \{ {body} }"
  expect checked_run(text) is :fired(_)
  plain.schedule_of(text).map(cue => "{cue.1}").join(" ")
}

test "everything is worked out once, from left to right" {
  expect noted(
    each(
      `let x = note(1, 0) - note(2, 0) * note(3, 0)`,
      `let x = note(1, "a") on note(2, 0) at note(3, 0s)`,
      `let x = (note(1, 0), note(2, 0), note(3, 0))`,
      `let x = [note(1, 0), note(2, 0), ..note(3, [])]`,
      `let x = note(1, true) and note(2, false) and note(9, true) or note(3, true) or note(9, true)`,
      `note(1, two)(note(2, 0), note(3, 0))`,
      `two(note(1, 0), note(2, 0)); note(3, ())`,
      `for n in note(1, 3)..note(2, 4) { note(n, ()) }`,
      `for n in note(1, [2, 3]) { note(n, ()) }`,
      `if note(1, false) { note(9, ()) } else if note(2, true) { note(3, ()) } else { note(9, ()) }`,
      `match note(1, 2) { 1 => note(9, ()), 2 => note(2, ()), _ => note(9, ()) }; note(3, ())`,
    )
  ) == "1 2 3"
}

test "a closure can read what it captured after its maker has returned" {
  expect in_show(`let add = adder(4); let other = upto(9); ping(add(sum(other)))`) == :fired(1)
  expect in_show(
    `let f = chain(chain(upto, sum), adder(3)); for _ in map([1, 2], chain(f, ping)) {}`
  ) == :fired(2)
  expect in_show(`let f = { let n = 2; fn() { fn() { upto(n) } } }; ping(sum(f()()) + sum(f()()))`)
    == :fired(1)
}

test "a branch that misses pops the arenas that it opened" {
  expect in_show(`let e = []; let f = fn(a) { sum(if true { a } else { e }) }; ping(f([1]))`)
    == :fired(1)
  expect in_show(`match [] { [1, ..r] => ping(sum([1, ..r])), _ => ping(0) }`) == :fired(1)
  expect in_show(
    `let e = []; if sum([1, ..e]) == 0 { ping(sum([2, ..e])) } else { ping(3) }; ping(4)`
  ) == :fired(2)
}

test "a fault stops the show where the plain interpreter does" {
  expect in_show(`ping(1 % 0)`) == :faulted("this divides by zero")
  expect in_show(`ping(9223372036854775807 + 1)`) == :faulted("this number doesn't fit in 64 bits")
  expect in_show(`let low = -9223372036854775807 - 1; ping(low % -1); ping(low / -1)`)
    == :faulted("this number doesn't fit in 64 bits")
  expect in_show(`ping(-1)`) == :faulted("this fires a cue on a channel below 0")
  expect in_show(`fire "a" on 0 at -1ms`) == :faulted("this fires a cue before the show starts")
  expect in_show(each(`let [x] = upto(2)`, `match 1 { 2 => () }`, `match 1 {}`, `for 1 in 1..3 {}`))
    == :faulted("no pattern here matches the value")
}

const backward: Ending = :faulted("this range ends below its start, and ranges only count up")

test "a range fires a cue for each step between its ends, or else stops the show" {
  for from in -3..=3 {
    for to in -3..=3 {
      expect in_show("for _ in {from}..{to} \{ ping(1) }")
        == if from <= to { :fired(to - from) } else { backward }
    }
  }
}

test "a range's ends can be further apart than 64 bits hold" {
  ends = "let (low, high) = (-9223372036854775807 - 1, 9223372036854775807)"
  expect in_show("{ends}; for _ in high..low \{}") == backward
  expect in_show("{ends}; for _ in low..high \{ ping(1 / 0) }") == :faulted("this divides by zero")
  expect in_show("{ends}; for _ in {each("low..low", "high..high")} \{ ping(1) }") == :fired(0)
}

fn run_with_any_ranges(seed: u64) -> Ending {
  ending = checked_run(generator.program(seed, :any_ranges))
  expect ending is :fired(_) or ending == backward
  ending
}

test "a random program stops at the first backward range that it reaches" (seed: u64) {
  _ = run_with_any_ranges(seed)
}

test "of a fixed set of such programs, plenty reach a backward range and plenty don't" {
  set_time_limit(120s)
  endings = List.filled_by(200, seed => run_with_any_ranges(u64(seed)))
  expect 10 < endings.count(ending => ending == backward) < 150
}

// Ways to fire an Int, a Time, a Bool and a Text named x, whatever its sign.
const firings: List<Text> = [
  `if x < 0 { fire "below" on -(x + 1) at 0s } else { fire "above" on x at 0s }`,
  `if x < 0s { fire "below" on 0 at -(x + 1ms) } else { fire "above" on 0 at x }`,
  `if x { fire "yes" on 0 at 0s }`,
  `fire x on 0 at 0s`,
]

test "every operator works on just the types that it should, and agrees at the extremes" {
  numbers = ["0", "1", "(-1)", "7", "(-7)", "9223372036854775807", "(-9223372036854775807 - 1)"]
  times = ["0s", "1ms", "(-7ms)", "9223372036854775807ms"]
  operands = numbers[..] + times + ["true", "false", `"a"`, `"b"`, "[1]", "()"]
  var accepted = 0
  for operator in Operator.all {
    for a in operands {
      for b in operands {
        // Only one way of firing the answer has the right type.
        for firing in firings {
          text = "show s \{ let x = {a} {operator.spelling} {b}; {firing} }"
          _ = compiler.compile(text) catch _ { continue }
          expect checked_run(text) is not :unfinished
          accepted += 1
        }
      }
    }
  }

  // Ints have 11 operators and times have 10. A time can also be multiplied by an Int on either
  // side or divided by one, and Bools and texts have `==` and `!=`. Texts also have `+`.
  expect accepted == 11 * 7 * 7 + 10 * 4 * 4 + 3 * 7 * 4 + 2 * (2 * 2 + 2 * 2) + 2 * 2
}

test "a peak is the frames, the arenas' headers and the values" {
  // The frame has a header of 2 and 5 registers. The arena has a header of 2, and a cue is 3.
  expect run_of(`show s { fire "a" on 1 at 0s }`).peak_words() == 7 + 2 + 3

  // Each further item is a cell of 2 words and a cue of 3.
  grown = `fn more(n: Int, cs: [Cue]) -> [Cue] { if n == 0 { cs } else { more(n - 1, ["a" on n at 0s, ..cs]) } }`
  (small, large) = (
    run_of("{grown} show s \{ let x = more(1, []) }").peak_words(),
    run_of("{grown} show s \{ let x = more(101, []) }").peak_words(),
  )
  expect large - small == 100 * 5
}

test "a loop or a tail call that keeps nothing takes no more memory as it goes on" {
  text = each(
    `show s { for i in 0..N { ping(sum(upto(9))) } }`,
    `fn go(n: Int) { let xs = upto(9); if sum(xs) * n > 0 { ping(sum(xs)); go(n - 1) } } show s { go(N) }`,
  )
  expect run_of(lists + "\n" + text.replace("N", "2")).peak_words()
    == run_of(lists + "\n" + text.replace("N", "500")).peak_words()
}

test "a last call gives up its frame, though a later branch uses the function's arena" {
  text = `
    fn strobe(n: Int) {
      let cue = "strobe" on 1 at n * 10ms
      if n > 0 { fire cue; strobe(n - 1) } else { fire cue }
    }
    show s { strobe(1000) }
    `
  expect run_of(text).peak_words() == 8 + 2 + 3
}

test "a random loop of last calls takes no more memory as it goes on" (seed: u64) {
  variety = each(generator.Variety.ordinary, :joins)
  short = generator.loop_program(seed, 2, variety)
  expect checked_run(short) is :fired(_)
  expect run_of(generator.loop_program(seed, 20, variety)).peak_words()
    == run_of(short).peak_words()
}

test "each level of a recursion frees the list that the level below gave it" {
  // Without polymorphic recursion, all 200 copies of the list would share a region.
  text = `
    fn shift(xs: [Int]) -> [Int] { match xs { [] => [], [x, ..rest] => [x + 1, ..shift(rest)] } }
    fn again(n: Int) -> [Int] { if n == 0 { upto(200) } else { shift(again(n - 1)) } }
    show s { ping(sum(again(200))) }
    `
  expect run_of("{lists}\n{text}").peak_words() < 200 * 200 * 2 / 10
}

test "a recursion that never ends runs out of the box's memory" {
  program = compiler.compile(`fn f() -> Int { 1 + f() } show s { let x = f() }`)
  expect rehearse(program, 1, 10_000).outcome == :out_of_memory(20)
  expect rehearse(program, 1, 0).outcome == :out_of_memory(31)
}

test "a loop that fires forever is stopped at its `fire`, though it fits in the box" {
  text = `fn go(n: Int) { fire "a" on n at 0s; go(n + 1) } show s { go(0) }`
  expect rehearse(compiler.compile(text), 1, 100, max_cues: 1000).outcome == :faulted(Mistake {
    at: 16,
    message: "this fires more than 1,000 cues, so the show may never end",
  })

  three = compiler.compile(`show s { for n in 0..3 { fire "a" on n at 0s } }`)
  expect rehearse(three, 0, 100, max_cues: 3).outcome is :finished([_, _, _])
  expect rehearse(three, 0, 100, max_cues: 2).outcome is :faulted(_)
}

test "a show is stopped at the `fire` whose joined name the schedule has no room for" {
  text = `show s { fire "written" on 1 at 0s; for c in ["a", "b", "a", "c", "b"] { fire c + "é" on 1 at 0s } }`
  program = compiler.compile(text)
  expect rehearse(program, 0, 100, max_name_bytes: 9).names == ["written", "aé", "bé", "cé"]
  expect rehearse(program, 0, 100, max_name_bytes: 8).outcome == :faulted(Mistake {
    at: 73,
    message: "this fires more than 8 bytes of different joined names",
  })
}

test "a random program fires what the plain interpreter does, and reads nothing that has gone" (
  seed: u64,
) {
  expect checked_run(generator.program(seed)) is :fired(_)
}

test "a fixed set of random programs agree too, and fire plenty of cues" {
  set_time_limit(120s)
  var cues = 0
  for seed in 0..600 {
    :fired(count) = checked_run(generator.program(u64(seed))) else panic("a fault")
    cues += count
  }

  expect cues > 6000
}

test "the sample finale fires the same cues either way, and streaming holds far less" {
  planned = finale.replace("show streamed", "fn streamed()")
  expect checked_run(finale) == :fired(496) and checked_run(planned) == :fired(496)
  expect plain.schedule_of(finale).sorted() == plain.schedule_of(planned).sorted()
  expect run_of(finale).peak_words() * 5 < run_of(planned).peak_words()
}

test "a joined name outlasts its arena, and is the same effect as one that's written out" {
  instructions: List<code.Instruction> = [
    :push_arena(2, 0),
    :constant(3, 0),
    :constant(4, 1),
    :join(3, 2, 3, 3),
    :compare_texts(5, true, 3, 4),
    :build(6, 2, [3, 5, 5]),
    :fire(6),
    :compare_texts(5, false, 3, 4),
    :build(6, 2, [4, 5, 5]),
    :fire(6),
    :pop_arenas(1),
    :leave(2),
  ]
  program = Code {
    instructions,
    routines: [code.Routine { kind: :show, name: "s", at: 0, frame_words: 7 }],
    regions: [code.Region { content: :mixed, owner: "s", at: 0, callee: none }],
    texts: ["pom ", "pom pom "],
  }

  run = rehearse(program, 0, 100)
  expect run.names == ["pom pom "] and run.meter.peak == 7 + 2 + 2 + 3 + 3
  expect run.outcome == :finished([
    Firing { time: 0, channel: 0, effect: 0, fired_by: 9 },
    Firing { time: 1, channel: 1, effect: 0, fired_by: 6 },
  ])
}

test "a joined text lasts for as long as anything can read it" {
  makers = `
    fn shell(color: Text) -> Cue { color + " peony" on 1 at 0s }
    fn firer(color: Text) -> fn() { let name = color + "!"; fn() { fire name on 1 at 0s } }
    fn tester(color: Text) -> fn(Text) -> Bool { let name = color + "!"; fn(t) { match name { "" => false, _ => t == name } } }
    fn tail(name: Text, n: Int) { if n == 0 { fire name on 1 at 0s } else { tail(name + "!", n - 1) } }
    `
  body = each(
    `let name = { let cue = shell("r" + "ed"); cue.effect }; fire name on 1 at 0s`,
    `for cue in map(map(["red"], fn(c) { c + c }), shell) { fire cue }`,
    `let f = firer("r" + "ed"); let other = "x" + "y"; f()`,
    `if tester("red")("re" + "d!") { ping(1) }`,
    `chain(fn(c: Text) { c + c }, chain(firer, fn(f) { f() }))("red")`,
    `tail("red", 20)`,
  )

  expect checked_run("{lists}\n{makers}\nshow s \{ {body} }") == :fired(1)
}

test "a loop that joins texts and keeps none takes no more memory as it goes on" {
  text = each(
    `show s { for i in 0..N { fire "red" + " " + "peony" on i at 0s } }`,
    `fn go(n: Int, color: Text) { fire color + "!" on n at 0s; if n > 0 { go(n - 1, color) } } show s { go(N, "r" + "ed") }`,
  )
  expect run_of(text.replace("N", "2")).peak_words()
    == run_of(text.replace("N", "500")).peak_words()
}

test "a text that doubles forever runs out of the box's memory, at its `+`" {
  program = compiler.compile(`fn f(t: Text) { f(t + t) } show s { f("a") }`)
  expect rehearse(program, 1, 10_000).outcome == :out_of_memory(20)
}

// A few of these programs multiply a text's length again and again, far past any box's size.
fn run_with_joins(seed: u64) -> Ending {
  checked_run(generator.program(seed, :joins), max_text_bytes: 1 << 20)
}

test "a random program that joins texts fires what the plain interpreter does" (seed: u64) {
  expect run_with_joins(seed) is :fired(_) | :too_big
}

test "a random program whose texts grow to gigabytes is said not to fit" {
  expect run_with_joins(17985754121286462627) is :too_big
}

test "a fixed set of programs that join texts agree too, and fire plenty of joined names" {
  set_time_limit(120s)
  var joined_names = 0
  for seed in 0..400 {
    text = generator.program(u64(seed), :joins)
    expect checked_run(text) is :fired(_)
    joined_names += plain.schedule_of(text).count(cue => not text.contains("\"{cue.2}\""))
  }

  expect joined_names > 1000
}

test "a show that joins its names fires the same cues as one that writes them out" (seed: u64) {
  (written, joined) = (generator.program(seed), generator.program(seed, :split_names))
  expect joined.contains(`" + "`) and run_of(joined).cues() == run_of(written).cues()
}

test "a show that joins nothing holds the same, though its file joins texts elsewhere" (seed: u64) {
  text = generator.program(seed)
  expect run_of(text + `fn joins() -> Text { "a" + "b" }`).breakdown() == run_of(text).breakdown()
}
