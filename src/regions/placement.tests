import ../checker
import ../lower
import ../parser

// Shows the steps that touch regions, with each arena as parentheses after what it holds.
fn outline(function: Function, spans: [Span], placement: Placement, block: Block) -> Text {
  var words = List<Text>()
  for id in block.steps {
    step = function.steps[id]
    for index in placement.pushes[id] { words.push("{spans[index].content}(") }
    match step.op {
      :build(_) => words.push("build")
      :load(_, _) => words.push("load")
      :fire | :apply => words.push("{step.op}")
      else => {}
    }

    for inner in step.blocks { words.push("[{outline(function, spans, placement, inner)}]") }
    for _ in 0..placement.pops[id] { words.push(")") }
  }

  words.join(" ")
}

fn placed(body: Str) -> Text {
  written = parser.parse("show s \{ {body} }")
  program = lower.lower(written, checker.check(written))
  (function, spans) = (program.functions[0], inference.infer(program)[0].spans)
  outline(function, spans, place(function, spans), function.body)
}

test "an arena is popped after its last use, and not at the end of the block" {
  expect placed(`let c = "a" on 1 at 0s; fire c; let (_, x) = (1, 2)`)
    == "cues( build fire ) tuples( build load )"
}

test "an arena goes inside a loop, a branch or a lambda, unless it's needed outside" {
  expect placed(`for i in 0..9 { if true {} else { fire "a" on i at 0s } }`)
    == "[[] [cues( build fire )]]"
  expect placed(`let c = "a" on 1 at 0s; for i in 0..9 { fire c }`) == "cues( build [fire] )"
  expect placed(`fire if true { "a" on 1 at 0s } else { "b" on 1 at 0s }`)
    == "cues( [build] [build] fire )"
  expect placed(`fn() { fire "a" on 1 at 0s }()`) == "closures( [cues( build fire )] apply )"
}

test "of two arenas that overlap, the one that's needed longer is pushed first" {
  expect placed(`let (pair, c) = ((1, 2), 0); let d = "a" on 1 at 0s; let (x, _) = pair; fire d`)
    == "cues( tuples( build tuples( build load load ) build load ) fire )"
}

test "widened runs cover the given ones, end no later, and never cross" (ends: List<(u8, u8)>) {
  runs = ends
    .map(((a, b)) => Run { first: min(a % 16, b % 16), last: max(a % 16, b % 16) })
    .sorted_by(run => run.last)
  widened = nested(runs)
  for index, run in widened {
    expect run.first <= runs[index].first and run.last == runs[index].last
    expect widened[..index].all(earlier => earlier.last < run.first or run.first <= earlier.first)
  }
}
