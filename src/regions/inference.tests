import ../checker
import ../lower
import ../parser

// Describes the last function's scheme, and what its own regions hold.
fn inferred(text: Str) -> (Text, List<Content>) {
  written = parser.parse(text)
  program = lower.lower(written, checker.check(written))
  last = program.functions.size - 1
  (function, regions) = (program.functions[last], infer(program)[last])
  (
    regions.scheme.describe(function.name, regions.signature.value),
    regions.spans.map(span => span.content),
  )
}

test "a function is passed only the regions that it allocates in" {
  expect inferred(`fn later(cue: Cue) -> Cue { cue.effect on 1 at cue.time + 1s }`)
    == (`fn later<p2>(Cue@p1) -> Cue@p2 touches {p1, p2}`, [])
  expect inferred(`fn first(a: Cue, b: Cue) -> Cue { a }`)
    == (`fn first(Cue@p1, Cue@p2) -> Cue@p1 touches {}`, [])
}

test "a temporary value has a region of its own, which the caller doesn't see" {
  expect inferred(`fn f() { for cue in ["a" on 1 at 0s] { fire cue } }`)
    == (`fn f() -> () touches {}`, [:cues, :lists])
  expect inferred(`fn f() { for cue in [] { fire cue } }`) == (`fn f() -> () touches {}`, [])
}

test "a list that's shared has one region, and one that's copied has two" {
  expect inferred(
    `fn join(a: [t], b: [t]) -> [t] { match a { [] => b, [x, ..xs] => [x, ..join(xs, b)] } }`
  ).0 == `fn join<p2>([t]@p1, [t]@p2) -> [t]@p2 touches {p1, p2}`
}

test "a recursive call can use other regions than its caller's" {
  expect inferred(`fn f(n: Int) -> (Int, Int) { let (a, b) = f(n - 1); (b, a + b) }`)
    == (`fn f<p1>(Int) -> (Int, Int)@p1 touches {p1}`, [:tuples])
}

test "what's learned late in a recursion reaches every function in it" {
  text = `
    fn g(a: Cue, b: Cue, c: Cue) { f(b, c, a) }
    fn f(a: Cue, b: Cue, c: Cue) { fire a; g(a, b, c) }
    `
  expect inferred(text).0 == `fn f(Cue@p1, Cue@p2, Cue@p3) -> () touches {p1, p2, p3}`
}

test "a closure's effect has what it will touch when it's called" {
  expect inferred(`fn chain(f: fn(a) -> b, g: fn(b) -> c) -> fn(a) -> c { fn(x) { g(f(x)) } }`).0
    == "fn chain<p5>((fn(a) -e2-> b)@p1, (fn(b) -e4-> c)@p3) -> (fn(a) -e6-> c)@p5 "
      + `touches {p1, e2, p3, e4, p5, e6}, e6 has {p1, e2, p3, e4}`
}

test "a closure keeps what it captured, and frees its own temporaries" {
  expect inferred(`fn f() -> fn() { let cue = "a" on 1 at 0s; fn() { fire cue; let x = (1, 2) } }`)
    == (`fn f<p1>() -> (fn() -e2-> ())@p1 touches {p1, e2}, e2 has {p1}`, [:tuples])
}

test "a recursion that wraps closures in closures has a scheme" {
  text =
    `fn f(n: Int) -> fn() { let g = f(n - 1); let cue = "a" on n at 0s; fn() { g(); fire cue } }`
  expect inferred(text) == (`fn f<p1>(Int) -> (fn() -e2-> ())@p1 touches {p1, e2}, e2 has {p1}`, [])
}

test "a join reads both sides, and stores a new text" {
  expect inferred(`fn name(a: Text, b: Text) -> Text { a + " " + b }`)
    == (`fn name<p3>(Text@p1, Text@p2) -> Text@p3 touches {p1, p2, p3}`, [:texts])
}

test "a cue's name has a region of its own, which is touched only to read the name" {
  joins = `fn joins() -> Text { "a" + "b" } `
  expect inferred(joins + `fn later(cue: Cue) -> Cue { cue.effect on 1 at cue.time }`).0
    == `fn later<p3>(Cue(Text@p2)@p1) -> Cue(Text@p2)@p3 touches {p1, p3}`
  expect inferred(joins + `fn f(cue: Cue, a: Text, b: Text) { if a == "" { fire cue } }`).0
    == `fn f(Cue(Text@p2)@p1, Text@p3, Text@p4) -> () touches {p1, p2, p3}`
}

test "a closure houses a text that it captured only if that was joined" {
  text = `fn joins() -> Text { "a" + "b" } fn f() -> fn() -> Bool { let t = ?; fn() { t == "" } }`
  expect inferred(text.replace("?", "joins()")).0.ends_with(`e2 has {p1}`)
  expect inferred(text.replace("?", `"ab"`)).0.ends_with(`touches {p1, e2}`)
}
