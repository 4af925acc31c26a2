import random
import ./compiler
import ./parser
import ./trial

// Returns the first mistake's message, after the word that it points at.
fn verdict(text: Str) -> Text {
  _ = check(parser.parse(text)) catch e { return "{text[e.at..].cut(' ').0} {e.message}" }
  "ok"
}

const library = `
  fn map(xs: [a], f: fn(a) -> b) -> [b] {
    match xs { [] => [], [x, ..rest] => [f(x), ..map(rest, f)] }
  }
  `

fn in_show(body: Str) -> Text { verdict("{library}\nshow s \{ {body} }") }

test "well-typed shows pass" {
  expect in_show(
    each(
      `for t in map([1, 2], fn(n) { n * 1s }) { fire "a" on 1 at t }`,
      `let ts: [Bool] = map(map([1s], fn(t) { t * 2 }), fn(t) { t / 1s == 2 })`,
      `let later = fn(t) { t + 1s }; fire "a" on 0 at later(-1s % 2s)`,
      `let x = 1; let x = "a"; let (y, [_, ..z]) = (x == "b", [[]])`,
      `let apply = fn(f, _, _) { f(1) }; let m = map; if apply(fn(n) { n > 0 }, 0, "") {}`,
    )
  ) == "ok"
}

test "a wrong type is reported at the innermost expression" {
  expect in_show(`fire "a" on 1 at 5`) == "5 expected Time, but found Int"
  expect in_show(`let x = [1, true ]`) == "true expected Int, but found Bool"
  expect in_show(`let x = if true { 1 } else { [] }`) == "[] expected Int, but found [_]"
  expect in_show(`match 1 { "a" => () }`) == `"a" expected Int, but found Text`
  expect in_show(`for x in 3 {}`) == "3 expected [_], but found Int"
  expect in_show(`"a" on 1 at 1s`)
    == "\"a\" expected (), but found Cue; write `fire` before a cue to fire it"
  expect in_show(`let x: Int = if true { 1 }`) == "if this `if` needs an `else` to give a value"
  expect in_show(`let f = fn(x) { x(x ) }`) == "x this would need a type that contains itself"
}

test "times and numbers don't mix by accident" {
  expect in_show(`let x = 1s + 1`) == "+ `+` doesn't work on Time and Int"
  expect in_show(`let x = 1s * 1s`) == "* `*` doesn't work on Time and Time"
  expect in_show(`let x = 1 / 1s`) == "/ `/` doesn't work on Int and Time"
  expect in_show(`let x = [1] == [1]`) == "== `==` doesn't work on [Int] and [Int]"
  expect in_show(`let x = "a" < "b"`) == "< `<` doesn't work on Text and Text"
  expect in_show(`let x = -true`) == "true `-` doesn't work on Bool"
}

// A value of each type, which is named for it.
const samples: List<(Text, Text)> = [
  ("int", "1"),
  ("time", "1s"),
  ("bool", "true"),
  ("text", `"a"`),
  ("cue", `"a" on 1 at 1s`),
  ("unit", "()"),
  ("ints", "[1]"),
  ("times", "[1s]"),
  ("pair", "(1, 1)"),
  ("triple", "(1, 1, 1)"),
  ("thunk", "fn() \{ 1 }"),
  ("unary", "fn(n: Int) \{ n }"),
]

// Lists the samples that can take the place of the `?` in a show's body.
fn accepted_in(body: Str) -> Text {
  lets = samples.map(((name, value)) => "let {name} = {value}; ").join("")
  samples
    .map(sample => copy sample.0)
    .filter(name => in_show(lets + body.replace("?", name)) == "ok")
    .join(" ")
}

test accepted_in {
  `let x = not ?`                             => "bool"
  `let x = -?`                                => "int time"
  `let x = "a" + ?`                           => "text"
  `let x = ? + "a"`                           => "text"
  `let x = [?, "a" + "b"]`                    => "text"
  `let x = ? and true`                        => "bool"
  `let x = true and ?`                        => "bool"
  `let x = ? or true`                         => "bool"
  `let x = true or ?`                         => "bool"
  `let x = ? on 1 at 1s`                      => "text"
  `let x = "a" on ? at 1s`                    => "int"
  `let x = "a" on 1 at ?`                     => "time"
  `let x = ?.time`                            => "cue"
  `let x = [1, ?]`                            => "int"
  `let x = [1, ..?]`                          => "ints"
  `let x = ?()`                               => "thunk"
  `let x = ?(1)`                              => "unary"
  `let x = unary(?)`                          => "int"
  `let x = fn(t: Time) {}(?)`                 => "time"
  `let x: (Int, Int) = ?`                     => "pair"
  `let x = if true { 1 } else if true { ? } else { 1 }` => "int"
  `let x = match 1 { 0 => 1s, _ => ? }`       => "time"
  `fire ?`                                    => "cue"
  `?; ()`                                     => "unit"
  `if ? {}`                                   => "bool"
  `if true {} else if ? {}`                   => "bool"
  `if true { ? }`                             => "unit"
  `for _ in ?..1 {}`                          => "int"
  `for _ in 0..? {}`                          => "int"
  `for _ in 0..1 { ? }`                       => "unit"
  `for n in 0..1 { let x = [n, ?] }`          => "int"
  `for _ in ? {}`                             => "ints times"
  `for _ in ints { ? }`                       => "unit"
  `for t in times { let x = [t, ?] }`         => "time"
  `let () = ?`                                => "unit"
  `let (_, _) = ?`                            => "pair"
  `let [] = ?`                                => "ints times"
  `let [1s] = ?`                              => "times"
  `let [_, ..[1s]] = ?`                       => "times"
  `let [_, ..rest] = ints; let x = [rest, ?]` => "ints"
  `let true = ?`                              => "bool"
}

test "an operand of no known type is an Int, unless its closure needs another type" {
  expect accepted_in(each(`let x = fn(a) { -a }(?)`, `let x = fn(a) { a + a }(?)`)) == "int"
  expect accepted_in("let x = fn(a) \{ {each("a * 1s", "1s * a", "1s / a")} }(?)") == "int"
  expect accepted_in("let x = fn(a) \{ {each("a + 1s", "1s - a", "a < 1s")} }(?)") == "time"
}

test "a parameter that's added to a text is a Text, and two that are added together are Ints" {
  expect accepted_in("let x = fn(a) \{ {each(`a + "s"`, `"s" + a`, `a + " " + a`)} }(?)") == "text"
  expect accepted_in("let x = fn(a, b) \{ a + b }(?, ?)") == "int"
  expect accepted_in(`let x = fn(a, b) { a + b + "s" }(?, ?)`) == "text"
  expect in_show(`let x = map(["a"], fn(a) { a + a })`) == "ok"
}

test "with `*` or `/`, an operand whose type isn't known yet is an Int, whatever comes later" {
  product = each("t * 2", "2 * t", "t / 2", "(t + t) / 2", "-t * 2")
  expect in_show("let f = fn(t) \{ let x = {product}; let y: Time = t }")
    == "t expected Time, but found Int"
  expect in_show("let f = fn(t) \{ let y: Time = t; let x = {product} }") == "ok"
}

test "a parameter's type is settled at the end of its own closure, and of no other" {
  expect accepted_in(`let x = fn(a) { let g = fn() { a + a }; g() + 1s }(?)`) == "time"
  expect accepted_in(`let x = fn(a) { let g = fn(b) { a + b }; g(1s) }(?)`) == "time"
  expect accepted_in(`let x = fn(a) { let g = fn(b) { b + b }; g(a) }(?)`) == "int"
  expect accepted_in(`let x = fn(a) { fn(b) { fn(c) { b + c } }(?) }`) == "int"
  expect accepted_in(`let x = fn(a) { fn(b) { a == b } }(?)`) == "int"
}

test "an operator is held to a type that's only found later" {
  expect in_show(`let f = fn(a, b) { fire a + b }`) == "+ `+` doesn't work on Cue and Cue"
  expect in_show(`let f = fn(a) { let x = -a ; fire a }`) == "a `-` doesn't work on Cue"
  expect verdict(`fn f(x: a) { let g = fn(y) { if y == y { y } else { x } } }`)
    == "== `==` doesn't work on a and a"
}

// A value of each type that has operators, and a statement which needs `?` to have that type.
table Scalar | written: Str | value: Str | use: Str {
  int        | "Int"        | "7"        | `if ? > 0 { fire "int" on 1 at 0s }`
  time       | "Time"       | "2s"       | `let _ = "time" on 1 at ?`
  text       | "Text"       | `"a"`      | `fire ? on 1 at 0s`
  bool       | "Bool"       | "true"     | `if ? { fire "bool" on 1 at 0s }`
}

// How a closure gets an operand: as a parameter `?`, or as part of one.
table Holder | written: Str | value: Str   | operand: Str {
  plain      | `?`          | `?`          | `?`
  tuple      | `(?, Int)`   | `(?, 0)`     | `{ let (first, _) = ?; first }`
  thunk      | `fn() -> ?`  | `fn() { ? }` | `?()`
}

fn pick(edit rng: random.Rng, choices: [Str]) -> Text { choices[rng.below(choices.size)] }

// A show that calls a closure, first without its parameters' types and then with them. Operators
// link the parameters in groups, and a group that isn't of Ints has one use that gives its type.
// The statements are in any order, and any may be in a closure of its own.
fn closure_shows(seed: u64) -> (Text, Text) {
  var rng = random.new(seed), parameters = List<(Text, Text)>(), arguments = List<Text>()
  var statements = List<Text>()
  for _ in 0..rng.between(1, 2) {
    scalar = Scalar.all[rng.below(Scalar.all.size)]
    var operands = List<Text>()
    for _ in 0..rng.between(1, 3) {
      (name, holder) = ("p{parameters.size}", Holder.all[rng.below(Holder.all.size)])
      parameters.push((name, holder.written.replace("?", scalar.written)))
      arguments.push(holder.value.replace("?", scalar.value))
      left = holder.operand.replace("?", name)
      right: Text = rng.choice(operands) else left
      operands.push(left)
      operator = pick(edit rng, ["+", "+", "+", "-", "%", "==", "==", "!=", "<", "<=", ">", ">="])
      operation = pick(edit rng, [
        "({left} {operator} {right})",
        "({right} {operator} {left})",
        "(-{left} {operator} {right})",
        "fn(inner) \{ inner {operator} {right} }({left})",
      ])

      statements.push("let _ = {operation}")
      if operator is "+" | "-" | "%" { operands.push(operation) }
    }

    if scalar is not :int or rng.chance(0.5) {
      statements.push(scalar.use.replace("?", operands[rng.below(operands.size)]))
    }
  }

  rng.shuffle(edit statements)
  body = statements.map(line => pick(edit rng, [line, "fn() \{ {line} }()"])).join("; ")
  show = "show s \{ let f = fn(?) \{ {body} }; f({arguments.join(", ")}) }"
  bare = parameters.map(((name, _)) => copy name).join(", ")
  typed = parameters.map(((name, written)) => "{name}: {written}").join(", ")
  (show.replace("?", bare), show.replace("?", typed))
}

// Returns whether the closure is well typed.
fn check_closure(seed: u64) -> Bool {
  (bare, typed) = closure_shows(seed)
  if verdict(typed) != "ok" {
    expect verdict(bare).contains("doesn't work on") and not verdict(bare).contains("Int")
    return false
  }

  expect verdict(bare) == "ok"
  expect compiler.compile(bare).instructions == compiler.compile(typed).instructions
  expect trial.checked_run(bare) == trial.checked_run(typed)
  true
}

test "a closure means the same with its parameters' types left out" (seed: u64) {
  _ = check_closure(seed)
}

test "of a fixed set of such closures, plenty are well typed and plenty aren't" {
  set_time_limit(120s)
  expect 200 < List.filled_by(1000, seed => check_closure(u64(seed))).count(is_ok => is_ok) < 800
}

test "calls and names are checked" {
  expect in_show(`nope ()`) == "nope nothing is named `nope`"
  expect in_show(`{ let x = 1 }; let y = x`) == "x nothing is named `x`"
  expect in_show(`s ()`) == "s `s` is a show, which can't be called"
  expect in_show(`map ([])`) == "map this takes 2 arguments, but is given 1"
  expect in_show(`1 (2)`) == "1 expected a function, but found Int"
  expect in_show(`let (x, x ) = (1, 2)`) == "x `x` is named twice"
  expect verdict(`fn f() {} show f {}`) == "f `f` is defined twice"
}

test "an arm can't reuse a name, whatever gave it a value and wherever it is in the pattern" {
  around = each(
    `fn f(x: Int) { ? }`,
    `show s { let f = fn(x) { fn() { ? } } }`,
    `show s { let (_, x) = (1, 2); ? }`,
    `show s { for x in 0..1 { ? } }`,
    `show s { match 1 { x => ? } }`,
    `show s { match [1] { [_, ..x] => ? } }`,
  )
  arm = each(`1 { x `, `(1, 1) { (1, x )`, `[1] { [x , .._]`, `[1] { [_, ..[x ]]`)
  expect verdict(around.replace("?", "match {arm} => () }"))
    .starts_with("x `x` already has a value")
}

test "an arm can reuse a name after `..`, a function's name, or one that's out of scope" {
  expect in_show(
    each(
      `let xs = [[1]]; match xs { [[x, ..xs]] => (), [x, ..xs] => (), x => () }`,
      `match (1, 2) { (map, s) => () }`,
      `{ let x = 1 }; let x = match 1 { x => x }`,
      `match 1 { x => { let (x, _) = (x, x); for x in [x] { fn(x) {}(x) } } }`,
    )
  ) == "ok"
  expect in_show(`match (1, 2) { (x, x ) => () }`) == "x `x` is named twice"
}

test "only the last arm can have nothing but names, `_` and tuples" {
  (subject, pattern) = each(("1", "_"), ("1", "n"), ("()", "()"), ("(1, (2, ()))", "(a,(_,()))"))
  expect in_show("match {subject} \{ {pattern} => () }") == "ok"
  expect in_show("match {subject} \{ {pattern} => (), _ => () }")
    == "{pattern} this pattern matches everything, so the arms after it are never tried"
}

test "a function can't assume anything about its type variables" {
  expect verdict(`fn f(x: a, y: b) -> a { y }`) == "y expected a, but found b"
  expect verdict(`fn f(x: a) -> Bool { x == x }`) == "== `==` doesn't work on a and a"
  expect verdict(`fn f(x: a) { let y: a = x; let z: b = x }`) == "b there's no type named `b`"
  expect verdict(`fn f(x: Shell ) {}`) == "Shell there's no type named `Shell`"
}

test "a very long chain of operators is refused, and doesn't overflow the stack" {
  expect in_show("let x = 1" + " + 1".repeat(900)) == "ok"
  expect in_show("let x = 1" + " + 1".repeat(5000)) == "+ this is nested too deeply"
}
