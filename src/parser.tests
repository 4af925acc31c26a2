// Shows how operators and statements were grouped.
fn grouping(expr: Expr) -> Text {
  match expr.form {
    :name(name) => name
    :binary(operator, a, b) => "({grouping(a)} {operator.spelling} {grouping(b)})"
    :both(a, b) => "({grouping(a)} and {grouping(b)})"
    :either(a, b) => "({grouping(a)} or {grouping(b)})"
    :negate(a) => "(-{grouping(a)})"
    :invert(a) => "(not {grouping(a)})"
    :fire(a) => "(fire {grouping(a)})"
    :cue(a, b, c) => "({grouping(a)} on {grouping(b)} at {grouping(c)})"
    :field(a, field) => "{grouping(a)}.{field.name}"
    :call(callee, arguments) => "{grouping(callee)}<{arguments.map(a => grouping(a)).join(" ")}>"
    :block(statements, last) => {
      earlier = statements.map(each => if each is :run(a) { "{grouping(a)}; " } else { "let; " })
      earlier.join("") + grouping(last)
    }
    else => "_"
  }
}

fn grouped(body: Str) -> Text { grouping(parse("show s \{ {body} }").functions[0].body) }

fn mistake_in(text: Str) -> Text {
  _ = parse(text) catch e { return "{e.at}: {e.message}" }
  "none"
}

test "operators group by strength, and then from the left" {
  expect grouped("a - b - c * -d % e") == "((a - b) - ((c * (-d)) % e))"
  expect grouped("a or not b < c and d") == "(a or ((not (b < c)) and d))"
  expect grouped("fire a on b + c at d + e.time") == "(fire (a on (b + c) at (d + e.time)))"
  expect grouped("f(a, (b),)(c).effect") == "f<a b><c>.effect"
}

// The box and the plain interpreter share the parser, so comparing them can't find its mistakes.
test "each pair of operators groups as README.md says" {
  loosest_first = ["or", "and", "== != < <= > >=", "+ -", "* / %"]
  for first_strength, firsts in loosest_first {
    for first in firsts.words() {
      for second_strength, seconds in loosest_first {
        for second in seconds.words() {
          expect grouped("a {first} b {second} c")
            == if first_strength >= second_strength {
              "((a {first} b) {second} c)"
            } else {
              "(a {first} (b {second} c))"
            }
        }
      }

      expect grouped("-a {first} b") == "((-a) {first} b)"
      expect grouped("not a {first} b")
        == if first_strength < 2 { "((not a) {first} b)" } else { "(not (a {first} b))" }
      expect grouped("a {first} b on c {first} d at e {first} f")
        == "((a {first} b) on (c {first} d) at (e {first} f))"
    }
  }
}

test "a line goes on, unless it starts with a parenthesis or a minus" {
  expect grouped("a\n+ b\n on c\n at d") == "((a + b) on c at d)"
  expect grouped("a\n(b)\n-c") == "a; b; (-c)"
  expect grouped("a; let x = b") == "a; let; _"
}

test "a signature has types, and a missing result is ()" {
  function = parse("fn f(g: fn([a], (a, b)), n: (Int)) \{}").functions[0]
  expect function.result == :tuple([])
  expect function.parameters[0].declared
    is some(:function([:list(:named(_, "a")), :tuple([_, _])], :tuple([])))
  expect function.parameters[1].declared is some(:named(_, "Int"))
}

test "a syntax error says what was expected" {
  expect mistake_in("let") == "0: expected `fn` or `show`, but found `let`"
  expect mistake_in("fn f(x) \{}") == "5: `x` needs a type, as in `x: Int`"
  expect mistake_in("show s \{ a\n") == "11: expected `}`, but found the end of the file"
  expect mistake_in("show s \{ a b }") == "11: expected a new line, `;` or `}`, but found `b`"
  expect mistake_in("show s \{ a on 1 }") == "16: expected `at`, but found `}`"
  expect mistake_in("show s \{ [..a, b] }") == "15: expected `]`, but found `b`"
  expect mistake_in("show s \{ f(1 2) }") == "13: expected `,` or `)`, but found a number"
  expect mistake_in("show s \{ c.hue }")
    == "11: expected `effect`, `channel` or `time`, but found `hue`"
}

test "deep nesting is refused, and doesn't overflow the stack" {
  nest = each("(", "[", "\{", "-", "fn() \{", "if ", "let (", "let x: [")
  text =
    "show s \{ " + nest + nest.last_bytes(if nest.starts_with("let") { 1 } else { 9 }).repeat(5000)
  expect mistake_in(text).ends_with("this is nested too deeply")
}
