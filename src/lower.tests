import ./parser

fn block_text(function: steps.Function, block: Block) -> Text {
  lines = block.steps.map(id => {
    step = function.steps[id]
    inputs = step.inputs.map(input => " v{Int(input)}").join("")
    blocks = step.blocks.map(inner => " \{ {block_text(function, inner)} }").join("")
    "v{Int(id)} = {step.op}{inputs}{blocks}; "
  })

  "{lines.join("")}v{Int(block.result)}"
}

fn program_of(text: Str) -> steps.Program {
  written = parser.parse(text)
  lower(written, checker.check(written))
}

fn lowered(text: Str) -> Text {
  function = program_of(text).functions[0]
  block_text(function, function.body)
}

test "a list's items are worked out in order, and then linked from the end" {
  expect lowered(`fn f(n: Int) -> [Int] { [n, 7] }`)
    == "v1 = constant(7); v2 = empty_list; v3 = build(cell) v1 v2; v4 = build(cell) v0 v3; v4"
}

test "a pattern tests a cell before it reads it" {
  expect lowered(`fn f(xs: [a]) -> a { match xs { [x] => x } }`)
    == "v5 = choose \{ v1 = test(false, try_next_block) v0; v2 = load(cell, 0) v0; "
      + "v3 = load(cell, 1) v0; v4 = test(true, try_next_block) v3; v2 }; v5"
}

test "a lambda captures what it uses, even for an inner lambda" {
  expect lowered(`fn f(a: Int, b: Int) -> fn(Int) -> fn() -> Int { fn(c) { fn() { b + c } } }`)
    == "v5 = lambda v1 \{ v4 = lambda v1 v2 \{ v3 = arithmetic(add) v1 v2; v3 }; v4 }; v5"
}

test "a function is called directly, unless it's a value or its name is hidden" {
  expect lowered(`fn f() { f(); let f = f; f() }`)
    == "v0 = call(0); v2 = lambda \{ v1 = call(0); v1 }; v3 = apply v2; v3"
}

test "equal texts are the same word" {
  expect program_of(`show s { let x = ["a", "b", "a"] }`).texts == ["a", "b"]
}
