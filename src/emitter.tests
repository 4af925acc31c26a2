import ./compiler

fn instructions(text: Str) -> List<Instruction> { compiler.compile(text).instructions }

test "a function is handed its result's region after its arguments" {
  expect instructions(`fn one(n: Int) -> [Int] { [n] } show s { let x = one(7) }`) == [
    :constant(4, 0),
    :build(5, 3, [2, 4]),
    :leave(5),
    :constant(2, 7),
    :push_arena(3, 0),
    :call(4, :routine(0), [2, 3]),
    :pop_arenas(1),
    :constant(3, 0),
    :leave(3),
  ]
}

test "a last call gives up the frame, unless it needs one of the frame's arenas" {
  expect instructions(`fn f(c: Cue) { let d = "a" on 1 at 0s; if d.time > 0s { fire d; f(c) } }`)
    .any(each => each is :tail_call(_, _))
  expect not instructions(`fn f(c: Cue) { fire c; f("a" on 1 at 0s) }`)
    .any(each => each is :tail_call(_, _))
}

// Whether the last of a text's routines, which is a lambda if there is one, has a tail call.
fn gives_up_frame(text: Str) -> Bool {
  program = compiler.compile(text)
  routine = program.routines[program.routines.size - 1]
  program.instructions[routine.entry..routine.end].any(each => each is :tail_call(_, _))
}

test "a lambda's last call gives up its frame, unless it needs one of the lambda's own arenas" {
  text = `fn use(c: Cue) { fire c } show s { let c = "a" on 1 at 0s; fn() { let d = "b" on 1 at 0s; ? }() }`
  expect gives_up_frame(text.replace("?", "if true \{ use(c) } else \{ fire d }"))
  expect not gives_up_frame(text.replace("?", "if true \{ use(d) } else \{ fire c }"))
}

test "registers are used again, so a long show has a small frame" {
  lines = `let c = "a" on 1 + 2 at 0s; for i in 0..2 { if i == 0 { fire c } };`
  (short, long) =
    (compiler.compile("show s \{{lines}}"), compiler.compile("show s \{{lines.repeat(50)}}"))
  expect long.routines[0].frame_words == short.routines[0].frame_words
}

test "many arms that each leave many arenas don't make the code quadratic" {
  numbers = List.filled_by(200, n => n)
  cues = numbers.map(n => "let c{n} = \"a\" on {n} at 0s;").join("")
  arms = numbers.map(n => "{n} => fire c{n},").join("")
  expect instructions("fn f(n: Int) \{ {cues} match n \{ {arms} } }").size < 200 * 20
}
