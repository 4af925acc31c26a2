// Tries README.md's advice on memory. Each of its examples has a show named `grows` and one named
// `steady`, whose loops have 3000 rounds.
import ./box/machine { rehearse }
import ./compiler

const readme: Str = embed "../README.md"

fn examples() -> List<Text> {
  readme.split_text("```").filter(part => part.contains("show grows ")).map(part => copy part)
}

fn rehearsal(text: Str, name: Str, box_bytes: Size) -> machine.Rehearsal {
  program = compiler.compile(text)
  show = program.routines.find_where(routine => routine.name == name) else panic("no such show")
  rehearse(program, show, box_bytes / 8)
}

test "the README has a way to fit 3,000 cues in 64K, from a function that's passed in" {
  repeat = `fn repeat(n: Int, f: fn(Int) -> Cue) { for i in 0..n { fire f(i) } }`
  found = examples().filter(text => text.contains(repeat))
  expect found.size == 1
  expect rehearsal(found[0], "grows", 64 << 10).outcome is :out_of_memory(_)
  expect rehearsal(found[0], "steady", 64 << 10).outcome is :finished(cues) and cues.size == 3000
}
