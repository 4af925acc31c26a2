// Tries README.md's advice on memory. Each of its examples has a show named `grows` and one named
// `steady`, whose loops have 3000 rounds.
import ./box/machine { rehearse }
import ./compiler

const readme: Str = embed "../README.md"

fn examples() -> List<Text> {
  readme.split_text("```").filter(part => part.contains("show grows ")).map(part => copy part)
}

fn rehearsal(text: Str, name: Str, box_bytes: Size) -> machine.Rehearsal {
  program = compiler.compile(text)
  show = program.routines.find_where(routine => routine.name == name) else panic("no such show")
  rehearse(program, show, box_bytes / 8)
}

test "the README has a way to fit 3,000 cues in 64K, from a function that's passed in" {
  repeat = `fn repeat(n: Int, f: fn(Int) -> Cue) { for i in 0..n { fire f(i) } }`
  found = examples().filter(text => text.contains(repeat))
  expect found.size == 1
  expect rehearsal(found[0], "grows", 64 << 10).outcome is :out_of_memory(_)
  expect rehearsal(found[0], "steady", 64 << 10).outcome is :finished(cues) and cues.size == 3000
}

// A show's cues and its peak, with this many rounds.
fn with_rounds(text: Str, name: Str, rounds: Size) -> (List<(Int, Int, Text)>, Int) {
  run = rehearsal(text.replace("3000", "{rounds}"), name, 1 << 30)
  :finished(schedule) = run.outcome else panic("the box stopped")
  (schedule.map(cue => (cue.time, cue.channel, copy run.effects[cue.effect])), run.meter.peak)
}

test "each growing loop in the README has a form that fires the same cues, and doesn't grow" {
  expect examples().size == 7  // so that none is skipped if its layout changes
  for text in examples() {
    (cues, grown) = with_rounds(text, "grows", 3000)
    expect cues.size >= 3000 and grown > with_rounds(text, "grows", 3).1 + 3000
    expect with_rounds(text, "steady", 3000) == (cues, with_rounds(text, "steady", 3).1)
    expect rehearsal(text, "steady", 512).outcome is :finished(_)
  }
}
