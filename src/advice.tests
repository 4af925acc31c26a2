// Tries README.md's advice on memory. Each of its examples has a show named `grows` and one named
// `steady`, whose loops have 3000 rounds.
import ./trial { run_of }

const readme: Str = embed "../README.md"

fn examples() -> List<Text> {
  readme.split_text("```").filter(part => part.contains("show grows ")).map(part => copy part)
}

test "the README has a way to fit 3,000 cues in 64K, from a function that's passed in" {
  repeat = `fn repeat(n: Int, f: fn(Int) -> Cue) { for i in 0..n { fire f(i) } }`
  found = examples().filter(text => text.contains(repeat))
  expect found.size == 1
  expect run_of(found[0], "grows", 64 << 10).rehearsal.outcome is :out_of_memory(_)
  expect run_of(found[0], "steady", 64 << 10).rehearsal.outcome is :finished(cues)
    and cues.size == 3000
}

test "each growing loop in the README has a form that fires the same cues, and doesn't grow" {
  expect examples().size == 7  // so that none is skipped if its layout changes
  for text in examples() {
    short = text.replace("3000", "3")
    (grows, steady) = (run_of(text, "grows"), run_of(text, "steady"))
    expect grows.cues().size >= 3000 and steady.cues() == grows.cues()
    expect grows.peak_words() > run_of(short, "grows").peak_words() + 3000
    expect steady.peak_words() == run_of(short, "steady").peak_words()
    expect run_of(text, "steady", 512).rehearsal.outcome is :finished(_)
  }
}
