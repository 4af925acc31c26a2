// Runs a program on the box, and holds the run against everything that can judge it.
import ./box/code { Code }
import ./box/machine { rehearse }
import ./box/memory
import ./compiler
import ./plain

pub fn last_show(program: Code) -> Size {
  program.routines.find_last_where(routine => routine.kind is :show) else panic("there's no show")
}

// Runs the last show in a text, and checks it against the plain interpreter and the rules about
// memory. Returns how many cues it fired, or what stopped it. The box isn't tried on a show that
// takes the plain interpreter more than `max_steps`, since that one may never end.
pub fn checked_run(text: Str, max_steps: Size? = none) -> Text {
  program = compiler.compile(text)
  show = last_show(program)
  expected = match plain.ending_of(text, max_steps) {
    :finished(schedule) => schedule
    :unfinished => return "unfinished"
    :faulted(mistake) => {
      expect rehearse(program, show, memory.max_words).outcome == :faulted(mistake)
      return mistake.message
    }
  }

  run = rehearse(program, show, memory.max_words)
  :finished(schedule) = run.outcome else panic("the box stopped: {run.outcome}")
  expect schedule.map(cue => (cue.time, cue.channel, program.texts[cue.effect])) == expected

  // Everything was given back, and the peak is the very smallest box that the show fits in.
  expect run.meter.total == 0
  expect rehearse(program, show, run.meter.peak).outcome == run.outcome
  expect rehearse(program, show, run.meter.peak - 1).outcome is :out_of_memory(_)
  "{schedule.size} cues"
}
