// Runs a program on the box, and holds the run against everything that can judge it.
import ./box/code { Code }
import ./box/machine { Rehearsal, rehearse }
import ./box/memory
import ./box/meter { Meter }
import ./compiler
import ./plain
import ./recount { Row }
import ./report
import ./source { Lines }

pub fn last_show(program: Code) -> Size {
  program.routines.find_last_where(routine => routine.kind is :show) else panic("there's no show")
}

// A text's code, and the rehearsal of one of its shows.
pub data Run { text: Text, program: Code, rehearsal: Rehearsal }

// Rehearses the show with this name, or else the last, and checks nothing.
pub fn run_of(text: Str, name: Str? = none, box_bytes: Size = 1 << 30) -> Run {
  program = compiler.compile(text)
  show = if name is some(wanted) {
    program.routines.find_where(routine => routine.name == wanted) else panic("no such show")
  } else {
    last_show(program)
  }

  rehearsal = rehearse(program, show, box_bytes / 8)
  Run { text, program, rehearsal }
}

// Each cue's time, channel and name. The show has to have finished.
pub fn Run.cues(self) -> List<(Int, Int, Text)> {
  :finished(schedule) = @rehearsal.outcome else panic("the box stopped")
  schedule.map(cue => (cue.time, cue.channel, copy @rehearsal.names[cue.effect]))
}

// The show has to have finished.
pub fn Run.peak_words(self) -> Int {
  expect @rehearsal.outcome is :finished(_)
  @rehearsal.meter.peak
}

pub fn Run.breakdown(self) -> Text {
  report.breakdown(@program, @rehearsal.meter, Lines.new(@text))
}

pub type Ending = fired(cues: Size) | faulted(message: Text) | too_big | unfinished

// Runs the last show in a text, and checks it against the plain interpreter and the rules about
// memory. A show that takes the plain interpreter more than `max_steps` is `unfinished`, and isn't
// tried on the box, since it may never end. One that joins a text of more than `max_text_bytes` is
// `too_big`, and mustn't fit in a box of that size.
pub fn checked_run(text: Str, max_steps: Size? = none, max_text_bytes: Size? = none) -> Ending {
  program = compiler.compile(text)
  show = last_show(program)
  expected = match plain.ending_of(text, max_steps, max_text_bytes) {
    :finished(schedule) => schedule
    :unfinished => return :unfinished
    :text_too_long => {
      box_bytes = max_text_bytes else panic("no text is too long")
      expect rehearse(program, show, box_bytes / 8).outcome is :out_of_memory(_)
      return :too_big
    }
    :faulted(mistake) => {
      expect rehearse(program, show, memory.max_words).outcome == :faulted(mistake)
      return :faulted(mistake.message)
    }
  }

  run = rehearse(program, show, memory.max_words)
  :finished(schedule) = run.outcome else panic("the box stopped: {run.outcome}")
  expect expected == schedule.map(cue => {
    (cue.time, cue.channel, run.names[cue.effect], program.places[cue.fired_by])
  })

  expect run.names.sorted() == Set.of(expected.map(cue => copy cue.2)).keys().sorted()

  // Everything was given back, and the peak is the very smallest box that the show fits in.
  expect run.meter.total == 0
  expect rehearse(program, show, run.meter.peak).outcome == run.outcome
  expect rehearse(program, show, run.meter.peak - 1).outcome is :out_of_memory(_)

  // A second count gives the rows that are printed, even in a box that's too small.
  check_rows(program, text, run.meter, 8 * memory.max_words)
  half = run.meter.peak / 2
  check_rows(program, text, rehearse(program, show, half).meter, 8 * half)
  :fired(schedule.size)
}

fn check_rows(program: Code, text: Str, meter: Meter, box_bytes: Int) {
  counted = recount.rows(program, last_show(program), box_bytes, text)
  expect 8 * meter.peak == counted.sum(row => row.at_peak)
  check_table(report.breakdown(program, meter, Lines.new(text)), counted)
}

// Checks that a printed table has just these rows, with the largest share of the peak first.
pub fn check_table(printed: Str, counted: [Row]) {
  lines = printed.lines()
  expect lines[0].words().list().join(" ") == "at the peak at most bytes held by"
  rows = lines[1..].map(line => {
    words = line.words().list()
    Row { at_peak: number(words[0]), at_most: number(words[1]), holder: words[2..].join(" ") }
  })

  expect rows.sorted_by(row => copy row.holder) == counted.sorted_by(row => copy row.holder)
  expect rows.map(row => (-row.at_peak, -row.at_most)).is_sorted()
}

fn number(word: Str) -> Int { word.replace(",", "").to_int() else panic("not a number") }
