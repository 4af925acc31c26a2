// The `fuse` command. It reads the arguments and the files, and prints what the other modules make.
import cli
import io
import ./box/code { Code, Routine }
import ./box/machine { Firing }
import ./box/memory { word_bytes }
import ./box/names { are_all_different }
import ./box/size { BoxSize, usual_size }
import ./compiler
import ./listing
import ./refusals
import ./report
import ./rig { Rig }
import ./script
import ./sheets
import ./source { Lines, Mistake }

// Compiles firework shows, and rehearses them on a simulated firing box.
data Options { command: Command }

type Command =
  | rehearse(file: cli.File, Rehearse)  // print each show's schedule and peak memory
  | script(file: cli.File, Script)      // print a show's firing script for a rig
  | explain(file: cli.File)             // print the inferred regions and the compiled form
  | check(file: cli.File)               // look for mistakes, and run nothing

data Rehearse {
  show: Text?,                   // rehearse only this show
  memory: BoxSize = usual_size,  // the box's memory, such as 4096, 64K or 2M
  summary: Bool,                 // leave out the schedule
}

data Script {
  rig: cli.File,     // the site's channels and effects
  show: Text?,       // the show to script, if the file has several
  memory: BoxSize?,  // the box's memory, in place of the rig's
  pull: Bool,        // print what to take from the store instead
}

Options is cli.Cli { command as "COMMAND" }

Rehearse is cli.Cli {
  show as "--show NAME", memory as "--memory SIZE", summary as "--summary"
}

Script is cli.Cli {
  rig as "--rig RIG", show as "--show NAME", memory as "--memory SIZE", pull as "--pull"
}

const exit_mistake: u8 = 1
const exit_usage: u8 = 2
const exit_too_big: u8 = 3
const exit_output_lost: u8 = 4

// The command can't go on, and has already said why.
data Stopped { exit_code: FailureCode }
type FailureCode = u8 where it > 0

data SourceFile { name: Text, text: Text, lines: Lines }

fn SourceFile.new(name: Str, take text: Text) -> SourceFile {
  // Some editors start a file with a byte-order mark.
  if text.strip_prefix("\u{feff}") is some(rest) { text = rest }
  SourceFile { name, lines: Lines.new(text), text }
}

fn SourceFile.complain(self, mistake: Mistake) {
  io.print_error(source.describe(mistake, @name, @text))
}

// Reads and parses a show's file or a rig. Stops if it can't be read, or at its first mistake.
fn load<T: Owned>(named: cli.File, parse: fn(Str) -> T fails Mistake) -> (SourceFile, T) {
  text = io.read_text(named.path()) catch e {
    fail Stopped { exit_code: io.report(exit_usage, "fuse: {e}") }
  }

  file = SourceFile.new(named.text(), text)
  parsed = parse(file.text) catch mistake {
    file.complain(mistake)
    fail Stopped { exit_code: exit_mistake }
  }

  (file, parsed)
}

fn main() -> u8 {
  // The rehearsals get the box and the show that were asked for, and their exit code is passed on.
  claim before rehearse_command(_, _, passed) {
    any cli.read<Options> returned options {
      options.command is :rehearse(_, asked) and identical(passed, asked)
    }
  }

  claim every rehearse_command returned code { result == code }

  // So does a script.
  claim before script_command(_, _, passed) {
    any cli.read<Options> returned options {
      options.command is :script(_, asked) and identical(passed, asked)
    }
  }

  claim every script_command returned code { result == code }

  // If a rehearsal was asked for, nothing but its success exits with 0.
  claim cli.read<Options> called
  claim result != 0
    or rehearse_command returned 0
    or not any cli.read<Options> returned options { options.command is :rehearse(_, _) }

  options = cli.read<Options>("fuse") catch e { return cli.report(e) }
  named = match options.command {
    :rehearse(named, _) | :script(named, _) | :explain(named) | :check(named) => named
  }

  (file, program) = load(named, compiler.compile) catch stopped { return stopped.exit_code }
  match options.command {
    :rehearse(_, choices) => rehearse_command(file, program, choices)
    :script(_, choices) => script_command(file, program, choices)
    :explain(_) => {
      io.write_stdout(listing.listing(program, file.lines))
      0
    }
    :check(_) => 0
  } catch e {
    io.report(exit_output_lost, "fuse: output was lost: {e}")
  }
}

spec fn is_asked_for(routine: Routine, asked: Text?) -> Bool {
  routine.kind is :show and (asked is none or asked == routine.name)
}

// The routine of the show that --show names, or without it, those of all the shows.
fn shows_asked_for(program: Code, asked: Text?) -> List<Size> {
  claim every show in result {
    show < program.routines.size and is_asked_for(program.routines[show], asked)
  }

  claim every index in 0..program.routines.size {
    if is_asked_for(program.routines[index], asked) { result.has(index) }
  }

  var shows = List<Size>()
  for index, routine in program.routines {
    if routine.kind is :show and (asked is none or asked == routine.name) { shows.push(index) }
  }

  shows
}

// A show that goes wrong doesn't stop the others. A mistake's exit code wins over a lack of memory.
fn rehearse_command(file: SourceFile, program: Code, options: Rehearse) -> u8 {
  claim before rehearse(_, _, _, passed) { passed.memory == options.memory }
  claim if succeeds and result == 0 {
    every rehearse returned code { code == 0 }
  }

  // No show that was asked for is skipped.
  claim if succeeds {
    every index in 0..program.routines.size {
      if is_asked_for(program.routines[index], options.show) { rehearse(show: index) returned _ }
    }
  }

  shows = shows_asked_for(program, options.show)
  if shows.is_empty() { return report_no_show(options.show) }

  var codes = List<u8>()
  for position, show in shows {
    invariant every rehearse returned code { codes.has(code) }
    invariant every earlier in 0..position { rehearse(show: shows[earlier]) returned _ }

    if position > 0 { io.write_stdout("\n") }
    codes.push(rehearse(file, program, show, options))
  }

  codes.filter(code => code != 0).min() else 0
}

fn report_no_show(asked: Text?) -> u8 {
  if asked is some(name) {
    return io.report(exit_usage, "fuse: there's no show named {name}")
  }

  io.report(exit_mistake, "fuse: this file has no show")
}

fn does_not_fit(name: Str, box_bytes: Size) -> Text {
  "{name} doesn't fit in {box_bytes.with_commas()} bytes"
}

fn ran_out(at: Size, name: Str, box_bytes: Size) -> Mistake {
  Mistake { at, message: "{does_not_fit(name, box_bytes)}, and runs out here" }
}

fn rehearse(file: SourceFile, program: Code, show: Size, options: Rehearse) -> u8 {
  // The box has all the whole words in the size that was asked for, and no more.
  claim before machine.rehearse(_, asked, limit, _, _) {
    asked == show and 8 * limit <= options.memory.bytes < 8 * (limit + 1)
  }

  claim if succeeds {
    any machine.rehearse returned run {
      (result == 0) == (run.outcome is :finished(_))
        and (result == exit_too_big) == (run.outcome is :out_of_memory(_))
    }
  }

  // What's reported is the run's own, and a show that's said to fit held no more than the box has.
  claim before report.totals(_, counted, peak) {
    8 * peak <= options.memory.bytes and any machine.rehearse returned run {
      run.outcome is :finished(schedule) and counted == schedule and peak == run.meter.peak
    }
  }

  claim before report.write_schedule(listed, names, _) {
    any machine.rehearse returned run {
      run.outcome is :finished(schedule) and listed == schedule and names == run.names
    }
  }

  claim before report.breakdown(_, meter, _) {
    any machine.rehearse returned run { identical(meter, run.meter) }
  }

  (name, box_bytes) = (program.routines[show].name, options.memory.bytes)
  io.write_stdout("show {name}\n\n")
  run = machine.rehearse(program, show, box_bytes / word_bytes)
  match run.outcome {
    :finished(schedule) => {
      io.with_stdout(add => {
        if not options.summary { report.write_schedule(schedule, run.names, add) }
        add(report.breakdown(program, run.meter, file.lines))
        add("\n{report.totals(name, schedule, run.meter.peak)}\n")
      })

      0
    }
    :out_of_memory(at) => {
      io.write_stdout(report.breakdown(program, run.meter, file.lines))
      io.write_stdout("\n{does_not_fit(name, box_bytes)}. Above is the most that it held.\n")
      file.complain(ran_out(at, name, box_bytes))
      exit_too_big
    }
    :faulted(mistake) => {
      io.write_stdout("{name} was stopped by a mistake.\n")
      file.complain(mistake)
      exit_mistake
    }
  }
}

// Prints one show's script or pull list, unless a step on the way stops it.
fn script_command(file: SourceFile, program: Code, options: Script) -> u8 {
  claim before machine.rehearse(_, show, _, _, _) {
    is_asked_for(program.routines[show], options.show)
  }

  // What's planned is the schedule of the show that was asked for, on the rig that was read. Its
  // run fit in the box: --memory's, or else the rig's.
  claim before script.plan(planned, names, site) {
    (any rig.parse returned parsed { identical(site, parsed) })
      and any machine.rehearse(_, show, _, _, _) returned run {
        is_asked_for(program.routines[show], options.show)
          and run.outcome is :finished(schedule)
          and planned == schedule
          and names == run.names
          and 8 * run.meter.peak <= (options.memory?.bytes else site.memory?.bytes else (1 << 30))
      }
  }

  // A rig's stock is counted by effect, so two effects with one name could use twice as much.
  claim before script.plan(_, names, _) { are_all_different(names) }

  // Nothing is written but a plan that the rig can fire.
  claim before io.with_stdout(_) { script.plan returned _ }
  claim before sheets.write_script(written, written_names, _) {
    any script.plan(_, names, _) returned rows { written == rows and written_names == names }
  }

  claim if succeeds { (result == 0) == (script.plan returned _) }

  {
    show = choose_show(program, options.show)
    (_, site) = load(options.rig, rig.parse)
    box_size = options.memory else site.memory else usual_size
    (schedule, names) = rehearse_quietly(file, program, show, box_size.bytes)
    rows = plan_or_refuse(file, program, schedule, names, site)
    io.with_stdout(add => if options.pull {
      sheets.write_pull_list(schedule, names, site, add)
    } else {
      sheets.write_script(rows, names, add)
    })
  } catch Stopped(stopped) {
    return stopped.exit_code
  }

  0
}

// Stops unless just one show was asked for.
fn choose_show(program: Code, asked: Text?) -> Size {
  exit_code = match shows_asked_for(program, asked) {
    [show] => return show
    [] => report_no_show(asked)
    else => io.report(exit_usage, "fuse: this file has several shows, so choose one with --show")
  }

  fail Stopped { exit_code }
}

// Returns a show's schedule and its names, with no report. Stops if the show doesn't finish.
fn rehearse_quietly(
  file: SourceFile,
  program: Code,
  show: Size,
  box_bytes: Size,
) -> (List<Firing>, List<Text>) {
  run = machine.rehearse(program, show, box_bytes / word_bytes)
  match take run.outcome {
    :finished(schedule) => (schedule, run.names)
    :out_of_memory(at) => {
      file.complain(ran_out(at, program.routines[show].name, box_bytes))
      fail Stopped { exit_code: exit_too_big }
    }
    :faulted(mistake) => {
      file.complain(mistake)
      fail Stopped { exit_code: exit_mistake }
    }
  }
}

// Returns a script's rows. If the rig can't fire them, it tells each problem and stops.
fn plan_or_refuse(
  file: SourceFile,
  program: Code,
  schedule: [Firing],
  names: [Text],
  site: Rig,
) -> List<script.Row> {
  script.plan(schedule, names, site) catch refusal {
    refusals.explain(refusal, schedule, names, program, mistake => {
      io.print_error(source.describe_briefly(mistake, file.name, file.text, file.lines))
    })

    fail Stopped { exit_code: exit_mistake }
  }
}
