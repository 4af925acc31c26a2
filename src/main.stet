// The `fuse` command. It reads the arguments and the files, and prints what the other modules make.
import cli
import io
import ./box/code { Code, Routine }
import ./box/machine { Firing }
import ./box/memory { word_bytes }
import ./box/names { are_all_different }
import ./box/size { BoxSize, usual_size }
import ./compiler
import ./listing
import ./refusals
import ./report
import ./rig { Rig }
import ./script
import ./sheets
import ./source { Lines, Mistake }

// Compiles firework shows, and rehearses them on a simulated firing box.
data Options { command: Command }

type Command =
  | rehearse(file: cli.File, Rehearse)  // print each show's schedule and peak memory
  | script(file: cli.File, Script)      // print a show's firing script for a rig
  | explain(file: cli.File)             // print the inferred regions and the compiled form
  | check(file: cli.File)               // look for mistakes, and run nothing

data Rehearse {
  show: Text?,                   // rehearse only this show
  memory: BoxSize = usual_size,  // the box's memory, such as 4096, 64K or 2M
  summary: Bool,                 // leave out the schedule
}

data Script {
  rig: cli.File,     // the site's channels and effects
  show: Text?,       // the show to script, if the file has several
  memory: BoxSize?,  // the box's memory, in place of the rig's
  pull: Bool,        // print what to take from the store instead
}

Options is cli.Cli { command as "COMMAND" }

Rehearse is cli.Cli {
  show as "--show NAME", memory as "--memory SIZE", summary as "--summary"
}

Script is cli.Cli {
  rig as "--rig RIG", show as "--show NAME", memory as "--memory SIZE", pull as "--pull"
}

const exit_mistake: u8 = 1
const exit_usage: u8 = 2
const exit_too_big: u8 = 3
const exit_output_lost: u8 = 4

data SourceFile { name: Text, text: Str, lines: Lines }

fn SourceFile.new(name: Str, contents: Str) -> SourceFile {
  from contents

  text = contents.trim_prefix("\u{feff}")  // Some editors start a file with a byte-order mark.
  SourceFile { name, text, lines: Lines.new(text) }
}

fn SourceFile.complain(self, mistake: Mistake) {
  io.print_error(source.describe(mistake, @name, @text))
}

fn main() -> u8 {
  // The rehearsals get the box and the show that were asked for, and their exit code is passed on.
  claim before rehearse_all(_, _, passed) {
    any cli.read<Options> returned options {
      options.command is :rehearse(_, asked) and identical(passed, asked)
    }
  }

  claim every rehearse_all returned code { result == code }

  // So does a script.
  claim before script_chosen(_, _, passed) {
    any cli.read<Options> returned options {
      options.command is :script(_, asked) and identical(passed, asked)
    }
  }

  claim every script_chosen returned code { result == code }

  // If a rehearsal was asked for, nothing but its success exits with 0.
  claim cli.read<Options> called
  claim result != 0
    or rehearse_all returned 0
    or not any cli.read<Options> returned options { options.command is :rehearse(_, _) }

  options = cli.read<Options>("fuse") catch e { return cli.report(e) }
  named = match options.command {
    :rehearse(named, _) | :script(named, _) | :explain(named) | :check(named) => named
  }

  contents = io.read_text(named.path()) catch e { return io.report(exit_usage, "fuse: {e}") }
  file = SourceFile.new(named.text(), contents)
  program = compiler.compile(file.text) catch mistake {
    file.complain(mistake)
    return exit_mistake
  }

  match options.command {
    :rehearse(_, choices) => rehearse_all(file, program, choices)
    :script(_, choices) => script_chosen(file, program, choices)
    :explain(_) => {
      io.write_stdout(listing.listing(program, file.lines))
      0
    }
    :check(_) => 0
  } catch e {
    io.report(exit_output_lost, "fuse: output was lost: {e}")
  }
}

spec fn is_asked_for(routine: Routine, options: Rehearse) -> Bool {
  routine.kind is :show and (options.show is none or options.show == routine.name)
}

// A show that goes wrong doesn't stop the others. A mistake's exit code wins over a lack of memory.
fn rehearse_all(file: SourceFile, program: Code, options: Rehearse) -> u8 {
  claim before rehearse(_, _, _, passed) { passed.memory == options.memory }
  claim if succeeds and result == 0 {
    every rehearse returned code { code == 0 }
  }

  // No show that was asked for is skipped.
  claim if succeeds {
    every index in 0..program.routines.size {
      if is_asked_for(program.routines[index], options) { rehearse(show: index) returned _ }
    }
  }

  var codes = List<u8>()
  for index, routine in program.routines {
    invariant every rehearse returned code { codes.has(code) }

    if routine.kind is not :show or (options.show is some(name) and name != routine.name) {
      continue
    }

    if not codes.is_empty() { io.write_stdout("\n") }
    codes.push(rehearse(file, program, index, options))
  }

  if codes.is_empty() { return report_no_show(options.show) }
  codes.filter(code => code != 0).min() else 0
}

fn report_no_show(asked: Text?) -> u8 {
  if asked is some(name) {
    return io.report(exit_usage, "fuse: there's no show named {name}")
  }

  io.report(exit_mistake, "fuse: this file has no show")
}

fn does_not_fit(name: Str, box_bytes: Size) -> Text {
  "{name} doesn't fit in {box_bytes.with_commas()} bytes"
}

fn ran_out(at: Size, name: Str, box_bytes: Size) -> Mistake {
  Mistake { at, message: "{does_not_fit(name, box_bytes)}, and runs out here" }
}

fn rehearse(file: SourceFile, program: Code, show: Size, options: Rehearse) -> u8 {
  // The box has all the whole words in the size that was asked for, and no more.
  claim before machine.rehearse(_, asked, limit, _, _) {
    asked == show and 8 * limit <= options.memory.bytes < 8 * (limit + 1)
  }

  claim if succeeds {
    any machine.rehearse returned run {
      (result == 0) == (run.outcome is :finished(_))
        and (result == exit_too_big) == (run.outcome is :out_of_memory(_))
    }
  }

  // What's reported is the run's own, and a show that's said to fit held no more than the box has.
  claim before report.totals(_, counted, peak) {
    8 * peak <= options.memory.bytes and any machine.rehearse returned run {
      run.outcome is :finished(schedule) and counted == schedule and peak == run.meter.peak
    }
  }

  claim before report.write_schedule(listed, names, _) {
    any machine.rehearse returned run {
      run.outcome is :finished(schedule) and listed == schedule and names == run.names
    }
  }

  claim before report.breakdown(_, meter, _) {
    any machine.rehearse returned run { identical(meter, run.meter) }
  }

  (name, box_bytes) = (program.routines[show].name, options.memory.bytes)
  io.write_stdout("show {name}\n\n")
  run = machine.rehearse(program, show, box_bytes / word_bytes)
  match run.outcome {
    :finished(schedule) => {
      io.with_stdout(add => {
        if not options.summary { report.write_schedule(schedule, run.names, add) }
        add(report.breakdown(program, run.meter, file.lines))
        add("\n{report.totals(name, schedule, run.meter.peak)}\n")
      })

      0
    }
    :out_of_memory(at) => {
      io.write_stdout(report.breakdown(program, run.meter, file.lines))
      io.write_stdout("\n{does_not_fit(name, box_bytes)}. Above is the most that it held.\n")
      file.complain(ran_out(at, name, box_bytes))
      exit_too_big
    }
    :faulted(mistake) => {
      io.write_stdout("{name} was stopped by a mistake.\n")
      file.complain(mistake)
      exit_mistake
    }
  }
}

// Chooses the one show that's to be scripted, and reads its rig.
fn script_chosen(file: SourceFile, program: Code, options: Script) -> u8 {
  claim before script_show(_, _, show, site, passed) {
    identical(passed, options)
      and program.routines[show].kind is :show
      and (options.show is none or options.show == program.routines[show].name)
      and any rig.parse returned parsed { identical(site, parsed) }
  }

  claim if succeeds and result == 0 { script_show returned 0 }

  var shows = List<Size>()
  for index, routine in program.routines {
    if routine.kind is :show and (options.show is none or options.show == routine.name) {
      shows.push(index)
    }
  }

  if shows.is_empty() { return report_no_show(options.show) }
  if shows.size > 1 {
    return io.report(exit_usage, "fuse: this file has several shows, so choose one with --show")
  }

  contents = io.read_text(options.rig.path()) catch e { return io.report(exit_usage, "fuse: {e}") }
  rig_file = SourceFile.new(options.rig.text(), contents)
  site = rig.parse(rig_file.text) catch mistake {
    rig_file.complain(mistake)
    return exit_mistake
  }

  script_show(file, program, shows[0], site, options)
}

fn script_show(file: SourceFile, program: Code, show: Size, site: Rig, options: Script) -> u8 {
  // What's scripted is the schedule of a run that fit in the box: --memory's, or else the rig's.
  claim before print_script(_, _, scripted, names, passed, _) {
    identical(passed, site) and any machine.rehearse(_, asked, _, _, _) returned run {
      asked == show
        and run.outcome is :finished(schedule)
        and scripted == schedule
        and names == run.names
        and 8 * run.meter.peak <= (options.memory?.bytes else site.memory?.bytes else (1 << 30))
    }
  }

  // A rig's stock is counted by effect, so two effects with one name could use twice as much.
  claim before print_script(_, _, _, names, _, _) { are_all_different(names) }

  claim if succeeds and result == 0 { print_script returned 0 }

  box_bytes = (options.memory else site.memory else usual_size).bytes
  run = machine.rehearse(program, show, box_bytes / word_bytes)
  match run.outcome {
    :finished(schedule) => print_script(file, program, schedule, run.names, site, options.pull)
    :out_of_memory(at) => {
      file.complain(ran_out(at, program.routines[show].name, box_bytes))
      exit_too_big
    }
    :faulted(mistake) => {
      file.complain(mistake)
      exit_mistake
    }
  }
}

fn print_script(
  file: SourceFile,
  program: Code,
  schedule: [Firing],
  names: [Text],
  site: Rig,
  is_pull: Bool,
) -> u8 {
  // Nothing is written but a plan that the rig can fire.
  claim before script.plan(planned, planned_names, passed) {
    planned == schedule and planned_names == names and identical(passed, site)
  }

  claim before io.with_stdout(_) { script.plan returned _ }
  claim before sheets.write_script(written, written_names, _) {
    written_names == names and any script.plan returned rows { written == rows }
  }

  claim if succeeds { (result == 0) == (script.plan returned _) }

  rows = script.plan(schedule, names, site) catch refusal {
    refusals.explain(refusal, schedule, names, program, mistake => {
      io.print_error(source.describe_briefly(mistake, file.name, file.text, file.lines))
    })

    return exit_mistake
  }

  io.with_stdout(add => if is_pull {
    sheets.write_pull_list(schedule, names, site, add)
  } else {
    sheets.write_script(rows, names, add)
  })

  0
}
