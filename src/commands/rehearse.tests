// What `rehearse` prints, and how it exits.
import server/scenarios { CommandResult, run_command }
import ../compiler
import ../generator
import ../main { opener, with_files }
import ../plain
import ../recount
import ../trial

test "a rehearsal prints the schedule, and the peak by region" with scenarios {
  expected = `
    show opener

          time  channel  effect
      0:00.000        1  gold comet
      0:00.250        2  gold comet
      0:00.500        3  gold comet
      0:00.750        4  gold comet
      0:01.500        9  red peony

    at the peak  at most  bytes held by
            480      480  frames of fan
            112      112  r2: cues from fan, in opener at 10:14
             72       72  frames of opener
             16       80  r1: lists from fan, in opener at 10:14
              0       40  r3: cues, in opener at 11:8

    opener fires 5 cues, the last at 0:01.500. Its peak memory is 680 bytes.
    `
  with_files(opener, () => {
    expect run_command("rehearse show.fuse") == CommandResult { stdout: "{expected}\n" }
    expect not run_command("rehearse show.fuse --summary").stdout.contains("gold comet")
    expect run_command("check show.fuse") == CommandResult {}
  })
}

test "a random show prints the plain interpreter's schedule and the second count's rows" (seed: u64)
    with scenarios {
  text = generator.program(seed)
  (program, schedule) = (compiler.compile(text), plain.schedule_of(text))
  rows = recount.rows(program, trial.last_show(program), 1 << 30, text)
  peak = rows.sum(row => row.at_peak)
  with_files(text, () => {
    run = run_command("rehearse show.fuse --memory {peak}")
    expect run.exit_code == 0 and run.stderr == ""
    parts = run.stdout.split_text("\n\n").list()
    expect parts.size == if schedule.is_empty() { 3 } else { 4 }

    // These shows are all over within a minute.
    cues = schedule.map(((time, channel, effect)) => {
      "  0:{(time / 1000).zero_pad(2)}.{(time % 1000).zero_pad(3)}{"{channel}".pad_start(9)}  {effect}"
    })

    if not cues.is_empty() { expect parts[1].lines()[1..].join("\n") == cues.join("\n") }
    trial.check_table(parts[parts.size - 2], rows)
    expect parts[parts.size - 1].starts_with("s fires {schedule.size.with_commas()} cue")
    expect parts[parts.size - 1].ends_with("Its peak memory is {peak.with_commas()} bytes.\n")
    expect run_command("rehearse show.fuse --memory {peak - 1}").exit_code == 3
  })
}

test "a region that holds what a closure captured says so" with scenarios {
  text = `
    fn plan() -> fn() { let cues = ["a" on 1 at 0s]; fn() { for cue in cues { fire cue } } }
    show s { plan()() }
    `
  with_files(text, () => {
    expect run_command("rehearse show.fuse").stdout
      .contains(" 72  r1: closures and captured values from plan, in s at 2:10\n")
  })
}

test "a show fits in a box of its peak, and not in a byte less" with scenarios {
  with_files(opener, () => {
    expect run_command("rehearse show.fuse --memory 680").exit_code == 0
    refused = run_command("rehearse show.fuse --memory 679")
    expect refused.exit_code == 3 and not refused.stdout.contains("gold comet")
    expect refused.stderr.starts_with(
      "show.fuse:5:36: opener doesn't fit in 679 bytes, and runs out here"
    )
    expect run_command("rehearse show.fuse --memory 4G").exit_code == 0
    expect run_command("rehearse show.fuse --memory={each("4097M", "-1", "lots")}").exit_code == 2
  })
}

test "each show has a box of its own, and one that fails doesn't stop the rest" with scenarios {
  text = `
    show broken { fire "a" on 1 at 0s; fire "b" on 1 / 0 at 0s }
    fn f() -> Int { 1 + f() }
    show endless { let n = f() }
    show fine { fire "c" on 1 at 0s }
    `
  with_files(text, () => {
    all = run_command("rehearse show.fuse --memory 1K")
    expect all.exit_code == 1 and all.stderr.starts_with("show.fuse:1:50: this divides by zero\n")
    expect all.stdout.starts_with("show broken\n\nbroken was stopped by a mistake.\n\nshow endless")
    alone = run_command("rehearse show.fuse --show fine")
    expect alone.exit_code == 0 and all.stdout.ends_with("\n\n{alone.stdout}")
    expect run_command("rehearse show.fuse --show f")
      == CommandResult { exit_code: 2, stderr: "fuse: there's no show named f\n" }
  })
}

test "a file with no show has nothing to rehearse" with scenarios {
  with_files("", () => {
    expect run_command("rehearse show.fuse")
      == CommandResult { exit_code: 1, stderr: "fuse: this file has no show\n" }
  })
}
