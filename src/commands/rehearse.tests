// What `rehearse` prints, and how it exits.
import server/scenarios { CommandResult, run_command }
import ../compiler
import ../generator
import ../main { opener, with_files }
import ../plain
import ../recount
import ../trial

test "a rehearsal prints the schedule, and the peak by region" with scenarios {
  expected = `
    show opener

          time  channel  effect
      0:00.000        1  gold comet
      0:00.250        2  gold comet
      0:00.500        3  gold comet
      0:00.750        4  gold comet
      0:01.500        9  red peony

    at the peak  at most  bytes held by
            480      480  frames of fan
            112      112  r2: cues from fan, in opener at 10:14
             72       72  frames of opener
             16       80  r1: lists from fan, in opener at 10:14
              0       40  r3: cues, in opener at 11:8

    opener fires 5 cues, the last at 0:01.500. Its peak memory is 680 bytes.
    `
  with_files(opener, () => {
    expect run_command("rehearse show.fuse") == CommandResult { stdout: "{expected}\n" }
    expect not run_command("rehearse show.fuse --summary").stdout.contains("gold comet")
    expect run_command("check show.fuse") == CommandResult {}
  })
}

test "times are in minutes and whole milliseconds, and a tie keeps its order" with scenarios {
  show = `
    fn peony(color: Text, channel: Int) -> Cue { color + " peony" on channel at 1m + 1.5s }

    show s {
      for cue in [peony("red", 9), peony("gold", 2)] { fire cue }
      fire "red peony" on 5 + -7 / 2 at 1s / 3
    }
    `
  expected = `
    show s

          time  channel  effect
      0:00.333        2  red peony
      1:01.500        9  red peony
      1:01.500        2  gold peony

    at the peak  at most  bytes held by
             80       80  frames of peony
             72       72  frames of s
             64       64  r1: texts from peony, in s at 4:15
             64       64  r2: cues from peony, in s at 4:15
              0       48  r3: lists, in s at 4:14
              0       40  r4: cues, in s at 5:8

    s fires 3 cues, the last at 1:01.500. Its peak memory is 280 bytes.
    `
  with_files(show, () => {
    expect run_command("rehearse show.fuse") == CommandResult { stdout: "{expected}\n" }
  })
}

test "a random show prints the plain interpreter's schedule and the second count's rows" (seed: u64)
    with scenarios {
  text = generator.program(seed)
  (program, schedule) = (compiler.compile(text), plain.schedule_of(text))
  rows = recount.rows(program, trial.last_show(program), 1 << 30, text)
  peak = rows.sum(row => row.at_peak)
  with_files(text, () => {
    run = run_command("rehearse show.fuse --memory {peak}")
    expect run.exit_code == 0 and run.stderr == ""
    parts = run.stdout.split_text("\n\n").list()
    expect parts.size == if schedule.is_empty() { 3 } else { 4 }

    // These shows are all over within a minute.
    cues = schedule.map(((time, channel, effect)) => {
      "  0:{(time / 1000).zero_pad(2)}.{(time % 1000).zero_pad(3)}{"{channel}".pad_start(9)}  {effect}"
    })

    if not cues.is_empty() { expect parts[1].lines()[1..].join("\n") == cues.join("\n") }
    trial.check_table(parts[parts.size - 2], rows)
    expect parts[parts.size - 1].starts_with("s fires {schedule.size.with_commas()} cue")
    expect parts[parts.size - 1].ends_with("Its peak memory is {peak.with_commas()} bytes.\n")
    expect run_command("rehearse show.fuse --memory {peak - 1}").exit_code == 3
  })
}

test "a region that holds what a closure captured says so" with scenarios {
  text = `
    fn plan() -> fn() { let cues = ["a" on 1 at 0s]; fn() { for cue in cues { fire cue } } }
    show s { plan()() }
    `
  with_files(text, () => {
    expect run_command("rehearse show.fuse").stdout
      .contains(" 72  r1: closures and captured values from plan, in s at 2:10\n")
  })
}

test "a show fits in a box of its peak, and not in a byte less" with scenarios {
  with_files(opener, () => {
    expect run_command("rehearse show.fuse --memory 680").exit_code == 0
    refused = run_command("rehearse show.fuse --memory 679")
    expect refused.exit_code == 3 and not refused.stdout.contains("gold comet")
    expect refused.stderr.starts_with(
      "show.fuse:5:36: opener doesn't fit in 679 bytes, and runs out here"
    )
    expect run_command("rehearse show.fuse --memory 4G").exit_code == 0
    expect run_command("rehearse show.fuse --memory={each("4097M", "-1", "lots")}").exit_code == 2
  })
}

test "each show has a box of its own, and one that fails doesn't stop the rest" with scenarios {
  text = `
    show broken { fire "a" on 1 at 0s; fire "b" on 1 / 0 at 0s }
    fn f() -> Int { 1 + f() }
    show endless { let n = f() }
    show fine { fire "c" on 1 at 0s }
    `
  with_files(text, () => {
    all = run_command("rehearse show.fuse --memory 1K")
    expect all.exit_code == 1 and all.stderr.starts_with("show.fuse:1:50: this divides by zero\n")
    expect all.stdout.starts_with("show broken\n\nbroken was stopped by a mistake.\n\nshow endless")
    alone = run_command("rehearse show.fuse --show fine")
    expect alone.exit_code == 0 and all.stdout.ends_with("\n\n{alone.stdout}")
    expect run_command("rehearse show.fuse --show f")
      == CommandResult { exit_code: 2, stderr: "fuse: there's no show named f\n" }
  })
}

const three_endings = `
  fn deeper(n: Int) -> Int { 1 + deeper(n) }

  show endless { fire "mine" on deeper(0) at 0s }
  show broken { fire "mine" on 1 at 0s; fire "mine" on 1 / 0 at 1s }
  show fine { for c in 1..4 { fire "comet" on c at c * 250ms } }
  `

test "each show's ending is told in turn, and a mistake's exit code wins" with scenarios {
  expected = `
    show endless

    at the peak  at most  bytes held by
            960      960  frames of deeper
             56       56  frames of endless

    endless doesn't fit in 1,024 bytes. Above is the most that it held.

    show broken

    broken was stopped by a mistake.

    show fine

    at the peak  at most  bytes held by
             80       80  frames of fine
             40       40  r4: cues, in fine at 5:34

    fine fires 3 cues, the last at 0:00.750. Its peak memory is 120 bytes.
    `
  with_files(three_endings, () => {
    run = run_command("rehearse show.fuse --summary --memory 1K")
    expect run.exit_code == 1 and run.stdout == "{expected}\n"
    expect run.stderr.contains("show.fuse:4:56: this divides by zero")
  })
}

test "a show whose own frame doesn't fit runs out at its name" with scenarios {
  expected = `
    show endless

    at the peak  at most  bytes held by

    endless doesn't fit in 8 bytes. Above is the most that it held.
    `
  with_files(three_endings, () => {
    run = run_command("rehearse show.fuse --show endless --memory 8")
    expect run.exit_code == 3 and run.stdout == "{expected}\n"
    expect run.stderr.starts_with("show.fuse:3:6: endless doesn't fit in 8 bytes")
  })
}

test "a file with no show has nothing to rehearse" with scenarios {
  with_files("", () => {
    expect run_command("rehearse show.fuse")
      == CommandResult { exit_code: 1, stderr: "fuse: this file has no show\n" }
  })
}
