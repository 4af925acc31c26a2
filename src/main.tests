// These tests run the real main on a simulated machine.
import server/scenarios { CommandResult, run_command }
import ./generator
import ./plain
import ./recount
import ./trial

const opener: Str = embed "../shows/opener.fuse"

// Runs a test's commands on a machine where show.fuse holds `show`, and site.rig holds `site`.
fn with_files(show: Str, site: Str = "", scene: fn()) {
  scenarios.run(main, autostart: false, files: [("show.fuse", show), ("site.rig", site)], scene)
}

// Runs `script show.fuse --rig site.rig`, with any more options.
fn run_script(options: Str = "") -> CommandResult {
  run_command("script show.fuse --rig site.rig {options}".trim_end())
}

// The first line of the message from a command that finds a mistake, and prints nothing else.
fn complaint(run: CommandResult) -> Text {
  expect run.exit_code == 1 and run.stdout == ""
  run.stderr.cut('\n').0
}

test "a mistake is shown in its line" with scenarios {
  with_files("show a \{\n  fire $\n}\n", () => {
    expect run_command("check show.fuse") == CommandResult {
      exit_code: 1,
      stderr: "show.fuse:2:8: this character means nothing here\n    fire $\n         ^\n",
    }
  })
}

test "a file that can't be read exits with 2" with scenarios {
  with_files("", () => {
    expect run_command("check x")
      == CommandResult { exit_code: 2, stderr: "fuse: \"x\": no such file or folder\n" }
  })
}

test "a rehearsal prints the schedule, and the peak by region" with scenarios {
  expected = `
    show opener

          time  channel  effect
      0:00.000        1  gold comet
      0:00.250        2  gold comet
      0:00.500        3  gold comet
      0:00.750        4  gold comet
      0:01.500        9  red peony

    at the peak  at most  bytes held by
            480      480  frames of fan
            112      112  r2: cues from fan, in opener at 10:14
             72       72  frames of opener
             16       80  r1: lists from fan, in opener at 10:14
              0       40  r3: cues, in opener at 11:8

    opener fires 5 cues, the last at 0:01.500. Its peak memory is 680 bytes.
    `
  with_files(opener, () => {
    expect run_command("rehearse show.fuse") == CommandResult { stdout: "{expected}\n" }
    expect not run_command("rehearse show.fuse --summary").stdout.contains("gold comet")
    expect run_command("check show.fuse") == CommandResult {}
  })
}

test "a random show prints the plain interpreter's schedule and the second count's rows" (seed: u64)
    with scenarios {
  text = generator.program(seed)
  (program, schedule) = (compiler.compile(text), plain.schedule_of(text))
  rows = recount.rows(program, trial.last_show(program), 1 << 30, text)
  peak = rows.sum(row => row.at_peak)
  with_files(text, () => {
    run = run_command("rehearse show.fuse --memory {peak}")
    expect run.exit_code == 0 and run.stderr == ""
    parts = run.stdout.split_text("\n\n").list()
    expect parts.size == if schedule.is_empty() { 3 } else { 4 }

    // These shows are all over within a minute.
    cues = schedule.map(((time, channel, effect)) => {
      "  0:{(time / 1000).zero_pad(2)}.{(time % 1000).zero_pad(3)}{"{channel}".pad_start(9)}  {effect}"
    })

    if not cues.is_empty() { expect parts[1].lines()[1..].join("\n") == cues.join("\n") }
    trial.check_table(parts[parts.size - 2], rows)
    expect parts[parts.size - 1].starts_with("s fires {schedule.size.with_commas()} cue")
    expect parts[parts.size - 1].ends_with("Its peak memory is {peak.with_commas()} bytes.\n")
    expect run_command("rehearse show.fuse --memory {peak - 1}").exit_code == 3
  })
}

test "a show fits in a box of its peak, and not in a byte less" with scenarios {
  with_files(opener, () => {
    expect run_command("rehearse show.fuse --memory 680").exit_code == 0
    refused = run_command("rehearse show.fuse --memory 679")
    expect refused.exit_code == 3 and not refused.stdout.contains("gold comet")
    expect refused.stderr.starts_with(
      "show.fuse:5:36: opener doesn't fit in 679 bytes, and runs out here"
    )
    expect run_command("rehearse show.fuse --memory 4G").exit_code == 0
    expect run_command("rehearse show.fuse --memory={each("4097M", "-1", "lots")}").exit_code == 2
  })
}

test "each show has a box of its own, and one that fails doesn't stop the rest" with scenarios {
  text = `
    show broken { fire "a" on 1 at 0s; fire "b" on 1 / 0 at 0s }
    fn f() -> Int { 1 + f() }
    show endless { let n = f() }
    show fine { fire "c" on 1 at 0s }
    `
  with_files(text, () => {
    all = run_command("rehearse show.fuse --memory 1K")
    expect all.exit_code == 1 and all.stderr.starts_with("show.fuse:1:50: this divides by zero\n")
    expect all.stdout.starts_with("show broken\n\nbroken was stopped by a mistake.\n\nshow endless")
    alone = run_command("rehearse show.fuse --show fine")
    expect alone.exit_code == 0 and all.stdout.ends_with("\n\n{alone.stdout}")
    expect run_command("rehearse show.fuse --show f")
      == CommandResult { exit_code: 2, stderr: "fuse: there's no show named f\n" }
  })
}

test "a file with no show has nothing to rehearse" with scenarios {
  with_files("", () => {
    expect run_command("rehearse show.fuse")
      == CommandResult { exit_code: 1, stderr: "fuse: this file has no show\n" }
  })
}

test "explain shows each function's regions, and where arenas are pushed and popped"
    with scenarios {
  text = `
    fn later(delay: Time) -> fn(Cue) -> Cue {
      fn(cue) { cue.effect on 1 at cue.time + delay }
    }
    show s { for cue in [] { fire later(1s)(cue) } }
    `
  expected = `
    fn later<p1, p4>(Time) -> (fn(Cue@p3) -e2-> Cue@p4)@p1 touches {p1, e2, p3, p4}, e2 has {p3, p4}
      frame of 48 bytes
         0  x5 = store the fn at 2:3 with (x2, x4) in x3
         1  return x5

    show s
      frame of 72 bytes
         8  x2 = 0
         9  x3 = x2
        10  go to 21
        11  x4 = x3[0]
        12  x3 = x3[1]
        13  x5 = 1000
        14  x6 = push r1: cues from later, in s at 4:31
        15  x7 = push r2: closures from later, in s at 4:31
        16  x8 = later(x5, x7, x6)
        17  x5 = x8(x4)
        18  pop
        19  fire x5
        20  pop
        21  go to 11 if x3 != 0
        22  return x3

    the fn at 2:3, in later
      frame of 72 bytes
         2  x5 = x2[0]
         3  x6 = 1
         4  x7 = x2[2]
         5  x8 = x7 + x3
         6  x7 = store (x5, x6, x8) in x4
         7  return x7
    `
  with_files(text, () => {
    expect run_command("explain show.fuse") == CommandResult { stdout: "{expected}\n" }
  })
}

test "a byte-order mark isn't part of the first line" with scenarios {
  with_files("\u{feff}show $", () => {
    expect run_command("check show.fuse").stderr
      == "show.fuse:1:6: this character means nothing here\n  show $\n       ^\n"
  })
}

test "a region that holds what a closure captured says so" with scenarios {
  text = `
    fn plan() -> fn() { let cues = ["a" on 1 at 0s]; fn() { for cue in cues { fire cue } } }
    show s { plan()() }
    `
  with_files(text, () => {
    expect run_command("rehearse show.fuse").stdout
      .contains(" 72  r1: closures and captured values from plan, in s at 2:10\n")
  })
}

const lake = `
  # The lake site.
  preroll 3s
  channel 1..5 pins 12 gap 100ms
  channel 9 pins 4

  effect "red peony" lift 2.2s stock 40
  effect "blue mine" stock 6  # not in this show
  effect "gold comet"
  `

test "a script is in order of ignition, and --memory overrides the rig's" with scenarios {
  expected = `
    ignite,channel,pin,effect,seen
    2300,9,1,"red peony",1500
    3000,1,1,"gold comet",0
    3250,2,1,"gold comet",250
    3500,3,1,"gold comet",500
    3750,4,1,"gold comet",750
    `
  with_files(opener, "memory 512\n{lake}\n", () => {
    expect run_script("--memory 680") == CommandResult { stdout: "{expected}\n" }
    expect run_script().exit_code == 3
  })
}

test "--pull lists what to take from the store" with scenarios {
  with_files(opener, each("", "\u{feff}") + lake, () => {
    expect run_script("--pull") == CommandResult {
      stdout: "effect,used,left\n\"red peony\",1,39\n\"blue mine\",0,6\n\"gold comet\",4,\n",
    }
  })
}

test "one of several shows is scripted, and has to be chosen" with scenarios {
  show = `
    show warmup { fire "unknown" on 0 at 0s }

    show tight {
      fire "willow, gold" on 7 at 3s
      fire "mine" on 8999999999999 at 1s
      fire "mine" on 7 at 500ms
      fire "willow, gold" on 7 at 2s
      fire "mine" on 5 at 1s
    }
    `
  site = `
    effect "willow, gold" lift 2s stock 2
    effect "mine" stock 3
    channel 7..9000000000000 pins 3 gap 500ms
    channel 5..7 pins 1
    `
  expected = `
    ignite,channel,pin,effect,seen
    0,7,1,"willow, gold",2000
    500,7,2,"mine",500
    1000,8999999999999,1,"mine",1000
    1000,5,1,"mine",1000
    1000,7,3,"willow, gold",3000
    `
  with_files(show, "{site}\n".replace("\n", "\r\n"), () => {
    expect run_script("--show tight") == CommandResult { stdout: "{expected}\n" }
    expect run_script() == CommandResult {
      exit_code: 2,
      stderr: "fuse: this file has several shows, so choose one with --show\n",
    }
  })
}

test "a show with no cues has a script with no rows" with scenarios {
  with_files("show quiet \{}", "", () => {
    expect run_script() == CommandResult { stdout: "ignite,channel,pin,effect,seen\n" }
  })
}

test "a refusal points at the first cue to ignite without a pin" with scenarios {
  show = `
    show short {
      fire "mine" on 1 at 1s
      fire "mine" on 1 at 2s
      fire "peony" on 1 at 3.5s
    }
    `
  expected = `
    show.fuse:3:3: "mine" on channel 1 at 0:02.000 has no pin left: the channel needs 3, and has 2
        fire "mine" on 1 at 2s
        ^
    `
  with_files(show, "channel 1 pins 2\neffect \"mine\"\neffect \"peony\" lift 3s\n", () => {
    expect run_script(each("", "--pull")) == CommandResult { exit_code: 1, stderr: "{expected}\n" }
  })
}

test "a refusal has all its problems" with scenarios {
  show = `
    show many {
      fire "mine" on 3 at 0s
      fire "peony" on 1 at 4s
      fire "mine" on 1 at 1.1s
    }
    `
  site = "channel 1..3 pins 8 gap 101ms\neffect \"mine\"\neffect \"peony\" lift 3s\n"
  with_files(show, site, () => {
    run = run_script("--pull")
    expect complaint(run).ends_with("is on a channel that the rig doesn't declare")
    expect run.stderr.lines().filter(line => not line.starts_with(" ")).map(line => line.cut(' ').0)
      == ["show.fuse:2:3:", "show.fuse:4:3:"]
  })
}

test "a mistake in a rig is shown in its line, and an unreadable rig exits with 2" with scenarios {
  site = "preroll 3s\nchannel 9 pins 4\nchannel 1..10 pins 12\neffect \"red peony\"\neffect \"gold comet\"\n"
  with_files(opener, site, () => {
    expect run_script() == CommandResult {
      exit_code: 1,
      stderr: "site.rig:3:9: channel 9 is already declared\n  channel 1..10 pins 12\n          ^\n",
    }

    expect run_command("script show.fuse --rig x")
      == CommandResult { exit_code: 2, stderr: "fuse: \"x\": no such file or folder\n" }
    expect run_command("script show.fuse").exit_code == 2
  })
}

test "a show that can't be rehearsed gets only the rehearsal's message and exit code"
    with scenarios {
  (show, options, exit_code) = each(
    (opener, "", 3),
    (opener, " --show other", 2),
    ("", "", 1),
    ("show s \{ fire 1 }", "", 1),
    (`show s { fire "a" on 2 at 0s; fire "a" on -1 at 0s }`, "", 1),
  )

  with_files(show, "memory 679\nchannel 1 pins 1\n", () => {
    stderr = run_command("rehearse show.fuse --memory 679{options}").stderr
    expect run_script(each("", "--pull") + options) == CommandResult { exit_code, stderr }
  })
}

test "a random show's script has the plain interpreter's cues, in a box of its peak" (seed: u64)
    with scenarios {
  text = generator.program(seed)
  (program, schedule) = (compiler.compile(text), plain.schedule_of(text))
  peak = recount.rows(program, trial.last_show(program), 1 << 30, text).sum(row => row.at_peak)
  var site = "memory {peak}\npreroll 1m\nchannel 0..{Int.max_value()} pins {schedule.size}\n"
  var lifts = Map<Text, Int>()
  for index, name in program.texts {
    lifts[name] = index * 700 % 3000
    site.add("effect \"{name}\" lift {index * 700 % 3000}ms\n")
  }

  ignitions = schedule
    .map(((time, channel, effect)) => {
      (60_000 + time - (lifts.get(effect) else panic("no such text")), channel, copy effect, time)
    })
    .sorted_by(cue => cue.0)

  var expected = "ignite,channel,pin,effect,seen\n"
  for index, (ignite, channel, effect, time) in ignitions {
    pin = ignitions[..index].count(other => other.1 == channel) + 1
    expected.add("{ignite},{channel},{pin},\"{effect}\",{time}\n")
  }

  with_files(text, site, () => {
    expect run_script() == CommandResult { stdout: expected }
    expect run_script("--memory {peak - 1}").exit_code == 3
  })
}

const finale: Str = embed "../shows/finale.fuse"
const sample_rig: Str = embed "../shows/lake.rig"

test "the sample rig can fire the sample finale" with scenarios {
  with_files(finale, sample_rig, () => {
    run = run_script("--show {each("planned", "streamed")}")
    expect run.exit_code == 0 and run.stdout.lines().size == 1 + 496
  })
}

test "names are joined from a table of colors and shapes" with scenarios {
  show = `
    show s {
      for (color, channel) in [("red", 1), ("gold", 2)] {
        for (shape, time) in [("peony", 0s), ("willow", 2s)] {
          fire color + " " + shape on channel at time
        }
      }
    }
    `
  site = `
    preroll 3s
    channel 1..3 pins 2
    effect "red peony" lift 2s
    effect "gold peony" lift 2.5s
    effect "red willow"
    effect "gold willow" lift 1s
    `
  expected = `
    ignite,channel,pin,effect,seen
    500,2,1,"gold peony",0
    1000,1,1,"red peony",0
    4000,2,2,"gold willow",2000
    5000,1,2,"red willow",2000
    `
  with_files(show, site, () => {
    expect run_script() == CommandResult { stdout: "{expected}\n" }
  })
}

test "a joined text is equal to any with the same characters, even in a pattern" with scenarios {
  show = `
    show s {
      let name = "red " + "peony"
      if name == "red peony" { fire "yes" on 1 at 0s }
      if name != "red" + " peony" { fire "no" on 2 at 0s }
      if name == "peony" + "red " { fire "no" on 3 at 0s }
      if "" + name + "" == name and "" + "" == "" { fire "yes" on 4 at 0s }
      match name {
        "red " => fire "no" on 5 at 0s
        "red peony" => fire "yes" on 6 at 0s
        _ => fire "no" on 7 at 0s
      }
    }
    `
  site = `
    channel 1..8 pins 1
    effect "yes"
    effect "no"
    `
  expected = `
    ignite,channel,pin,effect,seen
    0,1,1,"yes",0
    0,4,1,"yes",0
    0,6,1,"yes",0
    `
  with_files(show, site, () => {
    expect run_script() == CommandResult { stdout: "{expected}\n" }
  })
}

test "a parameter, a call's result and a cue's effect can be joined" with scenarios {
  show = `
    fn tailed(cue: Cue) -> Cue { cue.effect + ", with tail" on cue.channel at cue.time }

    show s {
      let peony = fn(color) { color + " peony" }
      fire tailed(peony("blue") on 1 at 1s)
      fire "金" + "菊" on 1 + 1 at 1s + 500ms
    }
    `
  site = `
    channel 1..3 pins 1
    effect "blue peony, with tail" lift 250ms
    effect "金菊"
    `
  expected = `
    ignite,channel,pin,effect,seen
    750,1,1,"blue peony, with tail",1000
    1500,2,1,"金菊",1500
    `
  with_files(show, site, () => {
    expect run_script() == CommandResult { stdout: "{expected}\n" }
  })
}

test "a pull list counts a joined name under its full name" with scenarios {
  show = `
    show s {
      fire "red" + " mine" on 1 at 0s
      fire "green" + " mine" on 1 at 1s
    }
    `
  site = `
    channel 1 pins 2
    effect "green mine" stock 6
    effect "red"
    effect "red mine" stock 1
    `
  expected = `
    effect,used,left
    "green mine",1,5
    "red",0,
    "red mine",1,0
    `
  with_files(show, site, () => {
    expect run_script("--pull") == CommandResult { stdout: "{expected}\n" }
  })
}

test "a refusal has a joined name in full" with scenarios {
  show = "show s \{\n  fire \"green \" + \"willow\" on 1 at 0s\n}\n"
  expected = `
    show.fuse:2:3: "green willow" on channel 1 at 0:00.000 is an effect that the rig doesn't declare
        fire "green " + "willow" on 1 at 0s
        ^
    `
  with_files(show, "channel 1 pins 1\neffect \"green \"\neffect \"willow\"\n", () => {
    expect run_script() == CommandResult { exit_code: 1, stderr: "{expected}\n" }
  })
}

test "nothing is turned into a text, and a pattern can't join" with scenarios {
  (line, message) = each(
    (`fire "peony " + 75 on 1 at 0s`, "2:17: `+` doesn't work on Text and Int"),
    (`fire "red peony" - "red " on 1 at 0s`, "2:20: `-` doesn't work on Text and Text"),
    (`match "ab" { "a" + "b" => () }`, "2:20: expected `=>`, but found `+`"),
  )

  with_files("show s \{\n  {line}\n}\n", () => {
    expect complaint(run_command("check show.fuse")) == "show.fuse:{message}"
  })
}

test "a rig can't join" with scenarios {
  with_files(`show s {}`, `effect "a" + "b"`, () => {
    expect complaint(run_script()).starts_with("site.rig:1:12: expected the end of the line")
  })
}

test "a name takes from one stock, however it's made" with scenarios {
  show =
    `show s { for name in ["red mine", "red " + "mine", "r" + "ed mine"] { fire name on 1 at 0s } }`
  with_files(show, "channel 1 pins 3\neffect \"red mine\" stock 2\n", () => {
    run = run_script()
    expect complaint(run).ends_with("is out of stock: the show needs 3, and the rig has 2")
    expect run.stderr.lines().size == 3
  })
}

test "a joined text is in the schedule, the peak and the compiled form" with scenarios {
  rehearsed = `
    show s

          time  channel  effect
      0:00.000        1  red peony

    at the peak  at most  bytes held by
             64       64  frames of s
             40       40  r1: texts, in s at 1:22
             40       40  r2: cues, in s at 1:22

    s fires 1 cue, the last at 0:00.000. Its peak memory is 144 bytes.
    `
  with_files(`show s { fire "red " + "peony" on 1 at 0s }`, () => {
    expect run_command("rehearse show.fuse") == CommandResult { stdout: "{rehearsed}\n" }
    expect run_command("rehearse show.fuse --memory 143").exit_code == 3
    expect run_command("explain show.fuse").stdout.contains("x5 = store x2 joined to x3 in x4\n")
  })
}

test "an arm that seems to compare with a name's value is refused" with scenarios {
  by_let = `
    show s {
      let red = "red"
      match "blue" { red => fire "red peony" on 1 at 0s, _ => {} }
    }
    `
  by_parameter = `
    fn accent(center: Int, cue: Cue) {
      match (cue.effect, cue.channel) {
        ("comet", center) => fire "salute" on center at cue.time
        _ => fire cue
      }
    }

    show s { accent(8, "comet" on 1 at 0s) }
    `
  (show, start) = each((by_let, "3:18: `red`"), (by_parameter, "3:15: `center`"))
  reason = "already has a value, but a name in a pattern matches everything; `==` compares values"
  with_files(show, lake, () => {
    expect complaint(run_command("check show.fuse")) == "show.fuse:{start} {reason}"
    expect complaint(run_script()) == "show.fuse:{start} {reason}"
  })
}

test "an arm that leaves nothing for those after it is refused" with scenarios {
  show = `
    show s {
      match false {
        True => fire "red peony" on 1 at 0s
        False => {}
      }
    }
    `
  with_files(show, () => {
    expect complaint(run_command("{each("check", "rehearse")} show.fuse"))
      == "show.fuse:3:5: this pattern matches everything, so the arms after it are never tried"
  })
}

test "a backward sweep stops the show at its `for`" with scenarios {
  show = `
    fn sweep(from: Int, to: Int, start: Time) {
      for c in from..to { fire "comet" on c at start }
    }

    show s {
      sweep(1, 5, 0s)
      sweep(5, 1, 2s)
    }
    `
  with_files(show, "channel 1..6 pins 2\neffect \"comet\"\n", () => {
    expect complaint(run_script(each("", "--pull")))
      == "show.fuse:2:3: this range ends below its start, and ranges only count up"
    expect run_command("rehearse show.fuse") == CommandResult {
      exit_code: 1,
      stdout: "show s\n\ns was stopped by a mistake.\n",
      stderr: run_script().stderr,
    }
  })
}

test "an empty range, a backward one that isn't reached and reused names are fine" with scenarios {
  show = `
    fn total(xs: [Int]) -> Int {
      match xs {
        [x, ..xs] => x + total(xs)
        [] => 0
      }
    }

    show s {
      let c = 1
      let c = c + total([1, 2])
      for c in 3..3 { fire "no" on c at 0s }
      if c < 0 { for c in 5..1 { fire "no" on c at 0s } }
      for c in 1..2 { fire "yes" on c at 0s }
      match (c, 2) {
        (other, 1) => fire "no" on other at 1s
        (other, _) => fire "yes" on other at 1s
      }
      match c + 1 {
        4 => fire "no" on 1 at 2s
        other => fire "yes" on other at 2s
      }
    }
    `
  expected = `
    ignite,channel,pin,effect,seen
    0,1,1,"yes",0
    1000,4,1,"yes",1000
    2000,5,1,"yes",2000
    `
  with_files(show, "channel 1..6 pins 2\neffect \"yes\"\neffect \"no\"\n", () => {
    expect run_script() == CommandResult { stdout: "{expected}\n" }
  })
}

test "a closure's parameters take the types that the rest of it needs" with scenarios {
  show = `
    show s {
      let comet = fn(start, delay) { fire "comet" on 1 at start + delay }
      let shell = fn(color, shape) { fire color + shape on 2 at 0s }
      let spaced = fn(a, b) { a + b + " " }
      let on_beat = fn(t, beat) { if t > beat { fire "comet" on 3 at t - t % beat } }
      let mirror = fn(t) { fire "comet" on 4 at -t }
      let sum = fn(a, b) { a + b }
      comet(1s, 250ms)
      shell(spaced("go", "ld"), "willow")
      on_beat(2.3s, 500ms)
      on_beat(400ms, 500ms)
      mirror(0s - 3s)
      fire "comet" on sum(2, 3) at 4s
    }
    `
  expected = `
    ignite,channel,pin,effect,seen
    0,2,1,"gold willow",0
    1250,1,1,"comet",1250
    2000,3,1,"comet",2000
    3000,4,1,"comet",3000
    4000,5,1,"comet",4000
    `
  with_files(show, "channel 1..6 pins 1\neffect \"comet\"\neffect \"gold willow\"\n", () => {
    expect run_script() == CommandResult { stdout: "{expected}\n" }
  })
}

test "an operator has to work on the type that its closure turns out to need" with scenarios {
  show = `
    show s {
      let shell = fn(name, color) { fire name - color on 1 at 0s }
      shell("red peony", "red ")
    }
    `
  with_files(show, () => {
    expect complaint(run_command("check show.fuse"))
      == "show.fuse:2:43: `-` doesn't work on Text and Text"
  })
}

test "the first arm that fits wins and a joined text matches, in a short table or a long one"
    with scenarios {
  show = `
    fn beat(n: Int) -> Time {
      match n { 7 => 3s, 0 => 0ms, 1 => 480ms, 7 => 9s, 9000000000 => 5s, 2 => 960ms, _ => 6s }
    }

    fn position(name: Text) -> Int {
      match name { "red" => 5, "red peony" => 1, "comet" => 2, "red peony" => 4, _ => 3 }
    }

    show s {
      for (name, n) in [("red " + "peony", 7), ("comet", 1), ("mine", -1), ("red peony", 9000000000)] {
        fire name on position(name) at beat(n)
      }
    }
    `
  var long: Text = show
  for arm in [`7 => 9s, `, `"red peony" => 4, `] { long = long.replace(arm, arm.repeat(20)) }
  site = "channel 1..6 pins 2\neffect \"red peony\"\neffect \"comet\"\neffect \"mine\"\n"
  expected = `
    ignite,channel,pin,effect,seen
    480,2,1,"comet",480
    3000,1,1,"red peony",3000
    5000,1,2,"red peony",5000
    6000,3,1,"mine",6000
    `
  with_files(each(show, long), site, () => {
    expect run_script() == CommandResult { stdout: "{expected}\n" }
  })
}
