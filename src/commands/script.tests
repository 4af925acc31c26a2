// What `script` prints, and what it refuses.
import server/scenarios { CommandResult, run_command }
import ../compiler
import ../generator
import ../main { complaint, lake, opener, run_script, sample_rig, with_files }
import ../plain
import ../recount
import ../trial

test "a script is in order of ignition, and --memory overrides the rig's" with scenarios {
  expected = `
    ignite,channel,pin,effect,seen
    2300,9,1,"red peony",1500
    3000,1,1,"gold comet",0
    3250,2,1,"gold comet",250
    3500,3,1,"gold comet",500
    3750,4,1,"gold comet",750
    `
  with_files(opener, "memory 512\n{lake}\n", () => {
    expect run_script("--memory 680") == CommandResult { stdout: "{expected}\n" }
    expect run_script().exit_code == 3
  })
}

test "--pull lists what to take from the store" with scenarios {
  with_files(opener, each("", "\u{feff}") + lake, () => {
    expect run_script("--pull") == CommandResult {
      stdout: "effect,used,left\n\"red peony\",1,39\n\"blue mine\",0,6\n\"gold comet\",4,\n",
    }
  })
}

test "one of several shows is scripted, and has to be chosen" with scenarios {
  show = `
    show warmup { fire "unknown" on 0 at 0s }

    show tight {
      fire "willow, gold" on 7 at 3s
      fire "mine" on 8999999999999 at 1s
      fire "mine" on 7 at 500ms
      fire "willow, gold" on 7 at 2s
      fire "mine" on 5 at 1s
    }
    `
  site = `
    effect "willow, gold" lift 2s stock 2
    effect "mine" stock 3
    channel 7..9000000000000 pins 3 gap 500ms
    channel 5..7 pins 1
    `
  expected = `
    ignite,channel,pin,effect,seen
    0,7,1,"willow, gold",2000
    500,7,2,"mine",500
    1000,8999999999999,1,"mine",1000
    1000,5,1,"mine",1000
    1000,7,3,"willow, gold",3000
    `
  with_files(show, "{site}\n".replace("\n", "\r\n"), () => {
    expect run_script("--show tight") == CommandResult { stdout: "{expected}\n" }
    expect run_script() == CommandResult {
      exit_code: 2,
      stderr: "fuse: this file has several shows, so choose one with --show\n",
    }
  })
}

test "a function can't be chosen as the show" with scenarios {
  show = `
    fn deeper(n: Int) -> Int { 1 + deeper(n) }

    show endless { fire "mine" on deeper(0) at 0s }
    show broken { fire "mine" on 1 at 0s; fire "mine" on 1 / 0 at 1s }
    show fine { for c in 1..4 { fire "comet" on c at c * 250ms } }
    `
  with_files(show, "channel 1\n", () => {
    // The rig has a mistake too, but the show is chosen first.
    expect run_script("--show deeper")
      == CommandResult { exit_code: 2, stderr: "fuse: there's no show named deeper\n" }
  })
}

test "a show with no cues has a script with no rows" with scenarios {
  with_files("show quiet \{}", "", () => {
    expect run_script() == CommandResult { stdout: "ignite,channel,pin,effect,seen\n" }
  })
}

test "a random show's script has the plain interpreter's cues, in a box of its peak" (seed: u64)
    with scenarios {
  text = generator.program(seed)
  (program, schedule) = (compiler.compile(text), plain.schedule_of(text))
  peak = recount.rows(program, trial.last_show(program), 1 << 30, text).sum(row => row.at_peak)
  var site = "memory {peak}\npreroll 1m\nchannel 0..{Int.max_value()} pins {schedule.size}\n"
  var lifts = Map<Text, Int>()
  for index, name in program.texts {
    lifts[name] = index * 700 % 3000
    site.add("effect \"{name}\" lift {index * 700 % 3000}ms\n")
  }

  ignitions = schedule
    .map(((time, channel, effect)) => {
      (60_000 + time - (lifts.get(effect) else panic("no such text")), channel, copy effect, time)
    })
    .sorted_by(cue => cue.0)

  var expected = "ignite,channel,pin,effect,seen\n"
  for index, (ignite, channel, effect, time) in ignitions {
    pin = ignitions[..index].count(other => other.1 == channel) + 1
    expected.add("{ignite},{channel},{pin},\"{effect}\",{time}\n")
  }

  with_files(text, site, () => {
    expect run_script() == CommandResult { stdout: expected }
    expect run_script("--memory {peak - 1}").exit_code == 3
  })
}

const finale: Str = embed "../../shows/finale.fuse"

test "the sample rig can fire the sample finale" with scenarios {
  with_files(finale, sample_rig, () => {
    run = run_script("--show {each("planned", "streamed")}")
    expect run.exit_code == 0 and run.stdout.lines().size == 1 + 496
  })
}

test "a refusal points at the first cue to ignite without a pin" with scenarios {
  show = `
    show short {
      fire "mine" on 1 at 1s
      fire "mine" on 1 at 2s
      fire "peony" on 1 at 3.5s
    }
    `
  expected = `
    show.fuse:3:3: "mine" on channel 1 at 0:02.000 has no pin left: the channel needs 3, and has 2
        fire "mine" on 1 at 2s
        ^
    `
  with_files(show, "channel 1 pins 2\neffect \"mine\"\neffect \"peony\" lift 3s\n", () => {
    expect run_script(each("", "--pull")) == CommandResult { exit_code: 1, stderr: "{expected}\n" }
  })
}

test "a refusal has all its problems" with scenarios {
  show = `
    show many {
      fire "mine" on 3 at 0s
      fire "peony" on 1 at 4s
      fire "mine" on 1 at 1.1s
    }
    `
  site = "channel 1..3 pins 8 gap 101ms\neffect \"mine\"\neffect \"peony\" lift 3s\n"
  with_files(show, site, () => {
    run = run_script("--pull")
    expect complaint(run).ends_with("is on a channel that the rig doesn't declare")
    expect run.stderr.lines().filter(line => not line.starts_with(" ")).map(line => line.cut(' ').0)
      == ["show.fuse:2:3:", "show.fuse:4:3:"]
  })
}

test "a show that can't be rehearsed gets only the rehearsal's message and exit code"
    with scenarios {
  (show, options, exit_code) = each(
    (opener, "", 3),
    (opener, " --show other", 2),
    ("", "", 1),
    ("show s \{ fire 1 }", "", 1),
    (`show s { fire "a" on 2 at 0s; fire "a" on -1 at 0s }`, "", 1),
  )

  with_files(show, "memory 679\nchannel 1 pins 1\n", () => {
    stderr = run_command("rehearse show.fuse --memory 679{options}").stderr
    expect run_script(each("", "--pull") + options) == CommandResult { exit_code, stderr }
  })
}
