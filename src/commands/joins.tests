// Joined texts, through each of the commands.
import server/scenarios { CommandResult, run_command }
import ../main { complaint, run_script, with_files }

test "names are joined from a table of colors and shapes" with scenarios {
  show = `
    show s {
      for (color, channel) in [("red", 1), ("gold", 2)] {
        for (shape, time) in [("peony", 0s), ("willow", 2s)] {
          fire color + " " + shape on channel at time
        }
      }
    }
    `
  site = `
    preroll 3s
    channel 1..3 pins 2
    effect "red peony" lift 2s
    effect "gold peony" lift 2.5s
    effect "red willow"
    effect "gold willow" lift 1s
    `
  expected = `
    ignite,channel,pin,effect,seen
    500,2,1,"gold peony",0
    1000,1,1,"red peony",0
    4000,2,2,"gold willow",2000
    5000,1,2,"red willow",2000
    `
  with_files(show, site, () => {
    expect run_script() == CommandResult { stdout: "{expected}\n" }
  })
}

test "a joined text is equal to any with the same characters, even in a pattern" with scenarios {
  show = `
    show s {
      let name = "red " + "peony"
      if name == "red peony" { fire "yes" on 1 at 0s }
      if name != "red" + " peony" { fire "no" on 2 at 0s }
      if name == "peony" + "red " { fire "no" on 3 at 0s }
      if "" + name + "" == name and "" + "" == "" { fire "yes" on 4 at 0s }
      match name {
        "red " => fire "no" on 5 at 0s
        "red peony" => fire "yes" on 6 at 0s
        _ => fire "no" on 7 at 0s
      }
    }
    `
  site = `
    channel 1..8 pins 1
    effect "yes"
    effect "no"
    `
  expected = `
    ignite,channel,pin,effect,seen
    0,1,1,"yes",0
    0,4,1,"yes",0
    0,6,1,"yes",0
    `
  with_files(show, site, () => {
    expect run_script() == CommandResult { stdout: "{expected}\n" }
  })
}

test "a parameter, a call's result and a cue's effect can be joined" with scenarios {
  show = `
    fn tailed(cue: Cue) -> Cue { cue.effect + ", with tail" on cue.channel at cue.time }

    show s {
      let peony = fn(color) { color + " peony" }
      fire tailed(peony("blue") on 1 at 1s)
      fire "金" + "菊" on 1 + 1 at 1s + 500ms
    }
    `
  site = `
    channel 1..3 pins 1
    effect "blue peony, with tail" lift 250ms
    effect "金菊"
    `
  expected = `
    ignite,channel,pin,effect,seen
    750,1,1,"blue peony, with tail",1000
    1500,2,1,"金菊",1500
    `
  with_files(show, site, () => {
    expect run_script() == CommandResult { stdout: "{expected}\n" }
  })
}

test "nothing is turned into a text, and a pattern can't join" with scenarios {
  (line, message) = each(
    (`fire "peony " + 75 on 1 at 0s`, "2:17: `+` doesn't work on Text and Int"),
    (`fire "red peony" - "red " on 1 at 0s`, "2:20: `-` doesn't work on Text and Text"),
    (`match "ab" { "a" + "b" => () }`, "2:20: expected `=>`, but found `+`"),
  )

  with_files("show s \{\n  {line}\n}\n", () => {
    expect complaint(run_command("check show.fuse")) == "show.fuse:{message}"
  })
}

test "a joined text is in the schedule, the peak and the compiled form" with scenarios {
  rehearsed = `
    show s

          time  channel  effect
      0:00.000        1  red peony

    at the peak  at most  bytes held by
             64       64  frames of s
             40       40  r1: texts, in s at 1:22
             40       40  r2: cues, in s at 1:22

    s fires 1 cue, the last at 0:00.000. Its peak memory is 144 bytes.
    `
  with_files(`show s { fire "red " + "peony" on 1 at 0s }`, () => {
    expect run_command("rehearse show.fuse") == CommandResult { stdout: "{rehearsed}\n" }
    expect run_command("rehearse show.fuse --memory 143").exit_code == 3
    expect run_command("explain show.fuse").stdout.contains("x5 = store x2 joined to x3 in x4\n")
  })
}

test "a pull list counts a joined name under its full name" with scenarios {
  show = `
    show s {
      fire "red" + " mine" on 1 at 0s
      fire "green" + " mine" on 1 at 1s
    }
    `
  site = `
    channel 1 pins 2
    effect "green mine" stock 6
    effect "red"
    effect "red mine" stock 1
    `
  expected = `
    effect,used,left
    "green mine",1,5
    "red",0,
    "red mine",1,0
    `
  with_files(show, site, () => {
    expect run_script("--pull") == CommandResult { stdout: "{expected}\n" }
  })
}

test "a refusal has a joined name in full" with scenarios {
  show = "show s \{\n  fire \"green \" + \"willow\" on 1 at 0s\n}\n"
  expected = `
    show.fuse:2:3: "green willow" on channel 1 at 0:00.000 is an effect that the rig doesn't declare
        fire "green " + "willow" on 1 at 0s
        ^
    `
  with_files(show, "channel 1 pins 1\neffect \"green \"\neffect \"willow\"\n", () => {
    expect run_script() == CommandResult { exit_code: 1, stderr: "{expected}\n" }
  })
}

test "a name takes from one stock, however it's made" with scenarios {
  show =
    `show s { for name in ["red mine", "red " + "mine", "r" + "ed mine"] { fire name on 1 at 0s } }`
  with_files(show, "channel 1 pins 3\neffect \"red mine\" stock 2\n", () => {
    run = run_script()
    expect complaint(run).ends_with("is out of stock: the show needs 3, and the rig has 2")
    expect run.stderr.lines().size == 3
  })
}

test "a shared stock runs out in order of ignition" with scenarios {
  show = `
    show s {
      fire "red " + "mine" on 1 at 3s
      fire "red mine" on 1 at 1s
      fire "r" + "ed mine" on 1 at 2s
    }
    `
  site = `
    channel 1 pins 3
    effect "red mine" stock 2
    `
  with_files(show, site, () => {
    expect complaint(run_script())
      == `show.fuse:2:3: "red mine" on channel 1 at 0:03.000 is out of stock: the show needs 3, and the rig has 2`
  })
}

test "a rig can't join" with scenarios {
  with_files(`show s {}`, `effect "a" + "b"`, () => {
    expect complaint(run_script()).starts_with("site.rig:1:12: expected the end of the line")
  })
}
