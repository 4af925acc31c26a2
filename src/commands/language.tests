// The rules for arms, ranges and closures, as a user of the commands meets them.
import server/scenarios { CommandResult, run_command }
import ../main { complaint, lake, run_script, with_files }

test "an arm that seems to compare with a name's value is refused" with scenarios {
  by_let = `
    show s {
      let red = "red"
      match "blue" { red => fire "red peony" on 1 at 0s, _ => {} }
    }
    `
  by_parameter = `
    fn accent(center: Int, cue: Cue) {
      match (cue.effect, cue.channel) {
        ("comet", center) => fire "salute" on center at cue.time
        _ => fire cue
      }
    }

    show s { accent(8, "comet" on 1 at 0s) }
    `
  (show, start) = each((by_let, "3:18: `red`"), (by_parameter, "3:15: `center`"))
  reason = "already has a value, but a name in a pattern matches everything; `==` compares values"
  with_files(show, lake, () => {
    expect complaint(run_command("check show.fuse")) == "show.fuse:{start} {reason}"
    expect complaint(run_script()) == "show.fuse:{start} {reason}"
  })
}

test "an arm that leaves nothing for those after it is refused" with scenarios {
  show = `
    show s {
      match false {
        True => fire "red peony" on 1 at 0s
        False => {}
      }
    }
    `
  with_files(show, () => {
    expect complaint(run_command("{each("check", "rehearse")} show.fuse"))
      == "show.fuse:3:5: this pattern matches everything, so the arms after it are never tried"
  })
}

test "the first arm that fits wins and a joined text matches, in a short table or a long one"
    with scenarios {
  show = `
    fn beat(n: Int) -> Time {
      match n { 7 => 3s, 0 => 0ms, 1 => 480ms, 7 => 9s, 9000000000 => 5s, 2 => 960ms, _ => 6s }
    }

    fn position(name: Text) -> Int {
      match name { "red" => 5, "red peony" => 1, "comet" => 2, "red peony" => 4, _ => 3 }
    }

    show s {
      for (name, n) in [("red " + "peony", 7), ("comet", 1), ("mine", -1), ("red peony", 9000000000)] {
        fire name on position(name) at beat(n)
      }
    }
    `
  var long: Text = show
  for arm in [`7 => 9s, `, `"red peony" => 4, `] { long = long.replace(arm, arm.repeat(20)) }
  site = "channel 1..6 pins 2\neffect \"red peony\"\neffect \"comet\"\neffect \"mine\"\n"
  expected = `
    ignite,channel,pin,effect,seen
    480,2,1,"comet",480
    3000,1,1,"red peony",3000
    5000,1,2,"red peony",5000
    6000,3,1,"mine",6000
    `
  with_files(each(show, long), site, () => {
    expect run_script() == CommandResult { stdout: "{expected}\n" }
  })
}

test "a long table of tuples picks its first arm that fits, or goes on to the arms after it"
    with scenarios {
  show = `
    fn position(side: Int, name: Text) -> Int {
      match (side, name) {
        (0, "comet") => 1
        (0, "mine") => 2
        (0, "red peony") => 3
        (1, "comet") => 4
        (1, "mine") => 5
        (0, "mine") => 11
        (1, "red peony") => 6
        (2, "comet") => 7
        (_, "willow") => 8
        (1, "willow") => 12
        (2, _) => 9
        _ => 10
      }
    }

    show s {
      for (side, name) in [(0, "mine"), (1, "red " + "peony"), (1, "wil" + "low"), (2, "mine"), (3, "comet")] {
        fire name on position(side, name) at 0s
      }
    }
    `
  site = `
    channel 1..13 pins 1
    effect "comet"
    effect "mine"
    effect "red peony"
    effect "willow"
    `
  expected = `
    ignite,channel,pin,effect,seen
    0,2,1,"mine",0
    0,6,1,"red peony",0
    0,8,1,"willow",0
    0,9,1,"mine",0
    0,10,1,"comet",0
    `
  with_files(show, site, () => {
    expect run_script() == CommandResult { stdout: "{expected}\n" }
  })
}

test "a backward sweep stops the show at its `for`" with scenarios {
  show = `
    fn sweep(from: Int, to: Int, start: Time) {
      for c in from..to { fire "comet" on c at start }
    }

    show s {
      sweep(1, 5, 0s)
      sweep(5, 1, 2s)
    }
    `
  with_files(show, "channel 1..6 pins 2\neffect \"comet\"\n", () => {
    expect complaint(run_script(each("", "--pull")))
      == "show.fuse:2:3: this range ends below its start, and ranges only count up"
    expect run_command("rehearse show.fuse") == CommandResult {
      exit_code: 1,
      stdout: "show s\n\ns was stopped by a mistake.\n",
      stderr: run_script().stderr,
    }
  })
}

test "an empty range, a backward one that isn't reached and reused names are fine" with scenarios {
  show = `
    fn total(xs: [Int]) -> Int {
      match xs {
        [x, ..xs] => x + total(xs)
        [] => 0
      }
    }

    show s {
      let c = 1
      let c = c + total([1, 2])
      for c in 3..3 { fire "no" on c at 0s }
      if c < 0 { for c in 5..1 { fire "no" on c at 0s } }
      for c in 1..2 { fire "yes" on c at 0s }
      match (c, 2) {
        (other, 1) => fire "no" on other at 1s
        (other, _) => fire "yes" on other at 1s
      }
      match c + 1 {
        4 => fire "no" on 1 at 2s
        other => fire "yes" on other at 2s
      }
    }
    `
  expected = `
    ignite,channel,pin,effect,seen
    0,1,1,"yes",0
    1000,4,1,"yes",1000
    2000,5,1,"yes",2000
    `
  with_files(show, "channel 1..6 pins 2\neffect \"yes\"\neffect \"no\"\n", () => {
    expect run_script() == CommandResult { stdout: "{expected}\n" }
  })
}

test "a closure's parameters take the types that the rest of it needs" with scenarios {
  show = `
    show s {
      let comet = fn(start, delay) { fire "comet" on 1 at start + delay }
      let shell = fn(color, shape) { fire color + shape on 2 at 0s }
      let spaced = fn(a, b) { a + b + " " }
      let on_beat = fn(t, beat) { if t > beat { fire "comet" on 3 at t - t % beat } }
      let mirror = fn(t) { fire "comet" on 4 at -t }
      let sum = fn(a, b) { a + b }
      comet(1s, 250ms)
      shell(spaced("go", "ld"), "willow")
      on_beat(2.3s, 500ms)
      on_beat(400ms, 500ms)
      mirror(0s - 3s)
      fire "comet" on sum(2, 3) at 4s
    }
    `
  expected = `
    ignite,channel,pin,effect,seen
    0,2,1,"gold willow",0
    1250,1,1,"comet",1250
    2000,3,1,"comet",2000
    3000,4,1,"comet",3000
    4000,5,1,"comet",4000
    `
  with_files(show, "channel 1..6 pins 1\neffect \"comet\"\neffect \"gold willow\"\n", () => {
    expect run_script() == CommandResult { stdout: "{expected}\n" }
  })
}

test "an operator has to work on the type that its closure turns out to need" with scenarios {
  show = `
    show s {
      let shell = fn(name, color) { fire name - color on 1 at 0s }
      shell("red peony", "red ")
    }
    `
  with_files(show, () => {
    expect complaint(run_command("check show.fuse"))
      == "show.fuse:2:43: `-` doesn't work on Text and Text"
  })
}
