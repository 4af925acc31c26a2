import ./box/machine
import ./compiler
import ./rig
import ./source { Lines }

// Gives the line and the message of each problem that a rig has with a file's first show.
fn messages(text: Str, site: Str) -> List<Text> {
  (program, parsed) = (compiler.compile(text), rig.parse(site))
  run = machine.rehearse(program, 0, 1000)
  :finished(schedule) = run.outcome else panic("it didn't finish")
  var found = List<Text>()
  _ = script.plan(schedule, run.names, parsed) catch refusal {
    explain(refusal, schedule, run.names, program, mistake => {
      found.push("{Lines.new(text).position(mistake.at).line}: {mistake.message}")
    })

    return found
  }

  []
}

test "each problem is told once, with its first cue and all that's needed" {
  text = `
    show s {
      for n in 0..4 { fire "mine" on 1 at 5s + n * 10ms }
      for n in 0..2 { fire "comet" on 7 at 61s - n * 1s }
      fire "peony" on 2 at 2.5s
      fire "peony" on 2 at 1.5s
      fire "comet" on 2 at 9223372036854775807ms
      fire "mine" on 8 at 9s
    }
    `
  site = `
    preroll 1ms
    channel 1..3 pins 3 gap 11ms
    effect "mine" stock 2
    effect "peony" lift 3s
    `
  expect messages(text, site) == [
    `5: "peony" on channel 2 at 0:01.500 would ignite 1499ms before the box's clock starts`,
    `2: "mine" on channel 1 at 0:05.010 would ignite too soon after the last on its channel, whose gap is 11ms`,
    `2: "mine" on channel 1 at 0:05.020 is out of stock: the show needs 5, and the rig has 2`,
    `2: "mine" on channel 1 at 0:05.030 has no pin left: the channel needs 4, and has 3`,
    `7: "mine" on channel 8 at 0:09.000 is on a channel that the rig doesn't declare`,
    `3: "comet" on channel 7 at 1:00.000 is on a channel that the rig doesn't declare`,
    `3: "comet" on channel 7 at 1:00.000 is an effect that the rig doesn't declare`,
    `6: "comet" on channel 2 at 153722867280912:55.807 would ignite at a time that doesn't fit in 64 bits`,
  ]
}
