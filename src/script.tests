import ./rig as rigs

const names: List<Text> = ["a", "b", "c"]

// Makes a schedule from the effect, the channel and the time of each cue.
fn schedule_of(cues: [(u32, Int, Int)]) -> List<Firing> {
  cues.map(((effect, channel, time)) => Firing { time, channel, effect, fired_by: 0 })
}

test "cues ignite early by their lift, and take their pins in that order" {
  site = rigs.parse("preroll 1s\nchannel 1..3 pins 3\neffect \"a\"\neffect \"b\" lift 2s")
  rows = plan(schedule_of([(0, 1, 0), (0, 2, 500), (1, 1, 1500), (1, 1, 2500)]), names, site)
  expect rows.map(row => (Int(row.ignite), row.cue.channel, row.pin, row.cue.time))
    == [(500, 1, 1, 1500), (1000, 1, 2, 0), (1500, 2, 1, 500), (1500, 1, 3, 2500)]
}

test "only the time of ignition has to fit in 64 bits" {
  most = Int.max_value()
  site = rigs.parse("preroll {most}ms\nchannel 1 pins 1\neffect \"a\" lift {most}ms")
  expect plan(schedule_of([(0, 1, most)]), names, site)[0].ignite == most
}
