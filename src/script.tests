import random
import ./rig as rigs

const names: List<Text> = ["a", "b", "c"]

// Makes a schedule from the effect, the channel and the time of each cue.
fn schedule_of(cues: [(u32, Int, Int)]) -> List<Firing> {
  cues.map(((effect, channel, time)) => Firing { time, channel, effect, fired_by: 0 })
}

test "cues ignite early by their lift, and take their pins in that order" {
  site = rigs.parse("preroll 1s\nchannel 1..3 pins 3\neffect \"a\"\neffect \"b\" lift 2s")
  rows = plan(schedule_of([(0, 1, 0), (0, 2, 500), (1, 1, 1500), (1, 1, 2500)]), names, site)
  expect rows.map(row => (Int(row.ignite), row.cue.channel, row.pin, row.cue.time))
    == [(500, 1, 1, 1500), (1000, 1, 2, 0), (1500, 2, 1, 500), (1500, 1, 3, 2500)]
}

test "only the time of ignition has to fit in 64 bits" {
  most = Int.max_value()
  site = rigs.parse("preroll {most}ms\nchannel 1 pins 1\neffect \"a\" lift {most}ms")
  expect plan(schedule_of([(0, 1, most)]), names, site)[0].ignite == most
}

// Gives each problem, and the time of the cue that it's reported at.
fn problems_in(cues: [(u32, Int, Int)], site: Str) -> List<(Problem, Int)> {
  _ = plan(schedule_of(cues), names, rigs.parse(site)) catch Refusal(refusal) {
    return refusal.problems.map((problem, row) => (problem, row.cue.time))
  }

  []
}

test "a rig can be used to its last pin and shell, from 0 and at exactly its gap" {
  cues: List<(u32, Int, Int)> = [(0, 1, 100), (0, 1, 200)]
  site = "channel 1 pins 2 gap 100ms\neffect \"a\" lift 100ms stock 2"
  expect problems_in(cues, site) == []
  expect problems_in(cues, site.replace("pins 2", "pins 1")) == [(:out_of_pins(1, 1), 200)]
  expect problems_in(cues, site.replace("stock 2", "stock 1")) == [(:out_of_stock(0, 1), 200)]
  expect problems_in(cues, site.replace("gap 100", "gap 101")) == [(:too_close(1, 101), 200)]
  expect problems_in(cues, site.replace("lift 100", "lift 101")) == [(:too_early(0), 100)]
  expect problems_in([], "") == []
}

test "cues that the clock can't hold keep their order and their distance" {
  most = Int.max_value()
  site = "preroll 2ms\nchannel 1 pins 9 gap 1ms\neffect \"a\" lift {most}ms\neffect \"b\""
  expect problems_in([(0, 1, 0), (1, 1, most - 2), (1, 1, most - 1), (2, 1, most)], site) == [
    (:too_early(0), 0),
    (:too_late(1), most - 1),
    (:undeclared_effect(2), most),
    (:too_late(2), most),
  ]
}

// With so few values, cues often tie, share a channel and meet a limit exactly.
type Three = u32 where it < 3
type Few = Int where 0 <= it <= 6
data ModelCue { effect: Three, channel: Three, time: Few }
data ModelChannel { pins: u8, gap: Three }
data ModelEffect { lift: Three, stock: u8? }
data ModelRig { preroll: Three, channels: [ModelChannel?; 3], effects: [ModelEffect?; 3] }

fn ModelRig.written(self) -> Text {
  var text = "preroll {@preroll}ms\n"
  for index in 0..3 {
    if @channels[index] is some(channel) {
      text.add("channel {index} pins {channel.pins} gap {channel.gap}ms\n")
    }

    if @effects[index] is some(effect) {
      stock = if effect.stock is some(count) { " stock {count}" } else { "" }
      text.add("effect \"{names[index]}\" lift {effect.lift}ms{stock}\n")
    }
  }

  text
}

fn ModelRig.ignition(self, cue: Firing) -> i128 {
  i128(@preroll) + cue.time - (@effects[cue.effect]?.lift else 0)
}

// README.md's rules for a script, with each cue held against all those that ignite before it.
fn ModelRig.judge(self, schedule: [Firing]) -> (List<Row>, List<(Problem, Row)>) {
  var waiting = copy schedule, rows = List<Row>(), problems = List<(Problem, Row)>()
  while waiting.find_min_by(cue => @ignition(cue)) is some(next) {
    cue = waiting.remove(next)
    neighbors = rows.filter(row => row.cue.channel == cue.channel)
    row = Row { ignite: @ignition(cue), pin: neighbors.size + 1, cue }
    rows.push(row)

    var broken = List<Problem>()
    match @channels[cue.channel] {
      none => broken.push(:undeclared_channel(cue.channel))
      some(channel) => {
        if neighbors.size == channel.pins { broken.push(:out_of_pins(cue.channel, channel.pins)) }
        if neighbors.any(other => (other.ignite - row.ignite).abs() < channel.gap) {
          broken.push(:too_close(cue.channel, channel.gap))
        }
      }
    }

    match @effects[cue.effect] {
      none => broken.push(:undeclared_effect(cue.effect))
      some(effect) => if effect.stock is some(stock) {
        if rows.count(each => each.cue.effect == cue.effect) == Int(stock) + 1 {
          broken.push(:out_of_stock(cue.effect, stock))
        }
      }
    }

    if row.ignite < 0 { broken.push(:too_early(cue.effect)) }
    if row.ignite >= i128(1 << 62) * 2 { broken.push(:too_late(cue.effect)) }
    for problem in broken {
      if not problems.any(known => known.0 == problem) { problems.push((problem, row)) }
    }
  }

  (rows, problems)
}

// Returns whether there's a script.
fn agrees_with_model(cues: [ModelCue], model: ModelRig, start: Int) -> Bool {
  var schedule = List<Firing>()
  for index, cue in cues.sorted_by(cue => cue.time) {
    schedule.push(Firing {
      time: start + cue.time,
      channel: cue.channel,
      effect: cue.effect,
      fired_by: u32(index),
    })
  }

  (rows, problems) = model.judge(schedule)
  planned = plan(schedule, names, rigs.parse(model.written())) catch Refusal(refusal) {
    expect not problems.is_empty()
      and refusal.problems.map((problem, row) => (problem, row)) == problems
    return false
  }

  expect problems.is_empty() and planned == rows
  true
}

test "a script or a refusal is the one that a plain model gives" (
  cues: List<ModelCue>,
  model: ModelRig,
) {
  _ = agrees_with_model(cues, model, each(0, Int.max_value() - 6))
}

test "a long schedule with many ties gets the model's script" (seed: u64) {
  var rng = random.new(seed), cues = List<ModelCue>()
  for _ in 0..60 {
    cues.push(ModelCue {
      effect: u32(rng.below(3)),
      channel: u32(rng.below(3)),
      time: rng.below(7),
    })
  }

  expect agrees_with_model(
    cues,
    ModelRig {
      preroll: 2,
      channels: [ModelChannel { pins: 60, gap: 0 }; 3],
      effects: [
        ModelEffect { lift: 1, stock: 60 },
        ModelEffect { lift: 0, stock: none },
        ModelEffect { lift: 2, stock: none },
      ],
    },
    0,
  )
}
