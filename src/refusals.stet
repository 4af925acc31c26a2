// Words the problems that keep a rig from firing a show.
import ./box/code { Code }
import ./box/machine { Firing }
import ./report
import ./script { Refusal }
import ./source { Mistake }

// Passes `complain` a mistake for each problem, at the `fire` of the first cue that has it.
pub fn explain(
  refusal: Refusal,
  schedule: [Firing],
  names: [Text],
  program: Code,
  complain: fn(Mistake),
) {
  shells_needed = script.uses_by_effect(schedule, names.size)
  var pins_needed = Map<Int, Int>()
  for cue in schedule { pins_needed.increment(cue.channel) }

  for problem, row in refusal.problems {
    reason = match problem {
      :undeclared_channel(_) => "is on a channel that the rig doesn't declare"
      :undeclared_effect(_) => "is an effect that the rig doesn't declare"
      :too_early(_) => "would ignite {-row.ignite}ms before the box's clock starts"
      :too_late(_) => "would ignite at a time that doesn't fit in 64 bits"
      :out_of_pins(channel, pins) => {
        needed = pins_needed.get(channel) else panic("the row's own cue is on this channel")
        "has no pin left: the channel needs {needed.with_commas()}, and has {pins.with_commas()}"
      }
      :out_of_stock(effect, stock) => {
        needed = shells_needed[effect]
        "is out of stock: the show needs {needed.with_commas()}, and the rig has {stock.with_commas()}"
      }
      :too_close(_, gap) =>
        "would ignite too soon after the last on its channel, whose gap is {gap}ms"
    }

    cue = row.cue
    complain(Mistake {
      at: program.places[cue.fired_by],
      message: "\"{names[cue.effect]}\" on channel {cue.channel} at {report.clock(cue.time)} {reason}",
    })
  }
}
