// Works out when each cue of a schedule ignites, and which pin it's wired to.
import ./box/machine { Firing }
import ./rig { Amount, Effect, Rig }

// `ignite` is exact even if the box's clock can't hold it, so that such a cue has its place in
// order.
pub data Row { ignite: i128, pin: Int, cue: Firing }

// What the rig says of each of a show's texts. A cue's effect is an index into these.
fn declared_effects(texts: [Text], rig: Rig) -> List<Effect?> {
  texts.map(name => rig.effects.get(name))
}

fn lift_of(cue: Firing, effects: [Effect?]) -> Amount { effects[cue.effect]?.lift else 0 }

// The rows that a schedule needs, whether or not the rig can fire them.
fn draft(schedule: [Firing], effects: [Effect?], preroll: Amount) -> List<Row> {
  // The sort is stable, so ties stay in the schedule's order.
  var cues = copy schedule
  cues.sort_by_int(cue => cue.time - lift_of(cue, effects))

  var rows = List<Row>(), pins_taken = Map<Int, Int>()
  for cue in cues {
    pin = (pins_taken.get(cue.channel) else 0) + 1
    pins_taken[cue.channel] = pin
    rows.push(Row { ignite: i128(preroll) + cue.time - lift_of(cue, effects), pin, cue })
  }

  rows
}

// `texts` are the show's, which its cues' effects refer to.
pub fn plan(schedule: [Firing], texts: [Text], rig: Rig) -> List<Row> {
  draft(schedule, declared_effects(texts, rig), rig.preroll)
}

// Counts the cues of each of a show's texts.
pub fn uses_by_effect(schedule: [Firing], text_count: Size) -> List<Int> {
  var uses = List.filled(text_count, 0)
  for cue in schedule { uses[cue.effect] += 1 }
  uses
}
