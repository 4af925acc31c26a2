// Works out when each cue of a schedule ignites, which pin it's wired to, and whether the rig can
// fire them all.
import ./box/machine { Firing }
import ./rig { Amount, Effect, Rig }

// `ignite` is exact even if the box's clock can't hold it, so that such a cue has its place in
// order.
pub data Row { ignite: i128, pin: Int, cue: Firing }

// A rule, and the channel or the effect that it's broken for.
pub type Problem =
  | undeclared_channel(channel: Int)
  | undeclared_effect(effect: u32)
  | too_early(effect: u32)
  | too_late(effect: u32)
  | out_of_pins(channel: Int, pins: Amount)
  | out_of_stock(effect: u32, stock: Amount)
  | too_close(channel: Int, gap: Amount)

// Each problem has the first row that it's found in, and they're in the order of those rows.
pub data Refusal { problems: Map<Problem, Row> }

// What the rig says of each of a show's texts. A cue's effect is an index into these.
fn declared_effects(texts: [Text], rig: Rig) -> List<Effect?> {
  texts.map(name => rig.effects.get(name))
}

fn lift_of(cue: Firing, effects: [Effect?]) -> Amount { effects[cue.effect]?.lift else 0 }

// The rows that a schedule needs, whether or not the rig can fire them.
fn draft(schedule: [Firing], effects: [Effect?], preroll: Amount) -> List<Row> {
  // The sort is stable, so ties stay in the schedule's order.
  var cues = copy schedule
  cues.sort_by_int(cue => cue.time - lift_of(cue, effects))

  var rows = List<Row>(), pins_taken = Map<Int, Int>()
  for cue in cues {
    pin = (pins_taken.get(cue.channel) else 0) + 1
    pins_taken[cue.channel] = pin
    rows.push(Row { ignite: i128(preroll) + cue.time - lift_of(cue, effects), pin, cue })
  }

  rows
}

fn Refusal.note(edit self, problem: Problem, row: Row) { _ = @problems.get_or_insert(problem, row) }

fn find_problems(rows: [Row], effects: [Effect?], rig: Rig) -> Refusal {
  var found = Refusal { problems: Map() }
  var latest_row = Map<Int, Size>()  // by channel
  var used = List.filled(effects.size, 0)
  for index, row in rows {
    (channel, effect) = (row.cue.channel, row.cue.effect)
    if rig.channel(channel) is some(range) {
      if row.pin > range.pins { found.note(:out_of_pins(channel, range.pins), row) }
      if latest_row.get(channel) is some(earlier)
          and row.ignite - rows[earlier].ignite < range.gap {
        found.note(:too_close(channel, range.gap), row)
      }

      latest_row[channel] = index
    } else {
      found.note(:undeclared_channel(channel), row)
    }

    used[effect] += 1
    if effects[effect] is none { found.note(:undeclared_effect(effect), row) }
    if effects[effect]?.stock is some(stock) and used[effect] > stock {
      found.note(:out_of_stock(effect, stock), row)
    }

    if row.ignite < 0 { found.note(:too_early(effect), row) }
    if row.ignite > Int.max_value() { found.note(:too_late(effect), row) }
  }

  found
}

// Fails with a Refusal if the rig can't fire the schedule. `texts` are the show's.
pub fn plan(schedule: [Firing], texts: [Text], rig: Rig) -> List<Row> {
  effects = declared_effects(texts, rig)
  rows = draft(schedule, effects, rig.preroll)
  refusal = find_problems(rows, effects, rig)
  if not refusal.problems.is_empty() { fail refusal }
  rows
}

// Counts the cues of each of a show's texts.
pub fn uses_by_effect(schedule: [Firing], text_count: Size) -> List<Int> {
  var uses = List.filled(text_count, 0)
  for cue in schedule { uses[cue.effect] += 1 }
  uses
}
