// Works out when each cue of a schedule ignites, which pin it's wired to, and whether the rig can
// fire them all.
import ./box/machine { Firing }
import ./rig { Amount, Effect, Rig }

// `ignite` is exact even if the box's clock can't hold it, so that such a cue has its place in
// order.
pub data Row { ignite: i128, pin: Int, cue: Firing }

// A rule, and the channel or the effect that it's broken for.
pub type Problem =
  | undeclared_channel(channel: Int)
  | undeclared_effect(effect: u32)
  | too_early(effect: u32)
  | too_late(effect: u32)
  | out_of_pins(channel: Int, pins: Amount)
  | out_of_stock(effect: u32, stock: Amount)
  | too_close(channel: Int, gap: Amount)

// Each problem has the first row that it's found in, and they're in the order of those rows.
pub data Refusal { problems: Map<Problem, Row> }

spec fn is_in_order(rows: [Row]) -> Bool {
  every j in 0..rows.size {
    every i in 0..j { rows[i].ignite <= rows[j].ignite }
  }
}

spec fn takes_pins_in_turn(rows: [Row]) -> Bool {
  every i in 0..rows.size {
    rows[i].pin == 1 + rows[..i].count(row => row.cue.channel == rows[i].cue.channel)
  }
}

spec fn shares_no_pin(rows: [Row]) -> Bool {
  every j in 0..rows.size {
    every i in 0..j {
      rows[i].cue.channel != rows[j].cue.channel or rows[i].pin != rows[j].pin
    }
  }
}

spec fn has_every_pin(rows: [Row], rig: Rig) -> Bool {
  every row in rows {
    rig.channel(row.cue.channel) is some(range) and row.pin <= range.pins
  }
}

spec fn keeps_every_gap(rows: [Row], rig: Rig) -> Bool {
  every j in 0..rows.size {
    every i in 0..j {
      if rows[i].cue.channel == rows[j].cue.channel
          and rig.channel(rows[j].cue.channel) is some(range) {
        rows[j].ignite - rows[i].ignite >= range.gap
      }
    }
  }
}

spec fn has_every_shell(rows: [Row], declared: [Effect?]) -> Bool {
  (every row in rows { declared.get(row.cue.effect) is some(some(_)) })
    and every effect in 0..declared.size {
      if declared[effect]?.stock is some(stock) {
        rows.count(row => row.cue.effect == effect) <= stock
      }
    }
}

spec fn fits_the_clock(rows: [Row]) -> Bool {
  every row in rows { 0 <= row.ignite < 1 << 63 }
}

spec fn can_fire(rows: [Row], declared: [Effect?], rig: Rig) -> Bool {
  has_every_pin(rows, rig)
    and keeps_every_gap(rows, rig)
    and has_every_shell(rows, declared)
    and fits_the_clock(rows)
}

// What the rig declares for each of a schedule's names. A cue's effect is an index into these.
fn declared_effects(names: [Text], rig: Rig) -> List<Effect?> {
  names.map(name => rig.effects.get(name))
}

// When a cue ignites, counted from the start of the show. Unlike a row's time, this always fits.
fn show_ignition(cue: Firing, declared: [Effect?]) -> Int {
  cue.time - (declared[cue.effect]?.lift else 0)
}

// The rows that a schedule needs, whether or not the rig can fire them.
fn draft(schedule: [Firing], declared: [Effect?], preroll: Amount) -> List<Row> {
  claim is_permutation(result.map(row => row.cue), schedule)
  claim every row in result { row.ignite == preroll + show_ignition(row.cue, declared) }

  claim is_in_order(result) and takes_pins_in_turn(result) and shares_no_pin(result)

  // The sort is stable, so ties stay in the schedule's order.
  var cues = copy schedule
  cues.sort_by_int(cue => show_ignition(cue, declared))

  var rows = List<Row>(), pins_taken = Map<Int, Int>()
  for index, cue in cues {
    invariant rows.map(row => row.cue) == cues[..index]
    invariant every row in rows { row.ignite == preroll + show_ignition(row.cue, declared) }

    invariant every channel: Int {
      (pins_taken.get(channel) else 0) == rows.count(row => row.cue.channel == channel)
    }

    invariant every row in rows { row.pin <= (pins_taken.get(row.cue.channel) else 0) }

    // What is claimed of the whole script holds for its rows so far.
    invariant is_in_order(rows) and takes_pins_in_turn(rows) and shares_no_pin(rows)

    ignite = i128(preroll) + show_ignition(cue, declared)
    prove every i in 0..index { rows[i].cue == cues[i] }
    prove every i in 0..index { rows[i].ignite <= ignite }

    pin = (pins_taken.get(cue.channel) else 0) + 1
    pins_taken[cue.channel] = pin
    rows.push(Row { ignite, pin, cue })
  }

  rows
}

fn Refusal.note(edit self, problem: Problem, row: Row) { _ = @problems.get_or_insert(problem, row) }

fn find_problems(rows: [Row], declared: [Effect?], rig: Rig) -> Refusal {
  proved require is_in_order(rows)
  claim result.problems.is_empty() == can_fire(rows, declared, rig)

  var found = Refusal { problems: Map() }
  var latest_row = Map<Int, Size>()  // by channel
  var used = List.filled(declared.size, 0)
  for index, row in rows {
    invariant used.size == declared.size
    invariant every effect in 0..declared.size {
      used[effect] == rows[..index].count(each => each.cue.effect == effect)
    }

    invariant every channel, latest in latest_row {
      latest < index and rows[latest].cue.channel == channel
    }

    invariant every i in 0..index {
      rig.channel(rows[i].cue.channel) is none
        or (latest_row.get(rows[i].cue.channel) is some(latest) and i <= latest)
    }

    invariant found.problems.is_empty() == can_fire(rows[..index], declared, rig)

    (channel, effect) = (row.cue.channel, row.cue.effect)
    if rig.channel(channel) is some(range) {
      if row.pin > range.pins { found.note(:out_of_pins(channel, range.pins), row) }
      if latest_row.get(channel) is some(earlier)
          and row.ignite - rows[earlier].ignite < range.gap {
        found.note(:too_close(channel, range.gap), row)
      }

      latest_row[channel] = index
    } else {
      found.note(:undeclared_channel(channel), row)
    }

    used[effect] += 1
    if declared[effect] is none { found.note(:undeclared_effect(effect), row) }
    if declared[effect]?.stock is some(stock) and used[effect] > stock {
      found.note(:out_of_stock(effect, stock), row)
    }

    if row.ignite < 0 { found.note(:too_early(effect), row) }
    if row.ignite > Int.max_value() { found.note(:too_late(effect), row) }
  }

  found
}

// Fails with a Refusal if the rig can't fire the schedule. A cue's effect is an index into `names`.
pub fn plan(schedule: [Firing], names: [Text], rig: Rig) -> List<Row> {
  // Every cue is there just once, and is seen on time.
  claim if succeeds { is_permutation(result.map(row => row.cue), schedule) }
  claim if succeeds {
    every row in result {
      rig.effects.get(names[row.cue.effect]) is some(effect)
        and row.ignite + effect.lift == rig.preroll + row.cue.time
    }
  }

  claim if succeeds {
    is_in_order(result) and takes_pins_in_turn(result) and shares_no_pin(result)
  }

  claim if succeeds {
    can_fire(result, names.map(name => rig.effects.get(name)), rig)
  }

  // Nothing is refused that the rig could fire.
  claim if fails {
    any draft(cues, declared, preroll) returned rows {
      cues == schedule
        and declared == names.map(name => rig.effects.get(name))
        and preroll == rig.preroll
        and not can_fire(rows, declared, rig)
    }
  }

  declared = declared_effects(names, rig)
  rows = draft(schedule, declared, rig.preroll)
  refusal = find_problems(rows, declared, rig)
  if not refusal.problems.is_empty() { fail refusal }
  rows
}

// Counts the cues of each of a schedule's effects.
pub fn uses_by_effect(schedule: [Firing], name_count: Size) -> List<Int> {
  claim result.size == name_count
  claim every effect in 0..name_count {
    result[effect] == schedule.count(cue => cue.effect == effect)
  }

  var uses = List.filled(name_count, 0)
  for cue in schedule { uses[cue.effect] += 1 }
  uses
}
