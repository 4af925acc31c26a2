// What the crew reads: a firing script and a pull list, as CSV. No text has a quote to escape.
import ./box/machine { Firing }
import ./rig { Rig }
import ./script { Row }

// Passes `add` a line at a time, since a script can have millions.
pub fn write_script<E>(rows: [Row], names: [Text], add: fn([u8]) fails E) {
  add("ignite,channel,pin,effect,seen\n")
  for row in rows {
    add("{row.ignite},{row.cue.channel},{row.pin},\"{names[row.cue.effect]}\",{row.cue.time}\n")
  }
}

pub fn write_pull_list<E>(schedule: [Firing], names: [Text], rig: Rig, add: fn([u8]) fails E) {
  var uses = Map<Text, Int>()
  for index, count in script.uses_by_effect(schedule, names.size) { uses[names[index]] = count }

  add("effect,used,left\n")
  for name, effect in rig.effects {
    used = uses.get(name) else 0
    left = if effect.stock is some(stock) { "{stock - used}" } else { "" }
    add("\"{name}\",{used},{left}\n")
  }
}
