// What a designer reads after a rehearsal: the firing schedule, and the peak memory by region.
import unicode
import ./box/code { Code, Region, Routine }
import ./box/machine { Firing }
import ./box/memory { word_bytes }
import ./box/meter { Meter, Words }
import ./source { Lines }

// Writes a time as minutes and seconds, such as 1:02.500.
pub fn clock(time: Int) -> Text {
  "{time / 60_000}:{(time / 1000 % 60).zero_pad(2)}.{(time % 1000).zero_pad(3)}"
}

// Passes `add` a line at a time, since a schedule can have millions.
pub fn write_schedule<E>(schedule: [Firing], names: [Text], add: fn([u8]) fails E) {
  if schedule.is_empty() { return }
  add("      time  channel  effect\n")
  for cue in schedule {
    add("{clock(cue.time).pad_start(10)}  {"{cue.channel}".pad_start(7)}  {names[cue.effect]}\n")
  }

  add("\n")
}

pub fn place(lines: Lines, at: Size) -> Text {
  position = lines.position(at)
  "{position.line}:{position.column}"
}

pub fn region_text(index: Size, region: Region, lines: Lines) -> Text {
  origin = if region.callee is some(name) { " from {name}" } else { "" }
  "r{index + 1}: {region.content.description}{origin}, in {region.owner} at {place(lines, region.at)}"
}

pub fn routine_text(routine: Routine, lines: Lines) -> Text {
  if routine.kind is :lambda { "the fn at {place(lines, routine.at)}" } else { routine.name }
}

fn bytes(words: Words) -> Text { (words * word_bytes).with_commas() }

// The accounts that the run used, largest share of the peak first.
fn listed_accounts(meter: Meter) -> List<Int> {
  claim every account in 0..meter.size() {
    result.count(each => each == account) == if meter.most_held(account) > 0 { 1 } else { 0 }
  }

  claim every account in result { 0 <= account < meter.size() }
  claim result.sum(account => meter.held_at_peak(account)) == meter.peak

  var used =
    List.filled_by(meter.size(), account => account).filter(account => meter.most_held(account) > 0)
  used.sort_by(account => (-meter.held_at_peak(account), -meter.most_held(account)))
  used
}

// Lists every region and kind of frame that the run used.
pub fn breakdown(program: Code, meter: Meter, lines: Lines) -> Text {
  var rows: List<List<Text>> = [["at the peak", "at most", "bytes held by"]]
  for account in listed_accounts(meter) {
    holder = if program.regions.get(account) is some(region) {
      region_text(account, region, lines)
    } else {
      "frames of {routine_text(program.routines[account - program.regions.size], lines)}"
    }

    rows.push([bytes(meter.held_at_peak(account)), bytes(meter.most_held(account)), holder])
  }

  unicode.format_table(rows, [:right, :right])
}

pub fn totals(name: Str, schedule: [Firing], peak: Words) -> Text {
  count = "{schedule.size.with_commas()} {if schedule.size == 1 { "cue" } else { "cues" }}"
  ending = if schedule.last() is some(last) { ", the last at {clock(last.time)}" } else { "" }
  "{name} fires {count}{ending}. Its peak memory is {bytes(peak)} bytes."
}

expect clock(0) == "0:00.000" and clock(3_723_045) == "62:03.045"
expect totals("a", [], 200) == "a fires 0 cues. Its peak memory is 1,600 bytes."
