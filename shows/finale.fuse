# Two ways to run the same finale, which differ only in how much they hold at once.

fn map(xs: [a], f: fn(a) -> b) -> [b] {
  match xs {
    [] => []
    [x, ..rest] => [f(x), ..map(rest, f)]
  }
}

fn join(first: [a], second: [a]) -> [a] {
  match first {
    [] => second
    [x, ..rest] => [x, ..join(rest, second)]
  }
}

fn range(from: Int, to: Int) -> [Int] {
  if from >= to { [] } else { [from, ..range(from + 1, to)] }
}

fn later(delay: Time) -> fn(Cue) -> Cue {
  fn(cue) { cue.effect on cue.channel at cue.time + delay }
}

fn color(wave: Int) -> Text {
  match wave % 3 {
    0 => "red peony"
    1 => "white strobe"
    _ => "blue crossette"
  }
}

# A wave opens from the middle of 16 channels, and runs out to both ends.
fn wave(number: Int) -> [Cue] {
  let left = map(range(0, 8), fn(i) { color(number) on 8 - i at i * 60ms })
  let right = map(left, fn(cue) { cue.effect on 17 - cue.channel at cue.time })
  map(join(left, right), later(number * 2s - number * number * 30ms))
}

fn waves(count: Int) -> [Cue] {
  if count == 0 { [] } else { join(wave(count - 1), waves(count - 1)) }
}

fn salute() {
  for channel in 1..17 { fire "titanium salute" on channel at 35s }
}

# Plans every wave before it fires any, so all their cues are in memory together.
show planned {
  for cue in waves(30) { fire cue }
  salute()
}

# Fires each wave as soon as it's planned, so its arenas are popped before the next.
show streamed {
  for number in 0..30 {
    for cue in wave(number) { fire cue }
  }
  salute()
}
