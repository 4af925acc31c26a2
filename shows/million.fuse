# A million cues, three ways. Rehearse them with --summary, unless you want to read them all.

fn shell(n: Int) -> Cue { "silver willow" on n % 500 at n * 7919 % 1000000 * 1ms }

# Each cue has an arena of its own.
show streamed {
  for n in 0..1000000 { fire shell(n) }
}

fn shells(from: Int, to: Int) -> [Cue] {
  if from == to { [] } else { [shell(from), ..shells(from + 1, to)] }
}

# The recursion is a million calls deep, and the frames outweigh the cues.
show planned {
  for cue in shells(0, 1000000) { fire cue }
}

fn merge(left: [Cue], right: [Cue]) -> [Cue] {
  match left {
    [] => right
    [a, ..after_a] => match right {
      [] => left
      [b, ..after_b] => if a.time <= b.time {
        [a, ..merge(after_a, right)]
      } else {
        [b, ..merge(left, after_b)]
      }
    }
  }
}

fn sorted_shells(from: Int, to: Int) -> [Cue] {
  if to - from == 1 { [shell(from)] } else {
    let middle = (from + to) / 2
    merge(sorted_shells(from, middle), sorted_shells(middle, to))
  }
}

# `merge` can return either list as it is, so all three share a region, and every level of the sort
# is kept until the end.
show sorted {
  for cue in sorted_shells(0, 1000000) { fire cue }
}
