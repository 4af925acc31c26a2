# A fan of comets sweeps along the front, and a peony breaks over it.

fn fan(effect: Text, channel: Int, last: Int, start: Time) -> [Cue] {
  if channel > last { [] } else {
    [effect on channel at start, ..fan(effect, channel + 1, last, start + 250ms)]
  }
}

show opener {
  for cue in fan("gold comet", 1, 4, 0s) { fire cue }
  fire "red peony" on 9 at 1.5s
}
