type Which = Int where 0 <= it < 3
type Few = Int where 0 <= it < 8
type Change = add(Which, Few) | release(Which, Few)

test "a meter agrees with copying every account at each new peak" (changes: List<Change>) {
  var meter = Meter.new(3, 20), held = [0; 3], most = [0; 3], at_peak = [0; 3]
  for change in changes {
    match change {
      :add(account, words) => {
        fits = held.sum() + words <= 20
        expect meter.add(account, words) == fits
        if fits { held[account] += words }
      }
      :release(account, words) => if words <= held[account] {
        meter.release(account, words)
        held[account] -= words
      }
    }

    if held.sum() > at_peak.sum() { at_peak = held }
    expect meter.total == held.sum() and meter.peak == at_peak.sum()
    for account in 0..3 {
      most[account] = max(most[account], held[account])
      expect meter.held_at_peak(account) == at_peak[account]
      expect meter.most_held(account) == most[account]
    }
  }
}
