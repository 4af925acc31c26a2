// Counts the words that a box holds, by account, and remembers what each held at the peak.
//
// A growing show reaches a new peak with almost every word, so copying all the accounts each time
// would be too slow. Instead an account saves its share of the peak just before it next changes.

pub type Words = Size

data Account {
  held: Words = 0,
  most: Words = 0,
  saved: Words = 0,  // what it held when the peak was `saved_at`
  saved_at: Words = 0,
}

// An account that hasn't saved its share of this peak hasn't changed since.
fn Account.share(self, peak: Words) -> Words {
  if @saved_at == peak { @saved } else { @held }
}

pub type Meter {
  pub readonly limit: Words,
  pub readonly total: Words = 0,
  pub readonly peak: Words = 0,
  accounts: List<Account>,
}
  claim @total <= @peak <= @limit
  claim @total == @accounts.sum(account => account.held)
  claim @peak == @accounts.sum(account => account.share(@peak))
  claim every account in @accounts { account.saved_at <= @peak }
  claim every account in @accounts {
    account.held <= account.most and account.saved <= account.most
  }

pub fn Meter.new(account_count: Size, limit: Words) -> Meter {
  claim result.limit == limit and result.total == 0 and result.peak == 0
  claim result.size() == account_count
  claim every account in 0..account_count {
    result.held(account) == 0
      and result.held_at_peak(account) == 0
      and result.most_held(account) == 0
  }

  Meter { limit, accounts: List.filled(account_count, Account {}) }
}

pub fn Meter.size(self) -> Size { @accounts.size }
pub fn Meter.held(self, account: Size) -> Words { @accounts[account].held }

// The most that an account has held, whether or not that was at the peak.
pub fn Meter.most_held(self, account: Size) -> Words { @accounts[account].most }

// What an account held when the total first reached its peak.
pub fn Meter.held_at_peak(self, account: Size) -> Words { @accounts[account].share(@peak) }

// Counts more words, unless that would pass the limit.
pub inline fn Meter.add(edit self, account: Size, words: Words) -> Bool {
  require account < @size()
  claim result == (old @total + words <= @limit)
  claim if not result { identical(self, old self) }
  claim @limit == old @limit and @size() == (old self).size()
  claim if result { @total == old @total + words }
  claim @peak == max(old @peak, @total)
  claim if result {
    every other in 0..@size() {
      @held(other) == (old self).held(other) + if other == account { words } else { 0 }
    }
  }

  claim every other in 0..@size() {
    @held_at_peak(other)
      == if @peak > old @peak { @held(other) } else { (old self).held_at_peak(other) }
  }

  claim every other in 0..@size() {
    @most_held(other) == max((old self).most_held(other), @held(other))
  }

  if words > @limit - @total { return false }
  before = @accounts[account]
  held = before.held + words
  @accounts[account] = Account {
    held,
    most: max(before.most, held),
    saved: before.share(@peak),
    saved_at: @peak,
  }

  @total += words
  @peak = max(@peak, @total)
  true
}

pub inline fn Meter.release(edit self, account: Size, words: Words) {
  require account < @size(), words <= @held(account)
  claim @limit == old @limit and @size() == (old self).size()
  claim @total == old @total - words and @peak == old @peak
  claim every other in 0..@size() {
    @held(other) == (old self).held(other) - if other == account { words } else { 0 }
  }

  claim every other in 0..@size() { @held_at_peak(other) == (old self).held_at_peak(other) }
  claim every other in 0..@size() { @most_held(other) == (old self).most_held(other) }

  before = @accounts[account]
  @accounts[account] = Account {
    ..before,
    held: before.held - words,
    saved: before.share(@peak),
    saved_at: @peak,
  }

  @total -= words
}
