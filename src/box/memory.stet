// The firing box's memory: a stack of arenas, and a stack of call frames.
//
// An address names a slot in the arena stack and an offset. Each arena in a slot takes offsets that
// start where the last one's ended, so no address is ever used twice. The bounds check on a read
// therefore also tells, with no false answers, whether the value's arena has gone.
import ./code { Register, frame_header_words }
import ./meter { Meter, Words }

pub const word_bytes = 8

// The largest box has 4 GiB, so that an address fits in a word.
pub const max_words = 1 << 29
const slot_offsets = 1 << 34

// A slot that's past this might run out of offsets, so it's never used again.
const last_base = slot_offsets - max_words

// An arena starts with the slot of the arena below it, and the account of its region.
pub const arena_header_words = 2

// A frame starts with where to return to, and then a link: its kind, and where its caller's frame
// starts.
const link_scale = max_words

spec data Frame { kind: Int, start: Int, end: Int }

// The box has no room for what was asked.
pub data Full {}

// A slot has no words unless an arena is open in it.
data Slot { base: Size = 0, account: Size = 0, words: List<Int> = [] }

// The meter's first accounts are for regions, and the rest for frames. Slot 0 is never used, so
// that 0 isn't an address.
pub type Memory {
  pub readonly meter: Meter,
  pub readonly region_count: Size,
  pub readonly stack: List<Int> = [],
  slots: List<Slot> = [Slot {}],
  top: Size = 0,
  base: Size = 0,                                   // where the newest frame starts
  arenas: ProofOnly<List<Size>> = proof_only([]),   // the open arenas' slots, oldest first
  frames: ProofOnly<List<Frame>> = proof_only([]),  // oldest first
}
  // The meter counts exactly the words that are stored, and charges each arena's to its region.
  claim @meter.total == @stack.size + @slots.sum(slot => slot.words.size)
  claim @region_count <= @meter.size() and @meter.limit <= max_words
  claim every region in 0..@region_count {
    @meter.held(region)
      == @slots.sum(slot => if slot.account == region { slot.words.size } else { 0 })
  }
  claim every slot in @slots {
    slot.words.is_empty() or (slot.base <= last_base and slot.account < @region_count)
  }

  // The open arenas are a stack, whose newest is `top`, and each links to the one before.
  claim @top < @slots.size and @top == (@arenas.last() else 0)
  claim every index in 0..@slots.size { @slots[index].words.is_empty() != @arenas.has(index) }
  claim every later in 0..@arenas.size {
    0 < @arenas[later] < @slots.size
      and @slots[@arenas[later]].words.first() == if later == 0 { 0 } else { @arenas[later - 1] }
  }
  claim every later in 0..@arenas.size {
    every earlier in 0..later { @arenas[earlier] < @arenas[later] }
  }
  claim every method except [push_arena, pop_arena] { @arenas == old @arenas }

  // The frames fill the stack, each links to the one before, and each is charged to its kind.
  claim @base == (@frames.last()?.start else 0) and @stack.size == (@frames.last()?.end else 0)
  claim every index, frame in @frames {
    frame.start == (if index == 0 { 0 } else { @frames[index - 1].end })
      and 0 <= frame.start
      and frame.start + frame_header_words <= frame.end <= @stack.size
      and 0 <= frame.kind
      and @stack[frame.start + 1]
        == frame.kind * link_scale + if index == 0 { 0 } else { @frames[index - 1].start }
  }
  claim every later in 0..@frames.size {
    every earlier in 0..later { @frames[earlier].end <= @frames[later].start }
  }
  claim every account in @region_count..@meter.size() {
    @meter.held(account) == @frames.sum(frame => {
      if @region_count + frame.kind == account { frame.end - frame.start } else { 0 }
    })
  }
  claim every method except [push_frame, pop_frame] { @frames == old @frames }

  // No step of a run can slip past the peak, or bring back an address that has gone.
  claim every method {
    @meter.peak == max(old @meter.peak, @meter.total) and @meter.limit == old @meter.limit
  }
  claim every method {
    @meter.size() == old @meter.size() and every account in 0..@meter.size() {
      @meter.most_held(account) == max((old @meter).most_held(account), @meter.held(account))
        and @meter.held_at_peak(account)
          == if @meter.peak > old @meter.peak {
            @meter.held(account)
          } else {
            (old @meter).held_at_peak(account)
          }
    }
  }
  claim every method {
    every address: Int {
      if (old self).is_gone(address) { @is_gone(address) }
    }
  }

  // An open arena never moves to another region.
  claim every method {
    every index in 0..(old @slots).size {
      if not (old @slots)[index].words.is_empty() {
        index < @slots.size and @slots[index].account == (old @slots)[index].account
      }
    }
  }

  // Only a pop gives memory back, or changes a stored word.
  claim every method except [pop_arena, pop_frame] { @meter.total >= old @meter.total }
  claim every method {
    if fails { @meter.total == old @meter.total }
  }
  claim every method except [push_arena, allocate, push_frame] { @meter.total <= old @meter.total }
  claim every method except [pop_arena] {
    every address: Int {
      if (old self).word_at(address) is some(word) { @word_at(address) == word }
    }
  }

  // Nothing changes a caller's frame, and only `set` changes the newest.
  claim every method { @stack.starts_with((old @stack)[..old @base]) }
  claim every method except [set, push_frame, pop_frame] { @stack == old @stack }

pub fn Memory.new(region_count: Size, frame_kinds: Size, limit: Words) -> Memory {
  require limit <= max_words
  claim result.meter.limit == limit and result.meter.peak == 0

  Memory { meter: Meter.new(region_count + frame_kinds, limit), region_count }
}

// Whether an address belongs to an arena that has been popped.
spec fn Memory.is_gone(self, address: Int) -> Bool {
  address >= 0
    and @slots.get(address / slot_offsets) is some(slot)
    and address % slot_offsets < slot.base
}

// Whether the function asked the meter for this many words, and for nothing else.
spec fn Memory.has_metered(self, wanted: Int, is_granted: Bool) -> Bool {
  Meter.add returned _
    and every Meter.add(meter, _, words) returned is_added {
      words == wanted and is_added == is_granted and meter.total == @meter.total
    }
}

// Returns the word at an address, if it's in an arena that's still open.
pub inline fn Memory.word_at(self, address: Int) -> Int? {
  claim if @is_gone(address) { result is none }

  if address < 0 { return none }
  slot = try @slots.get(address / slot_offsets)
  slot.words.get(address % slot_offsets - slot.base)
}

pub inline fn Memory.read(self, address: Int) -> Int {
  claim @word_at(address) == result

  @word_at(address) else panic("a value was read after its arena had gone")
}

// Opens an arena for a region, and returns its handle, which is the address of its header.
pub fn Memory.push_arena(edit self, region: Size) -> Int {
  require region < @region_count
  claim fails == (old @meter.total + arena_header_words > @meter.limit)
  claim @has_metered(arena_header_words, succeeds)
  claim if succeeds {
    result / slot_offsets == @top and @slots[@top].account == region
  }

  claim @arenas == if succeeds { old @arenas + [@top] } else { old @arenas }

  var index = @top + 1
  while index < @slots.size and @slots[index].base > last_base { index += 1 }
  if index == @slots.size { @slots.push(Slot {}) }
  if not @meter.add(region, arena_header_words) { fail Full {} }
  edit slot = @slots[index]
  slot.account = region
  slot.words.push(@top)
  slot.words.push(region)
  @top = index
  @arenas = proof_only(@arenas + [index])
  index * slot_offsets + slot.base
}

// The first slots each keep a small buffer for their next arena. Any other buffer goes back to the
// host, so that it holds little more than the box does.
const kept_slots = 4096
const kept_words = 64

// Frees the newest arena.
pub fn Memory.pop_arena(edit self) {
  claim old @arenas == @arenas + [old @top]
  claim every address: Int {
    if (old self).word_at(address) is some(word) {
      if address / slot_offsets == old @top { @is_gone(address) } else { @word_at(address) == word }
    }
  }

  edit slot = @slots[@top]
  below = slot.words.first() else panic("no arena is open")
  @meter.release(slot.account, slot.words.size)
  slot.base += slot.words.size
  if slot.words.size > kept_words or @top > kept_slots {
    slot.words = []
  } else {
    slot.words.clear()
  }

  @top = below
  @arenas = proof_only(@arenas[..@arenas.size - 1])
}

// Stores words at the end of an arena, which needn't be the newest, and returns their address.
pub inline fn Memory.allocate(edit self, handle: Int, words: [Int]) -> Int {
  claim fails == (old @meter.total + words.size > @meter.limit)
  claim @has_metered(words.size, succeeds)
  claim if succeeds { (old self).word_at(handle) is not none }
  claim if succeeds and words.size > 0 { result / slot_offsets == handle / slot_offsets }
  claim if succeeds {
    every index in 0..words.size { @word_at(result + index) == words[index] }
  }

  if @word_at(handle) is none { panic("a value was stored after its arena had gone") }
  edit slot = @slots[handle / slot_offsets]
  if not @meter.add(slot.account, words.size) { fail Full {} }
  address = handle / slot_offsets * slot_offsets + slot.base + slot.words.size
  slot.words.extend(words)
  address
}

// Adds a frame, whose registers are the arguments and then zeros.
pub inline fn Memory.push_frame(
  edit self,
  kind: Size,
  size: Words,
  return_to: Int,
  arguments: [Int],
) {
  require frame_header_words + arguments.size <= size
  claim fails == (old @meter.total + size > @meter.limit)
  claim @has_metered(size, succeeds)
  claim if fails { identical(self, old self) }
  claim if succeeds {
    @frames == old @frames + [Frame { kind, start: old @stack.size, end: old @stack.size + size }]
      and @stack.starts_with(old @stack)
      and @stack[@base] == return_to
      and every index, word in arguments { @stack[@base + frame_header_words + index] == word }
  }

  if not @meter.add(@region_count + kind, size) { fail Full {} }
  start = @stack.size
  @stack.grow_by(size, 0)
  @stack[start] = return_to
  @stack[start + 1] = kind * link_scale + @base
  for index, word in arguments { @stack[start + frame_header_words + index] = word }
  @base = start
  @frames = proof_only(@frames + [Frame { kind, start, end: start + size }])
}

// Frees the newest frame, and returns where it was to return to.
pub inline fn Memory.pop_frame(edit self) -> Int {
  claim @frames == (old @frames)[..old @frames.size - 1]
  claim @stack == (old @stack)[..old @base] and result == (old @stack)[old @base]

  (return_to, link) = (@stack[@base], @stack[@base + 1])
  @meter.release(@region_count + link / link_scale, @stack.size - @base)
  @stack.truncate(@base)
  @base = link % link_scale
  @frames = proof_only(@frames[..@frames.size - 1])
  return_to
}

// Reads a register of the newest frame.
pub inline fn Memory.get(self, register: Register) -> Int { @stack[@base + register] }

pub inline fn Memory.set(edit self, register: Register, word: Int) {
  claim @get(register) == word and @stack.size == old @stack.size
  claim every index in 0..@stack.size {
    index == @base + register or @stack[index] == (old @stack)[index]
  }

  @stack[@base + register] = word
}
