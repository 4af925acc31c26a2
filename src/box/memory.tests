type Few = Int where 0 <= it < 3

type Action =
  | push(region: Few)
  | pop
  | allocate(depth: Few, words: List<Few>)
  | call(kind: Few, argument: Int)
  | set(register: Few, word: Int)
  | leave

// What a test knows of an arena: its handle, its region, and each address with its word.
data Known { handle: Int, region: Int, words: List<(Int, Int)> = [] }
data KnownFrame { kind: Int, return_to: Int, registers: [Int; 3] }

test "memory agrees with a plain stack of lists" (actions: List<Action>, is_worn: Bool) {
  var memory = Memory.new(3, 3, max_words), open = List<Known>(), gone = List<Int>()
  var frames = List<KnownFrame>(), peak = 0
  if is_worn {
    memory.slots.append(List.filled(2, Slot { base: last_base - 3 }))
  }

  for step, action in actions {
    match action {
      :push(region) => open.push(Known { handle: memory.push_arena(region), region })
      :pop => if open.pop() is some(arena) {
        memory.pop_arena()
        gone.append([arena.handle] + arena.words.map(entry => entry.0))
      }
      :allocate(depth, words) => if edit open.get(depth) is some(arena) {
        address = memory.allocate(arena.handle, words.map(word => Int(word)))
        for index, word in words { arena.words.push((address + index, word)) }
      }
      :call(kind, argument) => {
        memory.push_frame(kind, 5, step, [argument])
        frames.push(KnownFrame { kind, return_to: step, registers: [argument, 0, 0] })
      }
      :set(register, word) => if edit frames.last() is some(frame) {
        memory.set(u32(2 + register), word)
        frame.registers[register] = word
      }
      :leave => if frames.pop() is some(frame) { expect memory.pop_frame() == frame.return_to }
    }

    held = 5 * frames.size + open.sum(arena => 2 + arena.words.size)
    peak = max(peak, held)
    expect memory.meter.total == held and memory.meter.peak == peak
    for kind in 0..3 {
      expect memory.meter.held(3 + kind) == 5 * frames.count(frame => frame.kind == kind)
    }

    if frames.last() is some(frame) {
      expect [memory.get(2), memory.get(3), memory.get(4)] == frame.registers
    }

    for region in 0..3 {
      own = open.filter(arena => arena.region == region)
      expect memory.meter.held(region) == own.sum(arena => 2 + arena.words.size)
    }

    expect gone.all(address => memory.word_at(address) is none)
    expect open.all(arena => arena.words.all(((address, word)) => memory.read(address) == word))
  }
}

test "an address stays dead when a new arena takes its slot" {
  var memory = Memory.new(1, 0, 100)
  address = memory.allocate(memory.push_arena(0), [7])
  expect memory.word_at(address) == 7
  memory.pop_arena()
  expect memory.word_at(memory.allocate(memory.push_arena(0), [8])) == 8
  expect memory.word_at(each(address, 0, -1)) is none
}

test "a box can be filled to its last word, and no further" {
  var memory = Memory.new(1, 1, 6)
  memory.push_frame(0, 3, 0, [])
  handle = memory.push_arena(0)
  expect memory.allocate(handle, [1, 2]) fails Full {}
  _ = memory.allocate(handle, [1])
  expect memory.push_arena(0) fails Full {}
  expect memory.push_frame(0, 2, 0, []) fails Full {}
  expect memory.meter.peak == 6
  memory.pop_arena()
  expect memory.push_frame(0, 4, 0, []) fails Full {}
  memory.push_frame(0, 3, 0, [])
}
