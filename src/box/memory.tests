type Few = Int where 0 <= it < 3
type Action = push(region: Few) | pop | allocate(depth: Few, words: List<Few>) | call | leave

// What a test knows of an arena: its handle, its region, and each address with its word.
data Known { handle: Int, region: Int, words: List<(Int, Int)> = [] }

test "memory agrees with a plain stack of lists" (actions: List<Action>, is_worn: Bool) {
  var memory = Memory.new(3, 1, max_words), open = List<Known>(), gone = List<Int>()
  var frames = 0, peak = 0
  if is_worn {
    memory.slots.append(List.filled(2, Slot { base: last_base - 3 }))
  }

  for action in actions {
    match action {
      :push(region) => open.push(Known { handle: memory.push_arena(region), region })
      :pop => if open.pop() is some(arena) {
        memory.pop_arena()
        gone.append([arena.handle] + arena.words.map(entry => entry.0))
      }
      :allocate(depth, words) => if edit open.get(depth) is some(arena) {
        address = memory.allocate(arena.handle, words.map(word => Int(word)))
        for index, word in words { arena.words.push((address + index, word)) }
      }
      :call => {
        memory.push_frame(0, 5)
        frames += 1
      }
      :leave => if frames > 0 {
        memory.pop_frame(0, 5)
        frames -= 1
      }
    }

    held = 5 * frames + open.sum(arena => 2 + arena.words.size)
    peak = max(peak, held)
    expect memory.meter.total == held and memory.meter.peak == peak
    expect memory.meter.held(3) == 5 * frames
    for region in 0..3 {
      own = open.filter(arena => arena.region == region)
      expect memory.meter.held(region) == own.sum(arena => 2 + arena.words.size)
    }

    expect gone.all(address => memory.word_at(address) is none)
    expect open.all(arena => arena.words.all(((address, word)) => memory.read(address) == word))
  }
}

test "an address stays dead when a new arena takes its slot" {
  var memory = Memory.new(1, 0, 100)
  address = memory.allocate(memory.push_arena(0), [7])
  expect memory.word_at(address) == 7
  memory.pop_arena()
  expect memory.word_at(memory.allocate(memory.push_arena(0), [8])) == 8
  expect memory.word_at(each(address, 0, -1)) is none
}

test "a box can be filled to its last word, and no further" {
  var memory = Memory.new(1, 1, 6)
  memory.push_frame(0, 3)
  handle = memory.push_arena(0)
  expect memory.allocate(handle, [1, 2]) fails Full {}
  _ = memory.allocate(handle, [1])
  expect memory.push_arena(0) fails Full {}
  expect memory.push_frame(0, 1) fails Full {}
  expect memory.meter.peak == 6
}
