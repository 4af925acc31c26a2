// A box with one arena, and the texts that its code has.
type Bench { written: List<Text>, memory: Memory, arena: Int }

fn Bench.new(written: [Text]) -> Bench {
  var room = Memory.new(1, 0, memory.max_words)
  arena = room.push_arena(0)
  Bench { written: Set.of(written).keys(), memory: room, arena }
}

fn Bench.texts(self) -> Texts { Texts { written: @written, memory: @memory } }

fn Bench.literal(self, text: Text) -> Int {
  @written.find(text) else panic("the code has no such text")
}

fn Bench.join(edit self, left: Int, right: Int) -> Int {
  var words: List<Int> = [7]
  @texts().join(left, right, edit words)
  @memory.allocate(@arena, words)
}

// Joins two texts, each of them written out or joined, and holds the answer against the host's.
fn check_join(left: Text, right: Text, other: Text) {
  whole = left + right
  var box = Bench.new(["", left, right, whole, other])
  (empty, a, b) = (box.literal(""), box.literal(left), box.literal(right))
  (lefts, rights) = ([a, box.join(a, empty)], [b, box.join(empty, b)])
  for first in lefts {
    for second in rights {
      before = box.memory.meter.total
      joined = box.join(first, second)
      expect box.memory.meter.total - before == 1 + (whole.size + 7) / 8
      expect box.texts().spelled(joined) == whole
      expect box.texts().are_equal(joined, box.literal(whole))
      expect box.texts().are_equal(box.literal(other), joined) == (other == whole)
      expect box.texts().are_equal(first, second) == (left == right)
    }
  }
}

test "texts of any two sizes join, wherever that falls in a word" {
  (left, right) =
    ("abcdefghijklmnopqrstuvwxyz"[..each(0..26)], "ABCDEFGHIJKLMNOPQRSTUVWXYZ"[..each(0..26)])
  check_join(left, right, right + left)
}

test "any texts join" (left: Text, right: Text, other: Text) {
  check_join(left, right, other)
  check_join(left, left, left)
}

test "a character can straddle two words, and fill a word's top bit" {
  check_join("x".repeat(each(0..9)) + "金", "菊🎆é菊", "")
}

test "texts that differ in any one byte aren't equal" {
  var other = copy "silver crackling willow".bytes
  other[each(0..23)] = '?'
  check_join("silver cr", "ackling willow", other.utf8_lossy())
}
