// A second count of a show's memory, which uses neither Memory nor Meter. It runs the compiled code
// on plain lists, and whenever one grows it counts them all again. Its sizes are README.md's.
import scan
import ./box/code { Callee, Code, Register }
import ./regions/unifier { Content }
import ./syntax { Operator }

// A row of the report, in bytes.
pub data Row { at_peak: Int, at_most: Int, holder: Text }

// `depth` is how many frames there were when it was pushed.
data Arena { region: Size, depth: Size, is_open: Bool = true, words: List<Int> = [] }
data Frame { routine: Size, next: Size, words: List<Int>, answer_in: Register? = none }

type Recount {
  program: read Code,
  box_bytes: Int,
  frames: List<Frame> = [],
  arenas: List<Arena> = [],  // all that were ever pushed. A handle is an index into this.
  open: List<Size> = [],
  // each arena and offset. An address is an index into this.
  values: List<(Size, Size)> = [(0, 0)],
  // by their addresses' negatives, which is what a joined text is here
  joined: Map<Int, Text> = Map(),
  at_peak: Map<Holder, Int> = Map(),
  at_most: Map<Holder, Int> = Map(),
}

type Holder = region(Size) | frames(Size)
data Overfull {}

// Returns the rows for a show that has no fault, up to where it would outgrow the box.
pub fn rows(program: Code, show: Size, box_bytes: Int, text: Str) -> List<Row> {
  var box = Recount { program, box_bytes }
  {
    box.enter(show, [])
    while not box.frames.is_empty() { box.step() }
  } catch Overfull(_) {}

  box.at_most.map((holder, at_most) => Row {
    at_peak: box.at_peak.get(holder) else 0,
    at_most,
    holder: name_of(program, holder, text),
  })
}

fn place(text: Str, at: Size) -> Text {
  position = scan.position(text, at)
  "{position.line}:{position.column}"
}

fn name_of(program: Code, holder: Holder, text: Str) -> Text {
  match holder {
    :region(index) => {
      region = program.regions[index]
      from = if region.callee is some(name) { " from {name}" } else { "" }
      "r{index + 1}: {region.content.description}{from}, in {region.owner} at {place(text, region.at)}"
    }
    :frames(index) => {
      routine = program.routines[index]
      "frames of {if routine.kind is :lambda { "the fn at {place(text, routine.at)}" } else { routine.name }}"
    }
  }
}

fn Recount.count(edit self) {
  var held = Map<Holder, Int>()
  for frame in @frames {
    held.get_or_insert(:frames(frame.routine), 0) += 8 * frame.words.size
  }

  for handle in @open {
    arena = @arenas[handle]
    held.get_or_insert(:region(arena.region), 0) += 8 * (2 + arena.words.size)
  }

  total = held.values().sum()
  if total > @box_bytes { fail Overfull {} }
  for holder, bytes in held { @at_most[holder] = max(bytes, @at_most.get(holder) else 0) }
  if total > @at_peak.values().sum() { @at_peak = held }
}

fn Recount.frame(self) -> edit Frame { @frames[@frames.size - 1] }
fn Recount.get(self, register: Register) -> Int { @frame().words[register] }
fn Recount.all(self, registers: [Register]) -> List<Int> { registers.map(each => @get(each)) }
fn Recount.set(edit self, register: Register, word: Int) { @frame().words[register] = word }

// What the report says that an arena holds, which has to fit all that's stored in it.
fn Recount.content_of(self, handle: Register) -> Content {
  @program.regions[@arenas[@get(handle)].region].content
}

fn Recount.store(edit self, handle: Int, words: [Int]) -> Int {
  edit arena = @arenas[handle]
  expect arena.is_open
  @values.push((handle, arena.words.size))
  arena.words.extend(words)
  @count()
  @values.size - 1
}

fn Recount.load(self, address: Int, index: Int) -> Int {
  (handle, offset) = @values[address]
  expect address != 0 and @arenas[handle].is_open
  @arenas[handle].words[offset + index]
}

fn Recount.text(self, word: Int) -> Text {
  if word >= 0 { return @program.texts[word] }
  _ = @load(-word, 0)
  @joined[word]
}

fn Recount.enter(edit self, routine: Size, arguments: [Int]) {
  compiled = @program.routines[routine]
  var words = List.filled(compiled.frame_words, 0)
  for index, word in arguments { words[2 + index] = word }
  @frames.push(Frame { routine, next: compiled.entry, words })
  @count()
}

// A frame has to have popped all the arenas that it pushed.
fn Recount.leave(edit self) {
  expect @open.all(handle => @arenas[handle].depth < @frames.size)
  _ = @frames.pop()
}

fn Recount.resolve(self, callee: Callee, arguments: [Register]) -> (Size, List<Int>) {
  match callee {
    :routine(routine) => (routine, @all(arguments))
    :closure(register) => {
      routine = @load(@get(register), 0)
      count = @program.routines[routine].captured_words
      (routine, @all(arguments) + List.filled_by(count, index => @load(@get(register), 1 + index)))
    }
  }
}

fn Recount.has_word(self, column: code.Column, wanted: Int) -> Bool {
  var word = @get(column.register)
  for field in column.fields { word = @load(word, field) }
  if column.is_text { @text(word) == @text(wanted) } else { word == wanted }
}

fn Recount.row_label(self, table: code.Table) -> Size {
  for key, label in table.rows {
    fits = List.filled_by(key.size, index => @has_word(table.columns[index], key[index]))
    if not fits.has(false) { return label }
  }

  table.otherwise
}

fn Recount.step(edit self) {
  (program, label) = (@program, @frame().next)
  expect program.routines[@frame().routine].entry <= label < program.routines[@frame().routine].end
  @frame().next += 1
  match program.instructions[label] {
    :constant(target, word) => @set(target, word)
    :move(target, from) | :start_count(target, from, _) => @set(target, @get(from))
    :arithmetic(target, operator, a, b) => @set(target, answer(operator, @get(a), @get(b)))
    :compare_texts(target, wants_equal, a, b) =>
      @set(target, Int((@text(@get(a)) == @text(@get(b))) == wants_equal))
    :increment(counter) => @set(counter, @get(counter) + 1)
    :push_arena(target, region) => {
      @set(target, @arenas.size)
      @open.push(@arenas.size)
      @arenas.push(Arena { region, depth: @frames.size })
      @count()
    }
    :pop_arenas(count) => for _ in 0..count {
      handle = @open.pop() else panic("no arena is open")
      expect @arenas[handle].depth == @frames.size
      @arenas[handle].is_open = false
    }
    :build(target, handle, words) => {
      expect match @content_of(handle) {
        :lists => words.size == 2
        :cues => words.size == 3
        :closures | :texts => false
        else => true
      }

      @set(target, @store(@get(handle), @all(words)))
    }
    :closure(target, handle, routine, captured) => {
      expect @content_of(handle) is not :lists | :tuples | :cues | :texts
      @set(target, @store(@get(handle), [Int(routine)] + @all(captured)))
    }
    :join(target, handle, a, b) => {
      expect @content_of(handle) is :texts | :mixed
      text = @text(@get(a)) + @text(@get(b))
      word = -@store(@get(handle), List.filled(1 + (text.size + 7) / 8, 0))
      @joined[word] = text
      @set(target, word)
    }
    :load(target, address, index) => @set(target, @load(@get(address), index))
    :fire(cue) => _ = (@text(@load(@get(cue), 0)), @load(@get(cue), 2))
    :jump(to) => @frame().next = to
    :jump_if_zero(value, to) => if @get(value) == 0 { @frame().next = to }
    :jump_unless_zero(value, to) => if @get(value) != 0 { @frame().next = to }
    :jump_if_less(a, b, to) => if @get(a) < @get(b) { @frame().next = to }
    :jump_by_table(table) => @frame().next = @row_label(program.tables[table])
    :call(target, callee, arguments) => {
      @frame().answer_in = target
      (routine, words) = @resolve(callee, arguments)
      @enter(routine, words)
    }
    :tail_call(callee, arguments) => {
      (routine, words) = @resolve(callee, arguments)
      @leave()
      @enter(routine, words)
    }
    :leave(result) => {
      word = @get(result)
      @leave()
      if @frames.last()?.answer_in is some(target) { @set(target, word) }
    }
    :no_match => panic("the show has a fault")
  }
}

table answer(operator: Operator, a: Int, b: Int) -> Int {
  :add       | _ | _  => a + b
  :subtract  | _ | _  => a - b
  :multiply  | _ | _  => a * b
  :divide    | _ | _  => a / b
  :remainder | _ | -1 => 0
  :remainder | _ | _  => a % b
  :equal     | _ | _  => Int(a == b)
  :unequal   | _ | _  => Int(a != b)
  :less      | _ | _  => Int(a < b)
  :at_most   | _ | _  => Int(a <= b)
  :greater   | _ | _  => Int(a > b)
  :at_least  | _ | _  => Int(a >= b)
}
