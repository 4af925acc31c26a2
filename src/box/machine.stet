// Runs a compiled show on the simulated box.
import ../source { Mistake }
import ../syntax { Operator }
import ./code { Callee, Code, Label, Register, Table }
import ./memory { Memory }
import ./meter { Meter, Words }
import ./names { Names, TooManyNames, are_all_different }
import ./texts { Texts }

// `effect` is an index into the rehearsal's names, and `time` is in milliseconds. A schedule can
// have millions of these, so the effect and the instruction that fired it share a word.
pub data Firing { time: Int, channel: Int, effect: u32, fired_by: Label }

pub type Outcome = finished(schedule: List<Firing>) | out_of_memory(at: Size) | faulted(Mistake)

// The meter has an account for each of the code's regions, and then for each routine's frames.
// `names` has the name of each effect in the schedule, just once.
pub data Rehearsal { outcome: Outcome, meter: Meter, names: List<Text> = [] }

table Fault        | message: Str {
  overflow         | "this number doesn't fit in 64 bits"
  division_by_zero | "this divides by zero"
  backward_range   | "this range ends below its start, and ranges only count up"
  no_match         | "no pattern here matches the value"
  negative_time    | "this fires a cue before the show starts"
  negative_channel | "this fires a cue on a channel below 0"
}

// The schedule isn't in the box, so without a limit of its own, a loop that fires forever would use
// up the host's memory. This many cues take about as much of it as the default box can.
const most_cues_listed = 50_000_000

// Nor are its names, and a few thousand long ones could do the same. This counts each joined name
// once, however often it's fired.
const most_name_bytes_listed = 1 << 30

data TooManyCues {}

type Machine {
  memory: Memory,
  max_cues: Size,
  next: Int = 0,  // the next instruction
  fired: List<Firing> = [],
  names: Names,
  gathered: List<Int> = [],  // the words that an instruction is about to store
}

// Where a show's own frame returns to.
const end_of_show = -1

// Whether `peak` is the most that the box has held since the function began. Memory's claims show
// that every word which it stores is added to its meter. Here `meter` is as each call left it.
spec fn is_most_held(peak: Int) -> Bool {
  (every Meter.add(meter, _, _) returned _ { meter.total <= peak })
    and (peak == 0 or any Meter.add(meter, _, _) returned _ { meter.total == peak })
}

spec fn has_asked_for_more_than(limit: Int) -> Bool {
  any Meter.add(meter, _, words) returned false { meter.total + words > limit }
}

// Runs the show that's the given routine, on an empty box with room for `limit` words.
pub fn rehearse(
  program: Code,
  show: Size,
  limit: Words,
  max_cues: Size = most_cues_listed,
  max_name_bytes: Size = most_name_bytes_listed,
) -> Rehearsal {
  require limit <= memory.max_words
  claim result.meter.limit == limit and result.meter.peak <= limit
  claim result.meter.size() == program.regions.size + program.routines.size

  claim is_most_held(result.meter.peak)
  claim (result.outcome is :out_of_memory(_)) == has_asked_for_more_than(limit)
  claim (result.outcome is :finished(_)) == (Machine.run returned _)
  claim if result.outcome is :finished(schedule) { schedule.map(cue => cue.time).is_sorted() }
  claim are_all_different(result.names)

  var machine = Machine {
    memory: Memory.new(program.regions.size, program.routines.size, limit),
    max_cues,
    names: Names.new(program.texts.size, max_name_bytes),
  }

  machine.run(program, show) catch e {
    at = machine.stopped_at(program, show)
    outcome: Outcome = match e {
      memory.Full(_) => :out_of_memory(at)
      Fault(fault) => :faulted(Mistake { at, message: fault.message })
      TooManyCues(_) => :faulted(Mistake {
        at,
        message: "this fires more than {max_cues.with_commas()} cues, so the show may never end",
      })
      TooManyNames(_) => :faulted(Mistake {
        at,
        message: "this fires more than {max_name_bytes.with_commas()} bytes of different joined names",
      })
    }

    return Rehearsal { outcome, meter: machine.memory.meter }
  }

  // The sort is stable, so cues with the same time stay in the order that they were fired.
  machine.fired.sort_by_int(firing => firing.time)
  Rehearsal {
    outcome: :finished(machine.fired),
    meter: machine.memory.meter,
    names: machine.names.into_list(),
  }
}

// The place in the source that a stopped run's message points at. If the show's own frame didn't
// fit, no instruction has begun, and so it's the show's name.
fn Machine.stopped_at(self, program: Code, show: Size) -> Size {
  has_begun = @next > 0
  if has_begun { program.places[@next - 1] } else { program.routines[show].at }
}

// A method would borrow the whole machine, whose other fields change while texts are read.
inline fn texts_of(program: Code, held: Memory) -> Texts {
  Texts { written: program.texts, memory: held }
}

inline fn Machine.get(self, register: Register) -> Int { @memory.get(register) }

inline fn Machine.set(edit self, register: Register, word: Int) { @memory.set(register, word) }

inline fn Machine.gather(edit self, registers: [Register]) {
  @gathered.clear()
  for register in registers { @gathered.push(@get(register)) }
}

fn Machine.run(edit self, program: Code, show: Size) {
  require @memory.meter.peak == 0
  claim @memory.meter.limit == old @memory.meter.limit
  claim @memory.meter.size() == old @memory.meter.size()
  claim is_most_held(@memory.meter.peak)
  claim if succeeds { @next == end_of_show }
  claim (fails memory.Full) == has_asked_for_more_than(@memory.meter.limit)

  @enter(program, show, end_of_show)
  while @next != end_of_show {
    invariant @memory.meter.limit == old @memory.meter.limit
    invariant @memory.meter.size() == old @memory.meter.size()
    invariant is_most_held(@memory.meter.peak)
    invariant not has_asked_for_more_than(@memory.meter.limit)

    @next += 1
    match program.instructions[@next - 1] {
      :constant(target, word) => @set(target, word)
      :move(target, from) => @set(target, @get(from))
      :arithmetic(target, operator, a, b) => @set(target, calculate(operator, @get(a), @get(b)))
      :compare_texts(target, wants_equal, a, b) => {
        are_equal = texts_of(program, @memory).are_equal(@get(a), @get(b))
        @set(target, Int(are_equal == wants_equal))
      }
      :start_count(counter, from, to) => {
        if @get(to) < @get(from) { fail Fault.backward_range }
        @set(counter, @get(from))
      }
      :increment(counter) => @set(counter, @get(counter) + 1)
      :push_arena(target, region) => @set(target, @memory.push_arena(region))
      :pop_arenas(count) => for _ in 0..count { @memory.pop_arena() }
      :build(target, handle, words) => {
        @gather(words)
        @set(target, @memory.allocate(@get(handle), @gathered))
      }
      :closure(target, handle, routine, captured) => {
        @gather(captured)
        @gathered.insert(0, routine)
        @set(target, @memory.allocate(@get(handle), @gathered))
      }
      :join(target, handle, a, b) => {
        texts_of(program, @memory).join(@get(a), @get(b), edit @gathered)
        @set(target, @memory.allocate(@get(handle), @gathered))
      }
      :load(target, address, index) => @set(target, @memory.read(@get(address) + index))
      :fire(cue) => @fire(program, @get(cue))
      :jump(label) => @next = label
      :jump_if_zero(value, label) => if @get(value) == 0 { @next = label }
      :jump_unless_zero(value, label) => if @get(value) != 0 { @next = label }
      :jump_if_less(a, b, label) => if @get(a) < @get(b) { @next = label }
      :jump_by_table(table) => @next = @look_up(program, program.tables[table])
      :call(_, callee, arguments) => {
        routine = @gather_call(program, callee, arguments)
        @enter(program, routine, @next)
      }
      :tail_call(callee, arguments) => {
        routine = @gather_call(program, callee, arguments)
        @enter(program, routine, @memory.pop_frame())
      }
      :leave(result) => {
        word = @get(result)
        @next = @memory.pop_frame()
        if @next == end_of_show { return }
        :call(target, _, _) =
          program.instructions[@next - 1] else panic("only a call is returned to")
        @set(target, word)
      }
      :no_match => fail Fault.no_match
    }
  }
}

fn Machine.look_up(edit self, program: Code, table: Table) -> Label {
  @gathered.clear()
  for column in table.columns {
    var word = @get(column.register)
    for field in column.fields { word = @memory.read(word + field) }
    if column.is_text {
      word = texts_of(program, @memory).key_word(word, table) else return table.otherwise
    }

    @gathered.push(word)
  }

  table.rows.get(@gathered) else table.otherwise
}

// Gathers what a callee's frame starts with, and returns its routine.
inline fn Machine.gather_call(
  edit self,
  program: Code,
  callee: Callee,
  arguments: [Register],
) -> Size {
  @gather(arguments)
  match callee {
    :routine(routine) => routine
    :closure(register) => {
      address = @get(register)
      routine = @memory.read(address)
      for index in 1..=program.routines[routine].captured_words {
        @gathered.push(@memory.read(address + index))
      }

      routine
    }
  }
}

inline fn Machine.enter(edit self, program: Code, routine: Size, return_to: Int) {
  @memory.push_frame(routine, program.routines[routine].frame_words, return_to, @gathered)
  @next = program.routines[routine].entry
}

fn Machine.fire(edit self, program: Code, cue: Int) {
  (name, channel, time) = (@memory.read(cue), @memory.read(cue + 1), @memory.read(cue + 2))
  if time < 0 { fail Fault.negative_time }
  if channel < 0 { fail Fault.negative_channel }
  if @fired.size >= @max_cues { fail TooManyCues {} }
  effect = @names.effect_of(texts_of(program, @memory), name)
  @fired.push(Firing { time, channel, effect, fired_by: u32(@next - 1) })
}

inline fn calculate(operator: Operator, a: Int, b: Int) -> Int {
  match operator {
    :add => a.checked_add(b) else fail Fault.overflow
    :subtract => a.checked_sub(b) else fail Fault.overflow
    :multiply => a.checked_mul(b) else fail Fault.overflow
    :divide | :remainder if b == 0 => fail Fault.division_by_zero
    :divide => a.checked_div(b) else fail Fault.overflow
    :remainder => if b == -1 { 0 } else { a % b }  // The quotient might not fit, but this does.
    :equal => Int(a == b)
    :unequal => Int(a != b)
    :less => Int(a < b)
    :at_most => Int(a <= b)
    :greater => Int(a > b)
    :at_least => Int(a >= b)
  }
}
