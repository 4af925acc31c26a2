// Turns steps and their regions into instructions, and gives each value a register.
import ./box/code { Callee, Code, Instruction, Label, Register, Routine }
import ./regions/inference { Region, Regions }
import ./regions/placement { Placement }
import ./steps { Block, Function, Miss, Program, Step, StepId }
import ./tables { Row }

// A function's routine has the function's own index. Lambdas come after them all.
pub fn emit(program: Program, inferred: [Regions]) -> Code {
  var output = Code { texts: program.texts }
  for index, function in program.functions {
    output.routines.push(Routine {
      kind: if function.is_show { :show } else { :function },
      name: function.name,
      at: function.at,
      signature: inferred[index].scheme.describe(function.name, inferred[index].signature.value),
    })
  }

  for index, function in program.functions {
    regions = inferred[index]
    first_region = output.regions.size
    for span in regions.spans {
      filler = function.steps[span.first_filler]
      callee: Text? = if filler.op is :call(other) { program.functions[other].name } else { none }
      output.regions.push(code.Region {
        content: span.content,
        owner: function.name,
        at: filler.at,
        callee,
      })
    }

    placed = placement.place(function, regions.spans)
    var emitter = Emitter { output, function, regions, placed, first_region }
    emitter.routine(u32(index), function.body, [], regions.passed)
    while emitter.lambdas.pop_front() is some((routine, id)) {
      step = function.steps[id]
      emitter.routine(routine, step.blocks[0], step.inputs, regions.handles[id][1..])
    }

    output = emitter.output
  }

  output
}

type Emitter {
  output: Code,
  function: read Function,
  regions: read Regions,
  placed: Placement,
  first_region: Size,
  lambdas: Deque<(u32, StepId)> = Deque(),  // those that still need their routines emitted
  frame: Frame = Frame {},
  at: Size = 0,
}

// The registers of the routine that's being emitted.
type Frame {
  size: Register = code.frame_header_words,
  spare: List<Register> = [],
  values: Map<StepId, Register> = Map(),
  handles: Map<Region, Register> = Map(),
  open: List<Size> = [],  // the spans whose arenas are open
}

fn Frame.claim_register(edit self) -> Register {
  if @spare.pop() is some(register) { return register }
  @size += 1
  @size - 1
}

fn Frame.define(edit self, id: StepId) -> Register {
  register = @claim_register()
  @values[id] = register
  register
}

fn Frame.define_handle(edit self, region: Region) -> Register {
  register = @claim_register()
  @handles[region] = register
  register
}

// What becomes of a block's result.
type Ending = returned | moved_to(Register) | dropped

fn Emitter.routine(edit self, routine: u32, body: Block, captured: [StepId], handles: [Region]) {
  @frame = Frame {}
  for id in body.parameters + captured { _ = @frame.define(id) }
  for region in handles { _ = @frame.define_handle(region) }
  entry = @here()
  _ = @block(body, :returned)
  end = @here()
  edit made = @output.routines[routine]
  (made.entry, made.end, made.frame_words) = (entry, end, @frame.size)
  if made.kind is :lambda { made.captured_words = captured.size + handles.size }
}

fn Emitter.here(self) -> Label { u32(@output.instructions.size) }

fn Emitter.add(edit self, take instruction: Instruction) {
  @output.instructions.push(instruction)
  @output.places.push(@at)
}

// Adds a jump that will be aimed later, and returns where it is.
fn Emitter.add_jump(edit self, take jump: Instruction) -> Label {
  @add(jump)
  @here() - 1
}

// Aims a jump at the next instruction.
fn Emitter.land(edit self, jump: Label) {
  here = @here()
  match edit @output.instructions[jump] {
    :jump(label) | :jump_if_zero(_, label) | :jump_unless_zero(_, label) => label = here
    else => panic("only a jump can land")
  }
}

fn Emitter.add_pops(edit self, count: Size) {
  if count > 0 { @add(:pop_arenas(u32(count))) }
}

// For each of a block's steps, the block's own values that nothing needs after it.
fn last_uses(function: Function, block: Block) -> List<List<StepId>> {
  var last_use = Map<StepId, Size>()
  for position, id in block.steps {
    step = function.steps[id]
    last_use[id] = position
    for used in step.inputs + step.blocks.flat_map(inner => inner.outer) {
      if last_use.has(used) { last_use[used] = position }
    }
  }

  var dying = List.filled(block.steps.size, List<StepId>())
  for id, position in last_use {
    if id != block.result { dying[position].push(id) }
  }

  dying
}

// Emits a block, and returns the jumps that it takes when it misses.
fn Emitter.block(edit self, block: Block, ending: Ending) -> List<Label> {
  (function, regions) = (@function, @regions)
  (dying, open_before) = (last_uses(function, block), @frame.open.size)
  var misses = List<Label>(), has_left = false
  for position, id in block.steps {
    step = function.steps[id]
    @at = step.at
    for span in copy @placed.pushes[id] {
      @add(:push_arena(@frame.define_handle(regions.spans[span].region), u32(@first_region + span)))
      @frame.open.push(span)
    }

    is_last = ending is :returned and id == block.result and position == block.steps.size - 1
    has_left = is_last and @try_to_leave_by(id, step)
    if step.op is :test(wants_zero, miss) {
      misses.extend(@test(step, wants_zero, miss, @frame.open.size - open_before))
    } else if not has_left {
      @step(id, step)
    }

    if not has_left { @add_pops(@placed.pops[id]) }
    for dead in dying[position] { @release(dead) }
    for _ in 0..@placed.pops[id] {
      span = @frame.open.pop() else panic("arenas nest")
      @frame.spare.push(@frame.handles[regions.spans[span].region])
    }
  }

  if not has_left { @end_with(@frame.values[block.result], ending) }
  if block.result >= block.start and not block.parameters.has(block.result) {
    @release(block.result)
  }

  misses
}

fn Emitter.release(edit self, id: StepId) {
  if @frame.values.swap_remove(id) is some(register) { @frame.spare.push(register) }
}

fn Emitter.end_with(edit self, result: Register, ending: Ending) {
  match ending {
    :returned => {
      @add_pops(@frame.open.size)
      @add(:leave(result))
    }
    :moved_to(target) => @add(:move(target, result))
    :dropped => {}
  }
}

// Emits a routine's last step so that it also leaves the routine, if that can be done. A call gives
// up its caller's frame, and so can't be one that needs any of the caller's arenas.
fn Emitter.try_to_leave_by(edit self, id: StepId, step: Step) -> Bool {
  if step.op is :choose {
    @choose(step, :returned)
    return true
  }

  if step.op is not :call(_) | :apply or @regions.calls_using_arenas.has(id) { return false }
  @add_pops(@frame.open.size)
  (callee, arguments) = @call_parts(id, step)
  @add(:tail_call(callee, arguments))
  true
}

fn Emitter.inputs(self, step: Step) -> List<Register> { step.inputs.map(id => @frame.values[id]) }

fn Emitter.handles(self, id: StepId) -> List<Register> {
  @regions.handles[id].map(region => @frame.handles[region])
}

fn Emitter.call_parts(self, id: StepId, step: Step) -> (Callee, List<Register>) {
  inputs = @inputs(step)
  if step.op is :call(function) { return (:routine(u32(function)), inputs + @handles(id)) }
  (:closure(inputs[0]), copy inputs[1..])
}

// Returns the jump that a miss takes, which first pops the arenas that its block has opened.
fn Emitter.test(edit self, step: Step, wants_zero: Bool, miss: Miss, opened: Size) -> List<Label> {
  value = @inputs(step)[0]
  if miss is :try_next_block and opened == 0 {
    return [@add_jump(jump_when(value, is_zero: not wants_zero))]
  }

  passed = @add_jump(jump_when(value, is_zero: wants_zero))
  var misses = List<Label>()
  match miss {
    :stop_show => @add(:no_match)
    :try_next_block => {
      @add_pops(opened)
      misses.push(@add_jump(:jump(0)))
    }
  }

  @land(passed)
  misses
}

fn jump_when(value: Register, is_zero: Bool) -> Instruction {
  if is_zero { :jump_if_zero(value, 0) } else { :jump_unless_zero(value, 0) }
}

// A step that gives `()` leaves its register as it was, since nothing can look at a `()`.
fn Emitter.step(edit self, id: StepId, step: Step) {
  (inputs, handles) = (@inputs(step), @handles(id))
  target = @frame.define(id)
  match step.op {
    :parameter | :test(_, _) => panic("its block handles this step")
    :constant(word) | :text(word) => @add(:constant(target, word))
    :empty_list => @add(:constant(target, 0))
    :arithmetic(operator) => @add(:arithmetic(target, operator, inputs[0], inputs[1]))
    :compare_texts(wants_equal) => @add(:compare_texts(target, wants_equal, inputs[0], inputs[1]))
    :join => @add(:join(target, handles[0], inputs[0], inputs[1]))
    :build(_) => @add(:build(target, handles[0], inputs))
    :load(_, index) => @add(:load(target, inputs[0], u32(index)))
    :fire => @add(:fire(inputs[0]))
    :call(_) | :apply => {
      (callee, arguments) = @call_parts(id, step)
      @add(:call(target, callee, arguments))
    }
    :lambda => {
      routine = u32(@output.routines.size)
      @output.routines.push(Routine { kind: :lambda, name: @function.name, at: step.at })
      @lambdas.push_back((routine, id))
      @add(:closure(target, handles[0], routine, inputs + handles[1..]))
    }
    :choose => @choose(step, :moved_to(target))
    :count => @count(step.blocks[0], inputs[0], inputs[1])
    :walk => @walk(step.blocks[0], inputs[0], cursor: target)
  }
}

// One of a choice's blocks, as it was emitted. `exit` is its jump to the end of the choice.
data Arm { start: Label, exit: Label?, can_miss: Bool }

fn Emitter.choose(edit self, step: Step, ending: Ending) {
  rows = tables.rows_of(@function, step.blocks, @frame.values)
  var arms = List<Arm>()
  for alike in rows.chunks_by(row => row.columns[..]) {
    if tables.is_table(alike) {
      arms.append(@arms_by_table(step, alike, ending))
    } else {
      arms.append(alike.map(row => @arm(step, row.position, ending)))
    }
  }

  @at = step.at
  if arms.last()?.can_miss else true { @add(:no_match) }
  for jump in arms.filter_map(arm => arm.exit) { @land(jump) }
}

// If the arm misses, it goes on to whatever is emitted next.
fn Emitter.arm(edit self, step: Step, position: Size, ending: Ending) -> Arm {
  start = @here()
  misses = @block(step.blocks[position], ending)
  is_end = position == step.blocks.size - 1 and misses.is_empty()
  exit: Label? = if ending is :returned or is_end { none } else { @add_jump(:jump(0)) }
  for jump in misses { @land(jump) }
  Arm { start, exit, can_miss: not misses.is_empty() }
}

// Emits the rows' arms after a jump by a new table. The jump only skips arms that would miss, and
// takes no register, so it can't change a schedule or add to a peak.
fn Emitter.arms_by_table(edit self, step: Step, rows: [Row], ending: Ending) -> List<Arm> {
  jump = @add_jump(:jump_by_table(0))
  arms = rows.map(row => @arm(step, row.position, ending))
  table = tables.table_of(rows, arms.map(arm => arm.start), @here(), @output.texts)
  @output.instructions[jump] = :jump_by_table(u32(@output.tables.size))
  @output.tables.push(table)
  arms
}

fn Emitter.count(edit self, body: Block, from: Register, to: Register) {
  counter = @frame.define(body.parameters[0])
  @add(:start_count(counter, from, to))
  entry = @add_jump(:jump(0))
  _ = @block(body, :dropped)
  @add(:increment(counter))
  @land(entry)
  @add(:jump_if_less(counter, to, entry + 1))
  @release(body.parameters[0])
}

fn Emitter.walk(edit self, body: Block, list: Register, cursor: Register) {
  item = @frame.define(body.parameters[0])
  @add(:move(cursor, list))
  entry = @add_jump(:jump(0))
  @add(:load(item, cursor, 0))
  @add(:load(cursor, cursor, 1))
  _ = @block(body, :dropped)
  @land(entry)
  @add(:jump_unless_zero(cursor, entry + 1))
  @release(body.parameters[0])
}
