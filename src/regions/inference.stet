// Infers a region for every list, tuple, cue, closure and joined text, after Tofte and Talpin.
//
// Values that can flow to the same place are unified into one region. Each step touches the regions
// that it reads or allocates in, and a call touches all that its callee may. A region that a body's
// caller can't reach is the body's own, and has to exist from its first touch to its last.
import graph
import ../steps { Block, Function, Layout, Program, Step, StepId }
import ./schemes { Scheme }
import ./skeletons { Skeleton }
import ./unifier { Content, Level, Node, Unifier }

pub type Region = Node

// A region that a function makes for itself, and the steps that touch it first and last.
pub data Span {
  region: Region,
  content: Content,
  first: StepId,
  last: StepId,
  first_filler: StepId,
}

// What's inferred about one function.
pub data Regions {
  signature: Frozen<List<Skeleton>>,  // It's the same on every pass.
  scheme: Scheme,
  passed: List<Region>,  // the regions in `scheme.fills`
  spans: List<Span>,
  calls_using_arenas: Set<StepId>,  // the calls that touch an arena of the body that they're in

  // The regions that each step needs a handle for. A build or a join has the one that it allocates
  // in, a call has those that it passes, and a lambda has its closure's and then those that it
  // captures.
  handles: SideTable<StepId, List<Region>>,
}

// Functions that call each other start from the most general schemes, and are inferred again
// until none changes. A scheme only gets stricter, and there are finitely many, so that ends.
pub fn infer(program: Program) -> List<Regions> {
  calls = graph.Graph.of(program.functions, (edit edges, function) => {
    for step in function.steps {
      if step.op is :call(callee) { edges.add(callee) }
    }
  })

  (callers, groups) = (calls.reversed(), calls.strongly_connected_components())
  var all = program.functions.map(function => Regions {
    signature: Frozen.of(skeletons.of_signature(program, function)),
    scheme: Scheme {},
    passed: [],
    spans: [],
    calls_using_arenas: Set(),
    handles: SideTable.new(),
  })

  // The smallest function that's due goes first, so that a long one which calls many others waits
  // for them to settle, and isn't inferred again for each.
  sizes = program.functions.map(function => function.steps.size)
  var is_due = List.filled(all.size, true), due = Heap<(Size, u32)>()
  for group in 0..groups.count {
    for member in groups.members(group) { due.push((sizes[member], member), goes_first) }
    while due.pop(goes_first) is some((_, index)) {
      is_due[index] = false
      regions = infer_function(program, all, index)
      has_changed = regions.scheme != all[index].scheme
      all[index] = regions
      for caller in callers.successors(index) {
        if has_changed and not is_due[caller] {
          is_due[caller] = true
          due.push((sizes[caller], caller), goes_first)
        }
      }
    }
  }

  all
}

fn goes_first(a: (Size, u32), b: (Size, u32)) -> Bool { a < b }

// A call, the level of the body that it's in, and the regions and effects that it touches.
data Call { id: StepId, level: Level, touched: List<Node> }

type Inference {
  program: read Program,
  known: [Regions],
  function: read Function,
  unifier: Unifier,
  word: Node,
  types: SideTable<StepId, Node>,
  handles: SideTable<StepId, List<Region>>,
  level: Level = 1,
  touches: List<(StepId, Node)> = [],  // those of the bodies that haven't ended, in order
  lifetimes: List<(Region, StepId, StepId)> = [],
  calls: List<Call> = [],
  lambda_levels: List<(StepId, Level)> = [],  // each lambda, and the level of its body
}

fn infer_function(program: Program, known: [Regions], index: Size) -> Regions {
  function = program.functions[index]
  (signature, assumed) = (known[index].signature, known[index].scheme)
  var unifier = Unifier.new()
  own = assumed.instantiate(edit unifier, signature.value, 0)
  word = unifier.fresh(:word, 0)
  var inference = Inference {
    program,
    known,
    function,
    unifier,
    word,
    types: SideTable.filled(function.steps, word),
    handles: SideTable.filled(function.steps, List<Region>()),
  }

  // Keeping what was assumed is what makes each scheme at least as strict as the one before.
  touched = inference.body(function.body, own.types) + assumed.touches.map(slot => own.slots[slot])
  filled = inference.handles.items.flat_map(regions => regions)
    + assumed.fills.map(slot => own.slots[slot])
  scheme = schemes.generalize(edit inference.unifier, own, touched, filled)
  passed = scheme.fills.map(slot => inference.unifier.root(own.slots[slot]))
  inference.settle_handles()
  spans = inference.spans()
  calls_using_arenas = inference.calls_using_arenas(spans)
  Regions { signature, scheme, passed, spans, calls_using_arenas, handles: inference.handles }
}

// Infers a function's or a lambda's body, given its parameters' types and its result's. Returns the
// effect that its caller sees.
fn Inference.body(edit self, block: Block, signature: [Node]) -> List<Node> {
  start = @touches.size
  @unifier.unify(@block(block, signature), signature[block.parameters.size])
  touches = @touches.split_off(start)

  var visible = List<Node>(), first_touch = Map<Region, StepId>()
  @unifier.start_search()
  for (step, touched) in touches {
    for node in @unifier.explore(touched, @level) {
      if @unifier.level_of(node) < @level { visible.push(node) } else { first_touch[node] = step }
    }
  }

  @unifier.start_search()
  for (step, touched) in reverse touches {
    for node in @unifier.explore(touched, @level) {
      if first_touch.get(node) is some(first) { @lifetimes.push((node, first, step)) }
    }
  }

  visible
}

// Returns the type of a block's result.
fn Inference.block(edit self, block: Block, parameter_types: [Node]) -> Node {
  for index, parameter in block.parameters { @types[parameter] = parameter_types[index] }
  function = @function
  for id in block.steps {
    (step, start) = (function.steps[id], @touches.size)
    value_type = @step(id, step)
    @types[id] = value_type
    if step.op is :call(_) | :apply {
      @calls.push(Call { id, level: @level, touched: @touches[start..].map(touch => touch.1) })
    }
  }

  @types[block.result]
}

fn Inference.unknown(edit self) -> Node { @unifier.fresh(:unknown, @level) }

fn Inference.unknowns(edit self, count: Size) -> List<Node> {
  List.filled_by(count, _ => @unknown())
}

// Makes the type of a value in a new region, which the step touches. Returns it and the region.
fn Inference.touch_boxed(edit self, id: StepId, content: Content, parts: [Node]) -> (Node, Region) {
  region = @unifier.fresh(:region(content), @level)
  @touches.push((id, region))
  (@unifier.boxed(region, parts), region)
}

// The step reads the bytes of a text of this type.
fn Inference.read_text(edit self, id: StepId, text: Node) {
  if @program.joins_texts { @unifier.unify(text, @touch_boxed(id, :texts, []).0) }
}

// Returns the type of a value that the step reads or builds, its region, and its words' types.
fn Inference.touch_layout(edit self, id: StepId, layout: Layout) -> (Node, Region, List<Node>) {
  match layout {
    :cell => {
      item = @unknown()
      (list, region) = @touch_boxed(id, :lists, [item])
      (list, region, [item, list])
    }
    :cue if @program.joins_texts => {
      name = @unknown()
      (cue, region) = @touch_boxed(id, :cues, [name])
      (cue, region, [name, @word, @word])
    }
    :cue => {
      (cue, region) = @touch_boxed(id, :cues, [])
      (cue, region, [@word, @word, @word])
    }
    :tuple(count) => {
      fields = @unknowns(count)
      (tuple, region) = @touch_boxed(id, :tuples, fields)
      (tuple, region, fields)
    }
  }
}

// Returns the type of a closure that the step makes or calls, its region and its effect.
fn Inference.touch_closure(edit self, id: StepId, signature: [Node]) -> (Node, Region, Node) {
  effect = @unifier.fresh(:effect, @level)
  @touches.push((id, effect))
  (closure, region) = @touch_boxed(id, :closures, [effect] + signature)
  (closure, region, effect)
}

fn Inference.unify_inputs(edit self, step: Step, types: [Node]) {
  for index, input in step.inputs { @unifier.unify(@types[input], types[index]) }
}

// Returns the type of a step's value.
fn Inference.step(edit self, id: StepId, step: Step) -> Node {
  match step.op {
    :parameter | :constant(_) | :arithmetic(_) | :test(_, _) => @word
    :text(_) if not @program.joins_texts => @word
    :empty_list | :text(_) => @unknown()  // It's in no arena, so it fits any region.
    :compare_texts(_) => {
      for input in step.inputs { @read_text(id, @types[input]) }
      @word
    }
    :join => {
      // The bytes are copied, so the result shares no region with either side.
      for input in step.inputs { @read_text(id, @types[input]) }
      (text, region) = @touch_boxed(id, :texts, [])
      @handles[id] = [region]
      text
    }
    :build(layout) => {
      (whole, region, words) = @touch_layout(id, layout)
      @unify_inputs(step, words)
      @handles[id] = [region]
      whole
    }
    :load(layout, index) => @load(id, step, layout, index)
    :fire => {
      (cue, _, words) = @touch_layout(id, :cue)
      @unify_inputs(step, [cue])
      @read_text(id, words[0])
      @word
    }
    :call(callee) => {
      scheme = @known[callee].scheme
      instance = scheme.instantiate(edit @unifier, @known[callee].signature.value, @level)
      @unify_inputs(step, instance.types)
      for slot in scheme.touches { @touches.push((id, instance.slots[slot])) }
      @handles[id] = scheme.fills.map(slot => instance.slots[slot])
      instance.types[step.inputs.size]
    }
    :apply => {
      signature = @unknowns(step.inputs.size)
      @unify_inputs(step, [@touch_closure(id, signature).0] + signature)
      signature[signature.size - 1]
    }
    :lambda => @lambda(id, step.blocks[0])
    :choose => {
      result = @unknown()
      for block in step.blocks { @unifier.unify(result, @block(block, [])) }
      result
    }
    :count => {
      _ = @block(step.blocks[0], [@word])
      @word
    }
    :walk => {
      item = @unknowns(1)
      _ = @block(step.blocks[0], item)
      @unify_inputs(step, [@touch_boxed(id, :lists, item).0])
      @word
    }
  }
}

fn Inference.load(edit self, id: StepId, step: Step, layout: Layout, index: Size) -> Node {
  // A tuple's type is used as it is, since making a new one for each field would be quadratic.
  loaded = @types[step.inputs[0]]
  if layout is :tuple(_) and @unifier.kind_of(loaded) is :boxed {
    @touches.push((id, @unifier.part_of(loaded, 0)))
    return @unifier.part_of(loaded, 1 + index)
  }

  (whole, _, words) = @touch_layout(id, layout)
  @unify_inputs(step, [whole])
  words[index]
}

// Making a closure touches all that calling it would, since it captures handles for those regions.
fn Inference.lambda(edit self, id: StepId, block: Block) -> Node {
  signature = @unknowns(block.parameters.size + 1)
  @level += 1
  visible = @body(block, signature)
  @lambda_levels.push((id, @level))
  @level -= 1

  (closure, region, effect) = @touch_closure(id, signature)
  for node in visible { @unifier.include(effect, node) }
  @handles[id] = [region]
  closure
}

// Names each region by its root, now that nothing more will be unified, and gives each lambda the
// handles that its body needs from outside.
fn Inference.settle_handles(edit self) {
  for edit regions in @handles.items {
    for edit region in regions { region = @unifier.root(region) }
  }

  for (id, level) in @lambda_levels {
    var needed = Set<Region>()
    @gather_handles(@function.steps[id].blocks[0], edit needed)
    for region in needed {
      if @unifier.level_of(region) < level { @handles[id].push(region) }
    }
  }
}

// An inner lambda already has the handles that its body needs, so that body isn't looked at again.
fn Inference.gather_handles(self, block: Block, edit needed: Set<Region>) {
  for id in block.steps {
    step = @function.steps[id]
    if step.op is not :lambda {
      for inner in step.blocks { @gather_handles(inner, edit needed) }
    }

    needed.extend(@handles[id])
  }
}

// A region that nothing allocates in, such as that of a list which is always empty, needs no arena.
fn Inference.spans(edit self) -> List<Span> {
  var first_filler = Map<Region, StepId>(), spans = List<Span>()
  for index, regions in @handles.items {
    for region in regions { _ = first_filler.get_or_insert(region, StepId(index)) }
  }

  for (region, first, last) in @lifetimes {
    if first_filler.get(region) is some(filler) and @unifier.kind_of(region) is :region(content) {
      spans.push(Span { region, content, first, last, first_filler: filler })
    }
  }

  spans.sorted_by(span => span.first_filler)
}

fn Inference.calls_using_arenas(edit self, spans: [Span]) -> Set<StepId> {
  arenas = Set.of(spans.map(span => span.region))
  var found = Set<StepId>()
  for call in replace(edit @calls, []) {
    // An effect can stand for a long chain of closures, so it's explored only if need be.
    var nodes = call.touched
    if not @has_arena(nodes, call.level, arenas) {
      @unifier.start_search()
      nodes = call.touched.flat_map(node => @unifier.explore(node, call.level))
    }

    if @has_arena(nodes, call.level, arenas) { found.add(call.id) }
  }

  found
}

// Whether any of the nodes is a region whose arena is pushed by the body at this level.
fn Inference.has_arena(edit self, nodes: [Node], level: Level, arenas: Set<Region>) -> Bool {
  nodes.any(node => @unifier.level_of(node) == level and arenas.has(@unifier.root(node)))
}
