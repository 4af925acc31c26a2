// Turns a checked program's expressions and patterns into steps.
import ./checker { TextOperators }
import ./scope { Scope }
import ./steps { Block, Miss, Op, Step, StepId }
import ./syntax { Expr, Literal, Pattern, Statement }

type Lowering {
  functions: [syntax.Function],
  text_operators: read TextOperators,
  by_name: Map<Text, Size> = Map(),
  texts: Map<Text, Size> = Map(),
  locals: Scope<StepId> = Scope.new(),
  steps: List<Step> = [],
  open: List<StepId> = [],  // the steps of the blocks that are being built, outermost first
}

pub fn lower(program: syntax.Program, text_operators: TextOperators) -> steps.Program {
  var lowering = Lowering { functions: program.functions, text_operators }
  for index, function in program.functions { lowering.by_name[function.name] = index }
  functions = program.functions.map(function => {
    body = lowering.function_body(function.parameters, function.body)
    steps.Function {
      at: function.at,
      name: function.name,
      is_show: function.is_show,
      signature: function.signature(),
      steps: replace(edit lowering.steps, []),
      body,
    }
  })

  joins_texts = functions.any(function => function.steps.any(step => step.op is :join))
  steps.Program { functions, texts: lowering.texts.keys(), joins_texts }
}

fn Lowering.emit(
  edit self,
  at: Size,
  op: Op,
  take inputs: List<StepId> = [],
  take blocks: List<Block> = [],
) -> StepId {
  id = StepId(@steps.size)
  @steps.push(Step { at, op, inputs, blocks })
  @open.push(id)
  id
}

// Makes a block of the steps that `fill` emits. It's given the parameters, and returns the result.
fn Lowering.block(
  edit self,
  at: Size,
  parameter_count: Size,
  fill: fn(edit Lowering, [StepId]) -> StepId,
) -> Block {
  (start, mark) = (StepId(@steps.size), @locals.mark())
  parameters = List.filled_by(parameter_count, _ => @emit(at, :parameter))
  @open.truncate(@open.size - parameter_count)
  first = @open.size
  result = fill(edit self, parameters)
  @locals.leave(mark)
  inside = @open.split_off(first)

  var used = Set.of([result])
  for id in inside {
    step = @steps[Int(id)]
    used.extend(step.inputs)
    for inner in step.blocks { used.extend(inner.outer) }
  }

  Block { start, parameters, steps: inside, result, outer: used.keys().filter(id => id < start) }
}

fn Lowering.function_body(edit self, parameters: [syntax.Parameter], body: Expr) -> Block {
  @block(body.at, parameters.size, (edit inner, values) => {
    for index, parameter in parameters { inner.locals.bind(parameter.name, values[index]) }
    inner.value(body)
  })
}

fn Lowering.literal(edit self, at: Size, literal: Literal) -> StepId {
  op: Op = match literal {
    :number(number) | :time(number) => :constant(number)
    :truth(truth) => :constant(Int(truth))
    :text(text) => {
      next = @texts.size
      :text(@texts.get_or_insert(text, next))
    }
  }

  @emit(at, op)
}

table operation(operator: syntax.Operator, is_on_texts: Bool) -> Op {
  _        | false => :arithmetic(operator)
  :add     | true  => :join
  :equal   | true  => :compare_texts(true)
  :unequal | true  => :compare_texts(false)
  _        | true  => panic("no other operator works on texts")
}

fn Lowering.values(edit self, exprs: [Expr]) -> List<StepId> { exprs.map(expr => @value(expr)) }

fn Lowering.value(edit self, expr: Expr) -> StepId {
  at = expr.at
  match expr.form {
    :literal(literal) => @literal(at, literal)
    :name(name) => if @locals.find(name) is some(local) { local } else { @function_value(at, name) }
    :list(items, rest) => {
      heads = @values(items)
      var list = if rest is some(more) { @value(more) } else { @emit(at, :empty_list) }
      for head in reverse heads { list = @emit(at, :build(:cell), [head, list]) }
      list
    }
    :tuple([]) => @emit(at, :constant(0))
    :tuple(items) => @emit(at, :build(:tuple(items.size)), @values(items))
    :cue(effect, channel, time) =>
      @emit(at, :build(:cue), [@value(effect), @value(channel), @value(time)])
    :field(cue, field) => @emit(at, :load(:cue, Int(field)), [@value(cue)])
    :fire(cue) => @emit(at, :fire, [@value(cue)])
    :negate(operand) => @with_zero(at, :subtract, operand)
    :invert(operand) => @with_zero(at, :equal, operand)
    :binary(operator, left, right) =>
      @emit(at, operation(operator, @text_operators.has(at)), [@value(left), @value(right)])
    :both(left, right) => @short_circuit(at, left, right, settled_by: false)
    :either(left, right) => @short_circuit(at, left, right, settled_by: true)
    :call(callee, arguments) => {
      if callee.form is :name(name) and @locals.find(name) is none {
        function = @by_name[name]
        @emit(at, :call(function), @values(arguments))
      } else {
        closure = @value(callee)
        @emit(at, :apply, [closure] + @values(arguments))
      }
    }
    :lambda(parameters, body) => @closure(at, @function_body(parameters, body))
    :block(statements, last) => @sequence(statements, last)
    :branch(branches, otherwise) => {
      var blocks = branches.map(branch => @conditional(branch.condition, true, branch.body))
      blocks.push(@block(at, 0, (edit inner, _) => {
        if otherwise is some(body) { inner.value(body) } else { inner.emit(at, :constant(0)) }
      }))

      @emit(at, :choose, [], blocks)
    }
    :choice(subject, arms) => {
      value = @value(subject)
      blocks = arms.map(arm => @block(at, 0, (edit inner, _) => {
        inner.take_apart(arm.pattern, value, :try_next_block, at)
        inner.value(arm.body)
      }))

      @emit(at, :choose, [], blocks)
    }
    :count(pattern, from, to, body) =>
      @repeat(at, :count, [@value(from), @value(to)], pattern, body)
    :walk(pattern, items, body) => @repeat(at, :walk, [@value(items)], pattern, body)
  }
}

fn Lowering.with_zero(edit self, at: Size, operator: syntax.Operator, right: Expr) -> StepId {
  value = @value(right)
  @emit(at, :arithmetic(operator), [@emit(at, :constant(0)), value])
}

fn Lowering.closure(edit self, at: Size, take body: Block) -> StepId {
  captured = body.outer
  @emit(at, :lambda, captured, [body])
}

// A function that's used as a value becomes a closure that calls it.
fn Lowering.function_value(edit self, at: Size, name: Str) -> StepId {
  function = @by_name[name]
  count = @functions[function].parameters.size
  @closure(at, @block(at, count, (edit inner, values) => inner.emit(at, :call(function), values)))
}

// A block that misses unless the condition is `wanted`.
fn Lowering.conditional(edit self, condition: Expr, wanted: Bool, body: Expr) -> Block {
  @block(condition.at, 0, (edit inner, _) => {
    _ = inner.emit(condition.at, :test(not wanted, :try_next_block), [inner.value(condition)])
    inner.value(body)
  })
}

fn Lowering.short_circuit(
  edit self,
  at: Size,
  left: Expr,
  right: Expr,
  settled_by: Bool,
) -> StepId {
  unsettled = @conditional(left, not settled_by, right)
  settled = @block(at, 0, (edit inner, _) => inner.literal(at, :truth(settled_by)))
  @emit(at, :choose, [], [unsettled, settled])
}

fn Lowering.sequence(edit self, statements: [Statement], last: Expr) -> StepId {
  mark = @locals.mark()
  for statement in statements {
    match statement {
      :run(action) => _ = @value(action)
      :bind(pattern, _, value) => @take_apart(pattern, @value(value), :stop_show, pattern.at)
    }
  }

  result = @value(last)
  @locals.leave(mark)
  result
}

fn Lowering.repeat(
  edit self,
  at: Size,
  op: Op,
  take inputs: List<StepId>,
  pattern: Pattern,
  body: Expr,
) -> StepId {
  block = @block(at, 1, (edit inner, values) => {
    inner.take_apart(pattern, values[0], :stop_show, pattern.at)
    inner.value(body)
  })

  @emit(at, op, inputs, [block])
}

// Tests a value against a pattern, and binds the pattern's names. `at` is the whole pattern's
// place.
fn Lowering.take_apart(edit self, pattern: Pattern, value: StepId, miss: Miss, at: Size) {
  match pattern.form {
    :anything => {}
    :name(name) => @locals.bind(name, value)
    :literal(literal) => {
      is_equal = @emit(at, operation(:equal, literal is :text(_)), [value, @literal(at, literal)])
      _ = @emit(at, :test(false, miss), [is_equal])
    }
    :tuple(items) => for index, item in items {
      if item.form is :anything { continue }
      @take_apart(item, @emit(at, :load(:tuple(items.size), index), [value]), miss, at)
    }
    :list(items, rest) => {
      var list = value
      for item in items {
        _ = @emit(at, :test(false, miss), [list])
        if item.form is not :anything {
          @take_apart(item, @emit(at, :load(:cell, 0), [list]), miss, at)
        }

        list = @emit(at, :load(:cell, 1), [list])
      }

      if rest is some(more) {
        @take_apart(more, list, miss, at)
      } else {
        _ = @emit(at, :test(true, miss), [list])
      }
    }
  }
}
