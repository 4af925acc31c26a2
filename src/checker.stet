// Checks a program's names and types. Each function declares its own type, so it's checked alone,
// and the types inside it are inferred. Later passes rely on a program having passed.
import ./scope { Scope }
import ./source { Mistake }
import ./syntax {
  Arm, Expr, Function, Literal, Operator, Parameter, Pattern, Program, Statement, Type,
}
import ./types { Shape, TypeId, Types }

// The places of the operators whose operands are texts.
pub type TextOperators = Set<Size>

// An operator that can't be checked yet, since its operands' one type isn't known. A minus sign has
// no `operator`.
data Postponed { at: Size, operator: Operator?, operand: TypeId }

// A function or a closure that's being checked, with a tuple of its parameters' types, and the
// operators that are to be checked at its end.
data Body { parameters: TypeId, postponed: List<Postponed> = [] }

type Checker {
  functions: [Function],
  by_name: Map<Text, Size>,
  types: Types = Types.new(),
  locals: Scope<TypeId> = Scope.new(),
  type_variables: Map<Text, TypeId> = Map(),  // those in the current function's signature
  latest: Size = 0,                           // the place of the expression that was last entered
  bodies: List<Body> = [],                    // those around that expression, outermost first
  text_operators: TextOperators = Set(),
}

// What a type variable's name stands for: a type that the function mustn't look into, a type that
// this call is free to choose, or one of the current function's variables.
type Reading = in_signature | in_call | in_body

pub fn check(program: Program) -> TextOperators {
  var checker = Checker { functions: program.functions, by_name: Map() }
  for index, function in program.functions {
    if checker.by_name.has(function.name) {
      fail Mistake { at: function.at, message: "`{function.name}` is defined twice" }
    }

    checker.by_name[function.name] = index
  }

  for function in program.functions {
    checker.check_function(function) catch TooDeep(_) {
      fail Mistake { at: checker.latest, message: "this is nested too deeply" }
    }
  }

  checker.text_operators
}

fn Checker.check_function(edit self, function: Function) {
  @types = Types.new()
  var variables = Map<Text, TypeId>()
  signature = @signature(function, :in_signature, edit variables)
  @type_variables = variables
  @check_body(function.parameters, function.body, @types.parts(signature))
}

fn Checker.check_body(edit self, parameters: [Parameter], body: Expr, parts: [TypeId]) {
  mark = @locals.mark()
  for index, parameter in parameters {
    if parameter.name != "_" { @bind(parameter.at, parameter.name, parts[index], mark) }
  }

  @bodies.push(Body { parameters: @types.make(:tuple, copy parts[..parameters.size]) })
  @check(body, parts[parameters.size])
  @end_body()
  @locals.leave(mark)
}

fn Checker.postpone(edit self, at: Size, operator: Operator?, operand: TypeId) {
  @bodies[@bodies.size - 1].postponed.push(Postponed { at, operator, operand })
}

// Checks the operators that were postponed. An operand whose type still isn't known is an Int,
// unless an outer closure's parameters share that type, and so the rest of that closure has a say.
fn Checker.end_body(edit self) {
  ended = @bodies.pop() else panic("bodies nest")
  for each in ended.postponed {
    if @types.shape(each.operand) is :unknown {
      outer = @bodies.map(body => body.parameters)
      if @types.find_containing(outer, each.operand) is some(owner) {
        @bodies[owner].postponed.push(each)
        continue
      }

      @agree(each.at, each.operand, @types.make(:int))
    }

    match each.operator {
      some(operator) => _ = @check_operator(each.at, operator, each.operand, each.operand)
      none => @check_sign(each.at, each.operand)
    }
  }
}

fn Checker.bind(edit self, at: Size, name: Str, meaning: TypeId, mark: Size) {
  if @locals.has_since(mark, name) { fail Mistake { at, message: "`{name}` is named twice" } }
  @locals.bind(name, meaning)
}

table built_in(name: Str) -> Shape? {
  "Int"  => :int
  "Time" => :time
  "Bool" => :bool
  "Text" => :text
  "Cue"  => :cue
  else   => none
}

fn Checker.signature(
  edit self,
  function: Function,
  reading: Reading,
  edit variables: Map<Text, TypeId>,
) -> TypeId {
  parts = function.signature().map(part => @read_type(part, reading, edit variables))
  @types.make(:function, parts)
}

fn Checker.read_type(
  edit self,
  written: Type,
  reading: Reading,
  edit variables: Map<Text, TypeId>,
) -> TypeId {
  match written {
    :named(at, name) => {
      if built_in(name) is some(shape) { return @types.make(shape) }
      if variables.get(name) is some(known) { return known }
      if reading is :in_body or not syntax.is_type_variable(name) {
        fail Mistake { at, message: "there's no type named `{name}`" }
      }

      variable = @types.make(if reading is :in_call { :unknown } else { :variable(name) })
      variables[name] = variable
      variable
    }
    :list(item) => @types.make(:list, [@read_type(item, reading, edit variables)])
    :tuple(parts) =>
      @types.make(:tuple, parts.map(part => @read_type(part, reading, edit variables)))
    :function(parameters, result) => {
      parts = (parameters + [result]).map(part => @read_type(part, reading, edit variables))
      @types.make(:function, parts)
    }
  }
}

fn Checker.declared_or_unknown(edit self, declared: Type?) -> TypeId {
  written = declared else return @types.make(:unknown)
  var variables = copy @type_variables
  @read_type(written, :in_body, edit variables)
}

fn Checker.agree(edit self, at: Size, expected: TypeId, found: TypeId) {
  match @types.unify(expected, found) {
    :same => {}
    :circular => fail Mistake { at, message: "this would need a type that contains itself" }
    :different => {
      (wanted, got) = (@types.text(expected), @types.text(found))
      is_unfired = wanted == "()" and got == "Cue"
      hint = if is_unfired { "; write `fire` before a cue to fire it" } else { "" }
      fail Mistake { at, message: "expected {wanted}, but found {got}{hint}" }
    }
  }
}

// Requires the expected type to have this shape, and returns its parts.
fn Checker.take_apart(
  edit self,
  at: Size,
  expected: TypeId,
  shape: Shape,
  count: Size,
) -> List<TypeId> {
  parts = List.filled_by(count, _ => @types.make(:unknown))
  @agree(at, expected, @types.make(shape, parts))
  parts
}

fn Checker.literal(edit self, literal: Literal) -> TypeId {
  @types.make(match literal {
    :number(_) => :int
    :time(_) => :time
    :truth(_) => :bool
    :text(_) => :text
  })
}

fn Checker.infer(edit self, expr: Expr) -> TypeId {
  found = @types.make(:unknown)
  @check(expr, found)
  found
}

fn Checker.check_is(edit self, expr: Expr, shape: Shape) -> TypeId {
  expected = @types.make(shape)
  @check(expr, expected)
  expected
}

// The expected type is passed down, so that a mistake is reported at the innermost expression, and
// a lambda knows its parameters' types before its body is checked.
fn Checker.check(edit self, expr: Expr, expected: TypeId) {
  max_depth syntax.max_nesting

  @latest = expr.at
  found = match expr.form {
    :literal(literal) => @literal(literal)
    :name(name) => @look_up(expr.at, name)
    :list(items, rest) => {
      item_type = @take_apart(expr.at, expected, :list, 1)[0]
      for item in items { @check(item, item_type) }
      if rest is some(more) { @check(more, expected) }
      return
    }
    :tuple(items) => {
      parts = @take_apart(expr.at, expected, :tuple, items.size)
      for index, item in items { @check(item, parts[index]) }
      return
    }
    :cue(effect, channel, time) => {
      _ = (@check_is(effect, :text), @check_is(channel, :int), @check_is(time, :time))
      @types.make(:cue)
    }
    :field(cue, field) => {
      _ = @check_is(cue, :cue)
      @types.make(match field {
        :effect => :text
        :channel => :int
        :time => :time
      })
    }
    :fire(cue) => {
      _ = @check_is(cue, :cue)
      @types.make(:tuple)
    }
    :negate(operand) => @negate(operand)
    :invert(operand) => @check_is(operand, :bool)
    :binary(operator, left, right) => @binary(expr.at, operator, left, right)
    :both(left, right) | :either(left, right) => {
      _ = @check_is(left, :bool)
      @check_is(right, :bool)
    }
    :call(callee, arguments) => @call(callee, arguments)
    :lambda(parameters, body) => {
      parts = @take_apart(expr.at, expected, :function, parameters.size + 1)
      for index, each in parameters {
        @agree(each.at, parts[index], @declared_or_unknown(each.declared))
      }

      return @check_body(parameters, body, parts)
    }
    :block(statements, last) => return @check_block(statements, last, expected)
    :branch(branches, otherwise) => {
      if otherwise is none and @types.unify(expected, @types.make(:tuple)) is not :same {
        fail Mistake { at: expr.at, message: "this `if` needs an `else` to give a value" }
      }

      for branch in branches {
        _ = @check_is(branch.condition, :bool)
        @check(branch.body, expected)
      }

      if otherwise is some(body) { @check(body, expected) }
      return
    }
    :choice(subject, arms) => return @check_arms(arms, @infer(subject), expected)
    :count(pattern, from, to, body) => {
      _ = @check_is(from, :int)
      @loop_body(pattern, @check_is(to, :int), body)
    }
    :walk(pattern, items, body) => {
      item_type = @types.make(:unknown)
      @check(items, @types.make(:list, [item_type]))
      @loop_body(pattern, item_type, body)
    }
  }

  @agree(expr.at, expected, found)
}

fn Checker.look_up(edit self, at: Size, name: Str) -> TypeId {
  if @locals.find(name) is some(local) { return local }
  index = @by_name.get(name) else fail Mistake { at, message: "nothing is named `{name}`" }
  function = @functions[index]
  if function.is_show {
    fail Mistake { at, message: "`{name}` is a show, which can't be called" }
  }

  var variables = Map<Text, TypeId>()
  @signature(function, :in_call, edit variables)
}

fn Checker.call(edit self, callee: Expr, arguments: [Expr]) -> TypeId {
  callee_type = @infer(callee)
  if @types.shape(callee_type) is :unknown {
    _ = @take_apart(callee.at, callee_type, :function, arguments.size + 1)
  }

  if @types.shape(callee_type) is not :function {
    fail Mistake {
      at: callee.at,
      message: "expected a function, but found {@types.text(callee_type)}",
    }
  }

  parts = @types.parts(callee_type)
  if parts.size != arguments.size + 1 {
    wanted = (parts.size - 1).with_noun("argument", "arguments")
    fail Mistake { at: callee.at, message: "this takes {wanted}, but is given {arguments.size}" }
  }

  for index, argument in arguments { @check(argument, parts[index]) }
  parts[arguments.size]
}

fn Checker.negate(edit self, operand: Expr) -> TypeId {
  found = @infer(operand)
  if @types.shape(found) is :unknown {
    @postpone(operand.at, none, found)
  } else {
    @check_sign(operand.at, found)
  }

  found
}

fn Checker.check_sign(self, at: Size, operand: TypeId) {
  if @types.shape(operand) is not :int | :time {
    fail Mistake { at, message: "`-` doesn't work on {@types.text(operand)}" }
  }
}

// The type that an operator gives, if it works on these operands.
table result_of(operator: Operator, left: Shape, right: Shape) -> Shape? {
  :equal or :unequal              | :bool            | :bool => :bool
  :equal or :unequal              | :text            | :text => :bool
  :equal or :unequal              | :int             | :int  => :bool
  :equal or :unequal              | :time            | :time => :bool
  :less or :at_most or :greater or :at_least | :int  | :int  => :bool
  :less or :at_most or :greater or :at_least | :time | :time => :bool
  _                               | :int             | :int  => :int
  :add or :subtract or :remainder | :time            | :time => :time
  :add                            | :text            | :text => :text
  :multiply                       | :int             | :time => :time
  :multiply or :divide            | :time            | :int  => :time
  :divide                         | :time            | :time => :int
  _                               | _                | _     => none
}

fn Checker.binary(edit self, at: Size, operator: Operator, left: Expr, right: Expr) -> TypeId {
  (a, b) = (@infer(left), @infer(right))

  // An operand whose type isn't known yet is like the other, where it has to be, or else an Int.
  for (operand, other) in [(a, b), (b, a)] {
    if @types.shape(operand) is not :unknown { continue }
    @agree(at, operand, if operator is :multiply | :divide { @types.make(:int) } else { other })
  }

  if @types.shape(a) is not :unknown { return @check_operator(at, operator, a, b) }
  @postpone(at, operator, a)
  if operator is :add | :subtract | :remainder { a } else { @types.make(:bool) }
}

// Returns the type of the result.
fn Checker.check_operator(edit self, at: Size, operator: Operator, a: TypeId, b: TypeId) -> TypeId {
  if @types.shape(a) is :text { @text_operators.add(at) }
  @types.make(result_of(operator, @types.shape(a), @types.shape(b)) else {
    operands = "{@types.text(a)} and {@types.text(b)}"
    fail Mistake { at, message: "`{operator.spelling}` doesn't work on {operands}" }
  })
}

fn Checker.check_block(edit self, statements: [Statement], last: Expr, expected: TypeId) {
  mark = @locals.mark()
  for statement in statements {
    match statement {
      :run(action) => _ = @check_is(action, :tuple)
      :bind(pattern, declared, value) => {
        value_type = @declared_or_unknown(declared)
        @check(value, value_type)
        @check_pattern(pattern, value_type, @locals.mark())
      }
    }
  }

  @check(last, expected)
  @locals.leave(mark)
}

fn Checker.check_arms(edit self, arms: [Arm], subject: TypeId, expected: TypeId) {
  for index, arm in arms {
    @require_new_names(arm.pattern)
    if index < arms.size - 1 and is_catch_all(arm.pattern) {
      fail Mistake {
        at: arm.pattern.at,
        message: "this pattern matches everything, so the arms after it are never tried",
      }
    }

    @check_under(arm.pattern, subject, arm.body, expected)
  }
}

// In an arm, a name that already has a value would read as a comparison with that value.
fn Checker.require_new_names(self, pattern: Pattern) {
  match pattern.form {
    :anything | :literal(_) => {}
    :name(name) => if @locals.find(name) is not none {
      reason = "a name in a pattern matches everything; `==` compares values"
      fail Mistake { at: pattern.at, message: "`{name}` already has a value, but {reason}" }
    }
    :list(items, rest) => {
      for item in items { @require_new_names(item) }
      if rest is some(more) and more.form is not :name(_) { @require_new_names(more) }
    }
    :tuple(items) => for item in items { @require_new_names(item) }
  }
}

fn is_catch_all(pattern: Pattern) -> Bool {
  match pattern.form {
    :anything | :name(_) => true
    :tuple(items) => items.all(item => is_catch_all(item))
    :literal(_) | :list(_, _) => false
  }
}

fn Checker.loop_body(edit self, pattern: Pattern, item_type: TypeId, body: Expr) -> TypeId {
  nothing = @types.make(:tuple)
  @check_under(pattern, item_type, body, nothing)
  nothing
}

// Checks a body that can use a pattern's names.
fn Checker.check_under(edit self, pattern: Pattern, subject: TypeId, body: Expr, expected: TypeId) {
  mark = @locals.mark()
  @check_pattern(pattern, subject, mark)
  @check(body, expected)
  @locals.leave(mark)
}

fn Checker.check_pattern(edit self, pattern: Pattern, subject: TypeId, mark: Size) {
  match pattern.form {
    :anything => {}
    :name(name) => @bind(pattern.at, name, subject, mark)
    :literal(literal) => @agree(pattern.at, subject, @literal(literal))
    :list(items, rest) => {
      item_type = @take_apart(pattern.at, subject, :list, 1)[0]
      for item in items { @check_pattern(item, item_type, mark) }
      if rest is some(more) { @check_pattern(more, subject, mark) }
    }
    :tuple(items) => {
      parts = @take_apart(pattern.at, subject, :tuple, items.size)
      for index, item in items { @check_pattern(item, parts[index], mark) }
    }
  }
}
