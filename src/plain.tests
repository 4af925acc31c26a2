// The plain interpreter that the box is compared with. It walks the syntax tree, knows nothing of
// regions or registers, and never frees a value. It shares only the parser with the box.
//
// It checks each value's kind as it uses it, and panics at a wrong one. To the box every value is a
// word, so this is what notices if the checker lets a time pass for a number.
import ./parser
import ./source { Mistake }
import ./syntax { Expr, Function, Literal, Operator, Pattern }

type Value =
  | number(Int)
  | time(Int)  // in milliseconds
  | truth(Bool)
  | text(Text)
  | cue(effect: Text, channel: Int, time: Int)
  | list(List<Frozen<Value>>)
  | tuple(List<Frozen<Value>>)
  | function(Size)
  | closure(parameters: List<Text>, body: Expr, scope: Scope)

type Scope = List<(Text, Frozen<Value>)>

// A time, a channel, an effect and the place of the `fire`.
pub type Firing = (Int, Int, Text, Size)

pub type Ending = finished(schedule: List<Firing>) | faulted(Mistake) | unfinished | text_too_long

type Plain {
  functions: Frozen<List<Function>>,
  steps_left: Size?,
  max_text_bytes: Size?,
  fired: List<Firing> = [],
}

data OutOfSteps {}
data TextTooLong {}

// Runs the last show in a well-typed program. A schedule is in order of time.
pub fn ending_of(text: Str, max_steps: Size?, max_text_bytes: Size? = none) -> Ending {
  functions = Frozen.of(parser.parse(text).functions)
  show = functions.value.last_where(each => each.is_show) else panic("there's no show")
  var plain = Plain { functions, steps_left: max_steps, max_text_bytes }
  plain.perform(show.body, []) catch e {
    return match e {
      Mistake(mistake) => :faulted(mistake)
      TextTooLong(_) => :text_too_long
      else => :unfinished
    }
  }

  :finished(plain.fired.sorted_by(firing => firing.0))
}

pub fn schedule_of(text: Str) -> List<(Int, Int, Text)> {
  :finished(schedule) = ending_of(text, none) else panic("the show didn't finish")
  schedule.map(((time, channel, effect, _)) => (time, channel, effect))
}

fn literal_value(literal: Literal) -> Value {
  match literal {
    :number(number) => :number(number)
    :time(time) => :time(time)
    :truth(truth) => :truth(truth)
    :text(text) => :text(text)
  }
}

fn Value.number_in(self) -> Int {
  if self is :number(n) { n } else { panic("not a number") }
}

fn Value.items(self) -> List<Frozen<Value>> {
  if self is :list(items) { items } else { panic("not a list") }
}

fn are_equal(left: Value, right: Value) -> Bool {
  match (left, right) {
    (:number(a), :number(b)) | (:time(a), :time(b)) => a == b
    (:truth(a), :truth(b)) => a == b
    (:text(a), :text(b)) => a == b
    else => panic("these can't be compared")
  }
}

fn matches(pattern: Pattern, value: Value, edit scope: Scope) -> Bool {
  match pattern.form {
    :anything => {}
    :name(name) => scope.push((name, Frozen.of(value)))
    :literal(literal) => return are_equal(value, literal_value(literal))
    :tuple(items) => {
      :tuple(parts) = value else panic("not a tuple")
      if parts.size != items.size { panic("a tuple of another size") }
      return all_match(items, parts, edit scope)
    }
    :list(items, rest) => {
      parts = value.items()
      if parts.size < items.size or not all_match(items, parts, edit scope) { return false }
      others = rest else return parts.size == items.size
      return matches(others, :list(copy parts[items.size..]), edit scope)
    }
  }

  true
}

fn all_match(patterns: [Pattern], values: [Frozen<Value>], edit scope: Scope) -> Bool {
  for index, pattern in patterns {
    if not matches(pattern, values[index].value, edit scope) { return false }
  }

  true
}

fn bound(pattern: Pattern, value: Value, take scope: Scope) -> Scope {
  if not matches(pattern, value, edit scope) {
    fail Mistake { at: pattern.at, message: "no pattern here matches the value" }
  }

  scope
}

// A number or a time, and the power of its unit: 0 for a number and 1 for a time.
fn Value.measured(self) -> (i128, Int) {
  match self {
    :number(number) => (i128(number), 0)
    :time(time) => (i128(time), 1)
    else => panic("not a number or a time")
  }
}

fn calculate(at: Size, operator: Operator, left: Value, right: Value) -> Value {
  if operator is :equal | :unequal {
    return :truth(are_equal(left, right) == (operator is :equal))
  }

  if operator is :add and left is :text(first) and right is :text(second) {
    return :text(first + second)
  }

  ((a, a_power), (b, b_power)) = (left.measured(), right.measured())
  power = match operator {
    :multiply => a_power + b_power
    :divide => a_power - b_power
    else => if a_power == b_power { a_power } else { panic("a time was mixed with a number") }
  }

  if power is not 0 | 1 { panic("the answer would be neither a number nor a time") }
  if b == 0 and operator is :divide | :remainder {
    fail Mistake { at, message: "this divides by zero" }
  }

  exact = match operator {
    :add => a + b
    :subtract => a - b
    :multiply => a * b
    :divide => a / b
    :remainder => a % b
    :less => return :truth(a < b)
    :at_most => return :truth(a <= b)
    :greater => return :truth(a > b)
    :at_least => return :truth(a >= b)
    :equal | :unequal => panic("handled above")
  }

  amount = Int.of(exact) else fail Mistake { at, message: "this number doesn't fit in 64 bits" }
  if power == 0 { :number(amount) } else { :time(amount) }
}

fn Plain.values_of(edit self, exprs: [Expr], scope: Scope) -> List<Frozen<Value>> {
  exprs.map(expr => Frozen.of(@value_of(expr, scope)))
}

fn Plain.holds(edit self, expr: Expr, scope: Scope) -> Bool {
  if @value_of(expr, scope) is :truth(truth) { truth } else { panic("not a Bool") }
}

// Works out an expression that's there only for what it fires.
fn Plain.perform(edit self, expr: Expr, scope: Scope) {
  if @value_of(expr, scope) is not :tuple([]) { panic("a value was thrown away") }
}

fn Plain.value_of(edit self, expr: Expr, scope: Scope) -> Value {
  max_depth 2000

  if @steps_left is some(steps) { @steps_left = Size.of(steps - 1) else fail OutOfSteps {} }
  match expr.form {
    :literal(literal) => return literal_value(literal)
    :name(name) => {
      if scope.last_where(entry => entry.0 == name) is some((_, value)) { return value.value }
      index = @functions.value.find_where(each => each.name == name and not each.is_show)
      return :function(index else panic("an unknown name"))
    }
    :list(items, rest) => {
      first = @values_of(items, scope)
      return :list(if rest is some(more) { first + @value_of(more, scope).items() } else { first })
    }
    :tuple(items) => return :tuple(@values_of(items, scope))
    :cue(a, b, c) => {
      parts = (@value_of(a, scope), @value_of(b, scope), @value_of(c, scope))
      (:text(effect), :number(channel), :time(time)) = parts else panic("not the parts of a cue")
      return :cue(effect, channel, time)
    }
    :field(cue, field) => {
      :cue(effect, channel, time) = @value_of(cue, scope) else panic("not a cue")
      return match field {
        :effect => :text(effect)
        :channel => :number(channel)
        :time => :time(time)
      }
    }
    :fire(cue) => @fire(expr.at, @value_of(cue, scope))
    :negate(a) => return calculate(expr.at, :multiply, :number(-1), @value_of(a, scope))
    :invert(a) => return :truth(not @holds(a, scope))
    :binary(operator, a, b) => {
      answer = calculate(expr.at, operator, @value_of(a, scope), @value_of(b, scope))
      if answer is :text(text) and @max_text_bytes is some(most) and text.size > most {
        fail TextTooLong {}
      }

      return answer
    }
    :both(a, b) => return :truth(@holds(a, scope) and @holds(b, scope))
    :either(a, b) => return :truth(@holds(a, scope) or @holds(b, scope))
    :call(callee, arguments) => return @call(@value_of(callee, scope), @values_of(arguments, scope))
    :lambda(parameters, body) => return :closure(parameters.map(each => each.name), body, scope)
    :block(statements, last) => {
      var inner = scope
      for statement in statements {
        match statement {
          :bind(pattern, _, value) => inner = bound(pattern, @value_of(value, inner), inner)
          :run(action) => @perform(action, inner)
        }
      }

      return @value_of(last, inner)
    }
    :branch(branches, otherwise) => {
      for branch in branches {
        if not @holds(branch.condition, scope) { continue }
        if otherwise is not none { return @value_of(branch.body, scope) }
        @perform(branch.body, scope)
        break
      }

      if otherwise is some(body) { return @value_of(body, scope) }
    }
    :choice(subject, arms) => {
      value = @value_of(subject, scope)
      for arm in arms {
        var inner = scope
        if matches(arm.pattern, value, edit inner) { return @value_of(arm.body, inner) }
      }

      fail Mistake { at: expr.at, message: "no pattern here matches the value" }
    }
    :count(pattern, from, to, body) => {
      (start, end) = (@value_of(from, scope).number_in(), @value_of(to, scope).number_in())
      if end < start {
        fail Mistake {
          at: expr.at,
          message: "this range ends below its start, and ranges only count up",
        }
      }

      for n in start..end { @perform(body, bound(pattern, :number(n), scope)) }
    }
    :walk(pattern, items, body) => {
      for item in @value_of(items, scope).items() {
        @perform(body, bound(pattern, item.value, scope))
      }
    }
  }

  :tuple([])
}

fn named(names: [Text], arguments: [Frozen<Value>]) -> Scope {
  if names.size != arguments.size { panic("the wrong number of arguments") }
  List.filled_by(names.size, index => (names[index], arguments[index]))
}

fn Plain.call(edit self, callee: Value, arguments: List<Frozen<Value>>) -> Value {
  functions = copy @functions
  match callee {
    :function(index) => {
      function = functions.value[index]
      @value_of(function.body, named(function.parameters.map(each => each.name), arguments))
    }
    :closure(names, body, scope) => @value_of(body, scope + named(names, arguments))
    else => panic("not a function")
  }
}

fn Plain.fire(edit self, at: Size, cue: Value) {
  :cue(effect, channel, time) = cue else panic("not a cue")
  if time < 0 {
    fail Mistake { at, message: "this fires a cue before the show starts" }
  }

  if channel < 0 {
    fail Mistake { at, message: "this fires a cue on a channel below 0" }
  }

  @fired.push((time, channel, effect, at))
}

test "the plain interpreter sorts cues by time, and keeps the order of a tie" {
  text = `
    fn twice(f: fn(Int) -> Int, n: Int) -> Int { f(f(n)) }
    show s {
      let step = 3
      for (n, [name, .._]) in [(1, ["a"]), (2, ["b", "c"])] {
        fire name on twice(fn(m) { m * step }, n) at 1s
      }
      for i in 0..2 { fire match i { 0 => "x", _ => "y" } on 0 at 1.5s - i * 1s }
    }
    `
  expect schedule_of(text) == [(500, 0, "y"), (1000, 9, "a"), (1000, 18, "b"), (1500, 0, "x")]
}

test "the plain interpreter gives up on a show that never ends" {
  expect ending_of(`fn f() { f() } show s { f() }`, each(100, 1_000_000)) == :unfinished
  expect ending_of(`show s { for _ in 0..1000000000000 {} }`, 100) == :unfinished
}
