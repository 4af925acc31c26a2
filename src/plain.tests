// The plain interpreter that the box is compared with. It walks the syntax tree, knows nothing of
// types, regions or registers, and never frees a value. It shares only the parser with the box.
import ./parser
import ./source { Mistake }
import ./syntax { Expr, Function, Literal, Operator, Pattern }

type Value =
  | number(Int)  // A time is a number of milliseconds.
  | truth(Bool)
  | text(Text)
  | group(List<Frozen<Value>>)  // a list, a tuple or a cue
  | function(Size)
  | closure(parameters: List<Text>, body: Expr, scope: Scope)

type Scope = List<(Text, Frozen<Value>)>

// A time, a channel and an effect.
pub type Firing = (Int, Int, Text)

type Plain { functions: Frozen<List<Function>>, fired: List<Firing> = [] }

// Runs the last show in a well-typed program, and returns its cues in order of time.
pub fn schedule_of(text: Str) -> List<Firing> {
  functions = Frozen.of(parser.parse(text).functions)
  show = functions.value.last_where(each => each.is_show) else panic("there's no show")
  var plain = Plain { functions }
  _ = plain.value_of(show.body, [])
  plain.fired.sorted_by(firing => firing.0)
}

fn literal_value(literal: Literal) -> Value {
  match literal {
    :number(number) | :time(number) => :number(number)
    :truth(truth) => :truth(truth)
    :text(text) => :text(text)
  }
}

fn Value.number_in(self) -> Int {
  if self is :number(n) { n } else { panic("not a number") }
}

fn Value.parts(self) -> List<Frozen<Value>> {
  if self is :group(parts) { parts } else { panic("not a group") }
}

fn matches(pattern: Pattern, value: Value, edit scope: Scope) -> Bool {
  match pattern.form {
    :anything => {}
    :name(name) => scope.push((name, Frozen.of(value)))
    :literal(literal) => return value == literal_value(literal)
    :tuple(items) => return all_match(items, value.parts(), edit scope)
    :list(items, rest) => {
      parts = value.parts()
      if parts.size < items.size or not all_match(items, parts, edit scope) { return false }
      others = rest else return parts.size == items.size
      return matches(others, :group(copy parts[items.size..]), edit scope)
    }
  }

  true
}

fn all_match(patterns: [Pattern], values: [Frozen<Value>], edit scope: Scope) -> Bool {
  for index, pattern in patterns {
    if not matches(pattern, values[index].value, edit scope) { return false }
  }

  true
}

fn bound(pattern: Pattern, value: Value, take scope: Scope) -> Scope {
  if not matches(pattern, value, edit scope) {
    fail Mistake { at: pattern.at, message: "no pattern here matches the value" }
  }

  scope
}

fn calculate(at: Size, operator: Operator, left: Value, right: Value) -> Value {
  if operator is :equal | :unequal { return :truth((left == right) == (operator is :equal)) }
  (a, b) = (i128(left.number_in()), i128(right.number_in()))
  if b == 0 and operator is :divide | :remainder {
    fail Mistake { at, message: "this divides by zero" }
  }

  exact = match operator {
    :add => a + b
    :subtract => a - b
    :multiply => a * b
    :divide => a / b
    :remainder => a % b
    :less => return :truth(a < b)
    :at_most => return :truth(a <= b)
    :greater => return :truth(a > b)
    :at_least => return :truth(a >= b)
    :equal | :unequal => panic("handled above")
  }

  :number(Int.of(exact) else fail Mistake { at, message: "this number doesn't fit in 64 bits" })
}

fn Plain.values_of(edit self, exprs: [Expr], scope: Scope) -> List<Frozen<Value>> {
  exprs.map(expr => Frozen.of(@value_of(expr, scope)))
}

fn Plain.holds(edit self, expr: Expr, scope: Scope) -> Bool {
  @value_of(expr, scope) == :truth(true)
}

fn Plain.value_of(edit self, expr: Expr, scope: Scope) -> Value {
  match expr.form {
    :literal(literal) => return literal_value(literal)
    :name(name) => {
      if scope.last_where(entry => entry.0 == name) is some((_, value)) { return value.value }
      index = @functions.value.find_where(each => each.name == name and not each.is_show)
      return :function(index else panic("an unknown name"))
    }
    :list(items, rest) => {
      first = @values_of(items, scope)
      return :group(if rest is some(more) { first + @value_of(more, scope).parts() } else { first })
    }
    :tuple(items) => return :group(@values_of(items, scope))
    :cue(effect, channel, time) => return :group(@values_of([effect, channel, time], scope))
    :field(cue, field) => return @value_of(cue, scope).parts()[Int(field)].value
    :fire(cue) => @fire(expr.at, @value_of(cue, scope))
    :negate(a) => return calculate(expr.at, :subtract, :number(0), @value_of(a, scope))
    :invert(a) => return :truth(not @holds(a, scope))
    :binary(operator, a, b) => {
      return calculate(expr.at, operator, @value_of(a, scope), @value_of(b, scope))
    }
    :both(a, b) => return :truth(@holds(a, scope) and @holds(b, scope))
    :either(a, b) => return :truth(@holds(a, scope) or @holds(b, scope))
    :call(callee, arguments) => return @call(@value_of(callee, scope), @values_of(arguments, scope))
    :lambda(parameters, body) => return :closure(parameters.map(each => each.name), body, scope)
    :block(statements, last) => {
      var inner = scope
      for statement in statements {
        match statement {
          :bind(pattern, _, value) => inner = bound(pattern, @value_of(value, inner), inner)
          :run(action) => _ = @value_of(action, inner)
        }
      }

      return @value_of(last, inner)
    }
    :branch(branches, otherwise) => {
      for branch in branches {
        if @holds(branch.condition, scope) { return @value_of(branch.body, scope) }
      }

      if otherwise is some(body) { return @value_of(body, scope) }
    }
    :choice(subject, arms) => {
      value = @value_of(subject, scope)
      for arm in arms {
        var inner = scope
        if matches(arm.pattern, value, edit inner) { return @value_of(arm.body, inner) }
      }

      fail Mistake { at: expr.at, message: "no pattern here matches the value" }
    }
    :count(pattern, from, to, body) => {
      for n in @value_of(from, scope).number_in()..@value_of(to, scope).number_in() {
        _ = @value_of(body, bound(pattern, :number(n), scope))
      }
    }
    :walk(pattern, items, body) => {
      for item in @value_of(items, scope).parts() {
        _ = @value_of(body, bound(pattern, item.value, scope))
      }
    }
  }

  :group([])
}

fn Plain.call(edit self, callee: Value, arguments: List<Frozen<Value>>) -> Value {
  functions = copy @functions
  match callee {
    :function(index) => {
      function = functions.value[index]
      scope = List.filled_by(arguments.size, i => (function.parameters[i].name, arguments[i]))
      @value_of(function.body, scope)
    }
    :closure(names, body, scope) => {
      @value_of(body, scope + List.filled_by(arguments.size, i => (names[i], arguments[i])))
    }
    else => panic("not a function")
  }
}

fn Plain.fire(edit self, at: Size, cue: Value) {
  parts = cue.parts()
  :text(effect) = parts[0].value else panic("not a cue")
  (channel, time) = (parts[1].number_in(), parts[2].number_in())
  if time < 0 {
    fail Mistake { at, message: "this fires a cue before the show starts" }
  }

  if channel < 0 {
    fail Mistake { at, message: "this fires a cue on a channel below 0" }
  }

  @fired.push((time, channel, effect))
}

test "the plain interpreter sorts cues by time, and keeps the order of a tie" {
  text = `
    fn twice(f: fn(Int) -> Int, n: Int) -> Int { f(f(n)) }
    show s {
      let step = 3
      for (n, [name, .._]) in [(1, ["a"]), (2, ["b", "c"])] {
        fire name on twice(fn(m) { m * step }, n) at 1s
      }
      for i in 0..2 { fire match i { 0 => "x", _ => "y" } on 0 at 1.5s - i * 1s }
    }
    `
  expect schedule_of(text) == [(500, 0, "y"), (1000, 9, "a"), (1000, 18, "b"), (1500, 0, "x")]
}
