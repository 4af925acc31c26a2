// Writes random programs. They use all of the language, and are dense in what's hard for region
// inference: closures that escape, values that meet in branches, generic functions and recursion.
//
// An ordinary program is well typed and always ends. No Int or Time that it keeps is negative or
// large, so it never faults. The other varieties may be refused, fault or outgrow any box.
//
// Tests in compiler.tests and box/machine.tests pin seeds for rare programs. After a change to
// what's drawn here, or in what order, they may need new ones.
import random
import ./lexer { Mark }

type Shape =
  | int
  | time
  | bool
  | text
  | cue
  | variable
  | list(Shape)
  | tuple(List<Shape>)
  | function(List<Shape>, Shape)

fn written_all(shapes: [Shape]) -> Text { shapes.map(shape => shape.written()).join(", ") }

fn Shape.written(self) -> Text {
  match self {
    :int => "Int"
    :time => "Time"
    :bool => "Bool"
    :text => "Text"
    :cue => "Cue"
    :variable => "a"
    :list(item) => "[{item.written()}]"
    :tuple(parts) => "({written_all(parts)})"
    :function(from, to) => "(fn({written_all(from)}) -> {to.written()})"
  }
}

fn Shape.given(self, argument: Shape) -> Shape {
  match self {
    :int | :time | :bool | :text | :cue => self
    :variable => argument
    :list(item) => :list(item.given(argument))
    :tuple(parts) => :tuple(parts.map(part => part.given(argument)))
    :function(from, to) => :function(from.map(part => part.given(argument)), to.given(argument))
  }
}

type Pattern =
  | anything
  | name(Text)
  | literal(Text)
  | tuple(List<Pattern>)
  | list(List<Pattern>)
  | rest(Pattern)      // This can only be a list's last item.
  | at_fault(Pattern)  // It's written after a tab, so that a test can find it.

fn Pattern.written(self) -> Text {
  match self {
    :anything => "_"
    :name(word) | :literal(word) => word
    :tuple(parts) => "({parts.map(part => part.written()).join(", ")})"
    :list(items) => "[{items.map(item => item.written()).join(", ")}]"
    :rest(inner) => "..{inner.written()}"
    :at_fault(inner) => "\t{inner.written()}"
  }
}

// This is what the checker is held against, so it shares nothing with the checker's own rule.
fn Pattern.is_catch_all(self) -> Bool {
  match self {
    :anything | :name(_) => true
    :literal(_) | :list(_) | :rest(_) => false
    :tuple(parts) => parts.all(part => part.is_catch_all())
    :at_fault(inner) => inner.is_catch_all()
  }
}

const library = `
  fn map(xs: [a], f: fn(a) -> b) -> [b] {
    match xs { [] => [], [x, ..rest] => [f(x), ..map(rest, f)] }
  }
  fn join(a: [t], b: [t]) -> [t] { match a { [] => b, [x, ..rest] => [x, ..join(rest, b)] } }
  fn chain(f: fn(a) -> b, g: fn(b) -> c) -> fn(a) -> c { fn(x) { g(f(x)) } }
  fn always(x: a) -> fn(b) -> a { fn(_) { x } }
  fn same(x: a) -> a { x }
  fn larger(a: Int, b: Int) -> Int { if a > b { a } else { b } }
  `

// Every function also takes `fuel`, which falls with each call, and `any`, a value of its type
// variable.
data Signature { first: Shape, second: Shape, result: Shape }

// An arm that has to be refused: one with a name that already has a value, or one before the last
// that has only names, `_` and tuples.
pub type BadArm = reused_name | catch_all

pub type Variety =
  | ordinary
  // The seed's ordinary program, with each name written as a join of its parts.
  | split_names
  // It's dense in texts, and joins any of them, so a text may grow huge.
  | joins
  // It leaves most types to be inferred. The checker may refuse it, by taking an operand for an Int
  // where only a later call says otherwise.
  | inferred_types
  // Its ranges may end below their starts, which is its only fault.
  | any_ranges
  // It may have bad arms of one kind. Each name or pattern at fault comes after a tab.
  | bad_arms(BadArm)
  // One value, which comes after a tab, has a type that's only close to the right one. The program
  // may still be well typed, as when the value is `[]`.
  | slip(value_index: Size)

type Generator {
  rng: random.Rng,
  variety: Variety,
  has_few_types: Bool,  // With fewer types, more values meet, and so share regions.
  signatures: List<Signature> = [],
  locals: List<(Text, Shape)> = [],  // including those that are hidden
  names: Int = 0,
  is_generic: Bool = true,
  may_call: Bool = false,
  values_made: Size = 0,
}

fn Generator.new(seed: u64, variety: Variety) -> Generator {
  Generator { rng: random.new(seed), variety, has_few_types: seed % 2 == 0 }
}

pub fn program(seed: u64, variety: Variety = :ordinary) -> Text {
  var generator = Generator.new(seed, variety)
  write(edit generator)
}

// Picks one of the values in a seed's program to have the wrong type.
pub fn random_slip(seed: u64) -> Variety {
  var counter = Generator.new(seed, :ordinary)
  _ = write(edit counter)
  :slip(counter.rng.below(counter.values_made))
}

// A loop that's written as a last call, which is passed nothing that the loop made. Each round
// makes values, and any of its branches may use them. Every round but the last does the same.
pub fn loop_program(seed: u64, rounds: Size, variety: Variety = :ordinary) -> Text {
  var generator = Generator { ..Generator.new(seed, variety), locals: [("any", :variable)] }
  last_call = generator.branches_to("if left > 0 \{ go(left - 1, any, []) }", 3)
  """
    {library}
    fn go(left: Int, any: a, nothing: [Cue]) \{ for cue in nothing \{ fire cue }; {last_call} }
    show s \{ go({rounds}, 0, []) }
    """
}

// Statements and then branches, of which the one that's taken ends with `goal`.
fn Generator.branches_to(edit self, goal: Str, depth: Int) -> Text {
  if depth == 0 { return goal }
  statements = "{@statement(2)}; {@statement(2)}"
  (mark, taken) = (@locals.size, @rng.below(3))
  bodies = List.filled_by(3, index => {
    if index != taken { return @body(mark, 2) }
    body = "\{ {@branches_to(goal, depth - 1)} }"
    @locals.truncate(mark)
    body
  })

  if @rng.chance(0.5) {
    "{statements}; if {taken} == 0 {bodies[0]} else if {taken} == 1 {bodies[1]} else {bodies[2]}"
  } else {
    arms = List.filled_by(3, index => "[{index}] => {bodies[index]}")
    "{statements}; match [{taken}] \{ {arms.join(", ")} }"
  }
}

fn write(edit generator: Generator) -> Text {
  var text = "{library}\n"
  for _ in 0..3 {
    (first, second, result) = (generator.shape(2), generator.shape(2), generator.shape(2))
    generator.signatures.push(Signature { first, second, result })
  }

  for index, each in copy generator.signatures {
    generator.locals = [("any", :variable), ("x", each.first), ("y", each.second)]
    generator.may_call = false
    last = generator.value(each.result, 2)
    generator.may_call = true
    text.add(
      "fn f{index}(fuel: Int, any: a, x: {each.first.written()}, y: {each.second.written()})"
    )
    text.add(" -> {each.result.written()} \{\n  if fuel == 0 \{ {last} }")
    text.add(" else \{ {generator.value(each.result, 4)} }\n}\n")
  }

  generator.locals = []
  generator.is_generic = false
  text.add("show s \{\n  let fuel = 3\n")
  for _ in 0..5 { text.add("  {generator.statement(3)}\n") }
  for (name, shape) in generator.visible() { text.add("  {generator.inspect(name, shape)}\n") }
  text + "}\n"
}

fn Generator.shape(edit self, depth: Int) -> Shape {
  if @variety is :joins and @rng.chance(0.25) { return :text }
  if not @has_few_types and @rng.chance(0.25) {
    scalars: List<Shape> = [:time, :bool, :text, :tuple([])]
    return scalars[@rng.below(scalars.size)]
  }

  match @rng.below(if depth == 0 { 4 } else { 10 }) {
    0 => :int
    1 if @is_generic => :variable
    1..=3 => :cue
    4 | 5 => :list(@shape(depth - 1))
    6 => :tuple(@shapes(@rng.between(2, 3), depth - 1))
    else => {
      count = if @has_few_types or @rng.chance(0.3) { 1 } else { @rng.below(4) }
      :function(@shapes(count, depth - 1), @shape(depth - 1))
    }
  }
}

fn Generator.shapes(edit self, count: Size, depth: Int) -> List<Shape> {
  List.filled_by(count, _ => @shape(depth))
}

// A type that differs from this one in one place.
fn Generator.near(edit self, shape: Shape) -> Shape {
  match shape {
    :int => if @rng.chance(0.5) { :time } else { :bool }
    :time | :bool | :text => :int
    :cue => if @is_generic and @rng.chance(0.5) { :variable } else { :tuple([:text, :int, :time]) }
    :variable | :tuple([]) => :cue
    :list(item) => if @rng.chance(0.7) { :list(@near(item)) } else { :tuple([item, shape]) }
    :tuple(parts) => :tuple(@near_all(parts, fewest: 2))
    :function(from, to) if @rng.chance(0.6) => :function(@near_all(from, fewest: 0), to)
    :function(from, to) => :function(from, @near(to))
  }
}

fn Generator.near_all(edit self, take shapes: List<Shape>, fewest: Size) -> List<Shape> {
  index = @rng.below(shapes.size + 1)
  if index == shapes.size { return shapes + [@shape(0)] }
  if shapes.size > fewest and @rng.chance(0.5) { return copy shapes[..shapes.size - 1] }
  shapes[index] = @near(shapes[index])
  shapes
}

fn Generator.one_of(edit self, words: Str) -> Text {
  choices = words.words().list()
  choices[@rng.below(choices.size)]
}

fn Generator.has_local(self, name: Str, since: Size = 0) -> Bool {
  @locals[since..].any(local => local.0 == name)
}

fn Generator.visible(self) -> List<(Text, Shape)> {
  var found = List<(Text, Shape)>()
  for index, local in @locals {
    if not @has_local(local.0, since: index + 1) { found.push(local) }
  }

  found
}

// Names a value, at times hiding an older name or the function `same`. The names since `mark` are
// in the same pattern, so they have to differ.
fn Generator.bind(edit self, shape: Shape, mark: Size) -> Text {
  @names += 1
  var name = "v{@names}"
  if @rng.chance(0.15) {
    older = if @rng.chance(0.2) { "same" } else { @rng.choice(@locals)?.0 else "same" }
    if older != "any" and not @has_local(older, since: mark) { name = older }
  }

  @locals.push((name, shape))
  name
}

// A pattern, whose names come into scope. Unless it `may_miss`, it matches every value.
fn Generator.pattern(edit self, shape: Shape, mark: Size, may_miss: Bool) -> Pattern {
  if @rng.chance(0.1) { return :anything }
  if @rng.chance(0.25) { return :name(@bind(shape, mark)) }
  match shape {
    :tuple(parts) => :tuple(parts.map(part => @pattern(part, mark, may_miss)))
    :list(item) if may_miss => {
      var items = List.filled_by(@rng.below(3), _ => @pattern(item, mark, may_miss))
      if not items.is_empty() and @rng.chance(0.7) {
        items.push(:rest(@pattern(shape, mark, @rng.chance(0.2))))
      }

      :list(items)
    }
    :int | :time | :bool | :text if may_miss => :literal(@literal(shape))
    else => :name(@bind(shape, mark))
  }
}

// There are few, so that they're often equal.
fn Generator.literal(edit self, shape: Shape) -> Text {
  @one_of(match shape {
    :int => "0 1 2 3 17 42"
    :time => "0s 1s 1s 2s 250ms 1.5s 0.05m"
    :bool => "true false"
    else => `"red" "gold" "blue" ""`
  })
}

// A text that's written out, or the same text in two parts.
fn Generator.name(edit self) -> Text {
  written = @literal(:text)
  if @variety is not :split_names { return written }
  middle = 1 + @values_made % (written.size - 1)
  "({written[..middle]}\" + \"{written[middle..]})"
}

fn Generator.annotation(edit self, shape: Shape) -> Text {
  if @variety is :inferred_types and @rng.chance(0.8) { "" } else { ": {shape.written()}" }
}

fn Generator.let(edit self, shape: Shape, value: Str) -> Text {
  "let {@bind(shape, @locals.size)}{@annotation(shape)} = {value}"
}

// A statement that reads all of a value, and fires what it finds.
fn Generator.inspect(edit self, value: Str, shape: Shape) -> Text {
  mark = @locals.size
  text = match shape {
    :int => "fire \"int\" on {value} at 1s"
    :time => "fire \"time\" on 0 at {value}"
    :bool => "if {value} \{ fire \"true\" on 0 at 1s }"
    :text => "fire {value} on 0 at 1s"
    :cue => "fire {value}"
    :variable => "let _ = {value}"
    :list(item) => {
      name = @bind(item, mark)
      "for {name} in {value} \{ {@inspect(name, item)} }"
    }
    :tuple(parts) => {
      names = parts.map(part => @bind(part, mark))
      reads = List.filled_by(parts.size, index => @inspect(names[index], parts[index]))
      "\{ let ({names.join(", ")}) = {value}; {reads.join("; ")} }"
    }
    :function(from, to) => @inspect("{value}({@values(from, 0)})", to)
  }

  @locals.truncate(mark)
  text
}

// A statement, which may leave new names in scope.
fn Generator.statement(edit self, depth: Int) -> Text {
  choice = @rng.below(10)
  if choice < 2 and @may_call {
    index = @rng.below(@signatures.size)
    (callee, argument) = (copy @signatures[index], @shape(1))
    arguments =
      @values([argument, callee.first.given(argument), callee.second.given(argument)], depth - 1)
    return @let(callee.result.given(argument), "f{index}(fuel - 1, {arguments})")
  }

  if choice < 6 and @rng.choice(@visible()) is some((name, shape)) {
    match shape {
      :function(from, to) => return @let(to, "{name}({@values(from, depth - 1)})")
      :tuple(_) => return "let {@pattern(shape, @locals.size, false).written()} = {name}"
      :list(item) if choice < 4 => return @for_loop(item, name, depth)
      else => return @inspect(name, shape)
    }
  }

  if choice == 8 and depth > 0 {
    (from, to) = ("{@value(:int, 0)} % 2", "{@value(:int, depth - 1)} % 4")
    end = if @variety is :any_ranges { to } else { "larger({from}, {to})" }
    return @for_loop(:int, "{from}..{end}", depth)
  }

  if choice == 9 and depth > 0 {
    return "if {@value(:bool, depth - 1)} {@body(@locals.size, depth)}"
  }

  shape = @shape(2)
  @let(shape, @value(shape, depth - 1))
}

fn Generator.for_loop(edit self, item: Shape, source: Str, depth: Int) -> Text {
  mark = @locals.size
  "for {@pattern(item, mark, false).written()} in {source} {@body(mark, depth)}"
}

// A block of statements, which ends the scope of the names since `mark`.
fn Generator.body(edit self, mark: Size, depth: Int) -> Text {
  text = "\{ {@statement(depth - 1)}; {@statement(depth - 1)} }"
  @locals.truncate(mark)
  text
}

// An expression of the given type.
fn Generator.value(edit self, shape: Shape, depth: Int) -> Text {
  @values_made += 1
  if @variety == :slip(@values_made - 1) { return "\t{@value(@near(shape), depth)}" }
  mark = @locals.size
  text = if depth <= 0 { @local(shape) else @built(shape, 0) } else { @compound(shape, depth - 1) }
  @locals.truncate(mark)
  text
}

fn Generator.values(edit self, shapes: [Shape], depth: Int) -> Text {
  shapes.map(shape => @value(shape, depth)).join(", ")
}

fn Generator.local(edit self, shape: Shape) -> Text? {
  @rng.choice(@visible().filter(local => local.1 == shape))?.0
}

fn Generator.compound(edit self, shape: Shape, depth: Int) -> Text {
  match @rng.below(13) {
    0..=3 => "\{ {@statement(depth)}; {@statement(depth)}; {@value(shape, depth)} }"
    4 | 5 => {
      branches = List.filled_by(if @rng.chance(0.2) { 2 } else { 1 }, _ => {
        "if {@value(:bool, depth)} \{ {@value(shape, depth)} }"
      })

      "({branches.join(" else ")} else \{ {@value(shape, depth)} })"
    }
    6 => @by_match(:list(@shape(1)), shape, depth)
    7 => @by_match(@shape(1), shape, depth)
    8 => @by_library(shape, depth)
    9 if @may_call => @by_call(shape, depth) else @built(shape, depth)
    else => @built(shape, depth)
  }
}

fn Generator.by_match(edit self, subject: Shape, shape: Shape, depth: Int) -> Text {
  binding = @let(subject, @value(subject, depth))
  (name, mark, last) = (copy @locals[@locals.size - 1].0, @locals.size, @rng.between(1, 2))
  keeps_catch_all = @keeps(:catch_all)
  var arms = List<(Pattern, Text)>(), needs_list = false
  for index in 0..=last {
    var pattern = @pattern(subject, mark, index < last), lets = ""
    @settle_reused_names(edit pattern, mark, edit lets)
    if index < last and pattern.is_catch_all() {
      if keeps_catch_all { pattern = :at_fault(pattern) } else { needs_list = true }
    }

    body = @value(shape, depth)
    arms.push((pattern, if lets == "" { body } else { "\{ {lets}{body} }" }))
    @locals.truncate(mark)
  }

  // In a list, a pattern that matches everything can come before others.
  (open, close) = if needs_list { ("[", "]") } else { ("", "") }
  written = arms.map(((pattern, body)) => "{open}{pattern.written()}{close} => {body}")
  "\{ {binding}; match {open}{name}{close} \{ {written.join(", ")} } }"
}

// Whether to leave in a bad arm.
fn Generator.keeps(edit self, kind: BadArm) -> Bool {
  @variety == :bad_arms(kind) and @rng.chance(0.3)
}

// Finds each name that an arm can't reuse, which is one from before `mark`. It's either marked as
// at fault, or else replaced, with a `let` that gives the arm's body the old name.
fn Generator.settle_reused_names(edit self, edit pattern: Pattern, mark: Size, edit lets: Text) {
  match edit pattern {
    :anything | :literal(_) | :rest(:name(_)) | :at_fault(_) => {}
    :rest(inner) => @settle_reused_names(edit inner, mark, edit lets)
    :tuple(parts) | :list(parts) => for edit part in reverse parts {
      @settle_reused_names(edit part, mark, edit lets)
    }
    :name(name) => {
      if not @locals[..mark].any(local => local.0 == name) { return }
      if @keeps(:reused_name) {
        pattern = :at_fault(pattern)
      } else {
        lets.add("let {name} = new{@names}_{name}; ")
        name = "new{@names}_{name}"
      }
    }
  }
}

// A call whose result is the value, so that it may be a tail call.
fn Generator.by_call(edit self, shape: Shape, depth: Int) -> Text? {
  argument: Shape = if @is_generic { :variable } else { :cue }
  index = try @signatures.find_where(each => each.result.given(argument) == shape)
  shapes = [
    argument,
    @signatures[index].first.given(argument),
    @signatures[index].second.given(argument),
  ]
  "f{index}(fuel - 1, {@values(shapes, depth)})"
}

fn Generator.by_library(edit self, shape: Shape, depth: Int) -> Text {
  (other, is_first) = (@shape(1), @rng.chance(0.6))
  match shape {
    :list(item) if is_first => "map({@values([:list(other), :function([other], item)], depth)})"
    :list(_) => "join({@values([shape, shape], depth)})"
    :function([from], to) if is_first => {
      "chain({@values([:function([from], other), :function([other], to)], depth)})"
    }
    :function([from], to) if from == to and not @has_local("same") => "same"
    :function([_], to) => "always({@value(to, depth)})"
    else => {
      from = @shapes(@rng.below(3), 1)
      "{@value(:function(from, shape), depth)}({@values(from, depth)})"
    }
  }
}

// An expression whose outermost form is particular to its type.
fn Generator.built(edit self, shape: Shape, depth: Int) -> Text {
  match shape {
    :int | :time | :bool if depth > 0 => @calculated(shape, depth - 1)
    :text if @variety is :joins and @rng.chance(0.4) =>
      "({@value(:text, depth - 1)} + {@value(:text, depth - 1)})"
    :int | :time | :text if @rng.chance(0.7) and @local(:cue) is some(cue) => {
      "{cue}.{if shape is :int { "channel" } else if shape is :time { "time" } else { "effect" }}"
    }
    :bool if @rng.chance(0.7) => @calculated(shape, 0)
    :int | :time | :bool => @literal(shape)
    :text => @name()
    :cue => "({@value(:text, 0)} on {@value(:int, depth)} at {@value(:time, depth - 1)})"
    :variable => "any"
    :list(item) => {
      var items = List.filled_by(@rng.below(3), _ => @value(item, depth))
      if depth > 0 and @rng.chance(0.4) { items.push("..{@value(shape, depth - 1)}") }
      "[{items.join(", ")}]"
    }
    :tuple(parts) => "({@values(parts, depth)})"
    :function(from, to) => {
      mark = @locals.size
      parameters = from.map(each => {
        "{if @rng.chance(0.1) { "_" } else { @bind(each, mark) }}{@annotation(each)}"
      })

      text = "fn({parameters.join(", ")}) \{ {@value(to, depth)} }"
      @locals.truncate(mark)
      text
    }
  }
}

// An Int, a Time or a Bool that's made by operators. A divisor is never 0, and an answer is brought
// back into range.
fn Generator.calculated(edit self, shape: Shape, depth: Int) -> Text {
  if shape is :bool { return @condition(depth) }
  (unit, bound) = if shape is :int { ("", "50") } else { ("ms", "4s") }
  answer = match @rng.below(6) {
    0 => "{@value(shape, depth)} {@one_of("+ -")} {@value(shape, depth)}"
    1 => "-{@value(shape, depth)} * {@value(:int, depth)}"
    2 => "{@value(:int, depth)} * {@value(shape, depth)}"
    3 => "({@value(shape, depth)} - 9{unit}) % ({@value(shape, depth)} + 1{unit})"
    4 if shape is :int => "{@value(:time, depth)} / ({@value(:time, depth)} + 1ms)"
    else => "({@value(shape, depth)} - 9{unit}) / ({@value(:int, depth)} + 1)"
  }

  "((({answer}) % {bound} + {bound}) % {bound})"
}

fn Generator.condition(edit self, depth: Int) -> Text {
  (operand, operator): (Shape, Text) = match @rng.below(8) {
    0 => return "(not {@value(:bool, depth)})"
    1 | 2 => (:bool, @one_of("and or and or == !="))
    3 => (:text, @one_of("== !="))
    4 => (:time, @one_of("== != < <= > >="))
    else => (:int, @one_of("== != < <= > >="))
  }

  "({@value(operand, depth)} {operator} {@value(operand, depth)})"
}

test "the programs use every keyword and mark, and the forms that marks don't show" {
  texts = List.filled_by(40, seed => program(u64(seed)).trim_prefix(library).replace("\n", " "))
  var unused = Set.of(Mark.all)
  for text in texts {
    for token in lexer.tokenize(text) {
      if token.kind is :mark(mark) { _ = unused.swap_remove(mark) }
    }
  }

  expect unused.is_empty()
  form = each(" % 2..", " else if ", "42 =>", `"gold" =>`, "fn() \{", "let x:", "let same:", "+ 4s")
  expect texts.any(text => text.contains(form))
}
