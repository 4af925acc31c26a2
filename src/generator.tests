// Writes random well-typed programs that always end. They're dense in what's hard for region
// inference: closures that escape, values that meet in branches, generic functions and recursion.
import random

type Shape = int | cue | variable | list(Shape) | pair(Shape, Shape) | function(Shape, Shape)

fn Shape.written(self) -> Text {
  match self {
    :int => "Int"
    :cue => "Cue"
    :variable => "a"
    :list(item) => "[{item.written()}]"
    :pair(a, b) => "({a.written()}, {b.written()})"
    :function(from, to) => "(fn({from.written()}) -> {to.written()})"
  }
}

fn Shape.given(self, argument: Shape) -> Shape {
  match self {
    :int | :cue => self
    :variable => argument
    :list(item) => :list(item.given(argument))
    :pair(a, b) => :pair(a.given(argument), b.given(argument))
    :function(from, to) => :function(from.given(argument), to.given(argument))
  }
}

const library = `
  fn map(xs: [a], f: fn(a) -> b) -> [b] {
    match xs { [] => [], [x, ..rest] => [f(x), ..map(rest, f)] }
  }
  fn join(a: [t], b: [t]) -> [t] { match a { [] => b, [x, ..rest] => [x, ..join(rest, b)] } }
  fn chain(f: fn(a) -> b, g: fn(b) -> c) -> fn(a) -> c { fn(x) { g(f(x)) } }
  fn always(x: a) -> fn(b) -> a { fn(_) { x } }
  fn same(x: a) -> a { x }
  `

// Every function also takes `fuel`, which falls with each call, and `any`, a value of its type
// variable.
data Signature { first: Shape, second: Shape, result: Shape }

type Generator {
  rng: random.Rng,
  signatures: List<Signature> = [],
  locals: List<(Text, Shape)> = [],
  names: Int = 0,
  is_generic: Bool = true,
  may_call: Bool = false,
}

pub fn program(seed: u64) -> Text {
  var generator = Generator { rng: random.new(seed) }, text = "{library}\n"
  for _ in 0..3 {
    (first, second, result) = (generator.shape(2), generator.shape(2), generator.shape(2))
    generator.signatures.push(Signature { first, second, result })
  }

  for index, each in copy generator.signatures {
    generator.locals = [("any", :variable), ("x", each.first), ("y", each.second)]
    generator.may_call = false
    last = generator.value(each.result, 2)
    generator.may_call = true
    text.add(
      "fn f{index}(fuel: Int, any: a, x: {each.first.written()}, y: {each.second.written()})"
    )
    text.add(" -> {each.result.written()} \{\n  if fuel == 0 \{ {last} }")
    text.add(" else \{ {generator.value(each.result, 4)} }\n}\n")
  }

  generator.locals = []
  generator.is_generic = false
  text.add("show s \{\n  let fuel = 3\n")
  for _ in 0..5 { text.add("  {generator.statement(3)}\n") }
  for (name, shape) in copy generator.locals { text.add("  {generator.inspect(name, shape)}\n") }
  text + "}\n"
}

fn Generator.shape(edit self, depth: Int) -> Shape {
  match @rng.below(if depth == 0 { 4 } else { 10 }) {
    0 => :int
    1 if @is_generic => :variable
    1..=3 => :cue
    4 | 5 => :list(@shape(depth - 1))
    6 => :pair(@shape(depth - 1), @shape(depth - 1))
    else => :function(@shape(depth - 1), @shape(depth - 1))
  }
}

fn Generator.bind(edit self, shape: Shape) -> Text {
  @names += 1
  name = "v{@names}"
  @locals.push((name, shape))
  name
}

fn Generator.let(edit self, shape: Shape, value: Str) -> Text {
  "let {@bind(shape)}: {shape.written()} = {value}"
}

// A statement that reads all of a value, and fires what it finds.
fn Generator.inspect(edit self, value: Str, shape: Shape) -> Text {
  mark = @locals.size
  text = match shape {
    :int => "fire \"int\" on {value} at 1s"
    :cue => "fire {value}"
    :variable => "()"
    :list(item) => {
      name = @bind(item)
      "for {name} in {value} \{ {@inspect(name, item)} }"
    }
    :pair(a, b) => {
      (left, right) = (@bind(a), @bind(b))
      "\{ let ({left}, {right}) = {value}; {@inspect(left, a)}; {@inspect(right, b)} }"
    }
    :function(from, to) => @inspect("{value}({@value(from, 0)})", to)
  }

  @locals.truncate(mark)
  text
}

// A statement, which may leave new names in scope.
fn Generator.statement(edit self, depth: Int) -> Text {
  choice = @rng.below(8)
  if choice < 2 and @may_call {
    index = @rng.below(@signatures.size)
    (callee, argument) = (copy @signatures[index], @shape(1))
    shapes = [argument, callee.first.given(argument), callee.second.given(argument)]
    arguments = shapes.map(shape => @value(shape, depth - 1)).join(", ")
    return @let(callee.result.given(argument), "f{index}(fuel - 1, {arguments})")
  }

  if choice < 6 and @rng.choice(@locals) is some((name, shape)) {
    match shape {
      :function(from, to) => return @let(to, "{name}({@value(from, depth - 1)})")
      :pair(a, b) => return "let ({@bind(a)}, {@bind(b)}) = {name}"
      :list(item) if choice < 4 => {
        mark = @locals.size
        text = "for {@bind(item)} in {name} \{ {@statement(depth - 1)}; {@statement(depth - 1)} }"
        @locals.truncate(mark)
        return text
      }
      else => return @inspect(name, shape)
    }
  }

  shape = @shape(2)
  @let(shape, @value(shape, depth - 1))
}

// An expression of the given type.
fn Generator.value(edit self, shape: Shape, depth: Int) -> Text {
  mark = @locals.size
  text = if depth <= 0 { @local(shape) else @built(shape, 0) } else { @compound(shape, depth - 1) }
  @locals.truncate(mark)
  text
}

fn Generator.local(edit self, shape: Shape) -> Text? {
  @rng.choice(@locals.filter(local => local.1 == shape))?.0
}

fn Generator.compound(edit self, shape: Shape, depth: Int) -> Text {
  match @rng.below(12) {
    0..=3 => "\{ {@statement(depth)}; {@statement(depth)}; {@value(shape, depth)} }"
    4 | 5 => {
      (condition, yes, no) = (@value(:int, depth), @value(shape, depth), @value(shape, depth))
      "(if {condition} % 2 == 0 \{ {yes} } else \{ {no} })"
    }
    6 => {
      item = @shape(1)
      subject = @let(:list(item), @value(:list(item), depth))
      (name, otherwise) = (copy @locals[@locals.size - 1].0, @value(shape, depth))
      pattern = "[{@bind(item)}, {if @rng.chance(0.3) { "_, " } else { "" }}..{@bind(:list(item))}]"
      "\{ {subject}; match {name} \{ {pattern} => {@value(shape, depth)}, _ => {otherwise} } }"
    }
    7 => @by_library(shape, depth)
    8 if @may_call => @by_call(shape, depth) else @built(shape, depth)
    else => @built(shape, depth)
  }
}

// A call whose result is the value, so that it may be a tail call.
fn Generator.by_call(edit self, shape: Shape, depth: Int) -> Text? {
  argument: Shape = if @is_generic { :variable } else { :cue }
  index = try @signatures.find_where(each => each.result.given(argument) == shape)
  shapes = [
    argument,
    @signatures[index].first.given(argument),
    @signatures[index].second.given(argument),
  ]
  "f{index}(fuel - 1, {shapes.map(each => @value(each, depth)).join(", ")})"
}

fn Generator.by_library(edit self, shape: Shape, depth: Int) -> Text {
  (other, is_first) = (@shape(1), @rng.chance(0.6))
  match shape {
    :list(item) if is_first =>
      "map({@value(:list(other), depth)}, {@value(:function(other, item), depth)})"
    :list(_) => "join({@value(shape, depth)}, {@value(shape, depth)})"
    :function(from, to) if is_first => {
      "chain({@value(:function(from, other), depth)}, {@value(:function(other, to), depth)})"
    }
    :function(from, to) => if from == to { "same" } else { "always({@value(to, depth)})" }
    else => "{@value(:function(other, shape), depth)}({@value(other, depth)})"
  }
}

fn Generator.built(edit self, shape: Shape, depth: Int) -> Text {
  match shape {
    :int => if @local(:cue) is some(cue) {
      "(({cue}.channel + {@rng.below(9)}) % 50)"
    } else {
      "{@rng.below(50)}"
    }
    :cue => "(\"e{@rng.below(9)}\" on {@value(:int, depth)} at {@rng.below(4)}s)"
    :variable => "any"
    :list(item) => {
      var items = List.filled_by(@rng.below(3), _ => @value(item, depth))
      if depth > 0 and @rng.chance(0.4) { items.push("..{@value(shape, depth - 1)}") }
      "[{items.join(", ")}]"
    }
    :pair(a, b) => "({@value(a, depth)}, {@value(b, depth)})"
    :function(from, to) => {
      mark = @locals.size
      text = "fn({@bind(from)}: {from.written()}) \{ {@value(to, depth)} }"
      @locals.truncate(mark)
      text
    }
  }
}
