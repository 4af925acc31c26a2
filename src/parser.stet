// Parses a program by recursive descent. README.md describes the grammar.
import ./lexer { Mark, Token }
import ./source { Mistake }
import ./syntax {
  Arm, Branch, CueField, Expr, Form, Function, Literal, Operator, Parameter, Pattern, PatternForm,
  Program, Statement, Type, max_nesting,
}

type Parser { tokens: List<Token>, next: Size = 0 }

pub fn parse(text: Str) -> Program {
  var parser = Parser { tokens: lexer.tokenize(text) }, functions = List<Function>()
  while parser.peek().kind is not :end {
    functions.push(parser.function() catch TooDeep(_) {
      fail Mistake { at: parser.at(), message: "this is nested too deeply" }
    })
  }

  Program { functions }
}

fn Parser.peek(self) -> read Token { @tokens[@next] }
fn Parser.at(self) -> Size { @peek().at }
fn Parser.sees(self, mark: Mark) -> Bool { @peek().kind is :mark(found) and found == mark }

fn Parser.eat(edit self, mark: Mark) -> Bool {
  is_next = @sees(mark)
  if is_next { @next += 1 }
  is_next
}

fn Parser.wanted(self, what: Str) -> Mistake {
  found = match @peek().kind {
    :mark(mark) => "`{mark.spelling}`"
    :name(name) => "`{name}`"
    :number(_) => "a number"
    :time(_) => "a time"
    :text(_) => "a text"
    :end => "the end of the file"
  }

  Mistake { at: @at(), message: "expected {what}, but found {found}" }
}

fn Parser.skip(edit self, mark: Mark) {
  if not @eat(mark) { fail @wanted("`{mark.spelling}`") }
}

fn Parser.name(edit self) -> Text {
  :name(name) = copy @peek().kind else fail @wanted("a name")
  @next += 1
  name
}

// Parses items with commas between them, and then `closer`.
fn Parser.items<T, E>(edit self, closer: Mark, item: fn(edit Parser) -> T fails E) -> List<T> {
  var items = List<T>()
  while not @eat(closer) {
    items.push(item(edit self))
    if not @eat(:comma) and not @sees(closer) { fail @wanted("`,` or `{closer.spelling}`") }
  }

  items
}

// Parses what follows the `[` in `[a, b]` or `[a, b, ..rest]`.
fn Parser.list<T, E>(edit self, item: fn(edit Parser) -> T fails E) -> (List<T>, T?) {
  var items = List<T>()
  while not @eat(:close_bracket) {
    if @eat(:dots) {
      rest = item(edit self)
      _ = @eat(:comma)
      @skip(:close_bracket)
      return (items, rest)
    }

    items.push(item(edit self))
    if not @eat(:comma) and not @sees(:close_bracket) { fail @wanted("`,` or `]`") }
  }

  (items, none)
}

// Parses items in braces, each ended by `separator` or a line break.
fn Parser.lines<T, E>(edit self, separator: Mark, item: fn(edit Parser) -> T fails E) -> List<T> {
  @skip(:open_brace)
  var items = List<T>()
  while not @eat(:close_brace) {
    if @peek().kind is :end { fail @wanted("`}`") }
    items.push(item(edit self))
    if not @eat(separator) and not @peek().starts_line and not @sees(:close_brace) {
      fail @wanted("a new line, `{separator.spelling}` or `}`")
    }
  }

  items
}

fn Parser.function(edit self) -> Function {
  is_show = @eat(:word_show)
  if not is_show and not @eat(:word_fn) { fail @wanted("`fn` or `show`") }
  at = @at()
  name = @name()
  parameters: List<Parameter> = if is_show { [] } else { @parameters() }
  if parameters.first_where(each => each.declared is none) is some(bare) {
    fail Mistake { at: bare.at, message: "`{bare.name}` needs a type, as in `{bare.name}: Int`" }
  }

  result: Type = if is_show { :tuple([]) } else { @result_type() }
  Function { at, name, is_show, parameters, result, body: @block() }
}

fn Parser.parameters(edit self) -> List<Parameter> {
  @skip(:open_paren)
  @items(:close_paren, (edit parser) => {
    at = parser.at()
    name = if parser.eat(:underscore) { "_" } else { parser.name() }
    Parameter { at, name, declared: parser.annotation() }
  })
}

fn Parser.annotation(edit self) -> Type? {
  if @eat(:colon) { @type_name() } else { none }
}

fn Parser.result_type(edit self) -> Type {
  if @eat(:arrow) { @type_name() } else { :tuple([]) }
}

fn Parser.type_name(edit self) -> Type {
  max_depth max_nesting

  at = @at()
  if @peek().kind is :name(_) { return :named(at, @name()) }
  if @eat(:open_bracket) {
    item = @type_name()
    @skip(:close_bracket)
    return :list(item)
  }

  is_function = @eat(:word_fn)
  if not @eat(:open_paren) {
    fail @wanted(if is_function { "`(`" } else { "a type" })
  }

  var parts = @items(:close_paren, (edit parser) => parser.type_name())
  if is_function { return :function(parts, @result_type()) }
  if parts.size == 1 { parts.remove(0) } else { :tuple(parts) }
}

fn Parser.literal(edit self) -> Literal? {
  literal: Literal = match @peek().kind {
    :number(number) => :number(number)
    :time(time) => :time(time)
    :text(text) => :text(text)
    :mark(:word_true) => :truth(true)
    :mark(:word_false) => :truth(false)
    else => return none
  }

  @next += 1
  literal
}

fn Parser.pattern(edit self) -> Pattern {
  max_depth max_nesting

  at = @at()
  form: PatternForm = if @eat(:underscore) {
    :anything
  } else if @peek().kind is :name(_) {
    :name(@name())
  } else if @eat(:open_bracket) {
    (items, rest) = @list((edit parser) => parser.pattern())
    :list(items, rest)
  } else if @eat(:open_paren) {
    var parts = @items(:close_paren, (edit parser) => parser.pattern())
    if parts.size == 1 { return parts.remove(0) }
    :tuple(parts)
  } else {
    :literal(@literal() else fail @wanted("a pattern"))
  }

  Pattern { at, form }
}

fn Parser.block(edit self) -> Expr {
  at = @at()
  var statements = @lines(:semicolon, (edit parser) => parser.statement())
  var last = Expr { at: @tokens[@next - 1].at, form: :tuple([]) }
  if statements.last() is some(:run(_)) and statements.pop() is some(:run(value)) { last = value }
  Expr { at, form: :block(statements, last) }
}

fn Parser.statement(edit self) -> Statement {
  if not @eat(:word_let) { return :run(@expression()) }
  pattern = @pattern()
  declared = @annotation()
  @skip(:assign)
  :bind(pattern, declared, @expression())
}

// How tightly each kind of operator holds its operands.
const loosest = 0
const cue_strength = 1
const comparison_strength = 4
const sign_strength = 7

type Infix = cue | either | both | operator(Operator)

table infix_of(mark: Mark) -> (Int, Infix)? {
  :word_on  => (cue_strength, :cue)
  :word_or  => (2, :either)
  :word_and => (3, :both)
  :equal    => (comparison_strength, :operator(:equal))
  :unequal  => (comparison_strength, :operator(:unequal))
  :less     => (comparison_strength, :operator(:less))
  :at_most  => (comparison_strength, :operator(:at_most))
  :greater  => (comparison_strength, :operator(:greater))
  :at_least => (comparison_strength, :operator(:at_least))
  :plus     => (5, :operator(:add))
  :minus    => (5, :operator(:subtract))
  :star     => (6, :operator(:multiply))
  :slash    => (6, :operator(:divide))
  :percent  => (6, :operator(:remainder))
  else      => none
}

// Parses an expression whose operators are all at least as strong as `weakest`.
fn Parser.expression(edit self, weakest: Int = loosest) -> Expr {
  max_depth max_nesting

  var left = @operand()
  loop {
    :mark(mark) = @peek().kind else return left
    (strength, infix) = infix_of(mark) else return left

    // A `-` at the start of a line begins a new statement.
    if strength < weakest or (mark == :minus and @peek().starts_line) { return left }
    at = @at()
    @next += 1
    right = @expression(strength + 1)
    left = match infix {
      :either => Expr { at, form: :either(left, right) }
      :both => Expr { at, form: :both(left, right) }
      :operator(operator) => Expr { at, form: :binary(operator, left, right) }
      :cue => {
        @skip(:word_at)
        Expr { at: left.at, form: :cue(left, right, @expression(strength + 1)) }
      }
    }
  }
}

fn Parser.operand(edit self) -> Expr {
  at = @at()
  if @eat(:word_fire) { return Expr { at, form: :fire(@expression()) } }
  if @eat(:word_not) {
    return Expr { at, form: :invert(@expression(comparison_strength)) }
  }

  if @eat(:minus) {
    return Expr { at, form: :negate(@expression(sign_strength)) }
  }

  var value = @primary()
  loop {
    // A `(` at the start of a line begins a new statement.
    if not @peek().starts_line and @eat(:open_paren) {
      arguments = @items(:close_paren, (edit parser) => parser.expression())
      value = Expr { at, form: :call(value, arguments) }
    } else if @eat(:dot) {
      no_field = @wanted("`effect`, `channel` or `time`")
      :name(name) = @peek().kind else fail no_field
      value = Expr { at, form: :field(value, CueField.from_name(name) else fail no_field) }
      @next += 1
    } else {
      return value
    }
  }
}

fn Parser.primary(edit self) -> Expr {
  at = @at()
  if @sees(:open_brace) { return @block() }
  form: Form = if @peek().kind is :name(_) {
    :name(@name())
  } else if @eat(:open_paren) {
    var parts = @items(:close_paren, (edit parser) => parser.expression())
    if parts.size == 1 { return parts.remove(0) }
    :tuple(parts)
  } else if @eat(:open_bracket) {
    (items, rest) = @list((edit parser) => parser.expression())
    :list(items, rest)
  } else if @eat(:word_fn) {
    :lambda(@parameters(), @block())
  } else if @eat(:word_if) {
    @branches()
  } else if @eat(:word_match) {
    :choice(@expression(), @lines(:comma, (edit parser) => parser.arm()))
  } else if @eat(:word_for) {
    @for_loop()
  } else {
    :literal(@literal() else fail @wanted("an expression"))
  }

  Expr { at, form }
}

fn Parser.branches(edit self) -> Form {
  var branches = List<Branch>()
  loop {
    branches.push(Branch { condition: @expression(), body: @block() })
    if not @eat(:word_else) { return :branch(branches, none) }
    if not @eat(:word_if) { return :branch(branches, @block()) }
  }
}

fn Parser.arm(edit self) -> Arm {
  pattern = @pattern()
  @skip(:fat_arrow)
  Arm { pattern, body: @expression() }
}

fn Parser.for_loop(edit self) -> Form {
  pattern = @pattern()
  @skip(:word_in)
  first = @expression()
  if @eat(:dots) {
    :count(pattern, first, @expression(), @block())
  } else {
    :walk(pattern, first, @block())
  }
}
