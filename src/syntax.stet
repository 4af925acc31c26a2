// A program as it was written. Each `at` is the byte offset that a message should point at.

pub data Program { functions: List<Function> }

// A `fn`, or a `show`, which has no parameters and no result, and can't be called.
pub data Function {
  at: Size,
  name: Text,
  is_show: Bool,
  parameters: List<Parameter>,
  result: Type,
  body: Expr,
}

// The parameters' types, and then the result's.
pub fn Function.signature(self) -> List<Type> {
  @parameters.map(each => each.declared else panic("the parser requires a type")) + [@result]
}

// Only a lambda's parameter can go without a type.
pub data Parameter { at: Size, name: Text, declared: Type? }

pub type Type =
  | named(at: Size, name: Text)  // Int, Time, Bool, Text, Cue, or a type variable such as `a`
  | list(Type)
  | tuple(List<Type>)  // `()` is the tuple of nothing.
  | function(parameters: List<Type>, result: Type)

pub fn is_type_variable(name: Str) -> Bool { name.get(0) is some('a'..='z') }

pub type Literal = number(Int) | time(Int) | truth(Bool) | text(Text)

pub table Operator | spelling: Str {
  add              | "+"
  subtract         | "-"
  multiply         | "*"
  divide           | "/"
  remainder        | "%"
  equal            | "=="
  unequal          | "!="
  less             | "<"
  at_most          | "<="
  greater          | ">"
  at_least         | ">="
}

// The parts of a cue, in the order that they're written and stored.
pub type CueField = effect | channel | time

pub data Expr { at: Size, form: Form }

pub type Form =
  | literal(Literal)
  | name(Text)
  | list(items: List<Expr>, rest: Expr?)
  | tuple(List<Expr>)
  | cue(effect: Expr, channel: Expr, time: Expr)
  | field(Expr, CueField)
  | fire(Expr)
  | negate(Expr)
  | invert(Expr)
  | binary(Operator, Expr, Expr)
  | both(Expr, Expr)
  | either(Expr, Expr)
  | call(callee: Expr, arguments: List<Expr>)
  | lambda(List<Parameter>, body: Expr)
  | block(List<Statement>, last: Expr)
  | branch(List<Branch>, otherwise: Expr?)
  | choice(Expr, List<Arm>)
  | count(Pattern, from: Expr, to: Expr, body: Expr)
  | walk(Pattern, items: Expr, body: Expr)

pub type Statement = bind(Pattern, declared: Type?, value: Expr) | run(Expr)

// One `if` or `else if`.
pub data Branch { condition: Expr, body: Expr }
pub data Arm { pattern: Pattern, body: Expr }

pub data Pattern { at: Size, form: PatternForm }

pub type PatternForm =
  | anything
  | name(Text)
  | literal(Literal)
  | list(items: List<Pattern>, rest: Pattern?)
  | tuple(List<Pattern>)

// The passes recurse on the tree, so this keeps them inside the stack. Blocks, lists and chains of
// `else if` are flat, and can be any length.
pub const max_nesting = 1000
