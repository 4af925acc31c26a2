// A program as small steps, each of which makes one word. Regions are inferred on this form, since
// every allocation and every read is a step of its own.
import ./syntax { Operator, Type }

// A text that's written out is held as its index in `texts`.
pub data Program {
  functions: List<Function>,
  texts: List<Text>,
  joins_texts: Bool,  // Only then do texts have regions, and regions/skeletons.stet says why.
}

pub data Function {
  at: Size,
  name: Text,
  is_show: Bool,
  signature: List<Type>,  // the parameters' types, and then the result's
  steps: List<Step>,
  body: Block,
}

// Names a step, and the value that it makes. Ids rise in the order that the steps finish, so a step
// comes just after those in its own blocks.
pub type StepId = index of Function.steps

pub data Step { at: Size, op: Op, inputs: List<StepId>, blocks: List<Block> }

pub data Block {
  start: StepId,  // Nothing inside the block has a lower id.
  parameters: List<StepId>,
  steps: List<StepId>,
  result: StepId,
  outer: List<StepId>,  // the values that it uses from outside itself
}

// What's stored in an arena, apart from closures and joined texts. A list's cell holds an item and
// the rest.
pub type Layout = cell | cue | tuple(Size)

pub type Op =
  | parameter
  | constant(Int)  // `false` and `()` are 0, and `true` is 1.
  | empty_list     // This is 0 too, and no address is.
  | text(index: Int)
  | arithmetic(Operator)
  | compare_texts(wants_equal: Bool)
  | join
  | build(Layout)
  | load(Layout, index: Size)
  | fire
  | call(function: Size)
  | apply   // Calls the closure that's the first input.
  | lambda  // Makes a closure of its block. The inputs are the values that it captures.
  | choose  // Gives the result of the first block that doesn't miss. If all do, the show stops.
  | test(wants_zero: Bool, Miss)
  | count  // Runs its block for each number from the first input up to the second.
  | walk   // Runs its block for each item of a list.

// What happens when a test doesn't get what it wants.
pub type Miss = try_next_block | stop_show
