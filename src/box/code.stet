// The compiled form of a program: instructions for a register machine with arenas.
import ../regions/unifier { Content }
import ../syntax { Operator }

// A word of the current frame. A frame starts with a header, which no instruction can name. Then
// come the arguments, the handles of the regions that were passed, and the rest. A closure is its
// routine and then the values and handles that it captured, which follow its arguments.
pub type Register = u32 where it >= frame_header_words
pub const frame_header_words = 2

// The index of an instruction.
pub type Label = u32

// A register that's written comes first.
pub type Instruction =
  | constant(Register, Int)
  | move(Register, Register)
  | arithmetic(Register, Operator, Register, Register)
  | compare_texts(Register, wants_equal: Bool, Register, Register)
  | start_count(Register, from: Register, to: Register)
  | increment(Register)
  | push_arena(handle: Register, region: u32)
  | pop_arenas(count: u32)
  | build(Register, handle: Register, words: List<Register>)
  | closure(Register, handle: Register, routine: u32, captured: List<Register>)
  | join(Register, handle: Register, Register, Register)
  | load(Register, address: Register, index: u32)
  | fire(Register)
  | jump(Label)
  | jump_if_zero(Register, Label)
  | jump_unless_zero(Register, Label)
  | jump_if_less(Register, Register, Label)
  | jump_by_table(table: u32)
  | call(Register, Callee, arguments: List<Register>)
  | tail_call(Callee, arguments: List<Register>)
  | leave(Register)
  | no_match

pub type Callee = routine(u32) | closure(Register)

// A register's word, or the one that's reached from it by loading each of these fields in turn.
pub data Column { register: Register, fields: List<Size>, is_text: Bool }

// Where to go for each key, which has a word for each column. A text's word is its index in the
// code's texts, and `texts` has those in the keys, so that a joined text can be looked up too.
pub data Table {
  columns: List<Column>,
  rows: Map<List<Int>, Label> = Map(),
  otherwise: Label,
  texts: Map<Text, Int> = Map(),
  longest_text: Size = 0,
}

pub type RoutineKind = function | show | lambda

// A lambda has the name of the function that it's in.
pub data Routine {
  kind: RoutineKind,
  name: Text,
  at: Size,
  signature: Text = "",  // a function's, with its regions
  entry: Label = 0,
  end: Label = 0,
  frame_words: Size = 0,
  captured_words: Size = 0,
}

// Where a region comes from. `at` is what first allocates in it, which may be a call to `callee`.
pub data Region { content: Content, owner: Text, at: Size, callee: Text? }

pub data Code {
  instructions: List<Instruction> = [],
  places: List<Size> = [],  // each instruction's place in the source
  routines: List<Routine> = [],
  regions: List<Region> = [],
  texts: List<Text> = [],
  tables: List<Table> = [],
}
