// Reads the blocks of a `match` or an `if` as rows of a table. A block that starts by comparing
// values with written-out ones does nothing when they differ, so a lookup can skip it.
import ./box/code { Column, Label, Register, Table }
import ./steps { Block, Function, StepId }

// Where each value from outside the blocks is held.
pub type Registers = Map<StepId, Register>

// The block at this position misses unless each column has its word of the key.
pub data Row { position: Size, columns: List<Column> = [], key: List<Int> = [] }

// Fewer rows than this are as quick to try in turn.
const fewest_rows = 8

// Whether rows that have the same columns are worth looking up.
pub fn is_table(rows: [Row]) -> Bool { rows.size >= fewest_rows and not rows[0].columns.is_empty() }

// Makes a table that sends each key to the start of the first row that has it. `texts` are the
// code's.
pub fn table_of(rows: [Row], starts: [Label], otherwise: Label, texts: [Text]) -> Table {
  var table = Table { columns: rows[0].columns, otherwise }
  for index, row in rows {
    _ = table.rows.get_or_insert(row.key, starts[index])
    for column, word in row.key {
      if not row.columns[column].is_text { continue }
      table.texts[texts[word]] = word
      table.longest_text = max(table.longest_text, texts[word].size)
    }
  }

  table
}

pub fn rows_of(function: Function, blocks: [Block], registers: Registers) -> List<Row> {
  List.filled_by(blocks.size, position => row_of(function, blocks[position], position, registers))
}

fn row_of(function: Function, block: Block, position: Size, registers: Registers) -> Row {
  var row = Row { position }
  for id in block.steps {
    step = function.steps[id]
    match step.op {
      // These can't fire a cue or stop the show, so nothing is lost if they're skipped.
      :constant(_) | :text(_) | :load(_, _) | :arithmetic(:equal) | :compare_texts(true) => {}
      :test(false, :try_next_block) => {
        (column, word) = comparison(function, block, step.inputs[0], registers) else break
        row.columns.push(column)
        row.key.push(word)
      }
      else => break
    }
  }

  row
}

// If this is one of the block's steps, and asks whether a column has a written-out word, gives
// both.
fn comparison(
  function: Function,
  block: Block,
  id: StepId,
  registers: Registers,
) -> (Column, Int)? {
  step = function.steps[id]
  if id < block.start or step.op is not :arithmetic(:equal) | :compare_texts(true) { return none }
  (compared, word) = match (function.steps[step.inputs[0]].op, function.steps[step.inputs[1]].op) {
    (_, :constant(right) | :text(right)) => (step.inputs[0], right)
    (:constant(left) | :text(left), _) => (step.inputs[1], left)
    else => return none
  }

  var value = compared, fields = List<Size>()
  while value >= block.start {
    :load(_, field) = function.steps[value].op else return none
    fields.push(field)
    value = function.steps[value].inputs[0]
  }

  is_text = step.op is :compare_texts(_)
  (Column { register: registers[value], fields: fields.reversed(), is_text }, word)
}
