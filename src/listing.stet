// Prints the compiled form, so that a designer can see why a value lives as long as it does.
import ./box/code { Callee, Code, Instruction, Register, Routine, Table }
import ./box/memory { word_bytes }
import ./report
import ./source { Lines }

pub fn listing(program: Code, lines: Lines) -> Text {
  program.routines.map(routine => routine_listing(program, routine, lines)).join("\n")
}

fn routine_listing(program: Code, routine: Routine, lines: Lines) -> Text {
  var text = match routine.kind {
    :function => routine.signature
    :show => "show {routine.name}"
    :lambda => "{report.routine_text(routine, lines)}, in {routine.name}"
  }

  text.add("\n  frame of {routine.frame_words * word_bytes} bytes\n")
  for label in routine.entry..routine.end {
    instruction = instruction_text(program, program.instructions[label], lines)
    text.add("{"{label}".pad_start(6)}  {instruction}\n")
  }

  text
}

fn listed(registers: [Register]) -> Text { registers.map(register => "x{register}").join(", ") }

fn callee_text(program: Code, callee: Callee) -> Text {
  match callee {
    :routine(routine) => program.routines[routine].name
    :closure(register) => "x{register}"
  }
}

fn table_text(table: Table) -> Text {
  columns = table.columns.map(column => {
    "x{column.register}{column.fields.map(field => "[{field}]").join("")}"
  })

  rows = table.rows.map((key, label) => "{label} if ({key.map(word => "{word}").join(", ")})")
  "look up ({columns.join(", ")}), and go to {rows.join(", ")}, or else {table.otherwise}"
}

fn instruction_text(program: Code, instruction: Instruction, lines: Lines) -> Text {
  match instruction {
    :constant(target, word) => "x{target} = {word}"
    :move(target, from) => "x{target} = x{from}"
    :arithmetic(target, operator, a, b) => "x{target} = x{a} {operator.spelling} x{b}"
    :compare_texts(target, wants_equal, a, b) =>
      "x{target} = x{a} {if wants_equal { "==" } else { "!=" }} x{b}"
    :start_count(counter, from, to) => "x{counter} = x{from}, or stop if x{to} < x{from}"
    :increment(counter) => "x{counter} += 1"
    :push_arena(target, region) => {
      "x{target} = push {report.region_text(region, program.regions[region], lines)}"
    }
    :pop_arenas(count) => if count == 1 { "pop" } else { "pop {count} arenas" }
    :build(target, handle, words) => "x{target} = store ({listed(words)}) in x{handle}"
    :closure(target, handle, routine, captured) => {
      lambda = report.routine_text(program.routines[routine], lines)
      "x{target} = store {lambda} with ({listed(captured)}) in x{handle}"
    }
    :join(target, handle, a, b) => "x{target} = store x{a} joined to x{b} in x{handle}"
    :load(target, address, index) => "x{target} = x{address}[{index}]"
    :fire(cue) => "fire x{cue}"
    :jump(label) => "go to {label}"
    :jump_if_zero(value, label) => "go to {label} if x{value} == 0"
    :jump_unless_zero(value, label) => "go to {label} if x{value} != 0"
    :jump_if_less(a, b, label) => "go to {label} if x{a} < x{b}"
    :jump_by_table(table) => table_text(program.tables[table])
    :call(target, callee, arguments) =>
      "x{target} = {callee_text(program, callee)}({listed(arguments)})"
    :tail_call(callee, arguments) => "return {callee_text(program, callee)}({listed(arguments)})"
    :leave(result) => "return x{result}"
    :no_match => "stop, since no pattern matches"
  }
}
