// The passes, in order.
import ./box/code { Code }
import ./checker
import ./emitter
import ./lower
import ./parser
import ./regions/inference

// Fails with the first mistake in the text.
pub fn compile(text: Str) -> Code {
  written = parser.parse(text)
  text_operators = checker.check(written)
  program = lower.lower(written, text_operators)
  emitter.emit(program, inference.infer(program))
}
