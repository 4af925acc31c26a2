// Decides which parts of a function's signature have a region.
//
// Only a joined text is in an arena, but its type is Text like any other's. So if a program joins
// texts anywhere, every text needs a region, and so does every cue's name. That would be safe for
// all programs, but it slows inference and clutters what `explain` prints. So in a program that
// joins nothing, a text is just a word.
import ../steps { Function, Program }
import ../syntax { Type, is_type_variable }
import ./unifier { Content }

// A type whose regions and effects are yet to be filled in. A boxed one has a region, and then the
// parts that unifier.Kind describes.
pub type Skeleton =
  | word(name: Text)
  | variable(name: Text)
  | boxed(Content, parts: List<Skeleton>)
  | effect

// The parameters' skeletons, and then the result's.
pub fn of_signature(program: Program, function: Function) -> List<Skeleton> {
  of_types(program, function.signature)
}

fn of_types(program: Program, types: [Type]) -> List<Skeleton> {
  types.map(written => of_type(program, written))
}

fn of_type(program: Program, written: Type) -> Skeleton {
  match written {
    :named(_, "Text") if program.joins_texts => :boxed(:texts, [])
    :named(_, "Cue") if program.joins_texts => :boxed(:cues, [:boxed(:texts, [])])
    :named(_, "Cue") => :boxed(:cues, [])
    :named(_, name) => if is_type_variable(name) { :variable(name) } else { :word(name) }
    :list(item) => :boxed(:lists, [of_type(program, item)])
    :tuple([]) => :word("()")
    :tuple(fields) => :boxed(:tuples, of_types(program, fields))
    :function(parameters, result) => {
      var parts: List<Skeleton> = [:effect]
      parts.append(of_types(program, parameters))
      parts.push(of_type(program, result))
      :boxed(:closures, parts)
    }
  }
}
