import ../checker
import ../lower
import ../parser

// The slots are p1 and p2 for the list, p3 and e4 for the closure, and p5 for its result.
fn signature() -> List<Skeleton> {
  written = parser.parse(`fn f(cues: [Cue], x: a) -> fn(Int) -> [a] { f(cues, x) }`)
  program = lower.lower(written, checker.check(written))
  skeletons.of_signature(program, program.functions[0])
}

test "a scheme is read back from its instance" {
  scheme = Scheme { same: [(4, 0)], latent: [(3, 0), (3, 1)], touches: [0], fills: [2] }
  var unifier = Unifier.new()
  own = scheme.instantiate(edit unifier, signature(), 0)
  expect generalize(edit unifier, own, [own.slots[4]], [own.slots[2]]) == scheme
  expect scheme.describe("f", signature())
    == `fn f<p3>([Cue@p2]@p1, a) -> (fn(Int) -e4-> [a]@p1)@p3 touches {p1}, e4 has {p1, p2}`
}

test "a region that only a closure's effect reaches is housed with the closure" {
  var unifier = Unifier.new()
  own = Scheme {}.instantiate(edit unifier, signature(), 0)
  (captured, inner) = (unifier.fresh(:region(:lists), 1), unifier.fresh(:effect, 1))
  local = unifier.fresh(:region(:lists), 1)
  unifier.include(inner, captured)
  unifier.include(own.slots[3], inner)
  expect generalize(edit unifier, own, [], [captured, local])
    == Scheme { latent: [(3, 2)], fills: [2], mixed: [2] }
}
