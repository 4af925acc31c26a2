import random

fn plainly_contains(types: Types, whole: TypeId, unknown: TypeId) -> Bool {
  types.solved(whole) == unknown
    or types.parts(whole).any(part => plainly_contains(types, part, unknown))
}

test "an unknown is refused just the types that a full search finds it in" (seed: u64) {
  var rng = random.new(seed), types = Types.new()
  var made: List<TypeId> = [types.make(:unknown)]
  for _ in 0..60 {
    (a, b) = (types.solved(made[rng.below(made.size)]), types.solved(made[rng.below(made.size)]))
    match rng.below(8) {
      0 | 1 => made.push(types.make(:unknown))
      2 => made.push(types.make(:list, [a]))
      3 => made.push(types.make(:tuple, [a, b]))
      else => if a != b and types.shape(a) is :unknown {
        expected: Outcome = if plainly_contains(types, b, a) { :circular } else { :same }
        expect types.unify(a, b) == expected
      }
    }
  }
}

test "types that were unified are written alike, and stay free of cycles" (seed: u64) {
  var rng = random.new(seed), types = Types.new()
  var made: List<TypeId> = [types.make(:unknown), types.make(:int)]
  for _ in 0..40 {
    (a, b) = (made[rng.below(made.size)], made[rng.below(made.size)])
    match rng.below(6) {
      0 => made.push(types.make(:unknown))
      1 => made.push(types.make(:list, [a]))
      2 => made.push(types.make(:tuple, [a, b]))
      else => if types.unify(a, b) is :same { expect types.text(a) == types.text(b) }
    }

    // A search for an unknown relies on this.
    for whole in made {
      rank = types.nodes[Int(types.solved(whole))].rank
      expect types.parts(whole).all(part => types.nodes[Int(types.solved(part))].rank <= rank)
      expect not types.parts(whole).any(part => plainly_contains(types, part, types.solved(whole)))
    }
  }
}
