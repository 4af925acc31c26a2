// The types of one function's expressions, and their unification.
//
// Types share their parts, and `let b = (a, a)` doubles a type's written size. So nothing here
// visits a part twice, and nothing recurses without a limit.

pub type TypeId = index of Types.nodes

// A function's parts are its parameters and then its result.
pub type Shape = unknown | int | time | bool | text | cue | variable(Text) | list | tuple | function

// A type's rank is at least that of each of its parts, so a search for an unknown can skip any type
// of a lower rank.
type Node {
  shape: Shape,
  parts: List<TypeId>,
  rank: Size,
  solution: TypeId? = none,
  last_search: Int = 0,
}

pub type Types { nodes: List<Node> = [], searches: Int = 0 }

pub type Outcome = same | different | circular

pub fn Types.new() -> Types { Types {} }

pub fn Types.make(edit self, take shape: Shape, take parts: List<TypeId> = []) -> TypeId {
  @nodes.push(Node { shape, parts, rank: @nodes.size })
  TypeId(@nodes.size - 1)
}

fn Types.solved(self, id: TypeId) -> TypeId {
  var current = id
  while current.solution is some(next) { current = next }
  current
}

pub fn Types.shape(self, id: TypeId) -> Shape { @solved(id).shape }
pub fn Types.parts(self, id: TypeId) -> List<TypeId> { @solved(id).parts }

// Solves unknowns so that the two types are the same, if that can be done.
pub fn Types.unify(edit self, left: TypeId, right: TypeId) -> Outcome {
  var pending: List<(TypeId, TypeId)> = [(left, right)], seen = Set<(TypeId, TypeId)>()
  while pending.pop() is some((one, other)) {
    (a, b) = (@solved(one), @solved(other))
    if a == b { continue }
    if a.shape is :unknown or b.shape is :unknown {
      // The newer of two unknowns points to the older, which keeps their chains short.
      solves_a = a.shape is :unknown and (b.shape is not :unknown or a > b)
      (unknown, solution) = if solves_a { (a, b) } else { (b, a) }
      if not @solve(unknown, solution) { return :circular }
    } else if a.shape != b.shape or a.parts.size != b.parts.size {
      return :different
    } else if not a.parts.is_empty() and not seen.has((a, b)) {
      seen.add((a, b))
      for index, part in a.parts { pending.push((part, b.parts[index])) }
    }
  }

  // Types that are now the same become one, so that their parts are never compared again. That
  // waits until here, since a message about two that differ has to show both.
  for (one, other) in seen {
    (a, b) = (@solved(one), @solved(other))
    if a == b { continue }
    if (a.rank, a) > (b.rank, b) { a.solution = b } else { b.solution = a }
  }

  :same
}

// Whether a type contains an unknown. It skips the parts that the current search has been to, and
// adds the others to `searched`.
fn Types.search(edit self, whole: TypeId, unknown: TypeId, edit searched: List<TypeId>) -> Bool {
  var pending: List<TypeId> = [whole]
  while pending.pop() is some(next) {
    id = @solved(next)
    if id == unknown { return true }
    if id.rank < unknown.rank or id.last_search == @searches { continue }
    id.last_search = @searches
    searched.push(id)
    pending.extend(id.parts)
  }

  false
}

// The position of the first of these types that contains an unknown.
pub fn Types.find_containing(edit self, wholes: [TypeId], unknown: TypeId) -> Size? {
  @searches += 1
  var searched = List<TypeId>()
  sought = @solved(unknown)
  for position, whole in wholes {
    if @search(whole, sought, edit searched) { return position }
  }

  none
}

// Makes an unknown stand for a type, unless that type contains it.
fn Types.solve(edit self, unknown: TypeId, solution: TypeId) -> Bool {
  @searches += 1
  var searched = List<TypeId>()
  if @search(solution, unknown, edit searched) { return false }

  // These become parts of whatever has the unknown in it.
  for id in searched { id.rank = unknown.rank }
  unknown.solution = solution
  true
}

const max_shown_bytes = 120

// Writes a type as a program would. An unknown is `_`, and a very long type is cut short.
pub fn Types.text(self, id: TypeId) -> Text {
  var out = ""
  @write(id, edit out)
  out
}

fn Types.write(self, id: TypeId, edit out: Text) {
  parts = @parts(id)
  match @shape(id) {
    :unknown => out.add("_")
    :int => out.add("Int")
    :time => out.add("Time")
    :bool => out.add("Bool")
    :text => out.add("Text")
    :cue => out.add("Cue")
    :variable(name) => out.add(name)
    :list => @write_all("[", parts, "]", edit out)
    :tuple => @write_all("(", parts, ")", edit out)
    :function => {
      @write_all("fn(", parts[..parts.size - 1], ")", edit out)
      @write_all(" -> ", parts[parts.size - 1..], "", edit out)
    }
  }
}

fn Types.write_all(self, opener: Str, parts: [TypeId], closer: Str, edit out: Text) {
  out.add(opener)
  for index, part in parts {
    if index > 0 { out.add(", ") }
    if out.size > max_shown_bytes {
      out.add("…")
      break
    }

    @write(part, edit out)
  }

  out.add(closer)
}

test "unifying solves unknowns, and refuses a type that holds itself" {
  var types = Types.new()
  (a, b, int) = (types.make(:unknown), types.make(:unknown), types.make(:int))
  function = types.make(:function, [a, types.make(:list, [a])])
  expect types.unify(a, function) == :circular
  expect types.unify(function, types.make(:function, [int, b])) == :same
  expect types.text(function) == "fn(Int) -> [Int]" and types.text(b) == "[Int]"
  expect types.unify(a, types.make(:time)) == :different
}

test "a type that doubles a hundred times is quick to unify and to show" {
  var types = Types.new()
  var left = types.make(:unknown), right = types.make(:int)
  for _ in 0..100 {
    (left, right) = (types.make(:tuple, [left, left]), types.make(:tuple, [right, right]))
  }

  expect types.unify(left, right) == :same
  expect types.text(left).size < 1000
}
