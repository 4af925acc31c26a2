// Region variables, effect variables and the types that carry them, in one union-find graph.
//
// A node's level says which body it belongs to: 0 for the function's signature, 1 for its body, and
// one more for each lambda. Nothing is deeper than a node that leads to it. So when a body ends,
// whatever still has its level can't be reached from outside, and can be freed inside.

pub type Node = index of Unifier.entries
pub type Level = Size

// What a region holds. Types keep these apart, except where a closure houses what it captured.
pub table Content | description: Str {
  lists           | "lists"
  tuples          | "tuples"
  cues            | "cues"
  texts           | "texts"
  closures        | "closures"
  mixed           | "closures and captured values"
}

// An effect's parts are the regions and effects that it includes. A boxed type's first part is its
// region. After that, a list has its item's type, a tuple has its fields' types, a cue has its
// name's if the program joins texts, and a closure has the effect of calling it, its parameters'
// types and its result's.
pub type Kind = unknown | word | boxed | region(Content) | effect

type Entry { kind: Kind, parts: List<Node>, parent: Node, level: Level, last_search: Int = 0 }

pub type Unifier { entries: List<Entry> = [], searches: Int = 0 }

pub fn Unifier.new() -> Unifier { Unifier {} }

// Makes a node with no parts.
pub fn Unifier.fresh(edit self, kind: Kind, level: Level) -> Node {
  node = Node(@entries.size)
  @entries.push(Entry { kind, parts: [], parent: node, level })
  node
}

// Makes the type of a value in a region. None of the parts may be deeper than the region.
pub fn Unifier.boxed(edit self, region: Node, parts: [Node]) -> Node {
  node = @fresh(:boxed, @level_of(region))
  node.parts = [region] + parts
  node
}

pub fn Unifier.root(edit self, node: Node) -> Node {
  var current = node
  while current.parent != current {
    current.parent = current.parent.parent
    current = current.parent
  }

  current
}

pub fn Unifier.kind_of(edit self, node: Node) -> Kind { @root(node).kind }
pub fn Unifier.level_of(edit self, node: Node) -> Level { @root(node).level }
pub fn Unifier.part_of(edit self, node: Node, index: Size) -> Node { @root(node).parts[index] }

// Moves a node, and all that it leads to, out to a level.
pub fn Unifier.lift(edit self, node: Node, level: Level) {
  if @level_of(node) <= level { return }
  var pending: List<Node> = [node]
  while pending.pop() is some(next) {
    root = @root(next)
    if root.level <= level { continue }
    root.level = level
    pending.extend(root.parts)
  }
}

// Adds a region or another effect to an effect.
pub fn Unifier.include(edit self, effect: Node, part: Node) {
  root = @root(effect)
  @lift(part, root.level)
  root.parts.push(part)
}

// Makes two nodes one. Types have already been checked, so this can't fail.
pub fn Unifier.unify(edit self, left: Node, right: Node) {
  var pending: List<(Node, Node)> = [(left, right)]
  while pending.pop() is some((one, other)) {
    var kept = @root(one), merged = @root(other)
    if kept == merged { continue }
    if kept.kind is :unknown or kept.parts.size < merged.parts.size { swap(edit kept, edit merged) }
    level = min(kept.level, merged.level)
    @lift(kept, level)
    @lift(merged, level)
    merged.parent = kept
    if kept.kind is :region(_) and merged.kind != kept.kind { kept.kind = :region(:mixed) }
    parts = replace(edit merged.parts, [])
    if kept.kind is :effect {
      kept.parts.append(parts)
    } else {
      for index, part in parts { pending.push((kept.parts[index], part)) }
    }
  }
}

// Starts a search, in which `explore` gives each node just once.
pub fn Unifier.start_search(edit self) { @searches += 1 }

// Returns the regions and effects that a region or an effect stands for, itself included. It
// doesn't look inside the effects that are further out than `level`.
pub fn Unifier.explore(edit self, node: Node, level: Level) -> List<Node> {
  var found = List<Node>(), pending: List<Node> = [node]
  while pending.pop() is some(next) {
    root = @root(next)
    if root.last_search == @searches { continue }
    root.last_search = @searches
    found.push(root)
    if root.level >= level { pending.extend(root.parts) }
  }

  found
}

test "unifying two types unifies their regions, and moves them to the outer level" {
  var unifier = Unifier.new()
  (near, far) = (unifier.fresh(:region(:lists), 2), unifier.fresh(:region(:lists), 1))
  cues = unifier.fresh(:region(:cues), 2)
  known = unifier.boxed(near, [unifier.boxed(cues, [])])
  unifier.unify(known, unifier.boxed(far, [unifier.fresh(:unknown, 1)]))
  expect unifier.root(near) == unifier.root(far) and unifier.root(cues) != unifier.root(far)
  expect unifier.level_of(near) == 1 and unifier.level_of(cues) == 1
}

test "unified effects include all that either did, even in a cycle" {
  var unifier = Unifier.new()
  (outer, inner) = (unifier.fresh(:effect, 0), unifier.fresh(:effect, 1))
  (a, b) = (unifier.fresh(:region(:cues), 1), unifier.fresh(:region(:cues), 1))
  unifier.include(outer, a)
  unifier.include(inner, b)
  unifier.include(inner, outer)
  unifier.start_search()
  expect unifier.explore(inner, 1).sorted() == [outer, inner, b]
  expect unifier.explore(b, 1).is_empty()

  unifier.unify(outer, inner)
  unifier.start_search()
  expect unifier.explore(outer, 0).sorted() == [unifier.root(inner), a, b]
  expect unifier.level_of(a) == 0 and unifier.level_of(b) == 0
}
