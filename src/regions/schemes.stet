// What a function's callers have to know about its regions.
//
// A signature has a slot for each region and each effect in its skeletons. Every call fills the
// slots afresh, even a recursive one. A scheme only relates slots, so a signature has finitely many
// schemes.
import ./skeletons { Skeleton }
import ./unifier { Content, Kind, Level, Node, Unifier }

// Slots are numbered from left to right, with a value's region before its parts'. So a closure's
// effect comes just after its region. Where several are the same, the first stands for them all.
pub type Slot = Size

// The scheme with empty lists is the most general.
pub data Scheme {
  same: List<(Slot, Slot)> = [],    // a slot, and the earlier one that it's the same as
  latent: List<(Slot, Slot)> = [],  // a closure's effect, and something that it includes
  touches: List<Slot> = [],         // what a call may read or allocate in
  fills: List<Slot> = [],           // the regions that it may allocate in, which callers pass to it
  mixed: List<Slot> = [],           // the closures' regions that house other kinds of value
}

// One use of a scheme. `types` has the parameters' types and then the result's.
pub data Instance { types: List<Node>, slots: List<Node> }

// Gives a signature's types their regions and effects.
type Spreader {
  level: Level,
  is_call: Bool,
  slots: List<Node> = [],
  variables: Map<Text, Node> = Map(),
}

fn Spreader.next_slot(edit self, edit unifier: Unifier, kind: Kind) -> Node {
  node = unifier.fresh(kind, @level)
  @slots.push(node)
  node
}

fn Spreader.spread_all(edit self, edit unifier: Unifier, types: [Skeleton]) -> List<Node> {
  types.map(skeleton => @spread(edit unifier, skeleton))
}

fn Spreader.spread(edit self, edit unifier: Unifier, skeleton: Skeleton) -> Node {
  match skeleton {
    // A function can't look inside a value whose type is a variable, so there it's just a word.
    :variable(name) if @is_call => {
      unknown = unifier.fresh(:unknown, @level)
      @variables.get_or_insert(name, unknown)
    }
    :word(_) | :variable(_) => unifier.fresh(:word, @level)
    :boxed(content, parts) =>
      unifier.boxed(@next_slot(edit unifier, :region(content)), @spread_all(edit unifier, parts))
    :effect => @next_slot(edit unifier, :effect)
  }
}

// Makes fresh regions and effects for a signature. At level 0 they're the function's own, and at
// any other they're a call's.
pub fn Scheme.instantiate(
  self,
  edit unifier: Unifier,
  signature: [Skeleton],
  level: Level,
) -> Instance {
  var spreader = Spreader { level, is_call: level > 0 }
  types = spreader.spread_all(edit unifier, signature)
  slots = spreader.slots
  for (slot, earlier) in @same { unifier.unify(slots[earlier], slots[slot]) }
  for (effect, part) in @latent { unifier.include(slots[effect], slots[part]) }
  for slot in @mixed {
    unifier.unify(slots[slot], unifier.fresh(:region(:mixed), level))
  }

  Instance { types, slots }
}

// Reads a function's scheme from its slots, once its body has been unified with them. `touched`
// and `filled` have what the body touches and allocates in.
pub fn generalize(edit unifier: Unifier, own: Instance, touched: [Node], filled: [Node]) -> Scheme {
  slots = own.slots
  house_captured_regions(edit unifier, slots, filled)
  var scheme = Scheme {}, slot_of = Map<Node, Slot>()
  for slot, node in slots {
    first = slot_of.get_or_insert(unifier.root(node), slot)
    if first != slot { scheme.same.push((slot, first)) }
  }

  for node, slot in slot_of {
    if unifier.kind_of(node) is :region(:mixed) { scheme.mixed.push(slot) }
    if unifier.kind_of(node) is not :effect { continue }
    for part in slots_reached(edit unifier, [node], slot_of) {
      if part != slot { scheme.latent.push((slot, part)) }
    }
  }

  scheme.touches = slots_reached(edit unifier, touched, slot_of)
  scheme.fills = slots_reached(edit unifier, filled, slot_of)
  scheme
}

// A closure can hold on to a region that has no slot, such as that of a list which it captured.
// Such a region is merged with the closure's own. Giving it a new slot would free it no sooner in
// most cases, and a recursive function could then need more slots on every pass.
//
// If nothing is joined in a region of texts, they're all written out, and need no home.
fn house_captured_regions(edit unifier: Unifier, slots: [Node], filled: [Node]) {
  var captured = List<(Node, Node)>()
  has_slot = Set.of(slots.map(node => unifier.root(node)))
  is_filled = Set.of(filled.map(node => unifier.root(node)))
  unifier.start_search()
  for slot, effect in slots {
    if unifier.kind_of(effect) is not :effect { continue }
    for node in unifier.explore(effect, 0) {
      if unifier.kind_of(node) is :region(:texts) and not is_filled.has(node) { continue }
      if unifier.kind_of(node) is :region(_) and not has_slot.has(node) {
        captured.push((slots[slot - 1], node))
      }
    }
  }

  for (home, region) in captured { unifier.unify(home, region) }
}

fn slots_reached(edit unifier: Unifier, starts: [Node], slot_of: Map<Node, Slot>) -> List<Slot> {
  unifier.start_search()
  starts.flat_map(start => unifier.explore(start, 0)).filter_map(node => slot_of.get(node)).sorted()
}

// Writes signatures with their regions. `names` has each slot's name so far.
type Writer { scheme: read Scheme, names: List<Text> = [] }

// Names the next slot, and returns it.
fn Writer.next_slot(edit self, letter: Str) -> Slot {
  slot = @names.size
  first = @scheme.same.first_where(pair => pair.0 == slot)?.1 else slot
  @names.push("{letter}{first + 1}")
  slot
}

fn Writer.types(edit self, types: [Skeleton]) -> List<Text> {
  types.map(skeleton => @type_text(skeleton))
}

fn Writer.type_text(edit self, skeleton: Skeleton) -> Text {
  match skeleton {
    :word(name) | :variable(name) => name
    :boxed(content, parts) => {
      slot = @next_slot("p")
      inside = @types(parts)
      boxed_text(content, inside, @names[slot])
    }
    :effect => {
      slot = @next_slot("e")
      @names[slot]
    }
  }
}

fn boxed_text(content: Content, parts: [Text], region: Str) -> Text {
  match content {
    :texts => "Text@{region}"
    :cues => if parts is [name] { "Cue({name})@{region}" } else { "Cue@{region}" }
    :lists => "[{parts[0]}]@{region}"
    :tuples => "({parts.join(", ")})@{region}"
    :closures => {
      (effect, parameters, result) = (parts[0], parts[1..parts.size - 1], parts[parts.size - 1])
      "(fn({parameters.join(", ")}) -{effect}-> {result})@{region}"
    }
    :mixed => panic("only inference mixes a region")
  }
}

// Describes a function, as in "fn rest([a]@p1) -> [a]@p1 touches {p1}". The regions that it's
// passed go in angle brackets after its name.
pub fn Scheme.describe(self, name: Str, signature: [Skeleton]) -> Text {
  var writer = Writer { scheme: self }
  var types = writer.types(signature)
  result = types.pop() else panic("a signature has a result")
  passed = if @fills.is_empty() { "" } else { "<{named(@fills, writer.names)}>" }
  var text =
    "fn {name}{passed}({types.join(", ")}) -> {result} touches \{{named(@touches, writer.names)}}"
  for pairs in @latent.chunks_by(pair => pair.0) {
    text.add(", {writer.names[pairs[0].0]} has \{{named(pairs.map(pair => pair.1), writer.names)}}")
  }

  text
}

fn named(slots: [Slot], names: [Text]) -> Text { slots.map(slot => names[slot]).join(", ") }
