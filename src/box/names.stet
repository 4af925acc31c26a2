// The names of the effects that a show has fired. The schedule outlasts every arena, so these are
// copies, kept outside the box.
import ./texts { Texts }

// The joined names have come to more bytes than were allowed.
pub data TooManyNames {}

// An effect is its name's position in `listed`.
pub type Names {
  listed: Set<Text> = Set(),
  written_effects: List<u32?>,  // the effect of each of the code's texts, once it has been fired
  joined_bytes_left: Size,
}

pub fn Names.new(written_count: Size, max_joined_bytes: Size) -> Names {
  Names { written_effects: List.filled(written_count, none), joined_bytes_left: max_joined_bytes }
}

// Returns the effect that a text names, and lists the name if it's new.
pub inline fn Names.effect_of(edit self, texts: Texts, text: Int) -> u32 {
  if not texts.is_written(text) { return @list_joined(texts.spelled(text)) }
  if @written_effects[text] is some(effect) { return effect }
  effect = @list(texts.written[text])
  @written_effects[text] = effect
  effect
}

fn Names.list_joined(edit self, take name: Text) -> u32 {
  if @listed.position(name) is some(effect) { return u32(effect) }
  @joined_bytes_left = Size.of(@joined_bytes_left - name.size) else fail TooManyNames {}
  @list(name)
}

fn Names.list(edit self, take name: Text) -> u32 {
  // No cue that's been fired changes its name.
  claim @listed.keys().starts_with((old @listed).keys())
  claim @listed.keys()[result] == old name

  if @listed.position(name) is some(effect) { return u32(effect) }
  @listed.put(name)
  u32(@listed.size - 1)
}

pub spec fn are_all_different(names: [Text]) -> Bool {
  every j in 0..names.size {
    every i in 0..j { names[i] != names[j] }
  }
}

pub fn Names.into_list(take self) -> List<Text> {
  claim are_all_different(result)

  @listed.into_list()
}
