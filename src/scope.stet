// The local names that are in scope, each with what it stands for. A newer name hides an older one.

// The Int is how many names were in scope before this one.
pub type Scope<T> { meanings: Map<Text, List<(Int, T)>> = Map(), names: List<Text> = [] }

pub fn Scope.new<T>() -> Scope<T> { Scope {} }

// Returns a mark to pass to `leave` or `has_since`.
pub fn Scope.mark(self) -> Size { @names.size }

pub fn Scope.bind(edit self, name: Str, take meaning: T) {
  @meanings.get_or_insert(name, []).push((@names.size, meaning))
  @names.push(name)
}

pub fn Scope.find(self, name: Str) -> read T? { (try @meanings.get(name)?.last()).1 }

pub fn Scope.has_since(self, mark: Size, name: Str) -> Bool {
  @meanings.get(name)?.last() is some((position, _)) and position >= mark
}

// Forgets the names that were bound since the mark.
pub fn Scope.leave(edit self, mark: Size) {
  for name in @names.split_off(mark) { _ = @meanings[name].pop() }
}

test "a name hides an older one until its scope ends" {
  var scope = Scope<Int>.new()
  scope.bind("a", 1)
  mark = scope.mark()
  expect not scope.has_since(mark, "a")
  scope.bind("a", 2)
  scope.bind("b", 3)
  expect scope.find("a") is some(2) and scope.has_since(mark, "a")
  scope.leave(mark)
  expect scope.find("a") is some(1) and scope.find("b") is none
}
