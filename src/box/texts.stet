// How the box holds a text. One that's written out is its index in the code's texts. One that's
// joined is an address, which is higher than any index. There it has its size in bytes, and then
// those bytes, eight to a word, lowest first and padded with zeros.
import ./code { Table }
import ./memory { Memory, word_bytes }

pub data Texts { written: [Text], memory: read Memory }

fn words_for(bytes: Size) -> Size { bytes.ceil_div(word_bytes) }

pub inline fn Texts.is_written(self, text: Int) -> Bool { 0 <= text < @written.size }

fn Texts.size_of(self, text: Int) -> Size {
  if @is_written(text) { @written[text].size } else { @memory.read(text) }
}

// The word that has a text's bytes from `8 * index` on.
fn Texts.word_of(self, text: Int, index: Size) -> u64 {
  if not @is_written(text) { return u64.wrap(@memory.read(text + 1 + index)) }
  @written[text].bytes[word_bytes * index..].first_items(word_bytes).load_le64_padded()
}

pub inline fn Texts.are_equal(self, left: Int, right: Int) -> Bool {
  // The code has each of its texts just once.
  if @is_written(left) and @is_written(right) { return left == right }
  @have_same_bytes(left, right)
}

fn Texts.have_same_bytes(self, left: Int, right: Int) -> Bool {
  size = @size_of(left)
  if @size_of(right) != size { return false }
  for index in 0..words_for(size) {
    if @word_of(left, index) != @word_of(right, index) { return false }
  }

  true
}

// The word that a table's keys would have for a text. It's none for a joined text that's in no key.
pub fn Texts.key_word(self, text: Int, table: Table) -> Int? {
  if @is_written(text) { return text }
  if @size_of(text) > table.longest_text { return none }  // It may be far too long to copy.
  table.texts.get(@spelled(text))
}

// Sets `words` to what's stored for the left text followed by the right.
pub fn Texts.join(self, left: Int, right: Int, edit words: List<Int>) {
  (left_size, right_size) = (@size_of(left), @size_of(right))
  words.clear()
  words.push(left_size + right_size)
  for index in 0..left_size / word_bytes { words.push(Int.wrap(@word_of(left, index))) }

  // The left's last few bytes start a word, so each of the right's spills over into the next.
  shift = 8 * (left_size % word_bytes)
  var spilled: u64 = if shift == 0 { 0 } else { @word_of(left, left_size / word_bytes) }
  for index in 0..words_for(right_size) {
    word = @word_of(right, index)
    words.push(Int.wrap(spilled | (word <<% shift)))
    spilled = if shift == 0 { 0 } else { word >> (64 - shift) }
  }

  if words.size < 1 + words_for(left_size + right_size) { words.push(Int.wrap(spilled)) }
}

// Copies a text out of the box.
pub fn Texts.spelled(self, text: Int) -> Text {
  size = @size_of(text)
  var bytes = List.filled(word_bytes * words_for(size), u8(0))
  for index in 0..words_for(size) { bytes.store_le64(word_bytes * index, @word_of(text, index)) }
  bytes.truncate(size)
  bytes.into_text() else panic("texts are joined only between characters")
}
