// Splits the bytecode's text into lines and words, a vector of bytes at a time.
//
// Every text here is *padded*: it has `padding` more bytes after its end, so that a whole vector
// can be read from anywhere in it.

part proofs/words

import masks
import ./buffer { Buffer }

// The longest read is the 65 bytes of `source.find_keywords`. This rounds that up to whole vectors
// of 32 bytes, and any size from 65 up would do.
pub const padding = 96

pub fn padded(text: [u8]) -> List<u8> {
  var bytes = List<u8>.filled(text.size + padding, '\n')
  bytes[..text.size].copy_from(text)
  bytes
}

// A mistake in the line that has this offset.
pub data Mistake { at: Size, message: Text }

pub data Word { text: [u8], at: Int, size: Size }

pub inline fn Word.bytes(self) -> [u8] { @text[@at..@at + @size] }

pub inline fn Word.after(self, count: Size) -> Word {
  Word { text: @text, at: @at + count, size: @size - count }
}

pub Word is Shown {
  fn text(self) -> Text { @bytes().utf8_lossy() }
}

pub fn Word.mistake(self, message: Str) -> Mistake { Mistake { at: @at, message } }

// A word of up to 16 bytes, followed by zeros. No word has a zero byte, so equal keys mean equal
// words. A longer word's key is all zeros.
pub data Key { low: u64, high: u64 }

pub const max_key_size = 16

fn low_bytes(count: Int) -> u64 {
  if count >= 8 { u64.max_value() } else { (u64(1) << (8 * max(count, 0))) - 1 }
}

const key_masks = List.filled_by(max_key_size + 2, size => {
  kept = if size > max_key_size { 0 } else { size }
  Key { low: low_bytes(kept), high: low_bytes(kept - 8) }
})

pub inline fn Word.key(self) -> Key {
  mask = key_masks[min(@size, max_key_size + 1)]
  bytes = @text[@at..@at + 16]
  Key { low: bytes.load_le64(0) & mask.low, high: bytes.load_le64(8) & mask.high }
}

pub inline fn Word.hash(self) -> u32 {
  // The first, middle and last eight bytes cover most words, with no branch on the size.
  mask = key_masks[min(@size, 8)].low
  last = max(@size - 8, 0)
  var sum = (@text.load_le64(@at) & mask) *% 0x9e37_79b9_7f4a_7c15
    +% ((@text.load_le64(@at + (last >> 1)) & mask) *% 0xc2b2_ae3d_27d4_eb4f).rotate_left(21)
    +% ((@text.load_le64(@at + last) & mask) *% 0x1656_67b1_9e37_79f9).rotate_left(42)
    +% u64(@size)
  if @size > 24 {
    for at in 8..last by 8 {
      sum = ((sum ^ @text.load_le64(@at + at)) *% 0x9e37_79b9_7f4a_7c15).rotate_left(29)
    }
  }

  u32(((sum ^ (sum >> 32)) *% 0xd6e8_feb8_6659_fd93) >> 32)
}

spec fn Word.fits(self) -> Bool { 0 <= @at and @at + @size <= @text.size }

pub inline fn Word.is_same(self, other: Word) -> Bool {
  claim if @fits() and other.fits() {
    result == (@text[@at..@at + @size] == other.text[other.at..other.at + other.size])
  }

  if @size != other.size { return false }
  if @size > 32 { return @bytes() == other.bytes() }
  (left, right) = (@text[@at..@at + 32], other.text[other.at..other.at + 32])
  same = masks.bitmask_x32(k => left[k] == right[k])
  count = (~same).trailing_zeros()
  count >= @size
}

pub inline fn Word.put(self, edit out: Buffer) {
  if @size <= buffer.short { out.put_short(@text, @at, @size) } else { out.put(@bytes()) }
}

// The words that mean something. The first five begin a declaration, and are reserved.
pub table Term | spelling: Str {
  class        | "class"
  field        | "field"
  method       | "method"
  abstract     | "abstract"
  function     | "function"
  local        | "local"
  constant     | "const"
  null         | "null"
  move         | "move"
  add          | "add"
  subtract     | "subtract"
  multiply     | "multiply"
  less         | "less"
  equal        | "equal"
  new          | "new"
  get          | "get"
  set          | "set"
  call         | "call"
  super        | "super"
  invoke       | "invoke"
  jump         | "jump"
  jump_if      | "jump_if"
  print        | "print"
  leave        | "return"
  int          | "int"
  other        | ""
}

pub inline fn Term.is_keyword(self) -> Bool { Int(self) <= Int(Term.function) }

data TermEntry { key: u64, term: Term }

// This multiplier gives each term a place of its own.
inline fn term_place(key: u64) -> Int { Int((key *% 0x090b_20bb_257e_8455) >> 58) }

const terms = List.filled_by(64, place => {
  for term in Term.all {
    key = term.spelling.bytes.load_le64_padded()
    if term_place(key) == place { return TermEntry { key, term } }
  }

  TermEntry { key: 0, term: :other }
})

pub inline fn Word.term(self) -> Term {
  key = @key()
  entry = terms[term_place(key.low)]
  if ((entry.key ^ key.low) | key.high) == 0 { entry.term } else { :other }
}

pub const blank = ascii_set(" \t\r")
pub const word_byte = ascii_set_where(c => c > ' ' and c != '#')
const name_byte = ascii_set_where(c => c is 'a'..='z' | 'A'..='Z' | '0'..='9' | '_')

pub inline fn is_blank(c: u8) -> Bool { (c == ' ') | (c == '\t') | (c == '\r') }

// Returns the word at this offset, which is empty if there's none.
pub fn word_at(text: [u8], at: Size) -> Word {
  Word { text, at, size: text.skip(at, word_byte) - at }
}

// Returns the letters, digits and underscores that the word begins with.
pub inline fn Word.leading_name(self) -> Word {
  block = @text[@at..@at + 32]
  others = ~masks.bitmask_x32(k => {
    c = block[k]
    ((c | 32) -% 'a' < 26) | (c -% '0' < 10) | (c == '_')
  })

  size = if others == 0 { @bytes().skip(0, name_byte) } else { others.trailing_zeros() }
  Word { ..self, size: min(size, @size) }
}

// This is for a word that has only letters, digits and underscores.
inline fn Word.is_free_name(self) -> Bool {
  @size > 0 and not @text[@at].is_digit() and not @term().is_keyword()
}

pub inline fn Word.check_name(self) fails Mistake {
  if @leading_name().size != @size or not @is_free_name() { fail @bad_name() }
}

fn Word.bad_name(self) -> Mistake {
  @mistake(
    if @term().is_keyword() { "'{self}' is a reserved word" } else { "'{self}' isn't a name" }
  )
}

// Splits a word such as `width:int`.
pub inline fn Word.typed_name(self) -> (Word, Word) fails Mistake {
  name = @leading_name()
  if name.size == @size or @text[@at + name.size] != ':' or not name.is_free_name() {
    fail @bad_typed_name()
  }

  (name, @after(name.size + 1))
}

fn Word.bad_typed_name(self) -> Mistake {
  size = @bytes().find(':') else return @mistake("expected NAME:TYPE, not '{self}'")
  Word { ..self, size }.bad_name()
}

// The words of one line, which are taken in order.
//
// `edges` has a bit where each word that's left starts, and one where it ends, counting from
// `start`. It's 0 for words that don't fit in 64 bytes, and then the next word is found from
// `start`.
pub type Line { text: [u8], start: Size, edges: u64, pub readonly left: Int }

// The words that a line has left, to be kept apart from its text.
pub type Rest { start: Size, edges: u64, left: Int }

pub inline fn Rest.empty() -> Rest { Rest { start: 0, edges: 0, left: 0 } }
pub inline fn Line.rest(self) -> Rest { Rest { start: @start, edges: @edges, left: @left } }

pub inline fn Rest.line(self, text: [u8]) -> Line {
  from text

  Line { text, start: @start, edges: @edges, left: @left }
}

// Where a line's comment or line break is, and where the next line starts.
pub data LineEnd { words: Size, next: Size }

// What the claims mean by words, a byte at a time. Each function looks on from a position.
const line_byte = ascii_set_where(c => blank.has(c) or word_byte.has(c))

spec fn run_end(text: [u8], at: Int, set: AsciiSet) -> Int {
  if 0 <= at <= text.size { text.skip(at, set) } else { at }
}

spec fn word_start(text: [u8], at: Int) -> Int { run_end(text, at, blank) }
spec fn word_end(text: [u8], at: Int) -> Int { run_end(text, word_start(text, at), word_byte) }
spec fn words_end(text: [u8], at: Int) -> Int { run_end(text, at, line_byte) }

spec fn word_count(text: [u8], at: Int) -> Int {
  decreases text.size - at
  claim result >= 0

  if word_end(text, at) == word_start(text, at) {
    0
  } else {
    1 + word_count(text, word_end(text, at))
  }
}

spec fn Word.is_next(self, text: [u8], at: Int) -> Bool {
  @text == text and @at == word_start(text, at) and @at + @size == word_end(text, at)
}

// The words that the line has left are those from this position on.
spec fn Line.is_at(self, at: Int) -> Bool {
  0 <= at <= @text.size
    and @left == word_count(@text, at)
    and if @edges == 0 { @left == 0 or @start == at } else { are_edges(@text, @start, at, @edges) }
}

pub inline fn line_at(text: [u8], start: Size) -> (Line, LineEnd) fails Mistake {
  // It's refused just when its words are ended by something other than a comment or a line break.
  claim succeeds == (text.get(words_end(text, start)) is some('\n' | '#'))
  claim if succeeds {
    (line, end) = result
    line.text == text
      and line.is_at(start)
      and end.words == words_end(text, start)
      and is_next_line(text, start, end.next)
  }

  block = text[start..start + 64]
  breaks = masks.bitmask_x64(k => block[k] == '\n')
  printed = masks.bitmask_x64(k => i8.wrap(block[k]) > 32)
  hashes = masks.bitmask_x64(k => block[k] == '#')
  blanks = masks.bitmask_x64(k => is_blank(block[k]))
  stops = ~(printed | blanks) | hashes
  before_stop = (stops -% 1) & ~stops
  spec stop = stops.trailing_zeros()

  proof lowest_bit(stops)
  if ((breaks | hashes) & (before_stop +% 1)) == 0 {
    (left, end) = measure_line(text, start)
    return (Line { text, start, edges: 0, left }, end)
  }

  prove stop < 64 and (has_bit(breaks, stop) or has_bit(hashes, stop)) by bits
  proof run_ends_at(text, start, start + stop, line_byte)
  in_words = printed & before_stop
  prove every k in 0..64 { has_bit(in_words, k) == (has_bit(printed, k) and k < stop) } by bits
  prove every k in 0..64 { has_bit(in_words, k) == is_in_word(text, start, start + k) }
  edges = in_words ^ (in_words <<% 1)
  proof {
    counts_words(text, start, start, edges)
    lowest_bit(breaks)
  }

  size = if breaks == 0 { text[start..].find_or_end('\n') } else { breaks.trailing_zeros() }
  end = LineEnd { words: start + stops.trailing_zeros(), next: start + size + 1 }
  (Line { text, start, edges, left: edges.count_ones() >> 1 }, end)
}

fn measure_line(text: [u8], start: Size) -> (Size, LineEnd) fails Mistake {
  claim succeeds == (text.get(words_end(text, start)) is some('\n' | '#'))
  claim if succeeds {
    result.0 == word_count(text, start)
      and result.1.words == words_end(text, start)
      and is_next_line(text, start, result.1.next)
  }

  spec var passed = Int(start)
  var count = 0, at = text.skip(start, blank)
  while text[at] is not '\n' | '#' {
    invariant start <= passed <= text.size
      and at == word_start(text, passed)
      and words_end(text, passed) == words_end(text, start)
    invariant count + word_count(text, passed) == word_count(text, start)

    proof next_word(text, passed)
    end = text.skip(at, word_byte)
    if end == at {
      fail Mistake { at, message: "only a comment can have this character" }
    }

    count += 1
    at = text.skip(end, blank)
    spec passed = end
  }

  proof next_word(text, passed)
  (count, LineEnd { words: at, next: at + text[at..].find_or_end('\n') + 1 })
}

// Takes the next word. There has to be one left.
pub inline fn Line.word(edit self) -> Word {
  claim @text == old @text and @left == old @left - 1
  claim every at: Size {
    if (old self).is_at(at) and old @left > 0 {
      result.is_next(@text, at) and @is_at(word_end(@text, at))
    }
  } by {
    if old @edges != 0 and (old self).is_at(at) { takes_word(@text, @start, at, old @edges) }
  }

  @left -= 1
  if @edges == 0 {
    (at, end) = find_word(@text, @start)
    @start = end
    return Word { text: @text, at, size: end - at }
  }

  first = @edges.trailing_zeros()
  rest = @edges & (@edges - 1)
  @edges = rest & (rest -% 1)
  Word { text: @text, at: @start + first, size: rest.trailing_zeros() - first }
}

fn find_word(text: [u8], start: Size) -> (Size, Size) {
  at = text.skip(start, blank)
  (at, text.skip(at, word_byte))
}

spec fn is_equals_sign(text: [u8], at: Int) -> Bool {
  text.get(word_start(text, at)) == '=' and word_end(text, at) == word_start(text, at) + 1
}

// Returns the first word, and whether it's followed by `=` and more. Only then does it take the
// two.
pub inline fn Line.destination(edit self) -> (Word, Bool) {
  claim every at: Size {
    if (old self).is_at(at) and old @left > 0 {
      after = word_end(@text, at)
      result.0.is_next(@text, at)
        and result.1 == (old @left >= 3 and is_equals_sign(@text, after))
        and @is_at(if result.1 { word_end(@text, after) } else { at })
    }
  } by {
    if old @edges != 0 and (old self).is_at(at) { takes_destination(@text, @start, at, old @edges) }
  }

  var ahead = self
  first = ahead.word()
  if @edges == 0 {
    is_assigned = ahead.left >= 2 and ahead.word().bytes() == "="
    if is_assigned { self = ahead }
    return (first, is_assigned)
  }

  // About half of the lines are assignments, so this has no branch.
  second = ahead.edges & (0 -% ahead.edges)
  rest = ahead.edges ^ (second *% 3)
  is_assigned = (@text[@start + ahead.edges.trailing_zeros()] == '=')
    & ((rest & (second <<% 1)) == 0)
    & (rest != 0)
  proof adjacent_bits(ahead.edges)
  @edges ^= (@edges ^ rest) & (0 -% u64(Int(is_assigned)))
  prove @edges == if is_assigned { rest } else { old @edges } by bits
  @left -= 2 * Int(is_assigned)
  (first, is_assigned)
}

spec fn is_next_line(text: [u8], start: Int, next: Int) -> Bool {
  start < next <= text.size + 1
    and (text.get(next - 1) else '\n') == '\n'
    and every at in start..next - 1 { text.get(at) != '\n' }
}

pub inline fn Line.mistake(self, message: Str) -> Mistake { Mistake { at: @start, message } }
