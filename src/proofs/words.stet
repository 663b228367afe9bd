// Why a line's mask of edges gives the words that a plain scan would find.

part of words

pub spec fn has_bit(mask: u64, k: Int) -> Bool { 0 <= k < 64 and (mask >> k) & 1 == 1 }

// The byte at `position` is in one of the words that a line has from `at` on.
spec fn is_in_word(text: [u8], at: Int, position: Int) -> Bool {
  at <= position < words_end(text, at) and text.get(position) is some(c) and word_byte.has(c)
}

// Counting from `start`, the mask has a bit where each of those words starts, and one where it
// ends.
spec fn are_edges(text: [u8], start: Int, at: Int, edges: u64) -> Bool {
  0 <= start <= at <= text.size and words_end(text, at) < start + 64 and every k in 0..64 {
    has_bit(edges, k) == (is_in_word(text, at, start + k) != is_in_word(text, at, start + k - 1))
  }
}

pub proof fn lowest_bit(mask: u64) {
  spec lowest = mask.trailing_zeros()
  claim (mask == 0) == (lowest == 64) and (mask == 0 or has_bit(mask, lowest)) by bits
  claim every k in 0..64 { k >= lowest or not has_bit(mask, k) } by bits
  claim every k in 0..64 {
    has_bit(mask & (mask -% 1), k) == (has_bit(mask, k) and k != lowest)
  } by bits
}

proof fn one_bit_less(mask: u64) {
  require mask != 0
  claim (mask & (mask -% 1)).count_ones() == mask.count_ones() - 1 by bits
}

proof fn run_ends_at(text: [u8], at: Int, end: Int, set: AsciiSet) {
  require 0 <= at <= end <= text.size, end == text.size or not set.has(text[end])
  require every position in at..end { set.has(text[position]) }
  claim run_end(text, at, set) == end
}

proof fn next_word(text: [u8], at: Int) {
  require 0 <= at <= text.size

  spec (first, end) = (word_start(text, at), word_end(text, at))
  claim at <= first <= end <= words_end(text, at) and words_end(text, end) == words_end(text, at)
  claim if first == end { words_end(text, at) == end }
}

// The two lowest bits are the next word's edges, and the others are those of the words after it.
proof fn takes_word(text: [u8], start: Int, at: Int, edges: u64) {
  require are_edges(text, start, at, edges)

  spec (first, end) = (word_start(text, at), word_end(text, at))
  spec rest = edges & (edges -% 1)
  claim (edges == 0) == (first == end)
  claim if edges != 0 {
    first == start + edges.trailing_zeros()
      and rest != 0
      and end == start + rest.trailing_zeros()
      and are_edges(text, start, end, rest & (rest -% 1))
      and ((rest & (rest -% 1)) != 0 or word_count(text, end) == 0)
  }

  next_word(text, at)
  lowest_bit(edges)
  lowest_bit(rest)
  prove every position in start - 1..start + 64 {
    is_in_word(text, at, position) == (first <= position < end or is_in_word(text, end, position))
  }

  if first < end {
    prove has_bit(edges, first - start) and has_bit(edges, end - start)
    prove edges.trailing_zeros() == first - start
    prove has_bit(rest, end - start)
    prove rest.trailing_zeros() == end - start
    has_edge(text, start, end, rest & (rest -% 1))
  }
}

proof fn has_edge(text: [u8], start: Int, at: Int, edges: u64) {
  require are_edges(text, start, at, edges)
  claim word_count(text, at) == 0 or edges != 0
}

proof fn counts_words(text: [u8], start: Int, at: Int, edges: u64) {
  require are_edges(text, start, at, edges)
  decreases text.size - at
  claim edges.count_ones() == 2 * word_count(text, at)

  takes_word(text, start, at, edges)
  if edges != 0 {
    rest = edges & (edges -% 1)
    one_bit_less(edges)
    counts_words(text, start, word_end(text, at), rest & (rest -% 1))
  }
}

spec fn without_lowest(mask: u64) -> u64 { mask & (mask -% 1) }

proof fn adjacent_bits(mask: u64) {
  spec lowest = mask & (0 -% mask)
  spec rest = mask ^ (lowest *% 3)
  spec are_adjacent = without_lowest(mask).trailing_zeros() == mask.trailing_zeros() + 1
  claim if mask == 0 { rest == 0 } by bits
  claim if without_lowest(mask) != 0 { (rest & (lowest <<% 1) == 0) == are_adjacent } by bits
  claim if without_lowest(mask) != 0 and are_adjacent {
    rest == without_lowest(without_lowest(mask))
  } by bits
}

proof fn takes_destination(text: [u8], start: Int, at: Int, edges: u64) {
  require are_edges(text, start, at, edges), edges != 0

  spec (after, ahead) = (word_end(text, at), without_lowest(without_lowest(edges)))
  spec rest = without_lowest(without_lowest(ahead))
  claim word_count(text, at) == 1 + word_count(text, after)
    and (ahead == 0) == (word_count(text, after) == 0)
  claim if ahead != 0 {
    word_start(text, after) == start + ahead.trailing_zeros()
      and without_lowest(ahead) != 0
      and word_end(text, after) == start + without_lowest(ahead).trailing_zeros()
      and word_count(text, after) == 1 + word_count(text, word_end(text, after))
      and (rest == 0) == (word_count(text, word_end(text, after)) == 0)
      and are_edges(text, start, word_end(text, after), rest)
  }

  takes_word(text, start, at, edges)
  takes_word(text, start, after, ahead)
  if ahead != 0 { takes_word(text, start, word_end(text, after), rest) }
}
