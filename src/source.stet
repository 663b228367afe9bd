// Cuts a file into pieces that can be read side by side, and finds the declarations in one.

part proofs/source

import masks
import ./words { Mistake, blank, has_bit, is_blank, padding }

pub data Error { line: Int, message: Text }

// The mistake's offset is from the start of the file.
pub fn locate(file: [u8], mistake: Mistake) -> Error {
  Error { line: file[..mistake.at].count(c => c == '\n') + 1, message: mistake.message }
}

// A piece of this size stays in a core's cache while it's worked on.
pub const usual_piece_size = 512 * 1024

const window_size = 16 * 1024

// Returns where each piece starts, and then the file's size. `look` calls `find_cut` on the bytes
// at an offset.
//
// Each piece but the first starts with a class or a function, so no class is split between two.
pub fn cut<E>(size: Size, piece_size: Size, look: fn(Size, Size) -> Size? fails E) -> List<Size>
    fails E {
  var bounds: List<Size> = [0], at = piece_size
  while at < size {
    count = min(window_size, size - at)
    if look(at, count) is some(offset) {
      bounds.push(at + offset)
      at += offset + piece_size
    } else {
      at += count
    }
  }

  bounds.push(size)
  bounds
}

// Returns the start of a line that begins a class or a function, unless it's the first.
pub fn find_cut(window: [u8]) -> Size? {
  var at = 0
  loop {
    at += (try window[at..].find('\n')) + 1
    rest = window[window.skip(at, blank)..]
    after = rest.strip_prefix("class") else rest.strip_prefix("function")
    if after?.first() is some(c) and is_blank(c) { return at }
  }
}

// Returns where the first line starts, in a piece that's at this offset in its file. Some editors
// begin a file with a byte-order mark, and both readings have to pass over it.
pub fn first_line(text: [u8], offset: Size) -> Size {
  if offset == 0 and text.starts_with("\u{feff}") { 3 } else { 0 }
}

// There are only blanks between the start of a line and this position.
spec fn leads_line(text: [u8], start: Int, at: Int) -> Bool {
  decreases at - start

  if at <= start { return at == start }
  c = text.get(at - 1) else return false
  c == '\n' or (blank.has(c) and leads_line(text, start, at - 1))
}

spec fn is_candidate(text: [u8], start: Int, at: Int) -> Bool {
  leads_line(text, start, at) and match (text.get(at) else 0, text.get(at + 1) else 0) {
    ('a', 'b') | ('c', 'l') | ('f', 'i') | ('f', 'u') | ('m', 'e') => true
    else => false
  }
}

// Returns the offset of each line's first word that begins as a keyword does: with ab, cl, fi, fu
// or me. `start` is that of a line.
pub simd fn find_keywords(text: [u8], start: Size) -> List<Size> {
  claim every at in result { is_candidate(text, start, at) }
  claim every at in start..text.size - padding {
    if is_candidate(text, start, at) { result.has(at) }
  }

  claim every i in 1..result.size { result[i - 1] < result[i] }

  var found = List<Size>(), begins_line: u64 = 1, at = start
  while at < text.size - padding {
    block = text[at..at + 65]
    breaks = masks.bitmask_x64(k => block[k] == '\n')
    blanks = masks.bitmask_x64(k => is_blank(block[k]))
    pairs = masks.bitmask_x64(k => {
      (c, d) = (block[k], block[k + 1])
      ((c == 'a') & (d == 'b'))
        | ((c == 'c') & (d == 'l'))
        | ((c == 'm') & (d == 'e'))
        | ((c == 'f') & ((d == 'i') | (d == 'u')))
    })

    // Adding a bit at the start of a run of blanks carries it to the byte after the run.
    moved = ((breaks <<% 1) | begins_line) +% blanks
    proof carries_over_blanks(text, start, at, breaks, blanks, begins_line)
    begins_line = (breaks >> 63) | u64(Int(moved < blanks))
    var firsts = moved & pairs

    spec var done = 0
    while firsts != 0 {
      invariant 0 <= done <= 64 and are_candidates(text, start, found, at + done)
      invariant every k in 0..64 {
        has_bit(firsts, k) == (k >= done and is_candidate(text, start, at + k))
      }

      proof words.lowest_bit(firsts)
      found.push(at + firsts.trailing_zeros())
      spec done = firsts.trailing_zeros() + 1
      firsts &= firsts - 1
    }

    at += 64
  }

  found
}
