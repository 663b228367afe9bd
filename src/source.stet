// Cuts a file into pieces that can be read side by side, and finds the declarations in one.

import masks
import ./words { Mistake, blank, is_blank, padding }

pub data Error { line: Int, message: Text }

// The mistake's offset is from the start of the file.
pub fn locate(file: [u8], mistake: Mistake) -> Error {
  Error { line: file[..mistake.at].count(c => c == '\n') + 1, message: mistake.message }
}

// A piece of this size stays in a core's cache while it's worked on.
pub const usual_piece_size = 512 * 1024

const window_size = 16 * 1024

// Returns where each piece starts, and then the file's size. `look` calls `find_cut` on the bytes
// at an offset.
//
// Each piece but the first starts with a class or a function, so no class is split between two.
pub fn cut<E>(size: Size, piece_size: Size, look: fn(Size, Size) -> Size? fails E) -> List<Size>
    fails E {
  var bounds: List<Size> = [0], at = piece_size
  while at < size {
    count = min(window_size, size - at)
    if look(at, count) is some(offset) {
      bounds.push(at + offset)
      at += offset + piece_size
    } else {
      at += count
    }
  }

  bounds.push(size)
  bounds
}

// Returns the start of a line that begins a class or a function, unless it's the first.
pub fn find_cut(window: [u8]) -> Size? {
  var at = 0
  loop {
    at += (try window[at..].find('\n')) + 1
    rest = window[window.skip(at, blank)..]
    after = rest.strip_prefix("class") else rest.strip_prefix("function")
    if after?.first() is some(c) and is_blank(c) { return at }
  }
}

// Returns where the first line starts, in a piece that's at this offset in its file. Some editors
// begin a file with a byte-order mark, and both readings have to pass over it.
pub fn first_line(text: [u8], offset: Size) -> Size {
  if offset == 0 and text.starts_with("\u{feff}") { 3 } else { 0 }
}

// Appends the offset of each line's first word that begins as a keyword does: with ab, cl, fi, fu
// or me. `start` is that of a line.
pub simd fn find_keywords(text: [u8], start: Size, edit found: List<Size>) {
  var begins_line: u64 = 1
  for at in start..text.size - padding by 64 {
    block = text[at..at + 65]
    breaks = masks.bitmask_x64(k => block[k] == '\n')
    blanks = masks.bitmask_x64(k => is_blank(block[k]))
    pairs = masks.bitmask_x64(k => {
      (c, d) = (block[k], block[k + 1])
      ((c == 'a') & (d == 'b'))
        | ((c == 'c') & (d == 'l'))
        | ((c == 'm') & (d == 'e'))
        | ((c == 'f') & ((d == 'i') | (d == 'u')))
    })

    // Adding a bit at the start of a run of blanks carries it to the byte after the run.
    moved = ((breaks <<% 1) | begins_line) +% blanks
    begins_line = (breaks >> 63) | u64(Int(moved < blanks))
    var firsts = moved & pairs
    while firsts != 0 {
      found.push(at + firsts.trailing_zeros())
      firsts &= firsts - 1
    }
  }
}
