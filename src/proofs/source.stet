// Why one addition finds the first word of each line in a block.

part of source

// These are all the candidates before `end`, in order.
spec fn are_candidates(text: [u8], start: Int, found: [Size], end: Int) -> Bool {
  (every at in found { at < end and is_candidate(text, start, at) })
    and (every at in start..end {
      if is_candidate(text, start, at) { found.has(at) }
    })
    and every i in 1..found.size { found[i - 1] < found[i] }
}

proof fn carries_over_blanks(
  text: [u8],
  start: Int,
  at: Int,
  breaks: u64,
  blanks: u64,
  begins_line: u64,
) {
  require 0 <= start <= at, at + 64 <= text.size, begins_line == Int(leads_line(text, start, at))
  require every k in 0..64 {
    has_bit(breaks, k) == (text[at + k] == '\n') and has_bit(blanks, k) == blank.has(text[at + k])
  }

  spec moved = ((breaks <<% 1) | begins_line) +% blanks
  claim every k in 0..64 {
    has_bit(blanks, k) or has_bit(moved, k) == leads_line(text, start, at + k)
  }

  claim (breaks >> 63) | u64(Int(moved < blanks)) == Int(leads_line(text, start, at + 64))

  leads = moved ^ blanks
  prove breaks & blanks == 0 by bits
  prove begins_line <= 1
  prove has_bit(leads, 0) == (begins_line == 1) by bits
  prove every k in 1..64 {
    has_bit(leads, k)
      == (has_bit(breaks, k - 1) or (has_bit(blanks, k - 1) and has_bit(leads, k - 1)))
  } by bits

  prove every k in 0..64 { has_bit(leads, k) == leads_line(text, start, at + k) }
  prove every k in 0..64 { has_bit(blanks, k) or has_bit(moved, k) == has_bit(leads, k) } by bits
  prove (breaks >> 63) | u64(Int(moved < blanks))
    == Int(has_bit(breaks, 63) or (has_bit(blanks, 63) and has_bit(leads, 63))) by bits
}
