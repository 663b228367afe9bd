// Follows `when` blocks, and takes the unchosen parts out of a text.

import ./source { Lines }

// `line` is that of the `when`. The part is its second if `is_on` is false.
pub data Part { line: Int, switch: Text, is_on: Bool }

pub fn is_block_line(words: [Str]) -> Bool { words is ["when", _] | ["otherwise"] | ["end"] }

// `parts` are those that the line before was in, from the outermost in.
pub fn follow(edit parts: List<Part>, lines: Lines, words: [Str]) fails source.Error {
  if words is ["when", switch] {
    parts.push(Part { line: lines.number, switch, is_on: true })
  } else if words is ["otherwise"] {
    edit part = parts.last() else fail lines.error("this 'otherwise' is in no block")
    if not part.is_on { fail lines.error("this block already has an 'otherwise'") }
    part.is_on = false
  } else if parts.pop() is none {
    fail lines.error("there's no block to end")
  }
}

// Returns a text that has no blocks. The one that it's given has to have been checked.
pub fn chosen_text(text: Str, settings: Map<Text, Bool>) -> Text fails source.Error {
  var chosen = "", parts = List<Part>(), words = List<Str>()
  for declaration in source.declarations(text).1 {
    var lines = declaration.lines()
    while lines.next(edit words) {
      is_local = words[0] == "local" and words is not [_, "=", ..]
      if is_block_line(words) {
        follow(edit parts, lines, words)
      } else if is_local or parts.all(part => settings.get(part.switch) == part.is_on) {
        chosen.add("{words.join(" ")}\n")
      }
    }
  }

  chosen
}
