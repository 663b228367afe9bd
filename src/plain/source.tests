// Splits the bytecode's text into declarations, lines and words.

pub data Error { line: Int, message: Text }

// A line that begins with one of these words begins a declaration, and ends the one before it.
pub type Keyword = class | field | method | abstract | function

// The text starts with the declaration's own line, and goes on to the next declaration.
pub data Declaration { keyword: Keyword, line: Int, text: Str }

const blank = ascii_set(" \t\r")
const word_byte = ascii_set_where(c => c > ' ' and c != '#')
const name_byte = ascii_set_where(c => c is 'a'..='z' | 'A'..='Z' | '0'..='9' | '_')

// Returns the lines before the first declaration, and the declarations.
pub fn declarations(file: Str) -> (Lines, List<Declaration>) {
  text = file.trim_prefix("\u{feff}")  // Some editors begin a file with this byte-order mark.
  var found = List<Declaration>(), start = 0, at = 0, line = 0
  while at < text.size {
    line += 1
    word_start = text.skip(at, blank)
    word = text[word_start..text.skip(word_start, word_byte)]
    if Keyword.from_name(word) is some(keyword) {
      if edit found.last() is some(previous) { previous.text = text[start..at] }
      found.push(Declaration { keyword, line, text: text[at..] })
      start = at
    }

    at = word_start + text[word_start..].find_or_end('\n') + 1
  }

  top = text[..text.size - found.sum(declaration => declaration.text.size)]
  (Lines { rest: top, number: 0 }, found)
}

pub fn is_switch_line(words: [Str]) -> Bool {
  words is ["switch" | "turn", ..] and words is not [_, "=", _, ..]
}

pub fn Lines.too_late(self, words: [Str]) -> Error {
  @error("a '{words[0]}' line must come before the first class or function")
}

// The first word of the line that was read last, even if that line couldn't be split.
pub fn Lines.first_word(self) -> Str {
  start = @last.skip(0, blank)
  @last[start..@last.skip(start, word_byte)]
}

// Reads the lines of a declaration, and passes over those that have no words.
pub type Lines { rest: Str, last: Str = "", pub readonly number: Int }

pub fn Declaration.lines(self) -> Lines { Lines { rest: @text, number: @line - 1 } }

// Replaces `words` with those of the next line. Returns false if there isn't one.
pub fn Lines.next(edit self, edit words: List<Str>) -> Bool {
  words.clear()
  while words.is_empty() and not @rest.is_empty() {
    @number += 1
    (line, rest) = @rest.cut('\n')
    (@last, @rest) = (line, rest else "")
    var at = line.skip(0, blank)
    while at < line.size and line[at] != '#' {
      end = line.skip(at, word_byte)
      if end == at { fail @error("only a comment can have this character") }
      words.push(line[at..end])
      at = line.skip(end, blank)
    }
  }

  not words.is_empty()
}

// Returns an error at the line that was read last.
pub fn Lines.error(self, message: Str) -> Error { Error { line: @number, message } }

pub fn Lines.check_name(self, word: Str) fails Error {
  if word.is_empty() or word[0].is_digit() or word.skip(0, name_byte) < word.size {
    fail @error("'{word}' isn't a name")
  }

  if Keyword.from_name(word) is not none { fail @error("'{word}' is a reserved word") }
}
