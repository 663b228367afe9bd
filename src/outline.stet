// Reads the declarations in one piece of a file, without knowing what the other pieces declare.

import ./names { Index, Names, Span }
import ./program { Class, MethodEntry, Piece }
import ./source
import ./switches { SwitchLines }
import ./words { Line, Mistake, Term, Word, blank, line_at, padding }

// What a method's first line has after its name. Methods that have the same text there share one.
pub data SignatureLine { at: Size, is_abstract: Bool }

// The names of types are still text here. Every offset is from the start of the piece.
pub data Outline {
  piece: Piece,
  switch_lines: SwitchLines = SwitchLines.new(),
  classes: List<Class> = [],
  class_lines: List<Size> = [],
  class_names: Names = Names.new(),
  parent_names: Names = Names.new(),  // empty for a class with no parent
  field_lines: List<Size> = [],
  field_types: Names = Names.new(),
  signature_lines: List<SignatureLine> = [],
  signature_texts: Names = Names.new(),
  functions: List<u32> = [],  // their positions among the methods

  // The first mistake of each kind. Those in class lines or above them are reported before the
  // others.
  class_mistake: Mistake? = none,
  member_mistake: Mistake? = none,
}

type Reader { outline: Outline, signatures: Index = Index.new(), is_in_class: Bool = false }

// The text is padded, and starts at this offset in its file.
pub simd fn read(text: [u8], offset: Size) -> Outline {
  var reader = Reader { outline: Outline { piece: Piece { offset } } }
  start = source.first_line(text, offset)
  read_top(text, start, edit reader.outline.switch_lines) catch mistake {
    reader.outline.class_mistake = mistake
    return take reader.outline
  }

  for at in source.find_keywords(text, start) {
    keyword = Word { text, at, size: 16 }.leading_name()
    term = keyword.term()
    if not term.is_keyword() or words.word_byte.has(text[at + keyword.size]) { continue }
    if term is :class {
      reader.add_class(text, at) catch mistake {
        reader.outline.class_mistake = mistake
        break
      }
    }

    // The classes after a bad member still have to be known, since the lines before may name them.
    if reader.outline.member_mistake is none {
      reader.add_member(text, at, term) catch mistake { reader.outline.member_mistake = mistake }
    }
  }

  reader.outline.piece.shrink_to_fit()
  take reader.outline
}

// Reads the lines before the first declaration. Only a file's first piece has any.
fn read_top(text: [u8], start: Size, edit switch_lines: SwitchLines) fails Mistake {
  var at = next_word(text, start)
  while at < text.size - padding and not words.word_at(text, at).term().is_keyword() {
    if not is_switch_line(text, at) {
      fail Mistake { at, message: "expected a class or a function" }
    }

    var (line, end) = line_at(text, at)
    switch_lines.add(edit line)
    at = next_word(text, end.next)
  }
}

fn is_switch_line(text: [u8], at: Size) -> Bool fails Mistake {
  if not switches.begins_line(words.word_at(text, at)) { return false }
  var line = line_at(text, at).0
  not line.destination().1
}

// Passes over blanks, line breaks and comments.
inline fn next_word(text: [u8], start: Size) -> Size {
  var at = start
  while at < text.size - padding {
    at = text.skip(at, blank)
    if text[at] is not '\n' | '#' { break }
    at += text[at..].find_or_end('\n') + 1
  }

  at
}

inline fn Reader.add_class(edit self, text: [u8], at: Size) fails Mistake {
  var line = line_at(text, at).0
  count = line.left
  wrong = "expected 'class NAME' or 'class NAME extends PARENT'"
  if count != 2 and count != 4 { fail line.mistake(wrong) }
  _ = line.word()
  name = line.word()
  if count == 4 and line.word().bytes() != "extends" { fail line.mistake(wrong) }

  edit outline = @outline
  outline.parent_names.add(if count == 4 { line.word() } else { Word { ..name, size: 0 } })
  outline.class_names.add(name)
  outline.class_lines.push(at)
  outline.classes.push(Class {
    fields: outline.piece.field_names.new_span(),
    methods: outline.piece.method_names.new_span(),
  })

  @is_in_class = true
}

inline fn Reader.add_member(edit self, text: [u8], at: Size, term: Term) fails Mistake {
  var (line, end) = line_at(text, at)
  _ = line.word()
  if term is :function {
    @is_in_class = false
  } else if not @is_in_class {
    fail line.mistake("only a class can have a field or a method")
  }

  if term is :field {
    @add_field(edit line, at)
  } else if term is not :class {
    @add_method(edit line, at, end.words, term is :abstract)
  }

  if term is :method | :function { return }
  after = next_word(text, end.next)
  if after < text.size - padding and not words.word_at(text, after).term().is_keyword() {
    if is_switch_line(text, after) { fail switches.too_late(words.word_at(text, after)) }
    fail line_at(text, after).0.mistake("only a method or a function can have instructions")
  }
}

inline fn Reader.add_field(edit self, edit line: Line, at: Size) fails Mistake {
  if line.left != 1 { fail line.mistake("expected 'field NAME:TYPE'") }
  (name, type) = line.word().typed_name()
  hash = name.hash()

  edit outline = @outline
  last = outline.classes.size - 1
  is_repeated = outline.piece.field_names.find(outline.classes[last].fields, name, hash) is not none
  outline.piece.field_names.add(edit outline.classes[last].fields, name, hash)
  outline.field_types.add(type)
  outline.field_lines.push(at)

  // It's added all the same, since a mistake in its type would come first.
  if is_repeated { fail repeated_field(name, at) }
}

pub fn repeated_field(name: Word, at: Size) -> Mistake {
  Mistake { at, message: "this class already has a field '{name}'" }
}

inline fn Reader.add_method(edit self, edit line: Line, at: Size, end: Size, is_abstract: Bool)
    fails Mistake {
  if line.left == 0 { fail line.mistake("expected a name") }
  name = line.word()
  name.check_name()
  hash = name.hash()
  rest = Word { ..name, size: end - name.at }.after(name.size)
  signature = @signature_number(rest, SignatureLine { at, is_abstract })

  edit outline = @outline
  owner = if @is_in_class { u32(outline.classes.size) } else { 0 }
  outline.piece.methods.push(MethodEntry { owner, signature })
  outline.piece.method_lines.push(at)
  if owner == 0 {
    var alone = outline.piece.method_names.new_span()
    outline.functions.push(alone.first)
    return outline.piece.method_names.add(edit alone, name, hash)
  }

  edit span = outline.classes[owner - 1].methods
  is_repeated = outline.piece.method_names.find(span, name, hash) is not none
  outline.piece.method_names.add(edit span, name, hash)
  if is_repeated {
    fail Mistake { at, message: "this class already has '{name}'" }
  }
}

inline fn Reader.signature_number(edit self, text: Word, line: SignatureLine) -> u32 {
  hash = text.hash()
  known = @signatures.find(hash, number => {
    @outline.signature_lines[number].is_abstract == line.is_abstract
      and @outline.signature_texts.get(number).is_same(text)
  })

  if known is some(number) { return number }
  number = u32(@outline.signature_lines.size)
  @signatures.add(hash, number)
  @outline.signature_lines.push(line)
  @outline.signature_texts.add(text)
  number
}
