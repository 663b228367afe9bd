// Joins the outlines of a file's pieces: it finds what each name of a type means, checks the
// overrides, and gives each field its position and each method its slot.

import parallel
import ./names { Index }
import ./outline { Outline, repeated_field }
import ./program { Class, ClassId, Method, Piece, Program, Signature, Unit, int_type }
import ./switches { Role }
import ./words { Mistake, Word, blank, word_byte }

// A mistake's offset is from the start of the file.
pub fn declare(library: Unit, take outlines: List<Outline>, role: Role = :client) -> Program
    fails Mistake {
  from library

  var program = Program { library, own: Unit { settings: library.settings } }
  outlines[0].switch_lines.apply(edit program, role)

  // Classes are named first, since a field or a parameter can have the type of a later one.
  program.own.class_index = Index.new(outlines.sum(outline => outline.classes.size))
  for number, outline in outlines {
    name_classes(edit program, outline, u32(library.pieces.size + number)) catch mistake {
      fail outline.piece.in_file(mistake)
    }
  }

  outlines.parallel_each((_, edit outline) => resolve_types(program, edit outline))
  for edit outline in outlines {
    piece = replace(edit outline.piece, Piece { offset: 0 })
    program.add_piece(piece, outline.classes.size)
  }

  // Each step goes on after a mistake, as a later step may find one that's earlier in the file.
  overrides = parallel.filled_by(outlines.size, k => find_overrides(program, k, outlines[k]))
  for number, outline in outlines {
    repeated = name_functions(edit program, number, outline)
    mistake = earlier(earlier(outline.member_mistake, overrides[number].mistake), repeated)
    if mistake is some(first) { fail program.own.pieces[number].in_file(first) }
    lay_out(edit program, number, overrides[number])
  }

  program
}

// If two are in the same line, they're at the same offset, and the first wins.
fn earlier(first: Mistake?, second: Mistake?) -> Mistake? {
  if second is some(b) and (first is not some(a) or b.at < a.at) { second } else { first }
}

fn name_classes(edit program: Program, outline: Outline, piece: u32) fails Mistake {
  for i, class in outline.classes {
    at = outline.class_lines[i]
    (name, parent_name) = (outline.class_names.get(i), outline.parent_names.get(i))
    parent = if parent_name.size == 0 { none } else { program.find_class(parent_name) }
    if parent_name.size > 0 and parent is none {
      fail Mistake { at, message: "there's no class '{parent_name}' before this one" }
    }

    name.check_name() catch mistake { fail Mistake { ..mistake, at } }
    if name.term() == :int or program.find_class(name) is not none {
      fail Mistake { at, message: "there's already a type '{name}'" }
    }

    program.own.class_index.add(name.hash(), u32(program.own.classes.size))
    program.own.class_names.add(name)
    program.own.classes.push(Class { ..class, parent, piece })
  }

  if outline.class_mistake is some(mistake) { fail mistake }
}

// A mistake in a type comes before any other in its line.
fn resolve_types(program: Program, edit outline: Outline) {
  for i, at in outline.field_lines {
    type = program.named_type(outline.field_types.get(i)) catch mistake {
      outline.member_mistake = earlier(Mistake { ..mistake, at }, outline.member_mistake)
      int_type
    }

    outline.piece.field_types.push(type)
  }

  var parts = List<Word>()
  for i, line in outline.signature_lines {
    split(outline.signature_texts.get(i), edit parts)
    edit types = outline.piece.parameter_types
    var signature = Signature { first: types.size, is_abstract: line.is_abstract }
    {
      has_result = parts.size >= 2 and parts[parts.size - 2].bytes() == "->"
      for word in parts[..parts.size - 2 * Int(has_result)] {
        types.push(program.named_type(word.typed_name().1))
        signature.count += 1
      }

      if has_result { signature.result = program.named_type(parts[parts.size - 1]) }
    } catch mistake {
      outline.member_mistake = earlier(Mistake { ..mistake, at: line.at }, outline.member_mistake)
    }

    outline.piece.signatures.push(signature)
  }
}

fn split(text: Word, edit parts: List<Word>) {
  from text

  parts.clear()
  bytes = text.bytes()
  var at = bytes.skip(0, blank)
  while at < bytes.size {
    end = bytes.skip(at, word_byte)
    parts.push(Word { ..text, size: end }.after(at))
    at = bytes.skip(end, blank)
  }
}

fn name_functions(edit program: Program, number: Size, outline: Outline) -> Mistake? {
  for index in outline.functions {
    function = Method { piece: program.own.pieces[number], index }
    (name, id) = (function.name(), function.id())
    if program.find_function(name) is not none {
      return Mistake { at: function.line(), message: "there's already a function '{name}'" }
    }

    hash = name.hash()
    program.own.function_index.add(hash, u32(id))
  }

  none
}

// Where an overridden method is.
data Overridden { piece: u32, index: u32 }

data Overrides {
  overridden: List<Overridden?>,     // for each method of a piece
  abstract_changes: List<Int> = [],  // for each class, how many more it has than its parent
  mistake: Mistake? = none,
}

simd fn find_overrides(program: Program, number: Size, outline: Outline) -> Overrides {
  piece = program.own.pieces[number]
  var found = Overrides { overridden: List.filled(piece.methods.size, none) }
  for i in 0..outline.classes.size {
    class = program.class(ClassId(piece.first_class + u32(i)))
    var change = 0
    for index in Int(class.methods.first)..class.methods.first + class.methods.count {
      method = Method { piece, index }
      change += Int(method.is_abstract())
      replaced = program.find_method(class.parent else continue, method.name()) else continue
      change -= Int(replaced.is_abstract())
      found.overridden[index] = Overridden {
        piece: replaced.piece.number,
        index: u32(replaced.index),
      }

      if not method.has_same_types(replaced) and found.mistake is none {
        message = "'{method.name()}' must have the same types as the method that it overrides"
        found.mistake = Mistake { at: method.line(), message }
      }
    }

    found.abstract_changes.push(change)
    parent = class.parent else continue
    for index in Int(class.fields.first)..class.fields.first + class.fields.count {
      name = piece.field_names.get(index)
      if program.find_field_owner(parent, name) is not none {
        found.mistake = earlier(found.mistake, repeated_field(name, outline.field_lines[index]))
      }
    }
  }

  found
}

// A parent comes before its subclasses, so it's already laid out.
fn lay_out(edit program: Program, number: Size, overrides: Overrides) {
  first_class = program.own.pieces[number].first_class - program.library.classes.size
  for i, change in overrides.abstract_changes {
    var class = program.own.classes[first_class + i]
    parent = if class.parent is some(id) { program.class(id) } else { Class {} }
    class.field_count = parent.field_count + class.fields.count
    class.abstract_count = u32(parent.abstract_count + change)
    class.slot_count = parent.slot_count
    for index in Int(class.methods.first)..class.methods.first + class.methods.count {
      var slot = class.slot_count
      if overrides.overridden[index] is some(method) {
        slot = program.piece(method.piece).methods[method.index].slot
      } else {
        class.slot_count += 1
      }

      program.own.pieces[number].methods[index].slot = slot
    }

    program.own.classes[first_class + i] = class
  }
}
