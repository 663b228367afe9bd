// Reads what a file declares, and lays out each class's fields and method table.

import ./program { Class, ClassId, Field, Method, MethodId, Program, Type, Unit }
import ./source { Declaration, Lines }

pub fn declare(library: Unit, top: Lines, declarations: [Declaration], is_library: Bool) -> Program
    fails source.Error {
  from library

  var program = Program { library }, words = List<Str>()
  program.own.settings = read_settings(library, top, is_library)

  // Classes are named first, since a field or a parameter can have the type of a later one.
  for declaration in declarations {
    if declaration.keyword is not :class { continue }
    var lines = declaration.lines()
    _ = lines.next(edit words)
    name_class(edit program, lines, words)
  }

  var owner: ClassId? = none, next_class = library.classes.size
  for declaration in declarations {
    var lines = declaration.lines()
    _ = lines.next(edit words)
    keyword = declaration.keyword
    match keyword {
      :class => {
        id = ClassId(u32(next_class))
        inherit(edit program, id)
        owner = id
        next_class += 1
      }
      :function => {
        owner = none
        add_function(edit program, lines, words)
      }
      :field | :method | :abstract => {
        class = owner else fail lines.error("only a class can have a field or a method")
        if keyword is :field {
          add_field(edit program, class, lines, words)
        } else {
          add_method(edit program, class, lines, words)
        }
      }
    }

    if keyword is not :method | :function and lines.next(edit words) {
      if source.is_switch_line(words) { fail lines.too_late(words) }
      fail lines.error("only a method or a function can have instructions")
    }
  }

  program
}

fn read_settings(library: Unit, take lines: Lines, is_library: Bool) -> Map<Text, Bool> {
  var settings = library.settings, turned = Set<Text>(), words = List<Str>()
  stray = "expected a class or a function"
  loop {
    has_words = lines.next(edit words) catch e {
      fail if lines.first_word() is "switch" | "turn" { e } else { lines.error(stray) }
    }

    if not has_words { return settings }
    if not source.is_switch_line(words) { fail lines.error(stray) }
    [first, name, "on" | "off"] =
      words else fail lines.error("expected '{words[0]} NAME on' or '{words[0]} NAME off'")
    lines.check_name(name)
    if first == "switch" {
      if settings.has(name) { fail lines.error("there's already a switch '{name}'") }
    } else {
      if is_library { fail lines.error("only a client can turn '{name}'") }
      if not settings.has(name) { fail lines.error("there's no switch '{name}'") }
      if not turned.add(name) { fail lines.error("'{name}' has already been turned") }
    }

    settings[name] = words[2] == "on"
  }
}

// Reads a word such as `width:int`.
pub fn typed_name(program: Program, lines: Lines, word: Str) -> (Str, Type) fails source.Error {
  from word

  (name, some(type_name)) = word.cut(':') else fail lines.error("expected NAME:TYPE, not '{word}'")
  lines.check_name(name)
  (name, named_type(program, lines, type_name))
}

pub fn named_class(program: Program, lines: Lines, name: Str) -> ClassId fails source.Error {
  program.find_class(name) else fail lines.error("there's no class '{name}'")
}

fn named_type(program: Program, lines: Lines, name: Str) -> Type {
  if name == "int" { :int } else { :object(named_class(program, lines, name)) }
}

fn name_class(edit program: Program, lines: Lines, words: [Str]) {
  parent: ClassId? = match words {
    [_, _] => none
    [_, _, "extends", parent_name] => {
      program.find_class(parent_name)
        else fail lines.error("there's no class '{parent_name}' before this one")
    }
    else => fail lines.error("expected 'class NAME' or 'class NAME extends PARENT'")
  }

  name = words[1]
  lines.check_name(name)
  if name == "int" or program.find_class(name) is not none {
    fail lines.error("there's already a type '{name}'")
  }

  program.own.class_ids[name] = ClassId(u32(program.class_count()))
  program.own.classes.push(Class { name, parent })
}

fn inherit(edit program: Program, id: ClassId) {
  parent = program.class(program.class(id).parent else return)
  class = Class {
    ..program.class(id),
    field_count: parent.field_count,
    methods: parent.methods,
    abstract_count: parent.abstract_count,
  }

  program.own_class(id) = class
}

fn add_field(edit program: Program, owner: ClassId, lines: Lines, words: [Str]) {
  [_, word] = words else fail lines.error("expected 'field NAME:TYPE'")
  (name, type) = typed_name(program, lines, word)
  if program.find_field(owner, name) is not none {
    fail lines.error("this class already has a field '{name}'")
  }

  edit class = program.own_class(owner)
  class.fields[name] = Field { position: class.field_count, type }
  class.field_count += 1
}

fn add_function(edit program: Program, lines: Lines, words: [Str]) {
  function = read_signature(program, none, lines, words)
  if program.find_function(function.name) is not none {
    fail lines.error("there's already a function '{function.name}'")
  }

  program.own.function_ids[function.name] = MethodId(u32(program.method_count()))
  program.own.methods.push(function)
}

fn add_method(edit program: Program, owner: ClassId, lines: Lines, words: [Str]) {
  method = read_signature(program, owner, lines, words)
  id = MethodId(u32(program.method_count()))
  if program.find_slot(owner, method.name) is some(slot) {
    replaced = program.method(program.class(owner).methods[slot])
    if replaced.owner == owner { fail lines.error("this class already has '{method.name}'") }
    if replaced.parameters != method.parameters or replaced.result != method.result {
      fail lines.error("'{method.name}' must have the same types as the method that it overrides")
    }

    was_abstract = replaced.is_abstract
    edit class = program.own_class(owner)
    class.methods[slot] = id
    class.abstract_count -= Int(was_abstract)
  } else {
    edit class = program.own_class(owner)
    class.slots[method.name] = u32(class.methods.size)
    class.methods.push(id)
  }

  program.own_class(owner).abstract_count += Int(method.is_abstract)
  program.own.methods.push(method)
}

// Splits the words of a method's first line into its parameters and the type of its result.
pub fn split_signature(words: [Str]) -> ([Str], Str?) {
  rest = words[2..]
  if rest is [.., "->", result] { (rest[..rest.size - 2], result) } else { (rest, none) }
}

fn read_signature(program: Program, owner: ClassId?, lines: Lines, words: [Str]) -> Method {
  [keyword, name, ..] = words else fail lines.error("expected a name")
  lines.check_name(name)
  (parameters, result) = split_signature(words)
  Method {
    owner,
    name,
    parameters: parameters.map(word => typed_name(program, lines, word).1),
    result: result.map(type_name => named_type(program, lines, type_name)),
    is_abstract: keyword == "abstract",
  }
}
