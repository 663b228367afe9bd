import ./program { Field, Selector }
import ./running { complaint }
import ./source
import ./tables { Tables }
import ./words { padded, word_at }

const shapes = """
  class Shape
    field next:Square
    abstract area -> int
    method scale by:int
      return
  class Square extends Shape
    field side:int
    method rotate
      return
    method area -> int
      local n:int
      return n
  """

fn declared_after(library: Unit, text: Str) -> Program fails source.Error {
  from library

  declare(library, [outline.read(padded(text), 0)]) catch mistake {
    fail source.locate(text, mistake)
  }
}

fn declared(text: Str) -> Unit { declared_after(Unit {}, text).own }

fn Program.id_of(self, class: Str) -> ClassId {
  @find_class(word_at(padded(class), 0)) else panic("no such class")
}

fn Program.slot_of(self, class: ClassId, name: Str) -> u32? {
  @find_method(class, word_at(padded(name), 0))?.slot()
}

fn Program.field_of(self, class: ClassId, name: Str) -> Field? {
  @find_field(class, word_at(padded(name), 0))
}

fn table_of(program: Program, name: Str) -> List<Text> {
  class = program.id_of(name)
  var tables = Tables.new(program)
  full = tables.of(program, class)
  List.filled_by(program.class(class).slot_count, slot => {
    method = program.method(tables.method(full, u32(slot)))
    "{program.class_name(method.owner() else panic("a function in a table"))}.{method.name()}"
  })
}

test "a subclass inherits slots, overrides them in place and adds its own at the end" {
  library = declared(shapes)
  program = declared_after(library, "class Tile extends Square\nmethod scale n:int")
  expect table_of(program, "Shape") == ["Shape.area", "Shape.scale"]
  expect table_of(program, "Square") == ["Square.area", "Shape.scale", "Square.rotate"]
  expect table_of(program, "Tile") == ["Square.area", "Tile.scale", "Square.rotate"]

  tile = program.id_of("Tile")
  expect program.slot_of(tile, "rotate") == 2 and program.slot_of(tile, "spin") is none
  expect program.field_of(tile, "side") == Field { position: 1, type: int_type }
  expect program.field_of(tile, "next") == Field { position: 0, type: ClassId(1).type() }
}

test "a class can be created once each of its methods has code" {
  unit = declared("{shapes}\nclass Blob extends Shape\nclass Vague extends Square\nabstract rotate")
  expect unit.classes.map(class => class.can_be_created()) == [false, true, false, false]
}

test "a bad declaration is refused, with its line" {
  (text, expected) = each(
    ("class A extends A", "1: there's no class 'A' before this one"),
    ("class A extends B\nclass B", "1: there's no class 'B' before this one"),
    ("class A B", "1: expected 'class NAME' or 'class NAME extends PARENT'"),
    ("class Shape", "1: there's already a type 'Shape'"),
    ("class int", "1: there's already a type 'int'"),
    ("class 9", "1: '9' isn't a name"),
    ("class A\nfield field:int", "2: 'field' is a reserved word"),
    ("class A\nfield x", "2: expected NAME:TYPE, not 'x'"),
    ("class A\nfield", "2: expected 'field NAME:TYPE'"),
    ("class A\nfield x:B", "2: there's no class 'B'"),
    ("class A extends Square\nfield next:int", "2: this class already has a field 'next'"),
    ("class A\nmethod f\nmethod f", "3: this class already has 'f'"),
    ("class A\nabstract f\nreturn", "3: only a method or a function can have instructions"),
    ("class A\nfunction f\nmethod g", "3: only a class can have a field or a method"),
    ("function f\nfunction f", "2: there's already a function 'f'"),
    ("function", "1: expected a name"),
    ("function f ->", "1: expected NAME:TYPE, not '->'"),
  )

  expect complaint(shapes, text) == expected
}

test "an override has the same parameters and result" {
  name_and_types = each("area", "area x:int -> int", "area -> Shape", "scale by:Shape")
  expect complaint(shapes, "class A extends Shape\nmethod {name_and_types}")
    .contains("the same types")
}

// Names are stored end to end. If each were read on into those after it, this would take minutes.
test "many declarations of any one kind are quick" {
  set_time_limit(60s)
  line = each(
    "class C@",
    "class C@ extends A",
    "field f@:A",
    "method m@",
    "abstract m@ a@:A -> A",
    "function f@",
  )

  count = 500_000
  name = "_with_a_name_of_some_length"
  unit =
    declared("class A\n" + List.filled_by(count, i => line.replace("@", "{name}{i}")).join("\n"))
  expect unit.classes.size - 1 + unit.method_count + unit.classes[0].field_count == count
}
