import ./body { Unpacked, read_back }

const library_text = """
  class Shape
    field side:int
    abstract area -> int
    method touch other:Shape
      return
  class Square extends Shape
    method area -> int
      local n:int
      return n
  """

// The lines are the fourth and later of the text, in a method that has these registers.
fn in_method(lines: Str) -> Text {
  "class Tile extends Shape\nmethod f n:int\nlocal shape:Shape square:Square\n{lines}"
}

fn body_of(lines: Str) -> Unpacked {
  library = assemble_library(library_text)
  whole = assemble(library, in_method(lines))
  read_back(whole.method(program.MethodId(u32(whole.method_count() - 1))).body())
}

fn complaint(text: Str) -> Text {
  _ = assemble(assemble_library(library_text), text) catch e { return "{e.line}: {e.message}" }

  "accepted"
}

test "a body is encoded, with a gap for each class and callee" {
  body = body_of("top:\nn = const -1\nshape = new Square\nn = call square area\njump top")
  expect body.code[..3] == [2, 2, 4]  // parameters, locals and instructions
  expect body.code[3..] == [0, 1, 1, 2, 2, 1, 3, 10, 0]
  expect body.gaps
    == [(6, :create(ClassId(1))), (7, :virtual_call(Selector { class: ClassId(1), slot: 0 }))]
}

test "a jump can go forward, and an instruction's name can be a register's" {
  body = body_of("jump_if shape out\nlocal local:int\nlocal = move n\nout:\nreturn")
  expect body.code[3..] == [11, 2, 2, 1, 4, 1, 14]
}

test "a bad instruction is refused, with its line" {
  (line, expected) = each(
    ("square = move shape", "expected Square, not Shape"),
    ("square = move self", "expected Square, not Tile"),
    ("shape = const 1", "expected Shape, not int"),
    ("shape = add n n", "expected Shape, not int"),
    ("shape = get square side", "expected Shape, not int"),
    ("shape = call square area", "expected Shape, not int"),
    ("n = new Square", "expected int, not Square"),
    ("n = less n shape", "expected int, not Shape"),
    ("print shape", "expected int, not Shape"),
    ("set shape side shape", "expected int, not Shape"),
    ("call shape touch n", "expected Shape, not int"),
    ("n = null", "expected an object, not int"),
    ("call n area", "expected an object, not int"),
    ("shape = new Shape", "'Shape' has an abstract method, so it can't be created"),
    ("n = const 9223372036854775808", "'9223372036854775808' isn't a 64-bit integer"),
    ("self = null", "self can't be changed"),
    ("n = super area", "the parent's 'area' is abstract"),
    ("super f n", "Shape has no method 'f'"),
    ("call shape touch", "'touch' takes 1 argument"),
    ("n = call shape touch shape", "'touch' has no result"),
    ("return n", "'f' has no result"),
    ("n = get shape width", "Shape has no field 'width'"),
    ("invoke f", "there's no function 'f'"),
    ("print m", "there's no register 'm'"),
    ("jump out", "there's no label 'out'"),
    ("local n:int", "there's already a register 'n'"),
    ("n =", "unknown instruction, or the wrong number of operands"),
    ("n = add n", "unknown instruction, or the wrong number of operands"),
  )

  expect complaint(in_method("{line}\nreturn")) == "4: {expected}"
}

test "a method can't run off its end" {
  lines =
    each("", "print n", "return\nout:", "top:\njump_if n top", "local jump:int\njump = move n")
  expect complaint(in_method(lines)) == "2: 'f' must end with a return or a jump"
}

test "other mistakes in a body" {
  expect complaint(in_method("a:\na:\nreturn")) == "5: there's already a label 'a'"
  expect complaint("function f -> int\nreturn") == "2: 'f' must return a value"
  expect complaint("function f\nsuper f\nreturn") == "2: there's no parent class here"
  expect complaint("class A\nmethod f\nsuper f\nreturn") == "3: there's no parent class here"
  expect complaint("class A\nmethod f self:A\nreturn") == "2: there's already a register 'self'"
}
