import ./body { Unpacked, read_back }
import ./running { complaint }
import ./stretches { Chooser }

const library_text = """
  class Shape
    field side:int
    abstract area -> int
    method touch other:Shape
      return
  class Square extends Shape
    method area -> int
      local n:int
      return n
  """

// The lines are the fourth and later of the text, in a method that has these registers.
fn in_method(lines: Str) -> Text {
  "class Tile extends Shape\nmethod f n:int\nlocal shape:Shape square:Square\n{lines}"
}

fn body_of(lines: Str) -> Unpacked {
  library = assemble_library(library_text)
  whole = assemble(library, in_method(lines))
  method = whole.method(program.MethodId(u32(whole.method_count() - 1)))
  read_back(method.body(Chooser.new()))
}

test "a body is encoded, with a gap for each class and callee" {
  body = body_of("top:\nn = const -1\nshape = new Square\nn = call square area\njump top")
  expect body.code[..3] == [2, 2, 4]  // parameters, locals and instructions
  expect body.code[3..] == [0, 1, 1, 2, 2, 1, 3, 10, 0]
  expect body.gaps
    == [(6, :create(ClassId(1))), (7, :virtual_call(Selector { class: ClassId(1), slot: 0 }))]
}

test "a jump can go forward, and an instruction's name can be a register's" {
  body = body_of("jump_if shape out\nlocal local:int\nlocal = move n\nout:\nreturn")
  expect body.code[3..] == [11, 2, 2, 1, 4, 1, 14]
}

test "a bad instruction is refused, with its line" {
  (line, expected) = each(
    ("square = move shape", "expected Square, not Shape"),
    ("square = move self", "expected Square, not Tile"),
    ("shape = const 1", "expected Shape, not int"),
    ("shape = add n n", "expected Shape, not int"),
    ("shape = get square side", "expected Shape, not int"),
    ("shape = call square area", "expected Shape, not int"),
    ("n = new Square", "expected int, not Square"),
    ("n = less n shape", "expected int, not Shape"),
    ("print shape", "expected int, not Shape"),
    ("set shape side shape", "expected int, not Shape"),
    ("call shape touch n", "expected Shape, not int"),
    ("n = null", "expected an object, not int"),
    ("call n area", "expected an object, not int"),
    ("shape = new Shape", "'Shape' has an abstract method, so it can't be created"),
    ("n = const 9223372036854775808", "'9223372036854775808' isn't a 64-bit integer"),
    ("self = null", "self can't be changed"),
    ("n = super area", "the parent's 'area' is abstract"),
    ("super f n", "Shape has no method 'f'"),
    ("call shape touch", "'touch' takes 1 argument"),
    ("n = call shape touch shape", "'touch' has no result"),
    ("return n", "'f' has no result"),
    ("n = get shape width", "Shape has no field 'width'"),
    ("invoke f", "there's no function 'f'"),
    ("print m", "there's no register 'm'"),
    ("jump out", "there's no label 'out'"),
    ("local n:int", "there's already a register 'n'"),
    ("n =", "unknown instruction, or the wrong number of operands"),
    ("n = add n", "unknown instruction, or the wrong number of operands"),
  )

  expect complaint(library_text, in_method("{line}\nreturn")) == "4: {expected}"
}

const widgets = "class Widget\nclass Label extends Widget\nclass Slider extends Widget\nclass Clock"

// Each type, with all those that its values fit. Title is a class of the client's.
const fitting: List<(Text, List<Text>)> = [
  ("int", ["int"]),
  ("Widget", ["Widget"]),
  ("Label", ["Label", "Widget"]),
  ("Slider", ["Slider", "Widget"]),
  ("Title", ["Title", "Label", "Widget"]),
  ("Clock", ["Clock"]),
]

// The line is the last but one. Each callee takes the wanted type, and returns the given one.
fn with_flow(given: Str, wanted: Str, header: Str, line: Str) -> Text {
  signature = "a:{wanted} b:{wanted} c:{wanted} -> {given}\nlocal given:{given}\nreturn given"
  """
    class Title extends Label
    function pass {signature}
    class Base
      field source:{given}
      field sink:{wanted}
      abstract answer -> {wanted}
      method pass {signature}
    class Own extends Base
    {header} -> {wanted}
      local given:{given} wanted:{wanted} own:Own
      {line}
      return wanted
    """
}

// Checks the line in a function, a new method and an override, with every pair of types.
fn check_flow(line: Str, is_possible: fn(Str, Str) -> Bool) {
  library = assemble_library(widgets)
  for header in ["function f", "method f", "method answer"] {
    if header == "function f" and line.contains("super") { continue }
    for (given, fits) in fitting {
      for (wanted, _) in fitting {
        if not is_possible(given, wanted) { continue }
        text = with_flow(given, wanted, header, line.replace("GIVEN", given))
        if fits.has(wanted) {
          expect assemble(library, text) succeeds
        } else {
          (number, message) = (text.lines().size - 1, "expected {wanted}, not {given}")
          expect assemble(library, text) fails error
            and error == source.Error { line: number, message }
        }
      }
    }
  }
}

// Direct calls rely on this. A Slider in a Label's register would run Label's methods.
test "wherever a value goes, it's accepted just if its type fits" {
  line =
    each("return given", "wanted = move given", "wanted = get own source", "set own sink given")

  check_flow(line, (_, _) => true)
}

test "each argument and the result of any call is accepted just if its type fits" {
  call = each("invoke pass", "call own pass", "super pass")
  check_flow("wanted = {call} wanted wanted wanted", (_, _) => true)
  for arguments in ["given wanted wanted", "wanted given wanted", "wanted wanted given"] {
    check_flow("{call} {arguments}", (_, _) => true)
  }
}

test "a new object or a number is accepted just where its type fits" {
  check_flow("wanted = new GIVEN", (given, _) => given != "int")
  for source in ["const 1", "add given given", "less given given"] {
    check_flow("wanted = {source}", (given, _) => given == "int")
  }
}

test "only a number can be computed with, or printed" {
  line = each("wanted = add given wanted", "wanted = add wanted given", "print given")
  check_flow(line, (_, wanted) => wanted == "int")
}

// A call is checked against the method in its register's class, whichever override it runs.
test "an override is accepted just if each of its types is the same" {
  signature = each("a:int -> TYPE", "a:TYPE b:int c:int", "a:int b:int c:TYPE -> int")
  library = assemble_library(widgets)
  for (first, _) in fitting {
    for (second, _) in fitting {
      text = """
        class Title extends Label
        abstract f {signature.replace("TYPE", first)}
        class Own extends Title
        abstract f {signature.replace("TYPE", second)}
        """
      if first == second {
        expect assemble(library, text) succeeds
      } else {
        expect assemble(library, text) fails source.Error {
          line: 4,
          message: "'f' must have the same types as the method that it overrides",
        }
      }
    }
  }
}

test "a method can't run off its end" {
  lines =
    each("", "print n", "return\nout:", "top:\njump_if n top", "local jump:int\njump = move n")
  expect complaint(library_text, in_method(lines)) == "2: 'f' must end with a return or a jump"
}

test "other mistakes in a body" {
  expect complaint(library_text, in_method("a:\na:\nreturn")) == "5: there's already a label 'a'"
  expect complaint(library_text, "function f -> int\nreturn") == "2: 'f' must return a value"
  expect complaint(library_text, "class A\nmethod f -> A\nreturn") == "3: 'f' must return a value"
  expect complaint(library_text, "class A\nmethod f -> Shape\nreturn self")
    == "3: expected Shape, not A"
  expect complaint(library_text, "function f\nsuper f\nreturn") == "2: there's no parent class here"
  expect complaint(library_text, "class A\nmethod f\nsuper f\nreturn")
    == "3: there's no parent class here"
  expect complaint(library_text, "class A\nmethod f self:A\nreturn")
    == "2: there's already a register 'self'"
}
