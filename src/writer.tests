import ./program { NoEntry }
import ./running { Run, built, missing_object, run }

const library_text = """
  class Shape
    field side:int
    abstract area -> int
    method grow by:int
      local n:int
      n = get self side
      n = add n by
      set self side n
      return
  class Square extends Shape
    method area -> int
      local n:int
      n = get self side
      n = multiply n n
      return n
  function larger a:int b:int -> int
    local is_less:int
    is_less = less a b
    jump_if is_less second
    return a
  second:
    return b
  """

const cubes = """
  class Cube extends Square
    method area -> int
      local n:int six:int
      n = super area
      six = const 6
      n = multiply n six
      return n
  function main
    local shape:Shape a:int b:int
    a = const 3
    shape = new Cube
    call shape grow a
    b = call shape area
    b = invoke larger a b
    print b
    b = equal a a
    print b
    shape = null
    call shape grow a
    return
  """

test "a client and its library are written as one program that runs" {
  expect run(built(library_text, cubes, keep_all: true))
    == Run { printed: [54, 1], ending: missing_object("main", 9) }
}

test "a call passes its third argument, and stores a result of 0" {
  client = """
    function pick a:int b:int c:int -> int
      local n:int
      n = multiply a b
      n = subtract n c
      return n
    function main
      local a:int b:int c:int n:int
      a = const 3
      b = const 4
      c = const 5
      n = invoke pick a b c
      print n
      c = const 12
      n = invoke pick a b c
      print n
      return
    """
  expect run(built(library_text, client, keep_all: true)) == Run { printed: [7, 0] }
}

test "an object's own field is apart from each that it inherits" {
  client = """
    class Box
      field width:int
      field height:int
    class Crate extends Box
      field depth:int
    function main
      local crate:Crate n:int
      crate = new Crate
      n = const 1
      set crate width n
      n = const 2
      set crate height n
      n = const 3
      set crate depth n
      n = get crate width
      print n
      n = get crate height
      print n
      n = get crate depth
      print n
      return
    """
  expect run(built(library_text, client, keep_all: true)) == Run { printed: [1, 2, 3] }
}

// No random program has so many that a position takes more than a byte.
test "each of three hundred arguments and fields keeps its own value" {
  numbers = List.filled_by(300, i => i)
  client = """
    class Wide
    {numbers.map(i => "field f{i}:int").join("\n")}
    method fill {numbers.map(i => "p{i}:int").join(" ")}
    {numbers.map(i => "set self f{i} p{i}").join("\n")}
    return
    function main
    local wide:Wide n:int
    {numbers.map(i => "local n{i}:int\nn{i} = const {i}").join("\n")}
    wide = new Wide
    call wide fill {numbers.map(i => "n{i}").join(" ")}
    {numbers.map(i => "n = get wide f{i}\nprint n").join("\n")}
    return
    """
  expect run(built(library_text, client, keep_all: true)) == Run { printed: numbers }
}

test "an untrimmed download has every method that has code, and full tables" {
  whole = download.read(built(library_text, cubes, keep_all: true))
  expect whole.methods.map(method => method.name)
    == ["main", "Shape.grow", "Square.area", "larger", "Cube.area"]
  expect whole.classes.map(class => "{class.name} {class.methods}")
    == ["Square [2, 1]", "Cube [4, 1]"]
}

test "a program needs a main that has no parameters or result" {
  client = each("", "function main n:int\nreturn", "function main -> int\nlocal n:int\nreturn n")
  expect built(library_text, client, keep_all: true) fails NoEntry {}
}
