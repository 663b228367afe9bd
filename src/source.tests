import ./assembler { assemble_library }
import ./words { line_at, padded }

// Each line that has words, after its number.
fn numbered_lines(source: Str) -> List<Text> {
  text = padded(source)
  var all = List<Text>(), at = 0, number = 0
  while at < source.size {
    var (line, end) = line_at(text, at)
    (at, number) = (end.next, number + 1)
    if line.left > 0 {
      all.push("{number} {List.filled_by(line.left, _ => "{line.word()}").join("|")}")
    }
  }

  all
}

fn keywords(source: Str) -> List<Size> { find_keywords(padded(source), 0) }

test "a keyword is found only at the start of a line, wherever in a vector that is" {
  expect keywords("# top\n\nclass A\n  method f\n    return\nfunction main") == [7, 17, 37]
  for before in 0..70 {
    for indent in [0, 1, 5, 64, 130] {
      text = "{"x".repeat(before)}\n{" ".repeat(indent)}field class # method\n\t\rabstract"
      expect keywords(text) == [before + 1 + indent, text.size - 8]
    }
  }
}

test "a file is cut only before a class or a function" {
  text = "class A\nmethod f\nclasses = null\nclass:\n# class B\n  function g\nclass C\nclass"
  expect cut(text.size, 1, (at, count) => find_cut(text.bytes[at..at + count]))
    == [0, 49, 62, text.size]
}

test "comments, blank lines, tabs, CR LF and a byte-order mark are passed over" {
  expect numbered_lines("function\tf # é\r\n\r\n # class A\n  print  x#y\r\n")
    == ["1 function|f", "4 print|x"]
  expect assemble_library("\u{feff}class A").classes.size == 1
  expect assemble_library("").classes.size == 0
}

test "text that can't be split into words is refused" {
  expect assemble_library("\nprint x") fails Error { line: 2, .. }
  expect assemble_library("function é") fails Error { line: 1, .. }
  expect assemble_library("é") fails Error { line: 1, .. }
}
