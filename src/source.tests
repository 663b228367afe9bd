fn numbered_lines(text: Str) -> List<Text> {
  var all = List<Text>(), words = List<Str>()
  for declaration in declarations(text) {
    var lines = declaration.lines()
    while lines.next(edit words) { all.push("{lines.number} {words.join("|")}") }
  }

  all
}

test "a declaration goes on until the next one" {
  found = declarations("# top\n\nclass A\n  method f\n    return\nfunction main")
  expect found == [
    Declaration { keyword: :class, line: 3, text: "class A\n" },
    Declaration { keyword: :method, line: 4, text: "  method f\n    return\n" },
    Declaration { keyword: :function, line: 6, text: "function main" },
  ]
}

test "comments, blank lines, tabs, CR LF and a byte-order mark are passed over" {
  expect numbered_lines("function\tf # é\r\n\r\n # class A\n  print  x#y\r\n")
    == ["1 function|f", "4 print|x"]
  expect numbered_lines("\u{feff}class A") == ["1 class|A"]
  expect numbered_lines("") == []
}

test "text that can't be split into words is refused" {
  expect numbered_lines("\nprint x") fails Error { line: 2, .. }
  expect numbered_lines("function é") fails Error { line: 1, .. }
  expect numbered_lines("é") fails Error { line: 1, .. }
}
