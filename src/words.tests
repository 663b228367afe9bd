import ./plain/source as plain

type Fragment = space | wide | tab | carriage | letter | name | equals | hash | control | accent

fn spelled(fragments: [Fragment]) -> Text {
  fragments
    .map(fragment => match fragment {
      :space => " "
      :wide => " ".repeat(29)
      :tab => "\t"
      :carriage => "\r"
      :letter => "x"
      :name => " width:int"
      :equals => " = "
      :hash => "#"
      :control => "\u{b}"
      :accent => "é"
    })
    .join("")
}

fn check_line(source: Str) {
  text = padded("{source}\nnext")
  var lines = plain.Declaration { keyword: :class, line: 1, text: source }.lines()
  var expected = List<Str>()
  _ = lines.next(edit expected) catch e {
    expect line_at(text, 0) fails Mistake { message: "only a comment can have this character", .. }
    expect e.line == 1
    return
  }

  var (line, end) = line_at(text, 0)
  expect end.next == source.size + 1 and line.left == expected.size
  if expected.is_empty() { return }

  (first, is_assigned) = line.destination()
  expect "{first}" == expected[0] and is_assigned == (expected is [_, "=", _, ..])
  for word in expected[2 * Int(is_assigned)..] { expect "{line.word()}" == word }
  expect line.left == 0
}

test "a line has the words that the plain version finds" (fragments: List<Fragment>) {
  check_line(spelled(fragments))
  check_line(spelled(fragments.filter(fragment => fragment is not :control | :accent | :hash)))
}

test "lines that end near the end of a vector" {
  for size in 50..70 {
    for end in ["", "a", "a =", "a = b", "a == b", "a =b c", "a = b#", "a b#é", "a é"] {
      check_line(end.pad_start(size))
      check_line(end.pad_end(size))
    }
  }
}

fn term_of(word: Str) -> Term { word_at(padded(word), 0).term() }

test "each term is known, and nothing that's like one" {
  for term in Term.all {
    expect term_of(term.spelling) == term
    for more in ["s", ":", "_and_a_long_ending"] { expect term_of(term.spelling + more) == :other }
  }
}

fn split(word: Str) -> Text {
  text = padded(word)
  (name, type) = word_at(text, 0).typed_name() catch e { return e.message }
  "{name} {type}"
}

test split {
  "Az_09:int"                             => "Az_09 int"
  "a_name_of_more_than_thirty_two_bytes:" => "a_name_of_more_than_thirty_two_bytes "
  "a:b:c"                                 => "a b:c"
  "a"                                     => "expected NAME:TYPE, not 'a'"
  ":int"                                  => "'' isn't a name"
  "9:int"                                 => "'9' isn't a name"
  "a@:int"                                => "'a@' isn't a name"
  "field:int"                             => "'field' is a reserved word"
}
