fn found(members: Members, span: Span, name: Str) -> Size? {
  text = words.padded(name)
  word = words.word_at(text, 0)
  members.find(span, word, word.hash())
}

test "a member is found in its own class alone, whatever the class's size" {
  prefix = each("n", "a_name_that_is_longer_than_one_vector_")
  var members = Members.new(), spans = List<Span>()
  for count in [0, 1, 32, 33, 128, 129, 0, 400, 5] {
    var span = members.new_span()
    for i in 0..count {
      text = words.padded("{prefix}{i}")
      word = words.word_at(text, 0)
      members.add(edit span, word, word.hash())
    }

    spans.push(span)
  }

  members.shrink_to_fit()
  for span in spans {
    for i in 0..410 {
      expected = if i < span.count { some(span.first + i) } else { none }
      expect found(members, span, "{prefix}{i}") == expected
    }
  }
}

test "names whose hashes are the same are told apart" {
  var members = Members.new(), index = Index.new(), span = Span {}
  text = words.padded("ab ac a abc")
  all = [0, 3, 6, 8].map(at => words.word_at(text, at))
  for number, word in all {
    members.add(edit span, word, 7)
    index.add(7, u32(number))
  }

  for number, word in all {
    expect members.find(span, word, 7) == number
    expect index.find(7, other => all[other].is_same(word)) == u32(number)
  }
}
