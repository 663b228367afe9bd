test "a scope agrees with a map, as it fills and is used again" (seed: u8) {
  var scope = Scope.new(0)
  for count in [3, 400, 20] {
    var model = Map<Text, Int>()
    scope.clear()
    for i in 0..count {
      name = "{"n".repeat((i + seed) % 20)}{i * seed % 150}"
      text = words.padded(name)
      word = words.word_at(text, 0)
      expect scope.get(word) == model.get(name)
      expect scope.add(word, i) == not model.has(name)
      _ = model.get_or_insert(name, i)
      expect scope.get(word) == model[name] and scope.size == model.size
    }
  }
}
