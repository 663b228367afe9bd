// Checks that the tuned tool writes the same bytes as the plain one, and refuses a program with the
// same message.

import random { Rng }
import ./assembler { assemble, assemble_library }
import ./example
import ./model
import ./plain/build as plain { Outcome }
import ./plan
import ./program { NoEntry }
import ./source { usual_piece_size }
import ./switched_model { switch_count }
import ./writer

fn tuned(library_text: Str, client_text: Str, keep_all: Bool, piece_size: Size) -> Outcome {
  library = assemble_library(library_text, piece_size) catch e {
    return :bad_library(e.line, e.message)
  }

  whole = assemble(library, client_text, piece_size) catch e {
    return :bad_client(e.line, e.message)
  }

  entry = whole.entry() catch NoEntry(_) { return :no_entry }
  kept = if keep_all { plan.untrimmed(whole, entry) } else { plan.trimmed(whole, entry) }
  var bytes = List<u8>()
  summary = writer.write(whole, kept, piece => bytes.extend(piece))
  expect summary.size == bytes.size
  calls = summary.calls
  :built(bytes, calls.direct, calls.virtual, calls.missing)
}

fn compared(library: Str, client: Str) -> Outcome {
  expected = plain.outcome(library, client, false)
  expect tuned(library, client, false, usual_piece_size) == expected
  expect tuned(library, client, false, 40) == expected
  if expected is :built(_, _, _, _) {
    expect tuned(library, client, true, 400) == plain.outcome(library, client, true)
  }

  expected
}

const mark = "\u{feff}"

test "random programs get the same downloads, with or without a byte-order mark" (seed: u64) {
  (library, client) = model.generate(seed).texts()
  expected = compared(library, client)
  expect expected is :built(_, _, _, _)
  expect compared(mark + library, mark + client) == expected
}

test "large random programs get the same downloads" {
  set_time_limit(120s)
  (library, client) = model.generate_large(u64(each(10..20))).texts()
  expect compared(library, client) is :built(_, _, _, _)
}

// Returns the trimmed download, which has to be the one that the chosen lines alone give.
fn compare_switched(seed: u64, settings: [Bool]) -> Outcome {
  program = switched_model.generate(seed)
  (library, client) = program.texts(settings)
  (chosen_library, chosen_client) = program.chosen_texts(settings)
  expected = compared(chosen_library, chosen_client)
  expect expected is :built(_, _, _, _) and compared(library, client) == expected
  expect tuned(library, client, true, 40) == tuned(chosen_library, chosen_client, true, 40)
  expected
}

test "a download is the same as if what's switched off had never been written" (
  seed: u64,
  number: u8,
) {
  _ = compare_switched(seed, switched_model.settings(number))
}

test "that holds under every setting, and the settings matter" {
  set_time_limit(120s)
  var downloads = Set<List<u8>>()
  for seed in 0..20 {
    for number in 0..1 << switch_count {
      if compare_switched(u64(seed), switched_model.settings(number)) is :built(bytes, _, _, _) {
        downloads.add(bytes)
      }
    }
  }

  expect downloads.size >= 200
}

test "a byte-order mark can come before any first line" {
  main = "function main\nlocal n:int\nn = const 7\nprint n\nreturn\n"
  first = each("", "function f a:int\nreturn\n", "class A\n", " ", "\n", "# note\n")
  expected = compared("", first + main)
  expect expected is :built(_, _, _, _)
  expect compared("", mark + first + main) == expected
  expect compared(mark + first + main, mark) == expected
}

test "after a byte-order mark, a mistake is blamed on its own line" {
  expect compared("", "{mark}function f\nreturn\nfunction main\nprint x\nreturn")
    == :bad_client(4, "there's no register 'x'")
}

const functions = """
  function larger a:int b:int -> int  # é
    local is_less:int
    is_less = less a b
    jump_if is_less second
    return a
  second:
    a = const -9000
    b = subtract b a
    return b
  function measure row:Row widget:Widget
    local n:int
    widget = move row
    n = call widget outer_width
    n = invoke larger n n
    n = equal n n
    row = null
    return
  """

const odd_words: List<Text> = [
  "class",
  "field",
  "method",
  "abstract",
  "function",
  "extends",
  "local",
  "=",
  "->",
  "self",
  "int",
  "super",
  "call",
  "null",
  "return",
  "jump",
  "switch",
  "turn",
  "when",
  "otherwise",
  "end",
  ":",
  "a:",
  "n:int",
  "n:Row",
  "n:",
  ":int",
  "9",
  "+7",
  "9x:int",
  "class:",
  "field:int",
  "n:int:int",
  "#",
  "é",
  mark,
  "\u{1}",
  "\u{7f}",
  "\r",
  "\t",
  "\n",
  "n#",
  "subtracts",
  "a_name_that_is_far_longer_than_one_vector_of_thirty_two_bytes_or_even_two",
]

// Only one mark is passed over, and only at the very start.
const openings: List<Text> = [mark, "{mark} ", "{mark}\n", "{mark}#", "{mark}{mark}", " {mark}"]

// Makes a few changes at once, since it matters which mistake is reported first.
fn changed(text: Str, edit rng: Rng) -> Text {
  var lines = text.lines().map(line => line.words().list())
  for _ in 0..rng.between(1, 3) {
    at = rng.below(lines.size)
    other = lines[rng.below(lines.size)]
    word = if other.is_empty() or rng.chance(0.5) {
      odd_words[rng.below(odd_words.size)][..]
    } else {
      other[rng.below(other.size)]
    }

    size = lines[at].size
    match rng.below(6) {
      0 => lines[at] = []
      1 => lines.insert(at, other)
      2 => lines[at].insert(rng.below(size + 1), word)
      3 => if size > 0 { lines[at].remove(rng.below(size)) }
      else => if size > 0 { lines[at][rng.below(size)] = word }
    }
  }

  space = if rng.chance(0.8) { " " } else { " \t".repeat(rng.between(1, 40)) }
  ending = if rng.chance(0.8) { "\n" } else { "\r\n{space}" }
  opening = if rng.chance(0.7) { "" } else { openings[rng.below(openings.size)][..] }
  opening + lines.map(words => words.join(space)).join(ending)
}

fn compare_changed(seed: u64) -> Outcome {
  var rng = random.new(seed)
  library = "{example.widgets}{functions}"
  client = example.bakery.replace("  print n", "  invoke measure row logo")
  if rng.chance(0.7) {
    compared(changed(library, edit rng), client)
  } else {
    compared(library, changed(client, edit rng))
  }
}

test "a changed program gets the same download or message" (seed: u64) { _ = compare_changed(seed) }

test "a changed program that has blocks gets the same download or message" (seed: u64) {
  var rng = random.new(seed)
  (library, client) = switched_model.generate(seed).texts(switched_model.settings(rng.below(16)))
  _ = compared(changed(library, edit rng), client)
  _ = compared(library, changed(client, edit rng))
}

test "the changed programs have many kinds of mistake" {
  set_time_limit(120s)
  var messages = Set<Text>(), built = 0
  for seed in 0..1500 {
    match compare_changed(u64(seed)) {
      :bad_library(_, message) | :bad_client(_, message) => messages.add(message)
      :built(_, _, _, _) => built += 1
      :no_entry => {}
    }
  }

  expect messages.size >= 150 and built >= 50
}

const odd_characters: List<Text> = [
  "",
  " ",
  "\t",
  "\r",
  "\n",
  "#",
  ":",
  "=",
  "x",
  "\u{0}",
  "\u{c}",
  "\u{7f}",
  "é",
  mark,
]

// The changes above keep to whole words, and seldom touch the first or the last.
test "any character can be replaced or come before another, and a file can end anywhere" {
  set_time_limit(120s)
  text = each(
    "function main\n local a:A\nb:\na = new A\ncall a f\njump b\nclass A\nmethod f\nreturn",
    "class A\nfield n:int\nabstract f a:A -> A\nclass B extends A\nfunction main\nreturn",
    "switch a on\nswitch b off\nturn a off\nfunction main\nreturn",
    "switch a on\nfunction main\nwhen a\nb:\njump b\notherwise\nreturn\nend\nreturn",
  )

  expect compared("", text) is :built(_, _, _, _)
  for at in 0..=text.size {
    _ = compared("", text[..at])
    for odd in odd_characters {
      _ = compared("", text[..at] + odd + text[at..])
      _ = compared("", text[..at] + odd + text[min(at + 1, text.size)..])
    }
  }
}

const block_lines: List<Text> = ["when a", "otherwise", "end", "x:", "jump_if n x", "return"]

const more_lines: List<Text> = [
  "when b", "end", "y:", "jump y", "print n", "print m", "local m:int",
]

// The plain version assembles what's chosen by itself, so a program that it accepts builds under
// each setting.
fn compare_method(lines: [Text]) -> Outcome {
  library = "switch a on\nswitch b on\nfunction main\nlocal n:int\n{lines.join("\n")}"
  outcome = compared(library, "")
  if outcome is :built(_, _, _, _) {
    for client in ["turn a off", "turn b off", "turn a off\nturn b off"] {
      expect compared(library, client) is :built(_, _, _, _)
    }
  }

  outcome
}

test "every short method of block lines, a label and jumps gets the same download or message" {
  set_time_limit(120s)
  kinds = block_lines.size
  for size in 0..=5 {
    for number in 0..kinds.pow(size) {
      lines = List.filled_by(size, i => copy block_lines[number / kinds.pow(i) % kinds])
      _ = compare_method(lines + ["return"])
    }
  }
}

test "longer ones do too, whatever they end with" {
  set_time_limit(120s)
  var rng = random.new(1), messages = Set<Text>(), built = 0
  choices = block_lines + more_lines
  for _ in 0..3000 {
    // Blocks that match up are rare in a random series, so it starts from some.
    var lines: List<Text> = [
      "when a", "when b", "end", "otherwise", "when b", "otherwise", "end", "end", "return",
    ]
    for _ in 0..rng.between(1, 5) {
      lines.insert(rng.below(lines.size + 1), choices[rng.below(choices.size)])
    }

    match compare_method(lines) {
      :bad_library(_, message) => messages.add(message)
      else => built += 1
    }
  }

  expect messages.size >= 12 and built >= 100
}

fn numbered(count: Size, line: fn(Int) -> Text) -> Text { List.filled_by(count, line).join("\n") }

test "programs that are large in one way, or have long names" {
  set_time_limit(120s)
  n = each(15, 33, 127, 128, 300)
  p = each("x", "fourteen_bytes", "a_prefix_that_takes_a_name_past_thirty_two_bytes_")
  library = """
    class {p}0
    {numbered(n, i => "field {p}{i}:int")}
    {numbered(n, i => "method {p}{i}\nreturn")}
    {numbered(n, i => "class {p}{i + 1} extends {p}{i}\nmethod {p}{i}\nsuper {p}{i}\nreturn")}
    function {p} {numbered(n, i => "{p}{i}:int").replace("\n", " ")}
    {numbered(n, i => "jump_if {p}{i} {p}{n - i - 1}\n{p}{i}:")}
    return
    """
  client = """
    class Own extends {p}{n}
    {numbered(n, i => "method {p}{i}\nreturn")}
    function main
    local own:Own {numbered(n, i => "{p}{i}:int r{i}:{p}{i}").replace("\n", " ")}
    {numbered(n, i => "{p}{i} = const {i * i * i}\n{p}{i} = get r{i} {p}{i}")}
    {numbered(n, i => "call r{i / 2} {p}{i}\nr{i / 4} = new {p}{i / 3}")}
    r1 = new Own
    invoke {p} {numbered(n, i => "{p}{i}").replace("\n", " ")}
    return
    """
  expect compared(library, client) is :built(_, _, _, _)

  // The same, with a name that's declared twice, and with one that isn't declared.
  last = "{p}{n - 1}"
  for (good, bad) in [("field {last}:", "field {p}3:"), ("\n{last}:\n", "\n{p}3:\n")] {
    expect compared(library.replace(good, bad), client) is :bad_library(_, _)
  }

  for (good, bad) in [("method {last}\n", "method {p}3\n"), (" {last}\n", " {last}_\n")] {
    expect compared(library, client.replace(good, bad)) is :bad_client(_, _)
  }
}
