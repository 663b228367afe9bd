// Random programs that have blocks, and what's left of them under any settings.
//
// Each line is kept with the settings that it needs, so no text is ever parsed to find what's
// chosen.

import random { Rng }
import ./model

// The first three are the library's, and the last is the client's own.
pub const switch_count = 4
const library_switches = 3

data Need { switch: Int, is_on: Bool }
type Line = always(Text) | chosen(Text, needs: List<Need>) | block(Text)

pub type Switched { library: List<Line>, client: List<Line>, defaults: List<Bool> }

pub fn generate(seed: u64) -> Switched {
  var rng = random.new(seed)
  (library, client) = model.generate(seed).texts()
  Switched {
    library: with_blocks(library, library_switches, edit rng),
    client: with_blocks(client, switch_count, edit rng),
    defaults: List.filled_by(switch_count, _ => rng.chance(0.5)),
  }
}

fn with_blocks(text: Str, switches: Int, edit rng: Rng) -> List<Line> {
  var result = List<Line>(), code = List<Text>()
  for line in text.lines() + [""] {
    if line.cut(' ').0 is not "class" | "field" | "method" | "abstract" | "function" | "" {
      code.push(line)
      continue
    }

    if not code.is_empty() {
      var author = Author { code, switches, rng }
      author.add(0, code.size - 1, [])
      result += author.lines + [:always(code[code.size - 1])]
      rng = author.rng
      code = []
    }

    result.push(:always(line))
  }

  result
}

// Puts blocks around some of one method's lines.
type Author { code: List<Text>, switches: Int, rng: Rng, lines: List<Line> = [] }

fn Author.add(edit self, start: Int, end: Int, needs: [Need]) {
  var at = start
  while at < end {
    if needs.size < 4 and @rng.chance(0.15) {
      middle = @rng.between(at, min(end, at + 12))
      has_otherwise = @rng.chance(0.5)
      last = if has_otherwise { @rng.between(middle, min(end, middle + 12)) } else { middle }
      if not @is_entered(at, middle) and not @is_entered(middle, last) {
        switch = @rng.below(@switches)
        @lines.push(:block("when s{switch}"))
        @add(at, middle, needs + [Need { switch, is_on: true }])
        if has_otherwise { @lines.push(:block("otherwise")) }
        @add(middle, last, needs + [Need { switch, is_on: false }])
        @lines.push(:block("end"))
        at = last
        continue
      }
    }

    line = @code[at]
    @lines.push(if line.starts_with("local ") { :always(line) } else { :chosen(line, copy needs) })
    at += 1
  }
}

// Whether a jump from outside these lines goes to a label among them.
fn Author.is_entered(self, start: Int, end: Int) -> Bool {
  @code[start..end].any(line => {
    label = line.strip_suffix(":") else return false
    (@code[..start] + @code[end..]).any(
      other => other.starts_with("jump") and other.ends_with(" {label}")
    )
  })
}

pub fn state(is_on: Bool) -> Str {
  if is_on { "on" } else { "off" }
}

// Returns the library, which is the same for any settings, and a client that has these.
pub fn Switched.texts(self, settings: [Bool]) -> (Text, Text) {
  var tops: List<Text> = ["", ""]
  for i, default in @defaults {
    tops[Int(i >= library_switches)].add("switch s{i} {state(default)}\n")
  }

  for i, is_on in settings {
    if is_on != @defaults[i] { tops[1].add("turn s{i} {state(is_on)}\n") }
  }

  (tops[0] + whole_text(@library), tops[1] + whole_text(@client))
}

fn whole_text(lines: [Line]) -> Text {
  lines
    .map(line => match line {
      :always(text) | :chosen(text, _) | :block(text) => copy text
    })
    .join("\n")
}

// Returns the two as they'd be if what's switched off had never been written.
pub fn Switched.chosen_texts(self, settings: [Bool]) -> (Text, Text) {
  (chosen_text(@library, settings), chosen_text(@client, settings))
}

fn chosen_text(lines: [Line], settings: [Bool]) -> Text {
  whole_text(lines.filter(line => match line {
    :always(_) => true
    :chosen(_, needs) => needs.all(need => settings[need.switch] == need.is_on)
    :block(_) => false
  }))
}

// Each number below `1 << switch_count` stands for different settings.
pub fn settings(number: Int) -> List<Bool> {
  List.filled_by(switch_count, i => ((number >> i) & 1) == 1)
}
