// Makes small random changes to real programs and downloads. The model's programs are always well
// typed, so it's here that a hole in the assembler's checks would show.

import random
import ./download
import ./example
import ./machine { Fault }
import ./model
import ./running { built, run, with_sum, without_sum }

const sample = "{example.widgets}{example.bakery}"

// Drops a line, repeats one, or replaces a word with the one in its place in a nearby line.
fn mutated(text: Str, seed: u64) -> Text {
  var rng = random.new(seed), lines = text.lines().map(line => line.words().list())
  at = rng.below(lines.size)
  other = lines[rng.between(max(at - 8, 0), min(at + 8, lines.size - 1))]
  match rng.below(4) {
    0 => lines[at] = []
    1 => lines.insert(at, other)
    else => if not lines[at].is_empty() and not other.is_empty() {
      word = rng.below(min(lines[at].size, other.size))
      lines[at][word] = other[word]
    }
  }

  lines.map(words => words.join(" ")).join("\n")
}

test "a changed program is refused, or runs the same trimmed as whole" {
  set_time_limit(120s)
  var accepted = 0, failed = 0
  for seed in 0..2000 {
    text = mutated(sample, u64(seed))
    trimmed = built("", text) catch _ { continue }
    whole = run(built("", text, keep_all: true), max_steps: 500)
    expect run(trimmed, max_steps: 500) == whole
    expect whole.ending is not :failed(Fault { cause: :damaged, .. })
    accepted += 1
    failed += Int(whole.ending is :failed(_))
  }

  expect accepted >= 500 and failed >= 20
}

fn is_refused(bytes: [u8]) -> Bool {
  _ = download.read(bytes) catch _ { return true }
  false
}

// Tries each of the changes at every byte, and cuts the download short there.
fn check_damage_is_refused(bytes: [u8], changes: [u8]) {
  expect not is_refused(bytes)
  var damaged = copy bytes
  for at, byte in bytes {
    expect is_refused(bytes[..at])
    for change in changes {
      damaged[at] = byte ^ change
      expect is_refused(damaged)
    }

    damaged[at] = byte
  }
}

test "the example's download is refused if any byte has any other value, or if it's cut short" {
  set_time_limit(120s)
  check_damage_is_refused(built("", sample), List.filled_by(255, i => u8(i + 1)))
}

type Change = u8 where it != 0

test "a random program's download is refused with any byte changed, or cut short" (
  seed: u64,
  change: Change,
) {
  (library, client) = model.generate(seed).texts()
  check_damage_is_refused(built("", library + client), [change])
  check_damage_is_refused(built("", library + client, keep_all: true), [change])
}

test "no change to one byte of a download crashes the machine, even with the sum made right" {
  set_time_limit(120s)
  bytes = without_sum(built("", sample))
  var ran = 0
  for at in 0..bytes.size {
    for value in List.filled_by(20, i => i) + [64, 127, 128] {
      var damaged = copy bytes
      damaged[at] = u8(value)
      _ = run(with_sum(damaged), max_steps: 500) catch _ { continue }
      ran += 1
    }
  }

  expect ran >= 1000
}
