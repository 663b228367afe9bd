import system { FakeDisk }
import tasks
import ./declarations
import ./model
import ./switched_model
import ./words { padded }

with Fs, Disk, FileInfo, FileControl = FakeDisk.new()

fn code_of(unit: Unit) -> List<List<u8>> { unit.pieces.map(piece => piece.code) }

test "a file that's read in pieces gives the same code as its text" (seed: u64) {
  (library, client) = model.generate(seed).texts()
  text = "\u{feff}{library}{client}".trim_end()
  io.save("lib.cls", text)
  unit = read_in_pieces("lib.cls", 100) else panic("it's larger than a piece")
  expect unit.pieces.size > 1 and code_of(unit) == code_of(assembler.assemble_library(text, 100))
}

test "a file that's read in pieces keeps its switches and its blocks" (seed: u64) {
  text = switched_model.generate(seed).texts(switched_model.settings(0)).0
  io.save("lib.cls", text)
  unit = read_in_pieces("lib.cls", 10) else panic("it's larger than a piece")
  expected = assembler.assemble_library(text, 10)
  expect unit.settings == expected.settings and code_of(unit) == code_of(expected)
  expect unit.pieces.map(piece => piece.stretches) == expected.pieces.map(piece => piece.stretches)
}

test "a small file, a folder and a missing file are left to be read whole" {
  io.save("folder.cls", "class A")
  io.make_folders("folder")
  expect read_in_pieces("folder.cls", 100) is none and read_in_pieces("folder", 0) is none
  expect read_in_pieces("missing", 0) is none
}

test "every piece is checked" {
  good = "class A\nclass B\nclass C\nmethod f\nreturn\n"
  io.save("lib.cls", concat([good, "# ", [u8(255)]]))
  expect read_in_pieces("lib.cls", 1) fails io.Error { reason: :not_utf8, .. }
  io.save("lib.cls", "{good}print x")
  expect read_in_pieces("lib.cls", 1) fails Mistake { message: "there's no register 'x'", .. }
  io.save("lib.cls", "switch a on\nturn a off\n{good}")
  expect read_in_pieces("lib.cls", 1) fails Mistake { message: "only a client can turn 'a'", .. }
}

test "text that changes between the two readings causes no panic" {
  before = "class A\nmethod f a:int b:A -> int\nreturn a\nfunction g c:int\nreturn\n"
  empty = Unit {}
  program = declarations.declare(empty, [outline.read(padded(before), 0)])
  var refused = 0
  for at in 0..before.size {
    for byte in [u8('\n'), '#', ' ', ':', 'x', 255] {
      var after = padded(before)
      after[at] = byte
      _ = assembler.assemble_piece(program, 0, after) catch _ {
        refused += 1
        continue
      }
    }
  }

  expect refused > 100
}

test "a piece that has lost, gained or moved a method is refused" {
  (f, g) = ("function f\nreturn\n", "function g\nreturn\n")
  after = each("class A", f, f + g + g, "{f}#{g}{g}", "\n{f}{g}")
  empty = Unit {}
  program = declarations.declare(empty, [outline.read(padded(f + g), 0)])
  expect assembler.assemble_piece(program, 0, padded(f + g)) succeeds
  expect assembler.assemble_piece(program, 0, padded(after)) fails Mistake {
    message: "the file has changed",
    ..,
  }
}

// Four functions, of which the first few have a 2 in place of a 1.
fn edited_text(edits: Int) -> Text {
  List
    .filled_by(4, i => "function f{i}\nlocal n:int\nn = const {1 + Int(i < edits)}\nreturn\n")
    .join("")
}

test "a file that's edited while it's read gives the code of a text that it really had" {
  text = edited_text(0)
  versions = List.filled_by(5, edits => code_of(assembler.assemble_library(edited_text(edits), 1)))
  io.save("lib.cls", text)
  simulate(() => {
    _ = tasks.map([true, false], is_reader => {
      {
        if is_reader {
          if read_in_pieces("lib.cls", 1) is some(unit) { expect versions.has(code_of(unit)) }
        } else {
          // A write of one byte can't be cut short, so the file always has one of the versions.
          file = io.open_to_write("lib.cls")
          for at, byte in edited_text(4).bytes {
            if byte == text[at] { continue }
            Disk.time += 1_000_000_000  // An edit in the same tick as the last can't be noticed.
            file.write_at(at, [byte])
          }
        }
      } catch _ {}
    })
  })
}
