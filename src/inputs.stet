// Reads and assembles the library's file and the clients'.

import cli
import cores
import io
import ./assembler
import ./declarations
import ./outline
import ./problem { Problem }
import ./program { MethodId, NoEntry, Program, Unit }
import ./source { usual_piece_size }
import ./versions
import ./words { padding }

pub fn read_library(given: cli.File?) -> Unit fails Problem {
  file = given else return Unit {}

  // Whatever is wrong, reading the file whole says what it is, or gets past a change to the file.
  in_pieces = read_in_pieces(file.path(), usual_piece_size) catch _ { none }
  if take in_pieces is some(unit) { return unit }

  text = versions.read_text(file.path()) catch e { fail problem.unreadable(file, e) }
  assembler.assemble_library(text) catch e { fail problem.bad_source(file, e) }
}

// Returns the whole program, and its entry.
pub fn read_client(library: Unit, client: cli.File) -> (Program, MethodId) fails Problem {
  from library

  text = versions.read_text(client.path()) catch e { fail problem.unreadable(client, e) }
  whole = assembler.assemble(library, text) catch e { fail problem.bad_source(client, e) }
  entry = whole.entry() catch NoEntry(_) {
    fail problem.bad_input(client, "it needs a 'function main' with no parameters or result")
  }

  (whole, entry)
}

// A large file is read twice, a piece at a time, which is quicker than holding it all in memory.
// Returns none if the file is small, or can't be read twice.
fn read_in_pieces(path: Path, piece_size: Size) -> Unit? {
  stat = try io.stat(path)
  if stat.kind is not :file or stat.size <= piece_size { return none }

  file = io.open(path)
  versions.read_one(file, () => {
    bounds = source.cut(
      file.size(),
      piece_size,
      (at, count) => source.find_cut(read_part(file, at, count)),
    )
    numbers = List.filled_by(bounds.size - 1, k => k)
    outlines = cores.map(numbers, k => {
      text = read_piece(file, bounds, k)
      if text.utf8() is none { fail file.error(:not_utf8) }
      outline.read(text, bounds[k])
    })

    empty = Unit {}
    var program = declarations.declare(empty, outlines, :library)
    code =
      cores.map(numbers, k => assembler.assemble_piece(program, k, read_piece(file, bounds, k)))
    assembler.add_code(edit program, code)
    some(take program.own)
  })
}

fn read_part(file: io.File, at: Size, count: Size) -> List<u8> {
  file.read_exact(at, count) else fail file.error(:changed)
}

// Returns a piece, padded. Reading on into the next piece makes room for that with no copy.
fn read_piece(file: io.File, bounds: [Size], number: Size) -> List<u8> {
  size = bounds[number + 1] - bounds[number]
  left = bounds[bounds.size - 1] - bounds[number]
  var text = read_part(file, bounds[number], min(size + padding, left))
  text.truncate(size)
  text.grow_by(padding, '\n')
  text
}
