// Reads and assembles the library's file and the clients'.

import cli
import cores
import io
import ./assembler { Code, Input }
import ./outline { Outline }
import ./problem { Problem }
import ./program { MethodId, NoEntry, Program, Unit }
import ./source { usual_piece_size }
import ./versions
import ./words { Mistake, padding }

pub fn read_library(given: cli.File?) -> Unit fails Problem {
  file = given else return Unit {}

  // Whatever is wrong, reading the file whole says what it is, or gets past a change to the file.
  in_pieces = read_in_pieces(file.path(), usual_piece_size) catch _ { none }
  if take in_pieces is some(unit) { return unit }

  text = versions.read_text(file.path()) catch e { fail problem.unreadable(file, e) }
  assembler.assemble_library(text) catch e { fail problem.bad_source(file, e) }
}

// Returns the whole program, and its entry.
pub fn read_client(library: Unit, client: cli.File) -> (Program, MethodId) fails Problem {
  from library

  text = versions.read_text(client.path()) catch e { fail problem.unreadable(client, e) }
  whole = assembler.assemble(library, text) catch e { fail problem.bad_source(client, e) }
  entry = whole.entry() catch NoEntry(_) {
    fail problem.bad_input(client, "it needs a 'function main' with no parameters or result")
  }

  (whole, entry)
}

// A large file is read twice, a piece at a time, which is quicker than holding it all in memory.
// Returns none if the file is small, or can't be read twice.
fn read_in_pieces(path: Path, piece_size: Size) -> Unit? {
  stat = try io.stat(path)
  if stat.kind is not :file or stat.size <= piece_size { return none }

  file = io.open(path)
  versions.read_one(file, () => {
    empty = Unit {}
    var program = assembler.assemble_input(empty, OnDisk { file }, piece_size, :library)
    some(take program.own)
  })
}

data OnDisk { file: read io.File }

OnDisk is Input {
  fn size(self) -> Size fails io.Error { @file.size() }

  fn find_cut(self, at: Size, count: Size) -> Size? fails io.Error {
    source.find_cut(@bytes(at, count))
  }

  fn read_outlines(self, bounds: [Size]) -> List<Outline> fails io.Error {
    cores.map(piece_numbers(bounds), k => {
      text = @piece(bounds, k)
      if text.utf8() is none { fail @file.error(:not_utf8) }
      outline.read(text, bounds[k])
    })
  }

  fn read_code(self, program: Program, bounds: [Size]) -> List<Code> fails Mistake | io.Error {
    cores.map(piece_numbers(bounds), k => assembler.assemble_piece(program, k, @piece(bounds, k)))
  }
}

fn piece_numbers(bounds: [Size]) -> List<Size> { List.filled_by(bounds.size - 1, k => k) }

fn OnDisk.bytes(self, at: Size, count: Size) -> List<u8> fails io.Error {
  @file.read_exact(at, count) else fail @file.error(:changed)
}

// Returns a piece, padded. Reading on into the next piece makes room for that with no copy.
fn OnDisk.piece(self, bounds: [Size], number: Size) -> List<u8> fails io.Error {
  size = bounds[number + 1] - bounds[number]
  left = bounds[bounds.size - 1] - bounds[number]
  var text = @bytes(bounds[number], min(size + padding, left))
  text.truncate(size)
  text.grow_by(padding, '\n')
  text
}
