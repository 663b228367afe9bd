// trim build [--library FILE] [--keep-all] --out DIR CLIENT...
// trim switches [--library FILE] CLIENT...
// trim run DOWNLOAD
// trim show DOWNLOAD

import cli
import io
import ./batch
import ./costs
import ./download { Download }
import ./leftovers
import ./listing
import ./machine { Machine }
import ./printer { Printer }
import ./problem { Problem }

// A file is only ever written by a save, which leaves the old one or the whole of the new one.
// Only leftovers are removed.
claim never uses files except [
  files.read,
  io.make_folders,
  io.save_with,
  io.File.sync,
  io.sync_parent,
  leftovers.remove_all,
]

// Rule 5. These miss an edit that keeps a file's size and time. A download has its sum instead.
claim never uses io.read except [load]
claim never uses io.read_text
claim never uses io.File.fail_if_changed

// Builds small downloads from programs in a class-based bytecode.
type Command =
  | build(clients: Clients, Options)           // write DIR/NAME.dl for each client's file NAME.cls
  | switches(clients: Clients, SwitchOptions)  // list what each switch costs each client, in bytes
  | run(download: cli.File)                    // run a download
  | show(download: cli.File)                   // list a download's classes, tables and code

type Clients = List<cli.File> where it.size > 0

data Options {
  library: cli.File?,  // the classes and functions that all the clients share
  out: cli.File,       // the folder for the downloads
  keep_all: Bool,      // don't trim, so as to compare sizes or behavior
}

data SwitchOptions {
  library: cli.File?,  // the classes and functions that all the clients share
}

Command is cli.Cli
SwitchOptions is cli.Cli
Options is cli.Cli { out as "--out DIR" }

fn main() -> u8 {
  command = cli.read<Command>("trim") catch e { return cli.report(e) }
  {
    match command {
      :build(clients, options) =>
        batch.build(options.library, clients, options.out, options.keep_all)
      :switches(clients, options) => list_switches(options.library, clients)
      :run(file) => run(file)
      :show(file) => show(file)
    }
  } catch failure {
    printer.report(failure)
  }
}

// A client that can't be measured doesn't hold up the others.
fn list_switches(library_file: cli.File?, clients: [cli.File]) -> u8 fails Problem {
  claim never uses files except [files.read]

  var output = Printer.new(:buffered)
  for outcome in costs.measure(library_file, clients) { output.print(outcome) }
  output.finish()
}

fn run(file: cli.File) -> u8 fails Problem {
  claim never panics

  program = load(file)
  var running = Machine.new(program)
  loop {
    step = running.step() catch fault { fail problem.bad_input(file, "{fault}") }
    match step {
      :continued => {}
      :printed(value) => Console.print("{value}")
      :finished => return 0
    }
  }
}

fn show(file: cli.File) -> u8 fails Problem {
  claim never panics

  Console.print(listing.show(load(file)).trim_end())
  0
}

fn load(file: cli.File) -> Download fails Problem {
  bytes = io.read(file.path()) catch e { fail problem.unreadable(file, e) }
  download.read(bytes) catch damage { fail problem.bad_input(file, damage.message) }
}
