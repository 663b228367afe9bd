// Builds or measures the downloads of many clients, on all cores, from one reading of the library.

import cli
import cores
import file_details
import io
import semaphore { Semaphore, with_permit }
import tasks
import unicode
import ./assembler
import ./costs
import ./leftovers
import ./library as library_reader
import ./nouns { counted }
import ./plan { Plan }
import ./printer { Outcome, Printer }
import ./problem { Problem }
import ./program { MethodId, NoEntry, Program, Unit }
import ./saving
import ./versions
import ./writer { Summary }

// Prints each client's outcome as soon as it and those before it are known, and returns the exit
// code. If it fails, no file has been written or removed.
pub fn build(library_file: cli.File?, clients: [cli.File], out: cli.File, keep_all: Bool) -> u8
    fails Problem {
  check_outputs(library_file, clients, out)
  library = read_library(library_file)
  io.make_folders(out.path()) catch e { fail problem.not_saved(e) }
  leftovers.remove_all(out.path())

  finished = tasks.Notify.new()
  with Queue = ClientQueue { results: List.filled(clients.size, none), finished },
      Permits = Semaphore.new(cores.count()) {
    // The first thread only prints, so a slow client or a slow reader holds up nobody else.
    (_, exit_code) = tasks.all(
      () => cores.each(1 + builder_count(clients.size), thread => {
        if thread > 0 { build_clients(library, clients, out, keep_all) }
      }),
      () => print_outcomes(clients.size, finished),
    )

    exit_code
  }
}

// While one client waits for the disk, its core builds another. Each has a thread, since a task
// couldn't finish its save until its neighbor had stopped computing.
fn builder_count(client_count: Size) -> Size {
  per_core = if cores.count() <= max_doubled_cores { 2 } else { 1 }
  min(min(cores.count() * per_core, client_count), max_builders)
}

fn build_clients(library: Unit, clients: [cli.File], out: cli.File, keep_all: Bool) {
  while Queue.next() is some(i) {
    outcome: Outcome = :done([build_client(library, clients[i], out, keep_all)]) catch failure {
      Outcome.failed(failure)
    }

    Queue.finish(i, outcome)
  }
}

fn print_outcomes(client_count: Size, finished: tasks.Notify) -> u8 {
  var printer = Printer.new(:at_once)
  for i in 0..client_count {
    :ok(outcome) =
      finished.wait_for_item(() => Queue.outcome(i)) else panic("nothing cancels a build")
    printer.print(outcome)
  }

  printer.finish()
}

// Returns each client's outcome, in order, with a line for each of its switches.
pub fn list_switches(library_file: cli.File?, clients: [cli.File]) -> List<Outcome> fails Problem {
  claim never uses files except [files.read]

  library = read_library(library_file)
  cores.map(clients, client => {
    (whole, entry) = read_client(library, client) catch failure { return Outcome.failed(failure) }
    Outcome.done(costs.describe(whole, entry).map(line => "{client.text()}: {line}"))
  })
}

// Each save holds a few descriptors, so beyond this many cores, a core has one client at a time.
const max_doubled_cores = 64

const max_builders = 255  // A program may have 256 threads, and one prints.

// A client holds a permit while it has a plan, so there's only one in memory for each core.
locked port Permits = Semaphore

// Hands each client to one thread, and keeps its outcome.
locked port Queue = ClientQueue { next, finish, outcome }

type ClientQueue { results: List<Outcome?>, finished: tasks.Notify, started: Size = 0 }

fn ClientQueue.next(edit self) -> Size? {
  if @started == @results.size { return none }
  @started += 1
  @started - 1
}

fn ClientQueue.finish(edit self, client: Size, take outcome: Outcome) {
  @results[client] = outcome
  @finished.wake_all()
}

fn ClientQueue.outcome(self, client: Size) -> Outcome? { @results[client] }

fn read_library(file: cli.File?) -> Unit fails Problem {
  if file is some(given) { library_reader.read(given) } else { Unit {} }
}

// Returns the whole program, and its entry.
fn read_client(library: Unit, client: cli.File) -> (Program, MethodId) fails Problem {
  from library

  text = versions.read_text(client.path()) catch e { fail problem.unreadable(client, e) }
  whole = assembler.assemble(library, text) catch e { fail problem.bad_source(client, e) }
  entry = whole.entry() catch NoEntry(_) {
    fail problem.bad_input(client, "it needs a 'function main' with no parameters or result")
  }

  (whole, entry)
}

fn build_client(library: Unit, client: cli.File, out: cli.File, keep_all: Bool) -> Text
    fails Problem {
  // Rule 9. Nothing but a save can change a file or its time (see main.stet).
  claim if succeeds and result.ends_with("(unchanged)") { io.save_with never called }
  claim if succeeds and not result.ends_with("(unchanged)") { io.save_with returned _ }

  (whole, entry) = read_client(library, client)
  (pieces, summary) = with_permit(Permits, () => make_download(whole, entry, keep_all)) catch _ {
    panic("nothing cancels a build")
  }

  path = download_path(client, out)
  saved = saving.save_if_changed(path, pieces) catch failure {
    fail match failure {
      :unwritten(e) => problem.not_saved(e)
      :unsynced(e) => problem.not_synced(e)
    }
  }

  line = "{download_name(client)}: {describe(summary)}"
  if saved is :left_alone { "{line} (unchanged)" } else { line }
}

// The plan is dropped before the wait for the disk. The bytes stay in the writer's pieces, which
// takes less time and memory than joining them.
fn make_download(whole: Program, entry: MethodId, keep_all: Bool) -> (List<List<u8>>, Summary) {
  kept = if keep_all { plan.untrimmed(whole, entry) } else { plan.trimmed(whole, entry) }
  var pieces = List<List<u8>>()
  summary = writer.write(whole, kept, piece => pieces.push(copy piece))
  (pieces, summary)
}

fn describe(summary: Summary) -> Text {
  classes = counted(summary.classes, "class", "classes")
  methods = counted(summary.methods, "method", "methods")
  calls = summary.calls
  "{summary.size} bytes, {classes}, {methods}; "
    + "calls: {calls.direct} direct, {calls.virtual} virtual, {calls.missing} with no target"
}

fn download_name(client: cli.File) -> Text {
  (before, after) = client.text().cut_last('/')
  "{(after else before).trim_suffix(".cls")}.dl"
}

// The path doesn't follow a link that someone has left in the folder.
fn download_path(client: cli.File, out: cli.File) -> Path fails Problem {
  out.path().inside(download_name(client))
    else fail problem.bad_command(client, "a download can't be named after it")
}

// Refuses a build in which a download would replace another client's, or one of the inputs.
fn check_outputs(library: cli.File?, clients: [cli.File], out: cli.File) fails Problem {
  var inputs = Set<FileId>(), names = Map<Text, Text>()
  for file in clients + (if library is some(given) { [given] } else { [] }) {
    // An input that can't be looked at can't be read either, and that's reported in its turn.
    id = file_id(file.path()) catch _ { none }
    if id is some(found) { inputs.add(found) }
  }

  for client in clients {
    name = download_name(client)

    // Some disks ignore case, and how an accent is encoded.
    if names.put(unicode.name_key(name), name) is some(taken) {
      fail problem.bad_command(client, "another client's download is {taken} too")
    }

    path = download_path(client, out)
    id = file_id(path) catch _ { none }
    if id is some(found) and inputs.has(found) {
      fail problem.bad_command(client, "its download, {name}, would replace an input")
    }
  }
}

data FileId { device: Int, inode: Int }

fn file_id(path: Path) -> FileId? {
  file_details.metadata(path, true)
    .map(found => FileId { device: found.device, inode: found.inode })
}
