// Builds the downloads of many clients, on all cores, from one reading of the library.

import cli
import cores
import io
import semaphore { Semaphore, with_permit }
import tasks
import ./destinations { check_clashes, download_name, download_path }
import ./inputs
import ./leftovers
import ./nouns { counted }
import ./plan { Plan }
import ./printer { Outcome, Printer }
import ./problem { Problem }
import ./program { MethodId, Program, Unit }
import ./saving
import ./writer { Summary }

// Prints each client's outcome as soon as it and those before it are known, and returns the exit
// code. If it fails, no file has been written or removed.
pub fn build(library_file: cli.File?, clients: [cli.File], out: cli.File, keep_all: Bool) -> u8
    fails Problem {
  check_clashes(library_file, clients, out)
  library = inputs.read_library(library_file)
  io.make_folders(out.path()) catch e { fail problem.not_saved(e) }
  leftovers.remove_all(out.path())

  finished = tasks.Notify.new()
  with Queue = ClientQueue { results: List.filled(clients.size, none), finished },
      Permits = Semaphore.new(cores.count()) {
    // The first thread only prints, so a slow client or a slow reader holds up nobody else.
    (_, exit_code) = tasks.all(
      () => cores.each(1 + builder_count(clients.size), thread => {
        if thread > 0 { build_clients(library, clients, out, keep_all) }
      }),
      () => print_outcomes(clients.size, finished),
    )

    exit_code
  }
}

// While one client waits for the disk, its core builds another. Each has a thread, since a task
// couldn't finish its save until its neighbor had stopped computing.
fn builder_count(client_count: Size) -> Size {
  per_core = if cores.count() <= max_doubled_cores { 2 } else { 1 }
  min(min(cores.count() * per_core, client_count), max_builders)
}

fn build_clients(library: Unit, clients: [cli.File], out: cli.File, keep_all: Bool) {
  while Queue.next() is some(i) {
    outcome: Outcome = :done([build_client(library, clients[i], out, keep_all)]) catch failure {
      Outcome.failed(failure)
    }

    Queue.finish(i, outcome)
  }
}

fn print_outcomes(client_count: Size, finished: tasks.Notify) -> u8 {
  var printer = Printer.new(:at_once)
  for i in 0..client_count {
    :ok(outcome) =
      finished.wait_for_item(() => Queue.outcome(i)) else panic("nothing cancels a build")
    printer.print(outcome)
  }

  printer.finish()
}

// Each save holds a few descriptors, so beyond this many cores, a core has one client at a time.
const max_doubled_cores = 64

const max_builders = 255  // A program may have 256 threads, and one prints.

// A client holds a permit while it has a plan, so there's only one in memory for each core.
locked port Permits = Semaphore

// Hands each client to one thread, and keeps its outcome.
locked port Queue = ClientQueue { next, finish, outcome }

type ClientQueue { results: List<Outcome?>, finished: tasks.Notify, started: Size = 0 }

fn ClientQueue.next(edit self) -> Size? {
  if @started == @results.size { return none }
  @started += 1
  @started - 1
}

fn ClientQueue.finish(edit self, client: Size, take outcome: Outcome) {
  @results[client] = outcome
  @finished.wake_all()
}

fn ClientQueue.outcome(self, client: Size) -> Outcome? { @results[client] }

fn build_client(library: Unit, client: cli.File, out: cli.File, keep_all: Bool) -> Text
    fails Problem {
  // Rule 9. Nothing but a save can change a file or its time (see main.stet).
  claim if succeeds and result.ends_with("(unchanged)") { io.save_with never called }
  claim if succeeds and not result.ends_with("(unchanged)") { io.save_with returned _ }

  (whole, entry) = inputs.read_client(library, client)
  (pieces, summary) = with_permit(Permits, () => make_download(whole, entry, keep_all)) catch _ {
    panic("nothing cancels a build")
  }

  path = download_path(client, out)
  saved = saving.save_if_changed(path, pieces) catch failure {
    fail match failure {
      :unwritten(e) => problem.not_saved(e)
      :unsynced(e) => problem.not_synced(e)
    }
  }

  line = "{download_name(client)}: {describe(summary)}"
  if saved is :left_alone { "{line} (unchanged)" } else { line }
}

// The plan is dropped before the wait for the disk. The bytes stay in the writer's pieces, which
// takes less time and memory than joining them.
fn make_download(whole: Program, entry: MethodId, keep_all: Bool) -> (List<List<u8>>, Summary) {
  kept = if keep_all { plan.untrimmed(whole, entry) } else { plan.trimmed(whole, entry) }
  var pieces = List<List<u8>>()
  summary = writer.write(whole, kept, piece => pieces.push(copy piece))
  (pieces, summary)
}

fn describe(summary: Summary) -> Text {
  classes = counted(summary.classes, "class", "classes")
  methods = counted(summary.methods, "method", "methods")
  calls = summary.calls
  "{summary.size} bytes, {classes}, {methods}; "
    + "calls: {calls.direct} direct, {calls.virtual} virtual, {calls.missing} with no target"
}
