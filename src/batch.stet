// Builds the downloads of many clients, on all cores, from one reading of the library.

import cli
import cores
import io
import semaphore { Semaphore, with_permit }
import ./destinations { check_clashes, download_name, download_path }
import ./inputs
import ./leftovers
import ./plan
import ./printer { Outcome }
import ./problem { Problem }
import ./program { MethodId, Program, Unit }
import ./saving
import ./scheduler
import ./summaries
import ./writer { Summary }

// Prints each client's outcome as soon as it and those before it are known, and returns the exit
// code. If it fails, no file has been written or removed.
pub fn build(library_file: cli.File?, clients: [cli.File], out: cli.File, keep_all: Bool) -> u8
    fails Problem {
  check_clashes(library_file, clients, out)
  library = inputs.read_library(library_file)
  io.make_folders(out.path()) catch e { fail problem.not_saved(e) }
  leftovers.remove_all(out.path())

  with Permits = Semaphore.new(cores.count()) {
    scheduler.build_and_print(clients.size, i => {
      line = build_client(library, clients[i], out, keep_all) catch failure {
        return Outcome.failed(failure)
      }

      Outcome.done([line])
    })
  }
}

// A client holds a permit while it has a plan, so there's only one in memory for each core.
locked port Permits = Semaphore

// Returns the client's line.
fn build_client(library: Unit, client: cli.File, out: cli.File, keep_all: Bool) -> Text
    fails Problem {
  // Rule 9. Nothing but a save can change a file or its time (see main.stet).
  claim if succeeds and result.ends_with("(unchanged)") { io.save_with never called }
  claim if succeeds and not result.ends_with("(unchanged)") { io.save_with returned _ }

  (whole, entry) = inputs.read_client(library, client)
  (pieces, summary) = with_permit(Permits, () => make_download(whole, entry, keep_all)) catch _ {
    panic("nothing cancels a build")
  }

  path = download_path(client, out)
  saved = saving.save_if_changed(path, pieces) catch failure {
    fail match failure {
      :unwritten(e) => problem.not_saved(e)
      :unsynced(e) => problem.not_synced(e)
    }
  }

  summaries.line(download_name(client), summary, saved)
}

// The plan is dropped before the wait for the disk. The bytes stay in the writer's pieces, which
// takes less time and memory than joining them.
fn make_download(whole: Program, entry: MethodId, keep_all: Bool) -> (List<List<u8>>, Summary) {
  kept = if keep_all { plan.untrimmed(whole, entry) } else { plan.trimmed(whole, entry) }
  var pieces = List<List<u8>>()
  summary = writer.write(whole, kept, piece => pieces.push(copy piece))
  (pieces, summary)
}
