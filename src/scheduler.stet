// Shares the clients out among threads, and prints their outcomes in order as they come.

import cores
import tasks
import ./printer { Outcome, Printer }

// Calls `build` with each client's position. Prints each outcome as soon as it and those before it
// are known, and returns the exit code.
pub fn build_and_print(client_count: Size, build: concurrent fn(Size) -> Outcome) -> u8 {
  finished = tasks.Notify.new()
  with Queue = ClientQueue { outcomes: List.filled(client_count, none), finished } {
    (_, exit_code) = tasks.all(
      () => on_other_threads(builder_count(client_count), () => {
        while Queue.next() is some(client) { Queue.finish(client, build(client)) }
      }),
      () => print_outcomes(client_count, finished),
    )

    exit_code
  }
}

// `cores.each` makes this one of its calls on the thread that called it.
const own_thread = 0

// Runs `work` on that many threads, and never on this one. That leaves this one free to print, so a
// slow client or a slow reader holds up nobody else.
fn on_other_threads(count: Size, work: concurrent fn()) {
  cores.each(1 + count, thread => {
    if thread != own_thread { work() }
  })
}

// Each save holds a few descriptors, so beyond this many cores, a core has one client at a time.
const max_doubled_cores = 64

const max_builders = 255  // A program may have 256 threads, and one prints.

// While one client waits for the disk, its core builds another. Each has a thread, since a task
// couldn't finish its save until its neighbor had stopped computing.
fn builder_count(client_count: Size) -> Size {
  per_core = if cores.count() <= max_doubled_cores { 2 } else { 1 }
  min(min(cores.count() * per_core, client_count), max_builders)
}

fn print_outcomes(client_count: Size, finished: tasks.Notify) -> u8 {
  var output = Printer.new(:at_once)
  for client in 0..client_count {
    :ok(outcome) =
      finished.wait_for_item(() => Queue.outcome(client)) else panic("nothing cancels a build")
    output.print(outcome)
  }

  output.finish()
}

// Hands each client to one thread, and keeps its outcome.
locked port Queue = ClientQueue { next, finish, outcome }

type ClientQueue { outcomes: List<Outcome?>, finished: tasks.Notify, started: Size = 0 }

fn ClientQueue.next(edit self) -> Size? {
  if @started == @outcomes.size { return none }
  @started += 1
  @started - 1
}

fn ClientQueue.finish(edit self, client: Size, take outcome: Outcome) {
  @outcomes[client] = outcome
  @finished.wake_all()
}

fn ClientQueue.outcome(self, client: Size) -> Outcome? { @outcomes[client] }
