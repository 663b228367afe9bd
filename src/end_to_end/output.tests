// What a build has printed when it's held up or stopped, or loses its output.

import io
import server/scenarios { CommandResult, read_file_bytes, run_command, write_file }
import ./setup { ann, bob, with_tool }

fn build_of(clients: [Text], out: Str) -> Text {
  "build --library lib.cls --out {out} {clients.join(" ")}"
}

// Starts a build of these clients, and returns once it's stuck at reading one of them.
fn start_stuck_build(clients: [Text], stuck: Str) -> scenarios.HostProcess {
  // A build looks at each client before it starts on any, and at the library after them.
  scenarios.set_disk_fault(:stalled("lib.cls"))
  build = scenarios.start_command(build_of(clients, "out"))
  expect build.wait_for_exit(1s) is none
  scenarios.set_disk_fault(:stalled(stuck))
  expect build.wait_for_exit(5s) is none
  build
}

// Writes a dozen clients, of which every fourth is bad, and returns their names.
fn write_dozen() -> List<Text> {
  names = List.filled_by(12, i => "c{i}.cls")
  for i, name in names {
    write_file(name, if i % 4 == 1 { "" } else if i % 2 == 0 { ann.text } else { bob.text })
  }

  names
}

test "a build that's stopped has printed the lines of the clients that it finished" with scenarios {
  with_tool(() => {
    others = List.filled_by(8, i => "c{i}.cls")
    for other in others { write_file(other, ann.text) }
    build = start_stuck_build(["ann.cls"] + others, "c7.cls")
    build.signal(:kill)
    expect read_file_bytes("out/ann.dl") is not none
    expect build.stdout().starts_with(ann.written("ann"))
  })
}

test "whichever client a build is stuck at, it has reported just the ones before it"
    with scenarios {
  stuck = each(0..12)
  with_tool(() => {
    clients = write_dozen()
    earlier = if stuck == 0 {
      CommandResult {}
    } else {
      run_command(build_of(clients[..stuck], "earlier"))
    }

    all = run_command(build_of(clients, "all"))

    build = start_stuck_build(clients, clients[stuck])
    expect build.stdout() == earlier.stdout and build.stderr() == earlier.stderr

    scenarios.set_disk_fault(:ok)
    expect build.wait_for_exit(5s) == all.exit_code
    expect build.stdout() == all.stdout and build.stderr() == all.stderr
  })
}

test "whenever its output is closed, a build still builds every client" with scenarios {
  stuck = each(0..12)
  with_tool(() => {
    clients = write_dozen()
    all = run_command(build_of(clients, "all"))
    build = start_stuck_build(clients, clients[stuck])
    build.close_output()
    scenarios.set_disk_fault(:ok)
    expect build.wait_for_exit(5s) == 141 and build.stderr() == all.stderr
    expect io.list_names("out") == io.list_names("all")
  })
}
