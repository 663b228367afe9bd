// Names each client's download, and refuses a build whose downloads would clash.

import cli
import io
import unicode
import ./problem { Problem }

pub fn download_name(client: cli.File) -> Text {
  (before, after) = client.text().cut_last('/')
  "{(after else before).trim_suffix(".cls")}.dl"
}

// The path doesn't follow a link that someone has left in the folder.
pub fn download_path(client: cli.File, out: cli.File) -> Path fails Problem {
  out.path().inside(download_name(client))
    else fail problem.bad_command(client, "a download can't be named after it")
}

// Refuses a build in which a download would replace another client's, or one of the inputs.
pub fn check_clashes(library: cli.File?, clients: [cli.File], out: cli.File) fails Problem {
  var inputs = Set<(Int, Int)>(), names = Map<Text, Text>()
  for file in clients + (if library is some(given) { [given] } else { [] }) {
    // An input that can't be looked at can't be read either, and that's reported in its turn.
    input = look(file.path()) else continue
    inputs.add((input.device, input.inode))
  }

  for client in clients {
    name = download_name(client)

    // Some disks ignore case, and how an accent is encoded.
    if names.put(unicode.name_key(name), name) is some(taken) {
      fail problem.bad_command(client, "another client's download is {taken} too")
    }

    if look(download_path(client, out)) is some(old_file)
        and inputs.has((old_file.device, old_file.inode)) {
      fail problem.bad_command(client, "its download, {name}, would replace an input")
    }
  }
}

// A link is followed, as it is when an input is read.
fn look(path: Path) -> io.Stat? {
  io.stat(path) catch _ { none }
}
