// Names each client's download, and refuses a build whose downloads would clash.

import cli
import file_details
import unicode
import ./problem { Problem }

pub fn download_name(client: cli.File) -> Text {
  (before, after) = client.text().cut_last('/')
  "{(after else before).trim_suffix(".cls")}.dl"
}

// The path doesn't follow a link that someone has left in the folder.
pub fn download_path(client: cli.File, out: cli.File) -> Path fails Problem {
  out.path().inside(download_name(client))
    else fail problem.bad_command(client, "a download can't be named after it")
}

// Refuses a build in which a download would replace another client's, or one of the inputs.
pub fn check_clashes(library: cli.File?, clients: [cli.File], out: cli.File) fails Problem {
  var inputs = Set<FileId>(), names = Map<Text, Text>()
  for file in clients + (if library is some(given) { [given] } else { [] }) {
    // An input that can't be looked at can't be read either, and that's reported in its turn.
    id = file_id(file.path()) catch _ { none }
    if id is some(found) { inputs.add(found) }
  }

  for client in clients {
    name = download_name(client)

    // Some disks ignore case, and how an accent is encoded.
    if names.put(unicode.name_key(name), name) is some(taken) {
      fail problem.bad_command(client, "another client's download is {taken} too")
    }

    path = download_path(client, out)
    id = file_id(path) catch _ { none }
    if id is some(found) and inputs.has(found) {
      fail problem.bad_command(client, "its download, {name}, would replace an input")
    }
  }
}

data FileId { device: Int, inode: Int }

fn file_id(path: Path) -> FileId? {
  file_details.metadata(path, true)
    .map(found => FileId { device: found.device, inode: found.inode })
}
