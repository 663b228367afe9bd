// Builds that are refused because a download would replace another, or an input.

import file_details
import io
import server/scenarios {
  CommandResult, main_host, read_file, read_file_bytes, run_command, write_file,
}
import ./setup { ann, cafe, library, refused, with_tool }

// Each row has the ways to spell one name.
const spellings: List<List<Text>> = [
  ["cafe.cls", "cafe", "Cafe.cls"],
  ["caf\u{e9}.cls", "cafe\u{301}.cls", "CAF\u{c9}.cls"],
  ["cafe.cls.txt"],
]

test "a download never replaces another client's, or an input" with scenarios {
  with_tool(() => {
    write_file("bob.cls", ann.text)
    expect run_command("build --library lib.cls --out out bob.cls more/bob.cls")
      == refused(2, "more/bob.cls: another client's download is bob.dl too")
    expect read_file_bytes("out/bob.dl") is none

    write_file("more/ann.dl", library)
    expect run_command("build --library more/ann.dl --out more ann.cls")
      == refused(2, "ann.cls: its download, ann.dl, would replace an input")
    file_details.make_symlink("more/ann.dl", "linked.cls")
    expect run_command("build --library linked.cls --out more ann.cls")
      == refused(2, "ann.cls: its download, ann.dl, would replace an input")
    expect read_file("more/ann.dl") == library
  })
}

test "on a disk that ignores case, one client isn't given another's program" with scenarios {
  with_tool(() => {
    main_host().edit_disk(disk => disk.ignores_case = true)
    write_file("Bob.cls", ann.text)
    expect run_command("build --library lib.cls --out out Bob.cls more/bob.cls")
      == refused(2, "more/bob.cls: another client's download is Bob.dl too")
    expect read_file_bytes("out/Bob.dl") is none and read_file_bytes("out/bob.dl") is none
  })
}

test "on any disk, each client gets its own program, or nothing is written" with scenarios {
  names = spellings.join([])
  (first, second) = (names[each(0..names.size)], names[each(0..names.size)])
  ignores_case = each(false, true)
  with_tool(() => {
    main_host().edit_disk(disk => disk.ignores_case = ignores_case)
    write_file("north/{first}", ann.text)
    write_file("south/{second}", ann.text.replace("Label", "Slider"))
    result = run_command("build --library lib.cls --out out north/{first} south/{second}")
    are_alike = spellings.any(row => row.has(first) and row.has(second))
    expect result.exit_code == if are_alike { 2 } else { 0 }
    for (name, printed) in [(first, "40\n"), (second, "20\n")] {
      download = "out/{name.trim_suffix(".cls")}.dl"
      if are_alike {
        expect read_file_bytes(download) is none
      } else {
        expect run_command("run {download}") == CommandResult { stdout: printed }
      }
    }
  })
}

test "a build that's refused for a clash writes nothing" with scenarios {
  with_tool(() => {
    for path in ["cafe.cls", "north/Cafe.cls", "south/cafe.cls"] { write_file(path, cafe.text) }
    expect run_command("build --library lib.cls --out out north/Cafe.cls south/cafe.cls")
      == refused(2, "south/cafe.cls: another client's download is Cafe.dl too")
    expect io.stat("out") is none

    write_file("out/cafe.dl", library)
    expect run_command("build --library out/cafe.dl --out out cafe.cls")
      == refused(2, "cafe.cls: its download, cafe.dl, would replace an input")
    expect io.list_names("out") == ["cafe.dl"] and read_file("out/cafe.dl") == library
  })
}
