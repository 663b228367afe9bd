// The hidden files that a stopped build leaves, and which of them the next one removes.

import file_details
import io
import server/scenarios { CommandResult, read_file, run_command, write_file }
import ./setup { ann, build_ann, pause_at_each_operation, with_tool }

// These aren't a build's unfinished files, though they look like them or are another program's.
const bystanders: List<Text> = [
  ".ann.dl.old",
  ".ann.dl.saving~",
  ".ann.dl.mine.saving~",
  ".ann.dl.0123456789abcdef.saving~.bak",
  ".notes.txt.79cea06bdae3274c.saving~",
  ".partial-tree-of-site.dl",
  "ann.dl.0123456789abcdef.saving~",
  "tmp-2027-01-07-1",
]

const leftover = "out/.gym.dl.b10b3183f423fcf4.saving~"

test "a stopped build's hidden files are removed, though nothing is written" with scenarios {
  with_tool(() => {
    write_file("shop.cls", "function main\nlocal x:int\nx = const 33\nprint x\nreturn")
    expect run_command("build --out out shop.cls").exit_code == 0
    io.copy_file("out/shop.dl", "out/.shop.dl.old")
    write_file("out/.shop.dl.2beec98c34a6bd59.saving~", "CLD2 unfinished")
    write_file("out/.gym.dl.b10b3183f423fcf4.saving~", "CLD2 unfinished")
    expect run_command("build --out out shop.cls") == CommandResult {
      stdout: "shop.dl: 27 bytes, 0 classes, 1 method; "
        + "calls: 0 direct, 0 virtual, 0 with no target (unchanged)\n",
    }

    expect io.list_names("out") == [".shop.dl.old", "shop.dl"]
    expect run_command("run out/.shop.dl.old") == CommandResult { stdout: "33\n" }
  })
}

test "wherever a build is killed, the next leaves just the downloads and others' files"
    with scenarios {
  set_time_limit(120s)

  // A long name is cut short in its hidden file's.
  name = each("cy", ".c.y", "c".repeat(250), "abc{"😀".repeat(60)}")
  with_tool(() => {
    write_file("{name}.cls", ann.text)
    for bystander in bystanders { write_file("out/{bystander}", "mine") }
    expect run_command(build_ann).exit_code == 0
    names = io.list_names("out")

    var has_left_any = false
    pause_at_each_operation(
      "build --library lib.cls --out out {name}.cls",
      prepare: () => {},
      meanwhile: () => scenarios.kill(),
      check: _ => {
        io.remove("out/{name}.dl")
        has_left_any = has_left_any or io.list_names("out") != names
        expect run_command(build_ann).stdout.ends_with("(unchanged)\n")
        expect io.list_names("out") == names
      },
    )

    expect has_left_any and bystanders.all(bystander => names.has(bystander))
  })
}

test "wherever a build is paused, another leaves its hidden file for it to finish" with scenarios {
  set_time_limit(120s)
  other = each("ann.cls", "more/bob.cls")
  with_tool(() => {
    write_file("shop.cls", ann.text)
    pause_at_each_operation(
      "build --library lib.cls --out out shop.cls ann.cls",
      prepare: () => {
        // Both builds go for this, and it has the name that the paused one wants for its own.
        io.remove_tree("out")
        write_file("out/.shop.dl.2beec98c34a6bd59.saving~", "CLD2 unfinished")
      },
      meanwhile: () => {
        second = run_command("build --library lib.cls --out out {other}")
        expect second.exit_code == 0 and second.stderr == ""
      },
      check: first => {
        expect first.exit_code == 0 and first.stderr == ""
        expect io.list_names("out").all(name => name.ends_with(".dl"))
      },
    )
  })
}

test "a build removes leftovers just if it gets as far as its clients" with scenarios {
  (arguments, exit_code, is_removed) = each(
    ("build --out out none.cls", 2, true),
    ("build --out out ann.cls", 1, true),
    ("build --out out --library ann.cls more/bob.cls", 1, false),
    ("build --out out --library none.cls ann.cls", 2, false),
    ("build --out out --library lib.cls ann.cls ann.cls", 2, false),
    ("switches --library lib.cls ann.cls", 0, false),
  )

  with_tool(() => {
    write_file(leftover, "CLD2 unfinished")
    expect run_command(arguments).exit_code == exit_code
    expect (read_file(leftover) is none) == is_removed
  })
}

test "a leftover that can't be removed makes no difference to the build" with scenarios {
  with_tool(() => {
    expect run_command(build_ann).exit_code == 0
    unchanged = run_command(build_ann)
    write_file("out/.bob.dl.0123456789abcdef.saving~", "CLD2 unfinished")
    file_details.chmod("out/.bob.dl.0123456789abcdef.saving~", 0)
    write_file(leftover, "CLD2 unfinished")
    expect run_command(build_ann) == unchanged and read_file(leftover) is none

    write_file(leftover, "CLD2 unfinished")
    file_details.chmod("out", 0o555)
    expect run_command(build_ann) == unchanged and read_file(leftover) is not none
  })
}
