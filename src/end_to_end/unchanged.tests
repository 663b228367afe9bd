// Which downloads a build leaves alone, and which it replaces.

import file_details
import io
import server/scenarios { CommandResult, read_file_bytes, run_command, write_file }
import ./setup { ann, bob, build_ann, library, with_tool }

test "a download that hasn't changed is left alone, and its line says so" with scenarios {
  hint = "when hints\nprint n\nend"
  hinted = "switch hints off\n{library.replace("const 20", "const 20\n{hint}")}"
  (shop, gym) = (ann.text, ann.text.replace("Label", "Slider"))
  trimmed = "bytes, 1 class, 2 methods; calls: 1 direct, 0 virtual, 0 with no target"
  whole = "145 bytes, 4 classes, 6 methods; calls: 0 direct, 1 virtual, 0 with no target"
  same_shop = "shop.dl: 57 {trimmed} (unchanged)\n"
  build = "build --out out --library"
  with_tool(() => {
    write_file("widgets.cls", hinted)
    write_file("wider.cls", hinted.replace("const 20", "const 30"))
    write_file("shop.cls", shop)
    write_file("gym.cls", gym)
    write_file("next/shop.cls", "# With no slider, hints add nothing.\nturn hints on\n{shop}")
    write_file("next/gym.cls", "turn hints on\n{gym}")
    write_file("bad/gym.cls", shop.replace("Label", "Slidr"))
    write_file("out/gym.dl", "not a download\n")

    expect run_command("{build} widgets.cls shop.cls gym.cls")
      == CommandResult { stdout: "shop.dl: 57 {trimmed}\ngym.dl: 58 {trimmed}\n" }
    expect run_command("{build} widgets.cls shop.cls gym.cls")
      == CommandResult { stdout: "{same_shop}gym.dl: 58 {trimmed} (unchanged)\n" }

    expect run_command("{build} wider.cls gym.cls shop.cls")
      == CommandResult { stdout: "gym.dl: 58 {trimmed}\n{same_shop}" }
    expect run_command("run out/gym.dl") == CommandResult { stdout: "30\n" }

    expect run_command("{build} wider.cls next/shop.cls next/gym.cls")
      == CommandResult { stdout: "{same_shop}gym.dl: 60 {trimmed}\n" }
    expect run_command("{build} wider.cls bad/gym.cls shop.cls") == CommandResult {
      exit_code: 1,
      stdout: same_shop,
      stderr: "bad/gym.cls:3: there's no class 'Slidr'\n",
    }

    expect run_command("{build} wider.cls --keep-all shop.cls")
      == CommandResult { stdout: "shop.dl: {whole}\n" }
    expect run_command("{build} wider.cls --keep-all shop.cls gym.cls")
      == CommandResult { stdout: "shop.dl: {whole} (unchanged)\ngym.dl: {whole}\n" }
  })
}

test "of many clients that are built at once, just those that say so keep their files"
    with scenarios {
  with_tool(() => {
    names = List.filled_by(20, i => "c{i}")
    for name in names { write_file("{name}.cls", ann.text) }
    build = "build --library lib.cls --out out {names.join(".cls ")}.cls"
    expect run_command(build).exit_code == 0
    before = io.list("out")

    scenarios.wait(5s)
    for i in 0..names.size by 3 { write_file("c{i}.cls", bob.text) }
    result = run_command(build)
    expect result.exit_code == 0 and result.stderr == ""
    expect io.list_names("out") == before.map(entry => entry.name)
    for i, line in result.stdout.lines() {
      is_changed = i % 3 == 0
      expect "{line}\n" == if is_changed { bob.written("c{i}") } else { ann.unchanged("c{i}") }
      was = before.first_where(entry => entry.name == "c{i}.dl") else panic("it was built")
      now = io.stat("out/c{i}.dl") else panic("it was built")
      expect if is_changed { now.modified != was.stat.modified } else { now == was.stat }
    }

    expect result.stdout.lines().size == names.size
  })
}

test "a damaged download is mended by building it again" with scenarios {
  with_tool(() => {
    built = run_command(build_ann)
    var bytes = read_file_bytes("out/ann.dl") else panic("it was built")
    bytes[23] ^= 1
    write_file("out/ann.dl", bytes)
    expect run_command(build_ann) == built
    expect run_command("run out/ann.dl") == CommandResult { stdout: "40\n" }
  })
}

test "a download is replaced by another program that has its size and its sum" with scenarios {
  with_tool(() => {
    var sums = Set<List<u8>>()
    for number in [8641963020745, 5515006759376] {
      write_file("one.cls", "function main\nlocal n:int\nn = const {number}\nprint n\nreturn")
      expect run_command("build --out out one.cls").stdout
        == "one.dl: 33 bytes, 0 classes, 1 method; calls: 0 direct, 0 virtual, 0 with no target\n"
      expect run_command("run out/one.dl") == CommandResult { stdout: "{number}\n" }
      bytes = read_file_bytes("out/one.dl") else panic("it was built")
      sums.add(copy bytes.last_items(4))
    }

    expect sums.size == 1
  })
}

test "a download that can be written but not read is replaced, with no message" with scenarios {
  with_tool(() => {
    built = run_command(build_ann)
    file_details.chmod("out/ann.dl", 0o200)
    expect run_command(build_ann) == built
  })
}

test "a build isn't misled by another that replaces the download meanwhile" with scenarios {
  with_tool(() => {
    expect run_command(build_ann).exit_code == 0
    scenarios.check_concurrent(build_ann, "{build_ann} --keep-all")
  })
}
