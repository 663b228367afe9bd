# trim

An agency ships one large widget library to many clients, and each client uses only a little of it. `trim` turns each client's program, with that library, into a small download. It works out which classes the program ever creates and which methods it can reach, and leaves out the rest. It also makes a virtual call direct when only one method could answer it, and compacts the method tables.

## Building downloads
Build the tool with `stet build -o tmp/trim`. Then this builds downloads for the two example clients, and runs them. The dentist's program has a bug, and fails just where it would have without trimming.

    $ tmp/trim build --library example/widgets.cls --out tmp/downloads example/bakery.cls example/dentist.cls
    bakery.dl: 227 bytes, 3 classes, 7 methods; calls: 5 direct, 1 virtual, 0 with no target
    dentist.dl: 70 bytes, 1 class, 2 methods; calls: 2 direct, 0 virtual, 0 with no target
    $ tmp/trim run tmp/downloads/bakery.dl
    84
    $ tmp/trim run tmp/downloads/dentist.dl
    120
    tmp/downloads/dentist.dl: missing object in main, at instruction 4

| Command | What it does |
|-|-|
| `trim build [--library FILE] [--keep-all] --out DIR CLIENT…` | Writes DIR/NAME.dl for each client's NAME.cls. With `--keep-all`, nothing is trimmed. |
| `trim switches [--library FILE] CLIENT…` | Lists what each switch costs each client, and writes no file. |
| `trim run DOWNLOAD` | Runs a download. |
| `trim show DOWNLOAD` | Lists a download's classes, tables and numbered instructions. |

A virtual call could be made on any created class at or below its register's type. If there's no such class, the call has no target. Every instruction of a kept method counts, even one that's always jumped over.

If the folder already has a client's download, byte for byte, `build` leaves the file alone and ends that client's line with `(unchanged)`. So you only need to upload the others. Building a damaged download again mends it.

### Exit codes
| Code | Meaning |
|-|-|
| 0 | Everything succeeded. |
| 1 | A program is bad, a download is damaged or a run failed. |
| 2 | The command is wrong, or a file can't be read. |
| 3 | A download can't be written, or may not be safely on the disk. |
| 101 | The output couldn't be written, as on a full disk, and nothing else failed. A bug in the tool gives this too. |
| 102 | Memory ran out, which stops the whole build. |
| 141 | The output's pipe was closed, as by `head`, whatever else failed. |

A client that fails doesn't hold up the others, and the exit code is the highest of the failures'. That client keeps its old download, with one exception. If the disk fails once the new download is in place, the message is `wrote out/bakery.dl, but it may not be safely on the disk: REASON`. Upload that download, since the next build will call it unchanged.

### After a stopped build
Lines and messages come out in the order that the clients were given. But clients are built side by side, so **those after the last one reported may still have been replaced,** and the next build will call them unchanged. So after a build that's stopped or loses its output, build again, and upload:
- each download that either build says it wrote, by a line without `(unchanged)` or a `wrote …` message, and
- the download of every client after the last one whose line you have from the first build, even if it's now called unchanged.

If in doubt, upload every download.

A stopped build may leave hidden files in the folder, such as `.bakery.dl.a099f20da1963381.saving~`. The next build removes them.

### Editing during a build
A library or a client that changes while it's read is read again, so that a download comes from one version of it. The build judges that by the file's size, its time, and the time of its last change (ctime), which `cp -p` and `touch` can't put back.

An edit that keeps the size is still missed if the disk keeps no record of it. That can happen on a disk with no ctime, such as FAT, or on a network disk that reports it late. It can also happen with a write through a memory mapping, a single long write that was already under way, or an edit within a few milliseconds of the one before. To be sure, write the new library beside the old one, and rename it into place.

## Limits
- A half-written library can build a wrong program, since a build can't tell that more was to come.
- A download's sum only catches accidents. It's no defense against someone who edits a download, because they can make the sum right too.
- `run` has no limit on memory or time, and never frees an object. It exits with 102 if the system refuses it memory, though the system may kill it first.
- A trimmed download can be larger than the whole one, if the client uses nearly everything.
- A download with mode 000 is refused, and not replaced.
- Each core needs several open files. On four cores, a limit of 32 is too low for eighty clients, and 48 is enough.
- A build holds a full method table for each class that a client creates, so 25,000 classes that each inherit 20,000 methods take about 2 GB. Each core builds up to two clients at once, and holds their whole downloads in memory.

## The bytecode
A program is written as text, with one declaration or instruction on a line, and `#` begins a comment. It starts at `function main`. A type is `int` (64 bits, which wrap) or a class. Locals and fields start as 0, or as the missing object.

| Declaration | Notes |
|-|-|
| `class NAME`, `class NAME extends PARENT` | The parent comes first. The members follow, up to the next class or function. |
| `field NAME:TYPE` | |
| `method NAME a:TYPE … -> TYPE` | The result is optional. `self` is the object. An override has the same types. |
| `abstract NAME a:TYPE … -> TYPE` | A method with no code. A class that still has one can't be created. |
| `function NAME a:TYPE … -> TYPE` | |

| In a method or function | Notes |
|-|-|
| `local a:TYPE …` | Declares registers. |
| `x = const 5`, `x = null`, `x = move a` | |
| `x = add a b`, and `subtract`, `multiply`, `less`, `equal` | These take ints. A comparison gives 1 or 0. |
| `x = new CLASS`, `x = get a FIELD`, `set a FIELD b` | |
| `x = call a METHOD b …` | A virtual call on `a`. Any call can leave out `x =`. |
| `x = super METHOD b …`, `x = invoke FUNCTION b …` | |
| `LABEL:`, `jump LABEL`, `jump_if a LABEL` | `jump_if` jumps unless `a` is 0 or missing. |
| `print a`, `return a`, `return` | The last instruction is a return or a jump. |

All code is checked, even if no client reaches it or it's switched off.

A run may have 1,000,000 methods and functions in progress, counting `main`. A call that would make one more fails with `PATH: calls too deep in METHOD, at instruction N`, unless its object is missing, which is reported as usual. What was printed before it stays.

A download is binary, and its format is at the top of src/download.stet. It ends with a CRC-32, and `run` and `show` refuse it as damaged if that's wrong, before they print anything. One that an older version built has no sum, and has to be built again.

### Switches
A client can switch off the features that it doesn't use. The example's library begins with `switch editing off`, and a row's `width` has this block:

    when editing
      child = new Handle
      total = call child outer_width
    end

So the bakery's download has no Handle, unless it begins with `turn editing on`. `switches` says what that would cost:

    $ tmp/trim switches --library example/widgets.cls example/bakery.cls
    example/bakery.cls: editing is off: 227 bytes, or 267 if on

| Line | Notes |
|-|-|
| `switch NAME on`, `switch NAME off` | Declares a switch and its default, before the file's first class or function. A client may have its own, which the library can't name. |
| `turn NAME on`, `turn NAME off` | Goes there too, in a client only. It sets a switch of the library's or of an earlier line, once, for the whole download. |
| `when NAME` … `otherwise` … `end` | A block, in a method or function. The first part is chosen if the switch is on, and the second, which is optional, if it's off. Blocks nest. |

A download is what it would be if the unchosen parts' instructions and labels had never been written, even with `--keep-all`, and its instructions are numbered among those that remain. A `local` line counts wherever it is. A jump can't go to a label in a part that it isn't in, labels are unique in the whole method, and its last instruction is outside every block. None of these words is reserved, and a switch may have the name of a class, a function or a register.

## What's proved, and what's only tested
The rules are in NOTES.md. `stet prove` checks the proofs, and `stet test --scripts` runs the tests.

**These are proved of every trimmed download,** for any program and any settings of its switches. The proofs are about a build that finishes. They start after the text has been assembled, and end before the bytes are saved.
- Nothing is missing. A download has `main`, every class that its code creates, every function or parent's method that its code calls, and every method that one of its classes could run for one of its virtual calls, including inherited ones.
- Nothing is extra. It has no other class or method, and none twice. Each entry in a class's table is used by a call that could be made on that class.
- A call is direct exactly when just one method could answer it, and it goes to that method. It has no target exactly when no created class could receive it. Any other call finds the right method in the compacted tables.
- Code that's switched off adds no byte, class or method.
- The writer's bytes follow these decisions, and end with the right sum.

**These are proved of the files and of running them.**
- A client's line ends with `(unchanged)` exactly when its build saved nothing, and the file has then been synced to the disk.
- The tool writes a file only by an all-or-nothing save. It removes only a leftover, and only while it alone holds the lock that a save takes on that file. `switches` does neither.
- If any one byte of a good download is changed, it's refused before any of it is run or shown.
- No file can make `run` or `show` panic, even one that was edited and given a right sum. It can still use up the memory, or run forever.
- A call on a missing object fails at that call, whether it became direct, stayed virtual or has no target. A run never has more calls in progress than its limit.

Two things are checked on every build: that a file's methods haven't moved between the two times that it's read, and that whatever a download's code or tables name is in the download.

**The rest is only tested,** apart from some small steps, such as splitting a line into words. That includes:
- that a trimmed program prints what the whole one would, and fails in the same place;
- that the text is assembled rightly, with its names, types, overrides, switches and blocks, and that no program makes `build` or `switches` panic;
- that a download is byte for byte what its chosen lines alone would give, whichever clients are built with it, and that `--keep-all` keeps everything;
- that the right bytes go in the right client's file, and that a file which is called unchanged has them;
- which files count as leftovers, and that a running save does hold its lock;
- what happens when a build is killed, its disk fails, its output is lost or its input is edited;
- that a download which is cut short is refused, what else a run does, and the sizes, listings and messages that are printed.

The tests compare random programs with a slow model, and with a second, simple version of the tool in src/plain. Others run the whole tool on a simulated machine, and stop it or fail its disk at each step. The scripts in test/ give the real program large libraries and real pipes.

## Speed
These builds of eighty clients were timed on one day, on four cores of a shared machine whose times drift by a third or more.

| Library | Time | Memory |
|-|-|-|
| 5,000 classes and 100,000 methods (test/agency.sh) | 0.15 s | 32 MB |
| 25,000 classes and 500,000 methods (test/catalog.sh) | 0.6 s | 105 MB |
| The same, with 500 switches and 650,000 blocks (test/switches.sh) | 1.0 s | 224 MB |

In the second, a download is about 1.5 MB in place of 33 MB. The time grows with the square of the depth of inheritance. `switches` is much slower than `build`, since it trims a client again for each switch that its kept methods name.

AGENTS.md says where things are in the code.
