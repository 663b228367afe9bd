# trim

Turns each client's program, and the one large library that the clients share, into a small download. It works out which classes the program ever creates and which methods it can reach, leaves out the rest, makes each virtual call that has one possible target a direct one, and compacts the method tables.

Build it with `stet build -o tmp/trim`, and then:

    $ tmp/trim build --library example/widgets.cls --out tmp/downloads example/bakery.cls example/dentist.cls
    bakery.dl: 227 bytes, 3 classes, 7 methods; calls: 5 direct, 1 virtual, 0 with no target
    dentist.dl: 70 bytes, 1 class, 2 methods; calls: 2 direct, 0 virtual, 0 with no target
    $ tmp/trim run tmp/downloads/bakery.dl
    84
    $ tmp/trim run tmp/downloads/dentist.dl
    120
    tmp/downloads/dentist.dl: missing object in main, at instruction 4
    $ tmp/trim show tmp/downloads/dentist.dl
    class Slider, 1 field
    method main, 0 parameters
      0: r0 = new Slider
      1: r1 = call_direct Slider.width r0
      2: print r1
      3: r0 = get r0 0
      4: r1 = call_direct Slider.width r0
      5: print r1
      6: return
    method Slider.width, 1 parameter
      0: r1 = const 120
      1: return r1

`build --keep-all` writes untrimmed downloads, for comparison.

| Exit code | |
|-|-|
| 1 | A bad program, a damaged download or a run that fails. |
| 2 | A bad command, or a file that can't be read. |
| 3 | A download can't be written, or may not be safely on the disk. |
| 101 | The output couldn't be written, as on a full disk, and nothing else failed. A bug in the tool gives this too. |
| 102 | Memory ran out. That stops the whole build. |
| 141 | The output's pipe was closed, as by `head`, whatever else failed. |

A client that fails doesn't hold up the others, and the exit code is the highest of the failures'.

`can't write out/bakery.dl: REASON` means that the file is as it was. If the new download is in place, but the disk then fails, the message is `wrote out/bakery.dl, but it may not be safely on the disk: REASON`. That's a failure too, with exit code 3 and no line. Upload that download, since the next build will call it unchanged.

## Unchanged downloads
If the folder already has a client's download, `build` leaves that file as it is, with the time that it had, and says so. That counts as a success, needs no option, and goes for `--keep-all` too.

    $ tmp/trim build --library example/widgets.cls --out tmp/downloads example/bakery.cls
    bakery.dl: 227 bytes, 3 classes, 7 methods; calls: 5 direct, 1 virtual, 0 with no target (unchanged)

So a comment, or a change to a method that a client doesn't keep, leaves its download unchanged. The file has to match in every byte, and not just in its size and its sum, so building a damaged download again mends it. A file that's missing or different is written.

## A build that's stopped
Each client's line or message comes out as soon as that client and all before it have finished, in the order given, even into a file or a pipe. Output that can't be written, as with `| head -1`, doesn't stop the other clients from being built.

Clients are built side by side, so **those after the last one reported may still have been replaced,** and the next build will call them unchanged. So after a build that's stopped or loses its output, build again, and upload:
- each download that either build says it wrote, by a line without `(unchanged)` or a `wrote …` message, and
- the download of every client after the last one whose line you have from the first build, even if it's now called unchanged.

If in doubt, upload every download.

A stopped build may leave hidden, unfinished files in the folder, such as `.bakery.dl.a099f20da1963381.saving~`. The next build that gets as far as its clients removes them, whichever clients they were for, even if every download is unchanged. It leaves one that a running build is still writing, and says nothing of one that it can't remove. A build that's refused as a whole removes nothing.

## Editing during a build
A library or a client that changes while it's read is read again, so a download comes from one version of it. That's judged by the file's size, its time, and the time of its last change (ctime), which `cp -p` and `touch` can't put back.

An edit that keeps the size is still missed if the disk keeps no record of it. That's so on a disk with no ctime, such as FAT, or a network disk that reports it late. It's so of a write through a memory mapping, a single long write that was already under way, and an edit in the same tick of the disk's clock as the one before (a few milliseconds on most disks). Nor can a build tell that a file was only half edited when it was read. To be sure, write the new library beside the old one, and rename it into place.

## Limits
- A half-written library can build a wrong program, since a build can't tell that more was to come.
- A download's sum only catches accidents. It's no defense against someone who edits a download, because they can make the sum right too.
- `run` has no limit on memory or time, and never frees an object. It exits with 102 if the system refuses it memory, though the system may kill it first.
- A trimmed download can be larger than the whole one, if the client uses nearly everything.
- A download with mode 000 is refused, and not replaced.
- Each core needs several open files. On four cores, a limit of 32 is too low for eighty clients, and 48 is enough.
- A build holds a full method table for each class that a client creates, so 25,000 classes that each inherit 20,000 methods take about 2 GB. Each core builds up to two clients at once, and holds their whole downloads in memory.

## The bytecode
A program is written as text, with one declaration or instruction on a line, and `#` begins a comment. It starts at `function main`. A type is `int` (64 bits, which wrap) or a class. Locals and fields start as 0, or as the missing object.

| Declaration | |
|-|-|
| `class NAME`, `class NAME extends PARENT` | The parent comes first. The members follow, up to the next class or function. |
| `field NAME:TYPE` | |
| `method NAME a:TYPE … -> TYPE` | The result is optional. `self` is the object. An override has the same types. |
| `abstract NAME a:TYPE … -> TYPE` | A method with no code. A class that still has one can't be created. |
| `function NAME a:TYPE … -> TYPE` | |

| In a method or function | |
|-|-|
| `local a:TYPE …` | Declares registers. |
| `x = const 5`, `x = null`, `x = move a` | |
| `x = add a b`, and `subtract`, `multiply`, `less`, `equal` | These take ints. A comparison gives 1 or 0. |
| `x = new CLASS`, `x = get a FIELD`, `set a FIELD b` | |
| `x = call a METHOD b …` | A virtual call on `a`. Any call can leave out `x =`. |
| `x = super METHOD b …`, `x = invoke FUNCTION b …` | |
| `LABEL:`, `jump LABEL`, `jump_if a LABEL` | `jump_if` jumps unless `a` is 0 or missing. |
| `print a`, `return a`, `return` | The last instruction is a return or a jump. |

A run may have 1,000,000 methods and functions in progress, counting `main`. A call that would make one more fails with `PATH: calls too deep in METHOD, at instruction N`, unless its object is missing, which is reported as usual. What was printed before it stays.

A download is binary, and its format is at the top of src/download.stet. It ends with a CRC-32, and `run` and `show` refuse it as damaged if that's wrong, before they print anything. One that an older version built has no sum, and has to be built again.

## Switches
A client can switch off the features that it doesn't use. The example's library begins with `switch editing off`, and a row's `width` has this block:

    when editing
      child = new Handle
      total = call child outer_width
    end

So the bakery's download has no Handle, unless it begins with `turn editing on`. `switches` says what that would cost, and writes no file:

    $ tmp/trim switches --library example/widgets.cls example/bakery.cls
    example/bakery.cls: editing is off: 227 bytes, or 267 if on

| Line | |
|-|-|
| `switch NAME on`, `switch NAME off` | Declares a switch and its default, before the file's first class or function. A client may have its own, which the library can't name. |
| `turn NAME on`, `turn NAME off` | Goes there too, in a client only. It sets a switch of the library's or of an earlier line, once, for the whole download. |
| `when NAME` … `otherwise` … `end` | A block, in a method or function. The first part is chosen if the switch is on, and the second, which is optional, if it's off. Blocks nest. |

A download is what it would be if the unchosen parts' instructions and labels had never been written, even with `--keep-all`, and its instructions are numbered among those that remain. A `local` line counts wherever it is. A jump can't go to a label in a part that it isn't in, labels are unique in the whole method, and its last instruction is outside every block. All code is checked, chosen or not. None of these words is reserved, and a switch may have the name of a class, a function or a register.

## Speed
The library is assembled once, into code that has a gap wherever it names a class or a callee (src/body.stet). Its file is cut into pieces, and all cores read each piece twice: first for its declarations (src/outline.stet, joined by src/declarations.stet), and then for its code (src/assembler.stet). So its text is never all in memory, unless it's small, comes from a pipe, changes meanwhile or has a mistake.

A client's build follows the gaps (src/uses.stet, src/reach.stet and src/meetings.stet), decides what each becomes (src/plan.stet), and copies the code around them (src/writer.stet). A method that has blocks is kept as stretches of code (src/blocks.stet), and the chosen ones are put together when a client reaches it (src/stretches.stet). The download is held in memory, and is compared with its file before it's saved (src/saving.stet). Clients are built on all cores, and a core builds one while another is synced to the disk. One more thread prints their lines (src/printer.stet).

These builds were timed on four cores of a shared machine, whose times drift by a third or more. The plain version is the simple one in src/plain.

| Build | Now | Plain version |
|-|-|-|
| Eighty clients of 25,000 classes and 500,000 methods, in 6.8 million lines (test/catalog.sh) | 0.7 s, 107 MB | 2.6 s, 448 MB |
| Eighty clients of 5,000 classes and 100,000 methods (test/agency.sh) | 0.2 s, 32 MB | 0.55 s, 96 MB |
| Four clients of a chain of 20,000 classes | 1.2 s, 28 MB | 3.8 s, 880 MB |
| Four clients of one class that has 300,000 methods | 0.55 s, 89 MB | 0.6 s, 185 MB |
| One client of one method that has 300,000 registers and labels | 0.55 s, 97 MB | 0.55 s, 64 MB |

In the first, a download is about 1.5 MB in place of 33 MB. The time grows with the square of the depth of inheritance. A client's memory grows with the classes that it creates, times the methods that each has or inherits. One class is always read by one core.

Comparing costs little. On a day when the first build took 0.37 s without it, it took 0.37 s with every download changed, and 0.35 s with none. With `--keep-all`, 3.0 s became 3.2 s, or 2.6 s with none changed. That build takes about 480 MB.

With 650,000 blocks added to the first library, and eighty different settings of its 500 switches (test/switches.sh), the build took 0.8 s and 224 MB, on a day when the first took 0.53 s. `switches` does a build's work for each switch that a client's kept methods name, which for one of those clients is about 50, and for all eighty takes 19 s.

src/main.counts is a profile that the compiler uses, and saves about a tenth of the time. After rewriting the busy code, take it again with `stet build --profile`, on a script that uses `build` with and without blocks, `build --keep-all`, `switches`, `run` and `show`.

## What's proved, and what's tested
The rules are in NOTES.md. src/rules.stet says what the claims mean by them, and src/proofs has the longer lemmas. A proof about `build` or `switches` is about one that finishes: that it doesn't panic is only tested.

### Proved of trimming
These hold for any program, under any settings of its switches (`trimmed` in src/plan.stet, and `write` in src/writer.stet). A call could be made on any created class at or below its register's type, and an instruction counts even if it's always jumped over.
- **Nothing is missing.** A download has `main`, every class that its code creates, every function or parent's method that its code calls, and every method that one of its classes could run for one of its virtual calls, including inherited ones.
- **Nothing is extra.** It has only the classes and methods that the first rule requires, and none twice. Each entry in a class's table is used by a call that could be made on that class.
- **A call is direct exactly when just one method could answer it,** and then it goes to that method. It has no target exactly when no created class could receive it.
- **The compacted tables are right.** A call that stays virtual finds, in its new slot, the method that it would have run, in every created class that could receive it.
- **Code that's switched off is left out.** A part of a block stays exactly when its switch chooses it and the code around it stays. The other parts add no byte, class or method, and instructions are numbered without them.
- **The writer's bytes follow these decisions.** They have those classes, tables and methods, and each call and `new` is as it was decided. They end with the CRC-32 of all the rest, and the writer counts their size correctly.

The proofs start after the text has been assembled, and end before the bytes are saved. So these are only tested:
- **That a trimmed program prints what the whole one would, and fails in the same place.**
- **Assembling the text:** that each name leads to the right class, method's code or switch, that an override takes its parent's slot, that the type checks keep a register to its class or one below it, that `switch` and `turn` lines give the right settings, and that a block has the right lines and is never jumped into.
- That a download is byte for byte the one that the chosen lines alone would give, and doesn't depend on the other clients in the build.
- That `build` saves the writer's bytes in the right client's file, that the names in them are right, and that `--keep-all` keeps everything.
- The sizes and counts that `build` and `switches` print.

### Proved of unchanged downloads
- **A client's line ends with `(unchanged)` exactly when its build saved nothing.** A line without that comes after a save that succeeded. A save is the tool's only way to write a file.
- A file is only left alone after a sync to the disk has succeeded, and one of its folder too.

**That a file which is called unchanged really has the new download is only tested.** So are that it keeps its time, that it survives a power cut, and that each line is printed in its client's place.

### Proved of leftovers
- A build removes a leftover only after it has taken the lock that a save holds on that file, and has seen that nobody else holds it.

These are only tested: that a running save does hold that lock, which names count as leftovers, and that they're all removed.

### Proved of `run` and `show`
- **If any one byte of a good download is changed, it's refused,** before any of it is run or shown.
- **No file can make reading, running or showing it panic,** even one that was edited and given a right sum. It can still use up the memory, or run forever. A download that's accepted has a method to start with, each of its methods ends with a return or a jump, and each register, jump target, class and method that it names exists.
- **A run never has more calls in progress than its limit.** Only a call at the limit fails as too deep, and that call is the one reported.
- **A call on a missing object fails at that call,** at any depth, whether it became direct, stayed virtual or has no target.

These are only tested:
- That a download which is cut short is refused, and that a good one is accepted and read as it was written.
- The rest of what a run does: which method a call enters, arguments, results, arithmetic, jumps, fields, and `get` and `set` on a missing object.
- That the limit is 1,000,000, what `show` prints, and the words of each message.

### Proved of the other parts
- A line is split into the words that a scan of one byte at a time would find. It's refused just when it has a stray character outside a comment, and is an assignment just when its second word is `=` and more follow. Cutting a file into pieces, passing over a byte-order mark and knowing which word is which instruction are only tested.
- The search for declarations finds each line whose first word begins with a keyword's first two letters, in order, and no other.
- A method's stored code names just the classes and methods that the assembler put in it, in order. That storing it keeps each in its place, and keeps the other instructions and the jumps, is only tested.
- Each class and method in a download gets one number, which leads back to it. Numbers are written as standard varints, though the assembler's shortcut for small operands is only tested.

The compiler also checks that the tool writes a file only by an all-or-nothing save, that it removes one only while it clears leftovers, that `switches` does neither, and that a client's build can't change the assembled library that it shares with the others.

### Checked on every build
- The two readings of a file agree on where each method starts, and on how many there are. If they don't, a library is read again from the start, and is only refused if they still disagree. A client is refused at once. That they do agree on a file that hasn't changed is only tested.
- A class comes after its parent and has all of its slots, a call's slot is in its class's table, and whatever a download's code or tables name is in the download. Only a bug could break one of these, and it would stop the build with a panic.

### Tested
On random programs, against a slow model that shares no code with the pass. They have fields, results and up to seven arguments, which are numbers or objects. Their only arithmetic is on a count that makes them end, so the operators are tested on handwritten programs. Some have ids and slots past 255, and more methods than one batch.
- A download has exactly the classes and methods that the model says are needed, including inherited ones.
- Each call goes where the model says for every created class, every table entry is used by some call, and no table has a method twice.
- Trimmed or not, a program prints what the model does, and fails at the same instruction, under each small limit on depth too. test/depth.sh tries the real limit with each kind of call.
- A download is refused if any one of its bytes is changed, or if it's cut short at any length.

On those programs with random blocks added, whose generator knows which lines each setting leaves:
- Trimmed or not, a download is the one that those lines alone give, also when sixteen clients with different settings are built at once. test/switches.sh tries that with a large library.
- Each size that `switches` gives is that of such a download.

Against the plain version, which is kept in src/plain: these get the same bytes, or the same message at the same line. test/catalog.sh checks the sums of its eighty downloads.
- Random programs, with and without a byte-order mark, and programs that are large in one way.
- Every series of up to five block lines, labels, jumps and returns before a last `return`, with one switch and one label, and longer random ones. Those that build do so under every setting.
- Programs with a few random changes to their words, and four short ones with an odd character at each position, or cut off there.

Of unchanged downloads:
- A file is left alone, with its time, just when it has the download's bytes, and no extra file is left. test/catalog.sh tries that with eighty clients, before and after an edit to one method.
- One that's damaged, has another program with the same size and sum, can't be read or is replaced meanwhile is written. A link, a folder or a pipe is refused.
- One that's left alone survives a power cut.

Of builds that are stopped, disturbed or let down by the disk:
- Whichever client a build is held at, it has printed just the lines and messages of those before it. If its output is closed then, it still builds the rest. test/output.sh tries real files and pipes, including one that's full and one that nobody reads.
- Whichever call on the disk fails, `can't write` and `(unchanged)` mean that the file is as it was, and a line without `(unchanged)` means that it was replaced. So does `wrote …`, unless the disk goes on failing.
- Before whichever call a library or a client is edited or replaced, the download comes from one version of it, even if its time is put back.
- Wherever a build is killed, the next leaves just the downloads and other people's files. Wherever one is paused while another runs, it still finishes.

Also tested: that no count has a comma, the assembler's errors, its type checks wherever a value can go and with each pair of six types, that a great many declarations of any one kind are quick, programs and downloads with small random changes, that a client's download is the same when it's built alone, that it never replaces another's or an input, even on a disk that ignores case, and that a kill, a power cut or a failing disk leaves the old download or the new one.
