# Reviews

## 2027-01-07, of c74ff7d
**No bug found.**

### What I tried
All of it was on the built program.
- About 8,900 random pairs of a library and a client, against a model written for this review. They had nested blocks, jumps, names such as `end` and `call`, long names and lines, CR LF, and libraries of several pieces. The kept classes and methods, the counts of calls and the sizes from `switches` all agreed. So did the output and the place of failure, trimmed and whole, for the 5,000 that ended. Three damaged copies of each library caused no panic.
- Programs that are large in one way: a million calls deep, 200,000 nested blocks, 200,000 switches, 300,000 arguments, 500,000 fields, two million jumps and 3 MB names. Each command took under 2 s. A chain of 20,000 classes with 20 methods each took 11 s, and README.md warns of that growth.
- Odd file names, pipes as input, an output that leads back to an input, links and a pipe at a download's name, few descriptors, a limit on file size, four builds into one folder at once, and killed builds. No input was replaced, and no download was left half written.
- Adding 25,000 unused classes, methods and comments to the large library left all eighty downloads unchanged. A damaged download was refused, and building it again mended it. A library that was edited or replaced during a build gave the old program or the new one, apart from case 3 below.

### For the owner to decide
I saw each of these. None breaks a rule as it's written, but each could hurt a user.
1. **A build that's stopped doesn't say which downloads it replaced, and the next one calls them unchanged.** I killed a `--keep-all` build of eighty clients after 1.3 s. It had written 12 downloads and printed no line, and the next build ended 12 lines with `(unchanged)`. One client that runs out of memory does the same to the others (exit code 102). Uploading by time is safe, but anyone who uploads by these lines would miss those downloads.
2. **A half-written library can build a wrong program, with no warning.** With `class Sale extends Price` overriding `cents`, the client printed 50. With the library cut off just after that `class` line, the build succeeded and replaced the good download, which then printed the parent's 100. NOTES.md names this gap.
3. **An edit that keeps the library's size and time can mix two versions.** I changed a constant at each end of a 14 MB library during a build, and put its time back. In 5 of 60 builds the download had one old constant and one new. NOTES.md names this gap.
4. **An edited download runs if its sum is made right.** One that printed 50 then printed 1. So the sum is no defense against someone who can change the files. NOTES.md names this gap.
5. **`run` has no limit on memory.** A 31-byte download that creates objects in a loop ran for a second before it met the 1 GB limit that I'd set. NOTES.md names this gap.
6. **A trimmed download can be larger than the whole one,** if the client uses nearly everything. With 2,000 subclasses that each override one of 200 methods, and a client that creates and calls them all, it was 822,028 bytes, against 593,373 with `--keep-all`.

Harmless, though looser than NOTES.md suggests: an `abstract` line may repeat a parameter's name, and a function may declare a local called `self` and assign to it.

## 2027-01-07, of a4bada5
**One small bug, which takes a failing disk.** I found no wrong download.

### The bug
**A client that's reported as failed can have its download replaced, and the next build calls it unchanged.**

The input is a build over an older download, on a disk that reports an error when the folder is synced. I had strace give that error to the built program:

    $ tmp/trim build --library example/widgets.cls --out tmp/out --keep-all example/bakery.cls
    bakery.dl: 317 bytes, …
    $ strace -f -o /dev/null -e inject=fsync:error=EIO:when=2 \
        tmp/trim build --library example/widgets.cls --out tmp/out example/bakery.cls
    can't write tmp/out/bakery.dl: the system reported an error
    $ tmp/trim build --library example/widgets.cls --out tmp/out example/bakery.cls
    bakery.dl: 227 bytes, … (unchanged)

- **The right answer:** after the second command, which exits with 3, the file is still the old one of 317 bytes. NOTES.md says of a client that fails that "its old download stays". README.md is looser, and says that a failing disk leaves the old download or the new one. If that's what's meant, then NOTES.md and the message are what's wrong.
- **What it did:** it said that it couldn't write the file, but the file was the whole new one, of 227 bytes. So no build ever said that this client had something new. `error=ENOSPC` does the same.

### What I tried
All of it was on the built program.
- 1,500 builds with an error given to each call on a file in turn, over a changed download and an unchanged one, and 270 builds of eighty clients with few descriptors. No download was ever half written, and `(unchanged)` always meant that the file kept its time.
- 21,000 random programs, most with lines or words dropped, swapped or changed. Each was built as a library and as a client, both small and padded into several pieces, on one, three or four cores. The bytes, or the message and its line, always agreed. The 8,900 that built and ended ran the same, trimmed and whole.
- Libraries and clients that were edited again and again during slowed reads. None of 100 downloads mixed two versions.
- Files and folders with permissions enforced, locked and hard-linked downloads, times in 1960 and 2400, 255-byte file names, `.`, `..` and links in `--out`, a full or closed output, a `run` that's interrupted, and odd ways to write a constant.
- 23 more kinds of large program, such as 200,000 names that differ in only a few places, a huge method before many small ones, and 5,000 switches in use. Each command took under 2 s, and 20,000 clients in one build took 3 s.

### For the owner to decide
1. **A download that can be neither read nor written isn't replaced.** After `chmod 000` on it, in a folder that could be written, the build said `access is denied` and exited with 3. The ticket and README.md say that a file which can't be read is written, and one with mode 200 is. A read-only download is refused in the same way once it has changed, so this may be wanted.
2. **A killed build's hidden file can stay in the folder for good.** A `--keep-all` build that I killed left `.bakery.dl.….saving~`, with the whole untrimmed library in it. The next trimmed build said `(unchanged)` and left it there, where anything that uploads the folder would send it. NOTES.md names this gap.
3. **A build whose output can't be written still replaces its downloads.** With its output on a full disk, it saved the download, said that it couldn't print, and exited with 101, which README.md doesn't list. Its lines are lost, as in case 1 of the last review.

Harmless, though looser than NOTES.md suggests: a client's function may have the name of one of the library's classes.
