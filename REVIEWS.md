# Reviews

## 2027-01-07, of c74ff7d
**No bug found.**

### What I tried
All of it was on the built program.
- About 8,900 random pairs of a library and a client, against a model written for this review. They had nested blocks, jumps, names such as `end` and `call`, long names and lines, CR LF, and libraries of several pieces. The kept classes and methods, the counts of calls and the sizes from `switches` all agreed. So did the output and the place of failure, trimmed and whole, for the 5,000 that ended. Three damaged copies of each library caused no panic.
- Programs that are large in one way: a million calls deep, 200,000 nested blocks, 200,000 switches, 300,000 arguments, 500,000 fields, two million jumps and 3 MB names. Each command took under 2 s. A chain of 20,000 classes with 20 methods each took 11 s, and README.md warns of that growth.
- Odd file names, pipes as input, an output that leads back to an input, links and a pipe at a download's name, few descriptors, a limit on file size, four builds into one folder at once, and killed builds. No input was replaced, and no download was left half written.
- Adding 25,000 unused classes, methods and comments to the large library left all eighty downloads unchanged. A damaged download was refused, and building it again mended it. A library that was edited or replaced during a build gave the old program or the new one, apart from case 3 below.

### For the owner to decide
I saw each of these. None breaks a rule as it's written, but each could hurt a user.
1. **A build that's stopped doesn't say which downloads it replaced, and the next one calls them unchanged.** I killed a `--keep-all` build of eighty clients after 1.3 s. It had written 12 downloads and printed no line, and the next build ended 12 lines with `(unchanged)`. One client that runs out of memory does the same to the others (exit code 102). Uploading by time is safe, but anyone who uploads by these lines would miss those downloads.
2. **A half-written library can build a wrong program, with no warning.** With `class Sale extends Price` overriding `cents`, the client printed 50. With the library cut off just after that `class` line, the build succeeded and replaced the good download, which then printed the parent's 100. NOTES.md names this gap.
3. **An edit that keeps the library's size and time can mix two versions.** I changed a constant at each end of a 14 MB library during a build, and put its time back. In 5 of 60 builds the download had one old constant and one new. NOTES.md names this gap.
4. **An edited download runs if its sum is made right.** One that printed 50 then printed 1. So the sum is no defense against someone who can change the files. NOTES.md names this gap.
5. **`run` has no limit on memory.** A 31-byte download that creates objects in a loop ran for a second before it met the 1 GB limit that I'd set. NOTES.md names this gap.
6. **A trimmed download can be larger than the whole one,** if the client uses nearly everything. With 2,000 subclasses that each override one of 200 methods, and a client that creates and calls them all, it was 822,028 bytes, against 593,373 with `--keep-all`.

Harmless, though looser than NOTES.md suggests: an `abstract` line may repeat a parameter's name, and a function may declare a local called `self` and assign to it.
