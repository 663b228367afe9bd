# Notes

## Rules that must always hold
1. My download has every method that a class I create could run for a call I can reach, including the ones that it inherits.
2. My download has nothing else: no method that nobody can reach, no class that's never created, and no table entry that no call uses.
3. A call becomes direct only when exactly one method could answer it.
4. My trimmed program prints what the whole one would, and fails in the same place, both when it calls through a missing object and when its calls go too deep.
5. My download depends only on one version of my program and one of the library, so far as the disk can tell. It never depends on the other clients that are built with it, or on their settings.
6. A bad program or a damaged download gets a message, and nothing crashes a command, short of running out of memory. If any one byte of a download is changed, or it's cut short anywhere, none of it runs or is shown.
7. My download is exactly what I'd get if the code that I switched off had never been written, apart from its `local` lines.
8. Each size that `switches` gives is the size that `build` would write.
9. A build replaces my download whole or not at all, and never calls a replaced one unchanged or unwritten. My line ends with `(unchanged)` exactly when the file was left alone, with its time. If I fail, I get a message in place of a line.
10. A build removes only unfinished files that nobody is writing.
11. My line or message comes out as soon as my client and all before it have finished. Output that can't be written stops no client from being built.

## Other rules

### Programs
- A name, including a switch's, is ASCII letters, digits and underscores, and doesn't begin with a digit. `class`, `field`, `method`, `abstract` and `function` are reserved, and no class can be called `int`.
- No two classes have the same name, and no two functions do, even if one is the library's and one is a client's. A function may have a class's name.
- A client can extend the library's classes. The library can't name anything of a client's.
- The parameters and locals of a method or a function all have different names, and a local is declared before it's used. An `abstract` line may repeat a parameter's name.
- A method can't assign to `self`, or declare another. In a function, `self` is an ordinary name, so it may declare a local called `self` and assign to it.
- A library or a client may begin with one byte-order mark.
- Turning a switch to its default is allowed, and counts as turning it.
- A block may follow a method's last instruction, if it has no instruction or label in it.
- Only one of a file's errors is reported: the first in the `switch` and `turn` lines at its top, or else in a `class` line, or else in another declaration, or else in the code.
- A block that's left open is reported only if its method's lines have no other mistake, and of several, the outermost is. A jump forward into a part isn't reported until its method's `when`, `otherwise` and `end` lines match up, since they may be the cause.

### Downloads
- "The same place" is the same method and the same instruction in it, after the same output. So a download keeps the names of its methods.
- A call that has no target becomes an instruction that fails as the call would have, since its object can only be missing. It isn't counted as direct.
- A class that's created keeps all of its fields.
- `get` and `set` on a missing object fail as a call does.
- A download's first four bytes are looked at before its sum. So if they're what was damaged, the message is that it isn't a download, or that an older version built it. A download that's cut short after them is reported as damaged.

### Building
- Nothing is written or removed if the library is bad, if two clients would have the same download, or if a download would replace an input.
- Two clients' names count as the same if they differ only in case, in how an accent is encoded or in spaces at the start. That's so on every disk, even one that could keep both downloads.
- A link, a folder or a pipe that has a download's name is refused, whatever it leads to.
- A library or a client that changes during eight whole readings in a row is refused as a file that can't be read. A change to its permissions or its links counts too, since the disk records it in the same way as an edit.
- An unchanged download is only read and synced, so its client succeeds even if the file or its folder is read-only, or the disk is full. One that can't be synced is written, and so is one that can be written but not read.
- If a save fails at its last steps, and the disk won't say whether the file has changed, or another program has changed it meanwhile, the message is `wrote …` and not `can't write`.
- A client may create any number of classes. Outgrowing the 32-bit numbers that a build uses counts as running out of memory.
- `switches` gives the sizes of trimmed downloads. It writes nothing, so it accepts two clients that would have the same download.

### Leftovers
- A leftover is a plain file called `.NAME.dl.TAG.saving~`, whichever client it was for. If NAME.dl is very long, the name has only its first 219 to 222 bytes, so another Stet program's unfinished file with so long a name counts too.
- Leftovers are removed before the first client is built, even if every client then fails or is unchanged. One stays, with no message, if it can't be opened or removed, if the folder can't be listed, or if the disk has no locks to show that nobody is writing it.
- A running build's unfinished file can only be removed in the instant between its creation and its lock, when it's still empty, and that build then makes another.

### Output
- Once a build has lost a line it prints no more of them, though its messages still come out. If its output is only slow to be read, the clients are built meanwhile, and their lines and messages wait.
- Only `build` carries on when its output's pipe is closed. `switches`, `run` and `show` end at once.
- Every number in a line, a listing or a message is plain digits, with no commas.
