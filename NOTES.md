# Notes

## Rules that must always hold
1. My download has every method that a class I create could run for a call I can reach, including the ones that it inherits.
2. My download has nothing else: no method that nobody can reach, no class that's never created, and no table entry that no call uses.
3. A call becomes direct only when exactly one method could answer it.
4. My trimmed program prints what the whole one would, and fails in the same place, both when it calls through a missing object and when its calls go too deep.
5. My download depends only on my program and the library, and never on the other clients that are built with it, or on their settings.
6. A bad program or a damaged download gets a message. If any one byte of a download is changed, or it's cut short anywhere, none of it runs or is shown. A download is never left half written.
7. No program or download crashes any command, short of running out of memory. Outgrowing the 32-bit numbers that a build uses counts as that.
8. My download is exactly what I'd get if the code that I switched off had never been written. A `local` line counts wherever it is.
9. Each size that `switches` gives is the size that `build` would write.
10. A line ends with `(unchanged)` exactly when that client's file was left alone. A client that fails has a message in place of a line.
11. A download that's left alone keeps its time.
12. A build that replaces my download never reports it as unchanged or unwritten.
13. A build removes only unfinished files that nobody is writing.
14. My download comes from one version of the library, and one of my program, so far as the disk can tell.
15. My line or message comes out as soon as my client and all before it have finished. Output that can't be written stops no client from being built.

## Other rules
- A call's possible targets come from the created classes at or below its register's type. Every instruction that the switches leave in a reachable method counts, even one that's always jumped over. So a `new` or a call there keeps methods that never run, and may keep another call virtual.
- A call has no target if no class that could receive it is ever created. Its object can only be missing, so it becomes an instruction that fails as the call would have. It isn't counted as direct.
- "The same place" is the same method and the same instruction in it, after the same output. So a download keeps the names of its methods.
- A class that's created keeps all of its fields.
- A client may create any number of classes, and its build holds a full table for each. So 25,000 that each inherit 20,000 methods take 1.9 GB, and a whole chain of 20,000 takes 2.6 GB. Each core builds up to two clients at once, and each one's whole download is in memory until it's saved or left alone.
- A client can extend the library's classes, but can't reuse one of its class or function names. The library can't name anything of a client's.
- All the code is checked, so a mistake in a method that nobody reaches, or in a part that isn't chosen, is still an error. Only one of a file's errors is reported: the first in the `switch` and `turn` lines at its top, or else in a `class` line, or else in another declaration, or else in the code.
- A block that's left open is reported only if its method's lines have no other mistake, and of several, the outermost is. A jump forward into a part isn't reported until its method's `when`, `otherwise` and `end` lines match up, since they may be the cause.
- A block may follow a method's last instruction, if it has no instruction or label in it.
- A switch's name follows the rules for any other name. Turning a switch to its default is allowed, and counts as turning it.
- `switches` gives the sizes of trimmed downloads. It writes nothing, so it accepts two clients that would have the same download.
- A client that fails doesn't hold up the others, and its old download stays unless its message begins with `wrote`. The exit code is the highest of the failures'. But running out of memory ends the whole build.
- Once a build has lost a line it prints no more of them, though its messages still come out. If its output is only slow to be read, the clients are built meanwhile, and their lines and messages wait.
- If a save fails at its last steps, and the disk won't say whether the file has changed, or another program has changed it meanwhile, the message is `wrote …` and not `can't write`.
- Nothing is written if the library is bad, if two clients would have the same download, or if a download would replace an input. A download isn't written through a link.
- Two clients' names count as the same if they differ only in case, in how an accent is encoded or in spaces at the start. That's so on every disk, even one that could keep both downloads.
- A library or a client that changes during eight whole readings in a row is refused as a file that can't be read. A change to its permissions or its links counts too, since the disk records it in the same way as an edit.
- An unchanged download is only read and synced, so its client succeeds even if the file or its folder is read-only, or the disk is full. If it can't be synced, it's written.
- A leftover is known by its name, `.NAME.dl.TAG.saving~`, and has to be a plain file. If NAME.dl is very long, the name has only its first 219 to 222 bytes, so another Stet program's unfinished file with so long a name counts too.
- Leftovers are removed before the first client is built, even if every client then fails. One stays if it can't be opened, if the folder can't be listed, or if the disk has no locks to show that nobody is writing it. A running build's can only go in the instant between its creation and its lock, when it's still empty, and that build then makes another.
- A download's first four bytes are looked at before its sum. So if they're what was damaged, the message is that it isn't a download, or that an older version built it. A download that's cut short after them is reported as damaged.
- The sum only catches accidents. Anyone who edits a download can make its sum right.
- Every number in a line, a listing or a message is plain digits, with no commas.
- A name is ASCII letters, digits and underscores, and doesn't begin with a digit. `class`, `field`, `method`, `abstract` and `function` are reserved. `self` can't be assigned to, and a local is declared before it's used.
- A library or a client may begin with one byte-order mark.
- `get` and `set` on a missing object fail as a call does.
- `run` never frees an object, and has no limit on time or memory, so a deep run of a method with thousands of registers can still use it all. It ends with exit code 102 if the system refuses it memory, though the system may kill it first.
