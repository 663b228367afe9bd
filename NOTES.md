# Notes

## Open questions
- SPEC.md doesn't say what a call becomes when it has no possible target, because no class that could receive it is ever created. Its object can only be missing, so here it becomes an instruction that fails as the call would have. It isn't counted as direct.
- SPEC.md doesn't say what "the same place" is. Here it's the same method and the same instruction in it, after the same output. So a download keeps the names of its methods, which costs some bytes.

## Rules that must always hold
1. My download has every method that a class I create could run for a call I can reach, including the ones that it inherits.
2. My download has nothing else: no method that nobody can reach, no class that's never created, and no table entry that no call uses.
3. A call becomes direct only when exactly one method could answer it.
4. My trimmed program prints what the whole one would, and a call through a missing object still fails in the same place.
5. My download depends only on my program and the library, and never on the other clients that are built with it.
6. A bad program or a damaged download gets a message, and never leaves half a file.

## Other rules
- A call's possible targets come from the created classes at or below its register's type. Every instruction of a reachable method counts, even one that's always jumped over.
- A class that's created keeps all of its fields.
- A client can extend the library's classes, but can't reuse one of its class or function names. The library can't name anything of a client's.
- All the code is checked, so a mistake in a method that nobody reaches is still an error. Only a file's first error is reported.
- A client that fails doesn't hold up the others, and its old download stays. The exit code is the highest of the failures'.
- Nothing is written if the library is bad, if two clients would have the same download, or if a download would replace an input. A download isn't written through a link.
- Two clients' names count as the same if they differ only in case, in how an accent is encoded or in spaces at the start. That holds on every disk, since some can't tell `Acme.dl` from `acme.dl`.
- A name is ASCII letters, digits and underscores, and doesn't begin with a digit. `class`, `field`, `method`, `abstract` and `function` are reserved. `self` can't be assigned to, and a local is declared before it's used.
- A library or a client may begin with one byte-order mark.
- `get` and `set` on a missing object fail as a call does.
- `run` never frees an object, and has no limit on time, call depth or memory. A download that asks for more memory than there is ends with exit code 102.
- A download has no checksum, so damage that leaves it well formed isn't always noticed.
