# Notes

## Open questions
- SPEC.md doesn't say what a call becomes when it has no possible target, because no class that could receive it is ever created. Its object can only be missing, so here it becomes an instruction that fails as the call would have. It isn't counted as direct.
- SPEC.md doesn't say what "the same place" is. Here it's the same method and the same instruction in it, after the same output. So a download keeps the names of its methods, which costs some bytes.
- SPEC.md doesn't say how large the library is. Here "large" is taken to be 5,000 classes, 100,000 methods and over a million lines.

## Rules that must always hold
1. My download has every method that a class I create could run for a call I can reach, including the ones that it inherits.
2. My download has nothing else: no method that nobody can reach, no class that's never created, and no table entry that no call uses.
3. A call becomes direct only when exactly one method could answer it.
4. My trimmed program prints what the whole one would, and a call through a missing object still fails in the same place.
5. My download depends only on my program and the library, and never on the other clients that are built with it.
6. A bad program or a damaged download gets a message, and never a crash or half a file.
