import ./assembler { assemble_library }
import ./running { built, complaint }
import ./source

// The library has the switches a, which is on, and b, which is off.
const library_text =
  "switch a on\nswitch b off\nclass Box\nmethod size -> int\nlocal n:int\nreturn n"

// The lines are separated by semicolons, and are the third and later of the text.
fn in_main(lines: Str) -> Text {
  "function main\nlocal n:int box:Box\n{lines.replace("; ", "\n")}"
}

test "a download is what it would be if the unchosen parts had never been written" {
  (lines, chosen) = each(
    ("when a; print n; end; return", "print n; return"),
    ("when b; print n; end; return", "return"),
    ("when a; n = const 1; otherwise; n = const 2; end; return", "n = const 1; return"),
    ("when b; n = const 1; otherwise; n = const 2; end; return", "n = const 2; return"),
    ("when a; otherwise; end; return; when b; end", "return"),
    ("when b; when a; print n; end; n = const 1; end; return", "return"),
    ("when b; when b; otherwise; print n; end; end; return", "return"),
    ("when a; when b; n = const 1; end; print n; end; return", "print n; return"),
    ("when b; box = new Box; end; n = call box size; return", "n = call box size; return"),
    ("when b; local m:int; m = const 1; end; print m; return", "local m:int; print m; return"),
    ("jump out; when b; print n; end; out:; return", "jump out; out:; return"),
    ("when a; jump x; print n; x:; otherwise; print n; end; return", "jump x; print n; x:; return"),
    (
      "when b; print n; end; x:; when a; when a; jump_if n x; end; end; jump x",
      "x:; jump_if n x; jump x",
    ),
    ("when a; x:; when b; jump x; otherwise; jump y; end; y:; end; return", "jump y; y:; return"),
    (
      "local when:int end:int; when = move end; end:; when:; jump end",
      "local x:int y:int; x = move y; z:; jump z",
    ),
  )

  keep_all = each(false, true)
  expect built(library_text, in_main(lines), keep_all)
    == built(library_text, in_main(chosen), keep_all)
}

test "a count or a target takes just the bytes that the remaining instructions need" {
  (kept, dropped) = ("print n; ".repeat(each(0, 125, 126, 127, 16383)), "print n; ".repeat(200))
  expect built(library_text, in_main("jump x; when b; {dropped}otherwise; {kept}end; x:; return"))
    == built(library_text, in_main("jump x; {kept}x:; return"))
}

const entered = "'x' is in a part that this jump isn't in"

test "a mistake is refused with its line, whether its part is chosen or not" {
  (lines, expected) = each(
    ("when c; end; return", "3: there's no switch 'c'"),
    ("when S; when c; end; end; return", "4: there's no switch 'c'"),
    ("when S; n = new Box; end; return", "4: expected int, not Box"),
    ("when S; jump x; end; return", "4: there's no label 'x'"),
    ("when S; x:; otherwise; x:; end; return", "6: there's already a label 'x'"),
    ("when; end; return", "3: unknown instruction, or the wrong number of operands"),
    ("when S; end S; return", "4: unknown instruction, or the wrong number of operands"),
    ("otherwise; return", "3: this 'otherwise' is in no block"),
    ("when S; end; end; return", "5: there's no block to end"),
    ("when S; otherwise; otherwise; end; return", "5: this block already has an 'otherwise'"),
    ("when S; return", "3: this block has no 'end'"),
    ("when S; otherwise; when S; return; function f; end; return", "3: this block has no 'end'"),
    (
      "when S; return; otherwise; return; end",
      "1: 'main' must end with a return or a jump, outside every block",
    ),
    ("return; when S; print n; end", "1: 'main' must end with a return or a jump"),
    ("return; when S; x:; end", "1: 'main' must end with a return or a jump"),
    ("jump x; when S; x:; end; return", "3: {entered}"),
    ("when S; x:; end; jump_if n x; return", "6: {entered}"),
    ("when S; jump x; otherwise; x:; end; return", "4: {entered}"),
    ("when S; x:; otherwise; jump x; end; return", "6: {entered}"),
    ("when S; x:; end; when S; jump x; end; return", "7: {entered}"),
    ("when S; jump x; when S; jump x; x:; end; end; return", "4: {entered}"),
    ("when S; jump x; x:; end; jump x", "7: {entered}"),

    // Of two mistakes, the first is reported, unless the second may be its cause.
    ("jump x; print m; when S; x:; end; return", "3: {entered}"),
    ("jump x; jump y; when S; x:; end; return", "3: {entered}"),
    ("print m; end; return", "3: there's no register 'm'"),
    ("jump x; when S; x:; return", "4: this block has no 'end'"),
    (
      "when S; jump x; otherwise; x:; otherwise; end; return",
      "7: this block already has an 'otherwise'",
    ),
  )

  expect complaint(library_text, in_main(lines.replace("S", each("a", "b")))) == expected
}

test "the library can't name a client's switch" {
  expect assemble_library("function f\nwhen own\nend\nreturn") fails source.Error { line: 2, .. }
}
