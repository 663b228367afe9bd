import ./assembler { assemble, assemble_library }

const library_text = "switch tooltips on\nswitch shadows off\nclass Widget"

fn settings(client: Str, library_source: Str = library_text) -> Text {
  library = assemble_library(library_source) catch e { return "library {e.line}: {e.message}" }
  whole = assemble(library, client) catch e { return "{e.line}: {e.message}" }
  List
    .filled_by(whole.settings().size, i => "{whole.switch_name(i)} {whole.settings()[i]}")
    .join(", ")
}

test settings {
  ""                                   => "tooltips true, shadows false"
  "turn shadows on\nturn tooltips off" => "tooltips false, shadows true"
  "turn tooltips on\nclass A"          => "tooltips true, shadows false"
  "\u{feff}switch a on # note\n\nswitch b off" => "tooltips true, shadows false, a true, b false"
  "switch on on\nturn on off"          => "tooltips true, shadows false, on false"
  "switch Widget on\nswitch f on\nfunction f f:int\nreturn" => "tooltips true, shadows false, Widget true, f true"
}

test "a bad switch or turn line is refused, with its line" {
  (text, expected) = each(
    ("turn tooltip off", "1: there's no switch 'tooltip'"),
    ("turn own on\nswitch own off", "1: there's no switch 'own'"),
    ("switch shadows on", "1: there's already a switch 'shadows'"),
    ("switch own on\n\nswitch own on", "3: there's already a switch 'own'"),
    ("turn shadows off\nturn shadows off", "2: 'shadows' has already been turned"),
    ("switch own on\nturn own off\nturn own on", "3: 'own' has already been turned"),
    ("switch", "1: expected 'switch NAME on' or 'switch NAME off'"),
    ("switch own yes", "1: expected 'switch NAME on' or 'switch NAME off'"),
    ("turn shadows on now", "1: expected 'turn NAME on' or 'turn NAME off'"),
    ("switch 9 on", "1: '9' isn't a name"),
    ("switch class on", "1: 'class' is a reserved word"),
    ("switch = const 3", "1: expected a class or a function"),
    ("switch own on\nprint x", "2: expected a class or a function"),
    ("turn lost on\nswitch\nclass 9", "1: there's no switch 'lost'"),
  )

  expect settings(text) == expected
}

test "a switch can't be declared or turned after a class or a function" {
  before = each("class A", "class A\nfield n:int", "class A\nabstract f", "function f\nreturn")
  first = each("switch", "turn")
  expect settings("{before}\n{first} shadows on")
    == "{before.lines().size + 1}: a '{first}' line must come before the first class or function"
}

test "a library can't turn a switch, even its own" {
  expect settings("", "switch a on\nturn a off") == "library 2: only a client can turn 'a'"
}

test "switch and turn aren't reserved" {
  code = "function turn switch:int turn:int\nswitch = const 3\nturn = move switch\nturn:\njump turn"
  expect settings(code, "") == ""
  expect settings("class A\nswitch = const 3")
    == "2: only a method or a function can have instructions"
}
