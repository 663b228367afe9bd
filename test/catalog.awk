# Writes widgets.cls, with 25,000 classes and 500,000 methods, and client0.cls to client79.cls.
#
# The library has 500 families of 50 classes, all below Widget. A family's first class has abstract
# methods, and the classes below it override some methods and add others. A family's code uses its
# own classes and functions, and now and then those of the first six. A client extends 25 classes.

# This gives the same numbers in every awk.
function below(n) {
  seed = seed * 16807 % 2147483647
  return seed % n
}

function word(n) { return words[n % word_count + 1] }
function class_name(family, n) { return kinds[n % 10 + 1] family "_" n }
function own_name(family, n, m) { return word(family + n + 3 * m) "_" family "_" n "_" m }
function role_name(family, m) { return "on_" word(family + m) }
function common_name(m) { return word(m) (m < 20 ? "" : "_all") }
function field_name(n, f) { return word(n + f) "_" n }
function any_int() { return below(3) ? "n" : "total" }
function emit(line) { print "    " line > file }

function any_ancestor(family, n) {
  while (n > 0 && below(2)) n = parent[family, n]
  return n
}

# A method of this class, whether it's inherited or not.
function any_method(family, n,    choice) {
  choice = below(10)
  if (choice < 2) return common_name(below(40))
  if (choice < 3) return role_name(family, below(4))
  n = any_ancestor(family, n)
  return own_name(family, n, below(10))
}

# Every method counts its depth down, so that the programs end.
function body(family, n, has_self, overridden,    left, choice, other, used, is_made, labels) {
  if (below(5) == 0) {
    emit("local total:int")
    if (has_self) emit("total = get self " field_name(any_ancestor(family, n), below(2)))
    else emit("total = const " below(100))
    emit("return total")
    return
  }

  used = below(40) == 0 ? below(6) : family
  other = 1 + below(49)
  emit("local n:int total:int part:" class_name(used, other) (below(3) ? "" : " widget:Widget"))
  emit("jump_if depth go\n    return total\n  go:\n    n = const 1\n    depth = subtract depth n")
  if (overridden != "" && below(3) == 0) emit("total = super " overridden " depth")
  for (left = below(30) == 0 ? 10 + below(80) : 2 + below(6); left > 0; left--) {
    choice = below(20)
    if (choice < 4 && has_self) {
      emit("n = call self " any_method(family, n) " depth")
    } else if (choice < 8) {
      if (!is_made++) emit("part = new " class_name(used, other))
      emit("n = call part " any_method(used, other) " depth")
    } else if (choice < 9) {
      emit("n = invoke helper_" family "_" below(10) " depth")
    } else if (choice < 11 && has_self) {
      emit(any_int() " = get self " field_name(any_ancestor(family, n), below(2)))
    } else if (choice < 12 && has_self) {
      emit("set self " field_name(any_ancestor(family, n), below(2)) " " any_int())
    } else if (choice < 14) {
      emit("n = const " below(below(2) ? 100 : 100000) (below(8) ? "" : "  # in pixels"))
    } else if (choice < 15) {
      emit("jump_if n skip" (++labels) "\n    total = add total depth\n  skip" labels ":")
    } else if (choice < 16) {
      emit("# The " word(below(20)) " has to come before the " word(below(20)) ".")
    } else {
      emit("total = " operators[below(5) + 1] " " any_int() " " any_int())
    }
  }
  emit("return total")
}

function method(name, family, n, overridden) {
  if (below(8) == 0) print "\n  # Works out the " word(below(20)) " of this widget." > file
  print "  method " name " depth:int -> int" > file
  body(family, n, 1, overridden)
}

function overrides(family, n, count,    first, m, name) {
  first = below(40)
  for (m = 0; m < count; m++) {
    name = common_name((first + m) % 40)
    method(name, family, n, name)
  }
}

BEGIN {
  seed = 1
  word_count = split("width height paint layout focus scroll margin border color font hover press " \
    "resize measure update select enable index offset padding", words)
  split("Button Label Slider Panel Menu Table Chart Dialog Toolbar Picker", kinds)
  split("add subtract multiply less equal", operators)

  file = "widgets.cls"
  print "# A generated library.\nclass Widget\n  field next:Widget" > file
  for (m = 0; m < 40; m++) print "  method " common_name(m) " depth:int -> int\n    return depth" > file
  for (family = 0; family < 500; family++) {
    for (n = 1; n < 50; n++) parent[family, n] = below(n)
  }
  for (family = 0; family < 500; family++) {
    for (n = 0; n < 50; n++) {
      print "\nclass " class_name(family, n) " extends " \
        (n == 0 ? "Widget" : class_name(family, parent[family, n])) > file
      for (f = 0; f < 2; f++) print "  field " field_name(n, f) ":int" > file
      if (below(2)) print "  field child_" n ":" class_name(family, below(50)) > file
      for (m = 0; m < 4; m++) {
        if (n == 0) print "  abstract " role_name(family, m) " depth:int -> int" > file
        else method(role_name(family, m), family, n, parent[family, n] ? role_name(family, m) : "")
      }
      overrides(family, n, 6)
      for (m = 0; m < 10; m++) method(own_name(family, n, m), family, n, "")
    }
    for (m = 0; m < 10; m++) {
      print "\nfunction helper_" family "_" m " depth:int -> int" > file
      body(family, 0, 0, "")
    }
  }

  for (client = 0; client < 80; client++) {
    file = "client" client ".cls"
    main = "function main\n  local widget:Widget depth:int n:int\n  depth = const 4\n"
    for (own = 0; own < 25; own++) {
      family = below(500)
      n = 1 + below(49)
      print "class Own" own " extends " class_name(family, n) > file
      overrides(family, n, 8)
      main = main "  widget = new Own" own "\n  n = call widget " common_name(own) " depth\n  print n\n"
    }
    print main "  return" > file
    close(file)
  }
}
