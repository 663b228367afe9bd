# Writes widgets.cls, with 5,000 classes and 100,000 methods, and client0.cls to client79.cls.
#
# The library has 100 families of 50 classes, all below Widget. Each class overrides 10 of Widget's 40
# methods, and adds 10 of its own. Each client extends a class from each of five families.

# This gives the same numbers in every awk.
function below(n) {
  seed = seed * 16807 % 2147483647
  return seed % n
}

# Every method counts its depth down, so that the programs end.
function method(file, name, family, number,    other) {
  other = "W" family "_" below(50)
  print "  method " name " depth:int -> int" > file
  print "    local n:int sum:int part:" other " widget:Widget" > file
  print "    sum = const " below(100000) > file
  print "    jump_if depth go\n    return sum\n  go:" > file
  print "    n = const 1\n    depth = subtract depth n" > file
  if (below(4) == 0) {
    print "    part = new " other "\n    n = call part " tolower(other) "_" below(10) " depth" > file
    print "    widget = move part" > file
  } else {
    print "    n = call self w" family "_" number "_" below(10) " depth\n    widget = move self" > file
  }
  print "    sum = add sum n\n    n = call widget common" below(10) + 10 * (family % 4) " depth" > file
  print "    sum = add sum n\n    return sum" > file
}

BEGIN {
  seed = 1
  file = "widgets.cls"
  print "class Widget" > file
  for (m = 0; m < 40; m++) print "  method common" m " depth:int -> int\n    return depth" > file
  for (family = 0; family < 100; family++) {
    for (number = 0; number < 50; number++) {
      parent = number == 0 ? "Widget" : "W" family "_" below(number)
      print "class W" family "_" number " extends " parent > file
      first = below(40)
      for (m = 0; m < 10; m++) {
        method(file, "common" (first + m) % 40, family, number)
        method(file, "w" family "_" number "_" m, family, number)
      }
    }
  }

  for (client = 0; client < 80; client++) {
    file = "client" client ".cls"
    main = "function main\n  local widget:Widget depth:int n:int\n  depth = const 8\n"
    for (own = 0; own < 5; own++) {
      family = below(100)
      number = below(50)
      print "class Own" own " extends W" family "_" number > file
      for (m = 0; m < 10; m++) method(file, "common" m, family, number)
      main = main "  widget = new Own" own "\n  n = call widget common" own " depth\n  print n\n"
    }
    print main "  return" > file
    close(file)
  }
}
