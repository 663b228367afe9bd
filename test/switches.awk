# Adds 500 switches to the files that catalog.awk writes, and a block to most of the methods.
#
#   awk -v mode=library -f switches.awk widgets.cls            the library, with its blocks
#   awk -v mode=client -v client=N -f switches.awk clientN.cls the client, with its own settings
#   awk -v mode=chosen -v client=N -f switches.awk widgets.cls the library's lines that it chooses

function is_on(number) { return (number * 7 + client * (number + 3) + int(client / 9)) % 89 >= 20 }

BEGIN {
  for (number = 0; number < 500; number++) {
    if (mode == "library") print "switch feature" number " on"
    if (mode == "client" && !is_on(number)) print "turn feature" number " off"
  }
}

$1 == "class" { classes++ }

# Each family has a switch of its own, and all of them use the first.
mode != "client" && ($3 == "new" || ($1 == "depth" && $2 == "=")) {
  number = $3 == "new" ? int(classes / 50) % 500 : 0
  other = $3 == "new" ? "    part = null" : "    depth = const 0"
  if (mode == "library") print "    when feature" number "\n" $0 "\n    otherwise\n" other "\n    end"
  else print is_on(number) ? $0 : other
  next
}

{ print }
