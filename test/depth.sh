#!/bin/sh
# Recurses without end by each kind of call, at the real limit on depth, trimmed and whole.
set -eu

cat > library.cls <<'END'
class Link
  method follow
    call self follow
    return
  method climb
    call self climb
    return
class Loop extends Link
  method follow
    local n:int
    n = const 0
    call self follow
    return
  method climb
    super climb
    return
function fall
  invoke fall
  return
END

# check NAME INSTRUCTIONS PLACE
check() {
  printf 'function main\nlocal link:Link n:int\nprint n\n%b\nreturn\n' "$2" > "$1.cls"
  for flag in "" --keep-all; do
    "$PROGRAM" build --library library.cls --out out $flag "$1.cls" > summary
    status=0
    "$PROGRAM" run "out/$1.dl" > printed 2> message || status=$?
    [ "$status" -eq 1 ]
    [ "$(cat printed)" = 0 ]
    [ "$(cat message)" = "out/$1.dl: calls too deep in $3" ]
  done
}

check invoke 'invoke fall' 'fall, at instruction 0'
check direct 'link = new Link\ncall link follow' 'Link.follow, at instruction 0'
check virtual 'link = new Link\nlink = new Loop\ncall link follow' 'Loop.follow, at instruction 1'

# The two methods take turns, and Loop's is the second in progress, so it's the millionth too.
check super 'link = new Loop\ncall link climb' 'Loop.climb, at instruction 0'
