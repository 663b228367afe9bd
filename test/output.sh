#!/bin/sh
# Sends a build's output to real files and pipes, including ones that are closed, full or unread.
set -eu

good='function main
return'
for n in $(seq 1000 2999); do echo "$good" > "c$n.cls"; done
echo 'mistake' > bad.cls
mkfifo slow.cls unread

# Waits up to a minute for a command to succeed.
eventually() {
  for _ in $(seq 600); do
    if "$@"; then return 0; fi
    sleep 0.1
  done
  return 1
}

has_lines() { [ "$(wc -l < "$2")" -eq "$1" ]; }
has_downloads() { [ -d "$2" ] && [ "$(ls "$2" | wc -l)" -eq "$1" ]; }
trap 'kill "${build:-}" 2> /dev/null || true' EXIT

# Lines and messages reach a file in order, while a later client is still being waited for.
: > log
"$PROGRAM" build --out early c1000.cls bad.cls c1001.cls slow.cls c1002.cls > log 2>&1 &
build=$!
eventually has_lines 3 log
eventually has_downloads 3 early
[ "$(cut -d: -f1 log | paste -sd ' ' -)" = "c1000.dl bad.cls c1001.dl" ]
echo "$good" > slow.cls
wait "$build" || [ $? -eq 1 ]
[ "$(cut -d: -f1 log | paste -sd ' ' -)" = "c1000.dl bad.cls c1001.dl slow.dl c1002.dl" ]

# There are more lines than a pipe holds, and nobody reads them until every client is built.
"$PROGRAM" build --out waiting c*.cls > unread &
build=$!
exec 3< unread
eventually has_downloads 2000 waiting
[ "$(wc -l <&3)" -eq 2000 ]
wait "$build"
build=

# A closed pipe stops no client, even if the messages go to it too.
{ "$PROGRAM" build --out cut c1*.cls bad.cls c2*.cls 2>&1 || echo $? > status; } | head -1 > log
[ "$(cat status)" -eq 141 ]
has_downloads 2000 cut

# Nor does other output that's lost. A client's failure gives the exit code, if there is one.
status=0
"$PROGRAM" build --out shut c100?.cls >&- 2> log || status=$?
[ "$status" -eq 101 ]
[ "$(cat log)" = "The program couldn't write its standard output." ]
has_downloads 10 shut
if [ -w /dev/full ]; then
  status=0
  "$PROGRAM" build --out full c100?.cls bad.cls > /dev/full 2> log || status=$?
  [ "$status" -eq 1 ]
  has_downloads 10 full
fi
