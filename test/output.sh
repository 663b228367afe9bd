#!/bin/sh
# Sends each command's output to real files and pipes, including closed, full and unread ones.
set -eu

good='function main
return'
for n in $(seq 1000 2999); do echo "$good" > "c$n.cls"; done
echo 'mistake' > bad.cls
mkfifo slow.cls unread

# Waits up to a minute for a command to succeed.
eventually() {
  for _ in $(seq 600); do
    if "$@"; then return 0; fi
    sleep 0.1
  done
  return 1
}

has_lines() { [ "$(wc -l < "$2")" -eq "$1" ]; }
has_downloads() { [ -d "$2" ] && [ "$(ls "$2" | wc -l)" -eq "$1" ]; }
trap 'kill "${build:-}" 2> /dev/null || true' EXIT

# Lines and messages reach a file in order, while a later client is still being waited for.
: > log
"$PROGRAM" build --out early c1000.cls bad.cls c1001.cls slow.cls c1002.cls > log 2>&1 &
build=$!
eventually has_lines 3 log
eventually has_downloads 3 early
[ "$(cut -d: -f1 log | paste -sd ' ' -)" = "c1000.dl bad.cls c1001.dl" ]
echo "$good" > slow.cls
wait "$build" || [ $? -eq 1 ]
[ "$(cut -d: -f1 log | paste -sd ' ' -)" = "c1000.dl bad.cls c1001.dl slow.dl c1002.dl" ]

# There are more lines than a pipe holds, and nobody reads them until every client is built.
"$PROGRAM" build --out waiting c*.cls > unread &
build=$!
exec 3< unread
eventually has_downloads 2000 waiting
[ "$(wc -l <&3)" -eq 2000 ]
wait "$build"
build=

# A closed pipe stops no client, even if the messages go to it too.
{ "$PROGRAM" build --out cut c1*.cls bad.cls c2*.cls 2>&1 || echo $? > status; } | head -1 > log
[ "$(cat status)" -eq 141 ]
has_downloads 2000 cut

# Nor does other output that's lost. A client's failure gives the exit code, if there is one.
status=0
"$PROGRAM" build --out shut c100?.cls >&- 2> log || status=$?
[ "$status" -eq 101 ]
[ "$(cat log)" = "The program couldn't write its standard output." ]
has_downloads 10 shut
if [ -w /dev/full ]; then
  status=0
  "$PROGRAM" build --out full c100?.cls bad.cls > /dev/full 2> log || status=$?
  [ "$status" -eq 1 ]
  has_downloads 10 full
fi

printf 'switch a on\nfunction main\nlocal n:int\nprint n\nreturn\n' > prints.cls
printf 'function main\nlocal n:int\nagain:\nprint n\njump again\n' > forever.cls
"$PROGRAM" build --out other prints.cls forever.cls > /dev/null
bad_message='bad.cls:1: expected a class or a function'
lost_message="The program couldn't write its standard output."

# Runs a command with no output, and checks its exit code and its messages.
check_shut() {
  status=0
  "$PROGRAM" $1 >&- 2> log || status=$?
  [ "$status" -eq "$2" ]
  [ "$(cat log)" = "$3" ]
}

# Only a build says that its output was lost when a later client has failed too.
check_shut 'run other/prints.dl' 101 "$lost_message"
check_shut 'show other/prints.dl' 101 "$lost_message"
check_shut 'switches prints.cls' 101 "$lost_message"
check_shut 'switches prints.cls bad.cls' 1 "$bad_message"
check_shut 'build --out other prints.cls bad.cls' 1 "$bad_message
$lost_message"

# The other commands end at once if their pipe is closed, so a later message never comes.
seq -f 'switch s%g on' 5000 | cat - prints.cls > many.cls
for command in 'run other/forever.dl' 'switches many.cls bad.cls'; do
  rm status
  { "$PROGRAM" $command 2> log || echo $? > status; } | head -1 > /dev/null
  [ "$(cat status)" -eq 141 ]
  [ ! -s log ]
done

# In a shared file, a message follows the lines that were printed before it.
"$PROGRAM" switches prints.cls bad.cls prints.cls > log 2>&1 || [ $? -eq 1 ]
[ "$(cut -d: -f1 log | paste -sd ' ' -)" = "prints.cls bad.cls prints.cls" ]
