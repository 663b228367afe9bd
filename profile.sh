#!/bin/sh
# The load that src/main.counts is taken on, by: stet build --profile -- sh profile.sh
# That takes several minutes. Code that this doesn't run may be made slower.
set -eu

top=$(cd "$(dirname "$0")" && pwd)
trim=$top/tmp/main
work=$(mktemp -d)
trap 'rm -rf "$work"' EXIT
cd "$work"

# The usual build, and then one in which every download is unchanged.
awk -f "$top/test/catalog.awk"
"$trim" build --library widgets.cls --out trimmed client[1-4]?.cls > /dev/null
"$trim" build --library widgets.cls --out trimmed client1?.cls > /dev/null
"$trim" build --library widgets.cls --out whole --keep-all client41.cls > /dev/null
for download in whole/client41.dl trimmed/client4[0-4].dl; do "$trim" run "$download" > /dev/null; done
"$trim" show whole/client41.dl > /dev/null

# The same library with blocks.
awk -v mode=library -f "$top/test/switches.awk" widgets.cls > switched.cls
for n in $(seq 0 9); do
  awk -v mode=client -v client="$n" -f "$top/test/switches.awk" "client$n.cls" > "turned$n.cls"
done
"$trim" build --library switched.cls --out trimmed turned*.cls > /dev/null
"$trim" switches --library switched.cls turned1.cls > /dev/null

# Programs that are large in one way, so that their code isn't taken to be rare.
awk 'BEGIN {
  print "class C0\nmethod go\nreturn"
  for (n = 1; n < 3000; n++) print "class C" n " extends C" n - 1 "\nmethod m" n "\ncall self go\nreturn"
  print "class Wide"
  for (n = 0; n < 50000; n++) print "method m" n "\ncall self m" (n + 1) % 50000 "\nreturn"
  print "function main\nlocal c:C0 w:Wide\nw = new Wide\ncall w m0"
  for (n = 0; n < 3000; n++) print "c = new C" n
  for (n = 0; n < 50000; n++) print "local r" n ":int\njump_if r" n " l" n "\nl" n ":"
  print "call c go\nreturn"
}' > odd.cls
"$trim" build --out trimmed odd.cls > /dev/null
