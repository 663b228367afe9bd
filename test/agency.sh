#!/bin/sh
# Builds eighty clients of a large library at once, and compares some with their untrimmed downloads.
set -eu

awk -f "$(dirname "$0")/agency.awk"
start=$(date +%s)
"$PROGRAM" build --library widgets.cls --out trimmed client*.cls > summary
echo "80 clients took $(( $(date +%s) - start )) s"
[ "$(wc -l < summary)" -eq 80 ]

"$PROGRAM" build --library widgets.cls --out whole --keep-all client0.cls client41.cls client79.cls > summary
for name in client0 client41 client79; do
  "$PROGRAM" run "whole/$name.dl" > expected
  [ "$(wc -l < expected)" -eq 5 ]
  "$PROGRAM" run "trimmed/$name.dl" > printed
  diff expected printed

  # Each client uses a twentieth of the library at most.
  [ $(( $(wc -c < "trimmed/$name.dl") * 20 )) -lt "$(wc -c < "whole/$name.dl")" ]
done

# A client's download is the same when it's built alone.
"$PROGRAM" build --library widgets.cls --out alone client41.cls > summary
cmp alone/client41.dl trimmed/client41.dl
