#!/bin/sh
# Builds eighty clients with eighty different settings of a 500,000-method library, in which most
# methods have a block.
set -eu

here=$(dirname "$0")
awk -f "$here/catalog.awk"
awk -v mode=library -f "$here/switches.awk" widgets.cls > switched.cls
mkdir turned
for n in $(seq 0 79); do
  awk -v mode=client -v client="$n" -f "$here/switches.awk" "client$n.cls" > "turned/client$n.cls"
done
[ "$(for file in turned/*; do grep '^turn' "$file" | cksum; done | sort -u | wc -l)" -eq 80 ]

start=$(date +%s)
"$PROGRAM" build --library switched.cls --out trimmed turned/*.cls > summary
echo "80 clients took $(( $(date +%s) - start )) s"
[ "$(wc -l < summary)" -eq 80 ]

# A download is the one that comes from a library with just the lines that its client chose.
for n in 1 41; do
  awk -v mode=chosen -v client="$n" -f "$here/switches.awk" widgets.cls > chosen.cls
  "$PROGRAM" build --library chosen.cls --out alone "client$n.cls" > summary
  cmp "alone/client$n.dl" "trimmed/client$n.dl"
done

"$PROGRAM" build --library chosen.cls --out alone --keep-all client41.cls > summary
"$PROGRAM" build --library switched.cls --out whole --keep-all turned/client41.cls > summary
cmp alone/client41.dl whole/client41.dl

# The sizes that `switches` gives are those of real downloads.
"$PROGRAM" switches --library switched.cls turned/client41.cls > costs
[ "$(wc -l < costs)" -eq 500 ]
size=$(( $(wc -c < trimmed/client41.dl) ))
for name in feature0 feature1 feature2 feature499; do
  grep -v "^turn $name off" turned/client41.cls > flipped.cls
  states="off on"
  if cmp -s flipped.cls turned/client41.cls; then
    { echo "turn $name off"; cat turned/client41.cls; } > flipped.cls
    states="on off"
  fi

  "$PROGRAM" build --library switched.cls --out one flipped.cls > summary
  other=$(( $(wc -c < one/flipped.dl) ))
  grep -qx "turned/client41.cls: $name is ${states% *}: $size bytes, or $other if ${states#* }" costs
done
