#!/bin/sh
# Builds eighty clients of a 500,000-method library, which is the load that the tool is tuned on.
set -eu

awk -f "$(dirname "$0")/catalog.awk"
start=$(date +%s)
"$PROGRAM" build --library widgets.cls --out trimmed client*.cls > summary
echo "80 clients took $(( $(date +%s) - start )) s"

# These are the sums of what the plain version of the tool (src/plain) wrote, with each download's
# own sum worked out by zlib.
[ "$(LC_ALL=C sort summary | cksum)" = "2400207545 8870" ]
[ "$(for n in $(seq 0 79); do cat "trimmed/client$n.dl"; done | cksum)" = "2235052017 117901862" ]

"$PROGRAM" build --library widgets.cls --out whole --keep-all client41.cls > summary
[ "$(cksum < whole/client41.dl)" = "2437016409 33118023" ]
"$PROGRAM" run whole/client41.dl > expected
[ "$(wc -l < expected)" -eq 25 ]
"$PROGRAM" run trimmed/client41.dl > printed
diff expected printed

# A library that can't be read twice gives the same download.
cat widgets.cls | "$PROGRAM" build --library /dev/stdin --out piped client41.cls > summary
cmp piped/client41.dl trimmed/client41.dl

# A mistake in the last piece is found, though no client reaches it, and nothing is written.
printf 'function unused\n  print x\n  return\n' >> widgets.cls
status=0
"$PROGRAM" build --library widgets.cls --out refused client41.cls 2> message || status=$?
[ "$status" -eq 1 ]
[ ! -e refused ]
[ "$(cat message)" = "widgets.cls:$(( $(wc -l < widgets.cls) - 1 )): there's no register 'x'" ]
