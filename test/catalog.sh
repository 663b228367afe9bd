#!/bin/sh
# Builds eighty clients of a 500,000-method library, which is the load that the tool is tuned on.
set -eu

awk -f "$(dirname "$0")/catalog.awk"
start=$(date +%s)
"$PROGRAM" build --library widgets.cls --out trimmed client*.cls > summary
echo "80 clients took $(( $(date +%s) - start )) s"

# These are the sums of what the plain version of the tool (src/plain) wrote.
[ "$(LC_ALL=C sort summary | cksum)" = "490335251 8870" ]
[ "$(for n in $(seq 0 79); do cat "trimmed/client$n.dl"; done | cksum)" = "1710742216 117901542" ]

"$PROGRAM" build --library widgets.cls --out whole --keep-all client41.cls > summary
[ "$(cksum < whole/client41.dl)" = "1304690240 33118019" ]
"$PROGRAM" run whole/client41.dl > expected
[ "$(wc -l < expected)" -eq 25 ]
"$PROGRAM" run trimmed/client41.dl > printed
diff expected printed
