#!/bin/sh
# Builds eighty clients of a 500,000-method library, which is the load that the tool is tuned on.
set -eu

awk -f "$(dirname "$0")/catalog.awk"
start=$(date +%s)
"$PROGRAM" build --library widgets.cls --out trimmed client*.cls > summary
echo "80 clients took $(( $(date +%s) - start )) s"

# These are the sums of what the plain version of the tool (src/plain) wrote, with each download's
# own sum worked out by zlib.
[ "$(LC_ALL=C sort summary | cksum)" = "2922274177 8710" ]
[ "$(for n in $(seq 0 79); do cat "trimmed/client$n.dl"; done | cksum)" = "2235052017 117901862" ]

"$PROGRAM" build --library widgets.cls --out whole --keep-all client41.cls > summary
[ "$(cksum < whole/client41.dl)" = "2437016409 33118023" ]
"$PROGRAM" run whole/client41.dl > expected
[ "$(wc -l < expected)" -eq 25 ]
"$PROGRAM" run trimmed/client41.dl > printed
diff expected printed

# A second build leaves every download alone, with its old time.
"$PROGRAM" build --library widgets.cls --out whole --keep-all client41.cls > summary
grep -q ' (unchanged)$' summary
touch -t 200001010000 trimmed/*.dl long_ago
"$PROGRAM" build --library widgets.cls --out trimmed client*.cls > summary
[ "$(sed -n 's/ (unchanged)$//p' summary | LC_ALL=C sort | cksum)" = "2922274177 8710" ]
[ -z "$(find trimmed -type f -newer long_ago)" ]

# After an edit to one method, just the downloads that come out different are written.
awk '/^function helper_300_0 / { is_next = 1 }
  is_next && /^    return/ { print "    print depth"; is_next = 0 } { print }' widgets.cls > edited.cls
cp -Rp trimmed updated
"$PROGRAM" build --library edited.cls --out fresh client*.cls > summary
"$PROGRAM" build --library edited.cls --out updated client*.cls > summary
diff -r fresh updated
for name in $(ls fresh); do cmp -s "fresh/$name" "trimmed/$name" || echo "$name"; done | sort > different
[ -s different ]
[ "$(wc -l < different)" -lt 80 ]
grep -v ' (unchanged)$' summary | cut -d: -f1 | sort | diff different -
find updated -type f -newer long_ago | cut -d/ -f2 | sort | diff different -

# A library that can't be read twice gives the same download.
cat widgets.cls | "$PROGRAM" build --library /dev/stdin --out piped client41.cls > summary
cmp piped/client41.dl trimmed/client41.dl

# A mistake in the last piece is found, though no client reaches it, and nothing is written.
printf 'function unused\n  print x\n  return\n' >> widgets.cls
status=0
"$PROGRAM" build --library widgets.cls --out refused client41.cls 2> message || status=$?
[ "$status" -eq 1 ]
[ ! -e refused ]
[ "$(cat message)" = "widgets.cls:$(( $(wc -l < widgets.cls) - 1 )): there's no register 'x'" ]
