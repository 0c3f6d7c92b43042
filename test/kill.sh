#!/bin/sh
# Starts several real loads at once, and kills them at different moments. Every load that was
# acknowledged has to be there under its own number, and every revision has to be whole.
set -eu

awk 'BEGIN { print "transect,proxy_m"; for (t = 1; t <= 20000; t++) print t "," t }' > in.csv
"$PROGRAM" store load first in.csv --source photo --line wet-dry --year 1978 > first.receipt

for delay in 0.005 0.01 0.02 0.04 0.08 0.16 0.32; do
  pids=
  for writer in a b c; do
    name=$writer$delay
    "$PROGRAM" store load "$name" in.csv --source photo --line wet-dry --year 1978 > "$name.receipt" &
    pids="$pids $!"
  done
  sleep "$delay"
  kill -9 $pids 2> /dev/null || true  # Some have finished already.
  wait
  "$PROGRAM" store revisions > revisions
done

"$PROGRAM" store load last in.csv --source photo --line wet-dry --year 1978 > last.receipt
"$PROGRAM" store revisions > revisions
for receipt in *.receipt; do
  [ -s "$receipt" ] || continue
  grep -q "^$(cut -d ' ' -f 3 "$receipt"),vintage,${receipt%.receipt}," revisions
done

count=$(($(wc -l < revisions) - 1))
test "$("$PROGRAM" store positions | wc -l)" -eq "$((count * 20000 + 1))"
