#!/bin/sh
# Runs a load while eight loops of queries keep the store busy. It has to finish before they run out.
set -eu

awk 'BEGIN { print "transect,proxy_m"; for (t = 1; t <= 100000; t++) print "T" t "," t }' > long.csv
printf 'transect,proxy_m\nT1,1\n' > short.csv
for vintage in 1 2 3 4 5 6 7 8 9 10; do
  "$PROGRAM" store load "v$vintage" long.csv --source s --line l --year 2000 > receipt
done

query_until_loaded() {
  for _ in $(seq 40); do
    "$PROGRAM" store rates --as-of 0 > "answer$1"
    : > "began$1"
    if [ -e loaded ]; then return; fi
  done
  : > ran_out
}

pids=
for loop in 1 2 3 4 5 6 7 8; do
  query_until_loaded "$loop" &
  pids="$pids $!"
done

for _ in $(seq 600); do
  if [ -e began8 ]; then break; fi
  sleep 0.1
done
"$PROGRAM" store load last short.csv --source s --line l --year 2000 > receipt
: > loaded
for pid in $pids; do wait "$pid"; done

test "$(cat receipt)" = 'recorded revision 11'
if [ -e ran_out ]; then
  echo 'the load waited for queries that began after it'
  exit 1
fi
