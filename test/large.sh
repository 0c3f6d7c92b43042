#!/bin/sh
# Runs each command on a long coast: 100,000 transects, 10 vintages and 200,000 biases.
set -eu

for vintage in 1 2 3 4 5 6 7 8 9 10; do
  awk -v v="$vintage" 'BEGIN {
    print "transect,proxy_m"
    for (t = 1; t <= 100000; t++) printf "T%d,%d.25\n", t, t % 500 + v
  }' > vintage.csv
  "$PROGRAM" store load "v$vintage" vintage.csv \
    --source "s$((vintage % 2))" --line wet-dry --year "$((1900 + 10 * vintage))" > receipt
done

awk 'BEGIN {
  print "source,transect,bias_m"
  for (s = 0; s < 2; s++) for (t = 1; t <= 100000; t++) printf "s%d,T%d,%d.5\n", s, t, s
}' > biases.csv
test "$("$PROGRAM" store revise-biases biases.csv)" = 'recorded revision 11'

# Neither of these is recorded. The first file contradicts --year only in its last row.
awk 'BEGIN {
  print "transect,source,line,year,proxy_m"
  for (t = 1; t <= 100000; t++) printf "T%d,s1,wet-dry,%d,5\n", t, t < 100000 ? 2010 : 1934
}' > mixed.csv
"$PROGRAM" store load v11 mixed.csv --source s1 --line wet-dry --year 2010 2>&1 |
  grep -q 'year.*on line 100001$'
"$PROGRAM" store load v11 vintage.csv --source s1 --line vegetation --year 2010 2>&1 |
  grep -q 'biases for the wet-dry line'

# Nor is this list, which has another line only in its last row.
sed '1s/$/,line/; 2,$s/$/,wet-dry/; $s/wet-dry/dune/' biases.csv > lines.csv
"$PROGRAM" store revise-biases lines.csv 2>&1 | grep -q 'source s1 marks the wet-dry line'

# The last vintage again, under other headings, beside usual columns that hold something else.
awk 'BEGIN {
  print "proxy_m,Dist (m),transect,TransectID"
  for (t = 1; t <= 100000; t++) printf "n/a,%d.25,x,T%d\n", t % 500 + 10, t
}' > gis.csv
"$PROGRAM" store load v10 gis.csv --source s0 --line wet-dry --year 2000 \
  --transect-column TransectID --distance-column 'Dist (m)' > receipt
test "$(cat receipt)" = 'unchanged at revision 11'

test "$("$PROGRAM" store revisions | wc -l)" -eq 12
test "$("$PROGRAM" store biases | wc -l)" -eq 200001
test "$("$PROGRAM" store positions | grep -c ',corrected,')" -eq 1000000
test "$("$PROGRAM" store positions --as-of 10 | grep -c ',uncorrected,')" -eq 1000000

awk 'BEGIN {
  print "as_of,transect,status,year,vintage,source,line,proxy_m,bias_m,datum_m"
  for (t = 1; t <= 100000; t++)
    printf "11,T%d,corrected,1950,v5,s1,wet-dry,%d.250,1.500,%d.750\n", t, t % 500 + 5, t % 500 + 6
}' > expected
"$PROGRAM" store positions --year 1955 > out
cmp expected out

# Every transect has the same figures, so this expects the same cells after each one's name.
expect_rates() {
  awk -v cells="$1" 'BEGIN { for (t = 1; t <= 100000; t++) print "11,T" t "," cells }' > expected
  shift
  "$PROGRAM" store rates "$@" > out
  sed 1d out | cmp expected -
}

expect_rates 'datum,,10,0,1910,2000,8.000,0.089,0.097,0.006,0.970'
expect_rates 'proxy,wet-dry,9,0,1920,2000,8.000,0.100,0.100,0.000,1.000' --line wet-dry --from 1920
