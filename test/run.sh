#!/bin/sh
# Tests the output and exit codes of the built program, $PROGRAM. It runs in an empty folder.
set -eu

# Runs a command, saves what it prints in the files out and err, and checks its exit code.
expect_exit() {
  expected_code=$1
  shift
  code=0
  "$@" > out 2> err || code=$?
  if [ "$code" != "$expected_code" ]; then
    echo "$*: expected exit code $expected_code, but got $code: $(cat err)"
    exit 1
  fi
}

expect_text() {
  grep -qF -- "$2" "$1" || { echo "expected '$2' in $1, but got: $(cat "$1")"; exit 1; }
}

printf 'transect,proxy_m\n1,130\n2,140.5\n' > chart.csv
expect_exit 0 "$PROGRAM" store load t-1934 chart.csv --source chart --line high-water --year 1934
expect_text out 'recorded revision 1'

expect_exit 0 "$PROGRAM" store revisions
expect_text out '1,vintage,t-1934,chart,high-water,1934,2'

printf 'source,transect,bias_m\nchart,1,12\n' > biases.csv
expect_exit 0 "$PROGRAM" store revise-biases biases.csv
expect_exit 0 "$PROGRAM" store positions --year 1950
cat > expected <<'END'
as_of,transect,status,year,vintage,source,line,proxy_m,bias_m,datum_m
2,1,corrected,1934,t-1934,chart,high-water,130.000,12.000,142.000
2,2,uncorrected,1934,t-1934,chart,high-water,140.500,,
END
diff expected out

# Only their owner can read the store's files.
test "$(ls -l store | sed 1d | cut -c 1-10 | sort -u)" = '-rw-------'

# If their owner shares them, a later command doesn't take that back.
chmod 640 store/*
expect_exit 0 "$PROGRAM" store revise-biases biases.csv
test "$(ls -l store | sed 1d | cut -c 1-10 | sort -u)" = '-rw-r-----'

if [ -w /dev/full ]; then
  expect_exit 3 sh -c '"$PROGRAM" store positions > /dev/full'
  expect_text err 'the output is incomplete'
  expect_exit 3 sh -c '"$PROGRAM" store revise-biases biases.csv > /dev/full'
fi

expect_exit 1 "$PROGRAM" store load t-1934 missing.csv --source chart --line high-water --year 1934
expect_text err 'no such file or folder'

expect_exit 0 "$PROGRAM" --help
expect_text out usage
