#!/bin/sh
# Runs the built program on the README's example, and tries its exit codes.
set -eu
example=$(cd "$(dirname "$0")/../example" && pwd)
scratch=$(mktemp -d)
trap 'rm -rf "$scratch"' EXIT
cd "$scratch"

"$PROGRAM" "$example/readings.csv" "$example/samples.csv" > report.txt
diff "$example/report.txt" report.txt

code=0
"$PROGRAM" "$example/samples.csv" "$example/readings.csv" > out 2> err || code=$?
[ "$code" = 2 ]
[ ! -s out ]
grep -qF "samples.csv: line 2:" err

if [ -w /dev/full ]; then
  code=0
  "$PROGRAM" "$example/readings.csv" "$example/samples.csv" > /dev/full 2> err || code=$?
  [ "$code" = 3 ]
fi
