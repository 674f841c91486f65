#!/bin/sh
# Checks that the example in README.md prints what it shows, and that lost output is reported.
set -eu
top=$(dirname "$0")/..

example() {
  "$PROGRAM" "$top/examples/stations.csv" "$top/examples/arrivals.csv" \
    --outages "$top/examples/outages.csv" -p 5 -s 2.8
}

sed -n '/^```text$/,/^```$/p' "$top/README.md" | sed '1d;$d' > expected
example > printed
diff expected printed

code=0
example > /dev/full 2> complaint || code=$?
test "$code" = 3
grep -q 'the output is incomplete' complaint
