#!/bin/sh
# Checks that the example in README.md prints what it shows, and that lost output is reported.
set -eu
top=$(dirname "$0")/..
arguments=$(sed -n 's|^    tmp/quakeswarm ||p' "$top/README.md")

example() {
  (cd "$top" && "$PROGRAM" $arguments "$@")
}

sed -n '/^```text$/,/^```$/p' "$top/README.md" | sed '1d;$d' > expected
example > printed
diff expected printed

for option in --quakes --assignments; do
  example $option | sed -n '1,2s/^/    /p' > beginning
  test "$(grep -cxFf beginning "$top/README.md")" = 2
done

code=0
example > /dev/full 2> complaint || code=$?
test "$code" = 3
grep -q 'the output is incomplete' complaint
