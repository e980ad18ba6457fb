#!/bin/sh
# Runs the built program, $PROGRAM, on the examples in README.md.
set -eu
examples=$(dirname "$0")/../examples

compare() {
  cases=$examples/$1.json
  shift
  "$PROGRAM" "$cases" --rules "$examples/rules.json" --approved "$examples/approved.json" "$@"
}

first=$examples/first
"$PROGRAM" "$first/cases.json" --rules "$first/rules.json" --approved "$first/approved.json" > out
diff "$first/report.out" out

compare cases > out
diff "$examples/cases.out" out

compare cases --month 2026-04 > out
diff "$examples/april.out" out
"$PROGRAM" --help | grep -e '--month YYYY-MM  show just this month'

code=0
compare surprises > out || code=$?
test "$code" = 1
diff "$examples/surprises.out" out

"$PROGRAM" "$examples/amended.json" --rules "$examples/amended_rules.json" \
  --approved "$examples/amended_approved.json" > out
diff "$examples/amended.out" out
