#!/bin/sh
# Runs the built program, $PROGRAM, on the examples in README.md.
set -eu
examples=$(dirname "$0")/../examples

compare() {
  "$PROGRAM" "$examples/$1.json" --rules "$examples/rules.json" --approved "$examples/approved.json"
}

compare cases > out
diff "$examples/cases.out" out

code=0
compare surprises > out || code=$?
test "$code" = 1
diff "$examples/surprises.out" out

"$PROGRAM" "$examples/amended.json" --rules "$examples/amended_rules.json" \
  --approved "$examples/amended_approved.json" > out
diff "$examples/amended.out" out
