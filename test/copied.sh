#!/bin/sh
# Runs a copy of the built program, $PROGRAM, without and then with the folder that's built beside it.
set -eu
examples=$(dirname "$0")/../examples

compare() {
  ./copy "$examples/cases.json" --rules "$examples/rules.json" --approved "$examples/approved.json"
}

cp "$PROGRAM" copy
code=0
compare > out 2> errors || code=$?
test "$code" = 2
test ! -s out
grep "can't start: .*copy\.foreign" errors

cp -RL "$PROGRAM.foreign" copy.foreign
compare > out
diff "$examples/cases.out" out
