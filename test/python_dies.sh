#!/bin/sh
# Runs the built program, $PROGRAM, while the system kills Python partway through an answer.
set -eu
examples=$(dirname "$0")/../examples

# Python needs far more than two seconds for this, and the command only waits for it meanwhile.
cat > cases.json <<'END'
{ "cases": [{ "name": "Kari", "awards": [
  { "benefit": "sickness", "from": "2024-01-01", "to": "9999-12-31", "yearly_income": 365000 },
  { "benefit": "disability", "from": "2024-01-01", "to": "9999-12-31", "yearly_income": 365000 }
] }] }
END

code=0
(
  ulimit -t 2
  exec "$PROGRAM" cases.json --rules "$examples/rules.json" --approved "$examples/approved.json"
) > out 2> errors || code=$?

cat errors
echo "It exited with $code."
test "$code" = 3
test ! -s out
test "$(tail -n 1 errors)" = "benefit-periods: Kari: the old module failed: it gave no usable answer"
