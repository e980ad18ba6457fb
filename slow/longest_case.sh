#!/bin/sh
# Runs the built program, $PROGRAM, on a case that lasts to the last possible day. It takes about two
# minutes.
set -eu
test_folder=$(cd "$(dirname "$0")/../test" && pwd)
PROGRAM=$(realpath "$PROGRAM")
scratch=$(mktemp -d)
trap 'rm -r "$scratch"' EXIT
cd "$scratch"
"$test_folder/long_case.py" 9999
