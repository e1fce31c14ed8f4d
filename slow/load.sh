#!/bin/bash
# Times $PROGRAM on ten million records, there and back. It needs 6 GB of room in the current folder.
set -eu
tests=$(dirname "$0")/../test
work=$(mktemp -d load.XXXXXX)
trap 'rm -r "$work"' EXIT

python3 "$tests/extract.py" 10000000 "$work/in"
sync
time "$PROGRAM" unpack "$tests/extract.layout" "$work/in" "$work/readable" || [ $? = 1 ]
time "$PROGRAM" pack "$tests/extract.layout" "$work/readable/records.csv" "$work/packed"
diff "$work/readable/totals.csv" "$work/packed/totals.csv"
