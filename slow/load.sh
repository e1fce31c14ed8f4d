#!/bin/bash
# Times $PROGRAM on ten million fixed records and ten million variable ones, there and back. It needs
# 7 GB of room in the current folder.
set -eu
tests=$(dirname "$0")/../test
work=$(mktemp -d load.XXXXXX)
trap 'rm -r "$work"' EXIT

for layout in "$tests/extract.layout" "$tests/variable.layout"; do
  rm -rf "${work:?}"/*
  python3 "$tests/extract.py" "$layout" 10000000 "$work/in"
  sync
  time "$PROGRAM" unpack "$layout" "$work/in" "$work/readable" || [ $? = 1 ]
  time "$PROGRAM" pack "$layout" "$work/readable/records.csv" "$work/packed"
  diff "$work/readable/totals.csv" "$work/packed/totals.csv"
done
