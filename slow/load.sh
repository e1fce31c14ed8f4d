#!/bin/bash
# Times $PROGRAM on ten million fixed records and ten million variable ones, there and back, and
# then on packing long records. It needs 7 GB of room in the current folder.
set -eu
tests=$(dirname "$0")/../test
work=$(mktemp -d load.XXXXXX)
trap 'rm -r "$work"' EXIT

for layout in "$tests/extract.layout" "$tests/variable.layout"; do
  rm -rf "${work:?}"/*
  python3 "$tests/extract.py" "$layout" 10000000 "$work/in"
  sync
  time "$PROGRAM" unpack "$layout" "$work/in" "$work/readable" || [ $? = 1 ]
  time "$PROGRAM" pack "$layout" "$work/readable/records.csv" "$work/packed"
  diff "$work/readable/totals.csv" "$work/packed/totals.csv"
done

# Packs 500 MB of records, given their length and the size of what follows their one amount.
pack_long() {
  rm -rf "${work:?}"/*
  printf 'length %s\nencoding ascii\npositive C\nnegative D\n' "$1" > "$work/layout"
  printf 'record r\namount a S9(3)V99\nhex t %s\n' "$2" >> "$work/layout"
  row=$(python3 -c "print('1,r,1.25,' + '1F' * $2)")
  echo record,type,a,t > "$work/in"
  for _ in $(seq $((500000000 / $2))); do echo "$row"; done >> "$work/in"
  sync
  time "$PROGRAM" pack "$work/layout" "$work/in" "$work/packed"
}

pack_long variable 32753
pack_long 32756 32753
pack_long 65535 65532
