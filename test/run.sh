#!/bin/sh
# Tests the output and exit codes of the built program, $PROGRAM. It runs in an empty folder.
set -eu
example=$(dirname "$0")/../example

# Runs a command, saves what it prints in the files out and err, and checks its exit code.
expect_exit() {
  expected_code=$1
  shift
  code=0
  "$@" > out 2> err || code=$?
  if [ "$code" != "$expected_code" ]; then
    echo "$*: expected exit code $expected_code, but got $code: $(cat err)"
    exit 1
  fi
}

expect_exit 1 "$PROGRAM" unpack "$example/billing.layout" "$example/billing.dat" readable
echo '3 converted, 3 rejected' | diff - out
diff - readable/records.csv <<END
record,type,customer,date,net,tax,flags,paid
1,invoice,ACME,19991231,1234.50,246.90,80,
2,invoice,MÜLLER,20000103,-19.99,-4.00,00,
4,payment,"LEE, J",20000105,,,,500.00
END
diff - readable/totals.csv <<END
type,field,records,positive,negative,net
invoice,net,2,1234.50,-19.99,1214.51
invoice,tax,2,246.90,-4.00,242.90
payment,paid,1,500.00,0.00,500.00
END

# A pipe that delivers parts of records gives the same results.
dd if="$example/billing.dat" bs=7 2> /dev/null |
  expect_exit 1 "$PROGRAM" unpack "$example/billing.layout" - piped
diff -r readable piped

expect_exit 2 "$PROGRAM" unpack "$example/billing.layout" "$example/billing.dat" readable
grep -q 'exists' err

expect_exit 0 "$PROGRAM" pack "$example/billing.layout" readable/records.csv packed
diff readable/totals.csv packed/totals.csv
for record in 0 1 3; do
  dd if="$example/billing.dat" bs=32 skip=$record count=1 2> /dev/null
done | cmp - packed/records.dat

# The exit code is about the saved files, even if the summary can't be printed.
without_output() { "$@" >&-; }
expect_exit 0 without_output "$PROGRAM" pack "$example/billing.layout" readable/records.csv unseen
grep -q 'summary' err
diff -r packed unseen

# Packs from a pipe into a folder, and runs a command once that has begun writing there.
pack_around() {
  {
    cat readable/records.csv
    for _ in $(seq 600); do
      if ls -A "$1" 2> /dev/null | grep -q records.dat; then break; fi
      sleep 0.1
    done
    eval "$2"
  } | "$PROGRAM" pack "$example/billing.layout" - "$1"
}

# All three files go in the folder where the run began, whatever its name leads to by the end.
expect_exit 0 pack_around renamed 'mv renamed old; mkdir renamed'
diff -r packed old
rmdir renamed

mkdir first second
ln -s first link
expect_exit 0 pack_around link 'ln -sfn second link'
diff -r packed first
rmdir second

expect_exit 2 pack_around removed 'rm -r removed; mkdir removed'
grep -q removed err
rmdir removed
