# Reviews

## 2027-01-07, at 9d88cd6

One bug, in where the totals are saved. No record was lost, and no amount or sum was wrong.

### Bug: a folder can end up with one run's records and another run's totals

If FOLDER comes to name another folder during a run, the run's three files are split between the
two. Here the first run's folder is moved aside, and a second run is started under the same name.
The sleeps stand in for a long input.

    L=example/billing.layout D=example/billing.dat
    (cat $D; sleep 2) | tmp/main unpack $L - tmp/out &
    sleep 1; mv tmp/out tmp/old
    (head -c 32 $D; sleep 2) | tmp/main unpack $L - tmp/out; wait

**The right answer:** a totals.csv is only ever beside the records that it adds up. The first run
saves all three files in one folder, or else fails and saves no totals. By NOTES.md, each total is
the exact sum of the converted records (rule 4), and a run that didn't finish never looks as if it
had (rule 6).

**What it did,** every time: the first run printed `3 converted, 3 rejected` and exited with 1, as
usual, but tmp/old has no totals.csv. The second failed with exit code 2, saying that totals.csv
already exists. tmp/out has all three files, so it looks finished. Its records.csv has one invoice of
1234.50, and its totals.csv has `invoice,net,2,1234.50,-19.99,1214.51` and a payment of 500.00.

One run is enough to split the files, with no warning and the usual exit code. After
`mv out old; mkdir out` during an `unpack` or a `pack`, out has just totals.csv, and old has the other
two. The same happens if FOLDER is a link, and `ln -sfn` points it at another folder during the run.

### For the owner to decide

TICKET.md, README.md or NOTES.md allows each of these. I tried them, and they could hurt a user.

1. **With the sign code 0, `optional` drops real amounts.** With `cp037`, `positive C 0` and
   `S9(3)V99 optional`, the bytes `404050` are 404.05, but `404040` is an empty cell and not 404.04.
   The total is short by that much, and nothing is rejected. The ticket asks for this. Should such a
   layout get a warning?
2. **A wiped record can pass as sound.** If a fixed layout has no type field and all its packed
   fields are optional, a stretch of zero bytes is converted as empty rows, with exit code 0.
3. **An unset count sets aside a record that has occurrences,** as `wrong_length`. That's NOTES.md's
   first open question. The ticket's rule 1 can be read as ruling it out.
4. **An input that's cut between records gets totals and exit code 0.** README.md warns of it for a
   stream, but it's as true of a file that was copied in part. It also happened to a file that was
   cut during the run, when standard input was opened with `<>`. Should a run take an expected count?
5. **A damaged length hides sound records.** Two records of 7 bytes, the first of which says 14, are
   one reject, and every later record's number is one too low.
6. **`pack` converts a line inside a quoted cell.** Of a cell that spanned three lines, the first and
   last were rejected. The middle one looked like a row, and was packed and added up.
7. **Text such as `=1+1` is written as it is,** and a spreadsheet would run it.
8. **A killed run leaves its records in hidden `.saving~` files.** A later `pack` into that folder
   leaves a killed `unpack`'s records there.

### What else I tried, without finding a bug

- Both commands against a Python model, on 11,000 random layouts and 4 million records, from files
  and pipes. They had every encoding, fixed and variable lengths, groups, shared columns, optional
  fields and counts, the sign code 0, fields at the end of 65,535 bytes, damaged records and edited
  rows. The rows, bytes, totals and rejects all agreed. A reject's `detail` wasn't compared.
- The limits: 65,535 digits, 65,528 occurrences, 10,000 fields, 3,000 types, ten million rejects and
  a line of 100 MB. The slowest took 8 s, to pack 237 MB with 3,000 types whose names begin alike.
- An input that's cut, grown, overwritten, replaced or removed during a run, and a broken prefix
  400 MB in. Links, named pipes, slow pipes, closed streams, and the program piped into itself.
- Four runs into one folder at once, one to four cores, a kill and a rerun, a limit on file size, a
  folder that's removed during a run, and a file that takes a result's name.
- `optional` on other kinds of line, and in the wrong place.

Not tried: a real mainframe file, or a processor without AVX-512.
