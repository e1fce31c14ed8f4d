# Reviews

The three bugs below have since been fixed, and a run that has no room can now be run again.

## 2027-01-07, at 9d88cd6

One bug, in where the totals are saved. No record was lost, and no amount or sum was wrong.

### Bug: a folder can end up with one run's records and another run's totals

If FOLDER comes to name another folder during a run, the run's three files are split between the
two. Here the first run's folder is moved aside, and a second run is started under the same name.
The sleeps stand in for a long input.

    L=example/billing.layout D=example/billing.dat
    (cat $D; sleep 2) | tmp/main unpack $L - tmp/out &
    sleep 1; mv tmp/out tmp/old
    (head -c 32 $D; sleep 2) | tmp/main unpack $L - tmp/out; wait

**The right answer:** a totals.csv is only ever beside the records that it adds up. The first run
saves all three files in one folder, or else fails and saves no totals. By NOTES.md, each total is
the exact sum of the converted records (rule 4), and a run that didn't finish never looks as if it
had (rule 6).

**What it did,** every time: the first run printed `3 converted, 3 rejected` and exited with 1, as
usual, but tmp/old has no totals.csv. The second failed with exit code 2, saying that totals.csv
already exists. tmp/out has all three files, so it looks finished. Its records.csv has one invoice of
1234.50, and its totals.csv has `invoice,net,2,1234.50,-19.99,1214.51` and a payment of 500.00.

One run is enough to split the files, with no warning and the usual exit code. After
`mv out old; mkdir out` during an `unpack` or a `pack`, out has just totals.csv, and old has the other
two. The same happens if FOLDER is a link, and `ln -sfn` points it at another folder during the run.

### For the owner to decide

TICKET.md, README.md or NOTES.md allows each of these. I tried them, and they could hurt a user.

1. **With the sign code 0, `optional` drops real amounts.** With `cp037`, `positive C 0` and
   `S9(3)V99 optional`, the bytes `404050` are 404.05, but `404040` is an empty cell and not 404.04.
   The total is short by that much, and nothing is rejected. The ticket asks for this. Should such a
   layout get a warning?
2. **A wiped record can pass as sound.** If a fixed layout has no type field and all its packed
   fields are optional, a stretch of zero bytes is converted as empty rows, with exit code 0.
3. **An unset count sets aside a record that has occurrences,** as `wrong_length`. That's NOTES.md's
   first open question. The ticket's rule 1 can be read as ruling it out.
4. **An input that's cut between records gets totals and exit code 0.** README.md warns of it for a
   stream, but it's as true of a file that was copied in part. It also happened to a file that was
   cut during the run, when standard input was opened with `<>`. Should a run take an expected count?
5. **A damaged length hides sound records.** Two records of 7 bytes, the first of which says 14, are
   one reject, and every later record's number is one too low.
6. **`pack` converts a line inside a quoted cell.** Of a cell that spanned three lines, the first and
   last were rejected. The middle one looked like a row, and was packed and added up.
7. **Text such as `=1+1` is written as it is,** and a spreadsheet would run it.
8. **A killed run leaves its records in hidden `.saving~` files.** A later `pack` into that folder
   leaves a killed `unpack`'s records there.

### What else I tried, without finding a bug

- Both commands against a Python model, on 11,000 random layouts and 4 million records, from files
  and pipes. They had every encoding, fixed and variable lengths, groups, shared columns, optional
  fields and counts, the sign code 0, fields at the end of 65,535 bytes, damaged records and edited
  rows. The rows, bytes, totals and rejects all agreed. A reject's `detail` wasn't compared.
- The limits: 65,535 digits, 65,528 occurrences, 10,000 fields, 3,000 types, ten million rejects and
  a line of 100 MB. The slowest took 8 s, to pack 237 MB with 3,000 types whose names begin alike.
- An input that's cut, grown, overwritten, replaced or removed during a run, and a broken prefix
  400 MB in. Links, named pipes, slow pipes, closed streams, and the program piped into itself.
- Four runs into one folder at once, one to four cores, a kill and a rerun, a limit on file size, a
  folder that's removed during a run, and a file that takes a result's name.
- `optional` on other kinds of line, and in the wrong place.

Not tried: a real mainframe file, or a processor without AVX-512.

## 2027-01-07, a second review, at f5f621b

The code is the same as above, and the bug above is still there. I looked where that review didn't,
and found two small bugs. No record was lost, and no amount or sum was wrong.

### Bug: a FOLDER that ends in `/.` is refused

    mkdir tmp/out
    tmp/main unpack example/billing.layout example/billing.dat tmp/out/.

**The right answer:** `3 converted, 3 rejected`, with the three files in tmp/out. That's an ordinary
name for the folder, as in `cp x out/.`, or a script's `"$PWD/$dir"` where `dir` is `.`. The names
`.`, `tmp/out/` and `tmp/out/./` all work.

**What it did:** it saved nothing and exited with 2, with a message that doesn't say which of the
three paths is meant:

    packdec: "(an invalid path, such as one with a name that's empty, . or .., or contains a slash)": the path or the operation is invalid

`pack` does the same, and so do `../.` and `"$PWD/."`. A missing folder is made first, and left empty.

### Bug: long fixed records are packed more slowly than README.md says

The layout is `length 32756`, with `amount a S9(3)V99` and `hex t 32753`. Unpack 15,000 sound records
(491 MB), and pack the rows.

**The right answer:** at worst "a quarter of the speed", by README.md. The same rows take 0.55 s to
pack with `length variable`, so that's about 2.2 s.

**What it did:** it took 3.7 s, a seventh of the speed. With `length 65535`, as many bytes took 6.2 s.
The results were right, and the wait is only seconds, so it may be enough to correct README.md.

### For the owner to decide

1. **`pack`'s memory grows with the types times the columns,** and README.md gives no limit. With 250
   types of 100 amounts each, all with their own names, it takes 410 MB. With 1,000 types of 50 it
   takes 3.1 GB, even for an input that's only a header, where `unpack` takes 230 MB.
2. **A run that fails while saving can't just be run again.** If the disk fills at totals.csv, the
   other two files stay, and the next run refuses to replace them. They have to be removed by hand.
3. **`flock out packdec unpack … out` waits for its own lock,** since the program locks the folder
   too. It says that it's waiting after 10 s.
4. **In `cp273`, the byte BC is `‾` (U+203E),** as in Python. iconv and ICU both have `¯` (U+00AF).
   All the other printable bytes of the four EBCDIC pages agree with both.

### What else I tried, without finding a bug

- A new Python model, on 5,900 random layouts, 1.1 million records and 2 million rows. Each went
  through the usual build, one with `--no-avx512`, and a release. Most rows were damaged byte by byte,
  with moved commas, stray quotes, CRs, zero bytes and broken UTF-8. All three files agreed, including
  the `detail` of `unpack`'s rejects.
- System calls made to fail in turn, by strace: a full disk, failed reads, syncs, renames and locks,
  and no threads. Each run gave the right files or failed, and no totals were beside a partial file.
- Inputs of over 4 GiB, fixed and variable, in both directions, with rejects at the end.
- 400 runs that were stopped and continued at random, on two to four cores. INT, TERM, HUP and QUIT
  just before a pipe's end. A pipe that doesn't block, and a socket that's reset.
- Odd pictures and type codes, a layout with CR LF and tabs, and one of 65,535 fields (8 s). Odd
  headers, and two CSV files joined. Some 40 ways of naming FOLDER, a link at a `.saving~` name, and
  such a file removed during a run.

Not tried: the `detail` of `pack`'s rejects, a real mainframe file, a network disk, or a processor
without AVX2.
