# packdec

packdec turns the record files of an old billing system into CSV that people can read, and turns
that CSV back into records. Such files often come from a mainframe, and hold their amounts as packed
decimal (COBOL's COMP-3), with two digits in each byte and the sign in the last half byte.

It's for a consultant or an engineer who is retiring such a system, and has to show that no record
or cent was lost on the way. You describe the records in a short layout file. packdec converts each
record that it can trust, lists the others with their positions and reasons, and adds up each amount
field, so that you can compare the totals with the old system's. Amounts never pass through floating
point.

## Try it

Run these commands in the project's top folder. They build the program, and convert a file of six
records, three of which are damaged. The last one packs the three sound records again.

    $ stet build -o tmp/packdec
    $ tmp/packdec unpack example/billing.layout example/billing.dat tmp/readable
    3 converted, 3 rejected
    $ cat tmp/readable/records.csv
    record,type,customer,date,net,tax,flags,paid
    1,invoice,ACME,19991231,1234.50,246.90,80,
    2,invoice,MÜLLER,20000103,-19.99,-4.00,00,
    4,payment,"LEE, J",20000105,,,,500.00
    $ cut -d, -f1-5 tmp/readable/rejects.csv
    record,offset,reason,field,detail
    3,64,bad_digit,net,A in the high half of the byte at offset 84
    5,128,unknown_sign,paid,7 in the low half of the byte at offset 151
    6,160,unknown_type,,the type field holds E7 in hex
    $ cat tmp/readable/totals.csv
    type,field,records,positive,negative,net
    invoice,net,2,1234.50,-19.99,1214.51
    invoice,tax,2,246.90,-4.00,242.90
    payment,paid,1,500.00,0.00,500.00
    $ tmp/packdec pack example/billing.layout tmp/readable/records.csv tmp/packed
    3 converted, 0 rejected

## Running it

The main job is `unpack`, which reads packed records. `pack` reads a records.csv, which you may have
edited, and makes packed records from it.

    packdec unpack LAYOUT INPUT FOLDER    writes records.csv, rejects.csv and totals.csv
    packdec pack   LAYOUT INPUT FOLDER    writes records.dat, rejects.csv and totals.csv

LAYOUT is the file that describes the records. INPUT may be `-` for standard input. FOLDER is made
if it's missing, and mustn't have those files yet. totals.csv is saved last, so a folder without it
is from a run that didn't finish. The exit code is 0 if every record was converted, 1 if some were
rejected, and 2 if the run failed.

All three files go in the folder where the run began writing, even if that's moved, or FOLDER is a
link that's pointed elsewhere. If the folder is removed, the run fails. If any of the files can't be
written in full, none appears, so you can make room and run the command again.

## Cautions and limits

Some losses can't be seen in the records themselves, so compare the counts and the totals with the
old system's.
- A file that was copied in part, and cut between records, looks whole and gets totals. So does a
  stream that's cut there, or standard input that something else has already read from.
- If the layout lists the sign code 0, a real amount in an optional field can be read as unset, and
  left out of the totals. In EBCDIC, 404.04 with that code is hex 404040, which is three blanks.
- If a layout has no type field and every packed field is optional, a record that has been wiped to
  blanks or zero bytes passes as sound.

Take care of these too:
- Text isn't escaped for spreadsheets, which would take a cell such as `=A1` for a formula.
- A run that's stopped leaves hidden `.saving~` files in its folder, with the records so far.
  Running the same command again removes them.
- A run that's killed, or fails just as its finished files take their names, may leave the records
  and the rejects. Remove those before you run it again.
- The memory that `pack` needs grows with the number of types times the number of columns. A layout
  of 1,000 types, each with 50 amounts of its own, took 3.1 GB.

## Layouts

Start from [example/billing.layout](example/billing.layout). `#` begins a comment. The settings come
first, and none has a default. A list of sign codes can be left out if no picture needs it.

| Setting | Meaning |
|-|-|
| `length 32` | The bytes in every record, up to 65,535. Nothing comes between records. |
| `length variable` | Each record starts with its own length (RECFM=V). See below. |
| `encoding cp037` | Of the text: `ascii`, `latin1`, or EBCDIC `cp037`, `cp273`, `cp500` or `cp1140`. |
| `positive C F`, `negative D` | The sign codes that a picture with an `S` accepts. |
| `unsigned F` | The codes that a picture with no `S` accepts. |

Each `record NAME` is followed by its fields in order, which have to add up to the length.

| Field | Meaning |
|-|-|
| `amount NAME S9(7)V99` | Packed decimal, with control totals. `S` means signed, and `V` is the point. Up to 65,535 digits. |
| `number NAME 9(8)` | The same with no totals, for a date or an account number. |
| `amount NAME S9(7)V99 optional` | An `amount` or a `number` that may be left unset. See below. |
| `text NAME 12` | 12 bytes of text. |
| `hex NAME 4` | 4 bytes of anything else, kept as hex digits. |
| `filler 8` | 8 bytes that are left out. |
| `type text I`, `type hex 001C` | The type field, and the value that selects this record. If there are several records, each needs one, in the same bytes. |

### Fields that may be unset

An `amount` or `number` line may end with `optional`, in a group too. No other line may. The field
is unset if all its bytes are the encoding's blank (hex 20, or 40 in EBCDIC), or all are zero bytes,
even if 0 is a sign code. Its cell is then empty and it adds nothing to the totals, whose `records`
still counts its record. Anything else, such as a mix of the two, is checked like any packed field.
A group's count that's unset calls for no occurrences.

`pack` writes an empty cell in an optional field as blanks, whether it's quoted or not. So **zero
bytes come back as blanks.** A cell with a space isn't empty, and an empty cell in any other packed
field is `bad_digit`.

### Records of varying length

With `length variable`, each record starts with a prefix of four bytes: its length, counting those
four, in two bytes with the high one first, and then two zero bytes. The prefix isn't a field. Each
type's fields add up to its own size, from 1 to 65,531 bytes, with any group at its most.

    record invoice
      type    text      I
      number  lines     9
      repeat  lines     3
      text    code      1
      amount  charge    S9(3)V99

A record may have one line `repeat COUNT MOST` (OCCURS DEPENDING ON). The fields after it, at least
one and never the type field, are a group. It occurs as often as the field COUNT says, from zero to
MOST times. COUNT is an earlier `number` of that record with no `S` or `V`, and MOST is at least 1.

A prefix with a length under 4, or whose last two bytes aren't zero, is broken. The run then fails,
saves nothing, and gives the offset of the first. Block prefixes and spanned records aren't read.
After a reject, `unpack` goes on where its prefix says that it ends, so a damaged length can take
its neighbors into one reject.

## Results

**records.csv** has a line for each converted record, with its number in the input and its type.
Fields of one name share a column, and other types' columns are empty. Text loses its trailing
blanks. A byte with no printable character is written as `\x00`, and a backslash as `\\`.
Each occurrence has its own columns, such as `code.1,charge.1,code.2,charge.2`, up to MOST. Those
beyond the count are empty.

**records.dat** is what `pack` makes from such a file. It has the original bytes, except that each
sign is the first code of its list, and filler and unset fields are blank. To keep filler, declare
it as `hex`. If a first code of 0 would make an optional field's value look unset, as it would
zero's, that value takes the list's first other code.

**totals.csv** adds up the converted records, for each amount field of each type. A repeated amount
has one line for all its occurrences, whose `records` still counts records.

**rejects.csv** gives each reject's number from 1 (for `pack`, its line), its byte offset from 0,
and its first fault. The last column has the whole record in hex, or the whole line as escaped
ASCII. Offsets, lengths and hex include any prefix. `unpack` checks a record's type first, then its
count, its length, and its other fields in order. A fault in a group names its column, such as
`charge.2`.

| Reason | In `unpack` | In `pack` |
|-|-|-|
| `bad_digit` | A digit above 9, or more digits than the picture has | A cell that isn't a number, or isn't hex |
| `unknown_sign` | A code that the picture doesn't accept | A minus in an unsigned field |
| `unknown_type` | No record has that type code | No record has that name |
| `bad_count` | The count is above MOST | The same |
| `wrong_length` | The record is too short to hold its type or count, or isn't exactly as long as they call for | |
| `incomplete` | The file ends inside the record or its prefix | The last line has no line ending |
| `does_not_fit` | | A value that would have to be rounded or cut, or would look unset because 0 is its only sign code |
| `bad_character` | | A wrong escape, or a character that the encoding lacks |
| `bad_row` | | A stray quote, the wrong count of cells, or a value in another type's column or beyond the count |

## Speed

Digits are spread, checked and repacked with SIMD, which works on many bytes at once in a vector. On
four cores with AVX-512, ten million records of 200 bytes (2 GB) take about 1.2 seconds to unpack
and 1.5 to pack, including the wait for the disk, in under 6 MB of memory. With only AVX2 they take
about half as long again. [slow/load.sh](slow/load.sh) times that load.

It also times 2 GB of variable records, which take about 1.7 seconds to unpack and 1.4 to pack, in
under 10 MB, with more than twice as much CSV. Each occurrence takes a vector of its own, so a group
of just one short amount takes about three times as long as the same amounts in a fixed record.

`pack` is quickest on rows as `unpack` writes them. A row with an amount in another form, such as
`+5` or a quoted one, takes about three times the work, and so does one whose picture has more than
about 60 digits, or whose type has a name of more than about 50 letters.

An optional field takes a vector of its own too. With every amount optional and nearly a third of
them unset, those two loads take up to 1.7 times as long to unpack, and 1.4 times to pack. If such a
field's first sign code is 0, `pack` reads its type's rows the slower way.

The input is converted in batches. A batch is sized so that its rows or records come to about 2 MB
at most, and each core has up to four. Where that makes batches small, `pack` may go at down to a
quarter of the speed. Long fixed records pack about as quickly as variable ones: 500 MB of them,
kept as `hex`, take 0.6 seconds. They need under 20 MB of memory, with `filler` too.

## What's proved, and what's tested

In short, the compiler has proved these things, each about one stage of the work:
- The input is read without gaps, and each record of a batch is counted once, as converted or as
  rejected.
- Once `unpack` has found a record's type, it converts the record if it's sound, and never if it
  isn't.
- An amount of up to about 60 digits keeps its digits, sign and point when it's unpacked, and when
  it's packed by the quick way that `pack` has for rows as `unpack` writes them.
- Amounts are added up exactly, however large the totals get.
- No file of yours is replaced, and the totals are saved last.

The rest is only tested. That includes how the stages fit together, how the layout is read, text and
hex fields, wider amounts, which rows `pack` rejects, the reason that's given for a reject, and that
packing undoes unpacking.

### In detail

The proofs are about one stage at a time, and hold for every input to that stage. No claim covers a
whole run from file to file, so it's only tested that each stage is given the right records, and
just once. Reading the layout file is only tested too, including which blank an optional field gets.
The rules are numbered as in [NOTES.md](NOTES.md).

**1. Every record comes out once.** The input is read in batches. It's proved that:
- If the input doesn't change, each batch starts where the one before ended, and only the last can
  end inside a record or a line (`Source.read`).
- In a variable file, the first broken prefix is an error, and never passes for a record
  (`prefixes.find_whole`). `unpack` finds records up to 128 at a time, each as long as its prefix
  says, with no gaps between them (`Unpacker.find_records`).
- `unpack` writes one row or one reject for each record of a batch, in order and under that record's
  own number (`Unpacker.write_lines`).
- `pack` counts each line of a batch once, as converted or rejected. In a fixed layout it writes a
  record's worth of bytes for each that's converted (`Packer.convert`). Leaving out the rejects
  keeps the other records whole and in order (`close_gaps`, `add_prefixed`).
- Each batch's results are given out to be written once, in their turn (`State.hand_in`,
  `State.wrote`). What's added to a file goes to the disk in order (`Writer.add`).

These are only tested: where the first batch starts, that a reject's hex is its whole record, the
offset in the message about a broken prefix, that a row or a reject takes just one line, and that a
run fails if its input grows, shrinks or is overwritten.

**2. Only sound records are converted.** This is proved for `unpack` alone, once a record's type has
been found:
- It makes a row of a record, and adds it up, exactly when the record is sound
  (`Unpacker.draft_type`). That means that each packed field, in each occurrence too, has digits and
  a sign that the layout allows, or is optional and unset. A variable record also needs a count of
  at most MOST, and exactly the length that its type and count call for.
- A search of some fields for a fault finds their first wrong half byte, if they have one outside
  the unset fields (`Checker.first_fault`).
- Unless the layout lists the sign code 0, a field that would be sound without `optional` is never
  taken for unset (`Field.loses_no_value`).

These are only tested: finding a record's type, that a record for which no row was made is listed as
a reject, and a reject's offset, reason and field. For `pack`, it's only tested that it accepts the
sound rows and rejects the others, and that its records have the lengths that their counts call for.

**3. Amounts keep their digits, sign and point.** For amounts of up to about 60 digits, it's proved
that:
- `unpack` writes an amount's own digits, minus and point, and drops only leading zeros
  (`Strip.push_amount`, `Strip.copy_runs_of`).
- `pack`'s quick way of reading a row only takes an amount that's all digits, but for its minus and
  its point, and that fits. The field gets exactly those digits and that sign's code, and no byte
  outside the amounts changes (`Strip.pack`).

Wider amounts go a slower way. So does the whole of any row that `pack`'s quick way doesn't take,
such as one with `+5`, a quoted amount or an amount that doesn't fit. There it's only proved that
half bytes and digits are turned into each other correctly (`nibbles.spread`, `nibbles.repack`). The
sign, the point and the zeros are only tested. So **it's only tested that `pack` rejects an amount
that doesn't fit,** and never rounds or cuts it.

These are only tested too: which cell of a row belongs to which field and occurrence, and where it
starts and ends; that other cells and rows leave an amount alone; that an optional field's cell is
empty just when it's unset; that `pack` writes blanks for it; and that no value is packed so that it
looks unset.

**4. Totals are exact.** It's proved that:
- Each amount field has a total for each sign, which starts at zero (`Adder.new`, `Adder.zero`).
- Adding records makes a total grow by exactly their amounts of that sign, at any width. An unset
  field adds nothing, and a repeated one adds each occurrence up to its count once (`Adder.add`).
- Two cores' sums are merged exactly (`Totals.merge`), and a total's three figures are printed with
  all their digits (`Amount.figures`).

These are only tested: that `pack` adds up just the records that it converts, that no record or
core's sums are counted twice or left out, and that each line of totals.csv has its own field's
name, count and sums.

**5. Packing undoes unpacking.** This is only tested, and so are text and hex fields.

**6. No file is replaced, and an unfinished run never looks finished.** It's proved that:
- Every file is saved in a way that fails if its name is taken, even by a file that appears during
  the run, and no other file of yours is changed (the claims in src/main.stet).
- A run opens FOLDER for saving just once (`job.run`), and never saves a file by its path (the
  claims in src/main.stet).
- Nothing more is written once any file has begun to take its name. The totals take theirs only
  after the records and the rejects are on the disk under theirs, and a run that succeeds has saved
  them (`job.run`).

These are only tested: that all three files are whole and on the disk before the first gets its
name, that a run which fails sooner leaves none, and that they end up side by side, or nowhere if
the folder is removed. On a disk with neither hard links nor a rename that refuses to replace, a
name is checked just before it's taken, and not in one step.

**The tests** compare both commands with plain versions, on damaged records and edited rows. Their
generated layouts are fixed or variable, with groups whose columns the types share in any order.
They have every encoding, any sign codes, optional fields or none, up to 40 types, and a type field
of up to 20 bytes anywhere in the record, or none. They also compare `pack`'s two ways of reading a
row with each other, and the built program with Python's integers and code pages. And they simulate
failing and full disks, power cuts, cores that overtake each other, two runs at once, and a folder
that's moved or an input that's cut at each step of a run. No file from a real mainframe has
been tried.

**These are checked at run time:** that a type's fields don't overlap, that a row fits the room made
for it, that every batch that was read has been written, and each index or sum that isn't proved
safe. A check that failed would stop the run rather than give a wrong amount.
