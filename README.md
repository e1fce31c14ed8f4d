# packdec

Converts files of packed decimal (COMP-3) records to CSV, and back. It sets aside each record that
it can't trust, and writes exact control totals. Digits are spread, checked and repacked with SIMD,
and never pass through floating point.

    packdec unpack LAYOUT INPUT FOLDER    writes records.csv, rejects.csv and totals.csv
    packdec pack   LAYOUT INPUT FOLDER    writes records.dat, rejects.csv and totals.csv

INPUT may be `-` for standard input. FOLDER is made if it's missing, and mustn't have those files
yet. totals.csv is saved last, so a folder without it is from a run that didn't finish. The exit
code is 0 if every record was converted, 1 if some were rejected, and 2 if the run failed.

## Try it

    $ stet build -o tmp/packdec
    $ tmp/packdec unpack example/billing.layout example/billing.dat tmp/readable
    3 converted, 3 rejected
    $ cat tmp/readable/records.csv
    record,type,customer,date,net,tax,flags,paid
    1,invoice,ACME,19991231,1234.50,246.90,80,
    2,invoice,MÜLLER,20000103,-19.99,-4.00,00,
    4,payment,"LEE, J",20000105,,,,500.00
    $ cut -d, -f1-5 tmp/readable/rejects.csv
    record,offset,reason,field,detail
    3,64,bad_digit,net,A in the high half of the byte at offset 84
    5,128,unknown_sign,paid,7 in the low half of the byte at offset 151
    6,160,unknown_type,,the type field holds E7 in hex
    $ cat tmp/readable/totals.csv
    type,field,records,positive,negative,net
    invoice,net,2,1234.50,-19.99,1214.51
    invoice,tax,2,246.90,-4.00,242.90
    payment,paid,1,500.00,0.00,500.00
    $ tmp/packdec pack example/billing.layout tmp/readable/records.csv tmp/packed
    3 converted, 0 rejected

## Speed

On four cores with AVX-512, ten million records of 200 bytes (2 GB) take about 1.2 seconds to unpack
and 1.5 to pack, including the wait for the disk, in under 6 MB of memory. With only AVX2 they take
about half as long again. [slow/load.sh](slow/load.sh) times that load.

`pack` is quickest on rows as `unpack` writes them. A row with an amount in another form, such as
`+5` or a quoted one, takes about three times the work, and so does one whose picture has more than
about 60 digits, or whose type has a name of more than about 50 letters.

## Layouts

Start from [example/billing.layout](example/billing.layout). `#` begins a comment. The settings come
first, and none has a default. A list of sign codes can be left out if no picture needs it.

| Setting | Meaning |
|-|-|
| `length 32` | The bytes in every record, up to 65,535. Nothing comes between records. |
| `encoding cp037` | Of the text: `ascii`, `latin1`, or EBCDIC `cp037`, `cp273`, `cp500` or `cp1140`. |
| `positive C F`, `negative D` | The sign codes that a picture with an `S` accepts. |
| `unsigned F` | The codes that a picture with no `S` accepts. |

Each `record NAME` is followed by its fields in order, which have to add up to the length.

| Field | Meaning |
|-|-|
| `amount NAME S9(7)V99` | Packed decimal, with control totals. `S` means signed, and `V` is the point. Up to 65,535 digits. |
| `number NAME 9(8)` | The same with no totals, for a date or an account number. |
| `text NAME 12` | 12 bytes of text. |
| `hex NAME 4` | 4 bytes of anything else, kept as hex digits. |
| `filler 8` | 8 bytes that are left out. |
| `type text I`, `type hex 001C` | The type field, and the value that selects this record. If there are several records, each needs one, in the same bytes. |

## Results

**records.csv** has a line for each converted record, with its number in the input and its type.
Fields of one name share a column, and other types' columns are empty. Text loses its trailing
blanks. A byte with no printable character is written as `\x00`, and a backslash as `\\`.

**records.dat** is what `pack` makes from such a file. It has the original bytes, except that each
sign is the first code of its list, and filler is blank. To keep filler, declare it as `hex`.

**totals.csv** adds up the converted records, for each amount field of each type.

**rejects.csv** gives each reject's number from 1 (for `pack`, its line), its byte offset from 0, and
its first fault. The last column has the whole record in hex, or the whole line as escaped ASCII.

| Reason | In `unpack` | In `pack` |
|-|-|-|
| `bad_digit` | A digit above 9, or more digits than the picture has | A cell that isn't a number, or isn't hex |
| `unknown_sign` | A code that the picture doesn't accept | A minus in an unsigned field |
| `unknown_type` | No record has that type code | No record has that name |
| `incomplete` | The file ends inside the record | The last line has no line ending |
| `does_not_fit` | | A value that would have to be rounded or cut |
| `bad_character` | | A wrong escape, or a character that the encoding lacks |
| `bad_row` | | A stray quote, the wrong count of cells, or a value in another type's column |

## What's proved, and what's tested

Proved, for every input:
- In each batch that `unpack` converts, the counts of converted and rejected records add up to the
  number of records. That each also gets its line in a file is only tested.
- Each byte of two packed digits is turned into its exact value for the totals. Finding the bytes
  and their signs, adding them up and printing the sums are only tested.
- totals.csv is saved only after the records and the rejects have been synced and given their
  names. That they're whole by then is only tested.
- In a reject's hex, and in an amount of more than about 60 digits, spreading gives each half byte's
  own digit. Other amounts are spread by vector code that's only tested.
- In a row that `pack` reads cell by cell, repacking accepts its characters exactly when they're all
  digits. The bytes that it makes are only tested, and so is the check of rows in the usual form.

All the rest is tested, including which records are rejected, the readable amounts and the round
trip. The tests compare both commands with a plain version on generated layouts and damaged records,
`pack`'s two ways of reading a row with each other, and the built program with Python's integers and
code pages. They also simulate failing disks, power cuts, cores that overtake each other and two
runs at once. No file from a real mainframe has been tried. An index or a sum that isn't proved safe
is checked at run time, and would stop the run rather than give a wrong amount.
