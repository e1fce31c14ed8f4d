# Notes

## Rules that must always hold
1. Every record that I put in comes out exactly once, as converted or as rejected. Every byte of a
   variable file belongs to exactly one record, or else the run fails.
2. A record with a bad digit, an unknown sign, an unknown type or a bad count is never converted,
   and I'm told where it is and why. A converted record has exactly the length that its type and
   count call for. A sound record is never set aside, unless a damaged length before it takes it in.
   An unset optional field has no digits or sign to be wrong, so it never sets a record aside.
3. Every amount keeps its exact digits, sign and decimal point. Nothing is rounded or cut to fit.
4. Each control total is the exact sum of the converted records' amounts, however large it gets,
   with each occurrence once. A rejected record adds nothing to it, and nor does an unset field.
5. Packing what was unpacked gives me the same lengths, values and totals, but not always the same
   bytes.
6. A run never replaces or removes a file of mine, and a run that didn't finish never looks as if it
   had. Its totals are only ever saved beside the records that they add up, and after them.

## Other rules

### Layouts
- Names have only ASCII letters, digits, `-` and `_`. No field may be called `record` or `type`, or
  have the name of another field of its record, even if just one of the two is in a group.
- A group may have nothing but filler, and its MOST may be more than its count's picture can hold.
- A field is optional for its own type alone, even if other types share its column.

### Records
- A negative zero is written as `-0.00`, and is packed with a negative sign again. A total of zero
  has no sign.
- A packed field that isn't optional, and is all blanks or all zero bytes, ends in the sign code 0.
  So its record is rejected unless the layout lists that code. If it does, blanks are read as digits
  such as 40404.
- A broken prefix fails the run even if it's the input's last four bytes. Fewer than four are
  `incomplete`, whatever they hold.

### What `pack` reads
- It stops with exit code 2 unless the header has the layout's columns in the layout's order.
- Each later line is one record, so a blank line is a reject, and no cell can span lines. Records
  are written in the order of their lines, and the `record` column is ignored.
- It accepts CR LF, a byte-order mark, quotes around any cell, a `+`, and extra or missing zeros at
  either end of an amount. A point needs a digit on both sides.
- It reports a row's first fault in this order: the row's cells and its type, then the count, a
  value beyond the count, and the other fields. A count above MOST is `bad_count`, even if it's too
  wide for its picture as well. The `bad_row` for a value beyond the count names that value's
  column.
- Listing a huge rejected line can take 20 times its size in memory.

### Files and folders
- A FOLDER such as `out/.` means `out`. If it can't be used, the message names it.
- A second run into the same folder waits for the first, and then refuses to replace its files. It
  keeps to the folder that it waited for, even if that has moved meanwhile.
- If a file takes one of a run's three names while it's going, the run fails with exit code 2. It
  saves no totals, but may have saved its other files.
- If the disk fails in the very last step, once totals.csv has its name, the exit code is 2 although
  all three files are whole.
- A run that can't print its summary says so on standard error, and keeps its exit code.
- A run fails with exit code 2, and saves nothing, if its input file's size or modification time
  changes between its being opened and its last record being read. Whether it was cut or grew, the
  message is "it has changed since it was read". Standard input only counts as a file if it's opened
  just for reading, and nothing has read from it yet.
