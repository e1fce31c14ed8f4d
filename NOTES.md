# Notes

## Open questions about the spec
- **Where does a record end?** The spec doesn't say, and a record of unknown type has to be stepped
  over. So all of a file's records have one length, with nothing between them. Files whose records
  start with their own length (RECFM=V) aren't read.
- **What does "in either direction" ask for?** It's read as a second command, `pack`, which turns
  the readable records back into packed ones, with its own rejects and totals.
- **Must packing give back the very same bytes?** It gives back the same values. Where a sign has
  several codes it writes the first, and it writes filler as blanks.
- **What if the input is still being written?** Its later records would be neither converted nor
  rejected, so the run fails (see the last rule below). It doesn't wait for them or read on.

## Rules that must always hold
1. Every record that I put in comes out exactly once, as converted or as rejected.
2. A record with a bad digit, an unknown sign or an unknown type is never converted, and I'm told
   where it is and why. A sound record is never set aside.
3. Every amount keeps its exact digits, sign and decimal point. Nothing is rounded or cut to fit.
4. Each control total is the exact sum of the converted records' amounts, however large it gets.
   A rejected record adds nothing to it.
5. Packing what was unpacked gives me the same records and the same totals.
6. A run never replaces a file of mine, and a run that didn't finish never looks as if it had.

## Other rules
- A negative zero is written as `-0.00`, and is packed with a negative sign again. A total of zero
  has no sign.
- A packed field that's all blanks or all zero bytes has no known sign, so its record is rejected.
  It's never taken for zero, and nor is an empty cell in `pack`.
- Text is written as it is, even if a spreadsheet would take it for a formula.
- Names have only ASCII letters, digits, `-` and `_`. No field may be called `record` or `type`.
- `pack` stops with exit code 2 unless the header has the layout's columns in the layout's order.
- `pack` writes records in the order of their lines, and ignores the `record` column.
- `pack` accepts CR LF, a byte-order mark, quotes around any cell, a `+`, and extra or missing zeros
  at either end of an amount. A point needs a digit on both sides.
- To `pack`, each line is one record. So a blank line is a reject, and no cell can span lines.
- `pack` sets no limit on a line. It holds each one whole, which can take 20 times its size in memory.
- A second run into the same folder waits for the first, and then refuses to replace its files.
- A run fails with exit code 2, and saves nothing, if its input file's size or modification time
  changes between its being opened and its last record being read.
