# Notes

## Open questions about the spec
- **Where does a record end?** The spec doesn't say, and a record of unknown type has to be stepped
  over. So all of a file's records have one length, with nothing between them. Files whose records
  start with their own length (RECFM=V) aren't read.
- **What does "in either direction" ask for?** It's read as a second command, `pack`, which turns
  the readable records back into packed ones, with its own rejects and totals.
- **Must packing give back the very same bytes?** It gives back the same values. Where a sign has
  several codes it writes the first, and it writes filler as blanks.
- **What if the input is still being written?** Its later records would be neither converted nor
  rejected, so the run fails (see the last rule below). It doesn't wait for them or read on.
- **What if a stream ends early?** A pipe whose writer died looks like a whole input, and so does a
  file that shrinks while it's standard input, if something else had already read from it. The run
  saves totals for what it got. An option for the expected count of records would catch both.
- **Should Ctrl-C remove the unfinished files?** A run that's stopped by any signal leaves hidden
  `.saving~` files in its folder, with the records so far. Running the same command again removes
  them. It could catch the signals and remove them itself, except after `kill -9`.
- **May `pack` cut a huge line short in rejects.csv?** It lists each line whole, so it sets no limit
  on one, and holding it can take 20 times its size in memory. A limit would lose the rest of the line.
- **Should text be made safe for a spreadsheet?** It's written as it is, so `=A1` would be taken for
  a formula. Escaping it would change the text for every other reader.

## Rules that must always hold
1. Every record that I put in comes out exactly once, as converted or as rejected.
2. A record with a bad digit, an unknown sign or an unknown type is never converted, and I'm told
   where it is and why. A sound record is never set aside.
3. Every amount keeps its exact digits, sign and decimal point. Nothing is rounded or cut to fit.
4. Each control total is the exact sum of the converted records' amounts, however large it gets.
   A rejected record adds nothing to it.
5. Packing what was unpacked gives me the same records and the same totals.
6. A run never replaces a file of mine, and a run that didn't finish never looks as if it had.

## Other rules
- A negative zero is written as `-0.00`, and is packed with a negative sign again. A total of zero
  has no sign.
- A packed field that's all blanks or all zero bytes ends in the sign code 0, so its record is
  rejected unless the layout lists that code. If it does, blanks are read as digits such as 40404.
- An empty cell in `pack` is never taken for zero.
- Names have only ASCII letters, digits, `-` and `_`. No field may be called `record` or `type`.
- `pack` stops with exit code 2 unless the header has the layout's columns in the layout's order.
- `pack` writes records in the order of their lines, and ignores the `record` column.
- `pack` accepts CR LF, a byte-order mark, quotes around any cell, a `+`, and extra or missing zeros
  at either end of an amount. A point needs a digit on both sides.
- To `pack`, each line is one record. So a blank line is a reject, and no cell can span lines.
- A second run into the same folder waits for the first, and then refuses to replace its files.
- If a file takes one of a run's three names while it's going, the run fails with exit code 2. It
  saves no totals, but may have saved its other files.
- A run that can't print its summary says so on standard error, and keeps its exit code.
- A run fails with exit code 2, and saves nothing, if its input file's size or modification time
  changes between its being opened and its last record being read. Standard input only counts as a
  file if it's opened just for reading, and nothing has read from it yet.
