import csv
import ./samples { billing, from_hex, invoice, invoice_row, payment, payment_row }

fn packed(text: [u8]) -> Outcome {
  Packer(billing()).convert(Batch { start: Position { number: 2, offset: 45 }, bytes: text })
}

test "rows are packed in order, whatever their numbers say" {
  outcome = packed("7,{invoice_row}\n,{payment_row}\r\n")
  expect outcome.records == from_hex(invoice + payment)
  expect (outcome.converted, outcome.rejected) == (2, 0)
}

test "any cell may be quoted, and zeros may come and go" {
  row = `"1","invoice","ACME","019991231","1234.5","+246.900","80",""`
  expect packed("{row}\n").records == from_hex(invoice)
}

table Damage  | sound: Str | damaged: Str    | reason: Str     | field: Str {
  letter      | "1234.50"  | "12O4.50"       | "bad_digit"     | "net"
  exponent    | "246.90"   | "2E2"           | "bad_digit"     | "tax"
  missing     | "246.90"   | ""              | "bad_digit"     | "tax"
  two_faults  | "0,246.90" | "x,246.901"     | "bad_digit"     | "net"
  too_large   | "246.90"   | "100000"        | "does_not_fit"  | "tax"
  too_precise | "246.90"   | "246.901"       | "does_not_fit"  | "tax"
  negative    | "19991231" | "-1"            | "unknown_sign"  | "date"
  long_text   | "ACME"     | "ACME HOLDINGS" | "does_not_fit"  | "customer"
  character   | "ACME"     | "A\\"           | "bad_character" | "customer"
  short_hex   | ",80"      | ",8"            | "bad_digit"     | "flags"
  wrong_hex   | ",80"      | ",8G"           | "bad_digit"     | "flags"
  name        | "invoice"  | "refund"        | "unknown_type"  | ""
  stray_value | ",80,"     | ",80,5.00"      | "bad_row"       | "paid"
  extra_cell  | "1234"     | "1,234"         | "bad_row"       | ""
  open_quote  | "ACME"     | "\"ACME"        | "bad_row"       | ""
}

test "a damaged row is set aside whole, and leaves no trace in the next" {
  damage = each(Damage.all)
  line = "1,{invoice_row.replace(damage.sound, damage.damaged)}"
  outcome = packed("{line}\n2,{payment_row}\n")
  expect outcome == Outcome { ..packed("2,{payment_row}\n"), rejects: outcome.rejects, rejected: 1 }

  [reject] = csv.rows(outcome.rejects, ',') else panic("one row is rejected")
  expect reject[..4] == ["2", "45", damage.reason, damage.field]
  expect reject[5] == line.replace(`\`, `\\`)
}

test "a blank line, a line that isn't UTF-8 and a last line with no ending are all listed" {
  expect packed(concat(["\n", [0xff], " \n1,payment,,1,,,,12.3"])).rejects.lines() == [
    "2,45,bad_row,,it has 1 cell and not 8,",
    `3,46,bad_row,,it has 1 cell and not 8,\xFF `,
    `4,49,incomplete,,the line has no ending,"1,payment,,1,,,,12.3"`,
  ]
}
