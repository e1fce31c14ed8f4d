import csv
import ./generated { any_layout, any_records, any_rows, batch_of, edited, parsed }
import ./samples {
  billing, from_hex, invoice, invoice_row, layout_of, payment, payment_row, pack_batch,
  unpack_batch, variable_ascii,
}
import ./unpack { Unpacker }

fn packed(text: [u8]) -> Outcome {
  pack_batch(Packer(billing()), Batch { start: Position { number: 2, offset: 45 }, bytes: text })
}

test "rows are packed in order, whatever their numbers say" {
  outcome = packed("7,{invoice_row}\n,{payment_row}\r\n")
  expect outcome.records == from_hex(invoice + payment)
  expect (outcome.converted, outcome.rejected) == (2, 0)
}

test "any cell may be quoted, and zeros may come and go" {
  row = `"1","invoice","ACME","019991231","1234.5","+246.900","80",""`
  expect packed("{row}\n").records == from_hex(invoice)
}

table Damage  | sound: Str | damaged: Str    | reason: Str     | field: Str {
  letter      | "1234.50"  | "12O4.50"       | "bad_digit"     | "net"
  exponent    | "246.90"   | "2E2"           | "bad_digit"     | "tax"
  missing     | "246.90"   | ""              | "bad_digit"     | "tax"
  two_faults  | "0,246.90" | "x,246.901"     | "bad_digit"     | "net"
  too_large   | "246.90"   | "100000"        | "does_not_fit"  | "tax"
  too_precise | "246.90"   | "246.901"       | "does_not_fit"  | "tax"
  negative    | "19991231" | "-1"            | "unknown_sign"  | "date"
  long_text   | "ACME"     | "ACME HOLDINGS" | "does_not_fit"  | "customer"
  character   | "ACME"     | "A\\"           | "bad_character" | "customer"
  short_hex   | ",80"      | ",8"            | "bad_digit"     | "flags"
  wrong_hex   | ",80"      | ",8G"           | "bad_digit"     | "flags"
  name        | "invoice"  | "refund"        | "unknown_type"  | ""
  stray_value | ",80,"     | ",80,5.00"      | "bad_row"       | "paid"
  extra_cell  | "1234"     | "1,234"         | "bad_row"       | ""
  open_quote  | "ACME"     | "\"ACME"        | "bad_row"       | ""
}

test "a damaged row is set aside whole, and leaves no trace in the next" {
  damage = each(Damage.all)
  line = "1,{invoice_row.replace(damage.sound, damage.damaged)}"
  outcome = packed("{line}\n2,{payment_row}\n")
  expect outcome == Outcome { ..packed("2,{payment_row}\n"), rejects: outcome.rejects, rejected: 1 }

  [reject] = csv.rows(outcome.rejects, ',') else panic("one row is rejected")
  expect reject[..4] == ["2", "45", damage.reason, damage.field]
  expect reject[5] == line.replace(`\`, `\\`)
}

test "a blank line, a line that isn't UTF-8 and a last line with no ending are all listed" {
  expect packed(concat(["\n", [0xff], " \n1,payment,,1,,,,12.3"])).rejects.lines() == [
    "2,45,bad_row,,it has 1 cell and not 8,",
    `3,46,bad_row,,it has 1 cell and not 8,\xFF `,
    `4,49,incomplete,,the line has no ending,"1,payment,,1,,,,12.3"`,
  ]
}

// Reads every row cell by cell.
fn Packer.without_plans(self) -> Packer { Packer { ..self, plans: List.filled(@plans.size, none) } }

test "the plans change nothing, however the rows are edited" (edits: u8) {
  model = any_layout()
  layout = parsed(model)
  text = edited(any_rows(model, layout), edits, "009.-+,,,\"\\ /:\r\né")

  packer = Packer(layout)
  expect pack_batch(packer, batch_of(text)) == pack_batch(packer.without_plans(), batch_of(text))
}

test "the plans change nothing, whatever one character of a row becomes" {
  expect_same_after_each_change(Packer(billing()), "1,{each(invoice_row, payment_row)}")
}

fn expect_same_after_each_change(packer: Packer, row: Str) {
  change = each("", ",", ",,", "-", ".", "0", "3", "\"", "\r")
  var text = List<u8>()
  for at in 0..row.size {
    for rest in [at, at + 1] { text.extend("{row[..at]}{change}{row[rest..]}\n") }
  }

  expect pack_batch(packer, batch_of(text)) == pack_batch(packer.without_plans(), batch_of(text))
}

test "the plans take every row that unpack writes" (count: u8) {
  model = any_layout()
  layout = parsed(model)
  packer = Packer(layout)
  if packer.plans.any(plan => plan is none) { return }
  var text = unpack_batch(Unpacker(layout), batch_of(any_records(model, count % 12))).records
  size = text.size
  text.grow_by(slack, 0)

  var bundle = Bundle { members_by_type: List.filled(layout.types.size, Members()) }
  var out = List.filled(12 * layout.length + slack, u8(0))
  bundle.lines.find(text, 0, size, bundle_size)
  bundle.lines.end_with_commas(edit text)
  packer.sort_by_type(edit bundle, text)

  // A type's name is only looked for in its line's first vector.
  left = if model.types[0].name.size < vector_size { 0 } else { count % 12 }
  expect packer.pack_usual_rows(edit bundle, text, edit out).all().size == left
}

test "rejects anywhere in a bundle leave no gaps" {
  rejects = [0, 5, 6, 7, bundle_size - 1, bundle_size, 2 * bundle_size]
  var text = "", sound = ""
  for index in 0..=2 * bundle_size {
    text.add(if rejects.has(index) { "1,payment\n" } else { "1,payment,,{index},,,,0.00\n" })
    if not rejects.has(index) { sound.add("1,payment,,{index},,,,0.00\n") }
  }

  outcome = packed(text)
  expect outcome.records == packed(sound).records
  expect outcome.rejects.lines().map(line => "{line.cut(',').0}") == rejects.map(i => "{i + 2}")
}

test "the plans change nothing, whatever one character of a row with occurrences becomes" {
  group = "text code 2;amount charge S9V9;hex flag 1"
  first = "record a;type text A;text name 4;number n 9;repeat n 3;{group}"
  second = "record b;type text B;text name 4;number m 99;repeat m 4;{group}"
  packer = Packer(layout_of("{variable_ascii};{first};{second}"))

  // The second type's count comes after most of its occurrences.
  row = each(`1,a,"L,J",2,A,-1.5,1F,,0.0,00,,,,,,,`, `1,b,"L,J",,"A,",-1.5,1F,,,,,,,1,,,`)
  expect pack_batch(packer, batch_of("{row}\n")).converted == 1
  expect_same_after_each_change(packer, row)
}

table Lookalike | signs: Str                | picture: Str | cell: Str | hex: Str {
  zero          | "positive 0 C;negative D" | "S9(3)V99"   | "0.00"    | "00000C"
  blanks        | "positive 0 C;negative D" | "S9(3)V99"   | "404.04"  | "40404C"
  minus_zero    | "positive C;negative 0 B" | "S9(3)V99"   | "-0.00"   | "00000B"
  unsigned      | "unsigned 0 0 F"          | "9(5)"       | "40404"   | "40404F"
  other_digits  | "positive 0 C;negative D" | "S9(3)V99"   | "202.02"  | "202020"
  other_sign    | "positive 0 C;negative D" | "S9(3)V99"   | "-404.04" | "40404D"
}

fn optional_layout(signs: Str, picture: Str) -> Layout {
  fields = "amount x {picture} optional;text name 1"
  layout_of("length 4;encoding cp037;{signs};record r;{fields}")
}

test "a value never takes a sign code with which it would be read as unset" {
  value = each(Lookalike.all)
  layout = optional_layout(value.signs, value.picture)
  input = from_hex("{value.hex}C1 404040C1")
  readable = unpack_batch(Unpacker(layout), batch_of(input))
  expect readable.records == "1,r,{value.cell},A\n2,r,,A\n".bytes
  expect pack_batch(Packer(layout), batch_of(readable.records))
    == Outcome { ..readable, records: input }
}

test "a value doesn't fit if it would be read as unset with its only sign code" {
  packer = Packer(optional_layout("unsigned 0", "9(5)"))
  outcome = pack_batch(packer, batch_of("1,r,0,A\n2,r,40404,too long\n3,r,4040A,A\n4,r,1,A\n"))
  expect outcome.records == from_hex("000010C1")
  expect csv.rows(outcome.rejects, ',').map(row => "{row[2]} {row[3]}")
    == ["does_not_fit x", "does_not_fit x", "bad_digit x"]
}

test "the plans change nothing, whatever one character of a row with unset fields becomes" {
  once = "amount fee S9 optional;amount net S9;number due 9 optional;number n 9 optional"
  group = "amount tax S9V9 optional;amount tip 9 optional"
  packer = Packer(layout_of("{variable_ascii};record a;{once};repeat n 2;{group}"))

  row = each("1,a,,5,,2,,3,-1.5,", "1,a,-4,5,7,,,,,", "1,a,,0,,1,,,,")
  expect pack_batch(packer, batch_of("{row}\n")).converted == 1
  expect_same_after_each_change(packer, row)
}
