import ./generated { batch_of }
import ./samples {
  billing, from_hex, invoice, invoice_row, layout_of, payment, payment_row, unpack_batch,
}

fn unpacked(hex: Str, start: Position = Position { number: 1, offset: 0 }) -> Outcome {
  unpack_batch(Unpacker(billing()), Batch { start, bytes: from_hex(hex) })
}

test "the type field selects each record's layout" {
  outcome = unpacked(invoice + payment)
  expect outcome.records.utf8_lossy() == "1,{invoice_row}\n2,{payment_row}\n"
  expect (outcome.converted, outcome.rejected) == (2, 0)
}

table Damage | sound: Str    | damaged: Str | why: Str {
  digit      | "000123450C"  | "0001A3450C" | "bad_digit,net,A in the high half of the byte at offset 20"
  blanks     | "0024690C"    | "40404040"   | "unknown_sign,tax,0 in the low half of the byte at offset 26"
  padding    | "019991231F"  | "119991231F" | "bad_digit,date,1 in the high half of the byte at offset 13"
  sign       | "0024690C"    | "0024690B"   | "unknown_sign,tax,B in the low half of the byte at offset 26"
  unsigned   | "1231F"       | "1231D"      | "unknown_sign,date,D in the low half of the byte at offset 17"
  code       | "C9"          | "E7"         | "unknown_type,,the type field holds E7 in hex"
  cut        | "80 40404040" | "80"         | "incomplete,,only 28 of 32 bytes"
}

test "a damaged record is set aside whole, and adds nothing to the totals" {
  damage = each(Damage.all)
  raw = invoice.replace(damage.sound, damage.damaged).replace(" ", "")
  expect unpacked(raw)
    == Outcome { rejects: "1,0,{damage.why},{raw}\n", rejected: 1, totals: Adder(billing()).zero() }
}

test "positions carry on from the batch's start, past a reject" {
  outcome = unpacked(invoice + "00".repeat(32) + payment, Position { number: 998, offset: 31_904 })
  expect outcome.records.utf8_lossy() == "998,{invoice_row}\n1000,{payment_row}\n"
  expect outcome.rejects.starts_with("999,31936,unknown_type,")
}

test "a blank count is unset, even where it could be a digit and the sign code 0" {
  settings = "length variable;encoding cp037;unsigned 0;record r"
  layout = layout_of("{settings};number n 9 optional;repeat n 4;text code 1")
  bytes = from_hex("00050000 40 00090000 40 C1C2C3C4")
  outcome = unpack_batch(Unpacker(layout), batch_of(bytes))
  expect outcome.records == "1,r,,,,,\n".bytes
  expect outcome.rejects.starts_with("2,5,wrong_length,,it has 9 bytes and not 5,")
}
