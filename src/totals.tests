import codec
import ./buffers
import ./layout_file

// Totals one field, with each record in a batch of its own, and returns the figures of its row.
fn total(picture: Str, records: [Text]) -> Text {
  start = "length {records[0].size / 2}\nencoding ascii\npositive C F\nnegative D B"
  adder = Adder(layout_file.parse("{start}\nrecord a\namount n {picture}"))
  var totals = adder.zero()
  for record in records {
    var batch = adder.zero()
    adder.add(edit batch, 0, codec.from_hex(record + "99".repeat(buffers.slack)) else panic("hex"))
    totals.merge(batch)
  }

  adder.report(totals).lines()[1].trim_prefix("a,n,")
}

test "each sign has its own total" {
  expect total("S9V99", ["010C", "020F", "001D", "100B"]) == "4,0.30,-1.01,-0.71"
  expect total("SV999", ["001C", "001D"]) == "2,0.001,-0.001,0.000"
  expect total("S9", ["0D"]) == "1,0,0,0"
}

test "every digit of a wide amount has its own weight" {
  digits = "123456789012345678909876543210987654321"
  count = each(1, 15, 17, 31, 33, 39)
  expect total("S9({count})", ["{digits[..count]}C"]) == "1,{digits[..count]},0,{digits[..count]}"
}

test "a total may outgrow its field, and any machine word" {
  sum = "9".repeat(63) + "0.00"
  expect total("S9(61)V99", List.filled(1000, "9".repeat(63) + "D")) == "1000,0.00,-{sum},-{sum}"
}
