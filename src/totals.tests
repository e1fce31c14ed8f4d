import codec
import ./buffers
import ./samples { layout_of, variable_ascii }

// Totals one field, with each bundle in a batch of its own, and returns the figures of its row.
fn total(picture: Str, records: [Text]) -> Text {
  length = records[0].size / 2
  start = "length {length};encoding ascii;positive C F;negative D B"
  adder = Adder(layout_of("{start};record a;amount n {picture}"))
  var totals = adder.zero()
  for bundle in records.chunks(each(1, bundle_size)) {
    bytes = codec.from_hex(bundle.join("") + "99".repeat(buffers.slack)) else panic("hex")
    var batch = adder.zero(), members = Members()
    for position in 0..bundle.size { members.add(u8(position)) }
    starts = List.filled_by(bundle.size, position => Size(position * length))
    adder.add(edit batch, 0, Records { bytes, starts }, members)
    totals.merge(batch)
  }

  adder.report(totals).lines()[1].trim_prefix("a,n,")
}

test "each sign has its own total" {
  expect total("S9V99", ["010C", "020F", "001D", "100B"]) == "4,0.30,-1.01,-0.71"
  expect total("SV999", ["001C", "001D"]) == "2,0.001,-0.001,0.000"
  expect total("S9", ["0D"]) == "1,0,0,0"
}

test "every digit of a wide amount has its own weight" {
  digits = "123456789012345678909876543210987654321".repeat(7)
  count = each(1, 15, 17, 31, 33, 39, 127, 129, 273)
  expect total("S9({count})", ["{digits[..count]}C"]) == "1,{digits[..count]},0,{digits[..count]}"
}

test "a total may outgrow its field, and any machine word" {
  sum = "9".repeat(63) + "0.00"
  expect total("S9(61)V99", List.filled(1000, "9".repeat(63) + "D")) == "1000,0.00,-{sum},-{sum}"
}

test "a repeated amount has one total, of just the occurrences that each count calls for" {
  fields = "amount fee S9;number n 999;repeat n 300;amount x S9V99"
  adder = Adder(layout_of("{variable_ascii};record a;{fields}"))

  // Each record is followed by an occurrence that isn't its own.
  var bytes = List<u8>(), starts = List<Size>(), members = Members(), totals = adder.zero()
  for position, count in [2, 0, 300, bundle_size] {
    members.add(u8(position))
    starts.push(bytes.size)
    occurrences = List.filled_by(count + 1, index => if index == 1 { "500D" } else { "001C" })
    bytes.append(
      codec.from_hex("000000001C{count.zero_pad(3)}F{occurrences.join("")}") else panic("hex")
    )
  }

  bytes.grow_by(buffers.slack, 0x99)
  var batch = adder.zero()
  adder.add(edit batch, 0, Records { bytes, starts }, members)
  totals.merge(batch)
  expect adder.report(totals).lines()[1..] == ["a,fee,4,4,0,4", "a,x,4,4.27,-15.00,-10.73"]
}

test "an unset amount adds nothing, but its record counts" {
  expect total("S9V99 optional", ["2020", "010C", "0000", "202D", "2020"]) == "5,0.10,-2.02,-1.92"

  // Only the whole of a wide amount can be unset.
  (blanks, digits) = ("20".repeat(100), "20".repeat(99) + "2")
  expect total("S9(199) optional", [blanks, digits + "C", blanks]) == "3,{digits},0,{digits}"
}
