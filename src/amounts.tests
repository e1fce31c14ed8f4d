fn picture(text: Str) -> Picture {
  Picture.parse(text) else panic("the test's picture is valid")
}

test "pictures are read as in a copybook" {
  expect picture("S9(7)V99") == Picture { digits: 9, places: 2, is_signed: true }
  expect picture("99(3)9") == Picture { digits: 5, places: 0, is_signed: false }
  expect picture("sv9(4)") == Picture { digits: 4, places: 4, is_signed: true }
  expect ["9", "99", "999", "S9(31)"].map(text => picture(text).packed_size()) == [1, 2, 2, 16]
}

test "other pictures are refused" {
  text =
    each("", "S", "SS9", "9V9V9", "9(", "9(3", "9()", "9(0)", "9(-1)", "X(3)", "9(65535)9", "9P")
  expect Picture.parse(text) is none
}

// Other digits surround the field, as they do in a record.
fn Picture.cell(self, digits: Str, is_negative: Bool = false) -> Text {
  var out = List.filled(@max_cell_size() + buffers.slack, u8(0))
  spread = "77{digits}C" + "7".repeat(buffers.slack)
  size = @write_cell(edit out, 0, spread, 2 + digits.size, is_negative)
  out[..size].utf8_lossy()
}

fn Picture.signed_digits(self, cell: Str) -> Text {
  var spread = List.filled(Int(@digits) + buffers.slack, u8('0'))
  text = "7,{cell}," + "7.".repeat(buffers.slack)
  is_negative = @read_cell(text, 2, 2 + cell.size, edit spread, @digits)
  expect spread[@digits..].all(digit => digit == '0')
  "{if is_negative { "-" } else { "+" }}{spread[..@digits].utf8_lossy()}"
}

test "an amount is written with all its places, and no leading zeros" {
  expect picture("S9(5)V99").cell("0012340") == "123.40"
  expect picture("S9(5)V99").cell("0000005", is_negative: true) == "-0.05"
  expect picture("S9(5)V99").cell("0000000", is_negative: true) == "-0.00"
  expect picture("999").cell("000") == "0"
  expect picture("V999").cell("012") == "0.012"
}

test "an amount is lined up on its point" {
  money = picture("S999V99")
  expect money.signed_digits(each("12.3", "+12.30", "000012.3000")) == "+01230"
  expect money.signed_digits("-999") == "-99900"
  expect picture("V99").signed_digits("0.5") == "+50"
  expect picture("99").signed_digits("5.0") == "+05"
}

test "an amount is never rounded or cut to fit" {
  money = picture("S999V99")
  expect money.signed_digits("1000") fails :too_large
  expect money.signed_digits("1.001") fails :too_precise
  expect picture("999").signed_digits(each("-1", "-0")) fails :negative
  expect money.signed_digits(
    each("", "-", ".", "1.", ".5", "unknown", "1.00.0")
  ) fails :not_a_number
}

type Digit = u8 where it <= 9

test "any amount comes back" (zeros: u8, rest: List<Digit>, places: u8, is_negative: Bool) {
  digits = "0".repeat(zeros % 40) + rest.map(digit => "{digit}").join("")
  if digits.is_empty() { return }
  field = Picture {
    digits: u16(digits.size),
    places: u16(places % (digits.size + 1)),
    is_signed: true,
  }

  expect field.signed_digits(field.cell(digits, is_negative))
    == "{if is_negative { "-" } else { "+" }}{digits}"
}
