import csv
import ./buffers { slack }

// The bytes around the field are there to be ignored.
fn CodePage.cell(self, field: [u8]) -> Text {
  var out = List.filled(max_cell_size(field.size) + slack, u8(0))
  size = @write_cell(edit out, 0, concat([",", field, ",".repeat(slack)]), 1, field.size)
  out[..size].utf8() else panic("a cell is UTF-8")
}

fn CodePage.field(self, cell: [u8], size: Size) -> List<u8> {
  var field = List.filled(size, u8(0))
  @read_cell(cell, edit field)
  field
}

test "text is decoded, and loses only its trailing blanks" {
  page = CodePage(:cp037)
  expect page.cell([0x40, 0xc1, 0x40, 0x82, 0xf3, 0x40, 0x40]) == " A b3"
  expect page.cell([0x40, 0x40]) == ""
}

test "text may end anywhere in a field of several vectors" {
  page = CodePage(:ascii)
  size = each(0, 1, 63, 64, 65, 128, 129, 130)
  for last in ["b", "\\"] {
    text = ("a".pad_end(129) + last).last_bytes(size)
    expect page.cell(text.pad_end(130)) == text.replace("\\", "\\\\")
  }
}

test "each code page has its own characters" {
  cells = Encoding.all.map(encoding => CodePage(encoding).cell([0x4a, 0x9f, 0xc0]))
  expect cells == [`J\x9F\xC0`, `J\x9FÀ`, `¢¤{`, "Ä¤ä", `[¤{`, `¢€{`]
}

test "commas and quotes are quoted, and controls and backslashes are escaped" {
  page = CodePage(:ascii)
  expect page.cell("a,b ") == `"a,b"`
  expect page.cell(`5" disk`) == `"5"" disk"`
  expect page.cell("a\n\\x41") == `a\x0A\\x41`
}

test "text that can't be stored as it is is refused" {
  page = CodePage(:cp037)
  expect page.field("Aé", 3) == [0xc1, 0x51, 0x40]
  expect page.field("ABCD", 3) fails :too_long
  expect page.field(each("€", "\t", `\`, `\n`, `\x4`, `\xG0`, `"`), 9) fails :bad_character
  expect page.field([0xc3], 9) fails :bad_character
}

fn expect_round_trip(page: CodePage, field: [u8]) {
  cell = page.cell(field)
  expect csv.rows("a,{cell}\n", ',').map(row => row.size) == [2]
  inside = if cell.starts_with(`"`) { cell.bytes[1..cell.size - 1] } else { cell.bytes }
  expect page.field(inside, field.size) == field
}

test "every byte of every code page comes back" {
  page = CodePage(each(Encoding.all))
  for byte in 0..256 { expect_round_trip(page, [u8(byte)]) }
}

test "any field is one cell, and comes back" (encoding: Encoding, field: List<u8>) {
  expect_round_trip(CodePage(encoding), field)
}
