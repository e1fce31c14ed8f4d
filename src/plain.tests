// Slow, plain versions of both commands, written from README.md and NOTES.md. They call none of the
// program's code.
import big { Integer }
import codec
import csv

pub data PlainField { name: Text, shape: Shape }
pub type Shape = text(Int) | hex(Int) | filler(Int) | code(Int) | packed(Digits)

pub data Digits {
  whole: Int,
  places: Int,
  is_signed: Bool,
  is_totaled: Bool,
  is_optional: Bool = false,
}

// `fields` are those before any group.
pub data PlainType { name: Text, code: List<u8>, fields: List<PlainField>, group: Group? = none }
pub data Group { count: Text, most: Int, fields: List<PlainField> }

pub fn PlainType.most(self) -> Int { @group?.most else 0 }

// The fields of a record that has this count, under their columns' names.
pub fn PlainType.fields_with(self, count: Int) -> List<PlainField> {
  group = @group else return @fields
  var fields = copy @fields
  for number in 1..=count {
    for field in group.fields {
      fields.push(PlainField { ..field, name: "{field.name}.{number}" })
    }
  }

  fields
}

// The count's field, its digits and its position.
fn PlainType.find_count(self) -> (Text, Digits, Int)? {
  group = try @group
  index = @fields.find_where(field => field.name == group.count) else panic("a count is a field")
  :packed(digits) = @fields[index].shape else panic("a count is a number")
  (group.count, digits, size_of(@fields[..index]))
}

// Sign codes, as hex digits.
pub data Signs { positive: Text, negative: Text, unsigned: Text }

// `length` is none if it's variable. `type_at` doesn't count a prefix.
pub data PlainLayout {
  length: Int?,
  encoding: Text,
  signs: Signs,
  type_at: Int,
  types: List<PlainType>,
}

// The rows of each file, without headers. A reject has its number, offset, reason and field.
pub data Results { rows: List<List<Text>>, rejects: List<List<Text>>, totals: List<List<Text>> }

const code_pages: Str = embed "../test/code_pages.txt"
pub const unprintable = '\u{fffd}'

// The character of each byte.
pub fn characters_of(encoding: Str) -> List<Char> {
  code_pages.lines().filter_map(line => line.strip_prefix("{encoding} "))[0].char_list()
}

pub fn byte_of(page: [Char], character: Char) -> u8? {
  if character == unprintable { none } else { u8(try page.find(character)) }
}

pub fn blank_of(page: [Char]) -> u8 { byte_of(page, ' ') else panic("every encoding has a blank") }

pub fn Shape.size(self) -> Int {
  match self {
    :text(size) | :hex(size) | :filler(size) | :code(size) => size
    :packed(digits) => (digits.whole + digits.places + 1).ceil_div(2)
  }
}

data Untrusted { reason: Text, field: Text = "" }

fn PlainLayout.columns(self) -> List<Text> {
  var columns: List<Text> = ["record", "type"]
  for field in @types.flat_map(kind => kind.fields_with(kind.most())) {
    if field.shape is not :filler(_) | :code(_) { columns.push_unique(field.name) }
  }

  columns
}

// Each record with any prefix. The last may be cut short, but no prefix is broken.
pub fn PlainLayout.split(self, input: [u8]) -> List<List<u8>> {
  var records = List<List<u8>>(), rest = input
  while not rest.is_empty() {
    record = rest.first_items(@length_of(rest))
    records.push(record)
    rest = rest[record.size..]
  }

  records
}

fn PlainLayout.length_of(self, record: [u8]) -> Int {
  if @length is some(length) { return length }
  if record.size < 4 { 4 } else { 256 * Int(record[0]) + record[1] }
}

pub fn PlainLayout.with_prefix(self, fields: [u8]) -> List<u8> {
  if @length is not none { return fields }
  concat([[u8((fields.size + 4) / 256), u8((fields.size + 4) % 256), 0, 0], fields])
}

pub fn PlainLayout.without_prefix(self, record: [u8]) -> [u8] {
  if @length is none { record[4..] } else { record }
}

pub fn size_of(fields: [PlainField]) -> Int { fields.sum(field => field.shape.size()) }

pub fn PlainLayout.unpack(self, input: [u8]) -> Results {
  (columns, page) = (@columns(), characters_of(@encoding))
  var converted = List<Map<Text, Text>>(), rejects = List<List<Text>>(), end = 0
  for index, record in @split(input) {
    end += record.size
    var cells = @read_record(record, page) catch e {
      rejects.push(["{index + 1}", "{end - record.size}", e.reason, e.field])
      continue
    }

    cells["record"] = "{index + 1}"
    converted.push(cells)
  }

  rows = converted.map(cells => columns.map(column => "{cells.get(column) else ""}"))
  Results { rows, rejects, totals: @add_up(converted) }
}

fn PlainLayout.read_record(self, whole: [u8], page: [Char]) -> Map<Text, Text> {
  if whole.size < @length_of(whole) { fail Untrusted { reason: "incomplete" } }
  record = @without_prefix(whole)
  code_size = @types[0].code.size
  code: [u8] = if code_size == 0 {
    []
  } else {
    record.slice(@type_at, @type_at + code_size) else fail Untrusted { reason: "wrong_length" }
  }

  kind = @types.first_where(kind => kind.code == code)
    else fail Untrusted { reason: "unknown_type" }
  fields = kind.fields_with(@count_in_record(kind, record, page))
  if record.size != size_of(fields) { fail Untrusted { reason: "wrong_length" } }
  var cells = Map<Text, Text>(), at = 0
  cells["type"] = kind.name
  for field in fields {
    bytes = record[at..at + field.shape.size()]
    at += bytes.size
    cells[field.name] = match field.shape {
      :filler(_) | :code(_) => continue
      :text(_) => bytes.map(byte => spelled(byte, page[byte])).join("").trim_end_chars(" ")
      :hex(_) => codec.hex(bytes).upper_ascii()
      :packed(digits) if is_unset(bytes, digits, page) => ""
      :packed(digits) => @signs.read_amount(codec.hex(bytes).upper_ascii(), digits, field.name)
    }
  }

  cells
}

pub fn is_unset(bytes: [u8], digits: Digits, page: [Char]) -> Bool {
  digits.is_optional and (bytes.all(byte => page[byte] == ' ') or bytes.all(byte => byte == 0))
}

fn PlainLayout.count_in_record(self, kind: PlainType, record: [u8], page: [Char]) -> Int {
  (field, digits, at) = kind.find_count() else return 0
  bytes = record.slice(at, at + Shape.packed(digits).size())
    else fail Untrusted { reason: "wrong_length" }
  if is_unset(bytes, digits, page) { return 0 }
  number = @signs.read_amount(codec.hex(bytes).upper_ascii(), digits, field)
  if number.to_int() is some(count) and count <= kind.most() { return count }
  fail Untrusted { reason: "bad_count", field }
}

fn spelled(byte: u8, character: Char) -> Text {
  if character == '\\' { return `\\` }
  if character == unprintable { `\x` + codec.hex([byte]).upper_ascii() } else { "{character}" }
}

fn Signs.read_amount(self, hex: Str, shape: Digits, field: Str) -> Text {
  (digits, sign) = (hex[..hex.size - 1], hex[hex.size - 1..])
  is_too_long = digits.trim_start_chars("0").size > shape.whole + shape.places
  if is_too_long or not digits.bytes.all(digit => digit.is_digit()) {
    fail Untrusted { reason: "bad_digit", field }
  }

  codes = if shape.is_signed { @positive + @negative } else { copy @unsigned }
  if not codes.contains(sign) { fail Untrusted { reason: "unknown_sign", field } }
  show(@negative.contains(sign), digits, shape.places)
}

fn show(is_negative: Bool, digits: Str, places: Int) -> Text {
  padded = digits.trim_start_chars("0").pad_start(places + 1, '0')
  (whole, fraction) = (padded[..padded.size - places], padded[padded.size - places..])
  "{if is_negative { "-" } else { "" }}{whole}.{fraction}".trim_suffix(".")
}

// Adds up the readable amounts, as an auditor would.
fn PlainLayout.add_up(self, converted: [Map<Text, Text>]) -> List<List<Text>> {
  var totals = List<List<Text>>()
  for kind in @types {
    records = converted.filter(cells => cells.get("type") == kind.name)
    for field in kind.fields + (kind.group?.fields else []) {
      :packed(digits) = field.shape else continue
      if not digits.is_totaled { continue }
      var positive = Integer.from_int(0), negative = Integer.from_int(0)
      for cell in records.flat_map(cells => cells_named(cells, field.name)) {
        if cell == "" { continue }
        amount = Integer.parse_decimal(cell.replace(".", "")) else panic("an amount is a number")
        if amount.negative {
          negative = negative.add(amount)
        } else {
          positive = positive.add(amount)
        }
      }

      var row: List<Text> = [kind.name, field.name, "{records.size}"]
      for sum in [positive, negative, positive.add(negative)] {
        row.push(show(sum.negative, sum.magnitude.decimal(), digits.places))
      }

      totals.push(row)
    }
  }

  totals
}

fn cells_named(cells: Map<Text, Text>, field: Str) -> List<Text> {
  cells.filter_map((column, cell) => if column.cut('.').0 == field { copy cell } else { none })
}

// Returns the records and the rejects. `text` has no header.
pub fn PlainLayout.pack(self, text: [u8]) -> (List<u8>, List<List<Text>>) {
  (columns, page) = (@columns(), characters_of(@encoding))
  var records = List<u8>(), rejects = List<List<Text>>(), number = 1, offset = 0
  while offset < text.size {
    (line, rest) = text[offset..].cut('\n')
    records.append(@pack_line(line, rest is not none, columns, page) catch e {
      rejects.push(["{number}", "{offset}", e.reason, e.field])
      []
    })

    number += 1
    offset += line.size + 1
  }

  (records, rejects)
}

fn PlainLayout.pack_line(
  self,
  line: [u8],
  has_ending: Bool,
  columns: [Text],
  page: [Char],
) -> List<u8> {
  if not has_ending { fail Untrusted { reason: "incomplete" } }
  rows = csv.rows(line.utf8_lossy().trim_suffix("\r"), ',') catch _ { [] }
  if rows.size != 1 or rows[0].size != columns.size { fail Untrusted { reason: "bad_row" } }
  cells = rows[0]
  kind = @types.first_where(kind => kind.name == cells[1])
    else fail Untrusted { reason: "unknown_type" }
  own = kind.fields_with(kind.most())
    .filter(field => field.shape is not :filler(_))
    .map(field => field.name)
  for i in 2..columns.size {
    if cells[i] != "" and not own.has(columns[i]) {
      fail Untrusted { reason: "bad_row", field: columns[i] }
    }
  }

  fields = kind.fields_with(@count_in_row(kind, cells, columns, page))
  for name in own {
    if columns.find(name) is some(column)
        and cells[column] != ""
        and fields.all(field => field.name != name) {
      fail Untrusted { reason: "bad_row", field: name }
    }
  }

  var record = List<u8>()
  for field in fields {
    cell: Str = if columns.find(field.name) is some(column) { cells[column] } else { "" }
    record.append(match field.shape {
      :filler(size) => List.filled(size, blank_of(page))
      :code(_) => copy kind.code
      :text(size) => pack_text(cell, size, page, field.name)
      :hex(size) => pack_hex(cell, size, field.name)
      :packed(digits) => @signs.pack_amount(cell, digits, page, field.name)
    })
  }

  @with_prefix(record)
}

fn PlainLayout.count_in_row(
  self,
  kind: PlainType,
  cells: [Text],
  columns: [Text],
  page: [Char],
) -> Int {
  (field, digits, _) = kind.find_count() else return 0
  cell = cells[columns.find(field) else panic("a count has a column")]
  if cell == "" and digits.is_optional { return 0 }
  roomy = Digits { ..digits, whole: cell.size + 1, is_optional: false }
  number = @signs.pack_amount(cell, roomy, page, field) catch _ { [] }
  if not number.is_empty() {
    hex = codec.hex(number)
    if hex[..hex.size - 1].to_int() is not some(value) or value > kind.most() {
      fail Untrusted { reason: "bad_count", field }
    }
  }

  _ = @signs.pack_amount(cell, digits, page, field)
  cell.cut('.').0.to_int() else panic("the count is a number")
}

fn pack_text(cell: Str, size: Int, page: [Char], field: Str) -> List<u8> {
  wrong = Untrusted { reason: "bad_character", field }
  var bytes = List<u8>(), at = 0
  while cell.bytes.decode_char(at) is some((character, width)) {
    rest = cell.bytes[at..]
    if rest.starts_with(`\x`) and rest.size >= 4 {
      bytes.append(codec.from_hex(rest[2..4].utf8_lossy()) else fail wrong)
      at += 4
    } else {
      if character == '\\' and not rest.starts_with(`\\`) { fail wrong }
      bytes.push(byte_of(page, character) else fail wrong)
      at += if character == '\\' { 2 } else { width }
    }

    if bytes.size > size { fail Untrusted { reason: "does_not_fit", field } }
  }

  bytes.grow_to(size, blank_of(page))
  bytes
}

fn pack_hex(cell: Str, size: Int, field: Str) -> List<u8> {
  if codec.from_hex(cell) is some(bytes) and bytes.size == size { return bytes }
  fail Untrusted { reason: "bad_digit", field }
}

fn Signs.pack_amount(self, cell: Str, shape: Digits, page: [Char], field: Str) -> List<u8> {
  size = Shape.packed(shape).size()
  if cell == "" and shape.is_optional { return List.filled(size, blank_of(page)) }

  is_negative = cell.starts_with("-")
  (before, after) = cell.trim_prefix(if is_negative { "-" } else { "+" }).cut('.')
  for part in [before, after else "0"] {
    if part.is_empty() or not part.bytes.all(digit => digit.is_digit()) {
      fail Untrusted { reason: "bad_digit", field }
    }
  }

  (whole, fraction) = (before.trim_start_chars("0"), (after else "").trim_end_chars("0"))
  if whole.size > shape.whole or fraction.size > shape.places {
    fail Untrusted { reason: "does_not_fit", field }
  }

  if is_negative and not shape.is_signed { fail Untrusted { reason: "unknown_sign", field } }
  codes = if is_negative { @negative } else if shape.is_signed { @positive } else { @unsigned }
  for code in codes.chars {
    hex = "{whole}{fraction.pad_end(shape.places, '0')}{code}"
    bytes = pack_hex(hex.pad_start(2 * size, '0'), size, field)
    if not is_unset(bytes, shape, page) { return bytes }
  }

  fail Untrusted { reason: "does_not_fit", field }
}
