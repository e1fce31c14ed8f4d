// A slow, plain version of unpacking, written from README.md. It calls none of the program's code.
import big { Integer }
import codec

pub data PlainField { name: Text, shape: Shape }
pub type Shape = text(Int) | hex(Int) | filler(Int) | packed(Digits)
pub data Digits { whole: Int, places: Int, is_signed: Bool, is_totaled: Bool }

// Type i is called "t{i}", and its code is the byte i, which comes after its fields.
pub data PlainLayout { length: Int, types: List<List<PlainField>> }

// The rows of each file, without headers. A reject has its number, offset, reason and field.
pub data Results { rows: List<List<Text>>, rejects: List<List<Text>>, totals: List<List<Text>> }

// One code is a digit, as in some systems.
const positive_codes = "CF"
const negative_codes = "D1"
const unsigned_codes = "FA"

pub fn Shape.size(self) -> Int {
  match self {
    :text(size) | :hex(size) | :filler(size) => size
    :packed(digits) => (digits.whole + digits.places + 1).ceil_div(2)
  }
}

data Untrusted { reason: Text, field: Text = "" }

pub fn PlainLayout.unpack(self, input: [u8]) -> Results {
  var columns: List<Text> = ["record", "type"]
  for field in @types.flatten() {
    if field.shape is not :filler(_) { columns.push_unique(field.name) }
  }

  var converted = List<Map<Text, Text>>(), rejects = List<List<Text>>()
  for index, record in input.chunks(@length).list() {
    var cells = @read_record(record) catch e {
      rejects.push(["{index + 1}", "{index * @length}", e.reason, e.field])
      continue
    }

    cells["record"] = "{index + 1}"
    converted.push(cells)
  }

  rows = converted.map(cells => columns.map(column => "{cells.get(column) else ""}"))
  Results { rows, rejects, totals: @add_up(converted) }
}

fn PlainLayout.read_record(self, record: [u8]) -> Map<Text, Text> {
  if record.size < @length { fail Untrusted { reason: "incomplete" } }
  code = record[@length - 1]
  fields = @types.get(code) else fail Untrusted { reason: "unknown_type" }
  var cells = Map<Text, Text>(), at = 0
  cells["type"] = "t{code}"
  for field in fields {
    bytes = record[at..at + field.shape.size()]
    at += bytes.size
    cells[field.name] = match field.shape {
      :filler(_) => continue
      :text(_) => bytes.trim_end_chars(" ").map(spelled).join("")
      :hex(_) => codec.hex(bytes).upper_ascii()
      :packed(digits) => read_amount(codec.hex(bytes).upper_ascii(), digits, field.name)
    }
  }

  cells
}

fn spelled(byte: u8) -> Text {
  if byte == '\\' { return `\\` }
  if byte is ' '..='~' { "{Char(byte)}" } else { `\x` + codec.hex([byte]).upper_ascii() }
}

fn read_amount(hex: Str, shape: Digits, field: Str) -> Text {
  (digits, sign) = (hex[..hex.size - 1], hex[hex.size - 1..])
  is_too_long = digits.trim_start_chars("0").size > shape.whole + shape.places
  if is_too_long or not digits.bytes.all(digit => digit.is_digit()) {
    fail Untrusted { reason: "bad_digit", field }
  }

  codes = if shape.is_signed { positive_codes + negative_codes } else { "{unsigned_codes}" }
  if not codes.contains(sign) { fail Untrusted { reason: "unknown_sign", field } }
  show(negative_codes.contains(sign), digits, shape.places)
}

fn show(is_negative: Bool, digits: Str, places: Int) -> Text {
  padded = digits.trim_start_chars("0").pad_start(places + 1, '0')
  (whole, fraction) = (padded[..padded.size - places], padded[padded.size - places..])
  "{if is_negative { "-" } else { "" }}{whole}.{fraction}".trim_suffix(".")
}

// Adds up the readable amounts, as an auditor would.
fn PlainLayout.add_up(self, converted: [Map<Text, Text>]) -> List<List<Text>> {
  var totals = List<List<Text>>()
  for index, fields in @types {
    records = converted.filter(cells => cells.get("type") == "t{index}")
    for field in fields {
      :packed(digits) = field.shape else continue
      if not digits.is_totaled { continue }
      var positive = Integer.from_int(0), negative = Integer.from_int(0)
      for cells in records {
        cell = cells.get(field.name) else panic("a record has its type's fields")
        amount = Integer.parse_decimal(cell.replace(".", "")) else panic("an amount is a number")
        if amount.negative {
          negative = negative.add(amount)
        } else {
          positive = positive.add(amount)
        }
      }

      var row: List<Text> = ["t{index}", field.name, "{records.size}"]
      for sum in [positive, negative, positive.add(negative)] {
        row.push(show(sum.negative, sum.magnitude.decimal(), digits.places))
      }

      totals.push(row)
    }
  }

  totals
}
