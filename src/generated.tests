// Compares both directions with the plain version, on generated layouts and records.
import csv
import sim
import ./batches { Batch, Outcome, Position }
import ./layout { Layout }
import ./layout_file
import ./pack { Packer }
import ./plain { Digits, PlainField, PlainLayout, Results, Shape }
import ./samples { from_hex, pack_batch, unpack_batch }
import ./totals { Adder }
import ./unpack { Unpacker }

fn any_shape() -> Shape {
  size = 1 + Sim.below(sim.one_of([20, 20, 140]))
  count = 1 + Sim.below(sim.one_of([4, 4, 18, 18, 40, 70]))
  places = Sim.below(count + 1)
  digits = Digits {
    whole: count - places,
    places,
    is_signed: Sim.below(3) > 0,
    is_totaled: Sim.below(4) > 0,
  }

  match Sim.below(7) {
    0 => :text(size)
    1 => :hex(size)
    2 => :filler(size)
    else => :packed(digits)
  }
}

// Types share some names, and have them in different orders.
pub fn any_layout() -> PlainLayout {
  names = sim.one_of([6, 6, 30])
  var types = List.filled_by(1 + Sim.below(3), _ => {
    first = Sim.below(names)
    List.filled_by(1 + Sim.below(names - 1), i => PlainField {
      name: "f{(first + i) % names}",
      shape: any_shape(),
    })
  })

  sizes = types.map(fields => fields.sum(field => field.shape.size()))
  longest = sizes.max() else panic("there's a type")
  for i, size in sizes {
    if size < longest {
      types[i].push(PlainField { name: "", shape: :filler(longest - size) })
    }
  }

  PlainLayout { length: longest + 1, types }
}

pub fn parsed(model: PlainLayout) -> Layout {
  var text = "length {model.length}\nencoding ascii\npositive C F\nnegative D 1\nunsigned F A\n"
  for index, fields in model.types {
    text.add("record t{index}\n{fields.map(layout_line).join("\n")}\ntype hex 0{index}\n")
  }

  layout_file.parse(text)
}

fn layout_line(field: PlainField) -> Text {
  match field.shape {
    :text(size) => "text {field.name} {size}"
    :hex(size) => "hex {field.name} {size}"
    :filler(size) => "filler {size}"
    :packed(digits) => {
      keyword = if digits.is_totaled { "amount" } else { "number" }
      sign = if digits.is_signed { "S" } else { "" }
      "{keyword} {field.name} {sign}{"9".repeat(digits.whole)}V9({digits.places})"
    }
  }
}

// Sound records, with the filler and the sign codes that packing writes.
pub fn any_records(model: PlainLayout, count: Int) -> List<u8> {
  var bytes = List<u8>()
  for _ in 0..count {
    index = Sim.below(model.types.size)
    for field in model.types[index] { bytes.extend(any_value(field.shape)) }
    bytes.push(u8(index))
  }

  bytes
}

fn any_value(shape: Shape) -> List<u8> {
  match shape {
    :text(size) => {
      alphabet = sim.one_of(["a ", "ax4 ,\"\\\n\ré"])
      List.filled_by(size, _ => sim.one_of(alphabet.bytes))
    }
    :hex(size) => List.filled_by(size, _ => u8(Sim.below(256)))
    :filler(size) => List.filled(size, u8(' '))
    :packed(digits) => {
      used = List.filled_by(Sim.below(digits.whole + digits.places + 1), _ => "{Sim.below(10)}")
      sign = if digits.is_signed { sim.one_of(["C", "D"]) } else { "F" }
      from_hex("{used.join("")}{sign}".pad_start(2 * shape.size(), '0'))
    }
  }
}

pub fn batch_of(bytes: [u8]) -> Batch { Batch { start: Position { number: 1, offset: 0 }, bytes } }

fn totals_of(layout: Layout, outcome: Outcome) -> List<List<Text>> {
  csv.rows(Adder(layout).report(outcome.totals), ',')[1..]
}

test "unpacking matches the plain version" (count: u8, damage: List<u8>, is_cut: Bool) {
  model = any_layout()
  layout = parsed(model)
  var input = any_records(model, 1 + count % 12)
  for byte in damage { input[Sim.below(input.size)] = byte }
  if is_cut { input.truncate(Sim.below(input.size)) }

  outcome = unpack_batch(Unpacker(layout), batch_of(input))
  rows = csv.rows(outcome.records.utf8_lossy(), ',')
  rejects = csv.rows(outcome.rejects, ',').map(row => copy row[..4])
  expect Results { rows, rejects, totals: totals_of(layout, outcome) } == model.unpack(input)
  expect (outcome.converted, outcome.rejected) == (rows.size, rejects.size)
}

test "packing undoes unpacking" (count: u8) {
  model = any_layout()
  layout = parsed(model)
  input = any_records(model, count % 12)
  readable = unpack_batch(Unpacker(layout), batch_of(input))
  expect pack_batch(Packer(layout), batch_of(readable.records))
    == Outcome { ..readable, records: input }
}

test "fields may be at the very end of the longest record" {
  money = Shape.packed(Digits { whole: 5, places: 2, is_signed: true, is_totaled: true })
  shapes: List<Shape> = [:filler(65_519), money, money, :text(2), :hex(1), money]
  fields = List.filled_by(shapes.size, i => PlainField { name: "f{i}", shape: shapes[i] })
  layout = parsed(PlainLayout { length: 65_535, types: [fields] })
  input = concat([" ".repeat(65_519), from_hex("0000001C 0012345D 4120 FF 9999999C 00")])

  readable = unpack_batch(Unpacker(layout), batch_of(input))
  expect readable.records == "1,t0,0.01,-123.45,A,FF,99999.99\n".bytes
  expect pack_batch(Packer(layout), batch_of(readable.records))
    == Outcome { ..readable, records: input }
}

// Spells equal amounts alike, and leaves anything else unlike any amount.
fn without_padding(amount: Str) -> Text {
  sign = if amount.starts_with("-") { "-" } else { "+" }
  (whole, fraction) = amount.trim_prefix(sign).cut('.')
  "{sign}{whole.trim_start_chars("0")}.{(fraction else "").trim_end_chars("0")}"
}

test "an edited line is either rejected, or packed with the amounts that it shows" (edits: u8) {
  model = any_layout()
  layout = parsed(model)
  var text = unpack_batch(Unpacker(layout), batch_of(any_records(model, 6))).records
  for _ in 0..edits % 12 {
    at = Sim.below(text.size)
    text.replace_range(at, at + Sim.below(2), [sim.one_of("00099.-+,\" e\n".bytes)])
  }

  outcome = pack_batch(Packer(layout), batch_of(text))
  var accepted = text.lines()
  for reject in reverse csv.rows(outcome.rejects, ',') {
    accepted.remove((reject[0].to_int() else panic("a line's number")) - 1)
  }

  read_back = model.unpack(outcome.records)
  expect (read_back.rows.size, read_back.rejects.size) == (accepted.size, 0)
  expect read_back.totals == totals_of(layout, outcome)
  for i, row in read_back.rows {
    shown = csv.rows(accepted[i].utf8_lossy(), ',')[0]
    expect row[1] == shown[1]
    for field in model.types[Int(row[1][1] - '0')] {
      if field.shape is :packed(_) and layout.columns.find(field.name) is some(column) {
        expect without_padding(row[column]) == without_padding(shown[column])
      }
    }
  }
}
