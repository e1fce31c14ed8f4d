// Compares both directions with the plain version, on generated layouts and records.
import codec
import csv
import sim
import ./batches { Batch, Outcome, Position }
import ./bundles { bundle_size }
import ./layout { Layout }
import ./layout_file
import ./pack { Packer }
import ./plain { Digits, Group, PlainField, PlainLayout, PlainType, Results, Shape, Signs }
import ./samples { from_hex, layout_of, pack_batch, unpack_batch, variable_ascii }
import ./totals { Adder }
import ./unpack { Unpacker }

fn any_shape(has_optionals: Bool) -> Shape {
  size = 1 + Sim.below(sim.one_of([20, 20, 140]))
  count = 1 + Sim.below(sim.one_of([4, 4, 18, 18, 40, 70]))
  places = Sim.below(count + 1)
  digits = Digits {
    whole: count - places,
    places,
    is_signed: Sim.below(3) > 0,
    is_totaled: Sim.below(4) > 0,
    is_optional: has_optionals and Sim.below(2) == 0,
  }

  match Sim.below(7) {
    0 => :text(size)
    1 => :hex(size)
    2 => :filler(size)
    else => :packed(digits)
  }
}

// Any nibble may be a sign, and the unsigned codes may be positive ones too.
fn any_signs() -> Signs {
  var codes = copy "0123456789ABCDEF".bytes
  negative = List.filled_by(1 + Sim.below(3), _ => codes.remove(Sim.below(codes.size)))
  Signs { positive: some_of(codes), negative: negative.utf8_lossy(), unsigned: some_of(codes) }
}

fn some_of(codes: [u8]) -> Text {
  List.filled_by(1 + Sim.below(4), _ => sim.one_of(codes)).utf8_lossy()
}

// Codes that differ in only one byte. They're printable, or else may be any bytes.
fn any_codes(count: Int, page: [Char]) -> List<List<u8>> {
  if count == 1 and Sim.below(2) == 0 { return [[]] }
  var alphabet = List.filled_by(256, byte => u8(byte))
  if Sim.below(2) == 0 { alphabet.retain(byte => is_code_character(page[byte])) }
  common = List.filled_by(sim.one_of([1, 1, 2, 9, 16, 17, 20]), _ => sim.one_of(alphabet))
  at = Sim.below(common.size)
  List.filled_by(count, _ => {
    var code = copy common
    code[at] = alphabet.remove(Sim.below(alphabet.size))
    code
  })
}

fn is_code_character(character: Char) -> Bool { character is '$'..='~' | 'À'..='ÿ' }

// Fills each list up to the size of the longest, and returns that.
fn fill_up(edit lists: [List<PlainField>]) -> Int {
  sizes = lists.map(fields => plain.size_of(fields))
  longest = sizes.max() else panic("there's a type")
  for i, size in sizes {
    if size < longest {
      filler = PlainField { name: "", shape: :filler(longest - size) }
      lists[i].insert(Sim.below(lists[i].size + 1), filler)
    }
  }

  longest
}

// Its fields may have names that other types repeat too, or that they have only once.
fn any_group(unused: [Text], most: Int, has_optionals: Bool) -> Group {
  var names: List<Text> = ["g0", "g1", "g2", unused[0]]
  fields = List.filled_by(1 + Sim.below(3), _ => PlainField {
    name: names.remove(Sim.below(names.size)),
    shape: any_shape(has_optionals),
  })

  Group { count: sim.one_of(["n0", "n1"]), most, fields }
}

// Types share some names, and have them in different orders.
pub fn any_layout() -> PlainLayout {
  encoding = sim.one_of(["ascii", "latin1", "cp037", "cp273", "cp500", "cp1140"])
  count = 1 + Sim.below(sim.one_of([1, 3, 3, 3, 40]))
  names = if count > 3 { 4 } else { sim.one_of([6, 6, 30]) }
  codes = any_codes(count, plain.characters_of(encoding))

  // The fields of each type that come before its type field, and those that come after it.
  var before = List.filled(count, List<PlainField>()), after = copy before
  var groups = List<Group?>.filled(count, none)
  is_variable = each(false, true)
  has_optionals = each(false, true)
  for index in 0..count {
    var unused = List.filled_by(names, i => "f{i}")
    reach = sim.one_of([1, names])
    for _ in 0..1 + Sim.below(names - 1) {
      name = unused.remove(Sim.below(min(reach, unused.size)))
      edit fields = if Sim.below(2) == 0 { before[index] } else { after[index] }
      fields.push(PlainField { name, shape: any_shape(has_optionals) })
    }

    if is_variable and Sim.below(4) > 0 {
      most = 1 + Sim.below(if count > 3 { 3 } else { sim.one_of([3, 3, 12]) })
      group = any_group(unused, most, has_optionals)
      digits = Digits {
        whole: sim.one_of([1, 1, 2, 4, 21]),
        places: 0,
        is_signed: false,
        is_totaled: false,
        is_optional: has_optionals and Sim.below(2) == 0,
      }

      edit fields = if Sim.below(2) == 0 { before[index] } else { after[index] }
      fields.insert(Sim.below(fields.size + 1), PlainField {
        name: group.count,
        shape: :packed(digits),
      })

      groups[index] = group
    }
  }

  type_at = fill_up(edit before)
  length: Int? = if is_variable { none } else { type_at + codes[0].size + fill_up(edit after) }
  stem = "t".repeat(sim.one_of([1, 1, 1, 15, 50, 70]))
  type_field = PlainField { name: "", shape: :code(codes[0].size) }
  types = List.filled_by(count, i => PlainType {
    name: "{stem}{i}",
    code: codes[i],
    fields: before[i] + [type_field] + after[i],
    group: groups[i],
  })

  PlainLayout { length, encoding, signs: any_signs(), type_at, types }
}

pub fn parsed(model: PlainLayout) -> Layout {
  Signs { positive, negative, unsigned } = model.signs
  length = model.length.map(bytes => "{bytes}") else "variable"
  var text = "length {length}\nencoding {model.encoding}\n"
  text.add(
    "positive {spaced(positive)}\nnegative {spaced(negative)}\nunsigned {spaced(unsigned)}\n"
  )
  page = plain.characters_of(model.encoding)
  for kind in model.types {
    text.add("record {kind.name}\n")
    for field in kind.fields { text.add("{layout_line(field, kind.code, page)}\n") }
    group = kind.group else continue
    text.add("repeat {group.count} {group.most}\n")
    for field in group.fields { text.add("{layout_line(field, [], page)}\n") }
  }

  layout_file.parse(text)
}

fn spaced(codes: Str) -> Text { codes.char_list().map(code => "{code}").join(" ") }

fn layout_line(field: PlainField, code: [u8], page: [Char]) -> Text {
  match field.shape {
    :text(size) => "text {field.name} {size}"
    :hex(size) => "hex {field.name} {size}"
    :filler(size) => "filler {size}"
    :code(0) => ""
    :code(_) => if code.all(byte => is_code_character(page[byte])) {
      "type text {code.map(byte => "{page[byte]}").join("")}"
    } else {
      "type hex {codec.hex(code)}"
    }
    :packed(digits) => {
      keyword = if digits.is_totaled { "amount" } else { "number" }
      sign = if digits.is_signed { "S" } else { "" }
      fraction: Text = if digits.places > 0 or digits.is_totaled {
        "V9({digits.places})"
      } else {
        ""
      }

      ending = if digits.is_optional { " optional" } else { "" }
      "{keyword} {field.name} {sign}{"9".repeat(digits.whole)}{fraction}{ending}"
    }
  }
}

// Sound records, with blank filler. Their unset fields have blanks or zero bytes.
pub fn any_records(model: PlainLayout, count: Int) -> List<u8> {
  page = plain.characters_of(model.encoding)
  var records = List<u8>()
  for _ in 0..count {
    var bytes = List<u8>()
    kind = model.types[Sim.below(model.types.size)]
    (occurrences, count_field) = any_count(kind, model.signs, page)
    for field in kind.fields_with(occurrences) {
      bytes.append(match field.shape {
        :text(size) => any_text(size, page)
        :hex(size) => List.filled_by(size, _ => u8(Sim.below(256)))
        :filler(size) => List.filled(size, plain.blank_of(page))
        :code(_) => copy kind.code
        :packed(_) if field.name == kind.group?.count => copy count_field
        :packed(digits) => maybe_unset(digits, page) else any_amount(digits, model.signs)
      })
    }

    records.append(model.with_prefix(bytes))
  }

  records
}

fn maybe_unset(digits: Digits, page: [Char]) -> List<u8>? {
  if not digits.is_optional or Sim.below(3) > 0 { return none }
  List.filled(Shape.packed(digits).size(), sim.one_of([0, plain.blank_of(page)]))
}

// A count of occurrences, and the bytes of its field. With the sign code 0, those may be blanks.
fn any_count(kind: PlainType, signs: Signs, page: [Char]) -> (Int, List<u8>) {
  field = kind.fields.first_where(field => field.name == kind.group?.count) else return (0, [])
  :packed(digits) = field.shape else panic("a count is a number")
  count = Sim.below(1 + largest_count(kind))
  bytes = maybe_unset(digits, page) else packed_count(field, count, signs)
  (if plain.is_unset(bytes, digits, page) { 0 } else { count }, bytes)
}

// A count's picture may be too narrow for every occurrence.
pub fn largest_count(kind: PlainType) -> Int {
  is_narrow = kind.fields.any(field => field.name == kind.group?.count and field.shape.size() == 1)
  if is_narrow { min(kind.most(), 9) } else { kind.most() }
}

pub fn packed_count(field: PlainField, count: Int, signs: Signs) -> List<u8> {
  from_hex("{count}{Char(sim.one_of(signs.unsigned.bytes))}".pad_start(2 * field.shape.size(), '0'))
}

// Puts each byte somewhere. A variable record may get longer or shorter, and its prefix says so.
fn damaged(model: PlainLayout, input: [u8], damage: [u8]) -> List<u8> {
  var records = model.split(input).map(record => copy model.without_prefix(record))
  for byte in damage {
    edit record = records[Sim.below(records.size)]
    if model.length is none and (record.is_empty() or Sim.below(3) == 0) {
      size = sim.one_of([0, Sim.below(record.size + 1), max(record.size - 1, 0), record.size + 1])
      record.truncate(size)
      record.grow_to(size, byte)
    } else {
      record[Sim.below(record.size)] = byte
    }
  }

  records.flat_map(record => model.with_prefix(record))
}

// The rows of a few sound records, as `unpack` writes them.
pub fn any_rows(model: PlainLayout, layout: Layout) -> List<u8> {
  unpack_batch(Unpacker(layout), batch_of(any_records(model, 6))).records
}

// Each edit puts some of the alphabet's bytes in place of one byte or none. It takes one of
// `sizes`.
pub fn edited(rows: [u8], edits: u8, alphabet: Str, sizes: [Int] = [0, 1, 2]) -> List<u8> {
  var text = copy rows
  for _ in 0..edits % 12 {
    at = Sim.below(text.size)
    inserted = List.filled_by(sim.one_of(sizes), _ => sim.one_of(alphabet.bytes))
    text.replace_range(at, at + Sim.below(2), inserted)
  }

  text
}

fn any_text(size: Int, page: [Char]) -> List<u8> {
  alphabet = sim.one_of(["a ", "ax4 ,\"\\\né€"]).char_list()
  List.filled_by(size, _ => plain.byte_of(page, sim.one_of(alphabet)) else u8(Sim.below(256)))
}

fn any_amount(digits: Digits, signs: Signs) -> List<u8> {
  used = List.filled_by(Sim.below(digits.whole + digits.places + 1), _ => "{Sim.below(10)}")
  codes = if digits.is_signed { signs.positive + signs.negative } else { copy signs.unsigned }
  hex = "{used.join("")}{Char(sim.one_of(codes.bytes))}"
  from_hex(hex.pad_start(2 * Shape.packed(digits).size(), '0'))
}

// The same layout, with only the sign codes that packing writes.
fn with_first_signs(model: PlainLayout) -> PlainLayout {
  Signs { positive, negative, unsigned } = model.signs
  signs = Signs { positive: positive[..1], negative: negative[..1], unsigned: unsigned[..1] }
  PlainLayout { ..model, signs }
}

pub fn batch_of(bytes: [u8]) -> Batch { Batch { start: Position { number: 1, offset: 0 }, bytes } }

fn totals_of(layout: Layout, outcome: Outcome) -> List<List<Text>> {
  csv.rows(Adder(layout).report(outcome.totals), ',')[1..]
}

fn results_of(layout: Layout, outcome: Outcome) -> Results {
  rows = csv.rows(outcome.records.utf8_lossy(), ',')
  rejects = csv.rows(outcome.rejects, ',').map(row => copy row[..4])
  expect (outcome.converted, outcome.rejected) == (rows.size, rejects.size)
  Results { rows, rejects, totals: totals_of(layout, outcome) }
}

test "unpacking matches the plain version" (count: u8, damage: List<u8>, is_cut: Bool) {
  model = any_layout()
  layout = parsed(model)
  var input = damaged(model, any_records(model, 1 + count % 12), damage)
  if is_cut { input.truncate(Sim.below(input.size)) }

  expect results_of(layout, unpack_batch(Unpacker(layout), batch_of(input))) == model.unpack(input)
}

test "batches of several bundles that share their buffers match the plain version" (
  damage: List<u8>,
) {
  set_time_limit(120s)
  model = any_layout()
  layout = parsed(model)
  count = 2 * bundle_size + 20
  input = damaged(model, List.filled(count / 6, any_records(model, 6)).flatten(), damage)
  records = model.split(input)

  unpacker = Unpacker(layout)
  var scratch = unpacker.new_scratch(), outcome = Outcome { totals: unpacker.adder.zero() }
  cut = Sim.below(count)
  for (from, to) in [(0, cut), (cut, count)] {
    start = Position { number: 1 + from, offset: records[..from].sum(record => record.size) }
    var batch = Batch { start, bytes: records[from..to].flatten() }
    unpacker.convert(edit batch, edit scratch, edit outcome)
  }

  expect results_of(layout, outcome) == model.unpack(input)
}

test "packing undoes unpacking" (count: u8) {
  model = any_layout()
  layout = parsed(model)
  input = any_records(with_first_signs(model), count % 12)
  readable = unpack_batch(Unpacker(layout), batch_of(input))
  expect pack_batch(Packer(layout), batch_of(readable.records))
    == Outcome { ..readable, records: with_unset_as_blanks(model, input) }
}

fn with_unset_as_blanks(model: PlainLayout, input: [u8]) -> List<u8> {
  page = plain.characters_of(model.encoding)
  model.split(input).flat_map(record => {
    var bytes = copy model.without_prefix(record), at = 0
    kind = model.types.first_where(kind => bytes[model.type_at..].starts_with(kind.code))
      else panic("a sound record has a type")
    for field in kind.fields_with(kind.most()) {
      if at == bytes.size { break }
      edit own = bytes[at..at + field.shape.size()]
      at += own.size
      if field.shape is :packed(digits) and plain.is_unset(own, digits, page) {
        own.fill(plain.blank_of(page))
      }
    }

    model.with_prefix(bytes)
  })
}

test "no sound record is set aside, and a round trip keeps its values with any signs" (count: u8) {
  model = any_layout()
  layout = parsed(model)
  readable = unpack_batch(Unpacker(layout), batch_of(any_records(model, count % 12)))
  expect (readable.converted, readable.rejected) == (count % 12, 0)

  again = pack_batch(Packer(layout), batch_of(readable.records)).records
  expect unpack_batch(Unpacker(layout), batch_of(again)) == readable
}

test "fields may be at the very end of the longest record" {
  money = Shape.packed(Digits { whole: 5, places: 2, is_signed: true, is_totaled: true })
  shapes: List<Shape> = [:filler(65_519), money, money, :text(2), :hex(1), money, :code(1)]
  fields = List.filled_by(shapes.size, i => PlainField { name: "f{i}", shape: shapes[i] })
  layout = parsed(PlainLayout {
    length: 65_535,
    encoding: "ascii",
    signs: Signs { positive: "C", negative: "D", unsigned: "F" },
    type_at: 65_534,
    types: [PlainType { name: "t0", code: [0], fields }],
  })

  input = concat([" ".repeat(65_519), from_hex("0000001C 0012345D 4120 FF 9999999C 00")])

  readable = unpack_batch(Unpacker(layout), batch_of(input))
  expect readable.records == "1,t0,0.01,-123.45,A,FF,99999.99\n".bytes
  expect pack_batch(Packer(layout), batch_of(readable.records))
    == Outcome { ..readable, records: input }
}

// Spells equal amounts alike, and leaves anything else unlike any amount.
fn without_padding(amount: Str) -> Text {
  sign = if amount.starts_with("-") { "-" } else { "+" }
  (whole, fraction) = amount.trim_prefix(sign).cut('.')
  "{sign}{whole.trim_start_chars("0")}.{(fraction else "").trim_end_chars("0")}"
}

test "an edited line is either rejected, or packed with the amounts that it shows" (edits: u8) {
  model = any_layout()
  layout = parsed(model)
  text = edited(any_rows(model, layout), edits, "00099.-+,\" e\n", sizes: [1])

  outcome = pack_batch(Packer(layout), batch_of(text))
  var accepted = text.lines()
  for reject in reverse csv.rows(outcome.rejects, ',') {
    accepted.remove((reject[0].to_int() else panic("a line's number")) - 1)
  }

  read_back = model.unpack(outcome.records)
  expect (read_back.rows.size, read_back.rejects.size) == (accepted.size, 0)
  expect read_back.totals == totals_of(layout, outcome)
  for i, row in read_back.rows {
    shown = csv.rows(accepted[i].utf8_lossy(), ',')[0]
    expect row[1] == shown[1]
    kind = model.types.first_where(kind => kind.name == row[1]) else panic("a row has a type")
    for field in kind.fields_with(kind.most()) {
      if field.shape is :packed(_) and layout.columns.find(field.name) is some(column) {
        expect row[column].is_empty() == shown[column].is_empty()
        expect without_padding(row[column]) == without_padding(shown[column])
      }
    }
  }
}

test "packing matches the plain version, however the rows are edited" (edits: u8, is_long: Bool) {
  set_time_limit(120s)
  model = any_layout()
  layout = parsed(model)
  rows = any_rows(model, layout)
  var text = edited(rows, edits, "0009.-+,\"\\x /:\né")

  // The edited rows then lie on both sides of a bundle's end.
  if is_long { text = List.filled(bundle_size / 6, rows).flatten() + text }
  if Sim.below(4) == 0 { text = text.replace("\n", "\r\n") }

  expect_plain_packing(model, layout, text)
}

fn expect_plain_packing(model: PlainLayout, layout: Layout, text: [u8]) {
  outcome = pack_batch(Packer(layout), batch_of(text))
  (records, rejects) = model.pack(text)
  expect csv.rows(outcome.rejects, ',').map(row => copy row[..4]) == rejects
  expect outcome.records == records
  expect (outcome.converted, outcome.rejected) == (model.split(records).size, rejects.size)
  expect totals_of(layout, outcome) == model.unpack(records).totals
}

fn as_cell(text: Text) -> Text {
  if text.has(',') or text.has('"') { `"` + text.replace(`"`, `""`) + `"` } else { text }
}

test "a count that doesn't fit its record or its row is treated as the plain version treats it" (
  count: u8,
) {
  model = any_layout()
  layout = parsed(model)
  var records = model.split(any_records(model, 6))
  var rows =
    csv.rows(unpack_batch(Unpacker(layout), batch_of(records.flatten())).records.utf8_lossy(), ',')
  for i, edit row in rows {
    record =
      layout.types.first_where(record => record.name == row[1]) else panic("a row has a type")
    field = (record.repeat else continue).count
    wrong = Sim.below(2 + count % 14)
    row[field.column] =
      sim.one_of(["", "", "", "0", "+"]) + "{wrong}" + sim.one_of(["", "", "", ".0"])
    records[i][field.at + field.size - 1] =
      u8(16 * wrong) | (records[i][field.at + field.size - 1] & 15)
  }

  input = records.flatten()
  expect results_of(layout, unpack_batch(Unpacker(layout), batch_of(input))) == model.unpack(input)
  expect_plain_packing(model, layout, rows.map(row => row.map(as_cell).join(",") + "\n").join(""))
}

test "occurrences may be at the very end of the longest record" {
  group = "filler 32761;text code 1;hex flag 1;amount charge S9V9"
  layout = layout_of("{variable_ascii};record r;number n 9;repeat n 2;{group}")
  occurrence = concat([" ".repeat(32_761), from_hex("2C FF 015D")])
  input =
    concat([from_hex("FFFF0000 2F"), occurrence, occurrence]).repeat(2) + from_hex("00050000 0F")

  readable = unpack_batch(Unpacker(layout), batch_of(input))
  expect readable.records.starts_with(`1,r,2,",",FF,-1.5,",",FF,-1.5` + "\n2,r,2,")
  expect readable.records.ends_with("\n3,r,0,,,,,,\n")
  expect pack_batch(Packer(layout), batch_of(readable.records))
    == Outcome { ..readable, records: input }
}
