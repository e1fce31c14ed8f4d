// Reads a layout file, whose syntax is in README.md. It guesses nothing, since a wrong layout can
// make wrong amounts look right.
import codec
import ./amounts { Picture }
import ./code_page { CodePage, Encoding }
import ./layout { Field, Layout, RecordType, Repeat, SignCodes, column_name, fixed_columns }
import ./nibbles { Nibble }
import ./optionals { Optional }
import ./prefixes { prefix_size }

const max_length = 65_535  // Twice what a mainframe allows for a record of fixed length.
const name_characters = ascii_set_where(c => c is 'a'..='z' | 'A'..='Z' | '0'..='9' | '-' | '_')
const sign_or_point = ascii_set("SsVv")

pub data LayoutError { line: Size, message: Text }

// A record type whose lines are still being read. `size` is that of any prefix and its fields so
// far, up to any `repeat`.
type PartialType {
  line: Size,
  name: Text,
  code: List<u8> = [],
  fields: List<Field> = [],
  size: Size,
  type_at: Size = 0,
  // The names of all its fields, and of those that could be a count.
  names: Set<Text> = Set(),
  counts: List<Text> = [],
  repeat: Repeat? = none,
}

type Length = fixed(Size) | variable

type Parser {
  line: Size = 0,
  settings_seen: List<Text> = [],
  length: Length? = none,
  page: CodePage? = none,
  signs: SignCodes = SignCodes {},
  types: List<PartialType> = [],
  columns: Map<Text, Size> = Map(),
}

pub fn parse(text: Str) -> Layout {
  var parser = Parser {}
  for name in fixed_columns { _ = parser.column_of(name) }
  for line in text.trim_prefix("\u{feff}").lines() {
    parser.line += 1
    parser.add_line(line.cut('#').0.words().list())
  }

  parser.finish()
}

fn Parser.error(self, message: Str) -> LayoutError { LayoutError { line: max(@line, 1), message } }

fn Parser.add_line(edit self, words: [Str]) {
  match words {
    [] => {}
    ["length" | "encoding" | "positive" | "negative" | "unsigned", ..] => @add_setting(words)
    ["record", name] => @add_record(name)
    ["type", "text", code] => @add_type_field(@encode(code))
    ["type", "hex", code] =>
      @add_type_field(codec.from_hex(code) else fail @error("{code} isn't whole bytes in hex"))
    ["text", name, size] => @add_field(Field { name, size: @read_size(size), kind: :text })
    ["hex", name, size] => @add_field(Field { name, size: @read_size(size), kind: :hex })
    ["amount" | "number", name, picture] => @add_packed(words[0], name, picture, is_optional: false)
    ["amount" | "number", name, picture, "optional"] =>
      @add_packed(words[0], name, picture, is_optional: true)
    ["filler", size] => {
      bytes = @read_size(size)
      @types[@current()].grow(bytes)
    }
    ["repeat", count, most] => @add_repeat(count, most)
    [keyword, ..] => fail @error("expected {usage(keyword)}")
  }
}

table usage(keyword: Str) -> Str {
  "length"                               => "length BYTES, or length variable"
  "encoding"                             => "encoding NAME"
  "positive" or "negative" or "unsigned" => "one or more sign codes"
  "record"                               => "record NAME"
  "type"                                 => "type text CODE, or type hex CODE"
  "text" or "hex"                        => "a name and a count of bytes"
  "amount" or "number"                   => "a name, a picture and perhaps the word optional"
  "filler"                               => "filler BYTES"
  "repeat"                               => "repeat COUNT MOST"
  else                                   => "a setting, a record or a field"
}

fn Parser.add_setting(edit self, words: [Str]) {
  keyword = words[0]
  if not @types.is_empty() { fail @error("{keyword} has to come before the first record") }
  if @settings_seen.has(keyword) { fail @error("{keyword} is given twice") }
  @settings_seen.push(keyword)

  match words {
    ["length", "variable"] => @length = :variable
    ["length", size] => @length = :fixed(@read_size(size))
    ["encoding", name] => {
      known = Encoding.all.map(encoding => encoding.name).join(", ")
      @page = CodePage(Encoding.from_name(name) else fail @error("the encodings are {known}"))
    }
    ["positive", _, ..] => @signs.positive = @read_sign_codes(words[1..])
    ["negative", _, ..] => @signs.negative = @read_sign_codes(words[1..])
    ["unsigned", _, ..] => @signs.unsigned = @read_sign_codes(words[1..])
    else => fail @error("expected {usage(keyword)}")
  }

  if @signs.negative.any(code => @signs.positive.has(code) or @signs.unsigned.has(code)) {
    fail @error("a negative code can't also be positive or unsigned")
  }
}

fn Parser.read_sign_codes(self, words: [Str]) -> List<Nibble> {
  words.map(word => {
    if word.size == 1 and word[0].to_digit(16) is some(code) { return Nibble(code) }
    fail @error("{word} isn't one hex digit")
  })
}

fn Parser.read_size(self, word: Str) -> Size {
  if word.parse_digits(10) is some(size) and 1 <= size <= max_length { return size }
  fail @error("{word} isn't a count of bytes from 1 to {max_length}")
}

fn Parser.encode(self, code: Str) -> List<u8> {
  page = @page else fail @error("the encoding has to come first")
  code.char_list().map(character => {
    page.byte_for(character) else fail @error("the encoding has no {character}")
  })
}

fn Parser.check_name(self, name: Str) {
  if name.skip(0, name_characters) < name.size {
    fail @error("a name can only have letters, digits, - and _")
  }
}

fn Parser.check_sign_codes(self, picture: Picture) {
  if picture.is_signed and (@signs.positive.is_empty() or @signs.negative.is_empty()) {
    fail @error("a picture with an S needs the positive and negative codes")
  }

  if not picture.is_signed and @signs.unsigned.is_empty() {
    fail @error("a picture with no S needs the unsigned codes")
  }
}

fn Parser.current(self) -> Size {
  Size.of(@types.size - 1) else fail @error("a field has to come after a record line")
}

fn Parser.add_record(edit self, name: Str) {
  @end_record()
  @check_name(name)
  if @types.any(record => record.name == name) { fail @error("{name} is given twice") }
  @types.push(PartialType {
    line: @line,
    name,
    size: if @length == :variable { prefix_size } else { 0 },
  })
}

fn Parser.add_type_field(edit self, code: [u8]) {
  index = @current()
  if not @types[index].code.is_empty() { fail @error("a record has only one type field") }
  if @types[index].repeat is not none { fail @error("the type field can't be repeated") }
  if @types.first_where(record => record.code == code) is some(other) {
    fail @error("{other.name} has the same type code")
  }

  edit record = @types[index]
  record.code = code
  record.type_at = record.size
  record.size += code.size
}

fn Parser.add_packed(edit self, keyword: Str, name: Str, text: Str, is_optional: Bool) {
  picture = Picture.parse(text) else fail @error("{text} isn't a picture such as S9(7)V99")
  @check_sign_codes(picture)
  (size, is_totaled) = (picture.packed_size(), keyword == "amount")
  optional: Optional? = if is_optional {
    Optional { at: 0, size, blank: @encode(" ")[0] }
  } else {
    none
  }

  @add_field(Field { name, size, kind: :packed(picture), is_totaled, optional })
  if not is_totaled and text.find_in(sign_or_point) is none { @types[@current()].counts.push(name) }
}

// Puts the field after the last one, and gives it a column.
fn Parser.add_field(edit self, field: Field) {
  (index, name) = (@current(), field.name[..])
  @check_name(name)
  if fixed_columns.has(name) or @types[index].names.has(name) {
    fail @error("the name {name} is taken")
  }

  column = @column_of(if @types[index].repeat is none { copy name } else { column_name(name, 0) })
  edit record = @types[index]
  placed = Field { ..field.moved_to(record.repeat?.size else record.size), column }
  if edit record.repeat is some(repeat) {
    repeat.fields.push(placed)
  } else {
    record.fields.push(placed)
  }

  record.names.add(name)
  record.grow(field.size)
}

fn Parser.add_repeat(edit self, name: Str, most_word: Str) {
  index = @current()
  record = @types[index]
  if @length != :variable { fail @error("repeat needs length variable") }
  if record.repeat is not none { fail @error("a record has only one repeat") }
  count = record.fields.first_where(field => field.name == name and record.counts.has(name))
    else fail @error("{name} isn't an earlier number of this record with no S or V")
  if most_word.parse_digits(10) is not some(most) or not 1 <= most <= max_length {
    fail @error("{most_word} isn't a count of occurrences from 1 to {max_length}")
  }

  repeat = Repeat { count, most: u16(most), size: 0, fields: [], columns: [] }
  @types[index].repeat = repeat
}

// Gives each occurrence of the last record its columns, once they're known not to be too many.
fn Parser.end_record(edit self) {
  record = @types.last() else return
  repeat = record.repeat else return
  if repeat.size == 0 { fail record.error("needs a field after its repeat") }
  record.check_size(:variable)

  var columns = List<Size>()
  for index in 0..Int(repeat.most) {
    for field in repeat.fields { columns.push(@column_of(column_name(field.name, index))) }
  }

  @types[@current()].repeat = Repeat { ..repeat, columns }
}

fn Parser.column_of(edit self, name: Str) -> Size { @columns.get_or_insert(name, @columns.size) }

fn Parser.finish(edit self) -> Layout {
  @end_record()
  length = @length else fail @error("the layout has no length")
  page = @page else fail @error("the layout has no encoding")
  first = @types.first() else fail @error("the layout has no record")
  (type_at, type_size) = (first.type_at, first.code.size)

  for record in @types {
    record.check_size(length)
    if @types.size > 1 and record.code.is_empty() { fail record.error("needs a type field") }
    if (record.type_at, record.code.size) != (type_at, type_size) {
      fail record.error("needs its type field in the same bytes as {first.name}")
    }
  }

  types = @types.map(record => RecordType {
    name: record.name,
    code: record.code,
    size: record.size,
    fields: record.fields,
    repeat: record.repeat,
  })

  longest = types.map(record => record.max_size()).max() else panic("there's a first record")
  Layout {
    length: longest,
    is_variable: length is :variable,
    page,
    signs: @signs,
    type_at,
    type_size,
    types,
    columns: @columns.keys(),
  }
}

fn PartialType.grow(edit self, bytes: Size) {
  if edit @repeat is some(repeat) { repeat.size += bytes } else { @size += bytes }
}

fn PartialType.check_size(self, length: Length) {
  match length {
    :fixed(size) => if @size != size { fail @error("adds up to {@size}, but the length is {size}") }
    :variable => {
      repeated = @repeat.map(repeat => repeat.most * repeat.size) else 0
      (size, most) = (@size + repeated - prefix_size, max_length - prefix_size)
      if not 1 <= size <= most {
        fail @error("adds up to {size}, which isn't from 1 to {most}")
      }
    }
  }
}

fn PartialType.error(self, problem: Str) -> LayoutError {
  LayoutError { line: @line, message: "{@name} {problem}" }
}
