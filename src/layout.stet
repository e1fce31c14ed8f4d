// What a file's records look like. src/layout_file.stet reads this from the user's description.
import ./amounts { Picture }
import ./code_page { CodePage }
import ./lookup { Lookup }
import ./nibbles { Nibble, decimal_value, nibble_of }
import ./optionals { Optional }
import ./prefixes

pub data SignCodes {
  positive: List<Nibble> = [],
  negative: List<Nibble> = [],
  unsigned: List<Nibble> = [],
}

// For each nibble, all ones if it's a negative sign, and otherwise 0.
pub fn SignCodes.negative_table(self) -> [u8; 16] {
  claim every code in 0..16 {
    result[code] == if @negative.has(u8(code)) { 0xff } else { 0 }
  }

  var masks = [u8(0); 16]
  for code in @negative { masks[Int(code)] = 0xff }
  masks
}

// The codes that a value may be packed with.
inline fn SignCodes.codes_for(self, picture: Picture, is_negative: Bool) -> [Nibble] {
  if not picture.is_signed { @unsigned } else if is_negative { @negative } else { @positive }
}

// The code that packing writes, unless an optional field's value would then look unset.
pub inline fn SignCodes.usual_code(self, picture: Picture, is_negative: Bool) -> Nibble {
  // It looks up both, since a branch on the sign would be hard to predict.
  [@codes_for(picture, false)[0], @codes_for(picture, true)[0]][Int(is_negative)]
}

// The code for such a value. Blanks and zero bytes end in the code 0, so any other will do.
pub fn SignCodes.other_than_zero(self, picture: Picture, is_negative: Bool) -> Nibble? {
  @codes_for(picture, is_negative).first_where(code => code != 0)
}

pub type Kind = text | hex | packed(Picture)

// `column` is the field's position in a row of the readable file, counting from 0. `optional` is
// none unless the field may be unset.
pub data Field {
  name: Text,
  at: Size = 0,
  size: Size,
  kind: Kind,
  is_totaled: Bool = false,
  optional: Optional? = none,
  column: Size = 0,
}
  where kind is not :packed(picture) or size == picture.packed_size(),
    optional is not some(given) or (given.at == at and given.size == size)

pub fn Field.moved_to(self, at: Size) -> Field {
  Field { ..self, at, optional: @optional.map(optional => Optional { ..optional, at }) }
}

pub spec fn Field.is_unset(self, bytes: [u8], start: Int) -> Bool {
  @optional is some(optional) and optional.is_unset_in(bytes, start)
}

// The position of a packed field's sign among its record's nibbles.
pub fn Field.sign_at(self) -> Size { 2 * (@at + @size) - 1 }

// A packed field has digits, with zeros in front of those of its picture, and then a known sign.
// Or else it's optional, and unset.
pub spec fn Field.is_sound(self, signs: SignCodes, bytes: [u8], start: Int) -> Bool {
  :packed(picture) = @kind else return true
  if @is_unset(bytes, start) { return true }
  sign_at = 2 * (@at + @size) - 1
  sign = nibble_of(bytes, start, sign_at)
  is_known = if picture.is_signed {
    signs.positive.has(sign) or signs.negative.has(sign)
  } else {
    signs.unsigned.has(sign)
  }

  is_known and every position in 2 * @at..sign_at {
    nibble_of(bytes, start, position) <= if position < sign_at - picture.digits { 0 } else { 9 }
  }
}

// Unless the layout lists the sign code 0, making a field optional loses none of its values: what's
// unset would otherwise have been rejected. Every encoding's blank ends in 0.
pub proof fn Field.loses_no_value(self, signs: SignCodes, bytes: [u8], start: Int) {
  require @kind is :packed(_), @optional?.blank is some(0x20 | 0x40)
  require not (signs.positive + signs.negative + signs.unsigned).has(0)
  claim if Field { ..self, optional: none }.is_sound(signs, bytes, start) {
    @is_sound(signs, bytes, start) and not @is_unset(bytes, start)
  }
}

// These are in the order of their bytes, and leave out the type field and filler.
pub type Fields = List<Field>
  where every i in 1..it.size { it[i - 1].at + it[i - 1].size <= it[i].at }

pub proof fn fields_are_apart(fields: Fields) {
  claim every j in 0..fields.size {
    every i in 0..j { fields[i].at + fields[i].size <= fields[j].at }
  }
}

pub spec fn are_sound(fields: [Field], signs: SignCodes, bytes: [u8], start: Int) -> Bool {
  every field in fields { field.is_sound(signs, bytes, start) }
}

// What follows a `repeat` line, which README.md calls a group. It occurs up to `most` times, in
// `size` bytes each, and its fields' positions count from the start of an occurrence. `columns` has
// those of the first occurrence's fields, then the second's, and so on.
pub data Repeat { count: Field, most: u16, size: Size, fields: Fields, columns: List<Size> }

// The number in the count field of the record that starts at `bytes[start]`. One that's unset calls
// for no occurrences.
pub spec fn Repeat.count_at(self, bytes: [u8], start: Int) -> Int {
  if @count.is_unset(bytes, start) { return 0 }
  decimal_value(bytes, start, 2 * @count.at, 2 * (@count.at + @count.size) - 1)
}

// Returns none if the count is above `most`. It doesn't check the count's digits or its sign.
pub inline fn Repeat.read_count(self, bytes: [u8], start: Size) -> u16? {
  claim (result is none) == (@count_at(bytes, start) > @most)
  claim if result is some(count) { count == @count_at(bytes, start) }

  if @count.optional is some(optional) and optional.is_unset(bytes, start) { return 0 }

  // A count may have any number of digits, so it stops growing once it's too large.
  var count = 0
  for position in 2 * @count.at..@count.sign_at() {
    invariant count == min(decimal_value(bytes, start, 2 * @count.at, position), @most + 1)

    byte = bytes[start + position / 2]
    count =
      min(10 * count + (if position % 2 == 0 { byte / 16 } else { byte % 16 }), Int(@most) + 1)
  }

  if count <= @most { u16(count) } else { none }
}

// The fields of an occurrence, with its own columns and their names. The first has the index 0.
pub fn Repeat.occurrence(self, index: Size) -> List<Field> {
  List.filled_by(@fields.size, i => Field {
    ..@fields[i],
    name: column_name(@fields[i].name, index),
    column: @columns[index * @fields.size + i],
  })
}

pub fn column_name(field: Str, occurrence: Size) -> Text { "{field}.{occurrence + 1}" }

// `code` is what the type field holds. `size` and `fields` stop where any `repeat` starts. The size
// and the fields' positions count any prefix.
pub data RecordType { name: Text, code: List<u8>, size: Size, fields: Fields, repeat: Repeat? }

// The size of a record with this many occurrences, which is also where the next would start.
pub inline fn RecordType.size_with(self, count: Size) -> Size {
  if @repeat is some(repeat) { @size + count * repeat.size } else { @size }
}

pub fn RecordType.repeated_fields(self) -> Fields {
  if @repeat is some(repeat) { repeat.fields } else { [] }
}

pub fn RecordType.most(self) -> Size { @repeat?.most else 0 }

pub fn RecordType.max_size(self) -> Size { @size_with(@most()) }

// The fields of a record that has every occurrence, at their positions in it.
pub fn RecordType.all_fields(self) -> List<Field> {
  repeat = @repeat else return @fields
  var fields: List<Field> = copy @fields
  for index in 0..Int(repeat.most) {
    for field in repeat.occurrence(index) {
      fields.push(field.moved_to(@size_with(index) + field.at))
    }
  }

  fields
}

// The record's count is within its limit, and it has just the bytes that its type and count call
// for.
pub spec fn RecordType.has_length(self, bytes: [u8], start: Int, size: Int) -> Bool {
  repeat = @repeat else return size == @size
  count = repeat.count_at(bytes, start)
  count <= repeat.most and size == @size + count * repeat.size
}

pub spec fn RecordType.has_sound_occurrences(
  self,
  signs: SignCodes,
  bytes: [u8],
  start: Int,
) -> Bool {
  repeat = @repeat else return true
  every index in 0..repeat.count_at(bytes, start) {
    are_sound(repeat.fields, signs, bytes, start + @size + index * repeat.size)
  }
}

// Every row starts with these. The fields' columns follow, and fields of one name share a column.
pub const fixed_columns: List<Text> = ["record", "type"]
pub const type_column = 1

// A layout that has no type field has one record type, and a `type_size` of 0. If it's variable,
// each record starts with a prefix, and `length` is that of the longest.
pub data Layout {
  length: Size,
  is_variable: Bool,
  page: CodePage,
  signs: SignCodes,
  type_at: Size,
  type_size: Size,
  types: List<RecordType>,
  columns: List<Text>,
} where length > 0

// The `size` bytes from `start` on are a record of this type that can be trusted.
pub spec fn Layout.is_sound(self, record: RecordType, bytes: [u8], start: Int, size: Int) -> Bool {
  are_sound(record.fields, @signs, bytes, start)
    and (not @is_variable
      or (record.has_length(bytes, start, size)
        and record.has_sound_occurrences(@signs, bytes, start)))
}

// A record with every occurrence, which has its type code, and blanks elsewhere.
pub fn Layout.blank_record(self, record: RecordType) -> List<u8> {
  var bytes = List.filled(record.max_size(), @page.blank)
  if @is_variable { prefixes.write(edit bytes) }
  bytes[@type_at..@type_at + @type_size].copy_from(record.code)
  bytes
}

// Finds a type's index by its name.
pub fn Layout.type_names(self) -> Lookup { Lookup(@types.map(record => copy record.name.bytes)) }

pub fn Layout.header(self) -> Text { @columns.join(",") + "\n" }
