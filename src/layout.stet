// What a file's records look like. src/layout_file.stet reads this from the user's description.
import ./amounts { Picture }
import ./code_page { CodePage }
import ./nibbles { Nibble, nibble_of }
import ./prefixes

// The first code of each list is the one that packing writes.
pub data SignCodes {
  positive: List<Nibble> = [],
  negative: List<Nibble> = [],
  unsigned: List<Nibble> = [],
}

// For each nibble, all ones if it's a negative sign, and otherwise 0.
pub fn SignCodes.negative_table(self) -> [u8; 16] {
  claim every code in 0..16 {
    result[code] == if @negative.has(u8(code)) { 0xff } else { 0 }
  }

  var masks = [u8(0); 16]
  for code in @negative { masks[Int(code)] = 0xff }
  masks
}

pub type Kind = text | hex | packed(Picture)

// `column` is the field's position in a row of the readable file, counting from 0.
pub data Field { name: Text, at: Size, size: Size, kind: Kind, is_totaled: Bool, column: Size }
  where kind is not :packed(picture) or size == picture.packed_size()

// The position of a packed field's sign among its record's nibbles.
pub fn Field.sign_at(self) -> Size { 2 * (@at + @size) - 1 }

// A packed field has digits, with zeros in front of those of its picture, and then a known sign.
pub spec fn Field.is_sound(self, signs: SignCodes, bytes: [u8], start: Int) -> Bool {
  :packed(picture) = @kind else return true
  sign_at = 2 * (@at + @size) - 1
  sign = nibble_of(bytes, start, sign_at)
  is_known = if picture.is_signed {
    signs.positive.has(sign) or signs.negative.has(sign)
  } else {
    signs.unsigned.has(sign)
  }

  is_known and every position in 2 * @at..sign_at {
    nibble_of(bytes, start, position) <= if position < sign_at - picture.digits { 0 } else { 9 }
  }
}

// `code` is what the type field holds. `fields` are in the order of their bytes, and leave out the
// type field and filler. `size` and the fields' positions count any prefix.
pub data RecordType { name: Text, code: List<u8>, size: Size, fields: List<Field> }
  where every i in 1..fields.size { fields[i - 1].at + fields[i - 1].size <= fields[i].at }

pub proof fn RecordType.fields_are_apart(self) {
  claim every j in 0..@fields.size {
    every i in 0..j { @fields[i].at + @fields[i].size <= @fields[j].at }
  }
}

pub spec fn RecordType.is_sound(self, signs: SignCodes, bytes: [u8], start: Int) -> Bool {
  every field in @fields { field.is_sound(signs, bytes, start) }
}

// Every row starts with these. The fields' columns follow, and fields of one name share a column.
pub const fixed_columns: List<Text> = ["record", "type"]
pub const type_column = 1

// A layout that has no type field has one record type, and a `type_size` of 0. If it's variable,
// each record starts with a prefix, and `length` is that of the longest.
pub data Layout {
  length: Size,
  is_variable: Bool,
  page: CodePage,
  signs: SignCodes,
  type_at: Size,
  type_size: Size,
  types: List<RecordType>,
  columns: List<Text>,
} where length > 0

// A record with its type code, and blanks elsewhere.
pub fn Layout.blank_record(self, record: RecordType) -> List<u8> {
  var bytes = List.filled(record.size, @page.blank)
  if @is_variable { prefixes.write(edit bytes) }
  bytes[@type_at..@type_at + @type_size].copy_from(record.code)
  bytes
}

pub fn Layout.header(self) -> Text { @columns.join(",") + "\n" }
