// What a file's records look like. src/layout_file.stet reads this from the user's description.
import ./amounts { Picture }
import ./code_page { CodePage }
import ./nibbles { Nibble }

// The first code of each list is the one that packing writes.
pub data SignCodes {
  positive: List<Nibble> = [],
  negative: List<Nibble> = [],
  unsigned: List<Nibble> = [],
}

// For each nibble, all ones if it's a negative sign, and otherwise 0.
pub fn SignCodes.negative_table(self) -> [u8; 16] {
  var masks = [u8(0); 16]
  for code in @negative { masks[Int(code)] = 0xff }
  masks
}

pub type Kind = text | hex | packed(Picture)

// `column` is the field's position in a row of the readable file, counting from 0.
pub data Field { name: Text, at: Size, size: Size, kind: Kind, is_totaled: Bool, column: Size }

// The position of a packed field's sign among its record's nibbles.
pub fn Field.sign_at(self) -> Size { 2 * (@at + @size) - 1 }

// `code` is what the type field holds. `fields` are in the order of their bytes, and leave out the
// type field and filler.
pub data RecordType { name: Text, code: List<u8>, fields: List<Field> }

// Every row starts with these. The fields' columns follow, and fields of one name share a column.
pub const fixed_columns: List<Text> = ["record", "type"]
pub const type_column = 1

// A layout that has no type field has one record type, and a `type_size` of 0.
pub data Layout {
  length: Size,
  page: CodePage,
  signs: SignCodes,
  type_at: Size,
  type_size: Size,
  types: List<RecordType>,
  columns: List<Text>,
} where length > 0

pub fn Layout.header(self) -> Text { @columns.join(",") + "\n" }
