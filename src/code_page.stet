// Text fields: from a one-byte code page to a CSV cell in UTF-8, and back, with nothing lost.
//
// A byte that has no printable character is spelled \xNN, so a row never takes more than one line.
import masks
import ./buffers { Vector, first_lanes, load, store, vector_size }

pub type Encoding = ascii | latin1 | cp037 | cp273 | cp500 | cp1140

// The characters of the bytes 40 to FE in each EBCDIC code page. The other bytes are controls.
const cp037 = " \u{a0}âäàáãåçñ¢.<(+|&éêëèíîïìß!$*);¬-/ÂÄÀÁÃÅÇÑ¦,%_>?øÉÊËÈÍÎÏÌ`:#@'=\""
  + "Øabcdefghi«»ðýþ±°jklmnopqrªºæ¸Æ¤µ~stuvwxyz¡¿ÐÝÞ®^£¥·©§¶¼½¾[]¯¨´×"
  + "\{ABCDEFGHI\u{ad}ôöòóõ}JKLMNOPQR¹ûüùúÿ\\÷STUVWXYZ²ÔÖÒÓÕ0123456789³ÛÜÙÚ"

const cp273 = " \u{a0}â\{àáãåçñÄ.<(+!&éêëèíîïì~Ü$*);^-/Â[ÀÁÃÅÇÑö,%_>?øÉÊËÈÍÎÏÌ`:#§'=\""
  + "Øabcdefghi«»ðýþ±°jklmnopqrªºæ¸Æ¤µßstuvwxyz¡¿ÐÝÞ®¢£¥·©@¶¼½¾¬|‾¨´×"
  + "äABCDEFGHI\u{ad}ô¦òóõüJKLMNOPQR¹û}ùúÿÖ÷STUVWXYZ²Ô\\ÒÓÕ0123456789³Û]ÙÚ"

const cp500 = " \u{a0}âäàáãåçñ[.<(+!&éêëèíîïìß]$*);^-/ÂÄÀÁÃÅÇÑ¦,%_>?øÉÊËÈÍÎÏÌ`:#@'=\""
  + "Øabcdefghi«»ðýþ±°jklmnopqrªºæ¸Æ¤µ~stuvwxyz¡¿ÐÝÞ®¢£¥·©§¶¼½¾¬|¯¨´×"
  + "\{ABCDEFGHI\u{ad}ôöòóõ}JKLMNOPQR¹ûüùúÿ\\÷STUVWXYZ²ÔÖÒÓÕ0123456789³ÛÜÙÚ"

fn Encoding.printable(self, byte: u8) -> Char? {
  match self {
    :ascii => if byte is 0x20..=0x7e { Char(byte) } else { none }
    :latin1 => if byte is 0x20..=0x7e | 0xa0..=0xff { Char(byte) } else { none }
    :cp037 => ebcdic(cp037, byte)
    :cp273 => ebcdic(cp273, byte)
    :cp500 => ebcdic(cp500, byte)
    :cp1140 => if byte == 0x9f { '€' } else { ebcdic(cp037, byte) }
  }
}

fn ebcdic(characters: Str, byte: u8) -> Char? { characters.char_list().get(Int(byte) - 0x40) }

// How a byte is written inside a cell. It's the first `size` of `bytes`.
type Spelling { bytes: [u8; 4], size: u8, needs_quotes: Bool }

fn Spelling.new(text: Str) -> Spelling {
  var bytes = [u8(0); 4]
  bytes[..text.size].copy_from(text)
  Spelling { bytes, size: u8(text.size), needs_quotes: text[0] is ',' | '"' }
}

pub type CodePage {
  pub readonly blank: u8,
  spellings: [Spelling; 256],
  // The fast paths, for the ASCII characters that need no quotes and no escape. Others have 0.
  to_plain: [Vector; 4],
  from_plain: [Vector; 4],
  bytes_by_character: Map<Char, u8>,
}

pub fn CodePage.new(encoding: Encoding) -> CodePage {
  var spellings = [Spelling(" "); 256], bytes_by_character = Map<Char, u8>()
  var to_plain = [[u8(0); vector_size]; 4], from_plain = [[u8(0); vector_size]; 4]
  for byte in 0..256 {
    character = encoding.printable(u8(byte)) else {
      spellings[byte] = Spelling("\\x{byte.hex(2).upper_ascii()}")
      continue
    }

    spellings[byte] = Spelling("{character}".repeat(if character is '"' | '\\' { 2 } else { 1 }))
    bytes_by_character[character] = u8(byte)
    if Int(character) < 128 and character is not '"' | '\\' | ',' {
      to_plain[byte / vector_size][byte % vector_size] = u8(Int(character))
      from_plain[Int(character) / vector_size][Int(character) % vector_size] = u8(byte)
    }
  }

  CodePage { blank: from_plain[0][0x20], spellings, to_plain, from_plain, bytes_by_character }
}

// The most that `write_cell` writes for a field of this size: an escape for each byte, and quotes.
pub fn max_cell_size(field_size: Size) -> Size { 4 * field_size + 2 }

// Writes the field of `size` bytes at `from` as a CSV cell, without its trailing blanks. Both
// buffers need slack.
pub simd fn CodePage.write_cell(
  self,
  edit out: [u8],
  at: Size,
  record: [u8],
  from: Size,
  size: Size,
) -> Size {
  var used: Size = 0, is_plain = true
  for done in 0..size by vector_size {
    piece = @decode(load(record, from + done), first_lanes(size - done))
    store(edit out, at + done, piece.text)
    is_plain &= piece.is_plain
    if piece.used > 0 { used = done + piece.used }
  }

  if is_plain { at + used } else { @write_spelled(edit out, at, record[from..from + used]) }
}

// Only blanks come after the first `used` lanes. `text` is only right if it `is_plain`.
pub data Decoded { text: Vector, used: Int where 0 <= it <= vector_size, is_plain: Bool }

// `in_field` is a mask of the lanes that count.
pub inline fn CodePage.decode(self, bytes: Vector, in_field: u64) -> Decoded {
  var text: Vector = [0; vector_size]
  for k in 0..vector_size {
    low = look_up(@to_plain[0], @to_plain[1], bytes[k])
    high = look_up(@to_plain[2], @to_plain[3], bytes[k])
    text[k] = if bytes[k] >= 128 { high } else { low }
  }

  Decoded {
    text,
    used: (masks.bitmask_x64(k => bytes[k] != @blank) & in_field).bit_width(),
    is_plain: masks.bitmask_x64(k => text[k] == 0) & in_field == 0,
  }
}

// Reads a table of 128 bytes by the low seven bits of `byte`, in a way that becomes a shuffle.
inline fn look_up(first: Vector, second: Vector, byte: u8) -> u8 {
  (low, high) = (first[Int(byte & 63)], second[Int(byte & 63)])
  if byte & 64 != 0 { high } else { low }
}

fn CodePage.write_spelled(self, edit out: [u8], start: Size, field: [u8]) -> Size {
  var is_quoted = false
  for byte in field { is_quoted |= @spellings[Int(byte)].needs_quotes }

  // A quote that isn't wanted is overwritten, or is past the end.
  out[start] = '"'
  var at: Size = start + Int(is_quoted)
  for byte in field {
    spelling = @spellings[Int(byte)]
    out[at..at + 4].copy_from(spelling.bytes)
    at += spelling.size
  }

  out[at] = '"'
  at + Int(is_quoted)
}

// Returns a cell that spells all the bytes, even trailing blanks.
pub fn CodePage.spell(self, bytes: [u8]) -> Text {
  var out = List.filled(max_cell_size(bytes.size), u8(0))
  size = @write_spelled(edit out, 0, bytes)
  out[..size].utf8() else panic("every spelling is UTF-8")
}

// Returns each character's byte, or 0 if it isn't plain. A comma isn't.
pub inline fn CodePage.encode_plain(self, text: Vector) -> Vector {
  var bytes: Vector = [0; vector_size]
  for k in 0..vector_size {
    byte = look_up(@from_plain[0], @from_plain[1], text[k])
    bytes[k] = if text[k] < 128 { byte } else { 0 }
  }

  bytes
}

pub type TextFault = bad_character | too_long

// Fills a field from a cell, and pads it with blanks. The cell has lost any quotes around it, but
// those inside it are still doubled.
pub inline fn CodePage.read_cell(self, cell: [u8], edit field: [u8]) {
  var at: Size = 0, filled: Size = 0
  while at < cell.size {
    plain = @from_plain[cell[at] / vector_size][cell[at] % vector_size]
    (byte, size) = if plain != 0 {
      (plain, Size(1))
    } else {
      @read_spelled(cell[at..]) else fail TextFault.bad_character
    }

    if filled == field.size { fail TextFault.too_long }
    field[filled] = byte
    filled += 1
    at += size
  }

  field[filled..].fill(@blank)
}

// Returns the byte that's spelled at the start of `text`, and the size of its spelling.
fn CodePage.read_spelled(self, text: [u8]) -> (u8, Size)? {
  match text {
    ['\\', 'x', high, low, ..] => (u8(16 * (try high.to_digit(16)) + (try low.to_digit(16))), 4)
    ['\\', '\\', ..] | ['"', '"', ..] => (try @byte_for(Char(text[0])), 2)
    ['\\', ..] | ['"', ..] => none
    else => {
      (character, size) = try text.decode_char(0)
      (try @byte_for(character), size)
    }
  }
}

pub fn CodePage.byte_for(self, character: Char) -> u8? { @bytes_by_character.get(character) }
