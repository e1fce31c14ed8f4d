// Text fields: from a one-byte code page to a CSV cell in UTF-8, and back, with nothing lost.
//
// A byte that has no printable character is spelled \xNN, so a row never takes more than one line.
import ./buffers { put_byte }

pub type Encoding = ascii | latin1 | cp037 | cp273 | cp500 | cp1140

// The characters of the bytes 40 to FE in each EBCDIC code page. The other bytes are controls.
const cp037 = " \u{a0}âäàáãåçñ¢.<(+|&éêëèíîïìß!$*);¬-/ÂÄÀÁÃÅÇÑ¦,%_>?øÉÊËÈÍÎÏÌ`:#@'=\""
  + "Øabcdefghi«»ðýþ±°jklmnopqrªºæ¸Æ¤µ~stuvwxyz¡¿ÐÝÞ®^£¥·©§¶¼½¾[]¯¨´×"
  + "\{ABCDEFGHI\u{ad}ôöòóõ}JKLMNOPQR¹ûüùúÿ\\÷STUVWXYZ²ÔÖÒÓÕ0123456789³ÛÜÙÚ"

const cp273 = " \u{a0}â\{àáãåçñÄ.<(+!&éêëèíîïì~Ü$*);^-/Â[ÀÁÃÅÇÑö,%_>?øÉÊËÈÍÎÏÌ`:#§'=\""
  + "Øabcdefghi«»ðýþ±°jklmnopqrªºæ¸Æ¤µßstuvwxyz¡¿ÐÝÞ®¢£¥·©@¶¼½¾¬|‾¨´×"
  + "äABCDEFGHI\u{ad}ô¦òóõüJKLMNOPQR¹û}ùúÿÖ÷STUVWXYZ²Ô\\ÒÓÕ0123456789³Û]ÙÚ"

const cp500 = " \u{a0}âäàáãåçñ[.<(+!&éêëèíîïìß]$*);^-/ÂÄÀÁÃÅÇÑ¦,%_>?øÉÊËÈÍÎÏÌ`:#@'=\""
  + "Øabcdefghi«»ðýþ±°jklmnopqrªºæ¸Æ¤µ~stuvwxyz¡¿ÐÝÞ®¢£¥·©§¶¼½¾¬|¯¨´×"
  + "\{ABCDEFGHI\u{ad}ôöòóõ}JKLMNOPQR¹ûüùúÿ\\÷STUVWXYZ²ÔÖÒÓÕ0123456789³ÛÜÙÚ"

fn Encoding.printable(self, byte: u8) -> Char? {
  match self {
    :ascii => if byte is 0x20..=0x7e { Char(byte) } else { none }
    :latin1 => if byte is 0x20..=0x7e | 0xa0..=0xff { Char(byte) } else { none }
    :cp037 => ebcdic(cp037, byte)
    :cp273 => ebcdic(cp273, byte)
    :cp500 => ebcdic(cp500, byte)
    :cp1140 => if byte == 0x9f { '€' } else { ebcdic(cp037, byte) }
  }
}

fn ebcdic(characters: Str, byte: u8) -> Char? { characters.char_list().get(Int(byte) - 0x40) }

pub type CodePage {
  pub readonly blank: u8,
  // How each byte is written inside a cell.
  spellings: List<Text>,
  // The fast paths, for the ASCII characters that need no quotes and no escape. Others have 0.
  to_plain: [u8; 256],
  from_plain: [u8; 256],
  bytes_by_character: Map<Char, u8>,
}

pub fn CodePage.new(encoding: Encoding) -> CodePage {
  var spellings = List<Text>(), bytes_by_character = Map<Char, u8>()
  var to_plain = [u8(0); 256], from_plain = [u8(0); 256]
  for byte in 0..256 {
    character = encoding.printable(u8(byte)) else {
      spellings.push("\\x{byte.hex(2).upper_ascii()}")
      continue
    }

    spellings.push(if character is '"' | '\\' { "{character}{character}" } else { "{character}" })
    bytes_by_character[character] = u8(byte)
    if Int(character) < 128 and character is not '"' | '\\' | ',' {
      to_plain[byte] = u8(Int(character))
      from_plain[Int(character)] = u8(byte)
    }
  }

  CodePage { blank: from_plain[0x20], spellings, to_plain, from_plain, bytes_by_character }
}

// The most that `write_cell` writes for a field of this size: an escape for each byte, and quotes.
pub fn max_cell_size(field_size: Size) -> Size { 4 * field_size + 2 }

// Writes a field as a CSV cell, without its trailing blanks.
pub inline fn CodePage.write_cell(self, edit out: [u8], at: Size, field: [u8]) -> Size {
  edit cell = out[at..at + field.size]
  var size: Size = 0, smallest: u8 = 255
  for i, byte in field {
    plain = @to_plain[Int(byte)]
    cell[i] = plain
    smallest = min(smallest, plain)
    size = if plain == ' ' { size } else { i + 1 }
  }

  if smallest > 0 { at + size } else { @write_spelled(edit out, at, field[..size]) }
}

fn CodePage.write_spelled(self, edit out: [u8], start: Size, field: [u8]) -> Size {
  is_quoted = field.any(byte => @spellings[Int(byte)][0] is ',' | '"')
  var at = start
  if is_quoted { at = put_byte(edit out, at, '"') }
  for byte in field {
    for part in @spellings[Int(byte)].bytes { at = put_byte(edit out, at, part) }
  }

  if is_quoted { put_byte(edit out, at, '"') } else { at }
}

// Returns a cell that spells all the bytes, even trailing blanks.
pub fn CodePage.spell(self, bytes: [u8]) -> Text {
  var out = List.filled(max_cell_size(bytes.size), u8(0))
  size = @write_spelled(edit out, 0, bytes)
  out[..size].utf8() else panic("every spelling is UTF-8")
}

pub type TextFault = bad_character | too_long

// Fills a field from a cell, and pads it with blanks. The cell has lost any quotes around it, but
// those inside it are still doubled.
pub inline fn CodePage.read_cell(self, cell: [u8], edit field: [u8]) {
  var at: Size = 0, filled: Size = 0
  while at < cell.size {
    plain = @from_plain[Int(cell[at])]
    (byte, size) = if plain != 0 {
      (plain, Size(1))
    } else {
      @read_spelled(cell[at..]) else fail TextFault.bad_character
    }

    if filled == field.size { fail TextFault.too_long }
    field[filled] = byte
    filled += 1
    at += size
  }

  field[filled..].fill(@blank)
}

// Returns the byte that's spelled at the start of `text`, and the size of its spelling.
fn CodePage.read_spelled(self, text: [u8]) -> (u8, Size)? {
  match text {
    ['\\', 'x', high, low, ..] => (u8(16 * (try high.to_digit(16)) + (try low.to_digit(16))), 4)
    ['\\', '\\', ..] | ['"', '"', ..] => (try @byte_for(Char(text[0])), 2)
    ['\\', ..] | ['"', ..] => none
    else => {
      (character, size) = try text.decode_char(0)
      (try @byte_for(character), size)
    }
  }
}

pub fn CodePage.byte_for(self, character: Char) -> u8? { @bytes_by_character.get(character) }
