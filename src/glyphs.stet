// What each lane of a strip shows, and what the claims say that those lanes write for a record.
part of rows

// What a lane of a strip shows. `at` and `sign_at` are positions among a record's nibbles. An
// amount starts with a `minus`, and then has a `leading` digit for each one before its units.
type Glyph =
  | fixed(Character)
  | nibble(at: Size)
  | minus(sign_at: Size)
  | leading(at: Size, sign_at: Size)

type Character = u8 where it != 0

fn glyphs_of(picture: Picture, sign_at: Size) -> List<Glyph> {
  claim result.size == picture.max_cell_size(), has_amount(result, 0, picture, sign_at)

  (first, point) = (sign_at - picture.digits, sign_at - picture.places)
  var glyphs: List<Glyph> = [:minus(sign_at)]
  for at in first..point - 1 {
    invariant glyphs.size == 1 + at - first,
      every i, glyph in glyphs { glyph.is_in_amount(i, picture, sign_at) }

    glyphs.push(:leading(at, sign_at))
  }

  glyphs.push(if first == point { :fixed('0') } else { :nibble(point - 1) })
  if picture.places > 0 { glyphs.push(:fixed('.')) }
  for at in point..sign_at { glyphs.push(:nibble(at)) }

  glyphs
}

// The record that starts at `bytes[start]`.
spec data Record { bytes: List<u8>, start: Int, negative_signs: [u8; 16] }

spec fn record_of(records: Records, member: Int, negative_signs: [u8; 16]) -> Record {
  Record { bytes: records.bytes, start: records.start(member), negative_signs }
}

spec fn Record.nibble(self, at: Int) -> Nibble { nibble_of(@bytes, @start, at) }

// A lane is padding if it comes before its amount's first digit that isn't a leading zero.
spec fn Record.is_padding(self, glyphs: [Glyph], lane: Int) -> Bool {
  decreases max(lane + 1, 0)

  match glyphs.get(lane) {
    some(:minus(_)) => true
    some(:leading(at, _)) => @nibble(at) == 0 and @is_padding(glyphs, lane - 1)
    else => false
  }
}

spec fn Record.is_negative(self, glyph: Glyph) -> Bool {
  match glyph {
    :minus(sign_at) | :leading(_, sign_at) => @negative_signs[Int(@nibble(sign_at))] != 0
    :fixed(_) | :nibble(_) => false
  }
}

// The last lane of a negative amount's padding has its minus.
spec fn Record.has_minus(self, glyphs: [Glyph], lane: Int) -> Bool {
  glyphs.get(lane) is some(glyph)
    and @is_negative(glyph)
    and @is_padding(glyphs, lane)
    and not @is_padding(glyphs, lane + 1)
}

spec fn Record.character(self, glyph: Glyph) -> u8 {
  match glyph {
    :fixed(character) => character
    :nibble(at) | :leading(at, _) => hex_digit(@nibble(at))
    :minus(_) => '-'
  }
}

// What the first `count` lanes write. Padding writes nothing but its minus.
spec fn Record.written(self, glyphs: [Glyph], count: Int) -> [u8] {
  decreases max(count, 0)

  glyph = glyphs.get(count - 1) else return []
  before = @written(glyphs, count - 1)
  if @has_minus(glyphs, count - 1) { return before + "-" }
  if @is_padding(glyphs, count - 1) { before } else { before + [@character(glyph)] }
}

spec fn Record.digits(self, from: Int, to: Int) -> [u8] {
  range_list(from, to).map(at => hex_digit(@nibble(at)))
}

// The first nibble from `from` on that isn't 0, or else `last`.
spec fn Record.first_shown(self, from: Int, last: Int) -> Int {
  decreases max(last - from, 0)
  claim from <= result <= max(from, last), result >= last or @nibble(result) != 0
  claim every at in from..result { @nibble(at) == 0 }

  if from >= last or @nibble(from) != 0 { from } else { @first_shown(from + 1, last) }
}

// An amount's cell in records.csv.
spec fn Record.amount(self, picture: Picture, sign_at: Int) -> [u8] {
  (first, point) = (sign_at - picture.digits, sign_at - picture.places)
  sign: [u8] = if @negative_signs[Int(@nibble(sign_at))] != 0 { "-" } else { "" }
  whole: [u8] = if first == point { "0" } else { @digits(@first_shown(first, point - 1), point) }
  fraction: [u8] = if point == sign_at { "" } else { "." + @digits(point, sign_at) }
  sign + whole + fraction
}
