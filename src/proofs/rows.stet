// Why a strip's shuffles and masks write what its glyphs say.
part of rows

spec fn are_masks_of(glyph: Glyph?, is_high: Bool, is_minus: Bool, is_leading: Bool) -> Bool {
  is_high == (glyph is some(used) and used.is_high_half())
    and is_minus == (glyph is some(:minus(_)))
    and is_leading == (glyph is some(:leading(_, _)))
}

spec fn is_lane_of(glyph: Glyph, strip_at: u16?, fixed: u8, source: Int, sign: Int) -> Bool {
  match glyph {
    :fixed(character) => fixed == character
    :nibble(at) => fixed == 0 and strip_at is some(from) and from + source == at / 2
    :minus(sign_at) => fixed == '-' and strip_at is some(from) and 2 * (from + sign) + 1 == sign_at
    :leading(at, sign_at) => fixed == 0
      and strip_at is some(from)
      and from + source == at / 2
      and 2 * (from + sign) + 1 == sign_at
  }
}

spec fn Record.is_dropped(self, glyphs: [Glyph], lane: Int) -> Bool {
  @is_padding(glyphs, lane) and not @has_minus(glyphs, lane)
}

// A run starts at the first lane of an amount that isn't dropped.
spec fn Record.starts_run(self, glyphs: [Glyph], lane: Int) -> Bool {
  @has_minus(glyphs, lane) or (@is_dropped(glyphs, lane - 1) and not @is_padding(glyphs, lane))
}

spec fn Record.is_shown(self, glyphs: [Glyph], text: [u8], run_starts: u64) -> Bool {
  glyphs.size <= text.size
    and (every k, glyph in glyphs {
      text[k] == if @has_minus(glyphs, k) { '-' } else { @character(glyph) }
    })
    and every k in 0..64 { has_bit(run_starts, k) == @starts_run(glyphs, k) }
}

spec fn Strip.has_loaded(self, record: Record, bytes: Vector) -> Bool {
  every k in 0..vector_size {
    record.bytes.get(record.start + (@at else 0) + k) == bytes[k]
  }
}

proof fn lane_is_its_own(strip: Strip, record: Record, bytes: Vector, k: masks.Lane64) {
  require k < strip.size, strip.has_loaded(record, bytes)
  claim strip.character_in(bytes, k) == record.character(strip.glyphs[k])

  if strip.glyphs[k] is :nibble(at) | :leading(at, _) {
    byte = bytes[strip.sources[k]]
    prove record.bytes.get(record.start + at / 2) == byte
    prove has_bit(strip.high_halves, k) == (at % 2 == 0)
    prove record.nibble(at) == if (strip.high_halves >> k) & 1 != 0 { byte >> 4 } else { byte & 15 }
    prove hex_digits[Int(record.nibble(at))] == hex_digit(record.nibble(at))
  }
}

// The lanes that the subtraction borrows from, and the minuses where it starts.
spec fn padding_mask(shown: u64, minuses: u64) -> u64 {
  minuses | (~shown & (shown -% (minuses <<% 1)))
}

proof fn borrows_run_up(not_zeros: u64, leading: u64, starts: u64, negatives: u64) {
  spec shown = not_zeros | ~leading
  spec padding = padding_mask(shown, starts)
  spec firsts = shown & ~(shown -% (starts <<% 1))
  spec minuses = (firsts >> 1) & negatives

  require every k in 0..64 { not (has_bit(starts, k) and has_bit(leading, k)) }
  require starts & ((starts | leading) <<% 1) == 0,
    not has_bit(starts, 63),
    not has_bit(leading, 63)

  claim every k in 0..64 {
    has_bit(padding, k)
      == (has_bit(starts, k)
        or has_bit(leading, k) and not has_bit(not_zeros, k) and has_bit(padding, k - 1))
  } by bits

  claim every k in 0..64 {
    has_bit(minuses, k)
      == (has_bit(negatives, k) and has_bit(padding, k) and not has_bit(padding, k + 1))
  } by bits

  claim every k in 0..64 {
    has_bit((firsts & ~(minuses <<% 1)) | minuses, k)
      == (has_bit(minuses, k)
        or has_bit(padding, k - 1) and not has_bit(minuses, k - 1) and not has_bit(padding, k))
  } by bits
}

proof fn mask_is_the_padding(
  strip: Strip,
  record: Record,
  not_zeros: u64,
  padding: u64,
  lane: Int,
) {
  require every k in 0..strip.size {
    has_bit(not_zeros, k) == (record.character(strip.glyphs[k]) != '0')
  }

  require every k in 0..64 {
    has_bit(padding, k)
      == (has_bit(strip.minuses, k)
        or has_bit(strip.leading, k) and not has_bit(not_zeros, k) and has_bit(padding, k - 1))
  }

  decreases max(lane + 1, 0)
  claim has_bit(padding, lane) == record.is_padding(strip.glyphs, lane)

  if lane >= 0 {
    mask_is_the_padding(strip, record, not_zeros, padding, lane - 1)
  }
}

proof fn masks_find_the_padding(
  strip: Strip,
  record: Record,
  bytes: Vector,
  spread: Vector,
  not_zeros: u64,
  negatives: u64,
) {
  spec shown = not_zeros | ~strip.leading
  spec firsts = shown & ~(shown -% (strip.minuses <<% 1))
  spec minuses = (firsts >> 1) & negatives

  require strip.has_loaded(record, bytes)
  require every k in 0..strip.size { spread[k] == record.character(strip.glyphs[k]) }
  require every k in 0..64 { has_bit(not_zeros, k) == (spread[k] != '0') }
  require every k in 0..64 {
    has_bit(negatives, k) == (record.negative_signs[Int(bytes[strip.signs[k]] & 15)] != 0)
  }

  claim every k in 0..64 { has_bit(minuses, k) == record.has_minus(strip.glyphs, k) }
  claim every k in 0..64 {
    has_bit((firsts & ~(minuses <<% 1)) | minuses, k) == record.starts_run(strip.glyphs, k)
  }

  padding = padding_mask(shown, strip.minuses)
  borrows_run_up(not_zeros, strip.leading, strip.minuses, negatives)
  lanes_follow_the_masks(
    strip,
    record,
    bytes,
    not_zeros,
    negatives,
    padding,
    minuses,
    (firsts & ~(minuses <<% 1)) | minuses,
  )
}

proof fn lanes_follow_the_masks(
  strip: Strip,
  record: Record,
  bytes: Vector,
  not_zeros: u64,
  negatives: u64,
  padding: u64,
  minuses: u64,
  run_starts: u64,
) {
  require strip.has_loaded(record, bytes)
  require every k in 0..strip.size {
    has_bit(not_zeros, k) == (record.character(strip.glyphs[k]) != '0')
  }

  require every k in 0..64 {
    has_bit(negatives, k) == (record.negative_signs[Int(bytes[strip.signs[k]] & 15)] != 0)
  }

  require every k in 0..64 {
    has_bit(padding, k)
      == (has_bit(strip.minuses, k)
        or has_bit(strip.leading, k) and not has_bit(not_zeros, k) and has_bit(padding, k - 1))
  }

  require every k in 0..64 {
    has_bit(minuses, k)
      == (has_bit(negatives, k) and has_bit(padding, k) and not has_bit(padding, k + 1))
  }

  require every k in 0..64 {
    has_bit(run_starts, k)
      == (has_bit(minuses, k)
        or has_bit(padding, k - 1) and not has_bit(minuses, k - 1) and not has_bit(padding, k))
  }

  claim every k in 0..64 { has_bit(minuses, k) == record.has_minus(strip.glyphs, k) }
  claim every k in 0..64 { has_bit(run_starts, k) == record.starts_run(strip.glyphs, k) }

  prove every k in -1..65 { has_bit(padding, k) == record.is_padding(strip.glyphs, k) } by {
    mask_is_the_padding(strip, record, not_zeros, padding, k)
  }

  prove every k in 0..strip.size {
    if record.is_padding(strip.glyphs, k) {
      has_bit(negatives, k) == record.is_negative(strip.glyphs[k])
    }
  }

  prove every k in -1..64 { has_bit(minuses, k) == record.has_minus(strip.glyphs, k) }
}
