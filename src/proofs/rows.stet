// Why a strip's shuffles and masks write what its glyphs say.
part of rows

spec fn are_masks_of(glyph: Glyph?, is_high: Bool, is_minus: Bool, is_leading: Bool) -> Bool {
  is_high == (glyph is some(used) and used.is_high_half())
    and is_minus == (glyph is some(:minus(_)))
    and is_leading == (glyph is some(:leading(_, _)))
}

spec fn is_lane_of(glyph: Glyph, strip_at: u16?, fixed: u8, source: Int, sign: Int) -> Bool {
  match glyph {
    :fixed(character) => fixed == character
    :nibble(at) => fixed == 0 and strip_at is some(from) and from + source == at / 2
    :minus(sign_at) => fixed == '-' and strip_at is some(from) and 2 * (from + sign) + 1 == sign_at
    :leading(at, sign_at) => fixed == 0
      and strip_at is some(from)
      and from + source == at / 2
      and 2 * (from + sign) + 1 == sign_at
  }
}

spec fn Record.is_dropped(self, glyphs: [Glyph], lane: Int) -> Bool {
  @is_padding(glyphs, lane) and not @has_minus(glyphs, lane)
}

// A run starts at the first lane of an amount that isn't dropped.
spec fn Record.starts_run(self, glyphs: [Glyph], lane: Int) -> Bool {
  @has_minus(glyphs, lane) or (@is_dropped(glyphs, lane - 1) and not @is_padding(glyphs, lane))
}

spec fn Record.is_shown(self, glyphs: [Glyph], text: [u8], run_starts: u64) -> Bool {
  glyphs.size <= text.size
    and (every k, glyph in glyphs {
      text[k] == if @has_minus(glyphs, k) { '-' } else { @character(glyph) }
    })
    and every k in 0..64 { has_bit(run_starts, k) == @starts_run(glyphs, k) }
}

spec fn Strip.has_loaded(self, record: Record, bytes: Vector) -> Bool {
  every k in 0..vector_size {
    record.bytes.get(record.start + (@at else 0) + k) == bytes[k]
  }
}

// The lanes that the subtraction borrows from, and the minuses where it starts.
spec fn padding_mask(shown: u64, minuses: u64) -> u64 {
  minuses | (~shown & (shown -% (minuses <<% 1)))
}

proof fn borrows_run_up(not_zeros: u64, leading: u64, starts: u64, negatives: u64) {
  spec shown = not_zeros | ~leading
  spec padding = padding_mask(shown, starts)
  spec firsts = shown & ~(shown -% (starts <<% 1))
  spec minuses = (firsts >> 1) & negatives

  require every k in 0..64 { not (has_bit(starts, k) and has_bit(leading, k)) }
  require starts & ((starts | leading) <<% 1) == 0,
    not has_bit(starts, 63),
    not has_bit(leading, 63)

  claim every k in 0..64 {
    has_bit(padding, k)
      == (has_bit(starts, k)
        or has_bit(leading, k) and not has_bit(not_zeros, k) and has_bit(padding, k - 1))
  } by bits

  claim every k in 0..64 {
    has_bit(minuses, k)
      == (has_bit(negatives, k) and has_bit(padding, k) and not has_bit(padding, k + 1))
  } by bits

  claim every k in 0..64 {
    has_bit((firsts & ~(minuses <<% 1)) | minuses, k)
      == (has_bit(minuses, k)
        or has_bit(padding, k - 1) and not has_bit(minuses, k - 1) and not has_bit(padding, k))
  } by bits
}

proof fn mask_is_the_padding(
  strip: Strip,
  record: Record,
  not_zeros: u64,
  padding: u64,
  lane: Int,
) {
  require every k in 0..strip.size {
    has_bit(not_zeros, k) == (record.character(strip.glyphs[k]) != '0')
  }

  require every k in 0..64 {
    has_bit(padding, k)
      == (has_bit(strip.minuses, k)
        or has_bit(strip.leading, k) and not has_bit(not_zeros, k) and has_bit(padding, k - 1))
  }

  decreases max(lane + 1, 0)
  claim has_bit(padding, lane) == record.is_padding(strip.glyphs, lane)

  if lane >= 0 {
    mask_is_the_padding(strip, record, not_zeros, padding, lane - 1)
  }
}

proof fn masks_find_the_padding(
  strip: Strip,
  record: Record,
  bytes: Vector,
  spread: Vector,
  not_zeros: u64,
  negatives: u64,
) {
  spec shown = not_zeros | ~strip.leading
  spec firsts = shown & ~(shown -% (strip.minuses <<% 1))
  spec minuses = (firsts >> 1) & negatives

  require strip.has_loaded(record, bytes)
  require every k in 0..strip.size { spread[k] == record.character(strip.glyphs[k]) }
  require every k in 0..64 { has_bit(not_zeros, k) == (spread[k] != '0') }
  require every k in 0..64 {
    has_bit(negatives, k) == (record.negative_signs[Int(bytes[strip.signs[k]] & 15)] != 0)
  }

  claim every k in 0..64 { has_bit(minuses, k) == record.has_minus(strip.glyphs, k) }
  claim every k in 0..64 {
    has_bit((firsts & ~(minuses <<% 1)) | minuses, k) == record.starts_run(strip.glyphs, k)
  }

  padding = padding_mask(shown, strip.minuses)
  borrows_run_up(not_zeros, strip.leading, strip.minuses, negatives)
  lanes_follow_the_masks(
    strip,
    record,
    bytes,
    not_zeros,
    negatives,
    padding,
    minuses,
    (firsts & ~(minuses <<% 1)) | minuses,
  )
}

proof fn lanes_follow_the_masks(
  strip: Strip,
  record: Record,
  bytes: Vector,
  not_zeros: u64,
  negatives: u64,
  padding: u64,
  minuses: u64,
  run_starts: u64,
) {
  require strip.has_loaded(record, bytes)
  require every k in 0..strip.size {
    has_bit(not_zeros, k) == (record.character(strip.glyphs[k]) != '0')
  }

  require every k in 0..64 {
    has_bit(negatives, k) == (record.negative_signs[Int(bytes[strip.signs[k]] & 15)] != 0)
  }

  require every k in 0..64 {
    has_bit(padding, k)
      == (has_bit(strip.minuses, k)
        or has_bit(strip.leading, k) and not has_bit(not_zeros, k) and has_bit(padding, k - 1))
  }

  require every k in 0..64 {
    has_bit(minuses, k)
      == (has_bit(negatives, k) and has_bit(padding, k) and not has_bit(padding, k + 1))
  }

  require every k in 0..64 {
    has_bit(run_starts, k)
      == (has_bit(minuses, k)
        or has_bit(padding, k - 1) and not has_bit(minuses, k - 1) and not has_bit(padding, k))
  }

  claim every k in 0..64 { has_bit(minuses, k) == record.has_minus(strip.glyphs, k) }
  claim every k in 0..64 { has_bit(run_starts, k) == record.starts_run(strip.glyphs, k) }

  prove every k in -1..65 { has_bit(padding, k) == record.is_padding(strip.glyphs, k) } by {
    mask_is_the_padding(strip, record, not_zeros, padding, k)
  }
}

spec fn Strips.text_of(self, member: Member) -> [u8] {
  @texts[Int(member) * vector_size..(Int(member) + 1) * vector_size]
}

spec fn Strips.has(self, member: Member, record: Record, glyphs: [Glyph]) -> Bool {
  record.is_shown(glyphs, @text_of(member), @run_starts[member])
}

spec fn Strip.ends_run(self, lane: Int) -> Bool {
  lane == @size or @glyphs.get(lane) is some(:minus(_))
}

// A run ends at `done`, and the masks have the starts and ends from there on.
spec fn Strip.are_runs_from(self, record: Record, done: Int, starts: u64, ends: u64) -> Bool {
  @ends_run(done)
    and (every k in 0..64 {
      has_bit(starts, k) == (k >= done and record.starts_run(@glyphs, k))
    })
    and every k in 0..64 { has_bit(ends, k) == (k >= done and @ends_run(k)) }
}

// The lanes `done..from` are dropped, and `from..to` aren't.
spec fn Record.is_run(self, glyphs: [Glyph], done: Int, from: Int, to: Int) -> Bool {
  0 <= done <= from <= to <= glyphs.size
    and every k in done..to { @is_dropped(glyphs, k) == (k < from) }
}

proof fn run_is_written(
  record: Record,
  glyphs: [Glyph],
  text: [u8],
  starts: u64,
  done: Int,
  from: Int,
  to: Int,
) {
  require record.is_shown(glyphs, text, starts), record.is_run(glyphs, done, from, to)
  decreases to
  claim record.written(glyphs, to) == record.written(glyphs, done) + text[from..to]

  if to > done {
    run_is_written(record, glyphs, text, starts, done, min(from, to - 1), to - 1)
  }
}

// An amount's lanes are dropped until a run starts, and the next amount doesn't come first.
proof fn padding_is_dropped(strip: Strip, record: Record, done: Int, lane: Int) {
  require strip.glyphs.get(done) is some(:minus(_)), done <= lane
  require every k in done..lane { not record.starts_run(strip.glyphs, k) }
  decreases lane - done
  claim lane <= strip.size
  claim every k in done..lane { record.is_dropped(strip.glyphs, k) }
  claim every k in done + 1..lane + 1 { strip.glyphs.get(k) is not some(:minus(_)) }

  if lane == done { return }
  padding_is_dropped(strip, record, done, lane - 1)
  prove lane - 1 == done or record.is_dropped(strip.glyphs, lane - 2)
}

// Once its padding has ended, an amount has no more.
proof fn padding_has_ended(record: Record, glyphs: [Glyph], from: Int, to: Int) {
  require from >= to or not record.is_padding(glyphs, from)
  require every k in from..to { glyphs.get(k) is not some(:minus(_)) }
  decreases max(to - from, 0)
  claim every k in from..to { not record.is_padding(glyphs, k) }

  if to > from { padding_has_ended(record, glyphs, from, to - 1) }
}

proof fn first_run_is_written(
  strip: Strip,
  record: Record,
  text: [u8],
  starts: u64,
  ends: u64,
  to: Int,
) {
  require record.is_shown(strip.glyphs, text, starts), to == masks.first_set_bit(ends)
  require every k in 0..64 {
    has_bit(ends, k) == (has_bit(strip.minuses, k) or k == strip.size)
  }

  claim strip.are_runs_from(record, to, starts, ends)
  claim 0 <= to <= text.size, record.written(strip.glyphs, to) == text[..to]

  prove has_bit(ends, strip.size)

  padding_has_ended(record, strip.glyphs, -1, to)
  run_is_written(record, strip.glyphs, text, starts, 0, 0, to)
}

proof fn next_run_is_found(
  strip: Strip,
  record: Record,
  done: Int,
  starts: u64,
  ends: u64,
  from: Int,
  to: Int,
  later_starts: u64,
  later_ends: u64,
) {
  require strip.is_whole(), strip.are_runs_from(record, done, starts, ends)
  require has_bit(starts, from), every k in 0..from { not has_bit(starts, k) }
  require every k in 0..64 {
    has_bit(later_starts, k) == (has_bit(starts, k) and k != from)
  }

  require every k in 0..64 { has_bit(later_ends, k) == (has_bit(ends, k) and k != done) }
  require to == 64 or has_bit(later_ends, to), every k in 0..to { not has_bit(later_ends, k) }
  claim record.is_run(strip.glyphs, done, from, to)
  claim strip.are_runs_from(record, to, later_starts, later_ends)

  padding_is_dropped(strip, record, done, from)
  prove has_bit(later_ends, strip.size)
  prove from < to <= strip.size, strip.ends_run(to)
  prove every k in from + 1..to { not strip.ends_run(k) }
  padding_has_ended(record, strip.glyphs, from + 1, to)
}

proof fn no_run_is_left(strip: Strip, record: Record, done: Int, ends: u64) {
  require strip.are_runs_from(record, done, 0, ends)
  claim done == strip.size

  if done != strip.size { padding_is_dropped(strip, record, done, 64) }
}

// It doesn't end in the middle of an amount's padding.
spec fn Strip.is_whole(self) -> Bool {
  @glyphs.get(@size - 1) is not some(:minus(_)) | some(:leading(_, _))
}

proof fn last_bits_are_clear(minuses: u64, leading: u64, size: StripSize) {
  require ((minuses | leading) <<% 1) >> size == 0
  claim not has_bit(minuses, size - 1) and not has_bit(leading, size - 1) by bits
}

// The glyph belongs at `index` among an amount's.
spec fn Glyph.is_in_amount(self, index: Int, picture: Picture, sign_at: Int) -> Bool {
  whole = picture.digits - picture.places
  units = max(whole, 1)
  match self {
    :minus(sign) => index == 0 and sign == sign_at
    :leading(at, sign) =>
      0 < index < units and sign == sign_at and at == sign_at - picture.digits + index - 1
    :fixed(character) => (index == units and whole == 0 and character == '0')
      or (index == units + 1 and character == '.')
    :nibble(at) => if index == units {
      whole > 0 and at == sign_at - picture.places - 1
    } else {
      index > units + 1 and at == sign_at - picture.places + index - units - 2
    }
  }
}

spec fn has_amount(glyphs: [Glyph], lane: Int, picture: Picture, sign_at: Int) -> Bool {
  0 <= lane <= glyphs.size - picture.max_cell_size()
    and every k in lane..lane + picture.max_cell_size() {
      glyphs[k].is_in_amount(k - lane, picture, sign_at)
    }
}

// The minus and the first `zeros` digits are padding, and all but the last of those write nothing.
proof fn zeros_are_padding(
  record: Record,
  glyphs: [Glyph],
  lane: Int,
  picture: Picture,
  sign_at: Int,
  zeros: Int,
) {
  spec first = sign_at - picture.digits

  require has_amount(glyphs, lane, picture, sign_at),
    0 <= zeros < max(picture.digits - picture.places, 1)
  require every at in first..first + zeros { record.nibble(at) == 0 }
  decreases zeros

  claim record.is_padding(glyphs, lane + zeros)
  claim record.written(glyphs, lane + zeros) == record.written(glyphs, lane)

  if zeros > 0 {
    zeros_are_padding(record, glyphs, lane, picture, sign_at, zeros - 1)
  }
}

// The nibbles `from..to` are in the lanes from `lane` on, and the first isn't padding.
proof fn digits_are_written(record: Record, glyphs: [Glyph], lane: Int, from: Int, to: Int) {
  spec end = lane + to - from

  require 0 <= lane < end <= glyphs.size, not record.is_padding(glyphs, lane)
  require every k in lane..end {
    glyphs[k] is :nibble(at) | :leading(at, _) and at == from + k - lane
  }

  decreases to - from

  claim not record.is_padding(glyphs, end - 1)
  claim record.written(glyphs, end) == record.written(glyphs, lane) + record.digits(from, to)

  if to > from + 1 { digits_are_written(record, glyphs, lane, from, to - 1) }
}

proof fn whole_part_is_written(
  record: Record,
  glyphs: [Glyph],
  lane: Int,
  picture: Picture,
  sign_at: Int,
) {
  spec (first, point) = (sign_at - picture.digits, sign_at - picture.places)
  spec shown = record.first_shown(first, point - 1)
  spec sign = if record.negative_signs[Int(record.nibble(sign_at))] != 0 {
    "-".bytes
  } else {
    "".bytes
  }

  spec whole = if first == point { "0".bytes } else { record.digits(shown, point) }

  require has_amount(glyphs, lane, picture, sign_at)

  claim record.written(glyphs, lane + 1 + max(point - first, 1))
    == record.written(glyphs, lane) + sign + whole

  zeros = shown - first
  zeros_are_padding(record, glyphs, lane, picture, sign_at, zeros)
  if first < point {
    digits_are_written(record, glyphs, lane + zeros + 1, shown, point)
  }
}

proof fn fraction_is_written(
  record: Record,
  glyphs: [Glyph],
  lane: Int,
  picture: Picture,
  sign_at: Int,
) {
  spec point_lane = lane + 1 + max(picture.digits - picture.places, 1)

  require has_amount(glyphs, lane, picture, sign_at), picture.places > 0

  claim record.written(glyphs, lane + picture.max_cell_size())
    == record.written(glyphs, point_lane) + "." + record.digits(sign_at - picture.places, sign_at)

  digits_are_written(record, glyphs, point_lane + 1, sign_at - picture.places, sign_at)
}

proof fn amount_is_written(
  record: Record,
  glyphs: [Glyph],
  lane: Int,
  picture: Picture,
  sign_at: Int,
) {
  require has_amount(glyphs, lane, picture, sign_at)
  claim record.written(glyphs, lane + picture.max_cell_size())
    == record.written(glyphs, lane) + record.amount(picture, sign_at)

  whole_part_is_written(record, glyphs, lane, picture, sign_at)
  if picture.places > 0 { fraction_is_written(record, glyphs, lane, picture, sign_at) }
}

proof fn later_glyphs_change_nothing(
  record: Record,
  glyphs: [Glyph],
  lane: Int,
  picture: Picture,
  sign_at: Int,
) {
  require has_amount(glyphs, lane, picture, sign_at)
  claim every later: List<Glyph> {
    record.written(glyphs + later, lane + picture.max_cell_size())
      == record.written(glyphs + later, lane) + record.amount(picture, sign_at)
  } by {
    amount_is_written(record, glyphs + later, lane, picture, sign_at)
  }
}

proof fn amount_is_always_written(glyphs: [Glyph], lane: Int, picture: Picture, sign_at: Int) {
  require has_amount(glyphs, lane, picture, sign_at)
  claim every record: Record {
    every later: List<Glyph> {
      record.written(glyphs + later, lane + picture.max_cell_size())
        == record.written(glyphs + later, lane) + record.amount(picture, sign_at)
    }
  } by {
    later_glyphs_change_nothing(record, glyphs, lane, picture, sign_at)
  }
}
