import csv
import ./generated { any_layout, batch_of, largest_count, packed_count, parsed }
import ./plain { PlainLayout, PlainType }
import ./samples { from_hex, unpack_batch }
import ./unpack { Unpacker }

// Its amounts have a minus and every digit, and its text is all escapes.
fn widest_record(model: PlainLayout, kind: PlainType) -> List<u8> {
  kind.fields_with(largest_count(kind)).flat_map(field => match field.shape {
    :text(size) | :hex(size) | :filler(size) => List.filled(size, u8(0))
    :code(_) => copy kind.code
    :packed(_) if field.name == kind.group?.count =>
      packed_count(field, largest_count(kind), model.signs)
    :packed(digits) => {
      codes = if digits.is_signed { model.signs.negative } else { model.signs.unsigned }
      nines = "9".repeat(digits.whole + digits.places)
      from_hex("{nines}{codes[..1]}".pad_start(2 * field.shape.size(), '0'))
    }
  })
}

test "the widest rows fit their drafts, and leave the next ones alone" (pick: u8) {
  model = any_layout()
  layout = parsed(model)
  index = pick % model.types.size
  input = List.filled(3, model.with_prefix(widest_record(model, model.types[index]))).flatten()
  text = unpack_batch(Unpacker(layout), batch_of(input)).records.utf8_lossy()
  expect csv.rows(text, ',') == model.unpack(input).rows
  expect text.size / 3 - "1".size
    <= max_size(layout, layout.types[index], largest_count(model.types[index]))
}
