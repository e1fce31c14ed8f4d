// How a type's rules for its nibbles stand for its fields, and what copying rows does.
part of unpack

spec fn is_packed_in(field: Field, position: Int) -> Bool {
  field.kind is :packed(_) and 2 * field.at <= position < 2 * (field.at + field.size)
}

spec fn expected_in(field: Field, position: Int) -> Expected {
  :packed(picture) = field.kind else return :anything
  sign_at = 2 * (field.at + field.size) - 1
  if position < sign_at - picture.digits { return :zero }
  if position < sign_at { return :digit }
  if picture.is_signed { :signed_code } else { :unsigned_code }
}

// The list has what the first `count` fields expect, and no more.
spec fn is_expected_by(expected: [Expected], fields: [Field], count: Int) -> Bool {
  count <= fields.size
    and (every i in 0..count {
      every position in 2 * fields[i].at..2 * (fields[i].at + fields[i].size) {
        fields[i].kind is not :packed(_)
          or expected.get(position) == expected_in(fields[i], position)
      }
    })
    and every position in 0..expected.size {
      expected[position] is :anything or any i in 0..count { is_packed_in(fields[i], position) }
    }
}

spec fn are_rules_of(rules: Rules, fields: [Field], signs: SignCodes) -> Bool {
  is_expected_by(rules.expected, fields, fields.size)
    and rules.optionals == fields.filter_map(field => field.optional)
    and rules.signed_codes == signs.positive + signs.negative
    and rules.unsigned_codes == signs.unsigned
}

// Fields don't overlap, so one that's unset excuses its own bytes and no other field's.
proof fn only_its_own_bytes_are_excused(fields: Fields, index: Int, bytes: [u8], start: Int) {
  spec field = fields[index]
  spec optionals = fields.filter_map(each_field => each_field.optional)

  require 0 <= index < fields.size

  claim every at in field.at..field.at + field.size {
    nibbles.is_excused(optionals, bytes, start, at) == field.is_unset(bytes, start)
  }
}

proof fn rules_pass_the_sound(
  rules: Rules,
  fields: Fields,
  signs: SignCodes,
  bytes: [u8],
  start: Int,
) {
  require are_rules_of(rules, fields, signs)
  claim rules.is_sound(bytes, start) == are_sound(fields, signs, bytes, start)

  prove every i, field in fields {
    field.is_sound(signs, bytes, start)
      == (field.kind is not :packed(_)
        or every position in 2 * field.at..2 * (field.at + field.size) {
          rules.holds_at(bytes, start, position)
        })
  } by {
    only_its_own_bytes_are_excused(fields, i, bytes, start)
  }
}

spec fn Plan.checks(self, record: RecordType, signs: SignCodes) -> Bool {
  are_rules_of(@checker.rules, record.fields, signs)
    and are_rules_of(@occurrence.rules, record.repeated_fields(), signs)
}

// The record has the right length, and each of its occurrences passes their checker.
spec fn Plan.passes_whole(self, record: RecordType, bytes: [u8], start: Int, size: Int) -> Bool {
  repeat = record.repeat else return size == record.size
  record.has_length(bytes, start, size) and every index in 0..repeat.count_at(bytes, start) {
    @occurrence.rules.is_sound(bytes, start + record.size + index * repeat.size)
  }
}

// The two checks of a variable record, one after the other, keep just the sound ones.
proof fn whole_and_sound(
  plan: Plan,
  record: RecordType,
  within: Layout,
  records: Records,
  members: [Member],
) {
  spec bytes = records.bytes

  require within.is_variable, plan.checks(record, within.signs)

  claim members
      .filter(
        member => plan.passes_whole(record, bytes, records.start(member), records.size(member))
      )
      .filter(member => plan.checker.rules.is_sound(bytes, records.start(member)))
    == members.filter(
      member => within.is_sound(record, bytes, records.start(member), records.size(member))
    )

  prove every start: Int {
    plan.checker.rules.is_sound(bytes, start)
        == are_sound(record.fields, within.signs, bytes, start)
      and plan.occurrence.rules.is_sound(bytes, start)
        == are_sound(record.repeated_fields(), within.signs, bytes, start)
  } by {
    rules_pass_the_sound(plan.checker.rules, record.fields, within.signs, bytes, start)
  }

  nibbles.filter_twice(
    members,
    member => plan.passes_whole(record, bytes, records.start(member), records.size(member)),
    member => plan.checker.rules.is_sound(bytes, records.start(member)),
    member => within.is_sound(record, bytes, records.start(member), records.size(member)),
  )
}

spec fn are_all_rows(before: [u8], after: [u8], lines: [Line], first: Int) -> Bool {
  after == before + listed(lines, first, true)
    and listed(lines, first, false).size == 0
    and lines.count(line => line.is_row) == lines.size
}
