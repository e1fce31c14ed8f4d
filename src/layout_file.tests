import ./samples { billing, layout_of, variable_ascii }

test "fields follow each other, and those of one name share a column" {
  parsed = billing()
  expect parsed.header() == "record,type,customer,date,net,tax,flags,paid\n"
  expect (parsed.length, parsed.type_at, parsed.type_size) == (32, 0, 1)
  expect parsed.signs == SignCodes { positive: [0xc, 0xf], negative: [0xd], unsigned: [0xf] }
  expect parsed.types.map(record => codec.hex(record.code)) == ["c9", "d7"]
  expect parsed.types[1].fields.map(field => (field.at, field.size, field.column, field.is_totaled))
    == [(1, 12, 2, false), (13, 5, 3, false), (18, 6, 7, true)]
}

test "a type field can be anywhere, and in hex" {
  parsed = parse("length 3\r\nencoding ascii\r\nrecord a # one\r\nfiller 1\r\ntype hex 001C")
  expect (parsed.type_at, parsed.type_size) == (1, 2)
  expect parsed.types[0].code == [0x00, 0x1c]
}

fn refusal(lines: Str) -> Text {
  _ = layout_of(lines) catch e { return "{e.line}: {e.message}" }
  "accepted"
}

test "wrong settings are refused" {
  expect refusal("") == "1: the layout has no length"
  expect refusal("length 1") == "1: the layout has no encoding"
  expect refusal("length 1;encoding ascii") == "2: the layout has no record"
  expect refusal("length 0") == "1: 0 isn't a count of bytes from 1 to 65535"
  expect refusal("length 65536") == "1: 65536 isn't a count of bytes from 1 to 65535"
  expect refusal("length 1;length 1") == "2: length is given twice"
  expect refusal("length") == "1: expected length BYTES, or length variable"
  expect refusal("size 1") == "1: expected a setting, a record or a field"
  expect refusal("record a;length 1") == "2: length has to come before the first record"
  expect refusal("encoding utf8")
    == "1: the encodings are ascii, latin1, cp037, cp273, cp500, cp1140"
}

test "sign codes are never guessed, and have one meaning each" {
  expect refusal("positive") == "1: expected one or more sign codes"
  expect refusal("positive CF") == "1: CF isn't one hex digit"
  expect refusal(each("positive C d;negative D", "negative F;unsigned F"))
    == "2: a negative code can't also be positive or unsigned"
  expect refusal("positive C;record a;amount n S9")
    == "3: a picture with an S needs the positive and negative codes"
  expect refusal("record a;number n 9") == "2: a picture with no S needs the unsigned codes"
}

test "wrong fields are refused" {
  expect refusal("text n 1") == "1: a field has to come after a record line"
  expect refusal("record a;text n 1;hex n 1") == "3: the name n is taken"
  expect refusal("record a;text type 1") == "2: the name type is taken"
  expect refusal("record a;text a,b 1") == "2: a name can only have letters, digits, - and _"
  expect refusal("record a;amount n 5") == "2: 5 isn't a picture such as S9(7)V99"
  expect refusal("record a;type hex 1") == "2: 1 isn't whole bytes in hex"
  expect refusal("encoding ascii;record a;type text é") == "3: the encoding has no é"
}

test "records have to fill the length, and be told apart by one type field" {
  start = "length 2;encoding ascii;record a"
  expect refusal("{start};filler 1") == "3: a adds up to 1, but the length is 2"
  expect refusal("{start};filler 3") == "3: a adds up to 3, but the length is 2"
  expect refusal("{start};record a") == "4: a is given twice"
  expect refusal("{start};type text A;type text B") == "5: a record has only one type field"
  expect refusal("{start};type text AA;record b;type hex 4141") == "6: a has the same type code"
  expect refusal("{start};type text AA;record b;filler 2") == "5: b needs a type field"
  expect refusal("{start};type text A;filler 1;record b;filler 1;type text B")
    == "6: b needs its type field in the same bytes as a"
}

test "in a variable layout each type has its own size, after the prefix" {
  start = "length variable;encoding ascii;record a"
  parsed = layout_of("{start};type text A;text n 2;record b;type text B")
  expect (parsed.length, parsed.type_at, parsed.types[0].fields[0].at) == (7, 4, 5)
  expect parsed.types.map(record => record.size) == [7, 5]

  expect refusal("{start};filler {each(1, 65_531)}") == "accepted"
  expect refusal(start) == "3: a adds up to 0, which isn't from 1 to 65531"
  expect refusal("{start};filler 65532") == "3: a adds up to 65532, which isn't from 1 to 65531"
}

const counted = "{variable_ascii};record a"

test "each occurrence has its own columns, which types share by name" {
  first = "type text A;number n 9;repeat n 2;text x 1;filler 2;hex y 1"
  second = "record b;type text B;text x 1;number m 99;repeat m 3;text z 5;text y 1"
  parsed = layout_of("{counted};{first};{second}")
  expect parsed.header() == "record,type,n,x.1,y.1,x.2,y.2,x,m,z.1,z.2,z.3,y.3\n"
  expect parsed.types[0].all_fields().map(field => "{field.name} {field.at} {field.column}")
    == ["n 5 2", "x.1 6 3", "y.1 9 4", "x.2 10 5", "y.2 13 6"]
  expect parsed.types[1].all_fields().map(field => field.column) == [7, 8, 9, 4, 10, 6, 11, 12]
  expect parsed.length == 4 + 4 + 3 * 6
}

test "a count is an earlier number of its record, with no S or V" {
  count = each("number n S9", "number n 9V9", "number n 9v", "amount n 9", "text n 1", "number m 9")
  expect refusal("{counted};{count};repeat n 2;filler 1")
    == "8: n isn't an earlier number of this record with no S or V"
  expect refusal("{counted};number n 9;record b;repeat n 2;number n 9")
    == "9: n isn't an earlier number of this record with no S or V"
}

test "any other use of repeat is refused" {
  start = "{counted};number n 9"
  expect refusal("length variable;repeat n 2") == "2: a field has to come after a record line"
  expect refusal("{start.replace("variable", "3")};repeat n 2") == "8: repeat needs length variable"
  expect refusal("{start};repeat n") == "8: expected repeat COUNT MOST"
  expect refusal("{start};repeat n 0") == "8: 0 isn't a count of occurrences from 1 to 65535"
  expect refusal("{start};repeat n 2{each("", ";record b")}")
    == "6: a needs a field after its repeat"
  expect refusal("{start};repeat n 2;filler 1;repeat n 2") == "10: a record has only one repeat"
  expect refusal("{start};repeat n 2;type text A") == "9: the type field can't be repeated"
  expect refusal("{start};repeat n 2;text n 1") == "9: the name n is taken"
  expect refusal("{start};repeat n 2;text x 1;hex x 1") == "10: the name x is taken"
}

test "a type's size has its group at its most" {
  expect refusal("{counted};number n 9;repeat n 32765;filler 2") == "accepted"
  expect refusal("{counted};number n 99;repeat n 32765;filler 2")
    == "6: a adds up to 65532, which isn't from 1 to 65531"
}

test "an amount or a number may be optional, in a group too" {
  (encoding, blank) = each(("ascii", 0x20), ("latin1", 0x20), ("cp273", 0x40))
  fields = "amount optional S9;number m 9 optional;number n 9;repeat n 2;amount x S9 optional # tax"
  parsed = layout_of("{counted.replace("ascii", encoding)};{fields}")
  expect parsed.types[0].all_fields()
      .filter_map(field => field.optional)
      .map(optional => (optional.at, Int(optional.blank)))
    == [(5, blank), (7, blank), (8, blank)]
}

test "no other line may end with optional" {
  line = each("text x 1", "hex x 1", "filler 1", "type text A", "repeat n 2", "record b")
  expect refusal("{counted};number n 9;{line} optional") == "8: expected {usage(line.cut(' ').0)}"
  expect refusal("length 1 optional") == "1: expected length BYTES, or length variable"
  expect refusal("encoding ascii optional") == "1: expected encoding NAME"
  expect refusal("positive C optional") == "1: optional isn't one hex digit"
}

test "only the word optional may follow a picture" {
  expect refusal("{counted};amount x S9 {each("Optional", "unset", "optional optional")}")
    == "7: expected a name, a picture and perhaps the word optional"
  expect refusal("{counted};amount x optional") == "7: optional isn't a picture such as S9(7)V99"
  expect refusal("unsigned F;record a;number n 9 optional") == "3: the encoding has to come first"
}
