// These tests run the real main on a simulated machine. They're in the order of NOTES.md's rules.
import csv
import file_details
import sim
import server/scenarios {
  CommandResult, check_concurrent, main_host, read_file, read_file_bytes, run_command,
  start_command, write_file,
}
import ./batch_sizes { batch_bytes }
import ./samples {
  billing_text, from_hex, invoice, invoice_row, layout_text, payment, payment_row, signed_ascii,
  variable_ascii,
}

// ---- Running the program, and reading what it saved ----

// Starts a machine that has the file `layout`, and the file `in` if there's an input.
fn with_layout(layout: Str, input: List<u8>? = none, scene: fn()) {
  scenarios.run(main, autostart: false, files: [("layout", layout_text(layout))], () => {
    if input is some(bytes) { write_file("in", bytes) }
    scene()
  })
}

fn failed(message: Str) -> CommandResult {
  CommandResult { exit_code: 2, stderr: "packdec: {message}\n" }
}

// The lines of a file, after its header.
fn lines_of(path: Str) -> List<Text> {
  text = read_file(path) else panic("the run has finished")
  text.lines()[1..].map(line => "{line}")
}

// Each reject's number, reason and field.
fn rejected() -> List<Text> {
  listed = read_file("out/rejects.csv") else panic("the run has finished")
  csv.rows(listed, ',')[1..].map(row => "{row[0]} {row[2]} {row[3]}")
}

// The name and the contents of everything in a folder, even what's hidden.
fn contents_of(folder: Path) -> List<(Text, List<u8>)> {
  main_host()
    .run_function(() => io.list_names(folder).map(name => (copy name, io.read("{folder}/{name}"))))
}

// The folder `out` has no file of either command's, not even a hidden one.
fn has_saved_nothing() -> Bool {
  main_host().run_function(() => not io.exists("out") or io.list_names("out").is_empty())
}

// ---- Layouts and records that several rules use ----

const billing_records = from_hex(invoice + "00".repeat(32) + payment)

const header = "record,type,customer,date,net,tax,flags,paid\n"
const rows = "{header}1,{invoice_row}\n3,{payment_row}\n"

const rejects = "record,offset,reason,field,detail,raw\n"
  + "2,32,unknown_type,,the type field holds 00 in hex,{"00".repeat(32)}\n"

const totals = """
  type,field,records,positive,negative,net
  invoice,net,1,1234.50,0.00,1234.50
  invoice,tax,1,246.90,0.00,246.90
  payment,paid,1,0.00,-0.05,-0.05

  """

const refunds_layout = "length 12;encoding ascii;positive C F;negative D B;unsigned F;"
  + "record invoice;text customer 4;type hex 001C;amount net S9(2)V99;hex flags 1;filler 2;"
  + "record refund;text customer 4;type hex 002C;amount back SV9(3);filler 4"

const refunds_header = "record,type,customer,net,flags,back"

const refunds = "412C2242 001C 01234F 7F 7879"
  + "5C002020 002C 000B 7A7A7A7A"
  + "4C454520 001C 11234C 00 2020"
  + "4B494D20 003C 01234C 00 2020"
  + "524F5920 001C 01234D 00 2020"
  + "414E4E"

const charges_layout = "{variable_ascii};record invoice;type text I;text customer 4;"
  + "number lines 9;repeat lines 3;text code 1;amount charge S9(3)V99;"
  + "record payment;type text P;text customer 4;amount paid S9(3)V99"

const charges = "00120000 49 41434D45 2F 41 12345C 42 00125D"
  + "000C0000 50 41434D45 50001C"
  + "000A0000 49 4C454520 0F"
  + "00160000 49 4B494D20 3F 41 77777C 42 10010C 43 00070C"

const charges_header =
  "record,type,customer,lines,code.1,charge.1,code.2,charge.2,code.3,charge.3,paid\n"

const charges_rows = """
  1,invoice,ACME,2,A,123.45,B,-1.25,,,
  2,payment,ACME,,,,,,,,500.01
  3,invoice,LEE,0,,,,,,,
  4,invoice,KIM,3,A,777.77,B,100.10,C,0.70,

  """

const charges_totals = """
  type,field,records,positive,negative,net
  invoice,charge,3,1002.02,-1.25,1000.77
  payment,paid,1,500.01,0.00,500.01

  """

const invoice_start = "encoding ascii;positive C F;negative D;unsigned F;record invoice"

const tax_layout = "length 12;{invoice_start};text customer 4;number due 9(3) optional;"
  + "amount net S9(3)V9(2);amount tax S9(3)V9(2) optional"

const tax_header = "record,type,customer,due,net,tax\n"

const optional_charges_layout = "length variable;{invoice_start};number lines 9(1);"
  + "repeat lines 3;text code 1;amount charge S9(3)V9(2) optional"

// ---- Rule 1: Every record comes out once, or else the run fails ----

test "unpack writes the records, the rejects and the totals" with scenarios {
  with_layout(billing_text, billing_records, () => {
    expect run_command("unpack layout in out")
      == CommandResult { exit_code: 1, stdout: "2 converted, 1 rejected\n" }
    expect read_file("out/records.csv") == rows
    expect read_file("out/rejects.csv") == rejects
    expect read_file("out/totals.csv") == totals
  })
}

test "a run with no rejects exits with 0, even if its input is empty" with scenarios {
  with_layout(billing_text, () => {
    expect run_command("unpack layout - one", input: from_hex(invoice))
      == CommandResult { stdout: "1 converted, 0 rejected\n" }
    expect run_command("unpack layout - empty")
      == CommandResult { stdout: "0 converted, 0 rejected\n" }
    expect read_file("empty/records.csv") == header
    expect read_file("empty/totals.csv") is some(text) and text.ends_with("paid,0,0.00,0.00,0.00\n")
  })
}

test "variable records go there and back, but for one that ends inside its prefix" with scenarios {
  with_layout("length variable;{signed_ascii};record entry;amount net S9(3)V99", () => {
    write_file("in", from_hex("00070000 00125D 0007"))
    expect run_command("unpack layout in out")
      == CommandResult { exit_code: 1, stdout: "1 converted, 1 rejected\n" }
    expect read_file("out/records.csv") == "record,type,net\n1,entry,-1.25\n"
    expect read_file("out/rejects.csv")
      == "record,offset,reason,field,detail,raw\n2,7,incomplete,,only 2 of the prefix's 4 bytes,0007\n"

    expect run_command("pack layout out/records.csv back").exit_code == 0
    expect read_file_bytes("back/records.dat") == from_hex("00070000 00125D")
  })
}

test "a broken prefix fails the run, which names the first and saves nothing" with scenarios {
  paid = "50 41434D45 50001C"
  with_layout(charges_layout, () => {
    write_file("in", from_hex("000C0000 {paid} 000C0000 {paid} 000C0100 {paid} 00020000"))
    expect run_command("unpack layout in out")
      == failed("the record prefix at offset 24 is broken: it's 000C0100 in hex")
    expect has_saved_nothing()
  })
}

test "pack gives a reject's line and offset, counting the header" with scenarios {
  start = each("", "\u{feff}") + rows
  with_layout(billing_text, () => {
    expect run_command("pack layout - out", input: "{start}4,refund,,,,,,\n")
      == CommandResult { exit_code: 1, stdout: "2 converted, 1 rejected\n" }
    expect read_file("out/rejects.csv")
      == "line,offset,reason,field,detail,raw\n"
        + "4,{start.size},unknown_type,,the layout has no record of that name,\"4,refund,,,,,,\"\n"
  })
}

test "pack takes a row in any form that it accepts, and lists each other line" with scenarios {
  input = "\u{feff}{refunds_header}\r\n"
    + `"9","invoice","ACME","+007.5","7f",""`
    + "\r\n\r\n,invoice,LEE,.5,00,\r\n,invoice,Lé,1,00,\r\n,invoice,KIM,1,00,0.5\r\n"
    + ",refund,ROY,,,1.0\r\n,credit,ANN,1,00,\r\n,refund,BOB,,,0.5"
  with_layout(refunds_layout, () => {
    expect run_command("pack layout - out", input: input)
      == CommandResult { exit_code: 1, stdout: "1 converted, 7 rejected\n" }
    expect read_file_bytes("out/records.dat") == from_hex("41434D45001C00750C7F2020")
    expect rejected() == [
      "3 bad_row ",
      "4 bad_digit net",
      "5 bad_character customer",
      "6 bad_row back",
      "7 does_not_fit back",
      "8 unknown_type ",
      "9 incomplete ",
    ]
  })
}

// More than either command makes on these small inputs.
const most_operations = 120

test "whenever an input is cut or grows, it's converted whole or called changed" with scenarios {
  set_time_limit(120s)
  (command, is_large, halves) = (each("unpack", "pack"), each(false, true), each(0, 1, 3))
  operation = each(1..=most_operations)
  count = if is_large { batch_bytes / 30 } else { 4 }
  input = if command == "pack" {
    concat([header, "1,{invoice_row}\n".repeat(count)])
  } else {
    from_hex(invoice).repeat(count)
  }

  with_layout(billing_text, input, () => {
    (ended, resized) = sim.pause_at_file_operation(
      operation,
      1m,
      () => run_command("{command} layout in out"),
      _ => main_host().run_function(() => io.open_to_write("in").resize(input.size * halves / 2)),
    )

    if resized is none { return }
    expect operation < most_operations
    if ended == failed(`"in": it has changed since it was read`) {
      expect has_saved_nothing()
    } else if ended != CommandResult { stdout: "{count} converted, 0 rejected\n" } {
      // It has to have changed before the run looked at it, just after reading the layout.
      expect operation <= 3
      expect ended == run_command("{command} layout in again")
    }
  })
}

// ---- Rule 2: Only sound records are converted, and a reject says why ----

test "a record's type is checked first, then its count, its length and its fields" with scenarios {
  input = "000C0000 50 41434D45 50001C"
    + "000D0000 50 41434D45 50001C 20"
    + "000E0000 49 41434D45 4F 41 12345C"
    + "000E0000 49 41434D45 2F 41 1A345C"
    + "00120000 49 41434D45 2F 41 12345C 42 001257"
    + "00040000"
    + "00070000 58595A"
    + "000A0000 49 41434D45 2C"
    + "000E0000 49 41434D45 1F 41 00125D"
    + "000C0000 50 41434D45 5000"
  with_layout(charges_layout, () => {
    expect run_command("unpack layout - out", input: from_hex(input))
      == CommandResult { exit_code: 1, stdout: "2 converted, 8 rejected\n" }
    expect read_file("out/records.csv")
      == charges_header + "1,payment,ACME,,,,,,,,500.01\n9,invoice,ACME,1,A,-1.25,,,,,\n"
    expect read_file("out/totals.csv")
      == charges_totals.replace("3,1002.02,-1.25,1000.77", "1,0.00,-1.25,-1.25")
    expect read_file("out/rejects.csv") == """
      record,offset,reason,field,detail,raw
      2,12,wrong_length,,it has 13 bytes and not 12,000D00005041434D4550001C20
      3,25,bad_count,lines,it's above 3,000E00004941434D454F4112345C
      4,39,wrong_length,,it has 14 bytes and not 18,000E00004941434D452F411A345C
      5,53,unknown_sign,charge.2,7 in the low half of the byte at offset 70,001200004941434D452F4112345C42001257
      6,71,wrong_length,,its 4 bytes are too few to hold its type,00040000
      7,75,unknown_type,,the type field holds 58 in hex,0007000058595A
      8,82,unknown_sign,lines,C in the low half of the byte at offset 91,000A00004941434D452C
      10,106,incomplete,,only 11 of 12 bytes,000C00005041434D455000

      """
  })
}

test "anything else in an optional field is checked, and so are the other fields" with scenarios {
  input = "41434D45 031F 202020 02000C 4C454520 031F 10000C 200020"
    + "4B494D20 031F 10000C 404040 524F5920 2020 1A000C 202020"
    + "414E4E20 0020 10000C 02000C 424F4220 2020 10000C 20202C"
  with_layout(tax_layout, () => {
    expect run_command("unpack layout - out", input: from_hex(input))
      == CommandResult { exit_code: 1, stdout: "1 converted, 5 rejected\n" }
    expect lines_of("out/records.csv") == ["6,invoice,BOB,,100.00,202.02"]
    expect lines_of("out/rejects.csv").map(line => line.split(',').list()[..4].join(",")) == [
      "1,0,unknown_sign,net",
      "2,12,unknown_sign,tax",
      "3,24,unknown_sign,tax",
      "4,36,bad_digit,net",
      "5,48,unknown_sign,due",
    ]
  })
}

test "in EBCDIC an unset field has that encoding's blanks" with scenarios {
  settings = "length 4;encoding cp037;positive C F;negative D;unsigned F"
  fields = "amount fee S9(3)V9(2) optional;number days 9(1) optional"
  with_layout("{settings};record entry;{fields}", () => {
    expect run_command(
      "unpack layout - out",
      input: from_hex("40404040 12345D00 2020201F 40404C3F"),
    ) == CommandResult { exit_code: 1, stdout: "3 converted, 1 rejected\n" }
    expect lines_of("out/records.csv") == ["1,entry,,", "2,entry,-123.45,", "4,entry,404.04,3"]
    expect rejected() == ["3 unknown_sign fee"]
    expect lines_of("out/totals.csv") == ["entry,fee,3,404.04,-123.45,280.59"]
  })
}

test "a record with an unset count and an occurrence has the wrong length" with scenarios {
  fields = "number lines 9 optional;repeat lines 2;amount fee S9"
  with_layout("{variable_ascii};record entry;{fields}", () => {
    write_file("in", from_hex("00050000 20 00060000 20 1C 00060000 1F 2C"))
    expect run_command("unpack layout in out")
      == CommandResult { exit_code: 1, stdout: "2 converted, 1 rejected\n" }
    expect lines_of("out/records.csv") == ["1,entry,,,", "3,entry,1,2,"]
    expect rejected() == ["2 wrong_length "]
  })
}

test "pack writes as many occurrences as the count says, and no value may lie beyond"
    with scenarios {
  input = """
    1,invoice,ACME,+01,A,-1.25,,,,,
    2,invoice,ACME,4,A,1,B,2,C,3,
    3,invoice,ACME,1,A,1,,2,,,
    4,invoice,ACME,2,A,1,B,,,,
    5,invoice,ACME,1,A,1.005,,,,,
    6,invoice,LEE,0,,,,,,,

    """
  with_layout(charges_layout, () => {
    expect run_command("pack layout - out", input: charges_header + input)
      == CommandResult { exit_code: 1, stdout: "2 converted, 4 rejected\n" }
    expect read_file_bytes("out/records.dat")
      == from_hex("000E00004941434D451F4100125D 000A0000494C4545200F")
    expect rejected() == [
      "3 bad_count lines",
      "4 bad_row charge.2",
      "5 bad_digit charge.2",
      "6 does_not_fit charge.1",
    ]
  })
}

table Count | cell: Str                  | reason: Str {
  too_wide  | "10"                       | "bad_count"
  huge      | "+099999999999999999999.0" | "bad_count"
  fraction  | "4.5"                      | "does_not_fit"
  negative  | "-4"                       | "unknown_sign"
  empty     | ""                         | "bad_digit"
  letter    | "1O"                       | "bad_digit"
}

test "a row's count is read before its other fields" with scenarios {
  count = each(Count.all)
  with_layout(charges_layout, () => {
    input = "{charges_header}1,invoice,TOO LONG,{count.cell},A,x,,,,,\n"
    expect run_command("pack layout - out", input: input).exit_code == 1
    expect rejected() == ["2 {count.reason} lines"]
  })
}

test "pack takes an empty cell in an optional field alone, and a space isn't empty" with scenarios {
  input = """
    1,invoice,ACME,,1.50,""
    2,invoice,LEE,31,,0.30
    3,invoice,KIM,31,2,{" "}
    4,invoice,ROY,0,2,0

    """
  with_layout(tax_layout, () => {
    expect run_command("pack layout - out", input: tax_header + input)
      == CommandResult { exit_code: 1, stdout: "2 converted, 2 rejected\n" }
    expect read_file_bytes("out/records.dat")
      == from_hex("41434D45202000150C202020 524F5920000F00200C00000C")
    expect rejected() == ["3 bad_digit net", "4 bad_digit tax"]
  })
}

// ---- Rule 3: Amounts keep their digits, sign and point ----

test "amounts of 71 digits are written and added up exactly" with scenarios {
  layout = "length 36;{signed_ascii};record entry;amount sum S9(69)V99"
  (amount, sum) = ("{"7".repeat(69)}.77", "1{"5".repeat(69)}.54")
  with_layout(layout, from_hex("{"7".repeat(71)}C".repeat(2)), () => {
    expect run_command("unpack layout in out")
      == CommandResult { stdout: "2 converted, 0 rejected\n" }
    expect lines_of("out/records.csv") == ["1,entry,{amount}", "2,entry,{amount}"]
    expect lines_of("out/totals.csv") == ["entry,sum,2,{sum},0.00,{sum}"]
  })
}

test "only a value that would look unset takes another sign code than 0" with scenarios {
  settings = "length 3;encoding ascii;positive 0 C;negative D"
  with_layout("{settings};record entry;amount fee S9(3)V99 optional", () => {
    write_file("in", "record,type,fee\n1,entry,0.00\n2,entry,1.50\n3,entry,1000.00\n")
    expect run_command("pack layout in out")
      == CommandResult { exit_code: 1, stdout: "2 converted, 1 rejected\n" }
    expect read_file_bytes("out/records.dat") == from_hex("00000C 001500")
    expect rejected() == ["4 does_not_fit fee"]
  })
}

// ---- Rule 4: Totals are exact, with each occurrence once and nothing for an unset field ----

test "an empty file has totals of zero, each with its own places" with scenarios {
  with_layout(refunds_layout, from_hex(""), () => {
    expect run_command("unpack layout in out")
      == CommandResult { stdout: "0 converted, 0 rejected\n" }
    expect lines_of("out/records.csv").is_empty() and rejected().is_empty()
    expect lines_of("out/totals.csv")
      == ["invoice,net,0,0.00,0.00,0.00", "refund,back,0,0.000,0.000,0.000"]
  })
}

test "each occurrence has its own columns, and they share a total" with scenarios {
  with_layout(charges_layout, () => {
    write_file("in", from_hex(charges))
    expect run_command("unpack layout in out")
      == CommandResult { stdout: "4 converted, 0 rejected\n" }
    expect read_file("out/records.csv") == charges_header + charges_rows
    expect read_file("out/totals.csv") == charges_totals

    expect run_command("pack layout out/records.csv back")
      == CommandResult { stdout: "4 converted, 0 rejected\n" }
    expect read_file_bytes("back/records.dat") == from_hex(charges)
    expect read_file("back/totals.csv") == charges_totals
  })
}

test "an unset field has an empty cell, and adds nothing to the totals" with scenarios {
  input = "41434D45 031F 10000C 02000C 4C454520 120F 05025D 202020"
    + "4B494D20 0000 00700C 000000 524F5920 2020 00100C 00000C"
  with_layout(tax_layout, () => {
    expect run_command("unpack layout - out", input: from_hex(input))
      == CommandResult { stdout: "4 converted, 0 rejected\n" }
    expect read_file("out/records.csv") == tax_header + """
      1,invoice,ACME,31,100.00,20.00
      2,invoice,LEE,120,-50.25,
      3,invoice,KIM,,7.00,
      4,invoice,ROY,,1.00,0.00

      """
    expect lines_of("out/totals.csv")
      == ["invoice,net,4,108.00,-50.25,57.75", "invoice,tax,4,20.00,0.00,20.00"]

    // Zero bytes come back as blanks.
    expect run_command("pack layout out/records.csv back")
      == CommandResult { stdout: "4 converted, 0 rejected\n" }
    expect read_file_bytes("back/records.dat")
      == from_hex(input.replace("0000 00700C 000000", "2020 00700C 202020"))
    expect read_file("back/totals.csv") == read_file("out/totals.csv")
  })
}

test "each occurrence of an optional field may be unset" with scenarios {
  input = "00110000 3F 41 12345C 42 202020 43 00125D 00090000 1F 44 000000"
  with_layout(optional_charges_layout, () => {
    expect run_command("unpack layout - out", input: from_hex(input))
      == CommandResult { stdout: "2 converted, 0 rejected\n" }
    expect lines_of("out/records.csv") == ["1,invoice,3,A,123.45,B,,C,-1.25", "2,invoice,1,D,,,,,"]
    expect lines_of("out/totals.csv") == ["invoice,charge,2,123.45,-1.25,122.20"]

    expect run_command("pack layout out/records.csv back")
      == CommandResult { stdout: "2 converted, 0 rejected\n" }
    expect read_file_bytes("back/records.dat")
      == from_hex("001100003F4112345C422020204300125D 000900001F44202020")
    expect read_file("back/totals.csv") == read_file("out/totals.csv")
  })
}

// ---- Rule 5: Packing undoes unpacking ----

test "pack gives back the converted records, with the same totals" with scenarios {
  with_layout(billing_text, () => {
    write_file("rows", each("", "\u{feff}") + rows.replace("\n", each("\n", "\r\n")))
    expect run_command("pack layout rows out")
      == CommandResult { stdout: "2 converted, 0 rejected\n" }
    expect read_file_bytes("out/records.dat") == from_hex(invoice + payment)
    expect read_file("out/totals.csv") == totals
  })
}

test "a round trip keeps the values, but not the filler or the choice of sign codes"
    with scenarios {
  with_layout(refunds_layout, from_hex(refunds), () => {
    expect run_command("unpack layout in out")
      == CommandResult { exit_code: 1, stdout: "3 converted, 3 rejected\n" }
    expect lines_of("out/records.csv")
      == [`1,invoice,"A,""B",12.34,7F,`, `2,refund,\\\x00,,,-0.000`, "5,invoice,ROY,-12.34,00,"]
    expect rejected() == ["3 bad_digit net", "4 unknown_type ", "6 incomplete "]
    expect lines_of("out/totals.csv")
      == ["invoice,net,2,12.34,-12.34,0.00", "refund,back,1,0.000,0.000,0.000"]

    expect run_command("pack layout out/records.csv back")
      == CommandResult { stdout: "3 converted, 0 rejected\n" }
    expect read_file_bytes("back/records.dat")
      == from_hex("412C2242001C01234C7F2020 5C002020002C000D20202020 524F5920001C01234D002020")
    expect read_file("back/totals.csv") == read_file("out/totals.csv")
  })
}

test "an unset count calls for no occurrences" with scenarios {
  input = "00050000 20 00050000 00 00050000 0F 00090000 20 41 12345C 00090000 1F 41 00125D"
  with_layout(optional_charges_layout.replace("9(1)", "9(1) optional"), () => {
    expect run_command("unpack layout - out", input: from_hex(input)).exit_code == 1
    expect lines_of("out/records.csv")
      == ["1,invoice,,,,,,,", "2,invoice,,,,,,,", "3,invoice,0,,,,,,", "5,invoice,1,A,-1.25,,,,"]
    expect rejected() == ["4 wrong_length "]
    expect lines_of("out/totals.csv") == ["invoice,charge,4,0.00,-1.25,-1.25"]

    readable = read_file("out/records.csv") else panic("the run has finished")
    expect run_command("pack layout - back", input: "{readable}6,invoice,,A,1.00,,,,\n").exit_code
      == 1
    expect read_file_bytes("back/records.dat")
      == from_hex("00050000 20 00050000 20 00050000 0F 00090000 1F 41 00125D")
    expect lines_of("back/rejects.csv")[0].contains(",bad_row,code.1,")
    expect read_file("back/totals.csv") == read_file("out/totals.csv")
  })
}

// ---- Rule 6: No file is replaced, and an unfinished run never looks finished ----

test "a file that's already there is never replaced" with scenarios {
  path = each("out/records.csv", "out/rejects.csv", "out/totals.csv")
  with_layout(billing_text, billing_records, () => {
    write_file(path, "mine")
    expect run_command("unpack layout in out") == failed("\"{path}\": it already exists")
    expect read_file(path) == "mine"
  })
}

test "a run that has no room for its totals can be run again" with scenarios {
  amounts = List.filled_by(300, i => "amount a{i} S9").join(";")
  with_layout("length 300;{signed_ascii};record r;{amounts}", () => {
    write_file("in", from_hex("1C").repeat(300))
    main_host().edit_disk(disk => { disk.max_file_size = 3 << 10 })
    ended = run_command("unpack layout in out")
    expect ended.exit_code == 2 and ended.stderr.contains("totals.csv")
    expect has_saved_nothing()

    main_host().edit_disk(disk => { disk.max_file_size = 1 << 20 })
    expect run_command("unpack layout in out")
      == CommandResult { stdout: "1 converted, 0 rejected\n" }
  })
}

test "two runs into one folder don't mix their files" with scenarios {
  with_layout(billing_text, billing_records, () => {
    write_file("rows", rows)
    check_concurrent("unpack layout in out", "pack layout rows out")
  })
}

test "a run whose folder is renamed doesn't give its totals to the next run" with scenarios {
  with_layout(billing_text, () => {
    first = start_command("unpack layout - out")
    first.type_bytes(billing_records)
    scenarios.wait(1s)
    main_host().run_function(() => io.rename("out", "old"))
    second = start_command("unpack layout - out")
    second.type_bytes(from_hex(invoice))
    scenarios.wait(1s)

    first.close_input()
    expect first.wait_for_exit(1s) == 1
    second.close_input()
    expect second.wait_for_exit(1s) == 0
    expect read_file("old/records.csv") == rows
    expect read_file("old/totals.csv") == totals
    expect read_file("out/records.csv") == "{header}1,{invoice_row}\n"
    expect read_file("out/totals.csv") == totals.replace("1,0.00,-0.05,-0.05", "0,0.00,0.00,0.00")
  })
}

const both_commands: List<Text> = ["unpack layout in", "pack layout rows"]

// Ways for the name `out` to come to mean a new folder. The one that it meant is then `old`, if
// it's anywhere.
type Switch = renamed | relinked | removed

fn Switch.prepare(self) {
  if self is not :relinked { return io.make_folders("out") }
  io.make_folders("old")
  file_details.make_symlink("old", "out")
}

fn Switch.make(self) {
  match self {
    :renamed => io.rename("out", "old")
    :relinked => io.remove("out")
    :removed => io.remove_tree("out")
  }

  io.make_folders("out")
}

test "whenever FOLDER comes to mean another folder, a run's files stay together" with scenarios {
  set_time_limit(120s)
  (command, switch) = (each(both_commands), each(Switch.all))
  operation = each(1..=most_operations)
  with_layout(billing_text, billing_records, () => {
    write_file("rows", rows)
    undisturbed = run_command("{command} whole")
    whole = contents_of("whole")
    main_host().run_function(() => switch.prepare())
    (ended, found) = sim.pause_at_file_operation(
      operation,
      1m,
      () => run_command("{command} out"),
      _ => main_host().run_function(() => {
        names = io.list_names("out")
        switch.make()
        names
      }),
    )

    names = found else return
    expect operation < most_operations
    if not contents_of("out").is_empty() {
      // It hadn't begun to write.
      expect names.is_empty() and ended == undisturbed and contents_of("out") == whole
      expect switch is :removed or contents_of("old").is_empty()
    } else if switch is :removed {
      expect names.has("totals.csv") or (ended.exit_code == 2 and ended.stderr.contains("out"))
    } else {
      expect ended == undisturbed and contents_of("old") == whole
    }
  })
}

// ---- Layouts and headers that are accepted or refused ----

test "a wrong layout or a missing input stops the run" with scenarios {
  with_layout(billing_text, billing_records, () => {
    write_file("wrong", billing_text.replace("filler  4", "filler  5"))
    expect run_command("unpack wrong in out")
      == failed("line 8 of the layout: invoice adds up to 33, but the length is 32")
    expect run_command("unpack layout lost out") == failed(`"lost": no such file or folder`)
    expect read_file("out/totals.csv") is none
  })
}

test "a group needs a variable layout and an unsigned count" with scenarios {
  with_layout(charges_layout, () => {
    write_file("fixed", layout_text(charges_layout.replace("variable", "10")))
    expect run_command("unpack fixed - out")
      == failed("line 10 of the layout: repeat needs length variable")
    write_file("signed", layout_text(charges_layout.replace("lines 9", "lines S9")))
    expect run_command("unpack signed - out") == failed(
      "line 10 of the layout: lines isn't an earlier number of this record with no S or V"
    )
    expect has_saved_nothing()
  })
}

test "a text field can't be optional" with scenarios {
  with_layout(tax_layout.replace("customer 4", "customer 4 optional"), () => {
    expect run_command("unpack layout - out")
      == failed("line 7 of the layout: expected a name and a count of bytes")
    expect has_saved_nothing()
  })
}

test "pack accepts the header in its longest form" with scenarios {
  longest = "\u{feff}\"{header.trim_end().replace(",", `","`)}\"\r\n"
  with_layout(billing_text, () => {
    expect run_command("pack layout - out", input: longest + "1,{invoice_row}\r\n".repeat(2))
      == CommandResult { stdout: "2 converted, 0 rejected\n" }
  })
}

test "pack refuses a file whose columns aren't the layout's" with scenarios {
  input = each("", "\"", rows.replace("net,tax", "tax,net"), "1,{invoice_row}\n")
  with_layout(billing_text, () => {
    expect run_command("pack layout - out", input: input)
      == failed("the input's first line has to be {header.trim_end()}")
  })
}

test "nothing is saved if the columns are out of order, or a type is too short" with scenarios {
  with_layout(refunds_layout, from_hex(refunds), () => {
    write_file("rows", "record,type,customer,back,flags,net\n1,invoice,ACME,,00,0.50\n")
    expect run_command("pack layout rows out")
      == failed("the input's first line has to be {refunds_header}")
    write_file("short", layout_text(refunds_layout.replace("filler 4", "filler 3")))
    expect run_command("unpack short in out")
      == failed("line 12 of the layout: refund adds up to 11, but the length is 12")
    expect has_saved_nothing()
  })
}

// ---- Ways of naming FOLDER ----

const net_layout = "length 7;{invoice_start};text customer 4;amount net S9(3)V99"

const nets = "41434D45 10000C 4C454520 1A000C 4B494D20 05025D"

test "a FOLDER means the same with any ending of dots and slashes, new or not" with scenarios {
  (folder, ending) = (each("out", "a/new", "."), each("", "/", "/.", "/./", "//.", "/./."))
  with_layout(net_layout, () => {
    write_file("in", from_hex(nets))
    write_file("out/note.txt", "mine\n")
    expect run_command("unpack layout in {folder}{ending}")
      == CommandResult { exit_code: 1, stdout: "2 converted, 1 rejected\n" }
    expect lines_of("{folder}/records.csv") == ["1,invoice,ACME,100.00", "3,invoice,KIM,-50.25"]
    expect lines_of("{folder}/totals.csv") == ["invoice,net,2,100.00,-50.25,49.75"]
    expect read_file("out/note.txt") == "mine\n"

    expect run_command("pack layout {folder}/records.csv back/new{ending}")
      == CommandResult { stdout: "2 converted, 0 rejected\n" }
    expect run_command("pack layout {folder}/records.csv back/new")
      == failed(`"back/new/totals.csv": it already exists`)
    expect read_file_bytes("back/new/records.dat") == from_hex("41434D4510000C 4B494D2005025D")
    expect read_file("back/new/totals.csv") == read_file("{folder}/totals.csv")
  })
}

test "a FOLDER that can't be used is named, and left as it was" with scenarios {
  (folder, ending) = (each("note.txt", "note.txt/below", "out"), each("", "/", "/."))
  with_layout(net_layout, () => {
    write_file("note.txt", "mine\n")
    write_file("out/totals.csv", "mine\n")
    ended = run_command("unpack layout - {folder}{ending}", input: from_hex(nets))
    expect ended.exit_code == 2 and ended.stdout.is_empty()
    expect ended.stderr.starts_with("packdec: \"{folder}")
    expect folder != "out" or ended.stderr.ends_with("/totals.csv\": it already exists\n")
    expect read_file("note.txt") == "mine\n" and read_file("out/totals.csv") == "mine\n"
    expect read_file("out/records.csv") is none and read_file("out/rejects.csv") is none
  })
}
