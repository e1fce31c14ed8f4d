// These tests run the real main on a simulated machine.
import server/scenarios {
  CommandResult, check_concurrent, read_file, read_file_bytes, run_command, write_file,
}
import ./samples { billing_text, from_hex, invoice, invoice_row, payment, payment_row }

const header = "record,type,customer,date,net,tax,flags,paid\n"
const rows = "{header}1,{invoice_row}\n3,{payment_row}\n"

const rejects = "record,offset,reason,field,detail,raw\n"
  + "2,32,unknown_type,,the type field holds 00 in hex,{"00".repeat(32)}\n"

const totals = """
  type,field,records,positive,negative,net
  invoice,net,1,1234.50,0.00,1234.50
  invoice,tax,1,246.90,0.00,246.90
  payment,paid,1,0.00,-0.05,-0.05

  """

fn with_tool(scene: fn()) {
  scenarios.run(main, autostart: false, files: [("layout", billing_text)], () => {
    write_file("in", from_hex(invoice + "00".repeat(32) + payment))
    scene()
  })
}

fn failed(message: Str) -> CommandResult {
  CommandResult { exit_code: 2, stderr: "packdec: {message}\n" }
}

test "unpack writes the records, the rejects and the totals" with scenarios {
  with_tool(() => {
    expect run_command("unpack layout in out")
      == CommandResult { exit_code: 1, stdout: "2 converted, 1 rejected\n" }
    expect read_file("out/records.csv") == rows
    expect read_file("out/rejects.csv") == rejects
    expect read_file("out/totals.csv") == totals
  })
}

test "a run with no rejects exits with 0, even if its input is empty" with scenarios {
  with_tool(() => {
    expect run_command("unpack layout - one", input: from_hex(invoice))
      == CommandResult { stdout: "1 converted, 0 rejected\n" }
    expect run_command("unpack layout - empty")
      == CommandResult { stdout: "0 converted, 0 rejected\n" }
    expect read_file("empty/records.csv") == header
    expect read_file("empty/totals.csv") is some(text) and text.ends_with("paid,0,0.00,0.00,0.00\n")
  })
}

test "a file that's already there is never replaced" with scenarios {
  path = each("out/records.csv", "out/rejects.csv", "out/totals.csv")
  with_tool(() => {
    write_file(path, "mine")
    expect run_command("unpack layout in out") == failed("\"{path}\": it already exists")
    expect read_file(path) == "mine"
  })
}

test "a wrong layout or a missing input stops the run" with scenarios {
  with_tool(() => {
    write_file("wrong", billing_text.replace("filler  4", "filler  5"))
    expect run_command("unpack wrong in out")
      == failed("line 8 of the layout: invoice adds up to 33, but the length is 32")
    expect run_command("unpack layout lost out") == failed(`"lost": no such file or folder`)
    expect read_file("out/totals.csv") is none
  })
}

test "pack gives back the converted records, with the same totals" with scenarios {
  with_tool(() => {
    write_file("rows", each("", "\u{feff}") + rows.replace("\n", each("\n", "\r\n")))
    expect run_command("pack layout rows out")
      == CommandResult { stdout: "2 converted, 0 rejected\n" }
    expect read_file_bytes("out/records.dat") == from_hex(invoice + payment)
    expect read_file("out/totals.csv") == totals
  })
}

test "pack gives a reject's line and offset, counting the header" with scenarios {
  start = each("", "\u{feff}") + rows
  with_tool(() => {
    expect run_command("pack layout - out", input: "{start}4,refund,,,,,,\n")
      == CommandResult { exit_code: 1, stdout: "2 converted, 1 rejected\n" }
    expect read_file("out/rejects.csv")
      == "line,offset,reason,field,detail,raw\n"
        + "4,{start.size},unknown_type,,the layout has no record of that name,\"4,refund,,,,,,\"\n"
  })
}

test "pack accepts the header in its longest form" with scenarios {
  longest = "\u{feff}\"{header.trim_end().replace(",", `","`)}\"\r\n"
  with_tool(() => {
    expect run_command("pack layout - out", input: longest + "1,{invoice_row}\r\n".repeat(2))
      == CommandResult { stdout: "2 converted, 0 rejected\n" }
  })
}

test "pack refuses a file whose columns aren't the layout's" with scenarios {
  input = each("", "\"", rows.replace("net,tax", "tax,net"), "1,{invoice_row}\n")
  with_tool(() => {
    expect run_command("pack layout - out", input: input)
      == failed("the input's first line has to be {header.trim_end()}")
  })
}

test "two runs into one folder don't mix their files" with scenarios {
  with_tool(() => {
    write_file("rows", rows)
    check_concurrent("unpack layout in out", "pack layout rows out")
  })
}

test "variable records go there and back, but for one that ends inside its prefix" with scenarios {
  with_tool(() => {
    settings = "length variable\nencoding ascii\npositive C\nnegative D"
    write_file("layout", "{settings}\nrecord entry\namount net S9(3)V99\n")
    write_file("in", from_hex("00070000 00125D 0007"))
    expect run_command("unpack layout in out")
      == CommandResult { exit_code: 1, stdout: "1 converted, 1 rejected\n" }
    expect read_file("out/records.csv") == "record,type,net\n1,entry,-1.25\n"
    expect read_file("out/rejects.csv")
      == "record,offset,reason,field,detail,raw\n2,7,incomplete,,only 2 of the prefix's 4 bytes,0007\n"

    expect run_command("pack layout out/records.csv back").exit_code == 0
    expect read_file_bytes("back/records.dat") == from_hex("00070000 00125D")
  })
}
