import sim
import system { FakeDisk }
import ./samples { billing, from_hex, invoice, invoice_row, layout_of, payment, signed_ascii }

with Fs, Disk, FileInfo, FileControl = FakeDisk.new()

fn saved_in(folder: Str) -> List<List<u8>?> {
  ["records.csv", "rejects.csv", "totals.csv"].map(name => copy Fs.files.get("{folder}/{name}"))
}

// Returns what a run saves when nothing goes wrong.
fn undisturbed_run() -> List<List<u8>?> {
  io.save("in", from_hex(invoice + "00".repeat(32) + payment))
  _ = unpack_file(billing(), inputs.open("in"), "whole")
  saved_in("whole")
}

fn try_run() -> Bool {
  _ = unpack_file(billing(), inputs.open("in"), "out") catch _ { return false }
  true
}

test "whatever the disk does, there are totals only beside whole results" {
  whole = undisturbed_run()
  var succeeded = false
  simulate(() => { succeeded = try_run() })
  if succeeded or Fs.files.has("out/totals.csv") { expect saved_in("out") == whole }
}

test "whenever the power fails, there are totals only beside whole results" {
  whole = undisturbed_run()
  changes = each(0..=30)
  Disk.power_loss_after = changes
  succeeded = try_run()
  Disk.restart(each(0..4))
  if succeeded or Fs.files.has("out/totals.csv") { expect saved_in("out") == whole }

  // The cuts span the whole run.
  if changes is 0 | 30 { expect succeeded == (changes == 30) }
}

// With few records the totals are the largest file. Otherwise it's the records or the rejects.
type Few = Int where 0 <= it <= 12

test "whichever file there's no room for, none appears" (
  sound: Few,
  damaged: Few,
  is_packing: Bool,
  is_limit_per_file: Bool,
) {
  Fs.files["in"] = if is_packing {
    concat([billing().header(), "1,{invoice_row}\n".repeat(sound), "2\n".repeat(damaged)])
  } else {
    from_hex(invoice.repeat(sound) + "00".repeat(32 * damaged))
  }

  convert_into("whole", is_packing)
  sizes = io.list("whole").map(entry => entry.stat.size)
  needed = if is_limit_per_file { sizes.max() else panic("there are files") } else { sizes.sum() }
  room = sim.one_of([needed - 1, Sim.below(needed)])
  if is_limit_per_file { Fs.max_file_size = room } else { Fs.free_bytes = room }
  expect convert_into("out", is_packing) fails io.Error { reason: :too_large | :full, .. }
  expect io.list_names("out").is_empty()
}

fn convert_into(folder: Path, is_packing: Bool) {
  input = inputs.open("in")
  _ = if is_packing {
    pack_file(billing(), input, folder)
  } else {
    unpack_file(billing(), input, folder)
  }
}

test "if any of the three files fails to reach the disk, none appears" {
  io.save("in", from_hex(invoice))
  for _ in 0..each(0..3) { Disk.sync.answer_next(:done) }
  Disk.sync.answer_next(:failed(:full))
  expect convert_into("out", is_packing: false) fails io.Error { reason: :full, .. }
  expect io.list_names("out").is_empty()
}

test "records that are added during a run aren't passed over in silence" {
  io.save("in", from_hex(invoice.repeat(each(1, 3000))))
  input = inputs.open("in")
  io.open_to_write("in").add(from_hex(payment.repeat(10)))
  expect unpack_file(billing(), input, "out") fails io.Error { reason: :changed, .. }
  expect io.list_names("out").is_empty()
}

test "rows that are added during a run aren't passed over in silence" {
  io.save("in", billing().header() + "1,{invoice_row}\n".repeat(each(1, 2000)))
  input = inputs.open("in")
  io.open_to_write("in").add("2,{invoice_row}\n")
  expect pack_file(billing(), input, "out") fails io.Error { reason: :changed, .. }
  expect io.list_names("out").is_empty()
}

// Does something else in place of converting the input's one batch.
fn run_around(meanwhile: concurrent fn()) -> Counts {
  io.save("in", from_hex(invoice))
  run(
    Destination {
      folder: "out",
      records_name: "records.csv",
      records_header: "",
      rejects_header: "",
    },
    Adder(billing()),
    inputs.records(inputs.open("in"), 32, 32),
    () => 0,
    (edit _batch, edit _scratch, edit _outcome) => meanwhile(),
  )
}

// As another program would. `io.save` takes turns with the run's own saves.
fn put_mine(path: Path) {
  io.create_new(path, none).add("mine") catch _ { panic("the name is still free") }
}

test "a file that's put in the folder during a run is never replaced" {
  name = each("records.csv", "rejects.csv", "totals.csv")
  expect run_around(() => put_mine("out/{name}")) fails io.Error { reason: :exists, .. }
  expect io.read_text("out/{name}") == "mine"
  expect name == "totals.csv" or not io.exists("out/totals.csv")
}

test "a file that isn't CSV is refused without reading it all" {
  io.save("in", from_hex(invoice).repeat(each(1 << 11, 1 << 15)))
  expect pack_file(billing(), inputs.open("in"), "out") fails WrongHeader { .. }
  sizes = Disk.read_at_yielding.calls.map(call => if call.result is :ok(size) { size } else { 0 })
  expect 0 < sizes.sum() <= 1 << 14
}

// A batch's results are held whole until they're written, and each core has a few batches.
fn expect_small_batches() {
  largest = Disk.write_at.calls.map(call => call.args.data.size).max() else panic("a run writes")
  expect largest <= 3 << 20
}

test "short rows of long records don't fill the memory" {
  layout = layout_of("length 32000;encoding ascii;record r;text a 1;filler 31999")
  io.save("in", layout.header() + "1,r,A\n".repeat(200))
  expect pack_file(layout, inputs.open("in"), "out") == Counts { converted: 200 }
  expect_small_batches()
}

const amount_and_rest = "{signed_ascii};record r;amount a S9(3)V99"

// Each read and each batch has a cost of its own, so the speed depends on there being few.
fn expect_large_reads(input_size: Size) {
  expect Disk.read_at_yielding.calls.size <= 10 + input_size / (batch_sizes.batch_bytes / 4)
}

test "long rows of long records are read in large pieces" {
  length = each(32_756, 65_535)
  layout = layout_of("length {length};{amount_and_rest};hex t {length - 3}")
  rows = layout.header() + "1,r,1.25,{"1F".repeat(length - 3)}\n".repeat(8)
  Fs.files["in"] = concat([rows])
  expect pack_file(layout, inputs.open("in"), "out") == Counts { converted: 8 }
  expect_large_reads(rows.size)
}

test "pack reads large pieces and holds small results, whatever a record's rest is" (
  is_variable: Bool,
) {
  set_time_limit(120s)
  rest = 1 + Sim.below(sim.one_of([300, 4000, 65_528]))
  filled = Sim.below(sim.one_of([1, rest]) + 1)
  (field, cell) = match Sim.below(3) {
    0 => ("filler {rest}", "")
    1 => ("hex t {rest}", ",{"1F".repeat(rest)}")
    else => ("text t {rest}", ",{"A".repeat(filled)}")
  }

  length = if is_variable { "variable" } else { "{rest + 3}" }
  layout = layout_of("length {length};{amount_and_rest};{field}")
  count = min((4 << 20) / rest, 4000)
  rows = layout.header() + "1,r,1.25{cell}\n".repeat(count)
  Fs.files["in"] = concat([rows])
  expect pack_file(layout, inputs.open("in"), "out") == Counts { converted: count }
  expect_large_reads(rows.size)
  expect_small_batches()
}

// Records of one hex field and any filler, whose rows have a column for each of up to 250 types.
fn any_sparse_layout() -> Layout {
  filler = 1 + Sim.below(sim.one_of([2, 4000, 65_000]))
  var text = "length {filler + 2};encoding ascii"
  for i in 0..1 + Sim.below(sim.one_of([2, 250])) {
    text.add(";record r{i};type hex {i.hex(2)};hex f{i} 1;filler {filler}")
  }

  layout_of(text)
}

test "a batch's results are small, however records and rows differ in size" (is_packing: Bool) {
  set_time_limit(120s)
  layout = any_sparse_layout()
  record = concat([[0, 0x1f], " ".repeat(layout.length - 2)])
  row = "1,r0,1F{",".repeat(layout.types.size - 1)}\n"
  count = min((4 << 20) / max(record.size, row.size), 20_000)
  counts = if is_packing {
    Fs.files["in"] = concat([layout.header(), row.repeat(count)])
    pack_file(layout, inputs.open("in"), "out")
  } else {
    Fs.files["in"] = record.repeat(count)
    unpack_file(layout, inputs.open("in"), "out")
  }

  expect counts == Counts { converted: count }
  expect_small_batches()
}

test "a variable layout's batches have small results, whichever of its types they hold" {
  settings = "length variable;encoding ascii;unsigned F"
  types = "record long;type text L;filler 32000;record wide;type text W;number n 9"
  layout = layout_of("{settings};{types};{each("", "repeat n 9000;text a 1")}")
  Fs.files["rows"] =
    concat([layout.header(), "1,long{",".repeat(layout.columns.size - 2)}\n".repeat(200)])
  expect pack_file(layout, inputs.open("rows"), "packed") == Counts { converted: 200 }
  Fs.files["records"] = from_hex("00060000 57 0F").repeat(700)
  expect unpack_file(layout, inputs.open("records"), "readable") == Counts { converted: 700 }
  expect_small_batches()
}
