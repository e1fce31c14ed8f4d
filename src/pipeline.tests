import io
import sim
import system { FakeDisk }
import ./inputs
import ./samples { billing, from_hex, invoice, payment, unpack_batch }
import ./unpack { Unpacker }

with Fs, Disk, FileInfo, FileControl = FakeDisk.new()

// Unpacks the file "in" on three cores, and returns the outcome with what was saved.
fn run_on(unpacker: Unpacker, source: fn() -> Source fails io.Error) -> Outcome {
  outcome = outputs.save("out", "rejects", rejects => outputs.save("out", "records", records => {
    sink = Sink { records: Writer(records, 50), rejects: Writer(rejects, 50) }
    empty = Outcome { totals: unpacker.adder.zero() }
    run(
      source(),
      sink,
      3,
      empty,
      () => unpacker.new_scratch(),
      (edit batch, edit scratch, edit outcome) => {
        // A later batch may overtake this one.
        _ = tasks.sleep(Duration.from_ms(batch.start.number * 7 % 10))
        unpacker.convert(edit batch, edit scratch, edit outcome)
      },
    )
  }))

  Outcome { ..outcome, records: io.read("out/records"), rejects: io.read_text("out/rejects") }
}

test "however the cores take turns, a run fails or has the results of one batch" {
  unpacker = Unpacker(billing())
  bytes = from_hex((invoice + "00".repeat(32) + payment).repeat(4) + "C9")
  whole = unpack_batch(unpacker, Batch { start: Position { number: 1, offset: 0 }, bytes })
  io.save("in", bytes)
  io.make_folders("out")
  expect run_on(unpacker, () => inputs.records(inputs.open("in"), 32, 32)) == whole

  io.remove("out/records")
  io.remove("out/rejects")
  simulate(() => {
    outcome = run_on(unpacker, () => inputs.records(inputs.open("in"), 32, 32)) catch _ { return }
    expect outcome == whole
  })
}
