import io
import sim
import system { FakeDisk }
import ./inputs
import ./samples { billing, from_hex, invoice, payment, unpack_batch }
import ./unpack { Unpacker }

with Fs, Disk, FileInfo, FileControl = FakeDisk.new()

// Saves an input, and returns its outcome as one batch.
fn prepare(unpacker: Unpacker) -> Outcome {
  bytes = from_hex((invoice + "00".repeat(32) + payment).repeat(6) + "C9")
  io.save("in", bytes)
  unpack_batch(unpacker, Batch { start: Position { number: 1, offset: 0 }, bytes })
}

// Unpacks a record at a time on three cores, and returns the outcome with what was saved.
fn run_on_cores(unpacker: Unpacker) -> Outcome {
  folder = io.Folder.open_or_create("out")
  outcome = outputs.save(
    folder,
    "rejects",
    rejects => outputs.save(
      folder,
      "records",
      records => run(
        inputs.records(inputs.open("in"), 32, 32),
        Sink { records: Writer(records, 50), rejects: Writer(rejects, 50) },
        3,
        Outcome { totals: unpacker.adder.zero() },
        () => unpacker.new_scratch(),
        (edit batch, edit scratch, edit outcome) => {
          // Later batches overtake this one, and those after the second have to wait for it.
          number = batch.start.number
          _ = tasks.sleep(Duration.from_ms(if number == 2 { 1000 } else { number * 7 % 10 }))
          unpacker.convert(edit batch, edit scratch, edit outcome)
        },
        sync_bytes: 100,
      ),
    ),
  )

  Outcome { ..outcome, records: io.read("out/records"), rejects: io.read_text("out/rejects") }
}

test "results are written in order, and synced along the way" {
  unpacker = Unpacker(billing())
  whole = prepare(unpacker)
  expect run_on_cores(unpacker) == whole
  expect Disk.sync.calls.any(call => not call.args.whole)
}

test "however the cores take turns, a run fails or has the results of one batch" {
  unpacker = Unpacker(billing())
  whole = prepare(unpacker)
  simulate(() => {
    outcome = run_on_cores(unpacker) catch _ { return }
    expect outcome == whole
  })
}

// The system reports lost bytes only once, so the last sync might not.
test "a sync that fails along the way fails the run" {
  unpacker = Unpacker(billing())
  _ = prepare(unpacker)
  Disk.sync.answer_next(:failed(:full))
  expect run_on_cores(unpacker) fails io.Error { reason: :full, .. }
  expect io.list_names("out").is_empty()
}
