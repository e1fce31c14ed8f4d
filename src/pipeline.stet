// Converts an input on all cores, while one more thread syncs the results so far.
//
// Each core reads a batch and converts it, in buffers that it uses again. The source and the sink
// are passed from core to core. Results wait for their turn to be written, and the core that holds
// the sink writes all that are ready, so one that's held up doesn't stop the rest at once.
import cores
import tasks
import ./batches { Batch, Outcome, Position }
import ./inputs { Source }
import ./outputs { UnsavedFile, Writer }

// How many batches may have been read and not yet written, for each core. This bounds the memory.
const batches_per_core = 4

// Without syncs along the way, the disk would only start on the records once they were all written.
const usual_sync_bytes = 8 << 20

const may_read = tasks.Notify.new()
const may_sync = tasks.Notify.new()

pub data Sink { records: Writer, rejects: Writer }

// One batch's share of the two files.
type Piece { records: List<u8> = [], rejects: Text = "" }

locked port Turns = State {
  start_reading,
  stop_reading,
  hand_in,
  wrote,
  leave,
  should_sync,
  take_results,
}

// `source` and `sink` are none while a core has them.
type State {
  source: Source?,
  sink: Sink?,
  most_ahead: Size,
  sync_bytes: Size,
  working: Size,
  outcome: Outcome,
  is_all_read: Bool = false,
  batches_read: Size = 0,
  batches_written: Size = 0,
  ready: Map<Size, Piece> = Map(),
  spares: List<Piece> = [],
  bytes_written: Size = 0,
  bytes_synced: Size = 0,
}

type Reading = batch(index: Size, Source, spare: Piece) | all_read

// Returns none if the core has to wait.
fn State.start_reading(edit self) -> Reading? {
  // Only one core has the source, and its batch gets the next index.
  claim if result is some(:batch(index, _, _)) { index == @batches_read and @source is none }
  claim @batches_read == old @batches_read, (result is some(:all_read)) == @is_all_read

  if @is_all_read { return :all_read }
  if @batches_read - @batches_written >= @most_ahead { return none }
  :batch(@batches_read, try @source.take(), @spares.pop() else Piece {})
}

fn State.stop_reading(edit self, take source: Source, found_batch: Bool) {
  claim @batches_read == old @batches_read + Int(found_batch)
  claim @is_all_read == (old @is_all_read or not found_batch)

  if found_batch {
    @source = source
    @batches_read += 1
    may_read.wake_one()
  } else {
    @is_all_read = true
    may_read.wake_all()
  }
}

// Of the pieces that were ready, only the one whose turn it is can have been given out to be
// written, and that one isn't ready any more. `was_ready` is the piece that had this index.
spec fn State.accounts_for(self, index: Size, was_ready: Piece?, given: (Sink, Piece)?) -> Bool {
  if given is some((_, piece)) and index == @batches_written {
    was_ready == piece and not @ready.has(index)
  } else {
    was_ready == @ready.get(index)
  }
}

// Returns the sink and a piece, if it's now up to this core to write that.
fn State.hand_in(edit self, index: Size, take piece: Piece) -> (Sink, Piece)? {
  claim @batches_written == old @batches_written
  claim every other: Size {
    @accounts_for(other, if other == index { old piece } else { (old @ready).get(other) }, result)
  }

  @ready[index] = piece
  @next_to_write(try @sink.take())
}

// Returns the sink again, if the next piece is ready too.
fn State.wrote(edit self, take sink: Sink, take piece: Piece) -> (Sink, Piece)? {
  claim @batches_written == old @batches_written + 1
  claim every index: Size { @accounts_for(index, (old @ready).get(index), result) }

  @spares.push(piece)
  @batches_written += 1
  may_read.wake_one()
  @bytes_written = sink.records.written
  if @is_sync_due() { may_sync.wake_one() }
  @next_to_write(sink)
}

fn State.next_to_write(edit self, take sink: Sink) -> (Sink, Piece)? {
  claim every index: Size { @accounts_for(index, (old @ready).get(index), result) }
  claim (result is not none) == (old @ready).has(@batches_written)

  if @ready.swap_remove(@batches_written) is some(piece) { return (sink, piece) }
  @sink = sink
  none
}

fn State.leave(edit self, outcome: Outcome) {
  @outcome.converted += outcome.converted
  @outcome.rejected += outcome.rejected
  @outcome.totals.merge(outcome.totals)
  @working -= 1
  may_sync.wake_all()
}

fn State.is_sync_due(self) -> Bool { @bytes_written - @bytes_synced >= @sync_bytes }

// Returns false once all the cores have left, and none if it's too soon to say.
fn State.should_sync(edit self) -> Bool? {
  if @working == 0 { return false }
  if not @is_sync_due() { return none }
  @bytes_synced = @bytes_written
  true
}

fn State.take_results(edit self) -> (Sink, Outcome) {
  if @batches_written != @batches_read { panic("every batch that was read has been written") }
  (@sink.take() else panic("the last core to write gives the sink back"), @outcome)
}

// Finishes both of the sink's files, and returns the counts and the totals. `empty` has none yet.
pub fn run<Scratch: Owned>(
  take source: Source,
  take sink: Sink,
  core_count: Size,
  empty: Outcome,
  new_scratch: concurrent fn() -> Scratch,
  convert: concurrent fn(edit Batch, edit Scratch, edit Outcome),
  sync_bytes: Size = usual_sync_bytes,
) -> Outcome {
  require core_count > 0, sync_bytes > 0

  working = min(core_count, cores.most_threads)
  records = copy sink.records.unsaved
  most_ahead = batches_per_core * working
  with Turns = State { source, sink, most_ahead, sync_bytes, working, outcome: empty } {
    cores.each(working + 1, core => if core < working {
      var scratch = new_scratch()
      work(
        records,
        empty,
        (edit batch, edit outcome) => convert(edit batch, edit scratch, edit outcome),
      )
    } else {
      while wait_for(may_sync, records, () => Turns.should_sync()) { records.sync() }
    })

    (last, outcome) = Turns.take_results()
    Sink { records: all_records, rejects: all_rejects } = take last
    all_records.finish()
    all_rejects.finish()
    outcome
  }
}

fn work(records: UnsavedFile, take outcome: Outcome, convert: fn(edit Batch, edit Outcome)) {
  var batch = Batch { start: Position { number: 0, offset: 0 }, bytes: [] }
  loop {
    :batch(index, taken, spare) =
      take wait_for(may_read, records, () => Turns.start_reading()) else break
    var source = taken, piece = spare
    source.read(edit batch)
    Turns.stop_reading(source, found_batch: not batch.bytes.is_empty())
    if batch.bytes.is_empty() { break }

    piece.swap_with(edit outcome)
    convert(edit batch, edit outcome)
    piece.swap_with(edit outcome)
    write_ready(index, piece)
  }

  Turns.leave(outcome)
}

fn Piece.swap_with(edit self, edit outcome: Outcome) {
  swap(edit @records, edit outcome.records)
  swap(edit @rejects, edit outcome.rejects)
}

fn write_ready(index: Size, take converted: Piece) {
  var next = Turns.hand_in(index, converted)
  while next.take() is some((taken, ready)) {
    var sink = taken, piece = ready
    sink.add(edit piece)
    next = Turns.wrote(sink, piece)
  }
}

// Empties the piece, so that it can be used again.
fn Sink.add(edit self, edit piece: Piece) {
  claim if succeeds {
    @records.contents() == (old @records).contents() + old piece.records
      and @rejects.contents() == (old @rejects).contents() + old piece.rejects
      and piece == Piece {}
  }

  @records.add(piece.records)
  @rejects.add(piece.rejects)
  piece.records.clear()
  piece.rejects.clear()
}

// The wait is canceled when another core fails.
fn wait_for<T: Owned>(
  notify: tasks.Notify,
  records: UnsavedFile,
  pick: nonblocking fn() -> T?,
) -> T {
  :ok(item) = take notify.wait_for_item(pick) else fail records.error(:canceled)
  item
}
