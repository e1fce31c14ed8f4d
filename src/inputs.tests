import sim
import system { FakeDisk }
import tasks
import ./batch_sizes
import ./samples { layout_of }

with Fs, Disk, FileInfo, FileControl = FakeDisk.new()

type Small = Int where 1 <= it <= 9

fn input_of(bytes: [u8], is_stream: Bool) -> Input {
  Fs.files["in"] = bytes
  if is_stream { return open("in") }
  file = io.open("in")
  stat = file.stat()
  :file(Opened { file, stat }, 0)
}

// Each batch is read over the one before, after a conversion has added to it.
fn Source.all(take self) -> List<Batch> {
  var batches = List<Batch>(), batch = Batch { start: Position { number: 0, offset: 0 }, bytes: [] }
  loop {
    @read(edit batch)
    if batch.bytes.is_empty() { return batches }
    batches.push(batch)
    batch.bytes.extend("\n\n")
  }
}

test "batches of records cover the input once, and cut none" (
  input: List<u8>,
  length: Small,
  target_bytes: Small,
  is_stream: Bool,
) {
  var seen = List<u8>()
  for batch in records(input_of(input, is_stream), length, target_bytes).all() {
    expect seen.size % length == 0
    expect batch.start == Position { number: 1 + seen.size / length, offset: seen.size }
    seen.extend(batch.bytes)
  }

  expect seen == input
}

// A record with this many bytes after its prefix, which look like prefixes too.
fn prefixed(size: Int) -> List<u8> {
  concat([
    [u8((size + 4) / 256), u8((size + 4) % 256), 0, 0],
    List.filled_by(size, i => if i % 4 == 1 { u8(4) } else { 0 }),
  ])
}

test "batches of prefixed records cover the input once, and cut none but the last" (
  sizes: List<u16>,
  target_bytes: Small,
  is_cut: Bool,
  is_stream: Bool,
) {
  whole = sizes.map(size => prefixed(size % 300))
  var input = whole.flatten(), seen = List<u8>()
  if is_cut { input.truncate(Sim.below(input.size + 1)) }
  for batch in prefixed_records(input_of(input, is_stream), target_bytes * sim.one_of([1, 100]))
      .all() {
    expect batch.start.offset == seen.size
    expect seen == whole[..batch.start.number - 1].flatten()
    seen.extend(batch.bytes)
  }

  expect seen == input
}

test "the first broken prefix fails the run, even at the very end" {
  broken: List<u8> = each([0, 0, 0, 0], [0, 3, 0, 0], [0, 4, 1, 0], [255, 255, 0, 1])
  bytes = concat([prefixed(0), prefixed(300), broken, List.filled(each(0, 9), u8(0))])
  source = prefixed_records(input_of(bytes, is_stream: each(false, true)), each(1, 7, 1000))
  expect source.all() fails prefixes.BrokenPrefix { offset: 308, .. }
}

test "batches of lines cover the input once, and cut none" (
  sizes: List<u8>,
  target_bytes: Small,
  is_stream: Bool,
) {
  text = "header\n" + sizes.map(size => "a".repeat(size % 20)).join("\n")
  var input = input_of(text, is_stream), seen = "header\n"
  expect input.read_first_line(seen.size) == "header".bytes
  for batch in lines(input, target_bytes).all() {
    expect seen.ends_with("\n")
    expect batch.start == Position { number: 1 + seen.count("\n"), offset: seen.size }
    seen.add(batch.bytes.utf8_lossy())
  }

  expect seen == text
}

test "a file that shrinks while it's read fails the run" {
  input = input_of("abcdef", is_stream: each(false, true))
  io.open_to_write("in").resize(4)
  expect records(input, 2, 2).all() fails io.Error { reason: :changed, .. }
}

test "a file that grows while it's read fails the run" {
  input = input_of("a\nb\nc\n", is_stream: each(false, true))
  target_bytes = each(2, 4)
  var source = if each(false, true) {
    lines(input, target_bytes)
  } else {
    records(input, 2, target_bytes)
  }

  var batch = Batch { start: Position { number: 0, offset: 0 }, bytes: [] }
  if each(false, true) { source.read(edit batch) }
  io.open_to_write("in").add("d\n")
  expect source.all() fails io.Error { reason: :changed, .. }
}

test "a file that's overwritten while it's read fails the run" {
  input = input_of("abcdef", is_stream: each(false, true))
  _ = tasks.sleep(1s)
  io.open_to_write("in").write_at(4, "gh")
  expect records(input, 2, 2).all() fails io.Error { reason: :changed, .. }
}

test "a scale knows a name that comes just before CR LF" {
  scale = Scale(layout_of("length variable;encoding ascii;record long;filler 96"), 200)
  expect scale.fit("1,long\r\n".repeat(3)) == 16
}

// Each is a form of line and up to 32 copies of it, so they're enough for many batches.
type Kinds = List<u8> where it.size <= 60

test "a scale ends a batch only when its records would be too large, and loses no line" (
  kinds: Kinds,
  is_stream: Bool,
) {
  types = "record long;type text L;filler 65000;record short;type text S"
  (_, scale) = batch_sizes.for_pack(layout_of("length variable;encoding ascii;{types}"))
  forms: List<Text> = ["1,long\n", `"1,","long",` + "\n", "2,short\n", "\n", "3,long\r\n"]
  text =
    kinds.map(kind => forms[kind % forms.size].repeat(1 + kind / 8)).join("") + each("", "4,lo")
  target_bytes = sim.one_of([5, 500, batch_bytes])
  all = lines(input_of(text, is_stream), target_bytes, scale).all()
  var seen = ""
  for batch in all {
    expect seen.is_empty() or seen.ends_with("\n")
    expect batch.start == Position { number: 2 + seen.count("\n"), offset: seen.size }
    expect batch.bytes.utf8_lossy().count("long") * 65_005 <= 2 << 20
    seen.add(batch.bytes.utf8_lossy())
  }

  expect seen == text
  if target_bytes > text.size { expect all.size <= 2 + text.count("long") / 31 }
}
