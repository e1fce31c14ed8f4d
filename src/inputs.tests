import system { FakeDisk }

with Fs, Disk, FileInfo, FileControl = FakeDisk.new()

type Small = Int where 1 <= it <= 9

test "batches of records cover the input once, and cut none" (
  input: List<u8>,
  length: Small,
  target_bytes: Small,
) {
  Fs.files["in"] = input
  var records = Records(io.reader("in"), length, target_bytes), seen = List<u8>()
  while records.next() is some(batch) {
    expect seen.size % length == 0
    expect batch.start == Position { number: 1 + seen.size / length, offset: seen.size }
    seen.extend(batch.bytes)
  }

  expect seen == input
}

test "batches of lines cover the input once, and cut none" (sizes: List<u8>, target_bytes: Small) {
  input = "header\n" + sizes.map(size => "a".repeat(size % 20)).join("\n")
  Fs.files["in"] = input.bytes
  var reader = io.reader("in")
  _ = reader.read_line()
  var lines = Lines(reader, target_bytes), seen = "header\n"
  while lines.next() is some(batch) {
    expect seen.ends_with("\n")
    expect batch.start == Position { number: 1 + seen.count("\n"), offset: seen.size }
    seen.add(batch.bytes.utf8_lossy())
  }

  expect seen == input
}
