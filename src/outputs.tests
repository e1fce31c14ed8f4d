import system { FakeDisk }

with Fs, Disk, FileInfo, FileControl = FakeDisk.new()

type Small = Int where 1 <= it <= 9

fn saved(pieces: [List<u8>], block_size: Size) -> List<u8> {
  save(io.Folder.open_or_create("out"), "file", unsaved => {
    var writer = Writer(unsaved, block_size)
    for piece in pieces { writer.add(piece) }
    writer.finish()
  })

  io.read("out/file")
}

test "a file has just what was added, in pieces of any size" (
  pieces: List<List<u8>>,
  block_size: Small,
) {
  expect saved(pieces, block_size) == pieces.flatten()
  expect Disk.write_at.calls.all(call => call.args.at % block_size == 0)
}
