// Saves a file that's written from start to end, in the way that costs the system least.
import file_changes { PendingFile, SaveOptions }
import io
import system { FileId, FsError }

// The system keeps a write in a few large pages if it starts and ends at multiples of this.
const block_bytes = 1 << 17

// A file that doesn't have its name yet. Any core may use it.
pub type UnsavedFile { file: FileId, name: Text }

// The file only gets its name once `fill` has returned and it's all on the disk. It fails if
// anything else has the name by then.
pub fn save<T: Owned, E>(folder: io.Folder, name: Str, fill: fn(UnsavedFile) -> T fails E) -> T {
  claim if succeeds { PendingFile.commit returned _ }

  options = SaveOptions { mode: 0o666, overwrite: :nothing }
  file_changes.with_uncommitted_file_in(folder, name, options, pending => {
    filled = fill(UnsavedFile { file: pending.file, name: folder.name_of(name) })
    commit(pending, name)
    filled
  })
}

// Claims use `_name` to tell a run's files apart.
fn commit(pending: PendingFile, _name: Str) {
  claim if succeeds { PendingFile.commit returned _ }

  pending.commit()
}

pub fn UnsavedFile.error(self, reason: FsError) -> io.Error { io.Error { path: @name, reason } }

// Returns once what has been written so far is on the disk. `whole` includes the file's times.
pub fn UnsavedFile.sync(self, whole: Bool = false) {
  if Disk.sync(@file, whole) is :failed(reason) { fail @error(reason) }
}

// `written` is a whole number of blocks, and `rest` is less than one.
pub type Writer {
  pub readonly unsaved: UnsavedFile,
  pub readonly written: Size = 0,
  block_size: Size,
  rest: List<u8> = [],
  // All that has been sent to the disk.
  sent: ProofOnly<List<u8>> = proof_only([]),
} where block_size > 0
  claim @sent.size == @written

pub spec fn Writer.contents(self) -> [u8] { @sent + @rest }

pub fn Writer.new(unsaved: UnsavedFile, block_size: Size = block_bytes) -> Writer {
  require block_size > 0

  Writer { unsaved, block_size }
}

pub fn Writer.add(edit self, bytes: [u8]) {
  claim if succeeds { @contents() == (old self).contents() + bytes }
  claim never uses files except [Writer.write]

  var unused = bytes
  if not @rest.is_empty() {
    unused = bytes[min(@block_size - @rest.size, bytes.size)..]
    @rest.extend(bytes[..bytes.size - unused.size])
    if @rest.size < @block_size { return }
    @write_rest()
  }

  whole = unused.size.round_down(@block_size)
  @write(unused[..whole])
  @rest.extend(unused[whole..])
}

// Nothing can be added after this. It syncs, since a disk may only then find that it has no room.
pub fn Writer.finish(take self) {
  claim if succeeds { Writer.write_rest returned _ and Disk.sync returned :done }

  @write_rest()
  @unsaved.sync(whole: true)
}

fn Writer.write_rest(edit self) {
  claim if succeeds { @sent == (old self).contents() and @rest.is_empty() }

  var bytes = replace(edit @rest, [])
  @write(bytes)
  bytes.clear()
  @rest = bytes
}

fn Writer.write(edit self, bytes: [u8]) {
  claim before Disk.write_at(file, at, given) {
    file == old @unsaved.file and at == old @sent.size and given == bytes
  }

  claim if succeeds {
    @sent == old @sent + bytes and (bytes.is_empty() or Disk.write_at returned :done)
  }

  claim @rest == old @rest

  if bytes.is_empty() { return }
  if Disk.write_at(@unsaved.file, @written, bytes) is :failed(reason) {
    fail @unsaved.error(reason)
  }

  @written += bytes.size
  @sent = proof_only(@sent + bytes)
}
