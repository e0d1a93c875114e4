// Reads the transcript a batch at a time, and notices if its file is saved during the run, since a
// report could otherwise mix two versions. That's a failure whose reason is `changed`.
import crc
import file_details
import io
import unix { Metadata }
import ./transcript { Batch }

// There's no file if standard input can't be opened as one. The checksum is the CRC-64 of the
// transcript so far, as it was read.
pub type Source { input: io.Reader, opened: Opened? = none, next_line: Int = 1, checksum: u64 = 0 }

// A file, with the details that it had when it was opened.
type Opened { file: io.File, details: Metadata }

// Opens standard input if there's no path.
pub fn Source.open(path: Path?) -> Source {
  noticing_changes(() => {
    file = if path is some(name) {
      io.open(name)
    } else {
      io.open_stdin() else return Source { input: io.stdin() }
    }

    details = file_details.metadata_of(file)
    Source { input: file.reader(), opened: Opened { file, details } }
  })
}

pub fn Source.next_batch(edit self) -> Batch? {
  size = noticing_changes(() => transcript.buffer_batch(edit @input))
  if size == 0 { return none }

  bytes = @input.buffered()[..size]
  @checksum = crc.crc64(@checksum, bytes)
  batch = Batch(@next_line, bytes)
  @input.skip(size)
  @next_line += batch.line_count()
  batch
}

// Call this once the last batch has been reported.
pub fn Source.fail_if_saved(self) {
  if @opened is some(opened) and noticing_changes(() => opened.was_saved(@checksum)) {
    fail opened.file.error(:changed)
  }
}

fn Opened.was_saved(self, checksum: u64) -> Bool {
  if @details.kind is not :file { return false }  // Every write to a named pipe changes its times.

  now = file_details.metadata_of(@file)
  if now.size != @details.size or now.modified != @details.modified { return true }

  // A save can put the modification time back, but not this one. Renaming the file sets it too, so
  // only the contents can tell the two apart.
  now.changed != @details.changed and checksum_of(@file) != checksum
}

fn checksum_of(file: io.File) -> u64 {
  var checksum: u64 = 0
  file.read_with(bytes => { checksum = crc.crc64(checksum, bytes) })
  checksum
}

// A read fails with `busy` if the file has become shorter, which is a change like any other.
fn noticing_changes<R: Owned>(work: fn() -> R fails io.Error) -> R {
  work() catch e {
    fail if e.reason is :busy { io.Error { ..e, reason: :changed } } else { e }
  }
}
