// Opens the transcript, and notices if its file is saved during the run. It's read a piece at a
// time, so a report could otherwise mix two versions.
import crc
import file_details
import io
import unix { Metadata }

// A stream is standard input that can't be opened as a file. A file has its details when opened.
pub type Source = stream | file(io.File, Metadata)

// Opens standard input if there's no path.
pub fn Source.open(path: Path?) -> Source {
  file = if path is some(name) { io.open(name) } else { io.open_stdin() else return :stream }
  opened = file_details.metadata_of(file)
  :file(file, opened)
}

pub fn Source.reader(self) -> io.Reader {
  if self is :file(file, _) { file.reader() } else { io.stdin() }
}

// The checksum is the CRC-64 of all that was read.
pub fn Source.fail_if_saved(self, checksum: u64) {
  :file(file, opened) = self else return
  if opened.kind is not :file { return }  // Every write to a named pipe changes its times.

  now = file_details.metadata_of(file)
  if now.size != opened.size or now.modified != opened.modified { fail file.error(:changed) }

  // A save can put the modification time back, but not this one. Renaming the file sets it too, so
  // only the contents can tell the two apart.
  if now.changed != opened.changed and checksum_of(file) != checksum { fail file.error(:changed) }
}

fn checksum_of(file: io.File) -> u64 {
  var checksum: u64 = 0
  file.read_with(bytes => { checksum = crc.crc64(checksum, bytes) })
  checksum
}
