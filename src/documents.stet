// Opens a document and reads it. No other module can, so every read ends with the same check, and
// fails with `changed` unless the file is still as it was listed. Otherwise a byte that had moved
// could be taken for a repeat of itself, or a package that was being saved for a damaged one.
import io
import system { Disk }
import ./directory { Flaw, Source }
import ./listing { Document }

pub type OpenDocument { file: io.File, listed: Document }

// Folder.open makes five more system calls than this does, so it's left to open the paths that are
// too long for one call, and to say why a file can't be opened.
pub fn open(top: io.Folder, path: Str, listed: Document) -> OpenDocument fails io.Error {
  file = match Disk.open(top.handle.below(system.raw_name_bytes(path)), :read, :default) {
    :ok(handle) => io.File.of(handle, path)
    :failed(_) => top.open(path)
  }

  OpenDocument { file, listed }
}

// Fills `window` with the file's own bytes, from `start` on.
pub fn OpenDocument.read(self, start: Size, edit window: [u8]) fails io.Error {
  match Disk.read_at(@file.handle, start, edit window) {
    :ok(size) => if size != window.size { fail @file.error(:changed) }
    :failed(reason) => fail @file.error(reason)
  }

  @check_unchanged()
}

// Lets `unpack` read the file as a package. A flaw that it doesn't catch is taken to be in a
// package that was sound when it was checked, which must then have changed.
pub fn OpenDocument.read_package<T: Owned>(
  self,
  unpack: fn(FileSource) -> T fails Flaw | io.Error,
) -> T fails io.Error {
  source = FileSource.new(@file, @listed.on_disk)
  answer = unpack(source) catch Flaw(_) { fail @file.error(:changed) }
  @check_unchanged()
  answer
}

fn OpenDocument.check_unchanged(self) fails io.Error {
  if @file.stat() != @listed.stat() { fail @file.error(:changed) }
}

// Its first bytes are read at once. Most forms have no more, so their parts need no other reads.
pub type FileSource { file: read io.File, length: Size, first_bytes: List<u8> }

fn FileSource.new(file: io.File, length: Size) -> FileSource fails io.Error {
  FileSource { file, length, first_bytes: read_exact(file, 0, min(length, 64 * 1024)) }
}

pub FileSource is Source {
  fn size(self) -> Size { @length }

  fn bytes(self, at: Size, size: Size) -> List<u8> fails io.Error {
    if @first_bytes.slice(at, at + size) is some(bytes) {
      bytes
    } else {
      read_exact(@file, at, size)
    }
  }
}

fn read_exact(file: io.File, at: Size, size: Size) -> List<u8> fails io.Error {
  file.read_exact(at, size) else fail file.error(:changed)
}
