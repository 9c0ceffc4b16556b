// Reads a store's stretches, and defines what claims may say about those reads.
import io
import system { Disk }
import ./documents { OpenDocument }
import ./store { Failures, Store }
import ./stretches { StretchId }
import ./unpacker { Bookmarks, Unpacker }

// Reads one stretch after another into the same memory, and keeps the latest file open.
pub type Reader {
  buffer: List<u8> = [],
  bounds: (Size, Size) = (0, 0),
  opened: (Size, OpenDocument)? = none,
  unpacker: Unpacker,
}
  claim @bounds.0 <= @bounds.1 <= @buffer.size

pub fn Reader.new(take shared: Bookmarks = Map()) -> Reader {
  Reader { unpacker: Unpacker.new(shared) }
}

// Returns the stretch that was last read.
pub fn Reader.bytes(self) -> [u8] { @buffer[@bounds.0..@bounds.1] }

// Fails with `changed` unless the file is still as it was listed.
pub fn Reader.read(edit self, store: Store, stretch: StretchId) fails io.Error {
  // It reads the stretch's whole window, and keeps what's between the bounds.
  claim if succeeds and store.package_of(store.file_of(stretch)) is none {
    any Disk.read_at(_, at, window) returned :ok(size) {
      size == window.size and @has_stretch_in(store, stretch, at, window)
    }
  }

  // For a package, that's a window on its content.
  claim if succeeds and store.package_of(store.file_of(stretch)) is some(package) {
    any Unpacker.read(_, _, number, unpacked, at, window) returned _ {
      number == store.file_of(stretch)
        and unpacked == package
        and @has_stretch_in(store, stretch, at, window)
    }
  }

  (number, window) = (store.file_of(stretch), store.window_of(stretch))
  if @opened?.0 != number {
    @opened = none  // It's closed first, so that a core never has two files open.
    @opened = (number, store.open_file(number))
  }

  (_, file) = @opened else panic("it has just been opened")
  @buffer.grow_to(window.size, 0)
  if store.package_of(number) is some(package) {
    file.read_package(source => {
      @unpacker.read(source, number, package, window.start, edit @buffer[..window.size])
    })
  } else {
    file.read(window.start, edit @buffer[..window.size])
  }

  @bounds = stretches.bounds_in(store.position_of(stretch), @buffer[..window.size])
}

spec fn Reader.has_stretch_in(
  self,
  store: Store,
  stretch: StretchId,
  at: Int,
  window: [u8],
) -> Bool {
  at == store.window_of(stretch).start
    and window.size == store.window_of(stretch).size
    and @bounds == stretches.bounds_in(store.position_of(stretch), window)
    and @bytes() == window[@bounds.0..@bounds.1]
}

// Every read so far gave what `contents` has for its stretch.
pub spec fn reads_agree(contents: [List<u8>]) -> Bool {
  every Reader.read(reader, _, id) returned _ {
    id < contents.size and contents[id] == reader.bytes()
  }
}

pub spec fn has_failed(store: Store, file: Size) -> Bool {
  any Reader.read(_, _, id) failed _ { store.is_part_of(id, file) }
}

// The failures are those from before, and the files of which a read has failed.
pub spec fn has_noted_reads(store: Store, failures: Failures, before: Failures) -> Bool {
  every file: Size {
    failures.has(file) == (before.has(file) or has_failed(store, file))
  }
}
