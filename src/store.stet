// A document store, whose stretches are numbered from the earliest, and the reading of them.
import io
import system { Disk, FsError }
import ./chunker
import ./listing { Document, Listing, Problem }
import ./stretches { StretchId }

pub type Store {
  top: io.Folder,
  names: Text,
  first_stretches: List<StretchId>,  // for each file
  stretch_files: List<Size>,         // for each stretch
  pub readonly folders: List<Text>,
  pub readonly files: List<Document>,  // earliest first, and a file's position is its number
  pub readonly by_path: List<Size>,
  pub readonly unlisted: List<Problem>,
}

pub fn Store.open(path: Path) -> Store fails io.Error {
  top = io.Folder.open_to_read(path)
  Listing { folders, files, by_path, names, unlisted } = listing.list(top)
  var store = Store {
    top,
    names,
    first_stretches: [],
    stretch_files: [],
    folders,
    files,
    by_path,
    unlisted,
  }

  var count: StretchId = 0
  for number, file in store.files {
    store.first_stretches.push(count)
    count = StretchId.of(Int(count) + stretches.count_in(file.size))
      else fail store.top.error(store.path_of(number), :too_large)
  }

  store.stretch_files.reserve(count)
  for number, file in store.files {
    store.stretch_files.grow_by(stretches.count_in(file.size), number)
  }

  store
}

pub fn Store.stretch_count(self) -> Size { @stretch_files.size }

// Only the last chunk of a stretch can be under the minimum size.
pub fn Store.most_chunks(self) -> Size {
  @files.sum(file => file.size) / chunker.min_chunk_size + @stretch_count()
}

// Returns the number of the file that the stretch is in.
pub fn Store.file_of(self, stretch: StretchId) -> Size { @stretch_files[stretch] }

// Returns about how many bytes there are in the stretch.
pub fn Store.size_of(self, stretch: StretchId) -> Size {
  number = @file_of(stretch)
  stretches.window_of(stretch - @first_stretches[number], @files[number].size).size
}

pub fn Store.is_whole_file(self, stretch: StretchId) -> Bool {
  stretches.count_in(@files[@file_of(stretch)].size) == 1
}

// Opening a file takes about as long as working through this many bytes.
const open_cost = 8192

// Returns about how long the stretch takes to work through, in bytes.
pub fn Store.cost_of(self, stretch: StretchId) -> Size { @size_of(stretch) + open_cost }

pub fn Store.name_of(self, file: Size) -> Str { @names[@files[file].name_at..].cut('/').0 }

// Paths are relative to the top of the store.
pub fn Store.path_of(self, file: Size) -> Text {
  listing.path_in(@folders[@files[file].folder], @name_of(file))
}

// Folder.open makes five more system calls than this does, so it's left to open the paths that are
// too long for one call, and to say why a file can't be opened.
fn Store.open_file(self, file: Size) -> io.File fails io.Error {
  path = @path_of(file)
  match Disk.open(@top.handle.below(system.raw_name_bytes(path)), :read, :default) {
    :ok(handle) => io.File.of(handle, path)
    :failed(_) => @top.open(path)
  }
}

// A file of which a part couldn't be read.
pub data Unread { file: Size, reason: FsError }

// Reads one stretch after another into the same memory, and keeps the latest file open.
pub type Reader { buffer: List<u8> = [], opened: (Size, io.File)? = none }

pub fn Reader.new() -> Reader { Reader {} }

// Fails with `changed` unless the file is still as it was listed. Otherwise a byte that had moved
// could turn up in two stretches, and be taken for a repeat of itself.
pub fn Reader.read(edit self, store: Store, stretch: StretchId) -> edit [u8] fails io.Error {
  number = store.file_of(stretch)
  document = store.files[number]
  position = stretch - store.first_stretches[number]
  window = stretches.window_of(position, document.size)
  if @opened?.0 != number {
    @opened = none  // It's closed first, so that a core never has two files open.
    @opened = (number, store.open_file(number))
  }

  (_, file) = @opened else panic("it has just been opened")
  @buffer.grow_to(window.size, 0)
  match Disk.read_at(file.handle, window.start, edit @buffer[..window.size]) {
    :ok(size) => if size != window.size or file.stat() != document.stat() {
      fail file.error(:changed)
    }
    :failed(reason) => fail file.error(reason)
  }

  (start, end) = stretches.bounds_in(position, @buffer[..window.size])
  @buffer[start..end]
}
