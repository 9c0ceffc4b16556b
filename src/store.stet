// A document store, whose stretches are numbered from the earliest, and the reading of them.
import cores
import io
import system { Disk, FsError }
import ./chunker
import ./directory { Flaw, Source }
import ./documents { OpenDocument }
import ./listing { Document, Listing, Problem }
import ./packages { Package }
import ./stretches { StretchId }
import ./unpacker { Bookmark, Bookmarks, Unpacker }

pub type Store {
  top: io.Folder,
  names: Text,
  first_stretches: List<StretchId>,  // for each file
  stretch_files: List<Size>,         // for each stretch
  pub readonly folders: List<Text>,
  pub readonly files: List<Document>,  // earliest first, and a file's position is its number
  pub readonly by_path: List<Size>,
  pub readonly unlisted: List<Problem>,
  pub readonly packings: List<Packing>?,  // for each file, if packages are to be unpacked
}
  claim are_numbered(@files, @first_stretches, @stretch_files.size)
  claim every id, file in @stretch_files { is_stretch_of(@files, @first_stretches, file, id) }
  claim every number, file in @files { is_sized_by(file, package_in(@packings, number)) }

// Each file's stretches have the numbers that follow the file before's.
spec fn are_numbered(files: [Document], firsts: [StretchId], count: Int) -> Bool {
  firsts.size == files.size
    and count == stretches_in(files)
    and every number, first in firsts { first == stretches_in(files[..number]) }
}

// A file is measured by its own bytes, or by the content of a package whose parts fit in it.
spec fn is_sized_by(file: Document, found: Package?) -> Bool {
  package = found else return file.size == file.on_disk
  file.size == package.size and package.packed_size <= file.on_disk
}

spec fn stretches_in(files: [Document]) -> Int {
  files.sum(file => file.size.ceil_div(stretches.spacing))
}

spec fn is_stretch_of(files: [Document], firsts: [StretchId], file: Int, id: Int) -> Bool {
  0 <= file < min(files.size, firsts.size)
    and 0 <= id - firsts[file] < files[file].size.ceil_div(stretches.spacing)
}

// A lower number is a stretch of an earlier file, or an earlier stretch of the same one.
pub proof fn Store.numbers_are_in_order(self, earlier: StretchId, later: StretchId) {
  require earlier < later < @stretch_count()
  claim @file_of(earlier) < @file_of(later)
    or (@file_of(earlier) == @file_of(later) and @position_of(earlier) < @position_of(later))
}

pub fn Store.open(path: Path, should_unpack: Bool = false) -> Store fails io.Error {
  top = listing.open_top(path)
  listed = listing.list(top)

  // A package's stretches are those of its content, so this has to come before they're numbered.
  packings = if should_unpack { check_packages(top, listed) } else { none }
  var Listing { folders, files, by_path, names, unlisted } = take listed
  set_sizes(edit files, packings)

  var first_stretches = List<StretchId>(), stretch_files = List<Size>(), count: StretchId = 0
  for number, file in files {
    invariant are_numbered(files[..number], first_stretches, count)

    first_stretches.push(count)
    count = StretchId.of(Int(count) + stretches.count_in(file.size))
      else fail top.error(path_in(folders, names, file), :too_large)
  }

  stretch_files.reserve(count)
  for number, file in files {
    invariant stretch_files.size == stretches_in(files[..number])

    stretch_files.grow_by(stretches.count_in(file.size), number)
  }

  Store { top, names, first_stretches, stretch_files, folders, files, by_path, unlisted, packings }
}

// What a file turned out to be. One that couldn't be read may or may not be a package.
pub type Packing = plain | unpacked(Package) | as_stored(Flaw) | unread(FsError)

fn check_packages(top: io.Folder, listed: Listing) -> List<Packing> {
  claim result.size == listed.files.size
  claim every number, packing in result { fits_in(packing, listed.files[number]) }

  cores.map(listed.files, file => check_file(top, listed, file) catch e { :unread(e.reason) })
}

spec fn fits_in(packing: Packing, file: Document) -> Bool {
  if packing is :unpacked(package) { package.packed_size <= file.on_disk }
}

fn set_sizes(edit files: [Document], packings: List<Packing>?) {
  proved require if packings is some(all) {
    all.size == files.size and every number, packing in all { fits_in(packing, files[number]) }
  }

  claim every number, file in files { is_sized_by(file, package_in(packings, number)) }

  for number, edit file in files {
    file.set_size(package_in(packings, number)?.size else file.on_disk)
  }
}

fn check_file(top: io.Folder, listed: Listing, document: Document) -> Packing fails io.Error {
  claim if succeeds { fits_in(result, document) }

  if document.on_disk == 0 { return :plain }
  file = documents.open(top, path_in(listed.folders, listed.names, document), document)
  file.read_package(source => {
    if not directory.is_package(source) { return Packing.plain }
    Packing.unpacked(packages.check(source)) catch Flaw(flaw) { :as_stored(flaw) }
  })
}

// Returns none if the file is measured by its own bytes.
pub fn Store.package_of(self, file: Size) -> read Package? { package_in(@packings, file) }

fn package_in(packings: List<Packing>?, file: Size) -> read Package? {
  if (try packings).get(file) is some(:unpacked(package)) { package } else { none }
}

// Returns the files that couldn't be read while packages were checked.
pub fn Store.unchecked(self) -> List<Unread> {
  packings = @packings else return []
  var unread = List<Unread>()
  for file, packing in packings {
    if packing is :unread(reason) { unread.push(Unread { file, reason }) }
  }

  unread
}

pub fn Store.stretch_count(self) -> Size { @stretch_files.size }

// Only the last chunk of a stretch can be under the minimum size.
pub fn Store.most_chunks(self) -> Size {
  @files.sum(file => file.size) / chunker.min_chunk_size + @stretch_count()
}

// Returns the number of the file that the stretch is in.
pub fn Store.file_of(self, stretch: StretchId) -> Size { @stretch_files[stretch] }

// The same for claims, with an answer for any number.
pub spec fn Store.is_part_of(self, stretch: StretchId, file: Int) -> Bool {
  stretch < @stretch_files.size and @stretch_files[stretch] == file
}

// Returns how many stretches come before this one in its file.
pub fn Store.position_of(self, stretch: StretchId) -> Size {
  stretch - @first_stretches[@file_of(stretch)]
}

pub fn Store.stretch_count_of(self, file: Size) -> Size { stretches.count_in(@files[file].size) }

// Returns the stretch that has this many before it in the file.
pub fn Store.stretch_at(self, file: Size, position: Size) -> StretchId {
  require position < @stretch_count_of(file)

  StretchId(@first_stretches[file] + position)
}

pub fn Store.window_of(self, stretch: StretchId) -> stretches.Window {
  stretches.window_of(@position_of(stretch), @files[@file_of(stretch)].size)
}

// Returns about how many bytes there are in the stretch.
pub fn Store.size_of(self, stretch: StretchId) -> Size { @window_of(stretch).size }

pub fn Store.is_whole_file(self, stretch: StretchId) -> Bool {
  @stretch_count_of(@file_of(stretch)) == 1
}

// Such a package's stretches are quick to read in order, and slow in any other.
pub fn Store.is_long_package(self, file: Size) -> Bool {
  @stretch_count_of(file) > 1 and @package_of(file) is not none
}

// Opening a file takes about as long as working through this many bytes.
const open_cost = 8192

// Returns about how long the stretch takes to work through, in bytes.
pub fn Store.cost_of(self, stretch: StretchId) -> Size { @size_of(stretch) + open_cost }

pub fn Store.name_of(self, file: Size) -> Str { name_in(@names, @files[file]) }

fn name_in(names: Str, file: Document) -> Str { names[file.name_at..].cut('/').0 }

// Paths are relative to the top of the store.
pub fn Store.path_of(self, file: Size) -> Text { path_in(@folders, @names, @files[file]) }

fn path_in(folders: [Text], names: Str, file: Document) -> Text {
  listing.path_in(folders[file.folder], name_in(names, file))
}

pub fn Store.open_file(self, file: Size) -> OpenDocument fails io.Error {
  documents.open(@top, @path_of(file), @files[file])
}

// Returns bookmarks for these offsets in a package's content, which have to be in order.
pub fn Store.bookmarks_at(self, number: Size, offsets: [Size]) -> List<Bookmark> fails io.Error {
  package = @package_of(number) else panic("only a package has bookmarks")
  @open_file(number).read_package(source => unpacker.bookmarks_at(source, number, package, offsets))
}

// A file of which a part couldn't be read.
pub data Unread { file: Size, reason: FsError }

// The number of each file that couldn't be read in full, and the reason.
pub type Failures = Map<Size, FsError>

// Reads one stretch after another into the same memory, and keeps the latest file open.
pub type Reader {
  buffer: List<u8> = [],
  bounds: (Size, Size) = (0, 0),
  opened: (Size, OpenDocument)? = none,
  unpacker: Unpacker,
}
  claim @bounds.0 <= @bounds.1 <= @buffer.size

pub fn Reader.new(take shared: Bookmarks = Map()) -> Reader {
  Reader { unpacker: Unpacker.new(shared) }
}

// Returns the stretch that was last read.
pub fn Reader.bytes(self) -> [u8] { @buffer[@bounds.0..@bounds.1] }

// Fails with `changed` unless the file is still as it was listed.
pub fn Reader.read(edit self, store: Store, stretch: StretchId) fails io.Error {
  // It reads the stretch's whole window, and keeps what's between the bounds.
  claim if succeeds and store.package_of(store.file_of(stretch)) is none {
    any Disk.read_at(_, at, window) returned :ok(size) {
      size == window.size and @has_stretch_in(store, stretch, at, window)
    }
  }

  // For a package, that's a window on its content.
  claim if succeeds and store.package_of(store.file_of(stretch)) is some(package) {
    any Unpacker.read(_, _, number, unpacked, at, window) returned _ {
      number == store.file_of(stretch)
        and unpacked == package
        and @has_stretch_in(store, stretch, at, window)
    }
  }

  (number, window) = (store.file_of(stretch), store.window_of(stretch))
  if @opened?.0 != number {
    @opened = none  // It's closed first, so that a core never has two files open.
    @opened = (number, store.open_file(number))
  }

  (_, file) = @opened else panic("it has just been opened")
  @buffer.grow_to(window.size, 0)
  if store.package_of(number) is some(package) {
    file.read_package(source => {
      @unpacker.read(source, number, package, window.start, edit @buffer[..window.size])
    })
  } else {
    file.read(window.start, edit @buffer[..window.size])
  }

  @bounds = stretches.bounds_in(store.position_of(stretch), @buffer[..window.size])
}

spec fn Reader.has_stretch_in(
  self,
  store: Store,
  stretch: StretchId,
  at: Int,
  window: [u8],
) -> Bool {
  at == store.window_of(stretch).start
    and window.size == store.window_of(stretch).size
    and @bounds == stretches.bounds_in(store.position_of(stretch), window)
    and @bytes() == window[@bounds.0..@bounds.1]
}

// Every read so far gave what `contents` has for its stretch.
pub spec fn reads_agree(contents: [List<u8>]) -> Bool {
  every Reader.read(reader, _, id) returned _ {
    id < contents.size and contents[id] == reader.bytes()
  }
}

pub spec fn has_failed(store: Store, file: Size) -> Bool {
  any Reader.read(_, _, id) failed _ { store.is_part_of(id, file) }
}

// The failures are those from before, and the files of which a read has failed.
pub spec fn has_noted_reads(store: Store, failures: Failures, before: Failures) -> Bool {
  every file: Size {
    failures.has(file) == (before.has(file) or has_failed(store, file))
  }
}

// What a stretch of a file holds, in a store whose stretches hold these bytes.
pub spec fn Store.bytes_at(self, contents: [List<u8>], file: Int, position: Int) -> List<u8> {
  contents.get((@first_stretches.get(file) else 0) + position) else []
}

// Two files have the same length, and the same bytes in each of their stretches.
pub spec fn Store.are_identical(self, contents: [List<u8>], a: Int, b: Int) -> Bool {
  0 <= a < @files.size
    and 0 <= b < @files.size
    and @files[a].size == @files[b].size
    and every position in 0..@files[a].size.ceil_div(stretches.spacing) {
      @bytes_at(contents, a, position) == @bytes_at(contents, b, position)
    }
}
