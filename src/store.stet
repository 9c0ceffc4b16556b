// A document store, whose files and stretches are numbered from the earliest.
import io
import system { FsError }
import ./chunker
import ./documents { OpenDocument }
import ./listing { Document, Listing, Problem }
import ./packages { Package }
import ./packing { Packing, check_packages, is_sized_by, package_in, set_sizes }
import ./stretches { StretchId }

pub type Store {
  top: io.Folder,
  names: Text,
  first_stretches: List<StretchId>,  // for each file
  stretch_files: List<Size>,         // for each stretch
  pub readonly folders: List<Text>,
  pub readonly files: List<Document>,  // earliest first, and a file's position is its number
  pub readonly by_path: List<Size>,
  pub readonly unlisted: List<Problem>,
  pub readonly packings: List<Packing>?,  // for each file, if packages are to be unpacked
}
  claim are_numbered(@files, @first_stretches, @stretch_files.size)
  claim every id, file in @stretch_files { is_stretch_of(@files, @first_stretches, file, id) }
  claim every number, file in @files { is_sized_by(file, package_in(@packings, number)) }

// Each file's stretches have the numbers that follow the file before's.
spec fn are_numbered(files: [Document], firsts: [StretchId], count: Int) -> Bool {
  firsts.size == files.size
    and count == stretches_in(files)
    and every number, first in firsts { first == stretches_in(files[..number]) }
}

spec fn stretches_in(files: [Document]) -> Int {
  files.sum(file => file.size.ceil_div(stretches.spacing))
}

spec fn is_stretch_of(files: [Document], firsts: [StretchId], file: Int, id: Int) -> Bool {
  0 <= file < min(files.size, firsts.size)
    and 0 <= id - firsts[file] < files[file].size.ceil_div(stretches.spacing)
}

// A lower number is a stretch of an earlier file, or an earlier stretch of the same one.
pub proof fn Store.numbers_are_in_order(self, earlier: StretchId, later: StretchId) {
  require earlier < later < @stretch_count()
  claim @file_of(earlier) < @file_of(later)
    or (@file_of(earlier) == @file_of(later) and @position_of(earlier) < @position_of(later))
}

pub fn Store.open(path: Path, should_unpack: Bool = false) -> Store fails io.Error {
  top = listing.open_top(path)
  listed = listing.list(top)

  // A package's stretches are those of its content, so this has to come before they're numbered.
  packings = if should_unpack { check_packages(top, listed) } else { none }
  var Listing { folders, files, by_path, names, unlisted } = take listed
  set_sizes(edit files, packings)

  var first_stretches = List<StretchId>(), stretch_files = List<Size>(), count: StretchId = 0
  for number, file in files {
    invariant are_numbered(files[..number], first_stretches, count)

    first_stretches.push(count)
    count = StretchId.of(Int(count) + stretches.count_in(file.size))
      else fail top.error(file.path(folders, names), :too_large)
  }

  stretch_files.reserve(count)
  for number, file in files {
    invariant stretch_files.size == stretches_in(files[..number])

    stretch_files.grow_by(stretches.count_in(file.size), number)
  }

  Store { top, names, first_stretches, stretch_files, folders, files, by_path, unlisted, packings }
}

// Returns none if the file is measured by its own bytes.
pub fn Store.package_of(self, file: Size) -> read Package? { package_in(@packings, file) }

// Returns the files that couldn't be read while packages were checked.
pub fn Store.unchecked(self) -> List<Unread> {
  packings = @packings else return []
  var unread = List<Unread>()
  for file, packing in packings {
    if packing is :unread(reason) { unread.push(Unread { file, reason }) }
  }

  unread
}

pub fn Store.stretch_count(self) -> Size { @stretch_files.size }

// Only the last chunk of a stretch can be under the minimum size.
pub fn Store.most_chunks(self) -> Size {
  @files.sum(file => file.size) / chunker.min_chunk_size + @stretch_count()
}

// Returns the number of the file that the stretch is in.
pub fn Store.file_of(self, stretch: StretchId) -> Size { @stretch_files[stretch] }

// The same for claims, with an answer for any number.
pub spec fn Store.is_part_of(self, stretch: StretchId, file: Int) -> Bool {
  stretch < @stretch_files.size and @stretch_files[stretch] == file
}

// Returns how many stretches come before this one in its file.
pub fn Store.position_of(self, stretch: StretchId) -> Size {
  stretch - @first_stretches[@file_of(stretch)]
}

pub fn Store.stretch_count_of(self, file: Size) -> Size { stretches.count_in(@files[file].size) }

// Returns the stretch that has this many before it in the file.
pub fn Store.stretch_at(self, file: Size, position: Size) -> StretchId {
  require position < @stretch_count_of(file)

  StretchId(@first_stretches[file] + position)
}

pub fn Store.window_of(self, stretch: StretchId) -> stretches.Window {
  stretches.window_of(@position_of(stretch), @files[@file_of(stretch)].size)
}

// Returns about how many bytes there are in the stretch.
pub fn Store.size_of(self, stretch: StretchId) -> Size { @window_of(stretch).size }

pub fn Store.is_whole_file(self, stretch: StretchId) -> Bool {
  @stretch_count_of(@file_of(stretch)) == 1
}

// Such a package's stretches are quick to read in order, and slow in any other.
pub fn Store.is_long_package(self, file: Size) -> Bool {
  @stretch_count_of(file) > 1 and @package_of(file) is not none
}

// Opening a file takes about as long as working through this many bytes.
const open_cost = 8192

// Returns about how long the stretch takes to work through, in bytes.
pub fn Store.cost_of(self, stretch: StretchId) -> Size { @size_of(stretch) + open_cost }

pub fn Store.name_of(self, file: Size) -> Str { @files[file].name(@names) }

// Paths are relative to the top of the store.
pub fn Store.path_of(self, file: Size) -> Text { @files[file].path(@folders, @names) }

pub fn Store.open_file(self, file: Size) -> OpenDocument fails io.Error {
  documents.open(@top, @path_of(file), @files[file])
}

// A file of which a part couldn't be read.
pub data Unread { file: Size, reason: FsError }

// The number of each file that couldn't be read in full, and the reason.
pub type Failures = Map<Size, FsError>

// What a stretch of a file holds, in a store whose stretches hold these bytes.
pub spec fn Store.bytes_at(self, contents: [List<u8>], file: Int, position: Int) -> List<u8> {
  contents.get((@first_stretches.get(file) else 0) + position) else []
}

// Two files have the same length, and the same bytes in each of their stretches.
pub spec fn Store.are_identical(self, contents: [List<u8>], a: Int, b: Int) -> Bool {
  0 <= a < @files.size
    and 0 <= b < @files.size
    and @files[a].size == @files[b].size
    and every position in 0..@files[a].size.ceil_div(stretches.spacing) {
      @bytes_at(contents, a, position) == @bytes_at(contents, b, position)
    }
}
