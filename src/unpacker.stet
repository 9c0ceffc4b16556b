// Reads any range of a package's content, without keeping the content.
//
// A deflated part can only be unpacked from its start, and the second pass goes back and forth
// among the stretches of many packages. So each read in a long part leaves bookmarks to go on from.
import io
import ./directory { Flaw, Part, Source }
import ./inflate { Inflater }
import ./packages { Package }

// Each takes about 37 KB. They only affect the time that's taken.
const max_bookmarks = 256

// A read leaves at most two, where it began and where it ended. So an Unpacker still has those of
// this many of its latest reads.
pub const recent_reads = max_bookmarks / 2

// What's before a read is unpacked and dropped this many bytes at a time.
const skip_size = 256 * 1024

pub type Bookmark { file: Size, part_at: u32, inflater: Inflater }

// Bookmarks that were made beforehand, by the number of their file. They're frozen, so that
// handing them from core to core copies nothing.
pub type Bookmarks = Map<Size, Frozen<List<Bookmark>>>

pub type Unpacker {
  inflater: Inflater = Inflater.new(),
  bookmarks: Deque<Bookmark> = Deque(),
  shared: Bookmarks,
}

pub fn Unpacker.new(take shared: Bookmarks = Map()) -> Unpacker { Unpacker { shared } }

// Returns a bookmark for each of these offsets in the content that needs one. They have to be in
// order, and then the package is only unpacked once.
pub fn bookmarks_at(
  source: any Source,
  file: Size,
  package: Package,
  offsets: [Size],
) -> List<Bookmark> fails Flaw | io.Error {
  var inflater = Inflater.new(), made = List<Bookmark>(), part_start = 0
  made.reserve_exact(offsets.size)
  for part in package.parts {
    inflater.restart()
    for offset in offsets {
      if part.is_deflated and part_start < offset < part_start + part.size {
        skip_to(source, part, offset - part_start, edit inflater)
        made.push(Bookmark.new(file, part, inflater))
      }
    }

    part_start += part.size
  }

  made
}

// Fills `window` with the content from `start` on. `file` has to be a number that only this package
// has.
pub fn Unpacker.read(
  edit self,
  source: any Source,
  file: Size,
  package: Package,
  start: Size,
  edit window: [u8],
) fails Flaw | io.Error {
  require start + window.size <= package.size

  var part_start = 0
  for part in package.parts {
    from = max(start - part_start, 0)
    to = min(start + window.size - part_start, part.size)
    if from < to {
      bytes = @read_part(source, file, part, from, to)
      window[part_start + from - start..][..bytes.size].copy_from(bytes)
    }

    part_start += part.size
  }
}

fn Unpacker.read_part(
  edit self,
  source: any Source,
  file: Size,
  part: Part,
  from: Size,
  to: Size,
) -> List<u8> fails Flaw | io.Error {
  if part.is_deflated { @seek(source, file, part, from) }
  bytes = packages.unpack(source, part, from, to, edit @inflater)
  if part.is_deflated and to < part.size { @leave_bookmark(file, part) }
  bytes
}

// Brings the inflater to this offset in the part, from the nearest place before it.
fn Unpacker.seek(edit self, source: any Source, file: Size, part: Part, offset: Size)
    fails Flaw | io.Error {
  @inflater.restart()
  if @shared.get(file) is some(shared) {
    for bookmark in reverse shared { bookmark.bring_nearer(edit @inflater, file, part, offset) }
  }

  for bookmark in reverse @bookmarks { bookmark.bring_nearer(edit @inflater, file, part, offset) }

  if @inflater.end() >= offset { return }
  skip_to(source, part, offset, edit @inflater)
  @leave_bookmark(file, part)
}

fn skip_to(source: any Source, part: Part, offset: Size, edit inflater: Inflater)
    fails Flaw | io.Error {
  while inflater.end() < offset {
    from = inflater.end()
    _ = packages.unpack(source, part, from, min(from + skip_size, offset), edit inflater)
  }
}

fn Unpacker.leave_bookmark(edit self, file: Size, part: Part) {
  if @bookmarks.size == max_bookmarks { _ = @bookmarks.pop_front() }
  @bookmarks.push_back(Bookmark.new(file, part, @inflater))
}

fn Bookmark.new(file: Size, part: Part, inflater: Inflater) -> Bookmark {
  Bookmark { file, part_at: part.at, inflater: inflater.bookmark() }
}

// Moves the inflater to this bookmark, if that's in the part and on its way to the offset.
fn Bookmark.bring_nearer(self, edit inflater: Inflater, file: Size, part: Part, offset: Size) {
  if @file == file and @part_at == part.at and inflater.start < @inflater.start <= offset {
    inflater = @inflater
  }
}
