// Reads any range of a package's content, without keeping the content.
//
// A deflated part can only be unpacked from its start, and the second pass goes back and forth
// among the stretches of many packages. So each read in a long part leaves bookmarks to go on from.
import io
import ./directory { Flaw, Part, Source }
import ./inflate { Inflater }
import ./packages { Package }

// Each takes about 37 KB. They only affect the time that's taken.
const max_bookmarks = 256

// What's before a read is unpacked and dropped this many bytes at a time.
const skip_size = 256 * 1024

type Bookmark { file: Size, part_at: u32, inflater: Inflater }

pub type Unpacker { inflater: Inflater = Inflater.new(), bookmarks: Deque<Bookmark> = Deque() }

pub fn Unpacker.new() -> Unpacker { Unpacker {} }

// Fills `window` with the content from `start` on. `file` has to be a number that only this package
// has.
pub fn Unpacker.read(
  edit self,
  source: any Source,
  file: Size,
  package: Package,
  start: Size,
  edit window: [u8],
) fails Flaw | io.Error {
  require start + window.size <= package.size

  var part_start = 0
  for part in package.parts {
    from = max(start - part_start, 0)
    to = min(start + window.size - part_start, part.size)
    if from < to {
      bytes = @read_part(source, file, part, from, to)
      window[part_start + from - start..][..bytes.size].copy_from(bytes)
    }

    part_start += part.size
  }
}

fn Unpacker.read_part(
  edit self,
  source: any Source,
  file: Size,
  part: Part,
  from: Size,
  to: Size,
) -> List<u8> fails Flaw | io.Error {
  if part.is_deflated { @seek(source, file, part, from) }
  bytes = packages.unpack(source, part, from, to, edit @inflater)
  if part.is_deflated and to < part.size { @leave_bookmark(file, part) }
  bytes
}

// Brings the inflater to this offset in the part, from the nearest place before it.
fn Unpacker.seek(edit self, source: any Source, file: Size, part: Part, offset: Size)
    fails Flaw | io.Error {
  @inflater.restart()
  for bookmark in reverse @bookmarks {
    is_here = bookmark.file == file and bookmark.part_at == part.at
    if is_here and @inflater.start < bookmark.inflater.start <= offset {
      @inflater = bookmark.inflater
    }
  }

  if @inflater.end() >= offset { return }
  while @inflater.end() < offset {
    from = @inflater.end()
    _ = packages.unpack(source, part, from, min(from + skip_size, offset), edit @inflater)
  }

  @leave_bookmark(file, part)
}

fn Unpacker.leave_bookmark(edit self, file: Size, part: Part) {
  if @bookmarks.size == max_bookmarks { _ = @bookmarks.pop_front() }
  @bookmarks.push_back(Bookmark { file, part_at: part.at, inflater: @inflater.bookmark() })
}
