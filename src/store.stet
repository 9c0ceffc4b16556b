// Lists a document store, and reads its stretches. No other module touches files.
import io
import system { FsError }
import ./chunker
import ./stretches { Stretch, StretchId }

// Paths are relative to the top of the store, which itself is "".
pub data Document { path: Text, stat: io.Stat, first_stretch: StretchId }

// A file or folder that couldn't be read.
pub data Problem { path: Text, reason: FsError }

pub type Store {
  top: io.Folder,
  pub readonly folders: List<Text>,
  pub readonly files: List<Document>,  // earliest first, and a file's position is its number
  pub readonly stretch_count: Size,
  pub readonly unlisted: List<Problem>,
}

// Lists the regular files below `path`, without following links. A file with several names is
// already stored once, so it's listed only under the first.
pub fn Store.open(path: Path) -> Store fails io.Error {
  top = io.Folder.open_to_read(path)
  var unlisted = List<Problem>()
  var entries = top.walk(enter: _ => true, on_failure: (below, e) => {
    unlisted.push(Problem { path: below, reason: e.reason })
  })

  var folders: List<Text> = [""]
  for entry in entries {
    if entry.stat.kind is :folder { folders.push(entry.name) }
  }

  entries.retain(entry => entry.stat.kind is :file)
  entries.sort_by(entry => (entry.stat.modified, entry.name[..]))

  var files = List<Document>(), stretch_count: Size = 0, seen = Set<io.Stat>()
  for entry in take entries {
    // The whole Stat is compared, since some network disks give many files one inode number.
    if seen.has(entry.stat) { continue }
    seen.add(entry.stat)
    first_stretch = StretchId(stretch_count)
    stretch_count = StretchId.of(stretch_count + stretches.count_in(entry.stat.size))
      else fail top.error(entry.name, :too_large)
    files.push(Document { path: entry.name, stat: entry.stat, first_stretch })
  }

  Store { top, folders, files, stretch_count, unlisted }
}

// Only the last chunk of a stretch can be under the minimum size.
pub fn Store.most_chunks(self) -> Size {
  @files.sum(file => file.stat.size) / chunker.min_chunk_size + @stretch_count
}

// Returns the number of the file that the stretch is in.
pub fn Store.file_of(self, stretch: StretchId) -> Size {
  require stretch < @stretch_count

  @files.partition_point(file => file.first_stretch <= stretch) - 1
}

// Fails with `changed` unless the file is still as it was listed. Otherwise a byte that had moved
// could turn up in two stretches, and be taken for a repeat of itself.
pub fn Store.read(self, stretch: StretchId) -> Stretch fails io.Error {
  document = @files[@file_of(stretch)]
  number = stretch - document.first_stretch
  window = stretches.window_of(number, document.stat.size)
  file = @top.open(document.path)
  bytes = file.read_exact(window.start, window.size) else fail file.error(:changed)
  if file.stat() != document.stat { fail file.error(:changed) }
  Stretch.new(number, bytes)
}
