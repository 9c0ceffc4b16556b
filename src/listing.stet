// Lists a tree of folders on all cores, and keeps what it finds in little memory.
import cores
import io
import system { FileTime, FsError }

// What a regular file was like when it was listed. Its name is in the Listing.
pub type Document {
  pub readonly size: Size,  // of its content, which is its own bytes unless it's unpacked
  pub readonly on_disk: Size,
  pub readonly name_at: Size,
  pub readonly folder: u32,
  nanos: u32,
  seconds: Int,
  device: Int,
  inode: Int,
}

pub fn Document.stat(self) -> io.Stat {
  modified = FileTime.from_seconds(@seconds, @nanos)
  io.Stat { kind: :file, size: @on_disk, modified, device: @device, inode: @inode }
}

// These two take the fields of the document's Listing.
pub fn Document.name(self, names: Str) -> Str { names[@name_at..].cut('/').0 }

pub fn Document.path(self, folders: [Text], names: Str) -> Text {
  path_in(folders[@folder], @name(names))
}

pub fn Document.set_size(edit self, size: Size) { @size = size }

// A file or folder that couldn't be read.
pub data Problem { path: Text, reason: FsError }

// Paths are relative to the top, which itself is "".
pub data Listing {
  folders: List<Text>,      // in order of path
  files: List<Document>,    // earliest first, with ties in order of path
  by_path: List<Size>,      // positions in `files`
  names: Text,              // each file's name, and then a slash
  unlisted: List<Problem>,  // in the order that io.walk comes to them, which is from the last name
}

pub fn open_top(path: Path) -> io.Folder fails io.Error { io.Folder.open_to_read(path) }

// Lists the folders and regular files below `top`, without following links.
pub fn list(top: io.Folder) -> Listing fails io.Error {
  var all = Contents {}, folders = List<Text>(), level: List<Text> = [""]
  while not level.is_empty() {
    all = cores.fold(
      level,
      :any_order,
      all,
      folder => contents_of(top, folder),
      (edit sum, take part) => sum.add(part),
    )
    folders.append(replace(edit level, replace(edit all.subfolders, [])))
  }

  var found = take all.files, runs = take all.runs, unlisted = take all.unlisted
  folders.sort()
  unlisted.sort_by(problem => problem.path.replace("/", "\0"))
  unlisted.reverse()
  runs.sort_by(run => run.first_path[..])
  var by_path = List<Size>()
  by_path.reserve(found.size)
  for run in runs {
    folder = u32(folders.partition_point(path => path < run.folder))
    for i in run.start..run.end {
      found[i].folder = folder
      by_path.push(i)
    }
  }

  by_time = earliest_first(found, by_path)
  var numbers: List<Size?> = List.filled(found.size, none)
  for number, i in by_time { numbers[i] = number }
  Listing {
    folders,
    files: by_time.map(i => found[i]),
    by_path: by_path.filter_map(i => numbers[i]),
    names: take all.names,
    unlisted,
  }
}

// What's directly in some folders.
type Contents {
  subfolders: List<Text> = [],
  files: List<Document> = [],
  runs: List<Run> = [],
  names: Text = "",
  unlisted: List<Problem> = [],
}

// Files of one folder that no subfolder's files come between, so runs can be sorted as wholes.
type Run { folder: Text, first_path: Text, start: Size, end: Size }

fn Contents.add(edit self, other: Contents) {
  for run in other.runs {
    @runs.push(Run { ..run, start: @files.size + run.start, end: @files.size + run.end })
  }

  for file in other.files {
    @files.push(Document { ..file, name_at: @names.size + file.name_at })
  }

  @names.add(other.names)
  @subfolders.extend(other.subfolders)
  @unlisted.extend(other.unlisted)
}

// It only fails for the top itself.
fn contents_of(top: io.Folder, folder: Str) -> Contents fails io.Error {
  if folder.is_empty() { return contents_of_open(top, folder) }
  contents_of_open(top.subfolder(folder), folder) catch e {
    Contents { unlisted: [Problem { path: folder, reason: e.reason }] }
  }
}

// Each name is looked up by itself, since Folder.list skips one that has gone missing, and gives up
// on the whole folder if one fails in any other way.
fn contents_of_open(opened: io.Folder, folder: Str) -> Contents fails io.Error {
  var entries = List<io.Entry>(), unlisted = List<Problem>()
  for name in take opened.list_names() {
    stat = look_up(opened, name) catch e {
      unlisted.push(Problem { path: path_in(folder, name), reason: e.reason })
      continue
    }

    entries.push(io.Entry { name, stat })
  }

  subfolders = entries.filter(entry => entry.stat.kind is :folder).map(entry => entry.name)
  entries.retain(entry => entry.stat.kind is :file)
  var contents = Contents { subfolders: subfolders.map(name => path_in(folder, name)), unlisted }
  contents.files.reserve(entries.size)
  for entry in entries {
    io.Stat { size, modified, device, inode, .. } = entry.stat
    (seconds, nanos) = (modified.seconds, u32(modified.subsecond_nanos))
    name_at = contents.names.size
    contents.files.push(Document {
      size,
      on_disk: size,
      name_at,
      folder: 0,
      nanos,
      seconds,
      device,
      inode,
    })

    contents.names.add("{entry.name}/")
  }

  ends = subfolders.map(name => {
    below = "{name}/"
    entries.partition_point(entry => entry.name < below)
  })

  var start = 0
  for end in ends.sorted() + [entries.size] {
    if start == end { continue }
    contents.runs.push(Run { folder, first_path: path_in(folder, entries[start].name), start, end })
    start = end
  }

  contents
}

fn look_up(folder: io.Folder, name: Str) -> io.Stat fails io.Error {
  folder.stat(name) else fail folder.error(name, :missing)
}

pub fn path_in(folder: Str, name: Str) -> Text {
  if folder.is_empty() { name } else { "{folder}/{name}" }
}

// Sorts positions in `files` from the earliest modified, and leaves ties in their order. A file
// with several names is already stored once, so it's kept only under the first.
fn earliest_first(files: [Document], take order: List<Size>) -> List<Size> {
  order.sort_by_int(i => files[i].nanos)
  order.sort_by_int(i => files[i].seconds)

  var kept = List<Size>()
  kept.reserve(order.size)
  for tied in order.chunks_by(i => (files[i].seconds, files[i].nanos)) {
    if tied is [only] {
      kept.push(only)
      continue
    }

    // The size is compared too, since some network disks give many files one inode number.
    var seen = Set<(Int, Int, Size)>()
    for i in tied {
      identity = (files[i].device, files[i].inode, files[i].size)
      if not seen.has(identity) { kept.push(i) }
      seen.add(identity)
    }
  }

  kept
}
