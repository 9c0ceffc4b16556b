// Lists a tree of folders on all cores, and keeps what it finds in little memory.
import cores
import io
import system { FileTime, FsError }

// What a regular file was like when it was listed. Its name is in the Listing.
pub type Document {
  pub readonly size: Size,
  pub readonly folder: Size,
  pub readonly name_at: Size,  // A file that's later in order of path has a later name.
  seconds: Int,
  nanos: u32,
  device: Int,
  inode: Int,
}

pub fn Document.stat(self) -> io.Stat {
  modified = FileTime.from_seconds(@seconds, @nanos)
  io.Stat { kind: :file, size: @size, modified, device: @device, inode: @inode }
}

// A file or folder that couldn't be read.
pub data Problem { path: Text, reason: FsError }

// Paths are relative to the top, which itself is "". Folders and files are in order of path.
pub data Listing {
  folders: List<Text>,
  files: List<Document>,
  names: Text,              // each file's name, and then a slash
  unlisted: List<Problem>,  // in the order that io.walk comes to them, which is from the last name
}

// Lists the folders and regular files below `top`, without following links.
pub fn list(top: io.Folder) -> Listing fails io.Error {
  var folders = List<Text>(), runs = List<Run>(), unlisted = List<Problem>()
  var level: List<Text> = [""]
  while not level.is_empty() {
    var next_level = List<Text>()
    for contents in take cores.map(level, folder => contents_of(top, folder)) {
      Contents { subfolders, runs: its_runs, problem } = take contents
      next_level.append(subfolders)
      runs.append(its_runs)
      if problem is some(found) { unlisted.push(found) }
    }

    folders.append(replace(edit level, next_level))
  }

  folders.sort()
  unlisted.sort_by(problem => problem.path.replace("/", "\0"))
  unlisted.reverse()
  runs.sort_by(run => run.first_path[..])
  var files = List<Document>(), names = ""
  files.reserve(runs.sum(run => run.files.size))
  names.reserve(runs.sum(run => run.names.size))
  for run in take runs {
    folder = folders.partition_point(path => path < run.folder)
    for file in run.files {
      files.push(Document { ..file, folder, name_at: names.size + file.name_at })
    }

    names.add(run.names)
  }

  Listing { folders, files, names, unlisted }
}

// Files of one folder that no subfolder's files come between, so runs can be sorted as wholes.
type Run { folder: Text, first_path: Text, files: List<Document>, names: Text }

type Contents { subfolders: List<Text> = [], runs: List<Run> = [], problem: Problem? = none }

fn contents_of(top: io.Folder, folder: Str) -> Contents fails io.Error {
  var entries = top.list(folder) catch e {
    if folder.is_empty() { fail e }
    if e.reason is :missing { return Contents {} }
    return Contents { problem: Problem { path: folder, reason: e.reason } }
  }

  subfolders = entries.filter(entry => entry.stat.kind is :folder).map(entry => entry.name)
  entries.retain(entry => entry.stat.kind is :file)
  var ends = subfolders.map(name => {
    below = "{name}/"
    entries.partition_point(entry => entry.name < below)
  })

  ends.push(entries.size)
  ends.sort()
  var runs = List<Run>(), start = 0
  for end in ends {
    if start < end { runs.push(Run.new(folder, entries[start..end])) }
    start = end
  }

  Contents { subfolders: subfolders.map(name => path_in(folder, name)), runs }
}

fn Run.new(folder: Str, entries: [io.Entry]) -> Run {
  require not entries.is_empty()

  var names = ""
  files = entries.map(entry => {
    name_at = names.size
    names.add("{entry.name}/")
    io.Stat { size, modified, device, inode, .. } = entry.stat
    Document {
      size,
      folder: 0,
      name_at,
      seconds: modified.seconds,
      nanos: u32(modified.subsecond_nanos),
      device,
      inode,
    }
  })

  Run { folder, first_path: path_in(folder, entries[0].name), files, names }
}

pub fn path_in(folder: Str, name: Str) -> Text {
  if folder.is_empty() { name } else { "{folder}/{name}" }
}

// Sorts files from the earliest modified, and leaves ties in their order. A file with several names
// is already stored once, so it's kept only under the first.
pub fn earliest_first(files: [Document]) -> List<Document> {
  var order = List.filled_by(files.size, i => i)
  order.sort_by_int(i => files[i].nanos)
  order.sort_by_int(i => files[i].seconds)

  var sorted = List<Document>()
  sorted.reserve(files.size)
  for tied in order.chunks_by(i => (files[i].seconds, files[i].nanos)) {
    if tied is [only] {
      sorted.push(files[only])
      continue
    }

    // The size is compared too, since some network disks give many files one inode number.
    var seen = Set<(Int, Int, Size)>()
    for i in tied {
      identity = (files[i].device, files[i].inode, files[i].size)
      if not seen.has(identity) { sorted.push(files[i]) }
      seen.add(identity)
    }
  }

  sorted
}
