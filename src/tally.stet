// Counts of repeated and remaining bytes, for a file or a folder.

pub type Tally {
  pub readonly total: Size,
  pub readonly repeated: Size,
  pub readonly remaining: Size,
}
  // None of the three can be negative, so no more can be saved than there is.
  claim @repeated + @remaining == @total

// Every byte remains until it's confirmed as a repeat.
pub fn Tally.new(total: Size) -> Tally {
  claim result.total == total and result.repeated == 0

  Tally { total, repeated: 0, remaining: total }
}

pub fn Tally.count_repeated(edit self, bytes: Size) {
  require bytes <= @remaining
  claim @total == old @total and @repeated == old @repeated + bytes

  @repeated += bytes
  @remaining -= bytes
}

pub fn Tally.add(edit self, other: Tally) {
  claim @total == old @total + other.total and @repeated == old @repeated + other.repeated

  @total += other.total
  @repeated += other.repeated
  @remaining += other.remaining
}

// A tally for each folder, which includes the folders below it. The top one's path is "".
pub type FolderTallies { pub readonly by_path: Map<Text, Tally> }

pub fn FolderTallies.new(folders: [Text]) -> FolderTallies {
  claim every folder in folders { result.by_path.has(folder) }
  claim every _, tally in result.by_path { tally.total == 0 }

  FolderTallies { by_path: Map.of(folders, folder => (folder, Tally.new(0))) }
}

// Whether the folder at `path` is `folder` itself, or is somewhere below it.
pub spec fn is_within(path: [u8], folder: [u8]) -> Bool {
  folder.is_empty() or path == folder or (folder + ['/']).is_prefix_of(path)
}

// Counts files that are directly in the folder at this path.
pub fn FolderTallies.add_files_in(edit self, path: Str, tally: Tally) {
  // They count once in that folder and in each above it, and nowhere else.
  claim has_added(@by_path, old @by_path, tally, folder => is_within(path, folder))

  var folder = path
  loop {
    invariant is_within(path, folder)
    invariant has_added(
      @by_path,
      old @by_path,
      tally,
      other => is_within(path, other) and other.size > folder.size,
    )

    edit sum = @by_path.get(folder) else panic("a file's folders are all listed")
    sum.add(tally)
    if folder.is_empty() { break }
    folder = folder[..folder.find_last('/') else 0]
  }
}

spec fn has_added(
  now: Map<Text, Tally>,
  before: Map<Text, Tally>,
  tally: Tally,
  is_counted: fn([u8]) -> Bool,
) -> Bool {
  every folder: Text {
    now.has(folder) == before.has(folder)
      and if before.get(folder) is some(was) {
        now[folder].total == was.total + (if is_counted(folder) { tally.total } else { 0 })
          and now[folder].repeated
            == was.repeated + (if is_counted(folder) { tally.repeated } else { 0 })
      }
  }
}
