// Counts of repeated and remaining bytes, for a file or a folder.

pub type Tally {
  pub readonly total: Size,
  pub readonly repeated: Size,
  pub readonly remaining: Size,
}
  // None of the three can be negative, so no more can be saved than there is.
  claim @repeated + @remaining == @total

// Every byte remains until it's confirmed as a repeat.
pub fn Tally.new(total: Size) -> Tally {
  claim result.total == total and result.repeated == 0

  Tally { total, repeated: 0, remaining: total }
}

pub fn Tally.count_repeated(edit self, bytes: Size) {
  require bytes <= @remaining
  claim @total == old @total and @repeated == old @repeated + bytes

  @repeated += bytes
  @remaining -= bytes
}

pub fn Tally.add(edit self, other: Tally) {
  claim @total == old @total + other.total and @repeated == old @repeated + other.repeated

  @total += other.total
  @repeated += other.repeated
  @remaining += other.remaining
}

// A tally for each folder, which includes the folders below it. The top one's path is "".
pub type FolderTallies { pub readonly by_path: Map<Text, Tally> }

pub fn FolderTallies.new(folders: [Text]) -> FolderTallies {
  FolderTallies { by_path: Map.of(folders, folder => (folder, Tally.new(0))) }
}

// Counts files that are directly in the folder at this path.
pub fn FolderTallies.add_files_in(edit self, path: Str, tally: Tally) {
  var folder = path
  loop {
    edit sum = @by_path.get(folder) else panic("a file's folders are all listed")
    sum.add(tally)
    if folder.is_empty() { break }
    folder = folder[..folder.find_last('/') else 0]
  }
}
