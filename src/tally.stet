// Counts of repeated and remaining bytes, and of the disk that could be saved, for a file or a
// folder.

// The first three are bytes of content, and the last two are bytes on the disk.
pub type Tally {
  pub readonly total: Size,
  pub readonly repeated: Size,
  pub readonly remaining: Size,
  pub readonly on_disk: Size,
  pub readonly saves: Size,
}
  // None of the figures can be negative, so no more can be saved than there is.
  claim @repeated + @remaining == @total
  claim @saves <= @repeated and @saves <= @on_disk

// For a file that's measured by its own bytes.
pub fn Tally.new(total: Size, repeated: Size = 0) -> Tally {
  require repeated <= total
  claim result.total == result.on_disk == total and result.repeated == result.saves == repeated

  Tally { total, repeated, remaining: total - repeated, on_disk: total, saves: repeated }
}

// For a package whose parts take `packed_size` of its `on_disk` bytes. Its remaining bytes would be
// stored in their place, unpacked.
pub fn Tally.of_package(total: Size, repeated: Size, packed_size: Size, on_disk: Size) -> Tally {
  require repeated <= total
  proved require packed_size <= on_disk
  claim result.total == total and result.repeated == repeated and result.on_disk == on_disk
  claim result.saves == max(0, min(packed_size - result.remaining, repeated))

  remaining = total - repeated
  Tally { total, repeated, remaining, on_disk, saves: (packed_size - remaining).clamp(0, repeated) }
}

// Claims use this to speak of each figure in turn. The remaining bytes follow from the first two.
pub type Figure = total | repeated | on_disk | saves

pub spec fn Tally.figure(self, figure: Figure) -> Int {
  match figure {
    :total => @total
    :repeated => @repeated
    :on_disk => @on_disk
    :saves => @saves
  }
}

pub fn Tally.add(edit self, other: Tally) {
  claim every which: Figure {
    @figure(which) == (old self).figure(which) + other.figure(which)
  }

  @total += other.total
  @repeated += other.repeated
  @remaining += other.remaining
  @on_disk += other.on_disk
  @saves += other.saves
}

// A tally for each folder, which includes the folders below it. The top one's path is "".
pub type FolderTallies { pub readonly by_path: Map<Text, Tally> }

pub fn FolderTallies.new(folders: [Text]) -> FolderTallies {
  claim every folder in folders { result.by_path.has(folder) }
  claim every _, tally in result.by_path { tally.total == 0 and tally.on_disk == 0 }

  FolderTallies { by_path: Map.of(folders, folder => (folder, Tally.new(0))) }
}

// Whether the folder at `path` is `folder` itself, or is somewhere below it.
pub spec fn is_within(path: [u8], folder: [u8]) -> Bool {
  folder.is_empty() or path == folder or (folder + ['/']).is_prefix_of(path)
}

// Counts files that are directly in the folder at this path.
pub fn FolderTallies.add_files_in(edit self, path: Str, tally: Tally) {
  // They count once in that folder and in each above it, and nowhere else.
  claim has_added(@by_path, old @by_path, tally, folder => is_within(path, folder))

  var folder = path
  loop {
    invariant is_within(path, folder)
    invariant has_added(
      @by_path,
      old @by_path,
      tally,
      other => is_within(path, other) and other.size > folder.size,
    )

    edit sum = @by_path.get(folder) else panic("a file's folders are all listed")
    sum.add(tally)
    if folder.is_empty() { break }
    folder = folder[..folder.find_last('/') else 0]
  }
}

spec fn has_added(
  now: Map<Text, Tally>,
  before: Map<Text, Tally>,
  tally: Tally,
  is_counted: fn([u8]) -> Bool,
) -> Bool {
  every folder: Text {
    now.has(folder) == before.has(folder)
      and if before.get(folder) is some(was) {
        every which: Figure {
          now[folder].figure(which)
            == was.figure(which) + (if is_counted(folder) { tally.figure(which) } else { 0 })
        }
      }
  }
}
