// Writes the report: the files, then the folders, and last the summary, where a terminal shows it.
import cores
import system
import ./listing
import ./sample_index
import ./scan { Findings }
import ./store { Packing, Store }
import ./survey { Sampling }
import ./tally { Figure, FolderTallies, Tally, is_within }
import ./units { Unit }
import ./folder_sums

// A core writes this many files' lines at a time, and that many pieces are in memory at once.
const lines_in_piece = 512
const pieces_at_once = 16

// The report has a line for each file, so it's passed to `print` a piece at a time.
pub fn write<E>(store: Store, findings: Findings, unit: Unit, print: fn(Str) fails E) {
  folders = folder_sums.tally_folders(store, findings)
  whole = folders.by_path[""]
  width = max(unit.format(largest_size(store, findings, unit, whole)).size, "remaining".size)
  prefixes = store.folders.map(path => printable(listing.path_in(path, "")))

  headings = columns(width, store, ["total", "repeated", "shared", "on disk", "saves"])
  print("{headings}  file <- closest earlier relative\n")
  for batch in store.by_path.chunks(lines_in_piece * pieces_at_once) {
    pieces = cores.map(batch.chunks(lines_in_piece).list(), numbers => {
      file_lines(width, unit, store, findings, prefixes, numbers)
    })

    for piece in pieces { print(piece) }
  }

  folder_headings = columns(width, store, ["total", "repeated", "remaining", "on disk", "saves"])
  print("\n{folder_headings}   saved  folder\n")
  for path, tally in folders.by_path { print("{folder_line(width, unit, store, path, tally)}\n") }

  print("\n{summary(store, unit, whole)}\n")
  if store.packings is some(packings) { print("{package_summary(packings)}\n") }
  print("{index_summary(findings.sampling)}\n")
}

// Returns the largest size that's printed, in steps. That may be a file's total, if the store's was
// rounded down.
fn largest_size(store: Store, findings: Findings, unit: Unit, whole: Tally) -> Size {
  var largest = max(unit.round_folder(whole).total, printed_on_disk(store, unit, whole))
  for number in 0..store.files.size {
    largest = max(largest, unit.round_file_total(findings.tally_of(store, number)))
  }

  largest
}

// Unless packages are unpacked, it's the total that says what's on the disk.
fn printed_on_disk(store: Store, unit: Unit, whole: Tally) -> Size {
  rounded = unit.round_folder(whole)
  if store.packings is none { rounded.total } else { rounded.on_disk }
}

// The last two would only repeat the first two, unless packages are unpacked.
fn columns(width: Size, store: Store, cells: [Text]) -> Text {
  cells.first_items(if store.packings is none { 3 } else { 5 })
    .map(cell => cell.pad_start(width))
    .join("  ")
}

// `prefixes` has what's printed before the name of a file in each folder.
fn file_lines(
  width: Size,
  unit: Unit,
  store: Store,
  findings: Findings,
  prefixes: [Text],
  numbers: [Size],
) -> Text {
  // Files that are together in a folder are far apart in time, and so in memory.
  for number in numbers {
    store.files.prefetch(number)
    findings.files.prefetch(number)
  }

  var lines = ""
  for number in numbers {
    (tally, relative) = (findings.tally_of(store, number), findings.files[number].relative)
    add_column(edit lines, width, unit, unit.round_file_total(tally))
    add_column(edit lines, width, unit, unit.round_down(tally.repeated))
    add_column(edit lines, width, unit, relative.map(share => unit.round_down(share.bytes)))
    if store.packings is not none {
      add_column(edit lines, width, unit, unit.round(tally.on_disk))
      add_column(edit lines, width, unit, unit.round_down(tally.saves))
    }

    add_path(edit lines, store, prefixes, number)
    if relative is some(share) {
      lines.add(" <- ")
      add_path(edit lines, store, prefixes, share.file)
    }

    lines.push('\n')
  }

  lines
}

// Adds a size with commas, or else a dash, padded to `width`. Two spaces follow it.
fn add_column(edit lines: Text, width: Size, unit: Unit, size: Size?) {
  if unit is not :bytes and size is some(steps) {
    lines.add("{unit.format(steps).pad_start(width)}  ")
    return
  }

  var cell = [u8(' '); 32], at = cell.size - 2
  if size is some(number) {
    var rest = u64(number)
    loop {
      if at % 4 == 3 {
        at -= 1
        cell[at] = ','
      }

      at -= 1
      cell[at] = '0' + u8(rest % 10)
      rest /= 10
      if rest == 0 { break }
    }
  } else {
    cell[at - 1] = '-'
  }

  lines.add(cell[min(at, cell.size - 2 - width)..].utf8() else panic("it's ASCII"))
}

fn add_path(edit lines: Text, store: Store, prefixes: [Text], file: Size) {
  lines.add(prefixes[store.files[file].folder])
  name = store.name_of(file)
  if name.bytes.count(byte => may_need_escape[byte]) == 0 {
    lines.add(name)
  } else {
    lines.add(printable(name))
  }
}

// Every character that `printable` escapes begins with one of these bytes, and no Chinese one does.
const may_need_escape: List<Bool> = List.filled_by(256, byte => {
  byte < 0x20 or u8(byte) is '<' | '\\' | 0x7f | 0xc2 | 0xd8 | 0xe2 | 0xf4
})

fn folder_line(width: Size, unit: Unit, store: Store, path: Str, tally: Tally) -> Text {
  rounded = unit.round_folder(tally)
  figures = [rounded.total, rounded.repeated, rounded.remaining, rounded.on_disk, rounded.saves]
  sizes = columns(width, store, figures.map(steps => unit.format(steps)))
  "{sizes}  {percent_saved(tally).pad_start(6)}  {if path.is_empty() { "." } else { printable(path) }}"
}

fn summary(store: Store, unit: Unit, whole: Tally) -> Text {
  saves = unit.format(unit.round_folder(whole).saves)
  on_disk = unit.format(printed_on_disk(store, unit, whole))
  "Files: {store.files.size.with_commas()}. Storing repeats once would save at least "
    + "{saves} of {on_disk} {unit.label} ({percent_saved(whole)})."
}

fn package_summary(packings: [Packing]) -> Text {
  unpacked = packings.count(packing => packing is :unpacked(_))
  as_stored = packings.count(packing => packing is :as_stored(_))
  "Packages: {unpacked.with_commas()} unpacked, {as_stored.with_commas()} measured as stored."
}

fn index_summary(index: Sampling) -> Text {
  rate = "Samples: {index.sample_count.with_commas()}, from 1 chunk in {i128(1) << index.level} (more in short files)."
  if index.level == sample_index.first_level { return rate }
  "{rate} The index filled, so a larger --memory may find more."
}

fn percent_saved(tally: Tally) -> Text {
  tenths = per_thousand_saved(tally)
  "{tenths / 10}.{tenths % 10}%"
}

fn per_thousand_saved(tally: Tally) -> Int {
  // It's rounded down, so that not even rounding overstates a saving.
  claim 0 <= result <= 1000
  claim result * tally.on_disk <= 1000 * tally.saves
  claim if tally.on_disk > 0 { 1000 * tally.saves < (result + 1) * tally.on_disk }

  if tally.on_disk == 0 { 0 } else { Int(i128(tally.saves) * 1000 / tally.on_disk) }
}

fn needs_escape(char: Char) -> Bool { char.is_unsafe_to_print() or char is '<' | '\\' }

// Spells as \xNN each byte that isn't UTF-8, such as those of a GBK name, and whatever could break
// a line or be mistaken for an arrow or an escape. So no two paths are printed alike.
pub fn printable(path: Str) -> Text {
  var text = ""
  for char in path.chars {
    if needs_escape(char) {
      for byte in system.raw_name_bytes("{char}") { text.add("\\x{byte.hex(2)}") }
    } else {
      text.push_char(char)
    }
  }

  text
}
