// Writes the report: the files, then the folders, and last the summary, where a terminal shows it.
import cores
import system
import ./folder_sums
import ./listing
import ./packing { Packing }
import ./sample_index
import ./scan { Findings }
import ./store { Store }
import ./survey { Sampling }
import ./tally { Figure, FolderTallies, Tally, is_within }
import ./units { Rounded, Unit }

// A core writes this many files' lines at a time, and that many pieces are in memory at once.
const lines_in_piece = 512
const pieces_at_once = 16

// The report has a line for each file, so it's passed to `print` a piece at a time.
pub fn write<E>(store: Store, findings: Findings, unit: Unit, print: fn(Str) fails E) {
  folders = folder_sums.tally_folders(store, findings)
  whole = folders.by_path[""]
  layout = Layout.new(store, findings, unit, whole)
  prefixes = store.folders.map(path => printable(listing.path_in(path, "")))

  print("{layout.headings(layout.file_columns)}file <- closest earlier relative\n")
  for files in store.by_path.chunks(lines_in_piece * pieces_at_once) {
    pieces = cores.map(files.chunks(lines_in_piece).list(), numbers => {
      file_lines(layout, store, findings, prefixes, numbers)
    })

    for piece in pieces { print(piece) }
  }

  print("\n{layout.headings(layout.folder_columns)} saved  folder\n")
  for path, tally in folders.by_path { print("{folder_line(layout, path, tally)}\n") }

  print("\n{summary(layout, store.files.size, whole)}\n")
  if store.packings is some(packings) { print("{package_summary(packings)}\n") }
  print("{index_summary(findings.sampling)}\n")
}

table Column | heading: Str {
  total      | "total"
  repeated   | "repeated"
  shared     | "shared"
  remaining  | "remaining"
  on_disk    | "on disk"
  saves      | "saves"
}

fn Column.size_in(self, row: Rounded) -> Size? {
  match self {
    :total => row.total
    :repeated => row.repeated
    :shared => row.shared
    :remaining => row.remaining
    :on_disk => row.on_disk
    :saves => row.saves
  }
}

// Which sizes the report shows, and how.
type Layout {
  unit: Unit,
  width: Size,
  file_columns: List<Column>,
  folder_columns: List<Column>,
  store_on_disk: Size,  // in steps, as the top folder's line gives it
}

fn Layout.new(store: Store, findings: Findings, unit: Unit, whole: Tally) -> Layout {
  top = unit.round_folder(whole)

  // Unless packages are unpacked, these two would only say what `total` and `repeated` do.
  (disk_columns, store_on_disk): (List<Column>, Size) = if store.packings is none {
    ([], top.total)
  } else {
    ([:on_disk, :saves], top.on_disk)
  }

  // A file's total may be the largest size, if the store's was rounded down.
  var largest = max(top.total, store_on_disk)
  for number in 0..store.files.size {
    largest = max(largest, unit.round_file_total(findings.tally_of(store, number)))
  }

  Layout {
    unit,
    width: max(unit.format(largest).size, Column.remaining.heading.size),
    file_columns: [Column.total, :repeated, :shared] + disk_columns,
    folder_columns: [Column.total, :repeated, :remaining] + disk_columns,
    store_on_disk,
  }
}

// This follows every column.
const gap = "  "

fn Layout.headings(self, columns: [Column]) -> Text {
  columns.map(column => column.heading.pad_start(@width) + gap).join("")
}

fn Layout.add_row(self, edit line: Text, columns: [Column], row: Rounded) {
  for column in columns { add_cell(edit line, @width, @unit, column.size_in(row)) }
}

// Adds a size, or else a dash.
fn add_cell(edit line: Text, width: Size, unit: Unit, size: Size?) {
  if size is some(steps) {
    unit.add_formatted(edit line, steps, width)
  } else {
    for _ in 1..width { line.push(' ') }
    line.push('-')
  }

  line.add(gap)
}

// `prefixes` has what's printed before the name of a file in each folder.
fn file_lines(
  layout: Layout,
  store: Store,
  findings: Findings,
  prefixes: [Text],
  numbers: [Size],
) -> Text {
  // Files that are together in a folder are far apart in time, and so in memory.
  for number in numbers {
    store.files.prefetch(number)
    findings.files.prefetch(number)
  }

  var lines = ""
  for number in numbers {
    (tally, relative) = (findings.tally_of(store, number), findings.files[number].relative)
    layout.add_row(edit lines, layout.file_columns, layout.unit.round_file(tally, relative?.bytes))
    add_path(edit lines, store, prefixes, number)
    if relative is some(share) {
      lines.add(" <- ")
      add_path(edit lines, store, prefixes, share.file)
    }

    lines.push('\n')
  }

  lines
}

fn add_path(edit lines: Text, store: Store, prefixes: [Text], file: Size) {
  lines.add(prefixes[store.files[file].folder])
  name = store.name_of(file)
  if name.bytes.count(byte => may_need_escape[byte]) == 0 {
    lines.add(name)
  } else {
    lines.add(printable(name))
  }
}

// Every character that `printable` escapes begins with one of these bytes, and no Chinese one does.
const may_need_escape: List<Bool> = List.filled_by(256, byte => {
  byte < 0x20 or u8(byte) is '<' | '\\' | 0x7f | 0xc2 | 0xd8 | 0xe2 | 0xf4
})

fn folder_line(layout: Layout, path: Str, tally: Tally) -> Text {
  var sizes = ""
  layout.add_row(edit sizes, layout.folder_columns, layout.unit.round_folder(tally))
  name = if path.is_empty() { "." } else { printable(path) }
  "{sizes}{percent_saved(tally).pad_start(6)}{gap}{name}"
}

fn summary(layout: Layout, file_count: Size, whole: Tally) -> Text {
  unit = layout.unit
  saves = unit.format(unit.round_folder(whole).saves)
  "Files: {file_count.with_commas()}. Storing repeats once would save at least "
    + "{saves} of {unit.format(layout.store_on_disk)} {unit.label} ({percent_saved(whole)})."
}

fn package_summary(packings: [Packing]) -> Text {
  unpacked = packings.count(packing => packing is :unpacked(_))
  as_stored = packings.count(packing => packing is :as_stored(_))
  "Packages: {unpacked.with_commas()} unpacked, {as_stored.with_commas()} measured as stored."
}

fn index_summary(index: Sampling) -> Text {
  rate = "Samples: {index.sample_count.with_commas()}, from 1 chunk in {i128(1) << index.level} (more in short files)."
  if index.level == sample_index.first_level { return rate }
  "{rate} The index filled, so a larger --memory may find more."
}

fn percent_saved(tally: Tally) -> Text {
  tenths = per_thousand_saved(tally)
  "{tenths / 10}.{tenths % 10}%"
}

fn per_thousand_saved(tally: Tally) -> Int {
  // It's rounded down, so that not even rounding overstates a saving.
  claim 0 <= result <= 1000
  claim result * tally.on_disk <= 1000 * tally.saves
  claim if tally.on_disk > 0 { 1000 * tally.saves < (result + 1) * tally.on_disk }

  if tally.on_disk == 0 { 0 } else { Int(i128(tally.saves) * 1000 / tally.on_disk) }
}

fn needs_escape(char: Char) -> Bool { char.is_unsafe_to_print() or char is '<' | '\\' }

// Spells as \xNN each byte that isn't UTF-8, such as those of a GBK name, and whatever could break
// a line or be mistaken for an arrow or an escape. So no two paths are printed alike.
pub fn printable(path: Str) -> Text {
  var text = ""
  for char in path.chars {
    if needs_escape(char) {
      for byte in system.raw_name_bytes("{char}") { text.add("\\x{byte.hex(2)}") }
    } else {
      text.push_char(char)
    }
  }

  text
}
