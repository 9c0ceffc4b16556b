// Writes the report: the files, then the folders, and last the summary, where a terminal shows it.
import system
import ./sample_index
import ./scan { Findings }
import ./store { Store }
import ./survey { Sampling }
import ./tally { FolderTallies, Tally }

// The report has a line for each file, so it's passed to `print` a line at a time.
pub fn write<E>(store: Store, findings: Findings, print: fn(Str) fails E) {
  var folders = FolderTallies.new(store.folders)
  for i, file in findings.files { folders.add_file(store.path_of(i), file.tally) }
  whole = folders.by_path[""]
  width = max(whole.total.with_commas().size, "remaining".size)

  print("{columns(width, "total", "repeated", "shared")}  file <- closest earlier relative")
  by_path = List.filled_by(store.files.size, i => i).sorted_by(i => store.files[i].name_at)
  for i in by_path { print(file_line(width, store, i, findings.files[i])) }

  print("")
  print("{columns(width, "total", "repeated", "remaining")}   saved  folder")
  for path, tally in folders.by_path { print(folder_line(width, path, tally)) }

  print("")
  print(summary(store.files.size, whole))
  print(index_summary(findings.sampling))
}

fn columns(width: Size, first: Str, second: Str, third: Str) -> Text {
  "{first.pad_start(width)}  {second.pad_start(width)}  {third.pad_start(width)}"
}

fn file_line(width: Size, store: Store, number: Size, file: scan.FileResult) -> Text {
  shared = file.relative?.bytes.with_commas() else "-"
  sizes = columns(width, file.tally.total.with_commas(), file.tally.repeated.with_commas(), shared)
  line = "{sizes}  {printable(store.path_of(number))}"
  relative = file.relative else return line
  "{line} <- {printable(store.path_of(relative.file))}"
}

fn folder_line(width: Size, path: Str, tally: Tally) -> Text {
  sizes = columns(
    width,
    tally.total.with_commas(),
    tally.repeated.with_commas(),
    tally.remaining.with_commas(),
  )

  "{sizes}  {percent_saved(tally).pad_start(6)}  {if path.is_empty() { "." } else { printable(path) }}"
}

fn summary(file_count: Size, whole: Tally) -> Text {
  "Files: {file_count.with_commas()}. Storing repeats once would save at least "
    + "{whole.repeated.with_commas()} of {whole.total.with_commas()} bytes ({percent_saved(whole)})."
}

fn index_summary(index: Sampling) -> Text {
  rate = "Samples: {index.sample_count.with_commas()}, from 1 chunk in {1 << index.level} (more in short files)."
  if index.level == sample_index.first_level { return rate }
  "{rate} The index filled, so a larger --memory may find more."
}

fn percent_saved(tally: Tally) -> Text {
  tenths = per_thousand_saved(tally)
  "{tenths / 10}.{tenths % 10}%"
}

fn per_thousand_saved(tally: Tally) -> Int {
  // It's rounded down, so that not even rounding overstates a saving.
  claim 0 <= result <= 1000
  claim result * tally.total <= 1000 * tally.repeated
  claim if tally.total > 0 { 1000 * tally.repeated < (result + 1) * tally.total }

  if tally.total == 0 { 0 } else { Int(i128(tally.repeated) * 1000 / tally.total) }
}

// Spells as \xNN each byte that isn't UTF-8, such as those of a GBK name, and whatever could break
// a line or be mistaken for an arrow or an escape. So no two paths are printed alike.
pub fn printable(path: Str) -> Text {
  var text = ""
  for char in path.chars {
    if char.is_unsafe_to_print() or char is '<' | '\\' {
      for byte in system.raw_name_bytes("{char}") { text.add("\\x{byte.hex(2)}") }
    } else {
      text.push_char(char)
    }
  }

  text
}
