import ./zip_fixtures { Ending, InMemory, Member, Style, directory_at, patched, zipped }

// Returns the packed bytes of each part.
fn parts_of(file: [u8]) -> List<List<u8>> {
  entries_of(InMemory { file }).map(entry => copy file[entry.part.at..][..entry.part.packed_size])
}

fn stored(name: Str, text: Str, style: Style = :in_header) -> Member {
  Member { name, bytes: copy text.bytes, is_deflated: false, style }
}

expect is_package(InMemory { file: ['P', 'K', 3, 4] })
expect not is_package(InMemory { file: ['P', 'K', 3] })
expect not is_package(InMemory { file: zipped([]) })

// Some of these begin with others, and some only differ after the start that's kept.
table Label | start: Size | rest: Str {
  empty     | 0           | ""
  capital   | 0           | "Z"
  han       | 0           | "表"
  short     | 1           | ""
  kept      | 128         | ""
  long      | 128         | "b"
  longer    | 128         | "ab"
  longest   | 300         | ""
}

type Labels = List<(Label, Style)> where it.size <= 12

test "parts come in byte order of name, with ties in the directory's order" (labels: Labels) {
  members = List.filled_by(labels.size, i => {
    (label, style) = labels[i]
    stored("a".repeat(label.start) + label.rest, "part {i}", style)
  })

  expect parts_of(zipped(members))
    == members.sorted_by(member => member.name.bytes).map(member => member.bytes)
}

// Each header takes 31 bytes, and each entry 47.
fn two_parts(style: Style = :in_header, comment: [u8] = []) -> List<u8> {
  zipped([stored("a", "one", style), stored("a", "two", style)], comment)
}

const both: List<List<u8>> = [copy "one".bytes, copy "two".bytes]

test "a tie goes by the directory, and not by where the parts are" {
  file = two_parts()
  at = directory_at(file)
  expect parts_of(patched(file, at, concat([file[at + 47..at + 94], file[at..at + 47]])))
    == both.reversed()
}

test "the directory is found, whatever comes after it" {
  expect parts_of(two_parts(comment: List.filled(0xffff, 'P'))) == both
  expect parts_of(two_parts(comment: each(zipped([]), two_parts()))) == both
  expect parts_of(two_parts() + [0, 0, 0]) == both
}

// Its offsets count from its own start, or from that of the file that it's put in.
type OtherZip { parts: [Style?; 2], ending: Ending, counts_from_file: Bool, is_encrypted: Bool }
type OtherZips = List<OtherZip> where it.size <= 3

fn OtherZip.bytes_at(self, at: Size) -> List<u8> {
  members = @parts.filter_map(style => stored("b", "other", try style))
  var zip = zipped(members, ending: @ending, base: if @counts_from_file { at } else { 0 })
  if @is_encrypted and zip.find_bytes("PK\u{1}\u{2}") is some(entry) { zip[entry + 8] |= 1 }
  zip
}

fn outcome_of(file: [u8]) -> (List<List<u8>>, Flaw?) {
  parts = parts_of(file) catch Flaw(flaw) { return ([], flaw) }
  (parts, none)
}

test "whatever ZIPs are joined after a package, it has the same parts or the same flaw" (
  style: Style,
  ending: Ending,
  damage: (u8, u8)?,
  others: OtherZips,
) {
  var file = zipped([stored("a", "one", style), stored("a", "two", style)], ending: ending)
  if damage is some((at, byte)) { file[at % 150] = byte }  // This spares the last records.
  alone = outcome_of(file)
  if damage is none and ending is not :needed_zip64 { expect alone == (both, none) }
  for other in others { file.append(other.bytes_at(file.size)) }
  expect outcome_of(file) == alone
}

test "a ZIP in one of a package's parts is only that part's bytes" (
  inner: OtherZip,
  others: OtherZips,
) {
  bytes = inner.bytes_at(31)
  var file = zipped([Member { name: "a", bytes, is_deflated: false }])
  for other in others { file.append(other.bytes_at(file.size)) }
  expect parts_of(file) == [bytes]
}

test "a joined directory that lists some of the package's own parts is other bytes too" {
  file = two_parts()
  first = zipped([stored("a", "one")])
  joined = file + first[directory_at(first)..]
  expect parts_of(patched(joined, joined.size - 6, u32(file.size).le_bytes())) == both
}

test "the directory is missing if more than about 64 KiB comes after it" {
  expect parts_of(two_parts() + List.filled(65_536, u8(0))) == both
  expect parts_of(two_parts() + List.filled(65_600, u8(0))) fails Flaw.no_directory
}

test "a package that's cut short has no directory, even if it holds one that has" {
  inner = Member { name: "a", bytes: two_parts(), is_deflated: false }
  file = zipped([inner], "sealed")
  for size in 0..file.size { expect parts_of(file[..size]) fails Flaw.no_directory }
}

test "ZIP64's records only matter if the directory needs them" {
  plain = two_parts()
  locator = concat(["PK", [6, 7], [u8(0); 4], u64(plain.size - 22).le_bytes(), [u8(0); 4]])
  records = concat(["PK", [6, 6], [u8(0); 52], locator])
  file = concat([plain[..plain.size - 22], records, plain[plain.size - 22..]])
  expect parts_of(file) == both

  (entry, end) = (directory_at(file), file.size - 22)
  at = each(entry + 20, entry + 24, entry + 42, end + 8, end + 12, end + 16)
  expect parts_of(patched(file, at, [0xff; 4])) fails Flaw.zip64
}

test "each flaw in the directory or a header is named" {
  file = two_parts()
  (entry, end) = (directory_at(file), file.size - 22)
  flaws: List<(Int, List<u8>, Flaw)> = [
    (entry, [0], :bad_directory),
    (entry + 8, [1], :encrypted),
    (entry + 10, [12], :other_method),
    (entry + 16, [0], :wrong_checksum),
    (entry + 20, [2], :wrong_size),
    (entry + 28, [200], :bad_directory),
    (entry + 47 + 42, [0], :overlap),
    (entry + 47 + 42, [35], :bad_part),
    (entry + 47 + 42, [200], :overlap),
    (end + 8, [1], :bad_directory),
    (end + 8, [1, 0, 1], :bad_directory),
    (end + 8, [3, 0, 3], :bad_directory),
    (end + 16, [0], :no_directory),
    (14, [0, 0, 0, 0], :wrong_checksum),
    (18, [0], :wrong_size),
    (22, [0], :wrong_size),
    (22, [0xff, 0xff, 0xff, 0xff], :wrong_size),
    (28, [1], :overlap),       // The first part runs into the second's header,
    (34 + 28, [1], :overlap),  // and the second into the directory.
  ]

  for (at, bytes, expected) in flaws {
    _ = parts_of(patched(file, at, bytes)) catch Flaw(flaw) {
      expect flaw == expected
      continue
    }

    panic("nothing was wrong at {at}")
  }
}

test "every byte of a descriptor has to be right" {
  file = zipped([stored("a", "one", each(:descriptor, :bare_descriptor, :wide_descriptor))])
  for at in 34..directory_at(file) {
    expect parts_of(patched(file, at, [file[at] ^ 1])) fails Flaw.wrong_checksum | Flaw.wrong_size
  }
}
