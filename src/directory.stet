// Reads a ZIP file's directory, and finds where each of its parts is. The layout is that of
// PKWARE's APPNOTE.TXT, section 4.3.
must not panic

import io

// A file that may be a package. It's read in pieces, since its length has no limit.
pub trait Source {
  size(self) -> Size
  bytes(self, at: Size, size: Size) -> List<u8> fails io.Error
    require at + size <= @size()
    claim if succeeds { result.size == size }
}

// Why a package is measured as stored.
pub table Flaw   | reason: Str {
  no_directory   | "its directory is missing"
  bad_directory  | "its directory is damaged"
  bad_part       | "a part is damaged"
  wrong_size     | "a size is wrong"
  wrong_checksum | "a checksum is wrong"
  overlap        | "parts overlap"
  encrypted      | "a part is encrypted"
  other_method   | "a part is neither stored nor deflated"
  zip64          | "its directory needs ZIP64"
  too_large      | "its content is over 16 MiB"
}

// `at` is where its packed bytes begin in the file.
pub data Part { at: u32, packed_size: u32, size: u32, is_deflated: Bool }
  where is_deflated or packed_size == size

pub type Entry { pub readonly part: Part, pub readonly checksum: u32, header_at: u32, name: Name }

// A directory can have gigabytes of names, so only the start of each is kept.
type Name { at: Size, size: u16, start: List<u8> }
const name_start_size = 128

const header_signature = 0x0403_4b50
const entry_signature = 0x0201_4b50
const descriptor_signature = 0x0807_4b50
const zip64_end_signature = 0x0606_4b50
const zip64_locator_signature = 0x0706_4b50
const end_signature: [u8; 4] = [0x50, 0x4b, 5, 6]

// These are the sizes of the records, without their names and comments.
const header_size = 30
const entry_size = 46
const zip64_end_size = 56
const zip64_locator_size = 20
const end_size = 22
const max_descriptor_size = 24

const max_comment_size = 0xffff

const encrypted_flag = 1
const descriptor_flag = 8
const stored_method = 0
const deflated_method = 8

// A field that's all ones says that its value is in a record of ZIP64's.
const wide_count = 0xffff
const wide_size = 0xffff_ffff
const zip64_extra_id = 1

pub fn is_package(source: any Source) -> Bool fails io.Error {
  source.size() >= 4 and source.bytes(0, 4).le32(0) == header_signature
}

// Returns the directory's entries in byte order of name, with ties in its own order. Their headers
// agree with them, but their packed bytes haven't been looked at.
pub fn entries_of(source: any Source) -> List<Entry> fails Flaw | io.Error {
  claim if succeeds { result.size <= 0xffff }

  // Every part is in the file, and all of them together are no longer than it.
  claim if succeeds {
    every entry in result { is_in(entry.part, source.size()) }
  }

  claim if succeeds { packed_size_of(result) <= source.size() }

  entries_before(source, package_end(source))
}

fn entries_before(source: any Source, end: End) -> List<Entry> fails Flaw | io.Error {
  require end.at <= source.size()
  claim if succeeds {
    result.size <= 0xffff and packed_size_of(result) <= source.size()
  }

  claim if succeeds {
    every entry in result { is_in(entry.part, source.size()) }
  }

  if end.flaw is some(flaw) { fail flaw }
  directory = end.directory
  var entries = read_entries(source, directory), free_from: Size = 0
  entries.sort_by_int(entry => entry.header_at)
  for i, edit entry in entries {
    invariant packed_size_of(entries[..i]) <= free_from <= directory.at

    if entry.header_at < free_from { fail Flaw.overlap }
    (entry.part.at, free_from) = locate(source, entry, directory.at)
  }

  entries.sort_with((a, b) => is_before(source, a.name, b.name))
  entries
}

pub spec fn packed_size_of(entries: [Entry]) -> Int { entries.sum(entry => entry.part.packed_size) }

pub spec fn is_in(part: Part, file_size: Int) -> Bool { part.at + part.packed_size <= file_size }

spec fn have_names_in(entries: [Entry], size: Int) -> Bool {
  every entry in entries { entry.name.at + entry.name.size <= size }
}

type Directory { at: u32, size: u32, count: u16 }

// A record that leads to a directory, and any reason that it gives not to read that.
type End { at: Size, directory: Directory, flaw: Flaw? }
  where flaw is not none or Int(directory.at) + directory.size <= at

// A file may have several end records. One that's nested in a later one's part is just that part's
// bytes. The first of the rest ends the package, and whatever follows it was only joined on.
fn package_end(source: any Source) -> End fails Flaw | io.Error {
  claim if succeeds { result.at <= source.size() }

  ends = find_ends(source)
  first = which_are_nested(source, ends).find(false) else fail Flaw.no_directory
  ends[first]
}

// A nested record's own parts count for nothing, so the later records have to be judged first.
fn which_are_nested(source: any Source, ends: [End]) -> List<Bool> fails io.Error {
  proved require every end in ends { end.at <= source.size() }
  claim if succeeds { result.size == ends.size }

  var is_nested = List.filled(ends.size, false)
  for i, end in reverse ends {
    if is_nested[i] { continue }
    previous = is_nested[..i].find_last_where(nested => not nested) else break

    // A directory isn't read if the record before is inside it. Otherwise thousands of records
    // could each have the same long one read.
    if ends[previous].at >= end.directory.at { continue }

    // A flawed directory shows no parts. Its flaw only matters if it's the package's own, and then
    // `entries_of` meets it again.
    entries = entries_before(source, end) catch Flaw(_) { continue }
    for earlier in 0..i {
      is_nested[earlier] =
        is_nested[earlier] or entries.any(entry => entry.covers(ends[earlier].at))
    }
  }

  is_nested
}

fn Entry.covers(self, at: Size) -> Bool { @header_at <= at < Int(@part.at) + @part.packed_size }

// Returns the end records that are near enough to the end of the file, in order.
fn find_ends(source: any Source) -> List<End> fails io.Error {
  claim if succeeds {
    every end in result { end.at <= source.size() }
  }

  tail_at = max(source.size() - (zip64_locator_size + end_size + max_comment_size), 0)
  tail = source.bytes(tail_at, source.size() - tail_at)
  var ends = List<End>(), from: Size = 0
  while tail[from..].find_bytes(end_signature) is some(offset) {
    at = from + offset
    from = at + end_signature.size
    record = parse_end(tail[..at], tail[at..]) else continue
    if record.follows_directory(source, tail_at + at) {
      ends.push(End { at: tail_at + at, directory: record.directory, flaw: record.flaw() })
    }
  }

  ends
}

// What an end record says. If ZIP64's locator comes just before it, that says where ZIP64's is.
type EndRecord { directory: Directory, count_on_this_disk: u16, zip64_end_at: u64? }

// Takes the bytes before a signature, and those from it on. Returns none if the record or its
// comment is cut short.
fn parse_end(before: [u8], record: [u8]) -> EndRecord? {
  if record.size < end_size { return none }
  (count_on_this_disk, count) = (record.load_le16(8), record.load_le16(10))
  (size, at, comment_size) = (record.load_le32(12), record.load_le32(16), record.load_le16(20))
  if comment_size > record.size - end_size { return none }
  EndRecord {
    directory: Directory { at, size, count },
    count_on_this_disk,
    zip64_end_at: parse_locator(before.last_items(zip64_locator_size)),
  }
}

// If these bytes are ZIP64's locator, returns the offset that it gives.
fn parse_locator(bytes: [u8]) -> u64? {
  if bytes.size != zip64_locator_size or bytes.le32(0) != zip64_locator_signature { return none }
  bytes.le64(8)
}

// Says whether it leaves it to ZIP64's record to say where the directory is.
fn EndRecord.needs_zip64(self) -> Bool {
  @zip64_end_at is not none and (@directory.at == wide_size or @directory.size == wide_size)
}

fn EndRecord.flaw(self) -> Flaw? {
  if @needs_zip64() { return :zip64 }
  if @count_on_this_disk != @directory.count { :bad_directory } else { none }
}

// Says whether the record, which is at this offset, comes right after its directory. That isn't so
// for a ZIP that was made as another file, whose offsets count from its own start.
fn EndRecord.follows_directory(self, source: any Source, at: Size) -> Bool fails io.Error {
  require at <= source.size()
  claim if succeeds and result { @needs_zip64() or @directory.at + @directory.size <= at }

  directory_end = if @zip64_end_at is some(offset) and @needs_zip64() {
    offset
  } else {
    u64(@directory.at) + @directory.size
  }

  if directory_end > u64(at) { return false }

  // Some programs write ZIP64's records between the two, even if nothing needs them.
  gap = at - Int(directory_end)
  gap == 0 or (@zip64_end_at is not none and is_zip64_end(source, Int(directory_end), gap))
}

// Says whether these bytes are just ZIP64's end record and its locator.
fn is_zip64_end(source: any Source, at: Size, size: Size) -> Bool fails io.Error {
  require at + size <= source.size()

  record_size = size - zip64_locator_size
  if record_size <= zip64_end_size { return record_size == zip64_end_size }

  // It may be longer than its fields, and then gives the size of all but its first 12 bytes.
  start = source.bytes(at, 12)
  start.load_le32(0) == zip64_end_signature and start.load_le64(4) == u64(record_size - 12)
}

fn read_entries(source: any Source, directory: Directory) -> List<Entry> fails Flaw | io.Error {
  require Int(directory.at) + directory.size <= source.size()
  claim if succeeds {
    result.size == directory.count and have_names_in(result, source.size())
  }

  miscounted: Flaw = if directory.count == wide_count { :zip64 } else { :bad_directory }
  end = Int(directory.at) + directory.size
  var entries = List<Entry>(), at: Size = directory.at
  for _ in 0..directory.count {
    if end - at < entry_size { fail miscounted }
    record = source.bytes(at, min(entry_size + name_start_size, end - at))
    size = entry_size + Int(record.load_le16(28)) + record.load_le16(30) + record.load_le16(32)
    if record.load_le32(0) != entry_signature or size > end - at { fail Flaw.bad_directory }
    entries.push(parse_entry(record, at))
    at += size
  }

  if at != end { fail miscounted }
  entries
}

fn parse_entry(record: [u8], at: Size) -> Entry fails Flaw {
  require record.size >= entry_size, at <= 1 << 33

  (flags, method) = (record.load_le16(8), record.load_le16(10))
  (packed_size, size) = (record.load_le32(20), record.load_le32(24))
  (name_size, header_at) = (record.load_le16(28), record.load_le32(42))
  if flags & encrypted_flag != 0 { fail Flaw.encrypted }
  if method != stored_method and method != deflated_method { fail Flaw.other_method }
  if packed_size == wide_size or size == wide_size or header_at == wide_size { fail Flaw.zip64 }
  if method == stored_method and packed_size != size { fail Flaw.wrong_size }
  Entry {
    part: Part { at: 0, packed_size, size, is_deflated: method == deflated_method },
    checksum: record.load_le32(16),
    header_at,
    name: Name {
      at: at + entry_size,
      size: name_size,
      start: copy record[entry_size..].first_items(name_size),
    },
  }
}

// Checks a part's own header and descriptor, which have to end by `limit`. Returns where its packed
// bytes begin, and where all of it ends.
fn locate(source: any Source, entry: Entry, limit: u32) -> (u32, Size) fails Flaw | io.Error {
  require limit <= source.size()

  if Int(entry.header_at) + header_size > limit { fail Flaw.overlap }
  header = source.bytes(entry.header_at, header_size)
  if header.load_le32(0) != header_signature { fail Flaw.bad_part }
  extra_at = Int(entry.header_at) + header_size + header.load_le16(26)
  at = extra_at + header.load_le16(28)
  end = at + entry.part.packed_size
  if end > limit { fail Flaw.overlap }

  has_descriptor = header.load_le16(6) & descriptor_flag != 0
  checksum = header.load_le32(14)
  var sizes = Sizes { packed: header.load_le32(18), unpacked: header.load_le32(22) }
  if sizes.packed == wide_size or sizes.unpacked == wide_size {
    sizes = wide_sizes_in(source.bytes(extra_at, at - extra_at)) else fail Flaw.wrong_size
  }

  if not agrees(checksum, entry.checksum, has_descriptor) { fail Flaw.wrong_checksum }
  if not agrees(sizes.packed, entry.part.packed_size, has_descriptor)
      or not agrees(sizes.unpacked, entry.part.size, has_descriptor) {
    fail Flaw.wrong_size
  }

  if not has_descriptor { return (u32(at), end) }
  (u32(at), end + descriptor_size(source.bytes(end, min(max_descriptor_size, limit - end)), entry))
}

type Sizes { packed: u64, unpacked: u64 }

// A header may have a zero for whatever its descriptor gives.
fn agrees(in_header: u64, in_directory: u32, has_descriptor: Bool) -> Bool {
  in_header == in_directory or (has_descriptor and in_header == 0)
}

// A program that doesn't know how long a part will be may use ZIP64's sizes in just its header.
fn wide_sizes_in(extra: [u8]) -> Sizes? {
  var rest = extra
  loop {
    field = try rest.slice(4, 4 + Int(try rest.le16(2)))
    if rest.le16(0) == zip64_extra_id {
      return Sizes { packed: try field.le64(8), unpacked: try field.le64(0) }
    }

    rest = rest[4 + field.size..]
  }
}

// Nothing says whether a descriptor has a signature, or whether its sizes take four bytes or eight.
fn descriptor_size(bytes: [u8], entry: Entry) -> Size fails Flaw {
  Part { packed_size, size, .. } = entry.part
  var flaw = Flaw.wrong_checksum
  for at in [4, 0] {
    if (at > 0 and bytes.le32(0) != descriptor_signature) or bytes.le32(at) != entry.checksum {
      continue
    }

    if bytes.le32(at + 4) == packed_size and bytes.le32(at + 8) == size { return at + 12 }
    if bytes.le64(at + 4) == u64(packed_size) and bytes.le64(at + 12) == u64(size) {
      return at + 20
    }

    flaw = :wrong_size
  }

  fail flaw
}

fn is_before(source: any Source, a: Name, b: Name) -> Bool fails io.Error {
  require a.at + a.size <= source.size(), b.at + b.size <= source.size()

  if a.start != b.start or min(a.size, b.size) <= name_start_size {
    return (a.start[..], a.size, a.at) < (b.start[..], b.size, b.at)
  }

  (source.bytes(a.at, a.size), a.at) < (source.bytes(b.at, b.size), b.at)
}
