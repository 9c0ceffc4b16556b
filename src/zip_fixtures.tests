// Packages for the tests of several modules.
import crc
import io
import ./directory { Source }
import ./fixtures { deflated }

// The ways that programs give a part's sizes and checksum, beside those in the directory.
pub type Style = in_header | wide_header | descriptor | bare_descriptor | wide_descriptor

pub data Member { name: Text, bytes: List<u8>, is_deflated: Bool = true, style: Style = :in_header }

// ZIP64's records may come before the last one, which may then leave it to them to say where the
// directory is.
pub type Ending = plain | spare_zip64 | extended_zip64 | needed_zip64

// `base` is added to every offset, as by a program that writes at the end of another file.
pub fn zipped(
  members: [Member],
  comment: [u8] = [],
  ending: Ending = :plain,
  base: Size = 0,
) -> List<u8> {
  var file = List<u8>(), entries = List<u8>()
  for member in members {
    packed = if member.is_deflated { deflated(member.bytes) } else { copy member.bytes }
    checksum = crc.crc32(0, member.bytes).le_bytes()
    figures = concat([checksum, le32(packed.size), le32(member.bytes.size)])
    (wide_packed, wide_size) = (u64(packed.size).le_bytes(), u64(member.bytes.size).le_bytes())
    blank = List.filled(12, u8(0))
    (in_header, extra, descriptor): (List<u8>, List<u8>, List<u8>) = match member.style {
      :in_header => (figures, [], [])
      :wide_header => (
        concat([checksum, List.filled(8, u8(0xff))]),
        concat([[9, 9, 1, 0, 9], [1, 0, 16, 0], wide_size, wide_packed]),
        [],
      )
      :descriptor => (blank, [], concat(["PK", [7, 8], figures]))
      :bare_descriptor => (blank, [], figures)
      :wide_descriptor => (blank, [], concat(["PK", [7, 8], checksum, wide_packed, wide_size]))
    }

    flags = if descriptor.is_empty() { 0 } else { 8 }
    start = concat([le16(20), le16(flags), le16(if member.is_deflated { 8 } else { 0 }), le32(0)])
    name_size = le16(member.name.size)
    entries.extend(concat(["PK", [1, 2], le16(20), start, figures, name_size, blank]))
    entries.extend(concat([le32(base + file.size), member.name]))
    file.extend(concat(["PK", [3, 4], start, in_header, name_size, le16(extra.size), member.name]))
    file.extend(concat([extra, packed, descriptor]))
  }

  end = end_records(members.size, base + file.size, entries.size, ending)
  concat([file, entries, end, le16(comment.size), comment])
}

// Returns what follows a directory, up to the size of the comment.
fn end_records(count: Size, at: Size, size: Size, ending: Ending) -> List<u8> {
  var records = List<u8>()
  if ending is not :plain {
    extension = List.filled(if ending is :extended_zip64 { 10 } else { 0 }, u8(0))
    records.extend(concat(["PK", [6, 6], le64(44 + extension.size), le16(45), le16(45), le64(0)]))
    records.extend(concat([le64(count), le64(count), le64(size), le64(at), extension]))
    records.extend(concat(["PK", [6, 7], le32(0), le64(at + size), le32(1)]))
  }

  narrow_at = if ending is :needed_zip64 { 0xffff_ffff } else { at }
  concat([records, "PK", [5, 6], le32(0), le16(count), le16(count), le32(size), le32(narrow_at)])
}

// Returns a package that has this content, in parts of this size. They're listed from the last, and
// every third is stored.
pub fn in_parts(content: [u8], part_size: Size) -> List<u8> {
  pieces = [content[..0]] + content.chunks(part_size).list()
  zipped(
    List
      .filled_by(pieces.size, i => {
        Member { name: i.zero_pad(5), bytes: pieces[i], is_deflated: i % 3 != 2 }
      })
      .reversed()
  )
}

fn le16(number: Int) -> [u8; 2] { u16(number).le_bytes() }

fn le32(number: Int) -> [u8; 4] { u32(number).le_bytes() }

fn le64(number: Int) -> [u8; 8] { u64(number).le_bytes() }

// Returns where the directory begins, in a package that has no comment.
pub fn directory_at(file: [u8]) -> Size { file.load_le32(file.size - 6) }

pub fn patched(take file: List<u8>, at: Int, bytes: [u8]) -> List<u8> {
  file[at..at + bytes.size].copy_from(bytes)
  file
}

pub data InMemory { file: [u8] }

pub InMemory is Source {
  fn size(self) -> Size { @file.size }

  fn bytes(self, at: Size, size: Size) -> List<u8> fails io.Error { copy @file[at..at + size] }
}
