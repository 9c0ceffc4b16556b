import ./fixtures { deflated, document, noise }
import ./zip_fixtures { InMemory, Member, Style, directory_at, patched, zipped }

fn checked(file: [u8]) -> Package { check(InMemory { file }) }

fn content_of(file: [u8]) -> List<u8> {
  var inflater = Inflater.new(), content = List<u8>()
  for part in checked(file).parts {
    inflater.restart()
    content.append(unpack(InMemory { file }, part, 0, part.size, edit inflater))
  }

  content
}

type Drafts = List<(u8, [fixtures.Passage; 2], Bool, Style)> where it.size <= 5

test "a package holds its parts, however each was packed" (drafts: Drafts) {
  members = drafts.map(((name, passages, is_deflated, style)) => {
    Member { name: "{name % 4}", bytes: document(passages), is_deflated, style }
  })

  content = members.sorted_by(member => member.name[..]).flat_map(member => member.bytes)
  file = zipped(members)
  expect content_of(file) == content and checked(file).size == content.size
  expect checked(file).packed_size == members.sum(member => if member.is_deflated {
    deflated(member.bytes).size
  } else {
    member.bytes.size
  })
}

// A package of one deflated part, whose header and directory agree on this size.
fn claiming(size: u32, packed: [u8], checked_bytes: [u8]) -> List<u8> {
  var file = zipped([Member { name: "a", bytes: packed, is_deflated: false }])
  for method_at in [8, directory_at(file) + 10] {
    file[method_at] = 8
    file.store_le32(method_at + 6, crc.crc32(0, checked_bytes))
    file.store_le32(method_at + 14, size)
  }

  file
}

test "a part has to unpack to just its size, from just its packed bytes" {
  form = noise(1, each(1, 3000, 2 * piece_size))
  (size, packed) = (u32(form.size), deflated(form))
  expect content_of(claiming(size, packed, form)) == form
  expect checked(claiming(size + 1, packed, form)) fails Flaw.wrong_size
  expect checked(claiming(size - 1, packed, form[..size - 1])) fails Flaw.wrong_size
  expect checked(claiming(size, packed + [0], form)) fails Flaw.wrong_size
  expect checked(claiming(size, packed[..packed.size - 1], form)) fails Flaw.bad_part
  expect checked(claiming(size, packed, form[1..])) fails Flaw.wrong_checksum
}

test "an empty part is checked too" {
  expect checked(claiming(0, deflated(""), "")).size == 0
  expect checked(claiming(0, deflated(""), "form")) fails Flaw.wrong_checksum
  expect checked(claiming(0, deflated("form"), "")) fails Flaw.wrong_size
}

test "content of 16 MiB is unpacked, and one byte more isn't" {
  half = Member { name: "a", bytes: List.filled(8 * 1024 * 1024, u8(0)), is_deflated: false }
  expect checked(zipped([half, half])).size == 16_777_216
  expect checked(zipped([half, half, Member { name: "b", bytes: [0] }])) fails Flaw.too_large
}

test "a part that only says that it's huge is never unpacked" {
  expect checked(claiming(0xffff_fffe, [], "")) fails Flaw.too_large
}

// Only a name, which gives the order, has no checksum. These two have the same bytes.
test "whatever bytes are changed, a package gives its own content or none" (
  style: Style,
  changes: [(u16, u8); 2],
) {
  text = List.filled_by(40, i => "{i * i}\n").join("")
  var file = zipped([
    Member { name: "a", bytes: text.bytes, style },
    Member { name: "b", bytes: text.bytes, is_deflated: false, style },
  ])

  for (at, byte) in changes { file = patched(file, at % file.size, [byte]) }
  content = content_of(file) catch Flaw(_) { return }
  expect content == text.repeat(2).bytes
}
