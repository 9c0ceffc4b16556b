import ./fixtures { noise }
import ./zip_fixtures { InMemory, Member, zipped }

// Returns text that has matches at all distances.
fn prose(seed: Int, size: Size) -> List<u8> {
  letters = noise(seed, 2000)
  noise(seed + 1, size / 50 + 1)
    .flat_map(pick => copy letters[Int(pick) * 7..][..50])[..size]
    .list()
}

data Sample { file: List<u8>, package: Package, content: List<u8> }

// Every sample's first part is at the same place in its file.
fn sample(seed: Int, sizes: [Size]) -> Sample {
  members = List.filled_by(sizes.size, i => {
    Member { name: "{i}", bytes: prose(seed + i, sizes[i]), is_deflated: i != 1 }
  })

  file = zipped(members)
  package = packages.check(InMemory { file })
  Sample { file, package, content: members.flat_map(member => member.bytes) }
}

fn Unpacker.expect_read(edit self, samples: [Sample], number: Size, start: Size, size: Size) {
  Sample { file, package, content } = samples[number]
  expected = content[start..].first_items(size)
  var window = List.filled(expected.size, u8(0))
  @read(InMemory { file }, number, package, start, edit window)
  expect window == expected
}

type Reads = List<(Bool, u8, u16)> where it.size <= 12

test "any ranges of two packages can be read, in any order" (reads: Reads) {
  samples = [1, 10].map(seed => sample(seed, [80_000, 3000, 0, 1, 45_000]))
  var unpacker = Unpacker.new()
  for (is_second, start, size) in reads {
    unpacker.expect_read(samples, Int(is_second), 500 * Int(start), size)
  }
}

test "a long part can be read backward, and only so many bookmarks are kept" {
  samples = [sample(1, [600_000])]
  var unpacker = Unpacker.new()
  unpacker.expect_read(samples, 0, 599_999, 1)
  for step in reverse 0..max_bookmarks { unpacker.expect_read(samples, 0, 300 * step, 1000) }
  unpacker.expect_read(samples, 0, 300_000, 300_000)
  expect unpacker.bookmarks.size == max_bookmarks
}

// The packed bytes that were already unpacked are spoiled, so they can't have been read again.
test "a read goes on from where an earlier one began or ended" {
  var samples = [sample(1, [600_000])], unpacker = Unpacker.new()
  unpacker.expect_read(samples, 0, 200_000, 100_000)
  samples[0].file[..1000].fill(0xff)
  unpacker.expect_read(samples, 0, each(200_000, 296_000, 500_000), 100_000)
  expect unpacker.expect_read(samples, 0, 100_000, 1) fails Flaw.bad_part
}

test "bookmarks that were made beforehand change no read" (offsets: [u8; 4], reads: Reads) {
  samples = [1, 10].map(seed => sample(seed, [80_000, 3000, 0, 1, 45_000]))
  Sample { file, package, .. } = samples[0]
  made =
    bookmarks_at(InMemory { file }, 0, package, offsets.map(at => Size(500 * Int(at))).sorted())
  var unpacker = Unpacker.new(Map.of_pairs([(Size(0), Frozen.of(made))]))
  for (is_second, start, size) in reads {
    unpacker.expect_read(samples, Int(is_second), 500 * Int(start), size)
  }
}

test "a read goes on from a bookmark that was made beforehand" {
  var samples = [sample(1, [600_000])]
  made = bookmarks_at(InMemory { file: samples[0].file }, 0, samples[0].package, [200_000])
  var unpacker = Unpacker.new(Map.of_pairs([(Size(0), Frozen.of(made))]))
  samples[0].file[..1000].fill(0xff)
  unpacker.expect_read(samples, 0, each(200_000, 500_000), 100_000)
  expect unpacker.expect_read(samples, 0, 100_000, 1) fails Flaw.bad_part
}
