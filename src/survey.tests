import system { FakeDisk }
import ./fixtures { store_of }
import ./stretches
import ./zip_fixtures { in_parts }

with Fs, Disk, FileInfo, FileControl = FakeDisk.new()

test "a long file is divided among portions, unless it's a package" {
  content = List.filled(3 * stretches.spacing, u8(0))
  store = store_of([content, in_parts(content, content.size), content], should_unpack: true)
  expect portions_of(store, 1) == [(0, 1), (1, 2), (2, 3), (3, 6), (6, 7), (7, 8), (8, 9)]
}
