import file_details
import system { FakeDisk }
import ./fixtures { noise, save_document, store_of }
import ./zip_fixtures { in_parts }

with Fs, Disk, FileInfo, FileControl = FakeDisk.new()

pub fn read_stretch(store: Store, stretch: StretchId) -> List<u8> {
  var reader = Reader.new()
  reader.read(store, stretch)
  copy reader.bytes()
}

test "one reader can go back and forth between files of any size" {
  long = noise(1, stretches.spacing + 5000)
  save_document("store/a", 1, long)
  save_document("store/b", 2, "short")
  store = Store.open("store")
  var reader = Reader.new()
  for stretch in [u32(2), 0, 1, 2, 2, 1] {
    reader.read(store, stretch)
    expect reader.bytes() == read_stretch(store, stretch)
  }

  // The file is still open, and a change to it is noticed all the same.
  io.open_to_write("store/a").add("more")
  expect reader.read(store, 0) fails io.Error { reason: :changed, .. }
}

test "a package's stretches are those of a plain file that holds its content" {
  content = noise(1, 5000).repeat(60) + noise(2, stretches.spacing)
  package = in_parts(content, each(100_000, content.size))
  store = store_of([package, content], should_unpack: true)
  expect store.files.map(file => (file.size, file.on_disk))
    == [(content.size, package.size), (content.size, content.size)]
  expect store.stretch_count() == 6

  var reader = Reader.new()
  for stretch in [u32(2), 0, 1, 2, 1] {
    reader.read(store, stretch)
    expect reader.bytes() == read_stretch(store, stretch + 3)
  }
}

test "a file that changed after it was listed isn't read" {
  save_document("store/a", 1, "form")
  store = Store.open("store")
  save_document("store/a", 2, each("f", "farm", "format"))
  expect read_stretch(store, 0) fails io.Error { reason: :changed, .. }
}

test "a file isn't read if only its size or its identity has changed" {
  save_document("store/a", 1, "form")
  store = Store.open("store")
  if each(true, false) {
    save_document("store/b", 1, "farm")
    io.rename("store/b", "store/a")
  } else {
    io.open_to_write("store/a").add("at")
    time = store.files[0].stat().modified
    file_details.set_times("store/a", time, time)
  }

  expect read_stretch(store, 0) fails io.Error { reason: :changed, .. }
}

test "a package that no longer unpacks has changed, even if its size and time haven't" {
  store = store_of([in_parts("form", 4)], should_unpack: true)
  io.open_to_write("store/0").write_at(0, List.filled(100, u8(0xff)))
  time = store.files[0].stat().modified
  file_details.set_times("store/0", time, time)
  expect read_stretch(store, 0) fails io.Error { reason: :changed, .. }
}
