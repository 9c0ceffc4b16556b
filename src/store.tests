import file_details
import system { FakeDisk }
import ./fixtures { noise, save_document }

with Fs, Disk, FileInfo, FileControl = FakeDisk.new()

fn listed_paths() -> List<Text> { Store.open("store").files.map(file => file.path) }

test "files are in order of time, and then of path" {
  save_document("store/a", 3, "1")
  save_document("store/c/旧", -5, "2")
  save_document("store/d", 200_000, "3")
  save_document("store/b", 3, "4")
  expect listed_paths() == ["c/旧", "a", "b", "d"]
  expect Store.open("store").folders == ["", "c"]
}

test "links and pipes add nothing to the store" {
  save_document("store/b", 1, "form")
  file_details.make_hard_link("store/b", "store/a")
  file_details.make_symlink("b", "store/c")
  file_details.make_symlink(".", "store/loop")
  file_details.make_pipe("store/pipe", 0o600)
  expect listed_paths() == ["a"]
}

test "each stretch is read from its own file, and empty files have none" {
  long = noise(1, stretches.spacing + 5000)
  for day, bytes in [[], long, [], [], copy "short".bytes, []] {
    save_document("store/{day}", day, bytes)
  }

  store = Store.open("store")
  expect List.filled_by(store.stretch_count, i => store.file_of(u32(i))) == [1, 1, 4]
  expect concat([store.read(0).bytes(), store.read(1).bytes()]) == long
  expect store.read(2).bytes() == "short".bytes
}

test "a file that changed after it was listed isn't read" {
  save_document("store/a", 1, "form")
  store = Store.open("store")
  save_document("store/a", 2, each("f", "farm", "format"))
  expect store.read(0) fails io.Error { reason: :changed, .. }
}

test "a folder that can't be listed is noted, and the rest is listed" {
  save_document("store/open/a", 1, "form")
  save_document("store/secret/b", 1, "form")
  file_details.chmod("store/secret", 0)
  expect listed_paths() == ["open/a"]
  expect Store.open("store").unlisted == [Problem { path: "secret", reason: :denied }]
}
