import file_details
import system { FakeDisk }
import ./fixtures { noise, plain_chunks, save_document, store_of }
import ./reader { read_stretch }
import ./zip_fixtures { in_parts }

with Fs, Disk, FileInfo, FileControl = FakeDisk.new()

fn listed_paths() -> List<Text> {
  store = Store.open("store")
  List.filled_by(store.files.size, i => store.path_of(i))
}

test "files are in order of time, and then of path" {
  save_document("store/a", 3, "1")
  save_document("store/c/旧", -5, "2")
  save_document("store/d", 200_000, "3")
  save_document("store/b", 3, "4")
  expect listed_paths() == ["c/旧", "a", "b", "d"]
  expect Store.open("store").folders == ["", "c"]
}

test "links and pipes add nothing to the store" {
  save_document("store/b", 1, "form")
  file_details.make_hard_link("store/b", "store/a")
  file_details.make_symlink("b", "store/c")
  file_details.make_symlink(".", "store/loop")
  file_details.make_pipe("store/pipe", 0o600)
  expect listed_paths() == ["a"]
}

test "each stretch is read from its own file, and empty files have none" {
  long = noise(1, stretches.spacing + 5000)
  for day, bytes in [[], long, [], [], copy "short".bytes, []] {
    save_document("store/{day}", day, bytes)
  }

  store = Store.open("store")
  expect List.filled_by(store.stretch_count(), i => store.file_of(u32(i))) == [1, 1, 4]
  expect concat([read_stretch(store, 0), read_stretch(store, 1)]) == long
  expect read_stretch(store, 2) == "short".bytes
}

test "a folder that can't be listed is noted, and the rest is listed" {
  save_document("store/open/a", 1, "form")
  save_document("store/secret/b", 1, "form")
  file_details.chmod("store/secret", 0)
  expect listed_paths() == ["open/a"]
  expect Store.open("store").unlisted == [Problem { path: "secret", reason: :denied }]
}

// These names sort on both sides of a slash, and one isn't UTF-8.
table Name | text: Str {
  plain    | "a"
  spaced   | "a b"
  dotted   | "a.b"
  digit    | "a0"
  han      | "表"
  rare     | "\u{20bb7}"
  gbk      | "\u{10feb5}"
}

type Place { folders: List<Name>, name: Name, day: u8, is_secret: Bool }

test "any tree is listed as a plain walk lists it" (places: List<Place>) {
  io.make_folders("store")
  for place in places {
    folder = place.folders.first_items(3).map(name => "/{name.text}").join("")
    save_document("store{folder}/{place.name.text}", place.day % 3, "form") catch _ { continue }
    if place.is_secret and place.folders.size > 1 {
      file_details.chmod(system.any_path("store{folder}"), 0)
    }
  }

  var unlisted = List<Problem>()
  entries = io.Folder.open_to_read("store").walk(enter: _ => true, on_failure: (below, e) => {
    unlisted.push(Problem { path: below, reason: e.reason })
  })

  store = Store.open("store")
  files = entries.filter(entry => entry.stat.kind is :file)
  expect store.unlisted == unlisted
  expect store.folders[1..]
    == entries.filter(entry => entry.stat.kind is :folder).map(entry => entry.name)
  expect listed_paths() == files.sorted_by(entry => entry.stat.modified).map(entry => entry.name)
  expect store.by_path.map(i => store.path_of(i)) == files.map(entry => entry.name)
  for stretch in 0..store.stretch_count() {
    expect read_stretch(store, u32(stretch)) == "form".bytes
  }
}

// The index is made no larger than this calls for, so it would thin too soon if this were low.
test "a store has no more chunks than it's said to" (sizes: List<u16>) {
  // A chunk of the least size is cut the same wherever it's repeated.
  chunks = plain_chunks(noise(1, 200_000))
  shortest =
    chunks.first_where(chunk => chunk.size == chunker.min_chunk_size) else panic("it has one")
  documents = sizes.first_items(8).map(size => shortest.repeat(8)[..size % 1000].list())
  expect documents.sum(bytes => plain_chunks(bytes).size) <= store_of(documents).most_chunks()
}

test "only a sound package is unpacked, and only when that's asked for" {
  package = in_parts("form", 4)
  documents = [package, package[..50].list(), [0] + package, [], package]
  expect store_of(documents).files[0].size == package.size

  file_details.chmod("store/4", 0)
  store = Store.open("store", should_unpack: true)
  expect store.files.map(file => file.size) == [4, 50, package.size + 1, 0, package.size]
  packings = store.packings else panic("it was asked for")
  expect packings[0] is :unpacked(_)
  expect packings[1..] == [:as_stored(:no_directory), :plain, :plain, :unread(:denied)]
  expect store.unchecked() == [Unread { file: 4, reason: :denied }]
}

test "a package that changed after it was listed is neither read nor called damaged" {
  package = in_parts("form", 4)
  store = store_of([package], should_unpack: true)
  listed = listing.list(store.top)
  save_document(
    "store/0",
    1,
    each(in_parts("farm", 4), package[..50].list(), package[..4].list().repeat(99)),
  )
  expect read_stretch(store, 0) fails io.Error { reason: :changed, .. }
  expect check_packages(store.top, listed) == [:unread(:changed)]
}
