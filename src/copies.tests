import io
import system { FakeDisk }
import ./fixtures { altered, noise, store_of }
import ./stretches { spacing }

with Fs, Disk, FileInfo, FileControl = FakeDisk.new()

// Every file is given the same digest, so only its bytes can tell it apart.
fn copies_in(store: Store, edit failures: Failures) -> List<(Size, Size)> {
  find(store, List.filled(store.files.size, 0), edit failures)
    .map(pair => (pair.file, pair.earlier))
}

fn plain_copies(documents: [List<u8>], failures: Failures) -> List<(Size, Size)> {
  var copies = List<(Size, Size)>()
  for file, bytes in documents {
    if bytes.is_empty() or failures.has(file) { continue }
    for earlier in reverse 0..file {
      if documents[earlier] == bytes and not failures.has(earlier) {
        copies.push((file, earlier))
        break
      }
    }
  }

  copies
}

type Fate = readable | failed_before | removed
type Letters = List<Bool> where it.size <= 2
type Files = List<(Letters, Fate)> where it.size <= 16

test "copies are found by their bytes, among the files that can be read" (files: Files) {
  documents = files.map(file => file.0.map(letter => u8(Int(letter))))
  store = store_of(documents)
  var failures = Failures()
  for i, (_, fate) in files {
    if fate is :failed_before { failures[i] = :denied }
    if fate is :removed { io.remove("store/{i}") }
  }

  copies = copies_in(store, edit failures)
  expect copies == plain_copies(documents, failures)
  expect copies.all(
    ((file, earlier)) => files[file].1 is :readable and files[earlier].1 is :readable
  )
  for i, (_, fate) in files {
    match fate {
      :readable => expect not failures.has(i)
      :failed_before => expect failures[i] == :denied
      :removed => expect failures.get(i) is none | some(:missing)
    }
  }
}

test "a long file isn't a copy if one byte differs, wherever that is" {
  long = noise(1, 2 * spacing + each(1, 5000))
  other = altered(long, each(0, spacing, long.size - 1))
  var failures = Failures()
  expect copies_in(store_of([long, other, long, other]), edit failures) == [(2, 0), (3, 1)]
  expect failures.is_empty()
}

test "files that share a digest aren't each compared with all the others" {
  different = List.filled_by(30, i => noise(i, 8))
  store = store_of(different + different)
  var failures = Failures()
  expect copies_in(store, edit failures) == List.filled_by(30, i => (Size(i + 30), Size(i)))
  expect Disk.read_at.calls.size <= 4 * store.files.size
}

test "whichever reads fail, no file that failed is a copy or an original, and the rest are found" {
  documents = ["a", "b", "a", "a", "b", "a"].map(text => copy text.bytes)
  store = store_of(documents)
  var failures = Failures()
  copies = simulate(() => copies_in(store, edit failures))
  expect copies == plain_copies(documents, failures)
}
