// The third pass: finds the files that are exact copies of earlier ones, without using the index.
//
// Digests only suggest which files to compare. A file is a copy once all of its bytes have been
// compared with its original's.
import cores
import sha256
import system { FsError }
import ./store { Reader, Store, Unread, reads_agree }

// Two files of the same size, which may be identical.
pub data Pair { file: Size, earlier: Size }

type Verdict = identical | different | unread(Unread)

// Pairs each exact copy with the latest earlier file that's identical to it. Identical files must
// have the same digest. Files that are in `failures`, or are added to it here, are left out.
pub fn find(
  store: Store,
  take digests: List<u64>,
  edit failures: Map<Size, FsError>,
) -> List<Pair> {
  // Whatever the files hold and whatever their digests say, the reads showed each pair to be
  // identical.
  claim every contents: List<List<u8>> {
    if reads_agree(contents) {
      every pair in result { store.are_identical(contents, pair.file, pair.earlier) }
    }
  }

  claim every pair in result {
    pair.earlier < pair.file < store.files.size
      and store.files[pair.file].size > 0
      and not failures.has(pair.file)
      and not failures.has(pair.earlier)
  }

  var confirmed = Set<Pair>()

  // A failed read or a misleading digest changes the pairs, so it takes another round.
  loop {
    invariant every contents: List<List<u8>> {
      if reads_agree(contents) {
        every pair in confirmed { store.are_identical(contents, pair.file, pair.earlier) }
      }
    }

    pairs = pair_up(store, digests, failures)
    waiting = pairs.filter(pair => not confirmed.has(pair))
    if waiting.is_empty() { return pairs }

    var misleading = Set<u64>()
    verdicts = cores.map(waiting, pair => compare(store, pair))
    prove every contents: List<List<u8>> {
      if reads_agree(contents) {
        every i, verdict in verdicts {
          if verdict is :identical {
            store.are_identical(contents, waiting[i].file, waiting[i].earlier)
          }
        }
      }
    }

    for i, verdict in verdicts {
      invariant every contents: List<List<u8>> {
        if reads_agree(contents) {
          every pair in confirmed { store.are_identical(contents, pair.file, pair.earlier) }
        }
      }

      match verdict {
        :identical => confirmed.add(waiting[i])
        :different => misleading.add(digests[waiting[i].file])
        :unread(unread) => _ = failures.get_or_insert(unread.file, unread.reason)
      }
    }

    for file, edit digest in digests {
      if not misleading.has(digest) or failures.has(file) { continue }
      digest = stronger_digest(store, file, digest) catch e {
        failures[file] = e.reason
        continue
      }
    }
  }
}

// Pairs each file with the latest earlier one that has its size and its digest.
fn pair_up(store: Store, digests: [u64], failures: Map<Size, FsError>) -> List<Pair> {
  claim are_paired(result, store, digests, failures, store.files.size)

  var latest = Map<(Size, u64), Size>(), pairs = List<Pair>()
  for file, document in store.files {
    invariant are_paired(pairs, store, digests, failures, file)
    invariant every key, earlier in latest {
      earlier < file and key_of(store, digests, failures, earlier) == key
    }

    invariant every earlier in 0..file {
      if key_of(store, digests, failures, earlier) is some(key) {
        latest.has(key) and latest[key] >= earlier
      }
    }

    if document.size == 0 or failures.has(file) { continue }
    key = (document.size, digests[file])
    if latest.get(key) is some(earlier) { pairs.push(Pair { file, earlier }) }
    latest[key] = file
  }

  pairs
}

spec fn key_of(
  store: Store,
  digests: [u64],
  failures: Map<Size, FsError>,
  file: Int,
) -> (Size, u64)? {
  (size, digest) = ((try store.files.get(file)).size, try digests.get(file))
  if size == 0 or failures.has(file) { none } else { (size, digest) }
}

spec fn are_paired(
  pairs: [Pair],
  store: Store,
  digests: [u64],
  failures: Map<Size, FsError>,
  count: Int,
) -> Bool {
  (every pair in pairs {
    pair.earlier < pair.file < count
      and key_of(store, digests, failures, pair.file) is some(key)
      and key_of(store, digests, failures, pair.earlier) == key
      and every other in pair.earlier + 1..pair.file {
        key_of(store, digests, failures, other) != key
      }
  })
    and every file in 0..count {
      every earlier in 0..file {
        if key_of(store, digests, failures, file) is some(key)
            and key_of(store, digests, failures, earlier) == key {
          any pair in pairs { pair.file == file }
        }
      }
    }
}

// One Reader goes back and forth, so that a core never has two files open.
fn compare(store: Store, pair: Pair) -> Verdict {
  require store.files[pair.file].size == store.files[pair.earlier].size
  claim every contents: List<List<u8>> {
    if reads_agree(contents) and result is not :unread(_) {
      (result is :identical) == store.are_identical(contents, pair.file, pair.earlier)
    }
  }

  var reader = Reader.new(), held = List<u8>()
  for position in 0..store.stretch_count_of(pair.file) {
    invariant every contents: List<List<u8>> {
      if reads_agree(contents) {
        every done in 0..position {
          store.bytes_at(contents, pair.file, done) == store.bytes_at(contents, pair.earlier, done)
        }
      }
    }

    reader.read(store, store.stretch_at(pair.file, position)) catch e {
      return :unread(Unread { file: pair.file, reason: e.reason })
    }

    held.clear()
    held.extend(reader.bytes())
    reader.read(store, store.stretch_at(pair.earlier, position)) catch e {
      return :unread(Unread { file: pair.earlier, reason: e.reason })
    }

    if reader.bytes() != held { return :different }
  }

  :identical
}

// Anyone can make thousands of files with one of the survey's digests, and comparing each with all
// the others would take hours. This tells them apart with one more read of each. It starts from the
// digest that misled, so that the same clash can't come up in every round.
fn stronger_digest(store: Store, file: Size, take digest: u64) -> u64 {
  var reader = Reader.new()
  for position in 0..store.stretch_count_of(file) {
    reader.read(store, store.stretch_at(file, position))
    digest = hash_onto(digest, reader.bytes())
  }

  digest
}

fn hash_onto(digest: u64, bytes: [u8]) -> u64 {
  var hash = sha256.Sha256.new()
  hash.add(digest.le_bytes())
  hash.digest_with(bytes).le64(0) else panic("it has 32 bytes")
}
