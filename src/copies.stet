// The third pass: finds the files that are exact copies of earlier ones, without using the index.
//
// Digests only suggest which files to compare. A file is a copy once all of its bytes have been
// compared with its original's.
import cores
import sha256
import system { FsError }
import ./store { Reader, Store, Unread }

// Two files of the same size, which may be identical.
pub data Pair { file: Size, earlier: Size }

type Verdict = identical | different | unread(Unread)

// Pairs each exact copy with the latest earlier file that's identical to it. Identical files must
// have the same digest. Files that are in `failures`, or are added to it here, are left out.
pub fn find(
  store: Store,
  take digests: List<u64>,
  edit failures: Map<Size, FsError>,
) -> List<Pair> {
  var confirmed = Set<Pair>()

  // A failed read or a misleading digest changes the pairs, so it takes another round.
  loop {
    pairs = pair_up(store, digests, failures)
    waiting = pairs.filter(pair => not confirmed.has(pair))
    if waiting.is_empty() { return pairs }

    var misleading = Set<u64>()
    for i, verdict in cores.map(waiting, pair => compare(store, pair)) {
      match verdict {
        :identical => confirmed.add(waiting[i])
        :different => misleading.add(digests[waiting[i].file])
        :unread(unread) => _ = failures.get_or_insert(unread.file, unread.reason)
      }
    }

    for file, edit digest in digests {
      if not misleading.has(digest) or failures.has(file) { continue }
      digest = stronger_digest(store, file, digest) catch e {
        failures[file] = e.reason
        continue
      }
    }
  }
}

// Pairs each file with the latest earlier one that has its size and its digest.
fn pair_up(store: Store, digests: [u64], failures: Map<Size, FsError>) -> List<Pair> {
  var latest = Map<(Size, u64), Size>(), pairs = List<Pair>()
  for file, document in store.files {
    if document.size == 0 or failures.has(file) { continue }
    key = (document.size, digests[file])
    if latest.get(key) is some(earlier) { pairs.push(Pair { file, earlier }) }
    latest[key] = file
  }

  pairs
}

// One Reader goes back and forth, so that a core never has two files open.
fn compare(store: Store, pair: Pair) -> Verdict {
  var reader = Reader.new(), held = List<u8>()
  for position in 0..store.stretch_count_of(pair.file) {
    reader.read(store, store.stretch_at(pair.file, position)) catch e {
      return :unread(Unread { file: pair.file, reason: e.reason })
    }

    held.clear()
    held.extend(reader.bytes())
    reader.read(store, store.stretch_at(pair.earlier, position)) catch e {
      return :unread(Unread { file: pair.earlier, reason: e.reason })
    }

    if reader.bytes() != held { return :different }
  }

  :identical
}

// Anyone can make thousands of files with one of the survey's digests, and comparing each with all
// the others would take hours. This tells them apart with one more read of each. It starts from the
// digest that misled, so that the same clash can't come up in every round.
fn stronger_digest(store: Store, file: Size, take digest: u64) -> u64 {
  var reader = Reader.new()
  for position in 0..store.stretch_count_of(file) {
    reader.read(store, store.stretch_at(file, position))
    digest = hash_onto(digest, reader.bytes())
  }

  digest
}

fn hash_onto(digest: u64, bytes: [u8]) -> u64 {
  var hash = sha256.Sha256.new()
  hash.add(digest.le_bytes())
  hash.digest_with(bytes).le64(0) else panic("it has 32 bytes")
}
