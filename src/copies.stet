// The third pass: finds the files that are exact copies of earlier ones, without using the index.
//
// Digests only suggest which files to compare. A file is a copy once all of its bytes have been
// compared with its original's.
import cores
import ./digest { are_twins, digests_agree, strengthen }
import ./reader { Reader, has_failed, has_noted_reads, reads_agree }
import ./store { Failures, Store, Unread }

// Two files of the same size, which may be identical.
pub data Pair { file: Size, earlier: Size }

type Verdict = identical | different | unread(Unread)

// Pairs each exact copy with the latest earlier file that's identical to it. Identical files must
// have the same digest. Files that are in `failures`, or are added to it here, are left out.
pub fn find(store: Store, take digests: List<u64>, edit failures: Failures) -> List<Pair> {
  // Whatever the files hold and whatever their digests say, the reads showed each pair to be
  // identical.
  claim every contents: List<List<u8>> {
    if reads_agree(contents) {
      every pair in result { store.are_identical(contents, pair.file, pair.earlier) }
    }
  }

  claim every pair in result {
    pair.earlier < pair.file < store.files.size
      and store.files[pair.file].size > 0
      and not failures.has(pair.file)
      and not failures.has(pair.earlier)
  }

  claim result.all_distinct(pair => pair.file)

  // No copy is missed, and none is paired with a file that's before the latest identical one.
  claim every contents: List<List<u8>> {
    if reads_agree(contents) and digests_agree(store, contents, old digests, old failures) {
      every file, document in store.files {
        every earlier in 0..file {
          if document.size > 0 and are_twins(store, contents, failures, file, earlier) {
            (any pair in result { pair.file == file }) and every pair in result {
              if pair.file == file { pair.earlier >= earlier }
            }
          }
        }
      }
    }
  }

  // A file is added to the failures just if a read of it fails.
  claim has_noted_reads(store, failures, old failures)

  var confirmed = Set<Pair>()

  // A failed read or a misleading digest changes the pairs, so it takes another round.
  loop {
    invariant every contents: List<List<u8>> {
      if reads_agree(contents) {
        every pair in confirmed { store.are_identical(contents, pair.file, pair.earlier) }
      }
    }

    invariant every contents: List<List<u8>> {
      if reads_agree(contents) and digests_agree(store, contents, old digests, old failures) {
        digests_agree(store, contents, digests, failures)
      }
    }

    pairs = pair_up(store, digests, failures)
    waiting = pairs.filter(pair => not confirmed.has(pair))
    if waiting.is_empty() { return pairs }

    different = compare_all(store, waiting, edit confirmed, edit failures)
    misleading = Set.of(different.map(pair => digests[pair.file]))
    strengthen(store, misleading, edit digests, edit failures)
  }
}

// Adds the pairs that are identical to `confirmed`, and returns those that differ.
fn compare_all(
  store: Store,
  pairs: [Pair],
  edit confirmed: Set<Pair>,
  edit failures: Failures,
) -> List<Pair> {
  claim every contents: List<List<u8>> {
    if reads_agree(contents) {
      every pair in confirmed {
        (old confirmed).has(pair) or store.are_identical(contents, pair.file, pair.earlier)
      }
    }
  }

  claim has_noted_reads(store, failures, old failures)

  verdicts = cores.map(pairs, pair => compare(store, pair))
  prove every file: Size { has_failed(store, file) == is_unread(verdicts, file) }
  prove every contents: List<List<u8>> {
    if reads_agree(contents) {
      every i, verdict in verdicts {
        if verdict is :identical {
          store.are_identical(contents, pairs[i].file, pairs[i].earlier)
        }
      }
    }
  }

  var different = List<Pair>()
  for i, verdict in verdicts {
    invariant every file: Size {
      failures.has(file) == ((old failures).has(file) or is_unread(verdicts[..i], file))
    }

    match verdict {
      :identical => confirmed.add(pairs[i])
      :different => different.push(pairs[i])
      :unread(unread) => _ = failures.get_or_insert(unread.file, unread.reason)
    }
  }

  different
}

spec fn is_unread(verdicts: [Verdict], file: Size) -> Bool {
  any verdict in verdicts { verdict is :unread(unread) and unread.file == file }
}

// Pairs each file with the latest earlier one that has its size and its digest.
fn pair_up(store: Store, digests: [u64], failures: Failures) -> List<Pair> {
  claim are_paired(result, store, digests, failures, store.files.size)

  var latest = Map<(Size, u64), Size>(), pairs = List<Pair>()
  latest.reserve(store.files.size)
  for file, document in store.files {
    invariant every key, earlier in latest {
      earlier < file and key_of(store, digests, failures, earlier) == key
    }

    invariant every earlier in 0..file {
      if key_of(store, digests, failures, earlier) is some(key) {
        latest.has(key) and latest[key] >= earlier
      }
    }

    if document.size == 0 or failures.has(file) { continue }
    key = (document.size, digests[file])
    if latest.get(key) is some(earlier) { pairs.push(Pair { file, earlier }) }
    latest[key] = file
  }

  pairs
}

// A file that can't be a copy or an original has none.
spec fn key_of(store: Store, digests: [u64], failures: Failures, file: Int) -> (Size, u64)? {
  (size, digest) = ((try store.files.get(file)).size, try digests.get(file))
  if size == 0 or failures.has(file) { none } else { (size, digest) }
}

// The pairs are just those of the first `count` files.
spec fn are_paired(
  pairs: [Pair],
  store: Store,
  digests: [u64],
  failures: Failures,
  count: Int,
) -> Bool {
  pairs.all_distinct(pair => pair.file)
    and (every pair in pairs {
      pair.earlier < pair.file < count
        and key_of(store, digests, failures, pair.file) is some(key)
        and key_of(store, digests, failures, pair.earlier) == key
        and every other in pair.earlier + 1..pair.file {
          key_of(store, digests, failures, other) != key
        }
    })
    and every file in 0..count {
      every earlier in 0..file {
        if key_of(store, digests, failures, file) is some(key)
            and key_of(store, digests, failures, earlier) == key {
          any pair in pairs { pair.file == file }
        }
      }
    }
}

// One Reader goes back and forth, so that a core never has two files open.
fn compare(store: Store, pair: Pair) -> Verdict {
  require store.files[pair.file].size == store.files[pair.earlier].size
  claim every contents: List<List<u8>> {
    if reads_agree(contents) and result is not :unread(_) {
      (result is :identical) == store.are_identical(contents, pair.file, pair.earlier)
    }
  }

  claim every file: Size {
    has_failed(store, file) == (result is :unread(unread) and unread.file == file)
  }

  var reader = Reader.new(), held = List<u8>()
  for position in 0..store.stretch_count_of(pair.file) {
    invariant every contents: List<List<u8>> {
      if reads_agree(contents) {
        every done in 0..position {
          store.bytes_at(contents, pair.file, done) == store.bytes_at(contents, pair.earlier, done)
        }
      }
    }

    // Pruning would remove these, but without them the claim on failures needs a long search.
    prove store.is_part_of(store.stretch_at(pair.file, position), pair.file)
    prove store.is_part_of(store.stretch_at(pair.earlier, position), pair.earlier)
    reader.read(store, store.stretch_at(pair.file, position)) catch e {
      return :unread(Unread { file: pair.file, reason: e.reason })
    }

    held.clear()
    held.extend(reader.bytes())
    reader.read(store, store.stretch_at(pair.earlier, position)) catch e {
      return :unread(Unread { file: pair.earlier, reason: e.reason })
    }

    if reader.bytes() != held { return :different }
  }

  :identical
}
