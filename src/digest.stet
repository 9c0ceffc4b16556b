// A digest is a hash of a whole file. Identical files have the same one, but others may have it
// too, so it only suggests which files to compare.
import sha256
import splitmix
import ./reader { Reader, has_failed, has_noted_reads, reads_agree }
import ./store { Failures, Store }

// The survey makes its digests from the fingerprints that it already has, which costs almost
// nothing.
pub fn digest_of(hashes: [u64]) -> u64 {
  var digest: u64 = 0
  for hash in hashes { digest = splitmix.mix(digest ^ hash) }
  digest
}

// Identical files, of which neither has failed.
pub spec fn are_twins(
  store: Store,
  contents: [List<u8>],
  failures: Failures,
  a: Size,
  b: Size,
) -> Bool {
  store.are_identical(contents, a, b) and not failures.has(a) and not failures.has(b)
}

pub spec fn digests_agree(
  store: Store,
  contents: [List<u8>],
  digests: [u64],
  failures: Failures,
) -> Bool {
  digests.size == store.files.size and every a in 0..digests.size {
    every b in 0..digests.size {
      if are_twins(store, contents, failures, a, b) { digests[a] == digests[b] }
    }
  }
}

// Anyone can make thousands of files with one of the survey's digests, and comparing each with all
// the others would take hours. This tells them apart with one more read of each.
pub fn strengthen(
  store: Store,
  misleading: Set<u64>,
  edit digests: [u64],
  edit failures: Failures,
) {
  claim has_noted_reads(store, failures, old failures)
  claim every contents: List<List<u8>> {
    if reads_agree(contents) and digests_agree(store, contents, old digests, old failures) {
      digests_agree(store, contents, digests, failures)
    }
  }

  for file in 0..digests.size {
    invariant every contents: List<List<u8>> {
      if reads_agree(contents) {
        every done in 0..file {
          failures.has(done)
            or digests[done]
              == if misleading.has((old digests)[done]) {
                hashed(store, contents, done, (old digests)[done], store.stretch_count_of(done))
              } else {
                (old digests)[done]
              }
        }
      }
    }

    if not misleading.has(digests[file]) or failures.has(file) { continue }
    digests[file] = hash_file(store, file, digests[file]) catch e {
      failures[file] = e.reason
      continue
    }
  }

  prove every contents: List<List<u8>> {
    every a in 0..digests.size {
      every b in 0..digests.size {
        if store.are_identical(contents, a, b) {
          hashed(store, contents, a, (old digests)[a], store.stretch_count_of(a))
            == hashed(store, contents, b, (old digests)[a], store.stretch_count_of(a))
        }
      }
    }
  } by {
    hashes_agree(store, contents, a, b, (old digests)[a], store.stretch_count_of(a))
  }
}

// The seed is the digest that misled, so that the same clash can't come up in every round.
fn hash_file(store: Store, file: Size, seed: u64) -> u64 {
  claim every contents: List<List<u8>> {
    if succeeds and reads_agree(contents) {
      result == hashed(store, contents, file, seed, store.stretch_count_of(file))
    }
  }

  claim every other: Size { has_failed(store, other) == (fails and other == file) }

  var reader = Reader.new(), digest = seed
  for position in 0..store.stretch_count_of(file) {
    invariant every contents: List<List<u8>> {
      if reads_agree(contents) { digest == hashed(store, contents, file, seed, position) }
    }

    // Without this, the claim on failures needs a long search.
    prove store.is_part_of(store.stretch_at(file, position), file)
    reader.read(store, store.stretch_at(file, position))
    digest = hash_onto(digest, reader.bytes())
  }

  digest
}

fn hash_onto(digest: u64, bytes: [u8]) -> u64 {
  var hash = sha256.Sha256.new()
  hash.add(digest.le_bytes())
  hash.digest_with(bytes).le64(0) else panic("it has 32 bytes")
}

// The hash of a file's first `count` stretches.
spec fn hashed(store: Store, contents: [List<u8>], file: Int, seed: u64, count: Int) -> u64 {
  if count <= 0 { return seed }
  hashed_onto(
    hashed(store, contents, file, seed, count - 1),
    store.bytes_at(contents, file, count - 1),
  )
}

spec fn hashed_onto(digest: u64, bytes: [u8]) -> u64 {
  opaque
  if bytes.size > 1 << 48 { 0 } else { hash_onto(digest, bytes) }
}

proof fn hashes_agree(
  store: Store,
  contents: [List<u8>],
  a: Size,
  b: Size,
  seed: u64,
  count: Size,
) {
  claim if store.are_identical(contents, a, b) and count <= store.stretch_count_of(a) {
    hashed(store, contents, a, seed, count) == hashed(store, contents, b, seed, count)
  }

  if count > 0 { hashes_agree(store, contents, a, b, seed, count - 1) }
}
