// A slow, plain version of the whole scan, which gives the exact answers that the real one has to.
import xxh
import ./chunker
import ./compare { Confirmed, Share }
import ./fixtures { plain_chunks }
import ./sample_index { Hit }

// The plain index is a Map from a fingerprint to its rank and every stretch that had it.
pub data PlainIndex { capacity: Int, level: Int = 3, samples: Map<u64, (Int, List<u32>)> = Map() }

pub fn PlainIndex.add_stretch(edit self, stretch: u32, fingerprints: [u64]) -> List<Hit> {
  bonus = [16, 32, 64].count(limit => Set.of(fingerprints).size < limit)
  var hits = List<Hit>(), seen = Set<u64>()
  for fingerprint in fingerprints {
    rank = fingerprint.leading_zeros() + bonus
    while rank >= @level and not @samples.has(fingerprint) and @samples.size == @capacity {
      @level += 1
      level = @level
      @samples.retain((_, entry) => entry.0 >= level)
    }

    if rank < @level or seen.has(fingerprint) { continue }
    (old_rank, holders) = @samples.get(fingerprint) else (0, [])
    for holder in reverse holders.last_items(3) {
      hits.push(Hit { stretch: holder, sample: seen.size })
    }

    @samples[fingerprint] = (max(old_rank, rank), holders + [stretch])
    seen.add(fingerprint)
  }

  hits
}

// Each choice is the stretch with the most samples that no chosen one has, and then the most in
// all.
pub fn plain_choose(hits: [Hit]) -> List<u32> {
  var samples = Map<u32, Set<Size>>(), covered = Set<Size>(), chosen = List<u32>()
  for hit in hits { samples.get_or_insert(hit.stretch, Set()).add(hit.sample) }
  while chosen.size < 8 {
    (_, _, best) = samples
        .map((stretch, its) => (its.difference(covered).size, its.size, stretch))
        .max()
      else break
    covered.add_all(samples[best])
    _ = samples.swap_remove(best)
    chosen.push(best)
  }

  chosen
}

// An earlier stretch, and the number of the file that it's in.
pub data EarlierBytes { file: Size, bytes: [u8] }

// The plain comparison keeps whole chunks, and has no fingerprints.
pub fn plain_confirm(bytes: [u8], earlier: [EarlierBytes]) -> Confirmed {
  var held = Map<Size, Set<List<u8>>>(), seen = Set<List<u8>>()
  for stretch in earlier {
    held.get_or_insert(stretch.file, Set()).extend(plain_chunks(stretch.bytes))
    seen.extend(plain_chunks(stretch.bytes))
  }

  chunks = plain_chunks(bytes)
  var repeated = 0
  for chunk in chunks {
    if seen.has(chunk) { repeated += chunk.size }
    seen.add(chunk)
  }

  shares = held.map((file, its_chunks) => {
    Share { file, bytes: chunks.sum(chunk => if its_chunks.has(chunk) { chunk.size } else { 0 }) }
  })

  Confirmed { repeated, shares }
}

fn plain_stretches(file: [u8]) -> List<List<u8>> {
  var stretches = List<List<u8>>(), start = 0
  for window in 0..file.size by 256 * 1024 {
    next_window = min(window + 256 * 1024, file.size)
    end = next_window + chunker.first_chunk_size(file[next_window..])
    stretches.push(copy file[start..end])
    start = end
  }

  stretches
}

// If the document is an exact copy, returns the latest earlier one that's identical to it.
fn plain_original(documents: [List<u8>], file: Size) -> Size? {
  if documents[file].is_empty() { return none }
  documents[..file].find_last_where(other => other == documents[file])
}

// Returns each document's repeated bytes and its closest relative. The earliest comes first.
pub fn plain_results(documents: [List<u8>], slots: Size) -> List<(Size, Share?)> {
  var index = PlainIndex { capacity: slots * 3 / 4 }, results = List<(Size, Share?)>()
  var stretches = List<(Size, List<u8>)>()
  for file, document in documents {
    var repeated: Size = 0, shares = Map<Size, Size>()
    for bytes in plain_stretches(document) {
      fingerprints = plain_chunks(bytes).map(chunk => xxh.xxh64(chunk))
      var earlier = List<EarlierBytes>()
      for id in plain_choose(index.add_stretch(u32(stretches.size), fingerprints)) {
        earlier.push(EarlierBytes { file: stretches[id].0, bytes: stretches[id].1 })
      }

      confirmed = plain_confirm(bytes, earlier)
      repeated += confirmed.repeated
      for share in confirmed.shares { shares.get_or_insert(share.file, 0) += share.bytes }
      stretches.push((file, bytes))
    }

    relative = shares
      .map((other, bytes) => Share { file: other, bytes })
      .filter(share => share.file < file and share.bytes > 0)
      .max_by(share => (share.bytes, share.file))
    results.push(match plain_original(documents, file) {
      some(original) => (document.size, Share { file: original, bytes: document.size })
      none => (repeated, relative)
    })
  }

  results
}
