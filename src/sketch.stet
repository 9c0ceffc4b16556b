// A Bloom filter of a short stretch's chunks, which can show that it lacks one without reading it.
// That only ever saves a read. Nothing counts as repeated because of a sketch.
import ./chunker { ChunkKey, key_in }
import ./stretches { StretchId }

// With the 40 chunks of a typical form, it's wrong about one in 100 of those that it lacks.
pub type Sketch { words: [u64; 8] }

// Beyond this many chunks nearly every bit would be set.
const max_chunks = 256

pub fn Sketch.of(fingerprints: [u64]) -> Sketch {
  claim every fingerprint in fingerprints { result.may_have(u32.wrap(fingerprint)) }

  if fingerprints.size > max_chunks { return Sketch { words: [~u64(0); 8] } }
  var words = [u64(0); 8]
  for fingerprint in fingerprints {
    key = key_in(fingerprint)
    words[key >> 29] |= bits_for(key)
  }

  Sketch { words }
}

// If this is false, the stretch has no chunk with this key.
pub fn Sketch.may_have(self, key: ChunkKey) -> Bool { ~@words[key >> 29] & bits_for(key) == 0 }

fn bits_for(key: ChunkKey) -> u64 {
  var bits: u64 = 0
  for k in 0..4 { bits |= u64(1) << Int((key >> (6 * k)) & 63) }
  bits
}

// The sketches of some of the stretches, in order.
pub type Sketches { stretches: List<StretchId> = [], sketches: List<Sketch> = [] }

pub fn Sketches.new(expected: Size) -> Sketches {
  var empty = Sketches {}
  empty.stretches.reserve(expected)
  empty.sketches.reserve(expected)
  empty
}

pub fn Sketches.add(edit self, stretch: StretchId, sketch: Sketch) {
  require if @stretches.last() is some(last) { last < stretch }

  @stretches.push(stretch)
  @sketches.push(sketch)
}

// Frees the memory of the rest. `is_wanted` has an item for every stretch.
pub fn Sketches.keep_only(edit self, is_wanted: [Bool]) {
  var kept = Sketches.new(@stretches.count(stretch => is_wanted[stretch]))
  for i, stretch in @stretches {
    if is_wanted[stretch] { kept.add(stretch, @sketches[i]) }
  }

  self = kept
}

pub fn Sketches.get(self, stretch: StretchId) -> read Sketch? {
  position = @stretches.partition_point(other => other < stretch)
  if @stretches.get(position) == stretch { @sketches.get(position) } else { none }
}
