// Moves the cuts that the chunker proposes in a list of similar rows, where they would depend on
// where the list began. One added row would then change every chunk after it.
import masks
import ./chunker { ChunkKey, gear, max_chunk_size, min_chunk_size, next_cut, window_size }

// Returns the size of the chunk that begins these bytes, given the one that was proposed for it and
// that one's key.
pub inline fn size_for(bytes: [u8], proposed: Size, key: ChunkKey) -> Size {
  require min(bytes.size, min_chunk_size) <= proposed <= min(bytes.size, max_chunk_size)
  claim min(bytes.size, min_chunk_size) <= result <= min(bytes.size, max_chunk_size)

  if proposed == max_chunk_size { return landmark_in(bytes[..max_chunk_size]) }
  may_move =
    (proposed < 2 * min_chunk_size) & may_be_staggered(key) & (proposed + reach <= bytes.size)
  if not may_move or not may_come_again(bytes[proposed - ending_size..proposed + reach]) {
    return proposed
  }

  staggered(bytes[..min(bytes.size, max_chunk_size)], proposed, delay_for(key))
}

// The key's lowest two bits pick the quarter of the chunks that may go on to a later cut.
inline fn may_be_staggered(key: ChunkKey) -> Bool { key % 4 == 0 }

// Its highest seven say how many bytes on to look for that, from 1 up to a chunk's least size. So
// different chunks pass over different numbers of short rows.
inline fn delay_for(key: ChunkKey) -> Size { 1 + Int(key >> (32 - 7)) }

// A window's first byte only sets one bit of its hash, so just the rest has to come again.
const ending_size = window_size - 1

// It has to do so within this many bytes.
const reach = 384

// One chunk in ten is asked this, so it only looks at three bytes of the ending, which is at the
// start of `ahead`.
simd fn may_come_again(ahead: [u8]) -> Bool {
  require ahead.size == ending_size + reach

  var found: u64 = 0
  for at in 1..reach + 1 by 64 {
    found |= places_of(ahead, at, 0) & places_of(ahead, at, 15) & places_of(ahead, at, 30)
  }

  found != 0
}

// Has a bit for each of 64 places from `at`, which is set if one byte of the ending is right there.
inline fn places_of(ahead: [u8], at: Int, offset: Int) -> u64 {
  (wanted, block) = (ahead[offset], ahead[at + offset..][..64])
  masks.bitmask_x64(k => block[k] == wanted)
}

// If every row has a place to cut, and a chunk is too short to end at the first, the chunks can
// keep in step for ever, as by taking the rows in pairs. So a quarter of them go on to a later
// place. Their content chooses which, and two lists that were out of step soon come to one cut.
fn staggered(longest: [u8], proposed: Size, delay: Size) -> Size {
  require min_chunk_size <= proposed <= longest.size - reach, delay <= reach
  claim proposed <= result <= longest.size

  (ending, next_least) = (longest[proposed - ending_size..proposed], proposed + min_chunk_size)

  // The rows go on, and both this chunk and the next pass over a place to cut.
  is_in_step = longest[proposed - ending_size + 1..proposed + reach].contains(ending)
    and next_cut(longest[..proposed], window_size) < proposed
    and next_cut(longest[..next_least], proposed + 1) < next_least
  if is_in_step { next_cut(longest, proposed + delay) } else { proposed }
}

// A few different rows make so few different windows that none may have a small hash. These windows
// are wide enough to tell one run of rows from another.
const wide_window_size = 256
const last_landmark = 1024

// The windows that a run of one row repeats are no landmarks. Only this many are passed over.
const most_tries = 8

// Returns the end of the wide window that has the least hash, of those that come only once. Failing
// that, it's the last with the least hash, which cuts a run of one row into equal chunks.
fn landmark_in(longest: [u8]) -> Size {
  require longest.size == max_chunk_size
  claim min_chunk_size <= result <= max_chunk_size

  // Padding is the same wherever it's cut.
  if longest[1..] == longest[..max_chunk_size - 1] { return max_chunk_size }

  hashes = wide_hashes(longest)
  lowest = find_least(hashes, 0)
  var found = lowest
  for _ in 0..most_tries {
    if not hashes[..found].has(hashes[found]) { return wide_window_size + found }
    found = find_least(hashes, hashes[found] +% 1)
  }

  wide_window_size + lowest
}

// There's one for each window that ends by the last landmark.
type Hashes = [u32; last_landmark - wide_window_size + 1]

const multiplier: u32 = 0x9e37_79b1
const oldest_weight: u32 = power(wide_window_size)

fn power(exponent: Int) -> u32 {
  var product: u32 = 1
  for _ in 0..exponent { product = product *% multiplier }
  product
}

fn wide_hashes(bytes: [u8]) -> Hashes {
  require bytes.size >= last_landmark

  var hashes: Hashes = [0; last_landmark - wide_window_size + 1], hash: u32 = 0
  for byte in bytes[..wide_window_size] { hash = (hash +% gear[byte]) *% multiplier }
  hashes[0] = hash
  for i in 1..hashes.size {
    change = gear[bytes[i - 1 + wide_window_size]] -% gear[bytes[i - 1]] *% oldest_weight
    hash = (hash +% change) *% multiplier
    hashes[i] = hash
  }

  hashes
}

// Returns the last position of the least hash that's `floor` or more, or of the least of all if
// there's none.
simd fn find_least(hashes: Hashes, floor: u32) -> Size {
  claim result < hashes.size

  var found: u32 = 0, least = ~u32(0)
  for hash in hashes { least = min(least, hash -% floor) }
  for i, hash in hashes {
    found = max(found, if hash == floor +% least { u32(i) } else { 0 })
  }

  found
}
