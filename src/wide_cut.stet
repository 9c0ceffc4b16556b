// Proposes the cuts that chunker.proposed_size does, but hashes 64 positions at once by AVX-512.
//
// A hash depends only on the 32 bytes before it, which are always inside the chunk. So it needn't
// be restarted for each chunk, and a block's hashes don't wait for the cuts in the block before.
import masks
import ./chunker { max_chunk_size, min_chunk_size, window_size }

const block_size = 64

type Block = [u8; block_size]

// Lane k is about bytes 4k to 4k + 3 of a block.
type Row = [u32; 16]

// See Cutter.propose.
pub simd fn propose(bytes: [u8], edit sizes: [u16]) -> Size {
  claim chunker.is_cut_whole(bytes.size, sizes, result)

  var history = History {}, progress = Progress {}, at = min_chunk_size - window_size
  while at + block_size <= bytes.size and progress.count < sizes.size {
    invariant progress.is_recorded_in(sizes) and progress.start <= min(at, bytes.size)

    progress.cut_in_block(at, history.small_hashes(bytes[at..at + block_size]), edit sizes)
    at += block_size
  }

  // The last block overlaps the one before, which shows no cut that wasn't made already.
  if progress.start + min_chunk_size < bytes.size and progress.count < sizes.size {
    at = bytes.size - block_size
    _ = history.small_hashes(bytes[at - block_size..at])
    progress.cut_in_block(at, history.small_hashes(bytes[at..]), edit sizes)
  }

  if progress.start == bytes.size or progress.count == sizes.size { return progress.count }
  sizes[progress.count] = u16(bytes.size - progress.start)
  progress.count + 1
}

// How many chunks have been cut, and where the next one starts.
type Progress { count: Size = 0, start: Int = 0 }

// The sizes so far add up to where the next chunk starts.
spec fn Progress.is_recorded_in(self, sizes: [u16]) -> Bool {
  @count <= sizes.size
    and (every size in sizes[..@count] { size >= min_chunk_size })
    and sizes[..@count].sum() == @start
    and @start >= @count * min_chunk_size
}

// A block is shorter than a chunk, so it has at most one cut. Whether it has one can't be
// predicted, so a size is always written, and is only kept if there's a cut.
inline fn Progress.cut_in_block(edit self, at: Int, small_hashes: u64, edit sizes: [u16]) {
  proved require @is_recorded_in(sizes)
  claim @is_recorded_in(sizes) and sizes.size == old sizes.size
  claim @start == old @start or @start <= at + block_size

  too_soon = max(@start + min_chunk_size - 1 - at, 0)
  allowed = if too_soon < block_size { ~u64(0) <<% too_soon } else { 0 }
  end = min(at + (small_hashes & allowed).trailing_zeros() + 1, @start + max_chunk_size)
  is_cut = Int(end <= at + block_size)
  sizes[@count] = u16(end - @start)
  @count += is_cut
  @start += (end - @start) * is_cut
}

// The previous block's hashes of the 4, 8, 16 and 32 bytes that end with each lane.
type History { of4: Row = [0; 16], of8: Row = [0; 16], of16: Row = [0; 16], of32: Row = [0; 16] }

// Returns a bit for each byte of the next block, which is set if the hash that ends there is small
// enough for a cut. That's when its top byte is zero.
inline fn History.small_hashes(edit self, bytes: [u8]) -> u64 {
  require bytes.size == block_size

  var block = [u8(0); block_size]
  for k in 0..block_size { block[k] = bytes[k] }
  (gear0, gear1, gear2, gear3) = gears_of(block)
  of4 = joined(joined(gear0, gear1, 1), joined(gear2, gear3, 1), 2)
  of8 = joined(lanes_back(@of4, of4, 1), of4, 4)
  of16 = joined(lanes_back(@of8, of8, 2), of8, 8)
  hash3 = joined(lanes_back(@of16, of16, 4), of16, 16)
  hash0 = joined(lanes_back(@of32, hash3, 1), gear0, 1)
  hash1 = joined(hash0, gear1, 1)
  hash2 = joined(hash1, gear2, 1)
  self = History { of4, of8, of16, of32: hash3 }

  var tops = [u8(0); block_size]
  for k in 0..16 {
    low = (hash0[k] >> 24) | ((hash1[k] >> 16) & 0xff00)
    tops.store_le32(4 * k, low | ((hash2[k] >> 8) & 0xff_0000) | (hash3[k] & 0xff00_0000))
  }

  masks.bitmask_x64(k => tops[k] == 0)
}

// Returns the hashes of two runs of bytes together, given each one's and the size of the second.
inline fn joined(first: Row, second: Row, size: Int) -> Row {
  var row = [u32(0); 16]
  for k in 0..16 {
    // More of the processor's units can add than can shift.
    row[k] = (if size == 1 { first[k] +% first[k] } else { first[k] <<% size }) +% second[k]
  }

  row
}

// Returns, for each lane of `now`, the one that's `distance` lanes earlier.
inline fn lanes_back(before: Row, now: Row, distance: Int) -> Row {
  var row = [u32(0); 16]
  for k in 0..16 {
    row[k] = if k < distance {
      before[(k + 16 - distance) % 16]
    } else {
      now[(k + 16 - distance) % 16]
    }
  }

  row
}

// Returns the gear values of each lane's first, second, third and fourth byte. A gather would take
// longer than all the rest, so each byte of the values is looked up by shuffles, and they're
// zipped.
inline fn gears_of(block: Block) -> (Row, Row, Row, Row) {
  var sorted = [u8(0); block_size]
  for k in 0..block_size { sorted[k] = block[k / 16 * 16 + k % 4 * 4 + k % 16 / 4] }
  (byte0, byte1) = (look_up(gear_bytes[0], sorted), look_up(gear_bytes[1], sorted))
  (byte2, byte3) = (look_up(gear_bytes[2], sorted), look_up(gear_bytes[3], sorted))
  (low0, low1) = (zip_bytes(byte0, byte1, 0), zip_bytes(byte0, byte1, 8))
  (high0, high1) = (zip_bytes(byte2, byte3, 0), zip_bytes(byte2, byte3, 8))
  (
    zip_pairs(low0, high0, 0),
    zip_pairs(low0, high0, 8),
    zip_pairs(low1, high1, 0),
    zip_pairs(low1, high1, 8),
  )
}

// Item n has byte n of every gear value, in four quarters.
const gear_bytes: [[Block; 4]; 4] = split_gear()

fn split_gear() -> [[Block; 4]; 4] {
  var tables = [[[u8(0); block_size]; 4]; 4]
  for i, value in chunker.gear {
    for n, byte in value.le_bytes() { tables[n][i / block_size][i % block_size] = byte }
  }

  tables
}

inline fn look_up(quarters: [Block; 4], keys: Block) -> Block {
  (first, second, third, fourth) = (quarters[0], quarters[1], quarters[2], quarters[3])
  var found = [u8(0); block_size]
  for k in 0..block_size { found[k] = first[keys[k] & 63] }
  for k in 0..block_size {
    found[k] = if keys[k] >= 64 { second[keys[k] & 63] } else { found[k] }
  }

  for k in 0..block_size {
    found[k] = if keys[k] >= 128 { third[keys[k] & 63] } else { found[k] }
  }

  for k in 0..block_size {
    found[k] = if keys[k] >= 192 { fourth[keys[k] & 63] } else { found[k] }
  }

  found
}

// Alternates bytes of `a` and `b`, taking eight from offset `from` of every sixteen.
inline fn zip_bytes(a: Block, b: Block, from: Int) -> Block {
  var zipped = [u8(0); block_size]
  for k in 0..block_size {
    zipped[k] = if k % 2 == 0 {
      a[k / 16 * 16 + from + k % 16 / 2]
    } else {
      b[k / 16 * 16 + from + k % 16 / 2]
    }
  }

  zipped
}

// Does the same with pairs of bytes, and reads each two pairs as a number.
inline fn zip_pairs(a: Block, b: Block, from: Int) -> Row {
  var zipped = [u8(0); block_size], row = [u32(0); 16]
  for k in 0..block_size {
    source = k / 16 * 16 + from + k % 16 / 4 * 2 + k % 2
    zipped[k] = if k % 4 < 2 { a[source] } else { b[source] }
  }

  for k in 0..16 { row[k] = zipped.load_le32(4 * k) }
  row
}
