// Confirms repeats among the stretches in a pool. This is the only place where a byte becomes
// "repeated", and it does so only if the pool has found its chunk to be the same, byte for byte.
import ./candidates { max_compared }
import ./pool { Pool }
import ./sketch { Sketch }
import ./stretches { StretchId }

// An earlier stretch, and the number of the file that it's in.
pub data Earlier { file: Size, stretch: StretchId }

// How many of the new bytes an earlier file was seen to hold.
pub data Share { file: Size, bytes: Size }

// A chunk that several files hold is in each of their shares, but in `repeated` only once.
pub data Confirmed { repeated: Size, shares: List<Share> }

// Has a mark for each chunk in the pool, with a bit for each earlier file that holds it.
pub type Comparer { marks: List<u16> = [] }

// This bit says that the new stretch has had the chunk already.
const seen_before: u16 = 1 << max_compared

pub fn Comparer.new() -> Comparer { Comparer {} }

// Compares a new stretch with itself and with earlier ones.
pub simd fn Comparer.confirm(
  edit self,
  pool: Pool,
  stretch: StretchId,
  earlier: [Earlier],
) -> Confirmed {
  require earlier.size <= max_compared

  // Only the new stretch's marks are read, so only those have to be cleared.
  @marks.grow_to(pool.chunk_count(), 0)
  edit marks = @marks[..]
  chunks = pool.chunks_of(stretch)
  for number in chunks { marks[number] = 0 }

  var shares = List<Share>()
  shares.reserve(earlier.size)
  for other in earlier {
    position = shares.find_where(share => share.file == other.file) else shares.size
    if position == shares.size { shares.push(Share { file: other.file, bytes: 0 }) }
    bit = u16(1) << position
    for number in pool.chunks_of(other.stretch) { marks[number] |= bit }
  }

  var repeated = 0, held = [0; max_compared]
  for number in chunks {
    (mark, size) = (Int(marks[number]), pool.size_of(number))
    marks[number] |= seen_before
    repeated += if mark != 0 { size } else { 0 }
    for k in 0..max_compared {
      held[k] += if mark & (1 << k) != 0 { size } else { 0 }
    }
  }

  for position, edit share in shares { share.bytes = held[position] }
  Confirmed { repeated, shares }
}

// Call this after `confirm`, for another file's stretch that it wasn't given. Returns false only if
// that stretch has no chunk that remains, and holds less than `closest` bytes of the new one.
pub fn Comparer.may_matter(
  self,
  pool: Pool,
  stretch: StretchId,
  other: Sketch,
  closest: Size,
) -> Bool {
  var most_held = 0, may_add = false
  for number in pool.chunks_of(stretch) {
    may_have = other.may_have(pool.key_of(number))
    most_held += Int(may_have) * pool.size_of(number)
    may_add = may_add | (may_have & (@marks[number] == seen_before))
  }

  may_add or most_held >= closest
}
