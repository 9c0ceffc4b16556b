// Confirms repeats among the stretches in a pool. This is the only place where a byte becomes
// "repeated", and it does so only if the pool has found its chunk to be the same, byte for byte.
import ./candidates { max_compared }
import ./pool { ChunkNumber, Pool }
import ./sketch { Sketch }
import ./stretches { StretchId }

// An earlier stretch, and the number of the file that it's in.
pub data Earlier { file: Size, stretch: StretchId }

// How many of the new bytes an earlier file was seen to hold.
pub data Share { file: Size, bytes: Size }

// A chunk that several files hold is in each of their shares, but in `repeated` only once.
pub data Confirmed { repeated: Size, shares: List<Share> }

// Has a mark for each chunk in the pool, with a bit for each earlier file that holds it.
pub type Comparer { marks: List<u16> = [] }

// This bit says that the new stretch has had the chunk already.
const seen_before: u16 = 1 << max_compared

pub fn Comparer.new() -> Comparer { Comparer {} }

// Compares a new stretch with itself and with earlier ones.
pub simd fn Comparer.confirm(
  edit self,
  pool: Pool,
  stretch: StretchId,
  earlier: [Earlier],
) -> Confirmed {
  require earlier.size <= max_compared

  // Only chunks that have an earlier copy are counted, once each.
  claim result.repeated
    <= size_where(pool, stretch, i => has_earlier_copy(pool, stretch, i, earlier))

  // A file's share is no more than the chunks that it holds.
  claim every share in result.shares {
    share.bytes <= size_where(
      pool,
      stretch,
      i => file_holds(pool, earlier, share.file, pool.chunks_of(stretch)[i]),
    )
  }

  // Only the new stretch's marks are read, so only those have to be cleared.
  @marks.grow_to(pool.chunk_count(), 0)
  edit marks = @marks[..]
  chunks = pool.chunks_of(stretch)
  for i, number in chunks {
    invariant every j in 0..i { marks[chunks[j]] == 0 }

    marks[number] = 0
  }

  var shares = List<Share>()
  shares.reserve(earlier.size)
  for done, other in earlier {
    invariant shares.size <= done
    invariant are_bits_true(pool, earlier, shares, chunks, marks)
    invariant every j in 0..chunks.size {
      if marks[chunks[j]] != 0 { is_in_any(pool, earlier, chunks[j]) }
    }

    position = shares.find_where(share => share.file == other.file) else shares.size
    if position == shares.size { shares.push(Share { file: other.file, bytes: 0 }) }
    bit = u16(1) << position
    for number in pool.chunks_of(other.stretch) {
      invariant are_bits_true(pool, earlier, shares, chunks, marks)
      invariant every j in 0..chunks.size {
        if marks[chunks[j]] != 0 { is_in_any(pool, earlier, chunks[j]) }
      }

      mark = marks[number]
      proof sets_one_bit(mark, position)
      marks[number] = mark | bit
    }
  }

  var repeated = 0, held = [0; max_compared]
  for i, number in chunks {
    invariant every j in 0..chunks.size {
      if marks[chunks[j]] != 0 {
        chunks[..i].has(chunks[j]) or is_in_any(pool, earlier, chunks[j])
      }
    }

    invariant repeated <= range_list(0, i).sum(j => if has_earlier_copy(pool, stretch, j, earlier) {
      pool.size_of(chunks[j])
    } else {
      0
    })

    invariant are_bits_true(pool, earlier, shares, chunks, marks)
    invariant every k in 0..shares.size {
      held[k] <= range_list(0, i).sum(j => if file_holds(pool, earlier, shares[k].file, chunks[j]) {
        pool.size_of(chunks[j])
      } else {
        0
      })
    }

    (mark, size) = (Int(marks[number]), pool.size_of(number))
    marks[number] |= seen_before
    repeated += if mark != 0 { size } else { 0 }
    for k in 0..max_compared {
      held[k] += if mark & (1 << k) != 0 { size } else { 0 }
    }
  }

  for position, edit share in shares { share.bytes = held[position] }
  Confirmed { repeated, shares }
}

proof fn sets_one_bit(mark: u16, position: Size) {
  require position < max_compared
  claim every k in 0..max_compared {
    if Int(mark | (u16(1) << position)) & (1 << k) != 0 {
      k == position or Int(mark) & (1 << k) != 0
    }
  } by bits
}

spec fn file_holds(pool: Pool, earlier: [Earlier], file: Int, number: ChunkNumber) -> Bool {
  any other in earlier {
    other.file == file and pool.chunks_of(other.stretch).has(number)
  }
}

// Bit k of a chunk's mark is only set if the file of share k holds it.
spec fn are_bits_true(
  pool: Pool,
  earlier: [Earlier],
  shares: [Share],
  chunks: [ChunkNumber],
  marks: [u16],
) -> Bool {
  every j in 0..chunks.size {
    every k in 0..max_compared {
      if Int(marks.get(chunks[j]) else 0) & (1 << k) != 0 {
        k < shares.size and file_holds(pool, earlier, shares[k].file, chunks[j])
      }
    }
  }
}

spec fn is_in_any(pool: Pool, earlier: [Earlier], number: ChunkNumber) -> Bool {
  any other in earlier { pool.chunks_of(other.stretch).has(number) }
}

spec fn has_earlier_copy(pool: Pool, stretch: StretchId, i: Int, earlier: [Earlier]) -> Bool {
  chunks = pool.chunks_of(stretch)
  number = chunks.get(i) else return false
  chunks[..i].has(number) or is_in_any(pool, earlier, number)
}

// The total size of the stretch's chunks whose positions pass the test.
spec fn size_where(pool: Pool, stretch: StretchId, is_counted: fn(Int) -> Bool) -> Int {
  chunks = pool.chunks_of(stretch)
  range_list(0, chunks.size).sum(i => if is_counted(i) { pool.size_of(chunks[i]) } else { 0 })
}

// Call this after `confirm`, for another file's stretch that it wasn't given. Returns false only if
// that stretch has no chunk that remains, and holds less than `closest` bytes of the new one.
pub fn Comparer.may_matter(
  self,
  pool: Pool,
  stretch: StretchId,
  other: Sketch,
  closest: Size,
) -> Bool {
  var most_held = 0, may_add = false
  for number in pool.chunks_of(stretch) {
    may_have = other.may_have(pool.key_of(number))
    most_held += Int(may_have) * pool.size_of(number)
    may_add = may_add | (may_have & (@marks[number] == seen_before))
  }

  may_add or most_held >= closest
}
