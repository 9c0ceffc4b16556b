// Confirms repeats among the stretches in a pool. This is the only place where a byte becomes
// "repeated", and it does so only if the pool has found its chunk to be the same, byte for byte.
import ./candidates { max_compared }
import ./chunker { key_of }
import ./pool { ChunkNumber, Pool }
import ./repeats { Piece, Source, held_size, is_in_any, is_in_file, is_repeat, repeated_size }
import ./sketch { Sketch }
import ./stretches { StretchId }

// An earlier stretch, and the number of the file that it's in.
pub data Earlier { file: Size, stretch: StretchId }

// How many of the new bytes an earlier file was seen to hold.
pub data Share { file: Size, bytes: Size }

// A chunk that several files hold is in each of their shares, but in `repeated` only once.
pub data Confirmed { repeated: Size, shares: List<Share> }

// Has a mark for each chunk in the pool, with a bit for each earlier file that holds it.
pub type Comparer { marks: List<u16> = [] }

// This bit says that the new stretch has had the chunk already.
const seen_before: u16 = 1 << max_compared

pub fn Comparer.new() -> Comparer { Comparer {} }

pub spec fn sources_in(pool: Pool, earlier: [Earlier]) -> List<Source> {
  earlier.map(other => Source { file: other.file, pieces: pool.pieces_of(other.stretch) })
}

// It counts just the pieces that have an earlier copy. Each source's file has one share, which is
// just the pieces that it holds.
pub spec fn Confirmed.is_exact(self, pieces: [Piece], sources: [Source]) -> Bool {
  @repeated == repeated_size(pieces, sources)
    and (every share in @shares { share.bytes == held_size(pieces, sources, share.file) })
    and @shares.all_distinct(share => share.file)
    and has_every_file(@shares, sources)
}

spec fn has_every_file(shares: [Share], sources: [Source]) -> Bool {
  every source in sources {
    any share in shares { share.file == source.file }
  }
}

// Compares a new stretch with itself and with earlier ones.
pub simd fn Comparer.confirm(
  edit self,
  pool: Pool,
  stretch: StretchId,
  earlier: [Earlier],
) -> Confirmed {
  require earlier.size <= max_compared

  // Otherwise two copies could each be counted as a repeat of the other.
  proved require every other in earlier { other.stretch < stretch }
  claim result.is_exact(pool.pieces_of(stretch), sources_in(pool, earlier))
  claim @has_marks_for(pool, stretch, earlier)

  spec pieces = pool.pieces_of(stretch)
  spec sources = sources_in(pool, earlier)

  // Only the new stretch's marks are read, so only those have to be cleared.
  @marks.grow_to(pool.chunk_count(), 0)
  edit marks = @marks[..]
  chunks = pool.chunks_of(stretch)
  for i, number in chunks {
    invariant every j in 0..i { marks[chunks[j]] == 0 }

    marks[number] = 0
  }

  var shares = List<Share>()
  shares.reserve(earlier.size)
  for done, other in earlier {
    invariant shares.size <= done and shares.all_distinct(share => share.file)
    invariant has_every_file(shares, sources[..done])
    invariant every j in 0..chunks.size {
      marks[chunks[j]] < seen_before
        and is_mark_true(marks[chunks[j]], pieces[j], shares, sources[..done])
    }

    position = shares.find_where(share => share.file == other.file) else shares.size
    if position == shares.size { shares.push(Share { file: other.file, bytes: 0 }) }
    spec before = marks
    others = pool.chunks_of(other.stretch)
    set_bit(edit marks, others, u16(1) << position)
    prove every j in 0..chunks.size {
      others.has(chunks[j]) == sources[done].pieces.has(pieces[j])
    } by {
      pool.numbers_stand_for_pieces(others, chunks[j])
    }

    prove every j in 0..chunks.size {
      marks[chunks[j]] < seen_before
        and is_mark_true(marks[chunks[j]], pieces[j], shares, sources[..done + 1])
    } by {
      sets_one_bit(before[chunks[j]], position)
    }
  }

  spec before = marks
  var repeated = 0, held = [0; max_compared]
  for i, number in chunks {
    invariant has_bit_set(marks, before, chunks[..i], seen_before)
    invariant repeated
      == range_list(0, i).sum(j => if is_repeat(pieces, j, sources) { pieces[j].size } else { 0 })
    invariant every k in 0..shares.size {
      held[k] == held_size(pieces[..i], sources, shares[k].file)
    }

    (mark, size) = (Int(marks[number]), pool.size_of(number))
    proof sets_one_bit(before[number], max_compared)
    proof sets_once(before[number], seen_before)
    prove chunks[..i].has(number) == pieces[..i].has(pieces[i])

    prove every k in 0..shares.size {
      has_bit(mark, k) == is_in_file(sources, shares[k].file, pieces[i])
    }

    marks[number] |= seen_before
    repeated += if mark != 0 { size } else { 0 }
    for k in 0..max_compared {
      held[k] += if mark & (1 << k) != 0 { size } else { 0 }
    }
  }

  for position, edit share in shares { share.bytes = held[position] }
  Confirmed { repeated, shares }
}

inline fn set_bit(edit marks: [u16], numbers: [ChunkNumber], bit: u16) {
  claim marks.size == old marks.size and has_bit_set(marks, old marks, numbers, bit)

  for number in numbers { marks[number] |= bit }
}

// The marks are as they were before, with the bit set for these numbers.
spec fn has_bit_set(marks: [u16], before: [u16], numbers: [ChunkNumber], bit: u16) -> Bool {
  marks.size == before.size and every number in 0..marks.size {
    marks[number]
      == if numbers.any(other => other == number) { before[number] | bit } else { before[number] }
  }
}

proof fn sets_once(mark: u16, bit: u16) { claim mark | bit | bit == mark | bit by bits }

spec fn has_bit(mark: Int, k: Int) -> Bool { 0 <= k < 16 and mark & (1 << k) != 0 }

// Bit k of a piece's mark is set just if the file of share k holds it.
spec fn is_mark_true(mark: u16, piece: Piece, shares: [Share], sources: [Source]) -> Bool {
  (mark != 0) == is_in_any(sources, piece) and every k in 0..max_compared {
    has_bit(mark, k) == (k < shares.size and is_in_file(sources, shares[k].file, piece))
  }
}

proof fn sets_one_bit(mark: u16, position: Size) {
  require position <= max_compared
  claim every k in 0..max_compared {
    has_bit(mark | (u16(1) << position), k) == (k == position or has_bit(mark, k))
  } by bits
}

// The marks show which of the stretch's pieces are in these earlier ones.
pub spec fn Comparer.has_marks_for(
  self,
  pool: Pool,
  stretch: StretchId,
  earlier: [Earlier],
) -> Bool {
  every number in pool.chunks_of(stretch) {
    number < @marks.size
      and (@marks[number] != seen_before)
        == is_in_any(sources_in(pool, earlier), pool.piece(number))
  }
}

// Call this after `confirm`, with its result, for the sketch of a stretch that it wasn't given.
pub fn Comparer.may_matter(
  self,
  pool: Pool,
  stretch: StretchId,
  earlier: ProofOnly<List<Earlier>>,
  confirmed: Confirmed,
  other: Sketch,
) -> Bool {
  spec pieces = pool.pieces_of(stretch)
  spec sources = sources_in(pool, earlier)
  proved require @has_marks_for(pool, stretch, earlier) and confirmed.is_exact(pieces, sources)
  claim result or rules_out(other, pieces, sources)

  var most_held = 0, may_add = false
  for i, number in pool.chunks_of(stretch) {
    invariant most_held == most_held_by(other, pieces[..i])
    invariant may_add or adds_nothing(other, pieces[..i], sources)

    may_have = other.may_have(pool.key_of(number))
    most_held += Int(may_have) * pool.size_of(number)
    may_add = may_add | (may_have & (@marks[number] == seen_before))
  }

  closest = confirmed.shares.max_by(share => share.bytes)
  may_add or most_held >= (closest?.bytes else 0)
}

// Every piece that the sketch may have is in a source already, and some file holds more than those.
pub spec fn rules_out(sketch: Sketch, pieces: [Piece], sources: [Source]) -> Bool {
  adds_nothing(sketch, pieces, sources) and any file: Size {
    most_held_by(sketch, pieces) < held_size(pieces, sources, file)
  }
}

spec fn adds_nothing(sketch: Sketch, pieces: [Piece], sources: [Source]) -> Bool {
  every piece in pieces {
    if sketch.may_have(key_of(piece)) { is_in_any(sources, piece) }
  }
}

spec fn most_held_by(sketch: Sketch, pieces: [Piece]) -> Int {
  pieces.sum(piece => if sketch.may_have(key_of(piece)) { piece.size } else { 0 })
}

// Comparing with a stretch that's ruled out would find no more repeated bytes, and no closer file.
pub proof fn ruled_out_changes_nothing(
  sketch: Sketch,
  skipped: Source,
  pieces: [Piece],
  sources: [Source],
) {
  require every piece in skipped.pieces { sketch.may_have(key_of(piece)) }
  require rules_out(sketch, pieces, sources)
  claim repeated_size(pieces, sources + [skipped]) == repeated_size(pieces, sources)
  claim any file: Size {
    held_size(pieces, [skipped], skipped.file) < held_size(pieces, sources, file)
  }

  prove every i in 0..pieces.size {
    is_repeat(pieces, i, sources + [skipped]) == is_repeat(pieces, i, sources)
  }

  prove held_size(pieces, [skipped], skipped.file) <= most_held_by(sketch, pieces)
}

pub proof fn stays_ruled_out(sketch: Sketch, pieces: [Piece], sources: [Source], more: [Source]) {
  require sources.is_prefix_of(more)
  claim if rules_out(sketch, pieces, sources) { rules_out(sketch, pieces, more) }
}
