// Holds some stretches in memory, with each different chunk stored once and given a number.
//
// A chunk only gets an existing number after its bytes have been compared with that chunk's. So
// stretches can then be compared by their numbers, and each one's bytes are only gone through once.
import ./chunker { ChunkKey, Cuts, Cutter, min_chunk_size }
import ./probing { is_passed, is_power_of_two, mask_wraps }
import ./repeats { Piece, is_cut_of, joined }
import ./stretches { StretchId }

pub type ChunkNumber = u32

// Where a chunk's bytes are, and where it's first listed in `numbers`. A chunk is closed if it has
// been seen to end where its content proposed, and not just with its stretch. Then that cut is
// proposed wherever it is. One that has been the last of a stretch can end another.
type Chunk {
  start: u32,
  first_use: u32,
  key: ChunkKey,
  size: u16,
  is_closed: Bool = false,
  was_last: Bool = false,
}

// Where a stretch's chunks are listed in `numbers`.
type Span { start: Size, end: Size }

pub type Pool {
  cutter: Cutter,
  capacity: Size,
  bytes: List<u8> = [],
  chunks: List<Chunk> = [],
  slots: List<u32> = List.filled(1024, 0),  // chunk numbers plus one, with linear probing
  numbers: List<ChunkNumber> = [],
  spans: Map<StretchId, Span> = Map(),
  places: ProofOnly<List<Size>> = proof_only([]),  // where each chunk is in `slots`
}
  claim every chunk in @chunks { chunk.start + chunk.size <= @bytes.size }
  claim every chunk in @chunks { not chunk.is_closed or chunk.size >= min_chunk_size }
  claim every number in @numbers { number < @chunks.size }
  claim every _, span in @spans { span.start <= span.end <= @numbers.size }
  claim is_power_of_two(@slots.size) and can_find(@chunks, @slots, @places)
  claim every number, chunk in @chunks { chunk.key == chunker.key_of(@piece(number)) }
  // No two numbers stand for the same bytes.
  claim every a in 0..@chunks.size {
    every b in 0..a { @piece(a) != @piece(b) }
  }

// Each chunk has a slot, and a search for its key meets no empty one before that.
spec fn can_find(chunks: [Chunk], slots: [u32], places: [Size]) -> Bool {
  places.size == chunks.size and every number, place in places {
    place < slots.size and slots[place] == number + 1 and every other in 0..slots.size {
      if is_passed(other, Int(chunks[number].key) & (slots.size - 1), place) { slots[other] != 0 }
    }
  }
}

// A stretch as the bytes of each of its chunks. Claims use these, and not chunks' numbers.
pub spec fn Pool.pieces_of(self, stretch: StretchId) -> List<Piece> {
  @chunks_of(stretch).map(number => @piece(number))
}

pub spec fn Pool.piece(self, number: Int) -> Piece {
  chunk = @chunks.get(number) else return []
  if chunk.start + chunk.size > @bytes.size { return [] }
  @bytes[chunk.start..chunk.start + chunk.size]
}

// So looking for a chunk's number is the same as looking for its bytes.
pub proof fn Pool.numbers_stand_for_pieces(self, numbers: [ChunkNumber], number: ChunkNumber) {
  require number < @chunk_count(), every other in numbers { other < @chunk_count() }
  claim numbers.has(number) == numbers.map(other => @piece(other)).has(@piece(number))
}

pub spec fn Pool.keeps_stretches_of(self, other: Pool) -> Bool {
  every stretch: StretchId {
    if other.has(stretch) {
      @has(stretch) and @pieces_of(stretch) == other.pieces_of(stretch)
    }
  }
}

// It still has the other's chunks, under the same numbers.
spec fn Pool.keeps_chunks_of(self, other: Pool) -> Bool {
  @chunks.size >= other.chunks.size
    and every number in 0..other.chunks.size { @piece(number) == other.piece(number) }
}

// It still takes stretches once it's full. Room is set aside for a few of those too, since it takes
// no memory until it's used, whereas moving the bytes to a larger list would.
pub fn Pool.new(cutter: Cutter, capacity: Size) -> Pool {
  claim every stretch: StretchId { not result.has(stretch) }

  var pool = Pool { cutter, capacity }
  pool.bytes.reserve(capacity + 10 * stretches.max_size)
  pool
}

// Forgets every stretch, and keeps the memory for the next.
pub fn Pool.clear(edit self) {
  claim every stretch: StretchId { not @has(stretch) }

  @bytes.clear()
  @chunks.clear()
  @slots.fill(0)
  @numbers.clear()
  @spans.clear()
  @places = proof_only([])
}

// Returns about how much memory is in use.
fn Pool.size(self) -> Size {
  @bytes.size + 32 * @chunks.size + 4 * @numbers.size + 48 * @spans.size
}

pub fn Pool.is_full(self) -> Bool { @size() > @capacity }

pub fn Pool.chunk_count(self) -> Size { @chunks.size }

pub fn Pool.has(self, stretch: StretchId) -> Bool { @spans.has(stretch) }

// Returns the stretch's chunks in order, or none of them if it isn't in the pool.
pub fn Pool.chunks_of(self, stretch: StretchId) -> [ChunkNumber] {
  span = @spans.get(stretch) else Span { start: 0, end: 0 }
  @numbers[span.start..span.end]
}

pub fn Pool.size_of(self, number: ChunkNumber) -> Size { @chunks[number].size }

pub fn Pool.key_of(self, number: ChunkNumber) -> ChunkKey { @chunks[number].key }

pub fn Pool.content(self, number: ChunkNumber) -> [u8] {
  chunk = @chunks[number]
  @bytes[chunk.start..Int(chunk.start) + chunk.size]
}

// After an edit, a match usually goes on within this many chunks.
const look_ahead = 4

// The most chunks that are cut before looking for a match again.
const max_cut = 32

// Adds a stretch, which is cut just as the chunker cuts it. That's much quicker where it goes on as
// a stretch in the pool does, since those chunks need no cutting or hashing. `like` is tried first.
pub fn Pool.add(edit self, stretch: StretchId, bytes: [u8], like: StretchId?) {
  // Every byte is in exactly one chunk, whose number stands for those very bytes.
  claim @has(stretch) and is_cut_of(@pieces_of(stretch), bytes)

  // The other stretches stay as they were.
  claim @keeps_chunks_of(old self)
  claim every other: StretchId {
    if other != stretch {
      @has(other) == (old self).has(other)
        and @chunks_of(other) == (old self).chunks_of(other)
        and @pieces_of(other) == (old self).pieces_of(other)
    }
  }

  start = @numbers.size
  var guide = like.map(other => @spans.get(other)?.start else start) else start
  var cuts = Cuts.new(@cutter, bytes, ahead: 1, most_ahead: max_cut), at: Size = 0
  spec var pieces: List<Piece> = []
  while at < bytes.size {
    invariant @extends(old self, pieces)
    invariant at <= bytes.size and joined(pieces) == bytes[..at]
    invariant every i, piece in pieces {
      piece.size >= min_chunk_size or (i + 1 == pieces.size and at == bytes.size)
    }

    // The cuts that were proposed together are used up before a match is looked for again.
    if not cuts.has_proposal_at(at) and @find_match(bytes[at..], guide) is some(position) {
      number = @numbers[position]
      @numbers.push(number)
      spec pieces = pieces + [@piece(number)]
      at += @size_of(number)
      guide = position + 1
      continue
    }

    (size, fingerprint) = cuts.chunk_at(at)
    content = bytes[at..at + size]
    at += size
    number = @number_for(content, chunker.key_in(fingerprint))
    edit chunk = @chunks[number]
    if at < bytes.size and cuts.was_proposed(at) { chunk.is_closed = true }
    if at == bytes.size { chunk.was_last = true }
    if chunk.first_use < @numbers.size { guide = chunk.first_use + 1 }
    @numbers.push(number)
    spec pieces = pieces + [content]
  }

  @spans[stretch] = Span { start, end: @numbers.size }
  prove @pieces_of(stretch) == pieces
}

// It's as `before` was, with the numbers of these pieces listed after the rest.
spec fn Pool.extends(self, before: Pool, pieces: [Piece]) -> Bool {
  @keeps_chunks_of(before)
    and identical(@spans, before.spans)
    and @numbers.size == before.numbers.size + pieces.size
    and @numbers[..before.numbers.size] == before.numbers
    and every i, piece in pieces { @piece(@numbers[before.numbers.size + i]) == piece }
}

// Returns a position in `numbers`, at `guide` or soon after, of the chunk that begins these bytes.
inline fn Pool.find_match(self, bytes: [u8], guide: Size) -> Size? {
  claim if result is some(position) {
    position < @numbers.size
      and appears_at(bytes, @piece(@numbers[position]), 0)
      and @piece(@numbers[position]).size >= min(min_chunk_size, bytes.size)
  }

  for position in guide..min(guide + look_ahead, @numbers.size) {
    number = @numbers[position]
    Chunk { size, key, is_closed, was_last, .. } = @chunks[number]
    is_last = was_last and size == bytes.size
    if not (is_closed or is_last) or not bytes.starts_with(@content(number)) { continue }

    // The same bytes get the same proposal, so they needn't be cut or hashed again.
    if is_last or chunker.would_stand(bytes, size, key) { return position }
  }

  none
}

// Returns the number of the chunk with these very bytes, and adds it if it's new.
fn Pool.number_for(edit self, content: [u8], key: ChunkKey) -> ChunkNumber {
  proved require key == chunker.key_of(content)

  // Even if two keys collide, a number only stands for the same bytes.
  claim result < @chunks.size and @piece(result) == content
  claim @keeps_chunks_of(old self)

  if 2 * @chunks.size >= @slots.size { @grow_slots() }
  mask = @slots.size - 1
  var slot = Int(key) & mask
  while @slots[slot] != 0 {
    invariant 0 <= slot <= mask
    invariant every other in 0..@slots.size {
      if is_passed(other, Int(key) & mask, slot) {
        @slots[other] != 0 and @piece(@slots[other] - 1) != content
      }
    }

    proof mask_wraps(slot, @slots.size)
    number = @slots[slot] - 1
    if @chunks[number].key == key and @content(number) == content { return number }
    slot = (slot + 1) & mask
  }

  (start, first_use) = (u32(@bytes.size), u32(@numbers.size))
  @chunks.push(Chunk { start, first_use, key, size: u16(content.size) })
  @bytes.extend(content)
  @slots[slot] = u32(@chunks.size)
  @places = proof_only(@places + [Size(slot)])
  @slots[slot] - 1
}

fn Pool.grow_slots(edit self) {
  proof quadruples(@slots.size)
  @slots = List.filled(4 * @slots.size, 0)
  @places = proof_only([])
  mask = @slots.size - 1
  for number, chunk in @chunks {
    invariant can_find(@chunks[..number], @slots, @places)

    var slot = Int(chunk.key) & mask
    while @slots[slot] != 0 {
      invariant 0 <= slot <= mask
      invariant every other in 0..@slots.size {
        if is_passed(other, Int(chunk.key) & mask, slot) { @slots[other] != 0 }
      }

      proof mask_wraps(slot, @slots.size)
      slot = (slot + 1) & mask
    }

    @slots[slot] = u32(number + 1)
    @places = proof_only(@places + [Size(slot)])
  }
}

proof fn quadruples(size: Size) {
  claim if is_power_of_two(size) and size <= 1 << 54 { is_power_of_two(4 * size) } by bits
}
