// Confirms repeats by comparing bytes. This is the only place where a byte becomes "repeated".
import ./chunker { Chunk }

// The bytes of an earlier stretch, and the number of the file that it's in.
pub data Earlier { file: Size, bytes: [u8] }

// How many of the new bytes an earlier file was seen to hold.
pub data Share { file: Size, bytes: Size }

// A chunk that several files hold is in each of their shares, but in `repeated` only once.
pub data Confirmed { repeated: Size, shares: List<Share> }

// Compares a new stretch, which was cut into `chunks`, with itself and with earlier ones.
pub fn confirm(bytes: [u8], chunks: [Chunk], earlier: [Earlier]) -> Confirmed {
  require every chunk in chunks { chunk.start + chunk.size <= bytes.size }

  // Whatever the fingerprints say, only chunks that have an earlier copy are counted, once each.
  claim result.repeated <= size_where(chunks, i => has_earlier_copy(bytes, chunks, i, earlier))

  // A file's share is no more than the chunks that it holds.
  claim every share in result.shares {
    share.bytes
      <= size_where(chunks, i => file_holds(earlier, share.file, bytes_of(bytes, chunks, i)))
  }

  lookup = ChunkLookup.new(bytes, chunks)
  var is_repeated = List.filled_by(chunks.size, i => lookup.first_copies[i] < i)
  var shares = List<Share>()
  for file in Set.of(earlier.map(stretch => stretch.file)) {
    invariant every i in 0..chunks.size {
      if is_repeated[i] { has_earlier_copy(bytes, chunks, i, earlier) }
    }

    is_shared = lookup.found_in_file(earlier, file)
    shares.push(Share { file, bytes: marked_size(chunks, is_shared) })
    is_repeated = List.filled_by(chunks.size, i => is_repeated[i] or is_shared[i])
  }

  Confirmed { repeated: marked_size(chunks, is_repeated), shares }
}

// The bytes of the chunk at position i.
spec fn bytes_of(bytes: [u8], chunks: [Chunk], i: Int) -> [u8] {
  chunk = chunks.get(i) else return []
  if chunk.start + chunk.size > bytes.size { return [] }
  bytes[chunk.start..chunk.start + chunk.size]
}

spec fn occurs_in(bytes: [u8], content: [u8]) -> Bool {
  any at in 0..=bytes.size - content.size { bytes[at..at + content.size] == content }
}

spec fn file_holds(earlier: [Earlier], file: Int, content: [u8]) -> Bool {
  any stretch in earlier { stretch.file == file and occurs_in(stretch.bytes, content) }
}

spec fn has_earlier_copy(bytes: [u8], chunks: [Chunk], i: Int, earlier: [Earlier]) -> Bool {
  content = bytes_of(bytes, chunks, i)
  (any before in 0..i { bytes_of(bytes, chunks, before) == content })
    or (any stretch in earlier { occurs_in(stretch.bytes, content) })
}

// The total size of the chunks whose positions pass the test.
spec fn size_where(chunks: [Chunk], is_counted: fn(Int) -> Bool) -> Int {
  range_list(0, chunks.size).sum(i => if is_counted(i) { chunks[i].size } else { 0 })
}

fn marked_size(chunks: [Chunk], is_marked: [Bool]) -> Size {
  require is_marked.size == chunks.size
  claim result == size_where(chunks, i => is_marked.get(i) == true)

  var total: Size = 0
  for i, chunk in chunks {
    if is_marked[i] { total += chunk.size }
  }

  total
}

// A hash table of the different chunks in the new stretch.
type ChunkLookup {
  bytes: [u8],
  chunks: [Chunk],
  slots: List<u32?>,         // positions in `chunks`, with linear probing
  first_copies: List<Size>,  // for each chunk, the first with the same bytes, which may be itself
}
  claim @first_copies.size <= @chunks.size
  claim every i, first in @first_copies {
    first <= i and bytes_of(@bytes, @chunks, first) == bytes_of(@bytes, @chunks, i)
  }

fn ChunkLookup.new(bytes: [u8], chunks: [Chunk]) -> ChunkLookup {
  claim result.bytes == bytes
    and result.chunks == chunks
    and result.first_copies.size == chunks.size

  slot_count = 4 << u64(chunks.size).bit_width()
  var lookup = ChunkLookup { bytes, chunks, slots: List.filled(slot_count, none), first_copies: [] }
  for i, chunk in chunks {
    invariant every slot in lookup.slots {
      if slot is some(position) { position < i }
    }

    slot = lookup.slot_for(chunk.fingerprint, lookup.content(i))
    first = lookup.slots[slot] else u32(i)
    lookup.slots[slot] = first
    lookup.first_copies.push(first)
  }

  lookup
}

fn ChunkLookup.content(self, position: Size) -> [u8] {
  @bytes[@chunks[position].start..@chunks[position].end()]
}

// Returns the slot of the chunk with these very bytes, or else the empty slot where it would go.
fn ChunkLookup.slot_for(self, fingerprint: u64, content: [u8]) -> Size {
  claim result < @slots.size
  claim if @slots[result] is some(position) {
    position < @chunks.size and bytes_of(@bytes, @chunks, position) == content
  }

  mask = @slots.size - 1
  var slot = Int(u32.wrap(fingerprint)) & mask
  loop {
    position = @slots[slot] else return slot
    if @chunks[position].fingerprint == fingerprint and @content(position) == content {
      return slot
    }

    slot = (slot + 1) & mask
  }
}

// Returns, for each new chunk, whether it's in one of this file's stretches.
fn ChunkLookup.found_in_file(self, earlier: [Earlier], file: Size) -> List<Bool> {
  claim result.size == @first_copies.size
  claim every i, is_found in result {
    if is_found { file_holds(earlier, file, bytes_of(@bytes, @chunks, i)) }
  }

  var is_found = List.filled(@chunks.size, false)
  for stretch in earlier {
    invariant every i in 0..is_found.size {
      if is_found[i] { file_holds(earlier, file, bytes_of(@bytes, @chunks, i)) }
    }

    if stretch.file == file { @mark_found(stretch.bytes, edit is_found) }
  }

  @first_copies.map(first => is_found[first])
}

// Marks the first copy of each new chunk that's also a chunk of `earlier`.
fn ChunkLookup.mark_found(self, earlier: [u8], edit is_found: [Bool]) {
  require is_found.size == @chunks.size
  claim every i in 0..is_found.size {
    if is_found[i] {
      (old is_found)[i] or occurs_in(earlier, bytes_of(@bytes, @chunks, i))
    }
  }

  var at: Size = 0
  while at < earlier.size {
    chunk = chunker.chunk_at(earlier, at)
    slot = @slot_for(chunk.fingerprint, earlier[at..chunk.end()])
    at = chunk.end()
    position = @slots[slot] else continue
    is_found[position] = true

    // A match usually goes on, and the same bytes would be cut in the same places, so the chunks
    // that follow are compared without cutting or hashing. That isn't so of the last chunk, which
    // ends only because the stretch does.
    for next in position + 1..@chunks.size - 1 {
      if not earlier[at..].starts_with(@content(next)) { break }
      is_found[@first_copies[next]] = true
      at += @chunks[next].size
    }
  }
}
