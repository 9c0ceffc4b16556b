// Confirms repeats by comparing bytes. This is the only place where a byte becomes "repeated".
import ./chunker { Chunk }

// The bytes of an earlier stretch, and the number of the file that it's in.
pub data Earlier { file: Size, bytes: [u8] }

// How many of the new bytes an earlier file was seen to hold.
pub data Share { file: Size, bytes: Size }

// A chunk that several files hold is in each of their shares, but in `repeated` only once.
pub data Confirmed { repeated: Size, shares: List<Share> }

// Compares a new stretch, which was cut into `chunks`, with itself and with earlier ones.
pub fn confirm(bytes: [u8], chunks: [Chunk], earlier: [Earlier]) -> Confirmed {
  lookup = ChunkLookup.new(bytes, chunks)
  var is_repeated = List.filled_by(chunks.size, i => lookup.first_copies[i] < i)
  var shares = List<Share>()
  for file in Set.of(earlier.map(stretch => stretch.file)) {
    var is_found = List.filled(chunks.size, false)
    for stretch in earlier {
      if stretch.file == file { lookup.mark_found(stretch.bytes, edit is_found) }
    }

    is_shared = lookup.first_copies.map(first => is_found[first])
    shares.push(Share { file, bytes: marked_size(chunks, is_shared) })
    for i in 0..chunks.size {
      if is_shared[i] { is_repeated[i] = true }
    }
  }

  Confirmed { repeated: marked_size(chunks, is_repeated), shares }
}

fn marked_size(chunks: [Chunk], is_marked: [Bool]) -> Size {
  var total: Size = 0
  for i, chunk in chunks {
    if is_marked[i] { total += chunk.size }
  }

  total
}

// A hash table of the different chunks in the new stretch.
type ChunkLookup {
  bytes: [u8],
  chunks: [Chunk],
  slots: List<u32?>,         // positions in `chunks`, with linear probing
  first_copies: List<Size>,  // for each chunk, the first with the same bytes, which may be itself
}

fn ChunkLookup.new(bytes: [u8], chunks: [Chunk]) -> ChunkLookup {
  slot_count = 4 << u64(chunks.size).bit_width()
  var lookup = ChunkLookup { bytes, chunks, slots: List.filled(slot_count, none), first_copies: [] }
  for i, chunk in chunks {
    slot = lookup.slot_for(chunk.fingerprint, lookup.content(i))
    first = lookup.slots[slot] else u32(i)
    lookup.slots[slot] = first
    lookup.first_copies.push(first)
  }

  lookup
}

fn ChunkLookup.content(self, position: Size) -> [u8] {
  @bytes[@chunks[position].start..@chunks[position].end()]
}

// Returns the slot of the chunk with these very bytes, or else the empty slot where it would go.
fn ChunkLookup.slot_for(self, fingerprint: u64, content: [u8]) -> Size {
  mask = @slots.size - 1
  var slot = Int(u32.wrap(fingerprint)) & mask
  loop {
    position = @slots[slot] else return slot
    if @chunks[position].fingerprint == fingerprint and @content(position) == content {
      return slot
    }

    slot = (slot + 1) & mask
  }
}

// Marks the first copy of each new chunk that's also a chunk of `earlier`.
fn ChunkLookup.mark_found(self, earlier: [u8], edit is_found: [Bool]) {
  var at: Size = 0
  while at < earlier.size {
    chunk = chunker.chunk_at(earlier, at)
    slot = @slot_for(chunk.fingerprint, earlier[at..chunk.end()])
    at = chunk.end()
    position = @slots[slot] else continue
    is_found[position] = true

    // A match usually goes on, and the same bytes would be cut in the same places, so the chunks
    // that follow are compared without cutting or hashing. That isn't so of the last chunk, which
    // ends only because the stretch does.
    for next in position + 1..@chunks.size - 1 {
      if not earlier[at..].starts_with(@content(next)) { break }
      is_found[@first_copies[next]] = true
      at += @chunks[next].size
    }
  }
}
