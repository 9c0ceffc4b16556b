// Chooses chunk boundaries by content, so that an edit moves only the boundaries near it.
//
// A cut is proposed where a rolling "gear" hash of the chunk's last 32 bytes is small. The hash
// never looks outside the chunk, so the same bytes get the same proposal wherever they appear. It
// nearly always stands, but recut may move it.
import splitmix
import xxh
import ./recut
import ./wide_cut

pub const min_chunk_size = 128
pub const max_chunk_size = 4096

// Each byte shifts the hash left by one bit, so a u32 has forgotten a byte 32 bytes later.
pub const window_size = 32

// One position in 256 has a hash below this, so chunks average about 384 bytes.
const cut_below: u32 = 1 << 24

pub const gear: [u32; 256] = gear_table()

fn gear_table() -> [u32; 256] {
  var values = [u32(0); 256], state: u64 = 0
  for edit value in values { value = u32.wrap(splitmix.next(edit state)) }
  values
}

// Returns the size of the chunk that begins these bytes.
pub fn first_chunk_size(bytes: [u8]) -> Size {
  claim min(bytes.size, min_chunk_size) <= result <= min(bytes.size, max_chunk_size)

  settle(bytes, proposed_size(bytes)).0
}

// Returns the size and the fingerprint of the chunk that begins these bytes, given its proposal.
inline fn settle(bytes: [u8], proposed: Size) -> (Size, u64) {
  require min(bytes.size, min_chunk_size) <= proposed <= min(bytes.size, max_chunk_size)
  claim min(bytes.size, min_chunk_size) <= result.0 <= min(bytes.size, max_chunk_size)
  claim u32.wrap(result.1) == key_of(bytes[..result.0])

  fingerprint = fingerprint_of(bytes[..proposed])
  size = recut.size_for(bytes, proposed, key_in(fingerprint))
  (size, if size == proposed { fingerprint } else { fingerprint_of(bytes[..size]) })
}

// Says whether a proposal for the chunk that begins these bytes would stand, given that chunk's
// key. That depends on the bytes after it too, so a chunk that stood in one place may not in
// another.
pub inline fn would_stand(bytes: [u8], proposed: Size, key: ChunkKey) -> Bool {
  recut.size_for(bytes, proposed, key) == proposed
}

pub fn proposed_size(bytes: [u8]) -> Size {
  claim min(bytes.size, min_chunk_size) <= result <= min(bytes.size, max_chunk_size)

  if bytes.size <= min_chunk_size { return bytes.size }
  next_cut(bytes[..min(bytes.size, max_chunk_size)], min_chunk_size)
}

// Returns the end of the first window with a small hash that ends at `from` or later, or else the
// end of the bytes.
pub fn next_cut(bytes: [u8], from: Size) -> Size {
  require window_size <= from <= bytes.size
  claim from <= result <= bytes.size

  var hash: u32 = 0
  for byte in bytes[from - window_size..from] { hash = roll(hash, byte) }
  for size in from..bytes.size {
    if hash < cut_below { return size }
    hash = roll(hash, bytes[size])
  }

  bytes.size
}

fn roll(hash: u32, byte: u8) -> u32 { (hash <<% 1) +% gear[byte] }

pub inline fn fingerprint_of(chunk: [u8]) -> u64 { xxh.xxh64(chunk) }

// A chunk's key is the low half of its fingerprint, which is all that pools and sketches keep.
pub type ChunkKey = u32

pub inline fn key_in(fingerprint: u64) -> ChunkKey { u32.wrap(fingerprint) }

pub spec fn key_of(chunk: [u8]) -> ChunkKey {
  opaque
  if chunk.size > 1 << 48 { 0 } else { u32.wrap(fingerprint_of(chunk)) }
}

// Returns the most chunks that there can be in this many bytes.
pub fn most_chunks_in(size: Size) -> Size { size.ceil_div(min_chunk_size) }

// Both propose the same cuts. The wide one takes a third of the time on a processor that can
// shuffle 64 bytes at once, and three times as long or more on the others.
pub type Cutter = plain | wide

// Times both, which takes about a tenth of a millisecond.
pub fn Cutter.fastest() -> Cutter {
  bytes = List.filled(8 * max_chunk_size, u8(0))
  var sizes = List.filled(most_chunks_in(bytes.size), u16(0)), times = List<(Duration, Cutter)>()
  for _ in 0..4 {
    for cutter in [Cutter.wide, Cutter.plain] {
      start = Clock.monotonic()
      count = cutter.propose(bytes, edit sizes)
      if count > 0 { times.push((Clock.monotonic() - start, cutter)) }
    }
  }

  times.min_by(trial => trial.0)?.1 else panic("there are bytes to cut")
}

// Cuts some bytes into chunks, one at a time. It's quicker to propose many cuts at once, so it
// keeps the proposals that it hasn't come to.
pub type Cuts {
  cutter: Cutter,
  pub readonly bytes: [u8],
  proposals: [u16; max_proposals] = [0; max_proposals],
  made: Size = 0,
  used: Size = 0,
  next_at: Size = 0,  // where the chunk of the next proposal begins
  ahead: Size,        // how many to ask for when these run out, which doubles each time
  most_ahead: Size,
}

const max_proposals = 256

pub inline fn Cuts.new(cutter: Cutter, bytes: [u8], ahead: Size, most_ahead: Size) -> Cuts {
  require 0 < ahead <= most_ahead <= max_proposals

  Cuts { cutter, bytes, ahead, most_ahead }
}

// Returns the size and the fingerprint of the chunk that begins at this offset.
pub inline fn Cuts.chunk_at(edit self, at: Size) -> (Size, u64) {
  require at < @bytes.size
  claim min(@bytes.size - at, min_chunk_size) <= result.0 <= min(@bytes.size - at, max_chunk_size)
  claim key_in(result.1) == key_of(@bytes[at..at + result.0])

  if not @has_proposal_at(at) {
    // If a cut was moved or the caller skipped ahead, the proposals after it were wasted. That may
    // soon happen again, so only one is asked for.
    if not @was_proposed(at) { @ahead = 1 }
    @made = @cutter.propose(@bytes[at..], edit @proposals[..@ahead])
    @used = 0
    @ahead = min(2 * @ahead, @most_ahead)
  }

  proposed = @proposals[@used]
  @used += 1
  @next_at = at + proposed
  settle(@bytes[at..], proposed)
}

// Says whether this is where the latest chunk was proposed to end.
pub fn Cuts.was_proposed(self, end: Size) -> Bool { end == @next_at }

// Says whether a cut has already been proposed for the chunk that begins here.
pub fn Cuts.has_proposal_at(self, at: Size) -> Bool { @was_proposed(at) and @used < @made }

// Cuts chunks from the start of `bytes` until they run out or `sizes` is full, and returns how
// many. Adds their fingerprints to the list.
pub fn Cutter.cut_sizes(
  self,
  bytes: [u8],
  edit sizes: [u16],
  edit fingerprints: List<u64>,
) -> Size {
  claim is_cut_whole(bytes.size, sizes, result)

  var cuts = Cuts.new(self, bytes, ahead: max_proposals, most_ahead: max_proposals)
  var count: Size = 0, at: Size = 0
  while at < bytes.size and count < sizes.size {
    invariant is_cut_up_to(at, bytes.size, sizes, count)

    (size, fingerprint) = cuts.chunk_at(at)
    fingerprints.push(fingerprint)
    sizes[count] = u16(size)
    at += size
    count += 1
  }

  count
}

// The first `count` sizes add up to `at`, and only one that ends with the bytes is short.
spec fn is_cut_up_to(at: Int, byte_count: Int, sizes: [u16], count: Int) -> Bool {
  0 <= count <= sizes.size
    and sizes[..count].sum() == at <= byte_count
    and (at == byte_count or at >= count * min_chunk_size)
    and every i in 0..count {
      sizes[i] >= min_chunk_size or (sizes[i] > 0 and i + 1 == count and at == byte_count)
    }
}

// Proposes the sizes of chunks from the start of `bytes`, as if each proposal stood, until they run
// out or `sizes` is full. Returns how many.
fn Cutter.propose(self, bytes: [u8], edit sizes: [u16]) -> Size {
  claim is_cut_whole(bytes.size, sizes, result)

  match self {
    :plain => propose_plainly(bytes, edit sizes)
    :wide => wide_cut.propose(bytes, edit sizes)
  }
}

fn propose_plainly(bytes: [u8], edit sizes: [u16]) -> Size {
  claim is_cut_whole(bytes.size, sizes, result)

  var count: Size = 0, at: Size = 0
  while at < bytes.size and count < sizes.size {
    size = proposed_size(bytes[at..])
    sizes[count] = u16(size)
    at += size
    count += 1
  }

  count
}

// No chunk is empty or runs past the end, and if there's room, every byte is in exactly one. Only a
// chunk that ends with the bytes can be under the least size.
pub spec fn is_cut_whole(byte_count: Int, sizes: [u16], count: Int) -> Bool {
  0 <= count <= sizes.size
    and (every size in sizes[..count] { size > 0 })
    and (every i in 0..count {
      sizes[i] >= min_chunk_size or sizes[..i + 1].sum() == byte_count
    })
    and sizes[..count].sum() <= byte_count
    and (sizes[..count].sum() == byte_count
      or (count == sizes.size and count * min_chunk_size < byte_count))
}
