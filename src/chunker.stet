// Chooses chunk boundaries by content, so that an edit moves only the boundaries near it.
//
// A chunk ends where a rolling "gear" hash of its last 32 bytes is small. The hash never looks
// outside the chunk, so the same bytes are cut in the same place wherever they appear.
import splitmix

pub const min_chunk_size = 128
pub const max_chunk_size = 4096

// Each byte shifts the hash left by one bit, so a u32 has forgotten a byte 32 bytes later.
const window_size = 32

// One position in 256 has a hash below this, so chunks average about 384 bytes.
const cut_below: u32 = 1 << 24

const gear: [u32; 256] = gear_table()

fn gear_table() -> [u32; 256] {
  var values = [u32(0); 256], state: u64 = 0
  for edit value in values { value = u32.wrap(splitmix.next(edit state)) }
  values
}

// Returns the size of the chunk that begins these bytes.
pub fn first_chunk_size(bytes: [u8]) -> Size {
  claim min(bytes.size, min_chunk_size) <= result <= min(bytes.size, max_chunk_size)

  if bytes.size <= min_chunk_size { return bytes.size }
  longest = bytes[..min(bytes.size, max_chunk_size)]
  var hash: u32 = 0
  for byte in longest[min_chunk_size - window_size..min_chunk_size] { hash = roll(hash, byte) }
  for size in min_chunk_size..longest.size {
    if hash < cut_below { return size }
    hash = roll(hash, longest[size])
  }

  longest.size
}

fn roll(hash: u32, byte: u8) -> u32 { (hash <<% 1) +% gear[byte] }
