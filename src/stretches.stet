// Divides a file into stretches, which are what the index points to and what is compared in full.
//
// Stretch n begins at the first chunk boundary that the chunker finds after byte n * spacing. So
// content chooses its ends too, and yet it can be read without reading what comes before it.
import ./chunker

pub const spacing = 256 * 1024

pub const max_size = spacing + chunker.max_chunk_size

// Stretches are numbered through the whole store, so a lower number is an earlier stretch.
pub type StretchId = u32

pub fn count_in(file_size: Size) -> Size { file_size.ceil_div(spacing) }

// The part of a file that has to be read to find both ends of one stretch.
pub data Window { start: Size, size: Size }

pub fn window_of(number: Size, file_size: Size) -> Window {
  require number < count_in(file_size)

  start = number * spacing
  Window { start, size: min(max_size, file_size - start) }
}

// Returns where the stretch with this number in its file starts and ends in its window's bytes.
pub fn bounds_in(number: Size, window: [u8]) -> (Size, Size) {
  claim result.0 <= result.1 <= window.size

  start = if number == 0 { 0 } else { first_boundary(window, 0) }
  (start, first_boundary(window, min(spacing, window.size)))
}

// It looks no further than a chunk can reach, so two windows that overlap agree on the boundary.
fn first_boundary(bytes: [u8], from: Size) -> Size {
  require from <= bytes.size
  claim from <= result <= min(bytes.size, from + chunker.max_chunk_size)

  from + chunker.first_chunk_size(bytes[from..min(bytes.size, from + chunker.max_chunk_size)])
}

// Where the stretch with this number starts in a file, which is where the one before it ends.
pub spec fn start_in(file: [u8], number: Size) -> Int {
  if number == 0 { 0 } else { first_boundary(file, min(number * spacing, file.size)) }
}

// Reading a stretch's window gives just the bytes from its start to the next one's.
pub proof fn window_finds_stretch(file: [u8], number: Size) {
  require number < count_in(file.size)

  spec window = window_of(number, file.size)
  spec bounds = bounds_in(number, file[window.start..window.start + window.size])
  claim window.start + bounds.0 == start_in(file, number)
  claim window.start + bounds.1 == start_in(file, number + 1)
}

// So each byte of a file is in exactly one stretch, and a lower number is earlier in the file.
pub proof fn stretches_tile(file: [u8], earlier: Size, later: Size) {
  require earlier <= later
  claim start_in(file, 0) == 0 and start_in(file, count_in(file.size)) == file.size
  claim start_in(file, earlier) <= start_in(file, later)
}
