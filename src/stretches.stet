// Divides a file into stretches, which are what the index points to and what is compared in full.
//
// Stretch n begins at the first chunk boundary that the chunker finds after byte n * spacing. So
// content chooses its ends too, and yet it can be read without reading what comes before it.
import ./chunker

pub const spacing = 256 * 1024

pub const max_size = spacing + chunker.max_chunk_size

// Stretches are numbered through the whole store, so a lower number is an earlier stretch.
pub type StretchId = u32

pub fn count_in(file_size: Size) -> Size { file_size.ceil_div(spacing) }

// The part of a file that has to be read to find both ends of one stretch.
pub data Window { start: Size, size: Size }

pub fn window_of(number: Size, file_size: Size) -> Window {
  require number < count_in(file_size)

  start = number * spacing
  Window { start, size: min(max_size, file_size - start) }
}

// Returns where the stretch with this number in its file starts and ends in its window's bytes.
pub fn bounds_in(number: Size, window: [u8]) -> (Size, Size) {
  claim result.0 <= result.1 <= window.size

  start = if number == 0 { 0 } else { chunker.first_chunk_size(window) }
  next_window = min(spacing, window.size)
  (start, next_window + chunker.first_chunk_size(window[next_window..]))
}
