// Terms for the claims about hash tables with linear probing.

// Whether a search that starts at `home`, and wraps around the table's end, passes over `position`
// before it comes to `end`.
pub spec fn is_passed(position: Int, home: Int, end: Int) -> Bool {
  if home <= end { home <= position < end } else { home <= position or position < end }
}

// A table of this size can wrap a position with a mask.
pub spec fn is_power_of_two(size: Int) -> Bool { 0 < size <= 1 << 56 and size & (size - 1) == 0 }

pub proof fn mask_wraps(position: Size, size: Size) {
  require position < size, is_power_of_two(size)
  claim (position + 1) & (size - 1) == if position + 1 == size { 0 } else { position + 1 } by bits
}
