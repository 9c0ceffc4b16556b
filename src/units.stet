// Rounds sizes to the unit that they're printed in, and spells them. A rounded size is a number of
// steps, and a step is the last digit that's printed: a byte, or a tenth of a larger unit.
import ./tally { Tally }

pub table Unit | size: Int     | steps: Int | label: Str {
  bytes        | 1             | 1          | "bytes"
  kib          | 1024          | 10         | "KiB"
  mib          | 1_048_576     | 10         | "MiB"
  gib          | 1_073_741_824 | 10         | "GiB"
}

// The figures for one line of the report, in steps. Only a file that has a relative has `shared`.
pub data Rounded {
  total: Size,
  repeated: Size,
  shared: Size? = none,
  remaining: Size,
  on_disk: Size,
  saves: Size,
}

// Savings are rounded down, so that they're never overstated. The remaining bytes take up the
// difference, so that the figures still add up, and the total only gives way if they can't.
pub fn Unit.round_folder(self, tally: Tally) -> Rounded {
  // The figures add up, and no saving is overstated.
  claim result.repeated + result.remaining == result.total
  claim @excess(result.repeated, tally.repeated) <= 0 and @excess(result.saves, tally.saves) <= 0
  claim result.saves <= result.repeated

  // Each is less than a step from its exact size.
  claim @is_close(result.total, tally.total) and @is_close(result.remaining, tally.remaining)
  claim @is_close(result.repeated, tally.repeated) and @is_close(result.saves, tally.saves)

  // The others are the nearest, wherever the rules above allow.
  claim @is_nearest(result.on_disk, tally.on_disk)
  claim every total: Size {
    if @is_nearest(total, tally.total) and @is_close(total - result.repeated, tally.remaining) {
      result.total == total
    }
  }

  repeated = @round_down(tally.repeated)
  total = min(@round(tally.total), repeated + @round_up(tally.remaining))
  Rounded {
    total,
    repeated,
    remaining: total - repeated,
    on_disk: @round(tally.on_disk),
    saves: @round_down(tally.saves),
  }
}

// `shared` is how many of its bytes the file's relative holds.
pub fn Unit.round_file(self, tally: Tally, shared: Size?) -> Rounded {
  claim result.total == @round_file_total(tally) and @is_nearest(result.on_disk, tally.on_disk)

  // No saving or share is overstated.
  claim @is_rounded_down(result.repeated, tally.repeated)
  claim @is_rounded_down(result.saves, tally.saves)
  claim if shared is some(bytes) {
    result.shared is some(steps) and @is_rounded_down(steps, bytes)
  } else {
    result.shared is none
  }

  (total, repeated) = (@round_file_total(tally), @round_down(tally.repeated))
  Rounded {
    total,
    repeated,
    shared: shared.map(bytes => @round_down(bytes)),
    remaining: total - repeated,
    on_disk: @round(tally.on_disk),
    saves: @round_down(tally.saves),
  }
}

// A file's line doesn't give its remaining bytes, so its total only gives way if there are none.
pub fn Unit.round_file_total(self, tally: Tally) -> Size {
  claim @is_close(result, tally.total)
  claim if tally.remaining > 0 { @is_nearest(result, tally.total) }

  // A file that's wholly repeated is shown to be.
  claim if tally.repeated == tally.total { result == @round_down(tally.repeated) }

  if tally.remaining == 0 { @round_down(tally.total) } else { @round(tally.total) }
}

// Halves go up.
pub fn Unit.round(self, bytes: Size) -> Size {
  claim @is_nearest(result, bytes) and @is_close(result, bytes)

  (bytes * @steps + @size / 2) / @size
}

pub fn Unit.round_down(self, bytes: Size) -> Size {
  claim @excess(result, bytes) <= 0 and @is_close(result, bytes)

  bytes * @steps / @size
}

fn Unit.round_up(self, bytes: Size) -> Size { (bytes * @steps).ceil_div(@size) }

pub fn Unit.format(self, steps: Size) -> Text {
  var text = ""
  @add_formatted(edit text, steps, width: 0)
  text
}

// Adds a size such as 1,234 or 1,234.5 to the text, padded to `width`. Each file has several, so
// they're spelled on the stack, from the last digit, and not by `with_commas`, which allocates.
pub fn Unit.add_formatted(self, edit text: Text, steps: Size, width: Size) {
  var cell = [u8(' '); 32], start = cell.size, rest = u64(steps)
  var power = if self is :bytes { 0 } else { -1 }  // The next digit counts this power of ten.
  loop {
    start -= 1
    cell[start] = '0' + u8(rest % 10)
    rest /= 10
    power += 1
    if rest == 0 and power > 0 { break }
    if power % 3 == 0 {
      start -= 1
      cell[start] = if power == 0 { '.' } else { ',' }
    }
  }

  text.add(cell[min(start, cell.size - width)..].utf8() else panic("it's ASCII"))
}

// How far a rounded size is above the exact one, on a scale where a step is `size`.
spec fn Unit.excess(self, steps: Int, bytes: Int) -> Int { steps * @size - bytes * @steps }

spec fn Unit.is_close(self, steps: Int, bytes: Int) -> Bool {
  -@size < @excess(steps, bytes) < @size
}

spec fn Unit.is_rounded_down(self, steps: Int, bytes: Int) -> Bool {
  -@size < @excess(steps, bytes) <= 0
}

spec fn Unit.is_nearest(self, steps: Int, bytes: Int) -> Bool {
  -@size < 2 * @excess(steps, bytes) <= @size
}
