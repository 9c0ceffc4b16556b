// Rounds sizes to the unit that they're printed in. A rounded size is a number of steps, and a step
// is the last digit that's printed: a byte, or a tenth of a larger unit.
import ./tally { Tally }

pub table Unit | size: Int     | steps: Int | label: Str {
  bytes        | 1             | 1          | "bytes"
  kib          | 1024          | 10         | "KiB"
  mib          | 1_048_576     | 10         | "MiB"
  gib          | 1_073_741_824 | 10         | "GiB"
}

// A tally's figures, in steps.
pub data Rounded { total: Size, repeated: Size, remaining: Size, on_disk: Size, saves: Size }

// Savings are rounded down, so that they're never overstated. The remaining bytes take up the
// difference, so that the figures still add up, and the total only gives way if they can't.
pub fn Unit.round_folder(self, tally: Tally) -> Rounded {
  // The figures add up, and no saving is overstated.
  claim result.repeated + result.remaining == result.total
  claim @excess(result.repeated, tally.repeated) <= 0 and @excess(result.saves, tally.saves) <= 0
  claim result.saves <= result.repeated

  // Each is less than a step from its exact size.
  claim @is_close(result.total, tally.total) and @is_close(result.remaining, tally.remaining)
  claim @is_close(result.repeated, tally.repeated) and @is_close(result.saves, tally.saves)

  // The others are the nearest, wherever the rules above allow.
  claim @is_nearest(result.on_disk, tally.on_disk)
  claim every total: Size {
    if @is_nearest(total, tally.total) and @is_close(total - result.repeated, tally.remaining) {
      result.total == total
    }
  }

  repeated = @round_down(tally.repeated)
  total = min(@round(tally.total), repeated + @round_up(tally.remaining))
  Rounded {
    total,
    repeated,
    remaining: total - repeated,
    on_disk: @round(tally.on_disk),
    saves: @round_down(tally.saves),
  }
}

// A file's line doesn't give its remaining bytes, so its total only gives way if there are none.
pub fn Unit.round_file_total(self, tally: Tally) -> Size {
  claim @is_close(result, tally.total)
  claim if tally.remaining > 0 { @is_nearest(result, tally.total) }

  // A file that's wholly repeated is shown to be.
  claim if tally.repeated == tally.total { result == @round_down(tally.repeated) }

  if tally.remaining == 0 { @round_down(tally.total) } else { @round(tally.total) }
}

// Halves go up.
pub fn Unit.round(self, bytes: Size) -> Size {
  claim @is_nearest(result, bytes) and @is_close(result, bytes)

  (bytes * @steps + @size / 2) / @size
}

pub fn Unit.round_down(self, bytes: Size) -> Size {
  claim @excess(result, bytes) <= 0 and @is_close(result, bytes)

  bytes * @steps / @size
}

fn Unit.round_up(self, bytes: Size) -> Size { (bytes * @steps).ceil_div(@size) }

pub fn Unit.format(self, steps: Size) -> Text {
  if self is :bytes { steps.with_commas() } else { "{(steps / 10).with_commas()}.{steps % 10}" }
}

// How far a rounded size is above the exact one, on a scale where a step is `size`.
spec fn Unit.excess(self, steps: Int, bytes: Int) -> Int { steps * @size - bytes * @steps }

spec fn Unit.is_close(self, steps: Int, bytes: Int) -> Bool {
  -@size < @excess(steps, bytes) < @size
}

spec fn Unit.is_nearest(self, steps: Int, bytes: Int) -> Bool {
  -@size < 2 * @excess(steps, bytes) <= @size
}
