// Rounds sizes to the unit that they're printed in. A rounded size is a number of steps, and a step
// is the last digit that's printed: a byte, or a tenth of a larger unit.
import ./tally { Tally }

pub table Unit | size: Int     | steps: Int | label: Str {
  bytes        | 1             | 1          | "bytes"
  kib          | 1024          | 10         | "KiB"
  mib          | 1_048_576     | 10         | "MiB"
  gib          | 1_073_741_824 | 10         | "GiB"
}

// A tally's figures, in steps.
pub data Rounded { total: Size, repeated: Size, remaining: Size, on_disk: Size, saves: Size }

// Savings are rounded down, so that they're never overstated. The remaining bytes take up the
// difference, so that the figures still add up, and the total only gives way if they can't.
pub fn Unit.round_folder(self, tally: Tally) -> Rounded {
  repeated = @round_down(tally.repeated)
  total = min(@round(tally.total), repeated + @round_up(tally.remaining))
  Rounded {
    total,
    repeated,
    remaining: total - repeated,
    on_disk: @round(tally.on_disk),
    saves: @round_down(tally.saves),
  }
}

// A file's line doesn't give its remaining bytes, so its total only gives way if there are none.
pub fn Unit.round_file_total(self, tally: Tally) -> Size {
  if tally.remaining == 0 { @round_down(tally.total) } else { @round(tally.total) }
}

// Halves go up.
pub fn Unit.round(self, bytes: Size) -> Size { (bytes * @steps + @size / 2) / @size }

pub fn Unit.round_down(self, bytes: Size) -> Size { bytes * @steps / @size }

fn Unit.round_up(self, bytes: Size) -> Size { (bytes * @steps).ceil_div(@size) }

pub fn Unit.format(self, steps: Size) -> Text {
  if self is :bytes { steps.with_commas() } else { "{(steps / 10).with_commas()}.{steps % 10}" }
}
