fn nearest(unit: Unit, bytes: Size) -> Text { unit.format(unit.round(bytes)) }

test "a size has one decimal, with halves going up and commas between its thousands" {
  expect [0, 51, 52, 255, 256, 1023].map(bytes => nearest(:kib, bytes)).join(" ")
    == "0.0 0.0 0.1 0.2 0.3 1.0"
  expect nearest(:kib, 1_264_128) == "1,234.5"
  expect nearest(:mib, 262_143) == "0.2" and nearest(:mib, 262_144) == "0.3"
  expect nearest(:gib, 268_435_455) == "0.2" and nearest(:gib, 268_435_456) == "0.3"
  expect nearest(:kib, 1 << 56) == "70,368,744,177,664.0"
  expect nearest(:bytes, 3_220_400_419) == "3,220,400,419"
}

test "any number of tenths is spelled with its commas and its point" (steps: Size) {
  expect Unit.kib.format(steps) == "{(steps / 10).with_commas()}.{steps % 10}"
}

// Returns the total, repeated and remaining figures.
fn folder_in(unit: Unit, total: Size, repeated: Size) -> Text {
  rounded = unit.round_folder(Tally.new(total, repeated))
  [rounded.total, rounded.repeated, rounded.remaining].map(steps => unit.format(steps)).join(" ")
}

test "a folder's saving is rounded down, and its figures add up" {
  expect folder_in(:gib, 3_220_400_419, 2_821_677_712) == "3.0 2.6 0.4"

  // To the nearest tenth, these would be 1.3 0.3 1.0 and 0.3 0.1 0.1.
  expect folder_in(:kib, 1300, 256) == "1.3 0.2 1.1"
  expect folder_in(:kib, 280, 140) == "0.3 0.1 0.2"
}

test "a folder's total is rounded down if its remaining bytes would be a tenth too high" {
  expect folder_in(:kib, 256, 256) == "0.2 0.2 0.0"
  expect folder_in(:kib, 768, 256) == "0.7 0.2 0.5"
  expect folder_in(:kib, 380, 190) == "0.3 0.1 0.2"
}

test "a file's total is only rounded down if it's wholly repeated" {
  expect Unit.kib.round_file_total(Tally.new(256, 256)) == 2
  expect Unit.kib.round_file_total(Tally.new(256, 255)) == 3
}

test "what a package saves is rounded down, and its length to the nearest tenth" {
  expect Unit.kib.round_folder(Tally.of_package(1024, 1024, 256, 380))
    == Rounded { total: 10, repeated: 10, remaining: 0, on_disk: 4, saves: 2 }
}
