expect printable("财务/报销单 (2).txt") == "财务/报销单 (2).txt"
expect printable("a\nb <- c\\") == `a\x0ab \x3c- c\x5c`

// These bytes are 档案 in GBK.
expect printable(system.decode_file_name([0xb5, 0xb5, 0xb0, 0xb8])) == `\xb5\xb5\xb0\xb8`

test "a percentage is rounded down" {
  var tally = Tally.new(1_000_000)
  tally.count_repeated(999_999)
  expect percent_saved(tally) == "99.9%"
  tally.count_repeated(1)
  expect percent_saved(tally) == "100.0%"
  expect percent_saved(Tally.new(0)) == "0.0%"
}
