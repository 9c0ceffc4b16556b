expect printable("财务/报销单 (2).txt") == "财务/报销单 (2).txt"
expect printable("a\nb <- c\\") == `a\x0ab \x3c- c\x5c`

// These bytes are 档案 in GBK.
expect printable(system.decode_file_name([0xb5, 0xb5, 0xb0, 0xb8])) == `\xb5\xb5\xb0\xb8`

test "a percentage is rounded down" {
  expect percent_saved(Tally.new(1_000_000, 999_999)) == "99.9%"
  expect percent_saved(Tally.new(1_000_000, 1_000_000)) == "100.0%"
  expect percent_saved(Tally.of_package(9306, 7644, 2419, 2891)) == "26.1%"
  expect percent_saved(Tally.new(0)) == "0.0%"
}

test "a column is a size with commas, or a dash" (size: Size?, extra_width: u8) {
  text = size?.with_commas() else "-"
  width = max(text.size, extra_width % 23)
  var lines = ""
  add_cell(edit lines, width, :bytes, size)
  expect lines == "{text.pad_start(width)}  "
}

test "a name is only printed as it is if none of its characters needs an escape" {
  for code in u32(0)..0x11_0000 {
    char = Char.of(code) else continue
    if needs_escape(char) { expect may_need_escape["{char}"[0]] }
  }
}
