// This is the example in section 3.2.2 of RFC 1951. A code's first bit is its lowest here.
test "codes are given out by length, and then by symbol" {
  var code = Code.new()
  expect code.set_lengths([3, 3, 3, 3, 3, 2, 4, 4])
  expect [u64(0b010), 0b110, 0b001, 0b101, 0b011, 0b00, 0b0111, 0b1111].map(
    bits => code.decode(bits)
  ) == [(0, 3), (1, 3), (2, 3), (3, 3), (4, 3), (5, 2), (6, 4), (7, 4)]
}

test "a code of any length is found, whatever follows it" (rest: u32) {
  var code = Code.new()
  expect code.set_lengths([1, 2, 3, 4, 5, 6, 7, 8, 9, 10, 11, 12, 13, 14, 15, 15])
  for ones in 0..15 {
    bits = ((u64(1) << ones) - 1) | (u64(rest) << (ones + 1))
    expect code.decode(bits) == (u16(ones), u8(ones + 1))
  }

  expect code.decode(0x7fff) == (15, 15)
}

test "lengths have to use up every pattern of bits, unless there's one code or none" {
  var code = Code.new()
  expect not code.set_lengths([1, 1, 15]) and not code.set_lengths([1, 2])
  expect code.set_lengths([0, 1]) and code.decode(0) == (1, 1) and code.decode(1) is none
  expect code.set_lengths([0, 0]) and code.decode(0) is none
}
