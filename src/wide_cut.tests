import ./fixtures { Passage, document, noise }

fn expect_plain_proposals(bytes: [u8], room: Size = 1000) {
  var sizes = List.filled(room, u16(0))
  count = propose(bytes, edit sizes)
  var expected = List<u16>(), at = 0
  while at < bytes.size {
    size = chunker.proposed_size(bytes[at..])
    expected.push(u16(size))
    at += size
  }

  expect sizes[..count] == expected.first_items(room)
}

test "any bytes are cut where the plain chunker cuts them" (
  bytes: List<u8>,
  passages: List<Passage>,
) {
  expect_plain_proposals(concat([bytes, document(passages)]))
}

test "the bytes may end anywhere in a block" {
  bytes = noise(1, 1500)
  for size in 0..=bytes.size { expect_plain_proposals(bytes[..size]) }
}

test "runs of one byte are cut at the least or the greatest size, from any offset" {
  for byte in 0..256 {
    expect_plain_proposals(concat([
      noise(byte, byte),
      List.filled(8300, u8(byte)),
      noise(byte, 300),
    ]))
  }
}

test "a run may end on either side of the greatest size" {
  expect_plain_proposals(List.filled(each(4095, 4096, 4097, 8192), u8(0)))
}

test "cutting stops when there's no room for more sizes" {
  expect_plain_proposals(noise(2, 2000), room: each(0..8))
}
