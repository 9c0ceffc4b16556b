import ./fixtures { noise, numbered_rows, plain_chunks, two_row_list }

test "a wide window has the same hash wherever it is" (seed: u16, shift: u8) {
  bytes = noise(seed, 2000)
  (here, moved) = (wide_hashes(bytes), wide_hashes(bytes[shift..]))
  expect here[shift..] == moved[..moved.size - shift]
}

test "a list of two rows is soon cut in the same places, wherever it begins" {
  list = two_row_list(each(0..20), 40_000, rarity: each(1, 30))
  expect plain_chunks(list).last_items(3) == plain_chunks(list[each(1, 700)..]).last_items(3)
}

test "rows that each have a place to cut are soon grouped the same, wherever they begin" {
  width = each(40, 43, 64, 100, 127)
  list = numbered_rows(300, width)
  expect plain_chunks(list).last_items(9) == plain_chunks(list[width..]).last_items(9)
}

test "rows that are long enough to be chunks are cut as proposed" {
  width = each(128, 200)
  expect plain_chunks(numbered_rows(50, width)).all(chunk => chunk.size == width)
}

test "a run of one row has its landmarks at one place in the row" {
  row = noise(each(0..10), each(2, 7, 100))
  run = row.repeat(3000)
  first = landmark_in(run[..max_chunk_size])
  expect landmark_in(run[first..][..max_chunk_size]) % row.size == 0
}

test "a run of one row is cut at the odd row in it" {
  run = "合格\r\n".repeat(520)
  before = 8 * each(60..100)
  size = landmark_in(concat([run[..before], "不", run])[..max_chunk_size])
  expect before < size < before + 3 + wide_window_size
}

expect landmark_in(List.filled(max_chunk_size, u8(0))) == max_chunk_size
