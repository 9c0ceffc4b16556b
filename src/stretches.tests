import ./fixtures { noise, plain_chunks }

fn stretches_of(file: [u8]) -> List<List<u8>> {
  List.filled_by(count_in(file.size), number => {
    window = window_of(number, file.size)
    bytes = file[window.start..window.start + window.size]
    (start, end) = bounds_in(number, bytes)
    copy bytes[start..end]
  })
}

test "every byte of a file is in exactly one stretch, wherever the file ends" {
  size = each(spacing, 2 * spacing) + each(-1, 0, 1, 128, 129, 4095, 4096, 4097)
  file = if each(true, false) { noise(size, size) } else { List.filled(size, u8(0)) }
  expect stretches_of(file).join([]) == file
}

test "a small file is one stretch, and an empty one has none" {
  expect stretches_of("表".bytes) == [copy "表".bytes]
  expect stretches_of([]).is_empty()
}

test "the end of a stretch disturbs few of the file's chunks" {
  file = noise(each(0..4), 3 * spacing)
  undivided = Set.of(plain_chunks(file))
  chunks = stretches_of(file).flat_map(stretch => plain_chunks(stretch))
  expect chunks.count(chunk => not undivided.has(chunk)) <= 6
}
