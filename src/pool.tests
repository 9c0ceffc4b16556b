import ./fixtures { Passage, document, noise, numbered_rows, plain_chunks, two_row_list }

// The stretches have the plain chunker's chunks, and no two numbers stand for the same bytes.
fn expect_plain_chunks(pool: Pool, documents: [List<u8>]) {
  for id, bytes in documents {
    expect pool.chunks_of(u32(id)).map(number => copy pool.content(number)) == plain_chunks(bytes)
  }

  expect pool.chunk_count() == Set.of(documents.flat_map(bytes => plain_chunks(bytes))).size
}

type Forms = List<(List<Passage>, u8?)> where it.size <= 6

test "whatever a stretch is said to be like, it gets its own chunks" (
  forms: Forms,
  cutter: Cutter,
) {
  var pool = Pool.new(cutter, 0)
  documents = forms.map(((passages, _)) => document(passages.first_items(8)))
  for id, (_, like) in forms {
    pool.add(u32(id), documents[id], like.map(other => u32(other % 6)))
  }

  expect_plain_chunks(pool, documents)
}

test "a chunk that ended only with its stretch isn't matched in a longer one" {
  long = noise(1, 5000)
  short = copy long[..each(100, 3000, 3001, 4999)]
  documents = [short, long, short, long]
  var pool = Pool.new(:plain, 0)
  for id, bytes in documents { pool.add(u32(id), bytes, 0) }
  expect_plain_chunks(pool, documents)
}

test "a chunk of a list is only matched where what follows it would cut it the same" (
  seed: u16,
  ends: [u16; 2],
  cutter: Cutter,
) {
  list = if seed % 2 == 0 { two_row_list(seed, 8000) } else { numbered_rows(125, 64) }
  documents = [list, list[..ends[0] % 8000].list(), list[..ends[1] % 8000] + noise(1, 5000), list]
  var pool = Pool.new(cutter, 0)
  for id, bytes in documents { pool.add(u32(id), bytes, u32(max(id - 1, 0))) }
  expect_plain_chunks(pool, documents)
}

test "a pool finds its chunks after its table has grown, and none after it's cleared" {
  long = noise(1, 250_000)
  documents = [long, concat([long[150_000..], long[..140_000]])]
  var pool = Pool.new(:plain, 0)
  for id, bytes in documents { pool.add(u32(id), bytes, none) }
  expect_plain_chunks(pool, documents)

  pool.clear()
  expect pool.size() == 0 and not pool.has(0) and pool.chunks_of(1).is_empty()
  pool.add(0, documents[1], 1)
  expect_plain_chunks(pool, documents[1..])
}

test "a matching key counts for nothing if one bit differs" {
  earlier = noise(1, 100)
  var forged = copy earlier, pool = Pool.new(:plain, 0)
  forged[each(0, 50, 99)] ^= 1
  expect pool.number_for(earlier, 7) != pool.number_for(forged, 7)
}

test "colliding keys neither make a repeat nor hide one" {
  var pool = Pool.new(:plain, 0)
  expect ["aa", "bb", "cc", "bb"].map(text => pool.number_for(text, 7)) == [0, 1, 2, 1]
}
