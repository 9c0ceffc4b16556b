import ./fixtures { Passage, document, noise }
import ./plain_scan { EarlierBytes, plain_confirm }

// Pools the stretches and compares them. It does so twice, since marks are left from the first
// time.
fn confirm(bytes: [u8], earlier: [EarlierBytes]) -> Confirmed {
  var pool = Pool.new(:plain, 0), comparer = Comparer.new(), pooled = List<Earlier>()
  for id, other in earlier {
    pool.add(u32(id), other.bytes, none)
    pooled.push(Earlier { file: other.file, stretch: u32(id) })
  }

  pool.add(u32(earlier.size), bytes, 0)
  _ = comparer.confirm(pool, u32(earlier.size), pooled.reversed())
  comparer.confirm(pool, u32(earlier.size), pooled)
}

test "confirming agrees with a plain version" (
  passages: List<Passage>,
  first: List<Passage>,
  second: List<Passage>,
  is_one_file: Bool,
) {
  (bytes, first_bytes, second_bytes) = (document(passages), document(first), document(second))
  earlier = [
    EarlierBytes { file: 0, bytes: first_bytes },
    EarlierBytes { file: if is_one_file { 0 } else { 1 }, bytes: second_bytes },
  ]

  expect confirm(bytes, earlier) == plain_confirm(bytes, earlier)
}

test "bytes that two earlier files hold are repeated only once" {
  bytes = noise(1, 5000)
  confirmed = confirm(bytes, [EarlierBytes { file: 0, bytes }, EarlierBytes { file: 1, bytes }])

  expect confirmed.repeated == 5000
  expect confirmed.shares.map(share => share.bytes) == [5000, 5000]
}

test "a match that runs to the end of either stretch counts whole chunks only" {
  long = noise(1, 5000)
  short = long[..each(3000, 3001, 4999)]
  for (bytes, before) in [(long[..], short), (short, long[..])] {
    earlier = [EarlierBytes { file: 0, bytes: before }]
    expect confirm(bytes, earlier) == plain_confirm(bytes, earlier)
  }
}
