import ./fixtures { Part, document, noise }
import ./plain_scan { plain_confirm }

test "confirming agrees with a plain version" (
  parts: List<Part>,
  first: List<Part>,
  second: List<Part>,
  is_one_file: Bool,
) {
  (bytes, first_bytes, second_bytes) = (document(parts), document(first), document(second))
  earlier = [
    Earlier { file: 0, bytes: first_bytes },
    Earlier { file: if is_one_file { 0 } else { 1 }, bytes: second_bytes },
  ]

  expect confirm(bytes, chunker.cut(bytes), earlier) == plain_confirm(bytes, earlier)
}

test "bytes that two earlier files hold are repeated only once" {
  bytes = noise(1, 5000)
  confirmed =
    confirm(bytes, chunker.cut(bytes), [Earlier { file: 0, bytes }, Earlier { file: 1, bytes }])

  expect confirmed.repeated == 5000
  expect confirmed.shares.map(share => share.bytes) == [5000, 5000]
}

test "a matching fingerprint counts for nothing if one bit differs" {
  earlier = noise(1, 100)
  var forged = copy earlier
  forged[each(0, 50, 99)] ^= 1

  // The new bytes come with the earlier ones' fingerprint.
  confirmed = confirm(forged, chunker.cut(earlier), [Earlier { file: 0, bytes: earlier }])
  expect confirmed == Confirmed { repeated: 0, shares: [Share { file: 0, bytes: 0 }] }
}

test "within a stretch, colliding fingerprints neither make a repeat nor hide one" {
  chunks = List.filled_by(4, i => Chunk { start: 2 * i, size: 2, fingerprint: 7 })
  expect confirm("aabbccbb".bytes, chunks, []).repeated == 2
}

test "a match that runs to the end of either stretch counts whole chunks only" {
  long = noise(1, 5000)
  short = long[..each(3000, 3001, 4999)]
  for (bytes, before) in [(long[..], short), (short, long[..])] {
    earlier = [Earlier { file: 0, bytes: before }]
    expect confirm(bytes, chunker.cut(bytes), earlier) == plain_confirm(bytes, earlier)
  }
}
