import ./fixtures { noise, numbered_rows, plain_chunks, two_row_list }

// Hashes each window afresh, and doesn't roll.
fn plain_proposed_size(bytes: [u8]) -> Int {
  for size in 128..min(bytes.size, 4096) {
    var hash: u32 = 0
    for age in 0..32 { hash = hash +% (gear[bytes[size - 1 - age]] <<% age) }
    if hash >> 24 == 0 { return size }
  }

  min(bytes.size, 4096)
}

test "the rolling hash cuts where a plain one does" (seed: u32, size: u16) {
  bytes = noise(seed, size % 5000)
  expect proposed_size(bytes) == plain_proposed_size(bytes)
}

test "a run of one byte is still cut" {
  bytes = List.filled(10_000, u8(each(0..256)))
  expect first_chunk_size(bytes) is 128 | 4096
}

test "chunks average about 384 bytes, in noise and in Chinese text" {
  expect 350 < 200_000 / plain_chunks(noise(1, 200_000)).size < 420

  var text = ""
  for line in 0..4000 {
    text.add("第{line}号 档案移交登记表 经办人：{line * 7919 % 1000}\n")
  }

  expect 250 < text.size / plain_chunks(text.bytes).size < 600
}

test "an insertion changes only the chunks near it" {
  before = noise(each(0..10), 40_000)
  after = concat([before[..20_000], "已审核", before[20_000..]])
  known = Set.of(plain_chunks(before))
  expect 1 <= plain_chunks(after).count(chunk => not known.has(chunk)) <= 3
}

fn cut(bytes: [u8], cutter: Cutter) -> List<u16> {
  var sizes = List.filled(most_chunks_in(bytes.size), u16(0)), fingerprints = List<u64>()
  count = cutter.cut_sizes(bytes, edit sizes, edit fingerprints)
  expect fingerprints == plain_chunks(bytes).map(chunk => fingerprint_of(chunk))
  copy sizes[..count]
}

test "a chunk keeps its bytes, and so its fingerprint, when it moves" {
  body = noise(1, 10_000)
  (here, moved) = (plain_chunks(body), plain_chunks(concat(["封面", body])))
  expect Set.of(here).size == here.size
  expect here[0] != moved[0] and here.last_items(20) == moved.last_items(20)
}

test "both cutters put every byte in one of the plain chunks" (
  seed: u32,
  size: u16,
  cutter: Cutter,
) {
  bytes = noise(seed, size % 10_000)
  expect cut(bytes, cutter) == plain_chunks(bytes).map(chunk => u16(chunk.size))
}

test "both cutters go on from a cut that was moved" (seed: u16, cutter: Cutter) {
  bytes = concat([noise(seed, 2000), two_row_list(seed, 9000), numbered_rows(50, 40 + seed % 99)])
  expect cut(bytes, cutter) == plain_chunks(bytes).map(chunk => u16(chunk.size))
}

expect cut([], :plain).is_empty() and cut([], :wide).is_empty()
