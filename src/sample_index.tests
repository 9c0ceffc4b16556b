import bytes
import random
import splitmix
import ./plain_scan { PlainIndex }

// Takes all of a stretch's fingerprints through a Sampler and the index, as the survey does.
fn Index.add_chunks(edit self, stretch: StretchId, fingerprints: [u64]) -> List<Hit> {
  var sampler = Sampler.new(), samples = List<u64>(), hits = List<Hit>()
  different = sampler.add_samples(fingerprints, edit samples)
  _ = @add_stretch(stretch, samples, head_start(different), edit hits)
  hits
}

// The tables are small, so that they fill several times, and probes wrap around their ends.
test "the index agrees with a plain version" (extra_slots: u8, seed: u32, sizes: List<u8>) {
  slot_count = 2 + Int(extra_slots)
  var index = Index.new(slot_count), plain = PlainIndex { capacity: slot_count * 3 / 4 }
  var rng = random.new(seed)
  for stretch, size in sizes {
    fingerprints = List.filled_by(size % 80, _ => splitmix.mix(u64(rng.below(400))))
    expect index.add_chunks(u32(stretch), fingerprints)
      == plain.add_stretch(u32(stretch), fingerprints)
    expect (index.level, index.sample_count) == (plain.level, plain.samples.size)
    expect index.slots.count(slot => not slot.is_empty()) == plain.samples.size
    expect plain.samples.all((key, _) => not index.slots[index.position_for(key)].is_empty())
  }
}

test "a full index samples more sparsely, and still finds the first stretch" {
  var index = Index.new(1000), rng = random.new(1)
  all_chunks = List.filled_by(100, _ => List.filled_by(680, _ => rng.next()))
  for stretch, chunks in all_chunks { _ = index.add_chunks(u32(stretch), chunks) }

  // Of 68,000 chunks, one in 64 wouldn't fit in the 750 places, and one in 128 does.
  expect index.level == 7
  expect index.sample_count == all_chunks.join([]).count(fingerprint => fingerprint < 1 << 57)

  hits = index.add_chunks(100, all_chunks[0])
  expect hits.size == all_chunks[0].count(fingerprint => fingerprint < 1 << 57)
  expect hits.size > 0 and hits.all(hit => hit.stretch == 0)
}

test "fingerprints of the highest ranks don't overfill the smallest table" {
  var index = Index.new(2)
  _ = index.add_chunks(0, [3, 2, 1, 0])
  expect index.sample_count == 1
  expect index.add_chunks(1, [0]) == [Hit { stretch: 0, sample: 0 }]
}

test "a table only grows as it needs to, and finds every sample afterward" {
  var index = Index.new(1_000_000), rng = random.new(1)
  all_chunks = List.filled_by(300, _ => List.filled_by(10, _ => rng.next()))
  for stretch, chunks in all_chunks { _ = index.add_chunks(u32(stretch), chunks) }
  expect index.sample_count == 3000 and index.level == first_level and index.slots.size <= 6000
  for stretch, chunks in all_chunks {
    expect index.add_chunks(300, chunks)
      == List.filled_by(10, sample => Hit { stretch: u32(stretch), sample })
  }
}

test "a stretch doesn't find itself, even if it has a sample twice" {
  var index = Index.new(100), hits = List<Hit>()
  _ = index.add_stretch(0, [7, 7], 0, edit hits)
  expect hits.is_empty()
}

// Each list's size is rounded up as the allocator would, so these are large enough for that to
// vanish.
test "a slot takes the memory that's allowed for it" {
  expect bytes.memory_size(List.filled(100_000, Slot {})).map(size => size / 100_000) == slot_bytes
}

test "an index that has filled takes the memory that it was given" {
  var index = Index.new(slots_within(256 << 10, 1 << 30)), rng = random.new(1)
  for stretch in u32(0)..150 {
    _ = index.add_chunks(stretch, List.filled_by(680, _ => rng.next()))
  }

  expect index.level > first_level
  expect bytes.memory_size(index).map(size => size >> 10) == 256
}

// A search can pass every slot of a run, so long runs make the time grow with their square.
fn Index.longest_run(self) -> Size {
  var longest: Size = 0, run: Size = 0
  for slot in @slots {
    run = if slot.is_empty() { 0 } else { run + 1 }
    longest = max(longest, run)
  }

  longest
}

// Files can be made to have any fingerprints. This enters each as a file of its own.
fn index_of(fingerprints: [u64]) -> Index {
  var index = Index.new(1_000_000)
  for stretch, fingerprint in fingerprints { _ = index.add_chunks(u32(stretch), [fingerprint]) }
  index
}

test "fingerprints that were made to end alike are spread over the table" {
  index = index_of(List.filled_by(2000, i => u64(i) << 32))
  expect index.sample_count == 2000 and index.longest_run() < 1000
}

// This knows nothing of how a slot is chosen. It does what anyone with the program could do.
test "fingerprints that were neighbors in one run are spread over the table in the next" {
  var rng = random.new(1)
  rehearsal = index_of(List.filled_by(20_000, _ => rng.next()))
  in_order = rehearsal.slots.filter(slot => not slot.is_empty()).map(slot => slot.fingerprint)
  first = each(0, 9000, 18_000)
  index = index_of(in_order[first..first + 2000])
  expect index.sample_count == 2000 and index.longest_run() < 1000
}

test "a large store can be given more memory than the machine has" {
  var index = Index.new(slots_within(4 << 40, 1 << 40))
  _ = index.add_chunks(0, [7])
  expect index.add_chunks(1, [7]) == [Hit { stretch: 0, sample: 0 }]
}

type Doublings = Int where 0 <= it <= 40

test "whatever the allowance and the store's size, a few samples take little memory" (
  memory: Doublings,
  chunks: Doublings,
  count: u8,
) {
  var index = Index.new(slots_within(16 << 10 << memory, 256 << chunks))
  for stretch in u32(0)..count { _ = index.add_chunks(stretch, [splitmix.mix(stretch)]) }
  expect index.sample_count == count and index.slots.size <= max(64, 2 * Int(count) + 2)
}
