// Stretch n has the samples in the nth list.
fn choose_among(stretch_samples: [List<Size>]) -> List<StretchId> {
  var hits = List<Hit>()
  for stretch, samples in stretch_samples {
    for sample in samples { hits.push(Hit { stretch: u32(stretch), sample }) }
  }

  choose(hits)
}

expect choose([]).is_empty()

test "the stretch with the most samples comes first, however old it is" {
  expect choose_among([[0, 1, 2], [0], [0, 1]]) == [0, 2, 1]
}

test "a tie goes to the latest stretch" { expect choose_among([[0], [0], [0]]) == [2, 1, 0] }

test "many copies of one part don't crowd out the only copy of another" {
  var stretch_samples: List<List<Size>> = [[3]]
  for _ in 0..10 { stretch_samples.push([0, 1, 2]) }
  expect choose_among(stretch_samples) == [10, 0, 9, 8, 7, 6, 5, 4]
}

test "up to eight different stretches are chosen, each with a sample" (pairs: List<(u8, u8)>) {
  hits = Set.of(pairs.map(((stretch, sample)) => (stretch % 12, sample % 6)))
    .map(((stretch, sample)) => Hit { stretch, sample })
  with_samples = Set.of(hits.map(hit => hit.stretch))
  chosen = choose(hits)
  expect chosen.size == min(8, with_samples.size) and Set.of(chosen).size == chosen.size
  expect with_samples.has_all(Set.of(chosen))
}
