import ./plain_scan { plain_choose }

// It chooses twice, since the first time leaves things in the chooser's lists.
fn choose(hits: [Hit]) -> List<StretchId> {
  var chooser = Chooser.new()
  chooser.choose([Hit { stretch: 5, sample: 2 }])
  chooser.choose(hits)
  expect chooser.chosen.all(best => best.shared == hits.count(hit => hit.stretch == best.stretch))
  chosen = chooser.chosen.map(best => best.stretch)
  expect chooser.covered
    == Set.of(hits.filter(hit => chosen.has(hit.stretch)).map(hit => hit.sample)).size
  chosen
}

// Stretch n has the samples in the nth list.
fn choose_among(stretch_samples: [List<Size>]) -> List<StretchId> {
  var hits = List<Hit>()
  for stretch, samples in stretch_samples {
    for sample in samples { hits.push(Hit { stretch: u32(stretch), sample }) }
  }

  choose(hits)
}

expect choose([]).is_empty()

test "the stretch with the most samples comes first, however old it is" {
  expect choose_among([[0, 1, 2], [0], [0, 1]]) == [0, 2, 1]
}

test "a tie goes to the latest stretch" { expect choose_among([[0], [0], [0]]) == [2, 1, 0] }

test "many copies of one part don't crowd out the only copy of another" {
  var stretch_samples: List<List<Size>> = [[3]]
  for _ in 0..10 { stretch_samples.push([0, 1, 2]) }
  expect choose_among(stretch_samples) == [10, 0, 9, 8, 7, 6, 5, 4]
}

test "up to eight different stretches are chosen, each with a sample" (pairs: List<(u8, u8)>) {
  hits = Set.of(pairs.map(((stretch, sample)) => (stretch % 12, sample % 6)))
    .map(((stretch, sample)) => Hit { stretch, sample })
  with_samples = Set.of(hits.map(hit => hit.stretch))
  chosen = choose(hits)
  expect chosen.size == min(8, with_samples.size) and Set.of(chosen).size == chosen.size
  expect with_samples.has_all(Set.of(chosen))
}

test "choosing agrees with a plain version" (pairs: List<(u8, u8)>, first: u32) {
  hits = Set.of(pairs.map(((stretch, sample)) => (first +% stretch % 20, sample % 30)))
    .map(((stretch, sample)) => Hit { stretch, sample })
  expect choose(hits) == plain_choose(hits)
}
