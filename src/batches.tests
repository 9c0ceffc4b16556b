import ./plan_fixtures { Links, plans_for }

fn batches_for(
  choices: [Links],
  max_size: Size,
  batch_size: Size = 1,
  bands: [List<StretchId>] = [],
) -> List<List<StretchId>> {
  batches = gather(plans_for(choices), max_size, batch_size, bands)
  List.filled_by(batches.count(), number => copy batches.at(number))
}

test "related stretches are brought together, and those with nothing to compare are left out" {
  choices: List<Links> = [[], [], [(1, 8)], [(0, 8)], [], [(2, 1)], [(3, 2)]]
  expect batches_for(choices, max_size: 1000) == [[3, 6], [2, 5]]
  expect batches_for(choices, max_size: 1000, batch_size: 301) == [[3, 6, 2, 5]]
}

test "if a group would be too large, it's the weak links that are cut" {
  choices: List<Links> = [[], [(0, 1)], [(1, 7), (0, 1)], [(0, 8), (2, 1)]]
  expect batches_for(choices, max_size: 300) == [[3], [1, 2]]
  expect batches_for(choices, max_size: 400) == [[3, 1, 2]]
}

test "a stretch is an outsider if it's chosen for a batch that it isn't in" {
  plans = plans_for([[], [(0, 8)], [(1, 8)], [(2, 1)], [(3, 8)], []])
  expect gather(plans, max_size: 300, batch_size: 1).outsiders(plans)
    == [true, false, true, false, false, false]
}

test "a revision follows its parent, before the forms that only began from that" {
  choices: List<Links> = [[], [(0, 3)], [(1, 3)], [(0, 8)], [(1, 8)], [(3, 8)]]
  expect batches_for(choices, max_size: 1000) == [[3, 5, 1, 4, 2]]
}

test "each band is a batch, in its own order, and the groups follow" {
  choices: List<Links> = [[], [(0, 8)], [(1, 8)], [(2, 8)], [(3, 8)], [(4, 8)]]
  expect batches_for(choices, max_size: 1000, batch_size: 1000, bands: [[4, 0, 2], [5]])
    == [[4, 2], [5], [1, 3]]
}

test "each stretch that chose another is in exactly one batch" (
  links: List<List<(u8, u8)>>,
  max_size: u16,
  batch_size: u8,
  bands: List<List<u8>>,
) {
  choices = List.filled_by(links.size, id => {
    links[id].first_items(min(id, 8))
      .map(((other, shared)) => (StretchId(other % id), Size(shared % 9)))
  })

  batches =
    batches_for(choices, max_size % 1000, batch_size, bands.map(band => band.map(id => u32(id))))
  expect batches.join([]).sorted()
    == List.filled_by(links.size, id => u32(id)).filter(id => not choices[id].is_empty())
  expect batches.all(batch => not batch.is_empty())
}
