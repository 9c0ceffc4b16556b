// Chooses the earlier stretches that are worth reading back and comparing in full.
import ./sample_index { Hit }
import ./stretches { StretchId }

// Each costs a read, and stretches beyond the best few seldom add anything.
pub const max_compared = 8

type Candidate { stretch: StretchId, samples: List<Size> }

// Returns the best stretches first. The best is the one that shares the most samples. After that,
// samples that no chosen stretch has count first, so that many copies of one part don't crowd out
// the only copy of another. Ties go to the most samples in all, and then to the latest stretch.
pub fn choose(hits: [Hit]) -> List<StretchId> {
  claim result.size <= max_compared

  // No stretch shares more samples than the first that's chosen.
  claim hits.is_empty() or (result.size > 0 and shares_most(hits, result[0]))

  var waiting = group_by_stretch(hits), chosen = List<StretchId>()
  var is_covered = List.filled(sample_limit(hits), false)
  while chosen.size < max_compared {
    invariant if chosen.size > 0 {
      shares_most(hits, chosen[0])
    } else {
      is_grouping(waiting, hits) and every flag in is_covered { not flag }
    }

    position = waiting.find_max_by(candidate => {
      uncovered = candidate.samples.count(sample => not is_covered[sample])
      (uncovered, candidate.samples.size, candidate.stretch)
    }) else break

    best = waiting.swap_remove(position)
    for sample in best.samples { is_covered[sample] = true }
    chosen.push(best.stretch)
  }

  chosen
}

spec fn shared_by(hits: [Hit], stretch: StretchId) -> Int {
  hits.count(hit => hit.stretch == stretch)
}

spec fn shares_most(hits: [Hit], stretch: StretchId) -> Bool {
  every hit in hits { shared_by(hits, hit.stretch) <= shared_by(hits, stretch) }
}

spec fn is_grouping(groups: [Candidate], hits: [Hit]) -> Bool {
  (every group in groups { group.samples.size == shared_by(hits, group.stretch) })
    and (every hit in hits {
      any group in groups { group.stretch == hit.stretch }
    })
}

fn group_by_stretch(hits: [Hit]) -> List<Candidate> {
  claim is_grouping(result, hits)

  var samples = Map<StretchId, List<Size>>()
  for i, hit in hits {
    invariant every stretch: StretchId {
      (samples.get(stretch)?.size else 0) == shared_by(hits[..i], stretch)
    }

    invariant every before in hits[..i] { samples.has(before.stretch) }

    samples.get_or_insert(hit.stretch, []).push(hit.sample)
  }

  samples.map((stretch, its_samples) => Candidate { stretch, samples: its_samples })
}

fn sample_limit(hits: [Hit]) -> Size {
  var limit: Size = 0
  for hit in hits { limit = max(limit, hit.sample + 1) }
  limit
}
