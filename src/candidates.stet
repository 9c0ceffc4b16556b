// Chooses the earlier stretches that are worth reading back and comparing in full.
import ./sample_index { Hit }
import ./stretches { StretchId }

// Each costs a read, and stretches beyond the best few seldom add anything.
pub const max_compared = 8

// An earlier stretch, and how many samples it shares with the new one.
pub data Candidate { stretch: StretchId, shared: Size }

// Its lists are only kept so that their memory is used again.
pub type Chooser {
  pub readonly chosen: List<Candidate> = [],
  pub readonly covered: Size = 0,  // how many samples are in at least one of those
  waiting: List<Waiting> = [],
  owners: List<u32> = [],  // for each hit, the position of its stretch in `waiting`
  slots: List<u32> = [],   // a hash table of positions in `waiting`, plus one
  is_covered: List<Bool> = [],
}

// Counts of samples are under 2^15, so one number can rank a stretch by its uncovered samples, then
// by all its samples, and then by its own number. It's negative once the stretch has been chosen.
type Waiting = Int
const one_shared = 1 << 32
const one_uncovered = 1 << 47

pub fn Chooser.new() -> Chooser { Chooser {} }

// Chooses the best stretches first. The best is the one that shares the most samples. After that,
// samples that no chosen stretch has count first, so that many copies of one part don't crowd out
// the only copy of another. Ties go to the most samples in all, and then to the latest stretch.
pub fn Chooser.choose(edit self, hits: [Hit]) {
  require hits.size < 1 << 15
  claim @chosen.size <= max_compared

  // No stretch shares more samples than the first that's chosen.
  tested claim hits.is_empty() or (@chosen.size > 0 and shares_most(hits, @chosen[0].stretch))

  @group_by_stretch(hits)
  @chosen.clear()
  @covered = 0
  for _ in 0..min(max_compared, @waiting.size) {
    var best = 0, position = 0
    for i, rank in @waiting {
      position = if rank > best { i } else { position }
      best = max(best, rank)
    }

    @waiting[position] = -1
    @chosen.push(Candidate {
      stretch: StretchId(best % one_shared),
      shared: best % one_uncovered / one_shared,
    })

    if best < one_uncovered { continue }
    @covered += best / one_uncovered
    @cover(hits, position)
  }
}

spec fn shared_by(hits: [Hit], stretch: StretchId) -> Int {
  hits.count(hit => hit.stretch == stretch)
}

spec fn shares_most(hits: [Hit], stretch: StretchId) -> Bool {
  every hit in hits { shared_by(hits, hit.stretch) <= shared_by(hits, stretch) }
}

fn Chooser.group_by_stretch(edit self, hits: [Hit]) {
  bits = u64(hits.size).bit_width() + 2
  @slots.clear()
  @slots.grow_to(1 << bits, 0)
  @waiting.clear()
  @owners.clear()
  var sample_limit: Size = 0
  for hit in hits {
    var slot = Int((hit.stretch *% 0x9e37_79b1) >> (32 - bits))
    while @slots[slot] != 0 and @waiting[@slots[slot] - 1] % one_shared != hit.stretch {
      slot = (slot + 1) & (@slots.size - 1)
    }

    if @slots[slot] == 0 {
      @waiting.push(hit.stretch)
      @slots[slot] = u32(@waiting.size)
    }

    @owners.push(@slots[slot] - 1)
    @waiting[@slots[slot] - 1] += one_uncovered + one_shared
    sample_limit = max(sample_limit, hit.sample + 1)
  }

  @is_covered.clear()
  @is_covered.grow_to(sample_limit, false)
}

// Covers the samples of the stretch at this position, and counts the others' uncovered ones afresh.
fn Chooser.cover(edit self, hits: [Hit], position: Size) {
  for i, hit in hits {
    @is_covered[hit.sample] = @is_covered[hit.sample] | (@owners[i] == position)
  }

  for edit rank in @waiting {
    rank = if rank < 0 { rank } else { rank % one_uncovered }
  }

  for i, hit in hits {
    @waiting[@owners[i]] += Int(not @is_covered[hit.sample]) * one_uncovered
  }
}
