// Chooses the earlier stretches that are worth reading back and comparing in full.
import ./probing { is_passed, is_power_of_two, mask_wraps }
import ./sample_index { Hit }
import ./stretches { StretchId }

// Each costs a read, and stretches beyond the best few seldom add anything.
pub const max_compared = 8

// An earlier stretch, and how many samples it shares with the new one.
pub data Candidate { stretch: StretchId, shared: Size }

// Its lists are only kept so that their memory is used again.
pub type Chooser {
  pub readonly chosen: List<Candidate> = [],
  pub readonly covered: Size = 0,  // how many samples are in at least one of those
  waiting: List<Waiting> = [],
  owners: List<u32> = [],  // for each hit, the position of its stretch in `waiting`
  slots: List<u32> = [],   // a hash table of positions in `waiting`, plus one
  is_covered: List<Bool> = [],
}

// Counts of samples are under 2^15, so one number can rank a stretch by its uncovered samples, then
// by all its samples, and then by its own number. It's negative once the stretch has been chosen.
type Waiting = Int
const one_shared = 1 << 32
const one_uncovered = 1 << 47

pub fn Chooser.new() -> Chooser { Chooser {} }

// Chooses the best stretches first. The best is the one that shares the most samples. After that,
// samples that no chosen stretch has count first, so that many copies of one part don't crowd out
// the only copy of another. Ties go to the most samples in all, and then to the latest stretch.
pub fn Chooser.choose(edit self, hits: [Hit]) {
  require hits.size < 1 << 15
  claim @chosen.size <= max_compared

  // No stretch shares more samples than the first that's chosen.
  claim hits.is_empty() or (@chosen.size > 0 and shares_most(hits, @chosen[0].stretch))

  // Only a stretch that shares a sample is chosen.
  claim every candidate in @chosen { has_hit(hits, candidate.stretch) }

  @group_by_stretch(hits)
  @chosen.clear()
  @covered = 0
  spec first_ranks = @waiting
  for round in 0..min(max_compared, @waiting.size) {
    invariant @chosen.size == round == @waiting.count(rank => rank < 0)
    invariant @waiting.size == first_ranks.size and @has_ranks_for(hits)
    invariant if round == 0 {
      @waiting == first_ranks
    } else {
      shares_most(hits, @chosen[0].stretch)
    }

    var best = 0, position = 0
    for i, rank in @waiting {
      invariant every j in 0..i { @waiting[j] <= best }
      invariant best == 0 or (best > 0 and 0 <= position < i and @waiting[position] == best)

      position = if rank > best { i } else { position }
      best = max(best, rank)
    }

    prove best > 0
    @waiting[position] = -1
    @chosen.push(Candidate {
      stretch: StretchId(best % one_shared),
      shared: best % one_uncovered / one_shared,
    })

    if best < one_uncovered { continue }
    @covered += best / one_uncovered
    @cover(hits, position)
  }
}

spec fn has_hit(hits: [Hit], stretch: Int) -> Bool {
  any hit in hits { hit.stretch == stretch }
}

spec fn shared_by(hits: [Hit], stretch: Int) -> Int { hits.count(hit => hit.stretch == stretch) }

pub spec fn shares_most(hits: [Hit], stretch: Int) -> Bool {
  every hit in hits { shared_by(hits, hit.stretch) <= shared_by(hits, stretch) }
}

// Each hit's stretch is waiting, ranked by all the samples that it shares.
spec fn Chooser.has_grouped(self, hits: [Hit]) -> Bool {
  @owners.size == hits.size
    and (every i, owner in @owners {
      owner < @waiting.size and @waiting[owner] % one_shared == hits[i].stretch
    })
    and every rank in @waiting {
      rank >= one_uncovered
        and has_hit(hits, rank % one_shared)
        and rank
          == rank % one_shared + shared_by(hits, rank % one_shared) * (one_uncovered + one_shared)
    }
}

// A rank that isn't negative still names its stretch. One that counts no uncovered sample has none,
// so covering never brings a chosen stretch back.
spec fn Chooser.has_ranks_for(self, hits: [Hit]) -> Bool {
  @owners.size == hits.size
    and (every rank in @waiting { rank < 0 or is_rank(hits, rank) })
    and every i, owner in @owners {
      owner < @waiting.size
        and (@waiting[owner] >= one_uncovered or @is_covered.get(hits[i].sample) == true)
    }
}

spec fn is_rank(hits: [Hit], rank: Int) -> Bool {
  rank % one_uncovered >= one_shared and has_hit(hits, rank % one_shared)
}

fn Chooser.group_by_stretch(edit self, hits: [Hit]) {
  require hits.size < 1 << 15
  claim @has_grouped(hits)

  bits = u64(hits.size).bit_width() + 2
  @slots.clear()
  @slots.grow_to(1 << bits, 0)
  @waiting.clear()
  @owners.clear()
  var sample_limit: Size = 0
  spec var stretches: List<StretchId> = []
  spec var places: List<Int> = []
  for done, hit in hits {
    invariant is_power_of_two(@slots.size) and stretches.size == places.size == @waiting.size
    invariant stretches.all_distinct(stretch => stretch)
    invariant @owners.size == done
      and every i, owner in @owners { stretches.get(owner) == hits[i].stretch }
    invariant every k, stretch in stretches {
      shared_by(hits[..done], stretch) > 0
        and @waiting[k] == stretch + shared_by(hits[..done], stretch) * (one_uncovered + one_shared)
    }

    invariant every k, place in places {
      0 <= place < @slots.size and @slots[place] == k + 1 and every other in 0..@slots.size {
        if is_passed(other, home_of(stretches[k], bits), place) { @slots[other] != 0 }
      }
    }

    var slot = home_of(hit.stretch, bits)
    while @slots[slot] != 0 and @waiting[@slots[slot] - 1] % one_shared != hit.stretch {
      invariant 0 <= slot and every other in 0..@slots.size {
        if is_passed(other, home_of(hit.stretch, bits), slot) {
          @slots[other] != 0 and stretches.get(@slots[other] - 1) != hit.stretch
        }
      }

      proof mask_wraps(slot, @slots.size)
      slot = (slot + 1) & (@slots.size - 1)
    }

    if @slots[slot] == 0 {
      prove shared_by(hits[..done], hit.stretch) == 0
      spec stretches = stretches + [hit.stretch]
      spec places = places + [slot]
      @waiting.push(hit.stretch)
      @slots[slot] = u32(@waiting.size)
    }

    @owners.push(@slots[slot] - 1)
    @waiting[@slots[slot] - 1] += one_uncovered + one_shared
    sample_limit = max(sample_limit, hit.sample + 1)
  }

  @is_covered.clear()
  @is_covered.grow_to(sample_limit, false)
}

fn home_of(stretch: StretchId, bits: Int) -> Size {
  require 0 < bits <= 32

  (stretch *% 0x9e37_79b1) >> (32 - bits)
}

// Covers the samples of the stretch at this position, and counts the others' uncovered ones afresh.
fn Chooser.cover(edit self, hits: [Hit], position: Size) {
  proved require @owners.size == hits.size
  proved require every rank in @waiting { rank < 0 or is_rank(hits, rank) }
  proved require every i, owner in @owners {
    owner < @waiting.size
      and (owner == position or @waiting[owner] >= 0 or @is_covered.get(hits[i].sample) == true)
  }

  claim @has_ranks_for(hits) and @waiting.size == old @waiting.size
  claim every k, rank in @waiting { (rank < 0) == ((old @waiting)[k] < 0) }

  for i, hit in hits {
    invariant every sample, was in old @is_covered {
      if was { @is_covered[sample] }
    }

    invariant every j in 0..i {
      if @owners[j] == position { @is_covered.get(hits[j].sample) == true }
    }

    @is_covered[hit.sample] = @is_covered[hit.sample] | (@owners[i] == position)
  }

  for edit rank in @waiting {
    rank = if rank < 0 { rank } else { rank % one_uncovered }
  }

  for i, hit in hits {
    invariant @waiting.size == old @waiting.size and every k, was in old @waiting {
      if was < 0 {
        @waiting[k] < 0
      } else {
        @waiting[k] >= 0 and @waiting[k] % one_uncovered == was % one_uncovered
      }
    }

    invariant every j in 0..i {
      @waiting[@owners[j]] >= one_uncovered or @is_covered.get(hits[j].sample) == true
    }

    @waiting[@owners[i]] += Int(not @is_covered[hit.sample]) * one_uncovered
  }
}
