// The first pass: takes each stretch's samples through the index, and notes what to compare it
// with.
//
// Each core reads, cuts and hashes a portion of the store at a time. The index takes the stretches
// in order, so the result doesn't depend on the number of cores or the size of a portion.
import cores
import ./candidates { Candidate, Chooser, max_compared, shares_most }
import ./chunker { Cutter }
import ./digest { digest_of }
import ./reader { Reader }
import ./sample_index { Hit, Index, Sampler, SlotCount }
import ./sketch { Sketch, Sketches }
import ./store { Store, Unread }
import ./stretches { StretchId }

// What the second pass has to do for one stretch.
pub type Plan {
  earlier: [StretchId; max_compared],
  pub readonly weaknesses: [u8; max_compared],  // of the link to each of those
  count: u8,
  may_repeat_itself: Bool,
  pub readonly pool_size: u32,  // about how much it adds to a pool that has the chosen stretches
}
  claim @count <= max_compared

// A link's weakness is 0 if half of the samples are shared, 1 if a quarter are, and so on to this.
pub const weakest_link = 3

pub fn Plan.new(
  chosen: [Candidate],
  sample_count: Size,
  pool_size: Size,
  may_repeat_itself: Bool,
) -> Plan {
  require chosen.size <= max_compared
  claim result.chosen() == chosen.map(candidate => candidate.stretch)
  claim result.needs_comparing() == (may_repeat_itself or not chosen.is_empty())

  var earlier = [StretchId(0); max_compared], weaknesses = [u8(0); max_compared]
  for k, candidate in chosen {
    earlier[k] = candidate.stretch
    for halvings in 1..=weakest_link {
      weaknesses[k] += u8(Int(candidate.shared << halvings < sample_count))
    }
  }

  Plan { earlier, weaknesses, count: u8(chosen.size), may_repeat_itself, pool_size: u32(pool_size) }
}

pub fn Plan.chosen(self) -> [StretchId] { @earlier[..@count] }

pub fn Plan.needs_comparing(self) -> Bool { @may_repeat_itself or @count > 0 }

// Each stretch's plan chooses only stretches that come before it.
pub spec fn choose_earlier(plans: [Plan]) -> Bool {
  every id, plan in plans {
    every chosen in plan.chosen() { chosen < id }
  }
}

// How the index ended up.
pub data Sampling { sample_count: Size, level: Size }

// There's a plan for each stretch, and a sketch for each that's a whole file. Each file has a
// digest of all its chunks, which is the same for identical files that were read in full.
pub type Survey {
  pub readonly plans: List<Plan>,
  pub sketches: Sketches,
  pub readonly digests: List<u64>,
  pub readonly unread: List<Unread>,
  pub readonly sampling: Sampling,
}
  claim choose_earlier(@plans)

pub fn run(store: Store, slots: SlotCount, cutter: Cutter, portion_bytes: Size) -> Survey {
  // A stretch that a sketch rules out is a whole file, so it can't add to another's share.
  claim before Sketches.add(_, id, _) { id < store.stretch_count() and store.is_whole_file(id) }

  var start = Planner {
    index: Index.new(slots),
    plans: [],
    sketches: Sketches.new(store.files.size),
    digests: List.filled(store.files.size, 0),
    unread: [],
    hits: [],
    chooser: Chooser.new(),
  }

  start.plans.reserve(store.stretch_count())
  Planner { index, plans, sketches, digests, unread, .. } = cores.fold(
    portions_of(store, portion_bytes),
    :in_order,
    start,
    ((first, end)) => sample_portion(store, first, end, cutter),
    (edit planner, take portion) => planner.add(store, portion),
  )

  Survey {
    plans,
    sketches,
    digests,
    unread,
    sampling: Sampling { sample_count: index.sample_count, level: index.level },
  }
}

// Returns the start and the end of each run of stretches that takes as long as reading `bytes`. A
// package isn't divided, since each core would have to unpack it from its start.
fn portions_of(store: Store, bytes: Size) -> List<(Size, Size)> {
  var portions = List<(Size, Size)>(), first: Size = 0, filled = 0
  for end in 1..=store.stretch_count() {
    filled += store.cost_of(StretchId(end - 1))
    if end == store.stretch_count()
        or (filled >= bytes and can_begin_portion(store, StretchId(end))) {
      portions.push((first, end))
      (first, filled) = (end, 0)
    }
  }

  portions
}

fn can_begin_portion(store: Store, id: StretchId) -> Bool {
  store.position_of(id) == 0 or not store.is_long_package(store.file_of(id))
}

// Each stretch's samples follow the one before's. A stretch that couldn't be read has none.
type Portion { stretches: List<Sampled> = [], samples: List<u64> = [], unread: List<Unread> = [] }

type Sampled {
  samples_end: Size,
  sketch: Sketch,
  digest: u64 = 0,
  head_start: Size = 0,
  may_repeat_itself: Bool = false,
}

fn sample_portion(store: Store, first: Size, end: Size, cutter: Cutter) -> Portion {
  var portion = Portion {}
  var reader = Reader.new()
  var sampler = Sampler.new()
  var fingerprints = List<u64>()
  var sizes = List.filled(chunker.most_chunks_in(stretches.max_size), u16(0))
  for id in StretchId(first)..StretchId(end) {
    reader.read(store, id) catch e {
      portion.unread.push(Unread { file: store.file_of(id), reason: e.reason })
      portion.stretches.push(Sampled { samples_end: portion.samples.size, sketch: Sketch.of([]) })
      continue
    }

    fingerprints.clear()
    count = cutter.cut_sizes(reader.bytes(), edit sizes, edit fingerprints)
    different = sampler.add_samples(fingerprints, edit portion.samples)
    portion.stretches.push(Sampled {
      samples_end: portion.samples.size,
      sketch: Sketch.of(fingerprints),
      digest: digest_of(fingerprints),
      head_start: sample_index.head_start(different),
      may_repeat_itself: different < count,
    })
  }

  portion
}

type Planner {
  index: Index,
  plans: List<Plan>,
  sketches: Sketches,
  digests: List<u64>,
  unread: List<Unread>,
  hits: List<Hit>,
  chooser: Chooser,
}
  claim choose_earlier(@plans)

fn Planner.add(edit self, store: Store, portion: Portion) {
  @unread.extend(portion.unread)
  var start: Size = 0
  for stretch in portion.stretches {
    @add_plan(store, stretch, portion.samples[start..stretch.samples_end])
    start = stretch.samples_end
  }
}

// Takes the next stretch through the index.
fn Planner.add_plan(edit self, store: Store, stretch: Sampled, samples: [u64]) {
  claim @plans.size == old @plans.size + 1 and @plans[..old @plans.size] == old @plans

  // Of the stretches that its samples pointed to, its plan begins with one that shares the most.
  claim last Index.add_stretch(_, new, _, _, hits) returned _
    and new == old @plans.size
    and (hits.is_empty()
      or (@plans[new].chosen().first() is some(first) and shares_most(hits, first)))

  // No choice is left out of it.
  claim @plans[old @plans.size].chosen() == @chooser.chosen.map(candidate => candidate.stretch)

  id = StretchId(@plans.size)
  sample_count = @index.add_stretch(id, samples, stretch.head_start, edit @hits)
  @chooser.choose(@hits)

  // The samples suggest how much is new. The rest only needs its chunks' numbers, but it counts
  // for more, so that no group takes so long that the other cores are left waiting.
  size = store.size_of(id)
  new_size = if sample_count == 0 { size } else { size - size * @chooser.covered / sample_count }
  pool_size = new_size + store.cost_of(id) / 32
  @plans.push(Plan.new(@chooser.chosen, sample_count, pool_size, stretch.may_repeat_itself))
  if store.is_whole_file(id) { @sketches.add(id, stretch.sketch) }
  edit digest = @digests[store.file_of(id)]
  digest = digest_of([digest, stretch.digest])
}
