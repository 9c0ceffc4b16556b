// The second pass on one core: reads a batch's stretches, and compares each as its plan says.
part never_overstated

import ./chunker { Cutter }
import ./compare { Comparer, Confirmed, Earlier, rules_out, sources_in, stays_ruled_out }
import ./pool { Pool }
import ./reader { Reader, reads_agree }
import ./repeats {
  Piece, held_size, is_cut_of, is_in_any, is_in_file, is_repeat, joined, occurs_in, pieces_occur,
}
import ./sketch { Sketch, Sketches }
import ./store { Store, Unread }
import ./stretches { StretchId }
import ./survey { Plan, Survey }
import ./unpacker { Bookmarks }

// Only a Worker can make one. `pieces` is how it cut the stretch.
pub type Comparison {
  pub readonly stretch: StretchId,
  pub readonly file: Size,
  pub readonly is_whole_file: Bool,
  pub readonly confirmed: Confirmed,
  pieces: ProofOnly<List<Piece>>,
}

pub data Outcome { comparisons: List<Comparison> = [], unread: List<Unread> = [] }

pub type Worker {
  pool: Pool,
  reader: Reader,
  comparer: Comparer,
  unread: List<Unread> = [],
  earlier: List<Earlier> = [],
  put_off: List<(StretchId, Sketch)> = [],
}

pub fn Worker.new(cutter: Cutter, pool_size: Size, take shared: Bookmarks = Map()) -> Worker {
  Worker { pool: Pool.new(cutter, pool_size), reader: Reader.new(shared), comparer: Comparer.new() }
}

pub fn Worker.compare_batch(edit self, store: Store, found: Survey, batch: [StretchId]) -> Outcome {
  // Whatever the stretches hold, nothing is overstated.
  claim every contents: List<List<u8>> {
    if reads_agree(contents) {
      every comparison in result.comparisons { comparison.is_true_of(store, contents) }
    }
  }

  // Each stretch is compared, unless it can't be read, and none is compared twice.
  claim every id in batch { has_comparison(result.comparisons, id) or is_unreadable(id) }
  claim every comparison in result.comparisons { batch.has(comparison.stretch) }
  claim if batch.all_distinct(id => id) { result.comparisons.all_distinct(done => done.stretch) }

  // Each is compared by its own plan.
  claim before Worker.compare(_, _, _, id, plan) { found.plans.get(id) == plan }

  // Every read that fails is noted.
  claim every Reader.read(_, _, id) failed _ { is_noted(result.unread, store, id) }

  @pool.clear()
  var comparisons = List<Comparison>()
  for id in batch {
    invariant every contents: List<List<u8>> {
      if reads_agree(contents) {
        pool_agrees(@pool, contents)
          and every comparison in comparisons { comparison.is_true_of(store, contents) }
      }
    }

    if @pool.is_full() { @pool.clear() }
    comparison = @compare(store, found.sketches, id, found.plans[id]) else continue
    prove every contents: List<List<u8>> {
      if pool_agrees(@pool, contents) { comparison.is_true_of(store, contents) }
    } by {
      exact_is_true(comparison, store, contents, @pool, @earlier)
    }

    comparisons.push(comparison)
  }

  Outcome { comparisons, unread: replace(edit @unread, []) }
}

spec fn has_comparison(comparisons: [Comparison], id: StretchId) -> Bool {
  comparisons.any(comparison => comparison.stretch == id)
}

spec fn is_noted(unread: [Unread], store: Store, id: StretchId) -> Bool {
  unread.any(note => store.is_part_of(id, note.file))
}

spec fn Worker.has_noted_failures(self, store: Store) -> Bool {
  every Reader.read(_, _, id) failed _ { is_noted(@unread, store, id) }
}

spec fn is_given(earlier: [Earlier], stretch: StretchId) -> Bool {
  any other in earlier { other.stretch == stretch }
}

// Each of the stretches to compare with was chosen, is in the pool, and has its own file's number.
spec fn Worker.has_only_chosen(self, store: Store, plan: Plan) -> Bool {
  every other in @earlier {
    plan.chosen().has(other.stretch)
      and @pool.has(other.stretch)
      and store.is_part_of(other.stretch, other.file)
  }
}

// Compares a stretch with those that were chosen for it. One that isn't in the pool has to be read,
// unless its sketch shows that the result would be the same without it.
fn Worker.compare(
  edit self,
  store: Store,
  sketches: Sketches,
  id: StretchId,
  plan: Plan,
) -> Comparison? {
  proved require every chosen in plan.chosen() { chosen < id }

  // The result is exact for the stretches that end up in `earlier`.
  claim @has_only_chosen(store, plan)
  claim if result is some(done) {
    done.stretch == id
      and store.is_part_of(id, done.file)
      and @pool.has(id)
      and done.pieces == @pool.pieces_of(id)
      and done.confirmed.is_exact(done.pieces, sources_in(@pool, @earlier))
  }

  // The first choice is always one of those, unless it can't be read.
  claim if plan.chosen() is [first, ..] { is_given(@earlier, first) or is_unreadable(first) }

  // So is each other choice, unless the new stretch is a whole file and a sketch rules it out.
  claim if result is not none {
    every chosen in plan.chosen() {
      is_given(@earlier, chosen)
        or is_unreadable(chosen)
        or (store.is_whole_file(id)
          and sketches.get(chosen) is some(sketch)
          and @rules_out(sketch, id))
    }
  }

  claim result is not none or is_unreadable(id)
  claim stays_true(@pool, old @pool)
  claim (old @unread).is_prefix_of(@unread) and @has_noted_failures(store)

  (file, is_whole_file) = (store.file_of(id), store.is_whole_file(id))

  // Nothing is put off for a file of several stretches, whose shares are sums that need every part.
  @earlier.clear()
  @put_off.clear()
  for k, stretch in plan.chosen() {
    invariant @has_only_chosen(store, plan)
      and every (other, _) in @put_off { plan.chosen().has(other) }
    invariant every (other, sketch) in @put_off { is_whole_file and sketches.get(other) == sketch }
    invariant every chosen in plan.chosen()[..k] {
      is_given(@earlier, chosen)
        or is_unreadable(chosen)
        or any (other, _) in @put_off { other == chosen }
    }

    invariant (old @unread).is_prefix_of(@unread) and @has_noted_failures(store)

    if not @pool.has(stretch)
        and k > 0
        and is_whole_file
        and sketches.get(stretch) is some(sketch) {
      @put_off.push((stretch, sketch))
    } else {
      @add_earlier(store, stretch)
    }
  }

  if not @load(store, id, plan.chosen().first()) { return none }
  var confirmed = @comparer.confirm(@pool, id, @earlier)
  for i in 0..@put_off.size {
    // Each stretch that's added is followed by a new comparison, so `confirmed` is never stale.
    invariant confirmed.is_exact(@pool.pieces_of(id), sources_in(@pool, @earlier))
    invariant every (other, sketch) in @put_off[..i] {
      is_given(@earlier, other) or is_unreadable(other) or @rules_out(sketch, id)
    }

    invariant @has_only_chosen(store, plan) and @pool.has(id)

    (stretch, sketch) = @put_off[i]
    if @comparer.may_matter(@pool, id, proof_only(@earlier), confirmed, sketch) {
      spec (pieces, sources) = (@pool.pieces_of(id), sources_in(@pool, @earlier))
      @add_earlier(store, stretch)
      prove @pool.pieces_of(id) == pieces and sources.is_prefix_of(sources_in(@pool, @earlier))
      prove every (_, other) in @put_off {
        if rules_out(other, pieces, sources) { @rules_out(other, id) }
      } by {
        stays_ruled_out(other, pieces, sources, sources_in(@pool, @earlier))
      }

      confirmed = @comparer.confirm(@pool, id, @earlier)
    }
  }

  Comparison {
    stretch: id,
    file,
    is_whole_file,
    confirmed,
    pieces: proof_only(@pool.pieces_of(id)),
  }
}

spec fn Worker.rules_out(self, sketch: Sketch, id: StretchId) -> Bool {
  rules_out(sketch, @pool.pieces_of(id), sources_in(@pool, @earlier))
}

spec fn is_unreadable(id: StretchId) -> Bool { Reader.read(stretch: id) failed _ }

fn Worker.add_earlier(edit self, store: Store, stretch: StretchId) {
  if @load(store, stretch, none) {
    @earlier.push(Earlier { file: store.file_of(stretch), stretch })
  }
}

// Reads the stretch into the pool, unless it's there. Returns false if it can't be read.
fn Worker.load(edit self, store: Store, id: StretchId, like: StretchId?) -> Bool {
  claim result == @pool.has(id) and (result or is_unreadable(id))
  claim @pool.keeps_stretches_of(old @pool) and stays_true(@pool, old @pool)
  claim (old @unread).is_prefix_of(@unread) and @has_noted_failures(store)

  if @pool.has(id) { return true }
  @reader.read(store, id) catch e {
    @unread.push(Unread { file: store.file_of(id), reason: e.reason })
    return false
  }

  @pool.add(id, @reader.bytes(), like)
  true
}
