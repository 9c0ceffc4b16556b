// The second pass on one core: reads a batch's stretches, and compares each as its plan says.
import ./chunker { Cutter }
import ./compare { Comparer, Confirmed, Earlier }
import ./pool { Pool }
import ./sketch { Sketch, Sketches }
import ./store { Reader, Store, Unread }
import ./stretches { StretchId }
import ./survey { Plan, Survey }

pub data Comparison { file: Size, is_whole_file: Bool, confirmed: Confirmed }
pub data Outcome { comparisons: List<Comparison> = [], unread: List<Unread> = [] }

pub type Worker {
  pool: Pool,
  reader: Reader,
  comparer: Comparer,
  pub readonly outcome: Outcome,
  earlier: List<Earlier> = [],
  put_off: List<(StretchId, Sketch)> = [],
}

pub fn Worker.new(cutter: Cutter, pool_size: Size) -> Worker {
  Worker {
    pool: Pool.new(cutter, pool_size),
    reader: Reader.new(),
    comparer: Comparer.new(),
    outcome: Outcome {},
  }
}

pub fn Worker.compare_batch(edit self, store: Store, found: Survey, batch: [StretchId]) -> Outcome {
  @pool.clear()
  for id in batch {
    if @pool.is_full() { @pool.clear() }
    @compare(store, found.sketches, id, found.plans[id])
  }

  replace(edit @outcome, Outcome {})
}

// Compares a stretch with those that were chosen for it. One that isn't in the pool has to be read,
// unless its sketch shows that the result would be the same without it.
pub fn Worker.compare(edit self, store: Store, sketches: Sketches, id: StretchId, plan: Plan) {
  (file, is_whole_file) = (store.file_of(id), store.is_whole_file(id))

  // Nothing is put off for a file of several stretches, whose shares are sums that need every part.
  @earlier.clear()
  @put_off.clear()
  for k, stretch in plan.chosen() {
    if @pool.has(stretch) {
      @earlier.push(Earlier { file: store.file_of(stretch), stretch })
    } else if k > 0 and is_whole_file and sketches.get(stretch) is some(sketch) {
      @put_off.push((stretch, sketch))
    } else {
      @add_earlier(store, stretch)
    }
  }

  if not @pool.has(id) and not @load(store, id, plan.chosen().first()) { return }
  var confirmed = @comparer.confirm(@pool, id, @earlier)
  for i in 0..@put_off.size {
    (stretch, sketch) = @put_off[i]
    closest = confirmed.shares.max_by(share => share.bytes)?.bytes else 0
    if @comparer.may_matter(@pool, id, sketch, closest) {
      @add_earlier(store, stretch)
      confirmed = @comparer.confirm(@pool, id, @earlier)
    }
  }

  @outcome.comparisons.push(Comparison { file, is_whole_file, confirmed })
}

fn Worker.add_earlier(edit self, store: Store, stretch: StretchId) {
  if @load(store, stretch, none) {
    @earlier.push(Earlier { file: store.file_of(stretch), stretch })
  }
}

// Reads the stretch into the pool. Returns false if it can't be read.
fn Worker.load(edit self, store: Store, id: StretchId, like: StretchId?) -> Bool {
  @reader.read(store, id) catch e {
    @outcome.unread.push(Unread { file: store.file_of(id), reason: e.reason })
    return false
  }

  @pool.add(id, @reader.bytes(), like)
  true
}
