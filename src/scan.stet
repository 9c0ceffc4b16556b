// Measures a store in two passes. The survey chooses the earlier stretches to compare each one
// with, and then the comparisons, which no longer depend on each other, are made and added up.
import cores
import system { FsError }
import ./chunker { Cutter }
import ./compare { Comparer, Confirmed, Earlier, Share }
import ./groups
import ./pool { Pool }
import ./sample_index { SlotCount }
import ./sketch { Sketch, Sketches }
import ./store { Reader, Store, Unread }
import ./stretches { StretchId }
import ./survey { Plan, Sampling, Survey }
import ./tally { Tally }

// How the work is divided, in bytes. None of these changes any result.
pub data Sizes {
  batch: Size = 4 << 20,  // A core surveys about this much of the store at a time.
  group: Size = 4 << 20,  // Related stretches are compared together if they should fit in this.
  pool: Size = 5 << 20,   // A pool that has grown past this is cleared.
}

pub data FileResult {
  repeated: Size = 0,
  relative: Share? = none,  // the earlier file that was seen to hold the most of this one
}

// `files` is in the order of the store's. `failures` says why a part of a file couldn't be read.
pub data Findings { files: List<FileResult>, failures: Map<Size, FsError>, sampling: Sampling }

pub fn Findings.tally_of(self, store: Store, file: Size) -> Tally {
  var tally = Tally.new(store.files[file].size)
  tally.count_repeated(@files[file].repeated)
  tally
}

pub fn measure(store: Store, slots: SlotCount, sizes: Sizes = Sizes {}) -> Findings {
  cutter = Cutter.fastest()
  var found = survey.run(store, slots, cutter, sizes.batch)
  batches = groups.gather(found.plans, sizes.group, sizes.batch / 4)
  found.sketches.keep_only(batches.outsiders(found.plans))
  var start = Ledger.new(store)
  start.add(Outcome { unread: found.unread })
  ledger = with Desk = Dealer { batch_count: batches.count(), ledger: start } {
    cores.each(min(cores.count(), batches.count()), _ => {
      var worker = Worker.new(cutter, sizes.pool)
      while Desk.next_batch() is some(number) {
        Desk.hand_in(worker.compare_batch(store, found, batches.at(number)))
      }
    })

    Desk.close()
  }

  Findings { files: ledger.files, failures: ledger.failures, sampling: found.sampling }
}

// Each core keeps its pool's memory, so they come here for work, and aren't handed it by a fold.
locked port Desk = Dealer { next_batch, hand_in, close }

type Dealer { batch_count: Size, dealt: Size = 0, ledger: Ledger }

fn Dealer.next_batch(edit self) -> Size? {
  if @dealt == @batch_count { return none }
  @dealt += 1
  @dealt - 1
}

fn Dealer.hand_in(edit self, outcome: Outcome) { @ledger.add(outcome) }

fn Dealer.close(edit self) -> Ledger { replace(edit @ledger, Ledger { files: [] }) }

type Comparison { file: Size, is_whole_file: Bool, confirmed: Confirmed }
type Outcome { comparisons: List<Comparison> = [], unread: List<Unread> = [] }

type Worker {
  pool: Pool,
  reader: Reader,
  comparer: Comparer,
  outcome: Outcome,
  earlier: List<Earlier> = [],
  put_off: List<(StretchId, Sketch)> = [],
}

fn Worker.new(cutter: Cutter, pool_size: Size) -> Worker {
  Worker {
    pool: Pool.new(cutter, pool_size),
    reader: Reader.new(),
    comparer: Comparer.new(),
    outcome: Outcome {},
  }
}

fn Worker.compare_batch(edit self, store: Store, found: Survey, batch: [StretchId]) -> Outcome {
  @pool.clear()
  for id in batch {
    if @pool.is_full() { @pool.clear() }
    @compare(store, found.sketches, id, found.plans[id])
  }

  replace(edit @outcome, Outcome {})
}

// Compares a stretch with those that were chosen for it. One that isn't in the pool has to be read,
// unless its sketch shows that the result would be the same without it.
fn Worker.compare(edit self, store: Store, sketches: Sketches, id: StretchId, plan: Plan) {
  (file, is_whole_file) = (store.file_of(id), store.is_whole_file(id))

  // Nothing is put off for a file of several stretches, whose shares are sums that need every part.
  @earlier.clear()
  @put_off.clear()
  for k, stretch in plan.chosen() {
    if @pool.has(stretch) {
      @earlier.push(Earlier { file: store.file_of(stretch), stretch })
    } else if k > 0 and is_whole_file and sketches.get(stretch) is some(sketch) {
      @put_off.push((stretch, sketch))
    } else {
      @add_earlier(store, stretch)
    }
  }

  if not @pool.has(id) and not @load(store, id, plan.chosen().first()) { return }
  var confirmed = @comparer.confirm(@pool, id, @earlier)
  for i in 0..@put_off.size {
    (stretch, sketch) = @put_off[i]
    closest = confirmed.shares.max_by(share => share.bytes)?.bytes else 0
    if @comparer.may_matter(@pool, id, sketch, closest) {
      @add_earlier(store, stretch)
      confirmed = @comparer.confirm(@pool, id, @earlier)
    }
  }

  @outcome.comparisons.push(Comparison { file, is_whole_file, confirmed })
}

fn Worker.add_earlier(edit self, store: Store, stretch: StretchId) {
  if @load(store, stretch, none) {
    @earlier.push(Earlier { file: store.file_of(stretch), stretch })
  }
}

// Reads the stretch into the pool. Returns false if it can't be read.
fn Worker.load(edit self, store: Store, id: StretchId, like: StretchId?) -> Bool {
  @reader.read(store, id) catch e {
    @outcome.unread.push(Unread { file: store.file_of(id), reason: e.reason })
    return false
  }

  @pool.add(id, @reader.bytes(), like)
  true
}

// The results so far, which don't depend on the order that comparisons come in.
type Ledger {
  files: List<FileResult>,
  failures: Map<Size, FsError> = Map(),
  shares: Map<(Size, Size), Int> = Map(),  // how much of a long file each earlier one holds
}

fn Ledger.new(store: Store) -> Ledger {
  Ledger { files: List.filled(store.files.size, FileResult {}) }
}

fn Ledger.note_unread(edit self, unread: Unread) {
  _ = @failures.get_or_insert(unread.file, unread.reason)
}

fn Ledger.add(edit self, outcome: Outcome) {
  for unread in outcome.unread { @note_unread(unread) }
  for comparison in outcome.comparisons { @count(comparison) }
}

fn Ledger.count(edit self, comparison: Comparison) {
  edit file = @files[comparison.file]
  file.repeated += comparison.confirmed.repeated
  for share in comparison.confirmed.shares {
    var bytes = share.bytes
    if not comparison.is_whole_file {
      edit sum = @shares.get_or_insert((comparison.file, share.file), 0)
      sum += bytes
      bytes = sum
    }

    file.relative = closer(comparison.file, file.relative, Share { file: share.file, bytes })
  }
}

// Returns whichever is the closer relative of `file`. A tie goes to the later one.
fn closer(file: Size, best: Share?, other: Share) -> Share? {
  // A file is never related to itself, to a later one, or to one that it shares nothing with.
  claim result == best or (result == other and other.file < file and other.bytes > 0)
  claim if other.file < file and other.bytes > 0 {
    result is some(closest) and closest.bytes >= other.bytes
  }

  claim if best is some(before) { result is some(closest) and closest.bytes >= before.bytes }

  if other.file >= file or other.bytes == 0 { return best }
  before = best else return other
  if (other.bytes, other.file) > (before.bytes, before.file) { other } else { before }
}
