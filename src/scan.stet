// Measures a store in two passes. The survey chooses the earlier stretches to compare each one
// with, and then the comparisons, which no longer depend on each other, are made and added up.
import cores
import system { FsError }
import ./chunker { Cutter }
import ./compare { Comparer, Confirmed, Earlier, Share }
import ./groups
import ./pool { Pool }
import ./sample_index { SlotCount }
import ./store { Reader, Store, Unread }
import ./stretches { StretchId }
import ./survey { Plan, Sampling }
import ./tally { Tally }

// A core takes about this much of the store at a time.
const default_batch_bytes = 4 << 20

pub data FileResult {
  repeated: Size = 0,
  relative: Share? = none,  // the earlier file that was seen to hold the most of this one
}

// `files` is in the order of the store's. `failures` says why a part of a file couldn't be read.
pub data Findings { files: List<FileResult>, failures: Map<Size, FsError>, sampling: Sampling }

pub fn Findings.tally_of(self, store: Store, file: Size) -> Tally {
  var tally = Tally.new(store.files[file].size)
  tally.count_repeated(@files[file].repeated)
  tally
}

pub fn measure(
  store: Store,
  slots: SlotCount,
  batch_bytes: Size = default_batch_bytes,
) -> Findings {
  cutter = Cutter.fastest()
  found = survey.run(store, slots, cutter, batch_bytes)
  var start = Ledger.new(store)
  for unread in found.unread { start.note_unread(unread) }
  batches = groups.gather(found.plans, max_group_size, batch_bytes / 4)
  ledger = cores.fold(
    List.filled_by(batches.count(), number => number),
    :any_order,
    start,
    number => {
      var worker = Worker.new(cutter)
      for id in batches.at(number) { worker.compare(store, id, found.plans[id]) }
      worker.outcome
    },
    (edit sums, take outcome) => sums.add(store, outcome),
  )

  Findings { files: ledger.files, failures: ledger.failures, sampling: found.sampling }
}

const max_group_size = 8 << 20

// A pool that has grown past this is cleared, and what's needed again is read again.
const max_pool_size = 12 << 20

type Comparison { file: Size, confirmed: Confirmed }
type Outcome { comparisons: List<Comparison> = [], unread: List<Unread> = [] }
type Worker { pool: Pool, reader: Reader, comparer: Comparer, outcome: Outcome }

fn Worker.new(cutter: Cutter) -> Worker {
  Worker {
    pool: Pool.new(cutter),
    reader: Reader.new(),
    comparer: Comparer.new(),
    outcome: Outcome {},
  }
}

fn Worker.compare(edit self, store: Store, id: StretchId, plan: Plan) {
  if @pool.size() > max_pool_size { @pool.clear() }
  var earlier = List<Earlier>()
  for chosen in plan.chosen() {
    if @load(store, chosen, none) {
      earlier.push(Earlier { file: store.file_of(chosen), stretch: chosen })
    }
  }

  if not @load(store, id, plan.chosen().first()) { return }
  confirmed = @comparer.confirm(@pool, id, earlier)
  @outcome.comparisons.push(Comparison { file: store.file_of(id), confirmed })
}

// Reads the stretch into the pool unless it's there already. Returns false if it can't be read.
fn Worker.load(edit self, store: Store, id: StretchId, like: StretchId?) -> Bool {
  if @pool.has(id) { return true }
  edit bytes = @reader.read(store, id) catch e {
    @outcome.unread.push(Unread { file: store.file_of(id), reason: e.reason })
    return false
  }

  @pool.add(id, bytes, like)
  true
}

// The results so far, which don't depend on the order that comparisons come in.
type Ledger {
  files: List<FileResult>,
  failures: Map<Size, FsError> = Map(),
  shares: Map<(Size, Size), Int> = Map(),  // how much of a long file each earlier one holds
}

fn Ledger.new(store: Store) -> Ledger {
  Ledger { files: List.filled(store.files.size, FileResult {}) }
}

fn Ledger.note_unread(edit self, unread: Unread) {
  _ = @failures.get_or_insert(unread.file, unread.reason)
}

fn Ledger.add(edit self, store: Store, outcome: Outcome) {
  for unread in outcome.unread { @note_unread(unread) }
  for comparison in outcome.comparisons { @count(store, comparison) }
}

fn Ledger.count(edit self, store: Store, comparison: Comparison) {
  edit file = @files[comparison.file]
  file.repeated += comparison.confirmed.repeated
  for share in comparison.confirmed.shares {
    var bytes = share.bytes
    if stretches.count_in(store.files[comparison.file].size) > 1 {
      edit sum = @shares.get_or_insert((comparison.file, share.file), 0)
      sum += bytes
      bytes = sum
    }

    file.relative = closer(comparison.file, file.relative, Share { file: share.file, bytes })
  }
}

// Returns whichever is the closer relative of `file`. A tie goes to the later one.
fn closer(file: Size, best: Share?, other: Share) -> Share? {
  // A file is never related to itself, to a later one, or to one that it shares nothing with.
  claim result == best or (result == other and other.file < file and other.bytes > 0)
  claim if other.file < file and other.bytes > 0 {
    result is some(closest) and closest.bytes >= other.bytes
  }

  claim if best is some(before) { result is some(closest) and closest.bytes >= before.bytes }

  if other.file >= file or other.bytes == 0 { return best }
  before = best else return other
  if (other.bytes, other.file) > (before.bytes, before.file) { other } else { before }
}
