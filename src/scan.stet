// Measures a store in two passes. The survey chooses the earlier stretches to compare each one
// with, and then the comparisons, which no longer depend on each other, are made and added up.
import cores
import system { FsError }
import ./chunker { Cutter }
import ./compare { Confirmed, Earlier, Share }
import ./sample_index { SlotCount }
import ./store { Reader, Store, Unread }
import ./stretches { StretchId }
import ./survey { Plan, Sampling }
import ./tally { Tally }

// A core takes about this much of the store at a time.
const default_batch_bytes = 4 << 20

pub data FileResult {
  tally: Tally,
  relative: Share? = none,   // the earlier file that was seen to hold the most of this one
  failure: FsError? = none,  // why a part of it couldn't be read
}

// `files` is in the order of the store's.
pub data Findings { files: List<FileResult>, sampling: Sampling }

pub fn measure(
  store: Store,
  slots: SlotCount,
  batch_bytes: Size = default_batch_bytes,
) -> Findings {
  cutter = Cutter.fastest()
  found = survey.run(store, slots, cutter, batch_bytes)
  var start = Ledger.new(store)
  for unread in found.unread { start.note_unread(unread) }
  ids = List
    .filled_by(store.stretch_count(), id => StretchId(id))
    .filter(id => found.plans[id].needs_comparing())
  ledger = cores.fold(
    ids,
    :in_order,
    start,
    id => compare_in_full(store, id, found.plans[id], cutter),
    (edit sums, take comparison) => sums.add(comparison),
  )

  Findings { files: ledger.files, sampling: found.sampling }
}

type Comparison { file: Size, confirmed: Confirmed, unread: List<Unread> }

fn compare_in_full(store: Store, id: StretchId, plan: Plan, cutter: Cutter) -> Comparison {
  var loaded = List<(Size, List<u8>)>(), unread = List<Unread>(), reader = Reader.new()
  for chosen in plan.chosen {
    file = store.file_of(chosen)
    stretch = reader.read(store, chosen) catch e {
      unread.push(Unread { file, reason: e.reason })
      continue
    }

    loaded.push((file, copy stretch))
  }

  file = store.file_of(id)
  bytes = reader.read(store, id) catch e {
    unread.push(Unread { file, reason: e.reason })
    return Comparison { file, confirmed: Confirmed { repeated: 0, shares: [] }, unread }
  }

  var earlier = List<Earlier>()
  for (holder, stretch) in loaded { earlier.push(Earlier { file: holder, bytes: stretch }) }
  Comparison {
    file,
    confirmed: compare.confirm(bytes, chunker.cut(bytes, cutter), earlier),
    unread,
  }
}

// The results so far. Comparisons come in order, so only one file's shares are kept at a time.
type Ledger {
  files: List<FileResult>,
  current_file: Size = 0,
  shares: Map<Size, Int> = Map(),  // how much of the current file each earlier one holds
}

fn Ledger.new(store: Store) -> Ledger {
  Ledger { files: store.files.map(file => FileResult { tally: Tally.new(file.size) }) }
}

fn Ledger.note_unread(edit self, unread: Unread) {
  if @files[unread.file].failure is none { @files[unread.file].failure = unread.reason }
}

fn Ledger.add(edit self, comparison: Comparison) {
  for unread in comparison.unread { @note_unread(unread) }
  if comparison.file != @current_file {
    @current_file = comparison.file
    @shares.clear()
  }

  edit file = @files[comparison.file]
  file.tally.count_repeated(comparison.confirmed.repeated)
  for share in comparison.confirmed.shares {
    edit bytes = @shares.get_or_insert(share.file, 0)
    bytes += share.bytes
    file.relative = closer(comparison.file, file.relative, Share { file: share.file, bytes })
  }
}

// Returns whichever is the closer relative of `file`. A tie goes to the later one.
fn closer(file: Size, best: Share?, other: Share) -> Share? {
  // A file is never related to itself, to a later one, or to one that it shares nothing with.
  claim result == best or (result == other and other.file < file and other.bytes > 0)
  claim if other.file < file and other.bytes > 0 {
    result is some(closest) and closest.bytes >= other.bytes
  }

  claim if best is some(before) { result is some(closest) and closest.bytes >= before.bytes }

  if other.file >= file or other.bytes == 0 { return best }
  before = best else return other
  if (other.bytes, other.file) > (before.bytes, before.file) { other } else { before }
}
