// Takes a store's stretches through the index, from the earliest, and adds up what's confirmed.
//
// Reading, cutting and comparing run on all cores. Only the index needs the stretches in order, so
// the result doesn't depend on the number of cores or the size of a batch.
import cores
import system { FsError }
import ./candidates
import ./chunker { Chunk, Cutter }
import ./compare { Confirmed, Earlier, Share }
import ./sample_index { Index, SlotCount }
import ./store { Reader, Store }
import ./stretches { StretchId }
import ./tally { Tally }

// This many stretches are in memory at once.
const default_batch_size = 128

pub data FileResult {
  tally: Tally,
  relative: Share? = none,   // the earlier file that was seen to hold the most of this one
  failure: FsError? = none,  // why a part of it couldn't be read
}

// `files` is in the order of the store's.
pub data Findings { files: List<FileResult>, index: Index }

pub fn measure(store: Store, slots: SlotCount, batch_size: Size = default_batch_size) -> Findings {
  cutter = Cutter.fastest()
  var index = Index.new(slots), ledger = Ledger.new(store)
  for first in 0..store.stretch_count() by batch_size {
    ids = List.filled_by(min(batch_size, store.stretch_count() - first), i => StretchId(first + i))
    var jobs = List<Job>()
    for outcome in take cores.map(ids, id => read_and_cut(store, id, cutter)) {
      match take outcome {
        :unread(unread) => ledger.note_unread(unread)
        :cut(piece) => {
          chosen = candidates.choose(index.add_stretch(piece.id, piece.chunks))
          jobs.push(Job { piece, chosen })
        }
      }
    }

    for comparison in cores.map(jobs, job => compare_in_full(store, job)) { ledger.add(comparison) }
  }

  Findings { files: ledger.files, index }
}

type Piece { id: StretchId, stretch: List<u8>, chunks: List<Chunk> }
type Unread { file: Size, reason: FsError }
type ReadOutcome = cut(Piece) | unread(Unread)

fn read_and_cut(store: Store, id: StretchId, cutter: Cutter) -> ReadOutcome {
  var reader = Reader.new()
  stretch = reader.read(store, id) catch e {
    return :unread(Unread { file: store.file_of(id), reason: e.reason })
  }

  chunks = chunker.cut(stretch, cutter)
  :cut(Piece { id, stretch, chunks })
}

type Job { piece: Piece, chosen: List<StretchId> }
type Comparison { file: Size, confirmed: Confirmed, unread: List<Unread> }

fn compare_in_full(store: Store, job: Job) -> Comparison {
  var loaded = List<(Size, List<u8>)>(), unread = List<Unread>(), reader = Reader.new()
  for id in job.chosen {
    file = store.file_of(id)
    stretch = reader.read(store, id) catch e {
      unread.push(Unread { file, reason: e.reason })
      continue
    }

    loaded.push((file, copy stretch))
  }

  var earlier = List<Earlier>()
  for (file, stretch) in loaded { earlier.push(Earlier { file, bytes: stretch }) }
  confirmed = compare.confirm(job.piece.stretch, job.piece.chunks, earlier)
  Comparison { file: store.file_of(job.piece.id), confirmed, unread }
}

// The results so far. Comparisons come in order, so only one file's shares are kept at a time.
type Ledger {
  files: List<FileResult>,
  current_file: Size = 0,
  shares: Map<Size, Int> = Map(),  // how much of the current file each earlier one holds
}

fn Ledger.new(store: Store) -> Ledger {
  Ledger { files: store.files.map(file => FileResult { tally: Tally.new(file.size) }) }
}

fn Ledger.note_unread(edit self, unread: Unread) {
  if @files[unread.file].failure is none { @files[unread.file].failure = unread.reason }
}

fn Ledger.add(edit self, comparison: Comparison) {
  for unread in comparison.unread { @note_unread(unread) }
  if comparison.file != @current_file {
    @current_file = comparison.file
    @shares.clear()
  }

  edit file = @files[comparison.file]
  file.tally.count_repeated(comparison.confirmed.repeated)
  for share in comparison.confirmed.shares {
    edit bytes = @shares.get_or_insert(share.file, 0)
    bytes += share.bytes
    file.relative = closer(comparison.file, file.relative, Share { file: share.file, bytes })
  }
}

// Returns whichever is the closer relative of `file`. A tie goes to the later one.
fn closer(file: Size, best: Share?, other: Share) -> Share? {
  // A file is never related to itself, to a later one, or to one that it shares nothing with.
  claim result == best or (result == other and other.file < file and other.bytes > 0)
  claim if other.file < file and other.bytes > 0 {
    result is some(closest) and closest.bytes >= other.bytes
  }

  claim if best is some(before) { result is some(closest) and closest.bytes >= before.bytes }

  if other.file >= file or other.bytes == 0 { return best }
  before = best else return other
  if (other.bytes, other.file) > (before.bytes, before.file) { other } else { before }
}
