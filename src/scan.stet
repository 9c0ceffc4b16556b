// Measures a store in three passes. The survey chooses the earlier stretches to compare each one
// with, and then the comparisons, which no longer depend on each other, are made and added up. Last
// come the exact copies, which the samples can miss.
import cores
import ./bands
import ./batches { gather }
import ./chunker { Cutter }
import ./compare { Share }
import ./copies { Pair }
import ./jumps
import ./ledger { FileResult, Ledger }
import ./sample_index { SlotCount }
import ./store { Failures, Store }
import ./survey { Sampling, Survey }
import ./tally { Tally }
import ./worker { Outcome, Worker }

// How the work is divided, in bytes or in the things named. None of these changes any result.
pub data Sizes {
  portion: Size = 4 << 20,  // A core surveys about this much of the store at a time.
  group: Size = 4 << 20,    // Related stretches are compared together if they should fit in this.
  pool: Size = 5 << 20,     // A pool that has grown past this is cleared.
  band_files: Size = 16,    // This many long packages are gone through side by side.
  bookmarks: Size = 2048,   // The cores share up to this many, which take about 85 MB.
}

// A core compares a batch at a time. That's sized by what it adds to a pool, where repeats take
// little room. So it needs fewer bytes than a portion does to be worth handing out.
fn Sizes.batch(self) -> Size { @portion / 4 }

// `files` is in the order of the store's. `failures` says why a part of a file couldn't be read.
pub data Findings { files: List<FileResult>, failures: Failures, sampling: Sampling }

pub fn Findings.tally_of(self, store: Store, file: Size) -> Tally {
  require file < store.files.size, file < @files.size
  claim result.total == store.files[file].size and result.repeated == @files[file].repeated
  claim result.on_disk == store.files[file].on_disk and result.saves == @saving_of(store, file)

  // A file never saves more of the disk than storing only its remaining bytes would free.
  claim result.saves == 0 or result.saves + result.remaining <= store.files[file].on_disk

  (document, repeated) = (store.files[file], @files[file].repeated)
  package = store.package_of(file) else return Tally.new(document.size, repeated)
  Tally.of_package(document.size, repeated, package.packed_size, document.on_disk)
}

// A package saves its parts' packed size less its remaining bytes, from 0 up to its repeated ones.
pub spec fn Findings.saving_of(self, store: Store, file: Size) -> Int {
  repeated = @files.get(file)?.repeated else 0
  package = store.package_of(file) else return repeated
  max(0, min(package.packed_size - (package.size - repeated), repeated))
}

pub fn measure(store: Store, slots: SlotCount, sizes: Sizes = Sizes {}) -> Findings {
  measure_with(Cutter.fastest(), store, slots, sizes)
}

fn measure_with(cutter: Cutter, store: Store, slots: SlotCount, sizes: Sizes) -> Findings {
  var found = survey.run(store, slots, cutter, sizes.portion)
  var (files, failures) = compare_stretches(cutter, store, edit found, sizes).into_results()
  count_copies(store, copies.find(store, found.digests, edit failures), edit files)
  Findings { files, failures, sampling: found.sampling }
}

// The second pass. It drops the sketches that it won't need from the survey.
fn compare_stretches(cutter: Cutter, store: Store, edit found: Survey, sizes: Sizes) -> Ledger {
  banded = bands.arrange(store, found.plans, sizes.band_files)
  batches = gather(found.plans, sizes.group, sizes.batch(), banded)
  found.sketches.keep_only(batches.outsiders(found.plans))
  (bookmarks, unmarked) =
    jumps.mark(store, jumps.targets(store, found.plans, batches, sizes.bookmarks))

  var start = Ledger.new(store.files.size, store.stretch_count())
  start.add(Outcome { unread: store.unchecked() + found.unread + unmarked })
  with Desk = Dealer { batch_count: batches.count(), ledger: start } {
    cores.each(min(cores.count(), batches.count()), _ => {
      var worker = Worker.new(cutter, sizes.pool, bookmarks)
      while Desk.next_batch() is some(number) {
        Desk.hand_in(worker.compare_batch(store, found, batches.at(number)))
      }
    })

    Desk.close()
  }
}

fn count_copies(store: Store, pairs: [Pair], edit files: [FileResult]) {
  proved require pairs.all_distinct(pair => pair.file)

  // A copy is wholly repeated, and shares all of its bytes with its original.
  claim every pair in pairs { is_whole_copy(store, files, pair) }

  // Every other file's result stays as it was.
  claim every file, was in old files {
    files.get(file) == was or pairs.any(pair => pair.file == file)
  }

  for pair in pairs {
    size = store.files[pair.file].size
    files[pair.file] = FileResult {
      repeated: size,
      relative: Share { file: pair.earlier, bytes: size },
    }
  }
}

spec fn is_whole_copy(store: Store, files: [FileResult], pair: Pair) -> Bool {
  files.get(pair.file) is some(result)
    and store.files.get(pair.file) is some(document)
    and result.repeated == document.size
    and result.relative == Share { file: pair.earlier, bytes: document.size }
}

// Each core keeps its pool's memory, so they come here for work, and aren't handed it by a fold.
locked port Desk = Dealer { next_batch, hand_in, close }

type Dealer { batch_count: Size, dealt: Size = 0, ledger: Ledger }
  claim @dealt <= @batch_count
  claim every method except [next_batch] {
    @dealt == old @dealt and @batch_count == old @batch_count
  }

fn Dealer.next_batch(edit self) -> Size? {
  // Each batch is dealt once, in order.
  claim result == if old @dealt < @batch_count { old @dealt } else { none }
  claim @dealt == min(old @dealt + 1, @batch_count) and @batch_count == old @batch_count

  if @dealt == @batch_count { return none }
  @dealt += 1
  @dealt - 1
}

fn Dealer.hand_in(edit self, outcome: Outcome) { @ledger.add(outcome) }

fn Dealer.close(edit self) -> Ledger { replace(edit @ledger, Ledger.new(0, 0)) }
