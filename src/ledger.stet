// Adds up the comparisons into each file's repeated bytes and closest relative.
import ./compare { Share }
import ./store { Failures, Unread }
import ./worker { Comparison, Outcome }

pub data FileResult {
  repeated: Size = 0,
  relative: Share? = none,  // the earlier file that was seen to hold the most of this one
}

// The results so far, which don't depend on the order that comparisons come in.
pub type Ledger {
  pub readonly files: List<FileResult>,
  pub readonly failures: Failures = Map(),
  shares: Map<(Size, Size), Int> = Map(),  // how much of a long file each earlier one holds
  is_counted: List<Bool>,                  // for each stretch
  counted: ProofOnly<List<Comparison>> = proof_only([]),
}
  // No stretch is counted twice.
  claim @counted.all_distinct(done => done.stretch)
  claim every done in @counted { @is_counted.get(done.stretch) == true }
  // A file's repeated bytes are those of its own stretches.
  claim every number, file in @files { file.repeated == repeated_in(@counted, number) }
  // Its relative is an earlier file, which was seen to hold the bytes that they're said to share.
  claim every number, file in @files {
    if file.relative is some(relative) {
      relative.file < number and 0 < relative.bytes <= shared_in(@counted, number, relative.file)
    }
  }
  claim every (file, other), bytes in @shares { bytes <= shared_in(@counted, file, other) }

spec fn repeated_in(counted: [Comparison], file: Int) -> Int {
  counted.sum(done => if done.file == file { done.confirmed.repeated } else { 0 })
}

spec fn shared_in(counted: [Comparison], file: Int, other: Int) -> Int {
  claim result >= 0

  counted.sum(done => if done.file == file { share_of(done.confirmed.shares, other) } else { 0 })
}

spec fn share_of(shares: [Share], file: Int) -> Int {
  claim result >= 0

  shares.sum(share => if share.file == file { share.bytes } else { 0 })
}

pub fn Ledger.new(file_count: Size, stretch_count: Size) -> Ledger {
  claim result.counted.is_empty() and result.files.size == file_count

  Ledger {
    files: List.filled(file_count, FileResult {}),
    is_counted: List.filled(stretch_count, false),
  }
}

pub fn Ledger.into_results(take self) -> (List<FileResult>, Failures) {
  (take @files, take @failures)
}

fn Ledger.note_unread(edit self, unread: Unread) {
  _ = @failures.get_or_insert(unread.file, unread.reason)
}

pub fn Ledger.add(edit self, outcome: Outcome) {
  claim @counted == old @counted + outcome.comparisons

  // No file that couldn't be read is forgotten.
  claim every unread in outcome.unread { @failures.has(unread.file) }
  claim every file, _ in old @failures { @failures.has(file) }

  for unread in outcome.unread { @note_unread(unread) }
  for comparison in outcome.comparisons { @count(comparison) }
}

fn Ledger.count(edit self, comparison: Comparison) {
  // No proof follows a batch from one core to another, so this is checked on every call.
  require not @is_counted[comparison.stretch]
  claim @counted == old @counted + [comparison]

  @is_counted[comparison.stretch] = true
  edit file = @files[comparison.file]
  file.repeated += comparison.confirmed.repeated
  spec shares = comparison.confirmed.shares
  for i, share in comparison.confirmed.shares {
    invariant if file.relative is some(relative) {
      relative.file < comparison.file
        and 0
          < relative.bytes
          <= shared_in(@counted, comparison.file, relative.file)
            + share_of(shares[..i], relative.file)
    }

    invariant every (number, other), sum in @shares {
      sum
        <= shared_in(@counted, number, other)
          + if number == comparison.file { share_of(shares[..i], other) } else { 0 }
    }

    var bytes = share.bytes
    if not comparison.is_whole_file {
      edit sum = @shares.get_or_insert((comparison.file, share.file), 0)
      sum += bytes
      bytes = sum
    }

    file.relative = closer(comparison.file, file.relative, Share { file: share.file, bytes })
  }

  @counted = proof_only(@counted + [comparison])
}

// Returns whichever is the closer relative of `file`. A tie goes to the later one.
fn closer(file: Size, best: Share?, other: Share) -> Share? {
  // A file is never related to itself, to a later one, or to one that it shares nothing with.
  claim result == best or (result == other and other.file < file and other.bytes > 0)
  claim if other.file < file and other.bytes > 0 {
    result is some(closest) and closest.bytes >= other.bytes
  }

  claim if best is some(before) { result is some(closest) and closest.bytes >= before.bytes }

  if other.file >= file or other.bytes == 0 { return best }
  before = best else return other
  if (other.bytes, other.file) > (before.bytes, before.file) { other } else { before }
}
