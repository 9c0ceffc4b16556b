// Adds up the comparisons into each file's repeated bytes and closest relative.
import system { FsError }
import ./compare { Share }
import ./store { Unread }
import ./worker { Comparison, Outcome }

pub data FileResult {
  repeated: Size = 0,
  relative: Share? = none,  // the earlier file that was seen to hold the most of this one
}

// The results so far, which don't depend on the order that comparisons come in.
pub type Ledger {
  pub readonly files: List<FileResult>,
  pub readonly failures: Map<Size, FsError> = Map(),
  shares: Map<(Size, Size), Int> = Map(),  // how much of a long file each earlier one holds
}

pub fn Ledger.new(file_count: Size) -> Ledger {
  Ledger { files: List.filled(file_count, FileResult {}) }
}

fn Ledger.note_unread(edit self, unread: Unread) {
  _ = @failures.get_or_insert(unread.file, unread.reason)
}

pub fn Ledger.add(edit self, outcome: Outcome) {
  for unread in outcome.unread { @note_unread(unread) }
  for comparison in outcome.comparisons { @count(comparison) }
}

fn Ledger.count(edit self, comparison: Comparison) {
  edit file = @files[comparison.file]
  file.repeated += comparison.confirmed.repeated
  for share in comparison.confirmed.shares {
    var bytes = share.bytes
    if not comparison.is_whole_file {
      edit sum = @shares.get_or_insert((comparison.file, share.file), 0)
      sum += bytes
      bytes = sum
    }

    file.relative = closer(comparison.file, file.relative, Share { file: share.file, bytes })
  }
}

// Returns whichever is the closer relative of `file`. A tie goes to the later one.
fn closer(file: Size, best: Share?, other: Share) -> Share? {
  // A file is never related to itself, to a later one, or to one that it shares nothing with.
  claim result == best or (result == other and other.file < file and other.bytes > 0)
  claim if other.file < file and other.bytes > 0 {
    result is some(closest) and closest.bytes >= other.bytes
  }

  claim if best is some(before) { result is some(closest) and closest.bytes >= before.bytes }

  if other.file >= file or other.bytes == 0 { return best }
  before = best else return other
  if (other.bytes, other.file) > (before.bytes, before.file) { other } else { before }
}
