// Checks that a package can be unpacked whole, and keeps where its parts are but not what they
// hold.
import crc
import io
import ./directory { Entry, Flaw, Part, Source }
import ./inflate { Inflater, Malformed }

pub const max_content_size = 16 << 20

// Only `check` can make one.
pub type Package {
  pub readonly parts: List<Part>,  // in the order of the content
  pub readonly size: Size,         // of the content
  pub readonly packed_size: Size,  // of the parts, without their headers
}
  claim @size == @parts.sum(part => part.size) and @size <= 16 * 1024 * 1024
  claim @packed_size == @parts.sum(part => part.packed_size)

// Unpacks every part once, to see that each has the size and the checksum that it's said to.
pub fn check(source: any Source) -> Package fails Flaw | io.Error {
  claim never panics
  claim if succeeds { result.packed_size <= source.size() }

  // It has every part that the directory lists, in order, and each of them passed its check.
  claim if succeeds {
    any directory.entries_of(_) returned listed {
      result.parts == listed.map(entry => entry.part)
        and every entry in listed { has_passed(entry) }
    }
  }

  entries = directory.entries_of(source)
  size = entries.sum(entry => Int(entry.part.size))
  if size > max_content_size { fail Flaw.too_large }
  var inflater = Inflater.new()
  for i, entry in entries {
    invariant every earlier in entries[..i] { has_passed(earlier) }

    check_part(source, entry, edit inflater)
  }

  Package {
    parts: entries.map(entry => entry.part),
    size,
    packed_size: entries.sum(entry => Int(entry.part.packed_size)),
  }
}

spec fn has_passed(entry: Entry) -> Bool {
  any check_part(_, checked, _) returned _ {
    checked.part == entry.part and checked.checksum == entry.checksum
  }
}

// A part is read and unpacked about this many bytes at a time.
const piece_size = 64 * 1024

fn check_part(source: any Source, entry: Entry, edit inflater: Inflater) fails Flaw | io.Error {
  part = entry.part
  var checksum: u32 = 0
  inflater.restart()
  for from in 0..Int(part.size) by piece_size {
    to = min(from + piece_size, part.size)
    checksum = crc.crc32(checksum, unpack(source, part, from, to, edit inflater))
  }

  if part.is_deflated {
    inflate_to(source, part, Int(part.size) + 1, edit inflater)
    if inflater.end() != part.size or inflater.input_at() != part.packed_size {
      fail Flaw.wrong_size
    }
  }

  if checksum != entry.checksum { fail Flaw.wrong_checksum }
}

// Returns the part's bytes between two offsets. If it's deflated, the inflater has to be one that's
// on this part, and that hasn't forgotten any of them.
pub fn unpack(
  source: any Source,
  part: Part,
  from: Size,
  to: Size,
  edit inflater: Inflater,
) -> List<u8> fails Flaw | io.Error {
  require from <= to <= part.size

  if not part.is_deflated { return source.bytes(part.at + from, to - from) }
  inflater.forget_before(from)
  inflate_to(source, part, to, edit inflater)
  if inflater.end() < to { fail Flaw.wrong_size }
  copy inflater.output[from - inflater.start..to - inflater.start]
}

// Goes on until `goal` bytes of the part are out, or its packed bytes say that there are no more.
fn inflate_to(source: any Source, part: Part, goal: inflate.Offset, edit inflater: Inflater)
    fails Flaw | io.Error {
  while inflater.end() < goal and not inflater.is_finished() {
    left = part.packed_size - inflater.input_at()
    input = source.bytes(part.at + inflater.input_at(), min(left, piece_size))
    inflater.inflate(input, left <= piece_size, goal) catch Malformed(_) { fail Flaw.bad_part }
  }
}
