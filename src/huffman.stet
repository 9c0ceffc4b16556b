// The prefix codes of DEFLATE (RFC 1951), which are given by the length of each symbol's code.
must not panic

const max_length = 15
pub const max_symbols = 288

type Symbol = u16 where it < max_symbols

// Zero is for a symbol that has no code.
pub type Length = u8 where it <= max_length

// Most codes are no longer than this, and are found in one step.
const quick_bits = 10

// An entry of `quick` is a symbol times 16 plus its length, or zero if the code is longer. The
// codes of one length are consecutive numbers, in the order of their symbols.
pub type Code {
  quick: [u16; 1 << quick_bits] = [0; 1 << quick_bits],
  symbols: [Symbol; max_symbols] = [0; max_symbols],  // in the order of their codes
  runs: [Run; max_length + 1] = [Run {}; max_length + 1],
}

// The first code of one length, where its symbol is in `symbols`, and how many there are.
type Run { code: u16 = 0, start: u16 = 0, count: u16 = 0 }
  where start + count <= max_symbols and code + count <= 1 << max_length

// Returns a code that has no symbols.
pub fn Code.new() -> Code { Code {} }

// Returns false if there are too many codes of these lengths, or too few to use up every pattern of
// bits. As in zlib, there may be none at all, or just one of one bit.
pub fn Code.set_lengths(edit self, lengths: [Length]) -> Bool {
  require lengths.size <= max_symbols

  var counts = [u16(0); max_length + 1]
  for i, length in lengths {
    invariant every other in 0..=max_length { counts[other] == count_of(lengths[..i], other) }

    counts[length] += 1
  }

  var code = 0, start = 0, places = [0; max_length + 1]
  for length in 1..max_length + 1 {
    invariant every shorter in 1..length {
      places[shorter] == @runs[shorter].start and @runs[shorter].count == counts[shorter]
    }

    code *= 2
    if code + counts[length] > 1 << length { return false }
    @runs[length] = Run { code: u16(code), start: u16(start), count: counts[length] }
    places[length] = start
    code += counts[length]
    start += counts[length]
  }

  if code < 1 << max_length and start > counts[1] { return false }
  for symbol, length in lengths {
    invariant every other in 1..=max_length {
      places[other] == @runs[other].start + count_of(lengths[..symbol], other)
    }

    if length == 0 { continue }
    prove count_of(lengths[..symbol], length) < count_of(lengths, length) by {
      prove lengths == lengths[..symbol] + [length] + lengths[symbol + 1..]
    }

    @symbols[places[length]] = Symbol(symbol)
    places[length] += 1
  }

  // The table for one length is twice that for the length before, with the new codes added.
  @quick[0] = 0
  for length in 1..=quick_bits {
    half = 1 << (length - 1)
    @quick.copy_items(0, half, half)
    run = @runs[length]
    for i in 0..run.count {
      @quick[(run.code + i).reverse_bits() >> (16 - length)] =
        @symbols[run.start + i] * 16 + u16(length)
    }
  }

  true
}

spec fn count_of(lengths: [Length], length: Int) -> Int { lengths.count(each => each == length) }

// Returns the symbol whose code begins these bits, from the lowest, and that code's length.
pub inline fn Code.decode(self, bits: u64) -> (u16, Length)? {
  entry = @quick[bits & ((1 << quick_bits) - 1)]
  if entry == 0 { @decode_long(bits) } else { (entry >> 4, u8(entry & 15)) }
}

fn Code.decode_long(self, bits: u64) -> (u16, Length)? {
  reversed = u16.wrap(bits).reverse_bits()
  for length in quick_bits + 1..=max_length {
    run = @runs[length]
    i = Int(reversed >> (16 - length)) - run.code
    if 0 <= i < run.count { return (@symbols[run.start + i], u8(length)) }
  }

  none
}
