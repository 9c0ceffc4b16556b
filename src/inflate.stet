// Unpacks DEFLATE (RFC 1951) a piece at a time.
//
// An Inflater holds none of its input, so a small copy of it can go on later from where it was.
must not panic

import cursor/low_bits { peek_at, refill_padded }
import ./huffman { Code, Length }

// The packed bytes aren't DEFLATE, or they stop before its end.
pub data Malformed {}

// A match reaches back at most this far, and is at most this long.
const history_size = 32 * 1024
const max_match = 258

// A block's header is no longer than this.
pub const least_input = 1024

// A part's sizes fit in 32 bits.
pub type Offset = Int where 0 <= it <= 1 << 32

type Block = between | stored(left: u16) | fixed | dynamic | finished

type Codes { literals: Code = Code.new(), distances: Code = Code.new() }

pub type Inflater {
  pub readonly output: List<u8> = [],  // the latest bytes that were unpacked
  pub readonly start: Size = 0,        // how many came before those
  bits_read: Size = 0,
  block: Block = :between,
  is_last_block: Bool = false,
  codes: Codes = Codes {},
}
  claim @start + @output.size <= 1 << 33

pub fn Inflater.new() -> Inflater { Inflater {} }

// Gets ready for other packed bytes, and keeps its memory.
pub fn Inflater.restart(edit self) {
  @output.clear()
  (@start, @bits_read, @block) = (0, 0, :between)
}

// Returns how many bytes have been unpacked.
pub fn Inflater.end(self) -> Int { @start + @output.size }

// Returns where the next input has to begin in the packed bytes, or their size once it's finished.
pub fn Inflater.input_at(self) -> Size { @bits_read / 8 }

pub fn Inflater.is_finished(self) -> Bool { @block is :finished }

// Drops the output before this offset, apart from what a match may still need.
pub fn Inflater.forget_before(edit self, offset: Size) {
  count = min(offset - @start, @output.size - history_size)
  if count <= 0 { return }
  @output.remove_range(0, count)
  @start += count
}

// Returns a copy that has only the output that a match may still need.
pub fn Inflater.bookmark(self) -> Inflater {
  kept = @output.last_items(history_size)
  Inflater { ..self, output: copy kept, start: @end() - kept.size }
}

// Unpacks until `goal` bytes are out, it's finished, or the input runs low. It may go a little past
// the goal. `input` begins at `input_at()`, and `is_rest` says that no packed bytes follow it.
// After a failure, it has to be restarted.
pub fn Inflater.inflate(edit self, input: [u8], is_rest: Bool, goal: Offset) fails Malformed {
  require not @is_finished(), is_rest or input.size >= least_input
  require @input_at() + input.size <= 1 << 32
  claim @start == old @start and @input_at() <= old @input_at() + input.size

  // A header or a symbol that begins by this bit is wholly in the input, if it's anywhere.
  last_bit = 8 * if is_rest { input.size } else { input.size - least_input + 1 }
  first_byte = @input_at()
  var bit = @bits_read % 8, filled = @output.size
  wanted = goal - @start
  if filled >= wanted { return }

  // Room is made once, since there may be thousands of blocks that add little or nothing.
  @output.grow_to(wanted + spare_size, 0)
  edit out = @output[..]
  while filled < wanted and bit <= last_bit and @block is not :finished {
    has_ended = match @block {
      :stored(left) => {
        bytes = input[bit / 8..].first_items(min(left, wanted - filled))
        if left > 0 and bytes.is_empty() { fail Malformed {} }
        out[filled..filled + bytes.size].copy_from(bytes)
        filled += bytes.size
        bit += 8 * bytes.size
        @block = :stored(u16(left - bytes.size))
        left == bytes.size
      }
      :fixed => decode_symbols(fixed_codes, input, edit bit, last_bit, edit out, edit filled)
      :dynamic => decode_symbols(@codes, input, edit bit, last_bit, edit out, edit filled)
      :between | :finished => {
        @is_last_block = read_bits(input, edit bit, 1) == 1
        @block = read_header(input, edit bit, edit @codes)
        false
      }
    }

    if bit > 8 * input.size { fail Malformed {} }
    if has_ended {
      @block = if @is_last_block { :finished } else { :between }
    }
  }

  @output.truncate(filled)
  @bits_read = 8 * first_byte + if @is_finished() { bit.round_up(8) } else { bit }
}

// Bits past the end of the input are zeros.
inline fn read_bits(input: [u8], edit bit: Int, count: Int) -> Int {
  value = low(peek_at(input, bit), count)
  bit += count
  value
}

inline fn low(bits: u64, count: Int) -> Int { Int(bits & ((u64(1) << count) - 1)) }

fn read_header(input: [u8], edit bit: Int, edit codes: Codes) -> Block fails Malformed {
  require 0 <= bit <= 1 << 40
  claim bit >= old bit

  match read_bits(input, edit bit, 2) {
    0 => {
      bit = bit.round_up(8)
      size = u16(read_bits(input, edit bit, 16))
      if read_bits(input, edit bit, 16) != ~size { fail Malformed {} }
      :stored(size)
    }
    1 => :fixed
    2 => {
      read_codes(input, edit bit, edit codes)
      :dynamic
    }
    else => fail Malformed {}
  }
}

const end_of_block = 256
const literal_symbols = 286
const distance_symbols = 30

const fixed_codes: Codes = make_fixed_codes()

fn make_fixed_codes() -> Codes {
  var codes = Codes {}, lengths = [Length(8); huffman.max_symbols]
  lengths[144..256].fill(9)
  lengths[256..280].fill(7)
  _ = codes.literals.set_lengths(lengths)
  _ = codes.distances.set_lengths([Length(5); 32])
  codes
}

// A block's codes are written in a third code, whose own lengths come in this order.
const length_order: [u8; 19] = [16, 17, 18, 0, 8, 7, 9, 6, 10, 5, 11, 4, 12, 3, 13, 2, 14, 1, 15]

fn read_codes(input: [u8], edit bit: Int, edit codes: Codes) fails Malformed {
  require 0 <= bit <= 1 << 41
  claim bit >= old bit

  literal_count = 257 + read_bits(input, edit bit, 5)
  distance_count = 1 + read_bits(input, edit bit, 5)
  if literal_count > literal_symbols or distance_count > distance_symbols { fail Malformed {} }

  var own_lengths = [Length(0); 19], length_code = Code.new()
  own_count = 4 + read_bits(input, edit bit, 4)
  for symbol in length_order[..own_count] {
    own_lengths[symbol] = Length(read_bits(input, edit bit, 3))
  }

  if not length_code.set_lengths(own_lengths) { fail Malformed {} }

  count = literal_count + distance_count
  var lengths = [Length(0); literal_symbols + distance_symbols], filled = 0
  while filled < count {
    invariant 0 <= filled <= count and old bit <= bit <= (1 << 42) + 22 * filled

    (symbol, size) = length_code.decode(peek_at(input, bit)) else fail Malformed {}
    bit += size
    (length, times) = match symbol {
      0..=15 => (Length(symbol), 1)
      16 if filled > 0 => (lengths[filled - 1], 3 + read_bits(input, edit bit, 2))
      17 => (Length(0), 3 + read_bits(input, edit bit, 3))
      18 => (Length(0), 11 + read_bits(input, edit bit, 7))
      else => fail Malformed {}
    }

    if times > count - filled { fail Malformed {} }
    lengths[filled..filled + times].fill(length)
    filled += times
  }

  if not codes.literals.set_lengths(lengths[..literal_count]) { fail Malformed {} }
  if not codes.distances.set_lengths(lengths[literal_count..count]) { fail Malformed {} }
}

// The least value that a symbol stands for, and how many bits follow it to be added to that.
type Span { least: u16, extra_bits: u8 } where least > 0 and extra_bits <= 13

const match_sizes: [Span; 29] = make_match_sizes()
const match_distances: [Span; distance_symbols] = make_match_distances()

fn make_match_sizes() -> [Span; 29] {
  var spans = [Span { least: max_match, extra_bits: 0 }; 29], least = 3
  for i in 0..28 {
    spans[i] = Span { least: u16(least), extra_bits: u8(max(i / 4 - 1, 0)) }
    least += 1 << spans[i].extra_bits
  }

  spans
}

fn make_match_distances() -> [Span; distance_symbols] {
  var spans = [Span { least: 1, extra_bits: 0 }; distance_symbols], least = 1
  for i in 0..distance_symbols {
    spans[i] = Span { least: u16(least), extra_bits: u8(max(i / 2 - 1, 0)) }
    least += 1 << spans[i].extra_bits
  }

  spans
}

// Matches are copied a word at a time, so they may write this far past their end.
const word_size = 8

// The output has this much room beyond what's wanted, for the last match.
const spare_size = max_match + word_size

// Fills the output until only its spare room is left or `last_bit` is passed. Returns true if the
// block ended first.
fn decode_symbols(
  codes: Codes,
  input: [u8],
  edit bit: Int,
  last_bit: Int,
  edit out: [u8],
  edit filled: Int,
) -> Bool fails Malformed {
  require 0 <= bit <= last_bit <= 1 << 40, 0 <= filled <= out.size
  claim bit >= 0 and 0 <= filled <= out.size

  wanted = out.size - spare_size
  var next = bit / 8, bits: u64 = 0, count = 0, has_ended = false
  refill_padded(input, edit next, edit bits, edit count)
  _ = take_bits(edit bits, edit count, bit % 8)
  while filled < wanted and 8 * next - count <= last_bit {
    // A match takes up to 48 bits in all.
    refill_padded(input, edit next, edit bits, edit count)
    symbol = take_symbol(codes.literals, edit bits, edit count)
    if symbol < end_of_block {
      out[filled] = u8(symbol)
      filled += 1
      continue
    }

    if symbol == end_of_block {
      has_ended = true
      break
    }

    sizes = match_sizes.get(symbol - 257) else fail Malformed {}
    size = sizes.least + take_bits(edit bits, edit count, sizes.extra_bits)
    distances = match_distances.get(take_symbol(codes.distances, edit bits, edit count))
      else fail Malformed {}
    distance = distances.least + take_bits(edit bits, edit count, distances.extra_bits)
    if distance > filled { fail Malformed {} }
    copy_match(edit out, filled, distance, size)
    filled += size
  }

  bit = 8 * next - count
  has_ended
}

inline fn take_bits(edit bits: u64, edit count: Int, size: Int) -> Int {
  value = low(bits, size)
  bits >>= size
  count -= size
  value
}

inline fn take_symbol(code: Code, edit bits: u64, edit count: Int) -> Int fails Malformed {
  (symbol, size) = code.decode(bits) else fail Malformed {}
  _ = take_bits(edit bits, edit count, size)
  symbol
}

// A match may be longer than its distance, and then it repeats the bytes that it has just written.
inline fn copy_match(edit out: [u8], at: Int, distance: Int, size: Int) {
  if distance >= word_size {
    for to in at..at + size by word_size { out.store_le64(to, out.load_le64(to - distance)) }
  } else {
    for to in at..at + size { out[to] = out[to - distance] }
  }
}
