import ./fixtures { Passage, deflated, document, noise }

// Gives it `piece` bytes of input and asks for `step` bytes of output at a time. Each call is made
// on a bookmark of the one before.
fn inflated(packed: [u8], piece: Size = 1 << 20, step: Size = 1 << 20) -> List<u8> {
  var inflater = Inflater.new(), bytes = List<u8>()
  while not inflater.is_finished() {
    rest = packed[inflater.input_at()..]
    inflater.inflate(rest.first_items(piece), rest.size <= piece, bytes.size + step)
    bytes.extend(inflater.output[bytes.size - inflater.start..])
    inflater = inflater.bookmark()
  }

  expect inflater.input_at() == packed.size
  bytes
}

type Form = List<Passage> where it.size <= 12

test "what's deflated comes back, in pieces of any size" (form: Form, piece: u8, step: u16) {
  bytes = document(form)
  expect inflated(deflated(bytes), least_input + piece, 50 + Int(step)) == bytes
}

test "text, noise and far matches come back" {
  text = List.filled_by(20_000, i => "<栏目>{i * i}</栏目>\n").join("")
  bytes = concat([text, noise(1, 100_000), noise(2, 32_000).repeat(3), text])
  expect inflated(deflated(bytes), each(least_input, 1 << 20), each(5000, 1 << 20)) == bytes
}

// Writes each value in its number of bits.
fn stream(fields: [(Int, Int)]) -> List<u8> {
  var writer = low_bits.Writer.new()
  for (value, size) in fields { writer.put(value, size) }
  writer.finish()
}

// A code is written from its highest bit.
fn code(value: u16, size: Int) -> (Int, Int) { (value.reverse_bits() >> (16 - size), size) }

const last_fixed = (0b011, 3)
const last_dynamic = (0b101, 3)
const letter_a = code(0x30 + 'a', 8)
const size_3 = code(1, 7)
const size_258 = code(0xc5, 8)
const ending = code(0, 7)

expect inflated(stream([last_fixed, ending])) == []

expect inflated(stream([last_fixed, letter_a, size_258, code(0, 5), ending]))
  == "a".repeat(259).bytes

expect inflated([0, 0, 0, 0xff, 0xff, 1, 2, 0, 0xfd, 0xff, 'o', 'k']) == "ok".bytes

test "a match can reach the whole way back, and no further" {
  size = u16(history_size - each(0, 1))
  first = noise(1, size)
  farthest = stream([last_fixed, size_3, code(29, 5), (8191, 13), ending])
  packed = concat([[0], size.le_bytes(), (~size).le_bytes(), first, farthest])
  if size == history_size {
    expect inflated(packed, step: each(1000, history_size)) == first + first[..3]
  } else {
    expect inflated(packed) fails Malformed {}
  }
}

// Of the lengths, only a repeat of the one before (16) and a run of zeros (18) have codes.
const two_lengths = [(0, 4), (1, 3), (0, 3), (1, 3), (0, 3)]

test "what isn't DEFLATE is refused" {
  broken: List<List<u8>> = [
    stream([(0b111, 3)]),  // There's no such kind of block.
    [1, 1, 0, 0xff, 0xff, 'a'],  // The two sizes disagree.
    stream([last_fixed, size_3, code(0, 5), ending]),  // There's nothing to match.
    stream([last_fixed, letter_a, code(0xc6, 8), ending]),  // There's no such size,
    stream([last_fixed, letter_a, size_3, code(30, 5), ending]),  // and no such distance.
    stream([last_dynamic, (30, 5), (0, 5)] + two_lengths),  // There are too many symbols.
    stream([last_dynamic, (0, 10)] + two_lengths + [(0, 3)]),  // There's no length to repeat.
    stream([last_dynamic, (0, 10)] + two_lengths + [(0xffff, 16)]),  // There are too many lengths.
  ]

  expect inflated(broken[each(0..8)] + List.filled(20, u8(0))) fails Malformed {}
}

test "packed bytes that are cut short are refused" {
  text = List.filled_by(60, i => "{i * i}\n").join("")
  for packed in [deflated(text), deflated("form"), deflated(noise(1, 100))] {
    for size in 0..packed.size { expect inflated(packed[..size]) fails Malformed {} }
  }
}

test "output is only forgotten if it's before the offset and no match can reach it" {
  bytes = noise(1, 100_000)
  var inflater = Inflater.new()
  inflater.inflate(deflated(bytes), true, bytes.size)
  offset = each(0, 10, 100_000)
  inflater.forget_before(offset)
  expect inflater.start == min(offset, bytes.size - history_size)
  expect inflater.output == bytes[inflater.start..]
}
