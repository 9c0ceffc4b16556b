// Documents for the tests of several modules.
import file_details
import gzip
import io
import random
import system
import ./chunker
import ./store { Store }

// Returns bytes in which no chunk repeats. The same seed gives the same bytes.
pub fn noise(seed: Int, size: Size) -> List<u8> {
  var rng = random.new(seed)
  rng.bytes(size)
}

// Cuts the bytes from start to end, with no thought for stretches.
pub fn plain_chunks(bytes: [u8]) -> List<List<u8>> {
  var chunks = List<List<u8>>(), at = 0
  while at < bytes.size {
    size = chunker.first_chunk_size(bytes[at..])
    chunks.push(copy bytes[at..at + size])
    at += size
  }

  chunks
}

// Generated documents are made of a few passages, so that they often have something in common.
pub type Passage = heading | clause | schedule | stamp | padding | name(u8)

pub fn document(passages: [Passage]) -> List<u8> {
  passages.flat_map(passage => match passage {
    :heading => noise(1, 700)
    :clause => noise(2, 1500)
    :schedule => noise(3, 3000)
    :stamp => noise(4, 40)
    :padding => List.filled(5000, u8(0))
    :name(letter) => [letter]
  })
}

// Returns a line for each number, as `seq` prints them.
pub fn numbered(first: Int, last: Int) -> Text {
  List.filled_by(last - first + 1, i => "{first + i}\n").join("")
}

// Puts a word in place of one numbered line.
pub fn filled(form: Str, line: Int, word: Str) -> Text { form.replace("\n{line}\n", "\n{word}\n") }

// These files are the owner's own examples.
const samples = embed "samples/"

pub fn sample(name: Str) -> List<u8> {
  (_, bytes) = samples.first_where(file => file.0 == name) else panic("there's no such sample")
  bytes
}

// Returns a list of two different rows, in which the second is this many times rarer.
pub fn two_row_list(seed: Int, size: Size, rarity: Size = 1) -> List<u8> {
  var rng = random.new(seed), list = List<u8>()
  rows = [rng.bytes(3 + rng.below(20)), rng.bytes(3 + rng.below(20))]
  while list.size < size { list.extend(rows[Int(rng.below(rarity + 1) == 0)]) }
  list
}

// Returns numbered rows of this width, from 40 up, whose shared text ends at a place to cut.
pub fn numbered_rows(count: Size, width: Size) -> List<u8> {
  shared = plain_chunks(noise(1, 5000))[0].last_items(width - 6).list()
  List.filled_by(count, i => concat([i.zero_pad(6), shared])).join([])
}

// Changes one byte, counting from the end.
pub fn altered(take bytes: List<u8>, from_end: Size) -> List<u8> {
  if not bytes.is_empty() { bytes[bytes.size - 1 - from_end % bytes.size] ^= 1 }
  bytes
}

// Packs the bytes with Stet's own compressor, and leaves off gzip's header and trailer.
pub fn deflated(bytes: [u8]) -> List<u8> {
  var compressor = gzip.Compressor.new(:gzip), packed = List<u8>()
  compressor.write(bytes, edit packed)
  compressor.finish(edit packed)
  copy packed[10..packed.size - 8]
}

// Saves a file at a path such as "store/a/b", as last modified on the given day.
pub fn save_document(path: Str, day: Int, bytes: [u8]) {
  io.make_folders(system.any_path(path.cut_last('/').0))
  io.save(system.any_path(path), bytes)
  time = system.FileTime.from_seconds(day * 86_400)
  file_details.set_times(system.any_path(path), time, time)
}

// Saves the documents as revisions a day apart.
pub fn store_of(documents: [List<u8>], should_unpack: Bool = false) -> Store {
  io.make_folders("store")
  for day, bytes in documents { save_document("store/{day}", day, bytes) }
  Store.open("store", should_unpack)
}
