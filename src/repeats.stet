// What claims mean by a repeat. These terms are about bytes alone, and none of them is ever run.
import ./chunker { min_chunk_size }

// The bytes of one chunk.
pub type Piece = List<u8>

pub spec fn joined(pieces: [Piece]) -> List<u8> { pieces.flat_map(piece => piece) }

// The pieces spell the bytes. Tiny pieces would all be found somewhere, so only the last may be
// one.
pub spec fn is_cut_of(pieces: [Piece], bytes: [u8]) -> Bool {
  joined(pieces) == bytes and every i in 0..pieces.size - 1 { pieces[i].size >= min_chunk_size }
}

// An earlier stretch that a new one is compared with, and the number of the file that it's in.
pub spec data Source { file: Int, pieces: List<Piece> }

pub spec fn is_in_any(sources: [Source], piece: Piece) -> Bool {
  any source in sources { source.pieces.has(piece) }
}

pub spec fn is_in_file(sources: [Source], file: Int, piece: Piece) -> Bool {
  any source in sources { source.file == file and source.pieces.has(piece) }
}

pub spec fn is_repeat(pieces: [Piece], i: Int, sources: [Source]) -> Bool {
  0 <= i < pieces.size and (pieces[..i].has(pieces[i]) or is_in_any(sources, pieces[i]))
}

// The size of the pieces that come earlier in their own stretch too, or are in a source.
pub spec fn repeated_size(pieces: [Piece], sources: [Source]) -> Int {
  range_list(0, pieces.size)
    .sum(i => if is_repeat(pieces, i, sources) { pieces[i].size } else { 0 })
}

// The size of the pieces that are in this file's sources.
pub spec fn held_size(pieces: [Piece], sources: [Source], file: Int) -> Int {
  pieces.sum(piece => if is_in_file(sources, file, piece) { piece.size } else { 0 })
}

pub spec fn occurs_in(bytes: [u8], piece: Piece) -> Bool {
  any at in 0..bytes.size + 1 { appears_at(bytes, piece, at) }
}

pub proof fn pieces_occur(pieces: [Piece], piece: Piece) {
  claim if pieces.has(piece) { occurs_in(joined(pieces), piece) }

  if pieces.find(piece) is some(i) {
    prove pieces == pieces[..i] + [piece] + pieces[i + 1..]
    prove appears_at(joined(pieces), piece, joined(pieces[..i]).size)
  }
}
