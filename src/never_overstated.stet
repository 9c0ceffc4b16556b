// What Worker.compare_batch means by overstating nothing, and the lemma that gets it there.
part of worker

// The rule that savings are never overstated, for a store whose stretches hold these bytes.
spec fn Comparison.is_true_of(self, store: Store, contents: [List<u8>]) -> Bool {
  opaque
  @stretch < contents.size
    and store.is_part_of(@stretch, @file)
    and is_cut_of(@pieces, contents[@stretch])
    and @confirmed.repeated <= range_list(0, @pieces.size).sum(i => {
      if has_earlier_copy(contents, @stretch, @pieces, i) { @pieces[i].size } else { 0 }
    })
    and every share in @confirmed.shares {
      share.bytes <= @pieces.sum(piece => {
        if file_holds(store, contents, @stretch, share.file, piece) { piece.size } else { 0 }
      })
    }
}

// The very bytes of piece i come before it in its own stretch, or are in an earlier stretch.
spec fn has_earlier_copy(contents: [List<u8>], id: StretchId, pieces: [Piece], i: Int) -> Bool {
  0 <= i < pieces.size
    and id < contents.size
    and (occurs_in(joined(pieces[..i]), pieces[i])
      or any other in 0..id { occurs_in(contents[other], pieces[i]) })
}

// The piece's very bytes are in a stretch of this file that's earlier than `id`.
spec fn file_holds(
  store: Store,
  contents: [List<u8>],
  id: StretchId,
  file: Int,
  piece: Piece,
) -> Bool {
  id < contents.size and any other in 0..id {
    store.is_part_of(other, file) and occurs_in(contents[other], piece)
  }
}

spec fn pool_agrees(pool: Pool, contents: [List<u8>]) -> Bool {
  every id: StretchId {
    if pool.has(id) {
      id < contents.size and is_cut_of(pool.pieces_of(id), contents[id])
    }
  }
}

// If the pool and the reads agreed with some contents, the pool still does.
spec fn stays_true(pool: Pool, before: Pool) -> Bool {
  every contents: List<List<u8>> {
    if pool_agrees(before, contents) and reads_agree(contents) { pool_agrees(pool, contents) }
  }
}

// What's exact for some earlier stretches in the pool overstates nothing about the store.
proof fn exact_is_true(
  done: Comparison,
  store: Store,
  contents: [List<u8>],
  pool: Pool,
  earlier: [Earlier],
) {
  require store.is_part_of(done.stretch, done.file)
  require pool_agrees(pool, contents),
    pool.has(done.stretch),
    done.pieces == pool.pieces_of(done.stretch)
  require every other in earlier {
    other.stretch < done.stretch
      and pool.has(other.stretch)
      and store.is_part_of(other.stretch, other.file)
  }

  require done.confirmed.is_exact(done.pieces, sources_in(pool, earlier))
  claim done.is_true_of(store, contents)

  spec (id, pieces, sources) = (done.stretch, done.pieces, sources_in(pool, earlier))
  prove every k, other in earlier {
    every piece in pieces {
      if sources[k].pieces.has(piece) { occurs_in(contents[other.stretch], piece) }
    }
  } by {
    pieces_occur(sources[k].pieces, piece)
  }

  prove every i in 0..pieces.size {
    if is_repeat(pieces, i, sources) { has_earlier_copy(contents, id, pieces, i) }
  }

  prove every share in done.confirmed.shares {
    every piece in pieces {
      if is_in_file(sources, share.file, piece) {
        file_holds(store, contents, id, share.file, piece)
      }
    }
  }
}
