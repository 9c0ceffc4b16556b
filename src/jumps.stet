// Finds where the second pass will jump into long packages, and has bookmarks made there first.
//
// Files that quote from many large ones can't be put in an order that reads those from start to
// end. The bookmarks are shared by all the cores, and only affect the time that's taken.
import cores
import ./batches { Batches }
import ./store { Store, Unread }
import ./stretches { StretchId }
import ./survey { Plan }
import ./unpacker { Bookmark, Bookmarks, recent_reads }

// Returns, in order, at most `limit` of the stretches that the batches jump to.
pub fn targets(store: Store, plans: [Plan], batches: Batches, limit: Size) -> List<StretchId> {
  claim result.size <= limit

  if store.packings is none { return [] }
  var last_reads = Map<StretchId, Int>(), now = 0
  var found = Set<StretchId>(), jumps_by_file = Map<Size, Int>()
  for number in 0..batches.count() {
    now += recent_reads  // Any core may get the next batch.
    for compared in batches.at(number) {
      for id in plans[compared].chosen() + [compared] {
        if not store.is_long_package(store.file_of(id)) { continue }
        is_known = is_recent(last_reads.get(id), now)
        if not is_known
            and store.position_of(id) > 0
            and not is_recent(last_reads.get(id - 1), now) {
          found.add(id)
          jumps_by_file.increment(store.file_of(id))
        }

        now += Int(not is_known)
        last_reads[id] = now
      }
    }
  }

  // Making a bookmark takes as long as one jump does without it.
  wanted = found.keys().filter(id => jumps_by_file[store.file_of(id)] > 1).sorted()
  count = min(wanted.size, limit)
  List.filled_by(count, i => wanted[i * wanted.size / count])
}

fn is_recent(last_read: Int?, now: Int) -> Bool {
  last_read is some(then) and now - then < recent_reads
}

// Returns a bookmark for each of these stretches, and the files that couldn't be read.
pub fn mark(store: Store, stretches: [StretchId]) -> (Bookmarks, List<Unread>) {
  by_file = stretches.chunks_by(id => store.file_of(id)).list()
  cores.fold(
    by_file,
    :in_order,
    (Bookmarks(), List<Unread>()),
    ids => mark_file(store, ids),
    (edit all, take marked) => match take marked {
      :made(file, made) => all.0[file] = made
      :unread(note) => all.1.push(note)
    },
  )
}

type Marked = made(Size, Frozen<List<Bookmark>>) | unread(Unread)

fn mark_file(store: Store, ids: [StretchId]) -> Marked {
  file = store.file_of(ids[0])
  made = bookmarks_at(store, file, ids.map(id => store.window_of(id).start)) catch e {
    return :unread(Unread { file, reason: e.reason })
  }

  :made(file, Frozen.of(made))
}

fn bookmarks_at(store: Store, file: Size, offsets: [Size]) -> List<Bookmark> {
  package = store.package_of(file) else panic("only a package has bookmarks")
  store.open_file(file)
    .read_package(source => unpacker.bookmarks_at(source, file, package, offsets))
}
