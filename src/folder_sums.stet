// Adds up the files' figures by folder.
import ./scan { Findings }
import ./store { Store }
import ./tally { Figure, FolderTallies, Tally, is_within }

pub fn tally_folders(store: Store, findings: Findings) -> FolderTallies {
  require findings.files.size == store.files.size

  // Every folder has a tally, which is the sum of the files in it or below it.
  claim every folder in store.folders { result.by_path.has(folder) }
  claim every folder, tally in result.by_path {
    is_sum(tally, store, findings, store.files.size, place => is_in(store, place, folder))
  }

  var own_files = List.filled(store.folders.size, Tally.new(0))
  for number, file in store.files {
    invariant own_files.size == store.folders.size
    invariant every i, tally in own_files {
      is_sum(tally, store, findings, number, place => place == i)
    }

    own_files[file.folder].add(findings.tally_of(store, number))
  }

  var folders = FolderTallies.new(store.folders)
  for i, path in store.folders {
    invariant every folder in store.folders { folders.by_path.has(folder) }
    invariant every folder, tally in folders.by_path {
      is_sum(
        tally,
        store,
        findings,
        store.files.size,
        place => place < i and is_in(store, place, folder),
      )
    }

    folders.add_files_in(path, own_files[i])
    prove every folder, tally in folders.by_path {
      is_sum(
        tally,
        store,
        findings,
        store.files.size,
        place => place < i + 1 and is_in(store, place, folder),
      )
    } by {
      adds_one_folder(store, findings, store.files.size, i, folder)
    }
  }

  folders
}

spec fn is_in(store: Store, place: Int, folder: [u8]) -> Bool {
  store.folders.get(place) is some(path) and is_within(path, folder)
}

// The tally is the sum of those of the first `count` files whose folder's number passes the test.
spec fn is_sum(
  tally: Tally,
  store: Store,
  findings: Findings,
  count: Int,
  is_counted: fn(Int) -> Bool,
) -> Bool {
  every which: Figure {
    tally.figure(which) == sum_of(which, store, findings, count, is_counted)
  }
}

spec fn sum_of(
  which: Figure,
  store: Store,
  findings: Findings,
  count: Int,
  is_counted: fn(Int) -> Bool,
) -> Int {
  range_list(0, count).sum(n => if store.files.get(n) is some(file) and is_counted(file.folder) {
    match which {
      :total => file.size
      :repeated => findings.files.get(n)?.repeated else 0
      :on_disk => file.on_disk
      :saves => findings.saving_of(store, n)
    }
  } else {
    0
  })
}

proof fn adds_one_folder(store: Store, findings: Findings, count: Size, i: Size, folder: [u8]) {
  claim every which: Figure {
    sum_of(which, store, findings, count, place => place < i + 1 and is_in(store, place, folder))
      == sum_of(which, store, findings, count, place => place < i and is_in(store, place, folder))
        + if is_in(store, i, folder) {
          sum_of(which, store, findings, count, place => place == i)
        } else {
          0
        }
  }

  if count > 0 { adds_one_folder(store, findings, count - 1, i, folder) }
}
