import sim
import system { At, FakeDisk }
import tasks
import ./fixtures { save_document }
import ./store { Store }

with Fs, Disk, FileInfo, FileControl = FakeDisk.new()

fn paths_in(store: Store) -> List<Text> { store.by_path.map(file => store.path_of(file)) }

// A disk whose folders show these names, but which fails when it's asked about one of them.
type Damaged { names: Map<Text, FsError> }

fn Damaged.failure_at(self, at: At) -> FsError? {
  :below(_, path) = at else return none
  @names.get(system.decode_file_name(path.cut_last('/').1 else path))
}

Damaged is Fs {
  forward begin, read, write, list, prefetch, mkdir, mkdir_above, rename, remove

  // As the real one does, it leaves out a name that's missing, and fails for any other reason.
  fn list_with_stat(self, at: At) -> Fs.list_with_stat {
    answer = Fs.list_with_stat(at)
    :ok(entries) = answer else return answer
    for entry in entries {
      if @names.get(entry.name) is some(reason) and reason != :missing { return :failed(reason) }
    }

    :ok(entries.filter(entry => not @names.has(entry.name)))
  }

  fn stat_path(self, at: At) -> Fs.stat_path {
    if @failure_at(at) is some(reason) { :failed(reason) } else { Fs.stat_path(at) }
  }
}

Damaged is FileInfo {
  forward stat_of, id_of, open_parent, read_folder, read_names, read_link_in, disk_space
  forward get_attribute, read_attributes, check_access, has_writer_in, real_path_of, take_cause
  forward forget_causes, are_new_files_private

  fn stat(self, at: At, follow: Bool) -> FileInfo.stat {
    if @failure_at(at) is some(reason) { :failed(reason) } else { FileInfo.stat(at, follow) }
  }
}

fn open_damaged(names: Map<Text, FsError>) -> Store {
  with Fs, FileInfo = Damaged { names } { Store.open("store") }
}

test "a file that's in its folder but can't be looked up is named, and the others are listed" {
  (folder, reason) = (each("2026/", ""), each(FsError.missing, :other))
  for name in ["a", "b", "c"] { save_document("store/{folder}{name}", 1, "form") }
  store = open_damaged(Map.of_pairs([("b", reason)]))
  expect paths_in(store) == ["{folder}a", "{folder}c"]
  expect store.unlisted == [Problem { path: "{folder}b", reason }]
}

test "a folder that's renamed while the store is listed is either listed or named" {
  save_document("store/2026/a", 1, "form")
  (store, _) = simulate(only: [], () => {
    tasks.all(
      () => Store.open("store"),
      () => {
        _ = Fs.begin()  // The listing may get any way ahead during these waits.
        _ = Fs.begin()
        io.rename("store/2026", "store/old", durable: false)
      },
    )
  })

  if store.files.is_empty() {
    expect store.unlisted == [Problem { path: "2026", reason: :missing }]
  } else {
    expect store.files.size == 1 and store.unlisted.is_empty()
  }
}

table Name | text: Str {
  first    | "a"
  dotted   | "a.b"
  han      | "表"
  gbk      | "\u{10feb5}"
}

type Names = List<Name> where 1 <= it.size <= 3
type Tree = List<Names> where it.size <= 12

// Returns the paths that were saved, in order. One can't be if a file and a folder would share it.
fn save_tree(tree: [Names]) -> List<Text> {
  io.make_folders("store")
  var saved = Set<Text>()
  for names in tree {
    path = names.map(name => name.text).join("/")
    save_document("store/{path}", 1, "form") catch _ { continue }
    saved.add(path)
  }

  saved.keys().sorted()
}

test "whichever names can't be looked up, just those are named, and all the rest is listed" (
  tree: Tree,
  damage: List<(Name, FsError)>,
) {
  damaged = Map.of(damage.first_items(2), ((name, reason)) => (copy name.text, reason))
  var listed = List<Text>(), named = Set<Text>()
  for path in save_tree(tree) {
    steps = path.split('/').list()
    match steps.find_where(step => damaged.has(step)) {
      some(depth) => named.add(steps[..depth + 1].join("/"))
      none => listed.push(path)
    }
  }

  store = open_damaged(damaged)
  expect paths_in(store) == listed
  expect store.unlisted.map(problem => problem.path).sorted() == named.keys().sorted()
}

// This knows nothing of how a folder is listed. It only asks whether the owner is told.
test "whatever fails or is renamed meanwhile, each document is listed or is in what's named" {
  saved = save_tree([[:first], [:han, :first], [:han, :han, :first]])
  renamed = each("", "a", "表", "表/表")
  new_path = system.any_path("store/{renamed}~")
  (opened, _) = simulate(() => {
    tasks.all(
      () => some(Store.open("store")) catch _ { none },
      () => {
        for _ in 0..Sim.below(4) { _ = Fs.begin() }
        if renamed != "" {
          io.rename(system.any_path("store/{renamed}"), new_path) catch _ {}
        }
      },
    )
  })

  store = opened else return
  for path in saved {
    expect accounts_for(store, path)
      or (is_at_or_below(path, renamed) and accounts_for(store, "{renamed}~{path[renamed.size..]}"))
  }
}

fn accounts_for(store: Store, path: Str) -> Bool {
  paths_in(store).has(path) or store.unlisted.any(problem => is_at_or_below(path, problem.path))
}

fn is_at_or_below(path: Str, other: Str) -> Bool { "{path}/".starts_with("{other}/") }

type Few = Int where 0 <= it <= 2
type Marks { seconds: Few, nanos: Few, device: Few, inode: Few, size: Few }

test "files are in order to the nanosecond, and only another name for one is left out" (
  marks: List<Marks>,
) {
  files = marks.map(file => {
    Marks { seconds, nanos, device, inode, size } = file
    Document {
      size,
      on_disk: size,
      name_at: 0,
      folder: 0,
      nanos: u32(nanos),
      seconds: seconds - 1,
      device,
      inode,
    }
  })

  all = List.filled_by(files.size, i => Size(i))
  expect earliest_first(files, all)
    == all.filter(i => not marks[..i].has(marks[i])).sorted_by(i => files[i].stat().modified)
}
