import file_details
import io
import random
import system { FakeDisk, FsError }
import ./candidates
import ./compare { Share }
import ./fixtures { Passage, altered, document, noise, plain_chunks, store_of }
import ./pool { Pool }
import ./reader { Reader }
import ./sample_index
import ./plain_scan { plain_results }
import ./zip_fixtures { in_parts }

with Fs, Disk, FileInfo, FileControl = FakeDisk.new()

// All that's reported of a file.
data Row { tally: Tally, relative: Share? = none, failure: FsError? = none }

fn rows_of(store: Store, findings: Findings) -> List<Row> {
  List.filled_by(store.files.size, i => {
    Row {
      tally: findings.tally_of(store, i),
      relative: findings.files[i].relative,
      failure: findings.failures.get(i),
    }
  })
}

fn results_for(
  documents: [List<u8>],
  slots: SlotCount = 4096,
  sizes: Sizes = Sizes {},
) -> List<Row> {
  store = store_of(documents)
  rows_of(store, measure(store, slots, sizes))
}

// What an index of every chunk, with all its bytes, finds in each document of one stretch.
fn plain_repeated(documents: [List<u8>]) -> List<Int> {
  var seen = Set<List<u8>>(), counts = List<Int>()
  for bytes in documents {
    var repeated = 0
    for chunk in plain_chunks(bytes) {
      if seen.has(chunk) { repeated += chunk.size }
      seen.add(chunk)
    }

    counts.push(repeated)
  }

  counts
}

fn plain_shared(bytes: [u8], earlier: [u8]) -> Int {
  held = Set.of(plain_chunks(earlier))
  plain_chunks(bytes).filter(chunk => held.has(chunk)).sum(chunk => chunk.size)
}

type Form = List<Passage> where it.size <= 12
type Forms = List<Form> where it.size <= 12

test "nothing is overstated, however small the index" (forms: Forms, extra_slots: u8) {
  documents = forms.map(form => document(form))
  exact = plain_repeated(documents)
  for i, file in results_for(documents, 2 + Int(extra_slots)) {
    expect file.tally.total == documents[i].size and file.tally.repeated <= exact[i]
    relative = file.relative else continue
    expect relative.file < i
    expect 0 < relative.bytes == plain_shared(documents[i], documents[relative.file])
    expect relative.bytes <= file.tally.repeated
  }
}

// How a document is made. The first number picks an earlier one.
type Origin = fresh(Form) | copied(u8) | altered(u8, u16) | annexed(u8, Passage)
type History = List<Origin> where it.size <= 24

fn documents_from(history: [Origin], take first: List<u8>) -> List<List<u8>> {
  var documents: List<List<u8>> = [first]
  for origin in history {
    documents.push(match origin {
      :fresh(form) => document(form)
      :copied(source) => copy documents[Int(source) % documents.size]
      :altered(source, at) => altered(documents[Int(source) % documents.size], at)
      :annexed(source, annex) => documents[Int(source) % documents.size] + document([annex])
    })
  }

  documents
}

// This knows nothing of samples or chunks. It only asks which files could be deleted.
fn expect_copies_found(documents: [List<u8>], findings: Findings) {
  var latest = Map<List<u8>, Size>()
  for i, bytes in documents {
    if bytes.is_empty() or findings.failures.has(i) { continue }
    if latest.get(bytes) is some(original) {
      expect findings.files[i] == FileResult {
        repeated: bytes.size,
        relative: Share { file: original, bytes: bytes.size },
      }
    }

    latest[bytes] = i
  }
}

test "every exact copy is wholly repeated, and related to the latest identical file that's readable" (
  history: History,
  unreadable: Set<u8>,
  extra_slots: u8,
) {
  documents = documents_from(history, noise(1, 4000))
  store = store_of(documents)
  denied = unreadable.keys().filter(i => i < documents.size and not documents[i].is_empty())
  for i in denied { file_details.chmod("store/{i}", 0) }
  findings = measure(store, 2 + Int(extra_slots))
  expect Set.of(findings.failures.keys()) == Set.of(denied.map(i => Size(i)))
  expect_copies_found(documents, findings)
}

fn expect_plain_results(documents: [List<u8>], slots: SlotCount, sizes: Sizes = Sizes {}) {
  expect results_for(documents, slots, sizes).map(file => (file.tally.repeated, file.relative))
    == plain_results(documents, slots)
}

// Each document is a copy of a template or of an earlier document, with a few edits. The templates
// begin alike, so that even unrelated documents share something.
fn office(seed: Int, count: Size, size: Size) -> List<List<u8>> {
  var rng = random.new(seed), documents = List<List<u8>>()
  templates =
    List.filled_by(3, i => noise(seed, size / 5) + noise(seed + i + 1, size * (i + 1) / 3))
  for _ in 0..count {
    source = rng.below(templates.size + documents.size)
    var bytes = if source < 3 { copy templates[source] } else { copy documents[source - 3] }
    for _ in 0..rng.below(4) {
      at = rng.below(bytes.size + 1)
      end = min(at + rng.below(size / 10), bytes.size)
      bytes = concat([bytes[..at], rng.bytes(rng.below(size / 10)), bytes[end..]])
    }

    documents.push(bytes)
  }

  documents
}

test "forms made of the same passages get the plain scan's answers" (
  forms: Forms,
  extra_slots: u8,
) {
  expect_plain_results(forms.map(form => document(form)), 2 + Int(extra_slots))
}

test "copies and near copies get the plain scan's answers" (history: History, extra_slots: u8) {
  expect_plain_results(documents_from(history, noise(1, 4000)), 2 + Int(extra_slots))
}

test "revised forms get the plain scan's answers" (seed: u16, count: u8, extra_slots: u8) {
  expect_plain_results(office(seed, count % 32, 4000), 2 + Int(extra_slots))
}

// Most chosen stretches are then outside the pool, where only their sketches can save reading them.
test "small groups and pools change no answer" (
  seed: u16,
  count: u8,
  portion: u16,
  group: u16,
  pool: u16,
) {
  sizes = Sizes { portion, group: group % 20_000, pool: pool % 30_000 }
  expect_plain_results(office(seed, count % 32, 4000), 4096, sizes)
}

test "small groups and pools change no answer for forms of the same passages" (
  forms: Forms,
  pool: u16,
) {
  expect_plain_results(forms.map(form => document(form)), 4096, Sizes {
    portion: 1,
    group: 0,
    pool,
  })
}

// The proof that a skipped stretch changes nothing takes this for granted.
test "a file's sketch has every chunk that a pool cuts it into" (seed: u16, cutters: [Cutter; 2]) {
  store = store_of(office(seed, 6, 4000))
  found = survey.run(store, 4096, cutters[0], 10_000)
  var pool = Pool.new(cutters[1], 0), reader = Reader.new()
  for id in u32(0)..6 {
    reader.read(store, id)
    pool.add(id, reader.bytes(), found.plans[id].chosen().first())
    sketch = found.sketches.get(id) else panic("it's a whole file")
    expect pool.chunks_of(id).all(number => sketch.may_have(pool.key_of(number)))
  }
}

test "however the cores take turns, and whichever reads fail, nothing is overstated" {
  documents = office(1, 7, 1200)
  store = store_of(documents)
  exact = plain_results(documents, 4096)
  most = plain_repeated(documents)
  findings = simulate(() => measure_with(:plain, store, 4096, Sizes { portion: 1, group: 1500 }))
  if findings.failures.is_empty() {
    expect findings.files.map(file => (file.repeated, file.relative)) == exact
  }

  for i, file in findings.files { expect file.repeated <= most[i] }
}

test "in whichever pass a read fails, the copies among the other files are found" {
  form = noise(1, 100)
  documents = [form, form, altered(form, 0), form]
  store = store_of(documents)
  findings = simulate(() => measure_with(:plain, store, 2, Sizes { portion: 1, group: 0 }))
  expect_copies_found(documents, findings)
}

// This is short, so that many more orders are tried.
test "three copies are each counted once, in whatever order the cores hand them in" {
  form = noise(1, 100)
  store = store_of([form, form, form])
  findings =
    simulate(only: [], () => measure_with(:plain, store, 100, Sizes { portion: 1, group: 0 }))
  expect findings.files.map(file => (file.repeated, file.relative?.file))
    == [(0, none), (100, 0), (100, 1)]
}

// Exact copies get their figures from the third pass, whatever the cores handed in.
test "three near copies are each counted once, in whatever order the cores hand them in" {
  form = plain_chunks(noise(1, 5000))[0]
  store = store_of([form + [0], form + [1], form + [2]])
  findings =
    simulate(only: [], () => measure_with(:plain, store, 100, Sizes { portion: 1, group: 0 }))
  expect findings.files.map(file => (file.repeated, file.relative?.file))
    == [(0, none), (form.size, 0), (form.size, 1)]
}

test "revised reports of several stretches get the plain scan's answers" {
  set_time_limit(120s)
  sizes = each(Sizes {}, Sizes { portion: 1, group: 0, pool: 0 })
  expect_plain_results(office(1, 10, 500_000), each(100, 4096), sizes)
}

// Every chunk of a short document is a sample, and a sample remembers three stretches.
test "among four short documents, every repeat and the closest relative are found" (
  forms: [[Passage; 3]; 4],
) {
  documents =
    forms.map(form => document(form)).map(bytes => plain_chunks(bytes).first_items(15).join([]))
  results = results_for(documents)
  expect results.map(file => Int(file.tally.repeated)) == plain_repeated(documents)
  for i, file in results {
    shares =
      List.filled_by(i, j => Share { file: j, bytes: plain_shared(documents[i], documents[j]) })
    expect file.relative
      == shares.filter(share => share.bytes > 0).max_by(share => (share.bytes, share.file))
  }
}

test "a long revision is found though all of it has moved, whatever the portion size" {
  original = noise(1, 700_000)
  revised = concat([noise(2, 100_000), original])
  store = store_of([original, noise(3, 10_000), revised, original])
  files = rows_of(store, measure(store, 4096))
  expect files.map(file => file.relative?.file) == [none, none, 0, 0]
  expect files[0].tally.repeated == 0 and files[1].tally.repeated == 0
  expect 695_000 < files[2].tally.repeated <= 700_000
  expect files[3].tally.remaining == 0 and files[3].relative?.bytes == 700_000
  expect rows_of(store, measure(store, 4096, Sizes { portion: each(1, 300_000, 1_200_000) }))
    == files
}

test "a file can repeat itself, but its first copy remains and it isn't its own relative" {
  half = noise(1, each(20_000, 300_000))
  [file] = results_for([half + half]) else panic("there's one file")
  expect half.size - 5000 < file.tally.repeated <= half.size
  expect file.relative is none
}

test "a revision is traced to its own form, and not to the latest from the same template" {
  template = noise(0, 20_000)
  forms = List.filled_by(10, i => template + noise(i + 1, 10_000))
  results = results_for(forms + [forms[2] + noise(99, 500)])
  expect results[10].relative?.file == 2
}

// This is the limit of rule 4 in NOTES.md. It doesn't apply to an exact copy.
test "an original is compared until three later stretches have had each of its samples" {
  chunks = plain_chunks(noise(1, 5000))
  (front, back) = (chunks[..4].join([]), chunks[4..7].join([]))
  copies = each(2, 3)
  between = List.filled(copies, front) + List.filled(copies, back)
  annex = noise(2, each(0, 1))
  results = results_for([front + back] + between + [front + back + annex])
  last = results[results.size - 1]
  expect last.tally.remaining == annex.size
  expect last.relative?.file
    == if copies == 2 or annex.is_empty() { 0 } else if front.size > back.size { 3 } else { 6 }
}

// The index still points to the original, by one sample, but has forgotten that it had the others.
test "an original only counts as sharing the samples that still point to it" {
  chunks = plain_chunks(noise(1, 8000))[..10]
  original = chunks.join([])
  parts = each(7, 8)
  between = chunks[..parts].flat_map(chunk => List.filled(3, copy chunk))
  revised = chunks[..parts + 1].join([]) + [0]
  results = results_for([original] + between + [revised])
  expect (results[results.size - 1].relative?.file == 0) == (parts < candidates.max_compared)
}

test "an index that has thinned still finds long copies" {
  documents = List.filled_by(5, i => noise(i, 200_000))
  findings = measure(store_of(documents + documents), 100)
  expect findings.sampling.level > sample_index.first_level
  expect findings.files.map(file => Int(file.repeated))
    == List.filled(5, 0) + List.filled(5, 200_000)
}

test "an index that has thinned still finds long revisions" {
  documents = List.filled_by(5, i => noise(i, 200_000))
  revised = documents.map(bytes => altered(bytes, 0))
  findings = measure(store_of(documents + revised), 100)
  expect findings.sampling.level > sample_index.first_level
  expect findings.files.map(file => Int(file.repeated))
    == List.filled(5, 0) + List.filled_by(5, i => plain_shared(revised[i], documents[i]))
}

test "a file that can't be read remains whole, and nothing counts as a repeat of it" {
  form = noise(1, 3000)
  store = store_of([form, form, form])
  file_details.chmod("store/0", 0)
  files = rows_of(store, measure(store, 100))
  expect files[0] == Row { tally: Tally.new(3000), failure: :denied }
  expect files[1] == Row { tally: Tally.new(3000) }
  expect files[2].tally.repeated == 3000
}

test "a stretch that's gone by the time that it's compared confirms nothing" {
  form = noise(1, 3000)
  store = store_of([form, form])
  found = survey.run(store, 100, :plain, 1)
  io.remove("store/0")

  var ledger = Ledger.new(2, 2), worker = Worker.new(:plain, 0)
  ledger.add(worker.compare_batch(store, found, [1]))
  expect ledger.failures == Map.of_pairs([(Size(0), FsError.missing)])
  expect ledger.files[1] == FileResult {}
}

test "a copy of a file that's all padding is found" {
  blank = List.filled(300_000, u8(each(0, 32, 255)))
  results = results_for([blank, blank])
  expect results[1].tally.remaining == 0 and results[1].relative?.file == 0
}

test "a near copy of a file that's all padding is found" {
  blank = List.filled(300_000, u8(each(0, 32, 255)))
  results = results_for([blank, altered(blank, 0)])
  expect results[1].tally.remaining <= chunker.max_chunk_size and results[1].relative?.file == 0
}

// Two of every three documents are zipped, each in its own way.
fn zipped_store_of(documents: [List<u8>], part_size: Size) -> Store {
  files = List.filled_by(documents.size, i => {
    if i % 3 == 2 { copy documents[i] } else { in_parts(documents[i], part_size * (i + 1)) }
  })

  store_of(files, should_unpack: true)
}

test "packages get the plain scan's answers for their content" (history: History, extra_slots: u8) {
  (documents, slots) = (documents_from(history, noise(1, 4000)), 2 + Int(extra_slots))
  findings = measure(zipped_store_of(documents, 1000), slots)
  expect findings.files.map(file => (file.repeated, file.relative))
    == plain_results(documents, slots)
  expect_copies_found(documents, findings)
}

test "packages of several stretches get the plain scan's answers for their content" {
  set_time_limit(120s)
  documents = office(1, 5, 500_000)
  sizes = each(Sizes {}, Sizes { portion: 1, group: 0, pool: 0 }, Sizes { band_files: 1 })
  findings = measure(zipped_store_of(documents + documents[..1], 200_000), 4096, sizes)
  expect findings.files.map(file => (file.repeated, file.relative))
    == plain_results(documents + documents[..1], 4096)
}

test "files that quote from packages get the plain scan's answers, however many bookmarks are shared" {
  set_time_limit(120s)
  volumes = [1, 2].map(seed => noise(seed, 900_000))
  documents = volumes + List.filled_by(6, i => {
    volumes[0][850_000 - 150_000 * i..][..9000] + volumes[1][150_000 * i..][..9000]
  })

  sizes = Sizes { portion: 1, group: 0, bookmarks: each(0, 2, 100) }
  findings = measure(zipped_store_of(documents, 400_000), 4096, sizes)
  expect findings.files.map(file => (file.repeated, file.relative))
    == plain_results(documents, 4096)
}

test "whichever reads fail, a package is unpacked whole or named, and its copies are found" {
  form = noise(1, 100)
  documents = [form, form, form]
  _ = zipped_store_of(documents, 60)
  (sizes, findings) = simulate(() => {
    store = Store.open("store", should_unpack: true)
    if store.files.size < documents.size { fail store.unlisted[0] }
    (
      store.files.map(file => file.size),
      measure_with(:plain, store, 2, Sizes { portion: 1, group: 0 }),
    )
  }) catch _ {
    return
  }  // The listing failed, which has its own tests.

  for i, size in sizes { expect size == form.size or findings.failures.has(i) }
  expect_copies_found(documents, findings)
}

test "a column of results is found again after one row is removed" {
  set_time_limit(120s)
  rows = noise(1, 100_000).map(pick => if pick < 128 { "合格\r\n" } else { "不合格\r\n" })
  (list, revised) = (rows.join(""), rows[..4].join("") + rows[5..].join(""))
  result = results_for([list.into_bytes(), revised.into_bytes()])[1]
  expect 100 * result.tally.repeated >= 95 * result.tally.total and result.relative?.file == 0
}
