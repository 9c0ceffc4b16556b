import io
import system { FakeDisk }
import ./fixtures { store_of }
import ./plan_fixtures { plans_for, strong_links }
import ./stretches { spacing }
import ./zip_fixtures { in_parts }

with Fs, Disk, FileInfo, FileControl = FakeDisk.new()

// A package has stretches 0 to 4, and a plain file 5 to 9. Then there's a small file for each
// quote.
fn store_for(quote_count: Size) -> Store {
  content = List.filled(5 * spacing, u8(0))
  files = [in_parts(content, content.size), content] + List.filled(quote_count, copy "quote".bytes)
  store_of(files, should_unpack: true)
}

// Each small file is a batch by itself.
fn targets_for(quotes: [List<StretchId>], limit: Size = 100) -> List<StretchId> {
  plans = plans_for(List.filled(10, strong_links([])) + quotes.map(quoted => strong_links(quoted)))
  targets(store_for(quotes.size), plans, batches.gather(plans, max_size: 0, batch_size: 1), limit)
}

test "only a jump into the middle of a package needs a bookmark" {
  expect targets_for([[4, 0, 2, 9, 7]]) == [2, 4]
  expect targets_for([[0, 1, 2, 3, 4], [0, 1, 2]]).is_empty()
}

test "a package that's only jumped into once gets none, but each batch has to jump for itself" {
  expect targets_for([[3, 3, 4]]).is_empty()
  expect targets_for([[3], [3]]) == [3]
}

test "if there are too many, those that get one are evenly spread" {
  expect targets_for([[4, 3, 2, 1]], limit: 2) == [1, 3]
  expect targets_for([[4, 3, 2, 1]], limit: 0).is_empty()
}

test "a package that can't be read for its bookmarks is noted" {
  store = store_for(0)
  expect mark(store, [1, 3]).0[0].size == 2

  io.remove("store/0")
  (bookmarks, unread) = mark(store, [1, 3])
  expect bookmarks.is_empty() and unread == [Unread { file: 0, reason: :missing }]
}

test "a package that has changed gets no bookmarks, and is noted" {
  store = store_for(0)
  io.open_to_write("store/0").add("more")
  (bookmarks, unread) = mark(store, [1, 3])
  expect bookmarks.is_empty() and unread == [Unread { file: 0, reason: :changed }]
}
