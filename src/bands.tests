import system { FakeDisk }
import ./fixtures { store_of }
import ./plan_fixtures { plans_for, strong_links }
import ./zip_fixtures { in_parts }

with Fs, Disk, FileInfo, FileControl = FakeDisk.new()

// Each file has three stretches, and is zipped if that's given for it. Each stretch may choose one.
fn bands_for(are_zipped: [Bool], choices: [StretchId?], max_files: Size) -> List<List<StretchId>> {
  content = List.filled(2 * stretches.spacing + 1, u8(0))
  package = in_parts(content, content.size)
  store = store_of(are_zipped.map(is_zipped => if is_zipped { package } else { content }), true)
  plans = plans_for(choices.map(choice => if choice is some(id) { strong_links([id]) } else { [] }))
  arrange(store, plans, max_files)
}

test "revisions are taken side by side, until their band is full" {
  expect bands_for([true, true, true], [none, none, none, 0, 1, 2, 3, 4, 5], max_files: 2)
    == [[0, 3, 1, 4, 2, 5], [6, 7, 8]]
}

test "a file joins the band that it has the most from" {
  expect bands_for([true, true, true], [none, none, none, none, none, none, 3, 1, 2], max_files: 9)
    == [[0, 6, 1, 7, 2, 8], [3, 4, 5]]
}

test "a stretch waits for content that has moved, and a file is never read backward" {
  expect bands_for([true, true], [none, none, none, 1, 2, 0], max_files: 9) == [[0, 1, 3, 2, 4, 5]]
}

test "a plain file is only in a band if it's compared with a package" {
  expect bands_for([true, false, false], [none, none, none, 0, 1, 2, 3, 4, 5], max_files: 9)
    == [[0, 3, 1, 4, 2, 5]]
}
