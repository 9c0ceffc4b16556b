// What the report prints, and where.
import file_details
import server/scenarios { CommandResult, run_command }
import ../fixtures { Passage, document, filled, noise, numbered, plain_chunks, sample }
import ../main { Files, expect_report, with_files, with_store }
import ../plain_scan { plain_results }
import ../zip_fixtures { directory_at }

test "the whole report" with scenarios {
  // All but the form's last chunk is repeated in its revision, whose own last chunk is new. The
  // files are short, so each different chunk is a sample.
  form_chunks = plain_chunks(noise(1, 3000))
  expect form_chunks[..form_chunks.size - 1].sum(chunk => chunk.size) == 2671
  expect form_chunks.size + 1 + plain_chunks(noise(2, 1000)).size == 13

  expected = """
        total   repeated     shared  file <- closest earlier relative
        3,000          0          -  2025/报销单
        1,000          0          -  2026/人事/通知
        3,009      2,671      2,671  2026/报销单 <- 2025/报销单
        3,009      3,009      3,009  2026/报销单 副本 <- 2026/报销单
            0          0          -  空白

        total   repeated  remaining   saved  folder
       10,018      5,680      4,338   56.6%  .
        3,000          0      3,000    0.0%  2025
        7,018      5,680      1,338   80.9%  2026
        1,000          0      1,000    0.0%  2026/人事

    Files: 5. Storing repeats once would save at least 5,680 of 10,018 bytes (56.6%).
    Samples: 13, from 1 chunk in 8 (more in short files).

    """
  with_store(() => {
    expect run_command("store") == CommandResult { stdout: expected }
  })
}

// Some of these names begin with others, and sort on both sides of a slash.
table FolderName | text: Str {
  plain          | "a"
  dotted         | "a.b"
  longer         | "ab"
}

type Tree = List<(List<FolderName>, [Passage; 2])> where 1 <= it.size <= 8

// Returns the lines below the heading, without commas or padding.
fn rows_in(section: Str) -> List<Text> {
  section.replace(",", "").lines()[1..].map(line => line.words().list().join(" "))
}

// The proofs stop before the printing, and before a file is given its folder.
test "in any tree, each file and folder is printed with its own figures" (tree: Tree)
    with scenarios {
  var files = List<(Text, List<u8>)>(), folders = Set.of(["."].map(top => copy top))
  for i, (names, passages) in tree {
    steps = names.first_items(3).map(name => name.text)
    for depth in 1..=steps.size { folders.add(steps[..depth].join("/")) }
    files.push(("{steps.map(step => "{step}/").join("")}f{i}", document(passages)))
  }

  files.sort_by(file => file.0[..])
  results = plain_results(files.map(file => file.1), 1 << 20)
  file_rows = List.filled_by(files.size, i => {
    ((path, bytes), (repeated, relative)) = (files[i], results[i])
    ending = match relative {
      some(share) => "{share.bytes} {path} <- {files[share.file].0}"
      none => "- {path}"
    }

    "{bytes.size} {repeated} {ending}"
  })

  folder_rows = folders.keys().sorted().map(folder => {
    var total = 0, repeated = 0
    for i, (path, bytes) in files {
      if folder != "." and not path.starts_with("{folder}/") { continue }
      total += bytes.size
      repeated += results[i].0
    }

    tenths = 1000 * repeated / total
    "{total} {repeated} {total - repeated} {tenths / 10}.{tenths % 10}% {folder}"
  })

  paths = files.map(file => "store/{file.0}")
  saved = List.filled_by(files.size, i => (paths[i][..], files[i].1[..]))
  with_files(saved, () => {
    tables = run_command("store").stdout.split_text("\n\n").map(section => rows_in(section))
    expect tables[0] == file_rows and tables[1] == folder_rows
  })
}

test "folders with similar names are kept apart, and a file that repeats itself has no relative"
    with scenarios {
  expected = """
        total   repeated     shared  file <- closest earlier relative
        6,984      2,663          -  a.b/twice.txt
        1,005          0          -  a/b/c/x \\x3c- y.txt
        1,005      1,005      1,005  ab/copy.txt <- a/b/c/x \\x3c- y.txt

        total   repeated  remaining   saved  folder
        8,994      3,668      5,326   40.7%  .
        1,005          0      1,005    0.0%  a
        6,984      2,663      4,321   38.1%  a.b
        1,005          0      1,005    0.0%  a/b
        1,005          0      1,005    0.0%  a/b/c
        1,005      1,005          0  100.0%  ab

    Files: 3. Storing repeats once would save at least 3,668 of 8,994 bytes (40.7%).
    Samples: 13, from 1 chunk in 8 (more in short files).

    """
  files: Files = [
    ("store/a.b/twice.txt", numbered(1, 900).repeat(2)),
    ("store/a/b/c/x <- y.txt", numbered(5000, 5200)),
    ("store/ab/copy.txt", numbered(5000, 5200)),
  ]

  expect_report("store", files, expected)
}

test "a name can't forge a line or an arrow, wherever it's printed" with scenarios {
  expected = """
        total   repeated     shared  file <- closest earlier relative
            4          0          -  a\\x0ab/c \\x3c- d
            4          4          4  a\\x0ab/e <- a\\x0ab/c \\x3c- d
            4          0          -  a\\x0ab/f\\x5c

        total   repeated  remaining   saved  folder
           12          4          8   33.3%  .
           12          4          8   33.3%  a\\x0ab

    Files: 3. Storing repeats once would save at least 4 of 12 bytes (33.3%).
    Samples: 1, from 1 chunk in 8 (more in short files).

    """
  files: Files = [
    ("store/a\nb/c <- d", "form"),
    ("store/a\nb/e", "form"),
    ("store/a\nb/f\\", "form"),
  ]
  with_files(files, () => {
    file_details.chmod("store/a\nb/f\\", 0)
    expect run_command("store") == CommandResult {
      exit_code: 1,
      stdout: expected,
      stderr: "repeats: can't read a\\x0ab/f\\x5c: access is denied\n",
    }
  })
}

test "the columns are wide enough for what's on the disk" with scenarios {
  expected = """
         total    repeated      shared     on disk       saves  file <- closest earlier relative
             0           0           -  10,000,116           0  padded.zip

         total    repeated   remaining     on disk       saves   saved  folder
             0           0           0  10,000,116           0    0.0%  .

    Files: 1. Storing repeats once would save at least 0 of 10,000,116 bytes (0.0%).
    Packages: 1 unpacked, 0 measured as stored.
    Samples: 0, from 1 chunk in 8 (more in short files).

    """
  hollow = sample("hollow.zip")
  at = directory_at(hollow)
  var padded = concat([hollow[..at], List.filled(10_000_000, u8(0)), hollow[at..]])
  padded.store_le32(padded.size - 6, u32(at + 10_000_000))
  expect_report("--unpack store", [("store/padded.zip", padded)], expected)
}
