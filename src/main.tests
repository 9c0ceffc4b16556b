// These tests run the real main on a simulated machine.
import file_details
import server/scenarios { CommandResult, run_command, start_command }
import ./fixtures { Passage, document, noise, plain_chunks }
import ./plain_scan { plain_results }
import ./zip_fixtures { directory_at }

// Each file's path and bytes. They all have the same time, so their paths give their order.
type Files = List<(Str, [u8])>

fn with_files(files: Files, scene: fn()) {
  scenarios.run(main, autostart: false, files: files, scene)
}

fn expect_report(arguments: Str, files: Files, stdout: Str, stderr: Str = "") {
  with_files(files, () => {
    expect run_command(arguments) == CommandResult { stdout, stderr }
  })
}

fn with_store(scene: fn()) {
  form = noise(1, 3000)
  revised = concat([form, "已审核"])
  other = noise(2, 1000)
  files: Files = [
    ("store/2025/报销单", form),
    ("store/2026/人事/通知", other),
    ("store/2026/报销单", revised),
    ("store/2026/报销单 副本", revised),
    ("store/空白", []),
  ]

  with_files(files, scene)
}

test "the whole report" with scenarios {
  // All but the form's last chunk is repeated in its revision, whose own last chunk is new. The
  // files are short, so each different chunk is a sample.
  form_chunks = plain_chunks(noise(1, 3000))
  expect form_chunks[..form_chunks.size - 1].sum(chunk => chunk.size) == 2671
  expect form_chunks.size + 1 + plain_chunks(noise(2, 1000)).size == 13

  expected = """
        total   repeated     shared  file <- closest earlier relative
        3,000          0          -  2025/报销单
        1,000          0          -  2026/人事/通知
        3,009      2,671      2,671  2026/报销单 <- 2025/报销单
        3,009      3,009      3,009  2026/报销单 副本 <- 2026/报销单
            0          0          -  空白

        total   repeated  remaining   saved  folder
       10,018      5,680      4,338   56.6%  .
        3,000          0      3,000    0.0%  2025
        7,018      5,680      1,338   80.9%  2026
        1,000          0      1,000    0.0%  2026/人事

    Files: 5. Storing repeats once would save at least 5,680 of 10,018 bytes (56.6%).
    Samples: 13, from 1 chunk in 8 (more in short files).

    """
  with_store(() => {
    expect run_command("store") == CommandResult { stdout: expected }
  })
}

// Some of these names begin with others, and sort on both sides of a slash.
table FolderName | text: Str {
  plain          | "a"
  dotted         | "a.b"
  longer         | "ab"
}

type Tree = List<(List<FolderName>, [Passage; 2])> where 1 <= it.size <= 8

// Returns the lines below the heading, without commas or padding.
fn rows_in(section: Str) -> List<Text> {
  section.replace(",", "").lines()[1..].map(line => line.words().list().join(" "))
}

// The proofs stop before the printing, and before a file is given its folder.
test "in any tree, each file and folder is printed with its own figures" (tree: Tree)
    with scenarios {
  var files = List<(Text, List<u8>)>(), folders = Set.of(["."].map(top => copy top))
  for i, (names, passages) in tree {
    steps = names.first_items(3).map(name => name.text)
    for depth in 1..=steps.size { folders.add(steps[..depth].join("/")) }
    files.push(("{steps.map(step => "{step}/").join("")}f{i}", document(passages)))
  }

  files.sort_by(file => file.0[..])
  results = plain_results(files.map(file => file.1), 1 << 20)
  file_rows = List.filled_by(files.size, i => {
    ((path, bytes), (repeated, relative)) = (files[i], results[i])
    ending = match relative {
      some(share) => "{share.bytes} {path} <- {files[share.file].0}"
      none => "- {path}"
    }

    "{bytes.size} {repeated} {ending}"
  })

  folder_rows = folders.keys().sorted().map(folder => {
    var total = 0, repeated = 0
    for i, (path, bytes) in files {
      if folder != "." and not path.starts_with("{folder}/") { continue }
      total += bytes.size
      repeated += results[i].0
    }

    tenths = 1000 * repeated / total
    "{total} {repeated} {total - repeated} {tenths / 10}.{tenths % 10}% {folder}"
  })

  paths = files.map(file => "store/{file.0}")
  saved = List.filled_by(files.size, i => (paths[i][..], files[i].1[..]))
  with_files(saved, () => {
    tables = run_command("store").stdout.split_text("\n\n").map(section => rows_in(section))
    expect tables[0] == file_rows and tables[1] == folder_rows
  })
}

test "a small index says that it filled" with scenarios {
  with_store(() => {
    scenarios.write_file("store/长卷", noise(3, 200_000))
    result = run_command("store --memory 1K")
    expect result.exit_code == 0
    expect result.stdout.ends_with(" The index filled, so a larger --memory may find more.\n")
  })
}

// These are the eight-byte files whose fingerprints are 0 to 31, which is one more than the
// smallest index holds. It's full until it keeps only the 16 that have 60 leading zeros.
const rarest_files: [u64] = [
  0x39530b8f7d808573, 0x9f2889552adbadb6, 0x6b3be2455b1634f4, 0xef586feaff4db921,
  0xf7a83a8b1c08c95f, 0xc5a847e10631de03, 0x445c771e44de2f0f, 0xcf47a2273adbc202,
  0xbf7fe2f1768d8f77, 0x774c5ea4024d993e, 0x7e7f1c0720060293, 0x33a66db516fa37d7,
  0xd075b2118d5d62d7, 0x3897f968868b154e, 0x03b125a2819fb54a, 0x0a8abdf8b8df75dd,
  0x852b8dd130f2d90c, 0x7eb93c0f3656a796, 0x7f7db83a74f0867d, 0xe13e80c2d560cc7e,
  0xc0fff24ff7116b24, 0xd15d2e3be68707a4, 0x4dae6134387ee38d, 0xf2fed960050f57b9,
  0x7125c4639b157e66, 0xe44abd17d1a603e1, 0x3aed764b7f7ce4ab, 0xb317cf389e638f89,
  0x4a04dfafef4ce627, 0xd10aade5bd63a233, 0xee6b73965c1db26c, 0x4f697bfae622f793,
]

test "files that were made to have the rarest fingerprints still get a report" with scenarios {
  with_store(() => {
    for i, number in rarest_files { scenarios.write_file("store/rare {i}", number.le_bytes()) }
    result = run_command("store --memory 1K")
    expect result.exit_code == 0
    expect result.stdout.contains("Samples: 16, from 1 chunk in 9223372036854775808 ")
  })
}

expect parse_memory("1K") == 1024 and parse_memory("256M") == 256 << 20
expect parse_memory("2G") == 2 << 30 and parse_memory("1023") is none

test "what can't be read is named, and the rest is reported" with scenarios {
  with_store(() => {
    file_details.chmod("store/2025/报销单", 0)
    file_details.chmod("store/2026/人事", 0)
    result = run_command("store")
    expect result.exit_code == 1
    expect result.stderr
      == "repeats: can't read 2026/人事: access is denied\n"
        + "repeats: can't read 2025/报销单: access is denied\n"
    expect result.stdout.contains("would save at least 3,009 of 9,018 bytes (33.3%).")
  })
}

test "a folder whose names can be read, but not its files, is named too" with scenarios {
  with_store(() => {
    file_details.chmod("store/2025", 0o444)
    result = run_command("store")
    expect result.exit_code == 1 and result.stderr == "repeats: can't read 2025: access is denied\n"
  })
}

test "a name can't forge a line or an arrow, wherever it's printed" with scenarios {
  expected = """
        total   repeated     shared  file <- closest earlier relative
            4          0          -  a\\x0ab/c \\x3c- d
            4          4          4  a\\x0ab/e <- a\\x0ab/c \\x3c- d
            4          0          -  a\\x0ab/f\\x5c

        total   repeated  remaining   saved  folder
           12          4          8   33.3%  .
           12          4          8   33.3%  a\\x0ab

    Files: 3. Storing repeats once would save at least 4 of 12 bytes (33.3%).
    Samples: 1, from 1 chunk in 8 (more in short files).

    """
  files: Files = [
    ("store/a\nb/c <- d", "form"),
    ("store/a\nb/e", "form"),
    ("store/a\nb/f\\", "form"),
  ]
  with_files(files, () => {
    file_details.chmod("store/a\nb/f\\", 0)
    expect run_command("store") == CommandResult {
      exit_code: 1,
      stdout: expected,
      stderr: "repeats: can't read a\\x0ab/f\\x5c: access is denied\n",
    }
  })
}

test "a wrong command line, or a store that can't be opened, exits with 2" with scenarios {
  with_store(() => {
    expect run_command("x")
      == CommandResult { exit_code: 2, stderr: "repeats: \"x\": no such file or folder\n" }
    for arguments in ["", "store/空白", "store -m 1023", "store -m much", "store -m 99999999P"] {
      result = run_command(arguments)
      expect result.exit_code == 2 and result.stdout == "" and result.stderr != ""
    }

    expect run_command("--help").stdout.contains("usage")
  })
}

test "a reader that goes away ends the tool with 141" with scenarios {
  with_store(() => {
    process = start_command("store")
    process.close_output()
    expect process.wait_for_exit(1m) == 141
  })
}

// Returns a line for each number, as `seq` prints them.
fn numbered(first: Int, last: Int) -> Text {
  List.filled_by(last - first + 1, i => "{first + i}\n").join("")
}

fn filled(form: Str, line: Int, word: Str) -> Text { form.replace("\n{line}\n", "\n{word}\n") }

test "a copy of a blank form is related to the blank, and not to a filled one" with scenarios {
  expected = """
        total   repeated     shared  file <- closest earlier relative
        8,893          0          -  1-blank.txt
        8,898      8,115      8,115  2-filled.txt <- 1-blank.txt
        8,898      7,777      7,777  3-filled.txt <- 1-blank.txt
        8,897      7,215      7,215  4-filled.txt <- 1-blank.txt
        8,897      8,265      8,265  5-filled.txt <- 1-blank.txt
        8,893      8,893      8,893  6-copy.txt <- 1-blank.txt

        total   repeated  remaining   saved  folder
       53,376     40,265     13,111   75.4%  .

    Files: 6. Storing repeats once would save at least 40,265 of 53,376 bytes (75.4%).
    Samples: 12, from 1 chunk in 8 (more in short files).

    """
  blank = numbered(1, 2000)
  files: Files = [
    ("store/1-blank.txt", blank),
    ("store/2-filled.txt", filled(blank, 500, "approved")),
    ("store/3-filled.txt", filled(blank, 900, "approved")),
    ("store/4-filled.txt", filled(blank, 1300, "approved")),
    ("store/5-filled.txt", filled(blank, 1700, "approved")),
    ("store/6-copy.txt", blank),
  ]

  expect_report("store", files, expected)
}

test "nothing remains of an old revision's backup" with scenarios {
  expected = """
        total   repeated     shared  file <- closest earlier relative
        9,600          0          -  2021/登记表.txt
        9,604      9,370      9,370  2022/登记表.txt <- 2021/登记表.txt
        9,608      9,303      9,303  2023/登记表.txt <- 2022/登记表.txt
        9,612      9,125      9,125  2024/登记表.txt <- 2023/登记表.txt
        9,616      8,465      8,465  2025/登记表.txt <- 2024/登记表.txt
        9,600      9,600      9,600  备份/登记表.txt <- 2021/登记表.txt

        total   repeated  remaining   saved  folder
       57,640     45,863     11,777   79.5%  .
        9,600          0      9,600    0.0%  2021
        9,604      9,370        234   97.5%  2022
        9,608      9,303        305   96.8%  2023
        9,612      9,125        487   94.9%  2024
        9,616      8,465      1,151   88.0%  2025
        9,600      9,600          0  100.0%  备份

    Files: 6. Storing repeats once would save at least 45,863 of 57,640 bytes (79.5%).
    Samples: 18, from 1 chunk in 8 (more in short files).

    """
  var revisions: List<Text> = [numbered(10_001, 11_600)]
  for i, line in [10_790, 11_554, 10_863, 10_084] {
    revisions.push(filled(revisions[i], line, "已审核"))
  }

  files: Files = [
    ("store/2021/登记表.txt", revisions[0]),
    ("store/2022/登记表.txt", revisions[1]),
    ("store/2023/登记表.txt", revisions[2]),
    ("store/2024/登记表.txt", revisions[3]),
    ("store/2025/登记表.txt", revisions[4]),
    ("store/备份/登记表.txt", revisions[0]),
  ]

  expect_report("store", files, expected)
}

test "a copy's relative is the latest file that's identical to it" with scenarios {
  expected = """
        total   repeated     shared  file <- closest earlier relative
        3,492          0          -  a-blank.txt
        3,495      3,305      3,305  b-filled.txt <- a-blank.txt
        3,495      2,714      2,714  c-filled.txt <- a-blank.txt
        3,495      3,195      3,195  d-filled.txt <- a-blank.txt
        3,496      2,960      2,960  e-filled.txt <- a-blank.txt
        3,492      3,492      3,492  f-copy.txt <- a-blank.txt
        3,495      2,714      2,714  g-filled.txt <- f-copy.txt
        3,495      3,305      3,305  h-filled.txt <- f-copy.txt
        3,495      3,076      3,076  i-filled.txt <- f-copy.txt
        3,496      2,960      2,960  j-filled.txt <- f-copy.txt
        3,492      3,492      3,492  k-copy.txt <- f-copy.txt

        total   repeated  remaining   saved  folder
       38,438     31,213      7,225   81.2%  .

    Files: 11. Storing repeats once would save at least 31,213 of 38,438 bytes (81.2%).
    Samples: 18, from 1 chunk in 8 (more in short files).

    """
  blank = numbered(1, 900)
  files: Files = [
    ("store/a-blank.txt", blank),
    ("store/b-filled.txt", filled(blank, 814, "signed")),
    ("store/c-filled.txt", filled(blank, 589, "signed")),
    ("store/d-filled.txt", filled(blank, 843, "signed")),
    ("store/e-filled.txt", filled(blank, 84, "signed")),
    ("store/f-copy.txt", blank),
    ("store/g-filled.txt", filled(blank, 498, "sealed")),
    ("store/h-filled.txt", filled(blank, 782, "sealed")),
    ("store/i-filled.txt", filled(blank, 269, "sealed")),
    ("store/j-filled.txt", filled(blank, 39, "sealed")),
    ("store/k-copy.txt", blank),
  ]

  expect_report("store", files, expected)
}

test "a copy is found though the index has no sample of it" with scenarios {
  expected = """
        total   repeated     shared  file <- closest earlier relative
          484          0          -  a-notice.txt
        3,606          0          -  b0.txt
        3,606          0          -  b1.txt
        3,606          0          -  b2.txt
        3,606          0          -  b3.txt
        3,606          0          -  b4.txt
        3,606          0          -  b5.txt
          484        484        484  c-notice.txt <- a-notice.txt

        total   repeated  remaining   saved  folder
       22,604        484     22,120    2.1%  .

    Files: 8. Storing repeats once would save at least 484 of 22,604 bytes (2.1%).
    Samples: 31, from 1 chunk in 16 (more in short files). The index filled, so a larger --memory may find more.

    """
  notice = numbered(501, 621)
  files: Files = [
    ("store/a-notice.txt", notice),
    ("store/b0.txt", numbered(20_000, 20_600)),
    ("store/b1.txt", numbered(21_000, 21_600)),
    ("store/b2.txt", numbered(22_000, 22_600)),
    ("store/b3.txt", numbered(23_000, 23_600)),
    ("store/b4.txt", numbered(24_000, 24_600)),
    ("store/b5.txt", numbered(25_000, 25_600)),
    ("store/c-notice.txt", notice),
  ]

  expect_report("--memory 1K store", files, expected)
}

test "an identical file is closer than a later one that holds as much" with scenarios {
  expected = """
        total   repeated     shared  file <- closest earlier relative
        2,588          0          -  1-form.txt
        3,588      2,588      2,588  2-form-and-annex.txt <- 1-form.txt
        2,588      2,588      2,588  3-copy.txt <- 1-form.txt

        total   repeated  remaining   saved  folder
        8,764      5,176      3,588   59.0%  .

    Files: 3. Storing repeats once would save at least 5,176 of 8,764 bytes (59.0%).
    Samples: 9, from 1 chunk in 8 (more in short files).

    """
  form = numbered(1, 674)
  files: Files = [
    ("store/1-form.txt", form),
    ("store/2-form-and-annex.txt", form + numbered(5001, 5200)),
    ("store/3-copy.txt", form),
  ]

  expect_report("store", files, expected)
}

test "one byte can be a copy, but an empty file or one that's only as long isn't" with scenarios {
  expected = """
        total   repeated     shared  file <- closest earlier relative
        2,692          0          -  1-form.txt
        2,692      2,334      2,334  2-same-size.txt <- 1-form.txt
            0          0          -  3-empty.txt
            0          0          -  4-empty.txt
            1          0          -  5-mark.txt
            1          1          1  6-mark.txt <- 5-mark.txt
            1          0          -  7-mark.txt

        total   repeated  remaining   saved  folder
        5,387      2,335      3,052   43.3%  .

    Files: 7. Storing repeats once would save at least 2,335 of 5,387 bytes (43.3%).
    Samples: 10, from 1 chunk in 8 (more in short files).

    """
  form = numbered(1, 700)
  files: Files = [
    ("store/1-form.txt", form),
    ("store/2-same-size.txt", filled(form, 350, "351")),
    ("store/3-empty.txt", ""),
    ("store/4-empty.txt", ""),
    ("store/5-mark.txt", "x"),
    ("store/6-mark.txt", "x"),
    ("store/7-mark.txt", "y"),
  ]

  expect_report("store", files, expected)
}

// These files are the owner's own examples.
const samples = embed "samples/"

fn sample(name: Str) -> List<u8> {
  (_, bytes) = samples.first_where(file => file.0 == name) else panic("there's no such sample")
  bytes
}

test "a zipped revision is related to last year's by its content" with scenarios {
  expected = """
        total   repeated     shared    on disk      saves  file <- closest earlier relative
        9,307          0          -      2,891          0  2025/登记表.docx
        9,306      7,644      7,644      2,891        757  2026/登记表.docx <- 2025/登记表.docx

        total   repeated  remaining    on disk      saves   saved  folder
       18,613      7,644     10,969      5,782        757   13.0%  .
        9,307          0      9,307      2,891          0    0.0%  2025
        9,306      7,644      1,662      2,891        757   26.1%  2026

    Files: 2. Storing repeats once would save at least 757 of 5,782 bytes (13.0%).
    Packages: 2 unpacked, 0 measured as stored.
    Samples: 15, from 1 chunk in 8 (more in short files).

    """
  files: Files = [
    ("store/2025/登记表.docx", sample("form.docx")),
    ("store/2026/登记表.docx", sample("revised.docx")),
  ]

  expect_report("--unpack store", files, expected)
}

test "without --unpack, a package is only its own bytes" with scenarios {
  expected = """
        total   repeated     shared  file <- closest earlier relative
        2,891          0          -  2025/登记表.docx
        2,891        452        452  2026/登记表.docx <- 2025/登记表.docx

        total   repeated  remaining   saved  folder
        5,782        452      5,330    7.8%  .
        2,891          0      2,891    0.0%  2025
        2,891        452      2,439   15.6%  2026

    Files: 2. Storing repeats once would save at least 452 of 5,782 bytes (7.8%).
    Samples: 17, from 1 chunk in 8 (more in short files).

    """
  files: Files = [
    ("store/2025/登记表.docx", sample("form.docx")),
    ("store/2026/登记表.docx", sample("revised.docx")),
  ]

  expect_report("store", files, expected)
}

test "the same content is a copy, however it's packed" with scenarios {
  expected = """
        total   repeated     shared    on disk      saves  file <- closest earlier relative
        9,307          0          -      2,891          0  1-form.docx
        9,307      9,307      9,307     10,006      9,290  2-resaved.ofd <- 1-form.docx
        9,307      9,307      9,307      9,307      9,307  3-joined.docx <- 2-resaved.ofd
        9,307      9,307      9,307      3,979      2,405  4-commented <- 3-joined.docx

        total   repeated  remaining    on disk      saves   saved  folder
       37,228     27,921      9,307     26,183     21,002   80.2%  .

    Files: 4. Storing repeats once would save at least 21,002 of 26,183 bytes (80.2%).
    Packages: 3 unpacked, 0 measured as stored.
    Samples: 13, from 1 chunk in 8 (more in short files).

    """
  files: Files = [
    ("store/1-form.docx", sample("form.docx")),
    ("store/2-resaved.ofd", sample("resaved.ofd")),
    ("store/3-joined.docx", sample("joined.xml")),
    ("store/4-commented", sample("commented.docx")),
  ]

  expect_report("--unpack store", files, expected)
}

test "a package saves nothing unless less remains than its parts take" with scenarios {
  expected = """
        total   repeated     shared    on disk      saves  file <- closest earlier relative
        9,307          0          -      2,891          0  a/form.docx
        9,326      1,607      1,607      2,891          0  b/other.docx <- a/form.docx
        9,306      7,644      7,644      2,891        757  b/revised.docx <- a/form.docx
        4,117          0          -      4,249          0  c/stored.docx

        total   repeated  remaining    on disk      saves   saved  folder
       32,056      9,251     22,805     12,922        757    5.8%  .
        9,307          0      9,307      2,891          0    0.0%  a
       18,632      9,251      9,381      5,782        757   13.0%  b
        4,117          0      4,117      4,249          0    0.0%  c

    Files: 4. Storing repeats once would save at least 757 of 12,922 bytes (5.8%).
    Packages: 4 unpacked, 0 measured as stored.
    Samples: 36, from 1 chunk in 8 (more in short files).

    """
  files: Files = [
    ("store/a/form.docx", sample("form.docx")),
    ("store/b/other.docx", sample("other.docx")),
    ("store/b/revised.docx", sample("revised.docx")),
    ("store/c/stored.docx", sample("stored.docx")),
  ]

  expect_report("--unpack store", files, expected)
}

test "a damaged package is named, and measured as stored" with scenarios {
  expected = """
        total   repeated     shared    on disk      saves  file <- closest earlier relative
        9,307          0          -      2,891          0  1-form.docx
        8,523      4,616      4,616      8,523      4,616  2-bad-checksum.docx <- 1-form.docx
        8,523      8,523      8,523      8,523      8,523  3-its-copy.docx <- 2-bad-checksum.docx
        2,831        199        199      2,831        199  4-cut-short.docx <- 3-its-copy.docx

        total   repeated  remaining    on disk      saves   saved  folder
       29,184     13,338     15,846     22,768     13,338   58.5%  .

    Files: 4. Storing repeats once would save at least 13,338 of 22,768 bytes (58.5%).
    Packages: 1 unpacked, 3 measured as stored.
    Samples: 29, from 1 chunk in 8 (more in short files).

    """
  named = """
    repeats: can't unpack 2-bad-checksum.docx: a checksum is wrong
    repeats: can't unpack 3-its-copy.docx: a checksum is wrong
    repeats: can't unpack 4-cut-short.docx: its directory is missing

    """
  files: Files = [
    ("store/1-form.docx", sample("form.docx")),
    ("store/2-bad-checksum.docx", sample("bad-checksum.docx")),
    ("store/3-its-copy.docx", sample("bad-checksum.docx")),
    ("store/4-cut-short.docx", sample("revised.docx")[..2831]),
  ]

  expect_report("--unpack store", files, expected, named)
}

test "a package isn't unpacked if it's encrypted, packed another way or overlapping"
    with scenarios {
  expected = """
        total   repeated     shared    on disk      saves  file <- closest earlier relative
        1,970          0          -      1,970          0  1-encrypted.docx
        1,926          0          -      1,926          0  2-other-method.docx
        2,015          0          -      2,015          0  3-overlapping.docx
            4          0          -          4          0  4-four-bytes

        total   repeated  remaining    on disk      saves   saved  folder
        5,915          0      5,915      5,915          0    0.0%  .

    Files: 4. Storing repeats once would save at least 0 of 5,915 bytes (0.0%).
    Packages: 0 unpacked, 4 measured as stored.
    Samples: 17, from 1 chunk in 8 (more in short files).

    """
  named = """
    repeats: can't unpack 1-encrypted.docx: a part is encrypted
    repeats: can't unpack 2-other-method.docx: a part is neither stored nor deflated
    repeats: can't unpack 3-overlapping.docx: parts overlap
    repeats: can't unpack 4-four-bytes: its directory is missing

    """
  files: Files = [
    ("store/1-encrypted.docx", sample("encrypted.docx")),
    ("store/2-other-method.docx", sample("other-method.docx")),
    ("store/3-overlapping.docx", sample("overlapping.docx")),
    ("store/4-four-bytes", ['P', 'K', 3, 4]),
  ]

  expect_report("--unpack store", files, expected, named)
}

test "a package in a package stays packed, and an empty one is no copy" with scenarios {
  expected = """
        total   repeated     shared    on disk      saves  file <- closest earlier relative
        9,307          0          -      2,898          0  1-form.docx
        2,898          0          -      3,014          0  2-bundle.zip
            0          0          -        116          0  3-hollow.zip
            0          0          -        116          0  4-hollow.zip

        total   repeated  remaining    on disk      saves   saved  folder
       12,205          0     12,205      6,144          0    0.0%  .

    Files: 4. Storing repeats once would save at least 0 of 6,144 bytes (0.0%).
    Packages: 4 unpacked, 0 measured as stored.
    Samples: 22, from 1 chunk in 8 (more in short files).

    """
  files: Files = [
    ("store/1-form.docx", sample("bundled.docx")),
    ("store/2-bundle.zip", sample("bundle.zip")),
    ("store/3-hollow.zip", sample("hollow.zip")),
    ("store/4-hollow.zip", sample("hollow.zip")),
  ]

  expect_report("--unpack store", files, expected)
}

test "a copy of a package's content is found though the index has thinned" with scenarios {
  expected = """
        total   repeated     shared    on disk      saves  file <- closest earlier relative
        9,307          0          -      2,891          0  1-form.docx
        9,326      1,607      1,607      2,891          0  2-other.docx <- 1-form.docx
       43,893          0          -     43,893          0  3-numbers.txt
       54,000          0          -     54,000          0  4-more.txt
        9,307      9,307      9,307      9,750      9,307  5-resaved.docx <- 1-form.docx

        total   repeated  remaining    on disk      saves   saved  folder
      125,833     10,914    114,919    113,425      9,307    8.2%  .

    Files: 5. Storing repeats once would save at least 9,307 of 113,425 bytes (8.2%).
    Packages: 3 unpacked, 0 measured as stored.
    Samples: 27, from 1 chunk in 16 (more in short files). The index filled, so a larger --memory may find more.

    """
  files: Files = [
    ("store/1-form.docx", sample("form.docx")),
    ("store/2-other.docx", sample("other.docx")),
    ("store/3-numbers.txt", numbered(1, 9000)),
    ("store/4-more.txt", numbered(20_001, 29_000)),
    ("store/5-resaved.docx", sample("resaved.docx")),
  ]

  expect_report("--memory 1K --unpack store", files, expected)
}

test "a flaw and a failed read are each named once, and only the read changes the exit code"
    with scenarios {
  files: Files = [("store/a\n", "PK\u{3}\u{4}"), ("store/b", sample("form.docx"))]
  with_files(files, () => {
    file_details.chmod("store/b", 0)
    result = run_command("--unpack store")
    expect result.exit_code == 1
    expect result.stderr
      == "repeats: can't unpack a\\x0a: its directory is missing\n"
        + "repeats: can't read b: access is denied\n"
    expect result.stdout.contains(
      "0 of 2,895 bytes (0.0%).\nPackages: 0 unpacked, 1 measured as stored.\n"
    )
  })
}

test "the columns are wide enough for what's on the disk" with scenarios {
  expected = """
         total    repeated      shared     on disk       saves  file <- closest earlier relative
             0           0           -  10,000,116           0  padded.zip

         total    repeated   remaining     on disk       saves   saved  folder
             0           0           0  10,000,116           0    0.0%  .

    Files: 1. Storing repeats once would save at least 0 of 10,000,116 bytes (0.0%).
    Packages: 1 unpacked, 0 measured as stored.
    Samples: 0, from 1 chunk in 8 (more in short files).

    """
  hollow = sample("hollow.zip")
  at = directory_at(hollow)
  var padded = concat([hollow[..at], List.filled(10_000_000, u8(0)), hollow[at..]])
  padded.store_le32(padded.size - 6, u32(at + 10_000_000))
  expect_report("--unpack store", [("store/padded.zip", padded)], expected)
}

test "a package with other bytes after its end is unpacked, and they aren't saved" with scenarios {
  expected = """
        total   repeated     shared    on disk      saves  file <- closest earlier relative
        9,307          0          -      2,891          0  1-form.docx
        9,307      9,307      9,307      3,491      2,405  2-padded.docx <- 1-form.docx

        total   repeated  remaining    on disk      saves   saved  folder
       18,614      9,307      9,307      6,382      2,405   37.6%  .

    Files: 2. Storing repeats once would save at least 2,405 of 6,382 bytes (37.6%).
    Packages: 2 unpacked, 0 measured as stored.
    Samples: 13, from 1 chunk in 8 (more in short files).

    """
  files: Files = [
    ("store/1-form.docx", sample("form.docx")),
    ("store/2-padded.docx", concat([sample("form.docx"), " ".repeat(600)])),
  ]

  expect_report("--unpack store", files, expected)
}

test "with --unit, both tables and the sentence are in that unit" with scenarios {
  expected = """
        total   repeated     shared  file <- closest earlier relative
         13.6        0.0          -  2025/登记表.txt
         13.6       13.4       13.4  2026/登记表.txt <- 2025/登记表.txt
          3.6        0.0          -  2026/通知.txt

        total   repeated  remaining   saved  folder
         30.8       13.4       17.4   43.5%  .
         13.6        0.0       13.6    0.0%  2025
         17.2       13.4        3.8   77.9%  2026

    Files: 3. Storing repeats once would save at least 13.4 of 30.8 KiB (43.5%).
    Samples: 17, from 1 chunk in 8 (more in short files).

    """
  form = numbered(1, 3012)
  files: Files = [
    ("store/2025/登记表.txt", form),
    ("store/2026/登记表.txt", filled(form, 1500, "已审核")),
    ("store/2026/通知.txt", numbered(70_000, 70_605)),
  ]

  expect_report("--unit K store", files, expected)
}

test "a size is rounded to the nearest tenth, with halves going up" with scenarios {
  expected = """
        total   repeated     shared  file <- closest earlier relative
          0.0        0.0          -  a-empty
          0.0        0.0          -  b-51
          0.1        0.0          -  c-52
          0.3        0.0          -  d-256
          1.0        0.0          -  e-1023
          1.0        0.0          -  f-1070

        total   repeated  remaining   saved  folder
          2.4        0.0        2.4    0.0%  .

    Files: 6. Storing repeats once would save at least 0.0 of 2.4 KiB (0.0%).
    Samples: 10, from 1 chunk in 8 (more in short files).

    """
  files: Files = [
    ("store/a-empty", ""),
    ("store/b-51", numbered(1000, 1009) + "1"),
    ("store/c-52", numbered(2000, 2009) + "20"),
    ("store/d-256", numbered(3000, 3050) + "3"),
    ("store/e-1023", numbered(4000, 4203) + "420"),
    ("store/f-1070", numbered(5000, 5213)),
  ]

  expect_report("--unit K store", files, expected)
}

test "--unit goes with --memory" with scenarios {
  expected = """
        total   repeated     shared  file <- closest earlier relative
          4.8        0.0          -  a/form.txt
          4.8        4.8        4.8  b/copy.txt <- a/form.txt

        total   repeated  remaining   saved  folder
          9.6        4.8        4.8   50.0%  .
          4.8        0.0        4.8    0.0%  a
          4.8        4.8        0.0  100.0%  b

    Files: 2. Storing repeats once would save at least 4.8 of 9.6 KiB (50.0%).
    Samples: 11, from 1 chunk in 8 (more in short files).

    """
  form = numbered(1, 1205)
  files: Files = [("store/a/form.txt", form), ("store/b/copy.txt", form)]

  expect_report("--unit K --memory 1M store", files, expected)
}

test "sizes can be in MiB" with scenarios {
  expected = """
        total   repeated     shared  file <- closest earlier relative
          0.1        0.0          -  annex.txt
          0.0        0.0          -  note.txt

        total   repeated  remaining   saved  folder
          0.1        0.0        0.1    0.0%  .

    Files: 2. Storing repeats once would save at least 0.0 of 0.1 MiB (0.0%).
    Samples: 13, from 1 chunk in 8 (more in short files).

    """
  files: Files = [
    ("store/annex.txt", numbered(100_000, 107_488) + "107489"),
    ("store/note.txt", numbered(1, 100)),
  ]

  expect_report("--unit M store", files, expected)
}

test "percentages come from the exact bytes, even if every size is 0.0" with scenarios {
  expected = """
        total   repeated     shared  file <- closest earlier relative
          0.0        0.0          -  a/form.txt
          0.0        0.0        0.0  b/copy.txt <- a/form.txt
          0.0        0.0          -  b/notice.txt

        total   repeated  remaining   saved  folder
          0.0        0.0        0.0   43.7%  .
          0.0        0.0        0.0    0.0%  a
          0.0        0.0        0.0   77.6%  b

    Files: 3. Storing repeats once would save at least 0.0 of 0.0 GiB (43.7%).
    Samples: 12, from 1 chunk in 8 (more in short files).

    """
  form = numbered(1, 900)
  files: Files = [
    ("store/a/form.txt", form),
    ("store/b/copy.txt", form),
    ("store/b/notice.txt", numbered(5000, 5200)),
  ]

  expect_report("--unit G store", files, expected)
}

test "the columns that --unpack adds are in the unit too" with scenarios {
  expected = """
        total   repeated     shared    on disk      saves  file <- closest earlier relative
          3.3        0.0          -        1.4        0.0  2025/登记表.docx
          3.3        2.6        2.6        1.4        0.6  2026/登记表.docx <- 2025/登记表.docx

        total   repeated  remaining    on disk      saves   saved  folder
          6.6        2.6        4.0        2.8        0.6   21.9%  .
          3.3        0.0        3.3        1.4        0.0    0.0%  2025
          3.3        2.6        0.7        1.4        0.6   43.7%  2026

    Files: 2. Storing repeats once would save at least 0.6 of 2.8 KiB (21.9%).
    Packages: 2 unpacked, 0 measured as stored.
    Samples: 11, from 1 chunk in 8 (more in short files).

    """
  files: Files = [
    ("store/2025/登记表.docx", sample("short.docx")),
    ("store/2026/登记表.docx", sample("short-revised.docx")),
  ]

  expect_report("--unpack --unit K store", files, expected)
}

test "any other unit is a wrong command line" with scenarios {
  with_store(() => {
    for option in ["--unit KB", "--unit k", "--unit T", "--unit bytes", "--unit=", "--unit"] {
      result = run_command("store {option}")
      expect result.exit_code == 2 and result.stdout == "" and result.stderr.contains("--unit")
    }
  })
}

// To the nearest tenth, the copy would save 0.3 KiB, which is 307 bytes, though it has only 256.
test "rounding overstates no saving, and leaves a copy wholly repeated" with scenarios {
  expected = """
        total   repeated     shared  file <- closest earlier relative
          0.3        0.0          -  a/form
          0.2        0.2        0.2  b/copy <- a/form

        total   repeated  remaining   saved  folder
          0.5        0.2        0.3   50.0%  .
          0.3        0.0        0.3    0.0%  a
          0.2        0.2        0.0  100.0%  b

    Files: 2. Storing repeats once would save at least 0.2 of 0.5 KiB (50.0%).
    Samples: 1, from 1 chunk in 8 (more in short files).

    """
  form = "x".repeat(256)
  expect_report("--unit K store", [("store/a/form", form), ("store/b/copy", form)], expected)
}

test "the sentence gives the table's total, even if that's rounded down" with scenarios {
  form = "x".repeat(190)
  with_files([("store/a", form), ("store/b", form)], () => {
    report_text = run_command("--unit K store").stdout
    expect report_text.contains("\n      0.3        0.1        0.2   50.0%  .\n")
    expect report_text.contains("at least 0.1 of 0.3 KiB (50.0%).")
  })
}

test "--unit changes neither the messages nor the exit code" with scenarios {
  with_store(() => {
    scenarios.write_file("store/damaged", "PK\u{3}\u{4}")
    file_details.chmod("store/2025/报销单", 0)
    plain = run_command("--unpack store")
    result = run_command("--unpack store --unit {each("K", "M", "G")}")
    expect plain.exit_code == 1 and plain.stderr.lines().size == 2
    expect result.exit_code == 1 and result.stderr == plain.stderr
  })
}

test "a package is unpacked though a ZIP with ZIP64's records is joined after it" with scenarios {
  expected = """
        total   repeated     shared    on disk      saves  file <- closest earlier relative
        4,729          0          -      2,398          0  form.docx

        total   repeated  remaining    on disk      saves   saved  folder
        4,729          0      4,729      2,398          0    0.0%  .

    Files: 1. Storing repeats once would save at least 0 of 2,398 bytes (0.0%).
    Packages: 1 unpacked, 0 measured as stored.
    Samples: 10, from 1 chunk in 8 (more in short files).

    """
  files: Files = [("store/form.docx", sample("with-zip64.docx"))]

  expect_report("--unpack store", files, expected)
}

test "a joined ZIP is no part of a package's content" with scenarios {
  expected = """
        total   repeated     shared    on disk      saves  file <- closest earlier relative
        4,729          0          -      2,182          0  1/form.docx
        4,729      4,729      4,729      2,398      2,070  2/joined.docx <- 1/form.docx
        4,695      4,104      4,104      2,389      1,470  3/revised.docx <- 2/joined.docx

        total   repeated  remaining    on disk      saves   saved  folder
       14,153      8,833      5,320      6,969      3,540   50.7%  .
        4,729          0      4,729      2,182          0    0.0%  1
        4,729      4,729          0      2,398      2,070   86.3%  2
        4,695      4,104        591      2,389      1,470   61.5%  3

    Files: 3. Storing repeats once would save at least 3,540 of 6,969 bytes (50.7%).
    Packages: 3 unpacked, 0 measured as stored.
    Samples: 12, from 1 chunk in 8 (more in short files).

    """
  files: Files = [
    ("store/1/form.docx", sample("without-zip64.docx")),
    ("store/2/joined.docx", sample("with-zip64.docx")),
    ("store/3/revised.docx", sample("revised-with-zip64.docx")),
  ]

  expect_report("--unpack store", files, expected)
}

test "a damaged package is refused, whatever is joined after it" with scenarios {
  expected = """
        total   repeated     shared    on disk      saves  file <- closest earlier relative
        2,398          0          -      2,398          0  broken.docx

        total   repeated  remaining    on disk      saves   saved  folder
        2,398          0      2,398      2,398          0    0.0%  .

    Files: 1. Storing repeats once would save at least 0 of 2,398 bytes (0.0%).
    Packages: 0 unpacked, 1 measured as stored.
    Samples: 5, from 1 chunk in 8 (more in short files).

    """
  files: Files = [("store/broken.docx", sample("broken-with-zip64.docx"))]

  named = "repeats: can't unpack broken.docx: its directory is damaged\n"
  expect_report("--unpack store", files, expected, named)
}

test "each day's zipped sheet is related to the day before's" with scenarios {
  expected = """
        total   repeated     shared    on disk      saves  file <- closest earlier relative
        6,451          0          -      2,938          0  day-0.xlsx
        6,426      5,195      5,195      2,933      1,590  day-1.xlsx <- day-0.xlsx
        6,438      5,195      5,195      2,928      1,573  day-2.xlsx <- day-1.xlsx
        6,451      5,742      5,742      2,938      2,117  day-3.xlsx <- day-2.xlsx
        6,457      5,023      5,023      2,936      1,390  day-4.xlsx <- day-3.xlsx

        total   repeated  remaining    on disk      saves   saved  folder
       32,223     21,155     11,068     14,673      6,670   45.4%  .

    Files: 5. Storing repeats once would save at least 6,670 of 14,673 bytes (45.4%).
    Packages: 5 unpacked, 0 measured as stored.
    Samples: 17, from 1 chunk in 8 (more in short files).

    """
  files: Files = [
    ("store/day-0.xlsx", sample("day-0.xlsx")),
    ("store/day-1.xlsx", sample("day-1.xlsx")),
    ("store/day-2.xlsx", sample("day-2.xlsx")),
    ("store/day-3.xlsx", sample("day-3.xlsx")),
    ("store/day-4.xlsx", sample("day-4.xlsx")),
  ]

  expect_report("--unpack store", files, expected)
}

test "zipped files that quote from several others get each of those repeats" with scenarios {
  expected = """
        total   repeated     shared    on disk      saves  file <- closest earlier relative
        5,711          0          -      2,685          0  ledger-0.xlsx
        5,956          0          -      2,635          0  ledger-1.xlsx
        5,948          0          -      2,635          0  ledger-2.xlsx
        5,889      4,114      1,627      2,635        647  person-0.docx <- ledger-2.xlsx
        6,005      4,605      1,894      2,678      1,166  person-1.docx <- ledger-0.xlsx
        5,914      4,447      1,723      2,682      1,103  person-2.docx <- ledger-1.xlsx

        total   repeated  remaining    on disk      saves   saved  folder
       35,423     13,166     22,257     15,950      2,916   18.2%  .

    Files: 6. Storing repeats once would save at least 2,916 of 15,950 bytes (18.2%).
    Packages: 6 unpacked, 0 measured as stored.
    Samples: 46, from 1 chunk in 8 (more in short files).

    """
  files: Files = [
    ("store/ledger-0.xlsx", sample("ledger-0.xlsx")),
    ("store/ledger-1.xlsx", sample("ledger-1.xlsx")),
    ("store/ledger-2.xlsx", sample("ledger-2.xlsx")),
    ("store/person-0.docx", sample("person-0.docx")),
    ("store/person-1.docx", sample("person-1.docx")),
    ("store/person-2.docx", sample("person-2.docx")),
  ]

  expect_report("--unpack store", files, expected)
}

test "a numbered list of results loses little to a removed row" with scenarios {
  expected = """
        total   repeated     shared  file <- closest earlier relative
       13,471          0          -  a.csv
       13,458     13,327     13,327  b.csv <- a.csv

        total   repeated  remaining   saved  folder
       26,929     13,327     13,602   49.4%  .

    Files: 2. Storing repeats once would save at least 13,327 of 26,929 bytes (49.4%).
    Samples: 9, from 1 chunk in 8 (more in short files).

    """
  files: Files = [
    ("store/a.csv", sample("results-a.csv")),
    ("store/b.csv", sample("results-b.csv")),
  ]

  expect_report("store", files, expected)
}
