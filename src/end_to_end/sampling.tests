// The repeats that samples lead to, and what happens when the index fills.
import server/scenarios { run_command }
import ../fixtures { filled, noise, numbered, sample }
import ../main { Files, expect_report, with_store }

test "a revision and an extract are found in files of two stretches" with scenarios {
  expected = """
        total   repeated     shared  file <- closest earlier relative
      288,894          0          -  1-register.txt
      291,898    284,467    284,467  2-revised.txt <- 1-register.txt
        6,006      5,291      5,291  3-extract.txt <- 2-revised.txt

        total   repeated  remaining   saved  folder
      586,798    289,758    297,040   49.3%  .

    Files: 3. Storing repeats once would save at least 289,758 of 586,798 bytes (49.3%).
    Samples: 113, from 1 chunk in 8 (more in short files).

    """
  register = numbered(1, 50_000)
  files: Files = [
    ("store/1-register.txt", register),
    ("store/2-revised.txt", numbered(90_001, 90_500) + filled(register, 48_000, "已审核")),
    ("store/3-extract.txt", numbered(45_000, 46_000)),
  ]

  expect_report("store", files, expected)
}

test "a numbered list of results loses little to a removed row" with scenarios {
  expected = """
        total   repeated     shared  file <- closest earlier relative
       13,471          0          -  a.csv
       13,458     13,327     13,327  b.csv <- a.csv

        total   repeated  remaining   saved  folder
       26,929     13,327     13,602   49.4%  .

    Files: 2. Storing repeats once would save at least 13,327 of 26,929 bytes (49.4%).
    Samples: 9, from 1 chunk in 8 (more in short files).

    """
  files: Files = [
    ("store/a.csv", sample("results-a.csv")),
    ("store/b.csv", sample("results-b.csv")),
  ]

  expect_report("store", files, expected)
}

test "a list of two different rows loses little to a removed row" with scenarios {
  expected = """
        total   repeated     shared  file <- closest earlier relative
       37,973          0          -  a.csv
       37,965     37,012     37,012  b.csv <- a.csv

        total   repeated  remaining   saved  folder
       75,938     37,012     38,926   48.7%  .

    Files: 2. Storing repeats once would save at least 37,012 of 75,938 bytes (48.7%).
    Samples: 18, from 1 chunk in 8 (more in short files).

    """
  rows = List.filled_by(4000, i => if i * i % 10_007 % 2 == 0 { "合格\r\n" } else { "不合格\r\n" })
  files: Files = [
    ("store/a.csv", rows.join("")),
    ("store/b.csv", rows[..4].join("") + rows[5..].join("")),
  ]

  expect_report("store", files, expected)
}

test "a list whose rows differ only in their numbers loses little to a removed row" with scenarios {
  expected = """
        total   repeated     shared  file <- closest earlier relative
       30,000          0          -  a.csv
       29,940     29,760     29,760  b.csv <- a.csv

        total   repeated  remaining   saved  folder
       59,940     29,760     30,180   49.6%  .

    Files: 2. Storing repeats once would save at least 29,760 of 59,940 bytes (49.6%).
    Samples: 31, from 1 chunk in 8 (more in short files).

    """
  rows = List.filled_by(500, i => "{(i + 1).zero_pad(6)},档案移交登记表,第7科,已审核,永久保存\n")
  files: Files = [
    ("store/a.csv", rows.join("")),
    ("store/b.csv", rows[..4].join("") + rows[5..].join("")),
  ]

  expect_report("store", files, expected)
}

test "a small index says that it filled" with scenarios {
  with_store(() => {
    scenarios.write_file("store/长卷", noise(3, 200_000))
    result = run_command("store --memory 1K")
    expect result.exit_code == 0
    expect result.stdout.ends_with(" The index filled, so a larger --memory may find more.\n")
  })
}

// These are the eight-byte files whose fingerprints are 0 to 31, which is one more than the
// smallest index holds. It's full until it keeps only the 16 that have 60 leading zeros.
const rarest_files: [u64] = [
  0x39530b8f7d808573, 0x9f2889552adbadb6, 0x6b3be2455b1634f4, 0xef586feaff4db921,
  0xf7a83a8b1c08c95f, 0xc5a847e10631de03, 0x445c771e44de2f0f, 0xcf47a2273adbc202,
  0xbf7fe2f1768d8f77, 0x774c5ea4024d993e, 0x7e7f1c0720060293, 0x33a66db516fa37d7,
  0xd075b2118d5d62d7, 0x3897f968868b154e, 0x03b125a2819fb54a, 0x0a8abdf8b8df75dd,
  0x852b8dd130f2d90c, 0x7eb93c0f3656a796, 0x7f7db83a74f0867d, 0xe13e80c2d560cc7e,
  0xc0fff24ff7116b24, 0xd15d2e3be68707a4, 0x4dae6134387ee38d, 0xf2fed960050f57b9,
  0x7125c4639b157e66, 0xe44abd17d1a603e1, 0x3aed764b7f7ce4ab, 0xb317cf389e638f89,
  0x4a04dfafef4ce627, 0xd10aade5bd63a233, 0xee6b73965c1db26c, 0x4f697bfae622f793,
]

test "files that were made to have the rarest fingerprints still get a report" with scenarios {
  with_store(() => {
    for i, number in rarest_files { scenarios.write_file("store/rare {i}", number.le_bytes()) }
    result = run_command("store --memory 1K")
    expect result.exit_code == 0
    expect result.stdout.contains("Samples: 16, from 1 chunk in 9223372036854775808 ")
  })
}
