// Sound packages, which --unpack measures by their content.
import server/scenarios
import ../fixtures { numbered, sample }
import ../main { Files, expect_report }

test "a zipped revision is related to last year's by its content" with scenarios {
  expected = """
        total   repeated     shared    on disk      saves  file <- closest earlier relative
        9,307          0          -      2,891          0  2025/登记表.docx
        9,306      7,644      7,644      2,891        757  2026/登记表.docx <- 2025/登记表.docx

        total   repeated  remaining    on disk      saves   saved  folder
       18,613      7,644     10,969      5,782        757   13.0%  .
        9,307          0      9,307      2,891          0    0.0%  2025
        9,306      7,644      1,662      2,891        757   26.1%  2026

    Files: 2. Storing repeats once would save at least 757 of 5,782 bytes (13.0%).
    Packages: 2 unpacked, 0 measured as stored.
    Samples: 15, from 1 chunk in 8 (more in short files).

    """
  files: Files = [
    ("store/2025/登记表.docx", sample("form.docx")),
    ("store/2026/登记表.docx", sample("revised.docx")),
  ]

  expect_report("--unpack store", files, expected)
}

test "without --unpack, a package is only its own bytes" with scenarios {
  expected = """
        total   repeated     shared  file <- closest earlier relative
        2,891          0          -  2025/登记表.docx
        2,891        452        452  2026/登记表.docx <- 2025/登记表.docx

        total   repeated  remaining   saved  folder
        5,782        452      5,330    7.8%  .
        2,891          0      2,891    0.0%  2025
        2,891        452      2,439   15.6%  2026

    Files: 2. Storing repeats once would save at least 452 of 5,782 bytes (7.8%).
    Samples: 17, from 1 chunk in 8 (more in short files).

    """
  files: Files = [
    ("store/2025/登记表.docx", sample("form.docx")),
    ("store/2026/登记表.docx", sample("revised.docx")),
  ]

  expect_report("store", files, expected)
}

test "the same content is a copy, however it's packed" with scenarios {
  expected = """
        total   repeated     shared    on disk      saves  file <- closest earlier relative
        9,307          0          -      2,891          0  1-form.docx
        9,307      9,307      9,307     10,006      9,290  2-resaved.ofd <- 1-form.docx
        9,307      9,307      9,307      9,307      9,307  3-joined.docx <- 2-resaved.ofd
        9,307      9,307      9,307      3,979      2,405  4-commented <- 3-joined.docx

        total   repeated  remaining    on disk      saves   saved  folder
       37,228     27,921      9,307     26,183     21,002   80.2%  .

    Files: 4. Storing repeats once would save at least 21,002 of 26,183 bytes (80.2%).
    Packages: 3 unpacked, 0 measured as stored.
    Samples: 13, from 1 chunk in 8 (more in short files).

    """
  files: Files = [
    ("store/1-form.docx", sample("form.docx")),
    ("store/2-resaved.ofd", sample("resaved.ofd")),
    ("store/3-joined.docx", sample("joined.xml")),
    ("store/4-commented", sample("commented.docx")),
  ]

  expect_report("--unpack store", files, expected)
}

test "a package saves nothing unless less remains than its parts take" with scenarios {
  expected = """
        total   repeated     shared    on disk      saves  file <- closest earlier relative
        9,307          0          -      2,891          0  a/form.docx
        9,326      1,607      1,607      2,891          0  b/other.docx <- a/form.docx
        9,306      7,644      7,644      2,891        757  b/revised.docx <- a/form.docx
        4,117          0          -      4,249          0  c/stored.docx

        total   repeated  remaining    on disk      saves   saved  folder
       32,056      9,251     22,805     12,922        757    5.8%  .
        9,307          0      9,307      2,891          0    0.0%  a
       18,632      9,251      9,381      5,782        757   13.0%  b
        4,117          0      4,117      4,249          0    0.0%  c

    Files: 4. Storing repeats once would save at least 757 of 12,922 bytes (5.8%).
    Packages: 4 unpacked, 0 measured as stored.
    Samples: 36, from 1 chunk in 8 (more in short files).

    """
  files: Files = [
    ("store/a/form.docx", sample("form.docx")),
    ("store/b/other.docx", sample("other.docx")),
    ("store/b/revised.docx", sample("revised.docx")),
    ("store/c/stored.docx", sample("stored.docx")),
  ]

  expect_report("--unpack store", files, expected)
}

test "a package in a package stays packed, and an empty one is no copy" with scenarios {
  expected = """
        total   repeated     shared    on disk      saves  file <- closest earlier relative
        9,307          0          -      2,898          0  1-form.docx
        2,898          0          -      3,014          0  2-bundle.zip
            0          0          -        116          0  3-hollow.zip
            0          0          -        116          0  4-hollow.zip

        total   repeated  remaining    on disk      saves   saved  folder
       12,205          0     12,205      6,144          0    0.0%  .

    Files: 4. Storing repeats once would save at least 0 of 6,144 bytes (0.0%).
    Packages: 4 unpacked, 0 measured as stored.
    Samples: 22, from 1 chunk in 8 (more in short files).

    """
  files: Files = [
    ("store/1-form.docx", sample("bundled.docx")),
    ("store/2-bundle.zip", sample("bundle.zip")),
    ("store/3-hollow.zip", sample("hollow.zip")),
    ("store/4-hollow.zip", sample("hollow.zip")),
  ]

  expect_report("--unpack store", files, expected)
}

test "a copy of a package's content is found though the index has thinned" with scenarios {
  expected = """
        total   repeated     shared    on disk      saves  file <- closest earlier relative
        9,307          0          -      2,891          0  1-form.docx
        9,326      1,607      1,607      2,891          0  2-other.docx <- 1-form.docx
       43,893          0          -     43,893          0  3-numbers.txt
       54,000          0          -     54,000          0  4-more.txt
        9,307      9,307      9,307      9,750      9,307  5-resaved.docx <- 1-form.docx

        total   repeated  remaining    on disk      saves   saved  folder
      125,833     10,914    114,919    113,425      9,307    8.2%  .

    Files: 5. Storing repeats once would save at least 9,307 of 113,425 bytes (8.2%).
    Packages: 3 unpacked, 0 measured as stored.
    Samples: 27, from 1 chunk in 16 (more in short files). The index filled, so a larger --memory may find more.

    """
  files: Files = [
    ("store/1-form.docx", sample("form.docx")),
    ("store/2-other.docx", sample("other.docx")),
    ("store/3-numbers.txt", numbered(1, 9000)),
    ("store/4-more.txt", numbered(20_001, 29_000)),
    ("store/5-resaved.docx", sample("resaved.docx")),
  ]

  expect_report("--memory 1K --unpack store", files, expected)
}

test "each day's zipped sheet is related to the day before's" with scenarios {
  expected = """
        total   repeated     shared    on disk      saves  file <- closest earlier relative
        6,451          0          -      2,938          0  day-0.xlsx
        6,426      5,195      5,195      2,933      1,590  day-1.xlsx <- day-0.xlsx
        6,438      5,195      5,195      2,928      1,573  day-2.xlsx <- day-1.xlsx
        6,451      5,742      5,742      2,938      2,117  day-3.xlsx <- day-2.xlsx
        6,457      5,023      5,023      2,936      1,390  day-4.xlsx <- day-3.xlsx

        total   repeated  remaining    on disk      saves   saved  folder
       32,223     21,155     11,068     14,673      6,670   45.4%  .

    Files: 5. Storing repeats once would save at least 6,670 of 14,673 bytes (45.4%).
    Packages: 5 unpacked, 0 measured as stored.
    Samples: 17, from 1 chunk in 8 (more in short files).

    """
  files: Files = [
    ("store/day-0.xlsx", sample("day-0.xlsx")),
    ("store/day-1.xlsx", sample("day-1.xlsx")),
    ("store/day-2.xlsx", sample("day-2.xlsx")),
    ("store/day-3.xlsx", sample("day-3.xlsx")),
    ("store/day-4.xlsx", sample("day-4.xlsx")),
  ]

  expect_report("--unpack store", files, expected)
}

test "zipped files that quote from several others get each of those repeats" with scenarios {
  expected = """
        total   repeated     shared    on disk      saves  file <- closest earlier relative
        5,711          0          -      2,685          0  ledger-0.xlsx
        5,956          0          -      2,635          0  ledger-1.xlsx
        5,948          0          -      2,635          0  ledger-2.xlsx
        5,889      4,114      1,627      2,635        647  person-0.docx <- ledger-2.xlsx
        6,005      4,605      1,894      2,678      1,166  person-1.docx <- ledger-0.xlsx
        5,914      4,447      1,723      2,682      1,103  person-2.docx <- ledger-1.xlsx

        total   repeated  remaining    on disk      saves   saved  folder
       35,423     13,166     22,257     15,950      2,916   18.2%  .

    Files: 6. Storing repeats once would save at least 2,916 of 15,950 bytes (18.2%).
    Packages: 6 unpacked, 0 measured as stored.
    Samples: 46, from 1 chunk in 8 (more in short files).

    """
  files: Files = [
    ("store/ledger-0.xlsx", sample("ledger-0.xlsx")),
    ("store/ledger-1.xlsx", sample("ledger-1.xlsx")),
    ("store/ledger-2.xlsx", sample("ledger-2.xlsx")),
    ("store/person-0.docx", sample("person-0.docx")),
    ("store/person-1.docx", sample("person-1.docx")),
    ("store/person-2.docx", sample("person-2.docx")),
  ]

  expect_report("--unpack store", files, expected)
}
